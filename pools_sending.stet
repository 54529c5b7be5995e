// Gives an event to one rule, and keeps the rules that share its rows from being slowed by that.
part of pools

// This is `observe` for an event that the other rules don't get.
pub fn Pools.send(edit self, listener: Listener, objects: [Object], edit reports: List<Report>) {
  proved require @has_listener(listener) and listener.roles.size == objects.size
  claim @is_after_send(old self, listener, objects)
  claim every depth in 0..=max_roles, key: Key {
    count_reports(reports, depth, key)
      == violations_in((old self).step_due(listener, objects, depth, key))
  }

  // A shared table only ever gains the row of an event's own objects, at that event's depth.
  table =
    @pools[listener.rule].table_position(@programs[listener.rule].actions[listener.event].depth)
  size = if table is some(at) { @tables[at].size() } else { 0 }
  @observe(listener, objects, edit reports)
  if table is some(at) and @tables[at].size() > size {
    @update_own_rows(at, :row_sent(listener.key(objects)), sender: listener.rule)
  }
}
