// Gives an event to one rule, and keeps the rules that share its rows from being slowed by that.
part of pools

// This is `observe` for an event that the other rules don't get.
pub fn Pools.send(edit self, listener: Listener, objects: [Object], edit reports: List<Report>) {
  // A shared table only ever gains the row of an event's own objects, at that event's depth.
  table =
    @pools[listener.rule].table_position(@programs[listener.rule].actions[listener.event].depth)
  size = if table is some(at) { @tables[at].size() } else { 0 }
  @observe(listener, objects, edit reports)
  if table is some(at) and @tables[at].size() > size {
    @set_new_row_apart(at, listener.rule, listener.key(objects))
  }
}

// The table's other users have no watcher in the row that this rule has added.
fn Pools.set_new_row_apart(edit self, at: Size, owner: Size, key: Key) {
  for rule in @users[at] {
    if rule != owner { @pools[rule].set_row_apart(@tables[at], key) }
  }
}
