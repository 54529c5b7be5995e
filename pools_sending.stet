// Gives an event to one rule, and keeps the rules that share its rows from being slowed by that.
part of pools

// This is `observe` for an event that the other rules don't get.
pub fn Pools.send(edit self, listener: Listener, objects: [Object], edit reports: List<Report>) {
  proved require @has_listener(listener) and listener.roles.size == objects.size
  claim @is_after_send(old self, listener, objects)
  claim every depth in 0..=max_roles, key: Key {
    count_reports(reports, depth, key)
      == violations_in((old self).step_due(listener, objects, depth, key))
  }

  // A shared table only ever gains the row of an event's own objects, at that event's depth.
  table =
    @pools[listener.rule].table_position(@programs[listener.rule].actions[listener.event].depth)
  size = if table is some(at) { @tables[at].size() } else { 0 }
  @observe(listener, objects, edit reports)
  if table is some(at) and @tables[at].size() > size {
    @set_new_row_apart(at, listener.rule, listener.key(objects))
  }
}

// The table's other users have no watcher in the row that this rule has added.
fn Pools.set_new_row_apart(edit self, at: Size, owner: Size, key: Key) {
  claim @has_rules_of(old self)
  claim every rule, pool in @pools { pool.has_statuses_of((old @pools)[rule]) }

  for position in 0..@users[at].size {
    invariant @has_rules_of(old self)
      and every rule, pool in @pools { pool.has_statuses_of((old @pools)[rule]) }

    rule = @users[at][position]
    if rule != owner { @set_row_apart(rule, at, key) }
  }
}

fn Pools.set_row_apart(edit self, rule: Size, at: Size, key: Key) {
  proved require at < @tables.size and @users[at].has(rule)
  claim identical(self, Pools { ..old self, pools: @pools })
  claim every other, pool in @pools { pool.has_statuses_of((old @pools)[other]) }

  @pools[rule].set_row_apart(@tables[at], key)
  proof @pools[rule].ready_after_renumbering((old @pools)[rule], @tables, @tables, at)
}
