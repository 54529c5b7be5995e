// Adds, drops and reorders the rules' pools. A kept pool is moved whole, and its tables stay put.
part of pools

// For each rule, it takes the machine, and the position of its pool if that's to be kept.
pub fn Pools.reload(edit self, rule_list: [Rule], machines: [Machine], kept: [Size?]) {
  proved require every found in kept { (found else -1) < @pools.size }
  claim @pools.size == kept.size and every at, found in kept {
    if found is some(rule) {
      identical(@pools[at], (old @pools)[rule])
    } else {
      @pools[at].is_new()
    }
  }

  // The new rules share no table with the old, since their events would walk past the old rows.
  var order = List<Size>(), origins = Map<Origin, Size>()
  for at, found in kept {
    invariant order.size == at and @pools.size >= old @pools.size
    invariant every done, rule in order {
      rule < @pools.size
        and if kept[done] is some(was) { rule == was } else { @pools[rule].is_new() }
    }

    order.push(found else @pools.size)
    if found is none { @add_rule(rule_list[at], machines[at], edit origins) }
  }

  @keep_only(order)
}

// Leaves just the rules that were at these positions, in this order.
fn Pools.keep_only(edit self, order: [Size]) {
  claim are_picked(@pools, old @pools, order)

  pools = pick(@pools.take(), order)
  var users = List.filled(@users.size, List<Size>())
  for rule, pool in pools {
    invariant are_users(users, pools[..rule], @tables)

    proof pool.tables_go_by_width(@tables)
    add_user(edit users, rule, pool)
  }

  for at, before in @users {
    invariant @tables.size == old @tables.size and every other, table in @tables {
      table.width() == (old @tables)[other].width()
        and (users[other].is_empty() or identical(table, (old @tables)[other]))
    }

    if users[at].size == before.size { continue }
    if users[at].is_empty() {
      @tables[at] = Combinations.new(@tables[at].width())
      @spare.push(at)
    } else {
      @untidy.add(at)
    }
  }

  @programs = pick(@programs.take(), order)
  @pools = pools
  @users = users
}

// Moves out the items at these positions, and drops the rest.
fn pick<Item: Owned>(take items: List<Item>, positions: [Size]) -> List<Item> {
  claim are_picked(result, old items, positions)

  var left = List<Item?>()
  for at, item in take items {
    invariant left.size == at
      and every done, found in left { identical(found, some((old items)[done])) }

    left.push(some(item))
  }

  var picked = List<Item>()
  for at, position in positions {
    invariant are_picked(picked, old items, positions[..at])
    invariant left.size == (old items).size
      and every other, found in left { found is none or identical(found, some((old items)[other])) }

    picked.push(left[position].take() else panic("a rule is only listed once"))
  }

  picked
}
