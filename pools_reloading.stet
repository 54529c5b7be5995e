// Adds, drops and reorders the rules' pools. A kept pool is moved whole, and its tables stay put.
part of pools

// For each rule, it takes the machine, and the position of its pool if that's to be kept.
pub fn Pools.reload(edit self, rule_list: [Rule], machines: [Machine], kept: [Size?]) {
  // The new rules share no table with the old, since their events would walk past the old rows.
  var order = List<Size>(), origins = Map<Origin, Size>()
  for at, found in kept {
    order.push(found else @pools.size)
    if found is none { @add_rule(rule_list[at], machines[at], edit origins) }
  }

  @keep_only(order)
}

// Leaves just the rules that were at these positions, in this order.
fn Pools.keep_only(edit self, order: [Size]) {
  pools = pick(@pools.take(), order)
  var users = List.filled(@users.size, List<Size>())
  for rule, pool in pools { add_user(edit users, rule, pool) }

  for at, before in @users {
    if users[at].size == before.size { continue }
    if users[at].is_empty() {
      @tables[at] = Combinations.new(@tables[at].width())
      @spare.push(at)
    } else {
      @untidy.add(at)
    }
  }

  @programs = pick(@programs.take(), order)
  @pools = pools
  @users = users
}

// Moves out the items at these positions, and drops the rest.
fn pick<Item: Owned>(take items: List<Item>, positions: [Size]) -> List<Item> {
  var left = List<Item?>()
  for item in take items { left.push(some(item)) }

  var picked = List<Item>()
  for position in positions {
    picked.push(left[position].take() else panic("a rule is only listed once"))
  }

  picked
}
