// Changes the rules of a running monitor.
part of watchers

// What a reload does to each rule, by name. The retired are in the old list's order, and the others
// in the new one's. The watchers are those of the restarted rules and the retired.
pub data Account {
  kept: List<Text> = [],
  added: List<Text> = [],
  restarted: List<Text> = [],
  retired: List<Text> = [],
  dropped_watchers: Size = 0,
}

// Replaces the rules with these, which it matches by name. A kept rule goes on as before. One
// that's added or restarted knows nothing of earlier events.
pub fn Monitor.reload(edit self, rule_list: [Rule]) -> Account fails InvalidRule {
  claim if fails { identical(self, old self) }
  claim identical(@objects, old @objects) and begins_with(@events, old @events)

  // The rules are the listed ones, in order. Those that were running unchanged go on, and the
  // others are judged by just the events from now on.
  claim if succeeds {
    @rules.size == rule_list.size and every at, rule in rule_list {
      is_unchanged(@rules[at], rule)
        and (every was, running in old @rules {
          if is_unchanged(running, rule) { @goes_on(at, old self, was) }
        })
        and (@starts_afresh(at) or any running in old @rules { is_unchanged(running, rule) })
    }
  }

  Plan { machines, kept, account } = @plan(rule_list)
  @rules = List.filled_by(kept.size, at => {
    if kept[at] is some(position) { @rules[position] } else { rule_list[at] }
  })

  @pools.reload(rule_list, machines, kept)
  @events = event_kinds(@events, @rules, @pools)
  @histories = proof_only(kept.map(found => (old self).history_of(found)))
  prove every rule, pool in @pools.pools {
    if (old self).is_faithful() {
      fidelity.is_faithful(pool, @histories[rule], @objects.census())
    }
  } by {
    if kept[rule] is none { fidelity.new_pool_is_faithful(pool, @objects.census()) }
  }

  prove every rule, found in kept {
    if found is some(was) { @goes_on(rule, old self, was) }
  } by {
    if found is some(was) { kept_rule_goes_on(old self, self, was, rule) }
  }

  account
}

// Gives the account or the refusal that `reload` would.
pub fn Monitor.preview(self, rule_list: [Rule]) -> Account fails InvalidRule {
  @plan(rule_list).account
}

// For each listed rule, it has the machine, and the position of the running rule if that's kept.
type Plan { machines: List<Machine>, kept: List<Size?>, account: Account }

fn Monitor.plan(self, rule_list: [Rule]) -> Plan fails InvalidRule {
  claim if succeeds {
    rules.have_distinct_names(rule_list) and are_kept(result.kept, @rules, rule_list)
  }

  machines = rules.compile_all(rule_list)
  @check_object_counts(rule_list)
  kept = find_kept(@rules, rule_list)
  Plan { machines, account: @account_of(rule_list, kept), kept }
}

// The caller may still have any event that the monitor has ever had, even if no rule has it now.
fn Monitor.check_object_counts(self, rule_list: [Rule]) fails InvalidRule {
  counts = Map.of(@events, kind => (kind.name, kind.object_count))
  for rule in rule_list {
    for event in rule.events {
      if counts.get(event.name) is some(count) and count != event.roles.size {
        fail InvalidRule { rule: rule.name, flaw: :changed_object_count(event.name) }
      }
    }
  }
}

fn find_kept(running: [Rule], listed: [Rule]) -> List<Size?> {
  proved require rules.have_distinct_names(running)
  claim are_kept(result, running, listed)

  var positions = Map<Text, Size>()
  for position, rule in running {
    invariant every name, at in positions { at < position and running[at].name == name }
    invariant every done in running[..position] { positions.has(done.name) }

    positions[rule.name] = position
  }

  listed.map(rule => {
    position = try positions.get(rule.name)
    if running[position].is_same_as(rule) { position } else { none }
  })
}

fn Monitor.account_of(self, rule_list: [Rule], kept: [Size?]) -> Account {
  running = Set.of(@rules.map(rule => rule.name))
  var account = Account { dropped_watchers: @watcher_count() }
  for at, rule in rule_list {
    if kept[at] is some(position) {
      account.kept.push(rule.name)
      account.dropped_watchers -= @pools.pools[position].watcher_count()
    } else if running.has(rule.name) {
      account.restarted.push(rule.name)
    } else {
      account.added.push(rule.name)
    }
  }

  listed = Set.of(rule_list.map(rule => rule.name))
  account.retired = running.difference(listed).keys()
  account
}
