// Lemmas for the claims of `assess`.
part of assessment

proof fn groups_stand_for_the_survey(
  found: Survey,
  groups: [Comparison],
  required: [Group],
  policy: Policy,
) {
  require every given in groups { found.agrees_with(given, policy.min_devices) }
  require every given in groups {
    given.is_required == (required.is_empty() or required.has(given.group))
  }

  require every group: Group {
    groups.count(given => given.group == group)
      == if found.has_group(required, group) { 1 } else { 0 }
  }

  claim every given in groups { found.has_group(required, given.group) }
  claim every group: Group {
    if found.has_group(required, group) {
      any given in groups { given.group == group }
    }
  }

  claim every given in groups {
    given.is_required == is_required(found, required, given.group)
  }

  claim every given in groups {
    verdict.passes_spec(given.as_spec(), policy) == passes(found, given.group, policy)
  }

  claim every given in groups {
    verdict.calls_for_stop(given.as_spec(), policy) == calls_for_stop(found, given.group, policy)
  }

  claim every given in groups {
    verdict.raises_alarm(given.as_spec(), policy) == raises_alarm(found, given.group, policy)
  }
}

proof fn each_rollback_is_shown(found: Survey, given: Comparison, min_devices: Int) {
  require found.agrees_with(given, min_devices)

  claim given.rolled_back()
    == found.members(given.group).count(position => found.was_rolled_back(position))

  rollbacks_add_up(found, given.group)
}

proof fn rollbacks_add_up(found: Survey, group: Group) {
  claim found.members(group).count(position => found.was_rolled_back(position))
    == found.updated(group).count(device => device.state == :rolled_back)
      + found.recent(group).rolled_back

  count_outcomes(found, found.members(group), :rolled_back)
  judged_or_recent(found, found.members(group))
}

proof fn each_update_is_shown(found: Survey, given: Comparison, min_devices: Int) {
  require found.agrees_with(given, min_devices)

  claim counted(given) == found.members(given.group).count(position => was_updated(found, position))

  updates_add_up(found, found.members(given.group))
}

proof fn updates_add_up(found: Survey, positions: [Int]) {
  claim positions.count(position => was_updated(found, position))
    == positions.filter_map(position => found.on_new(position)).size
      + positions.count(position => found.is_recent(position) and found.was_rolled_back(position))
      + positions.count(position => found.moved_on(position))
      + positions.count(
        position => found.is_recent(position) and not found.was_rolled_back(position)
      )

  last = positions.last() else return
  updates_add_up(found, positions[..positions.size - 1])
  each_device_is_counted_once(found, last)
}

// Counting outcomes is counting the devices that have one.
proof fn count_outcomes(found: Survey, positions: [Int], state: State) {
  spec outcomes = positions.filter_map(position => found.on_new(position))

  claim outcomes.size == positions.count(position => found.is_judged(position))
  claim outcomes.count(device => device.state == state)
    == positions.count(position => found.on_new(position)?.state == state)

  if positions.size > 0 {
    count_outcomes(found, positions[..positions.size - 1], state)
  }
}

// No updated device is both judged and recent, and none that was rolled back is neither.
proof fn judged_or_recent(found: Survey, positions: [Int]) {
  claim positions.count(position => found.was_rolled_back(position))
    == positions.count(position => found.on_new(position)?.state == :rolled_back)
      + positions.count(position => found.is_recent(position) and found.was_rolled_back(position))
  claim positions.count(position => has_kept_it(found, position))
    >= positions.count(position => found.on_new(position)?.state == :reporting) + positions.count(
      position => found.is_recent(position) and not found.was_rolled_back(position)
    )

  last = positions.last() else return
  judged_or_recent(found, positions[..positions.size - 1])
  prove (found.on_new(last)?.state == :rolled_back)
    == (found.was_rolled_back(last) and not found.is_recent(last))
  prove if found.on_new(last)?.state == :reporting {
    has_kept_it(found, last) and not found.is_recent(last)
  }
}
