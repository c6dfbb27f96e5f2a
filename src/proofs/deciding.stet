// Lemmas for promises/deciding.stet.
part of assessment

// ## What a group that passes has

proof fn a_pass_has_enough_pasts(found: Survey, group: Group, policy: Policy) {
  require passes(found, group, policy) and found.baseline is not none

  spec members = found.members(group)

  claim found.cohort(found.reporting_among(members)).has_enough(policy)
  claim found.cohort(found.others_among(members, found.first_day(group))).has_enough(policy)
}

proof fn count_pasts(found: Survey, positions: [Int]) {
  claim found.cohort(positions).pasts.size
    == positions.count(position => was_heard_before(found, position))

  last = positions.last() else return
  count_pasts(found, positions[..positions.size - 1])
  prove (found.past(last) is not none) == was_heard_before(found, last)
}

proof fn reporting_devices_are_heard_from(found: Survey, group: Group) {
  spec members = found.members(group)

  claim found.updated(group).size == members.count(position => found.is_judged(position))
  claim found.updated(group).count(device => device.state == :reporting)
    <= members.count(position => is_heard_from(found, position))

  count_outcomes(found, members, :reporting)
  prove every position in members {
    if found.on_new(position) is some(device) and device.state == :reporting {
      is_heard_from(found, position)
    }
  }
}

// ## Rollbacks

spec fn judged_as(found: Survey, group: Group, state: State) -> Int {
  found.updated(group).count(device => device.state == state)
}

proof fn kept_and_undone(found: Survey, group: Group) {
  claim found.members(group).count(position => found.was_rolled_back(position))
    == judged_as(found, group, :rolled_back) + found.recent(group).rolled_back
  claim found.members(group).count(position => has_kept_it(found, position))
    >= judged_as(found, group, :reporting) + found.recent(group).kept

  count_outcomes(found, found.members(group), :reporting)
  rollbacks_add_up(found, group)
  judged_or_recent(found, found.members(group))
}

proof fn a_pass_has_only_the_margin(found: Survey, group: Group, policy: Policy) {
  require passes(found, group, policy)

  spec margin = policy.tolerance.per_thousand

  claim judged_as(found, group, :rolled_back) * 1000 <= judged_as(found, group, :reporting) * margin
  claim found.recent(group).rolled_back * 1000 <= found.recent(group).kept * margin

  compared = found.comparison(group, policy.min_devices)
  prove signals.is_within_spec(:rollbacks, compared, policy)
  prove every day: Int {
    found.older_from(group, day).count(device => device.state == :rolled_back) == 0
  } by {
    no_old_device_is_rolled_back(found, found.members(group), day)
  }

  prove every wave in found.waves(group, policy.min_devices) {
    wave.older.all.count(device => device.state == :rolled_back) == 0
  }

  // No old device was rolled back, so only the margin is left.
  prove signals.limit_rate_spec(:rollbacks, compared, policy).count == 0
  prove recent_rollbacks.is_within_spec(compared, policy)
}

proof fn no_old_device_is_rolled_back(found: Survey, positions: [Int], first_day: Int) {
  claim positions
      .filter_map(position => found.on_old(first_day, position))
      .count(device => device.state == :rolled_back)
    == 0

  if positions.size > 0 {
    no_old_device_is_rolled_back(found, positions[..positions.size - 1], first_day)
  }
}

proof fn no_alarm_means_few_rollbacks(found: Survey, group: Group, policy: Policy) {
  require not raises_alarm(found, group, policy)

  spec share = policy.min_reporting

  claim (judged_as(found, group, :rolled_back) - 4) * share
    <= judged_as(found, group, :reporting) * (100 - share)
  claim (found.recent(group).rolled_back - 4) * share <= found.recent(group).kept * (100 - share)

  updated = found.updated(group)
  lost = updated.count(device => device.state != :reporting)
  prove judged_as(found, group, :rolled_back) <= lost
  prove updated.size == judged_as(found, group, :reporting) + lost
}

// ## Runs that differ in the baseline

proof fn lost_pasts_change_just_the_judged(
  found: Survey,
  baseline: Baseline,
  group: Group,
  min_devices: Int,
) {
  spec changed = Survey { ..found, baseline }
  spec before = found.comparison(group, min_devices)
  spec after = changed.comparison(group, min_devices)

  require found.baseline is not none
  require every position in found.members(group) {
    changed.past(position) == found.past(position)
      or found.on_new(position) is some(device) and device.state != :reporting
  }

  claim after.updated == before.updated
    and after.recent == before.recent
    and after.older == before.older
  claim after.waves == before.waves and after.day_shares == before.day_shares
  claim after.pasts?.updated == before.pasts?.updated
    and after.pasts?.other == before.pasts?.other
    and after.pasts?.reporting == before.pasts?.reporting

  prove every day: Int {
    changed.is_under_way(group, day) == found.is_under_way(group, day)
  }

  prove every day: Int {
    changed.old_side_of(found.members(group), day) == found.old_side_of(found.members(group), day)
      and changed.old_day(group, day) == found.old_day(group, day)
  } by {
    same_pasts_same_old_sides(found, baseline, found.members(group), day)
  }

  same_old_sides_same_shares(found, baseline, group, min_devices)
  updated = found.reporting_among(found.members(group))
  others = found.others_among(found.members(group), found.first_day(group))
  prove changed.reporting_among(found.members(group)) == updated
  prove every position in others { changed.past(position) == found.past(position) }
  same_pasts_same_cohort(found, changed, updated)
  same_pasts_same_cohort(found, changed, others)
  prove after.pasts?.updated == changed.cohort(updated)
    and after.pasts?.other == changed.cohort(others)
}

proof fn same_pasts_same_old_sides(found: Survey, baseline: Baseline, positions: [Int], day: Int) {
  spec changed = Survey { ..found, baseline }

  require every position in positions { changed.other_past(position) == found.other_past(position) }

  claim changed.old_side_of(positions, day) == found.old_side_of(positions, day)
  claim changed.old_day_of(positions, day) == found.old_day_of(positions, day)

  if positions.size > 0 {
    same_pasts_same_old_sides(found, baseline, positions[..positions.size - 1], day)
  }
}

proof fn same_old_sides_same_shares(
  found: Survey,
  baseline: Baseline,
  group: Group,
  min_devices: Int,
) {
  spec changed = Survey { ..found, baseline }

  require changed.members(group) == found.members(group)
    and changed.first_day(group) == found.first_day(group)
  require every day: Int {
    changed.old_side_of(found.members(group), day) == found.old_side_of(found.members(group), day)
      and changed.old_day(group, day) == found.old_day(group, day)
  }

  claim changed.waves(group, min_devices) == found.waves(group, min_devices)
  claim changed.day_shares(group, min_devices) == found.day_shares(group, min_devices)

  prove every day: Int {
    changed.is_by_day(group, day, min_devices) == found.is_by_day(group, day, min_devices)
  }

  prove every day: Int {
    changed.paired_wave(group, day, min_devices) == found.paired_wave(group, day, min_devices)
  }

  prove every day: Int {
    changed.day_weight(group, day, min_devices) == found.day_weight(group, day, min_devices)
  }
}

proof fn same_pasts_same_cohort(found: Survey, changed: Survey, positions: [Int]) {
  require every position in positions { changed.past(position) == found.past(position) }
  require every position in positions { changed.on_new(position) == found.on_new(position) }

  claim changed.cohort(positions) == found.cohort(positions)
  claim changed.homes(positions) == found.homes(positions)

  if positions.size > 0 {
    same_pasts_same_cohort(found, changed, positions[..positions.size - 1])
  }
}
