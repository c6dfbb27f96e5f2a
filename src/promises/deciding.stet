// The promises under "Deciding" in README.md that take more than one function to state, in its
// order. `right_advice` is what `assess` is proved to recommend.
part of assessment

// ## What it takes to continue

// With a baseline, the rollout never goes on unless enough of each required group's updated
// devices, and enough of its other devices, reported from the old firmware during it.
pub proof fn continuing_takes_enough_pasts(
  found: Survey,
  required: [Group],
  group: Group,
  policy: Policy,
) {
  require right_advice(found, required, policy) == :proceed and is_required(found, required, group)
  require found.baseline is not none

  spec updated = found.reporting_among(found.members(group))
  spec others = found.others_among(found.members(group), found.first_day(group))

  claim are_well_known(found, updated, policy) and are_well_known(found, others, policy)

  a_pass_has_enough_pasts(found, group, policy)

  // In each kind, the pasts are as many as the devices that were heard from.
  count_pasts(found, updated)
  count_pasts(found, others)
}

// The rollout never goes on while a required group's updated devices aren't being heard from.
pub proof fn silence_is_never_taken_for_health(
  found: Survey,
  required: [Group],
  group: Group,
  policy: Policy,
) {
  require right_advice(found, required, policy) == :proceed and is_required(found, required, group)

  spec judged = found.members(group).count(position => found.is_judged(position))
  spec heard = found.members(group).count(position => is_heard_from(found, position))

  claim heard >= policy.min_devices and heard * 100 >= judged * policy.min_reporting

  reporting_devices_are_heard_from(found, group)
}

// The rollout never goes on while a required group has more rollbacks than the margin allows,
// whenever they came and however badly the old firmware is doing.
pub proof fn rollbacks_are_never_excused(
  found: Survey,
  required: [Group],
  group: Group,
  policy: Policy,
) {
  require right_advice(found, required, policy) == :proceed and is_required(found, required, group)

  spec undone = found.members(group).count(position => found.was_rolled_back(position))
  spec kept = found.members(group).count(position => has_kept_it(found, position))

  claim undone * 1000 <= kept * policy.tolerance.per_thousand

  kept_and_undone(found, group)
  a_pass_has_only_the_margin(found, group, policy)
}

// Nor does it while any other group has had many rolled back, whenever they came and whether or not
// it has old devices. Four judged devices and four recent ones may be too few to tell.
pub proof fn rollbacks_hold_up_any_group(
  found: Survey,
  required: [Group],
  group: Group,
  policy: Policy,
) {
  require right_advice(found, required, policy) == :proceed
  require found.has_group(required, group) and not is_required(found, required, group)

  spec undone = found.members(group).count(position => found.was_rolled_back(position))
  spec kept = found.members(group).count(position => has_kept_it(found, position))

  claim (undone - 8) * policy.min_reporting <= kept * (100 - policy.min_reporting)

  kept_and_undone(found, group)
  no_alarm_means_few_rollbacks(found, group, policy)
}

// ## What never helps a group to pass

// Two runs that differ only in the pasts of silent and rolled-back judged devices hold each sign to
// the same limit, and agree on whether the group has enough pasts.
pub proof fn lost_devices_pasts_allow_nothing(
  found: Survey,
  baseline: Baseline,
  group: Group,
  policy: Policy,
) {
  spec changed = Survey { ..found, baseline }
  spec before = found.comparison(group, policy.min_devices)
  spec after = changed.comparison(group, policy.min_devices)

  require found.baseline is not none
  require every position in found.members(group) {
    changed.past(position) == found.past(position)
      or found.on_new(position) is some(device) and device.state != :reporting
  }

  claim every signal: Signal {
    signals.limit_rate_spec(signal, after, policy)
      == signals.limit_rate_spec(signal, before, policy)
  }

  // The limit on recent rollbacks goes by nothing else.
  claim after.older == before.older and after.recent == before.recent

  claim verdict.passes_spec(after, policy) == verdict.passes_spec(before, policy)

  lost_pasts_change_just_the_judged(found, baseline, group, policy.min_devices)
}

// A group that falls short can't be made to pass by one more device that's silent or rolled back,
// however good its days were until then.
pub proof fn a_lost_device_never_helps(group: ComparisonSpec, lost: Outcome, policy: Policy) {
  require lost.state != :reporting

  claim if verdict.passes_spec(
    ComparisonSpec { ..group, updated: group.updated + [lost] },
    policy,
  ) {
    verdict.passes_spec(group, policy)
  }
}

// Nor can it be by one more recent device that was rolled back.
pub proof fn a_recent_rollback_never_helps(group: ComparisonSpec, after: Recent, policy: Policy) {
  require after.rolled_back == group.recent.rolled_back + 1 and after.kept == group.recent.kept

  claim if verdict.passes_spec(ComparisonSpec { ..group, recent: after }, policy) {
    verdict.passes_spec(group, policy)
  }
}

// However well a recent wave is going, a group that passes would have passed without it.
pub proof fn recent_devices_are_no_evidence(group: ComparisonSpec, policy: Policy) {
  claim if verdict.passes_spec(group, policy) {
    verdict.passes_spec(ComparisonSpec { ..group, recent: Recent {} }, policy)
  }
}

// Recent devices change nothing that's allowed for the devices that are judged.
pub proof fn recent_devices_earn_nothing_for_others(
  signal: Signal,
  group: Comparison,
  recent: Recent,
  policy: Policy,
) {
  claim signal.allowed(Comparison { ..group, recent }, policy) == signal.allowed(group, policy)
}

// ## The terms that they use

spec fn are_well_known(found: Survey, positions: [Int], policy: Policy) -> Bool {
  known = positions.count(position => was_heard_before(found, position))
  known >= policy.min_devices and known * 100 >= positions.size * policy.min_reporting
}

// It sent a report for a baseline day that counts as old firmware.
spec fn was_heard_before(found: Survey, position: Int) -> Bool {
  found.baseline is some(baseline)
    and any day in found.rollout.days_on_spec(:old, baseline.window, found.installs(position)) {
      found.during(baseline).reports(position).get(day) is some(some(_))
    }
}

spec fn has_kept_it(found: Survey, position: Int) -> Bool {
  was_updated(found, position)
    and not found.was_rolled_back(position)
    and not found.moved_on(position)
}
