// From the histories and reports to the recommendation. The claims here join up those of the other
// modules, so that they're about what was read and not about the counts that were made from it.
part promises/counting, proofs/assessment, proofs/counting

import ./comparison { Comparison }
import ./fleet { DayReports, Fleet, Group, Health }
import ./history { Install }
import ./outcome { Firmware, Rollout, State }
import ./pasts { Baseline }
import ./recent_rollbacks
import ./signals { Signal }
import ./survey { Survey }
import ./verdict { Advice, Policy }
import ./window { Window }

pub spec fn is_required(found: Survey, required: [Group], group: Group) -> Bool {
  if required.is_empty() { found.has_group([], group) } else { required.has(group) }
}

spec fn passes(found: Survey, group: Group, policy: Policy) -> Bool {
  verdict.passes_spec(found.comparison(group, policy.min_devices), policy)
}

spec fn calls_for_stop(found: Survey, group: Group, policy: Policy) -> Bool {
  verdict.calls_for_stop(found.comparison(group, policy.min_devices), policy)
}

spec fn raises_alarm(found: Survey, group: Group, policy: Policy) -> Bool {
  verdict.raises_alarm(found.comparison(group, policy.min_devices), policy)
}

pub spec fn right_advice(found: Survey, required: [Group], policy: Policy) -> Advice {
  advice = advice_of_groups(found, required, policy)
  is_complete = found.empty_days().is_empty() and found.empty_baseline_days().is_empty()
  if advice == :proceed and not is_complete { :wait } else { advice }
}

spec fn advice_of_groups(found: Survey, required: [Group], policy: Policy) -> Advice {
  if any group: Group {
    found.has_group(required, group) and calls_for_stop(found, group, policy)
  } {
    return :stop
  }

  if not any group: Group { is_required(found, required, group) } { return :wait }

  is_clear = every group: Group {
    if is_required(found, required, group) {
      passes(found, group, policy)
    } else {
      not (found.has_group(required, group) and raises_alarm(found, group, policy))
    }
  }

  if is_clear { :proceed } else { :wait }
}

// `empty_days` has the judged days for which no listed device has a report, oldest first.
pub data Assessment {
  groups: List<Comparison>,
  empty_days: List<Size>,
  empty_baseline_days: List<Size>,
  advice: Advice,
}

fn find_empty_days(window: Window, fleet: Fleet, daily_reports: [DayReports]) -> List<Size> {
  claim result == survey.empty_days_in(window, fleet, daily_reports)
  claim if result.is_empty() and not fleet.devices.is_empty() {
    every day in 0..window.day_count { not survey.is_empty_day(daily_reports, day) }
  }

  var empty_days = List<Size>()
  for day in 0..window.day_count {
    invariant empty_days
      == if fleet.devices.is_empty() {
        []
      } else {
        range_list(0, day).filter(each => survey.is_empty_day(daily_reports, each))
      }

    if not fleet.devices.is_empty() and daily_reports[day].is_empty() { empty_days.push(day) }
  }

  empty_days
}

pub fn assess(
  rollout: Rollout,
  window: Window,
  fleet: Fleet,
  daily_reports: [DayReports],
  required: [Group],
  policy: Policy,
  baseline: Baseline?,
) -> Assessment {
  spec found = Survey { rollout, window, fleet, daily_reports, baseline }

  claim result.advice == right_advice(found, required, policy)
  claim result.empty_days == found.empty_days()
  claim result.empty_baseline_days == found.empty_baseline_days()

  // The rollout never goes on while a judged day or a baseline day has no reports at all.
  claim if result.advice == :proceed and baseline is some(earlier) {
    every day in 0..earlier.window.day_count { not survey.is_empty_day(earlier.daily_reports, day) }
  }

  claim if result.advice == :proceed {
    every day in 0..window.day_count { not survey.is_empty_day(daily_reports, day) }
  }

  // The report gets each group once, with every device that was rolled back counted once.
  claim every given in result.groups { found.agrees_with(given, policy.min_devices) }
  claim every group: Group {
    result.groups.count(given => given.group == group)
      == if found.has_group(required, group) { 1 } else { 0 }
  }

  claim every given in result.groups {
    given.rolled_back()
      == found.members(given.group).count(position => found.was_rolled_back(position))
  } by {
    each_rollback_is_shown(found, given, policy.min_devices)
  }

  // A group's five counts add up to its devices that ever got the new firmware.
  claim every given in result.groups {
    counted(given) == found.members(given.group).count(position => was_updated(found, position))
  } by {
    each_update_is_shown(found, given, policy.min_devices)
  }

  empty_days = find_empty_days(window, fleet, daily_reports)
  empty_baseline_days =
    baseline.map(earlier => find_empty_days(earlier.window, fleet, earlier.daily_reports)) else []
  prove empty_days == found.empty_days()
  prove empty_baseline_days == found.empty_baseline_days()

  groups = comparison.by_group(
    rollout, window, fleet, daily_reports, required, policy.min_devices, baseline,
  )
  prove every given in groups { found.has_group(required, given.group) }
  prove every group: Group {
    if found.has_group(required, group) {
      any given in groups { given.group == group }
    }
  }

  prove every given in groups {
    given.is_required == is_required(found, required, given.group)
  }

  prove every given in groups {
    verdict.passes_spec(given.as_spec(), policy) == passes(found, given.group, policy)
  }

  prove every given in groups {
    verdict.calls_for_stop(given.as_spec(), policy) == calls_for_stop(found, given.group, policy)
  }

  prove every given in groups {
    verdict.raises_alarm(given.as_spec(), policy) == raises_alarm(found, given.group, policy)
  }

  advice = verdict.recommend(groups, policy)
  prove (advice == :stop) == any group: Group {
    found.has_group(required, group) and calls_for_stop(found, group, policy)
  }

  prove advice == advice_of_groups(found, required, policy)
  prove if advice == :proceed { not fleet.devices.is_empty() }

  // Both sides miss an empty day alike, so no group's limits would show it.
  is_held_back =
    advice == :proceed and not (empty_days.is_empty() and empty_baseline_days.is_empty())
  Assessment {
    groups,
    empty_days,
    empty_baseline_days,
    advice: if is_held_back { :wait } else { advice },
  }
}

// ## What must never happen

// The rollout never goes on while a required group's updated devices aren't being heard from.
pub proof fn silence_is_never_taken_for_health(
  found: Survey,
  required: [Group],
  group: Group,
  policy: Policy,
) {
  require right_advice(found, required, policy) == :proceed and is_required(found, required, group)

  spec judged = found.members(group).count(position => found.is_judged(position))
  spec heard = found.members(group).count(position => is_heard_from(found, position))

  claim heard >= policy.min_devices and heard * 100 >= judged * policy.min_reporting

  count_outcomes(found, found.members(group), :reporting)
  prove every position in found.members(group) {
    if found.on_new(position) is some(device) and device.state == :reporting {
      is_heard_from(found, position)
    }
  }

  prove found.updated(group).count(device => device.state == :reporting) <= heard
}

// Nor does it while a required group has more rollbacks than the margin allows, whenever they came
// and however badly the old firmware is doing.
pub proof fn rollbacks_are_never_excused(
  found: Survey,
  required: [Group],
  group: Group,
  policy: Policy,
) {
  require right_advice(found, required, policy) == :proceed and is_required(found, required, group)

  spec undone = found.members(group).count(position => found.was_rolled_back(position))
  spec kept = found.members(group).count(position => has_kept_it(found, position))

  claim undone * 1000 <= kept * policy.tolerance.per_thousand

  updated = found.updated(group)
  recent = found.recent(group)
  judged_undone = updated.count(device => device.state == :rolled_back)
  reporting = updated.count(device => device.state == :reporting)
  prove passes(found, group, policy)
  prove signals.is_within_spec(:rollbacks, found.comparison(group, policy.min_devices), policy)
  prove every day: Int {
    found.older_from(group, day).count(device => device.state == :rolled_back) == 0
  } by {
    no_old_device_is_rolled_back(found, found.members(group), day)
  }

  prove every wave in found.waves(group, policy.min_devices) {
    wave.older.all.count(device => device.state == :rolled_back) == 0
  }

  // No old device was rolled back, so only the margin is left.
  prove signals.limit_rate_spec(
    :rollbacks,
    found.comparison(group, policy.min_devices),
    policy,
  ).count == 0
  prove judged_undone * 1000 <= reporting * policy.tolerance.per_thousand
  count_outcomes(found, found.members(group), :reporting)
  rollbacks_add_up(found, group)
  judged_or_recent(found, found.members(group))
  prove kept >= reporting + recent.kept
  prove recent_rollbacks.is_within_spec(found.comparison(group, policy.min_devices), policy)
  prove recent.rolled_back * 1000 <= recent.kept * policy.tolerance.per_thousand
  prove undone == judged_undone + recent.rolled_back
}

// Nor while any other group has had many rolled back, whenever they came and whether or not it has
// old devices. Four judged devices and four recent ones may be too few to tell.
pub proof fn rollbacks_hold_up_any_group(
  found: Survey,
  required: [Group],
  group: Group,
  policy: Policy,
) {
  require right_advice(found, required, policy) == :proceed
  require found.has_group(required, group) and not is_required(found, required, group)

  spec undone = found.members(group).count(position => found.was_rolled_back(position))
  spec kept = found.members(group).count(position => has_kept_it(found, position))

  claim (undone - 8) * policy.min_reporting <= kept * (100 - policy.min_reporting)

  updated = found.updated(group)
  recent = found.recent(group)
  judged_undone = updated.count(device => device.state == :rolled_back)
  reporting = updated.count(device => device.state == :reporting)
  prove not raises_alarm(found, group, policy)
  prove judged_undone <= updated.count(device => device.state != :reporting)
  prove updated.size == reporting + updated.count(device => device.state != :reporting)
  prove (judged_undone - 4) * policy.min_reporting <= reporting * (100 - policy.min_reporting)
  prove (recent.rolled_back - 4) * policy.min_reporting
    <= recent.kept * (100 - policy.min_reporting)
  count_outcomes(found, found.members(group), :reporting)
  rollbacks_add_up(found, group)
  judged_or_recent(found, found.members(group))
  prove kept >= reporting + recent.kept
}

// With a baseline, the rollout never goes on unless enough of each required group's updated
// devices, and enough of its other devices, reported from the old firmware during it.
pub proof fn continuing_takes_enough_pasts(
  found: Survey,
  required: [Group],
  group: Group,
  policy: Policy,
) {
  require right_advice(found, required, policy) == :proceed and is_required(found, required, group)
  require found.baseline is not none

  spec updated = found.reporting_among(found.members(group))
  spec others = found.others_among(found.members(group), found.first_day(group))

  claim are_well_known(found, updated, policy) and are_well_known(found, others, policy)

  prove passes(found, group, policy)
  pasts = found.pasts_of(found.members(group), found.first_day(group)) else return
  prove pasts.updated == found.cohort(updated) and pasts.other == found.cohort(others)

  // In each kind, the pasts are as many as the devices that were heard from.
  count_pasts(found, updated)
  count_pasts(found, others)
}

spec fn are_well_known(found: Survey, positions: [Int], policy: Policy) -> Bool {
  known = positions.count(position => was_heard_before(found, position))
  known >= policy.min_devices and known * 100 >= positions.size * policy.min_reporting
}

// It sent a report for a baseline day that counts as old firmware.
spec fn was_heard_before(found: Survey, position: Int) -> Bool {
  found.baseline is some(baseline)
    and any day in found.rollout.days_on_spec(:old, baseline.window, found.installs(position)) {
      found.during(baseline).reports(position).get(day) is some(some(_))
    }
}

proof fn count_pasts(found: Survey, positions: [Int]) {
  claim found.cohort(positions).pasts.size
    == positions.count(position => was_heard_before(found, position))

  last = positions.last() else return
  count_pasts(found, positions[..positions.size - 1])
  prove (found.past(last) is not none) == was_heard_before(found, last)
}

// Two runs that differ only in the pasts of silent and rolled-back judged devices hold each sign to
// the same limit, and agree on whether the group has enough pasts.
pub proof fn lost_devices_pasts_allow_nothing(
  found: Survey,
  baseline: Baseline,
  group: Group,
  policy: Policy,
) {
  spec changed = Survey { ..found, baseline }
  spec before = found.comparison(group, policy.min_devices)
  spec after = changed.comparison(group, policy.min_devices)

  require found.baseline is not none
  require every position in found.members(group) {
    changed.past(position) == found.past(position)
      or found.on_new(position) is some(device) and device.state != :reporting
  }

  claim every signal: Signal {
    signals.limit_rate_spec(signal, after, policy)
      == signals.limit_rate_spec(signal, before, policy)
  }

  // The limit on recent rollbacks goes by nothing else.
  claim after.older == before.older and after.recent == before.recent

  claim verdict.passes_spec(after, policy) == verdict.passes_spec(before, policy)

  prove every day: Int {
    changed.is_under_way(group, day) == found.is_under_way(group, day)
  }

  prove after.older == before.older
  prove every day: Int {
    changed.old_side_of(found.members(group), day) == found.old_side_of(found.members(group), day)
      and changed.old_day(group, day) == found.old_day(group, day)
  } by {
    same_pasts_same_old_sides(found, baseline, found.members(group), day)
  }

  same_old_sides_same_shares(found, baseline, group, policy.min_devices)
  updated = found.reporting_among(found.members(group))
  others = found.others_among(found.members(group), found.first_day(group))
  prove changed.reporting_among(found.members(group)) == updated
  prove changed.others_among(found.members(group), found.first_day(group)) == others
  prove every position in others { changed.past(position) == found.past(position) }
  same_pasts_same_cohort(found, changed, updated)
  same_pasts_same_cohort(found, changed, others)
  prove before.pasts?.updated == found.cohort(updated)
    and before.pasts?.other == found.cohort(others)
  prove after.pasts?.updated == changed.cohort(updated)
    and after.pasts?.other == changed.cohort(others)
  prove before.pasts?.reporting == found.homes(updated)
    and after.pasts?.reporting == changed.homes(updated)
}

proof fn same_pasts_same_cohort(found: Survey, changed: Survey, positions: [Int]) {
  require every position in positions { changed.past(position) == found.past(position) }
  require every position in positions { changed.on_new(position) == found.on_new(position) }

  claim changed.cohort(positions) == found.cohort(positions)
  claim changed.homes(positions) == found.homes(positions)

  if positions.size > 0 {
    same_pasts_same_cohort(found, changed, positions[..positions.size - 1])
  }
}

spec fn has_kept_it(found: Survey, position: Int) -> Bool {
  was_updated(found, position)
    and not found.was_rolled_back(position)
    and not found.moved_on(position)
}

proof fn no_old_device_is_rolled_back(found: Survey, positions: [Int], first_day: Int) {
  claim positions
      .filter_map(position => found.on_old(first_day, position))
      .count(device => device.state == :rolled_back)
    == 0

  if positions.size > 0 {
    no_old_device_is_rolled_back(found, positions[..positions.size - 1], first_day)
  }
}

proof fn each_rollback_is_shown(found: Survey, given: Comparison, min_devices: Int) {
  require found.agrees_with(given, min_devices)

  claim given.rolled_back()
    == found.members(given.group).count(position => found.was_rolled_back(position))

  rollbacks_add_up(found, given.group)
}

proof fn rollbacks_add_up(found: Survey, group: Group) {
  claim found.members(group).count(position => found.was_rolled_back(position))
    == found.updated(group).count(device => device.state == :rolled_back)
      + found.recent(group).rolled_back

  count_outcomes(found, found.members(group), :rolled_back)
  judged_or_recent(found, found.members(group))
}

// A group's reporting, silent, rolled-back, moved-on and too recent devices, in all.
spec fn counted(given: Comparison) -> Int {
  given.updated.count(device => device.state == :reporting)
    + given.updated.count(device => device.state == :silent)
    + given.updated.count(device => device.state == :rolled_back)
    + given.recent.rolled_back
    + given.moved_on
    + given.recent.kept
}

proof fn each_update_is_shown(found: Survey, given: Comparison, min_devices: Int) {
  require found.agrees_with(given, min_devices)

  claim counted(given) == found.members(given.group).count(position => was_updated(found, position))

  updates_add_up(found, found.members(given.group))
}

proof fn updates_add_up(found: Survey, positions: [Int]) {
  claim positions.count(position => was_updated(found, position))
    == positions.filter_map(position => found.on_new(position)).size
      + positions.count(position => found.is_recent(position) and found.was_rolled_back(position))
      + positions.count(position => found.moved_on(position))
      + positions.count(
        position => found.is_recent(position) and not found.was_rolled_back(position)
      )

  last = positions.last() else return
  updates_add_up(found, positions[..positions.size - 1])
  each_device_is_counted_once(found, last)
}

// Counting outcomes is counting the devices that have one.
proof fn count_outcomes(found: Survey, positions: [Int], state: State) {
  spec outcomes = positions.filter_map(position => found.on_new(position))

  claim outcomes.size == positions.count(position => found.is_judged(position))
  claim outcomes.count(device => device.state == state)
    == positions.count(position => found.on_new(position)?.state == state)

  if positions.size > 0 {
    count_outcomes(found, positions[..positions.size - 1], state)
  }
}

// No updated device is both judged and recent, and none that was rolled back is neither.
proof fn judged_or_recent(found: Survey, positions: [Int]) {
  claim positions.count(position => found.was_rolled_back(position))
    == positions.count(position => found.on_new(position)?.state == :rolled_back)
      + positions.count(position => found.is_recent(position) and found.was_rolled_back(position))
  claim positions.count(position => has_kept_it(found, position))
    >= positions.count(position => found.on_new(position)?.state == :reporting) + positions.count(
      position => found.is_recent(position) and not found.was_rolled_back(position)
    )

  last = positions.last() else return
  judged_or_recent(found, positions[..positions.size - 1])
  prove (found.on_new(last)?.state == :rolled_back)
    == (found.was_rolled_back(last) and not found.is_recent(last))
  prove if found.on_new(last)?.state == :reporting {
    has_kept_it(found, last) and not found.is_recent(last)
  }
}
