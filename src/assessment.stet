// From the histories and reports to the recommendation. The claims here join up those of the other
// modules, so that they're about what was read and not about the counts that were made from it.
// What follows from them is in promises/.
part promises/counting, promises/deciding
part proofs/assessment, proofs/counting, proofs/deciding

import ./comparison { Comparison, ComparisonSpec, Recent }
import ./fleet { DayReports, Fleet, Group, Health }
import ./history { Install }
import ./outcome { Firmware, Outcome, Rollout, State }
import ./pasts { Baseline }
import ./recent_rollbacks
import ./signals { Signal }
import ./survey { Survey }
import ./verdict { Advice, Policy }
import ./window { Window }

// `empty_days` has the judged days for which no listed device has a report, oldest first.
pub data Assessment {
  groups: List<Comparison>,
  empty_days: List<Size>,
  empty_baseline_days: List<Size>,
  advice: Advice,
}

fn find_empty_days(window: Window, fleet: Fleet, daily_reports: [DayReports]) -> List<Size> {
  claim result == survey.empty_days_in(window, fleet, daily_reports)
  claim if result.is_empty() and not fleet.devices.is_empty() {
    every day in 0..window.day_count { not survey.is_empty_day(daily_reports, day) }
  }

  var empty_days = List<Size>()
  for day in 0..window.day_count {
    invariant empty_days
      == if fleet.devices.is_empty() {
        []
      } else {
        range_list(0, day).filter(each => survey.is_empty_day(daily_reports, each))
      }

    if not fleet.devices.is_empty() and daily_reports[day].is_empty() { empty_days.push(day) }
  }

  empty_days
}

pub fn assess(
  rollout: Rollout,
  window: Window,
  fleet: Fleet,
  daily_reports: [DayReports],
  required: [Group],
  policy: Policy,
  baseline: Baseline?,
) -> Assessment {
  spec found = Survey { rollout, window, fleet, daily_reports, baseline }

  claim result.advice == right_advice(found, required, policy)
  claim result.empty_days == found.empty_days()
  claim result.empty_baseline_days == found.empty_baseline_days()

  // The rollout never goes on while a judged day or a baseline day has no reports at all.
  claim if result.advice == :proceed and baseline is some(earlier) {
    every day in 0..earlier.window.day_count { not survey.is_empty_day(earlier.daily_reports, day) }
  }

  claim if result.advice == :proceed {
    every day in 0..window.day_count { not survey.is_empty_day(daily_reports, day) }
  }

  // The report gets each group once, with every device that was rolled back counted once.
  claim every given in result.groups { found.agrees_with(given, policy.min_devices) }
  claim every group: Group {
    result.groups.count(given => given.group == group)
      == if found.has_group(required, group) { 1 } else { 0 }
  }

  claim every given in result.groups {
    given.rolled_back()
      == found.members(given.group).count(position => found.was_rolled_back(position))
  } by {
    each_rollback_is_shown(found, given, policy.min_devices)
  }

  // A group's five counts add up to its devices that ever got the new firmware.
  claim every given in result.groups {
    counted(given) == found.members(given.group).count(position => was_updated(found, position))
  } by {
    each_update_is_shown(found, given, policy.min_devices)
  }

  empty_days = find_empty_days(window, fleet, daily_reports)
  empty_baseline_days =
    baseline.map(earlier => find_empty_days(earlier.window, fleet, earlier.daily_reports)) else []
  prove empty_days == found.empty_days()
  prove empty_baseline_days == found.empty_baseline_days()

  groups = comparison.by_group(
    rollout, window, fleet, daily_reports, required, policy.min_devices, baseline,
  )
  proof groups_stand_for_the_survey(found, groups, required, policy)
  advice = verdict.recommend(groups, policy)
  prove (advice == :stop) == any group: Group {
    found.has_group(required, group) and calls_for_stop(found, group, policy)
  }

  prove advice == advice_of_groups(found, required, policy)
  prove if advice == :proceed { not fleet.devices.is_empty() }

  // Both sides miss an empty day alike, so no group's limits would show it.
  is_held_back =
    advice == :proceed and not (empty_days.is_empty() and empty_baseline_days.is_empty())
  Assessment {
    groups,
    empty_days,
    empty_baseline_days,
    advice: if is_held_back { :wait } else { advice },
  }
}

// ## What the claims go by

pub spec fn right_advice(found: Survey, required: [Group], policy: Policy) -> Advice {
  advice = advice_of_groups(found, required, policy)
  is_complete = found.empty_days().is_empty() and found.empty_baseline_days().is_empty()
  if advice == :proceed and not is_complete { :wait } else { advice }
}

spec fn advice_of_groups(found: Survey, required: [Group], policy: Policy) -> Advice {
  if any group: Group {
    found.has_group(required, group) and calls_for_stop(found, group, policy)
  } {
    return :stop
  }

  if not any group: Group { is_required(found, required, group) } { return :wait }

  is_clear = every group: Group {
    if is_required(found, required, group) {
      passes(found, group, policy)
    } else {
      not (found.has_group(required, group) and raises_alarm(found, group, policy))
    }
  }

  if is_clear { :proceed } else { :wait }
}

pub spec fn is_required(found: Survey, required: [Group], group: Group) -> Bool {
  if required.is_empty() { found.has_group([], group) } else { required.has(group) }
}

spec fn passes(found: Survey, group: Group, policy: Policy) -> Bool {
  verdict.passes_spec(found.comparison(group, policy.min_devices), policy)
}

spec fn calls_for_stop(found: Survey, group: Group, policy: Policy) -> Bool {
  verdict.calls_for_stop(found.comparison(group, policy.min_devices), policy)
}

spec fn raises_alarm(found: Survey, group: Group, policy: Policy) -> Bool {
  verdict.raises_alarm(found.comparison(group, policy.min_devices), policy)
}

// A group's reporting, silent, rolled-back, moved-on and too recent devices, in all.
spec fn counted(given: Comparison) -> Int {
  given.updated.count(device => device.state == :reporting)
    + given.updated.count(device => device.state == :silent)
    + given.updated.count(device => device.state == :rolled_back)
    + given.recent.rolled_back
    + given.moved_on
    + given.recent.kept
}
