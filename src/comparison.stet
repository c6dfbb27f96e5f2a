// Sorts the fleet into groups, and each group's devices into the two sides that are compared.
import ./fleet { DayReports, Fleet, Group, Health }
import ./history
import ./outcome { Outcome, Rollout }
import ./pasts { Baseline, PastsSpec, Pasts }
import ./signals { Past, Tally }
import ./survey { Survey }
import ./waves { Calendar, Share, ShareSpec, Source, Wave, WaveSpec }
import ./window { Window }

// The devices that first got the new firmware on the last judged day or later. They have no days on
// it to judge, so all that's known is how many were rolled back and how many have kept it.
pub data Recent { rolled_back: Size = 0, kept: Size = 0 }

// A device that was updated during the window can be on both sides, with different days on each.
// `older` is the group's old side, and `waves` has the reporting devices again, oldest wave first.
// `day_shares` has the old days that stand in for the old sides of the waves that go by day.
// `pasts` is none in a run with no baseline. `moved_on` is only for the report.
pub data Comparison {
  group: Group,
  is_required: Bool = true,
  updated: List<Outcome> = [],
  older: Tally = Tally.new(),
  recent: Recent = Recent {},
  moved_on: Size = 0,
  waves: List<Wave> = [],
  day_shares: List<Share> = [],
  pasts: Pasts? = none,
}

// All that a group is judged on. Like each type whose name ends in Spec, it's only for the claims,
// and has lists of devices where the code has running totals.
pub spec data ComparisonSpec {
  updated: [Outcome],
  recent: Recent,
  older: [Outcome],
  waves: [WaveSpec],
  day_shares: [ShareSpec],
  pasts: PastsSpec?,
}

spec fn Comparison.pasts_as_spec(self) -> PastsSpec? {
  if @pasts is some(known) { known.as_spec() } else { none }
}

pub spec fn Comparison.as_spec(self) -> ComparisonSpec {
  ComparisonSpec {
    updated: @updated,
    recent: @recent,
    older: @older.devices,
    waves: @waves.map(wave => wave.as_spec()),
    day_shares: @day_shares.map(share => share.as_spec()),
    pasts: @pasts_as_spec(),
  }
}

pub fn Comparison.rolled_back(self) -> Int {
  @updated.count(device => device.state == :rolled_back) + @recent.rolled_back
}

// Returns a comparison for each group that's in the fleet or is required, in order of name. If
// `required` is empty, all of them are required. A wave's own old side needs `min_devices` that are
// reporting.
pub fn by_group(
  rollout: Rollout,
  window: Window,
  fleet: Fleet,
  daily_reports: [DayReports],
  required: [Group],
  min_devices: Int,
  baseline: Baseline? = none,
) -> List<Comparison> {
  spec found = Survey { rollout, window, fleet, daily_reports, baseline }

  claim every comparison in result { found.agrees_with(comparison, min_devices) }
  claim every comparison in result {
    comparison.is_required == (required.is_empty() or required.has(comparison.group))
  }

  // No group is left out, made up or listed twice.
  claim every group: Group {
    result.count(comparison => comparison.group == group)
      == if found.has_group(required, group) { 1 } else { 0 }
  }

  var members = Map<Group, List<Size>>()
  for group in required { members[group] = [] }
  for position, device in fleet.devices {
    invariant every group: Group {
      members.has(group)
        == (required.has(group) or any at in 0..position { found.is_in(group, at) })
    }

    invariant every group: Group {
      (members.get(group) else []) == range_list(0, position).filter(at => found.is_in(group, at))
    }

    members.get_or_insert(device.group(), []).push(position)
  }

  var comparisons = List<Comparison>()
  for group, positions in members {
    var comparison =
      Comparison.of(rollout, window, fleet, daily_reports, group, positions, min_devices, baseline)
    comparison.is_required = required.is_empty() or required.has(group)
    comparisons.push(comparison)
  }

  comparisons.sort_by(comparison => (comparison.group.model[..], comparison.group.heating[..]))
  comparisons
}

fn Comparison.of(
  rollout: Rollout,
  window: Window,
  fleet: Fleet,
  daily_reports: [DayReports],
  group: Group,
  positions: [Size],
  min_devices: Int,
  baseline: Baseline?,
) -> Comparison {
  spec found = Survey { rollout, window, fleet, daily_reports, baseline }
  proved require positions == found.members(group)

  claim result.group == group and found.agrees_with(result, min_devices)

  var comparison = Comparison { group }, calendar = Calendar(window)
  if baseline is not none { comparison.pasts = Pasts {} }
  first_day = first_updated_day(rollout, window, fleet, positions) else 0
  prove every day in 0..first_day { not found.is_under_way(group, day) }
  prove found.is_under_way(group, first_day)
    or first_day == 0 and every day in 0..window.day_count { not found.is_under_way(group, day) }
  prove first_day == found.first_day(group)
  for at, position in positions {
    spec done = positions[..at]

    invariant comparison.group == group
    invariant comparison.updated == done.filter_map(each => found.on_new(each))
    invariant comparison.recent.rolled_back
      == done.count(each => found.is_recent(each) and found.was_rolled_back(each))
    invariant comparison.recent.kept
      == done.count(each => found.is_recent(each) and not found.was_rolled_back(each))
    invariant comparison.moved_on == done.count(each => found.moved_on(each))

    invariant comparison.pasts_as_spec() == found.pasts_of(done, first_day)

    invariant calendar.wave_from.size == window.day_count
      and calendar.old_from.size == window.day_count
      and calendar.old_on.size == window.day_count
    invariant every day in 0..window.day_count {
      calendar.wave_from[day].devices == done.filter_map(each => found.in_wave(day, each))
    }

    invariant every day in 0..window.day_count {
      calendar.old_from[day].as_spec() == found.old_side_of(done, day)
    }

    invariant every day in 0..window.day_count {
      calendar.old_on[day].as_spec() == found.old_day_of(done, day)
    }

    invariant every first in 0..window.day_count {
      every day in 0..window.day_count {
        calendar.reports(first, day) == found.reports_of(done, first, day)
      }
    }

    reports = daily_reports.map(day => day.by_device[position])
    prove reports == found.reports(position)
    installs = fleet.devices[position].installs
    past = past_of(rollout, fleet, baseline, position)
    prove past?.outcome == found.past(position)
    proof survey.one_more_past(found, positions, at, first_day)
    prove every day in 0..window.day_count {
      found.old_side_of(positions[..at + 1], day) == found.old_side_of(positions[..at], day)
          .plus(found.on_old(day, position), found.other_past(position))
        and found.old_day_of(positions[..at + 1], day)
          == found.old_day_of(positions[..at], day)
            .plus(found.on_day(:old, day, position), found.other_past(position))
    } by {
      survey.one_more_day(found, positions, at, day)
    }

    comparison.add(edit calendar, rollout, window, first_day, installs, reports, past)
  }

  comparison.older = calendar.old_from[first_day].all
  prove comparison.updated == found.updated(group)
    and comparison.older.devices == found.older(group)
  prove comparison.recent == found.recent(group)
  comparison.waves = calendar.waves(first_day, min_devices, proof_only(Source { found, group }))
  comparison.day_shares = calendar.day_shares(min_devices, proof_only(Source { found, group }))
  comparison
}

fn past_of(rollout: Rollout, fleet: Fleet, baseline: Baseline?, position: Size) -> Past? {
  claim result?.outcome
    == if baseline is some(earlier) {
      survey.of_baseline(rollout, fleet, earlier).as_past(position)
    } else {
      none
    }

  earlier = try baseline
  reports = earlier.daily_reports.map(day => day.by_device[position])
  prove reports == survey.of_baseline(rollout, fleet, earlier).reports(position)
  Past(try rollout.past(earlier.window, fleet.devices[position].installs, reports))
}

// The group's old side is only measured from this day on, so that a storm before the rollout began
// can't raise the limits.
fn first_updated_day(rollout: Rollout, window: Window, fleet: Fleet, positions: [Size]) -> Size? {
  claim if result is some(first) {
    first < window.day_count and any position in positions {
      fleet.devices.get(position) is some(device)
        and rollout.counts_for(:new, device.installs, window.start + 24h * first)
    }
  }

  claim every position in positions {
    every day in 0..window.day_count {
      if fleet.devices.get(position) is some(device)
          and rollout.counts_for(:new, device.installs, window.start + 24h * day) {
        result is some(first) and first <= day
      }
    }
  }

  positions
    .filter_map(position => rollout.first_new_day(window, fleet.devices[position].installs))
    .min()
}

fn Comparison.add(
  edit self,
  edit calendar: Calendar,
  rollout: Rollout,
  window: Window,
  first_day: Size,
  installs: [history.Install],
  reports: [Health?],
  past: Past?,
) {
  proved require calendar.wave_from.size == window.day_count
    and calendar.old_from.size == window.day_count
    and calendar.old_on.size == window.day_count

  spec has_left = rollout.has_moved_on_spec(window, installs, reports)
  spec is_recent = history.ever_got(installs, rollout.new_version)
    and not rollout.is_judged(window, installs, reports)
    and not has_left
  spec is_undone = rollout.was_rolled_back_spec(installs)
  spec its_other_past = if rollout.on_new_spec(window, installs, reports) is none {
    past?.outcome
  } else {
    none
  }

  claim @group == old @group and @is_required == old @is_required
  claim @updated
    == old @updated
      + if rollout.on_new_spec(window, installs, reports) is some(after) { [after] } else { [] }

  claim @recent.rolled_back == old @recent.rolled_back + if is_recent and is_undone { 1 } else { 0 }
  claim @recent.kept == old @recent.kept + if is_recent and not is_undone { 1 } else { 0 }
  claim @moved_on == old @moved_on + if has_left { 1 } else { 0 }

  claim @pasts_as_spec()
    == if (old self).pasts_as_spec() is some(so_far) {
      so_far.plus(
        past?.outcome,
        rollout.on_new_spec(window, installs, reports),
        rollout.on_old_spec(window, first_day, installs, reports) is not none,
      )
    } else {
      none
    }

  claim calendar.wave_from.size == window.day_count
    and calendar.old_from.size == window.day_count
    and calendar.old_on.size == window.day_count
  claim every day in 0..window.day_count {
    calendar.wave_from[day].devices
      == (old calendar).wave_from[day].devices
        + if rollout.in_wave_spec(window, day, installs, reports) is some(after) {
          [after]
        } else {
          []
        }
  }

  claim every day in 0..window.day_count {
    calendar.old_from[day].as_spec() == (old calendar).old_from[day].as_spec()
      .plus(rollout.on_old_spec(window, day, installs, reports), its_other_past)
  }

  claim every day in 0..window.day_count {
    calendar.old_on[day].as_spec() == (old calendar).old_on[day].as_spec()
      .plus(rollout.on_day_spec(:old, window, day, installs, reports), its_other_past)
  }

  claim every first in 0..window.day_count {
    every day in 0..window.day_count {
      is_counted = rollout.in_wave_spec(window, first, installs, reports) is not none
        and rollout.on_day_spec(:new, window, day, installs, reports) is not none
      calendar.reports(first, day)
        == (old calendar).reports(first, day) + if is_counted { 1 } else { 0 }
    }
  }

  // A device that was rolled back is counted as that once, whenever it was updated.
  claim @rolled_back()
    == old @rolled_back() + if rollout.was_rolled_back_spec(installs) { 1 } else { 0 }

  // One that ever got the new firmware is counted in just one place.
  claim @updated.size + @recent.rolled_back + @recent.kept + @moved_on
    == old (@updated.size + @recent.rolled_back + @recent.kept + @moved_on)
      + if history.ever_got(installs, rollout.new_version) { 1 } else { 0 }

  from_day = rollout.on_old(window, installs, reports)
  on_new = rollout.on_new(window, installs, reports)
  other_past = if on_new is none { past } else { none }
  calendar.add_older(from_day, rollout.on_each_day(:old, window, installs, reports), other_past)
  if edit @pasts is some(known) { known.add(past, on_new, from_day[first_day] is not none) }
  if on_new is some(after) {
    @updated.push(after)
    if after.state == :reporting {
      each_day = rollout.on_each_day(:new, window, installs, reports)
      began =
        rollout.first_new_day(window, installs) else panic("it reported from the new firmware")
      calendar.add_updated(began, after, each_day)
    }
  } else if rollout.has_moved_on(window, installs, reports) {
    @moved_on += 1
  } else if history.was_rolled_back(installs, rollout.new_version, rollout.later_versions) {
    @recent.rolled_back += 1
  } else if installs.any(install => install.version == rollout.new_version) {
    @recent.kept += 1
  }
}
