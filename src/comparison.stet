// Sorts the fleet into groups, and each group's devices into the two sides that are compared.
part proofs/comparison

import ./fleet { DayReports, Fleet, Group }
import ./member { Member, Standing }
import ./outcome { Outcome, Rollout }
import ./pasts { Baseline, PastsSpec, Pasts }
import ./signals { Tally }
import ./survey { Survey }
import ./waves { Calendar, Share, ShareSpec, Source, Turn, Wave, WaveSpec }
import ./window { Window }

// The devices that first got the new firmware on the last judged day or later. They have no days on
// it to judge, so all that's known is how many were rolled back and how many have kept it.
pub data Recent { rolled_back: Size = 0, kept: Size = 0 }

// A device that was updated during the window can be on both sides, with different days on each.
// `older` is the group's old side, and `waves` has the reporting devices again, oldest wave first.
// `day_shares` has the old days that stand in for the old sides of the waves that go by day.
// `pasts` is none in a run with no baseline. `moved_on` is only for the report.
pub data Comparison {
  group: Group,
  is_required: Bool = true,
  updated: List<Outcome> = [],
  older: Tally = Tally.new(),
  recent: Recent = Recent {},
  moved_on: Size = 0,
  waves: List<Wave> = [],
  day_shares: List<Share> = [],
  pasts: Pasts? = none,
}

// All that a group is judged on. Like each type whose name ends in Spec, it's only for the claims,
// and has lists of devices where the code has running totals.
pub spec data ComparisonSpec {
  updated: [Outcome],
  recent: Recent,
  older: [Outcome],
  waves: [WaveSpec],
  day_shares: [ShareSpec],
  pasts: PastsSpec?,
}

spec fn Comparison.pasts_as_spec(self) -> PastsSpec? {
  if @pasts is some(known) { known.as_spec() } else { none }
}

pub spec fn Comparison.as_spec(self) -> ComparisonSpec {
  ComparisonSpec {
    updated: @updated,
    recent: @recent,
    older: @older.devices,
    waves: @waves.map(wave => wave.as_spec()),
    day_shares: @day_shares.map(share => share.as_spec()),
    pasts: @pasts_as_spec(),
  }
}

pub fn Comparison.rolled_back(self) -> Int {
  @updated.count(device => device.state == :rolled_back) + @recent.rolled_back
}

// Returns a comparison for each group that's in the fleet or is required, in order of name. If
// `required` is empty, all of them are required. A wave's own old side needs `min_devices` that are
// reporting.
pub fn by_group(
  rollout: Rollout,
  window: Window,
  fleet: Fleet,
  daily_reports: [DayReports],
  required: [Group],
  min_devices: Int,
  baseline: Baseline? = none,
) -> List<Comparison> {
  spec found = Survey { rollout, window, fleet, daily_reports, baseline }

  claim every comparison in result { found.agrees_with(comparison, min_devices) }
  claim every comparison in result {
    comparison.is_required == (required.is_empty() or required.has(comparison.group))
  }

  // No group is left out, made up or listed twice.
  claim every group: Group {
    result.count(comparison => comparison.group == group)
      == if found.has_group(required, group) { 1 } else { 0 }
  }

  var members = Map<Group, List<Size>>()
  for group in required { members[group] = [] }
  for position, device in fleet.devices {
    invariant every group: Group {
      members.has(group)
        == (required.has(group) or any at in 0..position { found.is_in(group, at) })
    }

    invariant every group: Group {
      (members.get(group) else []) == range_list(0, position).filter(at => found.is_in(group, at))
    }

    members.get_or_insert(device.group(), []).push(position)
  }

  var comparisons = List<Comparison>()
  for group, positions in members {
    var comparison =
      Comparison.of(rollout, window, fleet, daily_reports, group, positions, min_devices, baseline)
    comparison.is_required = required.is_empty() or required.has(group)
    comparisons.push(comparison)
  }

  comparisons.sort_by(comparison => (comparison.group.model[..], comparison.group.heating[..]))
  comparisons
}

fn Comparison.of(
  rollout: Rollout,
  window: Window,
  fleet: Fleet,
  daily_reports: [DayReports],
  group: Group,
  positions: [Size],
  min_devices: Int,
  baseline: Baseline?,
) -> Comparison {
  spec found = Survey { rollout, window, fleet, daily_reports, baseline }
  proved require positions == found.members(group)

  claim result.group == group and found.agrees_with(result, min_devices)

  var comparison = Comparison { group }, calendar = Calendar(window)
  if baseline is not none { comparison.pasts = Pasts {} }
  first_day = first_updated_day(rollout, window, fleet, positions) else 0
  prove every day in 0..first_day { not found.is_under_way(group, day) }
  prove found.is_under_way(group, first_day)
    or first_day == 0 and every day in 0..window.day_count { not found.is_under_way(group, day) }
  prove first_day == found.first_day(group)
  for at, position in positions {
    invariant comparison.group == group and comparison.has_counted(found, positions[..at])
    invariant comparison.pasts_as_spec() == found.pasts_of(positions[..at], first_day)
    invariant calendar.holds(found, positions[..at])

    device = Member.of(rollout, window, fleet, daily_reports, baseline, position)
    comparison.count(device.standing)
    calendar.add(device, proof_only(Turn { found, positions, at }))

    proof one_more_past(found, positions, at, first_day)
    if edit comparison.pasts is some(known) {
      known.add(
        device.past,
        device.standing.on_new(),
        is_on_old_side: device.old_from[first_day] is not none,
      )
    }
  }

  comparison.older = calendar.old_from[first_day].all
  prove comparison.updated == found.updated(group)
    and comparison.older.devices == found.older(group)
  prove comparison.recent == found.recent(group)
  comparison.waves = calendar.waves(first_day, min_devices, proof_only(Source { found, group }))
  comparison.day_shares = calendar.day_shares(min_devices, proof_only(Source { found, group }))
  comparison
}

// The group's old side is only measured from this day on, so that a storm before the rollout began
// can't raise the limits.
fn first_updated_day(rollout: Rollout, window: Window, fleet: Fleet, positions: [Size]) -> Size? {
  claim if result is some(first) {
    first < window.day_count and any position in positions {
      fleet.devices.get(position) is some(device)
        and rollout.counts_for(:new, device.installs, window.start + 24h * first)
    }
  }

  claim every position in positions {
    every day in 0..window.day_count {
      if fleet.devices.get(position) is some(device)
          and rollout.counts_for(:new, device.installs, window.start + 24h * day) {
        result is some(first) and first <= day
      }
    }
  }

  positions
    .filter_map(position => rollout.first_new_day(window, fleet.devices[position].installs))
    .min()
}

fn Comparison.count(edit self, standing: Standing) {
  match standing {
    :judged(outcome) => @updated.push(outcome)
    :moved_on => @moved_on += 1
    :recent_rollback => @recent.rolled_back += 1
    :too_recent => @recent.kept += 1
    :never_updated => {}
  }
}

// Its counts of updated devices are just those of the devices at these positions.
spec fn Comparison.has_counted(self, found: Survey, positions: [Int]) -> Bool {
  @updated == positions.filter_map(each => found.on_new(each))
    and @recent.rolled_back
      == positions.count(each => found.is_recent(each) and found.was_rolled_back(each))
    and @recent.kept
      == positions.count(each => found.is_recent(each) and not found.was_rolled_back(each))
    and @moved_on == positions.count(each => found.moved_on(each))
}
