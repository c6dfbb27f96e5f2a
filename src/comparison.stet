// Sorts the fleet into groups, and each group's devices into the two sides that are compared.
import ./fleet { DayReports, Fleet, Group, Health }
import ./history
import ./outcome { Outcome, Rollout }
import ./window { Window }

// The devices that first got the new firmware on the last judged day or later. They have no days on
// it to judge, so all that's known is how many were rolled back and how many have kept it.
pub data Recent { rolled_back: Size = 0, kept: Size = 0 }

// A device that was updated during the window can be on both sides, with different days on each.
pub data Comparison {
  group: Group,
  is_required: Bool = true,
  updated: List<Outcome> = [],
  older: List<Outcome> = [],
  recent: Recent = Recent {},
}

pub fn Comparison.rolled_back(self) -> Int {
  @updated.count(device => device.state == :rolled_back) + @recent.rolled_back
}

// Returns a comparison for each group that's in the fleet or is required, in order of name. If
// `required` is empty, all of them are required.
pub fn by_group(
  rollout: Rollout,
  window: Window,
  fleet: Fleet,
  days: [DayReports],
  required: [Group],
) -> List<Comparison> {
  var members = Map<Group, List<Size>>()
  for group in required { members[group] = [] }
  for position, device in fleet.devices { members.get_or_insert(device.group(), []).push(position) }

  var comparisons = List<Comparison>()
  for group, positions in members {
    var comparison = Comparison { group, is_required: required.is_empty() or required.has(group) }
    first_day = first_updated_day(rollout, window, fleet, positions) else 0
    for position in positions {
      reports = days.map(day => day.by_device[position])
      comparison.add(rollout, window, first_day, fleet.devices[position].installs, reports)
    }

    comparisons.push(comparison)
  }

  comparisons.sort_by(comparison => (comparison.group.model[..], comparison.group.heating[..]))
  comparisons
}

// The old firmware is only measured from this day on, so that a storm before the rollout began
// can't raise the limits.
fn first_updated_day(rollout: Rollout, window: Window, fleet: Fleet, positions: [Size]) -> Size? {
  positions
    .filter_map(position => {
      days = rollout.days_on(:updated, window, fleet.devices[position].installs)
      days.first()
    })
    .min()
}

fn Comparison.add(
  edit self,
  rollout: Rollout,
  window: Window,
  first_day: Size,
  installs: [history.Install],
  reports: [Health?],
) {
  // A device that was rolled back is counted as that once, whenever it was updated.
  claim @rolled_back()
    == old @rolled_back()
      + if history.was_rolled_back(installs, rollout.new_version) { 1 } else { 0 }

  // One that ever got the new firmware is counted in just one place.
  claim @updated.size + @recent.rolled_back + @recent.kept
    == old (@updated.size + @recent.rolled_back + @recent.kept)
      + if history.ever_got(installs, rollout.new_version) { 1 } else { 0 }

  if rollout.on_old(window, first_day, installs, reports) is some(before) { @older.push(before) }
  if rollout.on_new(window, installs, reports) is some(after) {
    @updated.push(after)
  } else if history.was_replaced(installs, rollout.new_version) {
    @recent.rolled_back += 1
  } else if installs.any(install => install.version == rollout.new_version) {
    @recent.kept += 1
  }
}
