// What the histories and reports say of each group. It's only for claims, and is written from the
// rules, with no call of the code that it checks. A device is named by its position in the fleet.
import ./comparison { Comparison, Recent, Sides }
import ./fleet { DayReports, Device, Fleet, Group, Health }
import ./history { Install }
import ./outcome { Outcome, Rollout }
import ./pasts { Baseline, CohortSide, PastSides }
import ./waves { WaveSides }
import ./window { Window }

// `days` has the reports for each day of the window.
pub spec data Survey {
  rollout: Rollout,
  window: Window,
  fleet: Fleet,
  days: [DayReports],
  baseline: Baseline?,
}

// The same fleet over a baseline's days.
pub spec fn Survey.during(self, baseline: Baseline) -> Survey {
  Survey { ..self, window: baseline.window, days: baseline.days, baseline: none }
}

// ## One device

pub spec fn Survey.is_in(self, group: Group, position: Int) -> Bool {
  @fleet.devices.get(position) is some(device)
    and device.model == group.model
    and device.heating == group.heating
}

pub spec fn Survey.installs(self, position: Int) -> [Install] {
  if @fleet.devices.get(position) is some(device) { device.installs } else { [] }
}

pub spec fn Survey.reports(self, position: Int) -> [Health?] {
  @days.map(day => if day.by_device.get(position) is some(report) { report } else { none })
}

pub spec fn Survey.is_recent(self, position: Int) -> Bool {
  history.ever_got(@installs(position), @rollout.new_version)
    and not @rollout.is_judged(@window, @installs(position))
}

pub spec fn Survey.was_rolled_back(self, position: Int) -> Bool {
  history.was_rolled_back(@installs(position), @rollout.new_version)
}

pub spec fn Survey.on_new(self, position: Int) -> Outcome? {
  @rollout.new_outcome(@window, @installs(position), @reports(position))
}

pub spec fn Survey.in_wave(self, first_day: Int, position: Int) -> Outcome? {
  @rollout.wave_outcome(@window, first_day, @installs(position), @reports(position))
}

pub spec fn Survey.on_old(self, first_day: Int, position: Int) -> Outcome? {
  @rollout.old_outcome(@window, first_day, @installs(position), @reports(position))
}

pub spec fn Survey.past(self, position: Int) -> Outcome? {
  baseline = try @baseline
  @rollout.past_outcome(baseline.window, @installs(position), @during(baseline).reports(position))
}

// ## The days

// Whether no listed device has a report for it.
pub spec fn Survey.is_empty_day(self, day: Int) -> Bool {
  @days.get(day) is not some(reports) or every report in reports.by_device { report is none }
}

// An empty fleet has no reports to lose.
pub spec fn Survey.empty_days(self) -> [Int] {
  if @fleet.devices.is_empty() { return [] }
  range_list(0, @window.days).filter(day => @is_empty_day(day))
}

pub spec fn Survey.empty_baseline_days(self) -> [Int] {
  if @baseline is some(baseline) { @during(baseline).empty_days() } else { [] }
}

// ## One group

pub spec fn Survey.members(self, group: Group) -> [Int] {
  claim result.size <= @fleet.devices.size

  range_list(0, @fleet.devices.size).filter(position => @is_in(group, position))
}

// Whether it's named in `required`, or has a device.
pub spec fn Survey.has_group(self, required: [Group], group: Group) -> Bool {
  required.has(group) or any position in 0..@fleet.devices.size { @is_in(group, position) }
}

pub spec fn Survey.is_under_way(self, group: Group, day: Int) -> Bool {
  any position in @members(group) {
    @rollout.counts_for(:updated, @installs(position), @window.start + 24h * day)
  }
}

// The first judged day that one of the group's devices spent on the new firmware, if any did.
pub spec fn Survey.first_day(self, group: Group) -> Int {
  opaque

  claim 0 <= result < @window.days
  claim every day in 0..result { not @is_under_way(group, day) }
  claim @is_under_way(group, result)
    or result == 0 and every day in 0..@window.days { not @is_under_way(group, day) }

  for day in 0..@window.days {
    if @is_under_way(group, day) { return day }
  }

  0
}

pub spec fn Survey.updated(self, group: Group) -> [Outcome] {
  @members(group).filter_map(position => @on_new(position))
}

pub spec fn Survey.older_from(self, group: Group, first_day: Int) -> [Outcome] {
  @members(group).filter_map(position => @on_old(first_day, position))
}

pub spec fn Survey.older(self, group: Group) -> [Outcome] { @older_from(group, @first_day(group)) }

pub spec fn Survey.wave(self, group: Group, first_day: Int) -> [Outcome] {
  @members(group).filter_map(position => @in_wave(first_day, position))
}

pub spec fn Survey.has_own_old_side(self, group: Group, first_day: Int, min_devices: Int) -> Bool {
  @older_from(group, first_day).count(device => device.state == :reporting) >= min_devices
}

pub spec fn Survey.wave_sides(self, group: Group, first_day: Int, min_devices: Int) -> WaveSides {
  WaveSides {
    updated: @wave(group, first_day),
    older: if @has_own_old_side(group, first_day, min_devices) {
      @older_from(group, first_day)
    } else {
      @older(group)
    },
  }
}

pub spec fn Survey.waves(self, group: Group, min_devices: Int) -> [WaveSides] {
  range_list(0, @window.days)
    .filter(day => not @wave(group, day).is_empty())
    .map(day => @wave_sides(group, day, min_devices))
}

pub spec fn Survey.recent(self, group: Group) -> Recent {
  Recent {
    rolled_back: @members(group)
      .count(position => @is_recent(position) and @was_rolled_back(position)),
    kept: @members(group)
      .count(position => @is_recent(position) and not @was_rolled_back(position)),
  }
}

pub spec fn Survey.cohort(self, positions: [Int]) -> CohortSide {
  CohortSide { devices: positions.size, pasts: positions.filter_map(position => @past(position)) }
}

// The pasts of these devices, whose old side is measured from `first_day`.
pub spec fn Survey.pasts_of(self, positions: [Int], first_day: Int) -> PastSides? {
  if @baseline is none { return none }

  PastSides {
    updated: @cohort(positions.filter(position => @on_new(position)?.state == :reporting)),
    other: @cohort(
      positions.filter(
        position => @on_new(position) is none and @on_old(first_day, position) is not none
      )
    ),
    judged: @cohort(positions.filter(position => @on_new(position) is not none)),
  }
}

pub spec fn Survey.sides(self, group: Group, min_devices: Int) -> Sides {
  Sides {
    updated: @updated(group),
    recent: @recent(group),
    older: @older(group),
    waves: @waves(group, min_devices),
    pasts: @pasts_of(@members(group), @first_day(group)),
  }
}

pub spec fn Survey.agrees_with(self, given: Comparison, min_devices: Int) -> Bool {
  given.sides() == @sides(given.group, min_devices)
}
