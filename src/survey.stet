// What the histories and reports say of each group. It's only for claims, and is written from the
// rules, with no call of the code that it checks. A device is named by its position in the fleet.
import ./comparison { Comparison, Recent, ComparisonSpec }
import ./fleet { DayReports, Fleet, Group, Health }
import ./history { Install }
import ./outcome { Outcome, Rollout, Firmware }
import ./pasts { Baseline, CohortSpec, PastsSpec }
import ./signals { Home }
import ./waves { OldDevicesSpec, ShareSpec, WaveSpec }
import ./window { Window }

// `daily_reports` has the reports for each day of the window.
pub spec data Survey {
  rollout: Rollout,
  window: Window,
  fleet: Fleet,
  daily_reports: [DayReports],
  baseline: Baseline?,
}

// The fleet over a baseline's days.
pub spec fn of_baseline(rollout: Rollout, fleet: Fleet, baseline: Baseline) -> Survey {
  Survey {
    rollout,
    window: baseline.window,
    fleet,
    daily_reports: baseline.daily_reports,
    baseline: none,
  }
}

pub spec fn Survey.during(self, baseline: Baseline) -> Survey {
  of_baseline(@rollout, @fleet, baseline)
}

// ## One device

pub spec fn Survey.is_in(self, group: Group, position: Int) -> Bool {
  @fleet.devices.get(position) is some(device)
    and device.model == group.model
    and device.heating == group.heating
}

pub spec fn Survey.installs(self, position: Int) -> [Install] {
  if @fleet.devices.get(position) is some(device) { device.installs } else { [] }
}

pub spec fn Survey.reports(self, position: Int) -> [Health?] {
  @daily_reports.map(day => if day.by_device.get(position) is some(report) { report } else { none })
}

pub spec fn Survey.is_judged(self, position: Int) -> Bool {
  @rollout.is_judged(@window, @installs(position), @reports(position))
}

pub spec fn Survey.is_recent(self, position: Int) -> Bool {
  history.ever_got(@installs(position), @rollout.new_version)
    and not @is_judged(position)
    and not @moved_on(position)
}

pub spec fn Survey.moved_on(self, position: Int) -> Bool {
  @rollout.has_moved_on_spec(@window, @installs(position), @reports(position))
}

pub spec fn Survey.was_rolled_back(self, position: Int) -> Bool {
  @rollout.was_rolled_back_spec(@installs(position))
}

pub spec fn Survey.on_new(self, position: Int) -> Outcome? {
  @rollout.on_new_spec(@window, @installs(position), @reports(position))
}

pub spec fn Survey.in_wave(self, first_day: Int, position: Int) -> Outcome? {
  @rollout.in_wave_spec(@window, first_day, @installs(position), @reports(position))
}

pub spec fn Survey.on_old(self, first_day: Int, position: Int) -> Outcome? {
  @rollout.on_old_spec(@window, first_day, @installs(position), @reports(position))
}

pub spec fn Survey.on_day(self, firmware: Firmware, day: Int, position: Int) -> Outcome? {
  @rollout.on_day_spec(firmware, @window, day, @installs(position), @reports(position))
}

// Its past, if this survey's days are a baseline's.
pub spec fn Survey.as_past(self, position: Int) -> Outcome? {
  @rollout.past_spec(@window, @installs(position), @reports(position))
}

pub spec fn Survey.past(self, position: Int) -> Outcome? {
  @during(try @baseline).as_past(position)
}

pub spec fn Survey.other_past(self, position: Int) -> Outcome? {
  if @on_new(position) is none { @past(position) } else { none }
}

// ## The days

// Whether no listed device has a report for it.
pub spec fn is_empty_day(daily_reports: [DayReports], day: Int) -> Bool {
  daily_reports.get(day) is not some(reports)
    or every report in reports.by_device { report is none }
}

// An empty fleet has no reports to lose.
pub spec fn empty_days_in(window: Window, fleet: Fleet, daily_reports: [DayReports]) -> [Int] {
  if fleet.devices.is_empty() { return [] }
  range_list(0, window.day_count).filter(day => is_empty_day(daily_reports, day))
}

pub spec fn Survey.empty_days(self) -> [Int] { empty_days_in(@window, @fleet, @daily_reports) }

pub spec fn Survey.empty_baseline_days(self) -> [Int] {
  if @baseline is some(baseline) { @during(baseline).empty_days() } else { [] }
}

// ## One group

pub spec fn Survey.members(self, group: Group) -> [Int] {
  claim result.size <= @fleet.devices.size

  range_list(0, @fleet.devices.size).filter(position => @is_in(group, position))
}

// Whether it's named in `required`, or has a device.
pub spec fn Survey.has_group(self, required: [Group], group: Group) -> Bool {
  required.has(group) or any position in 0..@fleet.devices.size { @is_in(group, position) }
}

pub spec fn Survey.is_under_way(self, group: Group, day: Int) -> Bool {
  any position in @members(group) {
    @rollout.counts_for(:new, @installs(position), @window.start + 24h * day)
  }
}

// The first judged day that one of the group's devices spent on the new firmware, if any did.
pub spec fn Survey.first_day(self, group: Group) -> Int {
  opaque

  claim 0 <= result < @window.day_count
  claim every day in 0..result { not @is_under_way(group, day) }
  claim @is_under_way(group, result)
    or result == 0 and every day in 0..@window.day_count { not @is_under_way(group, day) }

  for day in 0..@window.day_count {
    if @is_under_way(group, day) { return day }
  }

  0
}

pub spec fn Survey.updated(self, group: Group) -> [Outcome] {
  @members(group).filter_map(position => @on_new(position))
}

pub spec fn Survey.older_from(self, group: Group, first_day: Int) -> [Outcome] {
  @members(group).filter_map(position => @on_old(first_day, position))
}

pub spec fn Survey.older(self, group: Group) -> [Outcome] { @older_from(group, @first_day(group)) }

pub spec fn Survey.wave(self, group: Group, first_day: Int) -> [Outcome] {
  @members(group).filter_map(position => @in_wave(first_day, position))
}

pub spec fn Survey.has_own_old_side(self, group: Group, first_day: Int, min_devices: Int) -> Bool {
  @older_from(group, first_day).count(device => device.state == :reporting) >= min_devices
}

// These devices' old side, measured from `first_day`.
pub spec fn Survey.old_side_of(self, positions: [Int], first_day: Int) -> OldDevicesSpec {
  OldDevicesSpec {
    all: positions.filter_map(position => @on_old(first_day, position)),
    others: positions.filter_map(
      position => as_home(@other_past(position), @on_old(first_day, position))
    ),
  }
}

// Their reports from the old firmware for one day.
pub spec fn Survey.old_day_of(self, positions: [Int], day: Int) -> OldDevicesSpec {
  OldDevicesSpec {
    all: positions.filter_map(position => @on_day(:old, day, position)),
    others: positions.filter_map(
      position => as_home(@other_past(position), @on_day(:old, day, position))
    ),
  }
}

// How many of them are in the wave that begins on `first_day`, and have a report on the new
// firmware for `day`.
pub spec fn Survey.reports_of(self, positions: [Int], first_day: Int, day: Int) -> Int {
  positions.count(position => {
    @in_wave(first_day, position) is not none and @on_day(:new, day, position) is not none
  })
}

pub spec fn as_home(past: Outcome?, now: Outcome?) -> Home? {
  Home { past: try past, now: try now }
}

pub spec fn Survey.old_day(self, group: Group, day: Int) -> OldDevicesSpec {
  @old_day_of(@members(group), day)
}

pub spec fn Survey.wave_reports(self, group: Group, first_day: Int, day: Int) -> Int {
  @reports_of(@members(group), first_day, day)
}

pub spec fn Survey.is_by_day(self, group: Group, first_day: Int, min_devices: Int) -> Bool {
  every day in 0..@window.day_count {
    @wave_reports(group, first_day, day) == 0 or @old_day(group, day).all.size >= min_devices
  }
}

pub spec fn Survey.paired_wave(self, group: Group, first_day: Int, min_devices: Int) -> WaveSpec {
  WaveSpec {
    updated: @wave(group, first_day),
    older: if @has_own_old_side(group, first_day, min_devices) {
      @old_side_of(@members(group), first_day)
    } else {
      @old_side_of(@members(group), @first_day(group))
    },
    is_by_day: @is_by_day(group, first_day, min_devices),
  }
}

pub spec fn Survey.waves(self, group: Group, min_devices: Int) -> [WaveSpec] {
  range_list(0, @window.day_count)
    .filter(day => not @wave(group, day).is_empty())
    .map(day => @paired_wave(group, day, min_devices))
}

// A day's weight is the reports for it from the waves that go by day.
pub spec fn Survey.day_weight(self, group: Group, day: Int, min_devices: Int) -> Int {
  range_list(0, @window.day_count)
    .filter(first => not @wave(group, first).is_empty() and @is_by_day(group, first, min_devices))
    .sum(first => @wave_reports(group, first, day))
}

pub spec fn Survey.day_shares(self, group: Group, min_devices: Int) -> [ShareSpec] {
  range_list(0, @window.day_count)
    .filter(day => @day_weight(group, day, min_devices) > 0)
    .map(day => ShareSpec {
      weight: @day_weight(group, day, min_devices),
      older: @old_day(group, day),
    })
}

pub spec fn Survey.recent(self, group: Group) -> Recent {
  Recent {
    rolled_back: @members(group)
      .count(position => @is_recent(position) and @was_rolled_back(position)),
    kept: @members(group)
      .count(position => @is_recent(position) and not @was_rolled_back(position)),
  }
}

pub spec fn Survey.cohort(self, positions: [Int]) -> CohortSpec {
  CohortSpec { devices: positions.size, pasts: positions.filter_map(position => @past(position)) }
}

// Those that are judged and have a past.
pub spec fn Survey.homes(self, positions: [Int]) -> [Home] {
  positions.filter_map(position => as_home(@past(position), @on_new(position)))
}

pub spec fn Survey.reporting_among(self, positions: [Int]) -> [Int] {
  positions.filter(position => @on_new(position)?.state == :reporting)
}

// Those on the old side that aren't judged.
pub spec fn Survey.others_among(self, positions: [Int], first_day: Int) -> [Int] {
  positions.filter(
    position => @on_new(position) is none and @on_old(first_day, position) is not none
  )
}

// The pasts of these devices, whose old side is measured from `first_day`.
pub spec fn Survey.pasts_of(self, positions: [Int], first_day: Int) -> PastsSpec? {
  opaque

  claim (result is none) == (@baseline is none)

  if @baseline is none { return none }

  PastsSpec {
    updated: @cohort(@reporting_among(positions)),
    other: @cohort(@others_among(positions, first_day)),
    reporting: @homes(@reporting_among(positions)),
    judged: @homes(positions),
  }
}

pub spec fn Survey.comparison(self, group: Group, min_devices: Int) -> ComparisonSpec {
  ComparisonSpec {
    updated: @updated(group),
    recent: @recent(group),
    older: @older(group),
    waves: @waves(group, min_devices),
    day_shares: @day_shares(group, min_devices),
    pasts: @pasts_of(@members(group), @first_day(group)),
  }
}

pub spec fn Survey.agrees_with(self, given: Comparison, min_devices: Int) -> Bool {
  given.as_spec() == @comparison(given.group, min_devices)
    and given.moved_on == @members(given.group).count(position => @moved_on(position))
}
