// How one thermostat fared on the new firmware, and on the old. In this module, `reports` has an
// entry for each day of the window.
part proofs/outcome

import ./fleet { Health }
import ./history { Install }
import ./window { Window }

// `later_versions` are releases that follow the new one. If `old_versions` is empty, every other
// version counts as old.
pub data Rollout {
  new_version: Text,
  old_versions: List<Text> = [],
  later_versions: List<Text> = [],
}

pub type Firmware = new | old

// Days after a rollback count for neither side, since harm that the new firmware left behind would
// make the old look worse. Nor do days on a later release, which may share its faults.
pub spec fn Rollout.counts_for(
  self,
  firmware: Firmware,
  installs: [Install],
  midnight: Moment,
) -> Bool {
  if firmware == :new { return history.ran_all_day(installs, @new_version, midnight) }

  is_before_update = every install in installs {
    install.version != @new_version or install.at >= midnight + 24h
  }

  is_before_update and any install in installs {
    history.ran_all_day(installs, install.version, midnight)
      and not @later_versions.has(install.version)
      and (@old_versions.is_empty() or @old_versions.has(install.version))
  }
}

// Returns the firmware that a device's day counts for, if it counts for either.
pub fn Rollout.firmware_on(self, installs: [Install], midnight: Moment) -> Firmware? {
  claim (result == :old) == @counts_for(:old, installs, midnight)
  claim (result == :new) == history.ran_all_day(installs, @new_version, midnight)
  claim if result == :old {
    every install in installs {
      install.at < midnight and install.version != @new_version or install.at >= midnight + 24h
    }
  }

  version = try history.version_on(installs, midnight)
  if version == @new_version { return :new }
  if history.had_before(installs, @new_version, midnight) { return none }
  if @later_versions.any(listed => listed == version) { return none }
  if @old_versions.is_empty() or @old_versions.any(listed => listed == version) { return :old }

  none
}

pub spec fn Rollout.days_on_spec(
  self,
  firmware: Firmware,
  window: Window,
  installs: [Install],
) -> [Int] {
  claim result.size <= window.day_count
  claim every day in result { 0 <= day < window.day_count }

  range_list(0, window.day_count)
    .filter(day => @counts_for(firmware, installs, window.start + 24h * day))
}

pub fn Rollout.days_on(
  self,
  firmware: Firmware,
  window: Window,
  installs: [Install],
) -> List<Size> {
  claim result == @days_on_spec(firmware, window, installs)
  claim every day in result { day < window.day_count }

  var days = List<Size>()
  for day in 0..window.day_count {
    if @firmware_on(installs, window.midnight(day)) == firmware { days.push(day) }
  }

  days
}

pub fn Rollout.first_new_day(self, window: Window, installs: [Install]) -> Size? {
  claim result == @days_on_spec(:new, window, installs).get(0)
  claim if result is some(first) {
    first < window.day_count and @counts_for(:new, installs, window.start + 24h * first)
  }

  claim every day in 0..window.day_count {
    if @counts_for(:new, installs, window.start + 24h * day) {
      result is some(first) and first <= day
    }
  }

  if not history.had_before(installs, @new_version, window.end()) { return none }

  for day in 0..window.day_count {
    if @firmware_on(installs, window.midnight(day)) == :new { return day }
  }

  none
}

pub type State = reporting | silent | rolled_back

// A day with no report is missed. It's never taken for a day on which nothing went wrong.
pub data Outcome {
  state: State,
  reported_days: Size = 0,
  missed_days: Size = 0,
  restarts: Size = 0,
  restart_days: Size = 0,
  lost_connections: Size = 0,
  lost_connection_days: Size = 0,
}

fn Outcome.day_count(self) -> Int { @reported_days + @missed_days }

spec fn is_missed(reports: [Health?], day: Int) -> Bool { reports.get(day) is not some(some(_)) }

spec fn restarts_on(reports: [Health?], day: Int) -> u32 {
  if reports.get(day) is some(some(health)) { health.restarts } else { 0 }
}

spec fn lost_connections_on(reports: [Health?], day: Int) -> u32 {
  if reports.get(day) is some(some(health)) { health.lost_connections } else { 0 }
}

spec fn add_up_spec(state: State, days: [Int], reports: [Health?]) -> Outcome {
  require days.size <= 366

  proof sum_bounds(days, day => restarts_on(reports, day), 0, 1 << 32)
  proof sum_bounds(days, day => lost_connections_on(reports, day), 0, 1 << 32)

  Outcome {
    state,
    reported_days: days.count(day => not is_missed(reports, day)),
    missed_days: days.count(day => is_missed(reports, day)),
    restarts: days.sum(day => restarts_on(reports, day)),
    restart_days: days.count(day => restarts_on(reports, day) > 0),
    lost_connections: days.sum(day => lost_connections_on(reports, day)),
    lost_connection_days: days.count(day => lost_connections_on(reports, day) > 0),
  }
}

fn Outcome.add_day(edit self, report: Health?) {
  health = report else {
    @missed_days += 1
    return
  }

  @reported_days += 1
  @restarts += health.restarts
  @lost_connections += health.lost_connections
  if health.restarts > 0 { @restart_days += 1 }
  if health.lost_connections > 0 { @lost_connection_days += 1 }
}

fn add_up(state: State, days: [Size], reports: [Health?]) -> Outcome {
  proved require days.size <= 366

  claim result == add_up_spec(state, days, reports)

  var outcome = Outcome { state }
  for at, day in days {
    invariant outcome == add_up_spec(state, days[..at], reports)

    outcome.add_day(reports[day])
  }

  outcome
}

pub spec fn Rollout.was_rolled_back_spec(self, installs: [Install]) -> Bool {
  history.was_rolled_back_spec(installs, @new_version, @later_versions)
}

// The judged day comes after the one on which the device first got the new firmware.
spec fn Rollout.is_after_update(self, window: Window, installs: [Install], day: Int) -> Bool {
  any install in installs {
    install.version == @new_version and install.at < window.start + 24h * day
  }
}

// Some judged day comes after that of its update, and it has a report for none of them.
spec fn Rollout.has_vanished_spec(
  self,
  window: Window,
  installs: [Install],
  reports: [Health?],
) -> Bool {
  @is_after_update(window, installs, window.day_count - 1) and every day in 0..window.day_count {
    if @is_after_update(window, installs, day) { is_missed(reports, day) }
  }
}

fn Rollout.has_vanished(self, window: Window, installs: [Install], reports: [Health?]) -> Bool {
  require reports.size == window.day_count

  claim result == @has_vanished_spec(window, installs, reports)

  was_updated_by_then =
    history.had_before(installs, @new_version, window.midnight(window.last_day()))
  last_heard = reports.find_last_where(report => report is not none) else return was_updated_by_then
  was_updated_by_then
    and not history.had_before(installs, @new_version, window.midnight(last_heard))
}

pub spec fn Rollout.has_moved_on_spec(
  self,
  window: Window,
  installs: [Install],
  reports: [Health?],
) -> Bool {
  history.went_on_spec(installs, @new_version, @later_versions)
    and not @was_rolled_back_spec(installs)
    and @days_on_spec(:new, window, installs).is_empty()
    and not @has_vanished_spec(window, installs, reports)
}

// Whether a device went on to a later release, and left the new firmware no day to be judged by.
// That takes a sign of life, since a history also lists what was sent to a dead thermostat.
pub fn Rollout.has_moved_on(self, window: Window, installs: [Install], reports: [Health?]) -> Bool {
  require reports.size == window.day_count

  claim result == @has_moved_on_spec(window, installs, reports)

  history.went_on(installs, @new_version, @later_versions)
    and @days_on(:new, window, installs).is_empty()
    and not history.was_rolled_back(installs, @new_version, @later_versions)
    and not @has_vanished(window, installs, reports)
}

// A device is judged if it got the new firmware before the last day began, and hasn't moved on.
pub spec fn Rollout.is_judged(
  self,
  window: Window,
  installs: [Install],
  reports: [Health?],
) -> Bool {
  not @has_moved_on_spec(window, installs, reports)
    and @is_after_update(window, installs, window.day_count - 1)
}

pub spec fn Rollout.on_new_spec(
  self,
  window: Window,
  installs: [Install],
  reports: [Health?],
) -> Outcome? {
  if not @is_judged(window, installs, reports) { return none }

  days = @days_on_spec(:new, window, installs)
  if @was_rolled_back_spec(installs) { return add_up_spec(:rolled_back, days, reports) }

  is_silent = is_missed(reports, window.day_count - 1)
    or every day in days { is_missed(reports, day) }
  add_up_spec(if is_silent { :silent } else { :reporting }, days, reports)
}

// Returns none if the device didn't get the new firmware in time to have a day on it, or has moved
// on.
pub fn Rollout.on_new(self, window: Window, installs: [Install], reports: [Health?]) -> Outcome? {
  require reports.size == window.day_count

  spec last_midnight = window.midnight(window.day_count - 1)

  claim result == @on_new_spec(window, installs, reports)

  // No updated device drops out of the count, however little is heard from it, unless it moved on.
  claim (result is not none)
    == (not @has_moved_on_spec(window, installs, reports) and any install in installs {
      install.version == @new_version and install.at < last_midnight
    })

  // A device that went silent after updating, or was rolled back, never counts as reporting.
  claim if result is some(outcome) and outcome.state == :reporting {
    reports[window.day_count - 1] is not none and not @was_rolled_back_spec(installs)
  }

  claim if result is some(outcome) {
    (outcome.state == :rolled_back) == @was_rolled_back_spec(installs)
  }

  last_day = window.last_day()
  if not history.had_before(installs, @new_version, window.midnight(last_day)) { return none }
  if @has_moved_on(window, installs, reports) { return none }

  days = @days_on(:new, window, installs)
  is_heard = reports[last_day] is not none and days.any(day => reports[day] is not none)
  state: State = if history.was_rolled_back(installs, @new_version, @later_versions) {
    :rolled_back
  } else if is_heard {
    :reporting
  } else {
    :silent
  }

  add_up(state, days, reports)
}

// Its outcome, if it's in the wave that begins on `first_day`.
pub spec fn Rollout.in_wave_spec(
  self,
  window: Window,
  first_day: Int,
  installs: [Install],
  reports: [Health?],
) -> Outcome? {
  outcome = try @on_new_spec(window, installs, reports)
  if outcome.state == :reporting and @days_on_spec(:new, window, installs).get(0) == first_day {
    outcome
  } else {
    none
  }
}

pub spec fn Rollout.on_old_spec(
  self,
  window: Window,
  first_day: Int,
  installs: [Install],
  reports: [Health?],
) -> Outcome? {
  old_days = @days_on_spec(:old, window, installs)
  days = old_days.filter(day => day >= first_day)
  was_gone = every day in old_days { day + 1 < first_day or is_missed(reports, day) }
  if days.is_empty() or was_gone { return none }
  add_up_spec(
    if is_missed(reports, days[days.size - 1]) { :silent } else { :reporting },
    days,
    reports,
  )
}

// Returns an entry for each day that the old firmware could be measured from, which counts the days
// from then on. It's none if none of them is on old firmware. It's also none if the device has sent
// nothing from the old firmware since the day before, when the updates were installed. Those that
// were gone by then can't be updated, so they'd all be on this side, and would excuse silence on
// the other.
pub fn Rollout.on_old(
  self,
  window: Window,
  installs: [Install],
  reports: [Health?],
) -> List<Outcome?> {
  require reports.size == window.day_count

  claim result.size == window.day_count
  claim every first_day in 0..window.day_count {
    result[first_day] == @on_old_spec(window, first_day, installs, reports)
  }

  is_old =
    List.filled_by(window.day_count, day => @firmware_on(installs, window.midnight(day)) == :old)
  var outcomes: List<Outcome?> = List.filled(window.day_count, none)

  // Going backward, each entry is the one after it and one more day.
  var total = Outcome { state: :silent }
  for day in reverse 0..window.day_count {
    invariant outcomes.size == window.day_count
    invariant total == @old_totals(window, day, installs, reports)
    invariant every first_day in 0..day { outcomes[first_day] is none }
    invariant every first_day in day..window.day_count {
      outcomes[first_day] == @on_old_spec(window, first_day, installs, reports)
    }

    proof one_day_earlier(self, window, day, installs, reports)
    proof when_old_totals_count(self, window, day, installs, reports)
    prove is_old[day] == @counts_for(:old, installs, window.start + 24h * day)
    prove if day > 0 {
      is_old[day - 1] == @counts_for(:old, installs, window.start + 24h * (day - 1))
    }

    if is_old[day] {
      if total.day_count() == 0 and reports[day] is not none { total.state = :reporting }
      total.add_day(reports[day])
    }

    prove total == @old_totals(window, day, installs, reports)
    was_heard =
      total.reported_days > 0 or day > 0 and is_old[day - 1] and reports[day - 1] is not none
    if total.day_count() > 0 and was_heard { outcomes[day] = total }
  }

  outcomes
}

// What it reported for one day, if that day counts for `firmware`.
pub spec fn Rollout.on_day_spec(
  self,
  firmware: Firmware,
  window: Window,
  day: Int,
  installs: [Install],
  reports: [Health?],
) -> Outcome? {
  if is_missed(reports, day) or not @counts_for(firmware, installs, window.start + 24h * day) {
    return none
  }

  add_up_spec(:reporting, [day], reports)
}

// Returns an entry for each day, which is none unless the device reported for it from `firmware`.
pub fn Rollout.on_each_day(
  self,
  firmware: Firmware,
  window: Window,
  installs: [Install],
  reports: [Health?],
) -> List<Outcome?> {
  require reports.size == window.day_count

  claim result.size == window.day_count
  claim every day in 0..window.day_count {
    result[day] == @on_day_spec(firmware, window, day, installs, reports)
  }

  List.filled_by(window.day_count, day => {
    if reports[day] is none or @firmware_on(installs, window.midnight(day)) != firmware {
      return none
    }

    add_up(:reporting, [day], reports)
  })
}

pub spec fn Rollout.past_spec(
  self,
  baseline: Window,
  installs: [Install],
  reports: [Health?],
) -> Outcome? {
  days = @days_on_spec(:old, baseline, installs)
  if every day in days { is_missed(reports, day) } { return none }
  add_up_spec(:reporting, days, reports)
}

// Adds up a baseline's days on old firmware, or returns none if the device reported for none of
// them. No past is silent, since only its days are counted.
pub fn Rollout.past(self, baseline: Window, installs: [Install], reports: [Health?]) -> Outcome? {
  require reports.size == baseline.day_count

  claim result == @past_spec(baseline, installs, reports)

  days = @days_on(:old, baseline, installs)
  if days.all(day => reports[day] is none) { return none }
  add_up(:reporting, days, reports)
}
