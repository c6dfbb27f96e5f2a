// All that one device gives its group, worked out from its history and reports.
import ./fleet { DayReports, Fleet, Health }
import ./history { Install }
import ./outcome { Outcome, Rollout }
import ./pasts { Baseline }
import ./signals { Past }
import ./survey { Survey }
import ./window { Window }

// Where a device stands with the new firmware. A judged one's outcome says whether it's reporting,
// silent or rolled back.
pub type Standing = judged(Outcome) | moved_on | recent_rollback | too_recent | never_updated

pub fn Standing.on_new(self) -> Outcome? {
  if self is :judged(outcome) { outcome } else { none }
}

fn standing_of(
  rollout: Rollout,
  window: Window,
  installs: [Install],
  reports: [Health?],
) -> Standing {
  spec was_updated = history.ever_got(installs, rollout.new_version)
  spec has_left = rollout.has_moved_on_spec(window, installs, reports)
  spec is_recent = was_updated and not rollout.is_judged(window, installs, reports) and not has_left
  spec is_undone = rollout.was_rolled_back_spec(installs)

  claim result.on_new() == rollout.on_new_spec(window, installs, reports)
  claim (result == :moved_on) == has_left
  claim (result == :recent_rollback) == (is_recent and is_undone)
  claim (result == :too_recent) == (is_recent and not is_undone)

  // A device that was rolled back stands as that, whenever it was updated.
  claim (result == :recent_rollback or result.on_new()?.state == :rolled_back) == is_undone

  // One that ever got the new firmware is never left out.
  claim (result != :never_updated) == was_updated

  if rollout.on_new(window, installs, reports) is some(outcome) { return :judged(outcome) }
  if rollout.has_moved_on(window, installs, reports) { return :moved_on }
  if history.was_rolled_back(installs, rollout.new_version, rollout.later_versions) {
    return :recent_rollback
  }

  was_sent_it = installs.any(install => install.version == rollout.new_version)
  if was_sent_it { :too_recent } else { :never_updated }
}

// A reporting device's part in its wave. `new_on` has its report from the new firmware for each
// day.
pub data InWave { first_day: Size, outcome: Outcome, new_on: List<Outcome?> }

fn in_wave(
  rollout: Rollout,
  window: Window,
  installs: [Install],
  reports: [Health?],
  on_new: Outcome?,
) -> InWave? {
  proved require on_new == rollout.on_new_spec(window, installs, reports)

  claim every day in 0..window.day_count {
    rollout.in_wave_spec(window, day, installs, reports)
      == if result?.first_day == day { result?.outcome } else { none }
  }

  claim if result is some(wave) {
    wave.new_on.size == window.day_count and every day in 0..window.day_count {
      wave.new_on[day] == rollout.on_day_spec(:new, window, day, installs, reports)
    }
  }

  outcome = try on_new
  if outcome.state != :reporting { return none }

  InWave {
    first_day: rollout.first_new_day(window, installs)
      else panic("it reported from the new firmware"),
    outcome,
    new_on: rollout.on_each_day(:new, window, installs, reports),
  }
}

fn past_of(rollout: Rollout, fleet: Fleet, baseline: Baseline?, position: Size) -> Past? {
  claim result?.outcome
    == if baseline is some(earlier) {
      survey.of_baseline(rollout, fleet, earlier).as_past(position)
    } else {
      none
    }

  earlier = try baseline
  reports = earlier.daily_reports.map(day => day.by_device[position])
  prove reports == survey.of_baseline(rollout, fleet, earlier).reports(position)
  Past(try rollout.past(earlier.window, fleet.devices[position].installs, reports))
}

// For each judged day, `old_from` has how it counts on an old side that's measured from that day,
// and `old_on` has its report from the old firmware.
pub data Member {
  standing: Standing,
  wave: InWave?,
  old_from: List<Outcome?>,
  old_on: List<Outcome?>,
  past: Past?,
}

pub fn Member.of(
  rollout: Rollout,
  window: Window,
  fleet: Fleet,
  daily_reports: [DayReports],
  baseline: Baseline?,
  position: Size,
) -> Member {
  spec found = Survey { rollout, window, fleet, daily_reports, baseline }

  claim result.is_at(found, position)

  installs = fleet.devices[position].installs
  reports = daily_reports.map(day => day.by_device[position])
  standing = standing_of(rollout, window, installs, reports)
  Member {
    standing,
    wave: in_wave(rollout, window, installs, reports, standing.on_new()),
    old_from: rollout.on_old(window, installs, reports),
    old_on: rollout.on_each_day(:old, window, installs, reports),
    past: past_of(rollout, fleet, baseline, position),
  }
}

// ## What the claims go by

pub spec fn Standing.is_at(self, found: Survey, position: Int) -> Bool {
  is_recent = found.is_recent(position)
  @on_new() == found.on_new(position)
    and (self == :moved_on) == found.moved_on(position)
    and (self == :recent_rollback) == (is_recent and found.was_rolled_back(position))
    and (self == :too_recent) == (is_recent and not found.was_rolled_back(position))
}

// It has just what the rules give for the device at this position in the fleet.
pub spec fn Member.is_at(self, found: Survey, position: Int) -> Bool {
  day_count = found.window.day_count
  @standing.is_at(found, position)
    and @past?.outcome == found.past(position)
    and @old_from.size == day_count
    and @old_on.size == day_count
    and (every day in 0..day_count { @old_from[day] == found.on_old(day, position) })
    and (every day in 0..day_count { @old_on[day] == found.on_day(:old, day, position) })
    and (every day in 0..day_count {
      found.in_wave(day, position) == if @wave?.first_day == day { @wave?.outcome } else { none }
    })
    and if @wave is some(wave) {
      wave.new_on.size == day_count
        and every day in 0..day_count { wave.new_on[day] == found.on_day(:new, day, position) }
    }
}
