// The promises under "Counting" in README.md that take more than one function to state, in its
// order. Each says what it `require`s and what it then `claim`s. Anything after that just cites
// lemmas, which are in src/proofs/.
part of assessment

// ## Whose day it is

// No day can be claimed by two versions.
pub proof fn a_day_has_one_firmware(installs: [Install], a: Str, b: Str, midnight: Moment) {
  claim if history.ran_all_day(installs, a, midnight)
      and history.ran_all_day(installs, b, midnight) {
    a == b
  }
}

// A day on a later release isn't a day on either side, whether it's judged or in a baseline.
pub proof fn a_later_release_counts_for_neither_side(
  rollout: Rollout,
  window: Window,
  installs: [Install],
  release: Text,
  day: Int,
) {
  require rollout.later_versions.has(release)
    and not rollout.later_versions.has(rollout.new_version)
  require history.ran_all_day(installs, release, window.start + 24h * day)

  claim every firmware: Firmware {
    not rollout.days_on_spec(firmware, window, installs).has(day)
  }
}

// ## Where a device stands

// A device that ever got the new firmware is just one of reporting, silent, rolled back, moved on
// and too recent. Any other is none of them.
pub proof fn each_device_is_counted_once(found: Survey, position: Int) {
  claim [
    found.on_new(position)?.state == :reporting,
    found.on_new(position)?.state == :silent,
    found.was_rolled_back(position),
    found.moved_on(position),
    found.is_recent(position) and not found.was_rolled_back(position),
  ].count(is_so => is_so) == if was_updated(found, position) { 1 } else { 0 }
}

// A device that has sent nothing for the judged days after the one on which it first got the new
// firmware is counted against it, once there's such a day, whatever it was sent afterward.
pub proof fn nothing_hides_a_dead_device(found: Survey, position: Int, update: Install) {
  require found.installs(position).has(update) and update.version == found.rollout.new_version
  require every install in found.installs(position) {
    install.version != update.version or update.at <= install.at
  }

  require update.at < found.window.start + 24h * (found.window.day_count - 1)
  require every day in 0..found.window.day_count {
    if update.at < found.window.start + 24h * day {
      found.reports(position).get(day) is not some(some(_))
    }
  }

  claim not found.moved_on(position)
  claim found.on_new(position)?.state
    == if found.was_rolled_back(position) { State.rolled_back } else { State.silent }
}

// Going straight from `version` to one that isn't a later release is a rollback, whatever came
// before or after.
pub proof fn going_back_is_always_a_rollback(
  installs: [Install],
  update: Install,
  other: Install,
  later: [Text],
) {
  require installs.has(update) and installs.has(other) and update.at <= other.at
  require other.version != update.version and not later.has(other.version)
  require every install in installs { not (update.at < install.at < other.at) }

  claim history.was_rolled_back_spec(installs, update.version, later)
}

// Nothing that's added to a history hides a rollback, even installing `version` again or going on
// to a later release. That leaves out a later release that turns out to have come earlier, and one
// that came at the same instant as `version`.
pub proof fn a_rollback_is_never_forgotten(
  earlier: [Install],
  longer: [Install],
  version: Str,
  later: [Text],
) {
  require every install in earlier { longer.has(install) }
  require every next in longer {
    if later.has(next.version) and not earlier.has(next) {
      every install in earlier { install.at <= next.at }
    }
  }

  require every next in earlier {
    every update in earlier {
      if later.has(next.version) and update.version == version { next.at != update.at }
    }
  }

  claim if history.was_rolled_back_spec(earlier, version, later) {
    history.was_rolled_back_spec(longer, version, later)
  }
}

// No device gets `version` and later spends a day on something else without being rolled back,
// unless it went on to a later release.
pub proof fn leaving_a_version_is_a_rollback(
  installs: [Install],
  version: Str,
  later: [Text],
  other: Str,
  midnight: Moment,
) {
  require other != version and history.ran_all_day(installs, other, midnight)
  require any install in installs { install.version == version and install.at < midnight + 24h }

  claim history.was_rolled_back_spec(installs, version, later)
    or history.went_on_spec(installs, version, later)
}

// With no later release, no device moves on, and any other version over the new one is a rollback.
pub proof fn only_a_later_release_excuses(
  rollout: Rollout,
  window: Window,
  installs: [Install],
  reports: [Health?],
) {
  require rollout.later_versions.is_empty()

  claim not rollout.has_moved_on_spec(window, installs, reports)
  claim rollout.was_rolled_back_spec(installs) == any update in installs {
    update.version == rollout.new_version and any other in installs {
      other.version != rollout.new_version and other.at >= update.at
    }
  }
}

// ## What it's compared with

// What's known of the old firmware, and so what's allowed for the new, is changed by nothing that a
// device sends on a day of installation, on the new firmware or after a rollback. Nor is it by
// anything from before the rollout, whose first installations are on the day before `first_day`.
pub proof fn only_its_own_days_speak_for_the_old(
  rollout: Rollout,
  window: Window,
  first_day: Size,
  installs: [Install],
  reports: [Health?],
  others: [Health?],
) {
  require reports.size == window.day_count and others.size == window.day_count
  require every day in rollout.days_on_spec(:old, window, installs) {
    day + 1 < first_day or reports[day] == others[day]
  }

  claim rollout.on_old_spec(window, first_day, installs, reports)
    == rollout.on_old_spec(window, first_day, installs, others)

  days = rollout.days_on_spec(:old, window, installs).filter(day => day >= first_day)
  outcome.same_reports_same_totals(:reporting, days, reports, others)
  outcome.same_reports_same_totals(:silent, days, reports, others)
}

// No silent, rolled-back, moved-on or recent device is in a wave, and each reporting one is in just
// one.
pub proof fn only_reporting_devices_have_weight(found: Survey, position: Int) {
  claim every day: Int {
    if found.in_wave(day, position) is not none { is_heard_from(found, position) }
  }

  claim if found.on_new(position)?.state == :reporting {
    any day in 0..found.window.day_count {
      every other: Int {
        (found.in_wave(other, position) is not none) == (other == day)
      }
    }
  }

  a_reporting_device_has_a_wave(found, position)
}

// Two runs that differ only in reports for the judged days before that of a wave's update agree on
// whether it has enough old devices of its own. If it has, they give it the same weights, and the
// same old side and old days, with the same pasts on them.
pub proof fn earlier_trouble_changes_no_wave(
  calm: Survey,
  daily_reports: [DayReports],
  group: Group,
  first_day: Size,
  min_devices: Int,
) {
  spec troubled = Survey { ..calm, daily_reports }

  require calm.daily_reports.size == calm.window.day_count
    and daily_reports.size == calm.window.day_count
  require first_day < calm.window.day_count
  require every day in 0..daily_reports.size {
    day + 1 < first_day or daily_reports[day].by_device == calm.daily_reports[day].by_device
  }

  claim troubled.has_own_old_side(group, first_day, min_devices)
    == calm.has_own_old_side(group, first_day, min_devices)
  claim if calm.has_own_old_side(group, first_day, min_devices) {
    troubled.paired_wave(group, first_day, min_devices)
      == calm.paired_wave(group, first_day, min_devices)
  }

  claim every day in 0..calm.window.day_count {
    troubled.wave_reports(group, first_day, day) == calm.wave_reports(group, first_day, day)
      and (calm.wave_reports(group, first_day, day) == 0
        or troubled.old_day(group, day) == calm.old_day(group, day))
  }

  members = calm.members(group)
  earlier_trouble_changes_no_member(calm, daily_reports, members, first_day)
  same_members_same_wave(calm, troubled, group, first_day, min_devices)
}

// A past is changed by nothing that a device sends from the day on which it first got the new
// firmware, even if it was rolled back, and it has no more days than came before that one.
pub proof fn a_past_ends_before_the_update(
  rollout: Rollout,
  baseline: Window,
  installs: [Install],
  update: Install,
  reports: [Health?],
  others: [Health?],
) {
  spec days_before =
    range_list(0, baseline.day_count).filter(day => baseline.start + 24h * (day + 1) <= update.at)

  require installs.has(update) and update.version == rollout.new_version
  require every day in days_before { reports.get(day) == others.get(day) }

  claim rollout.past_spec(baseline, installs, reports)
    == rollout.past_spec(baseline, installs, others)
  claim if rollout.past_spec(baseline, installs, reports) is some(past) {
    past.reported_days + past.missed_days <= days_before.size
  }

  days = rollout.days_on_spec(:old, baseline, installs)
  old_days_precede_the_update(rollout, baseline, installs, update)
  outcome.same_reports_same_totals(:reporting, days, reports, others)
}

// ## The terms that they use

spec fn was_updated(found: Survey, position: Int) -> Bool {
  history.ever_got(found.installs(position), found.rollout.new_version)
}

// It got the new firmware before the last judged day, has kept it, and sent a report for that day.
spec fn is_heard_from(found: Survey, position: Int) -> Bool {
  found.is_judged(position)
    and not found.was_rolled_back(position)
    and found.daily_reports.get(found.window.day_count - 1) is some(last)
    and last.by_device.get(position) is some(some(_))
}
