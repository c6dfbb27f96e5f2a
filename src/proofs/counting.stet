// Lemmas for promises/counting.stet.
part of assessment

proof fn a_reporting_device_has_a_wave(found: Survey, position: Int) {
  spec days = found.rollout.days_on_spec(:new, found.window, found.installs(position))

  claim if found.on_new(position)?.state == :reporting {
    days.size > 0 and 0 <= days[0] < found.window.day_count and every other: Int {
      (found.in_wave(other, position) is not none) == (other == days[0])
    }
  }
}

proof fn old_days_precede_the_update(
  rollout: Rollout,
  baseline: Window,
  installs: [Install],
  update: Install,
) {
  require installs.has(update) and update.version == rollout.new_version

  spec days = rollout.days_on_spec(:old, baseline, installs)
  spec days_before =
    range_list(0, baseline.day_count).filter(day => baseline.start + 24h * (day + 1) <= update.at)

  claim every day in days { days_before.has(day) }
  claim days.size <= days_before.size
}

// ## Runs that differ before a wave's update

// The device counts the same in both, for the wave that begins on `first_day`.
spec fn counts_alike(calm: Survey, troubled: Survey, first_day: Int, position: Int) -> Bool {
  has_same_past = troubled.other_past(position) == calm.other_past(position)
  troubled.in_wave(first_day, position) == calm.in_wave(first_day, position)
    and troubled.on_old(first_day, position) == calm.on_old(first_day, position)
    and (calm.on_old(first_day, position) is none or has_same_past)
    and (every day in first_day..calm.window.day_count {
      troubled.on_day(:new, day, position) == calm.on_day(:new, day, position)
        and troubled.on_day(:old, day, position) == calm.on_day(:old, day, position)
        and (calm.on_day(:old, day, position) is none or has_same_past)
    })
    and every day in 0..first_day {
      calm.in_wave(first_day, position) is none
        or calm.on_day(:new, day, position) is none and troubled.on_day(:new, day, position) is none
    }
}

proof fn earlier_trouble_changes_no_device(
  calm: Survey,
  daily_reports: [DayReports],
  first_day: Size,
  position: Int,
) {
  spec troubled = Survey { ..calm, daily_reports }

  require calm.daily_reports.size == calm.window.day_count
    and daily_reports.size == calm.window.day_count
  require first_day < calm.window.day_count
  require every day in 0..daily_reports.size {
    day + 1 < first_day or daily_reports[day].by_device == calm.daily_reports[day].by_device
  }

  claim counts_alike(calm, troubled, first_day, position)

  Survey { rollout, window, .. } = calm
  installs = calm.installs(position)
  (reports, others) = (calm.reports(position), troubled.reports(position))
  only_its_own_days_speak_for_the_old(rollout, window, first_day, installs, reports, others)
  outcome.only_its_own_days_speak_for_a_wave(rollout, window, first_day, installs, reports, others)
  outcome.earlier_days_unjudge_no_old_device(rollout, window, first_day, installs, reports, others)
}

proof fn same_devices_same_wave(calm: Survey, troubled: Survey, positions: [Int], first_day: Int) {
  require every position in positions { counts_alike(calm, troubled, first_day, position) }

  claim troubled.old_side_of(positions, first_day) == calm.old_side_of(positions, first_day)
  claim positions.filter_map(position => troubled.in_wave(first_day, position))
    == positions.filter_map(position => calm.in_wave(first_day, position))

  last = positions.last() else return
  same_devices_same_wave(calm, troubled, positions[..positions.size - 1], first_day)
  prove counts_alike(calm, troubled, first_day, last)
}

proof fn same_devices_same_day(
  calm: Survey,
  troubled: Survey,
  positions: [Int],
  first_day: Int,
  day: Int,
) {
  require every position in positions { counts_alike(calm, troubled, first_day, position) }
  require 0 <= day < calm.window.day_count

  claim troubled.reports_of(positions, first_day, day) == calm.reports_of(positions, first_day, day)
  claim if day < first_day {
    calm.reports_of(positions, first_day, day) == 0
  } else {
    troubled.old_day_of(positions, day) == calm.old_day_of(positions, day)
  }

  last = positions.last() else return
  same_devices_same_day(calm, troubled, positions[..positions.size - 1], first_day, day)
  prove counts_alike(calm, troubled, first_day, last)
}

proof fn earlier_trouble_changes_no_member(
  calm: Survey,
  daily_reports: [DayReports],
  members: [Int],
  first_day: Size,
) {
  spec troubled = Survey { ..calm, daily_reports }

  require calm.daily_reports.size == calm.window.day_count
    and daily_reports.size == calm.window.day_count
  require first_day < calm.window.day_count
  require every day in 0..daily_reports.size {
    day + 1 < first_day or daily_reports[day].by_device == calm.daily_reports[day].by_device
  }

  claim every position in members { counts_alike(calm, troubled, first_day, position) } by {
    earlier_trouble_changes_no_device(calm, daily_reports, first_day, position)
  }
}

proof fn same_members_same_wave(
  calm: Survey,
  troubled: Survey,
  group: Group,
  first_day: Int,
  min_devices: Int,
) {
  spec members = calm.members(group)

  require troubled.members(group) == members and troubled.window == calm.window
  require every position in members { counts_alike(calm, troubled, first_day, position) }

  claim troubled.old_side_of(members, first_day) == calm.old_side_of(members, first_day)
  claim troubled.wave(group, first_day) == calm.wave(group, first_day)
  claim every day in 0..calm.window.day_count {
    troubled.wave_reports(group, first_day, day) == calm.wave_reports(group, first_day, day)
      and (calm.wave_reports(group, first_day, day) == 0
        or troubled.old_day(group, day) == calm.old_day(group, day))
  }

  claim troubled.is_by_day(group, first_day, min_devices)
    == calm.is_by_day(group, first_day, min_devices)

  same_devices_same_wave(calm, troubled, members, first_day)
  prove every day in 0..calm.window.day_count {
    troubled.wave_reports(group, first_day, day) == calm.wave_reports(group, first_day, day)
      and (calm.wave_reports(group, first_day, day) == 0
        or troubled.old_day(group, day) == calm.old_day(group, day))
  } by {
    same_devices_same_day(calm, troubled, members, first_day, day)
  }
}
