// Lemmas for the claims that compare two runs.
part of assessment

// ## Runs that differ before a wave's update

// The device counts the same in both, for the wave that begins on `first_day`.
spec fn counts_alike(calm: Survey, troubled: Survey, first_day: Int, position: Int) -> Bool {
  has_same_past = troubled.other_past(position) == calm.other_past(position)
  troubled.in_wave(first_day, position) == calm.in_wave(first_day, position)
    and troubled.on_old(first_day, position) == calm.on_old(first_day, position)
    and (calm.on_old(first_day, position) is none or has_same_past)
    and (every day in first_day..calm.window.day_count {
      troubled.on_day(:new, day, position) == calm.on_day(:new, day, position)
        and troubled.on_day(:old, day, position) == calm.on_day(:old, day, position)
        and (calm.on_day(:old, day, position) is none or has_same_past)
    })
    and every day in 0..first_day {
      calm.in_wave(first_day, position) is none
        or calm.on_day(:new, day, position) is none and troubled.on_day(:new, day, position) is none
    }
}

proof fn earlier_trouble_changes_no_device(
  calm: Survey,
  daily_reports: [DayReports],
  first_day: Size,
  position: Int,
) {
  spec troubled = Survey { ..calm, daily_reports }

  require calm.daily_reports.size == calm.window.day_count
    and daily_reports.size == calm.window.day_count
  require first_day < calm.window.day_count
  require every day in 0..daily_reports.size {
    day + 1 < first_day or daily_reports[day].by_device == calm.daily_reports[day].by_device
  }

  claim counts_alike(calm, troubled, first_day, position)

  Survey { rollout, window, .. } = calm
  installs = calm.installs(position)
  (reports, others) = (calm.reports(position), troubled.reports(position))
  outcome.only_its_own_days_speak_for_the_old(rollout, window, first_day, installs, reports, others)
  outcome.only_its_own_days_speak_for_a_wave(rollout, window, first_day, installs, reports, others)
  outcome.earlier_days_unjudge_no_old_device(rollout, window, first_day, installs, reports, others)
}

proof fn same_devices_same_wave(calm: Survey, troubled: Survey, positions: [Int], first_day: Int) {
  require every position in positions { counts_alike(calm, troubled, first_day, position) }

  claim troubled.old_side_of(positions, first_day) == calm.old_side_of(positions, first_day)
  claim positions.filter_map(position => troubled.in_wave(first_day, position))
    == positions.filter_map(position => calm.in_wave(first_day, position))

  last = positions.last() else return
  same_devices_same_wave(calm, troubled, positions[..positions.size - 1], first_day)
  prove counts_alike(calm, troubled, first_day, last)
}

proof fn same_devices_same_day(
  calm: Survey,
  troubled: Survey,
  positions: [Int],
  first_day: Int,
  day: Int,
) {
  require every position in positions { counts_alike(calm, troubled, first_day, position) }
  require 0 <= day < calm.window.day_count

  claim troubled.reports_of(positions, first_day, day) == calm.reports_of(positions, first_day, day)
  claim if day < first_day {
    calm.reports_of(positions, first_day, day) == 0
  } else {
    troubled.old_day_of(positions, day) == calm.old_day_of(positions, day)
  }

  last = positions.last() else return
  same_devices_same_day(calm, troubled, positions[..positions.size - 1], first_day, day)
  prove counts_alike(calm, troubled, first_day, last)
}

// ## Runs that differ in the baseline

proof fn same_pasts_same_old_sides(found: Survey, baseline: Baseline, positions: [Int], day: Int) {
  spec changed = Survey { ..found, baseline }

  require every position in positions { changed.other_past(position) == found.other_past(position) }

  claim changed.old_side_of(positions, day) == found.old_side_of(positions, day)
  claim changed.old_day_of(positions, day) == found.old_day_of(positions, day)

  if positions.size > 0 {
    same_pasts_same_old_sides(found, baseline, positions[..positions.size - 1], day)
  }
}

proof fn same_old_sides_same_shares(
  found: Survey,
  baseline: Baseline,
  group: Group,
  min_devices: Int,
) {
  spec changed = Survey { ..found, baseline }

  require changed.members(group) == found.members(group)
    and changed.first_day(group) == found.first_day(group)
  require every day: Int {
    changed.old_side_of(found.members(group), day) == found.old_side_of(found.members(group), day)
      and changed.old_day(group, day) == found.old_day(group, day)
  }

  claim changed.waves(group, min_devices) == found.waves(group, min_devices)
  claim changed.day_shares(group, min_devices) == found.day_shares(group, min_devices)

  prove every day: Int {
    changed.is_by_day(group, day, min_devices) == found.is_by_day(group, day, min_devices)
  }

  prove every day: Int {
    changed.paired_wave(group, day, min_devices) == found.paired_wave(group, day, min_devices)
  }

  prove every day: Int {
    changed.day_weight(group, day, min_devices) == found.day_weight(group, day, min_devices)
  }
}
