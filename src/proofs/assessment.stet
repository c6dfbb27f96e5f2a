// Lemmas for the claims that compare two runs.
part of assessment

// ## Runs that differ in the baseline

proof fn same_pasts_same_old_sides(found: Survey, baseline: Baseline, positions: [Int], day: Int) {
  spec changed = Survey { ..found, baseline }

  require every position in positions { changed.other_past(position) == found.other_past(position) }

  claim changed.old_side_of(positions, day) == found.old_side_of(positions, day)
  claim changed.old_day_of(positions, day) == found.old_day_of(positions, day)

  if positions.size > 0 {
    same_pasts_same_old_sides(found, baseline, positions[..positions.size - 1], day)
  }
}

proof fn same_old_sides_same_shares(
  found: Survey,
  baseline: Baseline,
  group: Group,
  min_devices: Int,
) {
  spec changed = Survey { ..found, baseline }

  require changed.members(group) == found.members(group)
    and changed.first_day(group) == found.first_day(group)
  require every day: Int {
    changed.old_side_of(found.members(group), day) == found.old_side_of(found.members(group), day)
      and changed.old_day(group, day) == found.old_day(group, day)
  }

  claim changed.waves(group, min_devices) == found.waves(group, min_devices)
  claim changed.day_shares(group, min_devices) == found.day_shares(group, min_devices)

  prove every day: Int {
    changed.is_by_day(group, day, min_devices) == found.is_by_day(group, day, min_devices)
  }

  prove every day: Int {
    changed.paired_wave(group, day, min_devices) == found.paired_wave(group, day, min_devices)
  }

  prove every day: Int {
    changed.day_weight(group, day, min_devices) == found.day_weight(group, day, min_devices)
  }
}
