// Lemmas for Calendar.add.
part of waves

proof fn one_more_day(found: Survey, positions: [Int], at: Int, day: Int) {
  require 0 <= at < positions.size

  spec position = positions[at]
  spec past = found.other_past(position)

  claim found.old_side_of(positions[..at + 1], day)
    == found.old_side_of(positions[..at], day).plus(found.on_old(day, position), past)
  claim found.old_day_of(positions[..at + 1], day)
    == found.old_day_of(positions[..at], day).plus(found.on_day(:old, day, position), past)
}
