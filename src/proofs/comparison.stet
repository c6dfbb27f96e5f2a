// Lemmas for the loop in Comparison.of, which adds a group's devices one at a time.
part of comparison

proof fn one_more_past(found: Survey, positions: [Int], at: Int, first_day: Int) {
  require 0 <= at < positions.size

  spec position = positions[at]

  claim if found.pasts_of(positions[..at], first_day) is some(so_far) {
    found.pasts_of(positions[..at + 1], first_day) == so_far.plus(
      found.past(position),
      found.on_new(position),
      found.on_old(first_day, position) is not none,
    )
  }

  prove positions[..at + 1] == positions[..at] + [position]
  cohort_grows(found, positions[..at], position, each => found.on_new(each)?.state == :reporting)
  homes_grow(found, found.reporting_among(positions[..at]), position)
  homes_grow(found, positions[..at], position)
  prove found.reporting_among(positions[..at + 1])
    == found.reporting_among(positions[..at])
      + if found.on_new(position)?.state == :reporting { [position] } else { [] }
  cohort_grows(
    found,
    positions[..at],
    position,
    each => found.on_new(each) is none and found.on_old(first_day, each) is not none,
  )
}

proof fn homes_grow(found: Survey, positions: [Int], position: Int) {
  claim found.homes(positions + [position])
    == found.homes(positions)
      + if survey.as_home(found.past(position), found.on_new(position)) is some(home) {
        [home]
      } else {
        []
      }
}

proof fn cohort_grows(found: Survey, positions: [Int], position: Int, is_member: fn(Int) -> Bool) {
  spec so_far = found.cohort(positions.filter(is_member))

  claim found.cohort((positions + [position]).filter(is_member))
    == if is_member(position) { so_far.plus(found.past(position)) } else { so_far }
}
