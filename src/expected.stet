// What a sign's rate is expected to be on the updated devices. It's their rate in the baseline,
// moved as the other devices' has moved since then.
part of signals

// No past is silent, so that sign goes by the days with no report.
fn Signal.past_rate(self, cohort: Cohort) -> Rate {
  claim result.count == rate_in_pasts(self, cohort.pasts.devices).count
  claim result.exposure == rate_in_pasts(self, cohort.pasts.devices).exposure

  cohort.pasts.rate(if self == :silent_devices { :missed_days } else { self })
}

// Returns the group's pasts, if they adjust this sign.
fn Signal.adjusted_by(self, group: Comparison, policy: Policy) -> read Pasts? {
  claim (result is not none) == is_adjusted(self, group.sides(), policy)
  claim if result is some(pasts) { group.sides().pasts == pasts.sides() }

  pasts = try group.pasts
  if @is_about_rollbacks() or not pasts.are_enough(policy) { return none }
  if @old_rate(group).exposure == 0 { return none }
  pasts
}

fn Signal.expected_from(self, start: Cohort, other: Cohort, group: Comparison) -> Rate {
  spec wanted = moved_rate(self, start.pasts.devices, other.pasts.devices, group.sides())

  claim result.count == wanted.count and result.exposure == wanted.exposure

  own = @past_rate(start).finely() else panic("every past has a report")
  then = @past_rate(other).finely() else panic("every past has a report")
  now = @average(@shares(group)) else panic("an adjusted sign has an old rate")

  // The divisor is rounded up, so that the last step never starts from above the exact answer.
  Rate.from_fine(if now >= then { own + (now - then) } else { scaled(own, now, then + 1) })
}

// Returns none if the sign isn't adjusted.
pub fn Signal.expected(self, group: Comparison, policy: Policy) -> Rate? {
  pasts = try @adjusted_by(group, policy)
  @expected_from(pasts.updated, pasts.other, group)
}

// The rate that sets the limit.
fn Signal.limit_rate(self, group: Comparison, policy: Policy) -> Rate {
  spec wanted = rate_for_limit(self, group.sides(), policy)

  claim result.count == wanted.count and result.exposure == wanted.exposure

  @expected(group, policy) else @old_rate(group)
}

// What silent and rolled-back devices showed is seen, so their pasts may spare the firmware a stop.
// They never help it to pass.
fn Signal.far_over_rate(self, group: Comparison, policy: Policy) -> Rate {
  spec wanted = rate_for_far_over(self, group.sides(), policy)

  claim result.count == wanted.count and result.exposure == wanted.exposure

  pasts = @adjusted_by(group, policy) else return @old_rate(group)
  of_reporting = @expected_from(pasts.updated, pasts.other, group)
  of_all = @expected_from(pasts.judged, pasts.other, group)
  if of_all.count > of_reporting.count { of_all } else { of_reporting }
}

// The size of what the updated devices are compared with, for the standard deviation.
fn Signal.compared_size(self, group: Comparison, policy: Policy) -> Size {
  claim result == size_compared_with(self, group.sides(), policy)

  pasts = @adjusted_by(group, policy) else return @old_size(group)
  min(@old_size(group), min(@past_rate(pasts.updated).exposure, @past_rate(pasts.other).exposure))
}

// ## What the claims go by

spec fn is_adjusted(signal: Signal, sides: Sides, policy: Policy) -> Bool {
  signal != :rollbacks
    and signal != :recent_rollbacks
    and sides.pasts is some(pasts)
    and pasts.are_enough(policy)
    and average_old_rate(signal, sides.older, sides.waves, sides.days).exposure != 0
}

spec fn rate_in_pasts(signal: Signal, pasts: [Outcome]) -> Fraction {
  if signal == :silent_devices { rate_of(:missed_days, pasts) } else { rate_of(signal, pasts) }
}

// The expected rate, starting from the rate in the pasts `start`.
spec fn moved_rate(signal: Signal, start: [Outcome], other: [Outcome], sides: Sides) -> Fraction {
  opaque

  claim result.count >= 0 and result.exposure == 1_000_000_000

  start_rate = in_fine_units(rate_in_pasts(signal, start)) else 0
  other_rate = in_fine_units(rate_in_pasts(signal, other)) else 0
  old_rate = average_of(signal, shares_of(signal, sides.waves, sides.days)) else 0
  in_billionths(
    if old_rate >= other_rate {
      start_rate + old_rate - other_rate
    } else {
      start_rate * old_rate / (other_rate + 1)
    }
  )
}

pub spec fn rate_for_limit(signal: Signal, sides: Sides, policy: Policy) -> Fraction {
  claim result.count >= 0

  if sides.pasts is some(pasts) and is_adjusted(signal, sides, policy) {
    moved_rate(signal, pasts.updated.pasts, pasts.other.pasts, sides)
  } else {
    average_old_rate(signal, sides.older, sides.waves, sides.days)
  }
}

// A higher start never gives a lower expected rate, so this is the one from the higher start.
spec fn rate_for_far_over(signal: Signal, sides: Sides, policy: Policy) -> Fraction {
  usual = rate_for_limit(signal, sides, policy)
  if sides.pasts is some(pasts) and is_adjusted(signal, sides, policy) {
    of_all = moved_rate(signal, pasts.judged.pasts, pasts.other.pasts, sides)
    Fraction { ..usual, count: max(usual.count, of_all.count) }
  } else {
    usual
  }
}

spec fn size_compared_with(signal: Signal, sides: Sides, policy: Policy) -> Int {
  opaque

  old_size = smallest_old_side(signal, sides)
  if sides.pasts is some(pasts) and is_adjusted(signal, sides, policy) {
    updated_size = rate_in_pasts(signal, pasts.updated.pasts).exposure
    min(old_size, min(updated_size, rate_in_pasts(signal, pasts.other.pasts).exposure))
  } else {
    old_size
  }
}
