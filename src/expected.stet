// What a sign's rate is expected to be on the updated devices. It's their rate in the baseline,
// moved as the other devices' has moved since then.
part of signals

// A rate is worked out in units of 10^-28, since dividing by a rare sign's rate magnifies any
// rounding. The highest rate that reports can give still fits an i128 three times over.
const fine: i128 = 10_000_000_000_000_000_000_000_000_000

fn scaled(amount: i128, top: i128, bottom: i128) -> i128 {
  require amount >= 0 and top >= 0 and bottom > 0

  claim result == amount * top / bottom

  amount.mul_div(top, bottom, :floor) else panic("a day's count is under 2^32")
}

fn Rate.finely(self) -> i128 { scaled(fine, @count, @exposure) }

// No past is silent, so that sign goes by the days with no report.
fn Signal.past_rate(self, cohort: Cohort) -> Rate {
  claim result.count == rate_in_pasts(self, cohort.pasts.devices).count
  claim result.exposure == rate_in_pasts(self, cohort.pasts.devices).exposure

  cohort.pasts.rate(if self == :silent_devices { :missed_days } else { self })
}

// The same average as `old_rate`, which is rounded too much to be divided by another rate.
fn Signal.fine_old_rate(self, group: Comparison) -> i128 {
  spec waves = group.sides().waves

  claim result == finer_average(self, group.older, waves)

  if group.waves.is_empty() { return @rate(group.older).finely() }

  weights = group.waves.sum(wave => wave.updated.rate(self).exposure)
  prove weights == waves.sum(wave => weight(self, wave))

  var average: i128 = 0
  for at, wave in group.waves {
    invariant average == waves[..at].sum(each => fine_part(self, each, weights))

    average += scaled(wave.older.rate(self).finely(), wave.updated.rate(self).exposure, weights)
  }

  average
}

// Returns the group's pasts, if they adjust this sign.
fn Signal.adjusted_by(self, group: Comparison, policy: Policy) -> read Pasts? {
  claim (result is not none) == is_adjusted(self, group.sides(), policy)
  claim if result is some(pasts) { group.sides().pasts == pasts.sides() }

  pasts = try group.pasts
  if @is_about_rollbacks() or not pasts.are_enough(policy) { return none }
  if @old_rate(group).exposure == 0 { return none }
  pasts
}

// It's rounded up to a billionth, so that a count that's exactly at its limit is within it.
fn Signal.expected_from(self, start: Cohort, other: Cohort, group: Comparison) -> Rate {
  spec wanted = moved_rate(self, start.pasts.devices, other.pasts.devices, group.sides())

  claim result.count == wanted.count and result.exposure == wanted.exposure

  own = @past_rate(start).finely()
  then = @past_rate(other).finely()
  now = @fine_old_rate(group)

  // The divisor is rounded up, so that the last step never starts from above the exact answer.
  moved = if now >= then { own + (now - then) } else { scaled(own, now, then + 1) }
  Rate { count: Int((moved + fine / billion - 1) / (fine / billion)), exposure: billion }
}

// Returns none if the sign isn't adjusted.
pub fn Signal.expected(self, group: Comparison, policy: Policy) -> Rate? {
  pasts = try @adjusted_by(group, policy)
  @expected_from(pasts.updated, pasts.other, group)
}

// The rate that sets the limit.
fn Signal.limit_rate(self, group: Comparison, policy: Policy) -> Rate {
  spec wanted = rate_for_limit(self, group.sides(), policy)

  claim result.count == wanted.count and result.exposure == wanted.exposure

  @expected(group, policy) else @old_rate(group)
}

// What silent and rolled-back devices showed is seen, so their pasts may spare the firmware a stop.
// They never help it to pass.
fn Signal.far_over_rate(self, group: Comparison, policy: Policy) -> Rate {
  spec wanted = rate_for_far_over(self, group.sides(), policy)

  claim result.count == wanted.count and result.exposure == wanted.exposure

  pasts = @adjusted_by(group, policy) else return @old_rate(group)
  of_reporting = @expected_from(pasts.updated, pasts.other, group)
  of_all = @expected_from(pasts.judged, pasts.other, group)
  if of_all.count > of_reporting.count { of_all } else { of_reporting }
}

// The size of what the updated devices are compared with, for the standard deviation.
fn Signal.compared_size(self, group: Comparison, policy: Policy) -> Size {
  claim result == size_compared_with(self, group.sides(), policy)

  pasts = @adjusted_by(group, policy) else return @old_size(group)
  min(@old_size(group), min(@past_rate(pasts.updated).exposure, @past_rate(pasts.other).exposure))
}

// ## What the claims go by

spec fn is_adjusted(signal: Signal, sides: Sides, policy: Policy) -> Bool {
  signal != :rollbacks
    and signal != :recent_rollbacks
    and sides.pasts is some(pasts)
    and pasts.are_enough(policy)
    and average_old_rate(signal, sides.older, sides.waves).exposure != 0
}

spec fn rate_in_pasts(signal: Signal, pasts: [Outcome]) -> Fraction {
  if signal == :silent_devices { rate_of(:missed_days, pasts) } else { rate_of(signal, pasts) }
}

spec fn share_of(amount: Int, top: Int, bottom: Int) -> Int {
  claim result >= 0

  if amount < 0 or top < 0 or bottom <= 0 { 0 } else { amount * top / bottom }
}

spec fn in_fine_units(rate: Fraction) -> Int { share_of(fine, rate.count, rate.exposure) }

spec fn fine_part(signal: Signal, wave: WaveSides, weights: Int) -> Int {
  claim result >= 0

  share_of(in_fine_units(rate_of(signal, wave.older)), weight(signal, wave), weights)
}

spec fn finer_average(signal: Signal, older: [Outcome], waves: [WaveSides]) -> Int {
  opaque

  claim result >= 0

  if waves.is_empty() { return in_fine_units(rate_of(signal, older)) }

  weights = waves.sum(wave => weight(signal, wave))
  waves.sum(wave => fine_part(signal, wave, weights))
}

// The expected rate, starting from the rate in the pasts `start`.
spec fn moved_rate(signal: Signal, start: [Outcome], other: [Outcome], sides: Sides) -> Fraction {
  opaque

  claim result.count >= 0 and result.exposure == 1_000_000_000

  start_rate = in_fine_units(rate_in_pasts(signal, start))
  other_rate = in_fine_units(rate_in_pasts(signal, other))
  old_rate = finer_average(signal, sides.older, sides.waves)
  moved = if old_rate >= other_rate {
    start_rate + old_rate - other_rate
  } else {
    share_of(start_rate, old_rate, other_rate + 1)
  }

  Fraction { count: moved.ceil_div(10_000_000_000_000_000_000), exposure: 1_000_000_000 }
}

pub spec fn rate_for_limit(signal: Signal, sides: Sides, policy: Policy) -> Fraction {
  claim result.count >= 0

  if sides.pasts is some(pasts) and is_adjusted(signal, sides, policy) {
    moved_rate(signal, pasts.updated.pasts, pasts.other.pasts, sides)
  } else {
    average_old_rate(signal, sides.older, sides.waves)
  }
}

// A higher start never gives a lower expected rate, so this is the one from the higher start.
spec fn rate_for_far_over(signal: Signal, sides: Sides, policy: Policy) -> Fraction {
  usual = rate_for_limit(signal, sides, policy)
  if sides.pasts is some(pasts) and is_adjusted(signal, sides, policy) {
    of_all = moved_rate(signal, pasts.judged.pasts, pasts.other.pasts, sides)
    Fraction { ..usual, count: max(usual.count, of_all.count) }
  } else {
    usual
  }
}

spec fn size_compared_with(signal: Signal, sides: Sides, policy: Policy) -> Int {
  opaque

  old_size = smallest_old_side(signal, sides)
  if sides.pasts is some(pasts) and is_adjusted(signal, sides, policy) {
    updated_size = rate_in_pasts(signal, pasts.updated.pasts).exposure
    min(old_size, min(updated_size, rate_in_pasts(signal, pasts.other.pasts).exposure))
  } else {
    old_size
  }
}
