// Whether a count is so far over its limit that neither chance nor one bad device explains it.
part of signals

// Whether what's `seen` is more than three standard deviations over the limit that the `usual` rate
// sets, even without the `worst` device's count. Every device earns allowance here, so that reports
// which were lost on both sides don't pass for a fault in the firmware.
pub fn Tolerance.is_far_exceeded(
  self,
  seen: Rate,
  worst: Size,
  usual: Rate,
  compared_size: Size,
) -> Bool {
  claim result == @is_far_exceeded_spec(
    Fraction { count: seen.count, exposure: seen.exposure },
    worst,
    Fraction { count: usual.count, exposure: usual.exposure },
    compared_size,
  )

  most = @allows(usual, seen.exposure) else return false
  excess = i128(seen.count - worst) - most

  // How the gap between the sides would vary if events fell on either by chance, rounded up.
  spread = (i128(seen.count) * usual.exposure + i128(usual.count) * compared_size) * seen.exposure
  scale = i128(usual.exposure) * compared_size
  variance = (spread + scale - 1) / scale
  excess > 0 and excess * excess > 9 * variance
}

pub fn Signal.is_far_over(self, group: Comparison, policy: Policy) -> Bool {
  claim result == is_far_over_spec(self, group.as_spec(), policy)

  policy.tolerance.is_far_exceeded(
    @seen(group),
    @worst(group),
    @far_over_rate(group, policy),
    @compared_size(group, policy),
  )
}

// The most that any one device adds to what's seen.
fn Signal.worst(self, group: Comparison) -> Size {
  claim result == worst_spec(self, group.updated)

  group.updated.map(device => @count(device)).max() else 0
}

// The old side's size in the standard deviation. A late wave's own can be far smaller than the
// group's, and could have missed by chance what the wave shows.
fn Signal.old_size(self, group: Comparison) -> Size {
  claim result == old_size_spec(self, group.as_spec())

  if self == :rollbacks { return group.older.rate(self).exposure }
  group.waves.map(wave => wave.older.all.rate(self).exposure).min()
    else group.older.rate(self).exposure
}

// What silent and rolled-back devices showed is seen, so their pasts may spare the firmware a stop.
// They never help it to pass.
fn Signal.far_over_rate(self, group: Comparison, policy: Policy) -> Rate {
  spec wanted = far_over_rate_spec(self, group.as_spec(), policy)

  claim result.count == wanted.count and result.exposure == wanted.exposure

  pasts = @adjusted_by(group, policy) else return @old_rate(group)
  of_reporting = @expected_from(pasts.reporting, group)
  of_all = @expected_from(pasts.judged, group)
  if of_all.count > of_reporting.count { of_all } else { of_reporting }
}

// The size of what the updated devices are compared with, for the standard deviation. A rate's own
// exposure won't do, since an average is given in billionths, however few devices it came from.
fn Signal.compared_size(self, group: Comparison, policy: Policy) -> Size {
  claim result == compared_size_spec(self, group.as_spec(), policy)

  pasts = @adjusted_by(group, policy) else return @old_size(group)
  min(@old_size(group), min(@size_of(pasts.updated), @size_of(pasts.other)))
}

fn Signal.size_of(self, cohort: Cohort) -> Size {
  claim result == rate_in_pasts(self, cohort.pasts.devices).exposure

  cohort.pasts.rate(@in_pasts()).exposure
}

// ## What the claims go by

// The count is over its limit by more than three standard deviations, even without the worst
// device.
pub spec fn Tolerance.is_far_exceeded_spec(
  self,
  seen: Fraction,
  worst: Int,
  usual: Fraction,
  compared_size: Int,
) -> Bool {
  if usual.exposure <= 0 or compared_size <= 0 { return false }

  limit = seen.exposure * (usual.count * (100 + @percent) * 10 + usual.exposure * @per_thousand)
    / (1000 * usual.exposure)

  // It's seen.exposure * (seen.count / compared_size + the usual rate), rounded up.
  spread = (seen.count * usual.exposure + usual.count * compared_size) * seen.exposure
  variance = (spread + usual.exposure * compared_size - 1) / (usual.exposure * compared_size)
  excess = seen.count - worst - limit
  excess > 0 and excess * excess > 9 * variance
}

pub spec fn is_far_over_spec(signal: Signal, group: ComparisonSpec, policy: Policy) -> Bool {
  opaque

  policy.tolerance.is_far_exceeded_spec(
    rate_spec(signal, group.updated),
    worst_spec(signal, group.updated),
    far_over_rate_spec(signal, group, policy),
    compared_size_spec(signal, group, policy),
  )
}

spec fn worst_spec(signal: Signal, side: [Outcome]) -> Int {
  claim result >= 0 and every device in side { events(signal, [device]) <= result }
  claim result == 0 or any device in side { events(signal, [device]) == result }

  last = side.last() else return 0
  max(worst_spec(signal, side[..side.size - 1]), events(signal, [last]))
}

spec fn old_size_spec(signal: Signal, group: ComparisonSpec) -> Int {
  if signal == :rollbacks or group.waves.is_empty() {
    measured_over(signal, group.older)
  } else {
    smallest_of_waves(signal, group.waves)
  }
}

spec fn smallest_of_waves(signal: Signal, waves: [WaveSpec]) -> Int {
  claim every wave in waves { result <= measured_over(signal, wave.older.all) }
  claim waves.is_empty() or any wave in waves { result == measured_over(signal, wave.older.all) }

  last = waves.last() else return 0
  size = measured_over(signal, last.older.all)
  if waves.size == 1 {
    size
  } else {
    min(smallest_of_waves(signal, waves[..waves.size - 1]), size)
  }
}

// A higher start never gives a lower expected rate, so this is the one from the higher start.
spec fn far_over_rate_spec(signal: Signal, group: ComparisonSpec, policy: Policy) -> Fraction {
  usual = limit_rate_spec(signal, group, policy)
  if group.pasts is some(pasts) and is_adjusted(signal, group, policy) {
    of_all = expected_from_spec(signal, pasts.judged, group.waves, group.day_shares)
    Fraction { ..usual, count: max(usual.count, of_all.count) }
  } else {
    usual
  }
}

spec fn compared_size_spec(signal: Signal, group: ComparisonSpec, policy: Policy) -> Int {
  opaque

  old_size = old_size_spec(signal, group)
  if group.pasts is some(pasts) and is_adjusted(signal, group, policy) {
    updated_size = rate_in_pasts(signal, pasts.updated.pasts).exposure
    min(old_size, min(updated_size, rate_in_pasts(signal, pasts.other.pasts).exposure))
  } else {
    old_size
  }
}
