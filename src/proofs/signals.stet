// Lemmas about limits.
part of signals

// Nothing is far over a limit that it's within.
pub proof fn far_over_is_over(signal: Signal, group: ComparisonSpec, policy: Policy) {
  claim if is_far_over_spec(signal, group, policy) { not is_within_spec(signal, group, policy) }

  updated = group.updated
  Tolerance { percent, per_thousand } = policy.tolerance
  usual = limit_rate_spec(signal, group, policy)
  higher = far_over_rate_spec(signal, group, policy)
  prove higher.exposure == usual.exposure and higher.count >= usual.count
  if usual.exposure > 0 {
    earned = measured_over(signal, updated.filter(device => device.state == :reporting))
    more_exposure_allows_more(
      events(signal, updated),
      earned,
      measured_over(signal, updated),
      usual.count * (100 + percent) * 10 + usual.exposure * per_thousand,
      higher.count * (100 + percent) * 10 + higher.exposure * per_thousand,
      1000 * usual.exposure,
    )
  }
}

proof fn more_exposure_allows_more(
  count: Int,
  less: Int,
  more: Int,
  top: Int,
  higher: Int,
  bottom: Int,
) {
  require 0 <= less <= more and 0 <= top <= higher and bottom > 0

  claim if count * bottom <= less * top { count <= more * higher / bottom }
}
