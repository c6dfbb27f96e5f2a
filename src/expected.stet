// What a sign's rate is expected to be on the updated devices. It's their rate in the baseline,
// moved as the other devices' has moved since then, on the days and old sides of the old rate.
part of signals

// Returns the group's pasts, if they adjust this sign.
fn Signal.adjusted_by(self, group: Comparison, policy: Policy) -> read Pasts? {
  claim (result is not none) == is_adjusted(self, group.as_spec(), policy)
  claim if result is some(pasts) { group.as_spec().pasts == pasts.as_spec() }

  pasts = try group.pasts
  if self == :rollbacks or not pasts.are_enough(policy) { return none }
  if @old_rate(group).exposure == 0 { return none }
  pasts
}

// `before` is rounded down three times, each by less than one fine unit.
const rounding = 3

fn Signal.expected_from(self, start: Homes, group: Comparison) -> Rate {
  spec wanted =
    expected_from_spec(self, start.homes, group.as_spec().waves, group.as_spec().day_shares)

  claim result.count == wanted.count and result.exposure == wanted.exposure

  own = start.rate_as_before(self) else panic("some reporting device has a past")
  shares = @shares(group)
  (some(before), some(after)) =
    (@average(shares, :before), @average(shares, :after)) else return Rate.from_fine(own)

  // Starting from just above the exact answer would round it up by a whole billionth.
  Rate.from_fine(
    if after >= before {
      max(own + after - (before + rounding), 0)
    } else {
      scaled(own, after, before + rounding)
    }
  )
}

// Returns none if the sign isn't adjusted.
pub fn Signal.expected(self, group: Comparison, policy: Policy) -> Rate? {
  pasts = try @adjusted_by(group, policy)
  @expected_from(pasts.reporting, group)
}

// The rate that sets the limit.
fn Signal.limit_rate(self, group: Comparison, policy: Policy) -> Rate {
  spec wanted = limit_rate_spec(self, group.as_spec(), policy)

  claim result.count == wanted.count and result.exposure == wanted.exposure

  @expected(group, policy) else @old_rate(group)
}

// ## What the claims go by

spec fn is_adjusted(signal: Signal, group: ComparisonSpec, policy: Policy) -> Bool {
  signal != :rollbacks
    and group.pasts is some(pasts)
    and pasts.are_enough(policy)
    and old_rate_spec(signal, group.older, group.waves, group.day_shares).exposure != 0
}

// The expected rate, starting from the past rates of the homes in `start`.
spec fn expected_from_spec(
  signal: Signal,
  start: [Home],
  waves: [WaveSpec],
  day_shares: [ShareSpec],
) -> Fraction {
  opaque

  claim result.count >= 0 and result.exposure == 1_000_000_000

  own = rate_as_before_spec(signal, start) else 0
  shares = shares_spec(signal, waves, day_shares)
  before = average_spec(signal, shares, :before) else return in_billionths(own)
  after = average_spec(signal, shares, :after) else return in_billionths(own)
  in_billionths(
    if after >= before { own + after - before - 3 } else { own * after / (max(before, 0) + 3) }
  )
}

pub spec fn limit_rate_spec(signal: Signal, group: ComparisonSpec, policy: Policy) -> Fraction {
  claim result.count >= 0

  if group.pasts is some(pasts) and is_adjusted(signal, group, policy) {
    expected_from_spec(signal, pasts.reporting, group.waves, group.day_shares)
  } else {
    old_rate_spec(signal, group.older, group.waves, group.day_shares)
  }
}
