// What a sign's rate is on the old firmware, over the same days as the updated devices' rate.
part of signals

const billion = 1_000_000_000

// An average is worked out in units of 10^-28, since dividing by a rare sign's rate magnifies any
// rounding. The highest rate that reports can give still fits an i128 three times over.
const fine: i128 = 10_000_000_000_000_000_000_000_000_000

fn scaled(amount: Amount, top: Amount, bottom: i128) -> Amount {
  require bottom > 0

  claim result == amount * top / bottom

  amount.mul_div(top, bottom, :floor) else panic("a day's count is under 2^32")
}

// Returns none if nothing was measured.
fn Rate.finely(self) -> Amount? {
  claim result == in_fine_units(Fraction { count: @count, exposure: @exposure })

  if @exposure == 0 { none } else { scaled(fine, @count, @exposure) }
}

// It's rounded up to a billionth, so that a count that's exactly at its limit is within it.
fn Rate.from_fine(amount: Amount) -> Rate {
  claim result.count == in_billionths(amount).count and result.exposure == billion

  Rate { count: Int((amount + fine / billion - 1) / (fine / billion)), exposure: billion }
}

// The old sides and days that this sign's old rate is the average of. Each is weighted by what the
// devices that are compared with it give the sign.
fn Signal.shares(self, group: Comparison) -> List<Share> {
  claim result.map(share => share.as_spec())
    == shares_spec(self, group.as_spec().waves, group.as_spec().day_shares)

  is_daily = @unit == :reports
  var shares = List<Share>()
  for wave in group.waves {
    if not (is_daily and wave.is_by_day) {
      shares.push(Share { weight: wave.updated.rate(self).exposure, older: wave.older })
    }
  }

  if is_daily { shares.extend(group.day_shares) }
  shares
}

// The old rate comes from all the old devices. How the old firmware has moved comes from just those
// with other pasts: their rate `after` the baseline, and what it would be if they were as `before`.
type Measure = all | after | before

fn Signal.measure(self, older: OldDevices, measure: Measure) -> Amount? {
  claim result == measure_spec(self, older.as_spec(), measure)

  match measure {
    :all => older.all.rate(self).finely()
    :after => older.others.now.rate(self).finely()
    :before => older.others.rate_as_before(self)
  }
}

// It skips the shares that give no rate, and is none if they all do.
fn Signal.average(self, shares: [Share], measure: Measure) -> Amount? {
  spec specs = shares.map(share => share.as_spec())

  claim result == average_spec(self, specs, measure)

  var mean = Mean()
  for at, share in shares {
    invariant mean.weight == specs[..at].sum(each => weight_of(self, each, measure))
    invariant mean.sum() == specs[..at].sum(each => weighted_rate(self, each, measure))

    if @measure(share.older, measure) is some(rate) { mean.add(rate, share.weight) }
  }

  mean.value()
}

// The rate that sets the limit, unless a baseline adjusts it. It's exact if all its shares have the
// same counts.
pub fn Signal.old_rate(self, group: Comparison) -> Rate {
  spec wanted =
    old_rate_spec(self, group.older.devices, group.as_spec().waves, group.as_spec().day_shares)

  claim result.count == wanted.count and result.exposure == wanted.exposure

  shares = @shares(group)
  if shares.is_empty() { return group.older.rate(self) }

  first = shares[0].older.all.rate(self)
  if shares.all(share => share.older.all.rate(self) == first) { return first }
  Rate.from_fine(@average(shares, :all) else panic("of two rates that differ, one was measured"))
}

// ## What the claims go by

spec fn in_fine_units(rate: Fraction) -> Int? {
  if rate.exposure <= 0 { none } else { rate.count * fine / rate.exposure }
}

spec fn in_billionths(amount: Int) -> Fraction {
  Fraction { count: max(amount, 0).ceil_div(10_000_000_000_000_000_000), exposure: 1_000_000_000 }
}

spec fn shares_spec(signal: Signal, waves: [WaveSpec], day_shares: [ShareSpec]) -> [ShareSpec] {
  is_daily = signal is :restarts | :restart_days | :lost_connections | :lost_connection_days
  waves
      .filter(wave => not (is_daily and wave.is_by_day))
      .map(wave => ShareSpec { weight: measured_over(signal, wave.updated), older: wave.older })
    + if is_daily { day_shares } else { [] }
}

spec fn measure_spec(signal: Signal, older: OldDevicesSpec, measure: Measure) -> Int? {
  match measure {
    :all => in_fine_units(rate_spec(signal, older.all))
    :after => in_fine_units(rate_spec(signal, older.others.map(home => home.now)))
    :before => rate_as_before_spec(signal, older.others)
  }
}

spec fn weight_of(signal: Signal, share: ShareSpec, measure: Measure) -> Int {
  if measure_spec(signal, share.older, measure) is none { 0 } else { share.weight }
}

spec fn weighted_rate(signal: Signal, share: ShareSpec, measure: Measure) -> Int {
  if measure_spec(signal, share.older, measure) is some(rate) { share.weight * rate } else { 0 }
}

spec fn average_spec(signal: Signal, shares: [ShareSpec], measure: Measure) -> Int? {
  weights = shares.sum(share => weight_of(signal, share, measure))
  if weights <= 0 {
    none
  } else {
    shares.sum(share => weighted_rate(signal, share, measure)) / weights
  }
}

spec fn old_rate_spec(
  signal: Signal,
  older: [Outcome],
  waves: [WaveSpec],
  day_shares: [ShareSpec],
) -> Fraction {
  opaque

  claim result.count >= 0

  // Nothing comes into the average that no old device has shown.
  claim if events(signal, older) == 0 and every share in shares_spec(signal, waves, day_shares) {
    events(signal, share.older.all) == 0
  } {
    result.count == 0
  }

  shares = shares_spec(signal, waves, day_shares)
  if shares.is_empty() { return rate_spec(signal, older) }

  first = rate_spec(signal, shares[0].older.all)
  if every share in shares { rate_spec(signal, share.older.all) == first } { return first }
  in_billionths(average_spec(signal, shares, :all) else 0)
}
