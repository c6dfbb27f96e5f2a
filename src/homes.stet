// Sets what some devices show on the judged days beside what the same devices did in the baseline.
part of signals

// A device's days in the baseline, with its own rate for each sign in fine units.
pub type Past { pub readonly outcome: Outcome, rates: [Amount; Signal.all.size] }
  claim every signal: Signal { @rates[Int(signal)] == own_past_rate(signal, @outcome) }

pub fn Past.new(outcome: Outcome) -> Past {
  claim result.outcome == outcome

  var rates: [Amount; Signal.all.size] = [0; Signal.all.size]
  for at, signal in Signal.all {
    rates[at] = signal.in_pasts().rate([outcome]).finely() else panic("every past has a report")
  }

  Past { outcome, rates }
}

// No past is silent, so that sign goes by the days with no report.
fn Signal.in_pasts(self) -> Signal {
  if self == :silent_devices { :missed_days } else { self }
}

// A device that has a past, and what it showed on some of the judged days.
pub data Home { past: Outcome, now: Outcome }

// Like a Tally, it stands in for a list. `as_before` has each sign's average of the homes' own past
// rates, weighted by what each gives the sign now.
pub type Homes {
  pub readonly homes: ProofOnly<List<Home>>,
  now: Tally,
  as_before: [Mean; Signal.all.size],
}
  claim @now.devices == @homes.map(home => home.now)
  claim every signal: Signal {
    @as_before[Int(signal)].sum() == events_as_before(signal, @homes)
      and @as_before[Int(signal)].weight == measured_over(signal, @now.devices)
  }

pub fn Homes.new() -> Homes {
  claim result.homes == []

  Homes { homes: proof_only([]), now: Tally.new(), as_before: [Mean(); Signal.all.size] }
}

pub fn Homes.add(edit self, past: Past, now: Outcome) {
  claim @homes == old @homes + [Home { past: past.outcome, now }]

  for at, signal in Signal.all { @as_before[at].add(past.rates[at], signal.exposure(now)) }

  @now.add(now)
  @homes = proof_only(@homes + [Home { past: past.outcome, now }])
}

// The rate that they'd have now, if each had kept to its own past rate.
fn Homes.rate_as_before(self, signal: Signal) -> Amount? {
  claim result == rate_as_before_spec(signal, @homes)

  @as_before[Int(signal)].value()
}

// ## What the claims go by

spec fn rate_in_pasts(signal: Signal, pasts: [Outcome]) -> Fraction {
  if signal == :silent_devices { rate_spec(:missed_days, pasts) } else { rate_spec(signal, pasts) }
}

spec fn own_past_rate(signal: Signal, past: Outcome) -> Int {
  in_fine_units(rate_in_pasts(signal, [past])) else 0
}

spec fn events_as_before(signal: Signal, homes: [Home]) -> Int {
  homes.sum(home => measured_over(signal, [home.now]) * own_past_rate(signal, home.past))
}

spec fn rate_as_before_spec(signal: Signal, homes: [Home]) -> Int? {
  exposure = measured_over(signal, homes.map(home => home.now))
  if exposure <= 0 { none } else { events_as_before(signal, homes) / exposure }
}
