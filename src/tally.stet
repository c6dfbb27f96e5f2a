// Running totals of the warning signs, for devices that are too many to keep.
part of signals

// Some devices' rate for each sign. It stands in for a list of them, since an old side for each of
// a year's waves would be too many to keep. Only the proofs have the list.
pub type Tally {
  pub readonly devices: ProofOnly<List<Outcome>>,
  pub readonly size: Size,
  pub readonly reporting: Size,
  pub readonly reports_from_reporting: Size,
  rates: [Rate; Signal.all.size],
}
  claim @size == @devices.size
  claim @reporting == @devices.count(device => device.state == :reporting)
  claim @reports_from_reporting
    == @devices.sum(device => if device.state == :reporting { device.reported_days } else { 0 })
  claim every signal: Signal {
    @rates[Int(signal)].count == events(signal, @devices)
      and @rates[Int(signal)].exposure == measured_over(signal, @devices)
  }

pub fn Tally.new() -> Tally {
  claim result.devices == []

  Tally {
    devices: proof_only([]),
    size: 0,
    reporting: 0,
    reports_from_reporting: 0,
    rates: [Rate { count: 0, exposure: 0 }; Signal.all.size],
  }
}

pub fn Tally.add(edit self, device: Outcome) {
  claim @devices == old @devices + [device]

  spec before = @rates
  for at, signal in Signal.all {
    invariant @devices == old @devices and @size == old @size and @reporting == old @reporting
    invariant @reports_from_reporting == old @reports_from_reporting
    invariant every each: Signal {
      is_done = Int(each) < at
      @rates[Int(each)].count
          == before[Int(each)].count + (if is_done { each.count(device) } else { 0 })
        and @rates[Int(each)].exposure
          == before[Int(each)].exposure + (if is_done { each.exposure(device) } else { 0 })
    }

    edit rate = @rates[Int(signal)]
    rate.count += signal.count(device)
    rate.exposure += signal.exposure(device)
  }

  @size += 1
  if device.state == :reporting {
    @reporting += 1
    @reports_from_reporting += device.reported_days
  }

  @devices = proof_only(@devices + [device])
}

pub fn Tally.rate(self, signal: Signal) -> Rate {
  claim result.count == events(signal, @devices)
  claim result.exposure == measured_over(signal, @devices)

  @rates[Int(signal)]
}
