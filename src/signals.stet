// The warning signs, and how much of each a group's updated devices may show.
part old_rate, homes, expected

import ./comparison { Comparison, Recent, ComparisonSpec }
import ./mean { Amount, Mean }
import ./outcome { Outcome }
import ./pasts { Cohort, Pasts }
import ./verdict { Policy }
import ./waves { OldDevices, OldDevicesSpec, Share, ShareSpec, WaveSpec }

pub type Unit = devices | days | reports

// Each count is also measured in days, so that a few old devices with huge counts can't hide a
// problem that's widespread on the new firmware.
pub table Signal       | title: Str                    | unit: Unit {
  silent_devices       | "silent devices"              | :devices
  rollbacks            | "rollbacks"                   | :devices
  missed_days          | "days with no report"         | :days
  restarts             | "restarts"                    | :reports
  restart_days         | "days with a restart"         | :reports
  lost_connections     | "lost connections"            | :reports
  lost_connection_days | "days with a lost connection" | :reports
  recent_rollbacks     | "recent rollbacks"            | :devices
}

fn Signal.is_about_rollbacks(self) -> Bool { self is :rollbacks | :recent_rollbacks }

// Recent devices have no Outcome, so no device here is a recent rollback, and its old rate is zero.
pub fn Signal.count(self, device: Outcome) -> Size {
  match self {
    :silent_devices => if device.state == :silent { 1 } else { 0 }
    :rollbacks => if device.state == :rolled_back { 1 } else { 0 }
    :missed_days => device.missed_days
    :restarts => device.restarts
    :restart_days => device.restart_days
    :lost_connections => device.lost_connections
    :lost_connection_days => device.lost_connection_days
    :recent_rollbacks => 0
  }
}

// What a device adds to the bottom of this signal's rate.
pub fn Signal.exposure(self, device: Outcome) -> Int {
  match @unit {
    :devices => 1
    :days => device.reported_days + device.missed_days
    :reports => device.reported_days
  }
}

// How much of a warning sign one side has shown. This and `measured_over` are what the claims go
// by, so they use none of the code above.
spec fn events(signal: Signal, side: [Outcome]) -> Int {
  match signal {
    :silent_devices => side.count(device => device.state == :silent)
    :rollbacks => side.count(device => device.state == :rolled_back)
    :missed_days => side.sum(device => device.missed_days)
    :restarts => side.sum(device => device.restarts)
    :restart_days => side.sum(device => device.restart_days)
    :lost_connections => side.sum(device => device.lost_connections)
    :lost_connection_days => side.sum(device => device.lost_connection_days)
    :recent_rollbacks => 0
  }
}

// A missed day is no evidence about restarts or lost connections.
spec fn measured_over(signal: Signal, side: [Outcome]) -> Int {
  match signal {
    :silent_devices | :rollbacks | :recent_rollbacks => side.size
    :missed_days => side.sum(device => device.reported_days + device.missed_days)
    :restarts | :restart_days | :lost_connections | :lost_connection_days =>
      side.sum(device => device.reported_days)
  }
}

// A large fleet's restarts can add up to more than a Size holds.
pub type Total = Int where it >= 0
pub data Rate { count: Total, exposure: Size }

pub fn Signal.rate(self, side: [Outcome]) -> Rate {
  claim result.count == events(self, side)
  claim result.exposure == measured_over(self, side)

  Rate {
    count: side.sum(device => @count(device)),
    exposure: side.sum(device => @exposure(device)),
  }
}

// Some devices' rate for each sign. It stands in for a list of them, since an old side for each of
// a year's waves would be too many to keep. Only the proofs have the list.
pub type Tally {
  pub readonly devices: ProofOnly<List<Outcome>>,
  pub readonly reporting: Size,
  rates: [Rate; Signal.all.size],
}
  claim @reporting == @devices.count(device => device.state == :reporting)
  claim every signal: Signal {
    @rates[Int(signal)].count == events(signal, @devices)
      and @rates[Int(signal)].exposure == measured_over(signal, @devices)
  }

pub fn Tally.new() -> Tally {
  claim result.devices == []

  Tally {
    devices: proof_only([]),
    reporting: 0,
    rates: [Rate { count: 0, exposure: 0 }; Signal.all.size],
  }
}

pub fn Tally.add(edit self, device: Outcome) {
  claim @devices == old @devices + [device]

  spec before = @rates
  for at, signal in Signal.all {
    invariant @devices == old @devices and @reporting == old @reporting
    invariant every each: Signal {
      is_done = Int(each) < at
      @rates[Int(each)].count
          == before[Int(each)].count + (if is_done { each.count(device) } else { 0 })
        and @rates[Int(each)].exposure
          == before[Int(each)].exposure + (if is_done { each.exposure(device) } else { 0 })
    }

    edit rate = @rates[Int(signal)]
    rate.count += signal.count(device)
    rate.exposure += signal.exposure(device)
  }

  if device.state == :reporting { @reporting += 1 }
  @devices = proof_only(@devices + [device])
}

fn Tally.rate(self, signal: Signal) -> Rate {
  claim result.count == events(signal, @devices)
  claim result.exposure == measured_over(signal, @devices)

  @rates[Int(signal)]
}

pub fn Tally.size(self) -> Size {
  claim result == @devices.size

  @rate(:silent_devices).exposure
}

pub spec data Fraction { count: Int, exposure: Int }

spec fn rate_spec(signal: Signal, side: [Outcome]) -> Fraction {
  claim result.count >= 0 and result.exposure >= 0

  Fraction { count: events(signal, side), exposure: measured_over(signal, side) }
}

// The rate on the new firmware. Recent devices count for their own sign, and for no other.
pub fn Signal.seen(self, group: Comparison) -> Rate {
  if self != :recent_rollbacks { return @rate(group.updated) }
  Rate { count: group.recent.rolled_back, exposure: group.recent.rolled_back + group.recent.kept }
}

// Everything that went wrong on an updated device counts against the new firmware, but only those
// that are still reporting earn it any allowance, or for recent rollbacks, those that have kept it.
fn Signal.earned(self, group: Comparison) -> Size {
  claim if self != :recent_rollbacks {
    result == measured_over(self, group.updated.filter(device => device.state == :reporting))
  } by {
    cases self
  }

  if self == :recent_rollbacks { return group.recent.kept }
  group.updated.sum(device => if device.state == :reporting { @exposure(device) } else { 0 })
}

// The most that any one device adds to what's seen.
fn Signal.worst(self, group: Comparison) -> Size {
  claim if self != :recent_rollbacks { result == worst_spec(self, group.updated) }

  if self == :recent_rollbacks { return min(group.recent.rolled_back, 1) }
  group.updated.map(device => @count(device)).max() else 0
}

// The limit on a new rate is the old or expected rate, plus `percent` of it, plus `per_thousand`.
pub data Tolerance { percent: u16, per_thousand: u16 }

// Returns the highest count that's within the limit, or none if there's no old rate to set one.
fn Tolerance.allows(self, usual: Rate, exposure: Size) -> i128? {
  claim (result is none) == (usual.exposure == 0)
  claim if result is some(most) {
    most
      == exposure * (usual.count * (100 + @percent) * 10 + usual.exposure * @per_thousand)
        / (1000 * usual.exposure)
  }

  claim if usual.count == 0 and result is some(most) { most == exposure * @per_thousand / 1000 }

  if usual.exposure == 0 { return none }
  scaled = i128(usual.count) * (100 + Int(@percent)) * 10 + i128(usual.exposure) * @per_thousand
  i128(exposure) * scaled / (1000 * i128(usual.exposure))
}

pub fn Signal.allowed(self, group: Comparison, policy: Policy) -> i128? {
  policy.tolerance.allows(@limit_rate(group, policy), @earned(group))
}

// Recent devices change nothing that's allowed for the devices that are judged.
pub proof fn recent_devices_earn_nothing_for_others(
  signal: Signal,
  group: Comparison,
  recent: Recent,
  policy: Policy,
) {
  require signal != :recent_rollbacks

  claim signal.allowed(Comparison { ..group, recent }, policy) == signal.allowed(group, policy)
}

// The new rate is at most the limit, with both sides multiplied out so that nothing is rounded.
pub spec fn is_within_spec(signal: Signal, group: ComparisonSpec, policy: Policy) -> Bool {
  tolerance = policy.tolerance
  ComparisonSpec { updated, recent, older, .. } = group
  if signal == :recent_rollbacks {
    return older.size > 0 and recent.rolled_back * 1000 <= recent.kept * tolerance.per_thousand
  }

  new_count = events(signal, updated)
  new_exposure = measured_over(signal, updated.filter(device => device.state == :reporting))
  Fraction { count: old_count, exposure: old_exposure } = limit_rate_spec(signal, group, policy)
  old_exposure > 0
    and new_count * (1000 * old_exposure)
      <= new_exposure
        * (old_count * (100 + tolerance.percent) * 10 + old_exposure * tolerance.per_thousand)
}

pub fn Signal.is_within(self, group: Comparison, policy: Policy) -> Bool {
  claim result == is_within_spec(self, group.as_spec(), policy)

  @allowed(group, policy) is some(most) and @seen(group).count <= most
}

spec fn worst_spec(signal: Signal, side: [Outcome]) -> Int {
  claim result >= 0 and every device in side { events(signal, [device]) <= result }
  claim result == 0 or any device in side { events(signal, [device]) == result }

  last = side.last() else return 0
  max(worst_spec(signal, side[..side.size - 1]), events(signal, [last]))
}

spec fn smallest_of_waves(signal: Signal, waves: [WaveSpec]) -> Int {
  claim every wave in waves { result <= measured_over(signal, wave.older.all) }
  claim waves.is_empty() or any wave in waves { result == measured_over(signal, wave.older.all) }

  last = waves.last() else return 0
  size = measured_over(signal, last.older.all)
  if waves.size == 1 {
    size
  } else {
    min(smallest_of_waves(signal, waves[..waves.size - 1]), size)
  }
}

spec fn old_size_spec(signal: Signal, group: ComparisonSpec) -> Int {
  if signal == :rollbacks or signal == :recent_rollbacks or group.waves.is_empty() {
    measured_over(signal, group.older)
  } else {
    smallest_of_waves(signal, group.waves)
  }
}

// The old side's size in the standard deviation. A late wave's own can be far smaller than the
// group's, and could have missed by chance what the wave shows.
fn Signal.old_size(self, group: Comparison) -> Size {
  claim result == old_size_spec(self, group.as_spec())

  if @is_about_rollbacks() { return @rate(group.older).exposure }
  group.waves.map(wave => wave.older.all.rate(self).exposure).min() else @rate(group.older).exposure
}

// The count is over its limit by more than three standard deviations, even without the worst
// device.
pub spec fn is_far_over_spec(signal: Signal, group: ComparisonSpec, policy: Policy) -> Bool {
  opaque
  ComparisonSpec { updated, recent, .. } = group
  tolerance = policy.tolerance
  is_recent = signal == :recent_rollbacks
  new_count = if is_recent { recent.rolled_back } else { events(signal, updated) }
  new_exposure = if is_recent {
    recent.rolled_back + recent.kept
  } else {
    measured_over(signal, updated)
  }

  worst = if is_recent { 1 } else { worst_spec(signal, updated) }
  Fraction { count: old_count, exposure: old_exposure } = far_over_rate_spec(signal, group, policy)
  old_size = compared_size_spec(signal, group, policy)
  if old_exposure <= 0 or old_size <= 0 { return false }

  limit = new_exposure
    * (old_count * (100 + tolerance.percent) * 10 + old_exposure * tolerance.per_thousand)
    / (1000 * old_exposure)

  // It's new_exposure * (new_count / old_size + the old rate), rounded up.
  spread = (new_count * old_exposure + old_count * old_size) * new_exposure
  variance = (spread + old_exposure * old_size - 1) / (old_exposure * old_size)
  excess = new_count - worst - limit
  excess > 0 and excess * excess > 9 * variance
}

// Every device earns allowance here, so that reports which were lost on both sides don't pass for a
// fault in the firmware.
pub fn Signal.is_far_over(self, group: Comparison, policy: Policy) -> Bool {
  claim result == is_far_over_spec(self, group.as_spec(), policy)

  seen = @seen(group)
  usual = @far_over_rate(group, policy)
  most = policy.tolerance.allows(usual, seen.exposure) else return false
  excess = i128(seen.count - @worst(group)) - most

  // How the gap between the sides would vary if events fell on either by chance, rounded up.
  old_exposure = i128(@compared_size(group, policy))
  spread = (i128(seen.count) * usual.exposure + usual.count * old_exposure) * seen.exposure
  scale = usual.exposure * old_exposure
  variance = (spread + scale - 1) / scale
  excess > 0 and excess * excess > 9 * variance
}

// Nothing is far over a limit that it's within.
pub proof fn far_over_is_over(signal: Signal, group: ComparisonSpec, policy: Policy) {
  claim if is_far_over_spec(signal, group, policy) { not is_within_spec(signal, group, policy) }

  updated = group.updated
  Tolerance { percent, per_thousand } = policy.tolerance
  usual = limit_rate_spec(signal, group, policy)
  higher = far_over_rate_spec(signal, group, policy)
  prove higher.exposure == usual.exposure and higher.count >= usual.count
  if usual.exposure > 0 and signal != :recent_rollbacks {
    earned = measured_over(signal, updated.filter(device => device.state == :reporting))
    prove 0 <= earned <= measured_over(signal, updated)
    more_exposure_allows_more(
      events(signal, updated),
      earned,
      measured_over(signal, updated),
      usual.count * (100 + percent) * 10 + usual.exposure * per_thousand,
      higher.count * (100 + percent) * 10 + higher.exposure * per_thousand,
      1000 * usual.exposure,
    )
  }
}

proof fn more_exposure_allows_more(
  count: Int,
  less: Int,
  more: Int,
  top: Int,
  higher: Int,
  bottom: Int,
) {
  require 0 <= less <= more and 0 <= top <= higher and bottom > 0

  claim if count * bottom <= less * top { count <= more * higher / bottom }
}
