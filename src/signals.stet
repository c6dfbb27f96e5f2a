// The warning signs that a judged or old device can show, and their rates. The parts go on from
// there to the rate that sets a group's limit, and to whether the group is within it or far over
// it. The one sign that's measured among recent devices is in recent_rollbacks.stet.
part tally, homes, old_rate, expected, limits, far_over, proofs/signals

import ./comparison { Comparison, ComparisonSpec }
import ./mean { Amount, Mean }
import ./outcome { Outcome }
import ./pasts { Cohort, Pasts }
import ./verdict { Policy }
import ./waves { OldDevices, OldDevicesSpec, Share, ShareSpec, WaveSpec }

pub type Unit = devices | days | reports

// Each count is also measured in days, so that a few old devices with huge counts can't hide a
// problem that's widespread on the new firmware.
pub table Signal       | title: Str                    | unit: Unit {
  silent_devices       | "silent devices"              | :devices
  rollbacks            | "rollbacks"                   | :devices
  missed_days          | "days with no report"         | :days
  restarts             | "restarts"                    | :reports
  restart_days         | "days with a restart"         | :reports
  lost_connections     | "lost connections"            | :reports
  lost_connection_days | "days with a lost connection" | :reports
}

pub fn Signal.count(self, device: Outcome) -> Size {
  match self {
    :silent_devices => if device.state == :silent { 1 } else { 0 }
    :rollbacks => if device.state == :rolled_back { 1 } else { 0 }
    :missed_days => device.missed_days
    :restarts => device.restarts
    :restart_days => device.restart_days
    :lost_connections => device.lost_connections
    :lost_connection_days => device.lost_connection_days
  }
}

// What a device adds to the bottom of this signal's rate.
pub fn Signal.exposure(self, device: Outcome) -> Int {
  match @unit {
    :devices => 1
    :days => device.reported_days + device.missed_days
    :reports => device.reported_days
  }
}

// A large fleet's restarts can add up to more than a Size holds.
pub type Total = Int where it >= 0
pub data Rate { count: Total, exposure: Size }

pub fn Signal.rate(self, side: [Outcome]) -> Rate {
  claim result.count == events(self, side)
  claim result.exposure == measured_over(self, side)

  Rate {
    count: side.sum(device => @count(device)),
    exposure: side.sum(device => @exposure(device)),
  }
}

// ## What the claims go by
// These use none of the code above.

// How much of a warning sign one side has shown.
spec fn events(signal: Signal, side: [Outcome]) -> Int {
  match signal {
    :silent_devices => side.count(device => device.state == :silent)
    :rollbacks => side.count(device => device.state == :rolled_back)
    :missed_days => side.sum(device => device.missed_days)
    :restarts => side.sum(device => device.restarts)
    :restart_days => side.sum(device => device.restart_days)
    :lost_connections => side.sum(device => device.lost_connections)
    :lost_connection_days => side.sum(device => device.lost_connection_days)
  }
}

// A missed day is no evidence about restarts or lost connections.
spec fn measured_over(signal: Signal, side: [Outcome]) -> Int {
  match signal {
    :silent_devices | :rollbacks => side.size
    :missed_days => side.sum(device => device.reported_days + device.missed_days)
    :restarts | :restart_days | :lost_connections | :lost_connection_days =>
      side.sum(device => device.reported_days)
  }
}

pub spec data Fraction { count: Int, exposure: Int }

spec fn rate_spec(signal: Signal, side: [Outcome]) -> Fraction {
  claim result.count >= 0 and result.exposure >= 0

  Fraction { count: events(signal, side), exposure: measured_over(signal, side) }
}
