// Made-up groups of devices, and policies to judge them by, for the tests of other modules.
import ./comparison { Comparison, Recent }
import ./fleet { Group }
import ./outcome { Outcome }
import ./signals { Tally, Tolerance }
import ./verdict { Policy }

// These are the command line's defaults, but for how many devices and reports are enough.
pub const one_is_enough = Policy {
  min_devices: 1,
  min_days: 1,
  min_reporting: 80,
  tolerance: Tolerance { percent: 20, per_thousand: 2 },
}

pub const ten_are_enough = Policy { ..one_is_enough, min_devices: 10, min_days: 50 }

pub const quiet = Outcome { state: :reporting, reported_days: 5 }
pub const silent = Outcome { state: :silent, reported_days: 4, missed_days: 1 }
pub const rolled_back = Outcome { state: :rolled_back }

pub fn restarting(restarts: Size) -> Outcome {
  Outcome { ..quiet, restarts, restart_days: min(restarts, 5) }
}

// Each side is given as how many it has of each kind of device.
pub fn group_of(updated: [(Int, Outcome)], older: [(Int, Outcome)]) -> Comparison {
  var old_side = Tally.new()
  for (count, device) in older {
    for _ in 0..count { old_side.add(device) }
  }

  Comparison {
    group: Group { model: "T1", heating: "gas" },
    updated: updated.flat_map(((count, device)) => List.filled(count, device)),
    older: old_side,
  }
}

pub fn with_recent(take group: Comparison, rolled_back_count: Size, kept: Size) -> Comparison {
  Comparison { ..group, recent: Recent { rolled_back: rolled_back_count, kept } }
}
