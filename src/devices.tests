// Made-up groups of devices, for the tests of other modules.
import ./comparison { Comparison, Recent }
import ./fleet { Group }
import ./outcome { Outcome }

pub const quiet = Outcome { state: :reporting, reported_days: 5 }
pub const silent = Outcome { state: :silent, reported_days: 4, missed_days: 1 }
pub const rolled_back = Outcome { state: :rolled_back }

pub fn restarting(restarts: Size) -> Outcome {
  Outcome { ..quiet, restarts, restart_days: min(restarts, 5) }
}

// Each side is given as how many it has of each kind of device.
pub fn group_of(updated: [(Int, Outcome)], older: [(Int, Outcome)]) -> Comparison {
  Comparison {
    group: Group { model: "T1", heating: "gas" },
    updated: updated.flat_map(((count, device)) => List.filled(count, device)),
    older: older.flat_map(((count, device)) => List.filled(count, device)),
  }
}

pub fn with_recent(take group: Comparison, rolled_back_count: Size, kept: Size) -> Comparison {
  Comparison { ..group, recent: Recent { rolled_back: rolled_back_count, kept } }
}
