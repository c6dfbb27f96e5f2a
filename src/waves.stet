// A wave is a group's reporting devices that share their first judged day on the new firmware. Each
// is compared with the old firmware from that day on, so that trouble before its update can't
// excuse it.
import ./outcome { Outcome }
import ./signals { Tally }
import ./window { Window }

// `older` is the old side that it's compared with.
pub data Wave { updated: Tally = Tally.new(), older: Tally = Tally.new() }

// For each judged day, the wave that begins on it, which may have no devices, and its own old side.
pub type Calendar { pub readonly by_day: List<Wave> }

pub fn Calendar.new(window: Window) -> Calendar {
  Calendar { by_day: List.filled(window.days, Wave {}) }
}

pub fn Calendar.add_updated(edit self, first_day: Size, device: Outcome) {
  @by_day[first_day].updated.add(device)
}

// `from_day` has how one device counts on an old side that's measured from each day.
pub fn Calendar.add_older(edit self, from_day: [Outcome?]) {
  for day, outcome in from_day {
    if outcome is some(device) { @by_day[day].older.add(device) }
  }
}

// Returns the waves, oldest first. One with too few old devices of its own gets the group's old
// side, which is measured from `first_day`.
pub fn Calendar.waves(self, first_day: Size, min_devices: Int) -> List<Wave> {
  @by_day.filter(wave => wave.updated.reporting > 0).map(wave => {
    if wave.older.reporting >= min_devices {
      wave
    } else {
      Wave { ..wave, older: @by_day[first_day].older }
    }
  })
}
