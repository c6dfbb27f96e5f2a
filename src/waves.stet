// A wave is a group's reporting devices that share their first judged day on the new firmware. Each
// is compared with the old firmware from that day on, so that trouble before its update can't
// excuse it.
import ./outcome { Outcome }
import ./signals { Tally }
import ./window { Window }

// `older` is the old side that it's compared with.
pub data Wave { updated: Tally = Tally.new(), older: Tally = Tally.new() }

// A wave as the claims see it.
pub spec data WaveSides { updated: [Outcome], older: [Outcome] }

pub spec fn Wave.sides(self) -> WaveSides {
  WaveSides { updated: @updated.devices, older: @older.devices }
}

// For each judged day, the wave that begins on it, which may have no devices, and its own old side.
pub type Calendar { pub readonly by_day: List<Wave> }

pub fn Calendar.new(window: Window) -> Calendar {
  Calendar { by_day: List.filled(window.days, Wave {}) }
}

pub fn Calendar.add_updated(edit self, first_day: Size, device: Outcome) {
  claim @by_day.size == old @by_day.size
  claim every day, wave in @by_day {
    before = (old @by_day)[day]
    wave.older.devices == before.older.devices
      and wave.updated.devices
        == before.updated.devices + if day == first_day { [device] } else { [] }
  }

  @by_day[first_day].updated.add(device)
}

// `from_day` has how one device counts on an old side that's measured from each day.
pub fn Calendar.add_older(edit self, from_day: [Outcome?]) {
  require from_day.size == @by_day.size

  claim @by_day.size == old @by_day.size
  claim every day, wave in @by_day {
    before = (old @by_day)[day]
    wave.updated.devices == before.updated.devices
      and wave.older.devices
        == before.older.devices + if from_day[day] is some(device) { [device] } else { [] }
  }

  for day, outcome in from_day {
    invariant every each, wave in @by_day {
      before = (old @by_day)[each]
      wave.updated.devices == before.updated.devices
        and wave.older.devices
          == before.older.devices
            + if each < day and from_day[each] is some(device) { [device] } else { [] }
    }

    if outcome is some(device) { @by_day[day].older.add(device) }
  }
}

// Returns the wave that begins on `day`, if one does. If it has too few old devices of its own, it
// gets the group's old side, which is measured from `first_day`.
pub fn Calendar.wave(self, day: Size, first_day: Size, min_devices: Int) -> Wave? {
  wave = @by_day[day]
  if wave.updated.reporting == 0 { return none }
  if wave.older.reporting >= min_devices { return wave }
  Wave { ..wave, older: @by_day[first_day].older }
}
