// A wave is a group's reporting devices that share their first judged day on the new firmware. Each
// is compared with the old firmware from that day on, so that trouble before its update can't
// excuse it. Its reports are compared with the old ones for the same days, if there are enough.
part proofs/waves

import ./fleet { Group }
import ./member { Member }
import ./outcome { Outcome }
import ./signals { Home, Homes, Past, Tally }
import ./survey { Survey }
import ./window { Window }

// An old side, or one day on the old firmware. `others` has those of its devices that have a past
// and aren't judged.
pub data OldDevices { all: Tally = Tally.new(), others: Homes = Homes.new() }

// `older` is the old side that it's compared with. If it `is_by_day`, that's only for the signs
// that aren't measured in reports.
pub data Wave {
  updated: Tally = Tally.new(),
  older: OldDevices = OldDevices {},
  is_by_day: Bool = false,
}

// An old side or a day, and its weight in an old rate.
pub data Share { weight: Size, older: OldDevices }

// The same, as the claims see them.
pub spec data OldDevicesSpec { all: [Outcome], others: [Home] }
pub spec data WaveSpec { updated: [Outcome], older: OldDevicesSpec, is_by_day: Bool }
pub spec data ShareSpec { weight: Int, older: OldDevicesSpec }

pub spec fn OldDevices.as_spec(self) -> OldDevicesSpec {
  OldDevicesSpec { all: @all.devices, others: @others.homes }
}

pub spec fn Wave.as_spec(self) -> WaveSpec {
  WaveSpec { updated: @updated.devices, older: @older.as_spec(), is_by_day: @is_by_day }
}

pub spec fn Share.as_spec(self) -> ShareSpec {
  ShareSpec { weight: @weight, older: @older.as_spec() }
}

pub spec fn OldDevicesSpec.plus(self, device: Outcome?, other_past: Outcome?) -> OldDevicesSpec {
  now = device else return self
  OldDevicesSpec {
    all: @all + [now],
    others: @others + if other_past is some(past) { [Home { past, now }] } else { [] },
  }
}

pub fn OldDevices.add(edit self, device: Outcome, other_past: Past?) {
  claim @as_spec() == (old self).as_spec().plus(device, other_past?.outcome)

  @all.add(device)
  if other_past is some(past) { @others.add(past, device) }
}

// Each list has an entry for each judged day. `wave_from` has the wave that begins on it, which may
// have no devices, and `old_from` has the old side that's measured from it. `old_on` has the
// reports from the old firmware for just that day, and `new_reports` counts each wave's by its
// first day and theirs.
pub type Calendar {
  pub readonly wave_from: List<Tally>,
  pub readonly old_from: List<OldDevices>,
  pub readonly old_on: List<OldDevices>,
  new_reports: Map<(Int, Int), Size>,
}

pub fn Calendar.new(window: Window) -> Calendar {
  Calendar {
    wave_from: List.filled(window.day_count, Tally.new()),
    old_from: List.filled(window.day_count, OldDevices {}),
    old_on: List.filled(window.day_count, OldDevices {}),
    new_reports: Map(),
  }
}

// How many reports the wave that begins on `first_day` sent from the new firmware for `day`.
fn Calendar.reports(self, first_day: Int, day: Int) -> Size {
  @new_reports.get((first_day, day)) else 0
}

// The device that's being added is `positions[at]`. It's only for the claims.
pub spec data Turn { found: Survey, positions: [Int], at: Int }

pub fn Calendar.add(edit self, device: Member, turn: ProofOnly<Turn>) {
  spec found = turn.found
  spec positions = turn.positions
  spec at = turn.at
  proved require 0 <= at < positions.size
  proved require device.is_at(found, positions[at]) and @holds(found, positions[..at])

  claim @holds(found, positions[..at + 1])

  other_past = if device.standing is :judged(_) { none } else { device.past }
  @add_older(device.old_from, device.old_on, other_past)
  if device.wave is some(wave) { @add_updated(wave.first_day, wave.outcome, wave.new_on) }

  prove every day in 0..found.window.day_count {
    @old_from[day].as_spec() == found.old_side_of(positions[..at + 1], day)
      and @old_on[day].as_spec() == found.old_day_of(positions[..at + 1], day)
  } by {
    one_more_day(found, positions, at, day)
  }
}

// `each_day` has the device's report from the new firmware for each day.
fn Calendar.add_updated(edit self, first_day: Size, device: Outcome, each_day: [Outcome?]) {
  claim identical(@old_from, old @old_from) and identical(@old_on, old @old_on)
  claim every first: Int {
    every day in 0..each_day.size {
      @reports(first, day)
        == (old self).reports(first, day)
          + if first == first_day and each_day[day] is not none { 1 } else { 0 }
    }
  }

  claim @wave_from.size == old @wave_from.size
  claim every day, wave in @wave_from {
    wave.devices == (old @wave_from)[day].devices + if day == first_day { [device] } else { [] }
  }

  @wave_from[first_day].add(device)
  for day, report in each_day {
    invariant every first: Int {
      every each in 0..each_day.size {
        @reports(first, each)
          == (old self).reports(first, each)
            + if each < day and first == first_day and each_day[each] is not none { 1 } else { 0 }
      }
    }

    if report is not none { @new_reports.get_or_insert((first_day, day), 0) += 1 }
  }
}

// `from_day` has how one device counts on an old side that's measured from each day, and
// `each_day` has its report from the old firmware for each.
fn Calendar.add_older(edit self, from_day: [Outcome?], each_day: [Outcome?], other_past: Past?) {
  require from_day.size == @old_from.size and each_day.size == @old_on.size

  claim identical(@wave_from, old @wave_from)
  claim @old_from.size == old @old_from.size
  claim every day, older in @old_from {
    older.as_spec() == (old @old_from)[day].as_spec().plus(from_day[day], other_past?.outcome)
  }

  claim @old_on.size == old @old_on.size
  claim every day, older in @old_on {
    older.as_spec() == (old @old_on)[day].as_spec().plus(each_day[day], other_past?.outcome)
  }

  claim every first: Int {
    every day: Int { @reports(first, day) == (old self).reports(first, day) }
  }

  for day, outcome in from_day {
    if outcome is some(device) { @old_from[day].add(device, other_past) }
  }

  for day, report in each_day {
    if report is some(device) { @old_on[day].add(device, other_past) }
  }
}

// It has just what the devices at these positions give each day.
pub spec fn Calendar.holds(self, found: Survey, positions: [Int]) -> Bool {
  @wave_from.size == found.window.day_count
    and @old_from.size == found.window.day_count
    and @old_on.size == found.window.day_count
    and (every day in 0..found.window.day_count {
      @wave_from[day].devices == positions.filter_map(each => found.in_wave(day, each))
    })
    and (every day in 0..found.window.day_count {
      @old_from[day].as_spec() == found.old_side_of(positions, day)
    })
    and (every day in 0..found.window.day_count {
      @old_on[day].as_spec() == found.old_day_of(positions, day)
    })
    and every first in 0..found.window.day_count {
      every day in 0..found.window.day_count {
        @reports(first, day) == found.reports_of(positions, first, day)
      }
    }
}

// The group that a whole calendar was made from. It's only for the claims.
pub spec data Source { found: Survey, group: Group }

spec fn Calendar.is_of(self, source: Source) -> Bool {
  @holds(source.found, source.found.members(source.group))
}

// Whether there are enough old reports for every day on which this wave has any of its own.
fn Calendar.is_by_day(self, first_day: Size, min_devices: Int, source: ProofOnly<Source>) -> Bool {
  proved require @is_of(source) and first_day < @wave_from.size

  claim result == source.found.is_by_day(source.group, first_day, min_devices)

  for day, older in @old_on {
    if @reports(first_day, day) > 0 and older.all.size < min_devices { return false }
  }

  true
}

// Returns the waves, oldest first. One that has too few old devices of its own gets the group's old
// side, which is measured from `first_day`.
pub fn Calendar.waves(
  self,
  first_day: Size,
  min_devices: Int,
  source: ProofOnly<Source>,
) -> List<Wave> {
  spec found = source.found
  spec group = source.group
  proved require @is_of(source) and first_day == found.first_day(group)

  claim result.map(wave => wave.as_spec()) == found.waves(group, min_devices)

  var waves = List<Wave>()
  for day, wave in @wave_from {
    invariant waves.map(each => each.as_spec())
      == range_list(0, day)
        .filter(each => not found.wave(group, each).is_empty())
        .map(each => found.paired_wave(group, each, min_devices))

    prove wave.devices == found.wave(group, day)
    if wave.size == 0 { continue }

    side_from = if @old_from[day].all.reporting >= min_devices { day } else { first_day }
    paired = Wave {
      updated: wave,
      older: @old_from[side_from],
      is_by_day: @is_by_day(day, min_devices, source),
    }

    prove paired.as_spec() == found.paired_wave(group, day, min_devices)
    waves.push(paired)
  }

  waves
}

// Returns the days that have reports from the waves that go by day, weighted by those reports. The
// waves are merged here, so that an old rate doesn't take a pass over the days for each of them.
pub fn Calendar.day_shares(self, min_devices: Int, source: ProofOnly<Source>) -> List<Share> {
  spec found = source.found
  spec group = source.group
  proved require @is_of(source)

  claim result.map(share => share.as_spec()) == found.day_shares(group, min_devices)

  var first_days = List<Size>()
  for day, wave in @wave_from {
    invariant first_days == range_list(0, day).filter(
      first => not found.wave(group, first).is_empty()
        and found.is_by_day(group, first, min_devices)
    )

    prove wave.devices == found.wave(group, day)
    if wave.size > 0 and @is_by_day(day, min_devices, source) { first_days.push(day) }
  }

  var shares = List<Share>()
  for day, older in @old_on {
    invariant shares.map(each => each.as_spec())
      == range_list(0, day)
        .filter(each => found.day_weight(group, each, min_devices) > 0)
        .map(each => ShareSpec {
          weight: found.day_weight(group, each, min_devices),
          older: found.old_day(group, each),
        })

    weight = first_days.sum(first_day => @reports(first_day, day))
    prove every first in first_days {
      @reports(first, day) == found.wave_reports(group, first, day)
    }

    prove weight == found.day_weight(group, day, min_devices)
    prove older.as_spec() == found.old_day(group, day)
    if weight > 0 { shares.push(Share { weight, older }) }
  }

  shares
}
