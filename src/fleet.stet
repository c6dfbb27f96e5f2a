// The thermostats, and their health reports joined to them by id. Pages can overlap, so whatever is
// added twice counts once.
import json { Json }
import ./history { Install }

// Thermostats that are similar enough to compare.
pub data Group { model: Text, heating: Text }

pub Group is Shown {
  fn text(self) -> Text { "{@model} / {@heating}" }
}

pub data Device { id: Text, model: Text, heating: Text, installs: List<Install> }
pub Device is Json

pub fn Device.group(self) -> Group { Group { model: @model, heating: @heating } }

// `positions` has the index in `devices` of each id, so no id is there twice.
pub type Fleet { pub readonly devices: List<Device>, positions: Map<Text, Size> }
  claim every position, device in @devices { @positions.get(device.id) == position }
  claim every id, position in @positions {
    position < @devices.size and @devices[position].id == id
  }

pub spec fn Fleet.lists(self, id: Str, group: Group) -> Bool {
  any device in @devices {
    device.id == id and device.model == group.model and device.heating == group.heating
  }
}

pub spec fn Fleet.records(self, id: Str, install: Install) -> Bool {
  any device in @devices { device.id == id and device.installs.has(install) }
}

pub data TwoGroups { id: Text }

pub TwoGroups is Shown {
  fn text(self) -> LogLine { "device {@id} is listed with two models or heating types" }
}

pub fn Fleet.new() -> Fleet { Fleet { devices: [], positions: Map() } }

// A device that's listed again keeps the installations from both of its listings. Repeats are left
// in, since they mean nothing in a history.
pub fn Fleet.add(edit self, take device: Device) {
  claim fails == any known in old @devices {
    known.id == device.id and (known.model != device.model or known.heating != device.heating)
  }

  // The fleet gains this listing's device and installations, and nothing else comes or goes.
  claim every id: Text {
    every group: Group {
      is_new = succeeds
        and id == device.id
        and group.model == device.model
        and group.heating == device.heating
      @lists(id, group) == ((old self).lists(id, group) or is_new)
    }
  }

  claim every id: Text {
    every install: Install {
      is_new = succeeds and id == device.id and device.installs.has(install)
      @records(id, install) == ((old self).records(id, install) or is_new)
    }
  }

  position = @positions.get(device.id) else {
    @positions[device.id] = @devices.size
    @devices.push(device)
    return
  }

  edit known = @devices[position]
  if known.group() != device.group() { fail TwoGroups { id: device.id } }
  known.installs.extend(device.installs)
}

pub data DatedAhead { id: Text, at: Moment }

pub DatedAhead is Shown {
  fn text(self) -> LogLine {
    "device {@id} has an installation dated {@at}, which is more than 24 hours ahead"
  }
}

// A thermostat whose update is dated in the future would count as being on the old firmware, and
// if it died of that update, it would excuse silence. A clock that's up to a day fast is let off.
pub fn Fleet.check_dates(self, now: Moment) {
  claim fails == any device in @devices {
    any install in device.installs { install.at > now + 24h }
  }

  for device in @devices {
    if device.installs.first_where(install => install.at > now + 24h) is some(ahead) {
      fail DatedAhead { id: device.id, at: ahead.at }
    }
  }
}

// What one thermostat reported for one day.
pub data Health { restarts: u32, lost_connections: u32 }

// One day's reports, in the order of the fleet's devices. `unmatched` has the ids that reported and
// aren't in the fleet.
pub data DayReports { by_device: List<Health?>, unmatched: Set<Text> }

pub fn DayReports.new(fleet: Fleet) -> DayReports {
  DayReports { by_device: List.filled(fleet.devices.size, none), unmatched: Set() }
}

pub fn DayReports.add(edit self, fleet: Fleet, id: Str, health: Health) {
  proved require @by_device.size == fleet.devices.size

  // The report goes to the device that sent it, and to no other.
  claim @by_device.size == fleet.devices.size
  claim every position, device in fleet.devices {
    earlier = (old @by_device)[position]
    if device.id == id {
      @by_device[position] == merged(earlier, health)
    } else {
      @by_device[position] == earlier
    }
  }

  position = fleet.positions.get(id) else {
    @unmatched.add(id)
    return
  }

  @by_device[position] = merged(@by_device[position], health)
}

// Whether no device in the fleet has a report for this day.
pub fn DayReports.is_empty(self) -> Bool { @by_device.all(report => report is none) }

// Returns how many devices reported on any of these days and aren't in the fleet.
pub fn count_unmatched(judged: [DayReports], baseline: [DayReports]) -> Size {
  var ids = Set<Text>()
  for day in judged { ids.add_all(day.unmatched) }
  for day in baseline { ids.add_all(day.unmatched) }
  ids.size
}

// A day's counts only grow, so of two reports for the same day, the higher count is the fuller one.
fn merged(earlier: Health?, report: Health) -> Health {
  claim result.restarts == max(earlier?.restarts else 0, report.restarts)
  claim result.lost_connections == max(earlier?.lost_connections else 0, report.lost_connections)

  first = earlier else return report
  Health {
    restarts: max(first.restarts, report.restarts),
    lost_connections: max(first.lost_connections, report.lost_connections),
  }
}

pub proof fn repeats_and_order_change_nothing(earlier: Health?, a: Health, b: Health) {
  claim merged(merged(earlier, a), a) == merged(earlier, a)
  claim merged(merged(earlier, a), b) == merged(merged(earlier, b), a)
}
