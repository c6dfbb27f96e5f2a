fn device(id: Str, versions: [Str]) -> Device {
  installs = versions.map(version => Install { version, at: Moment.epoch() })
  Device { id, model: "T1", heating: "gas", installs }
}

fn fleet_of(devices: [Device]) -> Fleet {
  var fleet = Fleet.new()
  for listed in devices { fleet.add(listed) }
  fleet
}

test "a device that's listed twice is one device, with both histories" {
  fleet = fleet_of([device("a", ["1", "2"]), device("b", ["1"]), device("a", ["2", "3"])])
  expect fleet.devices == [device("a", ["1", "2", "2", "3"]), device("b", ["1"])]
}

test "a device can't be in two groups" {
  first = device("a", [])
  expect fleet_of([first, Device { ..first, heating: "oil" }]) fails TwoGroups { id: "a" }
  expect fleet_of([first, Device { ..first, model: "T2" }]) fails TwoGroups { id: "a" }
}

test "reports are joined by id, and a repeat keeps the higher counts" {
  fleet = fleet_of([device("a", []), device("b", [])])
  var day = DayReports.new(fleet)
  day.add(fleet, "b", Health { restarts: 2, lost_connections: 1 })
  day.add(fleet, "stranger", Health { restarts: 9, lost_connections: 9 })
  day.add(fleet, "b", Health { restarts: 1, lost_connections: 4 })

  expect day.by_device == [none, Health { restarts: 2, lost_connections: 4 }]
  expect day.unmatched.keys() == ["stranger"]
  expect count_unmatched([day, day], []) == 1
}

test "a device with no history is counted once, on whichever days it reported" {
  fleet = fleet_of([device("a", [])])
  var days = List.filled(3, DayReports.new(fleet))
  for (day, id) in [(0, "x"), (0, "y"), (1, "y"), (1, "a"), (2, "z")] {
    days[day].add(fleet, id, Health { restarts: 0, lost_connections: 0 })
  }

  expect count_unmatched(days, []) == 3
}

test "an installation may be dated 24 hours ahead, and no more" {
  fleet = fleet_of([device("a", []), device("b", ["1"])])
  fleet.check_dates(Moment.epoch() - 24h)
  expect fleet.check_dates(Moment.epoch() - 24h - 1ms) fails DatedAhead { id: "b", .. }
}
