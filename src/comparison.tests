import ./fleet { Device, Health }
import ./history

const week = Window { start: Moment.epoch(), day_count: 7 }
const gas = Group { model: "T1", heating: "gas" }
const oil = Group { model: "T1", heating: "oil" }
const other_model = Group { model: "A9", heating: "gas" }

// Each entry is a device's group and the day of its update. The nth restarts n times every day.
fn compare(entries: [(Group, Int?)], required: [Group] = []) -> List<Comparison> {
  var devices = Fleet.new()
  for i, (group, updated_on) in entries {
    var installs: List<history.Install> = [
      history.Install { version: "old", at: week.midnight(-9) },
    ]
    if updated_on is some(day) {
      installs.push(history.Install { version: "new", at: week.midnight(day) })
    }

    devices.add(Device { id: "{i}", model: group.model, heating: group.heating, installs })
  }

  var day = DayReports.new(devices)
  for i in 0..entries.size {
    day.add(devices, "{i}", Health { restarts: u32(i + 1), lost_connections: 0 })
  }

  by_group(Rollout { new_version: "new" }, week, devices, List.filled(7, day), required, 1)
}

fn restarts(side: [Outcome]) -> List<Int> { side.map(device => Int(device.restarts)) }

// How many devices are on the group's old side, and their restarts in all.
fn old_side(group: Comparison) -> (Int, Int) {
  (group.older.size, group.older.rate(:restarts).count)
}

test "devices are compared only with those of the same model and heating type" {
  groups = compare([(oil, -1), (gas, -1), (other_model, none), (gas, none)])
  expect groups.map(found => found.group) == [other_model, gas, oil]
  expect groups.map(found => restarts(found.updated).sum()) == [0, 14, 7]
  expect groups.map(old_side) == [(1, 21), (1, 28), (0, 0)]
}

test "the old firmware is measured from the group's first day on the new" {
  groups = compare([(gas, none), (gas, 5), (gas, 3), (oil, none)])
  expect old_side(groups[0]) == (2, 3 + 2)
  expect restarts(groups[0].updated) == [2, 9]
  expect old_side(groups[1]) == (1, 28)
}

test "a device that was only just updated is counted apart" {
  groups = compare([(gas, 6), (gas, 8), (gas, none)])
  expect groups[0].recent == Recent { kept: 2 } and groups[0].updated.is_empty()
}

test "a recent device is rolled back by any other version, from the instant of its update on" {
  update = week.midnight(each(6, 8, 100_000))
  (after, expected) = each(
    (-1ms, Recent { kept: 1 }),
    (0s, Recent { rolled_back: 1 }),
    (1h, Recent { rolled_back: 1 }),
  )
  installs: List<history.Install> = [
    history.Install { version: "new", at: update + 2h },
    history.Install { version: each("old", "newer"), at: update + after },
    history.Install { version: "new", at: update },
  ]

  // It's listed twice, and has sent no report.
  var devices = Fleet.new()
  for _ in 0..2 {
    devices.add(Device { id: "a", model: "T1", heating: "gas", installs })
  }

  days = List.filled(7, DayReports.new(devices))
  [found] = by_group(Rollout { new_version: "new" }, week, devices, days, [], 1)
    else panic("there's one group")
  expect found.group == gas and found.is_required and found.recent == expected
  expect found.updated.is_empty() and found.older.size == 0 and found.waves.is_empty()
}

test "every group is required unless some are named, and a named one needs no devices" {
  expect compare([(gas, 1), (oil, none)]).all(found => found.is_required)
  expect compare([(gas, 1), (oil, 1)], [other_model, oil])
      .map(found => (found.group, found.is_required))
    == [(other_model, true), (gas, false), (oil, true)]
}

// ## Long histories
// These run out of time if the work grows with the square of a history's length.

const many = 100_000

// They're five seconds apart, and begin two weeks before the judged days.
fn many_installs(version: fn(Int) -> Text) -> List<history.Install> {
  List.filled_by(many, i => history.Install {
    version: version(i),
    at: week.midnight(-14) + 5s * i,
  })
}

// Each listing is of the same device, which sends no reports.
fn compare_listings(
  listings: [List<history.Install>],
  later_versions: List<Text> = [],
) -> Comparison {
  var devices = Fleet.new()
  for installs in listings {
    devices.add(Device { id: "a", model: "T1", heating: "gas", installs })
  }

  days = List.filled(7, DayReports.new(devices))
  by_group(Rollout { new_version: "new", later_versions }, week, devices, days, [], 1)[0]
}

test "a thermostat that's stuck retrying its update doesn't hold up the run" {
  expect compare_listings([many_installs(_ => "new")]).updated
    == [Outcome { state: :silent, missed_days: 7 }]
}

type Shape = retries_new | retries_old | alternates | all_differ | updates_halfway | goes_back_last

fn Shape.version(self, i: Int) -> Text {
  match self {
    :retries_new => "new"
    :retries_old => "old"
    :alternates => if i % 2 == 0 { "old" } else { "new" }
    :all_differ => "{i}"
    :updates_halfway => if i < many / 2 { "old" } else { "new" }
    :goes_back_last => if i < many - 1 { "new" } else { "old" }
  }
}

type Sending = once | twice | newest_first | one_by_one

test "a long history of any shape doesn't hold up the run, however it's sent" {
  (shape, sending) = (each(Shape.all), each(Sending.all))
  installs = many_installs(i => shape.version(i))
  group = compare_listings(match sending {
    :once => [installs]
    :twice => [installs, installs]
    :newest_first => [installs.reversed()]
    :one_by_one => installs.map(install => [install])
  })

  expect group.updated.size == if shape is :retries_old | :all_differ { 0 } else { 1 }
  expect group.rolled_back() == if shape is :alternates | :goes_back_last { 1 } else { 0 }
}

test "a history that keeps going on to a later release and back doesn't hold up the run" {
  (last, rolled_back) = each(("next", 0), ("old", 1))
  versions: List<Text> = ["next", "old", "new"]
  installs = many_installs(i => if i == many - 1 { copy last } else { versions[i % 3] })
  group = compare_listings([each(installs, installs.reversed())], ["next"])
  expect group.rolled_back() == rolled_back and group.moved_on == 0
  expect group.updated.count(device => device.state == :silent) == 1 - rolled_back
}
