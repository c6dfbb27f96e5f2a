const rollout = Rollout { new_version: "new" }
const week = Window { start: Moment.epoch(), day_count: 7 }

// Each installation is at noon on the given day of the week.
fn installed(entries: [(Str, Int)]) -> List<Install> {
  entries.map(((version, day)) => Install { version, at: week.midnight(day) + 12h })
}

// A digit is a report with that many restarts and twice as many lost connections, and a dash is
// none.
fn reports(days: Str) -> List<Health?> {
  days.bytes.map(mark => {
    count = u32(try mark.to_digit(10))
    Health { restarts: count, lost_connections: 2 * count }
  })
}

fn state_on_new(entries: [(Str, Int)], days: Str) -> State? {
  rollout.on_new(week, installed(entries), reports(days))?.state
}

test "days before an update are old, days after it are new, and its own day is set aside" {
  installs = installed([("old", -9), ("new", 2)])
  days = reports("1093-20")
  expect rollout.on_old(week, installs, days)[0] == Outcome {
    state: :reporting,
    reported_days: 2,
    restarts: 1,
    restart_days: 1,
    lost_connections: 2,
    lost_connection_days: 1,
  }

  expect rollout.on_new(week, installs, days) == Outcome {
    state: :reporting,
    reported_days: 3,
    missed_days: 1,
    restarts: 5,
    restart_days: 2,
    lost_connections: 10,
    lost_connection_days: 2,
  }
}

test "an updated device is silent unless it reported on the last day" {
  expect state_on_new([("new", 2)], each("000000-", "000----", "-------")) == :silent
  expect state_on_new([("new", -400)], "-------") == :silent
  expect state_on_new([("new", 2), ("new", 6)], "000000-") == :silent
  expect state_on_new([("new", 2)], "------0") == :reporting
}

test "a device that only reports while it's being installed is silent" {
  expect state_on_new([("new", 5), ("new", 6)], "0000000") == :silent
}

test "a device that was updated on the last day or later isn't judged yet" {
  expect state_on_new([("old", -9), ("new", each(6, 7, 100_000))], "0000000") is none
  expect state_on_new([("old", -9), ("new", 5)], "0000000") == :reporting
}

test "a rollback counts whenever it came, and the days after it count for neither side" {
  expect state_on_new([("new", 2), ("old", each(2, 4, 8))], "0000000") == :rolled_back

  installs = installed([("old", -9), ("new", 1), ("old", 3)])
  expect rollout.days_on(:old, week, installs) == [0]
  expect rollout.days_on(:new, week, installs) == [2]
}

test "only the listed versions are old, if any are listed" {
  installs = installed([("ancient", -9), ("old", 3)])
  expect rollout.days_on(:old, week, installs) == [0, 1, 2, 4, 5, 6]
  expect Rollout { ..rollout, old_versions: ["old"] }.days_on(:old, week, installs) == [4, 5, 6]
}

test "a later release's days are never old, even before the update or without one" {
  ahead = Rollout { ..rollout, later_versions: ["next"] }
  expect ahead.days_on(:old, week, installed([("old", -9), ("next", 2), ("old", 4)]))
    == [0, 1, 5, 6]
  expect ahead.days_on(:old, week, installed([("old", -9), ("next", 2), ("new", 5)])) == [0, 1]
  expect ahead.past(week, installed([("next", -9)]), reports("0000000")) is none
}

test "an old device can be silent too, but one that was gone before the rollout is left out" {
  installs = installed([("old", -9)])
  expect rollout.on_old(week, installs, reports("9999---"))[4]
    == Outcome { state: :silent, missed_days: 3 }
  expect rollout.on_old(week, installs, reports(each("999----", "9------")))[4] is none
  expect rollout.on_old(week, installs, reports("-------"))[0] is none
}

test "the old firmware can be measured from any day" {
  installs = installed([("older", -9), ("old", 2), ("new", 5)])
  outcomes = rollout.on_old(week, installs, reports("12944-9"))
  expect outcomes.map(outcome => outcome?.restarts) == [11, 10, 8, 8, 4, none, none]
}
