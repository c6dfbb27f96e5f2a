// Whole runs in which some devices go on to a later release.
import server/scenarios { Peers }
import ../fakes { FakeServices }
import ../main { check }
import ../thermostats { Thermostat, days_ago, old_home, on_day, pilot, with_baseline }

with scenarios
with Peers = FakeServices {}

fn add_a_good_group() {
  Peers.add(2000, old_home)
  Peers.add(501, pilot)
}

// These pilots went on to 2.1 before the judged days, and during them.
const left_before = pilot.gets("2.1", days_ago(12))
const left_on_day_4 = pilot.gets("2.1", on_day(4))

test "devices that went straight to a later release excuse nothing" {
  Peers.add(2000, old_home)
  Peers.add(501, pilot.restarts("1110000"))
  Peers.add(2000, old_home.gets("2.1", days_ago(20)).restarts("1111111"))
  plain = check()
  expect plain.exit_code == 0 and plain.lines.has("T1 / gas pass 501 0 0 0 4000")

  run = check("--later 2.1")
  expect run.exit_code == 4 and run.lines.has("T1 / gas stop 501 0 0 0 0 2000")
  expect run.lines.has("restarts 0.0 428.6 1503 7 far over")
}

test "devices that went on to a later release before the judged days have moved on" {
  add_a_good_group()
  Peers.add(100, left_before.restarts("1111111"))
  run = check("--later 2.1")
  expect run.exit_code == 0 and run.stdout == """
    Recommendation: continue
    Firmware 2.0, judged on 2027-02-20 to 2027-02-26 (UTC).
    Every required group has enough evidence and is within its limits.

    group     result  reporting  silent  rolled back  moved on  too recent  on old
    T1 / gas  pass          501       0            0       100           0    2000

    """
  expect check("--later 2.1 --old 1.9") == run

  plain = check()
  expect plain.exit_code == 4
  expect plain.lines.last_items(2) == [
    "group result reporting silent rolled back too recent on old",
    "T1 / gas stop 501 0 100 0 2000",
  ]
}

test "trouble on a later release isn't blamed on the new firmware" {
  add_a_good_group()
  Peers.add(100, left_on_day_4.restarts("0001111"))
  run = check("--later 2.1")
  expect run.exit_code == 0 and run.lines.has("T1 / gas pass 601 0 0 0 0 2000")
}

test "trouble from before a device got a later release is blamed on the new firmware" {
  add_a_good_group()
  Peers.add(100, left_on_day_4.restarts("1110000"))
  run = check("--later 2.1")
  expect run.exit_code == 4 and run.lines.has("restarts 0.0 78.8 300 7 far over")
}

test "a device is judged if it went on after the judged days, or came back before them" {
  came_back = pilot.gets("2.1", days_ago(15)).gets("2.0", days_ago(12))
  add_a_good_group()
  Peers.add(100, each(pilot.gets("2.1", days_ago(1)), came_back))
  run = check("--later 2.1")
  expect run.exit_code == 0 and run.lines.has("T1 / gas pass 601 0 0 0 0 2000")
}

test "a device that went on is silent if it missed the last judged day, or all its days on the new" {
  add_a_good_group()
  Peers.add(100, left_on_day_4.restarts(each("000000-", "---0000")))
  run = check("--later 2.1")
  expect run.exit_code == 4 and run.lines.has("T1 / gas stop 501 100 0 0 0 2000")
}

test "a device that has moved on isn't recent, and keeps its days on the old firmware" {
  add_a_good_group()
  Peers.add(100, old_home.gets("2.0", on_day(7)).gets("2.1", days_ago(1)))
  plain = check()
  expect plain.exit_code == 4 and plain.lines.has("recent rollbacks 0.0 1000.0 100 0 far over")

  run = check("--later 2.1")
  expect run.exit_code == 0 and run.lines.has("T1 / gas pass 501 0 0 100 0 2100")
}

test "only the releases that --later names are later ones" {
  (options, exit_code, row) = each(
    ("--later 2.1", 4, "T1 / gas stop 501 0 40 60 0 2000"),
    ("--later 2.1 --later 2.2", 0, "T1 / gas pass 501 0 0 100 0 2000"),
    ("--later 3.0", 4, "T1 / gas stop 501 0 100 0 0 2000"),
  )
  add_a_good_group()
  Peers.add(60, left_before)
  Peers.add(40, pilot.gets("2.2", days_ago(12)))
  run = check(options)
  expect run.exit_code == exit_code and run.lines.has(row)
}

test "sending a later release to the homes that were rolled back hides nothing" {
  yesterday = days_ago(1)
  (device, on_old): (Thermostat, Int) = each(
    (pilot.gets("1.9", days_ago(15)).gets("2.1", days_ago(12)), 2000),
    (pilot.gets("1.9", on_day(4)).gets("2.1", yesterday), 2000),
    (pilot.gets("2.1", days_ago(15)).gets("2.0", days_ago(12)).gets("1.9", on_day(4)), 2000),
    (old_home.gets("2.0", yesterday).gets("1.9", yesterday + 1h).gets("2.1", yesterday + 2h), 2100),
  )
  add_a_good_group()
  Peers.add(100, device)
  run = check("--later 2.1")
  expect run.exit_code == 4 and run.lines.has("T1 / gas stop 501 0 100 0 0 {on_old}")
}

// ## With a baseline

test "the pasts of devices that have moved on don't spare the firmware a stop" {
  Peers.add(2000, old_home)
  Peers.add(501, pilot.restarts("1111111"))
  Peers.add(100, left_before.restarted_before("1111111111", times: 10))
  run = check("--later 2.1 {with_baseline}")
  expect run.exit_code == 4 and run.lines.has("T1 / gas stop 501 0 0 100 0 2000")
  expect run.lines.has("restarts 0.0 0.0 1000.0 3507 7 far over")
}

test "a moved-on device's past is one of the others just if it's on the old side" {
  Peers.add(1, old_home.gets("2.0", on_day(4)).gets("2.1", on_day(5)))
  Peers.add(2, left_before)
  Peers.add(4, left_on_day_4)
  expect check("--later 2.1 {with_baseline}").lines_that_begin("Baseline: ") == [
    "Baseline: 4 of the 50 updated devices needed.",
    "Baseline: 1 of the 50 other devices needed.",
  ]
}

// ## Moving on takes a sign of life

test "a later release doesn't hide devices that were never heard from after the new firmware" {
  add_a_good_group()
  Peers.add(100, left_before.restarts("-------"))
  run = check("--later 2.1")
  expect run.exit_code == 4 and run.lines.has("T1 / gas stop 501 100 0 0 0 2000")
  expect run.lines.has("silent devices 0.0 166.4 100 1 far over")
}

test "one report is enough to have moved on" {
  add_a_good_group()
  Peers.add(100, left_before.restarts("0------"))
  run = check("--later 2.1")
  expect run.exit_code == 0 and run.lines.has("T1 / gas pass 501 0 0 100 0 2000")
}

test "moving on takes a report for a day after that of the update, if one has been judged" {
  (updated_at, went_on_at, marks, exit_code, row) = each(
    (on_day(3), on_day(4), "000----", 4, "T1 / gas stop 501 100 0 0 0 2100"),
    (on_day(3), on_day(4), "0000---", 0, "T1 / gas pass 501 0 0 100 0 2100"),
    (on_day(7), days_ago(1), "000000-", 0, "T1 / gas pass 501 0 0 100 0 2100"),
  )
  add_a_good_group()
  Peers.add(100, old_home.gets("2.0", updated_at).gets("2.1", went_on_at).restarts(marks))
  run = check("--later 2.1")
  expect run.exit_code == exit_code and run.lines.has(row)
}
