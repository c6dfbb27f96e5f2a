// Whole runs with a baseline: which devices have a past, and whether a group has enough of them.
import server/scenarios { Peers }
import ../fakes { FakeServices }
import ../main { check }
import ../thermostats { Thermostat, days_ago, old_home, on_day, pilot, with_baseline }

with scenarios
with Peers = FakeServices {}

// Only `heard` of them send anything in the baseline.
fn add_partly_heard(count: Int, heard: Int, device: Thermostat) {
  Peers.add(heard, device)
  Peers.add(count - heard, device.restarted_before("----------"))
}

test "a group passes only if 80% of each kind of device have a past" {
  (old_heard, pilots_heard, shortfall) = each(
    (2000, 400, "Baseline: 400 of the 401 updated devices needed."),
    (2000, 401, ""),
    (1599, 501, "Baseline: 1599 of the 1600 other devices needed."),
    (1600, 501, ""),
  )
  add_partly_heard(2000, old_heard, old_home)
  add_partly_heard(501, pilots_heard, pilot)
  run = check(with_baseline)
  expect run.exit_code == if shortfall == "" { 0 } else { 3 }
  expect run.lines_that_begin("Baseline: ").join("") == shortfall
  expect not run.stdout.contains("passes only")
}

test "each kind of device needs --min-devices pasts, and that's said after the other shortfalls" {
  add_partly_heard(50, 49, old_home)
  add_partly_heard(49, 48, pilot)
  run = check(with_baseline)
  expect run.exit_code == 3
  expect run.lines[4..8] == [
    "T1 / gas",
    "New firmware: 49 of the 50 reporting devices needed.",
    "Baseline: 48 of the 50 updated devices needed.",
    "Baseline: 49 of the 50 other devices needed.",
  ]
}

test "a recent device's past is one of the others, and a silent or rolled-back one's is of no kind" {
  Peers.add(1, old_home)
  Peers.add(2, old_home.gets("2.0", days_ago(1)))
  Peers.add(4, old_home.gets("2.0", on_day(4)))
  Peers.add(8, pilot.restarts("000000-"))
  Peers.add(16, old_home.gets("2.0", on_day(4)).gets("1.9", on_day(5)))

  // These aren't on the old side, since they sent nothing for the judged days or aren't on 1.9.
  Peers.add(32, old_home.restarts("-------"))
  Peers.add(64, old_home.only_had("1.8"))
  expect check("{with_baseline} --old 1.9").lines_that_begin("Baseline: ") == [
    "Baseline: 4 of the 50 updated devices needed.",
    "Baseline: 3 of the 50 other devices needed.",
  ]
}

test "a group that isn't required needs no pasts" {
  for device in [old_home, pilot] {
    Peers.add(50, device)
    add_partly_heard(50, 0, device.heated_by("oil"))
  }

  run = check("{with_baseline} --require T1 gas")
  expect run.exit_code == 0 and run.lines.has("T1 / oil not required 50 0 0 0 50")
}

test "a group that's short of pasts isn't adjusted, and can still stop" {
  Peers.add(2000, old_home)
  add_partly_heard(501, 400, pilot.restarted_before("1111111111").restarts("1111111"))
  run = check(with_baseline)
  expect run.exit_code == 4 and run.lines.has("restarts 0.0 - 1000.0 3507 7 far over")
}

test "for silent devices, the size of the pasts is in days" {
  // Counted as 50 devices, the other pasts could have missed this by chance.
  add_partly_heard(2000, 50, old_home)
  Peers.add(980, pilot)
  Peers.add(30, pilot.restarts("000000-"))
  run = check("{with_baseline} --min-reporting 0")
  expect run.exit_code == 4 and run.lines.has("silent devices 0.0 0.0 29.7 30 1 far over")
}
