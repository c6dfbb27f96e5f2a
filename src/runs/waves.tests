// Whole runs in which the updated devices have to be compared with the right days.
import server/scenarios { Peers }
import ../fakes { FakeServices }
import ../main { check }
import ../thermostats { days_ago, old_home, on_day, pilot }

with scenarios
with Peers = FakeServices {}

const main_wave = old_home.gets("2.0", on_day(4))

test "a storm before the main wave excuses nothing, even if there was a pilot" {
  Peers.add(2000, old_home.restarts("1110000"))
  Peers.add(1, pilot)
  Peers.add(400, main_wave.restarts("1110000"))
  Peers.add(100, main_wave.restarts("1110111"))
  run = check()
  expect run.exit_code == 4 and run.lines.has("T1 / gas stop 501 0 0 0 2500")
  expect run.lines.has("restarts 2.0 199.1 300 6 far over")
}

test "a storm after the main wave isn't blamed on it" {
  Peers.add(2000, old_home.restarts("0000111"))
  Peers.add(1, pilot.restarts("0000111"))
  Peers.add(500, main_wave.restarts("0000111"))
  run = check()
  expect run.exit_code == 0 and run.lines.has("T1 / gas pass 501 0 0 0 2500")
}

test "old devices that were gone before the main wave excuse none of its silence" {
  Peers.add(1800, old_home)
  Peers.add(200, old_home.restarts("00-----"))
  Peers.add(1, pilot)
  Peers.add(470, main_wave)
  Peers.add(30, main_wave.restarts("0000---"))
  run = check()
  expect run.exit_code == 4 and run.lines.has("T1 / gas stop 471 30 0 0 2500")
  expect run.lines.has("silent devices 0.2 59.9 30 1 far over")
  expect run.lines.has("days with no report 0.3 59.7 90 3 far over")
}

test "each wave's old rate is weighted by what its own devices give the sign" {
  Peers.add(1500, old_home)
  Peers.add(400, old_home.restarts("1111000"))
  Peers.add(100, old_home.restarts("0000111"))
  Peers.add(270, pilot)
  Peers.add(30, pilot.restarts("1111111"))
  Peers.add(430, main_wave)
  Peers.add(70, main_wave.restarts("0000111"))
  run = check()
  expect run.exit_code == 3 and run.lines.has("T1 / gas wait 800 0 0 0 2500")
  expect run.lines.has("restarts 90.0 116.7 420 396 over")
}

test "silent, rolled-back and recent devices have no weight in the average of the waves" {
  undone_at = days_ago(1) + 1h
  Peers.add(2000, old_home.restarts("1110000"))
  Peers.add(500, main_wave.restarts("1110000"))
  match each(0..3) {
    0 => Peers.add(500, pilot.restarts("000000-"))
    1 => Peers.add(500, pilot.gets("1.9", undone_at))
    else => {
      Peers.add(1, pilot.gets("1.9", undone_at))
      Peers.add(500, old_home.gets("2.0", days_ago(1)).gets("1.9", undone_at))
    }
  }

  expect check().lines.has("restarts 0.0 0.0 0 3")
}

test "a wave with too few old devices of its own is compared with the group's" {
  (options, exit_code) = each(("", 3), ("--min-devices 31", 3), ("--min-devices 30", 0))
  Peers.add(30, old_home.restarts("0000111"))
  Peers.add(1, pilot)
  Peers.add(460, main_wave)
  Peers.add(40, main_wave.restarts("0000111"))
  run = check(options)
  expect run.exit_code == exit_code
  if exit_code == 3 {
    expect run.lines.has("T1 / gas wait 501 0 0 0 530")
    expect run.lines.has("restarts 52.6 79.6 120 98 over")
  }
}

// ## The size of the old side
// In these, only 60 devices are left on the old firmware after the late wave.

const late_wave = old_home.gets("2.0", on_day(5))

test "an excess isn't far over if a late wave's small old side could have missed it by chance" {
  Peers.add(60, old_home)
  Peers.add(50, pilot)
  Peers.add(2970, late_wave)
  Peers.add(30, late_wave.restarts("000000-"))
  run = check()
  expect run.exit_code == 3 and run.lines.has("T1 / gas wait 3020 30 0 0 3060")
  expect run.lines.has("silent devices 0.0 9.8 30 6 over")
}

test "both kinds of rollback go by the size of the group's old side, and not a late wave's" {
  recent = old_home.gets("1.8", days_ago(50)).gets("2.0", days_ago(1))
  Peers.add(60, old_home)
  Peers.add(50, pilot)
  Peers.add(2970, late_wave)
  Peers.add(30, late_wave.gets("1.9", days_ago(1) + 1h))
  Peers.add(2970, recent)
  Peers.add(30, recent.gets("1.8", days_ago(1) + 1h))
  run = check("--old 1.9")
  expect run.exit_code == 4 and run.lines.has("rollbacks 0.0 9.8 30 6 far over")
  expect run.lines.has("recent rollbacks 0.0 10.0 30 5 far over")
}

// ## Day by day

test "a storm after the pilots went on to a later release excuses nothing" {
  Peers.add(2000, old_home.loses("0000111"))
  Peers.add(501, pilot.gets("2.1", on_day(4)).loses("1000111"))
  run = check("--later 2.1")
  expect run.exit_code == 4 and run.lines.has("T1 / gas stop 501 0 0 0 0 2000")
  expect run.lines.has("lost connections 0.0 333.3 501 3 far over")
}

test "calm after the pilots went on to a later release isn't held against them" {
  Peers.add(2000, old_home.loses("1000000"))
  Peers.add(501, pilot.gets("2.1", on_day(4)).loses("1000000"))
  expect check("--later 2.1").exit_code == 0
}

test "a day's own old rate takes --min-devices old reports" {
  heard = each(50, 49)
  Peers.add(heard, old_home.loses("1000000"))
  Peers.add(2000 - heard, old_home.loses("-000000"))
  Peers.add(501, pilot.loses("1000000"))
  run = check()
  expect run.exit_code == if heard == 50 { 0 } else { 4 }
  expect run.lines.has("lost connections 4.1 142.9 501 24 far over") == (heard == 49)
}
