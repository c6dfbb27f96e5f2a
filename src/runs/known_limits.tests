// Whole runs whose answers follow the rules, and could still mislead. README.md warns of each under
// "Before you trust the answer", so if one of these changes, so does its warning.
import server/scenarios { Peers }
import ../fakes { FakeServices }
import ../main { check }
import ../thermostats { days_ago, old_home, on_day, pilot, with_baseline }

with scenarios
with Peers = FakeServices {}

test "an outage before a wave's update can leave its group short of pasts, and so unadjusted" {
  was_heard = each(true, false)
  Peers.add(2000, old_home.always_loses(1))
  Peers.add(1, pilot.always_loses(4))
  Peers.add(500, old_home.gets("2.0", on_day(4)).always_loses(4))

  no_past = old_home.restarted_before("----------")
  Peers.add(600, no_past.loses(if was_heard { "11-----" } else { "-------" }))
  run = check(with_baseline)
  if was_heard {
    expect run.exit_code == 4 and run.lines.has("T1 / gas stop 501 0 0 0 3100")
    expect run.lines.has("Baseline: 2000 of the 2080 other devices needed.")
  } else {
    expect run.exit_code == 0 and run.lines.has("T1 / gas pass 501 0 0 0 2500")
    expect run.lines.has("T1 / gas passes only with the baseline.")
  }
}

test "a second try at an update on the next day looks like silence, if that's the last judged day" {
  (again_at, exit_code, row) = each(
    (on_day(7), 4, "T1 / gas stop 501 20 0 0 2020"),
    (on_day(6) + 1h, 0, "T1 / gas pass 521 0 0 0 2020"),
  )
  Peers.add(2000, old_home)
  Peers.add(501, pilot)
  Peers.add(20, old_home.gets("2.0", on_day(6)).gets("2.0", again_at))
  run = check()
  expect run.exit_code == exit_code and run.lines.has(row)
  expect run.lines.has("silent devices 0.0 38.4 20 1 far over") == (exit_code == 4)
}

test "devices that are stuck reinstalling look healthy" {
  var stuck = pilot.restarts("0111111", times: 50)
  for day in 2..=7 { stuck = stuck.gets("2.0", on_day(day)) }
  Peers.add(2000, old_home)
  Peers.add(501, stuck)
  run = check()
  expect run.exit_code == 0 and run.lines.has("T1 / gas pass 501 0 0 0 2000")
}

test "a group that isn't required can show any number of restarts if it has no old devices" {
  (on_old, exit_code, word) = each((0, 0, "not required"), (1, 3, "wait"), (50, 4, "stop"))
  Peers.add(2000, old_home)
  Peers.add(501, pilot)
  Peers.add(on_old, old_home.heated_by("oil"))
  Peers.add(500, pilot.heated_by("oil").restarts("1111111", times: 100))
  run = check("--require T1 gas")
  expect run.exit_code == exit_code and run.lines.has("T1 / oil {word} 500 0 0 0 {on_old}")
  expect run.lines.has("restarts 0.0 100000.0 350000 7 far over") == (on_old > 0)
}

test "going back by way of a later release is no rollback, unless --later leaves that release out" {
  Peers.add(2000, old_home)
  Peers.add(501, pilot.gets("2.1", on_day(3)).gets("1.9", on_day(3) + 1h))
  run = check("--later 2.1")
  expect run.exit_code == 0 and run.lines.has("T1 / gas pass 501 0 0 0 0 2000")

  plain = check()
  expect plain.exit_code == 4 and plain.lines.has("T1 / gas stop 0 0 501 0 2000")
}

test "a gap in the baseline excuses dead devices" {
  patchy = pilot.restarted_before("--------00")
  Peers.add(2000, old_home)
  Peers.add(401, patchy)
  Peers.add(100, patchy.restarts("-------"))
  run = check(with_baseline)
  expect run.exit_code == 0 and run.lines.has("T1 / gas pass 401 100 0 0 2000")
  expect run.lines.has("T1 / gas passes only with the baseline.")

  plain = check()
  expect plain.exit_code == 4 and plain.lines.has("silent devices 0.0 199.6 100 0 far over")
}

test "recent devices add to the recent rollbacks that are allowed, even if they may be dead" {
  unheard = each(500, 499)
  recent = old_home.gets("2.0", on_day(7))
  Peers.add(2000, old_home)
  Peers.add(501, pilot)
  Peers.add(unheard, recent.restarts("000000-"))
  Peers.add(1, recent.gets("1.9", days_ago(1)))
  run = check()
  if unheard == 500 {
    expect run.exit_code == 0 and run.lines.has("T1 / gas pass 501 0 1 500 2501")
  } else {
    expect run.exit_code == 3 and run.lines.has("recent rollbacks 0.0 2.0 1 0 over")
  }
}
