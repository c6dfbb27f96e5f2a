// Whole runs in which old thermostats are silent too.
import server/scenarios { Peers }
import ../fakes { FakeServices }
import ../main { check }
import ../thermostats { old_home, on_day }

with scenarios
with Peers = FakeServices {}

test "thermostats that were unplugged long ago don't excuse those that the update silenced" {
  updated = old_home.gets("2.0", on_day(2))
  Peers.add(20, old_home.always_loses(1))
  Peers.add(20, old_home.restarts("-------"))
  Peers.add(10, updated.always_loses(1))
  Peers.add(10, updated.restarts("00-----").always_loses(1))
  run = check("--min-devices 10 --min-days 40")
  expect run.exit_code == 4 and run.lines[0] == "Recommendation: stop"
}

test "thermostats that only reported once their update had begun excuse no silence" {
  (day, marks) = each((7, "------0"), (5, "-----00"))
  updated = old_home.gets("2.0", on_day(2))
  Peers.add(200, old_home.always_loses(1))
  Peers.add(40, old_home.gets("2.0", on_day(day)).restarts(marks).always_loses(1))
  Peers.add(100, updated.always_loses(1))
  Peers.add(15, updated.restarts("000000-").always_loses(1))
  run = check()
  expect run.exit_code == 4 and run.lines[0] == "Recommendation: stop"
}

test "thermostats lost before the rollout began excuse no silence, however many days are judged" {
  updated = old_home.gets("2.0", on_day(4))
  Peers.add(200, old_home.always_loses(1))
  Peers.add(40, old_home.restarts("0------").always_loses(1))
  Peers.add(100, updated.always_loses(1))
  Peers.add(15, updated.restarts("0000---").always_loses(1))
  run = check("--days {each(5, 7)}")
  expect run.exit_code == 4 and run.lines.has("T1 / gas stop 100 15 0 0 200")
}
