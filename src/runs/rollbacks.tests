// Whole runs with rollbacks in the latest wave, whose devices are too recent to be judged.
import server/scenarios { Peers }
import ../fakes { FakeServices }
import ../main { check }
import ../thermostats { Thermostat, days_ago, old_home, pilot }

with scenarios
with Peers = FakeServices {}

const recent = old_home.gets("2.0", days_ago(1))

// It got the firmware that it began with again yesterday, an hour after the latest wave.
fn undone(device: Thermostat) -> Thermostat { device.gets(device.installs[0].0, days_ago(1) + 1h) }

fn add_a_good_group() {
  Peers.add(2000, old_home)
  Peers.add(1000, pilot)
}

test "it stops when the whole of the latest wave was rolled back" {
  add_a_good_group()
  Peers.add(500, undone(recent))
  run = check()
  expect run.exit_code == 4 and run.lines[0] == "Recommendation: stop"
  expect run.lines.has("T1 / gas stop 1000 0 500 0 2500")
  expect run.lines.has("recent rollbacks 0.0 1000.0 500 0 far over")
  expect run.lines.has("rollbacks 0.0 0.0 0 2")
}

test "it stops for rollbacks on a rollout's first days" {
  Peers.add(2000, old_home)
  Peers.add(60, recent)
  Peers.add(40, undone(recent))
  run = check()
  expect run.exit_code == 4 and run.lines[0] == "Recommendation: stop"
  expect run.lines.has("T1 / gas stop 0 0 40 60 2100")
  expect run.lines.has("recent rollbacks 0.0 400.0 40 0 far over")
}

test "recent rollbacks may reach their limit" {
  add_a_good_group()
  Peers.add(9981, recent)
  Peers.add(19, undone(recent))
  run = check()
  expect run.exit_code == 0 and run.lines[0] == "Recommendation: continue"
  expect run.lines.has("T1 / gas pass 1000 0 19 9981 12000")
}

test "one recent rollback over the limit means wait" {
  add_a_good_group()
  Peers.add(9980, recent)
  Peers.add(20, undone(recent))
  run = check()
  expect run.exit_code == 3 and run.lines[0] == "Recommendation: wait"
  expect run.lines.has("T1 / gas wait 1000 0 20 9980 12000")
  expect run.lines.has("recent rollbacks 0.0 2.0 20 19 over")
}

test "a large recent wave doesn't excuse the rollbacks of an earlier one" {
  Peers.add(2000, old_home)
  Peers.add(997, pilot)
  Peers.add(3, undone(pilot))
  Peers.add(10_000, recent)
  run = check()
  expect run.exit_code == 3 and run.lines[0] == "Recommendation: wait"
  expect run.lines.has("T1 / gas wait 997 0 3 10000 12000")
  expect run.lines.has("rollbacks 0.0 3.0 3 1 over")
  expect not run.lines.any(line => line.starts_with("recent rollbacks"))
}

// ## In a group that isn't required

test "it stops for recent rollbacks in a group that isn't required" {
  add_a_good_group()
  Peers.add(2000, old_home.heated_by("oil"))
  Peers.add(60, recent.heated_by("oil"))
  Peers.add(40, undone(recent.heated_by("oil")))
  run = check("--require T1 gas")
  expect run.exit_code == 4 and run.lines[0] == "Recommendation: stop"
  expect run.lines.has("T1 / oil") and not run.lines.has("T1 / gas")
  expect run.lines.has("T1 / oil stop 0 0 40 60 2100")
}

// With `--old 1.9`, a group of these has no old devices.
const recent_from_1_8 = old_home.heated_by("oil").only_had("1.8").gets("2.0", days_ago(1))

test "it waits for recent rollbacks in a group that isn't required and has no old devices" {
  add_a_good_group()
  Peers.add(500, undone(recent_from_1_8))
  run = check("--require T1 gas --old 1.9")
  expect run.exit_code == 3 and run.lines[2] == "1 group hasn't been shown to be safe."
  expect run.lines.has("T1 / oil") and not run.lines.has("T1 / gas")
  expect run.lines.has("T1 / oil wait 0 0 500 0 0")
}

test "an alarm takes five recent rollbacks, and under 80% of recent devices keeping the firmware" {
  (rolled_back, kept, exit_code) = each((5, 19, 3), (5, 20, 0), (4, 0, 0))
  add_a_good_group()
  Peers.add(kept, recent_from_1_8)
  Peers.add(rolled_back, undone(recent_from_1_8))
  expect check("--require T1 gas --old 1.9").exit_code == exit_code
}
