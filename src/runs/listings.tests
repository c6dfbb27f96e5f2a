// Whole runs in which the installation service's list is odd, incomplete or can't be trusted.
import server/scenarios { Behavior, CommandResult, Peers, set_peer_behavior }
import ../fakes { FakeServices }
import ../main { check, run_small, with_services }
import ../thermostats { Thermostat, old_home, on_day, pilot, run_begins, with_baseline }

with scenarios
with Peers = FakeServices {}

test "versions, models, heating types and ids are compared just as they're spelled" {
  updated = old_home.gets("2.0", on_day(2)).always_loses(1)
  Peers.add(1, Thermostat { ..updated, id: "a" })
  Peers.add(1, Thermostat { ..updated, id: "A", heating: "Gas" })
  Peers.add(1, Thermostat { ..updated, id: "a ", model: "t1" })
  Peers.add(1, old_home.only_had("2.0.0").always_loses(1))
  expect check().lines.filter(line => line.contains(" wait "))
    == ["T1 / Gas wait 1 0 0 0 0", "T1 / gas wait 1 0 0 0 1", "t1 / gas wait 1 0 0 0 0"]
}

test "a device that's listed in two groups gives no recommendation" {
  listing = `{"id":"a","model":"T1","heating":"gas","installs":[]}`
  body = "\{\"items\":[{listing},{listing.replace("gas", "oil")}],\"next\":null\}"
  with_services(() => {
    set_peer_behavior("installs", Behavior { body })
    expect run_small() == CommandResult {
      exit_code: 1,
      stderr: "rollout-health: can't read the installation histories: device a is listed with two models or heating types\n",
    }
  })
}

test "a device with no history is counted once, whichever days it reported for" {
  stranger = Thermostat { ..old_home, is_listed: false }
  Peers.add(1, stranger)
  Peers.add(1, stranger.restarts("-------"))
  Peers.add(1, stranger.restarted_before("----------"))
  expect check(with_baseline).lines.has("Left out: the reports of 3 devices with no history.")
}

// ## Installations that are dated in the future

test "an installation that's dated more than a day ahead fails the run" {
  Peers.add(2000, old_home)
  Peers.add(1000, pilot)
  Peers.add(1, Thermostat { ..old_home.gets("2.0", run_begins + 25h), id: "th-9" })
  run = check()
  expect run.exit_code == 1 and run.stdout == "" and run.stderr.contains("th-9")
}

test "an update that's dated less than a day ahead is just recent" {
  Peers.add(2000, old_home)
  Peers.add(1000, pilot)
  Peers.add(1, old_home.gets("2.0", run_begins + 23h))
  run = check()
  expect run.exit_code == 0 and run.lines.has("T1 / gas pass 1000 0 0 1 2001")
}

test "no version may be dated over a day after the run began, however long the services take" {
  ahead = old_home.gets(each("1.9", "2.0", "3.0"), run_begins + 24h + 10s)
  Peers.add(1, Thermostat { ..ahead, id: "th-9" })
  with_services(() => {
    set_peer_behavior("installs", Behavior { delay: 20s })
    expect run_small() == CommandResult {
      exit_code: 1,
      stderr: "rollout-health: can't trust the installation histories: device th-9 has an installation dated 2027-03-02T09:00:10.000Z, which is more than 24 hours ahead\n",
    }
  })
}
