// Whole runs in which some days have no reports at all.
import server/scenarios { Peers }
import ../fakes { FakeServices }
import ../main { check }
import ../thermostats { Thermostat, old_home, on_day, pilot, with_baseline }

with scenarios
with Peers = FakeServices {}

test "it waits when there are no reports at all, or no devices" {
  Peers.add(each(0, 20), old_home.gets("2.0", on_day(2)).restarts("-------"))
  run = check("--min-devices 10 --min-days 40")
  expect run.exit_code == 3 and run.lines[0] == "Recommendation: wait"
  expect run.stdout.contains("lists no devices") == Peers.thermostats.is_empty()
}

const five_days_lost = "No reports for 2027-02-21, 2027-02-22, 2027-02-23, 2027-02-24, 2027-02-25."

test "it waits when the health service has lost five of the seven days" {
  Peers.add(2000, old_home.restarts("0-----0"))
  Peers.add(1000, pilot.restarts("0-----0"))
  run = check()
  expect run.exit_code == 3
  expect run.lines == [
    "Recommendation: wait",
    "Firmware 2.0, judged on 2027-02-20 to 2027-02-26 (UTC).",
    five_days_lost,
    "",
    "group result reporting silent rolled back too recent on old",
    "T1 / gas pass 1000 0 0 0 2000",
  ]
}

test "a stop stands, however many days were lost" {
  Peers.add(2000, old_home.restarts("0-----0"))
  Peers.add(1000, pilot.restarts("1-----1"))
  run = check()
  expect run.exit_code == 4
  expect run.lines[2..4] == [five_days_lost, "1 group is doing clearly worse on it."]
}

test "a day is empty unless a listed device has a report for it, whatever its group or history" {
  is_listed = each(true, false)
  only_one = old_home.heated_by("oil").restarts("---0---").always_loses(1)
  Peers.add(100, old_home.restarts("000-000"))
  Peers.add(100, pilot.restarts("000-000"))
  Peers.add(1, Thermostat { ..only_one, is_listed, installs: [] })
  run = check("--require T1 gas")
  expect run.exit_code == if is_listed { 0 } else { 3 }
  expect (run.lines[2] == "No reports for 2027-02-23.") == not is_listed
}

test "an empty fleet isn't said to have lost any days" {
  (options, reason) = each(
    ("", "The installation service lists no devices."),
    ("--require T1 gas", "1 group hasn't been shown to be safe."),
  )
  run = check(options)
  expect run.exit_code == 3 and run.lines[2] == reason
}

test "a baseline day with no reports is named, and holds the rollout up" {
  Peers.add(2000, old_home.restarted_before("00-0000000"))
  Peers.add(501, pilot.restarted_before("00-0000000"))
  run = check(with_baseline)
  expect run.exit_code == 3
  expect run.lines == [
    "Recommendation: wait",
    "Firmware 2.0, judged on 2027-02-20 to 2027-02-26 (UTC), with a baseline of 2027-01-21 to 2027-01-30.",
    "No reports for 2027-01-23.",
    "",
    "group result reporting silent rolled back too recent on old",
    "T1 / gas pass 501 0 0 0 2000",
  ]
}

test "empty baseline days are named before empty judged days" {
  Peers.add(1, old_home.restarted_before("-00000000-").restarts("-000000"))
  expect check(with_baseline).lines[2] == "No reports for 2027-01-21, 2027-01-30, 2027-02-20."
}
