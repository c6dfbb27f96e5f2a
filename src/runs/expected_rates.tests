// Whole runs in which a baseline says what to expect of the updated devices.
import server/scenarios { Peers }
import ../fakes { FakeServices }
import ../main { check }
import ../thermostats { Thermostat, days_ago, old_home, on_day, pilot, with_baseline }

with scenarios
with Peers = FakeServices {}

test "it stops for harm to the best-connected homes, though they still do better than the rest" {
  Peers.add(2000, old_home.always_loses(2))
  Peers.add(501, pilot.loses("1111111"))
  expect check().exit_code == 0

  run = check(with_baseline)
  expect run.exit_code == 4
  expect run.lines.has("warning sign old/1000 expected/1000 new/1000 seen allowed")
  expect run.lines.has("lost connections 2000.0 0.0 1000.0 3507 7 far over")
  expect run.lines.has("rollbacks 0.0 - 0.0 0 1")
}

const restarting_pilot = pilot.restarted_before("1111111111").restarts("1111111")

test "it continues when troubled homes do no worse than they did" {
  Peers.add(2000, old_home)
  Peers.add(501, restarting_pilot)
  expect check().exit_code == 4

  run = check(with_baseline)
  expect run.exit_code == 0
  expect run.lines.last_items(2)
    == ["T1 / gas pass 501 0 0 0 2000", "T1 / gas passes only with the baseline."]
}

test "each group that passes only with the baseline says so, whatever the recommendation" {
  for heating in ["wood\nfire", "oil", "gas", "coal"] {
    Peers.add(50, old_home.heated_by(heating))
    device = if heating == "gas" { pilot } else { restarting_pilot }
    Peers.add(if heating == "coal" { 49 } else { 50 }, device.heated_by(heating))
  }

  Peers.add(1, Thermostat { ..old_home, is_listed: false })
  run = check("{with_baseline} {each("", "--require T1 gas")}")
  expect run.exit_code == 4 and run.lines[run.lines.size - 5].ends_with("fire pass 50 0 0 0 50")
  expect run.lines.last_items(4) == [
    "T1 / oil passes only with the baseline.",
    "T1 / wood\u{fffd}fire passes only with the baseline.",
    "",
    "Left out: the reports of 1 device with no history.",
  ]
}

test "baseline days from a device's update on excuse nothing" {
  // That's the sixth baseline day.
  early_pilot = old_home.gets("2.0", days_ago(34))
  Peers.add(2000, old_home)
  Peers.add(501, early_pilot.restarted_before("0000011111").restarts("1111111"))
  run = check(with_baseline)
  expect run.exit_code == 4 and run.lines.has("restarts 0.0 0.0 1000.0 3507 7 far over")
}

test "a rise on the old firmware is added to the expected rate, and a fall scales it" {
  (on_old, on_new, row) = each(
    ("3333333", "7777777", "lost connections 3000.0 5000.0 7000.0 24549 21049 far over"),
    ("3333333", "6666666", ""),
    ("1111111", "3333333", "lost connections 1000.0 2000.0 3000.0 10521 8423 far over"),
    ("1111111", "2222222", ""),
  )
  Peers.add(2000, old_home.always_loses(2).loses(on_old))
  Peers.add(501, pilot.always_loses(4).loses(on_new))
  run = check(with_baseline)
  expect if row == "" { run.exit_code == 0 } else { run.exit_code == 4 and run.lines.has(row) }
}

test "silent devices go by the days with no report in the pasts" {
  Peers.add(1800, old_home)
  Peers.add(200, old_home.restarted_before("00000-----").restarts("000000-"))
  Peers.add(471, pilot)
  Peers.add(30, pilot.restarts("000000-"))
  expect check().exit_code == 0

  run = check(with_baseline)
  expect run.exit_code == 4 and run.lines.has("T1 / gas stop 471 30 0 0 2000")
  expect run.lines.has("silent devices 100.0 50.0 59.9 30 29 over")
  expect run.lines.has("days with no report 14.3 0.0 8.6 30 6 far over")
}

test "silent devices' pasts can spare the firmware a stop, but allow it nothing" {
  Peers.add(1800, old_home)
  Peers.add(200, old_home.restarts("000000-"))
  Peers.add(1001, pilot)
  Peers.add(100, restarting_pilot.restarts("111111-"))
  expect check().exit_code == 4

  run = check(with_baseline)
  expect run.exit_code == 3 and run.lines.has("T1 / gas wait 1001 100 0 0 2000")
  expect run.lines.has("restarts 0.0 0.0 78.9 600 14 over")
}

test "a sign with no old rate has no expected rate" {
  // The old devices were last heard from on the day of the update.
  Peers.add(50, old_home.restarts("0000---"))
  Peers.add(50, old_home.gets("2.0", on_day(4)))
  run = check(with_baseline)
  expect run.exit_code == 3 and run.lines.has("restarts - - 0.0 0 -")
  expect run.lines.has("silent devices 1000.0 1000.0 0.0 0 60")
}

// ## With several waves

const main_wave = old_home.gets("2.0", on_day(4))
const late_wave = old_home.gets("2.0", on_day(6))

test "a late wave of homes just like the pilots doesn't hide harm" {
  Peers.add(2000, old_home.always_loses(1))
  Peers.add(2000, pilot.always_loses(4).loses("6666666"))
  Peers.add(2000, late_wave.always_loses(4).loses("4444446"))
  run = check(with_baseline)
  expect run.exit_code == 4 and run.lines.has("T1 / gas stop 4000 0 0 0 4000")
  expect run.lines.has("lost connections 1937.5 4000.0 6000.0 96000 76832 far over")
}

test "a late wave of homes just like the pilots doesn't stop harmless firmware" {
  Peers.add(2000, old_home.always_loses(4))
  Peers.add(2000, pilot.always_loses(1))
  Peers.add(2000, late_wave.always_loses(1))
  expect check(with_baseline).exit_code == 0
}

test "a late wave of troubled homes doesn't excuse harm to the pilots" {
  Peers.add(2000, old_home.always_loses(1))
  Peers.add(501, pilot.always_loses(1).loses("2222222"))
  Peers.add(500, late_wave.always_loses(10).loses("1111112", times: 10))
  run = check(with_baseline)
  expect run.exit_code == 4 and run.lines.has("T1 / gas stop 1001 0 0 0 2500")
  expect run.lines.has("lost connections 2125.3 2123.0 4246.1 17014 10216 far over")
}

test "a late wave of quiet homes doesn't stop harmless firmware" {
  Peers.add(2000, old_home.always_loses(1))
  Peers.add(501, pilot.always_loses(4))
  Peers.add(2000, late_wave.always_loses(1))
  run = check(with_baseline)
  expect run.exit_code == 0 and run.lines.has("T1 / gas pass 2501 0 0 0 4000")
}

test "a late wave's gaps in the baseline don't excuse the pilots' missing days" {
  Peers.add(2000, old_home)
  Peers.add(351, pilot)
  Peers.add(150, pilot.restarts("0----00"))
  Peers.add(500, late_wave.restarted_before("-----00000"))
  run = check(with_baseline)
  expect run.exit_code == 4 and run.lines.has("T1 / gas stop 1001 0 0 0 2500")
  expect run.lines.has("days with no report 0.0 62.4 149.7 600 308 far over")
}

test "one pilot doesn't hold the main wave to the pasts of homes that were gone by then" {
  Peers.add(2000, old_home.always_loses(1))
  Peers.add(200, old_home.loses("00-----").always_loses(10))
  Peers.add(1, pilot.always_loses(1))
  Peers.add(500, main_wave.always_loses(1))
  run = check(with_baseline)
  expect run.exit_code == 0 and run.lines.has("T1 / gas pass 501 0 0 0 2700")
}

test "an outage before the main wave doesn't change what's allowed" {
  (marks, old_rate) = each(("00-----", "1000.9"), ("-------", "1000.0"))
  Peers.add(2000, old_home.always_loses(1))
  Peers.add(200, old_home.loses(marks).always_loses(10))
  Peers.add(1, pilot.always_loses(1))
  Peers.add(500, main_wave.always_loses(1).loses("1111222"))
  run = check(with_baseline)
  expect run.exit_code == 4
  expect run.lines.has("lost connections {old_rate} 1000.0 1995.4 3007 1811 far over")
}

test "days on which no device with another past reported are skipped, and if all are, nothing moved" {
  // The pilots are on 2.0 for days 1 and 2. The old reports for day 1 all come from a later wave.
  (marks, row) = each(
    ("-100000", "lost connections 1000.0 2000.0 9000.0 9018 2406 far over"),
    ("--00000", "lost connections 1000.0 4000.0 9000.0 9018 4811 far over"),
  )
  Peers.add(100, old_home.always_loses(2).loses(marks))
  Peers.add(100, late_wave.always_loses(1).loses("11-----"))
  Peers.add(501, pilot.gets("2.1", on_day(3)).always_loses(4).loses("9900000"))
  expect check("--later 2.1 {with_baseline}").lines.has(row)
}

test "a skipped day's weight is dropped, so its wave weighs less in how the old firmware has moved" {
  // If the 2,000 miss day 1, its old reports all come from the main wave, which is judged.
  (marks, expected, allowed) = each(("-111333", "2332.9", 14_026), ("1111333", "2199.5", 13_225))
  Peers.add(2000, old_home.always_loses(1).loses(marks))
  Peers.add(501, pilot.always_loses(1).loses("9999999"))
  Peers.add(500, main_wave.always_loses(1).loses("1111999"))
  run = check(with_baseline)
  expect run.exit_code == 4 and run.lines.has("T1 / gas stop 1001 0 0 0 2500")
  expect run.lines.has("lost connections 2199.5 {expected} 9000.0 45063 {allowed} far over")
}
