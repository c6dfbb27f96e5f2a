// These tests run the real main against the fake services, on a simulated network and clock.
import server/scenarios {
  Behavior, CommandResult, Peers, checkpoint, run_command, set_peer, set_peer_behavior, wait,
}
import ./fakes { FakeServices }
import ./model { Choices, Copies, Crowds, Homes, Limits, Sample }
import ./model_run
import ./thermostats { Thermostat }

with scenarios
with Peers = FakeServices {}

pub fn with_services(scene: fn()) {
  variables = fakes.settings()
  scenarios.run(main, autostart: false, settings: variables.map(line => line[..]), scene)
}

// With one space between their columns.
pub fn printed_lines(run: CommandResult) -> List<Text> {
  run.stdout.lines().map(line => line.words().list().join(" "))
}

pub data Run { exit_code: Int, stdout: Text, stderr: Text, lines: List<Text> }

pub fn Run.lines_that_begin(self, start: Str) -> List<Text> {
  @lines.filter(line => line.starts_with(start))
}

// Runs the program once, with `--new 2.0` and these options, on the thermostats added so far.
pub fn check(options: Str = "") -> Run {
  if Peers.thermostats.size > 100 { Peers.set_page_size(20_000) }

  var run = CommandResult {}
  with_services(() => { run = run_command("--new 2.0 {options}") })
  Run {
    exit_code: run.exit_code,
    stdout: run.stdout,
    stderr: run.stderr,
    lines: printed_lines(run),
  }
}

fn run_small(options: Str = "") -> CommandResult {
  run_command("--new 2.0 --min-devices 10 --min-days 40 {options}")
}

// A digit is a report with that many restarts and one lost connection, and a dash is none.
fn reporting(days: Str) -> List<(Int, Int)?> {
  days.bytes.map(mark => (Int(try mark.to_digit(10)), 1))
}

fn on_old(days: Str) -> Thermostat {
  Thermostat { installs: [("1.0", -1000h)], days: reporting(days) }
}

// This one was updated at noon on the second judged day.
fn on_new(days: Str) -> Thermostat {
  Thermostat { installs: [("1.0", -1000h), ("2.0", 36h)], days: reporting(days) }
}

test "it continues, whatever happened on installation day or after the judged days" {
  Peers.add(10, on_old("000000000"))
  Peers.add(10, on_new("09000009-"))
  with_services(() => {
    run = run_small()
    expect run.exit_code == 0 and run.stdout.starts_with("Recommendation: continue\n")
    expect run_small("--grace-hours 24").exit_code == 4
    expect run_small("--require T1 gas --require T1 oil").exit_code == 3
    expect run_small("--old 0.9").exit_code == 3
  })
}

test "versions, models, heating types and ids are compared just as they're spelled" {
  Peers.add(1, Thermostat { ..on_new("0000000"), id: "a" })
  Peers.add(1, Thermostat { ..on_new("0000000"), id: "A", heating: "Gas" })
  Peers.add(1, Thermostat { ..on_new("0000000"), id: "a ", model: "t1" })
  Peers.add(1, Thermostat { ..on_old("0000000"), installs: [("2.0.0", -1000h)] })
  check_with_defaults("", (_, lines) => {
    expect lines.filter(line => line.contains(" wait "))
      == ["T1 / Gas wait 1 0 0 0 0", "T1 / gas wait 1 0 0 0 1", "t1 / gas wait 1 0 0 0 0"]
  })
}

test "a service that fails gives no recommendation" {
  with_services(() => {
    peer = each("installs", "health")
    set_peer_behavior(
      peer,
      each(
        Behavior { response: :status(503) },
        Behavior { response: :status(401) },
        Behavior { body: "<html>" },
      ),
    )
    run = run_small()
    expect run.exit_code == 1 and run.stdout == ""
    expect run.stderr.contains(if peer == "health" { "the health reports" } else { "histories" })
    expect not run.stderr.contains("placeholder")
  })
}

test "a call is tried five times if the service is busy or broken, and once if it's refused" {
  (status, tries) = each((429, 5), (500, 5), (502, 5), (503, 5), (504, 5), (401, 1), (404, 1))
  with_services(() => {
    set_peer("installs", :status(status))
    since = checkpoint()
    expect run_small().exit_code == 1
    expect since.outgoing_calls("GET").size == tries
  })
}

test "every page gets its five tries, however long a service has been busy" {
  Peers.add(60, on_old("0000000"))
  Peers.add(60, on_new("0000000"))
  Peers.set_page_size(3)
  Peers.refuse_each_page(each(1, 4), each(429, 503))
  with_services(() => { expect run_small().exit_code == 0 })
}

test "a service has 30 s to answer" {
  (delay, expected) = each((29s, 3), (31s, 1))
  with_services(() => {
    set_peer_behavior(each("installs", "health"), Behavior { delay })
    expect run_small().exit_code == expected
  })
}

test "four days are read at once" {
  (days, rounds) = each((8, 2), (9, 3))
  with_services(() => {
    set_peer_behavior("health", Behavior { delay: 10s })
    began = Clock.now()
    expect run_small("--days {days}").exit_code == 3
    expect (Clock.now() - began).seconds() / 10 == rounds
  })
}

test "a device that's listed in two groups gives no recommendation" {
  listing = `{"id":"a","model":"T1","heating":"gas","installs":[]}`
  body = "\{\"items\":[{listing},{listing.replace("gas", "oil")}],\"next\":null\}"
  with_services(() => {
    set_peer_behavior("installs", Behavior { body })
    expect run_small() == CommandResult {
      exit_code: 1,
      stderr: "rollout-health: can't read the installation histories: device a is listed with two models or heating types\n",
    }
  })
}

test "whatever fails on the way, the answer is the whole one or none" {
  // Without the last page of devices, this fleet would pass.
  Peers.add(12, on_old("0000000"))
  Peers.add(11, on_new("0000000"))
  Peers.add(8, on_new("0055555"))
  with_services(() => {
    whole = run_small()
    expect whole.exit_code == 4

    set_peer(each("installs", "health"), :flaky(30))

    // The program saves nothing, so a run that's killed leaves nothing to look at.
    run = simulate(except: [:crash, :power_loss], () => run_small())
    expect (run.exit_code, run.stdout) == (4, whole.stdout)
      or (run.exit_code, run.stdout) == (1, "")
  })
}

test "a wrong option or setting is refused before any call" {
  with_services(() => {
    since = checkpoint()
    expect run_small(
      each("--old 2.0", "--days 2", "--grace-hours -1", "--min-reporting 101")
    ).exit_code == 2
    expect run_command(each("", "HEALTH_URL=nowhere --new 2.0")).exit_code == 2
    expect since.outgoing_calls("GET").is_empty()
  })
}

// ## The defaults

test "by default, each side needs 50 devices, 200 reports and 80% still reporting" {
  Peers.add(3, on_new("0000000"))
  Peers.add(1, on_new("000000-"))
  Peers.add(4, on_old("0000000"))
  Peers.add(1, on_old("000000-"))
  check_with_defaults("", (_, lines) => {
    expect lines.filter(line => line.contains("firmware: ")) == [
      "New firmware: 3 of the 50 reporting devices needed.",
      "New firmware: 15 of the 200 daily reports needed.",
      "New firmware: 3 of 4 devices still reporting, and 80% have to be.",
      "Old firmware: 4 of the 50 reporting devices needed.",
      "Old firmware: 20 of the 200 daily reports needed.",
    ]
  })
}

test "by default, a rate may be 20% over the old one, and 2 more for each 1,000" {
  // Of 1,000 days on the old firmware, 200 have a restart.
  (with_two, expected) = each((42, 0), (43, 3))
  Peers.add(200, on_old("0010000"))
  Peers.add(200 - with_two, on_new("0010000"))
  Peers.add(with_two, on_new("0020000"))
  check_with_defaults("", (exit_code, _) => { expect exit_code == expected })
}

test "by default, a day is judged once it has been over for 48 hours" {
  with_services(() => {
    wait(14h + 59m)
    expect run_small().stdout.contains("judged on 2027-02-20 to 2027-02-26")
    wait(1m)
    expect run_small().stdout.contains("judged on 2027-02-21 to 2027-02-27")
  })
}

// ## Against the model

type Strangers = Int where 0 <= it <= 2

fn expect_the_models_report(samples: [Sample], strangers: Strangers, choices: Choices) {
  for thermostat in model_run.fleet_for(samples, strangers) { Peers.add(1, thermostat) }
  Peers.set_page_size(30)
  with_services(() => {
    run = run_command(model_run.command_line(choices))
    (exit_code, lines) = model_run.expected(samples, strangers, choices)
    expect printed_lines(run).filter(line => not line.is_empty()) == lines
    expect run.exit_code == exit_code and run.stderr == ""
  })
}

test "the whole report and the exit code match the model's" (
  crowds: Crowds,
  on_old: Copies,
  strangers: Strangers,
  choices: Choices,
) {
  expect_the_models_report(model.crowded_fleet(crowds, on_old), strangers, choices)
}

test "they match when some days have reports from no listed device" (
  crowds: Crowds,
  is_lost: [Bool; 6],
  has_baseline: Bool,
  strangers: Strangers,
) {
  var samples = model.crowded_fleet(crowds, 12)
  for edit sample in samples {
    for day in -3..3 {
      if is_lost[day + 3] { sample.lose_reports(day) }
    }
  }

  expect_the_models_report(samples, strangers, Choices { has_baseline })
}

test "they match for homes with all sorts of pasts" (homes: Homes) {
  limits = Limits { min_reporting: 10, margin: 100 }
  expect_the_models_report(model.fleet_of(homes), 0, Choices { limits, has_baseline: true })
}

// ## Rollbacks in the latest wave

const twenty_days_ago = -264h
const yesterday_at_ten = 202h

// It has had 1.9 for years, and has nothing to report on any judged day.
fn untroubled(updates: List<(Text, Duration)>) -> Thermostat {
  var installs: List<(Text, Duration)> = [("1.9", -30_000h)]
  installs.extend(updates)
  Thermostat { installs, days: List.filled(7, (0, 0)) }
}

fn add_old(count: Int, heating: Str = "gas") {
  Peers.add(count, Thermostat { ..untroubled([]), heating })
}

// Those that are rolled back get 1.9 again yesterday at 11:00.
fn add_wave(at: Duration, count: Int, rolled_back: Int = 0, heating: Str = "gas") {
  undone = untroubled([("2.0", at), ("1.9", yesterday_at_ten + 1h)])
  Peers.add(count - rolled_back, Thermostat { ..untroubled([("2.0", at)]), heating })
  Peers.add(rolled_back, Thermostat { ..undone, heating })
}

// Gives `look` the exit code and the printed lines, with one space between their columns.
fn check_with_defaults(options: Str, look: fn(Int, [Text])) {
  Peers.set_page_size(20_000)
  with_services(() => {
    run = run_command("--new 2.0 {options}")
    look(run.exit_code, printed_lines(run))
  })
}

// ## Installations that are dated in the future

const run_begins = 225h

test "an installation that's dated more than a day ahead fails the run" {
  add_old(2000)
  add_wave(twenty_days_ago, 1000)
  Peers.add(1, Thermostat { ..untroubled([("2.0", run_begins + 25h)]), id: "th-9" })
  Peers.set_page_size(20_000)
  with_services(() => {
    run = run_command("--new 2.0")
    expect run.exit_code == 1 and run.stdout == "" and run.stderr.contains("th-9")
  })
}

test "one that's less than a day ahead is just recent" {
  add_old(2000)
  add_wave(twenty_days_ago, 1000)
  add_wave(run_begins + 23h, 1)
  check_with_defaults("", (exit_code, lines) => {
    expect exit_code == 0 and lines.has("T1 / gas pass 1000 0 0 1 2001")
  })
}

test "that goes for any version, and from when the run began, however long the services take" {
  installs: List<(Text, Duration)> = [(each("1.9", "2.0", "3.0"), run_begins + 24h + 10s)]
  Peers.add(1, Thermostat { ..untroubled(installs), id: "th-9" })
  with_services(() => {
    set_peer_behavior("installs", Behavior { delay: 20s })
    expect run_small() == CommandResult {
      exit_code: 1,
      stderr: "rollout-health: can't trust the installation histories: device th-9 has an installation dated 2027-03-02T09:00:10.000Z, which is more than 24 hours ahead\n",
    }
  })
}

// A digit is a report with that many restarts and no lost connections, and a dash is none.
fn restarts(days: Str) -> List<(Int, Int)?> {
  days.bytes.map(mark => (Int(try mark.to_digit(10)), 0))
}

fn add_devices(count: Int, updated_at: Duration?, days: Str) {
  Peers.add(count, Thermostat {
    ..untroubled(if updated_at is some(at) { [("2.0", at)] } else { [] }),
    days: restarts(days),
  })
}

// At 10:00 on the fourth judged day.
const main_wave = 82h

// ## A baseline

// The ten days that end 30 days ago.
const ten_days = "--baseline 2027-01-21 2027-01-30"

// It has nothing to report in the baseline either.
const old_home = Thermostat { ..untroubled([]), earlier: List.filled(10, (0, 0)) }
const pilot = Thermostat { ..untroubled([("2.0", twenty_days_ago)]), earlier: old_home.earlier }

test "a baseline day that can't be read gives no recommendation" {
  Peers.add(20, old_home)
  Peers.add(10, pilot)
  Peers.lose_day("2027-01-23")
  with_services(() => {
    run = run_small(ten_days)
    expect run.exit_code == 1 and run.stdout == ""
    expect run.stderr.contains("can't read the health reports for 2027-01-23")
  })
}

test "a device with no history is counted once, whichever days it reported for" {
  Peers.add(1, Thermostat { ..old_home, is_listed: false })
  Peers.add(1, Thermostat { ..old_home, is_listed: false, days: [] })
  Peers.add(1, Thermostat { ..old_home, is_listed: false, earlier: [] })
  check_with_defaults(ten_days, (_, lines) => {
    expect lines.has("Left out: the reports of 3 devices with no history.")
  })
}

test "a wrong baseline is refused before any call" {
  dates = each(
    "2027-01-21 2027-01-22",
    "2026-01-29 2027-01-30",
    "2027-01-30 2027-01-21",
    "2027-02-11 2027-02-20",
    "2027-03-11 2027-03-20",
    "2026-02-30 2026-03-09",
    "2027-1-21 2027-1-30",
    "0000-01-01 9999-12-31",
    "2027-01-21",
  )
  with_services(() => {
    since = checkpoint()
    run = run_small("--baseline {dates}")
    expect run.exit_code == 2 and run.stdout == "" and run.stderr.contains("--baseline")
    expect since.outgoing_calls("GET").is_empty()
  })
}

test "a baseline has 3 to 366 days, and may end just before the judged ones" {
  (options, days) = each(
    ("", 0),
    ("--baseline 2027-02-17 2027-02-19", 3),
    ("--baseline 0000-01-01 0000-01-03", 3),
    ("--baseline 2026-01-30 2027-01-30", 366),
  )
  with_services(() => {
    since = checkpoint()
    expect run_small(options).exit_code == 3
    expect since.outgoing_calls("GET").size == 1 + 7 + days
  })
}

test "a later release can't be the new firmware or an old one" {
  (options, message) = each(
    ("--later 2.0", "--new can't be a --later version too"),
    ("--old 2.1", "an --old version can't be a --later version too"),
    ("--old 1.9 --later 2.2 --old 2.2", "an --old version can't be a --later version too"),
  )
  with_services(() => {
    since = checkpoint()
    run = run_command("--new 2.0 --later 2.1 {options}")
    expect run.exit_code == 2 and run.stdout == "" and run.stderr.contains(message)
    expect since.outgoing_calls("GET").is_empty()
  })
}
