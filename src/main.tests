// Runs the real main against the fake services, on a simulated network and clock. The tests here
// are of the command line, and runs/ has the rest, by topic.
import server/scenarios { CommandResult, Peers, checkpoint, run_command, wait }
import ./fakes { FakeServices }
import ./thermostats { old_home, on_day }

with scenarios
with Peers = FakeServices {}

// ## Running the program

pub fn with_services(scene: fn()) {
  variables = fakes.settings()
  scenarios.run(main, autostart: false, settings: variables.map(line => line[..]), scene)
}

// With one space between their columns.
pub fn printed_lines(run: CommandResult) -> List<Text> {
  run.stdout.lines().map(line => line.words().list().join(" "))
}

pub data Run { exit_code: Int, stdout: Text, stderr: Text, lines: List<Text> }

pub fn Run.lines_that_begin(self, start: Str) -> List<Text> {
  @lines.filter(line => line.starts_with(start))
}

// Runs the program once, with `--new 2.0` and these options, on the thermostats added so far.
pub fn check(options: Str = "") -> Run {
  if Peers.thermostats.size > 100 { Peers.set_page_size(20_000) }

  var run = CommandResult {}
  with_services(() => { run = run_command("--new 2.0 {options}") })
  Run {
    exit_code: run.exit_code,
    stdout: run.stdout,
    stderr: run.stderr,
    lines: printed_lines(run),
  }
}

// It's for a test that has begun `with_services` itself. A few devices are enough to pass.
pub fn run_small(options: Str = "") -> CommandResult {
  run_command("--new 2.0 --min-devices 10 --min-days 40 {options}")
}

// ## The options

const updated = old_home.gets("2.0", on_day(2))

test "it continues, whatever happened on installation day or after the judged days" {
  Peers.add(10, old_home.restarts("000000000").always_loses(1))
  Peers.add(10, updated.restarts("09000009-").always_loses(1))
  with_services(() => {
    run = run_small()
    expect run.exit_code == 0 and run.stdout.starts_with("Recommendation: continue\n")
    expect run_small("--grace-hours 24").exit_code == 4
    expect run_small("--require T1 gas --require T1 oil").exit_code == 3
    expect run_small("--old 0.9").exit_code == 3
  })
}

test "a wrong option or setting is refused before any call" {
  with_services(() => {
    since = checkpoint()
    expect run_small(
      each("--old 2.0", "--days 2", "--grace-hours -1", "--min-reporting 101")
    ).exit_code == 2
    expect run_command(each("", "HEALTH_URL=nowhere --new 2.0")).exit_code == 2
    expect since.outgoing_calls("GET").is_empty()
  })
}

test "a later release can't be the new firmware or an old one" {
  (options, message) = each(
    ("--later 2.0", "--new can't be a --later version too"),
    ("--old 2.1", "an --old version can't be a --later version too"),
    ("--old 1.9 --later 2.2 --old 2.2", "an --old version can't be a --later version too"),
  )
  with_services(() => {
    since = checkpoint()
    run = run_command("--new 2.0 --later 2.1 {options}")
    expect run.exit_code == 2 and run.stdout == "" and run.stderr.contains(message)
    expect since.outgoing_calls("GET").is_empty()
  })
}

test "a wrong baseline is refused before any call" {
  dates = each(
    "2027-01-21 2027-01-22",
    "2026-01-29 2027-01-30",
    "2027-01-30 2027-01-21",
    "2027-02-11 2027-02-20",
    "2027-03-11 2027-03-20",
    "2026-02-30 2026-03-09",
    "2027-1-21 2027-1-30",
    "0000-01-01 9999-12-31",
    "2027-01-21",
  )
  with_services(() => {
    since = checkpoint()
    run = run_small("--baseline {dates}")
    expect run.exit_code == 2 and run.stdout == "" and run.stderr.contains("--baseline")
    expect since.outgoing_calls("GET").is_empty()
  })
}

test "a baseline has 3 to 366 days, and may end just before the judged ones" {
  (options, days) = each(
    ("", 0),
    ("--baseline 2027-02-17 2027-02-19", 3),
    ("--baseline 0000-01-01 0000-01-03", 3),
    ("--baseline 2026-01-30 2027-01-30", 366),
  )
  with_services(() => {
    since = checkpoint()
    expect run_small(options).exit_code == 3
    expect since.outgoing_calls("GET").size == 1 + 7 + days
  })
}

// ## The defaults

test "by default, each side needs 50 devices, 200 reports and 80% still reporting" {
  Peers.add(3, updated.always_loses(1))
  Peers.add(1, updated.restarts("000000-").always_loses(1))
  Peers.add(4, old_home.always_loses(1))
  Peers.add(1, old_home.restarts("000000-").always_loses(1))
  expect check().lines.filter(line => line.contains("firmware: ")) == [
    "New firmware: 3 of the 50 reporting devices needed.",
    "New firmware: 15 of the 200 daily reports needed.",
    "New firmware: 3 of 4 devices still reporting, and 80% have to be.",
    "Old firmware: 4 of the 50 reporting devices needed.",
    "Old firmware: 20 of the 200 daily reports needed.",
  ]
}

test "by default, a rate may be 20% over the old one, and 2 more for each 1,000" {
  // Of 1,000 days on the old firmware, 200 have a restart.
  (with_two, exit_code) = each((42, 0), (43, 3))
  Peers.add(200, old_home.restarts("0010000").always_loses(1))
  Peers.add(200 - with_two, updated.restarts("0010000").always_loses(1))
  Peers.add(with_two, updated.restarts("0020000").always_loses(1))
  expect check().exit_code == exit_code
}

test "by default, a day is judged once it has been over for 48 hours" {
  with_services(() => {
    wait(14h + 59m)
    expect run_small().stdout.contains("judged on 2027-02-20 to 2027-02-26")
    wait(1m)
    expect run_small().stdout.contains("judged on 2027-02-21 to 2027-02-27")
  })
}
