// Whole runs on generated fleets and options, which have to print what the slow model does.
import server/scenarios { Peers, run_command }
import ../fakes { FakeServices }
import ../main { printed_lines, with_services }
import ../model/fleets { Copies, Crowds, Homes }
import ../model/model { Choices, Limits, Sample }
import ../model/whole_run

with scenarios
with Peers = FakeServices {}

type Strangers = Int where 0 <= it <= 2

fn expect_the_models_report(samples: [Sample], strangers: Strangers, choices: Choices) {
  for thermostat in whole_run.fleet_for(samples, strangers) { Peers.add(1, thermostat) }
  Peers.set_page_size(30)
  with_services(() => {
    run = run_command(whole_run.command_line(choices))
    (exit_code, lines) = whole_run.expected(samples, strangers, choices)
    expect printed_lines(run).filter(line => not line.is_empty()) == lines
    expect run.exit_code == exit_code and run.stderr == ""
  })
}

test "the whole report and the exit code match the model's" (
  crowds: Crowds,
  on_old: Copies,
  strangers: Strangers,
  choices: Choices,
) {
  expect_the_models_report(fleets.crowded_fleet(crowds, on_old), strangers, choices)
}

test "the report matches the model's when some days have reports from no listed device" (
  crowds: Crowds,
  is_lost: [Bool; 6],
  has_baseline: Bool,
  strangers: Strangers,
) {
  var samples = fleets.crowded_fleet(crowds, 12)
  for edit sample in samples {
    for day in -3..3 {
      if is_lost[day + 3] { sample.lose_reports(day) }
    }
  }

  expect_the_models_report(samples, strangers, Choices { has_baseline })
}

test "the report matches the model's for homes with all sorts of pasts" (homes: Homes) {
  limits = Limits { min_reporting: 10, margin: 100 }
  expect_the_models_report(fleets.fleet_of(homes), 0, Choices { limits, has_baseline: true })
}
