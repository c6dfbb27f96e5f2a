// These tests run the real main against the fake services, on a simulated network and clock.
import server/scenarios {
  Behavior, CommandResult, Peers, checkpoint, run_command, set_peer, set_peer_behavior,
}
import ./fakes { FakeServices, Thermostat }

with scenarios
with Peers = FakeServices {}

fn with_services(scene: fn()) {
  variables = fakes.settings()
  scenarios.run(main, autostart: false, settings: variables.map(line => line[..]), scene)
}

fn check(options: Str = "") -> CommandResult {
  run_command("--new 2.0 --min-devices 10 --min-days 40 {options}")
}

// A digit is a report with that many restarts and one lost connection, and a dash is none.
fn reporting(days: Str) -> List<(Int, Int)?> {
  days.bytes.map(mark => (Int(try mark.to_digit(10)), 1))
}

fn on_old(days: Str) -> Thermostat {
  Thermostat { installs: [("1.0", -1000h)], days: reporting(days) }
}

// This one was updated at noon on the second judged day.
fn on_new(days: Str) -> Thermostat {
  Thermostat { installs: [("1.0", -1000h), ("2.0", 36h)], days: reporting(days) }
}

test "it continues, whatever happened on installation day or after the judged days" {
  Peers.add(10, on_old("000000000"))
  Peers.add(10, on_new("09000009-"))
  with_services(() => {
    run = check()
    expect run.exit_code == 0 and run.stdout.starts_with("Recommendation: continue\n")
    expect check("--grace-hours 24").exit_code == 4
    expect check("--require T1 gas --require T1 oil").exit_code == 3
    expect check("--old 0.9").exit_code == 3
  })
}

test "thermostats that were unplugged long ago don't excuse those that the update silenced" {
  Peers.add(20, on_old("0000000"))
  Peers.add(20, on_old("-------"))
  Peers.add(10, on_new("0000000"))
  Peers.add(10, on_new("00-----"))
  with_services(() => {
    run = check()
    expect run.exit_code == 4 and run.stdout.starts_with("Recommendation: stop\n")
  })
}

test "it waits when there are no reports at all, or no devices" {
  Peers.add(each(0, 20), on_new(""))
  with_services(() => {
    run = check()
    expect run.exit_code == 3 and run.stdout.starts_with("Recommendation: wait\n")
  })
}

test "a service that fails gives no recommendation" {
  with_services(() => {
    peer = each("installs", "health")
    set_peer_behavior(
      peer,
      each(
        Behavior { response: :status(503) },
        Behavior { response: :status(401) },
        Behavior { body: "<html>" },
      ),
    )
    run = check()
    expect run.exit_code == 1 and run.stdout == ""
    expect run.stderr.contains(if peer == "health" { "the health reports" } else { "histories" })
    expect not run.stderr.contains("placeholder")
  })
}

test "a device that's listed in two groups gives no recommendation" {
  listing = `{"id":"a","model":"T1","heating":"gas","installs":[]}`
  body = "\{\"items\":[{listing},{listing.replace("gas", "oil")}],\"next\":null\}"
  with_services(() => {
    set_peer_behavior("installs", Behavior { body })
    expect check() == CommandResult {
      exit_code: 1,
      stderr: "rollout-health: can't read the installation histories: device a is listed with two models or heating types\n",
    }
  })
}

test "whatever fails on the way, the answer is the whole one or none" {
  // Without the last page of devices, this fleet would pass.
  Peers.add(12, on_old("0000000"))
  Peers.add(11, on_new("0000000"))
  Peers.add(8, on_new("0055555"))
  with_services(() => {
    whole = check()
    expect whole.exit_code == 4

    set_peer(each("installs", "health"), :flaky(30))

    // The program saves nothing, so a run that's killed leaves nothing to look at.
    run = simulate(except: [:crash, :power_loss], () => check())
    expect (run.exit_code, run.stdout) == (4, whole.stdout)
      or (run.exit_code, run.stdout) == (1, "")
  })
}

test "a wrong option or setting is refused before any call" {
  with_services(() => {
    since = checkpoint()
    expect check(each("--old 2.0", "--days 2", "--grace-hours -1", "--min-reporting 101")).exit_code
      == 2
    expect run_command(each("", "HEALTH_URL=nowhere --new 2.0")).exit_code == 2
    expect since.outgoing_calls("GET").is_empty()
  })
}
