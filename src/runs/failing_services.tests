// Whole runs against services that are slow, busy or broken.
import server/scenarios { Behavior, Peers, checkpoint, set_peer, set_peer_behavior }
import ../fakes { FakeServices }
import ../main { run_small, with_services }
import ../thermostats { old_home, on_day, pilot, with_baseline }

with scenarios
with Peers = FakeServices {}

const updated = old_home.gets("2.0", on_day(2))

test "a service that fails gives no recommendation" {
  with_services(() => {
    peer = each("installs", "health")
    set_peer_behavior(
      peer,
      each(
        Behavior { response: :status(503) },
        Behavior { response: :status(401) },
        Behavior { body: "<html>" },
      ),
    )
    run = run_small()
    expect run.exit_code == 1 and run.stdout == ""
    expect run.stderr.contains(if peer == "health" { "the health reports" } else { "histories" })
    expect not run.stderr.contains("placeholder")
  })
}

test "a call is tried five times if the service is busy or broken, and once if it's refused" {
  (status, tries) = each((429, 5), (500, 5), (502, 5), (503, 5), (504, 5), (401, 1), (404, 1))
  with_services(() => {
    set_peer("installs", :status(status))
    since = checkpoint()
    expect run_small().exit_code == 1
    expect since.outgoing_calls("GET").size == tries
  })
}

test "every page gets its five tries, however long a service has been busy" {
  Peers.add(60, old_home.always_loses(1))
  Peers.add(60, updated.always_loses(1))
  Peers.set_page_size(3)
  Peers.refuse_each_page(each(1, 4), each(429, 503))
  with_services(() => { expect run_small().exit_code == 0 })
}

test "a service has 30 s to answer" {
  (delay, expected) = each((29s, 3), (31s, 1))
  with_services(() => {
    set_peer_behavior(each("installs", "health"), Behavior { delay })
    expect run_small().exit_code == expected
  })
}

test "four days are read at once" {
  (days, rounds) = each((8, 2), (9, 3))
  with_services(() => {
    set_peer_behavior("health", Behavior { delay: 10s })
    began = Clock.now()
    expect run_small("--days {days}").exit_code == 3
    expect (Clock.now() - began).seconds() / 10 == rounds
  })
}

test "whatever fails on the way, the answer is the whole one or none" {
  // Without the last page of devices, this fleet would pass.
  Peers.add(12, old_home.always_loses(1))
  Peers.add(11, updated.always_loses(1))
  Peers.add(8, updated.restarts("0055555").always_loses(1))
  with_services(() => {
    whole = run_small()
    expect whole.exit_code == 4

    set_peer(each("installs", "health"), :flaky(30))

    // The program saves nothing, so a run that's killed leaves nothing to look at.
    run = simulate(except: [:crash, :power_loss], () => run_small())
    expect (run.exit_code, run.stdout) == (4, whole.stdout)
      or (run.exit_code, run.stdout) == (1, "")
  })
}

test "a baseline day that can't be read gives no recommendation" {
  Peers.add(20, old_home)
  Peers.add(10, pilot)
  Peers.lose_day("2027-01-23")
  with_services(() => {
    run = run_small(with_baseline)
    expect run.exit_code == 1 and run.stdout == ""
    expect run.stderr.contains("can't read the health reports for 2027-01-23")
  })
}
