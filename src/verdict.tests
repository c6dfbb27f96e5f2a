import ./devices { group_of, quiet, restarting, rolled_back, silent, ten_are_enough, with_recent }
import ./waves

const policy = ten_are_enough

fn advice(updated: [(Int, Outcome)], older: [(Int, Outcome)]) -> Advice {
  recommend([group_of(updated, older)], policy)
}

// The recommendation when one required group passes, and this one isn't required.
fn beside_a_good_group(updated: [(Int, Outcome)], older: [(Int, Outcome)]) -> Advice {
  optional = Comparison { ..group_of(updated, older), is_required: false }
  recommend([group_of([(10, quiet)], [(10, quiet)]), optional], policy)
}

test "both sides need enough devices and enough days" {
  brief = Outcome { ..quiet, reported_days: 4 }
  long = Outcome { ..quiet, reported_days: 7 }
  expect advice([(10, quiet)], [(10, quiet)]) == :proceed
  expect advice([(9, long)], [(10, quiet)]) == :wait
  expect advice([(10, quiet)], [(9, long)]) == :wait
  expect advice([(9, quiet), (1, brief)], [(10, quiet)]) == :wait
  expect advice([(10, quiet)], [(9, quiet), (1, brief)]) == :wait
}

test "a small excess means wait, and a large one stop" {
  expect advice([(99, quiet), (1, silent)], [(100, quiet)]) == :wait
  expect advice([(100, restarting(2))], [(100, quiet)]) == :stop
}

test "firmware that loses every device is stopped, though it leaves no evidence" {
  expect advice([(6, each(silent, rolled_back))], [(100, quiet)]) == :stop
}

test "a stop needs enough old devices to compare with" {
  expect advice([(10, restarting(50))], [(9, quiet)]) == :wait
  expect advice([(10, restarting(50))], [(10, quiet)]) == :stop
}

test "when much of both sides is silent, the rest can't carry the group" {
  expect advice([(79, quiet), (21, silent)], [(80, quiet), (20, silent)]) == :wait
  expect advice([(100, quiet)], [(79, quiet), (21, silent)]) == :wait
  expect advice([(100, quiet)], [(80, quiet), (20, silent)]) == :proceed
}

test "with no required group, there's nothing to continue on" {
  good = group_of([(10, quiet)], [(10, quiet)])
  expect recommend([], policy) == :wait
  expect recommend([Comparison { ..good, is_required: false }], policy) == :wait
}

test "a group that isn't required needs no evidence, but its harm isn't ignored" {
  expect beside_a_good_group([], [(100, quiet)]) == :proceed
  expect beside_a_good_group([(4, silent)], []) == :proceed
  expect beside_a_good_group([(5, silent)], []) == :wait
  expect beside_a_good_group([(10, restarting(50))], [(9, quiet)]) == :wait
  expect beside_a_good_group([(10, restarting(50))], [(100, quiet)]) == :stop
}

test "recent rollbacks call for what other rollbacks do, in a group that's required or not" {
  strict = Policy { ..policy, min_devices: 50 }
  good = group_of([(50, quiet)], [(50, quiet)])
  (undone, older, if_required, if_not) = each(
    (4, 100, Advice.wait, Advice.proceed),
    (5, 100, Advice.stop, Advice.stop),
    (40, 50, Advice.stop, Advice.stop),
    (40, 49, Advice.wait, Advice.wait),
    (40, 9, Advice.wait, Advice.wait),
    (40, 0, Advice.wait, Advice.wait),
    (4, 0, Advice.wait, Advice.proceed),
  )
  group = with_recent(group_of([(50, quiet)], [(older, quiet)]), undone, 5)
  expect recommend([good, group], strict) == if_required
  expect recommend([good, Comparison { ..group, is_required: false }], strict) == if_not
}

test "recent devices count toward none of the minimums" {
  expect recommend([with_recent(group_of([(9, quiet)], [(100, quiet)]), 0, 10_000)], policy)
    == :wait
  expect recommend([with_recent(group_of([(10, quiet)], [(100, quiet)]), 20, 10_000)], policy)
    == :proceed
}

test "a year of the highest counts that a report can have still gets a recommendation" {
  worst = Outcome {
    state: :reporting,
    reported_days: 366,
    restarts: 366 * 4_294_967_295,
    restart_days: 366,
  }

  expect advice([(1_000_000, worst)], [(1_000_000, quiet)]) == :stop
  expect advice([(1_000_000, worst)], [(1_000_000, worst)]) == :proceed

  // So does an average of two waves' old rates.
  var group = group_of([(1_000_000, worst)], [(1_000_000, worst)])
  for older in [worst, Outcome { ..worst, restarts: 0 }] {
    var wave = waves.Wave {}
    for _ in 0..500_000 {
      wave.updated.add(worst)
      wave.older.add(older, none)
    }

    group.waves.push(wave)
  }

  expect recommend([group], policy) == :stop
}
