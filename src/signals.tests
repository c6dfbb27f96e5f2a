import ./devices { group_of, one_is_enough, quiet, restarting, rolled_back, silent, with_recent }
import ./recent_rollbacks

// These two are for groups with no recent rollbacks, which only need old devices to be within that
// limit.
fn over(group: Comparison) -> List<Signal> {
  expect recent_rollbacks.is_within(group, one_is_enough) == (group.older.size > 0)
  Signal.all.filter(signal => not signal.is_within(group, one_is_enough))
}

fn far_over(group: Comparison) -> List<Signal> {
  expect not recent_rollbacks.is_far_over(group, one_is_enough)
  Signal.all.filter(signal => signal.is_far_over(group, one_is_enough))
}

test "a count may reach its limit and not pass it" {
  // The old rate is 200 for each 1,000 days, so the limit is 242.
  older = [(100, restarting(1))]
  expect over(group_of([(42, restarting(2)), (158, restarting(1))], older)) == []
  expect over(group_of([(43, restarting(2)), (157, restarting(1))], older))
    == [:restarts, :restart_days]
}

test "a silent device's good days earn no allowance" {
  older = [(100, restarting(1))]
  expect Signal.restarts.allowed(group_of([(200, quiet), (50, silent)], older), one_is_enough)
    == 242
}

test "a silent device's restarts still count" {
  group =
    group_of([(200, quiet), (1, Outcome { ..silent, restarts: 90 })], [(9, quiet), (1, silent)])
  expect over(group) == [:restarts]
}

test "nothing is within a limit, or far over one, without old devices to set it" {
  group = group_of([(100, each(quiet, silent))], [])
  expect over(group).size == Signal.all.size and far_over(group) == []
}

test "one old device in a restart loop doesn't hide widespread restarts" {
  group = group_of([(100, restarting(2))], [(99, quiet), (1, restarting(5000))])
  expect far_over(group) == [:restart_days]
}

test "one updated device in a restart loop is over the limit, but not far" {
  group = group_of([(99, quiet), (1, restarting(5000))], [(1000, quiet)])
  expect over(group) == [:restarts, :restart_days] and far_over(group) == []
}

test "five lost devices are the fewest that can be far over" {
  expect far_over(group_of([(4, rolled_back)], [(1000, quiet)])) == []
  expect far_over(group_of([(5, rolled_back)], [(1000, quiet)])) == [:rollbacks]
  expect far_over(group_of([(5, silent)], [(1000, quiet)])) == [:silent_devices, :missed_days]
}

test "an excess isn't far over if a small old side could have missed it by chance" {
  updated = [(4900, quiet), (100, silent)]
  expect far_over(group_of(updated, [(50, quiet)])) == []
  expect far_over(group_of(updated, [(5000, quiet)])) == [:silent_devices, :missed_days]
}

test "reports that were lost on both sides aren't blamed on the firmware" {
  side = [(100, restarting(3)), (900, Outcome { ..silent, restarts: 3, restart_days: 3 })]
  expect far_over(group_of(side, side)) == []
}

type Few = Int where 0 <= it <= 40
type Many = Int where 0 <= it <= 1200

test "recent rollbacks are allowed, over and far over just as other rollbacks are" (
  undone: Few,
  kept: Many,
  old_count: Many,
  margin: Few,
) {
  policy = Policy {
    ..one_is_enough,
    tolerance: Tolerance { percent: 20, per_thousand: u16(margin) },
  }

  judged = group_of([(undone, rolled_back), (kept, quiet)], [(old_count, quiet)])
  recent = with_recent(group_of([], [(old_count, quiet)]), undone, kept)
  expect recent_rollbacks.allowed(recent, policy) == Signal.rollbacks.allowed(judged, policy)
  expect recent_rollbacks.is_within(recent, policy) == Signal.rollbacks.is_within(judged, policy)
  expect recent_rollbacks.is_far_over(recent, policy)
    == Signal.rollbacks.is_far_over(judged, policy)
}

test "neither kind of rollback is diluted by the other kind's devices" {
  older = [(1000, quiet)]
  diluted = with_recent(group_of([(10_000, quiet)], older), 5, 0)
  expect recent_rollbacks.is_far_over(diluted, one_is_enough)
  expect not Signal.all.any(signal => signal.is_far_over(diluted, one_is_enough))
  expect far_over(with_recent(group_of([(5, rolled_back)], older), 0, 10_000)) == [:rollbacks]
}
