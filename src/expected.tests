import ./devices { group_of, one_is_enough }
import ./waves { Wave }

const policy = one_is_enough

// One device stands for a whole side, with this many restarts in this many reports.
fn device(rate: (Int, Int)) -> Outcome {
  Outcome { state: :reporting, restarts: rate.0, reported_days: rate.1 }
}

// There's a wave of the same weight for each of `old_rates`.
fn adjusted(
  own: (Int, Int),
  other: (Int, Int),
  old_rates: [(Int, Int)],
  seen: Int = 0,
) -> Comparison {
  updated = device((seen, 3000))
  var group = group_of([(old_rates.size, updated)], [(1, device(old_rates[0]))])
  for rate in old_rates {
    var wave = Wave {}
    wave.updated.add(updated)
    wave.older.add(device(rate), Past(device(other)))
    group.waves.push(wave)
  }

  var known = Pasts {}
  known.add(Past(device(own)), updated, false)
  known.add(Past(device(other)), none, true)
  Comparison { ..group, pasts: known }
}

fn billionths(group: Comparison) -> Int {
  rate = Signal.restarts.expected(group, policy) else panic("it has enough pasts")
  expect rate.exposure == 1_000_000_000
  rate.count
}

test "pasts that are alike allow just what the old rate does, even if it's a third" {
  group = adjusted((1, 3), (1, 3), [(1, 3)])
  expect Signal.restarts.allowed(group, policy) == 1206
  expect Signal.restarts.allowed(Comparison { ..group, pasts: none }, policy) == 1206
}

test "an expected rate that needs no rounding gets none" {
  expect billionths(adjusted((2, 1), (2, 3), [(1, 2)])) == 1_500_000_000
  expect billionths(adjusted((0, 3), (1, 3), [(1, 2), (1, 6)])) == 0
}

const highest = 4_294_967_295
const year_of_a_million = 366_000_000

test "a rare sign doesn't magnify the rounding of the waves' average" {
  // The old rate is 5/12 of the other pasts' rate.
  rates = [(1, 2 * year_of_a_million), (1, 3 * year_of_a_million)]
  error =
    billionths(adjusted((highest, 1), (1, year_of_a_million), rates)) - 1_789_569_706_250_000_000
  expect error.abs() < 1000
}

test "a count that's exactly at its limit is within it, however its rates were rounded" {
  // The old firmware's rate has halved, and neither of its rates has an exact decimal.
  (own, reports) = (each(1, 7, highest - 1), each(3, 7, 365))
  limit = 1800 * own + 6
  for seen in [limit, limit + 1] {
    group = adjusted((own, 1), (2, reports), [(1, reports)], seen)
    expect Signal.restarts.is_within(group, policy) == (seen == limit)
  }
}

test "the highest counts that reports can have still get an answer" {
  worst = (highest * 366, 366)
  (own, other, on_old) = (each(worst, (0, 1)), each(worst, (0, 1)), each(worst, (0, 1)))
  group = adjusted(own, other, [on_old, on_old], seen: 3000 * highest)
  is_excused =
    own == worst and (on_old == worst or other != worst) or on_old == worst and other != worst
  expect Signal.restarts.is_within(group, policy) == is_excused
  expect Signal.restarts.is_far_over(group, policy) == not is_excused
}

test "an excess isn't far over if either kind of past is so small that chance could explain it" {
  (own, other, on_old, expected) = each(
    (9000, 9000, 9000, true),
    (100, 9000, 9000, false),
    (9000, 100, 9000, false),
    (9000, 9000, 100, false),
  )

  // The worst device doesn't count, so there are two that each have 50 restarts.
  group = adjusted((0, own), (0, other), [(0, on_old), (0, on_old)], seen: 50)
  expect Signal.restarts.is_far_over(group, policy) == expected
}
