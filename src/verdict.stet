// Decides what each group calls for, and from that what to recommend.
import ./comparison { Comparison, Recent, ComparisonSpec }
import ./outcome { Outcome }
import ./recent_rollbacks
import ./signals { Signal, Tally, Tolerance }

pub type AtLeastOne = Int where it >= 1
pub type Percent = Int where 0 <= it <= 100

// The minimums apply to each side of each group.
pub data Policy {
  min_devices: AtLeastOne,
  min_days: AtLeastOne,
  min_reporting: Percent,
  tolerance: Tolerance,
}

// `reporting` is how many of a side's devices are still reporting, and `reports` is how many those
// sent.
pub data Evidence { devices: Size, reporting: Size, reports: Size }

pub fn Evidence.of(side: [Outcome]) -> Evidence {
  Evidence {
    devices: side.size,
    reporting: side.count(device => device.state == :reporting),
    reports: side.sum(device => if device.state == :reporting { device.reported_days } else { 0 }),
  }
}

pub fn Evidence.in_tally(side: Tally) -> Evidence {
  Evidence { devices: side.size, reporting: side.reporting, reports: side.reports_from_reporting }
}

pub type Shortfall = few_devices | few_days | many_lost

pub fn Evidence.has(self, shortfall: Shortfall, policy: Policy) -> Bool {
  match shortfall {
    :few_devices => @reporting < policy.min_devices
    :few_days => @reports < policy.min_days
    :many_lost => @reporting * 100 < @devices * policy.min_reporting
  }
}

spec fn has_enough_evidence(side: [Outcome], policy: Policy) -> Bool {
  reporting = side.count(device => device.state == :reporting)
  reporting >= policy.min_devices
    and reporting * 100 >= side.size * policy.min_reporting
    and side.sum(device => if device.state == :reporting { device.reported_days } else { 0 })
      >= policy.min_days
}

fn Evidence.is_enough(self, policy: Policy) -> Bool {
  not Shortfall.all.any(shortfall => @has(shortfall, policy))
}

pub spec fn passes_spec(group: ComparisonSpec, policy: Policy) -> Bool {
  has_enough_evidence(group.updated, policy)
    and has_enough_evidence(group.older, policy)
    and (group.pasts is not some(pasts) or pasts.are_enough(policy))
    and recent_rollbacks.is_within_spec(group, policy)
    and every signal: Signal { signals.is_within_spec(signal, group, policy) }
}

pub fn passes(group: Comparison, policy: Policy) -> Bool {
  claim result == passes_spec(group.as_spec(), policy)

  Evidence.of(group.updated).is_enough(policy)
    and Evidence.in_tally(group.older).is_enough(policy)
    and (group.pasts is not some(pasts) or pasts.are_enough(policy))
    and recent_rollbacks.is_within(group, policy)
    and Signal.all.all(signal => signal.is_within(group, policy))
}

pub table Advice | word: Str {
  proceed        | "continue"
  wait           | "wait"
  stop           | "stop"
}

// Fewer lost devices than this are too few to hold the rollout up for a group that isn't required.
const alarming_losses = 5

spec fn far_over_a_limit(group: ComparisonSpec, policy: Policy) -> Bool {
  recent_rollbacks.is_far_over_spec(group, policy)
    or any signal: Signal { signals.is_far_over_spec(signal, group, policy) }
}

// A stop doesn't wait for the updated side to have enough evidence, since firmware that silences
// every device would never give it any.
pub spec fn calls_for_stop(group: ComparisonSpec, policy: Policy) -> Bool {
  far_over_a_limit(group, policy) and group.older.size >= policy.min_devices
}

spec fn many_undone(recent: Recent, policy: Policy) -> Bool {
  recent.rolled_back >= 5
    and recent.kept * 100 < (recent.rolled_back + recent.kept) * policy.min_reporting
}

// What holds the rollout up even in a group that isn't required.
pub spec fn raises_alarm(group: ComparisonSpec, policy: Policy) -> Bool {
  updated = group.updated
  lost = updated.count(device => device.state != :reporting)
  far_over_a_limit(group, policy)
    or lost >= 5 and (updated.size - lost) * 100 < updated.size * policy.min_reporting
    or many_undone(group.recent, policy)
}

fn is_losing_many(kept: Size, lost: Int, policy: Policy) -> Bool {
  lost >= alarming_losses and kept * 100 < (kept + lost) * policy.min_reporting
}

pub fn advice_from(group: Comparison, policy: Policy) -> Advice {
  claim (result == :stop) == calls_for_stop(group.as_spec(), policy)
  claim if not group.is_required {
    (result == :proceed) == not raises_alarm(group.as_spec(), policy)
  }

  claim if passes_spec(group.as_spec(), policy) {
    (result == :proceed) == (group.is_required or not many_undone(group.recent, policy))
  }

  claim if group.is_required and result == :proceed { passes_spec(group.as_spec(), policy) }

  prove every signal: Signal {
    if signals.is_far_over_spec(signal, group.as_spec(), policy) {
      not signals.is_within_spec(signal, group.as_spec(), policy)
    }
  } by {
    signals.far_over_is_over(signal, group.as_spec(), policy)
  }

  if group.is_required and passes(group, policy) { return :proceed }

  is_far_over = recent_rollbacks.is_far_over(group, policy)
    or Signal.all.any(signal => signal.is_far_over(group, policy))
  if is_far_over and group.older.size >= policy.min_devices { return :stop }

  updated = Evidence.of(group.updated)
  is_vanishing = is_losing_many(updated.reporting, updated.devices - updated.reporting, policy)
    or is_losing_many(group.recent.kept, group.recent.rolled_back, policy)
  prove updated.devices - updated.reporting
    == group.updated.count(device => device.state != :reporting)
  if group.is_required or is_far_over or is_vanishing { :wait } else { :proceed }
}

pub fn recommend(groups: [Comparison], policy: Policy) -> Advice {
  claim if result == :proceed {
    every group in groups {
      if group.is_required { passes_spec(group.as_spec(), policy) }
    }
  }

  // It's never while a required group's latest wave is mostly being rolled back.
  claim if result == :proceed and policy.tolerance.per_thousand <= 1000 {
    every group in groups {
      if group.is_required { group.recent.rolled_back <= group.recent.kept }
    }
  }

  // It's never for want of anything to look at.
  claim if result == :proceed {
    any group in groups { group.is_required }
  }

  // Good results are never held back, but by recent rollbacks in a group that isn't required.
  claim if groups.any(group => group.is_required) and every group in groups {
    passes_spec(group.as_spec(), policy)
      and (group.is_required or not many_undone(group.recent, policy))
  } {
    result == :proceed
  }

  // If the required groups pass, only an alarm in another can hold them back, and it always does.
  claim if groups.any(group => group.is_required) and every group in groups {
    if group.is_required { passes_spec(group.as_spec(), policy) }
  } {
    (result == :proceed) == every group in groups {
      group.is_required or not raises_alarm(group.as_spec(), policy)
    }
  }

  // One group that calls for a stop is enough, however well the others did.
  claim (result == :stop) == any group in groups { calls_for_stop(group.as_spec(), policy) }

  if groups.any(group => advice_from(group, policy) == :stop) { return :stop }
  if not groups.any(group => group.is_required) { return :wait }
  if groups.all(group => advice_from(group, policy) == :proceed) { :proceed } else { :wait }
}
