// How a group's devices were doing before their update. Those that are updated first aren't a fair
// sample, so the old firmware's rates alone don't say what to expect of them.
import ./fleet { DayReports }
import ./outcome { Outcome }
import ./signals { Home, Homes, Past, Tally }
import ./verdict { Policy }
import ./window { Window }

// Some days from before the judged ones, and the reports for each.
pub data Baseline { window: Window, daily_reports: List<DayReports> }

// The pasts of some of a group's devices. `devices` also counts those that have none.
pub data Cohort { devices: Size = 0, pasts: Tally = Tally.new() }

// `updated` is the group's reporting judged devices, and `other` is those on its old side that
// aren't judged. `reporting` sets each updated past beside that device's time on the new firmware,
// and `judged` does so for the silent and rolled-back devices as well.
pub data Pasts {
  updated: Cohort = Cohort {},
  other: Cohort = Cohort {},
  reporting: Homes = Homes.new(),
  judged: Homes = Homes.new(),
}

// The same, as the claims see them.
pub spec data CohortSpec { devices: Int, pasts: [Outcome] }

pub spec data PastsSpec {
  updated: CohortSpec,
  other: CohortSpec,
  reporting: [Home],
  judged: [Home],
}

spec fn Cohort.as_spec(self) -> CohortSpec {
  CohortSpec { devices: @devices, pasts: @pasts.devices }
}

pub spec fn Pasts.as_spec(self) -> PastsSpec {
  PastsSpec {
    updated: @updated.as_spec(),
    other: @other.as_spec(),
    reporting: @reporting.homes,
    judged: @judged.homes,
  }
}

pub spec fn CohortSpec.plus(self, past: Outcome?) -> CohortSpec {
  CohortSpec {
    devices: @devices + 1,
    pasts: @pasts + if past is some(known) { [known] } else { [] },
  }
}

pub spec fn PastsSpec.plus(
  self,
  past: Outcome?,
  on_new: Outcome?,
  is_on_old_side: Bool,
) -> PastsSpec {
  opaque

  is_reporting = on_new?.state == :reporting
  home: [Home] = if past is some(known) and on_new is some(now) {
    [Home { past: known, now }]
  } else {
    []
  }

  PastsSpec {
    updated: if is_reporting { @updated.plus(past) } else { @updated },
    other: if on_new is none and is_on_old_side { @other.plus(past) } else { @other },
    reporting: if is_reporting { @reporting + home } else { @reporting },
    judged: @judged + home,
  }
}

fn Cohort.add(edit self, past: Past?) {
  claim @as_spec() == (old self).as_spec().plus(past?.outcome)

  @devices += 1
  if past is some(known) { @pasts.add(known.outcome) }
}

// `on_new` is how the device fared on the new firmware, if it's judged.
pub fn Pasts.add(edit self, past: Past?, on_new: Outcome?, is_on_old_side: Bool) {
  claim @as_spec() == (old self).as_spec().plus(past?.outcome, on_new, is_on_old_side)

  now = on_new else {
    if is_on_old_side { @other.add(past) }
    return
  }

  if now.state == :reporting { @updated.add(past) }
  known = past else return
  @judged.add(known, now)
  if now.state == :reporting { @reporting.add(known, now) }
}

// ## Enough pasts

pub fn Cohort.needed(self, policy: Policy) -> Int {
  max(policy.min_devices, (@devices * policy.min_reporting).ceil_div(100))
}

pub fn Cohort.is_short(self, policy: Policy) -> Bool { @pasts.size < @needed(policy) }

pub spec fn CohortSpec.has_enough(self, policy: Policy) -> Bool {
  @pasts.size >= policy.min_devices and @pasts.size * 100 >= @devices * policy.min_reporting
}

pub spec fn PastsSpec.are_enough(self, policy: Policy) -> Bool {
  @updated.has_enough(policy) and @other.has_enough(policy)
}

pub fn Pasts.are_enough(self, policy: Policy) -> Bool {
  claim result == @as_spec().are_enough(policy)

  not @updated.is_short(policy) and not @other.is_short(policy)
}
