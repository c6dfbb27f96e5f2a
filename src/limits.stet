// How much of each warning sign a group's updated devices may show.
part of signals

// The limit on a new rate is the old or expected rate, plus `percent` of it, plus `per_thousand`.
pub data Tolerance { percent: u16, per_thousand: u16 }

// Returns the highest count that's within the limit, or none if there's no old rate to set one.
pub fn Tolerance.allows(self, usual: Rate, exposure: Size) -> i128? {
  claim (result is none) == (usual.exposure == 0)
  claim if result is some(most) {
    most
      == exposure * (usual.count * (100 + @percent) * 10 + usual.exposure * @per_thousand)
        / (1000 * usual.exposure)
  }

  claim if usual.count == 0 and result is some(most) { most == exposure * @per_thousand / 1000 }

  if usual.exposure == 0 { return none }
  scaled = i128(usual.count) * (100 + Int(@percent)) * 10 + i128(usual.exposure) * @per_thousand
  i128(exposure) * scaled / (1000 * i128(usual.exposure))
}

// The rate on the new firmware.
pub fn Signal.seen(self, group: Comparison) -> Rate { @rate(group.updated) }

// Everything that went wrong on an updated device counts against the new firmware, but only those
// that are still reporting earn it any allowance.
fn Signal.earned(self, group: Comparison) -> Size {
  claim result == measured_over(self, group.updated.filter(device => device.state == :reporting))

  group.updated.sum(device => if device.state == :reporting { @exposure(device) } else { 0 })
}

pub fn Signal.allowed(self, group: Comparison, policy: Policy) -> i128? {
  policy.tolerance.allows(@limit_rate(group, policy), @earned(group))
}

pub fn Signal.is_within(self, group: Comparison, policy: Policy) -> Bool {
  claim result == is_within_spec(self, group.as_spec(), policy)

  @allowed(group, policy) is some(most) and @seen(group).count <= most
}

// ## What the claims go by

// The new rate is at most the limit, with both sides multiplied out so that nothing is rounded.
pub spec fn is_within_spec(signal: Signal, group: ComparisonSpec, policy: Policy) -> Bool {
  tolerance = policy.tolerance
  updated = group.updated
  new_count = events(signal, updated)
  new_exposure = measured_over(signal, updated.filter(device => device.state == :reporting))
  Fraction { count: old_count, exposure: old_exposure } = limit_rate_spec(signal, group, policy)
  old_exposure > 0
    and new_count * (1000 * old_exposure)
      <= new_exposure
        * (old_count * (100 + tolerance.percent) * 10 + old_exposure * tolerance.per_thousand)
}
