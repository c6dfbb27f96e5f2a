// The warning sign that's measured among a group's recent devices. They have no days on the new
// firmware to judge, so it has no waves and no baseline, and they count for no other sign.
import ./comparison { Comparison, ComparisonSpec }
import ./signals { Fraction, Rate }
import ./verdict { Policy }

pub const title = "recent rollbacks"

pub fn seen(group: Comparison) -> Rate {
  Rate { count: group.recent.rolled_back, exposure: group.recent.rolled_back + group.recent.kept }
}

// No device is rolled back from the old firmware. Like any sign, this one has no limit unless there
// are old devices.
pub fn old_rate(group: Comparison) -> Rate { Rate { count: 0, exposure: group.older.size } }

// Only the devices that have kept the new firmware earn it any allowance.
pub fn allowed(group: Comparison, policy: Policy) -> i128? {
  policy.tolerance.allows(old_rate(group), group.recent.kept)
}

pub fn is_within(group: Comparison, policy: Policy) -> Bool {
  claim result == is_within_spec(group.as_spec(), policy)

  allowed(group, policy) is some(most) and group.recent.rolled_back <= most
}

pub fn is_far_over(group: Comparison, policy: Policy) -> Bool {
  claim result == is_far_over_spec(group.as_spec(), policy)

  policy.tolerance.is_far_exceeded(seen(group), 1, old_rate(group), group.older.size)
}

// ## What the claims go by

pub spec fn is_within_spec(group: ComparisonSpec, policy: Policy) -> Bool {
  group.older.size > 0
    and group.recent.rolled_back * 1000 <= group.recent.kept * policy.tolerance.per_thousand
}

pub spec fn is_far_over_spec(group: ComparisonSpec, policy: Policy) -> Bool {
  opaque

  claim if result { not is_within_spec(group, policy) }

  recent = group.recent
  policy.tolerance.is_far_exceeded_spec(
    Fraction { count: recent.rolled_back, exposure: recent.rolled_back + recent.kept },
    1,
    Fraction { count: 0, exposure: group.older.size },
    group.older.size,
  )
}
