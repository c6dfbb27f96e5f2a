// From the histories and reports to the recommendation. The claims here join up those of the other
// modules, so that they're about what was read and not about the counts that were made from it.
import ./comparison { Comparison }
import ./fleet { DayReports, Fleet, Group }
import ./outcome { Rollout }
import ./survey { Survey }
import ./verdict { Advice, Policy }
import ./window { Window }

pub spec fn is_required(found: Survey, required: [Group], group: Group) -> Bool {
  if required.is_empty() { found.has_group([], group) } else { required.has(group) }
}

spec fn passes(found: Survey, group: Group, policy: Policy) -> Bool {
  verdict.acceptable(found.updated(group), found.recent(group), found.older(group), policy)
}

spec fn calls_for_stop(found: Survey, group: Group, policy: Policy) -> Bool {
  verdict.calls_for_stop(found.updated(group), found.recent(group), found.older(group), policy)
}

spec fn raises_alarm(found: Survey, group: Group, policy: Policy) -> Bool {
  verdict.raises_alarm(found.updated(group), found.recent(group), found.older(group), policy)
}

pub spec fn right_advice(found: Survey, required: [Group], policy: Policy) -> Advice {
  if any group: Group {
    found.has_group(required, group) and calls_for_stop(found, group, policy)
  } {
    return :stop
  }

  if not any group: Group { is_required(found, required, group) } { return :wait }

  is_clear = every group: Group {
    if is_required(found, required, group) {
      passes(found, group, policy)
    } else {
      not (found.has_group(required, group) and raises_alarm(found, group, policy))
    }
  }

  if is_clear { :proceed } else { :wait }
}

pub data Assessment { groups: List<Comparison>, advice: Advice }

pub fn assess(
  rollout: Rollout,
  window: Window,
  fleet: Fleet,
  days: [DayReports],
  required: [Group],
  policy: Policy,
) -> Assessment {
  spec found = Survey { rollout, window, fleet, days }

  claim result.advice == right_advice(found, required, policy)
  claim every given in result.groups { found.agrees_with(given) }

  groups = comparison.by_group(rollout, window, fleet, days, required)
  prove every given in groups { found.has_group(required, given.group) }
  prove every group: Group {
    if found.has_group(required, group) {
      any given in groups { given.group == group }
    }
  }

  prove every given in groups {
    given.is_required == is_required(found, required, given.group)
  }

  prove every given in groups {
    verdict.acceptable(given.updated, given.recent, given.older, policy)
      == passes(found, given.group, policy)
  }

  prove every given in groups {
    verdict.calls_for_stop(given.updated, given.recent, given.older, policy)
      == calls_for_stop(found, given.group, policy)
  }

  prove every given in groups {
    verdict.raises_alarm(given.updated, given.recent, given.older, policy)
      == raises_alarm(found, given.group, policy)
  }

  advice = verdict.recommend(groups, policy)
  prove (advice == :stop) == any group: Group {
    found.has_group(required, group) and calls_for_stop(found, group, policy)
  }

  Assessment { groups, advice }
}
