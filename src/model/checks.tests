// Compares the program's logic with the slow model, on generated fleets. Whole runs are compared
// with it in runs/against_the_model.tests.
import ../comparison { Comparison }
import ../recent_rollbacks
import ../report { Report }
import ../signals { Rate, Signal }
import ../verdict
import ./driver { compare, group_of, judged, policy_of }
import ./fleets { Copies, Crowds, Homes, Samples, crowded_fleet, fleet_of, quiet, quiet_pair }
import ./model {
  Choices, HalfDay, Installs, Kinds, Limits, Margin, ModelGroup, Reports, Sample, Version, Warning,
}

const policy = policy_of(Limits {})

fn as_pair(rate: Rate) -> (Int, Int) { (Int(rate.count), Int(rate.exposure)) }

fn expect_the_models_signs(group: Comparison, modeled: ModelGroup, limits: Limits) {
  chosen = policy_of(limits)
  expect Signal.all.map(signal => signal.name) == Warning.all.map(warning => warning.name)
  for signal in Signal.all {
    warning = Warning.from_name(signal.name) else panic("they have the same names")
    sign = modeled.sign(warning)
    expect as_pair(signal.seen(group)) == sign.new_rate
    expect as_pair(group.older.rate(signal)) == warning.rate(modeled.older)
    expect as_pair(signal.old_rate(group)) == sign.old_rate
    expect signal.expected(group, chosen).map(as_pair) == sign.expected
    expect signal.is_far_over(group, chosen) == sign.is_far_over(limits)
  }

  recent = modeled.recent_rollbacks()
  expect as_pair(recent_rollbacks.seen(group)) == recent.new_rate
  expect as_pair(recent_rollbacks.old_rate(group)) == recent.old_rate
  expect recent_rollbacks.is_far_over(group, chosen) == recent.is_far_over(limits)
}

fn expect_the_models_answers(samples: [Sample], choices: Choices) {
  groups = compare(samples, choices)
  modeled = model.model_groups(samples, choices)
  expect groups.map(group => (group.group, group.is_required))
    == modeled.map(group => (group_of(group.kind), group.is_required))

  chosen = policy_of(choices.limits)
  for i, group in groups {
    expect group.moved_on == modeled[i].moved_on
    expect_the_models_signs(group, modeled[i], choices.limits)
    expect verdict.passes(group, chosen) == modeled[i].passes(choices.limits)
    expect verdict.advice_from(group, chosen) == modeled[i].advice(choices.limits)
  }

  expect verdict.recommend(groups, chosen)
    == model.model_advice(modeled, model.empty_days(samples, choices), choices.limits)
}

test "the rates and the recommendation match the model's" (
  drawn: Samples,
  only_previous: Bool,
  required: Kinds,
) {
  for has_baseline in [false, true] {
    for has_later in [false, true] {
      expect_the_models_answers(drawn + quiet_pair, Choices {
        only_previous,
        has_later,
        required,
        has_baseline,
      })
    }
  }
}

test "the answers match the model's for crowds of devices, under any limits" (
  crowds: Crowds,
  on_old: Copies,
  choices: Choices,
) {
  for has_baseline in [false, true] {
    expect_the_models_answers(crowded_fleet(crowds, on_old), Choices { ..choices, has_baseline })
  }
}

test "the answers match the model's for homes with all sorts of pasts" (
  homes: Homes,
  margin: Margin,
) {
  limits = Limits { min_reporting: 10, tolerance: 0, margin: margin / 10 }
  expect_the_models_answers(fleet_of(homes), Choices { limits, has_baseline: true })
}

test "the answers match the model's for every short history with an update and a later release" {
  reports: Reports =
    each([(1, 0), (2, 0), (0, 1)], [(1, 0), (2, 0), none], [(1, 0), none, none], [none, none, none])
  times: List<HalfDay> = [-2, 0, 1, 3, 4, 6]
  for updated_at in times {
    for went_on_at in times {
      for at in times {
        for version in Version.all {
          var sample = quiet([(:candidate, updated_at), (:successor, went_on_at), (version, at)])
          sample.first.reports = reports
          sample.earlier.reports = [(1, 2); 3]
          expect_the_models_answers([sample] + quiet_pair, Choices {
            has_later: true,
            has_baseline: true,
          })
        }
      }
    }
  }
}

// ## What must never happen, whenever a device was updated

// The numbers in a group's row of the overview.
data RowCounts { reporting: Int, silent: Int, rolled_back: Int, moved_on: Int, too_recent: Int }

fn printed_counts(groups: [Comparison], name: Str, has_later_releases: Bool) -> RowCounts {
  findings = Report {
    version: "candidate",
    window: judged,
    policy,
    groups,
    has_later_releases,
    unmatched: 0,
  }

  text = findings.render(verdict.recommend(groups, policy))
  row = text.lines().last_where(line => line.starts_with(name)) else panic("each group has a row")
  match row.words().filter_map(word => word.to_int()) {
    [reporting, silent, rolled_back, moved_on, too_recent, _] if has_later_releases => RowCounts {
      reporting,
      silent,
      rolled_back,
      moved_on,
      too_recent,
    }
    [reporting, silent, rolled_back, too_recent, _] if not has_later_releases => RowCounts {
      reporting,
      silent,
      rolled_back,
      moved_on: 0,
      too_recent,
    }
    else => panic("a row has a count for each column")
  }
}

test "every updated device is shown once, and as rolled back just if it was" (drawn: Samples) {
  samples = drawn + quiet_pair
  choices = Choices { has_later: each(false, true) }
  groups = compare(samples, choices)
  for group in groups {
    members = samples.filter(sample => group_of(sample.kind) == group.group)
    RowCounts { reporting, silent, rolled_back, moved_on, too_recent } =
      printed_counts(groups, "{group.group}", choices.has_later)
    expect rolled_back == members.count(sample => sample.was_rolled_back(choices))
    expect reporting + silent + too_recent
      == members.count(sample => sample.kept_the_update(choices))
    expect reporting + silent + rolled_back + moved_on + too_recent
      == members.count(sample => sample.was_updated())
  }
}

test "it never continues with more rollbacks in all than the margin allows" (wave: List<Installs>) {
  samples = wave.map(installs => quiet(installs)) + quiet_pair
  choices = Choices { has_later: each(false, true) }
  rolled_back = samples.count(sample => sample.was_rolled_back(choices))
  kept = samples.count(sample => sample.kept_the_update(choices))
  if 1000 * rolled_back > policy.tolerance.per_thousand * kept {
    expect verdict.recommend(compare(samples, choices), policy) != :proceed
  }
}
