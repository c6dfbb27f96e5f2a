// A whole run as the model sees it: what the services hold, the command line, and what's printed.
import ./model { Choices, Limits, Reports, Sample, ModelGroup, Sign, Version, Judged, Warning }
import ../thermostats { Thermostat }

// ## What goes in

fn thermostat(
  id: Text,
  sample: Sample,
  installs: [(Version, Int)],
  reports: Reports,
) -> Thermostat {
  Thermostat {
    id,
    model: sample.kind.model,
    heating: sample.kind.heating,
    installs: installs.map(((version, half_day)) => (copy version.name, 12h * half_day)),
    days: as_sent(reports),
    earlier: as_sent(sample.earlier.reports),
    earlier_by: 3,
  }
}

fn as_sent(reports: Reports) -> List<(Int, Int)?> {
  reports.map(report => report.map(counts => (Int(counts.0), Int(counts.1))))
}

// `strangers` is how many more devices report every day, and have no history.
pub fn fleet_for(samples: [Sample], strangers: Size) -> List<Thermostat> {
  var all = List<Thermostat>()
  for i, sample in samples {
    all.push(thermostat("s{i}", sample, sample.first_installs(), sample.first.reports))
  }

  all.grow_by(strangers, Thermostat {
    is_listed: false,
    installs: [],
    days: List.filled(3, (9, 9)),
  })

  for i, sample in samples {
    if sample.again is some(later) {
      all.push(thermostat("s{i}", sample, sample.later_installs(), later.reports))
    }
  }

  all
}

// With this much grace, the judged days are the fakes' first three.
pub fn command_line(choices: Choices) -> Text {
  limits = choices.limits
  var line = "--new candidate --days 3 --grace-hours 144"
  line.add(" --min-devices {limits.min_devices} --min-days {limits.min_days}")
  line.add(" --min-reporting {limits.min_reporting}")
  line.add(" --tolerance {limits.tolerance} --margin {limits.margin}")
  if choices.only_previous { line.add(" --old previous") }
  if choices.has_later { line.add(" --later successor") }
  if choices.has_baseline { line.add(" --baseline 2027-02-17 2027-02-19") }
  for kind in choices.required { line.add(" --require {kind.model} {kind.heating}") }
  line
}

// ## What comes out

// Returns the exit code and the lines that aren't blank, with one space between their columns.
pub fn expected(samples: [Sample], strangers: Size, choices: Choices) -> (Int, List<Text>) {
  limits = choices.limits
  groups = model.model_groups(samples, choices)
  empty_days = model.empty_days(samples, choices)
  advice = model.model_advice(groups, empty_days, limits)
  responsible = groups.filter(group => advice != :proceed and group.advice(limits) == advice)
  count = responsible.size
  (exit_code, word, reason): (Int, Text, Text) = match advice {
    :proceed =>
      (0, "continue", "Every required group has enough evidence and is within its limits.")
    :wait => (
      3,
      "wait",
      "{count} {if count == 1 { "group hasn't" } else { "groups haven't" }} been shown to be safe.",
    )
    :stop => (
      4,
      "stop",
      "{count} {if count == 1 { "group is" } else { "groups are" }} doing clearly worse on it.",
    )
  }

  ending = if choices.has_baseline { ", with a baseline of 2027-02-17 to 2027-02-19." } else { "." }
  var lines: List<Text> = [
    "Recommendation: {word}",
    "Firmware candidate, judged on 2027-02-20 to 2027-02-22 (UTC){ending}",
  ]
  if not empty_days.is_empty() {
    lines.push("No reports for {empty_days.map(day => "2027-02-{20 + day}").join(", ")}.")
  }

  if advice == :proceed or count > 0 { lines.push(reason) }
  for group in responsible { lines.extend(explanation(group, limits)) }
  moved_on = if choices.has_later { "moved on " } else { "" }
  lines.push("group result reporting silent rolled back {moved_on}too recent on old")
  for group in groups { lines.push(overview_row(group, choices)) }
  for i, without in model.model_groups(samples, Choices { ..choices, has_baseline: false }) {
    if result_of(groups[i], limits) == "pass" and result_of(without, limits) != "pass" {
      lines.push("{name(without)} passes only with the baseline.")
    }
  }

  if strangers > 0 {
    lines.push(
      "Left out: the reports of {strangers} device{if strangers == 1 { "" } else { "s" }} with no history."
    )
  }

  (exit_code, lines)
}

fn name(group: ModelGroup) -> Text { "{group.kind.model} / {group.kind.heating}" }

fn explanation(group: ModelGroup, limits: Limits) -> List<Text> {
  var lines = [name(group)]
    + shortfalls("New", group.updated, limits)
    + shortfalls("Old", group.older, limits)
  if group.pasts is some(known) {
    for (title, kind) in [("updated", known.updated), ("other", known.other)] {
      if kind.pasts.size < kind.needed {
        lines.push("Baseline: {kind.pasts.size} of the {kind.needed} {title} devices needed.")
      }
    }
  }

  has_recent_rollbacks = group.recent.has(true)
  if group.updated.is_empty() and not has_recent_rollbacks { return lines }

  has_baseline = group.pasts is not none
  lines.push(
    "warning sign old/1000 {if has_baseline { "expected/1000 " } else { "" }}new/1000 seen allowed"
  )
  for warning in Warning.all {
    lines.push("{warning.title} {sign_row(group.sign(warning), has_baseline, limits)}")
  }

  if has_recent_rollbacks {
    lines.push("recent rollbacks {sign_row(group.recent_rollbacks(), has_baseline, limits)}")
  }

  lines
}

fn shortfalls(title: Str, side: [Judged], limits: Limits) -> List<Text> {
  heard = model.reporting(side)
  days = model.reports_from(heard)
  var lines = List<Text>()
  if heard.size < limits.min_devices {
    lines.push("{heard.size} of the {limits.min_devices} reporting devices needed.")
  }

  if days < limits.min_days {
    lines.push("{days} of the {limits.min_days} daily reports needed.")
  }

  if not model.keeps_reporting(side, limits) {
    lines.push(
      "{heard.size} of {side.size} devices still reporting, and {limits.min_reporting}% have to be."
    )
  }

  lines.map(line => "{title} firmware: {line}")
}

fn sign_row(sign: Sign, has_baseline: Bool, limits: Limits) -> Text {
  adjusted = if has_baseline { " {sign.expected.map(per_thousand) else "-"}" } else { "" }
  counts = "{per_thousand(sign.old_rate)}{adjusted} {per_thousand(sign.new_rate)} {sign.new_rate.0}"
  most = sign.allowed(limits) else return "{counts} -"
  mark = if sign.is_far_over(limits) {
    " far over"
  } else if sign.new_rate.0 > most {
    " over"
  } else {
    ""
  }

  "{counts} {most}{mark}"
}

fn per_thousand(rate: (Int, Int)) -> Text {
  if rate.1 == 0 { "-" } else { (F64(1000 * rate.0) / F64(rate.1)).to_fixed(1) }
}

fn result_of(group: ModelGroup, limits: Limits) -> Str {
  match group.advice(limits) {
    :proceed => if group.passes(limits) { "pass" } else { "not required" }
    :wait => "wait"
    :stop => "stop"
  }
}

fn overview_row(group: ModelGroup, choices: Choices) -> Text {
  reporting = group.updated.count(device => device.state == :reporting)
  silent = group.updated.count(device => device.state == :silent)
  rolled_back = group.updated.count(device => device.state == :rolled_back)
    + group.recent.count(was_undone => was_undone)
  moved_on = if choices.has_later { " {group.moved_on}" } else { "" }
  too_recent = group.recent.count(was_undone => not was_undone)
  counts = "{reporting} {silent} {rolled_back}{moved_on} {too_recent} {group.older.size}"
  "{name(group)} {result_of(group, choices.limits)} {counts}"
}
