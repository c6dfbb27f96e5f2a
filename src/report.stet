// The text that's printed: the recommendation, the groups behind it, and a line for every group.
import printf
import unicode
import ./comparison { Comparison }
import ./pasts { Cohort }
import ./signals { Rate, Signal }
import ./verdict { Advice, Evidence, Policy, Shortfall }
import ./window { Window }

// `unmatched` is how many devices sent reports and have no history.
pub data Report {
  version: Text,
  window: Window,
  policy: Policy,
  groups: List<Comparison>,
  empty_days: List<Size> = [],
  baseline: Window? = none,
  empty_baseline_days: List<Size> = [],
  has_later_releases: Bool = false,
  unmatched: Size,
}

pub fn Report.render(self, advice: Advice) -> Text {
  var heading = "Recommendation: {advice.word}\n"
  heading.add("Firmware {printable(@version)}, judged on {@window} (UTC)")
  var empty_dates = @empty_days.map(day => "{@window.date(day)}")
  if @baseline is some(baseline) {
    heading.add(", with a baseline of {baseline}")
    empty_dates = @empty_baseline_days.map(day => "{baseline.date(day)}") + empty_dates
  }

  heading.add(".\n")
  if not empty_dates.is_empty() { heading.add("No reports for {empty_dates.join(", ")}.\n") }
  if @reason(advice) is some(reason) { heading.add("{reason}\n") }

  var sections: List<Text> = [heading]
  for group in @groups {
    if advice != :proceed and verdict.advice_from(group, @policy) == advice {
      sections.push(explanation(group, @policy))
    }
  }

  if not @groups.is_empty() { sections.push(@overview()) }
  if @unmatched > 0 {
    sections.push(
      "Left out: the reports of {@unmatched.with_noun("device", "devices")} with no history.\n"
    )
  }

  sections.join("\n")
}

fn printable(name: Str) -> Text { printf.replace_control_chars(name) }

// Returns none if no group is responsible, as when it's only the empty days that call for a wait.
fn Report.reason(self, advice: Advice) -> Text? {
  if @groups.is_empty() { return "The installation service lists no devices." }

  responsible = @groups.count(group => verdict.advice_from(group, @policy) == advice)
  if responsible == 0 { return none }

  match advice {
    :proceed => "Every required group has enough evidence and is within its limits."
    :wait => "{responsible.with_noun("group hasn't", "groups haven't")} been shown to be safe."
    :stop => "{responsible.with_noun("group is", "groups are")} doing clearly worse on it."
  }
}

fn explanation(group: Comparison, policy: Policy) -> Text {
  var lines = shortfalls("New", Evidence.of(group.updated), policy)
    + shortfalls("Old", Evidence.of(group.older), policy)
  if group.pasts is some(pasts) {
    lines += missing_pasts("updated", pasts.updated, policy)
      + missing_pasts("other", pasts.other, policy)
  }

  if not group.updated.is_empty() or group.recent.rolled_back > 0 {
    for line in signal_table(group, policy).lines() { lines.push(line) }
  }

  printable("{group.group}") + "\n" + lines.map(line => "  {line}\n").join("")
}

fn shortfalls(side: Str, evidence: Evidence, policy: Policy) -> List<Text> {
  Shortfall.all.filter(shortfall => evidence.has(shortfall, policy)).map(shortfall => {
    "{side} firmware: " + match shortfall {
      :few_devices => "{evidence.reporting} of the {policy.min_devices} reporting devices needed."
      :few_days => "{evidence.reports} of the {policy.min_days} daily reports needed."
      :many_lost => "{evidence.reporting} of {evidence.devices} devices still reporting, and {policy.min_reporting}% have to be."
    }
  })
}

fn missing_pasts(kind: Str, cohort: Cohort, policy: Policy) -> List<Text> {
  if not cohort.is_short(policy) { return [] }
  ["Baseline: {cohort.pasts.size} of the {cohort.needed(policy)} {kind} devices needed."]
}

fn signal_table(group: Comparison, policy: Policy) -> Text {
  has_baseline = group.pasts is not none
  var titles: List<Text> = ["warning sign", "old/1000", "new/1000", "seen", "allowed"]
  if has_baseline { titles.insert(2, "expected/1000") }

  var rows: List<List<Text>> = [titles]
  for signal in Signal.all {
    seen = signal.seen(group)
    if signal == :recent_rollbacks and seen.count == 0 { continue }

    allowed = signal.allowed(group, policy)
    var row: List<Text> = [
      signal.title,
      per_thousand(signal.old_rate(group)),
      per_thousand(seen),
      "{seen.count}",
      allowed.map(most => "{most}") else "-",
    ]
    if has_baseline {
      row.insert(2, signal.expected(group, policy).map(per_thousand) else "-")
    }

    if allowed is not none and not signal.is_within(group, policy) {
      row.push(if signal.is_far_over(group, policy) { "far over" } else { "over" })
    }

    rows.push(row)
  }

  unicode.format_table(rows, List.filled_by(titles.size, i => if i == 0 { :left } else { :right }))
}

fn per_thousand(rate: Rate) -> Text {
  if rate.exposure == 0 { "-" } else { (1000.0 * F64(rate.count) / F64(rate.exposure)).to_fixed(1) }
}

fn Report.overview(self) -> Text {
  var titles: List<Text> = [
    "group", "result", "reporting", "silent", "rolled back", "too recent", "on old",
  ]
  if @has_later_releases { titles.insert(5, "moved on") }

  var rows: List<List<Text>> = [titles]
  for group in @groups {
    var row: List<Text> = [
      "{group.group}",
      result_of(group, @policy),
      "{Evidence.of(group.updated).reporting}",
      "{Signal.silent_devices.rate(group.updated).count}",
      "{group.rolled_back()}",
      "{group.recent.kept}",
      "{group.older.size}",
    ]
    if @has_later_releases { row.insert(5, "{group.moved_on}") }
    rows.push(row)
  }

  var text =
    unicode.format_table(rows, List.filled_by(titles.size, i => if i < 2 { :left } else { :right }))
  for group in @groups {
    if needs_its_baseline(group, @policy) {
      text.add(printable("{group.group}") + " passes only with the baseline.\n")
    }
  }

  text
}

fn needs_its_baseline(group: Comparison, policy: Policy) -> Bool {
  group.pasts is not none
    and result_of(group, policy) == "pass"
    and not verdict.passes(Comparison { ..group, pasts: none }, policy)
}

fn result_of(group: Comparison, policy: Policy) -> Str {
  advice = verdict.advice_from(group, policy)
  if advice != :proceed { return advice.word }
  if verdict.passes(group, policy) { "pass" } else { "not required" }
}
