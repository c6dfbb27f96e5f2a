// The text that's printed: the recommendation, the groups behind it, and a line for every group.
import printf
import unicode { Align }
import ./comparison { Comparison }
import ./pasts { Cohort }
import ./recent_rollbacks
import ./signals { Rate, Signal }
import ./verdict { Advice, Evidence, Policy, Shortfall }
import ./window { Window }

// `unmatched` is how many devices sent reports and have no history.
pub data Report {
  version: Text,
  window: Window,
  policy: Policy,
  groups: List<Comparison>,
  empty_days: List<Size> = [],
  baseline: Window? = none,
  empty_baseline_days: List<Size> = [],
  has_later_releases: Bool = false,
  unmatched: Size,
}

pub fn Report.render(self, advice: Advice) -> Text {
  var heading = "Recommendation: {advice.word}\n"
  heading.add("Firmware {printable(@version)}, judged on {@window} (UTC)")
  var empty_dates = @empty_days.map(day => "{@window.date(day)}")
  if @baseline is some(baseline) {
    heading.add(", with a baseline of {baseline}")
    empty_dates = @empty_baseline_days.map(day => "{baseline.date(day)}") + empty_dates
  }

  heading.add(".\n")
  if not empty_dates.is_empty() { heading.add("No reports for {empty_dates.join(", ")}.\n") }
  if @reason(advice) is some(reason) { heading.add("{reason}\n") }

  var sections: List<Text> = [heading]
  for group in @groups {
    if advice != :proceed and verdict.advice_from(group, @policy) == advice {
      sections.push(explanation(group, @policy))
    }
  }

  if not @groups.is_empty() { sections.push(@overview()) }
  if @unmatched > 0 {
    sections.push(
      "Left out: the reports of {@unmatched.with_noun("device", "devices")} with no history.\n"
    )
  }

  sections.join("\n")
}

fn printable(name: Str) -> Text { printf.replace_control_chars(name) }

// Returns none if no group is responsible, as when it's only the empty days that call for a wait.
fn Report.reason(self, advice: Advice) -> Text? {
  if @groups.is_empty() { return "The installation service lists no devices." }

  responsible = @groups.count(group => verdict.advice_from(group, @policy) == advice)
  if responsible == 0 { return none }

  match advice {
    :proceed => "Every required group has enough evidence and is within its limits."
    :wait => "{responsible.with_noun("group hasn't", "groups haven't")} been shown to be safe."
    :stop => "{responsible.with_noun("group is", "groups are")} doing clearly worse on it."
  }
}

fn explanation(group: Comparison, policy: Policy) -> Text {
  var lines = shortfalls("New", Evidence.of(group.updated), policy)
    + shortfalls("Old", Evidence.in_tally(group.older), policy)
  if group.pasts is some(pasts) {
    lines += missing_pasts("updated", pasts.updated, policy)
      + missing_pasts("other", pasts.other, policy)
  }

  if not group.updated.is_empty() or group.recent.rolled_back > 0 {
    for line in signal_table(group, policy).lines() { lines.push(line) }
  }

  printable("{group.group}") + "\n" + lines.map(line => "  {line}\n").join("")
}

fn shortfalls(side: Str, evidence: Evidence, policy: Policy) -> List<Text> {
  Shortfall.all.filter(shortfall => evidence.has(shortfall, policy)).map(shortfall => {
    "{side} firmware: " + match shortfall {
      :few_devices => "{evidence.reporting} of the {policy.min_devices} reporting devices needed."
      :few_days => "{evidence.reports} of the {policy.min_days} daily reports needed."
      :many_lost => "{evidence.reporting} of {evidence.devices} devices still reporting, and {policy.min_reporting}% have to be."
    }
  })
}

fn missing_pasts(kind: Str, cohort: Cohort, policy: Policy) -> List<Text> {
  if not cohort.is_short(policy) { return [] }
  ["Baseline: {cohort.pasts.size} of the {cohort.needed(policy)} {kind} devices needed."]
}

// ## A group's warning signs

table SignColumn | title: Str      | align: Align {
  sign           | "warning sign"  | :left
  old_rate       | "old/1000"      | :right
  expected       | "expected/1000" | :right
  new_rate       | "new/1000"      | :right
  seen           | "seen"          | :right
  allowed        | "allowed"       | :right
}

data SignRow {
  title: Str,
  old_rate: Rate,
  expected: Rate?,
  seen: Rate,
  allowed: i128?,
  is_within: Bool,
  is_far_over: Bool,
}

fn SignRow.of(signal: Signal, group: Comparison, policy: Policy) -> SignRow {
  is_within = signal.is_within(group, policy)
  SignRow {
    title: signal.title,
    old_rate: signal.old_rate(group),
    expected: signal.expected(group, policy),
    seen: signal.seen(group),
    allowed: signal.allowed(group, policy),
    is_within,
    is_far_over: not is_within and signal.is_far_over(group, policy),
  }
}

fn SignRow.of_recent_rollbacks(group: Comparison, policy: Policy) -> SignRow {
  SignRow {
    title: recent_rollbacks.title,
    old_rate: recent_rollbacks.old_rate(group),
    expected: none,
    seen: recent_rollbacks.seen(group),
    allowed: recent_rollbacks.allowed(group, policy),
    is_within: recent_rollbacks.is_within(group, policy),
    is_far_over: recent_rollbacks.is_far_over(group, policy),
  }
}

fn SignRow.cell(self, column: SignColumn) -> Text {
  match column {
    :sign => @title
    :old_rate => per_thousand(@old_rate)
    :expected => @expected.map(per_thousand) else "-"
    :new_rate => per_thousand(@seen)
    :seen => "{@seen.count}"
    :allowed => @allowed.map(most => "{most}") else "-"
  }
}

fn signal_table(group: Comparison, policy: Policy) -> Text {
  var signs = Signal.all.map(signal => SignRow.of(signal, group, policy))
  if group.recent.rolled_back > 0 { signs.push(SignRow.of_recent_rollbacks(group, policy)) }

  columns = SignColumn.all.filter(column => column != :expected or group.pasts is not none)
  var rows: List<List<Text>> = [columns.map(column => copy column.title)]
  for row in signs {
    var cells = columns.map(column => row.cell(column))
    if row.allowed is not none and not row.is_within {
      cells.push(if row.is_far_over { "far over" } else { "over" })
    }

    rows.push(cells)
  }

  unicode.format_table(rows, columns.map(column => column.align))
}

fn per_thousand(rate: Rate) -> Text {
  if rate.exposure == 0 { "-" } else { (1000.0 * F64(rate.count) / F64(rate.exposure)).to_fixed(1) }
}

// ## The table of groups

table GroupColumn | title: Str    | align: Align {
  group           | "group"       | :left
  result          | "result"      | :left
  reporting       | "reporting"   | :right
  silent          | "silent"      | :right
  rolled_back     | "rolled back" | :right
  moved_on        | "moved on"    | :right
  too_recent      | "too recent"  | :right
  on_old          | "on old"      | :right
}

table GroupResult | word: Str {
  pass            | "pass"
  not_required    | "not required"
  wait            | "wait"
  stop            | "stop"
}

fn result_of(group: Comparison, policy: Policy) -> GroupResult {
  match verdict.advice_from(group, policy) {
    :proceed => if verdict.passes(group, policy) { :pass } else { :not_required }
    :wait => :wait
    :stop => :stop
  }
}

fn GroupColumn.cell(self, group: Comparison, group_result: GroupResult) -> Text {
  match self {
    :group => "{group.group}"
    :result => group_result.word
    :reporting => "{Evidence.of(group.updated).reporting}"
    :silent => "{Signal.silent_devices.rate(group.updated).count}"
    :rolled_back => "{group.rolled_back()}"
    :moved_on => "{group.moved_on}"
    :too_recent => "{group.recent.kept}"
    :on_old => "{group.older.size}"
  }
}

fn Report.overview(self) -> Text {
  columns = GroupColumn.all.filter(column => column != :moved_on or @has_later_releases)
  var rows: List<List<Text>> = [columns.map(column => copy column.title)], notes = ""
  for group in @groups {
    group_result = result_of(group, @policy)
    rows.push(columns.map(column => column.cell(group, group_result)))
    if group_result == :pass and needs_its_baseline(group, @policy) {
      notes.add(printable("{group.group}") + " passes only with the baseline.\n")
    }
  }

  unicode.format_table(rows, columns.map(column => column.align)) + notes
}

fn needs_its_baseline(group: Comparison, policy: Policy) -> Bool {
  group.pasts is not none and not verdict.passes(Comparison { ..group, pasts: none }, policy)
}
