// Compares the program's logic with a slow model of the rules, on generated fleets. The model
// counts in half days from the start of a three-day window.
import ./comparison { Comparison }
import ./fleet { DayReports, Device, Fleet, Group, Health }
import ./history { Install }
import ./outcome { Rollout }
import ./report { Report }
import ./signals { Rate, Signal, Tolerance }
import ./verdict { Policy }
import ./window { Window }

type Version = ancient | previous | candidate
type HalfDay = Int where -2 <= it <= 7
type Small = Int where 0 <= it <= 2
type Installs = List<(Version, HalfDay)> where it.size <= 3

type Reports = [(Small, Small)?; 3]

table Kind | model: Text | heating: Text {
  t1_gas   | "T1"        | "gas"
  t1_oil   | "T1"        | "oil"
  t2_gas   | "T2"        | "gas"
  t2_oil   | "T2"        | "oil"
}

// What the services send about a device at one time.
data Listing { installs: Installs, reports: Reports }

// `began_on` was installed long ago, and `again` is sent after all the other devices.
data Sample { kind: Kind, began_on: Version?, first: Listing, again: Listing? = none }
type Samples = List<Sample> where it.size <= 8

// The command line's `--old` and `--require`.
data Choices { only_previous: Bool = false, required: Kinds = [] }
type Kinds = List<Kind> where it.size <= 3

fn Sample.first_installs(self) -> List<(Version, Int)> {
  var all = List<(Version, Int)>()
  if @began_on is some(version) { all.push((version, -100)) }
  for (version, half_day) in @first.installs { all.push((version, half_day)) }
  all
}

fn Sample.later_installs(self) -> List<(Version, Int)> {
  later = @again else return []
  later.installs.map(((version, half_day)) => (version, Int(half_day)))
}

// ## The model

fn Sample.all_installs(self) -> List<(Version, Int)> { @first_installs() + @later_installs() }

fn Sample.report(self, day: Int) -> (Small, Small)? {
  var sent = [@first.reports[day]].filter_map(report => report)
  if @again is some(later) and later.reports[day] is some(report) { sent.push(report) }
  (try sent.map(report => report.0).max(), try sent.map(report => report.1).max())
}

fn Sample.version_on(self, day: Int) -> Version? {
  so_far =
    @all_installs().filter(install => install.1 < 2 * day + 2).sorted_by(install => install.1)
  (version, half_day) = try so_far.last()
  if half_day >= 2 * day or so_far.any(other => other.1 == half_day and other.0 != version) {
    return none
  }

  version
}

fn Sample.updated_at(self) -> Int {
  @all_installs().filter(install => install.0 == :candidate).map(install => install.1).min()
    else 1000
}

fn Sample.was_rolled_back(self) -> Bool {
  @all_installs().any(install => install.0 != :candidate and install.1 >= @updated_at())
}

fn Sample.kept_the_update(self) -> Bool {
  @all_installs().any(install => install.0 == :candidate) and not @was_rolled_back()
}

// A device's state, and the report for each of the days that count.
data Judged { state: outcome.State, days: List<(Small, Small)?> }

const three_days: List<Int> = [0, 1, 2]

fn Sample.judge_new(self) -> Judged? {
  if @updated_at() >= 4 { return none }
  days = three_days.filter(day => @version_on(day) == :candidate).map(day => @report(day))
  if @was_rolled_back() { return Judged { state: :rolled_back, days } }

  is_silent = @report(2) is none or days.all(report => report is none)
  Judged { state: if is_silent { :silent } else { :reporting }, days }
}

fn Sample.judge_old(self, first_day: Int, only_previous: Bool) -> Judged? {
  var days = List<(Small, Small)?>()
  for day in first_day..3 {
    version = @version_on(day) else continue
    if 2 * day < @updated_at() and (version == :previous or not only_previous) {
      days.push(@report(day))
    }
  }

  if days.is_empty() or three_days.all(day => @report(day) is none) { return none }
  Judged { state: if days[days.size - 1] is none { :silent } else { :reporting }, days }
}

fn Sample.is_recent(self) -> Bool {
  @all_installs().any(install => install.0 == :candidate) and @updated_at() >= 4
}

// A count and its exposure for each warning sign but the last, in the order of the report.
fn rates(side: [Judged]) -> List<(Int, Int)> {
  days = side.flat_map(device => device.days)
  reports = days.filter_map(report => report)
  [
    (side.count(device => device.state == :silent), side.size),
    (side.count(device => device.state == :rolled_back), side.size),
    (days.size - reports.size, days.size),
    (reports.sum(report => report.0), reports.size),
    (reports.count(report => report.0 != 0), reports.size),
    (reports.sum(report => report.1), reports.size),
    (reports.count(report => report.1 != 0), reports.size),
  ]
}

fn is_enough(side: [Judged]) -> Bool {
  heard = side.filter(device => device.state == :reporting)
  heard.size >= 1 and rates(heard)[3].1 >= 2 and 2 * heard.size >= side.size
}

// The limit is one and a half times the old rate, and one more for each two devices or days.
fn model_passes(updated: [Judged], recent: [Sample], older: [Judged]) -> Bool {
  rolled_back = recent.count(sample => sample.was_rolled_back())
  if rolled_back > (recent.size - rolled_back) / 2 { return false }

  earned = rates(updated.filter(device => device.state == :reporting))
  for i, (old_count, old_exposure) in rates(older) {
    if 2 * rates(updated)[i].0 * old_exposure > earned[i].1 * (3 * old_count + old_exposure) {
      return false
    }
  }

  is_enough(updated) and is_enough(older)
}

// ## The program

const policy = Policy {
  min_devices: 1,
  min_days: 2,
  min_reporting: 50,
  tolerance: Tolerance { percent: 50, per_thousand: 500 },
}

const judged = Window { start: Moment.epoch(), days: 3 }

fn Kind.group(self) -> Group { Group { model: @model, heating: @heating } }

fn Sample.listed(self, id: Int, installs: [(Version, Int)]) -> Device {
  Device {
    id: "{id}",
    model: @kind.model,
    heating: @kind.heating,
    installs: installs.map(((version, half_day)) => {
      Install { version: version.name, at: judged.start + 12h * half_day }
    }),
  }
}

fn send_reports(edit days: List<DayReports>, devices: Fleet, id: Int, reports: Reports) {
  for day, report in reports {
    (restarts, lost) = report else continue
    days[day].add(devices, "{id}", Health { restarts: u32(restarts), lost_connections: u32(lost) })
  }
}

fn compare(samples: [Sample], choices: Choices = Choices {}) -> List<Comparison> {
  var devices = Fleet.new()
  for i, sample in samples { devices.add(sample.listed(i, sample.first_installs())) }
  for i, sample in samples {
    if sample.again is not none { devices.add(sample.listed(i, sample.later_installs())) }
  }

  var days = List.filled(3, DayReports.new(devices))
  for i, sample in samples { send_reports(edit days, devices, i, sample.first.reports) }
  for i, sample in samples {
    if sample.again is some(later) { send_reports(edit days, devices, i, later.reports) }
  }

  var rollout = Rollout { new_version: "candidate" }
  if choices.only_previous { rollout.old_versions.push("previous") }
  comparison.by_group(rollout, judged, devices, days, choices.required.map(kind => kind.group()))
}

fn measured(rate_of: fn(Signal) -> Rate) -> List<(Int, Int)> {
  Signal.all.map(signal => (Int(rate_of(signal).count), Int(rate_of(signal).exposure)))
}

// It began on the previous version, and has nothing to report on any day.
fn quiet(take installs: Installs) -> Sample {
  Sample {
    kind: :t1_gas,
    began_on: :previous,
    first: Listing { installs, reports: [(0, 0), (0, 0), (0, 0)] },
  }
}

// Each fleet has a quiet device on either side, so that its group often has a chance to pass.
const quiet_pair: List<Sample> = [quiet([]), quiet([(:candidate, 0)])]

test "the rates and the recommendation match the model's" (drawn: Samples, choices: Choices) {
  samples = drawn + quiet_pair
  groups = compare(samples, choices)
  kinds = Kind.all.filter(
    kind => choices.required.has(kind) or samples.any(sample => sample.kind == kind)
  )
  expect groups.map(group => group.group) == kinds.map(kind => kind.group())

  var all_pass = true, required_pass = true
  for i, group in groups {
    members = samples.filter(sample => sample.kind == kinds[i])
    expect group.is_required == (choices.required.is_empty() or choices.required.has(kinds[i]))

    new_days = three_days.filter(day => members.any(sample => sample.version_on(day) == :candidate))
    updated = members.filter_map(sample => sample.judge_new())
    older =
      members.filter_map(sample => sample.judge_old(new_days.first() else 0, choices.only_previous))
    recent = members.filter(sample => sample.is_recent())
    recent_rate = (recent.count(sample => sample.was_rolled_back()), recent.size)

    expect measured(signal => signal.seen(group)) == rates(updated) + [recent_rate]
    expect measured(signal => signal.rate(group.older)) == rates(older) + [(0, older.size)]
    expect verdict.passes(group, policy) == model_passes(updated, recent, older)
    all_pass = all_pass and model_passes(updated, recent, older)
    required_pass =
      required_pass and (not group.is_required or model_passes(updated, recent, older))
  }

  is_go = verdict.recommend(groups, policy) == :proceed
  if all_pass == required_pass { expect is_go == all_pass }
}

// ## What must never happen, whenever a device was updated

// The overview's reporting, silent, rolled back and too recent devices, for one group.
fn printed_counts(groups: [Comparison], name: Str) -> List<Int> {
  findings = Report { version: "candidate", window: judged, policy, groups, unmatched: 0 }
  text = findings.render(verdict.recommend(groups, policy))
  row = text.lines().last_where(line => line.starts_with(name)) else panic("each group has a row")
  row.words().filter_map(word => word.to_int()).first_items(4)
}

test "every updated device is shown once, and as rolled back just if it was" (drawn: Samples) {
  samples = drawn + quiet_pair
  groups = compare(samples)
  for group in groups {
    members = samples.filter(sample => sample.kind.group() == group.group)
    [reporting, silent, rolled_back, too_recent] =
      printed_counts(groups, "{group.group}") else panic("a row has four counts")
    expect rolled_back == members.count(sample => sample.was_rolled_back())
    expect reporting + silent + too_recent == members.count(sample => sample.kept_the_update())
  }
}

test "it never continues with more rollbacks in all than the margin allows" (wave: List<Installs>) {
  samples = wave.map(installs => quiet(installs)) + quiet_pair
  rolled_back = samples.count(sample => sample.was_rolled_back())
  kept = samples.count(sample => sample.kept_the_update())
  if 1000 * rolled_back > policy.tolerance.per_thousand * kept {
    expect verdict.recommend(compare(samples), policy) != :proceed
  }
}
