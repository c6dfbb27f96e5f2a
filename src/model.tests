// Compares the program's logic with a slow model of the rules, on generated fleets. The model
// counts in half days from the start of a three-day window.
import ./comparison { Comparison }
import ./fleet { DayReports, Device, Fleet, Health }
import ./history { Install }
import ./outcome { Rollout }
import ./report { Report }
import ./signals { Rate, Signal, Tolerance }
import ./verdict { Policy }
import ./window { Window }

type Version = ancient | previous | candidate
type HalfDay = Int where -2 <= it <= 7
type Small = Int where 0 <= it <= 2
type Installs = List<(Version, HalfDay)> where it.size <= 3

data Sample { is_oil: Bool, installs: Installs, reports: [(Small, Small)?; 3] }
type Samples = List<Sample> where it.size <= 8

// Every sample began on the previous version, long ago.
fn Sample.all_installs(self) -> List<(Version, Int)> {
  var all: List<(Version, Int)> = [(:previous, -100)]
  for (version, half_day) in @installs { all.push((version, half_day)) }
  all
}

// ## The model

fn Sample.version_on(self, day: Int) -> Version? {
  so_far =
    @all_installs().filter(install => install.1 < 2 * day + 2).sorted_by(install => install.1)
  (version, half_day) = try so_far.last()
  if half_day >= 2 * day or so_far.any(other => other.1 == half_day and other.0 != version) {
    return none
  }

  version
}

fn Sample.updated_at(self) -> Int {
  @all_installs().filter(install => install.0 == :candidate).map(install => install.1).min()
    else 1000
}

fn Sample.was_rolled_back(self) -> Bool {
  @installs.any(install => install.0 != :candidate and install.1 >= @updated_at())
}

fn Sample.kept_the_update(self) -> Bool {
  @installs.any(install => install.0 == :candidate) and not @was_rolled_back()
}

// A device's state, and the report for each of the days that count.
data Judged { state: outcome.State, days: List<(Small, Small)?> }

const three_days: List<Int> = [0, 1, 2]

fn Sample.judge_new(self) -> Judged? {
  if @updated_at() >= 4 { return none }
  days = three_days.filter(day => @version_on(day) == :candidate).map(day => @reports[day])
  if @was_rolled_back() { return Judged { state: :rolled_back, days } }

  is_silent = @reports[2] is none or days.all(report => report is none)
  Judged { state: if is_silent { :silent } else { :reporting }, days }
}

fn Sample.judge_old(self, first_day: Int, only_previous: Bool) -> Judged? {
  var days = List<(Small, Small)?>()
  for day in first_day..3 {
    version = @version_on(day) else continue
    if 2 * day < @updated_at() and (version == :previous or not only_previous) {
      days.push(@reports[day])
    }
  }

  if days.is_empty() or @reports.all(report => report is none) { return none }
  Judged { state: if days[days.size - 1] is none { :silent } else { :reporting }, days }
}

fn Sample.is_recent(self) -> Bool {
  @installs.any(install => install.0 == :candidate) and @updated_at() >= 4
}

// A count and its exposure for each warning sign but the last, in the order of the report.
fn rates(side: [Judged]) -> List<(Int, Int)> {
  days = side.flat_map(device => device.days)
  reports = days.filter_map(report => report)
  [
    (side.count(device => device.state == :silent), side.size),
    (side.count(device => device.state == :rolled_back), side.size),
    (days.size - reports.size, days.size),
    (reports.sum(report => report.0), reports.size),
    (reports.count(report => report.0 != 0), reports.size),
    (reports.sum(report => report.1), reports.size),
    (reports.count(report => report.1 != 0), reports.size),
  ]
}

fn is_enough(side: [Judged]) -> Bool {
  heard = side.filter(device => device.state == :reporting)
  heard.size >= 1 and rates(heard)[3].1 >= 2 and 2 * heard.size >= side.size
}

// The limit is one and a half times the old rate, and one more for each two devices or days.
fn model_passes(updated: [Judged], recent: [Sample], older: [Judged]) -> Bool {
  rolled_back = recent.count(sample => sample.was_rolled_back())
  if rolled_back > (recent.size - rolled_back) / 2 { return false }

  earned = rates(updated.filter(device => device.state == :reporting))
  for i, (old_count, old_exposure) in rates(older) {
    if 2 * rates(updated)[i].0 * old_exposure > earned[i].1 * (3 * old_count + old_exposure) {
      return false
    }
  }

  is_enough(updated) and is_enough(older)
}

// ## The program

const policy = Policy {
  min_devices: 1,
  min_days: 2,
  min_reporting: 50,
  tolerance: Tolerance { percent: 50, per_thousand: 500 },
}

const judged = Window { start: Moment.epoch(), days: 3 }

fn compare(samples: [Sample], only_previous: Bool) -> List<Comparison> {
  var devices = Fleet.new()
  for i, sample in samples {
    installs = sample.all_installs().map(((version, half_day)) => {
      Install { version: version.name, at: judged.start + 12h * half_day }
    })

    heating = if sample.is_oil { "oil" } else { "gas" }
    devices.add(Device { id: "{i}", model: "T1", heating, installs })
  }

  var days = List.filled(3, DayReports.new(devices))
  for i, sample in samples {
    for day, report in sample.reports {
      (restarts, lost) = report else continue
      days[day].add(devices, "{i}", Health { restarts: u32(restarts), lost_connections: u32(lost) })
    }
  }

  var rollout = Rollout { new_version: "candidate" }
  if only_previous { rollout.old_versions.push("previous") }
  comparison.by_group(rollout, judged, devices, days, [])
}

fn measured(rate_of: fn(Signal) -> Rate) -> List<(Int, Int)> {
  Signal.all.map(signal => (Int(rate_of(signal).count), Int(rate_of(signal).exposure)))
}

// Each fleet has a quiet device on either side, so that its group often has a chance to pass.
const quiet_pair: List<Sample> = [
  Sample { is_oil: false, installs: [], reports: [(0, 0), (0, 0), (0, 0)] },
  Sample { is_oil: false, installs: [(:candidate, 0)], reports: [(0, 0), (0, 0), (0, 0)] },
]

test "the rates and the recommendation match the model's" (drawn: Samples, only_previous: Bool) {
  samples = drawn + quiet_pair
  groups = compare(samples, only_previous)
  expect groups.size == if drawn.any(sample => sample.is_oil) { 2 } else { 1 }

  var all_pass = true
  for group in groups {
    members = samples.filter(sample => sample.is_oil == (group.group.heating == "oil"))
    new_days = three_days.filter(day => members.any(sample => sample.version_on(day) == :candidate))
    updated = members.filter_map(sample => sample.judge_new())
    older = members.filter_map(sample => sample.judge_old(new_days.first() else 0, only_previous))
    recent = members.filter(sample => sample.is_recent())
    recent_rate = (recent.count(sample => sample.was_rolled_back()), recent.size)

    expect measured(signal => signal.seen(group)) == rates(updated) + [recent_rate]
    expect measured(signal => signal.rate(group.older)) == rates(older) + [(0, older.size)]
    expect verdict.passes(group, policy) == model_passes(updated, recent, older)
    all_pass = all_pass and model_passes(updated, recent, older)
  }

  expect (verdict.recommend(groups, policy) == :proceed) == all_pass
}

// ## What must never happen, whenever a device was updated

// The overview's reporting, silent, rolled back and too recent devices, for one group.
fn printed_counts(groups: [Comparison], name: Str) -> List<Int> {
  findings = Report { version: "candidate", window: judged, policy, groups, unmatched: 0 }
  text = findings.render(verdict.recommend(groups, policy))
  row = text.lines().last_where(line => line.starts_with(name)) else panic("each group has a row")
  row.words().filter_map(word => word.to_int()).first_items(4)
}

test "every updated device is shown once, and as rolled back just if it was" (drawn: Samples) {
  samples = drawn + quiet_pair
  groups = compare(samples, false)
  for group in groups {
    members = samples.filter(sample => sample.is_oil == (group.group.heating == "oil"))
    [reporting, silent, rolled_back, too_recent] =
      printed_counts(groups, "{group.group}") else panic("a row has four counts")
    expect rolled_back == members.count(sample => sample.was_rolled_back())
    expect reporting + silent + too_recent == members.count(sample => sample.kept_the_update())
  }
}

test "it never continues with more rollbacks in all than the margin allows" (wave: List<Installs>) {
  samples = wave.map(installs => Sample { ..quiet_pair[0], installs }) + quiet_pair
  rolled_back = samples.count(sample => sample.was_rolled_back())
  kept = samples.count(sample => sample.kept_the_update())
  if 1000 * rolled_back > policy.tolerance.per_thousand * kept {
    expect verdict.recommend(compare(samples, false), policy) != :proceed
  }
}
