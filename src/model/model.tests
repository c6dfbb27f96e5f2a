// A slow model of the rules, which shares no logic with the program. It counts in half days from
// the start of a three-day window. A baseline is the three days before it.
import ../outcome
import ../verdict { Advice }
import ./exact { Exact }

pub type Version = ancient | previous | candidate | successor
pub type HalfDay = Int where -2 <= it <= 7
type Small = Int where 0 <= it <= 2
pub type Installs = List<(Version, HalfDay)> where it.size <= 3

pub type Reports = [(Small, Small)?; 3]

pub table Kind | model: Text | heating: Text {
  t1_gas       | "T1"        | "gas"
  t1_oil       | "T1"        | "oil"
  t2_gas       | "T2"        | "gas"
  t2_oil       | "T2"        | "oil"
}

// What the services send about a device at one time.
pub data Listing { installs: Installs, reports: Reports }

// What happened to a device during the baseline.
pub data Earlier { install: (Version, EarlierHalfDay)? = none, reports: Reports = [(0, 0); 3] }
type EarlierHalfDay = Int where -7 <= it <= -3

// `began_on` was installed long ago, and `again` is sent after all the other devices.
pub data Sample {
  kind: Kind,
  began_on: Version?,
  earlier: Earlier = Earlier {},
  first: Listing,
  again: Listing? = none,
}

// The command line. The limits' defaults are loose enough for a few devices to pass.
pub data Choices {
  only_previous: Bool = false,
  has_later: Bool = false,
  required: Kinds = [],
  limits: Limits = Limits {},
  has_baseline: Bool = false,
}

pub type Kinds = List<Kind> where it.size <= 3

pub data Limits {
  min_devices: Minimum = 1,
  min_days: Minimum = 2,
  min_reporting: verdict.Percent = 50,
  tolerance: verdict.Percent = 50,
  margin: Margin = 500,
}

type Minimum = Int where 1 <= it <= 24
pub type Margin = Int where 0 <= it <= 600

pub fn Sample.first_installs(self) -> List<(Version, Int)> {
  var all = List<(Version, Int)>()
  if @began_on is some(version) { all.push((version, -100)) }
  if @earlier.install is some((version, half_day)) { all.push((version, half_day)) }
  for (version, half_day) in @first.installs { all.push((version, half_day)) }
  all
}

pub fn Sample.later_installs(self) -> List<(Version, Int)> {
  later = @again else return []
  later.installs.map(((version, half_day)) => (version, Int(half_day)))
}

pub fn Sample.lose_reports(edit self, day: Int) {
  if day < 0 {
    @earlier.reports[day + 3] = none
    return
  }

  @first.reports[day] = none
  if edit @again is some(later) { later.reports[day] = none }
}

// ## The rules

fn Sample.all_installs(self) -> List<(Version, Int)> { @first_installs() + @later_installs() }

fn Sample.report(self, day: Int) -> (Small, Small)? {
  if day < 0 { return @earlier.reports[day + 3] }

  var sent = [@first.reports[day]].filter_map(report => report)
  if @again is some(later) and later.reports[day] is some(report) { sent.push(report) }
  (try sent.map(report => report.0).max(), try sent.map(report => report.1).max())
}

fn Sample.version_on(self, day: Int) -> Version? {
  so_far =
    @all_installs().filter(install => install.1 < 2 * day + 2).sorted_by(install => install.1)
  (version, half_day) = try so_far.last()
  if half_day >= 2 * day or so_far.any(other => other.1 == half_day and other.0 != version) {
    return none
  }

  version
}

fn Sample.updated_at(self) -> Int {
  @all_installs().filter(install => install.0 == :candidate).map(install => install.1).min()
    else 1000
}

pub fn Sample.was_updated(self) -> Bool { @all_installs().any(install => install.0 == :candidate) }

fn Sample.went_on(self, choices: Choices) -> Bool {
  choices.has_later
    and @all_installs().any(install => install.0 == :successor and install.1 > @updated_at())
}

// It plays the history through, and looks for an older version while the new one may be running.
fn Sample.went_back(self) -> Bool {
  var is_on_new = false
  for half_day in @all_installs().map(install => install.1).sorted() {
    versions = @all_installs().filter(install => install.1 == half_day).map(install => install.0)
    if versions.has(:candidate) { is_on_new = true }
    if is_on_new and (versions.has(:ancient) or versions.has(:previous)) { return true }
    if not versions.has(:candidate) { is_on_new = false }
  }

  false
}

pub fn Sample.was_rolled_back(self, choices: Choices) -> Bool {
  if @went_on(choices) { return @went_back() }
  @all_installs().any(install => install.0 != :candidate and install.1 >= @updated_at())
}

fn Sample.has_moved_on(self, choices: Choices) -> Bool {
  since_update = three_days.filter(day => 2 * day > @updated_at())
  is_alive = since_update.is_empty() or since_update.any(day => @report(day) is not none)
  @went_on(choices) and not @went_back() and @first_new_day() is none and is_alive
}

pub fn Sample.kept_the_update(self, choices: Choices) -> Bool {
  @was_updated() and not @was_rolled_back(choices) and not @has_moved_on(choices)
}

fn Choices.is_old(self, version: Version) -> Bool {
  if @only_previous { version == :previous } else { version != :successor or not @has_later }
}

// A device's state, and the report for each of the days that count.
pub data Judged { state: outcome.State, days: List<(Small, Small)?> }

const three_days: List<Int> = [0, 1, 2]
const baseline_days: List<Int> = [-3, -2, -1]

fn Sample.judge_new(self, choices: Choices) -> Judged? {
  if @updated_at() >= 4 or @has_moved_on(choices) { return none }
  days = three_days.filter(day => @version_on(day) == :candidate).map(day => @report(day))
  if @was_rolled_back(choices) { return Judged { state: :rolled_back, days } }

  is_silent = @report(2) is none or days.all(report => report is none)
  Judged { state: if is_silent { :silent } else { :reporting }, days }
}

fn Sample.judge_old(self, first_day: Int, choices: Choices) -> Judged? {
  var days = List<(Small, Small)?>(), was_heard = false
  for day in max(first_day - 1, 0)..3 {
    version = @version_on(day) else continue
    if 2 * day < @updated_at() and choices.is_old(version) {
      if @report(day) is not none { was_heard = true }
      if day >= first_day { days.push(@report(day)) }
    }
  }

  if days.is_empty() or not was_heard { return none }
  Judged { state: if days[days.size - 1] is none { :silent } else { :reporting }, days }
}

fn Sample.is_recent(self, choices: Choices) -> Bool {
  @was_updated() and @updated_at() >= 4 and not @has_moved_on(choices)
}

// The warning signs that judged and old devices can show, in the order of the report.
pub table Warning      | title: Str                    | is_in_reports: Bool {
  silent_devices       | "silent devices"              | false
  rollbacks            | "rollbacks"                   | false
  missed_days          | "days with no report"         | false
  restarts             | "restarts"                    | true
  restart_days         | "days with a restart"         | true
  lost_connections     | "lost connections"            | true
  lost_connection_days | "days with a lost connection" | true
}

// Returns a count and its exposure.
pub fn Warning.rate(self, side: [Judged]) -> (Int, Int) {
  days = side.flat_map(device => device.days)
  reports = days.filter_map(report => report)
  match self {
    :silent_devices => (side.count(device => device.state == :silent), side.size)
    :rollbacks => (side.count(device => device.state == :rolled_back), side.size)
    :missed_days => (days.size - reports.size, days.size)
    :restarts => (reports.sum(report => report.0), reports.size)
    :restart_days => (reports.count(report => report.0 != 0), reports.size)
    :lost_connections => (reports.sum(report => report.1), reports.size)
    :lost_connection_days => (reports.count(report => report.1 != 0), reports.size)
  }
}

fn Warning.count(self, side: [Judged]) -> Int { @rate(side).0 }
fn Warning.exposure(self, side: [Judged]) -> Int { @rate(side).1 }

pub data WithPast { past: Judged, now: Judged }

// A wave's devices, and the old side that it's compared with. `days` has the same for each day on
// which it has reports, unless one of them has too few old reports.
pub data Pairing { devices: List<Judged>, older: List<Judged>, others: List<WithPast> }
pub data Wave { whole: Pairing, days: List<Pairing>? }

fn Sample.first_new_day(self) -> Int? {
  three_days.first_where(day => @version_on(day) == :candidate)
}

fn old_side(members: [Sample], first_day: Int, choices: Choices) -> List<Judged> {
  members.filter_map(sample => sample.judge_old(first_day, choices))
}

fn Sample.is_old_on(self, day: Int, choices: Choices) -> Bool {
  @version_on(day) is some(version) and 2 * day < @updated_at() and choices.is_old(version)
}

fn Sample.on_day(self, day: Int) -> Judged? {
  Judged { state: :reporting, days: [try @report(day)] }
}

fn reports_for(day: Int, samples: [Sample]) -> List<Judged> {
  samples.filter_map(sample => sample.on_day(day))
}

fn with_pasts(samples: [Sample], choices: Choices, judge: fn(Sample) -> Judged?) -> List<WithPast> {
  samples.filter_map(sample => WithPast { past: try sample.past(choices), now: try judge(sample) })
}

fn other_devices(members: [Sample], first_day: Int, choices: Choices) -> List<Sample> {
  members.filter(sample => {
    sample.judge_new(choices) is none and sample.judge_old(first_day, choices) is not none
  })
}

fn model_days(
  wave: [Sample],
  members: [Sample],
  others: [Sample],
  choices: Choices,
) -> List<Pairing>? {
  days = three_days
    .map(day => Pairing {
      devices: reports_for(day, wave.filter(sample => sample.version_on(day) == :candidate)),
      older: reports_for(day, members.filter(sample => sample.is_old_on(day, choices))),
      others: with_pasts(
        others.filter(sample => sample.is_old_on(day, choices)),
        choices,
        sample => sample.on_day(day),
      ),
    })
    .filter(day => not day.devices.is_empty())
  if days.any(day => day.older.size < choices.limits.min_devices) { none } else { days }
}

fn model_waves(members: [Sample], first_day: Int, choices: Choices) -> List<Wave> {
  others = other_devices(members, first_day, choices)
  three_days.filter_map(day => {
    wave = members.filter(sample => {
      sample.first_new_day() == day and sample.judge_new(choices)?.state == :reporting
    })

    if wave.is_empty() { return none }

    has_own = reporting(old_side(members, day, choices)).size >= choices.limits.min_devices
    side_from = if has_own { day } else { first_day }
    whole = Pairing {
      devices: wave.filter_map(sample => sample.judge_new(choices)),
      older: old_side(members, side_from, choices),
      others: with_pasts(others, choices, sample => sample.judge_old(side_from, choices)),
    }

    Wave { whole, days: model_days(wave, members, others, choices) }
  })
}

// A rate in the pasts doesn't go by the state.
fn Sample.past(self, choices: Choices) -> Judged? {
  days = baseline_days.filter(day => @is_old_on(day, choices))
  if days.all(day => @report(day) is none) { return none }
  Judged { state: :reporting, days: days.map(day => @report(day)) }
}

// How many pasts some devices need, and those that they have.
pub data PastKind { needed: Int, pasts: List<Judged> }
pub data ModelPasts { updated: PastKind, other: PastKind, all_judged: List<WithPast> }

fn past_kind(devices: [Sample], choices: Choices) -> PastKind {
  var needed: Int = choices.limits.min_devices
  while 100 * needed < choices.limits.min_reporting * devices.size { needed += 1 }
  PastKind { needed, pasts: devices.filter_map(sample => sample.past(choices)) }
}

fn model_pasts(members: [Sample], first_day: Int, choices: Choices) -> ModelPasts? {
  if not choices.has_baseline { return none }

  all_judged = members.filter(sample => sample.judge_new(choices) is not none)
  ModelPasts {
    updated: past_kind(
      all_judged.filter(sample => sample.judge_new(choices)?.state == :reporting),
      choices,
    ),
    other: past_kind(other_devices(members, first_day, choices), choices),
    all_judged: with_pasts(all_judged, choices, sample => sample.judge_new(choices)),
  }
}

fn ModelPasts.is_short(self) -> Bool {
  [@updated, @other].any(kind => kind.pasts.size < kind.needed)
}

// One group. `recent` says of each recent device whether it was rolled back.
pub data ModelGroup {
  kind: Kind,
  is_required: Bool,
  updated: List<Judged>,
  recent: List<Bool>,
  moved_on: Int,
  older: List<Judged>,
  waves: List<Wave>,
  pasts: ModelPasts?,
}

pub fn model_groups(samples: [Sample], choices: Choices) -> List<ModelGroup> {
  Kind.all.filter_map(kind => {
    members = samples.filter(sample => sample.kind == kind)
    if members.is_empty() and not choices.required.has(kind) { return none }

    new_days = three_days.filter(day => members.any(sample => sample.version_on(day) == :candidate))
    first_day = new_days.first() else 0
    ModelGroup {
      kind,
      is_required: choices.required.is_empty() or choices.required.has(kind),
      updated: members.filter_map(sample => sample.judge_new(choices)),
      recent: members
        .filter(sample => sample.is_recent(choices))
        .map(sample => sample.was_rolled_back(choices)),
      moved_on: members.count(sample => sample.has_moved_on(choices)),
      older: old_side(members, first_day, choices),
      waves: model_waves(members, first_day, choices),
      pasts: model_pasts(members, first_day, choices),
    }
  })
}

pub fn reporting(side: [Judged]) -> List<Judged> {
  side.filter(device => device.state == :reporting)
}

// One warning sign. `earned` is the part of the new exposure that adds to what's allowed, and
// `worst` is the most that one device counts for. `compared_size` is for the standard deviation.
// If the sign is adjusted, it has an `expected` rate, and another for deciding "far over".
pub data Sign {
  old_rate: (Int, Int),
  expected: (Int, Int)? = none,
  expected_for_far_over: (Int, Int)? = none,
  compared_size: Int,
  new_rate: (Int, Int),
  earned: Int,
  worst: Int,
}

// A wave's days weigh as much together as the wave does, so they can stand in for it.
fn ModelGroup.pairings(self, warning: Warning) -> List<Pairing> {
  @waves.flat_map(wave => {
    if warning.is_in_reports and wave.days is some(days) { copy days } else { [wave.whole] }
  })
}

fn rate_on(side: [Judged], warning: Warning) -> Exact? {
  rate = warning.rate(side)
  if rate.1 == 0 { none } else { Exact(rate) }
}

fn ModelGroup.average(self, warning: Warning, rate_of: fn(Pairing) -> Exact?) -> Exact? {
  exact.average(
    @pairings(warning)
      .filter_map(pairing => (warning.exposure(pairing.devices), try rate_of(pairing)))
  )
}

fn ModelGroup.old_rate(self, warning: Warning) -> (Int, Int) {
  parts = @pairings(warning).map(pairing => warning.rate(pairing.older))
  if parts.is_empty() { return warning.rate(@older) }
  if parts.all(part => part == parts[0]) { return parts[0] }
  (@average(warning, pairing => rate_on(pairing.older, warning))
    else panic("some part has a rate")).rounded_up()
}

fn ModelGroup.old_size(self, warning: Warning) -> Int {
  if @waves.is_empty() or warning == :rollbacks { return warning.exposure(@older) }
  @waves.map(wave => warning.exposure(wave.whole.older)).sorted()[0]
}

fn past_rate(pasts: [Judged], warning: Warning) -> (Int, Int) {
  if warning == :silent_devices { Warning.missed_days.rate(pasts) } else { warning.rate(pasts) }
}

fn PastKind.size(self, warning: Warning) -> Int { past_rate(@pasts, warning).1 }

fn if_unchanged(homes: [WithPast], warning: Warning) -> Exact? {
  exact.average(
    homes.map(home => (warning.exposure([home.now]), Exact(past_rate([home.past], warning))))
  )
}

fn ModelGroup.expected(self, warning: Warning, own: Exact) -> (Int, Int) {
  after = @average(warning, pairing => rate_on(pairing.others.map(home => home.now), warning))
    else return own.rounded_up()
  before = @average(warning, pairing => if_unchanged(pairing.others, warning))
    else panic("after has a rate")
  moved = if after.is_below(before) {
    own.times(after).over(before)
  } else {
    own.plus(after).minus(before)
  }

  moved.rounded_up()
}

fn ModelGroup.adjust(self, warning: Warning, plain: Sign) -> Sign {
  known = @pasts else return plain
  if known.is_short() or warning == :rollbacks or plain.old_rate.1 == 0 { return plain }

  own = if_unchanged(known.all_judged.filter(home => home.now.state == :reporting), warning)
    else panic("it has enough pasts")
  all = if_unchanged(known.all_judged, warning) else panic("those are among them")
  Sign {
    ..plain,
    expected: @expected(warning, own),
    expected_for_far_over: @expected(warning, if own.is_below(all) { all } else { own }),
    compared_size: [
      plain.compared_size,
      known.updated.size(warning),
      known.other.size(warning),
    ].sorted()[0],
  }
}

pub fn ModelGroup.sign(self, warning: Warning) -> Sign {
  @adjust(warning, Sign {
    old_rate: @old_rate(warning),
    compared_size: @old_size(warning),
    new_rate: warning.rate(@updated),
    earned: warning.exposure(reporting(@updated)),
    worst: @updated.map(device => warning.count([device])).max() else 0,
  })
}

pub fn ModelGroup.recent_rollbacks(self) -> Sign {
  undone = @recent.count(was_undone => was_undone)
  Sign {
    old_rate: (0, @older.size),
    compared_size: @older.size,
    new_rate: (undone, @recent.size),
    earned: @recent.size - undone,
    worst: 1,
  }
}

fn ModelGroup.signs(self) -> List<Sign> {
  Warning.all.map(warning => @sign(warning)) + [@recent_rollbacks()]
}

fn allowance(rate: (Int, Int), exposure: Int, limits: Limits) -> Int? {
  (count, old_exposure) = rate
  if old_exposure == 0 { return none }

  in_thousandths = 1000 * count + 10 * limits.tolerance * count + limits.margin * old_exposure
  exposure * in_thousandths / old_exposure / 1000
}

pub fn Sign.allowed(self, limits: Limits) -> Int? {
  allowance(@expected else @old_rate, @earned, limits)
}

fn Sign.is_within(self, limits: Limits) -> Bool {
  @allowed(limits) is some(most) and @new_rate.0 <= most
}

pub fn Sign.is_far_over(self, limits: Limits) -> Bool {
  (count, per) = @expected_for_far_over else @old_rate
  most = allowance((count, per), @new_rate.1, limits) else return false
  variance =
    ((@new_rate.0 * per + count * @compared_size) * @new_rate.1).ceil_div(per * @compared_size)
  F64(@new_rate.0 - @worst) > F64(most) + 3.0 * F64(variance).sqrt()
}

pub fn keeps_reporting(side: [Judged], limits: Limits) -> Bool {
  100 * reporting(side).size >= limits.min_reporting * side.size
}

pub fn reports_from(side: [Judged]) -> Int {
  side.sum(device => device.days.count(report => report is not none))
}

fn is_enough(side: [Judged], limits: Limits) -> Bool {
  reporting(side).size >= limits.min_devices
    and reports_from(reporting(side)) >= limits.min_days
    and keeps_reporting(side, limits)
}

pub fn ModelGroup.passes(self, limits: Limits) -> Bool {
  is_enough(@updated, limits)
    and is_enough(@older, limits)
    and not (@pasts is some(known) and known.is_short())
    and @signs().all(sign => sign.is_within(limits))
}

pub fn ModelGroup.advice(self, limits: Limits) -> Advice {
  if @signs().any(sign => sign.is_far_over(limits)) {
    return if @older.size >= limits.min_devices { :stop } else { :wait }
  }

  if @is_required {
    return if @passes(limits) { :proceed } else { :wait }
  }

  kept = @recent.count(was_undone => not was_undone)
  if @recent.size - kept >= 5 and 100 * kept < limits.min_reporting * @recent.size { return :wait }

  lost = @updated.size - reporting(@updated).size
  if lost >= 5 and not keeps_reporting(@updated, limits) { :wait } else { :proceed }
}

pub fn empty_days(samples: [Sample], choices: Choices) -> List<Int> {
  days = if choices.has_baseline { baseline_days + three_days } else { three_days }
  days.filter(day => samples.all(sample => sample.report(day) is none))
}

pub fn model_advice(groups: [ModelGroup], empty_days: [Int], limits: Limits) -> Advice {
  calls = groups.map(group => group.advice(limits))
  if calls.has(:stop) {
    :stop
  } else if calls.has(:wait) or calls.is_empty() or not empty_days.is_empty() {
    :wait
  } else {
    :proceed
  }
}
