// What a wave is allowed, on generated fleets with any number of waves.
import ./assessment
import ./comparison { Comparison }
import ./devices { one_is_enough }
import ./fleet { DayReports, Device, Fleet, Health }
import ./history { Install }
import ./outcome { Rollout }
import ./pasts { Baseline }
import ./recent_rollbacks
import ./signals { Rate, Signal, Tolerance }
import ./verdict { Policy }
import ./window { Window }

const week = Window { start: Moment.epoch(), day_count: 7 }

const policy = one_is_enough

type Count = Int where 0 <= it <= 3
type Day = Int where 0 <= it <= 6
type Reports = [(Count, Count)?; 7]

type Earlier = [(Count, Count)?; 3]

// `first_day` is its first on the new firmware, which it got at noon on the day before. It got a
// later release on the evening of `went_on`. `earlier` has its reports for the baseline.
data Sample {
  first_day: Day?,
  went_on: Day? = none,
  earlier: Earlier = [(0, 0); 3],
  reports: Reports,
}

type Samples = List<Sample> where it.size <= 8

const copies = 20

// `sent` has each sample's reports.
fn day_reports(devices: Fleet, sent: [(Count, Count)?]) -> DayReports {
  var day = DayReports.new(devices)
  for id in 0..copies * sent.size {
    (restarts, lost) = sent[id / copies] else continue
    day.add(devices, "{id}", Health { restarts: u32(restarts), lost_connections: u32(lost) })
  }

  day
}

fn compare(samples: [Sample], has_baseline: Bool = false) -> Comparison {
  var devices = Fleet.new()
  for sample in samples {
    var installs: List<Install> = [Install { version: "old", at: week.midnight(-9) }]
    if sample.first_day is some(day) {
      installs.push(Install { version: "new", at: week.midnight(day) - 12h })
    }

    if sample.went_on is some(day) {
      installs.push(Install { version: "next", at: week.midnight(day) + 18h })
    }

    for _ in 0..copies {
      devices.add(Device { id: "{devices.devices.size}", model: "T1", heating: "gas", installs })
    }
  }

  days = List.filled_by(7, day => day_reports(devices, samples.map(sample => sample.reports[day])))
  baseline = Baseline {
    window: Window { start: week.midnight(-5), day_count: 3 },
    daily_reports: List.filled_by(
      3,
      day => day_reports(devices, samples.map(sample => sample.earlier[day])),
    ),
  }

  rollout = Rollout { new_version: "new", later_versions: ["next"] }
  assessment.assess(
    rollout,
    week,
    devices,
    days,
    [],
    policy,
    if has_baseline { baseline } else { none },
  ).groups[0]
}

// Returns what's allowed of each sign. There are also some quiet old devices, so every wave has
// enough of its own. Their pasts are enough too, however many others have none.
fn allowed(samples: [Sample], has_baseline: Bool = false) -> List<i128> {
  group = compare(samples + [Sample { first_day: none, reports: [(0, 0); 7] }], has_baseline)
  lenient = Policy { ..policy, min_reporting: 0 }
  var limits = Signal.all.map(signal => signal.allowed(group, lenient))
  limits.push(recent_rollbacks.allowed(group, lenient))
  limits.map(most => most else panic("there are old devices"))
}

// Every other updated device goes silent on the last day, which leaves the old side as it was.
fn with_only_wave(samples: [Sample], first_day: Int) -> List<Sample> {
  var fleet = copy samples
  for edit sample in fleet {
    if sample.first_day is some(day) and day != first_day { sample.reports[6] = none }
  }

  fleet
}

test "nothing from before the day of its update changes what a wave is allowed" (
  samples: Samples,
  first_day: Day,
  trouble: Reports,
  earlier: Earlier,
) {
  // The group's old side begins with the pilot, and has a home that's gone after that day.
  wave = Sample { first_day, earlier: [(1, 1); 3], reports: [(0, 0); 7] }
  var leaver = Sample { first_day: none, earlier, reports: [none; 7] }
  leaver.reports[0] = (0, 0)
  calm = with_only_wave(samples + [wave, Sample { ..wave, first_day: 0 }, leaver], first_day)
  var troubled = copy calm
  for edit sample in troubled {
    for day in 0..first_day - 1 { sample.reports[day] = trouble[day] }
  }

  for has_baseline in [false, true] {
    expect allowed(troubled, has_baseline) == allowed(calm, has_baseline)
  }
}

test "waves are allowed together what they would be one by one, but for rounding" (
  samples: Samples,
) {
  singly = List.filled_by(7, first_day => allowed(with_only_wave(samples, first_day)))
  for sign, together in allowed(samples) {
    expect -1 <= together - singly.sum(wave => Int(wave[sign])) < 7
  }
}

// With no tolerance and no margin, that makes their count exactly its limit.
fn expect_their_own_rates(group: Comparison, rate_of: fn(Signal) -> Rate) {
  reporting = group.updated.filter(device => device.state == :reporting)
  strict = Policy { ..policy, tolerance: Tolerance { percent: 0, per_thousand: 0 } }
  for signal in Signal.all.filter(signal => signal.unit == :reports) {
    (found, own) = (rate_of(signal), signal.rate(reporting))
    expect (F64(found.count) / F64(found.exposure) - F64(own.count) / F64(own.exposure)).abs()
      < 0.000_001
    expect signal.allowed(group, strict) == own.count
  }
}

test "if every device has the same days, the old rates are the reporting devices' own" (
  drawn: Samples,
  first_day: Day,
  weather: [(Count, Count); 7],
) {
  var samples = copy drawn
  for day in [first_day, none] {
    samples.push(Sample { first_day: day, reports: [(0, 0); 7] })
  }

  for edit sample in samples {
    for day, counts in weather {
      if sample.reports[day] is not none { sample.reports[day] = counts }
    }
  }

  group = compare(samples)
  expect_their_own_rates(group, signal => signal.old_rate(group))
}

// It has the same counts whenever it reports, and reports for the baseline's first day.
fn Sample.steady(self, counts: (Count, Count)) -> Sample {
  var home = self
  for edit report in home.earlier { report = report.map(_ => counts) }
  for edit report in home.reports { report = report.map(_ => counts) }
  home.earlier[0] = counts
  home
}

type WithCounts = List<(Sample, (Count, Count))> where it.size <= 8

test "if no home ever changes, the expected rates are the reporting devices' own" (
  homes: WithCounts,
  first_day: Day,
  counts: (Count, Count),
) {
  var samples = homes.map(((sample, its_own)) => sample.steady(its_own))
  for day in [first_day, none] {
    samples.push(Sample { first_day: day, reports: [(0, 0); 7] }.steady(counts))
  }

  group = compare(samples, has_baseline: true)
  expect_their_own_rates(
    group,
    signal => signal.expected(group, policy) else panic("all have pasts"),
  )
}

// This runs out of time if the fleet is gone through again for each wave.
test "a year with a wave on every day doesn't hold up the run" {
  year = Window { start: Moment.epoch(), day_count: 366 }
  var devices = Fleet.new()
  for id in 0..20 * 366 {
    var installs: List<Install> = [Install { version: "old", at: year.midnight(-9) }]
    if id < 366 {
      installs.push(Install { version: "new", at: year.midnight(id) - 12h })
    }

    devices.add(Device { id: "{id}", model: "T1", heating: "gas", installs })
  }

  worst = Health { restarts: u32.max_value(), lost_connections: 0 }
  day = DayReports { by_device: List.filled(devices.devices.size, worst), unmatched: Set() }
  assessed = assessment.assess(
    Rollout { new_version: "new" },
    year,
    devices,
    List.filled(366, day),
    [],
    policy,
    each(none, Baseline {
      window: Window { start: year.midnight(-5), day_count: 3 },
      daily_reports: List.filled(3, day),
    }),
  )
  expect assessed.groups[0].waves.size == 366 and assessed.advice == :proceed
}
