// What a wave is allowed, on generated fleets with any number of waves.
import ./assessment
import ./fleet { DayReports, Device, Fleet, Health }
import ./history { Install }
import ./outcome { Rollout }
import ./signals { Signal, Tolerance }
import ./verdict { Policy }
import ./window { Window }

const week = Window { start: Moment.epoch(), days: 7 }

const policy = Policy {
  min_devices: 1,
  min_days: 1,
  min_reporting: 80,
  tolerance: Tolerance { percent: 20, per_thousand: 2 },
}

type Count = Int where 0 <= it <= 3
type Day = Int where 0 <= it <= 6
type Reports = [(Count, Count)?; 7]

// `first_day` is its first on the new firmware, which it got at noon on the day before.
data Sample { first_day: Day?, reports: Reports }
type Samples = List<Sample> where it.size <= 8

// Returns what's allowed of each sign, with 20 devices for each sample. There are also 20 quiet old
// ones, so every wave has enough old devices of its own.
fn allowed(samples: [Sample]) -> List<i128> {
  var devices = Fleet.new(), sent = List<Reports>()
  for sample in samples + [Sample { first_day: none, reports: [(0, 0); 7] }] {
    var installs: List<Install> = [Install { version: "old", at: week.midnight(-9) }]
    if sample.first_day is some(day) {
      installs.push(Install { version: "new", at: week.midnight(day) - 12h })
    }

    for _ in 0..20 {
      devices.add(Device { id: "{sent.size}", model: "T1", heating: "gas", installs })
      sent.push(sample.reports)
    }
  }

  var days = List.filled(7, DayReports.new(devices))
  for id, reports in sent {
    for day, report in reports {
      (restarts, lost) = report else continue
      days[day].add(devices, "{id}", Health {
        restarts: u32(restarts),
        lost_connections: u32(lost),
      })
    }
  }

  assessed =
    assessment.assess(Rollout { new_version: "new" }, week, devices, days, [], policy, none)
  Signal.all.map(signal => {
    signal.allowed(assessed.groups[0], policy) else panic("there are old devices")
  })
}

// Every other updated device goes silent on the last day, which leaves the old side as it was.
fn with_only_wave(samples: [Sample], first_day: Int) -> List<Sample> {
  var fleet = copy samples
  for edit sample in fleet {
    if sample.first_day is some(day) and day != first_day { sample.reports[6] = none }
  }

  fleet
}

test "nothing from before the day of its update changes what a wave is allowed" (
  samples: Samples,
  first_day: Day,
  trouble: Reports,
) {
  wave = Sample { first_day, reports: [(0, 0); 7] }
  calm = with_only_wave(samples + [wave], first_day)
  var troubled = copy calm
  for edit sample in troubled {
    for day in 0..first_day - 1 { sample.reports[day] = trouble[day] }
  }

  expect allowed(troubled) == allowed(calm)
}

test "waves are allowed together what they would be one by one, but for rounding" (
  samples: Samples,
) {
  singly = List.filled_by(7, first_day => allowed(with_only_wave(samples, first_day)))
  for sign, together in allowed(samples) {
    expect -1 <= together - singly.sum(wave => Int(wave[sign])) < 7
  }
}

// This runs out of time if the fleet is gone through again for each wave.
test "a year with a wave on every day doesn't hold up the run" {
  year = Window { start: Moment.epoch(), days: 366 }
  var devices = Fleet.new()
  for id in 0..20 * 366 {
    var installs: List<Install> = [Install { version: "old", at: year.midnight(-9) }]
    if id < 366 {
      installs.push(Install { version: "new", at: year.midnight(id) - 12h })
    }

    devices.add(Device { id: "{id}", model: "T1", heating: "gas", installs })
  }

  worst = Health { restarts: u32.max_value(), lost_connections: 0 }
  day = DayReports { by_device: List.filled(devices.devices.size, worst), unmatched: Set() }
  assessed = assessment.assess(
    Rollout { new_version: "new" },
    year,
    devices,
    List.filled(366, day),
    [],
    policy,
    none,
  )
  expect assessed.groups[0].waves.size == 366 and assessed.advice == :proceed
}
