// Made-up thermostats, for the fake services to list and report on. A test begins on 2027-03-01 at
// 09:00 UTC, so by default the judged days are February 20 to 26.

// ## Times
// They count from the first judged day's midnight.

// At 10:00 on a judged day. They're numbered from 1 to 7.
pub fn on_day(day: Int) -> Duration { 24h * (day - 1) + 10h }

// At 10:00, counting back from the day of the run.
pub fn days_ago(days: Int) -> Duration { on_day(10 - days) }

pub const run_begins = days_ago(0) - 1h
pub const years_ago = days_ago(1000)

// The ten days that end 30 days ago.
pub const with_baseline = "--baseline 2027-01-21 2027-01-30"

// ## Thermostats

// The restarts and lost connections for each day, and none for a day with no report.
pub type Reports = List<(Int, Int)?>

// `days` begins with the first judged day, and `earlier` with a baseline that begins `earlier_by`
// days before that. Two with the same `id` are one device that's sent twice, and one that isn't
// listed only sends reports.
pub data Thermostat {
  id: Text? = none,
  is_listed: Bool = true,
  model: Text = "T1",
  heating: Text = "gas",
  installs: List<(Text, Duration)>,
  days: Reports,
  earlier: Reports = [],
  earlier_by: Int = 30,
}

pub fn Thermostat.report(self, day: Int) -> (Int, Int)? {
  try if day < 0 { @earlier.get(day + @earlier_by) } else { @days.get(day) }
}

// It reports on every judged day and baseline day, with no restarts and no lost connections.
pub const old_home = Thermostat {
  installs: [("1.9", years_ago)],
  days: List.filled(7, (0, 0)),
  earlier: List.filled(10, (0, 0)),
}

pub const pilot = old_home.gets("2.0", days_ago(20))

pub fn Thermostat.gets(self, version: Str, at: Duration) -> Thermostat {
  var device = self
  device.installs.push((version, at))
  device
}

// It has had this version for years, and no other.
pub fn Thermostat.only_had(self, version: Str) -> Thermostat {
  Thermostat { ..self, installs: [(version, years_ago)] }
}

pub fn Thermostat.heated_by(self, heating: Str) -> Thermostat { Thermostat { ..self, heating } }

// ## What they report

// There's a mark for each day. A dash is no report, and a digit is the one that `report` makes.
fn marked(marks: Str, report: fn(Int) -> (Int, Int)) -> Reports {
  marks.bytes.map(mark => report(Int(try mark.to_digit(10))))
}

// These two replace the judged days' reports. A digit is that many, multiplied by `times`, and the
// other count is zero.
pub fn Thermostat.restarts(self, marks: Str, times: Int = 1) -> Thermostat {
  Thermostat { ..self, days: marked(marks, count => (times * count, 0)) }
}

pub fn Thermostat.loses(self, marks: Str, times: Int = 1) -> Thermostat {
  Thermostat { ..self, days: marked(marks, count => (0, times * count)) }
}

// This replaces the baseline's in the same way.
pub fn Thermostat.restarted_before(self, marks: Str, times: Int = 1) -> Thermostat {
  Thermostat { ..self, earlier: marked(marks, count => (times * count, 0)) }
}

// Each report that it has so far gets this many lost connections, the baseline's included.
pub fn Thermostat.always_loses(self, count: Int) -> Thermostat {
  Thermostat {
    ..self,
    days: @days.map(report => ((try report).0, count)),
    earlier: @earlier.map(report => ((try report).0, count)),
  }
}
