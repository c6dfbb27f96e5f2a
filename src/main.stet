// rollout-health --new VERSION [OPTION]...
//
// Reads both services in full, compares the new firmware with the old, and prints a recommendation.
import cli
import io
import tasks
import time
import ./assessment { Assessment }
import ./fleet { DayReports, Fleet, Group }
import ./outcome { Rollout }
import ./pasts { Baseline }
import ./report { Report }
import ./services { Services }
import ./signals { Tolerance }
import ./verdict { Advice, AtLeastOne, Percent, Policy }
import ./window { Length, Window }

// Recommends whether to continue a firmware rollout. It exits with 0 for continue, 3 for wait and 4
// for stop.
data Options {
  new_version: Text,             // the firmware that's being rolled out
  old_versions: List<Text>,      // a version to compare it with (default: all others)
  later_versions: List<Text>,    // a release that follows the new firmware, and isn't a rollback
  required: List<(Text, Text)>,  // a group that has to pass (default: all of them)
  days: Length = 7,              // how many days to judge
  baseline: Dates?,              // earlier days that show how the updated devices were doing
  grace_hours: GraceHours = 48,  // how long after a day its reports may arrive
  min_devices: AtLeastOne = 50,  // reporting devices needed on each side of a group
  min_days: AtLeastOne = 200,    // daily reports needed from those devices, in all
  min_reporting: Percent = 80,   // the share of each side that has to be still reporting
  tolerance: u16 = 20,           // how far a new rate may be above the old one
  margin: u16 = 2,               // what's allowed on top of that, for each 1,000 devices or days
}
  where not old_versions.has(new_version), "--new can't be an --old version too",
    not later_versions.has(new_version), "--new can't be a --later version too",
    not later_versions.any(later => old_versions.has(later)),
    "an --old version can't be a --later version too"

Options is cli.Cli {
  new_version as "--new VERSION"
  old_versions as "--old VERSION"
  later_versions as "--later VERSION"
  required as "--require MODEL HEATING"
  baseline as "--baseline FIRST LAST"
  min_reporting as "--min-reporting PERCENT"
  tolerance as "--tolerance PERCENT"
}

type GraceHours = Int where 0 <= it <= 366 * 24
type Dates = (time.Date, time.Date)

data BadBaseline { message: LogLine }

fn Options.baseline_before(self, judged: Window) -> Window? {
  (first, last) = try @baseline
  span = window.spanning(first, last)
    else fail BadBaseline { message: "--baseline has to span 3 to 366 days, from FIRST to LAST" }
  if span.end() > judged.start {
    fail BadBaseline {
      message: "--baseline has to end before the first judged day, {judged.date(0)}",
    }
  }

  span
}

fn Options.policy(self) -> Policy {
  Policy {
    min_devices: @min_devices,
    min_days: @min_days,
    min_reporting: @min_reporting,
    tolerance: Tolerance { percent: @tolerance, per_thousand: @margin },
  }
}

table exit_code(advice: Advice) -> u8 {
  :proceed => 0
  :wait    => 3
  :stop    => 4
}

const days_at_once = 4

data Unreadable { message: LogLine }

fn read_fleet(servers: Services, began: Moment) -> Fleet {
  claim if succeeds {
    any Services.read_fleet(_) returned listed { identical(listed, result) }
  }

  claim if succeeds {
    every device in result.devices {
      every install in device.installs { install.at <= began + 24h }
    }
  }

  devices = servers.read_fleet() catch e {
    fail Unreadable { message: "can't read the installation histories: {e}" }
  }

  devices.check_dates(began) catch e {
    fail Unreadable { message: "can't trust the installation histories: {e}" }
  }

  devices
}

fn read_days(servers: Services, devices: Fleet, wanted: Window) -> List<DayReports> {
  // Nothing is returned unless each day's reports were read for this fleet.
  claim if succeeds { result.size == wanted.day_count }
  claim if succeeds {
    every day in 0..wanted.day_count {
      any Services.read_day(_, listed, date) returned reports {
        date == time.date(wanted.start + 24h * day)
          and identical(listed, devices)
          and identical(reports, result[day])
      }
    }
  }

  tasks.map_index(wanted.day_count, max_tasks: days_at_once, day => {
    date = wanted.date(day)
    servers.read_day(devices, date) catch e {
      fail Unreadable { message: "can't read the health reports for {date}: {e}" }
    }
  })
}

fn main() -> u8 {
  // Unless the run fails, the exit code is the recommendation. --help ends it inside cli.read.
  claim if result != 1 and result != 2 {
    any assessment.assess(_, _, _, _, _, _, _) returned assessed {
      (result == 0) == (assessed.advice == :proceed)
        and (result == 3) == (assessed.advice == :wait)
        and (result == 4) == (assessed.advice == :stop)
    }
  }

  // It's only given once the whole report has been printed.
  claim if result != 1 and result != 2 {
    any Report.render(_, _) returned text { io.printed() == text.bytes }
  }

  options = cli.read<Options>("rollout-health") catch e { return cli.report(e) }
  servers = services.configured() catch e { return io.report(2, "rollout-health: {e}") }
  began = Clock.now()
  judged = window.settled(began, 1h * options.grace_hours, options.days)
  earlier = options.baseline_before(judged) catch e {
    return cli.report(cli.invalid("rollout-health", e.message))
  }

  (devices, daily_reports, baseline) = {
    listed = read_fleet(servers, began)
    reports = read_days(servers, listed, judged)
    before = earlier.map(wanted => Baseline {
      window: wanted,
      daily_reports: read_days(servers, listed, wanted),
    })

    (listed, reports, before)
  } catch e {
    return io.report(1, "rollout-health: {e.message}")
  }

  rollout = Rollout {
    new_version: options.new_version,
    old_versions: options.old_versions,
    later_versions: options.later_versions,
  }

  required = options.required.map(((model, heating)) => Group { model, heating })
  policy = options.policy()
  Assessment { groups, empty_days, empty_baseline_days, advice } =
    assessment.assess(rollout, judged, devices, daily_reports, required, policy, baseline)
  findings = Report {
    version: rollout.new_version,
    window: judged,
    policy,
    groups,
    empty_days,
    baseline: earlier,
    empty_baseline_days,
    has_later_releases: not rollout.later_versions.is_empty(),
    unmatched: fleet.count_unmatched(daily_reports, baseline?.daily_reports else []),
  }

  io.write_stdout(findings.render(advice)) catch e {
    return io.report(1, "rollout-health: can't print the report: {e}")
  }

  exit_code(advice)
}

// ## What a run is held to

// A recommendation is only made from all that the services sent for the judged days and for
// the baseline.
claim before assessment.assess(_, judged, devices, daily_reports, _, _, baseline) {
  (any read_fleet(_, _) returned listed { identical(listed, devices) })
    and were_read(devices, judged, daily_reports)
    and if baseline is some(earlier) { were_read(devices, earlier.window, earlier.daily_reports) }
}

spec fn were_read(devices: Fleet, wanted: Window, daily_reports: [DayReports]) -> Bool {
  any read_days(_, listed, asked) returned reports {
    asked == wanted and identical(listed, devices) and identical(reports, daily_reports)
  }
}

// It goes by the command line, judges the latest days whose reports have had time to come in, and
// believes no installation that's dated more than a day ahead.
claim before assessment.assess(rollout, judged, devices, _, required, policy, baseline) {
  any cli.read<Options>(_, _, _, _, _) returned options {
    options.asks_for(rollout, required, policy)
      and options.asks_for_baseline(baseline?.window, judged)
      and judged.day_count == options.days
      and (judged.start - Moment.epoch()) % 24h == 0s
      and any Clock.now() returned now {
        0s <= now - (judged.start + 24h * judged.day_count + 1h * options.grace_hours) < 24h
          and every device in devices.devices {
            every install in device.installs { install.at <= now + 24h }
          }
      }
  }
}

// The report is of that recommendation, and of the groups and limits behind it.
claim before Report.render(findings, advice) {
  any assessment.assess(rollout, judged, _, _, _, policy, baseline) returned assessed {
    advice == assessed.advice
      and findings.version == rollout.new_version
      and findings.groups == assessed.groups
      and findings.empty_days == assessed.empty_days
      and findings.empty_baseline_days == assessed.empty_baseline_days
      and findings.window == judged
      and findings.baseline == baseline?.window
      and findings.policy == policy
      and findings.has_later_releases == (rollout.later_versions.size > 0)
  }
}

spec fn Options.asks_for(self, rollout: Rollout, required: [Group], policy: Policy) -> Bool {
  rollout.new_version == @new_version
    and rollout.old_versions == @old_versions
    and rollout.later_versions == @later_versions
    and not rollout.later_versions.has(rollout.new_version)
    and required.size == @required.size
    and every i, group in required {
      group.model == @required[i].0 and group.heating == @required[i].1
    }
    and policy.min_devices == @min_devices
    and policy.min_days == @min_days
    and policy.min_reporting == @min_reporting
    and policy.tolerance.percent == @tolerance
    and policy.tolerance.per_thousand == @margin
}

// A baseline has just the days that were named, and they're all before the judged ones.
spec fn Options.asks_for_baseline(self, baseline: Window?, judged: Window) -> Bool {
  (first, last) = @baseline else return baseline is none
  baseline is some(span)
    and span.start == first.start_of_day()
    and span.start + 24h * (span.day_count - 1) == last.start_of_day()
    and last.start_of_day() < judged.start
}
