// Gives the model's fleets and choices to the program's logic, with no services in between.
import ../comparison { Comparison }
import ../fleet { DayReports, Device, Fleet, Group, Health }
import ../history { Install }
import ../outcome { Rollout }
import ../pasts { Baseline }
import ../signals { Tolerance }
import ../verdict { Policy }
import ../window { Window }
import ./model { Choices, Kind, Limits, Reports, Sample, Version }

pub const judged = Window { start: Moment.epoch(), day_count: 3 }

pub fn policy_of(limits: Limits) -> Policy {
  Policy {
    min_devices: limits.min_devices,
    min_days: limits.min_days,
    min_reporting: limits.min_reporting,
    tolerance: Tolerance { percent: u16(limits.tolerance), per_thousand: u16(limits.margin) },
  }
}

pub fn group_of(kind: Kind) -> Group { Group { model: kind.model, heating: kind.heating } }

fn Sample.listed(self, id: Int, installs: [(Version, Int)]) -> Device {
  Device {
    id: "{id}",
    model: @kind.model,
    heating: @kind.heating,
    installs: installs.map(((version, half_day)) => {
      Install { version: version.name, at: judged.start + 12h * half_day }
    }),
  }
}

fn send_reports(edit days: List<DayReports>, devices: Fleet, id: Int, reports: Reports) {
  for day, report in reports {
    (restarts, lost) = report else continue
    days[day].add(devices, "{id}", Health { restarts: u32(restarts), lost_connections: u32(lost) })
  }
}

pub fn compare(samples: [Sample], choices: Choices = Choices {}) -> List<Comparison> {
  var devices = Fleet.new()
  for i, sample in samples { devices.add(sample.listed(i, sample.first_installs())) }
  for i, sample in samples {
    if sample.again is not none { devices.add(sample.listed(i, sample.later_installs())) }
  }

  var days = List.filled(3, DayReports.new(devices))
  for i, sample in samples { send_reports(edit days, devices, i, sample.first.reports) }
  for i, sample in samples {
    if sample.again is some(later) { send_reports(edit days, devices, i, later.reports) }
  }

  var baseline = Baseline {
    window: Window { start: judged.midnight(-3), day_count: 3 },
    daily_reports: List.filled(3, DayReports.new(devices)),
  }

  for i, sample in samples {
    send_reports(edit baseline.daily_reports, devices, i, sample.earlier.reports)
  }

  var rollout = Rollout { new_version: "candidate" }
  if choices.only_previous { rollout.old_versions.push("previous") }
  if choices.has_later { rollout.later_versions.push("successor") }
  comparison.by_group(
    rollout,
    judged,
    devices,
    days,
    choices.required.map(kind => group_of(kind)),
    choices.limits.min_devices,
    if choices.has_baseline { baseline } else { none },
  )
}
