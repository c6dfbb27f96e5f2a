// The two services. Each sends its list a page at a time, and a call here returns all of it or
// fails.
import error
import json { Json }
import time
import web
import ./fleet { DayReports, Device, Fleet, Group, Health }
import ./history { Install }
import ./paging { Page, Pager }

pub type Services { installs: web.Client, health: web.Client }

// Each token goes only to its own service.
pub fn configured() -> Services {
  Services {
    installs: patient(web.from_env(url: "INSTALLS_URL", bearer: "INSTALLS_TOKEN")),
    health: patient(web.from_env(url: "HEALTH_URL", bearer: "HEALTH_TOKEN")),
  }
}

// Every call only reads, so it's safe to repeat, and one lost page would waste the whole run. So
// there's no budget for retries, which can't swamp a service with so few calls going at once.
fn patient(take api: web.Client) -> web.Client {
  retry = web.Retry {
    max_attempts: 5,
    statuses: [429, 500, 502, 503, 504],
    first_delay: 500ms,
    budget: false,
  }

  web.Client { ..api, timeout: 30s, retry }
}

// ## Installation histories

const devices_list: Url = "/devices"

pub fn Services.read_fleet(self) -> Fleet {
  claim if succeeds { paging.was_read_in_full<Device>(devices_list) }

  // The fleet has all that was listed, and nothing else.
  claim if succeeds { has_every_listing(result) and has_only_listings(result) }

  var devices = Fleet.new(), pages = Pager(devices_list)
  while pages.next<Device>(@installs) is some(listings) {
    invariant pages.is_on_course<Device>()

    add_listings(edit devices, listings)
  }

  devices
}

fn add_listings(edit devices: Fleet, take listings: List<Device>) {
  claim if succeeds {
    every device in old listings { is_entered(devices, device) }
  }

  claim every device: Device {
    if is_entered(old devices, device) { is_entered(devices, device) }
  }

  claim every id: Text {
    every group: Group {
      if devices.lists(id, group) {
        (old devices).lists(id, group)
          or any device in old listings { device.id == id and is_of(device, group) }
      }
    }
  }

  claim every id: Text {
    every install: Install {
      if devices.records(id, install) {
        (old devices).records(id, install)
          or any device in old listings { device.id == id and device.installs.has(install) }
      }
    }
  }

  for device in take listings { devices.add(device) }
}

spec fn is_of(device: Device, group: Group) -> Bool {
  device.model == group.model and device.heating == group.heating
}

spec fn is_entered(devices: Fleet, device: Device) -> Bool {
  devices.lists(device.id, Group { model: device.model, heating: device.heating })
    and every install in device.installs { devices.records(device.id, install) }
}

spec fn has_every_listing(devices: Fleet) -> Bool {
  every web.Client.get_json<Page<Device>>(_, _) returned page {
    every device in page.items { is_entered(devices, device) }
  }
}

spec fn has_only_listings(devices: Fleet) -> Bool {
  every id: Text { has_only_listings_of(devices, id) }
}

spec fn has_only_listings_of(devices: Fleet, id: Str) -> Bool {
  (every group: Group {
    not devices.lists(id, group) or any web.Client.get_json<Page<Device>>(_, _) returned page {
      any device in page.items { device.id == id and is_of(device, group) }
    }
  })
    and every install: Install {
      not devices.records(id, install)
        or any web.Client.get_json<Page<Device>>(_, _) returned page {
          any device in page.items { device.id == id and device.installs.has(install) }
        }
    }
}

// ## Health reports

// The counts have no defaults, since a missing one isn't a zero.
data HealthReport { device: Text, day: time.Date, restarts: u32, lost_connections: u32 }
HealthReport is Json

fn reports_list(day: time.Date) -> Url { "/reports?day={day}" }

pub fn Services.read_day(self, devices: Fleet, day: time.Date) -> DayReports {
  claim if succeeds { paging.was_read_in_full<HealthReport>(reports_list(day)) }

  // A device has the highest of each count that it sent for this day, and no report if it sent
  // none.
  claim if succeeds {
    has_every_report(result, devices) and has_only_reports(result, devices, day)
  }

  var reports = DayReports.new(devices), pages = Pager(reports_list(day))
  while pages.next<HealthReport>(@health) is some(items) {
    invariant pages.is_on_course<HealthReport>()

    add_reports(edit reports, devices, day, items)
  }

  reports
}

fn add_reports(edit reports: DayReports, devices: Fleet, day: time.Date, items: [HealthReport]) {
  proved require reports.by_device.size == devices.devices.size

  claim reports.by_device.size == devices.devices.size
  claim if succeeds {
    every report in items { is_counted(reports, devices, report) }
  }

  claim every report: HealthReport {
    if is_counted(old reports, devices, report) { is_counted(reports, devices, report) }
  }

  claim every position, device in devices.devices {
    before = (old reports).by_device[position]
    if reports.by_device[position] is some(health) {
      (before?.restarts == health.restarts or has_restarts(items, device.id, day, health))
        and (before?.lost_connections == health.lost_connections
          or has_lost_connections(items, device.id, day, health))
    }
  }

  for report in items {
    if report.day != day { fail error.other("it sent a report for {report.day}") }
    health = Health { restarts: report.restarts, lost_connections: report.lost_connections }
    reports.add(devices, report.device, health)
  }
}

spec fn is_counted(reports: DayReports, devices: Fleet, report: HealthReport) -> Bool {
  every position, device in devices.devices {
    device.id != report.device
      or reports.by_device.get(position) is some(some(health))
        and health.restarts >= report.restarts
        and health.lost_connections >= report.lost_connections
  }
}

spec fn has_every_report(reports: DayReports, devices: Fleet) -> Bool {
  every web.Client.get_json<Page<HealthReport>>(_, _) returned page {
    every report in page.items { is_counted(reports, devices, report) }
  }
}

spec fn has_only_reports(reports: DayReports, devices: Fleet, day: time.Date) -> Bool {
  reports.by_device.size == devices.devices.size and every position, device in devices.devices {
    if reports.by_device[position] is some(health) {
      (any web.Client.get_json<Page<HealthReport>>(_, _) returned page {
        has_restarts(page.items, device.id, day, health)
      })
        and any web.Client.get_json<Page<HealthReport>>(_, _) returned page {
          has_lost_connections(page.items, device.id, day, health)
        }
    }
  }
}

spec fn has_restarts(items: [HealthReport], id: Str, day: time.Date, health: Health) -> Bool {
  any report in items {
    report.device == id and report.day == day and report.restarts == health.restarts
  }
}

spec fn has_lost_connections(
  items: [HealthReport],
  id: Str,
  day: time.Date,
  health: Health,
) -> Bool {
  any report in items {
    report.device == id and report.day == day and report.lost_connections == health.lost_connections
  }
}
