// The two services. Each sends its list a page at a time, and a call here returns all of it or
// fails.
import error
import json { Json }
import time
import web
import ./fleet { DayReports, Device, Fleet, Health }

pub type Services { installs: web.Client, health: web.Client }

// Each token goes only to its own service.
pub fn configured() -> Services {
  Services {
    installs: patient(web.from_env(url: "INSTALLS_URL", bearer: "INSTALLS_TOKEN")),
    health: patient(web.from_env(url: "HEALTH_URL", bearer: "HEALTH_TOKEN")),
  }
}

// Every call only reads, so it's safe to repeat, and one lost page would waste the whole run.
fn patient(take api: web.Client) -> web.Client {
  retry = web.Retry { max_attempts: 5, statuses: [429, 500, 502, 503, 504], first_delay: 500ms }
  web.Client { ..api, timeout: 30s, retry }
}

// The last page has to say so with a null `next`. If it could be left out, a service that gave its
// cursor another name would seem to have just one page.
data Page<T> { items: List<T>, next: Text?? }
Page<T: Json> is Json

fn each_item<T: Json + Owned, E>(api: web.Client, list: Url, handle: fn(take T) fails E) {
  var cursors = Set<Text>(), path = list
  loop {
    Page { items, next } = api.get_json<Page<T>>(path)
    for item in take items { handle(item) }

    stated = next else fail error.other("a page has no `next`")
    cursor = stated else return
    if not cursors.add(cursor) { fail error.other("the pages go round in a circle") }
    path = list.add_query_param("cursor", cursor)
  }
}

pub fn Services.read_fleet(self) -> Fleet {
  var devices = Fleet.new()
  each_item<Device>(@installs, "/devices", device => devices.add(device))
  devices
}

// The counts have no defaults, since a missing one isn't a zero.
data Report { device: Text, day: time.Date, restarts: u32, lost_connections: u32 }
Report is Json

pub fn Services.read_day(self, devices: Fleet, day: time.Date) -> DayReports {
  var reports = DayReports.new(devices)
  each_item<Report>(@health, "/reports?day={day}", report => {
    if report.day != day { fail error.other("it sent a report for {report.day}") }
    health = Health { restarts: report.restarts, lost_connections: report.lost_connections }
    reports.add(devices, report.device, health)
  })

  reports
}
