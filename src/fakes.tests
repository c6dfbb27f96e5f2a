// Fakes of the two services.
import json
import time
import server/scenarios { FakeResponse, PeerRequest, Peers, peer_address }
import ./thermostats { Thermostat }

fn first_midnight() -> Moment {
  time.parse("2027-02-20T00:00:00Z") else panic("that's a time")
}

// `refusals` has the statuses to answer with before each page, and `refused` is how many of them
// each list's next page has had. The health service always answers 404 for `missing_day`.
pub shared type FakeServices {
  pub thermostats: List<Thermostat> = [],
  pub page_size: Int = 12,
  pub refusals: List<u16> = [],
  pub refused: Map<Text, Int> = Map(),
  pub missing_day: Text? = none,
}

pub fn FakeServices.add(edit self, count: Int, thermostat: Thermostat) {
  @thermostats.grow_by(count, thermostat)
}

// The whole list is built for each page, so a large fleet needs large pages.
pub fn FakeServices.set_page_size(edit self, size: Int) { @page_size = size }

pub fn FakeServices.refuse_each_page(edit self, times: Int, status: u16) {
  @refusals = List.filled(times, status)
}

pub fn FakeServices.lose_day(edit self, day: Text) { @missing_day = day }

pub FakeServices is Peers {
  fn respond(edit self, request: PeerRequest) -> FakeResponse {
    // Neither service ever sees the other's token.
    expect request.header("authorization") == "Bearer placeholder-{request.peer}"
    edit refused = @refused.get_or_insert(request.query.get("day") else "devices", 0)
    if @refusals.get(refused) is some(status) {
      refused += 1
      return FakeResponse { status }
    }

    refused = 0
    match request.route {
      ["GET", "devices"] if request.peer == "installs" =>
        page(request, devices(@thermostats), @page_size)
      ["GET", "reports"] if request.peer == "health" => {
        date = time.Date.parse(request.query.get("day") else "")
          else return FakeResponse { status: 400 }
        if @missing_day == "{date}" { return FakeResponse { status: 404 } }
        page(request, reports(@thermostats, date), @page_size)
      }
      else => FakeResponse { status: 404 }
    }
  }
}

fn devices(thermostats: [Thermostat]) -> List<Text> {
  var items = List<Text>()
  for i, thermostat in thermostats {
    if not thermostat.is_listed { continue }

    installs = thermostat.installs.map(((version, after)) => {
      json.object().put("version", version).put("at", "{first_midnight() + after}").finish()
    })

    device = json.object().put("id", thermostat.id else "d{i}").put("model", thermostat.model)
    items.push(device.put("heating", thermostat.heating).raw_list("installs", installs).finish())
  }

  items
}

fn reports(thermostats: [Thermostat], date: time.Date) -> List<Text> {
  day = time.days_between(time.date(first_midnight()), date)
  var items = List<Text>()
  for i, thermostat in thermostats {
    if thermostat.report(day) is some((restarts, lost)) {
      report = json.object().put("device", thermostat.id else "d{i}").put("day", "{date}")
      items.push(report.put("restarts", restarts).put("lost_connections", lost).finish())
    }
  }

  items
}

// Each page begins with the last item of the one before, as it can when a list grows while it's
// read.
fn page(request: PeerRequest, items: [Text], page_size: Int) -> FakeResponse {
  start = (request.query.get("cursor") else "0").to_int() else return FakeResponse { status: 400 }
  end = min(start + page_size, items.size)
  next = if end < items.size { json.quote("{end - 1}") } else { "null" }
  FakeResponse { body: "\{\"items\":[{items[start..end].join(",")}],\"next\":{next}\}" }
}

pub fn settings() -> List<Text> {
  [
    "INSTALLS_URL={peer_address("installs")}",
    "INSTALLS_TOKEN=placeholder-installs",
    "HEALTH_URL={peer_address("health")}",
    "HEALTH_TOKEN=placeholder-health",
  ]
}
