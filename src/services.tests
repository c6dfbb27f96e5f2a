const day = time.Date { year: 2027, month: 2, day: 20 }

fn answering(bodies: [Text]) -> web.FakeHttp {
  web.FakeHttp { replies: bodies.map(body => web.reply(200, body)) }
}

fn services() -> Services {
  Services {
    installs: web.Client { site: web.site("https://installs.example") },
    health: web.Client { site: web.site("https://health.example") },
  }
}

fn page(items: [Str], next: Str = "null") -> Text {
  "\{\"items\":[{items.join(",")}],\"next\":{next}\}"
}

const device_a = `{"id":"a","model":"T1","heating":"gas","installs":[]}`
const device_b = `{"id":"b","model":"T1","heating":"gas","installs":[]}`
const report_b = `{"device":"b","day":"2027-02-20","restarts":1,"lost_connections":2}`

test "pages are followed to the last, past an empty one" {
  var http = answering([page([device_a], `"x&y=/"`), page([], `"2"`), page([device_a, device_b])])
  with Http = edit http {
    expect services().read_fleet().devices.map(device => device.id) == ["a", "b"]
  }

  expect http.sent[1].url == "https://installs.example/devices?cursor=x%26y%3D%2F"
}

test "a list that may be incomplete, or would never end, is refused" {
  bodies: List<Text> = match each(0..3) {
    0 => [`{"items":[],"next_page":"2"}`]
    1 => [`{"next":null}`]
    else => [page([], `"1"`), page([], `"2"`), page([], `"1"`)]
  }

  var http = answering(bodies)
  with Http = edit http { expect services().read_fleet() fails error.Error { .. } }
  expect http.sent.size == bodies.size
}

fn read_reports(report: Str) -> List<Health?> {
  with Http = answering([page([device_a, device_b]), page([], `"2"`), page([report])]) {
    services().read_day(services().read_fleet(), day).by_device
  }
}

test "a day's reports are joined to the fleet" {
  expect read_reports(report_b) == [none, Health { restarts: 1, lost_connections: 2 }]
  expect read_reports(report_b.replace(`"restarts":1`, `"restarts":4294967295`))[1]?.restarts
    == 4_294_967_295
}

test "a report for another day, or with a missing or impossible count, is refused" {
  wrong = each(
    `"day":"2027-02-21","restarts":1`,
    `"day":"2027-02-20"`,
    `"day":"2027-02-20","restarts":-1`,
    `"day":"2027-02-20","restarts":4294967296`,
    `"day":"2027-02-20","restarts":null`,
  )
  expect read_reports(
    report_b.replace(`"day":"2027-02-20","restarts":1`, wrong)
  ) fails error.Error { .. }
}
