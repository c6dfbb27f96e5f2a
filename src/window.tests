fn dates(now: Str, grace: Duration, days: Length) -> Text {
  window = settled(time.parse(now) else panic("that's a time"), grace, days)
  "{window.date(0)} to {window.date(window.last_day())}"
}

test dates {
  "2027-03-01T09:00:00Z", 48h, 7     => "2027-02-20 to 2027-02-26"
  "2027-03-01T00:00:00Z", 48h, 7     => "2027-02-20 to 2027-02-26"
  "2027-02-28T23:59:59.999Z", 48h, 7 => "2027-02-19 to 2027-02-25"
  "2027-03-01T09:00:00Z", 0s, 3      => "2027-02-26 to 2027-02-28"
  "2027-03-01T09:00:00Z", 10h, 3     => "2027-02-25 to 2027-02-27"
  "2028-03-01T01:00:00+02:00", 0s, 3 => "2028-02-26 to 2028-02-28"
}
