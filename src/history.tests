fn at_hour(hour: Int) -> Moment { Moment.epoch() + 1h * hour }

fn history(entries: [(Str, Int)]) -> List<Install> {
  entries.map(((version, hour)) => Install { version, at: at_hour(hour) })
}

// The firmware of each of the first five days, with a dash for none.
fn days(entries: [(Str, Int)]) -> Text {
  installs = history(entries)
  var shown = ""
  for day in 0..5 { shown.add(version_on(installs, at_hour(24 * day)) else "-") }
  shown
}

test "an installation day belongs to neither version" {
  expect days([("a", -1), ("b", 60)]) == "aa-bb"
  expect days([("a", -1), ("a", 60)]) == "aa-aa"
}

test "midnight belongs to the day that it begins" {
  expect days([("a", -1), ("b", 48)]) == "aa-bb"
  expect days([("a", -1), ("b", 47)]) == "a-bbb"
}

test "a history may be unsorted, repeat itself or run into the future" {
  expect days([("b", 60), ("c", 1_000_000), ("a", -1), ("b", 60)]) == "aa-bb"
}

test "days with no known firmware belong to none" {
  expect days([]) == "-----"
  expect days([("a", 30)]) == "--aaa"
  expect days([("a", -1), ("b", -1), ("c", 80)]) == "----c"
}

test "a version is replaced by one that comes later, or at the same instant" {
  expect was_rolled_back(history([("a", 0), ("b", 5), ("a", 6)]), "b", [])
  expect was_rolled_back(history([("a", 5), ("b", 5)]), "b", [])
  expect not was_rolled_back(history([("b", 5), ("a", 0), ("b", 9)]), "b", [])
  expect not was_rolled_back(history([("a", 0), ("c", 5)]), "b", [])
}

// Each letter is a version that was installed an hour after the one before, or at the same instant
// if it follows a plus. The new one is n, and l is a later release.
fn is_rollback(letters: Str) -> Bool {
  var installs = List<Install>()
  for hour, instant in letters.words().list() {
    for version in instant.split('+') { installs.push(Install { version, at: at_hour(hour) }) }
  }

  was_rolled_back(each(installs, installs.reversed()), "n", ["l"])
}

test "going on to a later release is no rollback, and nor is going back from it" {
  expect not is_rollback(each("o n l", "n l n", "l n", "n l o", "n l o n", "n l n+l", "n+l l"))
}

test "a later release doesn't make up for a rollback" {
  expect is_rollback(each("n o l", "n o n l", "n l n o", "n+o l", "n l+o", "n l n+o", "n+l o l"))
}

test "a later release at the same instant as the update didn't come after it" {
  expect is_rollback(each("n+l", "l n+l", "n+l n"))
}

test "a version wasn't had before the instant of its installation" {
  expect not had_before(history([("a", 0), ("b", 5)]), "b", at_hour(5))
  expect had_before(history([("a", 0), ("b", 5)]), "b", at_hour(6))
}
