// What a thermostat's installation history says about its firmware. A history may be in any order,
// and may list an installation twice.
//
// Here and in the other modules, a function whose name ends in _spec states a rule for the claims,
// and never runs. The function of the same name without that ending is the code that it checks.
import json { Json }

// `at` is when the installation began, whether or not the thermostat was heard from again.
pub data Install { version: Text, at: Moment }
pub Install is Json

// Whether the history shows that `version` was in place before this day, with nothing else
// installed from then until the day was over.
pub spec fn ran_all_day(installs: [Install], version: Str, midnight: Moment) -> Bool {
  any install in installs {
    install.version == version and install.at < midnight and every other in installs {
      if install.at <= other.at < midnight + 24h {
        other.at < midnight and other.version == version
      }
    }
  }
}

// Returns the firmware that the day beginning at `midnight` belongs to. There's none for a day with
// an installation, before the first one, or after two versions were installed at the same instant.
pub fn version_on(installs: [Install], midnight: Moment) -> Str? {
  claim if result is some(version) { ran_all_day(installs, version, midnight) }
  claim every install in installs {
    if ran_all_day(installs, install.version, midnight) { result == install.version }
  }

  // An installation day is always set aside.
  claim if installs.any(install => midnight <= install.at < midnight + 24h) { result is none }

  current = installs[try latest_before(installs, midnight + 24h)]
  is_tied = installs.any(other => other.at == current.at and other.version != current.version)
  if current.at >= midnight or is_tied { return none }
  current.version
}

fn latest_before(installs: [Install], end: Moment) -> Size? {
  claim if result is some(found) { found < installs.size and installs[found].at < end }
  claim every install in installs {
    if install.at < end { result is some(found) and install.at <= installs[found].at }
  }

  var latest: Size? = none
  for i, install in installs {
    if install.at < end and (latest is not some(best) or installs[best].at < install.at) {
      latest = i
    }
  }

  latest
}

// Whether `version` had ever been installed before `moment`.
pub fn had_before(installs: [Install], version: Str, moment: Moment) -> Bool {
  installs.any(install => install.version == version and install.at < moment)
}

pub spec fn ever_got(installs: [Install], version: Str) -> Bool {
  any install in installs { install.version == version }
}

// It got one of the `later` releases after it first got `version`.
pub spec fn went_on_spec(installs: [Install], version: Str, later: [Text]) -> Bool {
  any update in installs {
    update.version == version
      and any next in installs { later.has(next.version) and update.at < next.at }
  }
}

// It went from `version` to one that isn't a `later` release, with none of those between them.
pub spec fn went_back_spec(installs: [Install], version: Str, later: [Text]) -> Bool {
  any update in installs {
    update.version == version and any other in installs {
      other.version != version
        and not later.has(other.version)
        and update.at <= other.at
        and every next in installs {
          not (later.has(next.version) and update.at < next.at < other.at)
        }
    }
  }
}

// A device got `version`, and its other versions weren't all installed before that. Going on to a
// `later` release is no rollback, but doesn't make up for one either.
pub spec fn was_rolled_back_spec(installs: [Install], version: Str, later: [Text]) -> Bool {
  if went_on_spec(installs, version, later) { return went_back_spec(installs, version, later) }

  ever_got(installs, version) and not every other in installs {
    other.version == version or every install in installs {
      if install.version == version { other.at < install.at }
    }
  }
}

fn first_got(installs: [Install], version: Str) -> Moment? {
  installs.filter_map(install => if install.version == version { install.at } else { none }).min()
}

pub fn went_on(installs: [Install], version: Str, later: [Text]) -> Bool {
  claim result == went_on_spec(installs, version, later)

  if later.is_empty() { return false }

  first = first_got(installs, version) else return false
  installs.any(next => later.has(next.version) and next.at > first)
}

// The times are sorted, so that a long history doesn't take a search for each of its updates.
fn went_back(installs: [Install], version: Str, later: [Text]) -> Bool {
  claim result == went_back_spec(installs, version, later)

  releases = sorted_times(installs, install => later.has(install.version))
  others =
    sorted_times(installs, install => install.version != version and not later.has(install.version))
  installs.any(update => {
    update.version == version
      and others.get(others.partition_point(at => at < update.at)) is some(back)
      and (releases.get(releases.partition_point(at => at <= update.at)) is not some(next)
        or back <= next)
  })
}

fn sorted_times(installs: [Install], is_wanted: fn(Install) -> Bool) -> List<Moment> {
  installs.filter_map(install => if is_wanted(install) { install.at } else { none }).sorted()
}

// Whether another version was ever installed over `version`, or at the same instant, other than in
// going on to a `later` release.
pub fn was_rolled_back(installs: [Install], version: Str, later: [Text]) -> Bool {
  claim result == was_rolled_back_spec(installs, version, later)

  if went_on(installs, version, later) { return went_back(installs, version, later) }

  first = first_got(installs, version) else return false
  installs.any(other => other.version != version and other.at >= first)
}
