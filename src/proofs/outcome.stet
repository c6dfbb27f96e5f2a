// Lemmas about a device's days. Most are for on_old, whose one backward pass has to give what
// measuring from each day would.
part of outcome

spec fn Rollout.old_days_from(self, window: Window, first_day: Int, installs: [Install]) -> [Int] {
  claim result.size <= window.day_count

  @days_on_spec(:old, window, installs).filter(day => day >= first_day)
}

// What a device's days on old firmware add up to from `first_day` on, even if it's left out.
spec fn Rollout.old_totals(
  self,
  window: Window,
  first_day: Int,
  installs: [Install],
  reports: [Health?],
) -> Outcome {
  opaque

  days = @old_days_from(window, first_day, installs)
  is_silent = days.is_empty() or is_missed(reports, days[days.size - 1])
  add_up_spec(if is_silent { :silent } else { :reporting }, days, reports)
}

proof fn one_day_earlier(
  rollout: Rollout,
  window: Window,
  day: Int,
  installs: [Install],
  reports: [Health?],
) {
  require 0 <= day < window.day_count

  spec later = rollout.old_totals(window, day + 1, installs, reports)
  spec now = rollout.old_totals(window, day, installs, reports)
  spec is_old = rollout.counts_for(:old, installs, window.start + 24h * day)

  claim if not is_old { now == later }
  claim if is_old {
    now.reported_days == later.reported_days + (if is_missed(reports, day) { 0 } else { 1 })
      and now.missed_days == later.missed_days + (if is_missed(reports, day) { 1 } else { 0 })
      and now.restarts == later.restarts + restarts_on(reports, day)
      and now.restart_days == later.restart_days + min(restarts_on(reports, day), 1)
      and now.lost_connections == later.lost_connections + lost_connections_on(reports, day)
      and now.lost_connection_days
        == later.lost_connection_days + min(lost_connections_on(reports, day), 1)
      and now.state
        == if later.reported_days + later.missed_days == 0 and not is_missed(reports, day) {
          :reporting
        } else {
          later.state
        }
  }

  filter_from(
    window.day_count,
    day,
    each => rollout.counts_for(:old, installs, window.start + 24h * each),
  )
  rest = rollout.old_days_from(window, day + 1, installs)
  prove rollout.old_days_from(window, day, installs) == if is_old { [day] + rest } else { rest }
  prove later.reported_days + later.missed_days == rest.size
}

proof fn filter_from(size: Int, first: Int, keeps: fn(Int) -> Bool) {
  require first >= 0

  spec kept = range_list(0, size).filter(keeps)

  claim kept.filter(day => day >= first)
    == (if first < size and keeps(first) { [first] } else { [] })
      + kept.filter(day => day >= first + 1)

  if size > 0 { filter_from(size - 1, first, keeps) }
}

proof fn when_old_totals_count(
  rollout: Rollout,
  window: Window,
  day: Int,
  installs: [Install],
  reports: [Health?],
) {
  require 0 <= day < window.day_count

  spec total = rollout.old_totals(window, day, installs, reports)
  spec was_heard = total.reported_days > 0
    or day > 0
      and rollout.counts_for(:old, installs, window.start + 24h * (day - 1))
      and not is_missed(reports, day - 1)

  claim rollout.on_old_spec(window, day, installs, reports)
    == if total.reported_days + total.missed_days > 0 and was_heard { total } else { none }

  old_days = rollout.days_on_spec(:old, window, installs)
  days = rollout.old_days_from(window, day, installs)
  prove total.reported_days + total.missed_days == days.size
  prove (total.reported_days > 0) == any each in days { not is_missed(reports, each) }
  prove if day > 0 { range_list(0, window.day_count)[day - 1] == day - 1 }
  prove old_days.has(day - 1)
    == (day > 0 and rollout.counts_for(:old, installs, window.start + 24h * (day - 1)))
  prove was_heard == any each in old_days { each + 1 >= day and not is_missed(reports, each) }
}

proof fn first_is_least(size: Int, keeps: fn(Int) -> Bool) {
  spec kept = range_list(0, size).filter(keeps)

  claim every day in kept { kept[0] <= day }

  if size > 0 { first_is_least(size - 1, keeps) }
}

// ## Runs that differ before a wave's first day

// Nothing from before a wave's first day changes whether a device is in it, or its weight.
pub proof fn only_its_own_days_speak_for_a_wave(
  rollout: Rollout,
  window: Window,
  first_day: Size,
  installs: [Install],
  reports: [Health?],
  others: [Health?],
) {
  require reports.size == window.day_count and others.size == window.day_count
  require every day in first_day..window.day_count { reports[day] == others[day] }

  claim rollout.in_wave_spec(window, first_day, installs, reports)
    == rollout.in_wave_spec(window, first_day, installs, others)
  claim every day in 0..first_day {
    rollout.in_wave_spec(window, first_day, installs, reports) is none
      or not rollout.counts_for(:new, installs, window.start + 24h * day)
  }

  days = rollout.days_on_spec(:new, window, installs)
  if days.get(0) == first_day {
    first_is_least(
      window.day_count,
      day => rollout.counts_for(:new, installs, window.start + 24h * day),
    )
    prove every state: State {
      add_up_spec(state, days, reports) == add_up_spec(state, days, others)
    } by {
      same_reports_same_totals(state, days, reports, others)
    }
  }
}

// Nor does it change whether a device is judged, if it's on the old firmware on the wave's first
// day or later.
pub proof fn earlier_days_unjudge_no_old_device(
  rollout: Rollout,
  window: Window,
  first_day: Size,
  installs: [Install],
  reports: [Health?],
  others: [Health?],
) {
  require reports.size == window.day_count and others.size == window.day_count
  require every day in first_day..window.day_count { reports[day] == others[day] }

  claim every day in first_day..window.day_count {
    if rollout.counts_for(:old, installs, window.start + 24h * day) {
      rollout.is_judged(window, installs, reports) == rollout.is_judged(window, installs, others)
    }
  }

  claim if rollout.on_old_spec(window, first_day, installs, reports) is not none {
    rollout.is_judged(window, installs, reports) == rollout.is_judged(window, installs, others)
  }
}

pub proof fn same_reports_same_totals(
  state: State,
  days: [Int],
  reports: [Health?],
  others: [Health?],
) {
  require days.size <= 366
  require every day in days { reports.get(day) == others.get(day) }

  claim add_up_spec(state, days, reports) == add_up_spec(state, days, others)
}
