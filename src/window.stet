// The days that are judged, which end early enough for late reports to have come in, and the days
// of a baseline.
import time

pub type Length = Int where 3 <= it <= 366

// A run of whole UTC days, which are numbered from 0.
pub data Window { start: Moment, day_count: Length }

// Returns the latest days that have all been over for at least `grace`.
pub fn settled(now: Moment, grace: Duration, day_count: Length) -> Window {
  require Moment.epoch() <= now and 0s <= grace <= 24h * 366

  claim result.day_count == day_count
  claim (result.start - Moment.epoch()) % 24h == 0s

  // No day is judged while its reports may still come, and none that could be judged is held back.
  claim result.end() + grace <= now
  claim now - (result.end() + grace) < 24h

  days_over = (now - grace).ms().floor_div(24h.ms())
  Window { start: Moment.epoch() + 24h * (days_over - day_count), day_count }
}

pub fn Window.midnight(self, day: Int) -> Moment { @start + 24h * day }
pub fn Window.end(self) -> Moment { @midnight(@day_count) }
pub fn Window.last_day(self) -> Size { @day_count - 1 }
pub fn Window.date(self, day: Int) -> time.Date { time.date(@midnight(day)) }

// Returns the days from `first` to `last`, or none if there are too few or too many.
pub fn spanning(first: time.Date, last: time.Date) -> Window? {
  claim (result is not none) == (3 <= last.day_number() - first.day_number() + 1 <= 366)
  claim if result is some(window) {
    window.start == first.start_of_day() and window.end() == last.start_of_day() + 24h
  }

  Window {
    start: first.start_of_day(),
    day_count: try Length.of(time.days_between(first, last) + 1),
  }
}

pub Window is Shown {
  fn text(self) -> Text { "{@date(0)} to {@date(@last_day())}" }
}
