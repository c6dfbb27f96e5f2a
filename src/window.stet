// The days that are judged. They end early enough for late reports to have come in.
import time

pub type Length = Int where 3 <= it <= 366

// A run of whole UTC days, which are numbered from 0.
pub data Window { start: Moment, days: Length }

// Returns the latest days that have all been over for at least `grace`.
pub fn settled(now: Moment, grace: Duration, days: Length) -> Window {
  require Moment.epoch() <= now and 0s <= grace <= 24h * 366

  claim result.days == days
  claim (result.start - Moment.epoch()) % 24h == 0s

  // No day is judged while its reports may still come, and none that could be judged is held back.
  claim result.end() + grace <= now
  claim now - (result.end() + grace) < 24h

  days_over = (now - grace).ms().floor_div(24h.ms())
  Window { start: Moment.epoch() + 24h * (days_over - days), days }
}

pub fn Window.midnight(self, day: Int) -> Moment { @start + 24h * day }
pub fn Window.end(self) -> Moment { @midnight(@days) }
pub fn Window.last_day(self) -> Size { @days - 1 }
pub fn Window.date(self, day: Int) -> time.Date { time.date(@midnight(day)) }
