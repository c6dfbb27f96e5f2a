// How a group's devices were doing before their update. Those that are updated first aren't a fair
// sample, so the old firmware's rates alone don't say what to expect of them.
import ./fleet { DayReports }
import ./window { Window }

// Some days from before the judged ones, and the reports for each.
pub data Baseline { window: Window, days: List<DayReports> }
