# Notes

## Rules that must always hold
1. A thermostat's day counts for at most one firmware version. It counts for neither side if anything
   was installed on it that day, or if it was on a later release.
2. A thermostat that went silent after updating is never counted as healthy. Nor has it moved on if it
   sent nothing for the judged days after it got the new firmware, once there's such a day.
3. I'm told to continue only if every required group has enough evidence and stays within every limit,
   including the one on recent rollbacks. With a baseline, each also needs enough pasts of both kinds.
   I'm never told to while a judged day or a baseline day has no reports at all.
4. Thermostats are compared only with others of the same model and heating type.
5. No day is judged while its reports may still be on their way.
6. I get no recommendation from half of the data, and nothing that's sent twice counts twice.
7. Each device that ever got the new firmware is counted in exactly one of reporting, silent, rolled
   back, moved on and too recent. One that was rolled back is shown as that, however lately it was
   updated.
8. Silent, rolled-back, moved-on and recent devices have no weight in the average of the waves. A recent
   device's time on the new firmware is never evidence for it, and never raises what's allowed for the
   judged devices. The past of a silent or rolled-back judged device never changes what's allowed.
9. No day from the one on which a device first got the new firmware is ever part of its past.
10. Trouble on the judged days before the one on which a wave was updated never raises what that wave
    is allowed, so long as it has enough old devices of its own. This doesn't cover whether the group has
    enough pasts. Such trouble can decide that, and so whether a baseline adjusts the group at all.
11. Firmware that changes nothing is held to the reporting devices' own rates of restarts and lost
    connections, whenever each was updated:
    - They're the old rates, if all devices have the same counts as each other on each day, and each
      day has enough old reports.
    - They're the expected rates, if every device has a past, and its counts never change.

## Other rules
These are the ones that neither SPEC.md nor README.md gives.

**Histories and reports**
- Versions, models, heating types and ids are compared exactly as they're spelled.
- After two versions were installed at the same instant, days belong to neither. If one was the new
  firmware, that's a rollback, unless the other was a later release and the device got a later release
  strictly after it first got the new firmware.
- A rollback may be to a higher version, may come after the judged days, and stands even if the new
  firmware was installed again. A later release only excuses it by coming strictly between the two.
- A device's days after a rollback or a later release count for neither side, unless it's back on the
  new firmware. One that never had the new firmware is on old firmware again if it goes back from a
  later release.
- A report for a day of installation is set aside, but is still a sign of life. On the last judged day it
  shows that the device hasn't gone silent, and after the day of its update it lets the device move on.
- A device that's listed with no installations counts for neither side, and isn't mentioned.

**Old sides**
- A device's days before its update count as old, and may move the limits, even if it's recent or
  has moved on.
- If a group has no judged day on the new firmware, its old side has all the judged days.
- A device is left out of an old side unless it reported for one of its judged days on old firmware,
  no earlier than the day before that side's first day. None is ever left out of the new.
- An old device is silent if it has no report for its last judged day on old firmware.
- The minimums, the old devices needed for a stop, "on old" and recent rollbacks go by the group's old
  side, and not by a wave's.

**Rates**
- An old rate is exact if all the old sides and days that it averages have the same counts. Otherwise
  it's rounded up to a billionth, so that a count that's exactly at its limit passes. An expected rate
  is always rounded up to a billionth, and is worked out from much finer ones.
- A sign with no old rate has no expected rate either.
- When *after* and *before* skip a day, its weight is dropped, so its wave weighs that much less in them.
- A device with no past has no weight in the updated pasts' rate. A silent or rolled-back one with no
  judged day on the new firmware has weight just for "silent devices", in deciding "far over".
- Sizes in a standard deviation are in the devices, days or reports that each rate is measured over, so
  for "silent devices" the pasts' are in days.

**The recommendation and the report**
- A group that isn't required raises an alarm, which means "wait", if it's far over a limit with too
  few old devices for a stop, or if it has lost at least five judged devices and is under
  `--min-reporting`. It also does if at least five of its recent devices were rolled back, and fewer
  than `--min-reporting` percent of its recent devices kept the new firmware.
- A required group that has no devices, or an empty fleet, means "wait".
- With a baseline, the report's second line names it.
- Its third line names every baseline day and judged day for which no listed device has a report,
  oldest first, unless the fleet is empty. A group can still pass, and has them as days with no report.
  The line that counts the groups responsible comes next, and is left out if there are none.
- In a group's explanation, shortfalls of pasts come after the other shortfalls, and `expected/1000` is
  `-` for a sign that isn't adjusted. "Recent rollbacks" is the last row just if the group has any. If
  none of its devices can be judged yet, the other signs are listed above it with no new rate.
- A group is said to pass "only with the baseline" if its result in the table is "pass", and wouldn't
  be without the option. Those lines follow the table, in its order, with no blank line.
- The last line counts each device that reported and isn't listed once, over the judged days and the
  baseline together.

**Failures**
- The run fails on a page with no `next`, a cursor that comes round again, a device in two groups, a
  report for a day that wasn't asked for, or a count that's missing or isn't from 0 to 4,294,967,295.
- An installation of any version can fail the run by being dated too far ahead, and the message names
  its device.
- A call is tried up to five times, for 30 s each, however many others have failed. Up to four days
  are read at once.
