# Notes

## Open questions about the spec
- **Where does a skipped day's weight go?** *After* and *before* skip a day on which no device with an
  other past reported. Here its weight is dropped, so its wave weighs that much less. The ticket could also
  mean that the wave keeps its whole weight, over its remaining days. The two only differ in a group with
  several waves, on a day whose old reports all come from judged devices or ones with no past.
- **Should rule 10 cover whether a group has enough pasts?** The ticket leaves the pasts that a group needs
  unchanged, so they're still counted over the group's old side. An outage before a wave's update can take
  devices off that side, and so decide whether the group is adjusted at all, which changes what's allowed.
  If it's adjusted either way, rule 10 holds.

## Rules that must always hold
1. A thermostat's day counts for at most one firmware version, and for none if anything was
   installed on it that day.
2. A thermostat that went silent after updating is never counted as healthy.
3. I'm told to continue only if every required group has enough evidence and stays within every limit,
   including the one on recent rollbacks.
4. Thermostats are compared only with others of the same model and heating type.
5. No day is judged while its reports may still be on their way.
6. I get no recommendation from half of the data, and nothing that's sent twice counts twice.
7. Every thermostat that was rolled back from the new firmware is shown as rolled back, once, however
   lately it was updated.
8. A recent device's time on the new firmware is never evidence for it, and never raises what's allowed
   for the devices that are judged.
9. I'm never told to continue while a judged day or a baseline day has no reports at all.
10. Trouble on the judged days before the one on which a wave was updated never raises what that wave
    is allowed, so long as it has enough old devices of its own.
11. Silent, rolled-back, moved-on and recent devices have no weight in the average of the waves.
12. No day from the one on which a device first got the new firmware is ever part of its past.
13. The past of a judged device that's silent or rolled back never changes what's allowed.
14. With a baseline, I'm told to continue only if every required group has enough pasts of both kinds.
15. A day on a later release counts for neither side.
16. Each device that ever got the new firmware is counted in exactly one of reporting, silent, rolled
    back, moved on and too recent.
17. No device has moved on if it sent nothing for the judged days after it got the new firmware, once
    there's such a day.
18. If all devices have the same restarts and lost connections as each other on each day, and each day
    has enough old reports, those signs' old rates are the reporting devices' own rates.
19. If every device has a past, and its restarts and lost connections never change, those signs' expected
    rates are the reporting devices' own rates, whenever each was updated.

## Other rules
- A group's old side is measured from its first judged day on the new firmware, and a wave's from the
  wave's. If the group has no such day, all the judged days count.
- An old rate is exact if all the old sides and days that it averages have the same counts. Otherwise
  it's rounded up to a billionth, for every sign, so that a count that's exactly at its limit passes.
- In a sign's standard deviation, the old side is as large as the smallest that any of the group's
  waves uses. With no wave, and for both rollback signs, it's as large as the group's. For an adjusted
  sign, it's no larger than the updated pasts or the other pasts. Sizes are in the devices, days or
  reports that each rate is measured over, so for "silent devices" the pasts' are in days.
- A recent or moved-on device on the group's old side isn't judged, so its past is one of the other
  pasts. The past of any other moved-on device is of no kind.
- A sign with no old rate has no expected rate either.
- An expected rate is rounded up to a billionth too, and is worked out from much finer ones.
- A device with no past has no weight in the updated pasts' rate. A silent or rolled-back one with no
  judged day on the new firmware has weight just for "silent devices", in deciding "far over".
- The minimums, the old devices needed for a stop, "on old" and recent rollbacks go by the group's old
  side.
- A device is left out of an old side unless it reported for one of its judged days on old firmware,
  no earlier than the day before that side's first day. None is ever left out of the new.
- A device's days before its update count as old, and may move the limits, even if it's recent or
  has moved on. Its days after a rollback or a later release count for neither side, unless it's back
  on the new firmware.
- A device that never had the new firmware is on old firmware again if it goes back from a later release.
- An old device is silent if it has no report for its last judged day on old firmware.
- If the new firmware is installed again on the last judged day, that day's counts are set aside, but
  its report still shows that the device hasn't gone silent. So does a report for that day from a
  later release.
- Any version over the new one that `--later` doesn't name is a rollback, even a higher one, one that
  came after the judged days, or one that was followed by the new firmware or a later release. It isn't
  over the new one if a later release came strictly between them. So 2.0, 1.9, 2.1 is a rollback, and
  2.0, 2.1, 1.9 isn't.
- A device that got a later release after it first got the new firmware, and wasn't rolled back, is
  reporting or silent if it has a judged day on the new firmware. Otherwise it has moved on, or is silent
  by rule 17. Its sign of life may be for any such day, even one of installation.
- After two versions were installed at the same instant, days belong to neither. If one was the new
  firmware, that's a rollback, unless the other was a later release and the device got a later release
  strictly after it first got the new firmware.
- A group's explanation has "recent rollbacks" as its last row just if it has any. If none of its
  devices can be judged yet, the other signs are listed above it with no new rate.
- A group that isn't required raises an alarm, which means "wait", if it's far over a limit with too
  few old devices for a stop, or if it has lost at least five judged devices and is under
  `--min-reporting`. It also does if at least five of its recent devices were rolled back, and fewer
  than `--min-reporting` percent of its recent devices kept the new firmware.
- The report's third line names every baseline day and judged day for which no listed device has a
  report, oldest first, unless the fleet is empty. A group can still pass, and has them as days
  with no report. The line that counts the groups responsible comes next, and is left out if there are
  none.
- With a baseline, the second line names it, and explanations have the column `expected/1000`, with
  `-` for a sign that isn't adjusted. A group's shortfalls of pasts come after its other shortfalls.
- A group is said to pass "only with the baseline" if its result in the table is "pass", and wouldn't
  be without the option. Those lines follow the table, in its order, with no blank line.
- A required group that has no devices, or an empty fleet, means "wait".
- Versions, models, heating types and ids are compared exactly as they're spelled.
- A device that's listed twice has the installations of both listings. Of two reports for the same
  device and day, the higher of each count is used.
- Reports from devices that aren't listed are left out, and the report says how many devices that was,
  over the judged days and the baseline together. A device that's listed with no installations counts
  for neither side, and isn't mentioned.
- The run fails on a page with no `next`, a cursor that comes round again, a device in two groups, a
  report for a day that wasn't asked for, or a count that's missing or isn't from 0 to 4,294,967,295.
- It also fails, and names the device, if an installation of any version is dated more than 24 hours
  after the run began.
- A call is tried up to five times, for 30 s each, however many others have failed. Up to four days
  are read at once.
