# Notes

## Open questions about the spec
- **May a recent device's days before its update move the limits?** They count as old, like any other
  device's, so they're part of the old rates that set the limits and of the old side's minimums.
  "Never raises what's allowed" is taken to be about its time on the new firmware.
- **Should recent rollbacks hold up a group that isn't required and has almost no old devices?** They
  don't. As with "rollbacks", the sign has no limit without old devices, and can't be far over against
  fewer than ten. The alarm for lost devices is tied to `--min-reporting`, which leaves recent ones out.

## Rules that must always hold
1. A thermostat's day counts for at most one firmware version, and for none if anything was
   installed on it that day.
2. A thermostat that went silent after updating is never counted as healthy.
3. I'm told to continue only if every required group has enough evidence and stays within every limit,
   including the one on recent rollbacks.
4. Thermostats are compared only with others of the same model and heating type.
5. No day is judged while its reports may still be on their way.
6. I get no recommendation from half of the data, and nothing that's sent twice counts twice.
7. Every thermostat that was rolled back from the new firmware is shown as rolled back, once, however
   lately it was updated.
8. Recent devices are never evidence for the new firmware, and never raise what's allowed for the
   devices that are judged.

## Other rules
- Old firmware is measured from the group's first judged day on the new, so that trouble before the
  rollout doesn't raise the limits. If the group has no such day, all the judged days count.
- A device is left out of the old side unless it reported for one of its judged days on old firmware,
  no earlier than the day before that first day. None is ever left out of the new.
- A device's days before its update count as old. Its days after a rollback count for neither side,
  unless it's back on the new firmware.
- An old device is silent if it has no report for its last judged day on old firmware.
- Any other version over the new one is a rollback, even a later release, one that came after the
  judged days, or one that was followed by the new firmware again.
- After two versions were installed at the same instant, days belong to neither. If one was the new
  firmware, that's a rollback.
- An installation that's dated in the future is believed, so the device is recent.
- A group's explanation has "recent rollbacks" as its last row just if it has any. If none of its
  devices can be judged yet, the other signs are listed above it with no new rate.
- A group that isn't required raises an alarm, which means "wait", if it's far over a limit with too
  few old devices for a stop, or if it has lost at least five judged devices and is under
  `--min-reporting`.
- A required group that has no devices, or an empty fleet, means "wait".
- Versions, models, heating types and ids are compared exactly as they're spelled.
- A device that's listed twice has the installations of both listings. Of two reports for the same
  device and day, the higher of each count is used.
- Reports from devices with no history are left out, and the report says how many devices that was.
- The run fails on a page with no `next`, a cursor that comes round again, a device in two groups, a
  report for a day that wasn't asked for, or a count that's missing or isn't from 0 to 4,294,967,295.
- A call is tried up to five times, for 30 s each, however many others have failed. Up to four days
  are read at once.
