# Notes

## Open questions about the spec
- **What do the two services look like?** SPEC.md doesn't say, so the program defines a small paged
  JSON API for each (README.md). Only src/services.stet and the field names of `Device` and
  `Install` depend on it.
- **Does a history list an installation that was begun and never confirmed?** It has to. Otherwise a
  thermostat that dies while it updates looks like a silent one on the old firmware.
- **Whose day is a report's day?** It's taken to be the UTC day, for installations too.
- **Which groups are required?** All of the fleet's, unless the user names some.
- **How much evidence is enough, and what is a group's limit?** The defaults are guesses, and each is
  an option. A limit is set by the same group's rate on the old firmware. The limits are strict, so
  good firmware can get "wait" by chance until a group has a few thousand updated devices.

## Rules that must always hold
1. A thermostat's day counts for at most one firmware version, and for none if anything was
   installed on it that day.
2. A thermostat that went silent after updating is never counted as healthy.
3. I'm told to continue only if every required group has enough evidence and stays within its limits.
4. Thermostats are compared only with others of the same model and heating type.
5. No day is judged while its reports may still be on their way.
6. I get no recommendation from half of the data, and nothing that's sent twice counts twice.

## Other rules
- Old firmware is measured from the group's first judged day on the new, so that trouble before the
  rollout doesn't raise the limits. If the group has no such day, all the judged days count.
- A device's days before its update count as old. Its days after a rollback count for neither side,
  unless it's back on the new firmware.
- A device with no report in all the judged days is left out of the old side, but never out of the new.
- An old device is silent if it has no report for its last judged day on old firmware.
- Any other version over the new one is a rollback, even a later release, one that came after the
  judged days, or one that was followed by the new firmware again.
- After two versions were installed at the same instant, days belong to neither. If one was the new
  firmware, that's a rollback.
- An installation that's dated in the future is believed, so the device is "too recent".
- A group that isn't required raises an alarm, which means "wait", if it's far over a limit with too
  few old devices for a stop, or if it has lost at least five updated devices and is under
  `--min-reporting`.
- A required group that has no devices, or an empty fleet, means "wait".
- Versions, models, heating types and ids are compared exactly as they're spelled.
- A device that's listed twice has the installations of both listings. Of two reports for the same
  device and day, the higher of each count is used.
- Reports from devices with no history are left out, and the report says how many devices that was.
- The run fails on a page with no `next`, a cursor that comes round again, a device in two groups, a
  report for a day that wasn't asked for, or a count that's missing or isn't from 0 to 4,294,967,295.
- A call is tried up to five times, for 30 s each. Up to four days are read at once.
