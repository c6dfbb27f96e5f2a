# Notes

## Open questions about the spec
- **What do the two services look like?** SPEC.md doesn't say, so the program defines a small paged
  JSON API for each.
- **Does a history list an installation that was begun and never confirmed?** It has to. Otherwise a
  thermostat that dies while it updates looks like a silent one on the old firmware.
- **Whose day is a report's day?** It's taken to be the UTC day, for installations too.
- **Which groups are required?** All of the fleet's, unless the user names some.
- **How much evidence is enough, and what is a group's limit?** The defaults are guesses, and each is
  an option. A limit is set by the same group's rate on the old firmware.

## Rules that must always hold
1. A thermostat's day counts for at most one firmware version, and for none if anything was
   installed on it that day.
2. A thermostat that went silent after updating is never counted as healthy.
3. I'm told to continue only if every required group has enough evidence and stays within its limits.
4. Thermostats are compared only with others of the same model and heating type.
5. No day is judged while its reports may still be on their way.
6. I get no recommendation from half of the data, and nothing that's sent twice counts twice.
