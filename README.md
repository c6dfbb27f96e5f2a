# rollout-health

A thermostat maker has sent new firmware to a small part of its fleet, and has to decide whether to send
it to the rest. This command recommends whether to **continue**, **wait** or **stop**, and shows which
groups of thermostats are responsible.

It reads each thermostat's installation history from one service, and its daily counts of restarts and
lost connections from another. It then compares the new firmware with the old, within each group that
shares a model and heating type. A thermostat that goes silent or is rolled back counts against the new
firmware too. Please read "Before you trust the answer" before you act on a recommendation.

## Running it
You can try it without any real services. The first command below builds the program as tmp/main. The
second runs it on a made-up fleet, in which firmware 2.0 silences some thermostats in one group.

    stet build
    python3 demo/fleet.py silence tmp/main --new 2.0

It prints this report, and exits with 4 for "stop". The dates follow the clock, so yours will differ.

```
Recommendation: stop
Firmware 2.0, judged on 2026-12-29 to 2027-01-04 (UTC).
1 group is doing clearly worse on it.

T200 / heat pump
  warning sign                 old/1000  new/1000   seen  allowed
  silent devices                    4.0     145.6    364       14  far over
  rollbacks                         0.0       0.0      0        4
  days with no report               4.5     146.5   1831       79  far over
  restarts                         50.1      49.2    525      660
  days with a restart              50.1      49.2    525      660
  lost connections                997.9    1003.5  10706    12763
  days with a lost connection     664.9     667.4   7121     8510

group             result  reporting  silent  rolled back  too recent  on old
T100 / gas        pass         2491       9            0           0   22500
T100 / heat pump  pass         2490      10            0           0   22500
T200 / gas        pass         2488      12            0           0   22500
T200 / heat pump  stop         2136     364            0           0   22500
```

The first table explains the group that's responsible. For each warning sign, it gives the rates on the
old and new firmware, how much was seen on the new, and how much was allowed. The second table counts
every group's devices.

The demo has other fleets, which you can name in place of `silence`:
- In `good` the firmware is harmless, and in `early` one group has too little evidence so far.
- In `restarts` and `rollbacks`, it harms one group in those ways.
- In `hidden`, only a run with `--baseline` shows the harm.
- In `ahead`, some homes went on to the next release, so it needs `--later 2.1`.

To judge a real rollout, set `INSTALLS_URL`, `INSTALLS_TOKEN`, `HEALTH_URL` and `HEALTH_TOKEN`, and run
`tmp/main --new VERSION`. The URLs have to be https, or on this machine.

| Option | Default | Meaning |
|-|-|-|
| `--old VERSION` | all others | A version to compare with. It can be repeated |
| `--later VERSION` | none | A release that follows the new firmware, and so isn't the `--new` version or an `--old` one. It can be repeated. See "With later releases" |
| `--require MODEL HEATING` | all groups | A group that has to pass. It can be repeated |
| `--days N` | 7 | How many UTC days to judge, from 3 to 366 |
| `--baseline FIRST LAST` | none | Two UTC dates, as YYYY-MM-DD, that span 3 to 366 days with both included, all before the judged days. See "With a baseline" |
| `--grace-hours N` | 48 | How long a day has to be over before it's judged |
| `--min-devices N` | 50 | Reporting devices needed on each side of a group |
| `--min-days N` | 200 | Daily reports needed from those devices, in all |
| `--min-reporting PERCENT` | 80 | The share of each side that has to be still reporting |
| `--tolerance PERCENT` | 20 | How far a new rate may be above the old one |
| `--margin N` | 2 | What's allowed on top of that, for each 1,000 devices or days |

It exits with 0 for continue, 3 for wait and 4 for stop. It exits with 1 if a service can't be read in
full, an installation is dated more than 24 hours after the run began, or the report can't be printed.
It exits with 2 for a wrong option or setting.

## Before you trust the answer
The program follows its rules, but the rules can't make every comparison fair. These are the known ways
in which they mislead. "How it decides" explains the terms, and the figures are for the default options.

**"Continue" can miss harm**
- **Devices that die of a late update aren't called silent yet.** They're "too recent", and add to the
  recent rollbacks that are allowed. Beside one recent rollback, 499 of them give "wait" and 500 give
  "continue", even if none has been heard from since its update.
- **Devices that are stuck reinstalling look healthy,** since days of installation are set aside. They can
  restart 50 times on each of six such days, and pass on the one other day alone.
- **A group that isn't required can show any number of restarts if it has no old devices.** Its row just
  says "not required". With one old device that would be "wait", and with 50 it would be "stop".
- **One faulty old device can hide a tenfold rise.** If it loses 20,000 connections a day, it raises its
  whole group's limit.
- **Much of the data can be missing.** One report from one device is enough for a day not to be empty.
  Devices that the installation service doesn't list are left out, and only the report's last line
  mentions them. Nothing else that a service leaves out can be noticed.
- **A second spelling of the new version goes unmentioned.** Devices that got "v2.0" and died appear
  nowhere in a report on 2.0. And if `--new` is given twice, only the last is judged.
- **A group's waves share one limit for each sign.** So allowance that one wave didn't use, after a storm
  for instance, can cover another wave's harm.

**"Stop" or "wait" can blame harmless firmware**
- **The limits are strict,** so good firmware can get "wait" by chance until a group has a few thousand
  updated devices.
- **Ordinary turnover can give "stop".** An updated device is silent even if it was unplugged for other
  reasons, or wasn't reporting before its update. Old devices that were gone before the judged days are
  left out instead. Losing one in 1,000 of both kinds each day for twenty days can be enough.
- **A second try at an update can look like silence.** A device that gets the new firmware on each of the
  last two judged days has no day on it, so it's silent even if it reports daily. Twenty of those beside
  501 healthy ones give "stop".

**Either can come from an unfair comparison**
- **Updated thermostats aren't a fair sample.** If the best-connected go first, harmful firmware can get
  "continue", and if troubled homes do, harmless firmware can get "stop". `--baseline` allows for that.
- **The two sides needn't cover the same days.** An old side runs to the last judged day, whichever days
  the wave was on the new firmware or reported for. That goes for "silent devices" and "days with no
  report", and for every sign of a wave that has even one report for a day with too few old ones. Trouble
  on the old side on other days can then excuse harm, and calm can give "stop".
- **A wave with too few old devices of its own uses the group's old side,** so trouble from before that
  wave can raise its limits.
- **The reports of silent and rolled-back devices are seen,** though their days have no weight in the old
  rates.

**With `--baseline`**
- **Choose calm days, and not the days by which devices were picked for the update.** A storm in the
  baseline distorts what's expected. And homes that were picked for a bad week tend to do better afterward
  anyway, so that week would excuse harm.
- **A gap in the baseline excuses dead devices.** If the updated devices missed eight of its ten days, 100
  of 501 can go silent and still get "continue". The report says "passes only with the baseline".
- **An early outage can decide whether a group is adjusted at all.** The pasts that it needs are counted
  over its whole old side, which begins with its first pilot. Old devices with no past that report only
  before the main wave can leave it short, and turn "continue" into "stop".

**With later releases**
- **Naming a fix that was sent to the homes that the new firmware harmed can hide that harm.** Those homes
  no longer count as rolled back, and if they have no judged day on the new firmware, a single report lets
  them move on. Nothing that went wrong on them is seen then, even if they went silent afterward.
- **Going back by way of a later release is no rollback.** With `--later 2.1`, devices that went from 2.0
  to 2.1 and then to 1.9 can all be "reporting" by reports from 1.9, though none has 2.0 any more. Those
  that went from 2.0 to 1.9 and then to 2.1 stay rolled back.
- **A later release that isn't named counts as old firmware** on devices that never had the new, unless
  `--old` leaves it out. Its faults then excuse the new firmware's. A misspelled `--later` does the same,
  with no warning.
- **The program can't tell which release silenced a device.** One that's counted as silent may have died of
  the later release, and the new firmware gets the blame.

**There may be no answer.** A service that never sends a last page, and has a fresh cursor for each, is
read without end.

## How it decides
- A device is *recent* if it first got the new firmware on the last judged day or later. The other
  updated devices are *judged*. `--later` makes exceptions to this rule and the next.
- Either kind is **rolled back** if any other version was installed over the new one, or at the same
  instant. Otherwise a recent one is **too recent**, and a judged one is **silent** if it has no report
  for the last judged day, or none at all for its days on the new firmware. The rest are **reporting**.
- A **wave** is a group's reporting devices that share their first judged day on the new firmware. Its
  old side is the group's time on old firmware from that day on. If that has fewer than
  `--min-devices` reporting devices, the wave uses the group's old side instead, which begins with the
  group's first day on the new firmware.
- For the four signs of restarts and lost connections, a wave is compared **day by day**. Its old rate is
  the average of the group's daily rates on old firmware, weighted by its own reports on the new firmware
  for each day. That takes `--min-devices` old reports for each day with any weight. Otherwise, and for
  the other signs, its old rate is the rate on its old side.
- A warning sign's **old rate** is the average of the waves' old rates, weighted by the devices, days or
  reports that each wave gives that sign. With no wave, it's the rate on the group's old side.
- Each sign's **limit** is its old rate, plus the tolerance and the margin. What went wrong on any
  judged device is *seen*, but only reporting ones add to what's *allowed*.
- **Recent rollbacks** are a sign of their own, measured among the recent devices. Its old rate is
  zero, so what's allowed is `--margin` for each 1,000 that weren't rolled back, rounded down. Recent
  devices count for nothing else on the new firmware's side.
- A group **passes** if both sides meet the three minimums and no sign is over its limit.
- **Stop** if any group, required or not, is *far over* a limit and has `--min-devices` old devices to
  compare with. That means more than three standard deviations over, even without its worst device.
  For that, the old side is as large as the smallest that any wave uses. With no wave, and for both
  rollback signs, it's as large as the group's.
- **Continue** if every required group passes, no other raises an alarm, and each judged day has a
  report from some listed device. Otherwise, **wait**.

NOTES.md has the smaller rules.

### With a baseline
`--baseline` names some earlier days, which show how the updated thermostats were doing before their
update. Their limits then start from that.

- A device's **past** is its baseline days that count as old firmware, if it reported for any of them.
  The *updated* pasts are those of a group's reporting judged devices. The *other* pasts are those of the
  devices on its old side that aren't judged.
- Each kind needs `--min-devices` pasts, or `--min-reporting` percent of its devices, rounded up, if
  that's more. A group that's short of either isn't adjusted and can't pass. It can still stop or raise
  an alarm.
- The **updated pasts' rate** is the average of those devices' own past rates, each weighted by the
  devices, days or reports that it gives the sign on the judged days.
- How the old firmware has moved is measured on just the devices with other pasts. *After* is the old
  rate, worked out again from them alone, over the same days and old sides, skipping any where they give
  no rate. *Before* is the same, as if each had kept to its own past rate.
- A sign's **expected rate** replaces its old rate in the limit and the standard deviation. It starts as
  the updated pasts' rate. If after is at least before, the difference is added. Otherwise it's multiplied
  by after over before. If everything was skipped, nothing has moved.
- In the pasts, "silent devices" has the counts and days of "days with no report". Neither rollback sign
  is adjusted.
- Just to decide *far over*, the expected rate starts from the rate in all the judged devices' pasts,
  weighted in the same way, if that's higher. In the standard deviation, the old side is no larger than
  either kind of pasts.
- The baseline's reports are read and checked as the judged days' are, and a baseline day with none
  holds up "continue" too.

Explanations gain the column `expected/1000`, and `old/1000` still comes from all the old devices. Each
group that passes only with the baseline is named after the table of groups.

### With later releases
Test homes often get the next release while this one is still rolling out. That counts as a rollback,
unless `--later` names the release.

- A device that got a later release after it first got the new firmware isn't rolled back. If any judged
  day counts for it as new firmware, it's reporting or silent as usual, and its report for the last
  judged day may come from the later release. Otherwise it has **moved on**. It's then neither judged
  nor recent, and counts for nothing on the new firmware's side.
- Moving on takes a sign of life. A device is judged instead, and silent, if it has no report for any
  judged day after the one on which it first got the new firmware. Until there's such a day, it has
  moved on.
- But a later release doesn't make up for a real rollback. A device that ever went from the new firmware
  to a version that `--later` doesn't name, with no later release between them, is still rolled back.
- A device's days from before it first got the new firmware count as usual.
- A later release may share the new firmware's faults. So its days count for neither side, and are in no
  past, even on a device that never had the new firmware.

The table of groups gains the column `moved on`, after `rolled back`.

## The services
Each gets its own bearer token, and answers with pages of up to 16 MB. The program asks for the next
page by adding `cursor=NEXT`, until `next` is null. Other fields are ignored. A history has to list
installations that began and were never confirmed, or a thermostat that dies while it updates looks
like a silent one on the old firmware.

    GET $INSTALLS_URL/devices
    {"items": [{"id": "th-1", "model": "T200", "heating": "gas",
                "installs": [{"version": "2.0", "at": "2026-12-30T03:00:00Z"}]}],
     "next": "abc"}

    GET $HEALTH_URL/reports?day=2027-01-04
    {"items": [{"device": "th-1", "day": "2027-01-04", "restarts": 0, "lost_connections": 2}],
     "next": null}

## What's proved
The program is proved to follow the rules under "How it decides", from the services' pages to the exit
code. For that, the rules are written out a second time, with none of the code that they check. That
doesn't show that the rules are fair to the firmware, so the warnings above still apply.

Each line below ends with where to find its claim. A name in lower case with no dot is a promise in
src/promises/, and any other is a function that has the claim at its top.

**Reading**
- There's no recommendation unless every page of the histories and of each judged day's and baseline
  day's reports has come, up to one that says it's the last. (`Services.read_fleet`, `Services.read_day`,
  and "What a run is held to" in src/main.stet)
- The fleet has each listed device once, with the installations of all its listings and no others.
  (`Services.read_fleet`, and the type `Fleet`)
- For each day, a device has the highest of each count that it sent, and no report if it sent none. So
  repeats and their order change nothing. (`Services.read_day`)
- There's no recommendation if any installation is dated more than 24 hours after the run began.
  (`main.read_fleet`)
- The judged days are the latest that have been over for the whole grace period. (`window.settled`)
- A baseline has just the days from FIRST to LAST, and they're all before the judged days. ("What a run is
  held to" in src/main.stet)

**Counting**
- Each group that has a device or is named by `--require` is compared once, on just its own devices.
  (`assessment.assess`)
- A device's day belongs to at most one firmware version, and to none if anything was installed on
  it that day. (`a_day_has_one_firmware`, `history.version_on`)
- A day on a release that `--later` names counts for neither side, and is in no past.
  (`a_later_release_counts_for_neither_side`)
- Each device's state, counts and past are just what the rules give for its history and reports.
  (`Member.of`)
- Each device that ever got the new firmware is counted in just one of reporting, silent, rolled back,
  moved on and too recent. It's never "reporting" if its report for the last judged day is missing.
  (`each_device_is_counted_once`, `assessment.assess`, `Rollout.on_new`)
- A device that sent nothing for the judged days after the one on which it first got the new firmware is
  counted as silent or rolled back, once there's such a day. It has never moved on.
  (`nothing_hides_a_dead_device`)
- Going straight from the new firmware to a version that `--later` doesn't name is always counted as a
  rollback, however lately it happened, and whatever was installed afterward.
  (`going_back_is_always_a_rollback`, `assessment.assess`)
- Without `--later`, no device has moved on, and one is rolled back just if another version was installed
  over the new one, or at the same instant. (`only_a_later_release_excuses`)
- An old side uses only reports for days on old firmware, and none from two or more days before it begins.
  (`only_its_own_days_speak_for_the_old`)
- Each reporting device is in just one wave. No other device is in any, or has weight in their average.
  (`only_reporting_devices_have_weight`, `Signal.shares`)
- If a wave has enough old devices of its own, no report for a judged day before the day of its update
  changes that, or its weights, or the old side and days that it's compared with, or the pasts on them.
  That this leaves what it's allowed unchanged is only tested, and with a baseline, only where the group
  has enough pasts either way. (`earlier_trouble_changes_no_wave`)
- Nothing that a device sent from the day on which it first got the new firmware changes its past, and
  none of those days is in it. (`a_past_ends_before_the_update`)

**Deciding**
- The recommendation is exactly the one that the rules give for those counts and the command line,
  whether that's continue, wait or stop. (`assessment.assess`, and "What a run is held to" in
  src/main.stet)
- Apart from `--help`, exit codes 0, 3 and 4 only ever mean that recommendation, and only come once the
  whole report has been printed. (`main.main`)
- "Continue" is given only if all of these hold:
  - Some group is required, and every required group has enough evidence and is within every limit. With
    a baseline, each also has enough pasts of both kinds. (`verdict.recommend`,
    `continuing_takes_enough_pasts`)
  - Each judged day and baseline day has a report from some listed device. One report is enough.
    (`assessment.assess`)
  - In each required group, at least `--min-devices` and `--min-reporting` percent of the judged devices
    weren't rolled back, and sent a report for the last judged day. (`silence_is_never_taken_for_health`)
  - No required group has more rollbacks than `--margin` for each 1,000 of its reporting, silent and too
    recent devices, however badly the old firmware is doing. (`rollbacks_are_never_excused`)
  - In any other group, once up to eight rollbacks are set aside, at least `--min-reporting` percent of the
    updated devices weren't rolled back. Those that moved on aren't counted.
    (`rollbacks_hold_up_any_group`)
- "Continue" is always given if some group is required, every group passes, no day is without reports,
  and no group that isn't required raises the alarm for recent rollbacks. (`verdict.recommend`,
  `assessment.assess`)
- The past of a judged device that's silent or rolled back changes nothing that's allowed, nor whether
  its group passes. It can change whether the group is far over a limit.
  (`lost_devices_pasts_allow_nothing`)
- So long as a group's old sides and pasts stay the same:
  - One more silent judged device, or one more rollback, never makes it pass.
    (`a_lost_device_never_helps`, `a_recent_rollback_never_helps`)
  - If it passes, it would pass without its recent devices, which change nothing that's allowed for the
    judged ones. (`recent_devices_are_no_evidence`, `recent_devices_earn_nothing_for_others`)

**Where the proofs stop.** They begin with the pages and options as they were parsed, and end with the
groups and advice that are handed to the report. They don't show that a run finishes or succeeds.
Overflow and indexes are checked as it runs, and a failed check ends it with no recommendation.
Responses are checked as they're read.

## What's only tested
No proof covers the options' names and defaults, the services' addresses, tokens and JSON, retries
and time limits, the messages, or what the report says, including the order of the groups, which of them
pass only with the baseline, and the count of devices with no history. The proofs round rates as the code
does, so it's only tested that old and expected rates are within a millionth of the exact ones, and
that a count that's exactly at its limit passes. These are only tested too, on generated fleets:
- If all devices have the same restarts and lost connections as each other on each day, and each day has
  enough old reports, those signs' old rates are the reporting devices' own.
- If every device has a past, and its restarts and lost connections never change, those signs' expected
  rates are the reporting devices' own.
- A group with no baseline is allowed the sum of what its waves would be one by one.

On generated fleets and options, the real `main` has to print what a slow model does, whose old and
expected rates come from exact fractions. Other tests use fake services that fail at any point, give a
device 100,000 installations or a group 366 waves, and run the built program on 300,000 devices.

A million devices over seven days took about 3.5 s of processor time and 420 MB, or 6 s and 480 MB with
a baseline of seven days. 20,000 devices over 366 days took 2.2 s in one wave, and 2.6 s in 366.

## Finding your way in the code
`stet prove --thorough` checks the proofs, and `stet test --thorough --scripts` runs the tests. All of
these are in src/, in the order in which a run uses them.

| Where | What it does |
|-|-|
| main, window | Reads the options, and chooses the days |
| services, paging, fleet | Reads both services, and joins the reports to the devices |
| history, outcome, member | Works out what one device gives its group |
| comparison, waves, pasts | Adds up each group's sides, waves and pasts |
| signals and its parts, recent_rollbacks | Sets each warning sign's limit, and measures the group against it |
| verdict, assessment, report | Chooses the recommendation, and prints it |
| survey, and names that end in `_spec` or `Spec` | Writes the rules out a second time, for the claims |
| promises/, proofs/ | States the promises above, and holds the lemmas that prove them |
| model/ | Holds the slow model, and the tests that compare the program with it |
| runs/ | Tests whole runs by topic, on fleets that are made with thermostats.tests |

The second statement of the rules and the slow model are there to check the code, so never merge either
with it.
