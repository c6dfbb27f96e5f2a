# Reviews
Each review describes the program at its commit. The rules behind the four bugs below have since changed,
and so has the one behind case 2.

## 2027-01-07, at e1a8a50
One bug, and eight cases for the owner to decide. Each was seen in the built program, over HTTP.

The cases use `--new 2.0` and the defaults, and judged days are numbered 1 to 7. Unless a case says
otherwise, there are 2,000 old devices and 501 *pilots*, which got 2.0 twenty days ago. Every device has
had 1.9 for years, is T1 / gas, and reports on every day, with no restarts and no lost connections.

### Bug: devices that go on to a later release are compared with the wrong days
Run with `--later 2.1`. The pilots got 2.1 at 10:00 UTC on day 4, so only days 1 to 3 are on 2.0.

- **Harmful firmware gets "continue".** Every pilot loses one connection on day 1, and no old device
  does. Then a storm costs every device one connection on each of days 5 to 7. The right answer is stop:
  on the days when 2.0 ran, it had 501 lost connections and the old firmware had none. The program says
  continue, exit 0, with the row pass, 501, 0, 0, 0, 0, 2000. A calm baseline doesn't help. It says stop
  if there's no storm, or if the pilots send the same reports and stay on 2.0.
- **Harmless firmware gets "stop".** Every device, old or pilot, loses one connection on day 1, and
  nothing else happens. The right answer is continue, since the two sides are alike on every day. The
  program says stop, exit 4, and "lost connections" has 142.9 old, 333.3 new, 501 seen, 260 allowed, far
  over. It says continue if the pilots stay on 2.0.

Both answers follow README.md's rule for waves, so a rule has to change, and not just the code. It's
listed as a bug since nothing warns of it, and the ticket on waves (be3c99a) called the same two answers
wrong when the storm came before an update.

### For the owner to decide
These follow the written rules too, but could hurt a user.

1. **Devices that die of a late update still earn allowance.** 2,000 more devices get 2.0 on day 7, and
   have no report for it. That's continue, with 2,000 too recent. They also count as having kept the
   firmware: beside one recent rollback, 499 such devices give wait, and 500 give continue. SPEC.md says
   that silent devices are never counted as healthy.
2. **A later release hides dead devices, even if it never arrived.** 2,000 more devices got 2.0 twenty
   days ago, and never reported again: stop. If their histories also have an attempt at 2.1 twelve days
   ago, `--later 2.1` gives continue, with 2,000 moved on and none silent. README.md warns of this, but
   the report doesn't. Should a device have to be heard from before it has moved on?
3. **Going back by way of a later release is no rollback** (open in NOTES.md). All the pilots get 2.1 on
   day 3, and 1.9 an hour later. With `--later 2.1` that's continue, with 501 reporting and none rolled
   back, though no device has 2.0 any more, and their last four reports came from 1.9. In the other order,
   100 more devices that went 2.0, 1.9, 2.1 stay rolled back and give stop, against the ticket's words.
4. **An old side that shrinks can excuse harm.** Every device loses one connection on day 1, and the
   pilots do on days 2 to 5 too. With 2,100 old devices that's stop. If 2,000 of those go straight to 2.1
   on day 2, `--later 2.1` gives continue, and still shows 2,100 on old.
5. **One faulty old device can hide a tenfold rise.** Old devices lose one connection a day, and pilots
   lose ten: stop. If one of the old loses 20,000 a day, it's continue.
6. **Much of the data can be missing.** If only one device reports on days 1 to 6, it's continue, with no
   warning. If 5,000 more updated devices restart daily and aren't listed, it's continue, exit 0, and only
   the report's last line mentions them.
7. **A later release that isn't named counts as old firmware.** The pilots restart on days 1 to 3. 2,000
   more devices went straight to 2.1 twenty days ago, and restart daily. `--later 2.1` gives stop, but the
   misspelled `--later v2.1` gives continue, with no warning. So does `--later 2.1`, if those devices went
   on to 2.2 fifteen days ago.
8. **A second try at an update looks like silence.** 20 more devices get 2.0 on day 6 and again on day 7,
   and report on every day. That's stop, with 20 silent.

Three gaps that the owner has already settled are as described: waves share one limit, devices that were
dead before their update can give stop, and recent rollbacks can hold up a group that isn't required with
no sign over its limit.

### Tried, with nothing found
- The ticket's cases, and 4,000 random fleets and options against a separate model in exact fractions.
  They had ties, installations at midnight, repeated and shuffled listings, baselines, later releases and
  the largest counts. Every row of the table of groups and every exit code agreed.
- Odd times, missing, null and repeated JSON fields, odd cursors, URLs and group names, the options at
  their limits, and an output that's full or closed.
- Pages that are cut short, slow, compressed, redirected, refused or at the size limit, and `Retry-After`.
- A million devices (4 s of processor time, 415 MB), 20,000 groups, 366 waves with a baseline of 366 days,
  100,000 installations on one device, and one device to a page.

## 2027-01-07, at 25f2ad0
A second look at the same code, mostly where a baseline meets waves. Three bugs, and seven more cases for
the owner. Each was seen in the built program, over HTTP. The bug above hasn't been fixed.

The cases are set up as above. A *baseline* is the ten days that end 30 days ago, and updates on a judged
day are at 10:00 UTC. "Loses 4" means four lost connections on every day, the baseline's included. The
figures for "lost connections" are: old/1000, expected/1000, seen, allowed.

All three bugs follow README.md's rules for a baseline, so a rule has to change. They're listed as bugs
since the baseline is calm, nothing warns of them, and they give the answers that the ticket on baselines
(f388738) was meant to end. The ticket on waves (be3c99a) says that all rollouts go in waves.

### Bug 1: with a baseline, a late wave of different homes turns the answer round
- **Firmware that doubles every updated device's lost connections gets "continue".** The old lose 1. The
  pilots lose 1, and 2 after their update. 500 troubled homes get 2.0 on day 6, and lose 10, and 20 on day
  7. The right answer is stop. The program says continue, exit 0, with the row pass, 1001, 0, 0, 0, 2500,
  and "passes only with the baseline". It says stop without the baseline, or without the 500, or if they
  were updated before day 1.
- **Firmware that changes nothing gets "stop".** The old lose 1, and the pilots are troubled homes that
  lose 4. 2,000 more that lose 1 get 2.0 on day 6. The right answer is continue, since no device's counts
  ever change. The program says stop, exit 4, with 1000.0, 1601.0, 16028, 10590, far over. It says continue
  without the 2,000, or if they get 2.0 on day 7, or before day 1.

### Bug 2: so does a late wave of homes that are just like the pilots
There are 2,000 pilots, and 2,000 more devices get 2.0 on day 6. All 4,000 have the same past, so a cure
for bug 1 may miss this.

- **Half as many lost connections again get "continue".** The old lose 1. The updated lose 4, and 6 after
  their update. The right answer is stop, since the tolerance is 20% and the old didn't change. The
  program says continue, exit 0, with the row pass, 4000, 0, 0, 0, 4000. It says stop if the second 2,000
  get 2.0 on day 7, or before day 1.
- **Firmware that changes nothing gets "stop".** The old lose 4, and the updated lose 1, before and after.
  The right answer is continue. The program says stop, exit 4, with 2906.3, 726.6, 16000, 13982, far over.
  It says continue without the baseline, or if the second 2,000 get 2.0 on day 7, or before day 1.

### Bug 3: with a baseline, one pilot changes the answer, and NOTES.md's rule 10 doesn't hold
There's one pilot, and 500 devices get 2.0 on day 4. They and the old all lose 1. 200 more old devices lose
10, and send nothing after day 2. The right answer is continue, since the firmware changes nothing. The
program says stop, exit 4, with 1001.1, 550.6, 1507, 998, far over. Without the one pilot it's continue.

If the 200 also miss days 1 and 2, it's continue, and what's allowed rises from 998 to 1811. That's trouble
from before the wave's update, and the wave has 2,000 old devices of its own, so rule 10 says that it can't
raise what's allowed. The answer flips in the same way with `--later 2.1`, if the 200 instead go straight to
2.1 on day 3 and keep reporting.

### For the owner to decide
These follow the written rules, but could hurt a user. They have no baseline unless they say so.

9. **A gap in the baseline excuses dead devices.** The pilots send nothing for the baseline's first eight
   days, and 100 of them never report after their update. With the baseline that's continue, with 100 silent
   of 501, where no old device is. Without it, it's stop. The report says "passes only with the baseline".
10. **Devices that are stuck reinstalling look healthy.** The pilots install 2.0 again on each of days 2 to
    7, and restart 50 times on each. That's continue, with 501 reporting, judged on day 1 alone. Without the
    reinstallations it's stop. Those days have to be set aside, but should repeated tries be a warning sign?
11. **A group that isn't required can show any number of restarts once it's all updated.** With
    `--require T1 gas`, 5,000 T1 / oil devices on 2.0 restart 100 times a day. That's continue, and their
    row just says "not required". With one old T1 / oil device it's wait.
12. **Ordinary turnover gives "stop".** There are 20,000 old devices and 5,000 pilots. On each day since the
    update, one in 1,000 of either kind is unplugged for good. That's stop, with 85 silent and 45 allowed,
    with or without a baseline. `--days 17` gives continue. README.md only warns of devices that were dead
    before their update.
13. **A wave on the last judged day can turn a storm into "stop".** Every device loses one connection on day
    7, and 2,000 more get 2.0 that day. That's stop, with 501 seen and 330 allowed, though the sides are
    alike on every day. If they get it a day earlier or later, it's continue. It's like case 4, but needs no
    `--later`.
14. **A second name for the new firmware goes unmentioned.** 2,000 more devices got "v2.0" twenty days ago,
    and never reported again. That's continue, and they're nowhere in the report. Spelled "2.0", it's stop.
    And `--new 2.0 --new 2.1` judges only 2.1, where it could be refused.
15. **A service that never sends a last page is read without end.** With empty pages and a fresh cursor each
    time, the program had made 100,000 calls and printed nothing when it was stopped after 20 s.

### Tried, with nothing found
- https with a trusted and an untrusted certificate, connections that are reset or dropped between calls,
  a page that's cut short four and five times, a 103 before the answer, and gzip in two parts. Each token
  goes only with its own service's calls, and one that a 401 echoes isn't printed.
- Days that come back out of order, one that fails while the others hang, and five kinds of signal during a
  run. None of the signals gives a recommendation's exit code.
- Odd JSON in the ignored fields, local time zones, and baselines in the years 1 and 9999.
- 366 days of 50,000 devices (8 s of processor time, 192 MB), or of as many that aren't listed (8 s, but
  1.6 GB), and 50 devices with 20,000 installations each over 366 days and as long a baseline (1.5 s).
