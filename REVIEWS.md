# Reviews

## 2027-01-07, at e1a8a50
One bug, and eight cases for the owner to decide. Each was seen in the built program, over HTTP.

The cases use `--new 2.0` and the defaults, and judged days are numbered 1 to 7. Unless a case says
otherwise, there are 2,000 old devices and 501 *pilots*, which got 2.0 twenty days ago. Every device has
had 1.9 for years, is T1 / gas, and reports on every day, with no restarts and no lost connections.

### Bug: devices that go on to a later release are compared with the wrong days
Run with `--later 2.1`. The pilots got 2.1 at 10:00 UTC on day 4, so only days 1 to 3 are on 2.0.

- **Harmful firmware gets "continue".** Every pilot loses one connection on day 1, and no old device
  does. Then a storm costs every device one connection on each of days 5 to 7. The right answer is stop:
  on the days when 2.0 ran, it had 501 lost connections and the old firmware had none. The program says
  continue, exit 0, with the row pass, 501, 0, 0, 0, 0, 2000. A calm baseline doesn't help. It says stop
  if there's no storm, or if the pilots send the same reports and stay on 2.0.
- **Harmless firmware gets "stop".** Every device, old or pilot, loses one connection on day 1, and
  nothing else happens. The right answer is continue, since the two sides are alike on every day. The
  program says stop, exit 4, and "lost connections" has 142.9 old, 333.3 new, 501 seen, 260 allowed, far
  over. It says continue if the pilots stay on 2.0.

Both answers follow README.md's rule for waves, so a rule has to change, and not just the code. It's
listed as a bug since nothing warns of it, and the ticket on waves (be3c99a) called the same two answers
wrong when the storm came before an update.

### For the owner to decide
These follow the written rules too, but could hurt a user.

1. **Devices that die of a late update still earn allowance.** 2,000 more devices get 2.0 on day 7, and
   have no report for it. That's continue, with 2,000 too recent. They also count as having kept the
   firmware: beside one recent rollback, 499 such devices give wait, and 500 give continue. SPEC.md says
   that silent devices are never counted as healthy.
2. **A later release hides dead devices, even if it never arrived.** 2,000 more devices got 2.0 twenty
   days ago, and never reported again: stop. If their histories also have an attempt at 2.1 twelve days
   ago, `--later 2.1` gives continue, with 2,000 moved on and none silent. README.md warns of this, but
   the report doesn't. Should a device have to be heard from before it has moved on?
3. **Going back by way of a later release is no rollback** (open in NOTES.md). All the pilots get 2.1 on
   day 3, and 1.9 an hour later. With `--later 2.1` that's continue, with 501 reporting and none rolled
   back, though no device has 2.0 any more, and their last four reports came from 1.9. In the other order,
   100 more devices that went 2.0, 1.9, 2.1 stay rolled back and give stop, against the ticket's words.
4. **An old side that shrinks can excuse harm.** Every device loses one connection on day 1, and the
   pilots do on days 2 to 5 too. With 2,100 old devices that's stop. If 2,000 of those go straight to 2.1
   on day 2, `--later 2.1` gives continue, and still shows 2,100 on old.
5. **One faulty old device can hide a tenfold rise.** Old devices lose one connection a day, and pilots
   lose ten: stop. If one of the old loses 20,000 a day, it's continue.
6. **Much of the data can be missing.** If only one device reports on days 1 to 6, it's continue, with no
   warning. If 5,000 more updated devices restart daily and aren't listed, it's continue, exit 0, and only
   the report's last line mentions them.
7. **A later release that isn't named counts as old firmware.** The pilots restart on days 1 to 3. 2,000
   more devices went straight to 2.1 twenty days ago, and restart daily. `--later 2.1` gives stop, but the
   misspelled `--later v2.1` gives continue, with no warning. So does `--later 2.1`, if those devices went
   on to 2.2 fifteen days ago.
8. **A second try at an update looks like silence.** 20 more devices get 2.0 on day 6 and again on day 7,
   and report on every day. That's stop, with 20 silent.

Three gaps that the owner has already settled are as described: waves share one limit, devices that were
dead before their update can give stop, and recent rollbacks can hold up a group that isn't required with
no sign over its limit.

### Tried, with nothing found
- The ticket's cases, and 4,000 random fleets and options against a separate model in exact fractions.
  They had ties, installations at midnight, repeated and shuffled listings, baselines, later releases and
  the largest counts. Every row of the table of groups and every exit code agreed.
- Odd times, missing, null and repeated JSON fields, odd cursors, URLs and group names, the options at
  their limits, and an output that's full or closed.
- Pages that are cut short, slow, compressed, redirected, refused or at the size limit, and `Retry-After`.
- A million devices (4 s of processor time, 415 MB), 20,000 groups, 366 waves with a baseline of 366 days,
  100,000 installations on one device, and one device to a page.
