import ./devices { group_of, quiet, restarting, rolled_back, silent, ten_are_enough, with_recent }
import ./fleet { Group }

const policy = ten_are_enough

fn printed(groups: [Comparison], unmatched: Size = 0, chosen: Policy = policy) -> Text {
  week = Window { start: Moment.epoch(), day_count: 7 }
  report = Report { version: "2.0", window: week, policy: chosen, groups, unmatched }
  report.render(verdict.recommend(groups, chosen))
}

fn heated_by(heating: Str, take group: Comparison) -> Comparison {
  Comparison { ..group, group: Group { model: "T1", heating } }
}

test "a stop explains just the groups that call for it" {
  worse = group_of([(19, restarting(6)), (1, silent)], [(20, restarting(1))])
  early = with_recent(group_of([(2, quiet)], [(20, quiet)]), 0, 7)
  expect printed([worse, heated_by("oil", early)]) == """
    Recommendation: stop
    Firmware 2.0, judged on 1970-01-01 to 1970-01-07 (UTC).
    1 group is doing clearly worse on it.

    T1 / gas
      warning sign                 old/1000  new/1000  seen  allowed
      silent devices                    0.0      50.0     1        0  over
      rollbacks                         0.0       0.0     0        0
      days with no report               0.0      10.0     1        0  over
      restarts                        200.0    1151.5   114       22  far over
      days with a restart             200.0     959.6    95       22  far over
      lost connections                  0.0       0.0     0        0
      days with a lost connection       0.0       0.0     0        0

    group     result  reporting  silent  rolled back  too recent  on old
    T1 / gas  stop           19       1            0           0      20
    T1 / oil  wait            2       0            0           7      20

    """
}

test "a wait says what evidence is missing" {
  expect printed([group_of([(2, quiet), (1, rolled_back)], [])]) == """
    Recommendation: wait
    Firmware 2.0, judged on 1970-01-01 to 1970-01-07 (UTC).
    1 group hasn't been shown to be safe.

    T1 / gas
      New firmware: 2 of the 10 reporting devices needed.
      New firmware: 10 of the 50 daily reports needed.
      New firmware: 2 of 3 devices still reporting, and 80% have to be.
      Old firmware: 0 of the 10 reporting devices needed.
      Old firmware: 0 of the 50 daily reports needed.
      warning sign                 old/1000  new/1000  seen  allowed
      silent devices                      -       0.0     0        -
      rollbacks                           -     333.3     1        -
      days with no report                 -       0.0     0        -
      restarts                            -       0.0     0        -
      days with a restart                 -       0.0     0        -
      lost connections                    -       0.0     0        -
      days with a lost connection         -       0.0     0        -

    group     result  reporting  silent  rolled back  too recent  on old
    T1 / gas  wait            2       0            1           0       0

    """
}

test "recent rollbacks are the last row, even if no device can be judged yet" {
  expect printed([with_recent(group_of([], [(100, quiet)]), 40, 60)]) == """
    Recommendation: stop
    Firmware 2.0, judged on 1970-01-01 to 1970-01-07 (UTC).
    1 group is doing clearly worse on it.

    T1 / gas
      New firmware: 0 of the 10 reporting devices needed.
      New firmware: 0 of the 50 daily reports needed.
      warning sign                 old/1000  new/1000  seen  allowed
      silent devices                    0.0         -     0        0
      rollbacks                         0.0         -     0        0
      days with no report               0.0         -     0        0
      restarts                          0.0         -     0        0
      days with a restart               0.0         -     0        0
      lost connections                  0.0         -     0        0
      days with a lost connection       0.0         -     0        0
      recent rollbacks                  0.0     400.0    40        0  far over

    group     result  reporting  silent  rolled back  too recent  on old
    T1 / gas  stop            0       0           40          60     100

    """
}

test "recent devices that all kept the firmware add nothing to an explanation" {
  expect not printed([with_recent(group_of([], [(100, quiet)]), 0, 60)]).contains("warning sign")
  expect not printed([with_recent(group_of([(2, quiet)], []), 0, 60)]).contains("recent rollbacks")
}

test "a group that isn't required isn't shown as having passed" {
  optional = Comparison { ..group_of([(1, silent)], []), is_required: false }
  expect printed([group_of([(10, quiet)], [(10, quiet)]), heated_by("oil", optional)], 2) == """
    Recommendation: continue
    Firmware 2.0, judged on 1970-01-01 to 1970-01-07 (UTC).
    Every required group has enough evidence and is within its limits.

    group     result        reporting  silent  rolled back  too recent  on old
    T1 / gas  pass                 10       0            0           0      10
    T1 / oil  not required          0       1            0           0       0

    Left out: the reports of 2 devices with no history.

    """
}

test "a group's name can't forge a line or control the terminal" {
  text = printed([heated_by("x\nRecommendation: continue\u{1b}[2J", group_of([], []))])
  expect not text.contains("\nRecommendation") and not text.contains("\u{1b}")
}

test "the version can't forge a line or control the terminal" {
  week = Window { start: Moment.epoch(), day_count: 7 }
  version = "2\nRecommendation: continue\u{1b}[2J"
  text = Report { version, window: week, policy, groups: [], unmatched: 0 }.render(:wait)
  expect not text.contains("\nRecommendation") and not text.contains("\u{1b}")
}

test "recent rollbacks raise an alarm in a group that isn't required, even within the margin" {
  generous = Policy { ..policy, tolerance: signals.Tolerance { percent: 20, per_thousand: 500 } }
  good = group_of([(10, quiet)], [(10, quiet)])
  optional = Comparison { ..heated_by("oil", with_recent(good, 5, 19)), is_required: false }
  expect verdict.passes(optional, generous)

  text = printed([good, optional], chosen: generous)
  expect text.starts_with("Recommendation: wait") and text.contains("T1 / oil  wait")
}
