#!/usr/bin/env python3
# Runs the built program over real sockets, on each of the demo's stories and on a large fleet.
import datetime
import os
import pathlib
import re
import sys

sys.dont_write_bytecode = True
sys.path.insert(0, str(pathlib.Path(__file__).resolve().parent.parent / "demo"))
import fleet


def check(story, size, exit_code, advice, responsible, options=()):
    command = [os.environ["PROGRAM"], "--new", "2.0", *options]
    run = fleet.run(story, command, size, capture_output=True, text=True)
    assert (run.returncode, run.stderr) == (exit_code, ""), run
    assert run.stdout.startswith(f"Recommendation: {advice}\n"), run.stdout
    assert re.findall(r"^(T\d+ / [a-z ]+)$", run.stdout, re.M) == responsible, run.stdout

    # Every updated device is in one of the overview's columns before "on old".
    columns = 5 if "--later" in options else 4
    rows = re.findall(rf"^T\d+ / .*?((?: +\d+){{{columns}}}) +\d+$", run.stdout, re.M)
    assert sum(int(count) for row in rows for count in row.split()) == size // 10, run.stdout


check("good", 100_000, 0, "continue", [])
check("early", 100_000, 3, "wait", ["T200 / heat pump"])
check("restarts", 100_000, 4, "stop", ["T200 / heat pump"])
check("rollbacks", 100_000, 4, "stop", ["T200 / heat pump"])
check("silence", 300_000, 4, "stop", ["T200 / heat pump"])
check("ahead", 100_000, 4, "stop", ["T200 / heat pump"])
check("ahead", 100_000, 0, "continue", [], ["--later", "2.1"])

today = datetime.datetime.now(datetime.timezone.utc).date()
baseline = ["--baseline", *(str(today - datetime.timedelta(days=ago)) for ago in (36, 30))]
check("hidden", 100_000, 0, "continue", [])
check("hidden", 100_000, 4, "stop", ["T200 / heat pump"], baseline)
