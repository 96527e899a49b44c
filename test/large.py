#!/usr/bin/env python3
"""Finds new slowdowns after a long history, whose turns differ by about 1%."""
import json
import os
import random
import subprocess
from pathlib import Path

TURNS, BENCHMARKS, REVISIONS_PER_TURN = 5000, 300, 20

random.seed(1)
folder = Path("state/machines/m")
folder.mkdir(parents=True)
for number in range(1, TURNS + 1):
    timings = {f"b{b}": [int(random.gauss(100_000, 1000))] * 3 for b in range(1, BENCHMARKS + 1)}
    revision = number * REVISIONS_PER_TURN
    turn = {"machine": "m", "revision": revision, "outcome": {"measured": timings}}
    (folder / f"{number}.json").write_text(json.dumps(turn))

Path("measure.awk").write_text('{ print "b" $1, ($1 == 7 && r >= 100333) ? 120000 : 100000 }')
measure = f"seq {BENCHMARKS} | awk -v r=$1 -f measure.awk"
machine = {"name": "m", "build": "true", "measure": measure}
Path("sentry.json").write_text(json.dumps({"revisions": "seq 101000", "machines": [machine]}))

command = [os.environ["PROGRAM"], "once", "--config", "sentry.json", "--state", "state"]
report = subprocess.run(command, stdout=subprocess.PIPE, text=True, check=True, timeout=120).stdout
verdicts = [line.strip() for line in report.splitlines() if "culprit" in line or "range" in line]
assert verdicts == ["culprit: r100333"], report

# Then come 100,000 more revisions, and nine in ten of all those listed are marked.
titles = (f"{r} Change {r}{'' if r % 10 == 5 else ' [docs]'}\n" for r in range(1, 201_001))
Path("list").write_text("".join(titles))
Path("measure.awk").write_text(
    '{ print "b" $1, ($1 == 7 && r >= 100333 || $1 == 8 && r >= 150005) ? 120000 : 100000 }'
)
config = {"revisions": "cat list", "skip_markers": ["[tests]", "[docs]"], "machines": [machine]}
Path("sentry.json").write_text(json.dumps(config))

report = subprocess.run(command, stdout=subprocess.PIPE, text=True, check=True, timeout=120).stdout
verdicts = [line.strip() for line in report.splitlines() if "culprit" in line or "range" in line]
assert verdicts == [
    "culprit: r100333 Change 100333 [docs]",
    "culprit: r150005 Change 150005",
], report
measured = {json.loads(turn.read_text())["revision"] for turn in folder.glob("*.json")}
skipped = sum(r % 10 != 5 and r not in measured for r in range(1, 201_001))
assert report.splitlines()[0].endswith(f"up to r200995, {skipped} skipped"), report
