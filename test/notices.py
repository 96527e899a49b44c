#!/usr/bin/env python3
"""Announces 300 wide ranges on four machines, among 100,000 revisions whose numbers skip."""
import json
import os
import subprocess
from pathlib import Path

BENCHMARKS, MACHINES = 300, ["a", "b", "c", "d"]

# Each benchmark rises twice by 3%, and no two have the same range.
RISES = [(1000 * (b % 17 + 20), 1000 * (b // 17 + 60)) for b in range(BENCHMARKS)]
numbers = [3 * place + place * place % 7 % 3 for place in range(100_000)]
Path("list").write_text("".join(f"{number}\n" for number in numbers))

# These turns confirm every range, and leave none due.
places = sorted({rise + side for pair in RISES for rise in pair for side in (-1, 0)})
for machine in MACHINES:
    folder = Path("state/machines", machine)
    folder.mkdir(parents=True)
    for number, place in enumerate(2 * ([len(numbers) - 1] + places[::-1] + [0]), 1):
        times = [1000 + 30 * sum(place >= rise for rise in pair) for pair in RISES]
        outcome = {"measured": {f"b{b}": [time] * 3 for b, time in enumerate(times)}}
        turn = {"machine": machine, "revision": numbers[place], "outcome": outcome}
        (folder / f"{number}.json").write_text(json.dumps(turn))

machines = [{"name": name, "build": "false", "measure": "false"} for name in MACHINES]
config = {"revisions": "cat list", "notify": "cat >> notices", "machines": machines}
Path("sentry.json").write_text(json.dumps(config))


def sentry(command):
    arguments = [os.environ["PROGRAM"], command, "--config", "sentry.json", "--state", "state"]
    return subprocess.run(arguments, stdout=subprocess.PIPE, text=True, timeout=60)


# The second run has nothing left to announce.
for _ in range(2):
    assert sentry("once").returncode == 0

notices = Path("notices").read_text()
assert notices.count("narrowest range") == BENCHMARKS
assert notices == sentry("alerts").stdout
assert Path("state/announced.json").stat().st_size < 2_000_000
