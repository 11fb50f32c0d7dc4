#!/usr/bin/env python3
"""Runs the built program on a truck far larger than any team's, and checks its report by vectors."""
import json
import os
import subprocess
from pathlib import Path

from readback import cockpit_in, columns_of, figure, seat_in
from sheet_check import base_frame as frame, base_rider as rider, examples
from vectors import is_miss_of

stems = [
    dict(name=f"S{length}/{angle}", length=length, angle=-angle, clamp_height=40, can_flip=True, count=1)
    for length in range(60, 160)
    for angle in range(0, 20, 2)
]
spacers = [dict(thickness=tenths / 10, count=100) for tenths in range(1, 201)]
posts = [
    dict(name=f"P{length}/{setback}", diameter=27.2, length=length, setback=setback,
         min_insertion=80, max_insertion=250, count=1)
    for length in range(300, 400, 4)
    for setback in range(40)
]
truck = dict(stems=stems, spacers=spacers, posts=posts)
Path("truck.json").write_text(json.dumps(truck))


def run(frame_file, exit_code):
    command = [os.environ["PROGRAM"], examples / "rider.json", frame_file, "truck.json"]
    done = subprocess.run(command, capture_output=True, encoding="utf-8")
    assert done.returncode == exit_code, done
    return done.stdout


report = run(examples / "frame.json", 0)
old, new = columns_of(report)
assert new["Verdict"] == "MATCH", report
for column in old, new:
    hands, saddle = cockpit_in(column, truck).hands(frame), seat_in(column).saddle(rider, frame)
    assert is_miss_of(figure(column["Hands miss by"]), hands, rider["hands"]), report
    assert is_miss_of(figure(column["Saddle misses by"]), saddle, rider["saddle"]), report

# Cut the steerer so short that it holds no more than 5 mm of spacers.
Path("short.json").write_text(json.dumps(dict(frame, steerer_length=50)))
report = run("short.json", 3)
old, new = columns_of(report)
assert (old["Verdict"], new["Verdict"]) == ("-", "MATCH"), report
assert cockpit_in(new, truck).spacer_height <= 5, report
assert report.endswith("its stem is too high for the steerer.\n"), report
