#!/usr/bin/env python3
"""Runs the built program on a truck far larger than any team's, and checks its report by vectors."""
import cmath
import json
import math
import os
import re
import subprocess
from pathlib import Path

examples = Path(__file__).resolve().parent.parent / "examples"
rider, frame = (json.loads((examples / name).read_text()) for name in ["rider.json", "frame.json"])
stems = [
    dict(name=f"S{length}/{angle}", length=length, angle=-angle, clamp_height=40, can_flip=True, count=1)
    for length in range(60, 160)
    for angle in range(0, 20, 2)
]
spacers = [dict(thickness=tenths / 10, count=100) for tenths in range(1, 201)]
posts = [
    dict(name=f"P{length}/{setback}", diameter=27.2, length=length, setback=setback,
         min_insertion=80, max_insertion=250, count=1)
    for length in range(300, 400, 4)
    for setback in range(40)
]
Path("truck.json").write_text(json.dumps(dict(stems=stems, spacers=spacers, posts=posts)))


def run(frame_file, exit_code):
    command = [os.environ["PROGRAM"], examples / "rider.json", frame_file, "truck.json"]
    done = subprocess.run(command, capture_output=True, encoding="utf-8")
    assert done.returncode == exit_code, done
    lines = (re.split(r"  +", line) for line in done.stdout.splitlines())
    return done.stdout, {label: cells for label, *cells in lines}


report, rows = run(examples / "frame.json", 0)
assert rows["Verdict"][1] == "MATCH", report

# Build each printed cockpit on an upright steerer, and then tilt the whole thing back.
for stem, stack, miss in zip(rows["Stem"], rows["Spacers"], rows["Hands miss by"], strict=True):
    length, angle = map(float, re.search(r"\((\S+) .* (\S+)°\)", stem).groups())
    height = 0 if stack == "none" else float(stack.split()[0])
    upright = 1j * (frame["headset_cover"] + height + 20) + cmath.rect(length, math.radians(angle))
    tilt = cmath.rect(1, math.radians(90 - frame["head_angle"]))
    hands = complex(frame["reach"], frame["stack"]) + upright * tilt
    distance = abs(hands - complex(rider["hands"]["x"], rider["hands"]["y"]))

    # The program works to a picometre, and rounds up to a tenth of a millimetre.
    assert -1e-8 <= float(miss.split()[0]) - distance <= 0.1 + 1e-8, report

# Build each printed seat on an upright tube in the same way. The rails stay level.
seat_rows = ["Post size", "Post depth", "Saddle on rails", "Saddle misses by"]
for size, depth, rails, miss in zip(*(rows[label] for label in seat_rows), strict=True):
    setback, showing = float(size.split()[-2]), float(depth.split()[-2])
    slide = 0 if rails == "centred" else float(rails.split()[0]) * dict(forward=1, back=-1)[rails.split()[1]]
    upright = complex(-setback, frame["seat_tube"] + showing)
    tilt = cmath.rect(1, math.radians(90 - frame["seat_angle"]))
    saddle = upright * tilt + complex(slide, rider["saddle_above_rails"])
    distance = abs(saddle - complex(rider["saddle"]["x"], rider["saddle"]["y"]))
    assert -1e-8 <= float(miss.split()[0]) - distance <= 0.1 + 1e-8, report

# Cut the steerer so short that it holds no more than 5 mm of spacers.
Path("short.json").write_text(json.dumps(dict(frame, steerer_length=50)))
report, rows = run("short.json", 3)
assert rows["Verdict"] == ["-", "MATCH"], report
assert rows["Spacers"][1] == "none" or float(rows["Spacers"][1].split()[0]) <= 5, report
assert report.endswith("its stem is too high for the steerer.\n"), report
