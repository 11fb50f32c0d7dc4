"""Runs the built program on a team of eight, and checks its sheet from its words alone."""
import cmath
import json
import math
import os
import re
import resource
import subprocess
from collections import Counter
from pathlib import Path

examples = Path(__file__).resolve().parent.parent / "examples"
base_rider, base_frame = (json.loads((examples / name).read_text()) for name in ["rider.json", "frame.json"])


def hands_at(frame, length, angle, height):
    upright = 1j * (frame["headset_cover"] + height + 20) + cmath.rect(length, math.radians(angle))
    return complex(frame["reach"], frame["stack"]) + upright * cmath.rect(1, math.radians(90 - frame["head_angle"]))


def saddle_at(rider, frame, setback, showing, slide):
    upright = complex(-setback, frame["seat_tube"] + showing)
    return upright * cmath.rect(1, math.radians(90 - frame["seat_angle"])) + complex(slide, rider["saddle_above_rails"])


def is_within(point, target):
    return abs(point - complex(target["x"], target["y"])) <= target["tolerance"] + 1e-8


def rows_of(block):
    return dict(re.findall(r"^(.+?)  +(.+)$", block, re.M))


def setting_in(rows):
    rails = rows["Saddle on rails"].split()
    slide = 0 if rails == ["centred"] else float(rails[0]) * dict(forward=1, back=-1)[rails[1]]
    return float(rows["Post depth"].split()[0]), slide


def check_bike(block, rider, frame, used):
    """Adds a bike's parts to `used`, and returns whether it's a match."""
    rows = rows_of(block)
    is_near = rows["Spacers"] != "-" and rows["Post size"] != "-"
    if rows["Spacers"] != "-":
        name, length, angle = re.fullmatch(r"(\S+) \((\S+) .* (\S+)°\)", rows["Stem"]).groups()
        height = 0 if rows["Spacers"] == "none" else float(rows["Spacers"].split()[0])
        stack = [(int(count), size) for count, size in re.findall(r"(\d+) x (\S+)", rows["Spacers"])]
        assert sum(count * round(float(size) * 10) for count, size in stack) == round(height * 10), block
        assert height <= frame["max_spacer_height"], block
        assert frame["headset_cover"] + height + 40 <= frame.get("steerer_length", math.inf) + 3, block
        used.update({name: 1} | {size: count for count, size in stack})
        is_near &= is_within(hands_at(frame, float(length), float(angle), height), rider["hands"])
    if rows["Post size"] != "-":
        depth, slide = setting_in(rows)
        assert frame["min_insertion"] <= depth <= frame["max_insertion"], block
        assert abs(slide) <= rider["rail_travel"], block
        used[rows["Seat post"]] += 1
        _, _, length, setback, _ = rows["Post size"].replace(",", "").split()
        showing = float(rows["Post depth"].split()[2])
        assert round(depth + showing, 1) == float(length), block
        saddle = saddle_at(rider, frame, float(setback), showing, slide)
        miss = abs(saddle - complex(rider["saddle"]["x"], rider["saddle"]["y"]))
        assert -1e-8 <= float(rows["Saddle misses by"].split()[0]) - miss <= 0.1 + 1e-8, block
        is_near &= is_within(saddle, rider["saddle"])
    assert rows["Verdict"] == ("MATCH" if is_near else "no match"), block
    return is_near


def checked_sheet(bikes, truck, seconds, *options):
    files = [part for bike in bikes for part in bike] + [truck]
    for at, contents in enumerate(files):
        Path(f"{at}.json").write_text(json.dumps(contents))

    # The limit is on processor time, so that a busy machine doesn't fail it.
    done = subprocess.run([os.environ["PROGRAM"], "--team", *options, *(f"{at}.json" for at in range(len(files)))],
                          capture_output=True, encoding="utf-8",
                          preexec_fn=lambda: resource.setrlimit(resource.RLIMIT_CPU, (seconds, seconds)))
    assert done.returncode in (0, 1), done
    *blocks, to_take, tally = done.stdout.split("\n\n")
    used = Counter()
    matches = sum(check_bike(block, *bike, used) for block, bike in zip(blocks, bikes, strict=True))
    assert tally == f"Matches: {matches} of 8.\n" and done.returncode == (matches < 8), done

    listed = re.findall(r"^(\d+) x \w+ ([^ ,\n]+)", to_take, re.M)
    assert sorted(used.items()) == sorted((name, int(count)) for count, name in listed), done
    in_stock = {part["name"]: part["count"] for part in truck["stems"] + truck["posts"]}
    in_stock |= {f"{size['thickness']:.1f}": size["count"] for size in truck["spacers"]}
    assert all(count <= in_stock[name] for name, count in used.items()), done
    return done.stdout


def run(bikes, truck, seconds):
    sheet = checked_sheet(bikes, truck, seconds)
    return sheet.count("MATCH"), sheet.count("With the truck to itself")
