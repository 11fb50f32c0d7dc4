#!/usr/bin/env python3
"""Runs the built program on drawn teams of eight, and checks each sheet from its words alone."""
import cmath
import json
import math
import os
import random
import re
import resource
import subprocess
from collections import Counter
from pathlib import Path

examples = Path(__file__).resolve().parent.parent / "examples"
base_rider, base_frame = (json.loads((examples / name).read_text()) for name in ["rider.json", "frame.json"])


def hands_at(frame, length, angle, height):
    upright = 1j * (frame["headset_cover"] + height + 20) + cmath.rect(length, math.radians(angle))
    return complex(frame["reach"], frame["stack"]) + upright * cmath.rect(1, math.radians(90 - frame["head_angle"]))


def saddle_at(rider, frame, setback, showing, slide):
    upright = complex(-setback, frame["seat_tube"] + showing)
    return upright * cmath.rect(1, math.radians(90 - frame["seat_angle"])) + complex(slide, rider["saddle_above_rails"])


def is_within(point, target):
    return abs(point - complex(target["x"], target["y"])) <= target["tolerance"] + 1e-8


def truck_of(lengths, angles, sizes, post_lengths, setbacks, count):
    stems = [dict(name=f"S{length}/{angle}", length=length, angle=-angle, clamp_height=40, can_flip=True, count=count())
             for length in lengths for angle in angles]
    posts = [dict(name=f"P{length}/{setback}", diameter=27.2, length=length, setback=setback,
                  min_insertion=80, max_insertion=250, count=count())
             for length in post_lengths for setback in setbacks]
    return dict(stems=stems, spacers=[dict(thickness=size, count=number) for size, number in sizes], posts=posts)


def drawn_bike(rng, tolerance):
    frame = dict(base_frame, reach=rng.randint(380, 392), stack=rng.randint(530, 545),
                 steerer_length=rng.choice([70, 80, 90]))
    hands = hands_at(frame, rng.choice([100, 110, 120]), rng.choice([-17, -6, 17]), rng.randint(10, 80) / 2)
    rider = dict(base_rider, hands=dict(x=round(hands.real, 1), y=round(hands.imag, 1), tolerance=tolerance),
                 saddle=dict(base_rider["saddle"], x=-rng.randint(200, 226)))
    return rider, frame


def rows_of(block):
    return dict(re.findall(r"^(.+?)  +(.+)$", block, re.M))


def setting_in(rows):
    rails = rows["Saddle on rails"].split()
    slide = 0 if rails == ["centred"] else float(rails[0]) * dict(forward=1, back=-1)[rails[1]]
    return float(rows["Post depth"].split()[0]), slide


def check_bike(block, rider, frame, used):
    """Adds a bike's parts to `used`, and returns whether it's a match."""
    rows = rows_of(block)
    is_near = rows["Spacers"] != "-" and rows["Post size"] != "-"
    if rows["Spacers"] != "-":
        name, length, angle = re.fullmatch(r"(\S+) \((\S+) .* (\S+)°\)", rows["Stem"]).groups()
        height = 0 if rows["Spacers"] == "none" else float(rows["Spacers"].split()[0])
        stack = [(int(count), size) for count, size in re.findall(r"(\d+) x (\S+)", rows["Spacers"])]
        assert sum(count * round(float(size) * 10) for count, size in stack) == round(height * 10), block
        assert height <= frame["max_spacer_height"], block
        assert frame["headset_cover"] + height + 40 <= frame.get("steerer_length", math.inf) + 3, block
        used.update({name: 1} | {size: count for count, size in stack})
        is_near &= is_within(hands_at(frame, float(length), float(angle), height), rider["hands"])
    if rows["Post size"] != "-":
        depth, slide = setting_in(rows)
        assert frame["min_insertion"] <= depth <= frame["max_insertion"], block
        assert abs(slide) <= rider["rail_travel"], block
        used[rows["Seat post"]] += 1
        _, _, length, setback, _ = rows["Post size"].replace(",", "").split()
        showing = float(rows["Post depth"].split()[2])
        assert round(depth + showing, 1) == float(length), block
        saddle = saddle_at(rider, frame, float(setback), showing, slide)
        miss = abs(saddle - complex(rider["saddle"]["x"], rider["saddle"]["y"]))
        assert -1e-8 <= float(rows["Saddle misses by"].split()[0]) - miss <= 0.1 + 1e-8, block
        is_near &= is_within(saddle, rider["saddle"])
    assert rows["Verdict"] == ("MATCH" if is_near else "no match"), block
    return is_near


def checked_sheet(bikes, truck, seconds, *options):
    files = [part for bike in bikes for part in bike] + [truck]
    for at, contents in enumerate(files):
        Path(f"{at}.json").write_text(json.dumps(contents))

    # The limit is on processor time, so that a busy machine doesn't fail it.
    done = subprocess.run([os.environ["PROGRAM"], "--team", *options, *(f"{at}.json" for at in range(len(files)))],
                          capture_output=True, encoding="utf-8",
                          preexec_fn=lambda: resource.setrlimit(resource.RLIMIT_CPU, (seconds, seconds)))
    assert done.returncode in (0, 1), done
    *blocks, to_take, tally = done.stdout.split("\n\n")
    used = Counter()
    matches = sum(check_bike(block, *bike, used) for block, bike in zip(blocks, bikes, strict=True))
    assert tally == f"Matches: {matches} of 8.\n" and done.returncode == (matches < 8), done

    listed = re.findall(r"^(\d+) x \w+ ([^ ,\n]+)", to_take, re.M)
    assert sorted(used.items()) == sorted((name, int(count)) for count, name in listed), done
    in_stock = {part["name"]: part["count"] for part in truck["stems"] + truck["posts"]}
    in_stock |= {f"{size['thickness']:.1f}": size["count"] for size in truck["spacers"]}
    assert all(count <= in_stock[name] for name, count in used.items()), done
    return done.stdout


def run(bikes, truck, seconds):
    sheet = checked_sheet(bikes, truck, seconds)
    return sheet.count("MATCH"), sheet.count("With the truck to itself")


def check_rounding(exact, rounded, rider, frame):
    """Compares one bike's rows without and with --whole-mm, and returns which rule decided its setting."""
    depth, slide = setting_in(exact)
    asked = math.floor(depth + 0.5), math.copysign(math.ceil(abs(slide) - 0.5), slide)

    # The posts' own limits are wider than the frames'.
    depths = range(math.ceil(frame["min_insertion"]), math.floor(frame["max_insertion"]) + 1)
    slides = range(-int(rider["rail_travel"]), int(rider["rail_travel"]) + 1)
    allowed = (min(depths, key=lambda whole: abs(whole - asked[0]), default=depth),
               min(slides, key=lambda whole: abs(whole - asked[1])))

    _, _, length, setback, _ = exact["Post size"].replace(",", "").split()
    saddle = saddle_at(rider, frame, float(setback), float(length) - allowed[0], allowed[1])
    if exact["Verdict"] == "MATCH" and not is_within(saddle, rider["saddle"]):
        assert all(abs(a - b) < 1 for a, b in zip(setting_in(rounded), (depth, slide))), rounded
        return "match"
    assert setting_in(rounded) == allowed, rounded
    return "nearest" if allowed == asked else "limit"


def run_in_whole_mm(bikes, truck, seconds):
    """Checks that --whole-mm changes only the saddles' settings, and counts the rules that decided them."""
    sheets = [checked_sheet(bikes, truck, seconds), checked_sheet(bikes, truck, seconds, "--whole-mm")]
    rest = [re.sub(r"(?m)^(Post depth|Saddle on rails|Saddle misses by) +[^- ].*$", "", sheet) for sheet in sheets]
    assert rest[0] == rest[1], sheets
    pairs = zip(*(map(rows_of, sheet.split("\n\n")) for sheet in sheets), bikes)
    return Counter(check_rounding(exact, rounded, *bike) for exact, rounded, bike in pairs if exact["Post size"] != "-")


# These have the ticket's 40 kinds of stem, 6 sizes of spacer and 12 kinds of post.
rng = random.Random(1)
totals = []
for _ in range(150):
    sizes = rng.choice([[20, 15, 10, 5, 3, 2], [10, 5, 2.5, 2, 1, 0.5], [10, 8, 6, 4, 3, 2]])
    counts = rng.choice([[0, 1, 2, 3], [2, 4, 6, 8], [1, 2, 30, 30]])
    truck = truck_of(range(70, 150, 10), [4, 6, 8, 12, 17], [(size, rng.choice(counts)) for size in sizes],
                     [330, 350, 400], [0, 10, 15, 25], lambda: rng.choice([0, 1, 1, 2]))
    tolerances = rng.choice([[0.5], [3], [10], [30], [0.3, 3, 10]])
    kinds = [drawn_bike(rng, rng.choice(tolerances)) for _ in range(rng.choice([1, 2, 8, 8]))]
    totals.append(run(kinds * (8 // len(kinds)), truck, seconds=2))

# Parts have to run short in many of them, but not in all.
assert 30 <= sum(lost > 0 for _, lost in totals) <= 130, totals

# This truck is far larger than any team's.
truck = truck_of(range(60, 160), range(0, 20, 2), [(tenths / 10, 100) for tenths in range(1, 201)],
                 range(300, 400, 4), range(40), lambda: 1)
assert run([drawn_bike(rng, 3) for _ in range(8)], truck, seconds=30) == (8, 0)
assert run_in_whole_mm([drawn_bike(rng, 3) for _ in range(8)], truck, seconds=30).total() == 8

# These have limits in tenths and tight tolerances, so that rounding often runs into them.
decided = Counter()
for _ in range(60):
    bikes = [drawn_bike(rng, 10) for _ in range(8)]
    for rider, frame in bikes:
        least = rng.randint(1400, 1550)
        frame.update(min_insertion=least / 10, max_insertion=(least + rng.choice([4, 15, 300])) / 10)
        rider.update(rail_travel=rng.randint(0, 150) / 10)
        rider["saddle"].update(y=rng.randint(7000, 7100) / 10, tolerance=rng.choice([0.2, 0.4, 0.6, 2]))
    truck = truck_of([100, 110, 120], [6, 17], [(10, 20), (5, 8)], [350], [0, 10, 15, 25], lambda: rng.randint(1, 3))
    decided += run_in_whole_mm(bikes, truck, seconds=2)

assert all(decided[rule] >= 10 for rule in ["nearest", "limit", "match"]), decided


def truck_like_example(sizes, count):
    truck = json.loads((examples / "truck.json").read_text())
    for part in truck["stems"] + truck["posts"]:
        part.update(name=part["name"].replace(" ", "/"), count=count)
    return dict(truck, spacers=[dict(thickness=size, count=number) for size, number in sizes])


def bike_with_hands(x, y, tolerance):
    return dict(base_rider, hands=dict(x=x, y=y, tolerance=tolerance)), base_frame


# These have plenty of 10s, but only thin shims for most of the height that those leave over.
for sizes, tolerance, places in [
    ([(10, 30), (2, 3), (0.5, 20), (0.3, 20), (0.2, 50), (5, 0)], 1,
     [(492, 581), (496, 598), (499, 590), (496, 598), (489, 604), (482, 581), (499, 591), (502, 580)]),
    ([(10, 30), (5, 4), (2, 1), (0.5, 20), (0.3, 20), (0.2, 50)], 1,
     [(496, 600), (473, 622), (500, 586), (496, 600), (467, 609), (476, 599), (502, 580), (466, 611)]),
    ([(10, 30), (3, 5), (0.5, 20), (0.3, 20), (0.2, 20), (5, 0)], 2,
     [(481, 584), (464, 617), (476, 598), (480, 600), (480, 602), (489, 589), (483, 578), (477, 597)]),
]:
    bikes = [bike_with_hands(x, y, tolerance) for x, y in places]
    assert run(bikes, truck_like_example(sizes, 8), seconds=2) == (8, 0)

# These are drawn as the first review describes. Half have the three shims that can make a height in
# the most ways, and some have too few stems for every bike to take its pick.
lost = 0
for _ in range(400):
    shims = rng.choice([[0.5, 0.3, 0.2], rng.sample([tenths / 10 for tenths in range(2, 11)], 3)])
    sizes = [(10, rng.choice([20, 30])), (5, rng.randint(0, 4)), (rng.choice([2, 2.5, 3]), rng.randint(0, 6))]
    truck = truck_like_example(sizes + [(shim, rng.choice([20, rng.randint(20, 50)])) for shim in shims], 8)
    for stem in truck["stems"]:
        stem["count"] = rng.choice([2, 4, 8, 8, 8, 8])
    tolerance = rng.choice([1, 2, 3])
    places = [hands_at(base_frame, stem["length"], stem["angle"], rng.uniform(0, 40))
              for stem in rng.choices(truck["stems"], k=8)]
    bikes = [bike_with_hands(round(hands.real), round(hands.imag), tolerance) for hands in places]
    lost += run(bikes, truck, seconds=2)[1] > 0

assert 20 <= lost <= 380, lost
