#!/usr/bin/env python3
"""Checks the sheets and the time of teams whose truck has thin shims and few middling spacers."""
import json
import random

from sheet_check import Tally, base_frame, base_rider, examples, run
from vectors import hands_at


def truck_like_example(sizes, count):
    truck = json.loads((examples / "truck.json").read_text())
    for part in truck["stems"] + truck["posts"]:
        part.update(name=part["name"].replace(" ", "/"), count=count)
    return dict(truck, spacers=[dict(thickness=size, count=number) for size, number in sizes])


def bike_with_hands(x, y, tolerance):
    return dict(base_rider, hands=dict(x=x, y=y, tolerance=tolerance)), base_frame


# These have plenty of 10s, but only thin shims for most of the height that those leave over.
for sizes, tolerance, places in [
    ([(10, 30), (2, 3), (0.5, 20), (0.3, 20), (0.2, 50), (5, 0)], 1,
     [(492, 581), (496, 598), (499, 590), (496, 598), (489, 604), (482, 581), (499, 591), (502, 580)]),
    ([(10, 30), (5, 4), (2, 1), (0.5, 20), (0.3, 20), (0.2, 50)], 1,
     [(496, 600), (473, 622), (500, 586), (496, 600), (467, 609), (476, 599), (502, 580), (466, 611)]),
    ([(10, 30), (3, 5), (0.5, 20), (0.3, 20), (0.2, 20), (5, 0)], 2,
     [(481, 584), (464, 617), (476, 598), (480, 600), (480, 602), (489, 589), (483, 578), (477, 597)]),
]:
    bikes = [bike_with_hands(x, y, tolerance) for x, y in places]
    assert run(bikes, truck_like_example(sizes, 8), seconds=2) == Tally(matches=8, lost_matches=0)

# These have 20 or 30 spacers of 10, a few of two middling sizes, and 20 to 50 each of three shims of at
# most 1. Half have the three shims that can make a height in the most ways, and some have too few stems
# for every bike to take its pick.
rng = random.Random(1)
lost = 0
for _ in range(400):
    shims = rng.choice([[0.5, 0.3, 0.2], rng.sample([tenths / 10 for tenths in range(2, 11)], 3)])
    sizes = [(10, rng.choice([20, 30])), (5, rng.randint(0, 4)), (rng.choice([2, 2.5, 3]), rng.randint(0, 6))]
    truck = truck_like_example(sizes + [(shim, rng.choice([20, rng.randint(20, 50)])) for shim in shims], 8)
    for stem in truck["stems"]:
        stem["count"] = rng.choice([2, 4, 8, 8, 8, 8])
    tolerance = rng.choice([1, 2, 3])
    places = [hands_at(base_frame, stem["length"], stem["angle"], stem["clamp_height"], rng.uniform(0, 40))
              for stem in rng.choices(truck["stems"], k=8)]
    bikes = [bike_with_hands(round(hands.real), round(hands.imag), tolerance) for hands in places]
    lost += run(bikes, truck, seconds=2).lost_matches > 0

assert 20 <= lost <= 380, lost
