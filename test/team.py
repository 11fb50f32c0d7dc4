#!/usr/bin/env python3
"""Checks the sheets and the time of drawn teams of eight, with and without --whole-mm."""
import math
import random
import re
from collections import Counter

from readback import columns_of, figure, seat_in
from sheet_check import Tally, base_frame, base_rider, checked_sheet, run
from vectors import hands_at, is_within, saddle_at

CLAMP_HEIGHT = 40  # of every stem here


def truck_of(lengths, angles, sizes, post_lengths, setbacks, count):
    stems = [dict(name=f"S{length}/{angle}", length=length, angle=-angle, clamp_height=CLAMP_HEIGHT,
                  can_flip=True, count=count())
             for length in lengths for angle in angles]
    posts = [dict(name=f"P{length}/{setback}", diameter=27.2, length=length, setback=setback,
                  min_insertion=80, max_insertion=250, count=count())
             for length in post_lengths for setback in setbacks]
    return dict(stems=stems, spacers=[dict(thickness=size, count=number) for size, number in sizes], posts=posts)


def drawn_bike(rng, tolerance):
    frame = dict(base_frame, reach=rng.randint(380, 392), stack=rng.randint(530, 545),
                 steerer_length=rng.choice([70, 80, 90]))
    hands = hands_at(frame, rng.choice([100, 110, 120]), rng.choice([-17, -6, 17]), CLAMP_HEIGHT, rng.randint(10, 80) / 2)
    rider = dict(base_rider, hands=dict(x=round(hands.real, 1), y=round(hands.imag, 1), tolerance=tolerance),
                 saddle=dict(base_rider["saddle"], x=-rng.randint(200, 226)))
    return rider, frame


def check_rounding(exact, rounded, rider, frame):
    """Compares one bike's column without and with --whole-mm, and returns which rule decided its setting."""
    seat, rounded_seat = seat_in(exact), seat_in(rounded)
    depth, slide = seat.depth, seat.slide
    setting = rounded_seat.depth, rounded_seat.slide
    asked = math.floor(depth + 0.5), math.copysign(math.ceil(abs(slide) - 0.5), slide)

    # The posts' own limits are wider than the frames'.
    depths = range(math.ceil(frame["min_insertion"]), math.floor(frame["max_insertion"]) + 1)
    slides = range(-int(rider["rail_travel"]), int(rider["rail_travel"]) + 1)
    allowed = (min(depths, key=lambda whole: abs(whole - asked[0]), default=depth),
               min(slides, key=lambda whole: abs(whole - asked[1])))

    saddle = saddle_at(rider, frame, seat.setback, seat.length - allowed[0], allowed[1])
    tolerance = rider["saddle"]["tolerance"]
    if figure(exact["Saddle misses by"]) <= tolerance and not is_within(saddle, rider["saddle"]):
        assert figure(rounded["Saddle misses by"]) <= tolerance, rounded
        assert all(abs(a - b) < 1 for a, b in zip(setting, (depth, slide))), rounded
        return "tolerance"
    assert setting == allowed, rounded
    return "nearest" if allowed == asked else "limit"


def run_in_whole_mm(bikes, truck, seconds):
    """Checks that --whole-mm changes only the saddles' settings, and counts the rules that decided them."""
    sheets = [checked_sheet(bikes, truck, seconds), checked_sheet(bikes, truck, seconds, "--whole-mm")]
    rest = [re.sub(r"(?m)^(Post depth|Saddle on rails|Saddle misses by) +[^- ].*$", "", sheet) for sheet in sheets]
    assert rest[0] == rest[1], sheets
    columns = ([columns_of(block)[0] for block in sheet.split("\n\n")[:len(bikes)]] for sheet in sheets)
    pairs = zip(*columns, bikes, strict=True)
    return Counter(check_rounding(exact, rounded, *bike) for exact, rounded, bike in pairs if seat_in(exact))


# A truck of 40 kinds of stem, 6 sizes of spacer and 12 kinds of post has to be shared out within two
# seconds, even when parts run short.
rng = random.Random(1)
tallies = []
for _ in range(150):
    sizes = rng.choice([[20, 15, 10, 5, 3, 2], [10, 5, 2.5, 2, 1, 0.5], [10, 8, 6, 4, 3, 2]])
    counts = rng.choice([[0, 1, 2, 3], [2, 4, 6, 8], [1, 2, 30, 30]])
    truck = truck_of(range(70, 150, 10), [4, 6, 8, 12, 17], [(size, rng.choice(counts)) for size in sizes],
                     [330, 350, 400], [0, 10, 15, 25], lambda: rng.choice([0, 1, 1, 2]))
    tolerances = rng.choice([[0.5], [3], [10], [30], [0.3, 3, 10]])
    kinds = [drawn_bike(rng, rng.choice(tolerances)) for _ in range(rng.choice([1, 2, 8, 8]))]
    tallies.append(run(kinds * (8 // len(kinds)), truck, seconds=2))

# Parts have to run short in many of them, but not in all.
assert 30 <= sum(tally.lost_matches > 0 for tally in tallies) <= 130, tallies

# This truck is far larger than any team's.
truck = truck_of(range(60, 160), range(0, 20, 2), [(tenths / 10, 100) for tenths in range(1, 201)],
                 range(300, 400, 4), range(40), lambda: 1)
assert run([drawn_bike(rng, 3) for _ in range(8)], truck, seconds=30) == Tally(matches=8, lost_matches=0)
assert run_in_whole_mm([drawn_bike(rng, 3) for _ in range(8)], truck, seconds=30).total() == 8

# These have limits in tenths and tight tolerances, so that rounding often runs into them.
decided = Counter()
for _ in range(60):
    bikes = [drawn_bike(rng, 10) for _ in range(8)]
    for rider, frame in bikes:
        least = rng.randint(1400, 1550)
        frame.update(min_insertion=least / 10, max_insertion=(least + rng.choice([4, 15, 300])) / 10)
        rider.update(rail_travel=rng.randint(0, 150) / 10)
        rider["saddle"].update(y=rng.randint(7000, 7100) / 10, tolerance=rng.choice([0.2, 0.4, 0.6, 2]))
    truck = truck_of([100, 110, 120], [6, 17], [(10, 20), (5, 8)], [350], [0, 10, 15, 25], lambda: rng.randint(1, 3))
    decided += run_in_whole_mm(bikes, truck, seconds=2)

assert all(decided[rule] >= 10 for rule in ["nearest", "limit", "tolerance"]), decided
