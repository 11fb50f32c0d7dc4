"""Runs the built program on a team of eight, and checks its sheet from its words alone."""
import json
import math
import os
import re
import resource
import subprocess
from collections import Counter
from pathlib import Path
from typing import NamedTuple

from readback import cockpit_in, columns_of, figure, seat_in
from vectors import is_miss_of, is_within

examples = Path(__file__).resolve().parent.parent / "examples"
base_rider, base_frame = (json.loads((examples / name).read_text()) for name in ["rider.json", "frame.json"])

TOP_CAP_GAP = 3


def check_bike(block, rider, frame, truck, used):
    """Adds a bike's parts to `used`, and returns whether it's a match."""
    [column] = columns_of(block)
    cockpit, seat = cockpit_in(column, truck), seat_in(column)
    is_near = cockpit is not None and seat is not None
    if cockpit:
        height = cockpit.spacer_height
        assert sum(count * round(float(size) * 10) for count, size in cockpit.spacers) == round(height * 10), block
        assert height <= frame["max_spacer_height"], block
        top = frame["headset_cover"] + height + cockpit.stem["clamp_height"]
        assert top <= frame.get("steerer_length", math.inf) + TOP_CAP_GAP, block
        used.update({cockpit.stem["name"]: 1} | {size: count for count, size in cockpit.spacers})
        is_near &= is_within(cockpit.hands(frame), rider["hands"])
    if seat:
        assert frame["min_insertion"] <= seat.depth <= frame["max_insertion"], block
        assert abs(seat.slide) <= rider["rail_travel"], block
        used[seat.post_name] += 1
        assert round(seat.depth + seat.showing, 1) == seat.length, block
        saddle = seat.saddle(rider, frame)
        assert is_miss_of(figure(column["Saddle misses by"]), saddle, rider["saddle"]), block
        is_near &= is_within(saddle, rider["saddle"])
    assert column["Verdict"] == ("MATCH" if is_near else "no match"), block
    return is_near


def checked_sheet(bikes, truck, seconds, *options):
    files = [part for bike in bikes for part in bike] + [truck]
    for at, contents in enumerate(files):
        Path(f"{at}.json").write_text(json.dumps(contents))

    # The limit is on processor time, so that a busy machine doesn't fail it.
    done = subprocess.run([os.environ["PROGRAM"], "--team", *options, *(f"{at}.json" for at in range(len(files)))],
                          capture_output=True, encoding="utf-8",
                          preexec_fn=lambda: resource.setrlimit(resource.RLIMIT_CPU, (seconds, seconds)))
    assert done.returncode in (0, 1), done
    *blocks, to_take, tally = done.stdout.split("\n\n")
    used = Counter()
    matches = sum(check_bike(block, *bike, truck, used) for block, bike in zip(blocks, bikes, strict=True))
    assert tally == f"Matches: {matches} of 8.\n" and done.returncode == (matches < 8), done

    listed = re.findall(r"^(\d+) x \w+ ([^ ,\n]+)", to_take, re.M)
    assert sorted(used.items()) == sorted((name, int(count)) for count, name in listed), done
    in_stock = {part["name"]: part["count"] for part in truck["stems"] + truck["posts"]}
    in_stock |= {f"{size['thickness']:.1f}": size["count"] for size in truck["spacers"]}
    assert all(count <= in_stock[name] for name, count in used.items()), done
    return done.stdout


class Tally(NamedTuple):
    matches: int
    lost_matches: int  # bikes that would be a match with the truck to themselves


def run(bikes, truck, seconds):
    sheet = checked_sheet(bikes, truck, seconds)
    return Tally(matches=sheet.count("MATCH"), lost_matches=sheet.count("With the truck to itself"))
