"""The mechanics' older calculator: which stem, spacers and seat post copy a position to a frame.

Riders, frames and trucks are dicts, shaped like the files in examples/. Lengths are millimetres.

It treats spacers as rising vertically, though they follow the head tube. That mistake is what the
new version is compared with, so don't mend it here.
"""
from math import ceil, cos, hypot, inf, radians, sin


def tenths(length):
    return round(length * 10)


def spacer_stacks(bins, max_height):
    """Maps each height that can be built, in tenths, to its fewest spacers as (thickness, count)."""
    stacks = {0: []}
    for spacers in bins:
        thickness = tenths(spacers["thickness"])
        for below, stack in list(stacks.items()):
            room = (tenths(max_height) - below) // thickness
            for count in range(1, min(spacers["count"], room) + 1):
                height = below + count * thickness
                taller = stack + [(spacers["thickness"], count)]
                if height not in stacks or pieces(taller) < pieces(stacks[height]):
                    stacks[height] = taller
    return stacks


def pieces(stack):
    return sum(count for _, count in stack)


def hands_at(frame, stem, flipped, spacer_height):
    head = radians(frame["head_angle"])
    up_steerer = frame["headset_cover"] + stem["clamp_height"] / 2
    rise = radians(90 - frame["head_angle"] + (-stem["angle"] if flipped else stem["angle"]))
    x = frame["reach"] - up_steerer * cos(head) + stem["length"] * cos(rise)
    y = frame["stack"] + up_steerer * sin(head) + stem["length"] * sin(rise)
    return x, y + spacer_height


def choose_cockpit(rider, frame, truck):
    """Returns the stem and spacers that seem nearest the rider's hands, or None with no stem."""
    stacks = sorted(spacer_stacks(truck["spacers"], frame["max_spacer_height"]).items())
    best, best_miss = None, inf
    for index, stem in enumerate(truck["stems"]):
        if stem["count"] == 0:
            continue
        for flipped in [False, True] if stem["can_flip"] else [False]:
            for height, spacers in stacks:
                x, y = hands_at(frame, stem, flipped, height / 10)
                miss = hypot(x - rider["hands"]["x"], y - rider["hands"]["y"])
                if miss < best_miss:
                    best_miss = miss
                    best = dict(stem=index, flipped=flipped, height=height / 10, spacers=spacers, miss=miss)
    return best


def adjust_post(rider, frame, post):
    """Returns the nearest (miss, insertion, slide) for one post, or None if it can't be fitted."""
    if post["count"] == 0 or post["diameter"] != frame["post_diameter"]:
        return None
    seat = radians(frame["seat_angle"])
    least = max(frame["min_insertion"], post["min_insertion"])
    most = min(frame["max_insertion"], post["max_insertion"])
    travel = rider["rail_travel"]
    settings = []
    for step in range(tenths(least), tenths(most) + 1):
        insertion = step / 10
        up_tube = frame["seat_tube"] + post["length"] - insertion
        x = -up_tube * cos(seat) - post["setback"] * sin(seat)
        y = up_tube * sin(seat) - post["setback"] * cos(seat) + rider["saddle_above_rails"]
        slide = max(-travel, min(travel, round(rider["saddle"]["x"] - x, 1)))
        settings.append((hypot(x + slide - rider["saddle"]["x"], y - rider["saddle"]["y"]), insertion, slide))
    return min(settings, default=None)


def choose_seat(rider, frame, truck):
    """Returns the nearest post, or of several as near, the one clamped nearest the rails' middle."""
    seats = []
    for index, post in enumerate(truck["posts"]):
        if setting := adjust_post(rider, frame, post):
            miss, insertion, slide = setting
            seats.append(dict(post=index, insertion=insertion, slide=slide, miss=miss))
    return min(seats, key=lambda seat: (ceil(seat["miss"] * 10), abs(seat["slide"])), default=None)
