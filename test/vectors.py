"""Where a setup puts the hands and the saddle, worked out apart from the program.

A place is a complex number. Each half is built on an upright tube, and then tilted back.
"""
import cmath
import math

# The program works to a picometre, and these floats nearly so.
SLACK = 1e-8


def tilt(tube_angle):
    return cmath.rect(1, math.radians(90 - tube_angle))


def hands_at(frame, length, angle, clamp_height, spacer_height):
    middle_of_clamp = frame["headset_cover"] + spacer_height + clamp_height / 2
    upright = 1j * middle_of_clamp + cmath.rect(length, math.radians(angle))
    return complex(frame["reach"], frame["stack"]) + upright * tilt(frame["head_angle"])


def saddle_at(rider, frame, setback, showing, slide):
    """The rails stay level."""
    upright = complex(-setback, frame["seat_tube"] + showing)
    return upright * tilt(frame["seat_angle"]) + complex(slide, rider["saddle_above_rails"])


def distance(place, target):
    return abs(place - complex(target["x"], target["y"]))


def is_within(place, target):
    return distance(place, target) <= target["tolerance"] + SLACK


def is_miss_of(printed, place, target):
    """Whether a printed miss is the real one, rounded up to a tenth of a millimetre."""
    return -SLACK <= printed - distance(place, target) <= 0.1 + SLACK
