"""The Python side of old_calculator.stet: turns records into bike_fit's dicts, and back."""
from decimal import Decimal

import bike_fit
from stet import Answer, Cockpit, Seat, Setup, Spacers


def plain(value):
    if isinstance(value, Decimal):
        return float(value)
    if hasattr(value, "_fields"):
        return {name: plain(getattr(value, name)) for name in value._fields}
    if isinstance(value, list):
        return [plain(item) for item in value]
    return value


def mm(length):
    return Decimal(f"{length:.1f}")


def to_cockpit(choice, truck):
    spacers = [Spacers(mm(thickness), count) for thickness, count in choice["spacers"]]
    return Cockpit(truck.stems[choice["stem"]], choice["flipped"], mm(choice["height"]), spacers)


def to_seat(choice, truck):
    return Seat(truck.posts[choice["post"]], mm(choice["insertion"]), mm(choice["slide"]))


def calculate(job):
    inputs = plain(job.rider), plain(job.frame), plain(job.truck)
    cockpit, seat = bike_fit.choose_cockpit(*inputs), bike_fit.choose_seat(*inputs)
    setup = Setup(cockpit and to_cockpit(cockpit, job.truck), seat and to_seat(seat, job.truck))
    return Answer(setup, cockpit and cockpit["miss"])
