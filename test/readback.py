"""Reads a setup back from the words of a report or a sheet. A column maps each row's label to its cell."""
import re
from typing import NamedTuple

import vectors


def columns_of(text):
    """Returns a report's two columns, or the one of a bike on a sheet."""
    rows = [re.split(r"  +", line) for line in text.splitlines() if re.match(r"\S.*  ", line)]
    labels, *columns = zip(*rows, strict=True)
    return [dict(zip(labels, cells)) for cells in columns]


def figure(cell):
    return float(cell.split()[0])


class Cockpit(NamedTuple):
    stem: dict  # its line in the truck's file
    angle: float  # as it's fitted
    spacer_height: float
    spacers: list  # (count, thickness as it's printed)

    def hands(self, frame):
        return vectors.hands_at(frame, self.stem["length"], self.angle, self.stem["clamp_height"], self.spacer_height)


def cockpit_in(column, truck):
    """Returns None if there's no stem. The truck's stems have to have different names."""
    if column["Spacers"] == "-":
        return None
    name, length, angle = re.fullmatch(r"(\S+) \((\S+) .* (\S+)°\)", column["Stem"]).groups()
    [stem] = (stem for stem in truck["stems"] if stem["name"] == name)
    assert (float(length), figure(column["Stem clamp"])) == (stem["length"], stem["clamp_height"]), column
    height = 0 if column["Spacers"] == "none" else figure(column["Spacers"])
    spacers = [(int(count), size) for count, size in re.findall(r"(\d+) x (\S+)", column["Spacers"])]
    return Cockpit(stem, float(angle), height, spacers)


class Seat(NamedTuple):
    post_name: str
    length: float
    setback: float
    depth: float
    showing: float
    slide: float

    def saddle(self, rider, frame):
        return vectors.saddle_at(rider, frame, self.setback, self.showing, self.slide)


def seat_in(column):
    """Returns None if there's no post."""
    if column["Post size"] == "-":
        return None
    _, _, length, setback, _ = column["Post size"].replace(",", "").split()
    depth, _, showing, _ = column["Post depth"].split()
    rails = column["Saddle on rails"].split()
    slide = 0 if rails == ["centred"] else float(rails[0]) * dict(forward=1, back=-1)[rails[1]]
    return Seat(column["Seat post"], float(length), float(setback), float(depth), float(showing), slide)
