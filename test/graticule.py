#!/usr/bin/env python3
"""Checks that a meridian and a parallel run through each ellipse, along its two arms."""
from model import AZIMUTHAL, WORLD, on_page
from svg_report import Report


def pieces(path):
    for line in path.split("M")[1:]:
        corners = [on_page(corner) for corner in line.split("L")]
        yield from ((start, end) for start, end in zip(corners, corners[1:]) if start != end)


def distance(position, start, end):
    share = ((position - start) / (end - start)).real
    return abs(start + (end - start) * min(max(share, 0), 1) - position)


def check_arms(group, drawn):
    center = on_page(group.get("transform"))
    through = [end - start for start, end in drawn if distance(center, start, end) < 0.25]
    for arm in group.iterfind("{*}path"):
        # A piece that's 0.1 pixels from its curve in the middle ends 0.4 from its tangent.
        along = on_page(arm.get("d"))
        sideways = [(piece / along * abs(along)).imag for piece in through]
        assert any(abs(offset) < 0.5 for offset in sideways), group[0].text


def check(name, pole, spacing):
    print(name, pole, spacing)
    report = Report(name, pole, spacing)
    drawn = list(pieces(report.parts["graticule"].get("d")))
    for group in report.ellipses:
        check_arms(group, drawn)


if __name__ == "__main__":
    for name in [*WORLD, *AZIMUTHAL]:
        for pole, spacing in (("90,0", 30), ("45,10", 30), ("-33.9,151.2", 28)):
            check(name, pole, spacing)
