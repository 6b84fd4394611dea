#!/usr/bin/env python3
"""Checks each line of `compare` against that projection's own report, and against the model."""
import csv
from decimal import Decimal
from itertools import permutations
from math import asin, cos, degrees, log, radians, sqrt

from model import AZIMUTHAL, WORLD, axes, pole_for, slopes
from svg_report import Report, point_of, run

HIDDEN = ("beyond the horizon", "outside the map's frame")


def grid_points(spacing, region):
    """Goes box by box, and leaves out a point that it has had already."""
    boxes = (region or "-90,-180,90,180").split()
    return list(dict.fromkeys(point for box in boxes for point in box_points(spacing, box)))


def box_points(spacing, box):
    """Walks east from the box's western edge, a whole degree at a time."""
    south, west, north, east = map(int, box.split(","))
    walked = range(west, east + (361 if east < west else 1))
    longitudes = sorted({180 - (180 - lon) % 360 for lon in walked})
    return [
        (lat, lon)
        for lat in range(north, south - 1, -1)
        for lon in ([0] if abs(lat) == 90 else longitudes)
        if lat % spacing == 0 and lon % spacing == 0
    ]


def weighted_mean(pairs):
    return sum(value * weight for value, weight in pairs) / sum(weight for _, weight in pairs)


def check_weighted(line, pole, points):
    logs, angles = [], []
    for point in points:
        if abs(point[0]) < 90:
            major, minor = map(float, axes(*slopes(line["projection"], pole, point)))
            weight = cos(radians(point[0]))
            logs += [(log(major), weight), (log(minor), weight)]
            angles.append((degrees(2 * asin((major - minor) / (major + minor))), weight))
    if not logs:
        assert line["score"] == line["mean_angle"] == ""
        return
    mean = weighted_mean(logs)
    score = 100 * sqrt(weighted_mean([((value - mean) ** 2, weight) for value, weight in logs]))
    assert abs(float(line["score"]) - score) < 0.00051, (line, score)
    assert abs(float(line["mean_angle"]) - weighted_mean(angles)) < 0.0051, line


def check(spacing, region, pole=None, center=None):
    print(spacing, region, pole, center)
    output = run("compare", spacing=spacing, region=region, pole=pole, center=center)
    lines = list(csv.DictReader(output.splitlines()))
    assert sorted(line["projection"] for line in lines) == sorted([*WORLD, *AZIMUTHAL])

    def rank(line):
        return not line["score"], int(line["hidden"]), Decimal(line["score"] or 0), line["projection"]

    assert lines == sorted(lines, key=rank)
    for boxes in permutations((region or "").split()):
        reordered = " ".join(boxes)
        assert run("compare", spacing=spacing, region=reordered, pole=pole, center=center) == output

    for line in lines:
        name = line["projection"]
        report = Report(name, pole, spacing, region=region, center=center)
        drawn = [point_of(*row[1:3]) for row in report.measured]
        skipped = [point_of(*row[:2]) for row in report.skipped]
        points = grid_points(spacing, region)
        assert sorted(drawn + skipped) == sorted(points)
        assert all(table == sorted(table, key=points.index) for table in (drawn, skipped))

        hidden = sum(row[2] in HIDDEN for row in report.skipped)
        counts = [int(line[column]) for column in ("measured", "hidden", "skipped")]
        assert counts == [len(drawn), hidden, len(skipped) - hidden], line

        areas = sorted((row[5] for row in report.measured), key=float) or [""]
        angles = sorted((row[6].rstrip("°") for row in report.measured), key=float) or [""]
        extremes = [line[column] for column in ("max_angle", "min_area", "max_area")]
        assert extremes == [angles[-1], areas[0], areas[-1]], line
        check_weighted(line, pole_for(name, pole, center), drawn)


if __name__ == "__main__":
    check(28, None, pole="-33.9,151.2")
    check(15, "30,-30,90,60", center="52,15")
    check(10, "-90,170,-60,-170", pole="90,0")
    check(5, "-30,-180,30,-180", center="10,100")

    # One point makes ties, and a pole alone has no weight.
    check(10, "20,40,20,40", center="20,40")
    check(30, "-90,10,-80,20", center="-60,0")

    # Some points are so near a cut that they're given up, or their area scale needs an exponent.
    check(45, None, pole="45.000001,0")
    check(45, None, center="44.999,45")

    # These boxes are apart, overlap, or share just an edge, 180° or a pole.
    check(10, "25,-125,49,-67 54,-168,71,-141 19,-160,22,-155", center="45,-115")
    check(15, "-30,0,15,45 0,30,45,75 0,30,15,45 -30,-30,0,0", center="0,120")
    check(30, "0,-180,90,-150 -30,150,90,180 -90,10,90,20", pole="90,0")
