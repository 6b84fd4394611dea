#!/usr/bin/env python3
"""Checks a region's picture: how far it's enlarged, and its frame, its key, ellipses and lines."""
from collections import Counter
from decimal import Decimal
from math import ceil, radians

from graticule import check_arms, distance, pieces
from layout import check_nothing_is_hidden, shapes
from model import AZIMUTHAL, WORLD, border, check_ellipse, clearance, oblique, on_page, pole_for
from model import project
from svg_report import Report, numbers, point_of


class Picture:
    """Works out from the model what the picture should show."""

    def __init__(self, name, center, spacing, region):
        print(name, center, spacing, region)
        self.name, self.pole, self.spacing = name, pole_for(name, None, center), Decimal(spacing)
        self.report = Report(name, None, spacing, center=center, region=region)
        self.points = [point_of(*row[1:3]) for row in self.report.measured]
        self.whole = Report(name, None, 30, center=center)
        self.width, self.height = self.size(self.whole)
        corners = numbers(self.whole.parts["outline"].get("d"))
        whole_scale = max(corners[::2]) / max(position.real for position in border(name))

        self.enlargement, self.middle = 1, 0
        if len(self.points) >= 2:
            centers = [self.position(point) for point in self.points]
            xs, ys = [center.real for center in centers], [center.imag for center in centers]
            share = max((max(xs) - min(xs)) / self.width, (max(ys) - min(ys)) / self.height)
            if share * whole_scale < 2 / 3 - 1e-6:
                self.enlargement = min((2 / 3 + 1e-5) / (share * whole_scale), 100)
                self.middle = complex(max(xs) + min(xs), max(ys) + min(ys)) / 2
        self.scale = whole_scale * self.enlargement

    @staticmethod
    def size(report):
        return [float(report.parts["map"].get(side)) for side in ("width", "height")]

    def position(self, point):
        return complex(*project(self.name, *oblique(self.pole, point)))

    def pixels(self, point):
        return (self.position(point) - self.middle) * self.scale

    def shows(self, spot):
        return abs(spot.real) < self.width / 2 and abs(spot.imag) < self.height / 2


def check_frame(picture):
    report, width, height = picture.report, picture.width, picture.height
    assert picture.size(report) == [width, height]
    if picture.enlargement == 1:
        assert "frame" not in report.parts
        assert report.parts["outline"].attrib == picture.whole.parts["outline"].attrib
        return

    # The frame is over the lines and under the ellipses, and its outer edge is the picture's.
    [group] = report.parts["map"]
    assert numbers(group.get("transform")) == [width / 2, height / 2]
    assert [part.get("id") for part in group][1:] == ["graticule", "outline", "frame", "ellipses"]
    frame = report.parts["frame"]
    assert (frame.get("fill"), frame.get("stroke-width")) == ("none", "1")
    found = [float(frame.get(key)) for key in ("x", "y", "width", "height")]
    assert found == [0.5 - width / 2, 0.5 - height / 2, width - 1, height - 1]

    # It's clear of the page's edge and of the key's circle.
    panel, key = report.parts["map"], report.parts["key"]
    assert float(panel.get("x")) > 0
    circle_top = numbers(key.get("transform"))[1] + float(key[0].get("cy")) - float(key[0].get("r"))
    assert circle_top > float(panel.get("y")) + height + 1


def check_ellipses(picture):
    report = picture.report
    radius = float(report.parts["key"][0].get("r"))
    assert abs(radius - min(radians(min(picture.spacing, 30)) / 5 * picture.scale, 40)) < 0.0015
    for point, row, group in zip(picture.points, report.measured, report.ellipses, strict=True):
        arguments = picture.name, picture.pole, point, row, group, radius, picture.scale
        is_near_cut = clearance(picture.name, *oblique(picture.pole, point)) < 1
        check_ellipse(*arguments, is_near_cut, picture.middle)

    centers = [on_page(group.get("transform")) for group in report.ellipses]
    assert all(map(picture.shows, centers))
    if len(centers) >= 2 and picture.enlargement < 100:
        xs, ys = [center.real for center in centers], [center.imag for center in centers]
        share = max((max(xs) - min(xs)) / picture.width, (max(ys) - min(ys)) / picture.height)
        assert share >= 2 / 3 - (1e-6 if picture.enlargement == 1 else 0)


def check_lines(picture):
    drawn = list(pieces(picture.report.parts["graticule"].get("d")))
    outline = list(pieces(picture.report.parts["outline"].get("d")))
    outline.append((outline[-1][1], outline[0][0]))

    # A meridian and a parallel run along the arms of an ellipse that's on a multiple of the gap.
    gap = picture.spacing * ceil(10 / picture.enlargement / float(picture.spacing))
    ellipses = zip(picture.points, picture.report.ellipses)
    crossings = [group for (lat, lon), group in ellipses if lat % gap == 0 == lon % gap]
    for group in crossings[:: max(1, len(crossings) // 5)]:
        check_arms(group, drawn)

    # A line only ends outside the picture, on the map's border or at a pole of the earth.
    ends = Counter(end for piece in drawn for end in piece)
    for end in [end for end, count in ends.items() if count == 1 and picture.shows(end)]:
        assert any(distance(end, *piece) < 0.25 for piece in outline) or any(
            abs(end - picture.pixels((lat, 0))) < 0.25 for lat in (90, -90)
        ), end

    # What's far outside isn't written at all.
    if picture.enlargement > 1:
        assert all(picture.shows(end / 1.5) for end in ends)


def check(name, center, spacing, region):
    picture = Picture(name, center, spacing, region)
    check_nothing_is_hidden(picture.report.svg, dict(shapes(picture.report.svg)))
    check_frame(picture)
    check_ellipses(picture)
    check_lines(picture)
    return picture


def check_gap(spacing, region, gap):
    """On this map, a meridian's x is its longitude and a parallel's y is its latitude."""
    picture = check("equirectangular", "0,0", spacing, region)
    drawn = list(pieces(picture.report.parts["graticule"].get("d")))
    xs = {start.real for start, end in drawn if start.real == end.real and picture.shows(start)}
    ys = {start.imag for start, end in drawn if start.imag == end.imag and picture.shows(start)}
    step = radians(gap) * picture.scale
    for found, size in ((sorted(xs), picture.width), (sorted(ys), picture.height)):
        assert all(abs(b - a - step) < 0.01 for a, b in zip(found, found[1:])), found
        assert found[0] - step < -size / 2 and size / 2 < found[-1] + step


if __name__ == "__main__":
    for name in [*WORLD, *AZIMUTHAL]:
        assert check(name, "52,15", 5, "35,-10,70,40").enlargement > 1
        check(name, "-30,175", 10, "-50,160,-10,-170")
        check(name, "0,0", 10, "-50,160,-10,-170")
        check(name, "20,40", 30, "-90,-180,90,180")

        # These have one ellipse at most, two that are very close, and two with the largest radius.
        assert check(name, "20,40", 30, "30,30,30,30").enlargement == 1
        assert check(name, "20,40", "0.25", "30,30,30.25,30").enlargement == 100
        assert check(name, "20,40", 30, "30,30,30,60").report.parts["key"][0].get("r") == "40"

        # One picture suits all of the boxes. A point that's given twice is still one ellipse.
        states = "25,-125,49,-67 54,-168,71,-141 19,-160,22,-155"
        assert check(name, "45,-115", 5, states).enlargement > 1
        assert check(name, "20,40", 30, "30,30,30,30 30,60,30,60").enlargement > 1
        assert check(name, "20,40", 30, "30,30,30,30 29,29,31,31").enlargement == 1

    # 260° is just two thirds of this picture's width.
    assert check("equirectangular", "0,0", 10, "0,-120,10,140").enlargement == 1
    assert check("equirectangular", "0,0", 10, "0,-120,10,130").enlargement > 1

    # These are enlarged 2, 3.25, 13 and 100 times.
    check_gap(1, "0,0,0,130", 5)
    check_gap(1, "0,0,0,80", 4)
    check_gap(4, "0,0,0,20", 4)
    check_gap("0.25", "0,0,0,1", 0.25)

    # These have the map's border in the picture, and lines that graze it or sweep along it.
    check("orthographic", "0,0", "0.25", "0,88,1,90")
    check("mollweide", "0,0", "0.25", "89,0,90,1")
    check("mercator", "20,40", "0.25", "-65,39,-64,41")
    check("azimuthal-equidistant", "45.01,10", "0.25", "-44.5,-170,-44,-170")
    check("equirectangular", "45.01,10", "0.25", "-44.5,10,-44,10")
