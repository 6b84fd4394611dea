#!/usr/bin/env python3
"""Paints the map in order, as a viewer would, and checks what shows on and inside its border."""
from collections import defaultdict
from functools import cached_property
from math import floor

from graticule import distance, pieces
from model import AZIMUTHAL, WORLD
from svg_report import Report

BORDER, LINE, GROUND = "#33475b", "#8fa3b8", "#f2f6fa"
BORDER_WIDTH, LINE_WIDTH = 1.2, 0.6


class Path:
    def __init__(self, element):
        # Anything else, such as dashes or an opacity, would change the picture unseen.
        assert element.tag.endswith("}path"), element.tag
        assert set(element.attrib) <= {"id", "d", "fill", "stroke", "stroke-width"}, element.attrib
        self.fill, self.stroke = element.get("fill", "black"), element.get("stroke", "none")
        self.width = float(element.get("stroke-width", 1))
        self.pieces = list(pieces(element.get("d")))
        if element.get("d").endswith("Z"):
            self.pieces.append((self.pieces[-1][1], self.pieces[0][0]))

    @cached_property
    def rows(self):
        """The pieces that come within a pixel of each row of pixels."""
        rows = defaultdict(list)
        for start, end in self.pieces:
            low, high = sorted((floor(start.imag), floor(end.imag)))
            for row in range(low - 1, high + 2):
                rows[row].append((start, end, min(start.real, end.real), max(start.real, end.real)))
        return rows

    def passes(self, spot, reach):
        return any(
            left - reach <= spot.real <= right + reach and distance(spot, start, end) <= reach
            for start, end, left, right in self.rows[floor(spot.imag)]
        )

    def encloses(self, spot):
        crossings = sum(
            spot.real < (start + (end - start) * (spot - start).imag / (end - start).imag).real
            for start, end, _, _ in self.rows[floor(spot.imag)]
            if (start.imag > spot.imag) != (end.imag > spot.imag)
        )
        return crossings % 2 == 1


def color_at(spot, paths):
    for path in reversed(paths):
        if path.stroke != "none" and path.passes(spot, path.width / 2):
            return path.stroke
        if path.fill != "none" and path.encloses(spot):
            return path.fill
    return None


def across(start, end, share, width):
    """Returns spots in the middle of a stroke and just inside both of its edges."""
    sideways = (end - start) / abs(end - start) * 1j
    return [start + (end - start) * share + sideways * width * side for side in (-0.49, 0, 0.49)]


def check(name, pole, spacing):
    print(name, pole, spacing)
    report = Report(name, pole, spacing)

    # The ellipses lie over everything else.
    [group] = report.parts["map"]
    assert set(group.attrib) == {"transform"}, group.attrib
    *below, top = group
    assert top is report.parts["ellipses"]

    by_id = {element.get("id"): Path(element) for element in below}
    assert len(by_id) == len(below)
    paths, outline, graticule = list(by_id.values()), by_id["outline"], by_id["graticule"]
    assert (outline.stroke, outline.width) == (BORDER, BORDER_WIDTH)
    assert (graticule.stroke, graticule.width) == (LINE, LINE_WIDTH)

    # The border is one closed line, and is dark all round, from edge to edge.
    ends = [end for _, end in outline.pieces]
    assert [start for start, _ in outline.pieces] == ends[-1:] + ends[:-1]
    for piece in outline.pieces:
        for spot in across(*piece, 0.5, BORDER_WIDTH):
            assert color_at(spot, paths) == BORDER, spot

    # A line shows wherever it's clear of the border, and doesn't stick out beyond it.
    for piece in graticule.pieces:
        for spot in across(*piece, 0.01, LINE_WIDTH) + across(*piece, 0.99, LINE_WIDTH):
            if outline.passes(spot, BORDER_WIDTH / 2):
                assert color_at(spot, paths) == BORDER, spot
            else:
                assert color_at(spot, paths) == LINE and outline.encloses(spot), spot

    # Between the lines, the map keeps its tint.
    for corner in ends[::20]:
        spot = corner * 0.9
        if not graticule.passes(spot, LINE_WIDTH):
            assert color_at(spot, paths) == GROUND, spot


if __name__ == "__main__":
    # The first three aspects lay a meridian or the equator along a seam or a rim.
    aspects = (("90,0", 30), ("0,0", 45), ("45,-120", 60), ("-33.9,151.2", 28))
    for name in [*WORLD, *AZIMUTHAL]:
        for pole, spacing in aspects:
            check(name, pole, spacing)
