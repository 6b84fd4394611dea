#!/usr/bin/env python3
"""Looks up each ellipse's color in the key, as a reader would, and compares it with its row."""
from math import atan, degrees, inf, radians, sin, sqrt

from svg_report import Report, numbers

BANDS = {
    "under 1°": (0, 1),
    "1° to 10°": (1, 10),
    "10° to 25°": (10, 25),
    "25° to 50°": (25, 50),
    "50° and up": (50, inf),
}


def paint(element):
    return element.get("fill"), element.get("fill-opacity")


def read_key(key):
    """Returns the label that stands just right of each swatch, by the swatch's paint."""
    labels = {}
    for swatch in key.iterfind("{*}rect"):
        x, y, width, height = (float(swatch.get(name)) for name in ("x", "y", "width", "height"))
        [labels[paint(swatch)]] = [
            text.text
            for text in key.iterfind("{*}text")
            if 0 < float(text.get("x", 0)) - (x + width) < 20
            and y < float(text.get("y")) < y + height
        ]
    assert list(labels.values()) == list(BANDS), labels
    assert len({fill for fill, _ in labels}) == len(BANDS), labels
    return labels


def check(name, pole, spacing):
    """Returns the angular errors that were in the table."""
    print(name, pole, spacing)
    report = Report(name, pole, spacing)
    labels = read_key(report.parts["key"])
    errors = [numbers(row[6])[0] for row in report.measured]
    for group, row, error in zip(report.ellipses, report.measured, errors, strict=True):
        assert group.findtext("{*}title") == f"{row[1]} {row[2]}"
        assert group.findtext("{*}text") in (row[0], None)
        low, high = BANDS[labels[paint(group.find("{*}ellipse"))]]
        assert low <= error < high, row
    return errors


def latitude_with_error(error):
    """On the equirectangular map, sin(error / 2) is the square of tan(latitude / 2)."""
    return f"{2 * degrees(atan(sqrt(sin(radians(error / 2))))):.6f}"


if __name__ == "__main__":
    for name in ("mercator", "winkel-tripel", "hammer", "azimuthal-equidistant", "orthographic"):
        for pole in ("90,0", "-33.9,151.2", "45,-135.000001"):
            for spacing in (15, 5):
                check(name, pole, spacing)

    # The color goes by the printed figure, so an error that rounds up to a border crosses it.
    for border in (1, 10, 25, 50):
        for error in (border - 0.004, border - 0.006):
            assert round(error, 2) in check("equirectangular", "90,0", latitude_with_error(error))
