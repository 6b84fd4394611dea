#!/usr/bin/env python3
"""Compares every point in the built program's SVG with a plain model.

The model has the textbook formulas and one fixed step. It works to 70 digits, so that the step can
be far shorter than any point's distance from a cut.
"""
import cmath
import re
from decimal import Decimal
from functools import cache

from precise import acos, asin, atan2, cos, degrees, hypot, log, pi, radians, sin, sqrt, tan
from svg_report import Report, numbers, point_of

STEP = Decimal("1e-25")
TOO_NEAR = "too near the edge to measure"


def mollweide(lat, lon):
    if cos(lat) < 1e-60:
        return 0, sqrt(2) * sin(lat)
    t, change, target = lat, 1, pi * sin(lat)
    while abs(change) > 1e-50:
        change = (2 * t + sin(2 * t) - target) / (2 + 2 * cos(2 * t))
        t -= change
    return sqrt(8) / pi * lon * cos(t), sqrt(2) * sin(t)


def equal_earth(lat, lon):
    a, b, c, d = map(Decimal, ("1.340264", "-0.081106", "0.000893", "0.003796"))
    t = asin(sqrt(3) / 2 * sin(lat))
    x = 2 * sqrt(3) * lon * cos(t) / (3 * (9 * d * t**8 + 7 * c * t**6 + 3 * b * t**2 + a))
    return x, d * t**9 + c * t**7 + b * t**3 + a * t


def hammer(lat, lon):
    root = sqrt(1 + cos(lat) * cos(lon / 2))
    return sqrt(8) * cos(lat) * sin(lon / 2) / root, sqrt(2) * sin(lat) / root


def winkel_tripel(lat, lon):
    a = acos(cos(lat) * cos(lon / 2))
    sinc = sin(a) / a if a else 1
    return (lon * 2 / pi + 2 * cos(lat) * sin(lon / 2) / sinc) / 2, (lat + sin(lat) / sinc) / 2


WORLD = {
    "equirectangular": lambda lat, lon: (lon, lat),
    "mercator": lambda lat, lon: (lon, log(tan(pi / 4 + lat / 2))),
    "cylindrical-equal-area": lambda lat, lon: (lon, sin(lat)),
    "sinusoidal": lambda lat, lon: (lon * cos(lat), lat),
    "mollweide": mollweide,
    "equal-earth": equal_earth,
    "hammer": hammer,
    "winkel-tripel": winkel_tripel,
}

# The radius on the map, for an angle from the center.
AZIMUTHAL = {
    "azimuthal-equidistant": lambda c: c,
    "azimuthal-equal-area": lambda c: 2 * sin(c / 2),
    "stereographic": lambda c: 2 * tan(c / 2),
    "orthographic": sin,
    "gnomonic": tan,
}


@cache
def oblique(pole, point, east=0, north=0):
    """Returns the map's latitude and longitude in radians, a short step away from `point`."""
    tilt, lat, lon = radians(pole[0]), radians(point[0]), radians(point[1] - pole[1])
    out = cos(lat) - north * sin(lat)
    x, y = out * cos(lon) - east * sin(lon), out * sin(lon) + east * cos(lon)
    z = sin(lat) + north * cos(lat)
    x, z = x * sin(tilt) - z * cos(tilt), x * cos(tilt) + z * sin(tilt)
    return atan2(z, hypot(x, y)), atan2(y, x)


def project(name, lat, lon):
    if name in WORLD:
        return WORLD[name](lat, lon)
    radius = AZIMUTHAL[name](pi / 2 - lat)
    return radius * sin(lon), -radius * cos(lon)


def reason_to_skip(name, lat, lon):
    lat, lon = round(degrees(lat), 12), round(degrees(lon), 12)
    if name in WORLD:
        if abs(lat) == 90:
            is_corner = name in ("sinusoidal", "hammer")
            return "at a corner of the map" if is_corner else "infinitely distorted"
        if name == "mercator" and abs(lat) > 85:
            return "outside the map's frame"
        return "on the seam" if abs(lon) == 180 else None
    if name in ("orthographic", "gnomonic") and lat < 0:
        return "beyond the horizon"
    if name == "orthographic":
        return "on the horizon" if lat == 0 else None
    if lat == (0 if name == "gnomonic" else -90):
        return "infinitely distorted"
    if 90 - lat > {"gnomonic": 65, "stereographic": 125}.get(name, 180):
        return "outside the map's frame"
    return None


def clearance(name, lat, lon):
    """Returns the degrees of the map's latitude or longitude that lie between a place and a cut."""
    lat, lon = round(degrees(lat), 12), round(degrees(lon), 12)
    if name in WORLD:
        return min(90 - abs(lat), 180 - abs(lon))
    return lat if name in ("orthographic", "gnomonic") else 90 + lat


@cache
def border(name):
    """Returns positions all round the map's frame, at most 15° apart."""
    frames = {"mercator": -85, "orthographic": 0, "gnomonic": 25, "stereographic": -35}
    south = frames.get(name, -90)
    places = [(south, lon) for lon in range(-180, 181, 15)]
    if name in WORLD:
        places += [(-south, lon) for _, lon in places]
        places += [(Decimal(south) * n / 6, lon) for n in range(-6, 7) for lon in (-180, 180)]
    return [complex(*project(name, radians(lat), radians(lon))) for lat, lon in places]


def on_page(text):
    """Returns the last pair of numbers as a position, with y upward."""
    x, y = numbers(text)[-2:]
    return complex(x, -y)


def slopes(name, pole, point):
    """Returns where a short step east and a short step north go, for each unit of their length."""
    x, y = project(name, *oblique(pole, point))

    def slope(**step):
        to_x, to_y = project(name, *oblique(pole, point, **step))
        return (to_x - x) / STEP, (to_y - y) / STEP

    return slope(east=STEP), slope(north=STEP)


def axes(east, north):
    """Snyder's equations 4-12 and 4-13 give the sum and the difference of the axes."""
    h, k, area = hypot(*north), hypot(*east), east[0] * north[1] - east[1] * north[0]
    total, difference = sqrt(h * h + k * k + 2 * area), sqrt(max(0, h * h + k * k - 2 * area))
    return (total + difference) / 2, (total - difference) / 2


def check_ellipse(name, pole, point, row, group, radius, pixels_per_unit, is_near_cut, middle=0):
    x, y = project(name, *oblique(pole, point))
    east, north = slopes(name, pole, point)
    h, k, area = hypot(*north), hypot(*east), east[0] * north[1] - east[1] * north[0]
    major, minor = axes(east, north)
    angular_error = float(degrees(2 * asin((major - minor) / (major + minor))))
    major, minor = float(major), float(minor)

    # Near a cut, a step is a fair share of the way there, which may tip a scale's last digit.
    leeway = 2e-5 if is_near_cut else 0
    for cell, scale in zip(row[3:6], map(float, (h, k, area))):
        last_digit = float("0.001" + cell[5:]) if "e" in cell else 0.001
        assert abs(float(cell) - scale) < 0.51 * last_digit + leeway * scale, (scale, row)
    assert abs(numbers(row[6])[0] - angular_error) < 0.0051, row

    # The drawn ellipse has those axes, and the ends of both arms lie on it.
    _, ellipse, north_arm, east_arm = group[:4]
    assert abs(on_page(group.get("transform")) - (complex(x, y) - middle) * pixels_per_unit) < 0.1
    assert float(east_arm.get("stroke-opacity")) < float(north_arm.get("stroke-opacity", 1))
    rx, ry = float(ellipse.get("rx")), float(ellipse.get("ry"))
    ends = on_page(north_arm.get("d")), on_page(east_arm.get("d"))
    for found, expected in zip((rx, ry, *ends), (major, minor, complex(*north), complex(*east))):
        slack = 0.002 + (0.001 + leeway * radius) * abs(expected)
        assert abs(found - radius * expected) < slack, row
    turn = cmath.rect(1, numbers(ellipse.get("transform"))[0] * cmath.pi / 180)
    for end in ends:
        end *= turn
        if is_near_cut:
            # The turn is written to 0.001°, which at a needle's far end is more than its width.
            width = ry * max(0, 1 - (end.real / rx) ** 2) ** 0.5
            assert abs(end.imag) < width + 0.01 * ry + 0.002 + 1e-5 * abs(end), row
        else:
            assert abs(abs(complex(end.real / rx, end.imag / ry)) - 1) < 0.01, row


def pole_for(name, pole, center):
    """A world map's pole is 90° north of its center, which may be on past the North Pole."""
    lat, lon = map(Decimal, (pole or center).split(","))
    return lat + (90 if center and name in WORLD else 0), lon


def check(name, pole, spacing, near=0, center=None):
    """A point that's within `near` degrees of a cut is given a little more room."""
    print(name, pole, spacing, center)
    report = Report(name, pole, spacing, center=center)
    pole = pole_for(name, pole, center)
    for element in report.svg.iter():
        for text in [element.text or "", *element.attrib.values()]:
            assert not re.search(r"(?i)\b(nan|inf|infinity)\b", text), text

    parts, ellipses = report.parts, report.ellipses
    measured, skipped = report.measured, report.skipped
    drawn = [point_of(*group[0].text.split()) for group in ellipses]
    assert drawn == [point_of(*row[1:3]) for row in measured]

    reasons = {
        (lat, lon): reason_to_skip(name, *oblique(pole, (lat, lon)))
        for lat in range(90, -91, -1)
        for lon in range(-179, 181)
        if lat % spacing == 0 and lon % spacing == 0 and (abs(lat) < 90 or lon == 0)
    }
    for row in skipped:
        point = point_of(*row[:2])
        if row[2] == TOO_NEAR and not reasons[point]:
            assert clearance(name, *oblique(pole, point)) < Decimal("0.01"), row
            reasons[point] = TOO_NEAR
    assert drawn == [point for point, reason in reasons.items() if not reason]
    assert [(point_of(*row[:2]), row[2]) for row in skipped] == [
        (point, reason) for point, reason in reasons.items() if reason
    ]

    # The outline's width gives the size of the map, and the key's circle that of the ellipses.
    corners = numbers(parts["outline"].get("d"))
    outline = [complex(x, -y) for x, y in zip(corners[::2], corners[1::2])]
    pixels_per_unit = max(corners[::2]) / max(position.real for position in border(name))
    radius = float(parts["key"][0].get("r"))
    assert abs(radius - float(radians(min(spacing, 30))) / 5 * pixels_per_unit) < 0.0015
    if pole == (90, 0):
        for position in border(name):
            assert min(abs(corner - position * pixels_per_unit) for corner in outline) < 0.01

    for point, row, group in zip(drawn, measured, ellipses):
        is_near_cut = clearance(name, *oblique(pole, point)) < near
        check_ellipse(name, pole, point, row, group, radius, pixels_per_unit, is_near_cut)
    return drawn


def check_beside_cuts(name, point, opposite, spacing):
    """Puts the pole just beside a grid point, which puts others just beside the other cuts."""
    for nudge in map(Decimal, ("0.000001", "0.000007", "0.0001", "0.003", "0.02", "0.15")):
        for north, east in ((0, -1), (1, 0), (-1, -1)):
            pole = f"{point[0] + north * nudge},{point[1] + east * nudge}"
            drawn = check(name, pole, spacing, near=1)

            # These maps keep their height up to the edge, so there's always enough to measure.
            # With the pole due north of the point, the opposite one is on the seam.
            if name in ("equirectangular", "winkel-tripel", "azimuthal-equidistant"):
                assert point in drawn and (opposite in drawn or east == 0)


if __name__ == "__main__":
    for name in [*WORLD, *AZIMUTHAL]:
        for pole in ["90,0", "-90,0", "0,0", "30,-150", "45,180", "-33.9,151.2"]:
            for spacing in (15, 28):
                check(name, pole, spacing)
        for center in ["52,15", "30,-180", "90,45", "-90,0"]:
            check(name, None, 30, center=center)

        # These put a grid point just beside each pole of a world map.
        for center in ["45.000001,45", "45,45.000007", "44.997,44.997"]:
            check(name, None, 45, near=1, center=center)
        check_beside_cuts(name, (45, -135), (-45, 45), 45)
        check_beside_cuts(name, (-60, 180), (60, 0), 60)
        check_beside_cuts(name, (0, 0), (0, 180), 90)

    # At 30°N 0°, the earth's parallel runs along the short axis of a very thin ellipse.
    for pole in ["29.985,0.01", "29.999412,0.000388", "29.998906,0.000722"]:
        check("mollweide", pole, 30, near=1)
    check("mollweide", "30.0004,0.0003", 30, near=1)
