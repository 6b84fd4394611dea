#!/usr/bin/env python3
"""Works out where the SVG puts each piece of text, and checks that a reader can see every point."""
from collections import defaultdict, namedtuple

from svg_report import Report, numbers

Box = namedtuple("Box", "left top right bottom")

# Helvetica's widths, in thousandths of the font size. No other character that's used is over 556.
WIDTHS = {
    "ijl'": 222, " .,:ft": 278, "r-": 333, "°": 400, "wABCDEGHILNOPRST": 722, "mM": 833, "W": 944
}


def text_box(text, x, y, style):
    size = float(style["font-size"])
    width = sum(next((w for chars, w in WIDTHS.items() if c in chars), 556) for c in text)
    width *= size / 1000 * (1.1 if style.get("font-weight") == "bold" else 1)
    left = x - width * {"start": 0, "middle": 0.5, "end": 1}[style.get("text-anchor", "start")]
    return Box(left, y - 0.75 * size, left + width, y + 0.25 * size)


def shapes(element, x=0, y=0, style={}):
    """Yields each text and rectangle with its box, in the order they're painted. The map is one."""
    style = {**style, **element.attrib}
    if transform := element.get("transform"):
        assert transform.startswith("translate("), transform
        right, down = numbers(transform)
        x, y = x + right, y + down
    tag = element.tag.split("}")[1]
    if tag == "rect" or element.get("id") == "map":
        left, top = x + float(element.get("x", 0)), y + float(element.get("y", 0))
        yield element, Box(left, top, left + float(style["width"]), top + float(style["height"]))
    elif tag in ("text", "tspan") and element.text:
        x, y = x + float(style.get("x", 0)), y + float(style["y"])
        yield element, text_box(element.text, x, y, style)
    else:
        for child in element:
            yield from shapes(child, x, y, style)


def overlap(a, b):
    return a.left < b.right and b.left < a.right and a.top < b.bottom and b.top < a.bottom


def squares(box):
    """The 64-pixel squares that a box touches, so that it's only compared with its neighbors."""
    columns = range(int(box.left) // 64, int(box.right) // 64 + 1)
    return [(x, y) for x in columns for y in range(int(box.top) // 64, int(box.bottom) // 64 + 1)]


def check_nothing_is_hidden(svg, boxes):
    """Everything is on the page, and nothing is painted over a text or the map."""
    width, height = float(svg.get("width")), float(svg.get("height"))
    assert numbers(svg.get("viewBox")) == [0, 0, width, height]
    painted = defaultdict(list)
    for element, box in boxes.items():
        assert 0 <= box.left < box.right <= width and 0 <= box.top < box.bottom <= height, box
        for square in squares(box):
            for earlier in painted[square]:
                assert not overlap(box, boxes[earlier]), (element.text, box, earlier.text)
            if not element.tag.endswith("rect"):
                painted[square].append(element)


def check_table(report, table, headers, boxes):
    """Rows read downward and then across, and each cell is in line below its own header."""
    parts = list(report.svg)
    heading = parts[parts.index(report.parts[table]) - 1]
    title, *header_lines = heading.iterfind("{*}text")
    rows = report.parts[table].findall("{*}text")
    assert numbers(title.text.replace(",", "")) == [len(rows)], title.text

    def columns(line):
        return tuple((cell.get("x"), cell.get("text-anchor")) for cell in line)

    blocks = {columns(line): line for line in header_lines}
    assert set(blocks) == {columns(row) for row in rows}
    for row in rows:
        header = blocks[columns(row)]
        assert [cell.text for cell in header] == headers
        assert boxes[header[0]].bottom <= boxes[row[0]].top
        assert len({boxes[cell].top for cell in row}) == 1
    order = [(float(row[0].get("x")), boxes[row[0]].top) for row in rows]
    assert order == sorted(set(order))


def check(name, pole, spacing, region=None):
    print(name, pole, spacing, region)
    report = Report(name, pole, spacing, region=region)
    boxes = dict(shapes(report.svg))
    check_nothing_is_hidden(report.svg, boxes)
    assert int(report.svg.get("height")) <= 2 * int(report.svg.get("width"))
    figures = ["Meridian", "Parallel", "Area scale", "Angular error"]
    check_table(report, "measured", ["No.", "Latitude", "Longitude", *figures], boxes)
    check_table(report, "skipped", ["Latitude", "Longitude", "Reason"], boxes)
    assert [row[0] for row in report.measured] == [f"{n + 1}" for n in range(len(report.measured))]

    # The map's own border cuts off what's outside it, so each ellipse's center has to be inside.
    panel = report.parts["map"]
    origin = numbers(panel[0].get("transform"))
    for group in report.ellipses:
        x, y = numbers(group.get("transform"))
        assert 0 < origin[0] + x < float(panel.get("width"))
        assert 0 < origin[1] + y < float(panel.get("height"))


if __name__ == "__main__":
    # From no rows to thousands, with either table the longer, beside tall maps and short ones.
    for name in ("mercator", "cylindrical-equal-area", "orthographic", "gnomonic", "stereographic"):
        for pole in ("90,0", "-33.9,151.2"):
            for spacing in (1000, 180, 90, 60, 45, 30, 28, 20, 15, 10, 7):
                check(name, pole, spacing)
    check("hammer", "45,10", 2)

    # These skip so many points that the list can't stay under the map. The last draws none.
    check("orthographic", "90,0", 5)
    check("gnomonic", "-33.9,151.2", 2)
    check("orthographic", "90,0", 2, "-90,-180,2,180")
    check("gnomonic", "90,0", 3, "-90,-180,0,180")

    # These have the longest positions, figures and reasons.
    check("equirectangular", "90,0", "29.999999")
    check("mollweide", "89.999999,-179.999999", "29.999999")
    check("azimuthal-equidistant", "45,-135.000001", 45)
    check("orthographic", "0.000001,0", 10)
    region = "-89.999999,-179.999999,-29.999999,-100.000001"
    check("mollweide", "-89.999999,-179.999999", "29.999999", region)

    # Each box has a line in the heading, which pushes the map down.
    for count in (2, 3, 12):
        check("mollweide", "-89.999999,-179.999999", "29.999999", " ".join([region] * count))
        strips = " ".join(f"-90,{30 * at - 180},90,{30 * at - 160}" for at in range(count))
        check("cylindrical-equal-area", "90,0", 10, strips)
        check("orthographic", "0,-150", 10, strips)

    # The longest heading, over the tallest map with a frame.
    check("orthographic", "50,0", 10, " ".join(["40,-10,60,10"] * 12))
