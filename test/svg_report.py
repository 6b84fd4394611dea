"""Runs the built program, and reads its SVG as XML."""
import os
import re
import subprocess
import xml.etree.ElementTree as xml
from decimal import Decimal


def run(name, **options):
    """Leaves out an option whose value is None, and repeats one for each word of its value."""
    given = [
        f"--{option}={word}"
        for option, value in options.items()
        if value is not None
        for word in str(value).split()
    ]
    command = [os.environ["PROGRAM"], name, *given]
    return subprocess.run(command, check=True, capture_output=True, encoding="utf-8").stdout


class Report:
    def __init__(self, name, pole, spacing, **options):
        self.svg = xml.fromstring(run(name, pole=pole, spacing=spacing, **options))
        self.parts = {element.get("id"): element for element in self.svg.iter()}
        self.ellipses = list(self.parts["ellipses"])
        self.measured, self.skipped = (
            [[cell.text for cell in row] for row in self.parts[table].iterfind("{*}text")]
            for table in ("measured", "skipped")
        )


def numbers(text):
    return [float(number) for number in re.findall(r"-?[\d.]+", text)]


def point_of(*texts):
    """Reads a latitude and a longitude such as 7.5°S and 120°E."""
    return tuple(Decimal(text.split("°")[0]) * (-1 if text[-1] in "SW" else 1) for text in texts)
