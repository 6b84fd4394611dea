"""Runs the built program, and reads its SVG as XML."""
import os
import re
import subprocess
import xml.etree.ElementTree as xml
from decimal import Decimal


class Report:
    def __init__(self, name, pole, spacing):
        command = [os.environ["PROGRAM"], name, f"--pole={pole}", f"--spacing={spacing}"]
        self.svg = xml.fromstring(subprocess.run(command, check=True, capture_output=True).stdout)
        self.parts = {element.get("id"): element for element in self.svg.iter()}
        self.ellipses = list(self.parts["ellipses"])
        self.measured, self.skipped = (
            [[cell.text for cell in row] for row in self.parts[table].iterfind("{*}text")]
            for table in ("measured", "skipped")
        )


def numbers(text):
    return [float(number) for number in re.findall(r"-?[\d.]+", text)]


def point_of(*texts):
    """Reads a latitude and a longitude such as 7.5°S and 120°E."""
    return tuple(Decimal(text.split("°")[0]) * (-1 if text[-1] in "SW" else 1) for text in texts)
