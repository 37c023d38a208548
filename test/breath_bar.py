#!/usr/bin/env python3
"""Checks that the breath bar's fill is as tall as its track.

A page test can read only a canvas's pixels, so this reads them from screenshots.
"""
import re
import struct
import subprocess
import zlib

MINT = (0x9B, 0xE8, 0xCF)

# Seven seconds of circling take half of the lizard's breath.
STEPS = """
tab = open_blank_tab(); tab.resize(645, 540); tab.set_frame_rate(10); tab.visit("/");
tab.click("My turn"); wait(200ms); tab.screenshot("full_breath");
tab.point_at(css("canvas"), 200, 300); tab.pointer_down(); wait(7s); tab.screenshot("half_breath");
tab.bounding_box(css("progress"))
"""


def read_png(path):
    """Returns its rows, each a list of (red, green, blue)."""
    with open(path, "rb") as file:
        png = file.read()
    width, height, _, kind = struct.unpack(">IIBB", png[16:26])
    step = {2: 3, 6: 4}[kind]
    at, packed = 8, b""
    while at < len(png):
        size, name = struct.unpack(">I4s", png[at:at + 8])
        if name == b"IDAT":
            packed += png[at + 8:at + 8 + size]
        at += size + 12

    data = iter(zlib.decompress(packed))
    rows, above = [], [0] * (width + 1) * step
    for _ in range(height):
        method, row = next(data), [0] * step
        for x in range(width * step):
            left, up, corner = row[x], above[x + step], above[x]
            paeth = min(left, up, corner, key=lambda near: abs(left + up - corner - near))
            row.append((next(data) + (0, left, up, (left + up) // 2, paeth)[method]) % 256)
        rows.append([tuple(row[x:x + 3]) for x in range(step, len(row), step)])
        above = row
    return rows


printed = subprocess.check_output(
    ["stet", "eval", "site/src/app.stet"], input=" ".join(STEPS.split()), text=True
)
box = re.search(r"x: ([\d.]+), y: ([\d.]+), width: ([\d.]+), height: ([\d.]+)", printed)
left, top, width, height = (round(float(number)) for number in box.groups())
assert height == 9

for name, breath in [("full_breath", 1.0), ("half_breath", 0.5)]:
    rows = read_png(f"tmp/screenshots/{name}.png")[top:top + height]
    for along in [0.1, 0.25, 0.4, 0.6, 0.75, 0.9]:
        filled = sum(row[left + round(width * along)] == MINT for row in rows)
        expected = height if along < breath else 0
        assert filled == expected, f"{name}: {filled} of {height} pixels are filled at {along}"
