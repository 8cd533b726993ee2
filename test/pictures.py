#!/usr/bin/env python3
"""Runs the built program, $PROGRAM, and reads its pictures with Python's own XML and zlib."""
import base64
import os
import re
import struct
import subprocess
import textwrap
import time
import zlib
from pathlib import Path
from xml.etree import ElementTree

PROJECT = Path(__file__).resolve().parent.parent
EXAMPLES = PROJECT / "examples"


def clay(*arguments):
    command = [os.environ["PROGRAM"], *arguments]
    return subprocess.run(command, check=True, stdout=subprocess.PIPE, text=True).stdout


def read_ppm(path):
    magic, size, depth, pixels = Path(path).read_bytes().split(b"\n", 3)
    width, height = map(int, size.split())
    assert (magic, depth, len(pixels)) == (b"P6", b"255", 3 * width * height), path
    return width, height, pixels


def read_svg(path):
    image = ElementTree.parse(path).find("{http://www.w3.org/2000/svg}image")
    png = base64.b64decode(image.get("href").removeprefix("data:image/png;base64,"))
    assert png[:8] == b"\x89PNG\r\n\x1a\n", path
    chunks, at = {}, 8
    while at < len(png):
        end = at + 8 + int.from_bytes(png[at : at + 4], "big")
        assert zlib.crc32(png[at + 4 : end]) == int.from_bytes(png[end : end + 4], "big"), path
        chunks[png[at + 4 : at + 8]] = png[at + 8 : end]
        at = end + 4

    width, height = struct.unpack(">II", chunks[b"IHDR"][:8])
    rows = bytearray(zlib.decompress(chunks[b"IDAT"]))
    del rows[:: 3 * width + 1]
    return width, height, bytes(rows)


def check_readme():
    """The README's first recipe and command print the report that it shows."""
    blocks = re.findall(r"^    .*\n(?:\n*    .*\n)*", (PROJECT / "README.md").read_text(), re.M)
    recipe, commands, report = map(textwrap.dedent, blocks[:3])
    _, path, *options = commands.splitlines()[-1].split()
    assert (PROJECT / path).read_text() == recipe
    assert clay(PROJECT / path, *options) == report
    assert Path(options[-1], "slice-01.svg").exists()


def check_examples():
    """Each example's SVGs hold the same pixels as its PPMs, and only the kneaded one warns."""
    for name, pictures in [("spiral", 15), ("flower", 21), ("kneaded", 18), ("plate", 8)]:
        Path("in").write_text((EXAMPLES / f"{name}.clay").read_text())
        for format in ["svg", "ppm"]:
            report = clay("in", "--out", name, "--size", "100", "--format", format)
        assert ("Warning" in report) == (name == "kneaded"), report
        svgs = list(Path(name).glob("*.svg"))
        assert len(svgs) == pictures, name
        for svg in svgs:
            assert read_svg(svg) == read_ppm(svg.with_suffix(".ppm")), svg


def check_weights_match_pictures():
    """In each part of an uneven cut through a roll, a color's weight matches its area."""
    Path("in").write_text(
        """color red #ff0000
        color blue #0000ff
        slab a red 300 x 400 x 20
        slab b blue 200 x 400 x 11
        stack a b as it
        roll it
        cut it into low high by height at 30%
        slice low
        slice high
        """
    )
    report = clay("in", "--out", "parts", "--format", "ppm")
    for number, name in [(1, "low"), (2, "high")]:
        red, blue = map(int, re.search(rf"{name}: .* (\d+) g red \+ (\d+) g blue", report).groups())
        width, height, pixels = read_ppm(f"parts/slice-0{number}.ppm")
        red_pixels = sum(r > b for r, b in zip(pixels[0::3], pixels[2::3]))
        assert abs(red_pixels / (width * height) - red / (red + blue)) < 0.005, report


def check_largest():
    """The largest slab is drawn at the largest size."""
    Path("in").write_text("color red red\nslab a red 100000 x 100000 x 100000\nslice a\n")
    assert "1900000000000 g red" in clay("in", "--out", "large", "--size", "4096")
    assert read_svg("large/slice-01.svg") == (4096, 4096, b"\xff\0\0" * 4096 * 4096)


def check_largest_sheet():
    """A sheet of 100 x 100 is drawn within a minute, and its colors match their weights."""
    for layout in ["mirrored", "woven", "staggered"]:
        Path("in").write_text(
            f"""color red #ff0000
            color blue #0000ff
            slab a red 100 x 30000 x 3
            slab b blue 100 x 30000 x 1
            stack a b as it
            roll it
            tile it 100 x 100 thick 2 {layout} into sheet rest
            slice sheet by height at 100%
            """
        )
        start = time.monotonic()
        report = clay("in", "--out", "sheet", "--format", "ppm")
        assert time.monotonic() - start < 60
        assert "sheet: block 2000 x 2000 x 2 mm, 11400 g red + 3800 g blue" in report, report
        width, height, pixels = read_ppm("sheet/slice-01.ppm")
        blue = sum(((byte / 255 + 0.055) / 1.055) ** 2.4 for byte in pixels[2::3])
        assert abs(blue / (width * height) - 0.25) < 0.005, layout


check_readme()
check_examples()
check_weights_match_pictures()
check_largest()
check_largest_sheet()
