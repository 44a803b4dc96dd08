#!/usr/bin/env python3
"""Runs the built program on a font of 65,536 glyphs, and checks its files with code of its own."""
import random
import struct
import zlib

from common import bdf_glyph, read_bdf_glyphs, run, write_bdf

GLYPH_COUNT = 65536
FIRST_CODE = 0x20000  # No character here needs a macron, so every glyph can be styled.
SIDES = [(1, 0), (-1, 0), (0, 1), (0, -1)]
CORNERS = [(1, 1), (-1, 1), (1, -1), (-1, -1)]


def write_noisy_font(path):
    rng, box, glyphs = random.Random(1), (16, 16, 0, -3), []
    for index in range(GLYPH_COUNT):
        rows = [f"{rng.getrandbits(16):04X}" for _ in range(16)]
        glyphs.append(bdf_glyph(f"g{index}", FIRST_CODE + index, 17, box, rows))
    write_bdf(path, box, glyphs)


def sample_glyphs(path):
    """Returns every hundredth glyph, as a set of (x, level)."""
    glyphs = read_bdf_glyphs(path)
    assert len(glyphs) == GLYPH_COUNT
    return [ink_of(glyph) for glyph in glyphs[::100]]


def ink_of(glyph):
    box, rows = glyph.split("BBX")[1].split("BITMAP")
    width, height, left, bottom = map(int, box.split())
    return {
        (left + x, bottom + height - 1 - y)
        for y, row in enumerate(rows.split()[:height])
        for x in range(width)
        if int(row[x // 4], 16) >> (3 - x % 4) & 1
    }


def count_regions(pixels, steps):
    unvisited, count = set(pixels), 0
    while unvisited:
        count += 1
        waiting = [unvisited.pop()]
        while waiting:
            x, y = waiting.pop()
            found = unvisited & {(x + dx, y + dy) for dx, dy in steps}
            unvisited -= found
            waiting += found
    return count


def pieces_and_holes(ink):
    xs, ys = zip(*ink)
    box = {(x, y) for x in range(min(xs) - 1, max(xs) + 2) for y in range(min(ys) - 1, max(ys) + 2)}
    return count_regions(ink, SIDES + CORNERS), count_regions(box - ink, SIDES) - 1


def check_underlined(regular, underlined):
    """The letter is all there, and the rest is a line that never comes next to it."""
    distance = min(x for x, y in underlined if y >= 0) - min(x for x, y in regular if y >= 0)
    letter = {(x + distance, y) for x, y in regular}
    assert letter <= underlined
    for x, y in underlined - letter:
        assert y == -2 and not letter & {(x + dx, y + dy) for dx, dy in SIDES + CORNERS}


def check_png(path):
    with open(path, "rb") as file:
        png = file.read()
    at, stream = 8, []
    while at < len(png):
        (size,) = struct.unpack_from(">I", png, at)
        chunk = png[at + 4 : at + 8 + size]
        assert struct.unpack_from(">I", png, at + 8 + size) == (zlib.crc32(chunk),)
        if chunk.startswith(b"IDAT"):
            stream.append(chunk[4:])
        at += size + 12
    width, height = struct.unpack_from(">II", png, 16)
    assert len(zlib.decompress(b"".join(stream))) == height * (1 + (width + 7) // 8)


write_noisy_font("noise.bdf")
result = run("noise.bdf", "out", "-z", "1")
assert result.returncode == 0, result.stderr
assert result.stdout.splitlines() == [
    f"{style}: {GLYPH_COUNT} styled, 0 unchanged" for style in ["bold", "slanted", "underlined"]
], result.stdout[:1000]

regular_glyphs = sample_glyphs("noise.bdf")
for style in ["bold", "slanted"]:
    for regular, styled in zip(regular_glyphs, sample_glyphs(f"out/{style}.bdf")):
        assert styled != regular and pieces_and_holes(styled) == pieces_and_holes(regular)
for regular, styled in zip(regular_glyphs, sample_glyphs("out/underlined.bdf")):
    check_underlined(regular, styled)
check_png("out/proof.png")
