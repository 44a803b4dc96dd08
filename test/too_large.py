#!/usr/bin/env python3
"""Runs the built program on small files whose proof sheets would be vast. Each has to be refused
before it fills the memory."""
import os

from common import bdf_glyph, run, write_bdf


def expect_refused(font, *options):
    result = run(font, "out", *options)
    assert (result.returncode, result.stdout) == (2, ""), result.stderr
    assert "too large at this zoom" in result.stderr and not os.path.exists("out")


# Each underlined glyph takes 32 MB, so the sheet has to be refused before they've all been styled.
high = (1, 1, 0, 16000)
write_bdf("tall.bdf", high, [bdf_glyph("dot", -1, 16000, high, ["80"])] * 5000)
expect_refused("tall.bdf")

# A copy of the glyph for each character of this reported word would take 32 GB.
square = (512, 512, 0, 0)
blocks = [bdf_glyph("block", ord(character), 513, square, ["F" * 128] * 512) for character in "kā"]
write_bdf("large.bdf", square, blocks)
with open("long.txt", "w", encoding="utf-8") as out:
    out.write("kā" * 500_000)
expect_refused("large.bdf", "--words", "long.txt", "--zoom", "1")
