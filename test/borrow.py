#!/usr/bin/env python3
"""Runs the built program on all of Unicode and a large font, and checks what's borrowed by Python's
own tables."""
import string
import unicodedata

from common import EXAMPLE, bdf_glyph, read_bdf_glyphs, run, write_bdf

QUOTES = {"‘": "'", "’": "'", "“": '"', "”": '"'}
OWN = [chr(0x20000 + index) for index in range(65_000)] + [*"'\"é"]
CHARACTERS = [chr(code) for code in range(0x21, 0x110000) if not 0xD800 <= code <= 0xDFFF]


def plain_form(character):
    letter, *marks = unicodedata.normalize("NFD", character)
    is_accented = (
        letter in string.ascii_letters
        and marks
        and all(unicodedata.category(mark).startswith("M") for mark in marks)
    )
    return letter if is_accented and "\u0304" not in marks else QUOTES.get(character)


# The example's letters come last, where they take the longest to find.
dots = [bdf_glyph("own", ord(character), 2, (1, 1, 0, 0), ["80"]) for character in OWN]
write_bdf("font.bdf", (14, 13, -5, -3), dots + read_bdf_glyphs(EXAMPLE))
with open("words.txt", "w", encoding="utf-8") as out:
    for start in range(0, len(CHARACTERS), 10):
        out.write("".join(CHARACTERS[start : start + 10]) + "\n")

result = run("font.bdf", "out", "--words", "words.txt", "--borrow", "-z", "1")
assert result.returncode == 3, result.stderr
loans = [
    f"  U+{ord(character):04X} from U+{ord(plain):04X}"
    for character in CHARACTERS
    if (plain := plain_form(character)) and character != "é"
]
assert len(loans) > 400
totals = f"bold: {69 + len(OWN) + len(loans)} styled, 0 unchanged"
assert result.stdout.split("\n")[: len(loans) + 2] == [f"borrowed: {len(loans)}", *loans, totals]
