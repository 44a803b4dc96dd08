#!/usr/bin/env python3
"""Runs the built program on 100,000 lines of words, and sets some from the saved packed fonts.
Then runs it on one word of a million characters."""
import os
import random
import struct

from common import EXAMPLE, run

LINE_COUNT = 100_000
WIDTH = 60
FACES = ["regular", "bold", "slanted", "underlined"]
CONSONANTS = ["", "h", "k", "m", "n", "ng", "p", "r", "t", "w", "wh", "H", "T"]
VOWELS = [*"aeiouāēīōū", "a\u0304", "o\u0304"]
UNCLEAR = "i\u0304"  # The example's combining macron is at the height of the dot.


def read_signed(file, at):
    number = shift = 0
    while True:
        byte = file[at]
        number, shift, at = number | (byte & 0x7F) << shift, shift + 7, at + 1
        if byte < 0x80:
            return number - (1 << shift if byte & 0x40 else 0), at


def read_packed(path):
    """Returns the ascent and descent, and each character's advance and set of (x, level)."""
    with open(path, "rb") as source:
        file = source.read()
    ascent, descent, count, code_size, offset_size = struct.unpack_from("<hhIBB", file, 4)
    entry_size, glyphs = code_size + offset_size, {}
    records = 14 + count * entry_size
    for start in range(14, records, entry_size):
        entry = int.from_bytes(file[start : start + entry_size], "little")
        offset, code = divmod(entry, 256**code_size)
        at, fields = records + offset, []
        for _ in range(5):
            field, at = read_signed(file, at)
            fields.append(field)
        advance, left, bottom, width, height = fields
        bits = [bit for bit in range(width * height) if file[at + bit // 8] >> (7 - bit % 8) & 1]
        ink = {(left + bit % width, bottom + height - 1 - bit // width) for bit in bits}
        glyphs[chr(code)] = advance, ink
    return (ascent, descent), glyphs


def problems_of(word, glyphs):
    pen, edges = 0, [0]
    for character in word:
        if character not in glyphs:
            return f"no glyph for U+{ord(character):04X}"
        advance, ink = glyphs[character]
        edges += [pen + x + side for x, _ in ink for side in (0, 1)]
        pen += advance
    width = max(*edges, pen) - min(*edges, pen)
    problems = ["a macron isn't clear"] if UNCLEAR in word else []
    return "; ".join(problems + ([f"{width} pixels wide"] if width > WIDTH else []))


def random_word(rng):
    word = "".join(rng.choice(CONSONANTS) + rng.choice(VOWELS) for _ in range(rng.randint(2, 6)))
    return word + rng.choice([""] * 18 + ["7", "k" + UNCLEAR])


rng = random.Random(1)
first_lines = {face: {} for face in FACES}
with open("words.txt", "w", encoding="utf-8") as out:
    for number in range(1, LINE_COUNT + 1):
        named, words = rng.choice(FACES + [None] * 4), [random_word(rng) for _ in range(3)]
        out.write((f"{named}\t" if named else "") + " ".join(words) + "\n")
        for face in [named] if named else FACES:
            for word in words:
                first_lines[face].setdefault(word, number)

assert run(EXAMPLE, "whole").returncode == 0
result = run(EXAMPLE, "cut", "--words", "words.txt", "--width", str(WIDTH))
assert result.returncode == 3, result.stderr
report = iter(result.stdout.splitlines()[3:])
for face, words in first_lines.items():
    whole_metrics, whole = read_packed(f"whole/{face}.pkf")
    cut_metrics, cut = read_packed(f"cut/{face}.pkf")
    assert cut_metrics == whole_metrics
    assert cut == {character: whole[character] for character in set(" ".join(words)) & set(whole)}

    totals = next(report)
    count = int(totals.split()[4])
    fine = len(words) - count
    assert totals == f"{face} words: {fine} fine, {count} reported, {len(cut)} glyphs packed"
    reported = dict(next(report).split(": ") for _ in range(count))
    for word, number in list(words.items())[::100]:
        assert reported.get(f"  line {number}, {word}", "") == problems_of(word, cut), (face, word)
assert next(report, None) is None

# A word of a million characters mustn't have each macron compared with every glyph.
with open("long.txt", "w", encoding="utf-8") as out:
    out.write("kā" * 500_000)
assert run(EXAMPLE, "long", "--words", "long.txt").returncode == 0

# When it's reported, the whole proof sheet mustn't become as wide as it is.
result = run(EXAMPLE, "long", "--words", "long.txt", "--width", str(WIDTH), "--zoom", "1")
assert result.returncode == 3, result.stderr
assert os.path.getsize("long/proof.png") < 50_000_000
