"""What the scripts share: running the built program, and writing BDF fonts for it."""
import os
import subprocess

EXAMPLE = os.path.join(os.path.dirname(__file__), "../example/kupu.bdf")


def run(*arguments):
    command = [os.environ["PROGRAM"], *arguments]
    return subprocess.run(command, capture_output=True, encoding="utf-8", timeout=60)


def bdf_glyph(name, code, advance, box, rows):
    """The box is a width, height, left and bottom, and each row is hex digits."""
    lines = [f"STARTCHAR {name}", f"ENCODING {code}", f"DWIDTH {advance} 0", f"BBX {spaced(box)}"]
    return "\n".join([*lines, "BITMAP", *rows, "ENDCHAR\n"])


def write_bdf(path, box, glyphs):
    with open(path, "w", encoding="utf-8") as out:
        out.write(f"STARTFONT 2.1\nFONT test\nSIZE 16 72 72\nFONTBOUNDINGBOX {spaced(box)}\n")
        out.write(f"CHARS {len(glyphs)}\n{''.join(glyphs)}ENDFONT\n")


def read_bdf_glyphs(path):
    """Returns the text of each glyph, as `bdf_glyph` does."""
    with open(path, encoding="utf-8") as file:
        text = file.read().split("ENDFONT")[0]
    return ["STARTCHAR" + rest for rest in text.split("STARTCHAR")[1:]]


def spaced(numbers):
    return " ".join(map(str, numbers))
