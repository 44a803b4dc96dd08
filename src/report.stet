// Tells the user what happened to each style.
import printf
import ./font { Glyph }
import ./safety { Reason }
import ./style { Derived }

// A line of totals, and then one for each glyph that was left unchanged.
pub fn describe(derived: Derived) -> Text {
  claim every index, refusal in derived.refusals {
    if refusal is some(reason) {
      result.contains(line_for(derived.font.glyphs[index], reason))
    }
  }

  unchanged = derived.refusals.count(refusal => refusal is not none)
  var text =
    "{derived.style.name}: {derived.refusals.size - unchanged} styled, {unchanged} unchanged\n"
  for done, refusal in derived.refusals {
    invariant every index in 0..done {
      if derived.refusals[index] is some(reason) {
        text.contains(line_for(derived.font.glyphs[index], reason))
      }
    }

    if refusal is some(reason) { text.add(line_for(derived.font.glyphs[done], reason)) }
  }

  text
}

fn line_for(glyph: Glyph, reason: Reason) -> Text { "  {label(glyph)}: {reason.message}\n" }

fn label(glyph: Glyph) -> Text {
  name = printf.replace_control_chars(glyph.name.utf8_lossy())
  if glyph.code is some(code) { "U+{code.hex(4).upper_ascii()} {name}" } else { name }
}
