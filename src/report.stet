// Tells the user what happened to each style.
import printf
import ./font { Glyph }
import ./style { Derived }

// A line of totals, and then one for each glyph that was left unchanged.
pub fn describe(derived: Derived) -> Text {
  unchanged = derived.refusals.count(refusal => refusal is not none)
  var text =
    "{derived.style.name}: {derived.refusals.size - unchanged} styled, {unchanged} unchanged\n"
  for index, refusal in derived.refusals {
    if refusal is some(reason) {
      text.add("  {label(derived.font.glyphs[index])}: {reason.message}\n")
    }
  }

  text
}

fn label(glyph: Glyph) -> Text {
  name = printf.replace_control_chars(glyph.name.utf8_lossy())
  if glyph.code is some(code) { "U+{code.hex(4).upper_ascii()} {name}" } else { name }
}
