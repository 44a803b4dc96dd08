// Tells the user what was borrowed, and what happened to each style and to their words.
import printf
import ./borrow { Loan }
import ./face { FaceFont }
import ./font { Glyph, code_of }
import ./safety { Reason }
import ./word_check { Checked, Problem, Reported }

// A count, and then a line for each glyph that was borrowed.
pub fn describe_loans(loans: [Loan]) -> Text {
  claim every loan in loans { result.contains(loan_line(loan)) }

  var text = "borrowed: {loans.size}\n"
  for loan in loans { text.add(loan_line(loan)) }
  text
}

fn loan_line(loan: Loan) -> Text {
  "  {code_name(code_of(loan.character))} from {code_name(code_of(loan.plain))}\n"
}

// A line of totals, and then one for each glyph that was left unchanged.
pub fn describe(styled: FaceFont) -> Text {
  claim every index, refusal in styled.refusals {
    if refusal is some(reason) { result.contains(line_for(styled.font.glyphs[index], reason)) }
  }

  unchanged = styled.refusals.count(refusal => refusal is not none)
  var text =
    "{styled.face.name}: {styled.refusals.size - unchanged} styled, {unchanged} unchanged\n"
  for index, refusal in styled.refusals {
    if refusal is some(reason) { text.add(line_for(styled.font.glyphs[index], reason)) }
  }

  text
}

fn line_for(glyph: Glyph, reason: Reason) -> Text { "  {label(glyph)}: {reason.message}\n" }

fn label(glyph: Glyph) -> Text {
  name = printf.replace_control_chars(glyph.name.utf8_lossy())
  if glyph.code is some(code) { "{code_name(code)} {name}" } else { name }
}

fn code_name(code: u32) -> Text { "U+{code.hex(4).upper_ascii()}" }

// A line of totals, and then one for each word that's reported.
pub fn describe_words(checked: Checked) -> Text {
  claim every reported in checked.reported { result.contains(word_line(reported)) }

  counts = "{checked.fine_count} fine, {checked.reported.size} reported"
  var text =
    "{checked.face.name} words: {counts}, {checked.font.coded_glyphs().size} glyphs packed\n"
  for reported in checked.reported { text.add(word_line(reported)) }
  text
}

fn word_line(reported: Reported) -> Text {
  spelling = printf.replace_control_chars(reported.word.spelling)
  problems = reported.problems.map(describe_problem).join("; ")
  "  line {reported.word.line_number}, {spelling}: {problems}\n"
}

fn describe_problem(problem: Problem) -> Text {
  match problem {
    :no_glyph(character) => "no glyph for {code_name(code_of(character))}"
    :blank(character) => "{code_name(code_of(character))} is blank"
    :unchanged(character) => "{code_name(code_of(character))} is unchanged"
    :unclear_macron => "a macron isn't clear"
    :too_wide(width) => "{width} pixels wide"
  }
}
