// macrons FONT FOLDER
//
// Reads the regular font, saves the styled ones and a proof sheet in the folder, and lists any
// glyphs that were left unchanged. Given a word list, it checks each word, and packs only the
// glyphs that the words need. It may first add the glyphs that they borrow.
import cli
import io
import system
import ./bdf_reader { read_font }
import ./bdf_writer
import ./borrow { Loan, find_loans, with_loans }
import ./derive { derive_family }
import ./face { FaceFont, Family }
import ./font { Font, Scale, Weight }
import ./outputs { Output, outputs_for, pack }
import ./report
import ./sheet
import ./sheet_limit
import ./slant { RowsPerStep }
import ./style
import ./word_check { Checked, Width, check_list }
import ./word_list { WordList, read_list }

// Derives bold, slanted and underlined fonts from a regular BDF font, keeping its macrons clear.
data Options {
  font: cli.File,          // the regular font
  folder: cli.File,        // where to save the new fonts and the proof sheet
  weight: Weight = 1,      // thicken bold strokes by N pixels, and make underlines N thick
  slant: RowsPerStep = 4,  // lean by one pixel for every N rows
  text: Text?,             // what to set at the top of the proof sheet
  zoom: Scale = 3,         // draw the proof sheet at N times its size
  words: cli.File?,        // check the words in this list, and pack only the glyphs that they need
  width: Width?,           // report the words that are more than N pixels wide
  borrow: Bool,            // let those words borrow a plain letter or a straight quote
}
  where width is none or words is not none, "--width needs --words",
    not borrow or words is not none, "--borrow needs --words"

Options is cli.Cli {
  font as "FONT"
  folder as "FOLDER"
  weight as "-w --weight"
  slant as "-s --slant"
  text as "-t --text"
  zoom as "-z --zoom"
  words as "--words FILE"
  width as "--width N"
}

fn Options.style_settings(self) -> style.Settings {
  style.Settings { weight: @weight, rows_per_step: @slant }
}

fn Options.sheet_settings(self) -> sheet.Settings {
  sheet.Settings { text: @text else sheet.usual_text, zoom: @zoom }
}

data Input { path: Path, description: Text }

fn Options.inputs(self) -> List<Input> {
  claim result.any(input => input.path == @font.path())
  claim if @words is some(list) { result.any(input => input.path == list.path()) }

  var inputs: List<Input> = [Input { path: @font.path(), description: "the regular font" }]
  if @words is some(list) {
    inputs.push(Input { path: list.path(), description: "the word list" })
  }

  inputs
}

type DamagedInput { file: cli.File, line_number: Int, message: Text }

type WouldReplaceInput { output_name: Text, description: Text }

// Nothing is saved at a path that leads to a file that was read, and no file changes another way.
claim before io.save(path, _, _) {
  every io.read(input, _) returned _ { io.is_same_file(input, path) returned false }
}

claim never uses files except [files.read, io.make_folders, io.save]

// Returns whether every word is fine.
fn run(options: Options) -> Bool {
  claim if succeeds {
    any read_regular(font_file) returned own {
      any read_words(list_file) returned list {
        loans = loans_for(own, list, options)
        regular = with_loans(own, loans)
        font_file == options.font
          and list_file == options.words
          and (not options.borrow or is_printed(report.describe_loans(loans)))
          and derive_family(regular, options.style_settings()) succeeds
          and is_published(derive_family(regular, options.style_settings()), list, options, result)
      }
    }
  }

  own = read_regular(options.font)
  list = read_words(options.words)
  loans = loans_for(own, list, options)
  family = derive_family(with_loans(own, loans), options.style_settings())
  checks = check_list(family, list, options.width)
  proof_sheet = sheet.as_png(family, checks, options.sheet_settings())
  save_all(outputs_for(family, list, proof_sheet), options.folder.path(), options.inputs())
  if options.borrow { io.write_stdout(report.describe_loans(loans)) }
  print_report(family, checks)
  checks.all(checked => checked.reported.is_empty())
}

fn read_regular(file: cli.File) -> Font {
  claim every io.read(from, _) returned _ { from == file.path() }
  claim if succeeds {
    any io.read(from, _) returned bytes {
      from == file.path() and read_font(bytes) succeeds and identical(result, read_font(bytes))
    }
  }

  bytes = io.read(file.path())
  read_font(bytes) catch damage {
    fail DamagedInput { file, line_number: damage.line_number, message: damage.problem.message }
  }
}

fn read_words(list_file: cli.File?) -> WordList {
  claim every io.read(from, _) returned _ { list_file is some(file) and from == file.path() }
  claim if succeeds and list_file is some(file) {
    any io.read(from, _) returned bytes { from == file.path() and result == read_list(bytes) }
  }

  file = list_file else return WordList.empty()
  bytes = io.read(file.path())
  read_list(bytes) catch bad {
    fail DamagedInput { file, line_number: bad.line_number, message: bad.mistake.message }
  }
}

fn loans_for(own: Font, list: WordList, options: Options) -> List<Loan> {
  claim if options.borrow { result == find_loans(own, list) } else { result.is_empty() }

  if options.borrow { find_loans(own, list) } else { [] }
}

fn print_report(family: Family, checks: [Checked]) {
  claim if succeeds {
    every face_font in family.fonts {
      if face_font.face.is_styled { is_printed(report.describe(face_font)) }
    }
  }

  claim if succeeds {
    every checked in checks { is_printed(report.describe_words(checked)) }
  }

  for face_font in family.fonts {
    if face_font.face.is_styled { io.write_stdout(report.describe(face_font)) }
  }

  for checked in checks { io.write_stdout(report.describe_words(checked)) }
}

// Each face has been published, and the words that were reported have been listed.
spec fn is_published(
  family: Family,
  list: WordList,
  options: Options,
  are_words_fine: Bool,
) -> Bool {
  checks = check_list(family, list, options.width)
  every face_font in family.fonts { is_face_published(face_font, list, options.folder.path()) }
    and every checked in checks { is_printed(report.describe_words(checked)) }
    and are_words_fine == checks.all(checked => checked.reported.is_empty())
}

// A face has been packed. A styled one has been saved as BDF too, and its unchanged glyphs listed.
spec fn is_face_published(face_font: FaceFont, list: WordList, folder: Path) -> Bool {
  FaceFont { face, font, .. } = face_font
  is_saved(folder, "{face.name}.pkf", pack(font, list.words(face)))
    and if face.is_styled {
      is_saved(folder, "{face.name}.bdf", bdf_writer.write_font(font))
        and is_printed(report.describe(face_font))
    }
}

spec fn is_printed(wanted: Str) -> Bool {
  any io.write_stdout(text) returned _ { text == wanted }
}

spec fn is_saved(folder: Path, name: Str, contents: [u8]) -> Bool {
  any io.save(path, saved, _) returned _ { path == path_in(folder, name) and saved == contents }
}

fn save_all(outputs: [Output], folder: Path, inputs: [Input]) {
  // Nothing is saved at a path that leads to an input.
  claim before io.save(path, _, _) { is_no_input(path, inputs) }
  claim if succeeds {
    every output in outputs { is_saved(folder, output.name, output.contents) }
  }

  io.make_folders(folder)
  paths = outputs.map(output => path_in(folder, output.name))
  for done, path in paths {
    invariant every index in 0..done { is_no_input(paths[index], inputs) }

    for input in inputs {
      if io.is_same_file(input.path, path) {
        fail WouldReplaceInput { output_name: outputs[done].name, description: input.description }
      }
    }
  }

  for done, path in paths { io.save(path, outputs[done].contents) }
}

spec fn is_no_input(path: Path, inputs: [Input]) -> Bool {
  every input in inputs { io.is_same_file(input.path, path) returned false }
}

fn path_in(folder: Path, name: Str) -> Path { "{folder}/{name}" }

fn complain(exit_code: u8, message: Str) -> u8 {
  io.report(exit_code, "macrons: {system.unquoted_line(message)}")
}

fn read_options() -> Options {
  options = cli.read<Options>("macrons", reject_repeats: true)

  // That only refuses the options that take a value. Whatever follows -- is an operand.
  args = Env.args()
  options_end = args.find_where(arg => arg == "--") else args.size
  if args[..options_end].count(arg => arg == "--borrow") > 1 {
    fail cli.invalid("macrons", "--borrow was given twice")
  }

  options
}

fn main() -> u8 {
  claim if result == 0 { run returned true or cli.report called }  // which also answers --help
  claim if result == 3 { run returned false or cli.report called }

  options = read_options() catch e { return cli.report(e) }
  are_words_fine = run(options) catch e {
    return match e {
      DamagedInput(input) => complain(1, "{input.file}:{input.line_number}: {input.message}")
      WouldReplaceInput(clash) =>
        complain(2, "{clash.output_name} would replace {clash.description}")
      sheet_limit.TooLarge(_) => complain(2, "the proof sheet is too large at this zoom")
      io.Error(error) => complain(2, error.unquoted())
    }
  }

  if are_words_fine { 0 } else { 3 }
}
