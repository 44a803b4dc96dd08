// macrons FONT FOLDER
//
// Reads the regular font, saves the styled ones and a proof sheet in the folder, and lists any
// glyphs that were left unchanged. Given a word list, it checks each word, and packs only the
// glyphs that the words need. It may first add the glyphs that they borrow.
import cli
import io
import system
import ./bdf_reader { Damaged, read_font }
import ./bdf_writer
import ./borrow { Loan, find_loans, with_loans }
import ./derive { derive_family }
import ./face { FaceFont, Family }
import ./font { Font, Scale, Weight }
import ./packed
import ./png
import ./report
import ./sheet
import ./sheet_limit
import ./slant { RowsPerStep }
import ./style { Settings }
import ./subset { cut_down }
import ./word_check { Checked, Width, check_list }
import ./word_list { BadLine, Word, WordList, read_list }

// Derives bold, slanted and underlined fonts from a regular BDF font, keeping its macrons clear.
data Options {
  font: cli.File,          // the regular font
  folder: cli.File,        // where to save the new fonts and the proof sheet
  weight: Weight = 1,      // thicken bold strokes by N pixels, and make underlines N thick
  slant: RowsPerStep = 4,  // lean by one pixel for every N rows
  text: Text?,             // what to set at the top of the proof sheet
  zoom: Scale = 3,         // draw the proof sheet at N times its size
  words: cli.File?,        // check the words in this list, and pack only the glyphs that they need
  width: Width?,           // report the words that are more than N pixels wide
  borrow: Bool,            // let those words borrow a plain letter or a straight quote
}
  where width is none or words is not none, "--width needs --words",
    not borrow or words is not none, "--borrow needs --words"

Options is cli.Cli {
  font as "FONT"
  folder as "FOLDER"
  weight as "-w --weight"
  slant as "-s --slant"
  text as "-t --text"
  zoom as "-z --zoom"
  words as "--words FILE"
  width as "--width N"
}

data Input { path: Path, description: Text }

type WouldReplaceInput { output_name: Text, description: Text }

data Output { name: Text, contents: List<u8> }

// Nothing is saved at a path that leads to a file that was read, and no file changes another way.
claim before io.save(path, _, _) {
  every io.read(input, _) returned _ { io.is_same_file(input, path) returned false }
}

claim never uses files except [files.read, io.make_folders, io.save]

// Returns whether every word is fine.
fn run(font_path: Path, list_path: Path?, folder: Path, options: Options) -> Bool {
  claim if succeeds {
    any io.read(from, _) returned file {
      from == font_path and read_font(file) succeeds and any read_words(words_from) returned list {
        loans = loans_for(read_font(file), list, options)
        regular = with_loans(read_font(file), loans)
        words_from == list_path
          and derive_family(regular, options.settings()) succeeds
          and is_published(
            derive_family(regular, options.settings()),
            loans,
            list,
            folder,
            options,
            result,
          )
      }
    }
  }

  own = read_font(io.read(font_path))
  list = read_words(list_path)
  loans = loans_for(own, list, options)
  var inputs: List<Input> = [Input { path: font_path, description: "the regular font" }]
  if list_path is some(path) { inputs.push(Input { path, description: "the word list" }) }
  family = derive_family(with_loans(own, loans), options.settings())
  publish(family, loans, list, inputs, folder, options)
}

fn loans_for(own: Font, list: WordList, options: Options) -> List<Loan> {
  claim if options.borrow { result == find_loans(own, list) } else { result.is_empty() }

  if options.borrow { find_loans(own, list) } else { [] }
}

fn read_words(list_path: Path?) -> WordList {
  claim if succeeds and list_path is some(path) {
    any io.read(from, _) returned file { from == path and result == read_list(file) }
  }

  if list_path is some(path) { read_list(io.read(path)) } else { WordList.empty() }
}

fn publish(
  family: Family,
  loans: [Loan],
  list: WordList,
  inputs: [Input],
  folder: Path,
  options: Options,
) -> Bool {
  claim if succeeds { is_published(family, loans, list, folder, options, result) }

  checks = check_list(family, list, options.width)
  save_all(outputs_for(family, list, checks, options), folder, inputs)
  if options.borrow { io.write_stdout(report.describe_loans(loans)) }
  for face_font in family.fonts {
    if face_font.face.is_styled { io.write_stdout(report.describe(face_font)) }
  }

  for checked in checks { io.write_stdout(report.describe_words(checked)) }
  checks.all(checked => checked.reported.is_empty())
}

// Each face has been packed. Each styled one has been saved as BDF too, and its unchanged glyphs
// have been listed. So have the glyphs that were borrowed, and the words that were reported.
spec fn is_published(
  family: Family,
  loans: [Loan],
  list: WordList,
  folder: Path,
  options: Options,
  are_words_fine: Bool,
) -> Bool {
  checks = check_list(family, list, options.width)
  every face_font in family.fonts { is_face_published(face_font, list, folder) }
    and (not options.borrow or is_printed(report.describe_loans(loans)))
    and every checked in checks { is_printed(report.describe_words(checked)) }
    and are_words_fine == checks.all(checked => checked.reported.is_empty())
}

spec fn is_face_published(face_font: FaceFont, list: WordList, folder: Path) -> Bool {
  FaceFont { face, font, .. } = face_font
  is_saved(folder, "{face.name}.pkf", pack(font, list.words(face)))
    and if face.is_styled {
      is_saved(folder, "{face.name}.bdf", bdf_writer.write_font(font))
        and is_printed(report.describe(face_font))
    }
}

spec fn is_printed(wanted: Str) -> Bool {
  any io.write_stdout(text) returned _ { text == wanted }
}

spec fn is_saved(folder: Path, name: Str, contents: [u8]) -> Bool {
  any io.save(path, saved, _) returned _ { path == path_in(folder, name) and saved == contents }
}

fn Options.settings(self) -> Settings { Settings { weight: @weight, rows_per_step: @slant } }

fn outputs_for(
  family: Family,
  list: WordList,
  checks: [Checked],
  options: Options,
) -> List<Output> {
  claim if succeeds {
    every face_font in family.fonts {
      FaceFont { face, font, .. } = face_font
      result.has(Output { name: "{face.name}.pkf", contents: pack(font, list.words(face)) })
        and if face.is_styled {
          result.has(Output { name: "{face.name}.bdf", contents: bdf_writer.write_font(font) })
        }
    }
  }

  claim before png.encode(picture, zoom) {
    (picture.width * zoom) * (picture.height * zoom) <= 4_000_000_000
  }

  // This comes first, since it may be refused.
  page = sheet.draw(family, checks, sheet.Settings {
    text: options.text else sheet.usual_text,
    zoom: options.zoom,
  })

  var outputs = List<Output>()
  for face_font in family.fonts {
    FaceFont { face, font, .. } = face_font
    if face.is_styled {
      outputs.push(Output { name: "{face.name}.bdf", contents: bdf_writer.write_font(font) })
    }

    outputs.push(Output { name: "{face.name}.pkf", contents: pack(font, list.words(face)) })
  }

  outputs.push(Output { name: "proof.png", contents: png.encode(page, options.zoom) })
  outputs
}

// A face that's given no words keeps all of its glyphs.
fn pack(font: Font, words: [Word]) -> List<u8> {
  if words.is_empty() { packed.write_font(font) } else { packed.write_font(cut_down(font, words)) }
}

fn save_all(outputs: [Output], folder: Path, inputs: [Input]) {
  // Nothing is saved at a path that leads to an input.
  claim before io.save(path, _, _) { is_no_input(path, inputs) }
  claim if succeeds {
    every output in outputs { is_saved(folder, output.name, output.contents) }
  }

  io.make_folders(folder)
  paths = outputs.map(output => path_in(folder, output.name))
  for done, path in paths {
    invariant every index in 0..done { is_no_input(paths[index], inputs) }

    for input in inputs {
      if io.is_same_file(input.path, path) {
        fail WouldReplaceInput { output_name: outputs[done].name, description: input.description }
      }
    }
  }

  for done, path in paths { io.save(path, outputs[done].contents) }
}

spec fn is_no_input(path: Path, inputs: [Input]) -> Bool {
  every input in inputs { io.is_same_file(input.path, path) returned false }
}

fn path_in(folder: Path, name: Str) -> Path { "{folder}/{name}" }

fn complain(exit_code: u8, message: Str) -> u8 {
  io.report(exit_code, "macrons: {system.unquoted_line(message)}")
}

fn read_options() -> Options {
  options = cli.read<Options>("macrons", reject_repeats: true)

  // That only refuses the options that take a value. Whatever follows -- is an operand.
  args = Env.args()
  options_end = args.find_where(arg => arg == "--") else args.size
  if args[..options_end].count(arg => arg == "--borrow") > 1 {
    fail cli.invalid("macrons", "--borrow was given twice")
  }

  options
}

fn main() -> u8 {
  claim if result == 0 { run returned true or cli.report called }  // which also answers --help
  claim if result == 3 { run returned false or cli.report called }

  options = read_options() catch e { return cli.report(e) }
  list_path = options.words?.path()
  are_words_fine = run(options.font.path(), list_path, options.folder.path(), options) catch e {
    return match e {
      Damaged(damage) =>
        complain(1, "{options.font}:{damage.line_number}: {damage.problem.message}")
      BadLine(bad) => {
        list = options.words else panic("no list was read")
        complain(1, "{list}:{bad.line_number}: {bad.mistake.message}")
      }
      WouldReplaceInput(clash) =>
        complain(2, "{clash.output_name} would replace {clash.description}")
      sheet_limit.TooLarge(_) => complain(2, "the proof sheet is too large at this zoom")
      io.Error(error) => complain(2, error.unquoted())
    }
  }

  if are_words_fine { 0 } else { 3 }
}
