// macrons FONT FOLDER
//
// Reads the regular font, saves the styled ones and a proof sheet in the folder, and lists any
// glyphs that were left unchanged.
import cli
import io
import system
import ./bdf_reader { Damaged, read_font }
import ./bdf_writer
import ./font { Font, Scale, Weight }
import ./naming
import ./packed
import ./png
import ./report
import ./sheet
import ./slant { RowsPerStep }
import ./style { Derived, Settings, Style, derive }

// Derives bold, slanted and underlined fonts from a regular BDF font, keeping its macrons clear.
data Options {
  font: cli.File,          // the regular font
  folder: cli.File,        // where to save the new fonts and the proof sheet
  weight: Weight = 1,      // thicken bold strokes by N pixels, and make underlines N thick
  slant: RowsPerStep = 4,  // lean by one pixel for every N rows
  text: Text?,             // what to set at the top of the proof sheet
  zoom: Scale = 3,         // draw the proof sheet at N times its size
}

Options is cli.Cli {
  font as "FONT"
  folder as "FOLDER"
  weight as "-w --weight"
  slant as "-s --slant"
  text as "-t --text"
  zoom as "-z --zoom"
}

type WouldReplaceFont { name: Text }

data Output { name: Text, contents: List<u8> }

fn run(font_path: Path, folder: Path, options: Options) {
  regular = read_font(io.read(font_path))
  settings = Settings { weight: options.weight, rows_per_step: options.slant }
  var styled = Style.all.map(style => derive(regular, style, settings))
  for edit derived in styled { naming.rename(edit derived.font, derived.style) }
  save_all(outputs_for(regular, styled, options), folder, font_path)
  for derived in styled { io.write_stdout(report.describe(derived)) }
}

fn outputs_for(regular: Font, styled: [Derived], options: Options) -> List<Output> {
  var outputs: List<Output> = [Output { name: "regular.pkf", contents: packed.write_font(regular) }]
  for derived in styled {
    name = derived.style.name
    outputs.push(Output { name: "{name}.bdf", contents: bdf_writer.write_font(derived.font) })
    outputs.push(Output { name: "{name}.pkf", contents: packed.write_font(derived.font) })
  }

  page = sheet.draw(regular, styled, options.text else sheet.usual_text)
  outputs.push(Output { name: "proof.png", contents: png.encode(page, options.zoom) })
  outputs
}

fn save_all(outputs: [Output], folder: Path, font_path: Path) {
  // Nothing is saved at a path that leads to the regular font.
  claim before io.save(path, _, _) { io.is_same_file(font_path, path) returned false }

  io.make_folders(folder)
  paths = outputs.map(output => path_in(folder, output.name))
  for done, path in paths {
    invariant every index in 0..done { io.is_same_file(font_path, paths[index]) returned false }

    if io.is_same_file(font_path, path) { fail WouldReplaceFont { name: outputs[done].name } }
  }

  for index, path in paths { io.save(path, outputs[index].contents) }
}

fn path_in(folder: Path, name: Str) -> Path { "{folder}/{name}" }

fn complain(exit_code: u8, message: Str) -> u8 {
  io.report(exit_code, "macrons: {system.unquoted_line(message)}")
}

fn main() -> u8 {
  options = cli.read<Options>("macrons") catch e { return cli.report(e) }
  run(options.font.path(), options.folder.path(), options) catch e {
    return match e {
      Damaged(damage) =>
        complain(1, "{options.font}:{damage.line_number}: {damage.problem.message}")
      WouldReplaceFont(clash) => complain(2, "{clash.name} would replace the regular font")
      png.TooLarge(_) => complain(2, "the proof sheet is too large for a PNG at this zoom")
      io.Error(error) => complain(2, error.unquoted())
    }
  }

  0
}
