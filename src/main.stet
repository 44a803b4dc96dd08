// macrons FONT FOLDER
//
// Reads the regular font, saves the styled ones and a proof sheet in the folder, and lists any
// glyphs that were left unchanged.
import cli
import io
import system
import ./bdf_reader { Damaged, read_font }
import ./bdf_writer
import ./font { Font, Scale, Weight }
import ./naming
import ./packed
import ./png
import ./report
import ./sheet
import ./slant { RowsPerStep }
import ./style { Derived, Settings, Style, derive, is_fairly_derived }

// Derives bold, slanted and underlined fonts from a regular BDF font, keeping its macrons clear.
data Options {
  font: cli.File,          // the regular font
  folder: cli.File,        // where to save the new fonts and the proof sheet
  weight: Weight = 1,      // thicken bold strokes by N pixels, and make underlines N thick
  slant: RowsPerStep = 4,  // lean by one pixel for every N rows
  text: Text?,             // what to set at the top of the proof sheet
  zoom: Scale = 3,         // draw the proof sheet at N times its size
}

Options is cli.Cli {
  font as "FONT"
  folder as "FOLDER"
  weight as "-w --weight"
  slant as "-s --slant"
  text as "-t --text"
  zoom as "-z --zoom"
}

type WouldReplaceFont { name: Text }

data Output { name: Text, contents: List<u8> }

// Nothing is saved at a path that leads to the font that was read, and no file changes another way.
claim before io.save(path, _, _) {
  every io.read(font_path, _) returned _ { io.is_same_file(font_path, path) returned false }
}

claim never uses files except [files.read, io.make_folders, io.save]

fn run(font_path: Path, folder: Path, options: Options) {
  claim if succeeds {
    any io.read(from, _) returned file {
      from == font_path and is_published(read_font(file), folder, options)
    }
  }

  publish(read_font(io.read(font_path)), font_path, folder, options)
}

fn publish(regular: Font, font_path: Path, folder: Path, options: Options) {
  claim if succeeds { is_published(regular, folder, options) }

  styled = Style.all.map(style => styled_font(regular, style, options.settings()))
  save_all(outputs_for(regular, styled, options), folder, font_path)
  for derived in styled { io.write_stdout(report.describe(derived)) }
}

// Each styled font has been saved in both formats, and its unchanged glyphs have been listed.
spec fn is_published(regular: Font, folder: Path, options: Options) -> Bool {
  every style in Style.all {
    derived = styled_font(regular, style, options.settings())
    is_saved(folder, "{style.name}.bdf", bdf_writer.write_font(derived.font))
      and is_saved(folder, "{style.name}.pkf", packed.write_font(derived.font))
      and any io.write_stdout(text) returned _ { text == report.describe(derived) }
  }
}

spec fn is_saved(folder: Path, name: Str, contents: [u8]) -> Bool {
  any io.save(path, saved, _) returned _ { path == path_in(folder, name) and saved == contents }
}

fn Options.settings(self) -> Settings { Settings { weight: @weight, rows_per_step: @slant } }

fn styled_font(regular: Font, style: Style, settings: Settings) -> Derived {
  claim result.style == style and is_fairly_derived(regular, settings, result)

  var derived = derive(regular, style, settings)
  naming.rename(edit derived.font, style)
  derived
}

fn outputs_for(regular: Font, styled: [Derived], options: Options) -> List<Output> {
  claim if succeeds {
    every derived in styled {
      result.has(Output {
        name: "{derived.style.name}.bdf",
        contents: bdf_writer.write_font(derived.font),
      })
        and result.has(Output {
          name: "{derived.style.name}.pkf",
          contents: packed.write_font(derived.font),
        })
    }
  }

  var outputs: List<Output> = [Output { name: "regular.pkf", contents: packed.write_font(regular) }]
  for derived in styled {
    name = derived.style.name
    outputs.push(Output { name: "{name}.bdf", contents: bdf_writer.write_font(derived.font) })
    outputs.push(Output { name: "{name}.pkf", contents: packed.write_font(derived.font) })
  }

  page = sheet.draw(regular, styled, options.text else sheet.usual_text)
  outputs.push(Output { name: "proof.png", contents: png.encode(page, options.zoom) })
  outputs
}

fn save_all(outputs: [Output], folder: Path, font_path: Path) {
  // Nothing is saved at a path that leads to the regular font.
  claim before io.save(path, _, _) { io.is_same_file(font_path, path) returned false }
  claim if succeeds {
    every output in outputs { is_saved(folder, output.name, output.contents) }
  }

  io.make_folders(folder)
  paths = outputs.map(output => path_in(folder, output.name))
  for done, path in paths {
    invariant every index in 0..done { io.is_same_file(font_path, paths[index]) returned false }

    if io.is_same_file(font_path, path) { fail WouldReplaceFont { name: outputs[done].name } }
  }

  for done, path in paths { io.save(path, outputs[done].contents) }
}

fn path_in(folder: Path, name: Str) -> Path { "{folder}/{name}" }

fn complain(exit_code: u8, message: Str) -> u8 {
  io.report(exit_code, "macrons: {system.unquoted_line(message)}")
}

fn main() -> u8 {
  claim if result == 0 { run returned _ or cli.report called }  // which also answers --help

  options = cli.read<Options>("macrons") catch e { return cli.report(e) }
  run(options.font.path(), options.folder.path(), options) catch e {
    return match e {
      Damaged(damage) =>
        complain(1, "{options.font}:{damage.line_number}: {damage.problem.message}")
      WouldReplaceFont(clash) => complain(2, "{clash.name} would replace the regular font")
      png.TooLarge(_) => complain(2, "the proof sheet is too large for a PNG at this zoom")
      io.Error(error) => complain(2, error.unquoted())
    }
  }

  0
}
