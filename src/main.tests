// Runs the real main on a simulated machine. These helpers serve the tests of the command, which
// are in the main_*.tests files by subject.
import server/scenarios { CommandResult, read_file_bytes, run_command, write_file }
import ./font { Font }
import ./pictures { example_file, styled_faces }

pub const output_names =
  "regular.pkf bold.bdf bold.pkf slanted.bdf slanted.pkf underlined.bdf underlined.pkf proof.png"

pub fn with_tool(scene: fn()) {
  scenarios.run(main, autostart: false, files: [("kupu.bdf", example_file)], scene)
}

pub fn saved(path: Str) -> List<u8> { read_file_bytes(path) else panic("{path} wasn't saved") }

// Runs the command on a font and a word list, and compares all that it prints.
pub fn expect_printed(font: Font, list: Str, options: Str, exit_code: Int, printed: Str) {
  with_tool(() => {
    write_file("font.bdf", bdf_writer.write_font(font))
    write_file("words.txt", list)
    expect run_command("font.bdf out --words words.txt {options}")
      == CommandResult { exit_code, stdout: "{printed}\n" }
    if options.contains("--borrow") { return }

    // Words that borrow nothing leave the styles alone, and only reported ones change the sheet.
    whole = run_command("font.bdf whole")
    expect whole.exit_code == 0 and printed.starts_with(whole.stdout)
    for face in styled_faces {
      expect saved("out/{face.name}.bdf") == saved("whole/{face.name}.bdf")
    }

    expect (saved("out/proof.png") == saved("whole/proof.png")) == (exit_code == 0)
  })
}

// Expects a run to end with a message, and to leave each file that it would save as it was.
pub fn expect_refused(command: Str, exit_code: Int, message: Str, folder: Str = "out") {
  paths = output_names.words().map(name => "{folder}/{name}")
  before = paths.map(path => read_file_bytes(path))
  expect run_command(command) == CommandResult { exit_code, stderr: "macrons: {message}\n" }
  expect paths.map(path => read_file_bytes(path)) == before
}
