// The command line, and all reading and writing of files.
import cli
import io
import system
import ./font
import ./lines { Mistake }

// Reads a font.
data Options { font: cli.File }

Options is cli.Cli { font as "FONT" }

// Why a run stopped, in words for the user.
data Failure { exit_code: u8, message: Text }

const mistake_in_input: u8 = 1
const cannot_start: u8 = 2

fn main() -> u8 {
  options = cli.read<Options>("accent-spacing") catch e { return cli.report(e) }
  run(options) catch Failure(failure) {
    return io.report(failure.exit_code, "accent-spacing: {system.unquoted_line(failure.message)}")
  }

  0
}

fn run(options: Options) {
  text = read_text(options.font)
  face = font.parse(text) catch e { fail blame(options.font, e) }
  Console.print(face.glyphs.size.with_noun("glyph", "glyphs"))
}

fn read_text(file: cli.File) -> Text {
  io.read_text(file.path()) catch e { fail Failure { exit_code: cannot_start, message: "{e}" } }
}

fn blame(file: cli.File, mistake: Mistake) -> Failure {
  place = if mistake.line is some(line) { "{file.text()}:{line}" } else { "{file.text()}" }
  Failure { exit_code: mistake_in_input, message: "{place}: {mistake.message}" }
}
