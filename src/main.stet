// The command line, and its two commands: `space` and `measure`.
part clashes, writing

import cli
import file_details
import io
import parallel
import system { Setting }
import tasks
import unix { Stderr }
import ./escaping { printable }
import ./features { Export }
import ./font { Font, ids_below }
import ./kerning { Table }
import ./lanes { Lane, lanes }
import ./lines { Mistake }
import ./listing
import ./loading
import ./measure { Ruler }
import ./measure_listing
import ./proofing
import ./rules { Rules }
import ./sheet
import ./spacing { Solution }
import ./warnings

// Fixes accent collisions in a font, and compresses the adjustments into classes.
data Options { command: Command }

type Command =
  | space(font: cli.File, rules: cli.File, Outputs)  // write the table of adjustments
  | measure(font: cli.File, rules: cli.File)         // print each pair's gap and white space

data Outputs {
  format: Format = :table,  // write the table plainly, or as an OpenType feature file
  table: cli.File?,         // save the table here, instead of printing it
  proof: cli.File?,         // save a proof sheet here, as SVG
  proof_pairs: Size = 16,   // show this many pairs for each kind of change
}

type Format = table | features

Options is cli.Cli { command as "COMMAND" }
Outputs is cli.Cli { format as "--format" }

// Why a run stopped, in words for the user.
data Failure { exit_code: u8, message: Text } where exit_code != 0

const mistake_in_input: u8 = 1
const cannot_start: u8 = 2
const cannot_write: u8 = 3

fn refused(message: Str) -> Failure { Failure { exit_code: cannot_start, message } }

// The only way to change a file is `write`, and only `space` calls it.
claim never uses files except [files.read, write]
claim never uses write except [space]

// Printing changes a file too, if it's redirected there.
claim never uses Stdout except [write, print_measures, cli.read, cli.report]
claim never uses print_measures except [measure_all]

fn main() -> u8 {
  // No command runs, and no failure is reported, if standard error goes to an input.
  claim before run(command) { are_inputs_safe_from_messages(command) }
  claim before io.report(_, _) { run called }

  // Exit code 0 means that everything that was sent to standard error was written.
  claim if result == 0 { is_all_written() }

  options = cli.read<Options>("accent-spacing") catch e {
    if messages_may_go_to_a_word(Env.args()) { return cannot_start }
    return cli.report(e)
  }

  // Even saying why would damage the input.
  if messages_go_to_an_input(options.command) { return cannot_start }

  run(options.command) catch Failure(failure) {
    return io.report(failure.exit_code, "accent-spacing: {system.unquoted_line(failure.message)}")
  }

  0
}

// A failed write has its own exit code, so any `io.Error` here is from a read or a look at a file.
fn run(command: Command) {
  {
    match command {
      :space(font_file, rules_file, outputs) => space(font_file, rules_file, outputs)
      :measure(font_file, rules_file) => measure_all(font_file, rules_file)
    }
  } catch io.Error(e) {
    fail refused("{e}")
  }
}

fn space(font_file: cli.File, rules_file: cli.File, outputs: Outputs) {
  // Nothing is written until both inputs have been read without a mistake.
  claim before write(_, _) { read_inputs(font_file, rules_file) returned _ }

  // A file is only saved once it's been found to be neither of them.
  claim before write(file, _) {
    if file is some(output) {
      is_same_place(output, font_file) returned false
        and is_same_place(output, rules_file) returned false
    }
  }

  // Nor is anything written if an output would replace the warnings.
  claim before write(_, _) {
    (if outputs.table is some(file) { spares_messages(file) })
      and if outputs.proof is some(file) { spares_messages(file) }
  }

  // The table is only printed once that's been found to spare the inputs and the proof sheet's
  // file.
  claim before write(file, _) {
    if file is none {
      is_safe_from_printing(font_file)
        and is_safe_from_printing(rules_file)
        and if outputs.proof is some(sheet_file) { is_safe_from_printing(sheet_file) }
    }
  }

  // After a mistake, such as a refused export, nothing has been printed or saved.
  claim if fails Failure { exit_code: mistake_in_input, .. } { write never called }

  if outputs.table is some(file) { refuse_saving_over_messages(file) }
  if outputs.proof is some(file) { refuse_saving_over_messages(file) }
  (face, wishes) = read_inputs(font_file, rules_file)
  refuse_clashing_outputs(font_file, rules_file, outputs)
  {
    if spacing.fits<i16>(face, wishes) {
      solve_and_write(Ruler<i16>(face, wishes.clearance, wishes.depth), wishes, outputs)
    } else {
      solve_and_write(Ruler<i32>(face, wishes.clearance, wishes.depth), wishes, outputs)
    }
  } catch Mistake(e) {
    fail blame(rules_file, e)
  }
}

fn measure_all(font_file: cli.File, rules_file: cli.File) {
  claim before print_measures(_) {
    is_safe_from_printing(font_file) and is_safe_from_printing(rules_file)
  }

  // The pairs are measured with the clearance and the depth that were read.
  claim before Ruler.new(_, clearance, depth) {
    any read_inputs(_, _) returned (_, given) {
      clearance == given.clearance and depth == given.depth
    }
  }

  (face, wishes) = read_inputs(font_file, rules_file)
  refuse_printing_to(font_file)
  refuse_printing_to(rules_file)
  if measure.fits<i16>(face, wishes.depth) {
    print_measures(Ruler<i16>(face, wishes.clearance, wishes.depth))
  } else {
    print_measures(Ruler<i32>(face, wishes.clearance, wishes.depth))
  }
}

// The rest of `space`, in 16-bit lanes or in 32.
fn solve_and_write<T: Lane>(ruler: Ruler<T>, wishes: Rules, outputs: Outputs) {
  proved require spacing.is_ready(ruler, wishes)

  // The table that's written is the one that was solved, for this font and these rules.
  claim before listing.write_table<T>(face, packed, _) {
    identical(face, ruler.face) and any spacing.solve<T>(_, given) returned solution {
      identical(given, wishes) and identical(solution.packed, packed)
    }
  }

  // So is the one that's exported, with the names that these rules give.
  claim before Export<T>.new(face, chosen, packed) {
    identical(face, ruler.face)
      and identical(chosen, wishes.names)
      and any spacing.solve<T>(_, given) returned solution {
        identical(given, wishes) and identical(solution.packed, packed)
      }
  }

  // Nothing is written until the export has been accepted, and no mistake is found after that.
  claim before write(_, _) { outputs.format is :table or Export.new returned _ }
  claim if fails Mistake or fails Failure { exit_code: mistake_in_input, .. } { write never called }

  claim if succeeds {
    match outputs.format {
      :table => listing.write_table returned _
      :features => Export.write returned _
    }
  }

  // Once anything is written, its warnings and summary are given, before any other file is tried.
  claim not write returned _ or has_reported<T>()
  claim before write(_, _) {
    if write returned _ { has_reported<T>() }
  }

  solution = spacing.solve(ruler, wishes)
  spaced = Spaced { ruler, wishes, solution }
  match outputs.format {
    :table => spaced.write_outputs(none, outputs)
    :features => spaced.write_outputs(Export(ruler.face, wishes.names, solution.packed), outputs)
  }
}

fn read_inputs(font_file: cli.File, rules_file: cli.File) -> (Font, Rules) {
  face = read_font(font_file)
  text = io.read_text(rules_file.path())
  wishes = rules.parse(text, face) catch Mistake(e) { fail blame(rules_file, e) }
  (face, wishes)
}

fn read_font(file: cli.File) -> Font {
  if loading.try_read(file.path()) is some(face) { return face }
  font.parse(io.read_text(file.path())) catch Mistake(e) { fail blame(file, e) }
}

fn blame(file: cli.File, mistake: Mistake) -> Failure {
  place = if mistake.line is some(line) { "{file.text()}:{line}" } else { "{file.text()}" }
  Failure { exit_code: mistake_in_input, message: "{place}: {mistake.message}" }
}
