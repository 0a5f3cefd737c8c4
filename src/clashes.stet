// Keeps what a run writes away from the files that it would damage. These are all the rules about
// which files may be the same, in the order that they're checked:
//
//   What's written    Mustn't go to                 Checked by
//   standard error    a word of a wrong command     messages_may_go_to_a_word
//   standard error    an input                      messages_go_to_an_input
//   a saved file      standard error's file         refuse_saving_over_messages
//   a saved file      an input                      refuse_saving_over_inputs
//   the proof sheet   the saved table               refuse_saving_proof_over_table
//   standard output   an input or the proof sheet   refuse_printing_to
//
// The first two only return a Bool, since a refusal's message would do the very damage. The first
// three come before the inputs are read.
part of main

const standard_output: Path = "/dev/stdout"
const standard_error: Path = "/dev/stderr"

// In a wrong command line, any word but an output's name may have been meant as an input. The
// limits don't let those files be looked at, so this goes by their names.
fn messages_may_go_to_a_word(words: [Setting]) -> Bool {
  place = {
    if io.stat(standard_error)?.kind != :file { return false }
    io.real_path(standard_error)
  } catch _ {
    return false
  }

  for i, word in words {
    if i > 0 and words[i - 1] is "--table" | "--proof" { continue }
    if word.split('/').last() == place.split('/').last() { return true }
  }

  false
}

fn messages_go_to_an_input(command: Command) -> Bool {
  claim if not result { are_inputs_safe_from_messages(command) }

  (:space(font_file, rules_file, _) | :measure(font_file, rules_file)) = command
  messages_go_to(font_file.path()) or messages_go_to(rules_file.path())
}

// If the system can't say, the input can't be read either, and that's reported in its turn.
fn messages_go_to(input: Path) -> Bool {
  claim if not result { is_safe_from_messages(input) }

  is_redirected(standard_error, input) catch _ { false }
}

fn refuse_saving_over_messages(output: cli.File) {
  claim if succeeds { spares_messages(output) }

  if is_redirected(standard_error, output.path()) and not is_stream(output) {
    fail refused("{output.text()} would overwrite the file that standard error goes to")
  }
}

// The last three rules, as `space` checks them.
fn refuse_clashing_outputs(font_file: cli.File, rules_file: cli.File, outputs: Outputs) {
  refuse_saving_over_inputs(outputs.table, font_file, rules_file)
  refuse_saving_over_inputs(outputs.proof, font_file, rules_file)
  refuse_saving_proof_over_table(outputs)
  if outputs.table is none {
    refuse_printing_to(font_file)
    refuse_printing_to(rules_file)
    if outputs.proof is some(sheet_file) { refuse_printing_to(sheet_file) }
  }
}

fn refuse_saving_over_inputs(file: cli.File?, font_file: cli.File, rules_file: cli.File) {
  output = file else return
  refuse_saving_over(output, font_file)
  refuse_saving_over(output, rules_file)
}

fn refuse_saving_proof_over_table(outputs: Outputs) {
  if outputs.proof is some(sheet_file) and outputs.table is some(table_file) {
    refuse_saving_over(sheet_file, table_file)
  }
}

fn refuse_saving_over(output: cli.File, other: cli.File) {
  claim never fails Failure { exit_code: mistake_in_input, .. }

  if is_same_place(output, other) {
    fail refused("{output.text()} would overwrite {other.text()}")
  }
}

fn refuse_printing_to(file: cli.File) {
  claim if succeeds { is_safe_from_printing(file) }

  if is_redirected(standard_output, file.path()) {
    fail refused("what's printed can't go to the same file as {file.text()}")
  }
}

// What the rules ask the system.

// Only a file that doesn't exist yet is compared by its path, since a pipe has none to resolve.
fn is_same_place(a: cli.File, b: cli.File) -> Bool {
  claim if succeeds and not result {
    io.exists(b.path()) returned false or io.is_same_file(a.path(), b.path()) returned false
  }

  are_new = not io.exists(a.path()) and not io.exists(b.path())
  if are_new { io.is_within(a.path(), b.path()) } else { io.is_same_file(a.path(), b.path()) }
}

// Only a regular file counts, since a terminal can be both read and written to.
fn is_redirected(stream: Path, file: Path) -> Bool {
  io.stat(file)?.kind == :file and io.is_same_file(stream, file)
}

// Whether it's a name such as /dev/stdout, or a link to one, which is added to and not replaced.
fn is_stream(output: cli.File) -> Bool {
  if io.stat_no_follow(output.path())?.kind != :link { return false }
  is_system_name(output.text()) or is_system_name(file_details.link_target(output.path()))
}

fn is_system_name(name: [u8]) -> Bool { name.starts_with("/dev/") or name.starts_with("/proc/") }

// What the commands claim that it has answered.

// Whether the system has said that writing to the stream can't change this file.
spec fn is_safe_from(stream: Path, file: Path) -> Bool {
  io.is_same_file(stream, file) returned false
    or any io.stat(path) returned found { path == file and found?.kind != :file }
}

spec fn is_safe_from_printing(file: cli.File) -> Bool { is_safe_from(standard_output, file.path()) }

// The same for standard error, unless the system was asked and couldn't say.
spec fn is_safe_from_messages(file: Path) -> Bool {
  is_safe_from(standard_error, file)
    or io.stat(file) failed _
    or io.is_same_file(standard_error, file) failed _
}

spec fn are_inputs_safe_from_messages(command: Command) -> Bool {
  match command {
    :space(font_file, rules_file, _) | :measure(font_file, rules_file) =>
      is_safe_from_messages(font_file.path()) and is_safe_from_messages(rules_file.path())
  }
}

// Whether the system has said that saving this file can't replace what standard error goes to.
// `io.save_or_print` writes to the stream itself if the name is a link that leads there.
spec fn spares_messages(file: cli.File) -> Bool {
  is_safe_from(standard_error, file.path())
    or any io.stat_no_follow(path) returned found { path == file.path() and found?.kind == :link }
}
