// All that the commands save or print: the table, its report, the proof sheet and the measures.
part of main

// A font, its rules, and the table that was made for them.
data Spaced<T: Lane> { ruler: read Ruler<T>, wishes: read Rules, solution: read Solution<T> }

// The table is written plainly if there's no feature file.
fn Spaced.write_outputs<T: Lane>(self, feature_file: Export<T>?, outputs: Outputs) {
  // The last task starts first, so the proof sheet is drawn while the table waits for the disk.
  (picture, is_reported) = tasks.all(
    () => outputs.proof.map(_ => @draw_proof(outputs.proof_pairs)),
    () => @write_table(feature_file, outputs.table),
  )

  if outputs.proof is some(sheet_file) and picture is some(svg) {
    // A link to a new table can only be followed now that the table is there.
    refuse_saving_proof_over_table(outputs)
    write(sheet_file, add => add(svg))
  }

  if not is_reported {
    fail Failure { exit_code: cannot_write, message: "the warnings or the summary were lost" }
  }
}

fn Spaced.draw_proof<T: Lane>(self, most: Size) -> Text {
  sections = proofing.sections(@ruler, @wishes, @solution, most)
  sheet.draw(@ruler.face, @solution.packed, @wishes.clearance, sections)
}

// A table never goes without its report. Returns whether all of that was written.
fn Spaced.write_table<T: Lane>(self, feature_file: Export<T>?, file: cli.File?) -> Bool {
  earlier_table = identity_of(file)
  write(file, add => {
    _ = match feature_file {
      some(export) => export.write(add)
      none => listing.write_table(@ruler.face, @solution.packed, add)
    }
  }) catch Failure(failure) {
    // A save can still fail once the new table is in place, while it waits for the disk.
    if identity_of(file) != earlier_table { _ = @give_report() }
    fail failure
  }

  @give_report()
}

// Saving gives a file a new identity. It has none if it can't be found.
fn identity_of(file: cli.File?) -> (Int, Int)? {
  found = try (io.stat((try file).path()) catch _ { none })
  (found.device, found.inode)
}

// Prints the text if there's no file.
fn write(file: cli.File?, fill: fn(fn([u8]) fails io.Error) fails io.Error) {
  claim never uses files except [io.save_or_print, fill]
  claim before io.save_or_print(path, _) { path == file?.path() }

  io.save_or_print(file?.path(), fill) catch e {
    fail Failure { exit_code: cannot_write, message: "{e}" }
  }
}

// Gives the warnings and the summary, and returns whether all of them were written.
fn Spaced.give_report<T: Lane>(self) -> Bool {
  claim has_reported<T>()
  claim if result { is_all_written() }

  found = warnings.find(@ruler, @wishes, @solution.packed)
  var is_whole = true
  for i, warning in found {
    invariant every j in 0..i { say("warning: {found[j]}") called }
    invariant if is_whole { is_all_written() }

    is_whole = say("warning: {warning}") and is_whole
  }

  say(@solution.packed.summary()) and is_whole
}

// Returns whether the line was written, which `io.print_error` wouldn't tell.
fn say(line: Str) -> Bool {
  claim result == (Stderr.write(printable(line).bytes) returned :done)

  Stderr.write(printable(line)) is :done
}

// Whether all the warnings that were found have been given, and the summary too.
spec fn has_reported<T: Lane>() -> Bool {
  (any warnings.find<T>(_, _, _) returned found {
    every warning in found { say("warning: {warning}") called }
  }) and any Table<T>.summary(_) returned line { say(line) called }
}

spec fn is_all_written() -> Bool {
  every Stderr.write(_) returned outcome { outcome is :done }
}

fn print_measures<T: Lane>(ruler: Ruler<T>) {
  ids = ids_below(ruler.face.glyphs.size)
  io.with_stdout(add => {
    add(measure_listing.heading)
    for batch in ids.chunks(lanes).list().chunks(4) {
      for text in parallel.map(batch, firsts => measure_listing.text_of(ruler, firsts)) {
        add(text)
      }
    }
  }) catch e {
    fail Failure { exit_code: cannot_write, message: "{e}" }
  }
}
