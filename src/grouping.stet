// Finds classes of glyphs that behave alike. This only decides how long the table is: whatever it
// proposes, `packing` keeps every pair within its goal.
import ./font { GlyphId }
import ./goals { Goals }
import ./kerning { Classes, Table }
import ./lanes { Lane }
import ./merging
import ./packing { Draft }
import ./regrouping { found_classes, move_glyphs }
import ./twins { Twins }

// Groups each side in turn given the other side's classes, beginning from `seconds`. Then it moves
// glyphs between the classes that it found.
//
// A glyph stays in the class of its entry in `bases`, unless one of its own takes fewer entries.
// The table is never longer than it would be with the twins, `alike`, as its classes.
pub fn compress<T: Lane>(
  wanted: Goals<T>,
  alike: Twins,
  bases: [GlyphId],
  seconds: Classes,
) -> Table<T> {
  claim packing.meets(result, wanted)

  found = refine(wanted, bases, group_afresh(wanted, bases, seconds))

  // Where most pairs can stay at 0, so can every cell of a few huge classes, and then no single
  // glyph gains by leaving its class. Merging small classes into larger ones gets past that.
  start = from_twins(wanted, alike, found) else return found.finish(wanted)
  other = refine(wanted, bases, start)
  best = if other.entries < found.entries { other } else { found }
  best.finish(wanted)
}

// If the twins' own classes would beat `found`, the result is no longer than those.
fn from_twins<T: Lane>(wanted: Goals<T>, alike: Twins, found: Draft<T>) -> Draft<T>? {
  if is_worth_merging(alike, found) {
    (firsts, seconds) = merging.merge(wanted, alike.firsts, alike.seconds)
    merged = packing.draft(wanted, firsts, seconds)
    if merged.entries <= alike.entries { return merged }
  }

  if alike.entries >= found.entries { return none }
  packing.draft(wanted, alike.firsts, alike.seconds)
}

// Merging takes time and memory for each of the twins' entries, so these are the most for each
// glyph. A real font with `limit 0` has about 30, and one of 3,000 glyphs that's evened out
// has 600.
const few_entries = 128
const many_entries = 1024

// More is spent if the classes have collapsed, which leaves far more entries than there are cells.
fn is_worth_merging<T: Lane>(alike: Twins, found: Draft<T>) -> Bool {
  cells = found.firsts.members.size * found.seconds.members.size
  has_collapsed = alike.entries < max(found.entries, 4 * (found.entries - cells))
  most = if has_collapsed { many_entries } else { few_entries }
  alike.entries <= most * found.firsts.class_of.size
}

fn refine<T: Lane>(wanted: Goals<T>, bases: [GlyphId], take start: Draft<T>) -> Draft<T> {
  shorten(start, last => improve(wanted, bases, last))
}

// Takes proposals for as long as each saves enough.
fn shorten<T: Lane>(take start: Draft<T>, propose: fn(Draft<T>) -> Draft<T>?) -> Draft<T> {
  var best = start
  loop {
    next = propose(best) else return best
    if next.entries >= best.entries { return best }
    if not saves_enough(best.entries, next.entries) { return next }
    best = next
  }
}

// Another round is only worth trying if this one saved more than a hundredth of the table.
fn saves_enough(before: Int, after: Int) -> Bool { (before - after) * 100 > after }

fn group_afresh<T: Lane>(wanted: Goals<T>, bases: [GlyphId], start: Classes) -> Draft<T> {
  firsts = found_classes(wanted, :first, bases, start).classes
  seconds = found_classes(wanted, :second, bases, firsts)
  next = group_again(wanted, bases, firsts, seconds.classes)
    else return packing.draft(wanted, firsts, seconds.classes)

  // The first try is often so poor that its floor shows it, and its huge cells needn't be settled.
  if not saves_enough(seconds.floor, next.entries) {
    first_try = packing.draft(wanted, firsts, seconds.classes)
    if next.entries >= first_try.entries { return first_try }
    if not saves_enough(first_try.entries, next.entries) { return next }
  }

  shorten(next, last => group_again(wanted, bases, last.firsts, last.seconds))
}

// Returns none if the first classes come out as before, since the second ones then would too.
fn group_again<T: Lane>(
  wanted: Goals<T>,
  bases: [GlyphId],
  firsts: Classes,
  seconds: Classes,
) -> Draft<T>? {
  next_firsts = found_classes(wanted, :first, bases, seconds).classes
  if next_firsts.class_of == firsts.class_of { return none }
  next_seconds = found_classes(wanted, :second, bases, next_firsts).classes
  packing.draft(wanted, next_firsts, next_seconds)
}

// A class was founded on one glyph's values. This offers every glyph the values that the classes
// ended up with.
fn improve<T: Lane>(wanted: Goals<T>, bases: [GlyphId], start: Draft<T>) -> Draft<T> {
  firsts = move_glyphs(wanted, :first, bases, start)
  seconds = move_glyphs(wanted, :second, bases, packing.draft(wanted, firsts, start.seconds))
  packing.draft(wanted, firsts, seconds)
}
