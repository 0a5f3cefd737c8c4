// What the typesetter is warned of, once the table is finished.
import ./font { Font, GlyphId }
import ./kerning { Table }
import ./lanes { Lane }
import ./measure { Ruler }
import ./rules { Rules, pair_name }
import ./tightness

// They're given in this order.
pub fn find<T: Lane>(ruler: Ruler<T>, wishes: Rules, packed: Table<T>) -> List<Text> {
  var found = tight_locks(ruler, wishes)
  found.append(opened_references(ruler, wishes))
  found.append(moved_tabular_pairs(ruler.face, wishes, packed))
  for word in wishes.samples { found.append(tight_across_a_glyph(ruler, packed, word)) }
  found
}

fn tight_locks<T: Lane>(ruler: Ruler<T>, wishes: Rules) -> List<Text> {
  wishes.locks.filter_map((pair, locked) => {
    gap = locked + try ruler.pair(pair.0, pair.1).gap
    if gap >= wishes.clearance { return none }
    "{pair_name(ruler.face, pair)} is locked at a gap of {gap}, under the clearance"
  })
}

fn opened_references<T: Lane>(ruler: Ruler<T>, wishes: Rules) -> List<Text> {
  wishes.references.filter_map((pair, _) => {
    if wishes.locks.has(pair) { return none }
    gap = try ruler.pair(pair.0, pair.1).gap
    if gap >= wishes.clearance { return none }
    "the reference {pair_name(ruler.face, pair)} has a gap of only {gap}, so it's opened"
  })
}

// A lock or a reference is left to its own kind of warning.
fn moved_tabular_pairs<T: Lane>(face: Font, wishes: Rules, packed: Table<T>) -> List<Text> {
  var found = List<Text>()
  listed = wishes.tabular.keys().sorted()
  for first in listed {
    for second in listed {
      pair = (first, second)
      adjustment = packed.adjustment(first, second)
      if adjustment == 0 or wishes.locks.has(pair) or wishes.references.has(pair) { continue }
      bases = (face.bases[first], face.bases[second])
      reason = if bases != pair and adjustment == packed.adjustment(bases.0, bases.1) {
        "like its base pair {pair_name(face, bases)}"
      } else {
        "to keep the clearance"
      }

      found.push("the tabular pair {pair_name(face, pair)} is moved by {adjustment}, {reason}")
    }
  }

  found
}

fn tight_across_a_glyph<T: Lane>(ruler: Ruler<T>, packed: Table<T>, word: [GlyphId]) -> List<Text> {
  tightness.squeezes(ruler, packed, word, between: 1).map(squeeze => {
    names = word.map(id => ruler.face.glyphs[id].name[..])
    "in the sample {names.join("")}, {names[squeeze.left]} and {names[squeeze.right]} "
      + "have a gap of {squeeze.gap}, under the clearance"
  })
}
