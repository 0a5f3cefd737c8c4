// The typesetter's wishes, and the file that they're read from. README.md describes its format.
import unicode
import ./font { Font, GlyphId, Length, Units, max_units }
import ./lines { Line }
import ./naming { Name, max_name_size }

pub type Pair = (GlyphId, GlyphId)

pub fn pair_name(face: Font, pair: Pair) -> Text {
  "{face.glyphs[pair.0].name} {face.glyphs[pair.1].name}"
}

pub data Rules {
  clearance: Length,             // the least gap that a pair may have
  depth: Length,                 // how far beyond a pair's gap its white space counts
  limit: Length,                 // the largest adjustment that's made just for evenness
  tolerance: Length,             // how far grouping may move a pair
  references: Map<Pair, Int>,    // the well-spaced pairs, each with the line that names it
  locks: Map<Pair, Units>,       // adjustments that the typesetter has fixed
  tabular: Set<GlyphId>,         // glyphs that keep their own widths beside each other
  samples: List<List<GlyphId>>,  // words to show on the proof sheet
  names: Map<GlyphId, Name>,     // export names that the typesetter has chosen
}

pub fn parse(text: Str, face: Font) -> Rules {
  var clearance: Int? = none, depth: Int? = none, limit: Int? = none, tolerance: Int? = none
  var references = Map<Pair, Int>(), locks = Map<Pair, Units>(), samples = List<List<GlyphId>>()
  var tabular = Set<GlyphId>(), names = Map<GlyphId, Name>()
  for line in lines.split(text) {
    match line.words[0] {
      "clearance" => line.set_once(edit clearance, 0, max_units)
      "depth" => line.set_once(edit depth, 0, max_units)
      "limit" => line.set_once(edit limit, 0, max_units)
      "tolerance" => line.set_once(edit tolerance, 0, max_units)
      "reference" => {
        [_, first, second] = line.words else fail line.mistake("expected: reference FIRST SECOND")
        references[(face.find(first, line), face.find(second, line))] = line.number
      }
      "lock" => {
        [_, first, second, units] =
          line.words else fail line.mistake("expected: lock FIRST SECOND UNITS")

        pair = (face.find(first, line), face.find(second, line))
        if locks.has(pair) { fail line.mistake("{first} {second} is locked twice") }
        locks[pair] = line.integer("an adjustment", units, -max_units, max_units)
      }
      "tabular" => {
        if line.words.size == 1 { fail line.mistake("expected: tabular GLYPH...") }
        for name in line.words[1..] { tabular.add(face.find(name, line)) }
      }
      "sample" => for word in line.words[1..] {
        samples.push(unicode.graphemes(word).map(name => face.find(name, line)))
      }
      "name" => {
        [_, glyph, name] = line.words else fail line.mistake("expected: name GLYPH EXPORT_NAME")
        id = face.find(glyph, line)
        if names.has(id) { fail line.mistake("{glyph} is named twice") }
        names[id] = Name.of(name) else fail line.mistake(
          "an export name has to be .notdef, or up to {max_name_size} ASCII letters, digits, "
            + "underscores and periods that begin with a letter or an underscore, not {name}"
        )
      }
      else => fail line.mistake("there's no rule called {line.words[0]}")
    }
  }

  Rules {
    clearance: clearance else fail lines.missing("clearance"),
    depth: depth else face.em / 5,
    limit: limit else face.em / 10,
    tolerance: tolerance else face.em / 100,
    references,
    locks,
    tabular,
    samples,
    names,
  }
}
