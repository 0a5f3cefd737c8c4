// The typesetter's wishes, and the file that they're read from. README.md describes its format.
import ./font { Font, Length, max_units }
import ./lines

pub data Rules {
  clearance: Length,  // the least gap that a pair may have
  depth: Length,      // how far beyond a pair's gap its white space counts
}

pub fn parse(text: Str, face: Font) -> Rules {
  var clearance: Int? = none, depth: Int? = none
  for line in lines.split(text) {
    match line.words[0] {
      "clearance" => line.set_once(edit clearance, 0, max_units)
      "depth" => line.set_once(edit depth, 0, max_units)
      else => fail line.mistake("there's no rule called {line.words[0]}")
    }
  }

  Rules {
    clearance: clearance else fail lines.missing("clearance"),
    depth: depth else face.em / 10,
  }
}
