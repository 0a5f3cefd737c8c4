// What glyphs are called inside a font, where ď is dcaron.
import ./font { Font, GlyphId }
import ./lines { Mistake }

pub type Name = Text where is_valid(it)

pub const max_name_size = 56

fn is_valid(name: Str) -> Bool {
  if name == ".notdef" { return true }
  1 <= name.size <= max_name_size
    and (name[0].is_letter() or name[0] == '_')
    and name.bytes.all(byte => byte.is_letter() or byte.is_digit() or byte is '_' | '.')
}

// Returns each glyph's export name. Those that the rules give are in `chosen`.
pub fn export_names(face: Font, chosen: Map<GlyphId, Name>) -> List<Name> {
  // Each glyph has the first name that applies, and no two have the same.
  claim if succeeds { are_names_of(face, chosen, result) and are_distinct(result) }

  // It's only refused if there are no such names.
  claim every others: ProofOnly<List<Name>> {
    if are_names_of(face, chosen, others) and are_distinct(others) { succeeds }
  }

  var names = List<Name>(), unnamed = List<Str>()
  for id, glyph in face.glyphs {
    invariant if unnamed.is_empty() {
      every i in 0..id { name_of(face, chosen, i) == names[i] }
    } else {
      any i in 0..id { name_of(face, chosen, i) is none }
    }

    match name_of(face, chosen, id) {
      some(name) => names.push(name)
      none => unnamed.push(glyph.name)
    }
  }

  if not unnamed.is_empty() {
    message = "there's no export name for {unnamed.join(" ")} (add a name line for each)"
    fail Mistake { line: none, message }
  }

  refuse_shared_names(face, names)
  names
}

pub spec fn are_names_of(face: Font, chosen: Map<GlyphId, Name>, names: [Name]) -> Bool {
  names.size == face.glyphs.size and every id, name in names { name_of(face, chosen, id) == name }
}

pub spec fn are_distinct(names: [Name]) -> Bool {
  every j in 0..names.size {
    every i in 0..j { names[i] != names[j] }
  }
}

fn refuse_shared_names(face: Font, names: [Name]) {
  claim succeeds == are_distinct(names)

  var owners = Map<Text, GlyphId>()
  for id, name in names {
    invariant every known, owner in owners { owner < id and names[owner] == known }
    invariant every i in 0..id { owners.get(names[i]) == i }

    if owners.get(name) is some(owner) {
      both = "{face.glyphs[owner].name} and {face.glyphs[id].name}"
      fail Mistake { line: none, message: "{both} have the same export name, {name}" }
    }

    owners[name] = id
  }
}

const standard_list: Str = embed "standard.names"

const standard_names = Map.of(lines.split(standard_list), line => {
  [glyph, name] = line.words else panic("a standard name's line has two words")
  (glyph, Name.of(name) else panic("a standard name is valid"))
})

// The glyph's own name was composed as it was read.
fn name_of(face: Font, chosen: Map<GlyphId, Name>, id: GlyphId) -> Name? {
  own = face.glyphs[id].name
  chosen.get(id) else standard_names.get(own) else Name.of(own) else code_point_name(own)
}

fn code_point_name(glyph: Str) -> Name? {
  [char] = glyph.char_list() else return none
  prefix = if Int(char) <= 0xffff { "uni" } else { "u" }
  "{prefix}{Int(char).hex(4).upper_ascii()}"
}
