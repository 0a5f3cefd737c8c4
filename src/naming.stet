// What glyphs are called inside a font, where ď is dcaron.
import ./font { Font, GlyphId }
import ./lines { Mistake }

pub type Name = Text where is_valid(it)

pub const max_name_size = 56

fn is_valid(name: Str) -> Bool {
  if name == ".notdef" { return true }
  1 <= name.size <= max_name_size
    and (name[0].is_letter() or name[0] == '_')
    and name.bytes.all(byte => byte.is_letter() or byte.is_digit() or byte is '_' | '.')
}

// Returns each glyph's export name. Those that the rules give are in `chosen`.
pub fn export_names(face: Font, chosen: Map<GlyphId, Name>) -> List<Name> {
  var names = List<Name>(), unnamed = List<Str>()
  for id, glyph in face.glyphs {
    match chosen.get(id) else usual_name(glyph.name) {
      some(name) => names.push(name)
      none => unnamed.push(glyph.name)
    }
  }

  if not unnamed.is_empty() {
    message = "there's no export name for {unnamed.join(" ")} (add a name line for each)"
    fail Mistake { line: none, message }
  }

  refuse_shared_names(face, names)
  names
}

fn refuse_shared_names(face: Font, names: [Name]) {
  var owners = Map<Text, GlyphId>()
  for id, name in names {
    if owners.get(name) is some(owner) {
      both = "{face.glyphs[owner].name} and {face.glyphs[id].name}"
      fail Mistake { line: none, message: "{both} have the same export name, {name}" }
    }

    owners[name] = id
  }
}

const standard_list: Str = embed "standard.names"

const standard_names = Map.of(lines.split(standard_list), line => {
  [glyph, name] = line.words else panic("a standard name's line has two words")
  (glyph, Name.of(name) else panic("a standard name is valid"))
})

// The export name of a glyph with no `name` line. Its own name was composed as it was read.
fn usual_name(glyph: Str) -> Name? {
  standard_names.get(glyph) else Name.of(glyph) else code_point_name(glyph)
}

fn code_point_name(glyph: Str) -> Name? {
  [char] = glyph.char_list() else return none
  prefix = if Int(char) <= 0xffff { "uni" } else { "u" }
  "{prefix}{Int(char).hex(4).upper_ascii()}"
}
