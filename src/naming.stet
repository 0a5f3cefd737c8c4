// What glyphs are called inside a font, where ď is dcaron.

pub type Name = Text where is_valid(it)

pub const max_name_size = 56

fn is_valid(name: Str) -> Bool {
  if name == ".notdef" { return true }
  1 <= name.size <= max_name_size
    and (name[0].is_letter() or name[0] == '_')
    and name.bytes.all(byte => byte.is_letter() or byte.is_digit() or byte is '_' | '.')
}
