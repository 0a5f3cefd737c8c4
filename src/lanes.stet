// The numbers that vector code works on. It's written once, for 16 bits and for 32.
//
// Every font fits in 32 bits. Nearly all fit in 16, which takes half the time and memory.
pub const lanes = 32

// One number for each of 32 glyphs, or of 32 classes.
pub type Row<T> = [T; lanes]

pub trait Lane: Number + Plain {
  // The white between a row's ink and one side of its glyph's width, in font units. It's negative
  // where the ink hangs over that side. Any two add up without overflow.
  type Edge: Plain

  // How far ink can hang over a side, and how far inside it can be.
  max_overhang() -> Int
  max_inset() -> Int

  // The edge of a row with no ink. It's so far away that it never wins a minimum, which lets vector
  // code treat such rows like any other.
  blank() -> Self.Edge

  edge(units: Int) -> Self.Edge
  of_edge(edge: Self.Edge) -> Self
  nearer(a: Self.Edge, b: Self.Edge) -> Self.Edge

  bits() -> Int uses nothing
  of(n: Int) -> Self
  int(self) -> Int uses nothing
  wrapping_add(self, other: Self) -> Self
  shift_left(self, count: Int) -> Self
  shift_right(self, count: Int) -> Self
  low_bits(self, count: Int) -> Self
}

type NarrowEdge = i16 where -3000 <= it <= 16_000

pub i16 is Lane {
  Edge = NarrowEdge
  fn max_overhang() -> Int { 3000 }
  fn max_inset() -> Int { 6000 }
  fn blank() -> NarrowEdge { 16_000 }
  fn edge(units: Int) -> NarrowEdge { i16(units) }
  fn of_edge(edge: NarrowEdge) -> i16 { edge }
  fn nearer(a: NarrowEdge, b: NarrowEdge) -> NarrowEdge { min(a, b) }
  fn bits() -> Int { 16 }
  fn of(n: Int) -> i16 { i16(n) }
  fn int(self) -> Int { Int(self) }
  fn wrapping_add(self, other: i16) -> i16 { self +% other }
  inline fn shift_left(self, count: Int) -> i16 { self << count }
  inline fn shift_right(self, count: Int) -> i16 { self >> count }
  inline fn low_bits(self, count: Int) -> i16 { self & i16((1 << count) - 1) }
}

type WideEdge = i32 where -32_767 <= it <= 1 << 24

pub i32 is Lane {
  Edge = WideEdge
  fn max_overhang() -> Int { 32_767 }
  fn max_inset() -> Int { 2 * 32_767 }
  fn blank() -> WideEdge { 1 << 24 }
  fn edge(units: Int) -> WideEdge { i32(units) }
  fn of_edge(edge: WideEdge) -> i32 { edge }
  fn nearer(a: WideEdge, b: WideEdge) -> WideEdge { min(a, b) }
  fn bits() -> Int { 32 }
  fn of(n: Int) -> i32 { i32(n) }
  fn int(self) -> Int { Int(self) }
  fn wrapping_add(self, other: i32) -> i32 { self +% other }
  inline fn shift_left(self, count: Int) -> i32 { self << count }
  inline fn shift_right(self, count: Int) -> i32 { self >> count }
  inline fn low_bits(self, count: Int) -> i32 { self & i32((1 << count) - 1) }
}

pub spec fn units_of<T: Lane>(edge: T.Edge) -> Int { T.of_edge(edge).int() }
pub spec fn blank_units<T: Lane>() -> Int { units_of<T>(T.blank()) }

pub inline fn highest<T: Lane>() -> T { T.of((1 << (T.bits() - 1)) - 1) }

pub inline fn filled<T: Lane>(n: Int) -> Row<T> { [T.of(n); lanes] }

pub inline fn one_if<T: Lane>(is_so: Bool) -> T {
  if is_so { T.of(1) } else { 0 }
}

pub inline fn widened<T: Lane>(row: Row<T>) -> Row<i32> {
  var wide = [i32(0); lanes]
  for k in 0..lanes { wide[k] = i32(row[k].int()) }
  wide
}

pub inline fn least_of<T: Lane>(row: Row<T>) -> T {
  var least = row[0]
  for k in 0..lanes { least = min(least, row[k]) }
  least
}

pub inline fn greatest_of<T: Lane>(row: Row<T>) -> T {
  var greatest = row[0]
  for k in 0..lanes { greatest = max(greatest, row[k]) }
  greatest
}
