// The values that each class gives its members, against the classes on the other side.
import ./font { GlyphId, Length }
import ./grid
import ./kerning { Classes }
import ./lanes { Lane, Row, filled, lanes }
import ./layout { Layout, Piece, small_class }

// The other side's largest classes say the most about whether an offer can suit a glyph.
pub const max_key_classes = 128

// Keys are rounded to a byte, so that a vector holds twice as many. A larger value never gets a
// smaller key, so if a key is outside the keys of a range, its value is outside that range.
pub type Shift = Int where 0 <= it < 16

pub inline fn keys_of<T: Lane>(values: Row<T>, coarseness: Shift) -> Row<i8> {
  var keys = [i8(0); lanes]
  for k in 0..lanes {
    keys[k] = i8(min(max(values[k].shift_right(coarseness), T.of(-128)), T.of(127)).int())
  }

  keys
}

// How the other side's glyphs are arranged, in an offer and in an applicant's goals.
pub data Plan {
  glyph_count: Size,
  coarseness: Shift,
  shared: List<Piece>,  // the classes with several members, largest first
  key_count: Size,      // how many of those are key classes
  lone: List<GlyphId>,  // the glyphs that have a class to themselves
  has_lone: Bool,       // whether those are in the layout, or else 0 in every offer
  layout: Layout,       // which begins with a piece of each key class
}

pub fn Plan.of(others: Classes, limit: Length, has_lone: Bool) -> Plan {
  all = layout.by_size(others)
  shared = all.filter(piece => piece.glyphs.size > 1)
  key_count = min(shared.size, max_key_classes)

  var pieces = List<Piece>(), rest = List<Piece>()
  for i, piece in all[..if has_lone { all.size } else { shared.size }] {
    for j, glyphs in piece.glyphs.chunks(small_class).list() {
      part = Piece { class: piece.class, glyphs }
      if i < key_count and j == 0 { pieces.push(part) } else { rest.push(part) }
    }
  }

  rest.sort_by_int(piece => -piece.glyphs.size)
  pieces.append(rest)
  Plan {
    glyph_count: others.class_of.size,
    coarseness: max(limit.bit_width() - 7, 1),
    lone: all[shared.size..].map(piece => piece.glyphs[0]),
    shared,
    key_count,
    has_lone,
    layout: Layout.of(pieces, others),
  }
}

// Offers are screened in sheaves of four vectors, with a byte for each.
pub const vector_size = 64
pub const sheaf_size = 4 * vector_size

pub type Sheaf = [i8; sheaf_size]

pub type Offers<T: Lane> {
  pub readonly count: Size,
  length: Size,  // an offer has a Row for each group in the layout
  key_count: Size,
  coarseness: Shift,
  values: List<Row<T>>,
  keys: List<List<Sheaf>>,  // `keys[sheaf][key class]` has a lane for each offer
}

pub fn Offers.new<T: Lane>(plan: Plan) -> Offers<T> {
  Offers {
    count: 0,
    length: plan.layout.groups.size,
    key_count: plan.key_count,
    coarseness: plan.coarseness,
    values: [],
    keys: [],
  }
}

// The offers of classes that exist. `strip_of(i)` has the values of the ith 32
// classes in its lanes, with a Row for each class on the other side and then a filler.
pub fn Offers.of<T: Lane>(
  plan: Plan,
  count: Size,
  strip_of: pure fn(Size) -> List<Row<T>>,
) -> Offers<T> {
  var offers = Offers<T>(plan)
  var values = List.filled(count.round_up(lanes) * offers.length, filled<T>(0))
  values.parallel_chunks(lanes * offers.length, (start, edit lines) => {
    grid.separate(strip_of(start / lines.size), plan.layout.groups, edit lines)
  })

  values.truncate(count * offers.length)
  (offers.count, offers.values) = (count, values)
  offers.index_from(0)
  offers
}

pub inline fn Offers.values_of<T: Lane>(self, offer: Size) -> [Row<T>] {
  @values.chunk(offer, @length)
}

pub inline fn Offers.sheaf<T: Lane>(self, number: Size) -> [Sheaf] { @keys[number] }

pub fn Offers.add_all<T: Lane>(edit self, more: [[Row<T>]]) {
  start = @count
  for values in more { @values.extend(values) }
  @count += more.size
  @index_from(start)
}

simd fn Offers.index_from<T: Lane>(edit self, start: Size) {
  while @keys.size * sheaf_size < @count {
    @keys.push(List.filled(@key_count.round_up(lanes), [i8(0); sheaf_size]))
  }

  (values, length, last, coarseness) = (@values[..], @length, @count - 1, @coarseness)
  for block in start / lanes..@count.ceil_div(lanes) {
    for group in 0..@key_count.ceil_div(lanes) {
      at = block * lanes % sheaf_size
      edit keys = @keys[block * lanes / sheaf_size][group * lanes..group * lanes + lanes]
      grid.transpose<T>(
        k => values[min(block * lanes + k, last) * length + group],
        (k, row) => { keys[k][at..at + lanes].copy_from(keys_of(row, coarseness)) },
      )
    }
  }
}
