// Works out every pair's goal, 32 first glyphs at a time, for each of the two rounds.
part of spacing

// For each first glyph, the second glyphs of its locks and references, and their adjustments.
type Pins = List<List<Exception>>

type Deriver<T: Lane> {
  ruler: read Ruler<T>,
  wishes: read Rules,
  band: Band,
  pins: Pins,
  unaccented: List<GlyphId>,  // the glyphs that are their own bases
  places: List<Size>,         // where each glyph's base is among those
}
  claim is_ready(@ruler, @wishes), are_pins(Inputs { face: @ruler.face, wishes: @wishes }, @pins)
  claim are_places(@ruler.face, @unaccented, @places)

fn Deriver.new<T: Lane>(ruler: Ruler<T>, wishes: Rules, band: Band) -> Deriver<T> {
  proved require is_ready(ruler, wishes)

  (unaccented, places) = find_unaccented(ruler.face)
  Deriver { ruler, wishes, band, pins: find_pins(ruler, wishes), unaccented, places }
}

fn find_unaccented(face: Font) -> (List<GlyphId>, List<Size>) {
  claim are_places(face, result.0, result.1)

  var unaccented = List<GlyphId>(), own_places = List<Size>()
  for id, base in face.bases {
    invariant own_places.size == id, rise(unaccented)
    invariant every earlier in 0..id {
      if face.bases[earlier] == earlier { unaccented.get(own_places[earlier]) == earlier }
    }

    own_places.push(unaccented.size)
    if base == id { unaccented.push(id) }
  }

  (unaccented, face.bases.map(base => own_places[base]))
}

fn find_pins<T: Lane>(ruler: Ruler<T>, wishes: Rules) -> Pins {
  spec inputs = Inputs { face: ruler.face, wishes }
  proved require is_ready(ruler, wishes)
  claim are_pins(inputs, result)

  var pins: Pins = List.filled(ruler.face.glyphs.size, [])
  pairs = wishes.locks.keys() + wishes.references.keys()
  for i, pair in pairs {
    invariant every first in 0..pins.size {
      every second in 0..pins.size {
        listed(pins[first], second)
          == if pairs[..i].has((first, second)) { inputs.pin(first, second) } else { none }
      }
    }

    gap = if wishes.locks.has(pair) { none } else { ruler.pair(pair.0, pair.1).gap }
    adjustment = i32(goals.pinned(pair, gap, wishes))
    prove if inputs.has_pair(pair.0, pair.1) { inputs.pin(pair.0, pair.1) == adjustment }
    pins[pair.0].push(Exception { second: u32(pair.1), adjustment })
  }

  pins
}

// The first round's goals, in which each unaccented glyph is spaced by its own shape. They're
// indexed by position in `unaccented`.
fn Deriver.shape_goals<T: Lane>(self) -> Goals<T> {
  claim result.codes.width == @unaccented.size
  claim every i, first in @unaccented {
    every j, second in @unaccented {
      result.range(i, j) == shape_goal_with_pins(@inputs(), @band, first, second)
    }
  }

  ids = @unaccented
  strips = parallel.filled_by(ids.size.ceil_div(lanes), i => {
    @by_shape(ids.chunk_up_to(i, lanes), ids, @band)
  })

  @goals_of(ids.size, strips)
}

// The second round's goals, their census, and the table of base pairs that they follow.
data BaseGoals<T: Lane> { wanted: Goals<T>, census: Census, base_table: ProofOnly<Table<T>> }

fn Deriver.base_goals<T: Lane>(self, base_table: Table<T>) -> BaseGoals<T> {
  proved require is_by_shape(@inputs(), @band, base_table, @unaccented)
  claim @are_base_goals(result)

  proof base_table_is_small<T>(@ruler, @wishes, @band, base_table, @unaccented)
  places = @places
  ids = ids_below(places.size)
  parts = parallel.filled_by(ids.size.ceil_div(lanes), i => {
    @by_base(ids.chunk_up_to(i, lanes), base_table, places)
  })

  spec all = parts
  prove every first in 0..places.size {
    every second in 0..places.size {
      inherited = base_table.value(places[first], places[second])
      all[first / lanes].0.size == places.size + 1
        and @range(all[first / lanes].0[second][first % lanes])
          == base_goal_with_pins(@inputs(), inherited, first, second)
    }
  }

  var strips = List<List<Row<T>>>(), found = Census {}
  for i, (strip, counted) in take parts {
    invariant strips.size == i, every j in 0..i { strips[j] == all[j].0 }

    strips.push(strip)
    found.append(counted)
  }

  BaseGoals {
    wanted: @goals_of(ids.size, strips),
    census: found,
    base_table: proof_only(base_table),
  }
}

fn Deriver.goals_of<T: Lane>(self, width: Size, take strips: List<List<Row<T>>>) -> Goals<T> {
  Goals {
    codes: Grid { width, strips },
    tolerance: Tolerance<T>(@wishes.tolerance),
    limit: @wishes.limit,
  }
}

fn new_strip<T: Lane>(glyph_count: Size) -> List<Row<T>> {
  List.filled(glyph_count + 1, [goals.filler<T>(); lanes])
}

// The goals of pairs that are each spaced by their own shapes.
simd fn Deriver.by_shape<T: Lane>(
  self,
  firsts: [GlyphId],
  seconds: [GlyphId],
  band: Band,
) -> List<Row<T>> {
  spec inputs = @inputs()
  proved require rise(seconds), every id in seconds { id < @ruler.face.glyphs.size }
  claim result.size == seconds.size + 1, firsts.size <= lanes
  claim every i, second in seconds {
    every k, first in firsts {
      @range(result[i][k]) == shape_goal_with_pins(inputs, band, first, second)
    }
  }

  block = @ruler.block(firsts)
  tabular = @tabular_lanes(firsts)
  var strip = new_strip<T>(seconds.size)
  for i, second in seconds {
    invariant every j in 0..i {
      every k, first in firsts {
        @range(strip[j][k]) == shape_goal_before_pins(inputs, band, first, seconds[j])
      }
    }

    strip[i] = @shape_codes(block, tabular, second, band)
  }

  @pin(edit strip, firsts, seconds)
  strip
}

inline fn Deriver.shape_codes<T: Lane>(
  self,
  block: Block<T>,
  tabular: Row<T>,
  second: GlyphId,
  band: Band,
) -> Row<T> {
  proved require @ruler.has_block(block)
  proved require every k, first in block.firsts { (tabular[k] != 0) == @wishes.tabular.has(first) }
  claim every k, first in block.firsts {
    @range(result[k]) == shape_goal_before_pins(@inputs(), band, first, second)
  }

  (clearance, tolerance) = (T.of(@wishes.clearance), T.of(@wishes.tolerance))
  pairs = @ruler.measure(block, second)
  (unmoved, least) = (filled<T>(0), least_allowed(clearance, pairs.gaps))

  // With `limit 0`, only the clearance moves a pair, so one that's clear at 0 can't be rounded.
  usual = if @wishes.limit == 0 {
    codes_keeping(unmoved, least)
  } else {
    codes_about(band.evening(pairs, @wishes.limit), least, tolerance)
  }

  @unless_tabular(usual, tabular, second, unmoved, least)
}

// 1 for each of these first glyphs that's on a `tabular` line, and otherwise 0. A Row of Bools
// would keep `unless_tabular` from being vector code.
fn Deriver.tabular_lanes<T: Lane>(self, firsts: [GlyphId]) -> Row<T> {
  claim every k, first in firsts { (result[k] != 0) == @wishes.tabular.has(first) }

  var tabular = filled<T>(0)
  for lane, first in firsts { tabular[lane] = one_if<T>(@wishes.tabular.has(first)) }
  tabular
}

// Both rounds give the tabular pairs their goals here, and any other pair keeps its `usual` one.
// `kept` is what a tabular pair has if that's clear.
inline fn Deriver.unless_tabular<T: Lane>(
  self,
  usual: Row<T>,
  tabular: Row<T>,
  second: GlyphId,
  kept: Row<T>,
  least: Row<T>,
) -> Row<T> {
  claim every k in 0..lanes {
    units = if kept[k] >= least[k] { kept[k].int() } else { max(least[k].int(), 0) }
    pin = if tabular[k] != 0 and @wishes.tabular.has(second) { units } else { none }
    is_pinned(result[k], usual[k], pin, @wishes.tolerance)
  }

  if not @wishes.tabular.has(second) { return usual }

  var codes = usual
  for k in 0..lanes {
    codes[k] = if tabular[k] != 0 { goals.tabular(kept[k], least[k]) } else { usual[k] }
  }

  codes
}

inline fn least_allowed<T: Lane>(clearance: T, gaps: Row<T>) -> Row<T> {
  claim every k in 0..lanes { result[k].int() == clearance.int() - gaps[k].int() }

  var least = filled<T>(0)
  for k in 0..lanes { least[k] = clearance - gaps[k] }
  least
}

inline fn codes_about<T: Lane>(evening: Row<T>, least: Row<T>, tolerance: T) -> Row<T> {
  claim every k in 0..lanes { result[k] == goals.about(evening[k], least[k], tolerance) }

  var codes = filled<T>(0)
  for k in 0..lanes { codes[k] = goals.about(evening[k], least[k], tolerance) }
  codes
}

inline fn codes_keeping<T: Lane>(kept: Row<T>, least: Row<T>) -> Row<T> {
  claim every k in 0..lanes {
    every tolerance: font.Length {
      if max(kept[k], least[k]).int() < far<T>() {
        range_of(result[k], tolerance)
          == goals.kept_if_clear(kept[k].int(), least[k].int(), tolerance)
      }
    }
  }

  var codes = filled<T>(0)
  for k in 0..lanes { codes[k] = goals.keeping(kept[k], least[k]) }
  codes
}

// The goals of pairs that each follow their base pair. They're passed to a tally as they're made,
// since the proof sheet would otherwise have to measure every pair again.
simd fn Deriver.by_base<T: Lane>(
  self,
  firsts: [GlyphId],
  base_table: Table<T>,
  places: [Size],
) -> (List<Row<T>>, Census) {
  spec inputs = @inputs()
  proved require @can_inherit(base_table, places), every first in firsts { first < places.size }
  claim result.0.size == places.size + 1, firsts.size <= lanes
  claim every second, place in places {
    every k, first in firsts {
      @range(result.0[second][k])
        == base_goal_with_pins(inputs, base_table.value(places[first], place), first, second)
    }
  }

  clearance = T.of(@wishes.clearance)
  block = @ruler.block(firsts)
  inherited = base_table.strip(firsts.map(first => places[first]))
  tabular = @tabular_lanes(firsts)
  var strip = new_strip<T>(places.size)
  var tally = Tally(@pinned_lanes(firsts), Tolerance<T>(@wishes.tolerance))
  for second, place in places {
    invariant every earlier in 0..second {
      every k, first in firsts {
        @range(strip[earlier][k]) == base_goal_before_pins(
          inputs,
          base_table.value(places[first], places[earlier]),
          first,
          earlier,
        )
      }
    }

    (kept, least) = (inherited[place], least_allowed(clearance, @ruler.gaps(block, second)))
    codes = @unless_tabular(codes_keeping(kept, least), tabular, second, kept, least)
    prove every k, first in firsts {
      @range(codes[k])
        == base_goal_before_pins(inputs, base_table.value(places[first], place), first, second)
    } by {
      prove kept[k].int() == base_table.value(places[first], place)
      prove is_small<T>(inputs, kept[k].int())
    }

    strip[second] = codes
    tally.add(second, codes, kept, least)
  }

  @pin(edit strip, firsts, ids_below(places.size))
  (strip, tally.finish(firsts.size))
}

// For each second glyph, a bit for each of these first glyphs whose pair with it is pinned.
fn Deriver.pinned_lanes<T: Lane>(self, firsts: [GlyphId]) -> List<u32> {
  var masks = List.filled(@pins.size, u32(0))
  for lane, first in firsts {
    for pin in @pins[first] { masks[Int(pin.second)] |= u32(1) << lane }
  }

  masks
}

// Gives the locks and references in a strip their goals, in place of those that they had.
fn Deriver.pin<T: Lane>(self, edit strip: [Row<T>], firsts: [GlyphId], seconds: [GlyphId]) {
  proved require firsts.size <= lanes, seconds.size <= strip.size
  proved require rise(seconds), every id in seconds { id < @ruler.face.glyphs.size }
  claim every i, second in seconds {
    every k, first in firsts {
      @range(strip[i][k]) == unless_pinned(@inputs().pin(first, second), @range((old strip)[i][k]))
    }
  }

  for lane, first in firsts {
    invariant every i, second in seconds {
      every k in 0..firsts.size {
        pin = if k < lane { @inputs().pin(firsts[k], second) } else { none }
        @range(strip[i][k]) == unless_pinned(pin, @range((old strip)[i][k]))
      }
    }

    prove every second in seconds {
      if @inputs().pin(first, second) is some(units) { units < far<T>() }
    } by {
      pin_is_small<T>(@ruler, @wishes, first, second)
    }

    pin_lane(edit strip, lane, @pins[first], seconds, proof_only(@wishes.tolerance))
  }
}

fn pin_lane<T: Lane>(
  edit strip: [Row<T>],
  lane: Size,
  pins: [Exception],
  seconds: [GlyphId],
  tolerance: ProofOnly<font.Length>,
) {
  proved require rise(seconds), seconds.size <= strip.size
  claim every i, second in seconds {
    every k in 0..lanes {
      is_pinned(
        strip[i][k],
        (old strip)[i][k],
        if k == lane { listed(pins, second) } else { none },
        tolerance,
      )
    }
  }

  for done, pin in pins {
    invariant every i, second in seconds {
      every k in 0..lanes {
        is_pinned(
          strip[i][k],
          (old strip)[i][k],
          if k == lane { listed(pins[..done], second) } else { none },
          tolerance,
        )
      }
    }

    if position(seconds, Size(pin.second)) is some(i) {
      strip[i][lane] = goals.exactly(T.of(pin.adjustment))
    }
  }
}

fn position(ids: [GlyphId], id: GlyphId) -> Int? {
  proved require rise(ids)
  claim every i in 0..ids.size { (result == i) == (ids[i] == id) }
  claim if result is some(i) { 0 <= i < ids.size }

  i = ids.partition_point(other => other < id)
  if ids.get(i) == id { i } else { none }
}
