// Why two rounds of goals and packing keep the promises that `solve` makes.
part of spacing

spec fn Deriver.inputs<T: Lane>(self) -> Inputs { Inputs { face: @ruler.face, wishes: @wishes } }

spec fn Deriver.range<T: Lane>(self, code: T) -> Range { range_of(code, @wishes.tolerance) }

spec fn rise(ids: [GlyphId]) -> Bool {
  every j in 0..ids.size {
    every i in 0..j { ids[i] < ids[j] }
  }
}

spec fn are_places(face: Font, unaccented: [GlyphId], places: [Size]) -> Bool {
  rise(unaccented)
    and (every id in unaccented { id < face.glyphs.size })
    and places.size == face.bases.size
    and every id, place in places {
      place < unaccented.size and unaccented[place] == face.bases[id]
    }
}

spec fn are_pins(inputs: Inputs, pins: [[Exception]]) -> Bool {
  pins.size == inputs.face.glyphs.size and every first in 0..pins.size {
    every second in 0..pins.size { listed(pins[first], second) == inputs.pin(first, second) }
  }
}

spec fn unless_pinned(pin: Int?, otherwise: Range) -> Range {
  if pin is some(units) { goals.only(units) } else { otherwise }
}

// Whether `code` is for the pin if there is one, and otherwise is as it was.
spec fn is_pinned<T: Lane>(code: T, before: T, pin: Int?, tolerance: Int) -> Bool {
  match pin {
    some(units) => units >= far<T>() or range_of(code, tolerance) == goals.only(units)
    none => code == before
  }
}

// In the first round, a pair's goal comes from its own shape. The pins are the locks and
// references.
spec fn shape_goal_before_pins(inputs: Inputs, band: Band, first: Int, second: Int) -> Range {
  if inputs.is_tabular(first, second) { return goals.only(inputs.opened(first, second, 0)) }
  if inputs.wishes.limit == 0 and inputs.is_clear(first, second, 0) { return goals.only(0) }
  ideal = inputs.opened(first, second, inputs.evening(band, first, second))
  low = inputs.opened(first, second, ideal - inputs.wishes.tolerance)
  Range { low, ideal, high: ideal + inputs.wishes.tolerance }
}

spec fn shape_goal_with_pins(inputs: Inputs, band: Band, first: Int, second: Int) -> Range {
  unless_pinned(inputs.pin(first, second), shape_goal_before_pins(inputs, band, first, second))
}

// In the second round, it comes from its base pair's adjustment.
spec fn base_goal_before_pins(inputs: Inputs, inherited: Int, first: Int, second: Int) -> Range {
  if inputs.is_tabular(first, second) and not inputs.is_clear(first, second, inherited) {
    return goals.only(inputs.opened(first, second, 0))
  }

  goals.kept_if_clear(inherited, inputs.opened(first, second, inherited), inputs.wishes.tolerance)
}

spec fn base_goal_with_pins(inputs: Inputs, inherited: Int, first: Int, second: Int) -> Range {
  unless_pinned(inputs.pin(first, second), base_goal_before_pins(inputs, inherited, first, second))
}

spec fn is_by_shape<T: Lane>(inputs: Inputs, band: Band, packed: Table<T>, ids: [GlyphId]) -> Bool {
  packed.covers(ids.size) and every i in 0..ids.size {
    every j in 0..ids.size {
      shape_goal_with_pins(inputs, band, ids[i], ids[j]).has(packed.value(i, j))
    }
  }
}

spec fn Deriver.are_base_goals<T: Lane>(self, by_base: BaseGoals<T>) -> Bool {
  is_by_shape(@inputs(), @band, by_base.base_table, @unaccented)
    and by_base.wanted.codes.width == @places.size
    and every first in 0..@places.size {
      every second in 0..@places.size {
        inherited = by_base.base_table.value(@places[first], @places[second])
        by_base.wanted.range(first, second)
          == base_goal_with_pins(@inputs(), inherited, first, second)
      }
    }
}

// Whether an adjustment has a code, and is clear by a lane that stands for no gap.
spec fn is_small<T: Lane>(inputs: Inputs, adjustment: Int) -> Bool {
  inputs.wishes.clearance - (blank_units<T>() - T.max_overhang()) <= adjustment < far<T>()
}

spec fn has_small_values<T: Lane>(inputs: Inputs, packed: Table<T>) -> Bool {
  count = packed.exceptions.size
  packed.covers(count) and every i in 0..count {
    every j in 0..count { is_small<T>(inputs, packed.value(i, j)) }
  }
}

spec fn Deriver.can_inherit<T: Lane>(self, base_table: Table<T>, places: [Size]) -> Bool {
  has_small_values(@inputs(), base_table)
    and places.size == @ruler.face.glyphs.size
    and every place in places { place < base_table.exceptions.size }
}

proof fn pin_is_small<T: Lane>(ruler: Ruler<T>, wishes: Rules, first: Int, second: Int) {
  spec inputs = Inputs { face: ruler.face, wishes }

  require is_ready(ruler, wishes)

  claim if inputs.pin(first, second) is some(units) { is_small<T>(inputs, units) }
}

proof fn base_table_is_small<T: Lane>(
  ruler: Ruler<T>,
  wishes: Rules,
  band: Band,
  packed: Table<T>,
  ids: [GlyphId],
) {
  spec inputs = Inputs { face: ruler.face, wishes }

  require is_ready(ruler, wishes), is_by_shape(inputs, band, packed, ids)

  claim has_small_values(inputs, packed)

  prove every i in 0..ids.size {
    every j in 0..ids.size { is_small<T>(inputs, packed.value(i, j)) }
  } by {
    prove shape_goal_with_pins(inputs, band, ids[i], ids[j]).has(packed.value(i, j))

    // A pinned pair has just its pin.
    pin_is_small<T>(ruler, wishes, ids[i], ids[j])

    // Ink can only overlap so far, which bounds what the clearance asks for.
    measure.gap_is_small<T>(ruler, ids[i], ids[j])
  }
}

// A pair meets the second round's goal for its base pair's final adjustment, and the first round's
// too if it has no accent.
spec fn is_settled<T: Lane>(
  inputs: Inputs,
  band: Band,
  packed: Table<T>,
  first: Int,
  second: Int,
) -> Bool {
  (value, inherited) =
    (packed.value(first, second), packed.value(inputs.base(first), inputs.base(second)))
  base_goal_with_pins(inputs, inherited, first, second).has(value)
    and (inputs.is_accented(first, second)
      or shape_goal_with_pins(inputs, band, first, second).has(value))
}

spec fn are_all_settled<T: Lane>(inputs: Inputs, band: Band, packed: Table<T>) -> Bool {
  count = inputs.face.glyphs.size
  packed.covers(count) and every first in 0..count {
    every second in 0..count { is_settled(inputs, band, packed, first, second) }
  }
}

// The first round leaves each base pair clear or pinned, so the second can't move it.
proof fn both_rounds<T: Lane>(
  inputs: Inputs,
  band: Band,
  base_table: Table<T>,
  packed: Table<T>,
  unaccented: [GlyphId],
  places: [Size],
) {
  require are_places(inputs.face, unaccented, places),
    is_by_shape(inputs, band, base_table, unaccented)
  require packed.covers(places.size)
  require every i in 0..places.size {
    every j in 0..places.size {
      base_goal_with_pins(inputs, base_table.value(places[i], places[j]), i, j)
        .has(packed.value(i, j))
    }
  }

  claim are_all_settled(inputs, band, packed)

  prove every first in 0..places.size {
    every second in 0..places.size { is_settled(inputs, band, packed, first, second) }
  } by {
    (a, b) = (inputs.base(first), inputs.base(second))
    inherited = base_table.value(places[first], places[second])
    prove shape_goal_with_pins(inputs, band, a, b).has(inherited)

    // So what an accent took from the first round is what its base pair has in the end.
    prove packed.value(a, b) == inherited
  }
}
