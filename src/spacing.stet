// From the glyphs' edges to the finished table.
part rounds, deriving, proofs/spacing

import parallel
import ./census { Census, Tally }
import ./font { Font, GlyphId, ids_below }
import ./geometry { keeps_ink_apart }
import ./goals { Band, Goals, Range, Tolerance, far, range_of }
import ./grid { Grid }
import ./grouping
import ./kerning { Classes, Exception, Table, listed }
import ./lanes { Lane, Row, blank_units, filled, lanes, one_if }
import ./measure { Block, Ruler, is_gap_in_lane }
import ./packing { meets }
import ./promises { Inputs }
import ./rules { Rules }
import ./twins { Twins }

// Whether the whole job can be done in lanes of T.
pub fn fits<T: Lane>(face: Font, wishes: Rules) -> Bool {
  claim if result { goals.has_room<T>(wishes) }

  measure.fits<T>(face, wishes.depth) and goals.fits<T>(wishes)
}

// Whatever doesn't fit in 16 bits does in 32.
pub proof fn any_job_fits(face: Font, wishes: Rules) { claim fits<i32>(face, wishes) }

pub data Solution<T> { packed: Table<T>, census: Census, band: ProofOnly<Band> }

// The claims here are the rules that every table keeps. rounds.stet says how it's made.
pub fn solve<T: Lane>(ruler: Ruler<T>, wishes: Rules) -> Solution<T> {
  spec inputs = Inputs { face: ruler.face, wishes }
  spec count = ruler.face.glyphs.size
  proved require is_ready(ruler, wishes)

  // There's a table for every font, unless a reference is missing or useless.
  claim succeeds == inputs.has_references()
  claim if succeeds { result.packed.covers(count) and inputs.has_band(result.band) }

  // A locked pair has exactly its lock.
  claim if succeeds {
    every first in 0..count {
      every second in 0..count {
        if wishes.locks.get((first, second)) is some(locked) {
          result.packed.value(first, second) == locked
        }
      }
    }
  }

  // Any other pair keeps the clearance, and so does each pixel of its ink.
  claim if succeeds {
    every first in 0..count {
      every second in 0..count {
        adjustment = result.packed.value(first, second)
        if not wishes.locks.has((first, second)) {
          inputs.is_clear(first, second, adjustment)
            and keeps_ink_apart(inputs.neighbors(first, second), adjustment)
        }
      }
    }
  }

  // A reference that isn't locked stays at 0 if that's clear, and is otherwise opened just enough.
  claim if succeeds {
    every first in 0..count {
      every second in 0..count {
        if wishes.references.has((first, second)) and not wishes.locks.has((first, second)) {
          result.packed.value(first, second) == inputs.opened(first, second, 0)
        }
      }
    }
  }

  // Any other accented pair has exactly its base pair's adjustment, wherever that's clear.
  claim if succeeds {
    every first in 0..count {
      every second in 0..count {
        inherited = result.packed.value(inputs.base(first), inputs.base(second))
        if inputs.pin(first, second) is none and inputs.is_clear(first, second, inherited) {
          result.packed.value(first, second) == inherited
        }
      }
    }
  }

  // A tabular pair that isn't locked has exactly 0 if that's clear, and is otherwise opened just
  // enough, unless it has an accent and can share its base pair's adjustment.
  claim if succeeds {
    every first in 0..count {
      every second in 0..count {
        inherited = result.packed.value(inputs.base(first), inputs.base(second))
        is_shared = inputs.is_accented(first, second) and inputs.is_clear(first, second, inherited)
        if inputs.is_tabular(first, second) and not wishes.locks.has((first, second)) {
          is_shared or result.packed.value(first, second) == inputs.opened(first, second, 0)
        }
      }
    }
  }

  // So columns line up: if the tabular glyphs' bases are tabular too, and none of their pairs is
  // locked or collides, then the table moves none of them.
  claim if succeeds and inputs.can_line_up() {
    every first in wishes.tabular {
      every second in wishes.tabular { result.packed.value(first, second) == 0 }
    }
  }

  // With `limit 0`, an unaccented pair that needs nothing has exactly 0, whatever the tolerance.
  claim if succeeds and wishes.limit == 0 {
    every first in 0..count {
      every second in 0..count {
        if not inputs.is_accented(first, second) and inputs.needs_nothing(first, second) {
          result.packed.value(first, second) == 0
        }
      }
    }
  }

  // So text only sets wider or narrower where a pair, or its base pair, collides or is locked.
  claim if succeeds and wishes.limit == 0 {
    every first in 0..count {
      every second in 0..count {
        if result.packed.value(first, second) != 0 {
          not inputs.needs_nothing(first, second)
            or not inputs.needs_nothing(inputs.base(first), inputs.base(second))
        }
      }
    }
  }

  // Every pair but the locks, references and tabular pairs, whose exact values are given above, is
  // within the tolerance of what's derived for it.
  claim if succeeds {
    every first in 0..count {
      every second in 0..count {
        wish = if inputs.is_accented(first, second) {
          result.packed.value(inputs.base(first), inputs.base(second))
        } else {
          inputs.evening(result.band, first, second)
        }

        moved = result.packed.value(first, second) - inputs.opened(first, second, wish)
        if inputs.pin(first, second) is none and not inputs.is_tabular(first, second) {
          moved.abs() <= wishes.tolerance
        }
      }
    }
  }

  solution = make_table(ruler, wishes, find_band(ruler, wishes))
  spec packed = solution.packed
  prove every first in 0..count {
    every second in 0..count {
      if inputs.is_clear(first, second, packed.value(first, second)) {
        keeps_ink_apart(inputs.neighbors(first, second), packed.value(first, second))
      }
    }
  } by {
    geometry.a_clear_gap_keeps_ink_apart(
      inputs.neighbors(first, second),
      packed.value(first, second),
    )
  }

  solution
}

// Whether the ruler was made for these rules, and their goals fit in its lanes.
pub spec fn is_ready<T: Lane>(ruler: Ruler<T>, wishes: Rules) -> Bool {
  ruler.clearance == wishes.clearance and ruler.depth == wishes.depth and goals.has_room<T>(wishes)
}

fn find_band<T: Lane>(ruler: Ruler<T>, wishes: Rules) -> Band {
  spec inputs = Inputs { face: ruler.face, wishes }
  proved require is_ready(ruler, wishes)
  claim succeeds == inputs.has_references()
  claim if succeeds { inputs.has_band(result) }

  pairs = wishes.references.keys()
  measures = pairs.map(pair => ruler.pair(pair.0, pair.1))
  prove every i, pair in pairs {
    measures[i].shared_rows == inputs.shared_rows(pair.0, pair.1)
      and measures[i].white == inputs.white(pair.0, pair.1)
  }

  Band.of(wishes, measures)
}
