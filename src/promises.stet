// The words for what `spacing.solve` promises of the finished table. None of it runs.
//
// They use only the bitmaps, the rules and whole numbers, and know nothing of lanes or codes.
import ./font { Font }
import ./geometry { Neighbors }
import ./goals { Band, mean_white }
import ./rules { Rules }

pub spec data Inputs { face: Font, wishes: Rules }

pub spec fn Inputs.has_pair(self, first: Int, second: Int) -> Bool {
  0 <= first < @face.glyphs.size and 0 <= second < @face.glyphs.size
}

pub spec fn Inputs.neighbors(self, first: Int, second: Int) -> Neighbors {
  require @has_pair(first, second)

  (glyphs, clearance) = (@face.glyphs, @wishes.clearance)
  Neighbors { first: glyphs[first], second: glyphs[second], pixel: @face.pixel, clearance }
}

pub spec fn Inputs.gap(self, first: Int, second: Int) -> Int? {
  if @has_pair(first, second) { @neighbors(first, second).gap() } else { none }
}

pub spec fn Inputs.shared_rows(self, first: Int, second: Int) -> Int {
  if @has_pair(first, second) { @neighbors(first, second).shared_rows() } else { 0 }
}

pub spec fn Inputs.white(self, first: Int, second: Int) -> Int {
  if @has_pair(first, second) { @neighbors(first, second).white(@wishes.depth) } else { 0 }
}

// Whether the pair keeps the clearance with this adjustment.
pub spec fn Inputs.is_clear(self, first: Int, second: Int, adjustment: Int) -> Bool {
  if @gap(first, second) is some(gap) { gap + adjustment >= @wishes.clearance } else { true }
}

// Whether the pair isn't locked, and is clear at 0 or has no gap.
pub spec fn Inputs.needs_nothing(self, first: Int, second: Int) -> Bool {
  @has_pair(first, second)
    and not @wishes.locks.has((first, second))
    and @is_clear(first, second, 0)
}

// The adjustment if it keeps the clearance, and otherwise the least that does.
pub spec fn Inputs.opened(self, first: Int, second: Int, adjustment: Int) -> Int {
  gap = @gap(first, second) else return adjustment
  max(adjustment, @wishes.clearance - gap)
}

// What the rules fix for a pair that they name. A lock comes before a reference.
pub spec fn Inputs.pin(self, first: Int, second: Int) -> Int? {
  if not @has_pair(first, second) { return none }
  if @wishes.locks.get((first, second)) is some(locked) { return Int(locked) }
  if @wishes.references.has((first, second)) { @opened(first, second, 0) } else { none }
}

pub spec fn Inputs.is_tabular(self, first: Int, second: Int) -> Bool {
  @has_pair(first, second) and @wishes.tabular.has(first) and @wishes.tabular.has(second)
}

pub spec fn Inputs.base(self, glyph: Int) -> Int { @face.bases.get(glyph) else glyph }

pub spec fn Inputs.is_accented(self, first: Int, second: Int) -> Bool {
  @base(first) != first or @base(second) != second
}

// Whether nothing stands in the way of leaving all the tabular pairs at 0.
pub spec fn Inputs.can_line_up(self) -> Bool {
  every first in @wishes.tabular {
    @wishes.tabular.has(@base(first)) and every second in @wishes.tabular {
      @has_pair(first, second)
        and @is_clear(first, second, 0)
        and not @wishes.locks.has((first, second))
    }
  }
}

// What a pair's own shape asks for, before the clearance is considered.
pub spec fn Inputs.evening(self, band: Band, first: Int, second: Int) -> Int {
  band.wish(@white(first, second), @shared_rows(first, second), @wishes.limit)
}

// Whether there's a reference, and each has some ink at the same height.
pub spec fn Inputs.has_references(self) -> Bool {
  @wishes.references.size > 0
    and every pair, _ in @wishes.references { @shared_rows(pair.0, pair.1) > 0 }
}

// Whether the band is just wide enough for the references.
pub spec fn Inputs.has_band(self, band: Band) -> Bool {
  (every pair, _ in @wishes.references {
    band.tightest <= @mean(pair.0, pair.1) <= band.loosest
      and band.rows <= @shared_rows(pair.0, pair.1)
  })
    and (any pair, _ in @wishes.references { @mean(pair.0, pair.1) == band.tightest })
    and (any pair, _ in @wishes.references { @mean(pair.0, pair.1) == band.loosest })
    and (any pair, _ in @wishes.references { @shared_rows(pair.0, pair.1) == band.rows })
}

pub spec fn Inputs.mean(self, first: Int, second: Int) -> Int {
  mean_white(@white(first, second), @shared_rows(first, second))
}
