// Sorts the glyphs on one side of a pair into classes, given the classes of the other side.
import parallel
import ./applicants { Applicant, Match, Panel }
import ./font { GlyphId, ids_below }
import ./goals { Goals }
import ./grid { Side }
import ./kerning { Classes }
import ./lanes { Lane, Row, lanes }
import ./offers { Offers, Plan }
import ./packing { Draft }

// No table with the other side's classes has fewer exceptions than `floor`.
pub data Regrouped { classes: Classes, floor: Int }

// Begins with no classes. A founder's value against a class of one is always 0, since an exception
// is no longer, so those are left out of the offers.
pub fn found_classes<T: Lane>(
  wanted: Goals<T>,
  side: Side,
  bases: [GlyphId],
  others: Classes,
) -> Regrouped {
  plan = Plan.of(others, wanted.limit, has_lone: false)
  Round { wanted, side, bases, plan }.regroup(Offers<T>(plan))
}

// Begins from the classes of a draft, with the values that they have there.
pub fn move_glyphs<T: Lane>(
  wanted: Goals<T>,
  side: Side,
  bases: [GlyphId],
  start: Draft<T>,
) -> Classes {
  plan =
    Plan.of(if side is :first { start.seconds } else { start.firsts }, wanted.limit, has_lone: true)
  count = if side is :first { start.firsts.members.size } else { start.seconds.members.size }
  known = Offers.of<T>(plan, count, block => {
    var strip = List<Row<T>>()
    start.cells.read_strip(side, block, edit strip)
    strip
  })

  Round { wanted, side, bases, plan }.regroup(known).classes
}

// The grouping of one side, given the classes of the other.
data Round<T: Lane> { wanted: read Goals<T>, side: Side, bases: [GlyphId], plan: read Plan }

// This many panels search the known classes at once, on all cores.
pub const batch_size = 8

// One panel's part in a batch.
data Desk<T: Lane> { panel: Panel<T>, applicant: Applicant<T>, cases: List<Case> = [] }

data Case {
  glyph: GlyphId,
  best: Match?,              // among the classes from before the batch
  is_final: Bool,            // whether it follows its base, whatever else there is
  rivals: List<Match> = [],  // the better offers of glyphs that are ahead of it in the batch
}

// Each glyph in turn joins the class that gives it the fewest exceptions, or founds one if that's
// cheaper. `known` has the classes that exist already.
fn Round.regroup<T: Lane>(self, take known: Offers<T>) -> Regrouped {
  ids = ids_below(@bases.size)
  var labels: List<Size> = List.filled(ids.size, 0), floor = 0
  var desks = parallel.filled_by(min(batch_size, ids.size.ceil_div(lanes)), _ => {
    Desk { panel: Panel(@wanted.tolerance, @plan), applicant: Applicant<T>() }
  })

  // Base letters go first, so that their accents can follow them.
  for is_accented in [false, true] {
    glyphs = ids.filter(id => (@bases[id] != id) == is_accented)
    for batch in glyphs.chunks_by(id => id / lanes).chunks(batch_size) {
      edit in_use = desks[..batch.size]
      in_use.parallel_each((i, edit desk) => @search(edit desk, batch[i], known, labels))
      @find_rivals(edit in_use)
      decide(in_use, edit known, edit labels)
      floor += in_use.sum(
        desk => desk.cases.sum(case => desk.panel.unsuited_in(case.glyph % lanes))
      )
    }
  }

  Regrouped { classes: Classes.of(labels), floor }
}

// The glyphs are all from one block of 32.
fn Round.search<T: Lane>(
  self,
  edit desk: Desk<T>,
  glyphs: [GlyphId],
  known: Offers<T>,
  labels: [Size],
) {
  desk.panel.load(@wanted, @side, glyphs[0] / lanes, @plan)
  desk.cases.clear()
  for glyph in glyphs {
    desk.applicant.load(desk.panel, glyph % lanes)
    if @bases[glyph] != glyph {
      offer = labels[@bases[glyph]]
      misses = desk.applicant.misses(known.values_of(offer), @plan)
      if misses <= desk.applicant.entries {
        desk.cases.push(Case { glyph, best: Match { misses, offer }, is_final: true })
        continue
      }
    }

    desk.cases.push(Case {
      glyph,
      best: desk.applicant.best_match(desk.panel, known, @plan),
      is_final: false,
    })
  }

  if desk.cases.any(case => case.best is none) { desk.panel.make_offers(@plan) }
}

// The offers of the glyphs that found no class. Each founds one, unless an earlier one suits it.
fn hopeful_offers<T: Lane>(desks: [Desk<T>]) -> List<[Row<T>]> {
  var found = List<[Row<T>]>()
  for desk in desks {
    for case in desk.cases {
      if case.best is none { found.push(desk.panel.own_offer(case.glyph % lanes)) }
    }
  }

  found
}

// Compares each glyph with every class that might be founded before its turn comes.
fn Round.find_rivals<T: Lane>(self, edit desks: [Desk<T>]) {
  var hopefuls = Offers<T>(@plan)
  hopefuls.add_all(hopeful_offers(desks))
  if hopefuls.count == 0 { return }

  counts = desks.map(desk => desk.cases.count(case => case.best is none))
  desks.parallel_each((i, edit desk) => {
    var ahead = counts[..i].sum()
    for edit case in desk.cases {
      if ahead > 0 and not case.is_final {
        desk.applicant.load(desk.panel, case.glyph % lanes)
        most = if case.best is some(best) { best.misses - 1 } else { desk.applicant.entries }
        case.rivals = desk.applicant.matches(desk.panel, hopefuls, ahead, most, @plan)
      }

      ahead += Int(case.best is none)
    }
  })
}

// Takes the batch's glyphs in order, so the result is as if they had searched one at a time.
fn decide<T: Lane>(desks: [Desk<T>], edit known: Offers<T>, edit labels: [Size]) {
  var founded = List<[Row<T>]>(), label_of_hopeful = List<Size?>()
  for desk in desks {
    for case in desk.cases {
      var best = case.best
      for rival in case.rivals {
        label = label_of_hopeful[rival.offer] else continue
        if best is some(found) and found.misses <= rival.misses { continue }
        best = Match { ..rival, offer: label }
      }

      labels[case.glyph] = best?.offer else (known.count + founded.size)
      if best is none { founded.push(desk.panel.own_offer(case.glyph % lanes)) }
      if case.best is none {
        label_of_hopeful.push(if best is none { labels[case.glyph] } else { none })
      }
    }
  }

  known.add_all(founded)
}
