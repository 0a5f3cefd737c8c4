// Chooses what the proof sheet shows. A font has far too many pairs to look at them all.
import ./font { Font, GlyphId }
import ./kerning { Table }
import ./measure { Measures }
import ./report
import ./rules { Pair, Rules }

// Glyphs in a row, which are drawn without and with the table.
pub data Card { glyphs: List<GlyphId>, captions: List<Text>, is_warning: Bool = false }

pub data Section { title: Text, cards: List<Card> }

// The kinds of change that a typesetter should look at, in the order that they're shown.
table Change       | title: Str {
  accent_collision | "Accents that need more room than their base letters"
  collision        | "Other pairs that were under the clearance"
  opened           | "Opened for evenness"
  tightened        | "Tightened for evenness"
}

data Job { face: read Font, measures: read Measures, wishes: read Rules, packed: read Table }

// Shows up to `most` pairs for each kind of change, and every sample, lock and reference.
pub fn sections(
  face: Font,
  measures: Measures,
  wishes: Rules,
  packed: Table,
  most: Size,
) -> List<Section> {
  job = Job { face, measures, wishes, packed }
  samples = wishes.samples.map(word => Card { glyphs: word, captions: [] })
  var found: List<Section> = [Section { title: "Samples", cards: samples }]
  found.append(job.changes(most))
  found.push(Section { title: "Locked", cards: wishes.locks.map((pair, _) => job.card(pair)) })
  found.push(Section {
    title: "References",
    cards: wishes.references.map((pair, _) => job.card(pair)),
  })

  found.retain(section => not section.cards.is_empty())
  found
}

// The pairs that have one kind of change, with the largest one from each pair of classes.
data Tally { count: Int = 0, largest: Map<(Size, Size), (Int, Pair)> = Map() }

fn Job.changes(self, most: Size) -> List<Section> {
  var tallies = Change.all.map(_ => Tally {})
  for first, first_class in @packed.firsts.class_of {
    for second, second_class in @packed.seconds.class_of {
      (change, amount) = @change((first, second)) else continue
      edit tally = tallies[Int(change)]
      tally.count += 1
      edit largest =
        tally.largest.get_or_insert((first_class, second_class), (amount, (first, second)))
      if amount > largest.0 { largest = (amount, (first, second)) }
    }
  }

  Change.all.map(change => {
    tally = tallies[Int(change)]
    var ranked = tally.largest.values()
    ranked.sort_by_int(((amount, _)) => -amount)
    cards = ranked.first_items(most).map(((_, pair)) => @card(pair))
    Section { title: "{change.title} ({cards.size} of {tally.count})", cards }
  })
}

// Returns what the table does to a pair that isn't locked, and by how much.
fn Job.change(self, pair: Pair) -> (Change, Int)? {
  if @wishes.locks.has(pair) { return none }

  adjustment = Int(@packed.adjustment(pair.0, pair.1))
  if @measures[pair.0][pair.1].gap is some(gap) {
    bases = (@face.bases[pair.0], @face.bases[pair.1])
    if bases != pair {
      inherited = Int(@packed.adjustment(bases.0, bases.1))
      if inherited + gap < @wishes.clearance { return (:accent_collision, adjustment - inherited) }
    }

    if gap < @wishes.clearance { return (:collision, adjustment) }
  }

  if adjustment == 0 { return none }
  (if adjustment > 0 { Change.opened } else { Change.tightened }, adjustment.abs())
}

fn Job.card(self, pair: Pair) -> Card {
  adjustment = Int(@packed.adjustment(pair.0, pair.1))
  sign = if adjustment > 0 { "+" } else { "" }
  var card = Card {
    glyphs: [pair.0, pair.1],
    captions: ["{report.pair_name(@face, pair)} {sign}{adjustment}"],
  }

  if @measures[pair.0][pair.1].gap is some(gap) {
    card.captions.push("gap {gap} → {adjustment + gap}")
    card.is_warning = adjustment + gap < @wishes.clearance
  }

  card
}
