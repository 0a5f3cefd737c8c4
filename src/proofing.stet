// Chooses what the proof sheet shows. A font has far too many pairs to look at them all.
import parallel
import ./census { Census, Change, classify }
import ./font { GlyphId }
import ./kerning { Table }
import ./lanes { Lane, lanes }
import ./measure { Gap, Ruler }
import ./rules { Pair, Rules, pair_name }
import ./spacing { Solution }
import ./tightness

// Glyphs in a row, which are drawn without and with the table. With it, those at the positions in
// `too_close` are under the clearance with a neighbor, or with the glyph beyond one.
pub data Card { glyphs: List<GlyphId>, captions: List<Text>, too_close: Set<Size> }

pub data Section { title: Text, cards: List<Card> }

data Job<T: Lane> { ruler: read Ruler<T>, wishes: read Rules, packed: read Table<T> }

// Shows up to `most` pairs for each kind of change, and every sample, lock and reference.
pub fn sections<T: Lane>(
  ruler: Ruler<T>,
  wishes: Rules,
  solution: Solution<T>,
  most: Size,
) -> List<Section> {
  job = Job { ruler, wishes, packed: solution.packed }
  samples = wishes.samples.map(word => job.word_card(word))
  var found: List<Section> = [Section { title: "Samples", cards: samples }]
  found.append(job.changes(solution.census, most))
  found.push(Section { title: "Locked", cards: wishes.locks.map((pair, _) => job.card(pair)) })
  found.push(Section {
    title: "References",
    cards: wishes.references.map((pair, _) => job.card(pair)),
  })

  found.retain(section => not section.cards.is_empty())
  found
}

fn Job.changes<T: Lane>(self, take counted: Census, most: Size) -> List<Section> {
  var all = counted
  for pair, _ in @wishes.references {
    if @wishes.locks.has(pair) { continue }
    bases = (@ruler.face.bases[pair.0], @ruler.face.bases[pair.1])
    (change, amount) = classify(
      adjustment: @packed.adjustment(pair.0, pair.1),
      inherited: @packed.adjustment(bases.0, bases.1),
      least: @least(@ruler.pair(pair.0, pair.1).gap),
    ) else continue

    all.counts[Int(change)] += 1
    edit ceiling = all.ceilings[pair.0][Int(change)]
    ceiling = max(ceiling, amount)
  }

  parallel.map(Change.all, change => {
    ceilings = all.ceilings.map(sizes => sizes[Int(change)])
    cards = @largest(change, ceilings, most).map(example => @card(example.pair))
    Section { title: "{change.title} ({cards.size} of {all.counts[Int(change)]})", cards }
  })
}

// The first of the pairs with the largest change in one pair of classes.
data Example { pair: Pair, amount: Int, earliest: Pair }

// Ties go to the classes whose first pair with this kind of change comes first.
fn Example.rank(self) -> (Int, Pair) { (-@amount, @earliest) }

// Looks at the most promising first classes, until no other could have one of the `most` largest.
// `ceilings` has the most that each first glyph could have.
fn Job.largest<T: Lane>(self, change: Change, ceilings: [Int], most: Size) -> List<Example> {
  var hopes = @packed.firsts.members.map(members => {
    amount = members.map(first => ceilings[first]).max() else panic("a class has members")
    Example { pair: (members[0], 0), amount, earliest: (members[0], 0) }
  })

  hopes.sort_by_int(hope => -hope.amount)
  var found = List<Example>(), sorted_size = 0
  for hope in hopes {
    if hope.amount == 0 or most == 0 { break }
    if sorted_size == most and found[most - 1].rank() < hope.rank() { break }

    members = @packed.firsts.members[@packed.firsts.class_of[hope.pair.0]]
    found.append(@examples(change, members.filter(first => ceilings[first] > 0)))
    if found.size >= most + sorted_size {
      found.sort_by(example => example.rank())
      found.truncate(most)
      sorted_size = most
    }
  }

  found.sort_by(example => example.rank())
  found.truncate(most)
  found
}

// One example for each second class, if any has this change with these glyphs of one first class.
fn Job.examples<T: Lane>(self, change: Change, members: [GlyphId]) -> List<Example> {
  bases = @ruler.face.bases
  var found: List<Example?> = List.filled(@packed.seconds.members.size, none)
  for firsts in members.chunks(lanes) {
    gaps = @ruler.gap_strip(firsts)
    adjustments = @packed.strip(firsts)
    inherited = @packed.strip(firsts.map(first => bases[first]))
    for lane, first in firsts {
      for second, class in @packed.seconds.class_of {
        (kind, amount) = classify(
          adjustment: adjustments[second][lane].int(),
          inherited: inherited[bases[second]][lane].int(),
          least: @least(measure.gap_of(gaps[second][lane])),
        ) else continue

        if kind != change or amount <= (found[class]?.amount else 0) { continue }
        pair = (first, Size(second))
        if @wishes.locks.has(pair) { continue }
        found[class] = Example { pair, amount, earliest: found[class]?.earliest else pair }
      }
    }
  }

  found.filter_map(example => example)
}

// The least adjustment that keeps the clearance.
fn Job.least<T: Lane>(self, gap: Gap?) -> Int {
  if gap is some(units) { @wishes.clearance - units } else { Int.min_value() }
}

fn Job.word_card<T: Lane>(self, glyphs: [GlyphId]) -> Card {
  Card { glyphs, captions: [], too_close: tightness.too_close(@ruler, @packed, glyphs) }
}

fn Job.card<T: Lane>(self, pair: Pair) -> Card {
  adjustment = Int(@packed.adjustment(pair.0, pair.1))
  sign = if adjustment > 0 { "+" } else { "" }
  var card = @word_card([pair.0, pair.1])
  card.captions.push("{pair_name(@ruler.face, pair)} {sign}{adjustment}")
  if @ruler.pair(pair.0, pair.1).gap is some(gap) {
    card.captions.push("gap {gap} → {adjustment + gap}")
  }

  card
}
