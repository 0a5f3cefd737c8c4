// The two rounds that make a table, and the bound on its length.
//
// The unaccented glyphs are settled first, so that an accented letter can take exactly the value
// that its base letter ends up with, and be tested against the clearance at that value.
part of spacing

// A round's goals are large, so it takes them, and they're dropped before any others are made.
fn make_table<T: Lane>(ruler: Ruler<T>, wishes: Rules, band: Band) -> Solution<T> {
  proved require is_ready(ruler, wishes)
  claim result.band == band
  claim are_all_settled(Inputs { face: ruler.face, wishes }, band, result.packed)

  deriver = Deriver(ruler, wishes, band)
  by_shape = deriver.shape_goals()
  base_twins = twins.find(by_shape)
  base_table = first_round(by_shape, base_twins)
  seconds = Classes.of(deriver.places.map(place => base_table.seconds.class_of[place]))
  usual = deriver.second_round(deriver.base_goals(base_table), seconds)
  match deriver.goals_if_too_long(usual.packed, base_twins.entries) {
    none => usual
    some(ungrouped) => deriver.second_round(ungrouped, seconds)
  }
}

// Groups the unaccented glyphs among themselves.
fn first_round<T: Lane>(take wanted: Goals<T>, alike: Twins) -> Table<T> {
  claim meets(result, old wanted)

  each_alone = ids_below(wanted.codes.width)
  grouping.compress(wanted, alike, each_alone, Classes.of(each_alone))
}

// Groups all the glyphs, beginning from these second classes.
fn Deriver.second_round<T: Lane>(
  self,
  take by_base: BaseGoals<T>,
  seconds: Classes,
) -> Solution<T> {
  proved require @are_base_goals(by_base)
  claim result.band == @band, are_all_settled(@inputs(), @band, result.packed)

  packed = grouping.compress(by_base.wanted, twins.find(by_base.wanted), @ruler.face.bases, seconds)
  proof both_rounds<T>(@inputs(), @band, by_base.base_table, packed, @unaccented, @places)
  Solution { packed, census: take by_base.census, band: proof_only(@band) }
}

// No table may be longer than if every pair got exactly what it needs, and only twins were grouped.
// The first round can break that, since moving base pairs can set apart accents whose needs were
// identical. If it has, this returns the goals that the second round would have had without it.
//
// `base_bound` is that length for the unaccented glyphs alone.
fn Deriver.goals_if_too_long<T: Lane>(self, packed: Table<T>, base_bound: Int) -> BaseGoals<T>? {
  claim if result is some(ungrouped) { @are_base_goals(ungrouped) }

  // Accents can only add to the bound, so most fonts needn't be measured again. Nor is there any
  // need if no pair could be moved.
  entries = packed.entry_count()
  if entries <= base_bound or @wishes.tolerance == 0 { return none }

  base_table = packing.ideal_table(@shape_goals())
  ungrouped = @base_goals(base_table)
  if entries > twins.find(ungrouped.wanted).entries { ungrouped } else { none }
}
