# Notes

## Open questions
None.

## Rules that must always hold
1. Every pair's gap, in whole font units, is exactly what a plain calculation on the bitmaps gives.
2. With the finished table, no pair is closer than the clearance, across or diagonally, unless I
   locked that pair. A lock on a base pair doesn't free its accented pairs.
3. A pair that I locked gets exactly the adjustment that I gave it.
4. An accented pair shares its base pair's adjustment exactly, wherever that's clear, and nowhere
   else. One that I locked or gave as a reference keeps its own.
5. Grouping never moves a pair further than my tolerance from the adjustment derived for it.
6. A mistake in my files is reported, and a run never overwrites those files.
7. Whenever I get a whole table, saved or printed, I get its warnings and its summary line.
8. In a sample's adjusted row, a glyph is red exactly when it's under the clearance with a neighbor.
9. Every pair gets exactly the table's adjustment from the feature file, read as OpenType reads it:
   the pair's own line, or else its classes' line in the first subtable that has its first glyph, or
   else 0.
10. No two glyphs are ever exported under one name.
11. A refused export changes no file.

## Other rules
- Only neighbors are compared. In ď.¹ or across a space, the caron isn't measured against the third
  glyph.
- The font and the rules are plain text, with no `end` line.
- Every glyph is kept clear of its neighbors, so combining marks and joining letters should be left
  out of the font or locked. Figures are adjusted like letters.
- A pair with no ink at nearby heights has no gap, and only grouping or its base pair can move it.
- A pair's base pair has both accents removed, so a lock on T á doesn't affect Ť á.
- A reference keeps an adjustment of 0, even if it's accented. If it's under the clearance, it's
  opened just enough, with a warning. A lock overrides both, but the range of good white space is
  always measured at the glyphs' own widths.
- A lock that's under the clearance gets a warning, and the run still succeeds.
- Where ink overlaps, the gap is negative, and so is that row's white space.
- Names are compared in Unicode's composed form (NFC), and are written that way.
- The proof sheet shows one pair from each pair of classes, for each kind of change.
- The table is saved before the proof sheet, and stays if that can't be saved, or would replace it.
  The message about that comes after the table's warnings and summary.
- If a save fails once the new table is in place, the warnings and the summary come before the
  error. A table that wasn't saved has neither.
- A run that would print is refused if its standard output is redirected to an input or to the proof
  sheet's file.
- Every rule here about saving or printing the table covers the feature file too.
- An export is refused for the first of these that applies: glyphs with no export name, which are
  all listed; the first two glyphs that share one; the table's first line that a font can't hold,
  where `class` lines come before `pair` lines. The message names the rules file, and there are no
  warnings or summary.
- A glyph needs an export name of its own even if no line of the feature file would mention it.
- A second `name` line for a glyph is a mistake even if it gives the same name. Giving two glyphs
  one name is only a mistake in an export.
- A character that Unicode's composed form splits in two, such as U+0958, needs a `name` line.
