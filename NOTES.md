# Notes

## Rules that must always hold
1. Every pair's gap, in whole font units, is exactly what a plain calculation on the bitmaps gives.
2. With the finished table, no pair is closer than the clearance, across or diagonally, unless I
   locked that pair. A lock on a base pair doesn't free its accented pairs.
3. A pair that I locked gets exactly the adjustment that I gave it.
4. An accented pair shares its base pair's adjustment exactly, wherever that's clear, and nowhere
   else. One that I locked or gave as a reference keeps its own.
5. Grouping never moves a pair further than my tolerance from the adjustment derived for it.
6. Neither evening out the white space nor grouping ever moves a pair of two glyphs that I listed
   as `tabular`. Unless rule 3 or 4 gives it something else, it has exactly 0 if that's clear, and
   is otherwise opened just enough.
7. With `limit 0`, an unaccented pair that needs nothing isn't moved: if it isn't locked, and is
   clear at 0 or has no gap, it has exactly 0, whatever the tolerance.
8. At any limit and tolerance, no table has more entries than if every pair got exactly what it
   needs, as it does at `tolerance 0`, and only glyphs with identical needs were grouped.
9. In a sample's adjusted row, a glyph is red exactly when it's under the clearance with a neighbor,
   or with the glyph beyond a neighbor. The latter always gets a warning. Samples never change the
   table.
10. Every pair gets exactly the table's adjustment from the feature file, read as OpenType reads it:
    the pair's own line, or else its classes' line in the first subtable that has its first glyph,
    or else 0. No two glyphs are ever exported under one name.
11. A mistake in my files is reported, and a run never overwrites or adds to those files. A refused
    export changes no file at all.
12. Whenever I get a whole table or feature file, saved or printed, I get its warnings and its
    summary line, unless standard error can't be written. Exit code 0 means that every warning was
    written.

## Other rules
### Spacing
- Every glyph is kept clear of its neighbors, so combining marks and joining letters should be left
  out of the font or locked. Figures are adjusted like letters, unless both are `tabular`.
- A pair with no ink at nearby heights has no gap. Only a lock, its base pair or, unless the limit
  is 0, grouping can move it. Where ink overlaps, the gap is negative, and so is that row's white.
- A pair's base pair has both accents removed, so a lock on T á doesn't affect Ť á.
- A reference keeps an adjustment of 0, even if it's accented or tabular. If it's under the
  clearance, it's opened just enough. A lock overrides both, but the range of good white space is
  always measured at the glyphs' own widths.

### Warnings and the proof sheet
- Warnings come in this order: locks under the clearance, references that were opened, tabular pairs
  that aren't at 0, in the font's order, and samples. Of the first three kinds, a locked pair only
  gets a lock's warning, and any other reference only a reference's.
- A sample is only checked across one glyph, so in ď.)¹ the caron isn't measured against the ¹. Two
  glyphs get a warning each time that they're too close, even in a repeated word, and even if they
  were as close without the table.
- The proof sheet shows one pair from each pair of classes, for each kind of change.

### Names
- Names are compared in Unicode's composed form (NFC), and are written that way. A character that
  this form splits in two, such as U+0958, needs a `name` line to be exported.
- A second `name` line for a glyph is a mistake even if it gives the same name. Giving two glyphs
  one name is only a mistake in an export.
- An export is refused for the first of these that applies: glyphs with no export name, which are
  all listed; the first two glyphs that share one; the table's first line that a font can't hold,
  where `class` lines come before `pair` lines. The message names the rules file.

### Saving and printing, in either format
- The table is saved first, then come its warnings and summary, and then the proof sheet. The table
  stays if the sheet can't be saved, or would replace it. If the table's own save fails, the
  warnings and the summary come before the error if the new table is in place, and otherwise never.
- Standard error is checked before the inputs are read, so that refusal comes before any mistake. An
  output that's named as a stream, such as /dev/stdout or a link straight to that, may share its
  file, but no other link may. A wrong command line isn't explained if that file has the same name
  as one of its words, other than the one after `--table` or `--proof`, since it might be an input.
