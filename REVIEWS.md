# Reviews

## 2027-01-09, at 3656800 (after `tabular`)
One small bug, in the table's length. No adjustment broke a rule in NOTES.md.

### What was tried
- 27,000 generated fonts, in 16 bits and 32, against a separate calculation written from README.md:
  `measure`, every adjustment, the warnings, the summary, the feature file, and the proof sheet's
  pairs, counts and colors. They had locks, references, tabular glyphs, chains of bases, odd names,
  either spelling of an accent, CR LF, and numbers at the ends of their ranges. All agreed.
- 43,000 more, for the table's length. Those found the bug.
- DejaVu Serif at 3,000 glyphs: 24 settings, 100,000 locks and a huge proof sheet, each under 3 s.
  All 9 million pairs were read back from the feature file. The font was also piped in, given
  mistakes deep inside, and replaced during runs. 34,000 random glyphs took a minute and 2.9 GB.
- Outputs that lead to an input or to each other by links, redirection and odd paths, full disks,
  closed streams, doubled files, and the program's output as its input.

### Bug: a table can be longer than if only identical glyphs were grouped
README.md says that it never is. Run `space` on this font:

    em 1000
    pixel 10
    glyph n width 210 left 10 top 1
    #
    glyph d width 80 left 3 top 1
    #
    glyph ď width 40 left 3 top 1
    #
    glyph l width 40 left 3 top 1
    #

with these rules:

    clearance 50
    limit 0
    tolerance 20
    reference n n

- **Right:** one entry, `class ď d 20`. Both ď and l need exactly 20 before d, ď and l, and no other
  pair needs anything. `tolerance 0` gives that table, and it's as valid at 20.
- **Got:** the same classes and that entry, and also `pair l n 20`. That pair has a gap of 100 and
  needs 0, so the extra line only makes its spacing worse, though within the tolerance.

It happens in real fonts too. Take `),AHLTcdhnotuzďĽřť“` from the italic of bench/make_load.py, with
`clearance 20`, `limit 0`, `tolerance 20` and that script's references. The table has 11 entries,
where identical glyphs give 9. In generated fonts, the most that was seen is 5 too many.

### For the owner to decide
README.md or NOTES.md allows each of these, but they could hurt a user. The worst is first.

1. **Evening out still moves a tabular pair with an accent, if its base isn't listed.** The ticket
   says that it must never move two listed glyphs, but rule 4 is put first (NOTES.md's third open
   question). In DejaVu Serif, with `clearance 50`, the references above and
   `tabular 0 1 2 3 4 5 6 7 8 9 K č`, seven listed pairs move. č 7 gets -204, which is the whole
   `limit`, and K č gets 8. Each has a warning, and listing c cures it. Should `tabular` come first?
2. **The table can make a caron hit a footnote mark across a full stop.** With `clearance 50` and
   `reference n n`, the font below gets -100 for ď followed by a full stop. In ď.¹ that takes the
   caron from 100 units clear of the ¹ to touching it. There's no warning, and the sample is black.
   In a Czech set of DejaVu Serif, no run of three came near the clearance. Should it be warned of?

       em 1000
       pixel 100
       glyph n width 300 left 1 top 1
       #
       glyph ď width 400 left 0 top 5
       #...#
       #....
       #....
       #....
       #....
       glyph . width 200 left 1 top 1
       #
       glyph ¹ width 200 left 0 top 5
       #

3. **A font that's cut short gives a colliding table, with no warning.** Take the first 345 lines of
   example/czech.font, and its rules without the lock and the sample. ď ¹ gets -23 where it needs
   97, so in the real font they overlap by 56 units. You've already chosen to have no `end` line.
4. **Two ways to damage an input aren't refused,** and both exit with 0.
   `cat a.font | accent-spacing space /dev/stdin a.rules --table a.font` replaces the font with the
   table, and `2>> a.rules` adds the warnings and the summary to the rules.
5. **No font compiler has tried the feature file,** and none was at hand for this review. Try a
   large one first. The 3,000-glyph font has 311,427 single pairs before its first `subtable;` line,
   far more than a subtable holds, so it relies on the compiler to split them.
