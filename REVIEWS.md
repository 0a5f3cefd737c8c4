# Reviews

## 2027-01-09, at 3656800 (after `tabular`)
One small bug, in the table's length. No adjustment broke a rule in NOTES.md.

### What was tried
- 27,000 generated fonts, in 16 bits and 32, against a separate calculation written from README.md:
  `measure`, every adjustment, the warnings, the summary, the feature file, and the proof sheet's
  pairs, counts and colors. They had locks, references, tabular glyphs, chains of bases, odd names,
  either spelling of an accent, CR LF, and numbers at the ends of their ranges. All agreed.
- 43,000 more, for the table's length. Those found the bug.
- DejaVu Serif at 3,000 glyphs: 24 settings, 100,000 locks and a huge proof sheet, each under 3 s.
  All 9 million pairs were read back from the feature file. The font was also piped in, given
  mistakes deep inside, and replaced during runs. 34,000 random glyphs took a minute and 2.9 GB.
- Outputs that lead to an input or to each other by links, redirection and odd paths, full disks,
  closed streams, doubled files, and the program's output as its input.

### Bug: a table can be longer than if only identical glyphs were grouped
README.md says that it never is. Run `space` on this font:

    em 1000
    pixel 10
    glyph n width 210 left 10 top 1
    #
    glyph d width 80 left 3 top 1
    #
    glyph ď width 40 left 3 top 1
    #
    glyph l width 40 left 3 top 1
    #

with these rules:

    clearance 50
    limit 0
    tolerance 20
    reference n n

- **Right:** one entry, `class ď d 20`. Both ď and l need exactly 20 before d, ď and l, and no other
  pair needs anything. `tolerance 0` gives that table, and it's as valid at 20.
- **Got:** the same classes and that entry, and also `pair l n 20`. That pair has a gap of 100 and
  needs 0, so the extra line only makes its spacing worse, though within the tolerance.

It happens in real fonts too. Take `),AHLTcdhnotuzďĽřť“` from the italic of bench/make_load.py, with
`clearance 20`, `limit 0`, `tolerance 20` and that script's references. The table has 11 entries,
where identical glyphs give 9. In generated fonts, the most that was seen is 5 too many.

### For the owner to decide
README.md or NOTES.md allows each of these, but they could hurt a user. The worst is first.

1. **Evening out still moves a tabular pair with an accent, if its base isn't listed.** The ticket
   says that it must never move two listed glyphs, but rule 4 is put first (NOTES.md's third open
   question). In DejaVu Serif, with `clearance 50`, the references above and
   `tabular 0 1 2 3 4 5 6 7 8 9 K č`, seven listed pairs move. č 7 gets -204, which is the whole
   `limit`, and K č gets 8. Each has a warning, and listing c cures it. Should `tabular` come first?
2. **The table can make a caron hit a footnote mark across a full stop.** With `clearance 50` and
   `reference n n`, the font below gets -100 for ď followed by a full stop. In ď.¹ that takes the
   caron from 100 units clear of the ¹ to touching it. There's no warning, and the sample is black.
   In a Czech set of DejaVu Serif, no run of three came near the clearance. Should it be warned of?

       em 1000
       pixel 100
       glyph n width 300 left 1 top 1
       #
       glyph ď width 400 left 0 top 5
       #...#
       #....
       #....
       #....
       #....
       glyph . width 200 left 1 top 1
       #
       glyph ¹ width 200 left 0 top 5
       #

3. **A font that's cut short gives a colliding table, with no warning.** Take the first 345 lines of
   example/czech.font, and its rules without the lock and the sample. ď ¹ gets -23 where it needs
   97, so in the real font they overlap by 56 units. You've already chosen to have no `end` line.
4. **Two ways to damage an input aren't refused,** and both exit with 0.
   `cat a.font | accent-spacing space /dev/stdin a.rules --table a.font` replaces the font with the
   table, and `2>> a.rules` adds the warnings and the summary to the rules.
5. **No font compiler has tried the feature file,** and none was at hand for this review. Try a
   large one first. The 3,000-glyph font has 311,427 single pairs before its first `subtable;` line,
   far more than a subtable holds, so it relies on the compiler to split them.

## 2027-01-09, at a809f2b (the same code, where the first review didn't look)
No new bug. The one above is still open, and is larger than it looked. No adjustment was seen to
break a rule in NOTES.md.

### What was tried
- All 22 DejaVu faces, where the first review had only Serif: 13,200 runs on a Czech set, with 15
  tolerances, and six whole faces of up to 5,527 glyphs, each run under 5 s. At `clearance 50`, no
  run of three Czech glyphs with a narrow one in the middle came under the clearance.
- 6,000 real subsets without a `tabular` line, against the program from before that ticket. The
  table, feature file, summary and proof sheet were identical. Output is also the same on one to
  four cores, and under valgrind, which has no AVX-512.
- 30,000 fonts, most of them damaged, with rows of about 64 and 128 pixels, and 859 over 1 MB.
  Every mistake's line and every measure agreed with a separate reader.
- The proof sheet, drawn by librsvg and looked at. It stays valid XML with control characters and
  markup in names. Export names were compared with the faces' own, and the Czech set's all match.
- 400 runs that were sent a signal, and three runs at once on the same outputs. Each file was always
  whole, though the table and the sheet can be from different runs. Odd command lines did no harm.
- 2,048 pixels to the em (215 MB), with every pair locked or 18,000 sample words: under 6 s. 66,000
  tiny glyphs of 15 shapes took 3 minutes and 22 GB.

Below, a face is rendered as bench/make_load.py does it. Unless it says otherwise, it has the 124
glyphs from ! to ~ and `ÁČĎÉĚÍŇÓŘŠŤÚŮÝŽáčďéěíňóřšťúůýž`, in code point order, and the rules have
`limit 0` and `reference n n`.

### The open bug again: 15 entries too many, and nearly every pair is moved
Run `space` on DejaVu Sans Bold, with `clearance 0` and `tolerance 5`. Only 92 pairs need anything.

- **Right:** at most 33 entries, which is what grouping only identical glyphs gives. `tolerance 0`
  finds a table of 30, and it's as valid at 5.
- **Got:** 48 entries. Ten of them, such as `class ! ! 5`, are for a first class of 121 glyphs, and
  15,036 pairs that need 0 are moved. So the table is longer, and its spacing is worse too.

It broke README.md's bound in 7 of 1,980 runs on real faces with `limit 0`.

### For the owner to decide
The first review's five questions stand. README.md or NOTES.md allows these too. The worst is first.

6. **Fixing only collisions can letter-space the whole font.** In DejaVu Sans Mono, with
   `clearance 20` and the default tolerance, 13 pairs need room. The table also adds 19 units to
   15,115 pairs that need none, to save four lines. That's within the tolerance, but it adds up, as
   your ticket says of figures: text sets 1.5% wider. There's no warning. DejaVu Serif Italic has
   239 pairs that need room, and 6,098 others get 20. `tolerance 0` avoids it. Should a pair that
   needs nothing stay at 0 under `limit 0`, or should the summary say how many were moved?
7. **A larger tolerance can give a much longer table,** even within README.md's bound. DejaVu Sans
   ExtraLight's 316 glyphs up to U+017F, with `clearance 100`, take 241 entries at `tolerance 0` and
   301 at `tolerance 10`. The most that was seen is 1,140 against 862. A typesetter gives up accuracy
   to get a shorter table, so should it ever be longer than at 0?
8. **A `base` that has a base of its own is passed over.** Give ď.alt the bitmap of ď and `base ď`,
   in a font with d. With `lock ď n 80`, ď.alt n gets the 0 of d n, with no warning. NOTES.md says
   that a base pair has its accents removed, but README.md only says that `base` chooses the base.
9. **Listing a base also stops the spacing of its unlisted accents.** In DejaVu Serif, with the first
   review's rules, `tabular 0 1 2 3 4 5 6 7 8 9 K c` takes č 7 from -204 to 0, though č isn't listed.
   That's rule 4, and there's no warning. Is it "the same rules as today", as the ticket asks?
10. **The warnings can be lost with exit code 0,** as with `--table out 2> out`, where the table
    replaces them, or when standard error is on a full disk. Rule 7 says that you always get them.
