# accent-spacing

Czech letters with a side accent, such as ď and ť, can collide with the next letter or a footnote
mark. This command measures every pair of glyphs in a font, works out how much to move each, and
writes the adjustments as a table of classes and exceptions, with a proof sheet.

    stet build -o tmp/accent-spacing
    tmp/accent-spacing space example/czech.font example/czech.rules --table tmp/czech.table --proof tmp/proof.svg
    tmp/accent-spacing measure example/czech.font example/czech.rules

`space` writes the table, to standard output if there's no `--table`. The proof sheet shows your
samples, locks and references, and the largest changes of each kind (`--proof-pairs N`, 16 by
default), without and with the table. `measure` prints every pair's gap, the height at which both
glyphs have ink, and the white space between them in square font units.

The exit code is 1 for a mistake in a file, 2 for a wrong command line or a file that can't be
read, and 3 if output couldn't be written.

## The files
All are UTF-8 text. In your two, a line that begins with `//` is a comment.

**The font** gives the font units in an em and in a pixel, and then each glyph:

    em 1000
    pixel 100

    glyph ť width 400 left 0 top 5
    .#.#
    ###.
    .#..
    .#..
    .##.

`width` is in font units. `left` and `top` count pixels from the pen on the baseline to the bitmap's
top left corner. A name is any word, and a space is a glyph with no rows. As in OpenType,
coordinates go up to 32,767 font units. An accented letter's base is found by Unicode, if the font
has it. To choose one, end the line with `base l`, or with `base none` to space it by its own shape.

**The rules** have a line for each of these. Numbers are in font units.

| Line | Meaning | Default |
|-|-|-|
| `clearance 64` | The least gap that a pair may have | required |
| `reference n o` | A pair that's well spaced as it is | at least one, for `space` |
| `lock ď ? 64` | This pair gets exactly this adjustment, even if it's too close | |
| `tolerance 32` | How far grouping may move a pair | em / 100 |
| `limit 200` | The largest adjustment to derive just for evenness | em / 10 |
| `depth 400` | How far beyond a pair's gap its white space counts | em / 5 |
| `sample loďka loď¹` | Words for the proof sheet | |

**The table** puts each glyph in one `first` class and one `second` class, each named after its
first member. A pair's adjustment is on its `pair` line if it has one, or else on the `class` line
of its two classes, or else it's 0. A positive one adds room.

    em 2048
    first T Ť
    second a á d ď e k l o
    class T a -204
    pair ď k 161

## How pairs are spaced
1. The **gap** is the shortest distance across from one glyph's ink to the next one's, among rows
   that are less than the clearance apart. So the clearance holds diagonally too.
2. The **white space** adds up the distances across the rows where both have ink, each up to `depth`
   beyond the gap. Vector code works out both for 32 pairs at a time.
3. A pair whose mean white is within the references' range is left alone. Any other moves toward
   that range, by at most `limit`, and by less if it shares fewer rows than any reference. Then it's
   opened as far as the clearance needs.
4. An accented pair takes its base pair's final adjustment if that keeps the clearance, and is
   otherwise opened until it does.
5. Glyphs that behave alike are grouped, and a pair that its classes don't suit is an exception.

## Speed
On four cores, a font of 3,000 glyphs at 128 pixels to the em (22 MB, 9 million pairs) takes about
0.13 s and 45 MB. `bench/make_load.py` renders four such fonts, and `bench/time_load.py` times them.

Usually a pair takes 16 bits. The same code runs on 32, at about twice the time and memory, if the
`tolerance` is over 63, the `depth` over 1,000 or the `limit` over 255, as it is by default from
2,560 units to the em. So it does if a glyph, a lock or the clearance runs to thousands of units.

## What's proved, and what's tested
**Proved,** for one pair at a time, given its gap as measured and the adjustment wished for it:
- The range that grouping may choose from never goes under the clearance, or further than the
  tolerance from the pair's derived adjustment.
- An accented pair's range is exactly its base pair's adjustment if that keeps the clearance.
- A locked pair is assigned its lock, and a reference that isn't locked keeps the clearance.

The first two hold for numbers that fit the 16 or 32 bits in use. Choosing between those is only
tested, and so is keeping the finished table within the ranges.

**Only tested:**
- In the finished table, every pair that isn't locked keeps the clearance, accented ones included,
  and every locked pair has exactly its adjustment. This is the `tested claim` in src/spacing.stet.
  It was proved before the program was tuned, and has yet to be proved again.
- Gaps and white space equal a plain calculation. Generated fonts are compared pixel by pixel, and
  the built program row by row, on 16,500 pairs of a font of 1,500 glyphs.
- The table, and the pairs on the proof sheet, are exactly those of the plain version in
  src/plain.tests. On the large font, the built program writes what it did before it was tuned.
- An accented letter does share its base's adjustment wherever that's clear.
- Every pair ends within the tolerance of what the steps above derive.
- Reading the files, writing the table as text, the proof sheet, and not overwriting an input.
- That the table is short. It isn't always the shortest possible.

Indexes and arithmetic that aren't proved safe are checked at run time, apart from the sums in the
vector loop for white space, which are tested at their largest.
