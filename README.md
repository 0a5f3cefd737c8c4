# accent-spacing

Czech letters with a side accent, such as ď and ť, can collide with the next letter or a footnote
mark. This command is for a typesetter who has a font's glyphs as bitmaps. It measures every pair of
glyphs, and works out how much to move each pair so that none collides and all are evenly spaced. It
writes those adjustments as a short table, or as an OpenType feature file, and draws a proof sheet.

## An example
The command takes a font and your rules for it. example/czech.font has 17 glyphs, with 2,048 font
units to the em. Without its comments, example/czech.rules says this:

    clearance 64
    tolerance 32
    reference n n
    reference n o
    reference o o
    lock ď ? 64
    sample loďka lať Ťava loď¹ teď? Tak.

So no pair may be closer than 64 units, three pairs look right as they are, and ď before ? gets
exactly 64 more units. From the top of this project, build the command and run it:

    stet build -o tmp/accent-spacing
    tmp/accent-spacing space example/czech.font example/czech.rules --proof tmp/proof.svg

It prints a table of 76 lines, and then a warning and a summary on standard error. Each `...` here
stands for lines that are left out.

    em 2048
    first T Ť
    first a á d ď l n o .
    ...
    second T Ť ?
    second a á d ď e k l o
    ...
    class T T 42
    class T a -204
    ...
    pair ď k 161
    pair ď l 161
    ...
    warning: ď ? is locked at a gap of 31, under the clearance
    glyphs: 17, classes: 5 by 6, class pairs: 15, exceptions: 49

The line `pair ď k 161` says to add 161 units between ď and a k that follows it. Without that, the
caron overlaps the k by 97 units, and with it they have the clearance of 64. Open tmp/proof.svg in a
browser to see the word loďka without and with the table.

It's proved that the gaps are measured exactly, and that in the table every pair keeps the clearance
unless you locked it. Reading your files, choosing the classes, finding the warnings and drawing the
proof sheet are only tested. The last section has the details.

## The files
The font, the rules and the table are UTF-8 text. In the font and the rules, a line that begins with
`//` is a comment.

**The font** gives the font units in an em and in a pixel, and then each glyph:

    em 1000
    pixel 100

    glyph ť width 400 left 0 top 5
    .#.#
    ###.
    .#..
    .#..
    .##.

`width` is in font units. `left` and `top` count pixels from the pen on the baseline to the bitmap's
top left corner. A name is any word, and a space is a glyph with no rows. As in OpenType,
coordinates go up to 32,767 font units. An accented letter's base is found by Unicode, if the font
has it. To choose one, end the line with `base l`, or with `base none` to space it by its own shape.
A base's own base is followed, so `base ď` means d, and a lock on ď isn't shared.

**The rules** have a line for each of these. Numbers are in font units.

| Line | Meaning | Default |
|-|-|-|
| `clearance 64` | The least gap that a pair may have | required |
| `reference n o` | A pair that's well spaced as it is | at least one, for `space` |
| `lock ď ? 64` | This pair gets exactly this adjustment, even if it's too close | |
| `tabular 0 1 2 ,` | A pair of two of these glyphs is left at 0, so columns line up | |
| `tolerance 32` | How far grouping may move a pair | em / 100 |
| `limit 200` | The largest adjustment to derive just for evenness | em / 10 |
| `depth 400` | How far beyond a pair's gap its white space counts | em / 5 |
| `sample loďka loď¹` | Words to check, and to show on the proof sheet | |
| `name ¹ one.sups` | What this glyph is called in the feature file | see below |

Any glyphs may be **tabular**, and several lines make one list. Neither evening out nor grouping
moves a pair of two of them, whatever the tolerance, but beside any other glyph they're spaced as
usual. They aren't references. Three things still come first:
- A lock.
- The clearance. A pair that's under it is opened just enough, with a warning. Lock it at 0 if you'd
  rather keep the column.
- An accented pair's base pair, whose adjustment it shares wherever that's clear, with a warning if
  that isn't 0. So list an accented glyph's base too, or give it `base none`.

Listing a base affects its accents too, even if they aren't listed. With c and 7 tabular, č 7 shares
the 0 of c 7 wherever that's clear.

**The table** puts each glyph in one `first` class and one `second` class, each named after its
first member. A pair's adjustment is on its `pair` line if it has one, or else on the `class` line
of its two classes, or else it's 0. A positive one adds room. In the example, `class T a -204` moves
a, á or d closer to a T or a Ť before it, by 204 units.

## The commands
    accent-spacing space FONT RULES [--table FILE] [--format features] [--proof FILE]
    accent-spacing measure FONT RULES

`space` saves the table in the file that `--table` names, or else prints it.

**The proof sheet** is only drawn if you give `--proof`. It shows your samples, locks and
references, and the largest changes of each kind, without and with the table. `--proof-pairs N` sets
how many of each kind, and is 16 by default. With the table, both glyphs of any neighboring pair
that's under the clearance are red.

**Warnings** go to standard error, and don't stop a run. You get one for each lock or reference
that's under the clearance, and for each tabular pair that has to move.

In each sample, every two glyphs with one between them are checked too. Their gap is their pair's,
plus the middle glyph's width and both adjustments. If that's under the clearance, both are red, and
there's a warning, even if a pair is locked or there's no proof sheet. In another font, you might
get this one:

    warning: in the sample ď.¹, ď and ¹ have a gap of 0, under the clearance

These warnings come last, in the samples' order, from left to right. Samples never change the table,
so lock one of the two pairs to make room.

`measure` prints every pair's gap, the height at which both glyphs have ink, and the white space
between them in square font units. It makes no table.

## Exporting to a font
With `--format features`, the same adjustments are written as an OpenType feature file, for a font
editor. The warnings, the summary and the proof sheet are the same as with the default, which is
`--format table`.

    tmp/accent-spacing space example/czech.font example/czech.rules --format features --table tmp/czech.fea

That saves this file, in which `pos \dcaron \k 161;` is the table's `pair ď k 161`:

    # em 2048
    @first.T = [\T \Tcaron];
    ...
    @second.a = [\a \aacute \d \dcaron \e \k \l \o];
    ...
    feature kern {
    lookup spacing useExtension {
    ...
    pos \dcaron \k 161;
    ...
    pos @first.T @second.a -204;
    ...
    } spacing;
    } kern;

Include it in the font's features in place of the font's own kerning, with `include(czech.fea);`
outside any feature block. Any kerning that's left in could be added to these adjustments. The font
needs the same em, and the same glyph names.

**No font compiler has tried this file,** since none was at hand. It was checked by proofs and by
two readers of our own, which follow OpenType's rule for finding a pair (see the last section).

A glyph's **export name** is the first of these that applies:
1. The one on its `name` line.
2. Its standard name, from src/standard.names, such as `dcaron` for ď.
3. Its own name, if that's valid.
4. For a single code point, once composed, a name such as `uni2074`, or above FFFF `u1D400`.

A valid name is `.notdef`, or 1 to 56 ASCII letters, digits, underscores and periods, beginning with
a letter or an underscore. Case matters. Every command reports a wrong `name` line.

Each `pair` line becomes a `pos` line, and after those, so does each `class` line. Only the classes
that those use are defined, and a table with neither kind of line gives only the `# em` line.
OpenType limits a subtable's size, so a `subtable;` line comes after as many first classes as make
at most 16,000 pairs with the second classes, or after each one if there are more than that.

An export is **refused** if any glyph in the font has no export name, if two have the same one, or
if an adjustment is outside -32,768 to 32,767. Then you only get the reason, and nothing is printed
or saved, not even the proof sheet. A `name` line cures the first two.

## How pairs are spaced
1. The **gap** is the shortest distance across from one glyph's ink to the next one's, among rows
   that are less than the clearance apart. So the clearance holds diagonally too.
2. The **white space** adds up the distances across the rows where both have ink, each up to `depth`
   beyond the gap. Vector code works out both for 32 pairs at a time.
3. A pair whose mean white is within the references' range is left alone. Any other moves toward
   that range, by at most `limit`, and by less if it shares fewer rows than any reference. Then it's
   opened as far as the clearance needs. A tabular pair is only opened.
4. An accented pair takes its base pair's final adjustment if that keeps the clearance, and is
   otherwise opened until it does. A tabular one is then opened from 0.
5. Glyphs whose needs are alike within the `tolerance` are grouped, even if most pairs need nothing,
   as with `limit 0`. A pair that its classes don't suit is an exception. The table never has more
   entries (`class` and `pair` lines) than if every pair got exactly what it needs, and only glyphs
   with identical needs were grouped. But it isn't always the shortest possible, and a larger
   tolerance doesn't always shorten it.

With `limit 0`, only collisions are fixed. An unaccented pair that isn't locked, and is clear at 0
or has no gap, gets exactly 0, whatever the tolerance. Pairs that need room are still grouped.

## Exit codes and redirection
The exit code is 1 for a mistake in a file or a refused export, 2 for a wrong command line or a file
that can't be read or isn't UTF-8, and 3 if output couldn't be written. That includes the warnings
and the summary, though the table and the proof sheet are then still saved.

A run is refused, with 2, if anything that it saves or prints would go to an input, or if the proof
sheet would go to the table's file. It's also refused if standard error is redirected to an input or
to a file that the run would replace. In that case it saves and prints nothing, and says why unless
standard error is an input. To get the table and its warnings in one file, use `> out 2>&1`.

## Known limits
- The table is about pairs. In ď.¹, tightening the full stop can bring the caron into the footnote
  mark. You only get a warning of that if it's in a sample.
- A font has no `end` line, so one that's cut short at the end of a row isn't noticed. It's spaced
  as if the missing rows and glyphs weren't in it.
- Nothing protects a file that's moved or linked during a run, that you pipe in and also name as an
  output, or that the shell's `>` empties before the run starts.
- With `> out 2> out`, the two streams write over each other, and the exit code is still 0.
- The message about a wrong command line is kept out of an input by comparing the files' names. So
  if you name an input by a link, and redirect standard error to it, the message goes into it.
- If the warnings are lost and the proof sheet is then refused, the exit code is 2 and not 3.

## Speed
On four cores, a font of 3,000 glyphs at 128 pixels to the em (22 MB, 9 million pairs) takes about
0.13 s and 45 MB. `bench/make_load.py` renders four such fonts, and `bench/time_load.py` times them.
A feature file takes about as long as the plain table.
With `limit 0` it takes about twice as long, since classes are then also found by merging glyphs.
Merging is left out where it would cost too much. So a font can still get too few classes if hardly
any two glyphs are exactly alike, and the average one needs adjusting against over 1,024 others.

Ten tabular figures cost no time. With all 3,000 glyphs tabular, a third of a million pairs get a
warning, and the run takes about a second.

Usually a pair takes 16 bits. The same code runs on 32, at about twice the time and memory, if the
`tolerance` is over 63, the `depth` over 1,000 or the `limit` over 255, as it is by default from
2,560 units to the em. So it does if a glyph, a lock or the clearance runs to thousands of units.

## What's proved, and what's tested
`stet prove` checks the proofs, and `stet test --scripts` runs the tests.

**These are proved,** for any font and rules as they were read, in 16 bits and in 32:
- Every pair's gap, shared height and white space are exactly those of the plain calculation on the
  bitmaps in src/geometry.stet. No sum wraps around.
- In the finished table (`solve`, in src/spacing.stet):
  - A locked pair has exactly its lock.
  - Every pair that isn't locked keeps the clearance, between any pixel of one glyph and any of the
    other.
  - A reference that isn't locked has 0 if that's clear, and is otherwise opened just enough.
  - An accented pair that isn't locked or a reference has exactly its base pair's adjustment
    wherever that's clear. That goes for a tabular one too, so evening out or grouping can move it
    if its base isn't tabular.
  - A tabular pair that isn't locked, and doesn't share a base pair's adjustment, has 0 if that's
    clear, and is otherwise opened just enough.
  - So every tabular pair has 0, as long as none is locked or too close, and you've listed the base
    of each accented glyph that you listed.
  - With `limit 0`, a pair has exactly 0 unless it or its base pair is locked or too close at 0.
  - Every pair but the locks, references and tabular pairs is within the tolerance of what steps 3
    and 4 derive. For an accented pair, that counts from its base pair's final adjustment, which
    grouping may already have moved.
- A table is always found, unless there's no reference, or a reference's two glyphs have no ink at
  the same height.
- The text that's handed over to be saved is exactly that table's lines (src/wording.stet), and
  looking a pair up in those lines, as described above, gives its adjustment.
- The same goes for the feature file (src/opentype.stet). Its lines give every pair exactly the
  table's adjustment, read as OpenType reads them: the pair's own line, or else its classes' line in
  the first subtable that has its first glyph, or else 0.
- No two glyphs are exported under one name, and every exported adjustment fits in 16 bits. A table
  is only kept from being exported by a name that's missing or shared, or an adjustment that doesn't
  fit. Working out each glyph's name is only tested.
- After a refused export, or a mistake in a file, no table or proof sheet has been printed or saved.
- 16 bits are only used if the glyphs' edges and the rules' numbers fit, and they always fit in 32.
- Only `space` saves a file, and it first reads both inputs.
- Once the table has been saved or printed without an error, in either format, the warnings that
  were found and the summary line are sent to standard error. That's before the proof sheet is
  saved, and even if it can't be. The exit code is only 0 if the system took every line.
- No command runs if the system says that standard error goes to an input. Nothing is saved or
  printed until it has confirmed that each output isn't standard error's file, or is a link. Which
  of those links are refused is only tested.
- No table, feature file, proof sheet or measures are saved or printed until the system has
  confirmed that they won't go into either input file. The code that loads a font can only read
  (package.stet).

**The proofs stop there.** They begin with the glyphs, bases and rules in memory, and end at the one
call in src/listing.stet that hands over the text. They don't say that a run finishes, and one that
panics isn't covered. They take the system's word about which files are the same, and say nothing
about the known limits above.

**These are only tested:**
- Your files are read correctly. The pixels, locks, tabular glyphs and numbers are the ones that you
  wrote, each letter's base is found, and each mistake is reported with its line.
- The text is saved, and splits back into its lines and names. The tests read it as a typesetter
  would.
- The feature file is laid out as described. That covers the names, the order of its lines, which
  classes are left out, where subtables end, and what a refusal says. For generated tables, its text
  is compared with a plain retyping of the table. For those and the font of 1,500 glyphs below,
  every pair is read back.
- `measure` prints its numbers correctly. The proof sheet shows the right pairs in the right colors,
  and can't replace the table.
- The warnings are found, and are given if a save fails once the new table is in place. For
  generated samples, the warnings and colors are compared with where the sheet draws each pixel.
- Control characters in a warning are escaped, and the message about a wrong command line is kept
  out of an input.
- The classes, and the pairs on the proof sheet, are exactly those that the plain version in
  src/plain.tests chooses.
- For generated fonts, the finished table is no longer than with only identical glyphs grouped. One
  round of grouping, on up to 70 glyphs, also does as well as grouping distinct kinds of glyphs that
  are alike within the tolerance, but a run has two, so that isn't promised.
- No input makes the program panic, up to the ends of what fits in 16 and in 32 bits.
- The built program's vector instructions give the right answers. On a font of 1,500 glyphs, 16,500
  pairs are measured row by row, every pair's adjustment is checked, and the output is compared with
  a recorded one. Every pair is checked again with most of the glyphs tabular.

**A few things are checked at run time.** Those are that the classes cover the font, that each
export name is valid, and any index or arithmetic that isn't proved safe. If one of those fails, the
program stops with a panic.
