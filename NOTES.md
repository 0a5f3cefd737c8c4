# Notes

## Open questions
- **Is a gap only measured straight across?** The spec doesn't say. An accent can touch a footnote
  mark that's one row higher, so ink in rows less than the clearance apart counts too.
- **Does an accented letter have to share its base letter's adjustment wherever it can?** The spec
  only says where it may not. Here it does share, exactly, unless the font file says `base none`.
- **Does a lock on a base pair free its accented pairs from the clearance?** Here it doesn't. They
  take the locked value where it's clear, and more room where it isn't.
- **Which file formats do the typesetters use?** The spec names none, so all three are plain text
  of this program's own.

## Rules that must always hold
1. Every pair's gap, in whole font units, is exactly what a plain calculation on the bitmaps gives.
2. With the finished table, no pair is closer than the clearance, unless I locked that pair.
3. A pair that I locked gets exactly the adjustment that I gave it.
4. An accented letter shares its base letter's adjustment only where the clearance survives.
5. Grouping never moves a pair further than my tolerance from the adjustment derived for it.
6. A mistake in my files is reported, and a run never overwrites those files.
