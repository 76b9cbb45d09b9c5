# Notes

## Open questions
- **Does free text, such as `;NPTH`, mark holes?** We take it that only `TYPE=` and `#@!` comments
  do. So it's dropped alone, with a warning, and the tools below it stay under any `;TYPE=PLATED`
  above. The alternative is to keep no comment about plating in such a file.
- **Does a comment about plating among the holes mark an old tool that's picked below it?** Even if
  a new tool comes between, we take it that it may. So if that old tool is marked differently, no
  comment is kept. The alternative is to let each tool keep the mark that it was first listed under.
- **Is a group at the end of the header empty, if the body lists a new tool later?** Dropping its
  comment would put that tool under the comment before, against rule 8. So it's written before that
  tool, though it has its warning if a hole came first. The alternative is to keep none.

## Rules that must always hold
1. What my file declares is never overruled, by a guess or by `--choose`.
2. If several conventions fit equally and place holes differently, I get no converted file until I
   choose one.
3. No hole is lost or added, and every hole keeps its tool.
4. A missing coordinate repeats the previous one.
5. The converted file can be read in only one way, and no position or size in it is rounded.
6. My original file is never changed.
7. A used tool's size is never converted by a convention that omits the leading zero it was written
   with, unless it has all its digits or I gave its decimals.
8. No hole is marked as plated or unplated in the converted file if my original marks it the other
   way.
9. Whether two or more mounting holes match doesn't depend on the origin that I measured them from.

## Other rules
- `LZ` means that leading zeros are kept, and `TZ` that trailing zeros are. An `omit-none`
  convention agrees with either.
- `M70` declares inches, as `M72` does, and `M00` ends the file, as `M30` does, whatever `FMAT`
  says.
- A number with a decimal point is taken as written, in the file's unit. One with none, such as
  `X10`, is read by a convention's digits, even among numbers that have points.
  `--choose mm-9.0-omit-leading` reads it as whole, but that's never guessed.
- A size with no point is read by the same convention as a position, unless `--size-decimals` is
  given. That works even if the file declares its digits, which are about its coordinates.
- A short size with a leading zero is refused even if it has a sign, or is all zeros, as `C000` is.
  If several used tools have one, the message names the first.
- A wrong declaration has to be corrected in the file.
- Declarations that contradict each other are refused. A comment in free text declares nothing, but
  gets a warning if it mentions units, zeros or a format.
- A comment that begins `FILE_FORMAT=` or `FORMAT={` is read in full, or the file is refused.
- Such a comment's `ABSOLUTE` or `INCREMENTAL` is about every hole but a repeat. A hole that `G90`,
  `G91` or `ICI` puts the other way is refused, and so is an absolute hole before `INCREMENTAL`.
- Its `KEEP ZEROS` declares that none are omitted, even if the file also says `LZ` or `TZ`. Under
  its `DECIMAL`, a coordinate with no point is refused, unless it's zero.
- The zeros check can't rule a reading out if the file declares its zeros. Nor can the drills check,
  if the file declares its unit and its sizes have decimal points.
- Conventions that give the same holes and drills count as one reading. It's a tie even if only
  an unused tool's size is in doubt.
- If no convention fits, nothing is written until one is chosen, as for a tie. That includes a file
  that declares only part of its convention, such as `INCH,LZ`.
- The board's corner may be anywhere, so its size is compared with the span of the holes.
- The board may lie either way round. Mounting holes may be shifted, but not turned or mirrored.
  Both are matched to within 0.1 mm, in X and in Y, the limit included.
- The report shows no shift if none is needed, or else one that puts a mounting hole exactly on a
  hole. Failing that, it shows one that shares the error out.
- The board's size is enough to convert a guess. With no `--mount`, a warning says that it's weak.
- The spread check needs at least four holes. It compares their longer span with the board's longer
  side, and their shorter span with its shorter side.
- The common pitches are 1.27, 2, 2.5, 2.54, 3.5, 3.96, 5, 5.08, 7.5 and 7.62 mm, to within 0.015
  mm, between neighbours in a row or a column. To beat another reading, one needs at least three
  such gaps, and a tenth of all its gaps.
- A rival in the spacing check has to pass the other checks. One that fails only spread, or drills
  where a size has no point, counts just if it beats every reading that passes. Then nothing fits.
- A missing coordinate on the first hole is 0, with a warning.
- A file with no `M30` is converted, with a warning, and the converted file has one.
- Repeats (`R3X100`) and incremental coordinates are written out as separate, absolute holes.
- A place that's drilled twice stays two holes. A tool that's never used is kept, with a count of 0.
- A file with no holes is refused, and so is a hole whose tool has no size, a tool with two sizes,
  a hole inside a header, or a command after the end.
- A slot, a route, a pattern, a moved origin or a command that we don't know is refused at its line.
- There's no limit on holes, though each takes up to about 1 KB of memory.
- Outside an `M48` header, a size picks its tool, but only up to the next `%` or `M95`. A hole after
  that is refused, unless the tool was also picked by a `T` with no size.
- A length has to be under 1,000 km and a whole number of picometres, or it's refused.
- Feeds, speeds, machine settings and most comments are dropped. A setting whose value isn't `ON`,
  `OFF` or a number is refused. A tool's `Z` is dropped too.
- Any `VER` but `VER,1` is refused at its line, even `VER,1.0`, since it may turn the axes.
- A comment that begins `TYPE=` or `#@!`, and says whether holes are plated, is kept before the next
  new tool's size. It can't be if a hole, an old tool's size or the file's end comes first, or if it
  lacks the word `PLATED`, as `TYPE=NPTH` does. Then none is kept, and each gets a warning.
- Nor can it be kept if a tool that another comment marks differently is listed again below it, or,
  if it comes among the holes, drills below it. The next such comment, `%` or `M95` ends its reach.
- One that's directly before the `%` or `M95` that ends a header, with no command or other such
  comment between, gets its warning alone.
- Any other comment about plating is dropped alone, with a warning.
- Warnings about lines come in line order.
- A conversion replaces an existing output file. A run that converts nothing leaves it as it was.
