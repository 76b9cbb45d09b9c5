# Notes

## Rules that must always hold
1. What my file declares is never overruled, by a guess, by `--choose` or by `--tool`.
2. If several conventions fit equally and place holes or slots differently, I get no converted file
   until I choose one.
3. No hole is lost or added, and every hole keeps its tool.
4. A missing coordinate repeats the previous one.
5. The converted file can be read in only one way, and no position or size in it is rounded.
6. My original file is never changed.
7. A used tool's size is never converted by a convention that omits the leading zero it was written
   with, unless it has all its digits or I gave its decimals.
8. No hole or slot is marked as plated or unplated in the converted file if my original marks it the
   other way.
9. Whether two or more mounting holes match doesn't depend on the origin that I measured them from.
10. No slot is lost, added or turned into holes, and each keeps its tool, its kind and all its
    points, in order.
11. The converted file never cuts where my original only moved.
12. Converting a converted file gives the same holes and slots again.
13. A size that I give is never scaled by a convention, or rounded.
14. No hole or slot is ever converted with a made-up size.
15. If I give mounting holes, and two different readings pass every check but spacing, I get no
    converted file until I choose.
16. Merely listing a tool in a header never gives it a hole or a slot.

## Other rules
- `LZ` means that leading zeros are kept, and `TZ` that trailing zeros are. An `omit-none`
  convention agrees with either.
- `M70` declares inches, as `M72` does, and `M00` ends the file, as `M30` does, whatever `FMAT`
  says.
- A number with a decimal point is taken as written, in the file's unit. One with none, such as
  `X10`, is read by a convention's digits, even among numbers that have points.
  `--choose mm-9.0-omit-leading` reads it as whole, but that's never guessed.
- A size with no point is read by the same convention as a position, unless `--size-decimals` is
  given. That works even if the file declares its digits, which are about its coordinates.
- A short size with a leading zero is refused even if it has a sign, or is all zeros, as `C000` is,
  unless `--tool` fills it in. If several used tools have one, the message names the first.
- A wrong declaration has to be corrected in the file.
- Declarations that contradict each other are refused. A comment in free text declares nothing, but
  gets a warning if it mentions units, zeros or a format.
- A comment that begins `FILE_FORMAT=` or `FORMAT={` is read in full, or the file is refused.
- Such a comment's `ABSOLUTE` or `INCREMENTAL` is about every hole but a repeat. A hole that `G90`,
  `G91` or `ICI` puts the other way is refused, and so is an absolute hole before `INCREMENTAL`.
- Its `KEEP ZEROS` declares that none are omitted, even if the file also says `LZ` or `TZ`. Under
  its `DECIMAL`, a coordinate with no point is refused, unless it's zero.
- The zeros check can't rule a reading out if the file declares its zeros. Nor can the drills check,
  if the file declares its unit and its sizes have decimal points.
- Conventions that give the same holes, slots and drills count as one reading. It's a tie even if
  only an unused tool's size is in doubt.
- If no convention fits, nothing is written until one is chosen, as for a tie. That includes a file
  that declares only part of its convention, such as `INCH,LZ`.
- The board's corner may be anywhere, so its size is compared with the span of the holes and slots.
- The board may lie either way round. Mounting holes may be shifted, but not turned or mirrored.
  Both are matched to within 0.1 mm, in X and in Y, the limit included.
- The report shows no shift if none is needed, or else one that puts a mounting hole exactly on a
  hole. Failing that, it shows one that shares the error out.
- The board's size is enough to convert a guess. With no `--mount`, a warning says that it's weak.
- The spread check needs at least four holes. It compares their longer span with the board's longer
  side, and their shorter span with its shorter side.
- The common pitches are 1.27, 2, 2.5, 2.54, 3.5, 3.96, 5, 5.08, 7.5 and 7.62 mm, to within 0.015
  mm, between neighbours in a row or a column. To beat another reading, one needs at least three
  such gaps, and a tenth of all its gaps.
- A rival in the spacing check has to pass the other checks. One that fails only spread, or drills
  where a size has no point, counts just if it beats every reading that passes. Then nothing fits.
  That holds with `--mount` too, and a reading that fails another check can still fail spacing.
- A missing coordinate on the first hole, slot or move is 0. The warning calls any of them a hole.
- A file with no `M30` is converted, with a warning, and the converted file has one.
- Repeats (`R3X100`) and incremental coordinates are written out as separate, absolute holes.
- A place that's drilled twice stays two holes. A tool that's never used is kept, with a count of 0.
- A file with no holes or slots is refused, and so is a hole whose tool has no size, a tool with two
  sizes, a hole inside a header, or a command after the end.
- An arc, a circle, cutter compensation, `G87`, a pattern, a moved origin or a command that we don't
  know is refused at its line.
- There's no limit on holes, though each takes up to about 1 KB of memory.
- Outside an `M48` header, a size picks its tool, but only up to the next `%` or `M95`. A hole after
  that is refused, unless the tool was also picked by a `T` with no size.
- A tool's first `T` doesn't count for that if no hole or slot has come before the `%` or `M95`,
  since the file's start or its last `M48`. The tool that was picked before it doesn't come back. So
  a bare `T2` in a second header, as in `T1C0.8 X1.0Y1.0 M48 T2 % X2.0`, leaves the hole no tool.
- A length has to be under 1,000 km and a whole number of picometres, or it's refused.
- Feeds, speeds, machine settings and most comments are dropped. A setting whose value isn't `ON`,
  `OFF` or a number is refused. A tool's `Z` is dropped too.
- Any `VER` but `VER,1` is refused at its line, even `VER,1.0`, since it may turn the axes.
- A comment that begins `TYPE=` or `#@!`, and says whether holes are plated, is kept before the next
  new tool's size. It can't be if a hole, an old tool's size or the file's end comes first, or if it
  lacks the word `PLATED`, as `TYPE=NPTH` does. Then none is kept, and each gets a warning.
- It marks every tool that's named within its reach, with a size or without, even before the first
  hole. The next such comment, `%` or `M95` ends its reach. If a used tool that it marks would be
  written under a different mark, none is kept. Two marks differ if their texts do.
- A tool that's written above every plating comment has no mark, and gets no warning, even if a later
  comment marks it.
- Nor is any kept if a tool that's listed under one is listed again under a different one, even if
  that tool is never used.
- One that's directly before the `%` or `M95` that ends a header, with no command or other such
  comment between, gets its warning alone.
- If the body then lists a new tool, that comment is written before the tool, though it has its
  warning if a hole came first.
- Any other comment about plating, such as `;NPTH`, means that none is kept, wherever it is. Each
  gets a warning. So does an `M47` message about plating, even if it begins `TYPE=`.
- A letter of any alphabet stops `PTH` or `PLATE` from counting if it touches the word. A digit or
  `_` doesn't.
- Warnings about lines come in line order.
- A conversion replaces an existing output file. A run that converts nothing leaves it as it was.

### Slots
- A drilled slot is one line, `X…Y…G85X…Y…`. Its start may be left out, and its ends may coincide.
- A routed slot starts where `M15` lowers the tool, and has every cut until `M16` or `M17` lifts it.
  Only its first cut needs `G01`. Lifting a lifted tool does nothing.
- `G00` moves without cutting. Route mode lasts from there to `G05` or `G81`, across tool changes.
- Each hole, slot point and move sets the position that the next one repeats or steps from.
- The rules for a hole's tool, header, coordinates and plating go for slots too, and those for its
  coordinates go for moves. A tool that cuts only slots is used.
- A move needs no tool, and doesn't count as a hole for plating, but one inside a header is refused.
- These are refused at their line: `G00`, `G01` or `G85` with no coordinate after it; `M15` outside
  route mode; `G01` with the tool up; a hole or a `G85` in route mode; any command but `G01` directly
  after `M15`, or but a cut or a lift while the tool is down; a repeat, if a slot or a move came
  after the last hole; and the `M15` of a route that's never lifted.
- An `M30` with the tool down is refused at its own line, and the message gives that of the `M15`.
- A comment, a blank line or a block number isn't a command, so it may come while the tool is down.
- A line has its codes, then its tool, then its coordinates, so `T2G00X1` is refused, as `T2G05` is.
  The only codes that may come between `G00` and its coordinates are `G90` and `G91`.
- Every coordinate counts for the digits and zeros checks, even a move's. The span has each slot's
  points, but no other move. Only holes count for mounts, for spacing and toward spread's four.
- A tie shows a hole, or else a slot's point, or else an unused tool. A routed slot's start is given
  by the last line with coordinates before its `M15`, and both ends of a drilled slot by its own.
- The count by tool has a `slots` column just if the file has slots.
- The converted file keeps holes and slots in order. A routed slot is written as `G00`, `M15`, a
  `G01` for each cut, `M16` and `G05`. A move that gives no slot's start is dropped.

### Sizes from `--tool`
- Its `T` is a capital. Two for one tool are refused even if they agree.
- The table's `drills (mm)` range shows such a size to three places, as it does any other.
- A hole or a slot under a `T0` with no size is refused, and told that `--tool` can't give it one.
- If the file gives the tool a size, it's refused at that line, even if the two might agree.
- A zero isn't a size for such a tool, so `T2C0` is read as `T2F200` is, and doesn't end a header.
- For plating, each of such a tool's `T` lines lists it. It's written under the last comment, so if
  it's used and no comment marks it, none is kept, and each gets a warning.
