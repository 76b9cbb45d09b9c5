# Notes

## Rules that must always hold
1. What my file declares is never overruled, by a guess, by `--choose` or by `--tool`.
2. If several conventions fit equally and place holes or slots differently, I get no converted file
   until I choose one.
3. No hole is lost or added, and every hole keeps its tool.
4. A missing coordinate repeats the previous one.
5. The converted file can be read in only one way, and no position or size in it is rounded.
6. My original file is never changed.
7. A used tool's size is never converted by a convention that omits the leading zero it was written
   with, unless it has all its digits or I gave its decimals.
8. No hole or slot is marked as plated or unplated in the converted file if my original marks it the
   other way.
9. Whether two or more mounting holes match doesn't depend on the origin that I measured them from.
10. No slot is lost, added or turned into holes, and each keeps its tool, its kind and all its
    points, in order.
11. The converted file never cuts where my original only moved.
12. Converting a converted file gives the same holes and slots again.
13. A size that I give is never scaled by a convention, or rounded.
14. No hole or slot is ever converted with a made-up size.
15. If I give mounting holes, and two different readings pass every check but spacing, I get no
    converted file until I choose.
16. Merely listing a tool in a header never gives it a hole or a slot.

## Other rules

### Declarations
- `LZ` means that leading zeros are kept, and `TZ` that trailing zeros are. An `omit-none`
  convention agrees with either.
- `M70` declares inches, as `M72` does, and `M00` ends the file, as `M30` does, whatever `FMAT`
  says.
- A comment in free text declares nothing, but gets a warning if it mentions units, zeros or a
  format.
- A `FORMAT={…}` comment's `ABSOLUTE` or `INCREMENTAL` is about every hole but a repeat. A hole that
  `G90`, `G91` or `ICI` puts the other way is refused, and so is an absolute hole before
  `INCREMENTAL`.
- That comment's `KEEP ZEROS` declares that none are omitted, even if the file also says `LZ` or
  `TZ`. Under its `DECIMAL`, a coordinate with no point is refused, unless it's zero.

### Holes and commands
- A missing coordinate on the first hole, slot or move is 0. The warning calls any of them a hole.
- Repeats (`R3X100`) and incremental coordinates are written out as separate, absolute holes. A
  place that's drilled twice stays two holes.
- A file with no holes or slots is refused. These are refused at their line: a hole inside a header,
  a command after the end, a machine setting whose value isn't `ON`, `OFF` or a number, and each
  unsupported command that README.md lists, even `VER,1.0`.
- A length has to be under 1,000 km and a whole number of picometres, or it's refused.
- There's no limit on holes, though each takes up to about 1 KB of memory.

### Tools and their sizes
- A `T` line picks its tool, unless it has settings and is in an `M48` header. A `%` or `M95` undoes
  the pick if every line that made it was only a listing, and the tool before doesn't come back. A
  line with a size is a listing. So is a tool's first `T`, unless a hole or a slot has come between
  that `%` or `M95` and the last `M48`, or the file's start. A hole with no tool is refused, as the
  last one is in `T1C0.8 X1.0Y1.0 M48 T2 % X2.0`.
- A tool has one size, from the file or from `--tool`. Two different sizes in the file are refused,
  and so is a hole or a slot whose tool has none. Two `--tool` options for one tool are refused even
  if they agree, and so is one for a tool that has a size in the file, at that size's line.
- A zero, such as `C0`, `C0.0` or `C000`, is no size if `--tool` names its tool. `T2C0` is then read
  as `T2F200` is, and doesn't end a header.
- `--tool` takes a capital `T` and a size above zero, which says nothing about the file's unit.
  `T02` and `T2` are one tool. It can't give `T0` a size, and a hole or a slot under a `T0` with
  none is told so.
- `--size-decimals` works even if the file declares its digits, which are about its coordinates.
- A doubtful size, such as `C040`, is refused even if it has a sign. If several used tools have one,
  the message names the first.
- A tool that's never used is kept, with a count of 0. The count and the converted file list the
  tools from `--tool` after the file's own, in order of number.

### Slots
- A drilled slot is one line, `X…Y…G85X…Y…`. Its start may be left out, and its ends may coincide.
- A routed slot starts where `M15` lowers the tool, and has every cut until `M16` or `M17` lifts it.
  Only its first cut needs `G01`. Lifting a lifted tool does nothing.
- `G00` moves without cutting. Route mode lasts from there to `G05` or `G81`, across tool changes.
- The rules for a hole's tool, header, coordinates and plating go for slots too, so a tool that cuts
  only slots is used. Only those for its header and its coordinates go for moves.
- These are refused at their line: `G00`, `G01` or `G85` with no coordinate after it; `M15` outside
  route mode; `G01` with the tool up; a hole or a `G85` in route mode; any command but `G01` directly
  after `M15`, or but a cut or a lift while the tool is down; a repeat, if a slot or a move came
  after the last hole; and the `M15` of a route that's never lifted. An `M30` with the tool down is
  refused at its own line, and the message gives that of the `M15`.
- A comment, a blank line or a block number isn't a command, so it may come while the tool is down.
- A line has its codes, then its tool, then its coordinates, so `T2G00X1` is refused, as `T2G05` is.
  The only codes that may come between `G00` and its coordinates are `G90` and `G91`.
- A drilled slot is written as one line with both its ends, and a routed slot as `G00`, `M15`, a
  `G01` for each cut, `M16` and `G05`. A move that gives no slot's start is dropped.

### Plating
- A comment or an `M47` message is about plating if it has `PLATED`, `PLATING` or `NPTH` anywhere,
  or `PTH` or `PLATE` with no letter of any alphabet touching it, in capitals or not. So `;DEPTH`
  isn't, but `;PTH_2` is. Such a comment is a *mark* if it begins `TYPE=` or `#@!`. Any other, and
  any such message, is *free text*. Two marks differ if their texts do.
- A mark reaches down to the next mark, `%` or `M95`, and marks every tool that's named there, with
  a size or without. It's written before the next new tool's size, so the tools from `--tool` come
  under the last one that's written.
- No mark is kept, and each mark and free text gets a warning, if any of these holds:
  - There's free text anywhere in the file.
  - A mark is *lost*: it lacks the word `PLATED`, as `TYPE=NPTH` does, or a hole, an old tool's size
    or the file's end comes before the next new tool's size.
  - A mark marks a used tool that would be written under a different one.
  - A tool, even an unused one, is first listed under one mark, and listed again within the reach
    of a different one. Each of its sizes lists a tool, and so does each `T` of one from `--tool`.
  - A used tool from `--tool` would be written under a mark, though none marks it.
- There's one exception. A lost mark gets its warning alone if it's directly before the `%` or `M95`
  that ends a header, with no command or other mark between. If the body then lists a new tool under
  it, it's still written before that tool, or if it lacks the word `PLATED`, no mark is kept.

### Checks
- Conventions that give the same holes, slots and drills count as one reading. It's a tie even if
  only an unused tool's size is in doubt.
- Every coordinate counts for the digits and zeros checks, even a move's. The span has each slot's
  points, but no other move. Only holes count for mounts, for spacing and toward spread's four.
- The board's corner may be anywhere. Mounting holes may be shifted, but not turned or mirrored.
  Both are matched to within 0.1 mm, in X and in Y, the limit included.
- The spread check compares the longer span with the board's longer side, and the shorter span with
  its shorter side.
- The common pitches are 1.27, 2, 2.5, 2.54, 3.5, 3.96, 5, 5.08, 7.5 and 7.62 mm, to within 0.015
  mm, between neighbours in a row or a column. To *beat* another reading, one needs at least three
  such gaps, and a tenth of all its gaps, as well as over twice the other's.
- A reading fails the spacing check only if a *contender* beats it, whatever else it fails. A
  contender passes the other checks. One that fails only spread, or drills where a size has no
  point, is a contender just if it beats every reading that passes. Then nothing fits, even with
  `--mount`.

### The report and the output
- A tie shows a hole, or else a slot's point, or else an unused tool. A routed slot's start is given
  by the last line with coordinates before its `M15`, and both ends of a drilled slot by its own.
- The count by tool has a `slots` column just if the file has slots.
- With `--tool`, the report has a `Tool sizes:` line. The table's `drills (mm)` range shows every
  size to three places, even one from `--tool`.
- The report shows no shift if none is needed, or else one that puts a mounting hole exactly on a
  hole. Failing that, it shows one that shares the error out.
- Warnings about lines come in line order.
- A conversion replaces an existing output file. A run that converts nothing leaves it as it was.
