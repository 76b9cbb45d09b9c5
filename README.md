# drillscale

Works out the units and omitted zeros of an old Excellon drill file. It writes the same holes and
slots as a metric file with explicit coordinates, and prints a count by tool and its evidence.

Build it with `stet release -o out/drillscale`.

## Using it

    out/drillscale examples/relay.drl --board 4x3in --mount 0.2,0.2in --mount 3.8,2.8in -o /tmp/relay.drl

The report begins like this, and goes on to a table of every convention that was tried:

    Convention: inch-2.4-omit-leading (inferred: no other way of placing the holes fits)

    tool   diameter (mm)  holes
    T01    0.8128             8
    T02    3.175              4
    total                    12

`inch-2.4-omit-leading` means inches, with two digits before the point and four after it, and with
leading zeros left out. The other endings are `omit-trailing` and `omit-none`. A file that has
decimal points throughout is just `inch` or `mm`.

If several readings fit, nothing is written. The report shows enough holes, or else points of
slots, to tell them all apart, so that you can measure those on a real board and then choose:

    out/drillscale examples/strip.drl --board 20x20mm -o /tmp/strip.drl
    out/drillscale examples/strip.drl --board 20x20mm -o /tmp/strip.drl --choose mm-3.3-omit-leading

| Option | Meaning |
|-|-|
| `-o FILE` | Where to write the converted file. Without it, you only get the report. |
| `--board 100x80mm` | The board's size. Every length needs its unit, `mm` or `in`. |
| `--mount 5,75mm` | A known mounting hole. Give two or more, from any one origin. A single one must be measured from the file's origin. |
| `--pitch 0.1in` | A hole spacing to expect, in place of the common ones. It can be repeated. |
| `--choose CONVENTION` | Use this convention, with any digit counts. It can't contradict the file. |
| `--size-decimals 3` | Read tool sizes that have no point with this many decimals, as when `C035` is 0.035. |
| `--tool T2=0.8mm` | The diameter of a tool that has no size in the file, or a size of zero. Give one for each such tool. |

It exits with 0 if it settled on a convention, 1 if several fit or none does, 2 for a bad file or
option, and 3 if it couldn't write. A 3 can also mean that the file was saved, and only the report
failed. Arcs, circles, cutter compensation, `G87`, step-and-repeat patterns and any `VER` but
`VER,1` are refused.

If the drill sizes are only on the drawing, give them as `--tool T1=0.125in --tool T2=0.8mm`. Each
must be above zero. It's the same under every convention and any `--size-decimals`, and says nothing
about the file's unit. `T02` and `T2` are one tool. The count and the converted file list these
tools after the file's own, in order of number, even if they're unused, and the report gains a
`Tool sizes:` line. It exits with 2 if you give `T0`, one tool twice or a tool that has a size in
the file, or if a hole's or a slot's tool still has no size. A zero, such as `C0`, `C0.0` or `C000`,
is a placeholder: if `--tool` names its tool, that line lists it with no size. Otherwise it's read
as a size of 0.

Slots keep their kind, and their order among the holes. If a file has any, the count by tool gains a
`slots` column. A move that gives no slot's start is dropped. NOTES.md has the other rules.

| Slot | Its lines in the converted file |
|-|-|
| drilled | `X20.000Y10.000G85X25.000Y10.000` |
| routed | `G00X…Y…`, `M15`, a `G01X…Y…` for each cut, `M16` and `G05` |

`;TYPE=PLATED`, `;TYPE=NON_PLATED` and the `;#@!` comments about plating stay with their tools. Each
marks every tool that's named below it, up to the next such comment, `%` or `M95`. If one of them
can't be kept, or a used tool that it marks would be written under a different one, the converted
file has none, and each gets a warning, so tell the board shop which holes to plate. One that heads
an empty group at the end of the header is dropped alone. A tool from `--tool` would come under the
last comment, so if it's used, and your file doesn't put it there too, none is kept. Otherwise a
mark runs on to the tools that are written below it, even past `;#@! TD`.

Free text about plating, such as `;NPTH` or `M47,DO NOT PLATE`, always means that none is kept. A
comment or an `M47` message is about plating if it has `PLATED`, `PLATING` or `NPTH` anywhere, or
`PTH` or `PLATE` with no letter touching it, in capitals or not. So `;DEPTH` and `;TEMPLATE` aren't.
Other wording, such as `;NO COPPER`, is missed with no warning, and its tools stay under the mark
before it.

## How it decides

What the file declares is always followed: `INCH`, `METRIC`, `M70` to `M72`, `LZ`, `TZ`, `000.000`,
and the comments `;FILE_FORMAT=2:4` and `;FORMAT={…}`. If one of those can't be read in full, the
file is refused. If they leave nothing to guess, the file is converted, and evidence against it is
only a warning. Otherwise it tries what's left of the usual conventions: inch 2.3 to 2.5 and mm 3.2
to 4.4, with either kind of zeros omitted. A guess has to pass every check:

| Check | A reading fails if |
|-|-|
| digits | a number is too long for it |
| zeros | the coordinates still have zeros that it would omit |
| drills | a drill that's used is under 0.1 mm or over 10 mm, unless its size is from `--tool` |
| board | the holes and slots span more than the board |
| mounts | no one shift brings each mounting hole within 0.1 mm of a hole, in both X and Y. A single one isn't shifted |
| spread | the holes and slots span under a quarter of the board each way, there are four holes or more, and no mounting holes were given |
| spacing | a rival reading has over twice as many neighbouring holes at a common pitch. With any `--mount`, two readings that pass the other checks don't count against each other, even with `--pitch` |

These checks are rules of thumb. Even with the board's true size, a guess can be wrong if the board
has an uncommon pitch or a very large drill, or its file has unusual digits. The board's size with
two or more mounting holes is the best evidence that you can give, and a guess with fewer than two
gets a warning.

A guess can still be wrong with true mounting holes. A wrong reading can match them to other holes
by chance, and a hole at 0,0 is there in every reading. That gives a tie if the right reading passes
too. But the wrong one is converted if the right one is never tried, because its digits are unusual,
or if it fails a check, as it can with a 12 mm drill or a mounting hole that isn't in this file. So
compare the report's span with the real board.

A tool's size with no point is read like a coordinate, though some files write sizes in their own
way. If the convention to be used omits leading zeros, and a used tool's size begins with 0 and is
short of its full digits, as `C040` is, the file is refused until you give `--size-decimals`. That
can't catch them all: `C125` alone is still read like a coordinate, so under
`inch-2.4-omit-leading` it's 12.5 mils and not 125. A short size under `omit-trailing` is read like
a coordinate too, so under `inch-2.4-omit-trailing`, `C0032` is 0.32 inches and not 32 mils.

## What's proved, and what's tested

A *reading* is the holes, slots and drills that one convention gives for your file. These rules are
proved, within the limits that follow them:
- **Declarations.** None in the forms above is lost or made up, and the convention that's converted
  agrees with them all. If they give the unit, the digits and the zeros, or you choose a convention,
  the result is never a tie or another convention. Under `KEEP ZEROS`, no zero is added to a number.
- **Holes.** The converted file drills as many holes as the original, in the same order, each with
  the same tool. A missing coordinate repeats the previous one, and incremental steps add up.
- **Tool lists.** A line that sets a size before a `%`, such as `T2C0.8`, never picks the tool for a
  hole or a slot after that `%`. Nor does a tool's first `T` line, if no hole or slot has come
  between the `%` and the last `M48`, or the file's start. The same goes for `M95`. Naming a listed
  tool again with no size, as in `T2`, can pick it, even in a header.
- **Slots.** The converted file cuts the same slots as the original, in the same order among the
  holes. Each keeps its tool, its kind and all its points, in order. Slots and moves set the
  position, as holes do. No move becomes a cut: the converted file moves only to the start of a
  routed slot, with the tool up, and it leaves the tool up at the end.
- **Numbers.** A number with no point is read by putting its omitted zeros back, or for a size, by
  `--size-decimals` if you give it. The converted file begins by declaring `METRIC`. It gives each
  size, and both absolute coordinates of each hole and slot point, with a decimal point and with
  nothing rounded.
- **Doubtful sizes.** If a used tool's size begins with 0 and is short of its full digits, as `C040`
  is, the file is never converted by an `omit-leading` convention without `--size-decimals`.
- **Given sizes.** The converted file has each size from `--tool` exactly, whatever the convention,
  and no other size for that tool. Every hole's and slot's tool has a size there. Each size is
  either yours, or the original's for that tool, even if that is 0.
- **Ties.** Unless you choose, a reading is converted only if every usual convention that the file
  allows gives that same reading, or fails a check. One that fails only on spacing has lost to the
  very reading that's converted, and that can't happen if you give a mounting hole. No file is saved
  but the one made from that reading.
- **Checks.** A reading fits just if it passes the checks above. The zeros check doesn't count if
  the file declares its zeros, nor the drills check if the file declares its unit and each size has
  a point or `--size-decimals`. A reading that doesn't fit is converted only if you choose it, or
  there's nothing to guess. It doesn't matter which side of the board you give first, what order
  the mounting holes come in, or where two or more of them are measured from.
- **No needless doubt.** A tie has two or more different readings that fit, and "no convention fits"
  means that none did. Once its lines are accepted, a file with holes or slots gets a convention, a
  tie or "no convention fits", so long as the file allows a convention that can read it: yours if
  you choose, or else a usual one. The one exception is a doubtful size.

Where the proofs stop:
- They don't say that a guess is right, or that a run can't crash.
- The spacing check's counts of holes at a pitch are only tested. The last three rules take them on
  trust, so a miscount could turn a tie into a guess.
- They start once the options have been read, so reading what you type, such as the `T2=0.8mm` of
  `--tool`, is only tested. They end at the decision and the saved file, so the exit code, the
  report and its warnings are only tested too. The counts by tool behind the report are proved.
- They take the meaning of a file's text from `src/drilling.stet`, `src/statements.stet` and
  `src/numerals.stet`, and the checks from `src/check_rules.stet`. Those are our own account of
  Excellon, and haven't been compared with a real machine or real files.
- That account ignores any command but those for holes, slots, moves, tools, modes and declarations.
  So it's only tested that an arc or a hole after `M30` is refused, and that the converted file ends
  with its one `M30` and has no stray command or second declaration.
- It takes any coordinates as a cut while the tool is down, so it's only tested that each cut is
  written with `G01`.
- It ignores every comment but `;FILE_FORMAT=` and `;FORMAT={…}`. So it isn't proved that comments
  about plating are kept, or that they mark no hole or slot the other way.

Also only tested: which lines are refused, and so that a good file's text is accepted; that
converting a converted file gives the same holes and slots again; the order of the tools from
`--tool`; and that a size of all zeros, such as `C000`, counts as doubtful. The tests also write
made-up boards in every usual convention and compare each hole that comes back, compare mixes of
holes, slots and moves with a model, damage files to look for crashes, cut the power during a save,
and convert panels of 200,000 holes and of 50,000 slots.

Checked on every run: the output isn't the original file, and it's proved that nothing is saved
without that check. A comment that's kept has no line break. A slot that's written has a start, an
end and just one tool. The program can read and write only the two files that you name.
