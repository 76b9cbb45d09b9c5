# drillscale

An old Excellon drill file often gives its holes as bare digits, such as `X38000`, and doesn't say
what the unit is or where the decimal point belongs. drillscale works that out from the board's
size, its mounting holes and the usual spacings between holes. It then writes the same holes and
slots as a metric file that can be read in only one way, and prints a count of the holes by tool
and the evidence for its choice.

Before you send a converted file to a board shop, read [What could spoil a
board](#what-could-spoil-a-board).

## Converting a file

Build the program, and give it a drill file, the board's size and two mounting holes:

    stet release -o out/drillscale
    out/drillscale examples/relay.drl --board 4x3in --mount 0.2,0.2in --mount 3.8,2.8in -o /tmp/relay.drl

This writes `/tmp/relay.drl`, in which the hole at `X10000Y10000` has become `X25.400Y25.400`. The
report begins like this, and goes on to a table of every convention that was tried:

    Convention: inch-2.4-omit-leading (inferred: no other way of placing the holes fits)

    tool   diameter (mm)  holes
    T01    0.8128             8
    T02    3.175              4
    total                    12

A *convention* is a way of writing numbers. `inch-2.4-omit-leading` means inches, with two digits
before the point and four after it, and with leading zeros left out. The other endings are
`omit-trailing` and `omit-none`, and a file that has decimal points throughout is just `inch` or
`mm`. A *reading* is the holes, slots and drills that one convention gives for your file.

If no reading fits, or several do, nothing is written until you choose. When several fit, that's a
*tie*, and the report shows enough holes to tell them all apart, so that you can measure those on a
real board. The first command here ends in a tie, and the second settles it:

    out/drillscale examples/strip.drl --board 20x20mm -o /tmp/strip.drl
    out/drillscale examples/strip.drl --board 20x20mm -o /tmp/strip.drl --choose mm-3.3-omit-leading

| Option | Meaning |
|-|-|
| `-o FILE` | Where to write the converted file. Without it, you only get the report. |
| `--board 100x80mm` | The board's size. Every length needs its unit, `mm` or `in`. |
| `--mount 5,75mm` | A known mounting hole. Give two or more, from any one origin. A single one must be measured from the file's origin. |
| `--pitch 0.1in` | A hole spacing to expect, in place of the common ones. It can be repeated. |
| `--choose CONVENTION` | Use this convention, with any digit counts. It can't contradict the file. |
| `--size-decimals 3` | Read tool sizes that have no point with this many decimals, as when `C035` is 0.035. |
| `--tool T2=0.8mm` | The diameter of a tool that has no size in the file, or a size of zero. Give one for each such tool. |

The program exits with 0 if it settled on a convention, 1 if several fit or none does, 2 for a bad
file or option, and 3 if it couldn't write. A 3 can also mean that the file was saved, and only the
report failed.

## What could spoil a board

- **A guess can be wrong, so compare the report's span with the real board.** An uncommon pitch, a
  very large drill or unusual digits can mislead the checks. The best evidence is the board's size
  with two or more mounting holes, and a guess with fewer than two gets a warning.
- **Even true mounting holes don't make a guess certain.** A wrong reading can match them to other
  holes by chance, and a hole at 0,0 is there in every reading. That reading can be converted if the
  right one is never tried, or fails a check, as it can with a 12 mm drill or with a mounting hole
  that isn't in this file.
- **A drill size with no point is read like a coordinate, so check the report's diameters.** `C125`
  is 12.5 mils and not 125 under `inch-2.4-omit-leading`, and `C0032` is 0.32 inches and not 32 mils
  under `inch-2.4-omit-trailing`. If your file writes sizes in its own way, give `--size-decimals`.
  A size of zero stays zero unless you give `--tool`.
- **A coordinate with no point is read by the convention's digits,** even among numbers that
  have points, which are taken as written. Under `mm-3.3-omit-leading`, `X10.5` is 10.5 mm, but
  `X20` is 0.020 mm. `--choose mm-9.0-omit-leading` reads it as 20 mm, but that's never guessed.
- **Plating marks may be dropped.** `;TYPE=PLATED`, `;TYPE=NON_PLATED` and the `;#@!` comments about
  plating normally stay with their tools. If one can't, or the file has free text about plating
  such as `;NPTH` or `M47,DO NOT PLATE`, the converted file has none of them. Each then gets a
  warning, and you have to tell the board shop which holes to plate.
- **A tool that's written above every plating comment has no mark, and gets no warning,** even if a
  later comment marks it. A shop may well plate its holes.
- **A plating mark runs on to the tools that are written below it,** even past `;#@! TD`. Wording
  that the program doesn't know, such as `;NO COPPER`, is missed with no warning, and its tools stay
  under the mark before it.
- **A file that was cut short is still converted,** with only a warning that it has no `M30`.
- **A tool's depth, `Z`, is dropped with no warning,** as are feeds, speeds, machine settings and
  most comments.

A file is refused if it has arcs, circles, cutter compensation, `G87`, step-and-repeat patterns, a
moved origin, any `VER` but `VER,1`, or a command that the program doesn't know.

## How it decides

What the file declares is always followed, so a wrong declaration has to be corrected in the file.
The declarations are `INCH`, `METRIC`, `M70` to `M72`, `LZ`, `TZ`, `000.000`, and the comments
`;FILE_FORMAT=2:4` and `;FORMAT={…}`. If one can't be read in full, or two contradict each other,
the file is refused. If they leave nothing to guess, the file is converted, and evidence against it
is only a warning.

Otherwise the program tries what's left of the usual conventions, which are inch 2.3 to 2.5 and mm
3.2 to 4.4, with either kind of zeros omitted. A guess has to pass every check:

| Check | A reading fails if |
|-|-|
| digits | a number is too long for it |
| zeros | the coordinates still have zeros that it would omit |
| drills | a drill that's used is under 0.1 mm or over 10 mm, unless its size is from `--tool` |
| board | the holes and slots span more than the board |
| mounts | no one shift brings each mounting hole within 0.1 mm of a hole, in both X and Y. A single one isn't shifted |
| spread | the holes and slots span under a quarter of the board each way, there are four holes or more, and no mounting holes were given |
| spacing | another reading has over twice as many neighbouring holes at a common pitch. With any `--mount`, two readings that pass the other checks don't count against each other, even with `--pitch` |

[NOTES.md](NOTES.md) has the finer rules, including those for slots, tools and plating.

## What's proved

The compiler proves these rules for every input, within the limits that the next section gives.

- **Declarations.** None in the forms above is lost or made up, and the convention that's converted
  agrees with them all. If they give the unit, the digits and the zeros, or you choose a convention,
  the result is never a tie or another convention. Under `KEEP ZEROS`, no zero is added to a number.
- **Holes.** The converted file drills as many holes as the original, in the same order, each with
  the same tool. A missing coordinate repeats the previous one, and incremental steps add up.
- **Tool lists.** A line that sets a size before a `%`, such as `T2C0.8`, never picks the tool for a
  hole or a slot after that `%`. Nor does a tool's first `T` line, if no hole or slot has come
  between the `%` and the last `M48`, or the file's start. The same goes for `M95`. Naming a listed
  tool again with no size, as in `T2`, can pick it, even in a header.
- **Slots.** The converted file cuts the same slots as the original, in the same order among the
  holes. Each keeps its tool, its kind and all its points, in order. Slots and moves set the
  position, as holes do. No move becomes a cut: the converted file moves only to the start of a
  routed slot, with the tool up, and it leaves the tool up at the end.
- **Numbers.** A number with no point is read by putting its omitted zeros back, or for a size, by
  `--size-decimals` if you give it. The converted file begins by declaring `METRIC`. It gives each
  size, and both absolute coordinates of each hole and slot point, with a decimal point and with
  nothing rounded.
- **Doubtful sizes.** If a used tool's size begins with 0 and is short of its full digits, as `C040`
  is, the file is never converted by an `omit-leading` convention without `--size-decimals`.
- **Given sizes.** The converted file has each size from `--tool` exactly, whatever the convention,
  and no other size for that tool. Every hole's and slot's tool has a size there. Each size is
  either yours, or the original's for that tool, even if that is 0.
- **Ties.** Unless you choose, a reading is converted only if every usual convention that the file
  allows gives that same reading, or fails a check. One that fails only on spacing has lost to the
  very reading that's converted, and that can't happen if you give a mounting hole. No file is saved
  but the one made from that reading.
- **Checks.** A reading fits just if it passes the checks above. The zeros check doesn't count if
  the file declares its zeros, nor the drills check if the file declares its unit and each size has
  a point or `--size-decimals`. A reading that doesn't fit is converted only if you choose it, or
  there's nothing to guess. It doesn't matter which side of the board you give first, what order
  the mounting holes come in, or where two or more of them are measured from.
- **No needless doubt.** A tie has two or more different readings that fit, and "no convention fits"
  means that none did. Once its lines are accepted, a file with holes or slots gets a convention, a
  tie or "no convention fits", so long as the file allows a convention that can read it: yours if
  you choose, or else a usual one. The one exception is a doubtful size.

The program can read and write only the two files that you name. Every run checks that the output
isn't the original file, and it's proved that nothing is saved without that check. Every run also
checks that a comment that's kept has no line break, and that a slot that's written has a start, an
end and just one tool.

## What's only tested

The proofs don't say that a guess is right, or that a run can't crash. They take the meaning of a
file's text from `src/drilling.stet`, `src/statements.stet` and `src/numerals.stet`, and the checks
from `src/check_rules.stet`. Those are our own account of Excellon, and haven't been compared with a
real machine or real files.

These things are tested, and not proved:

- Comments about plating are kept where they can be, and mark no hole or slot the other way.
- The spacing check counts the holes at a pitch correctly. The last three proved rules take those
  counts on trust, so a miscount could turn a tie into a guess.
- What you type, such as the `T2=0.8mm` of `--tool`, is read correctly.
- The exit code, the report and its warnings are right. The counts by tool behind the report are
  proved.
- A good file's lines are accepted, and a bad line, such as an arc or a hole after `M30`, is refused.
- The converted file writes each cut with `G01`, ends with its one `M30`, and has no stray command
  or second declaration. It lists the tools from `--tool` in order.
- Converting a converted file gives the same holes and slots again.
- A size of all zeros, such as `C000`, counts as doubtful.

The tests also write made-up boards in every usual convention and compare each hole that comes back,
compare mixes of holes, slots and moves with a model, damage files to look for crashes, cut the
power during a save, and convert panels of 200,000 holes and of 50,000 slots.

To run the proofs and the tests, use `stet prove --thorough` and `stet test --thorough --scripts`.
