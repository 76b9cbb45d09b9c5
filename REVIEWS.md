# Reviews

## 2027-01-08, at dca002d

In the files below, each space stands for a line break.

### Bugs, worst first

1. **One mounting hole at the origin gives a board ten times too small, with no warning.**
   - Input: `INCH,TZ T1C.04 X0Y0 X36000 Y26000 X0 X3000Y13000 X13000 X23000 X33000 M30`, with the
     true facts `--board 4x3in --mount 0,0in`. It's inch 2.4, with a row of holes an inch apart.
   - Right answer: no file, as with `--board` alone (exit 1), or at least the warning that the guess
     is weak. A hole at 0,0 is there under every convention, so it's no evidence for any of them.
     Adding `--mount 3.6,2.6in` gives the true reading, which spans 91.44 x 66.04 mm.
   - It did: exit 0, no warning, and a file in `inch-2.5-omit-leading`, which spans 9.144 x 6.604
     mm. The table says that this reading fails nothing. README.md and NOTES.md do say that any
     `--mount` turns off the spread check and the warning, so those rules are part of the bug.

2. **Free text such as `;PTH` is ignored, and its holes are marked the other way.**
   - Input: `M48 METRIC ;TYPE=NON_PLATED T1C3.2 ;PTH T2C0.8 % T1 X5.0Y5.0 T2 X10.0Y10.0 M30`.
   - Right answer: no comment about plating is kept, and both get a warning, as happens with
     `;Plated holes` or `;NPTH`. PTH means plated through hole. See rule 8 in NOTES.md, and
     README.md: free text about plating "always means that none is kept".
   - It did: exit 0, no warning, and both `T01C3.200` and `T02C0.800` under `;TYPE=NON_PLATED`.
     Likewise, a tool under `;NON-PTH`, `;TYPE=NO_PLATE` or the one line `;DO NOT PLATE` is written
     under an earlier `;TYPE=PLATED`.

### For the owner to decide

Each follows README.md or NOTES.md, but could hurt. The first three exit with 0 and no warning.

- **Should a list of tools with no sizes pick the last one?** With `--tool T1=0.8mm --tool
  T2=3.2mm`, `METRIC T1F200S65 T2F200S65 % X1.0Y1.0 T2 X5.0Y5.0 M30` drills its first hole with T2.
  So does the header `M48 METRIC T1 T2 %`. With `M48` before the first file, or with sizes in its
  list, it's refused: "this hole has no tool". You called this a bug for a list with sizes.
- **Should a plating comment between the `%` and the first hole count as among the holes?**
  `M48 METRIC ;TYPE=PLATED T1C0.8 T2C3.2 % ;TYPE=NON_PLATED T3C4.0 X1.0Y1.0 T2 X5.0Y5.0 M30` writes
  T2 as plated, though it drills under `NON_PLATED`. With a hole before that comment, none is kept.
- **Should a tool that's first listed in the body get the header's last mark?** In `M48 METRIC
  ;TYPE=PLATED T1C0.8 ;TYPE=NON_PLATED T2C3.2 % T1 X1.0Y1.0 T3C1.0 X2.0 T2 X5.0Y5.0 M30`, no comment
  reaches T3, but it's written as unplated. For a `--tool` tool, no mark is made up.
- **Is a size of 0 a size?** `T1C0` in a metric file with decimal points is converted as
  `T01C0.000`, with a warning, and `--tool` is refused for it. Nor can it fill in an empty `T1C`.
- **These were settled earlier, and still give a doubtful file.** Under `INCH,TZ,00.0000`, `C125` is
  a 0.3175 mm drill, and under `METRIC,TZ,000.000`, `X20` after `X10.5` is 0.020 mm, both with no
  warning. A tool's depth, as in `T1C.8Z-0.5`, is dropped silently. A file that's cut off in the
  middle of `Y28000` gets a hole at `Y28`, with just the warning that there's no `M30`.

### What else was tried

- The 24 given cases all match.
- 6,000 made-up boards were compared with a separate model. They had every usual convention, holes,
  both kinds of slot, moves, repeats, steps, `--tool` and three kinds of line end. None came out
  wrong with `--choose`, two mounting holes or the board's size alone. With no facts, 3 of 977 did,
  each with its warning. With the board and one mounting hole, 1 of 1,046 did, which is bug 1. Each
  converted file converted to itself, and a damaged copy of each board caused no panic.
- 21 odd or extreme values of `--tool` were each written exactly, or refused.
- The original survived `-o` by its own name, a link, a hard link and a linked folder. An empty
  file, a file repeated twice, a full output and a pipe into the program itself were each reported.
  `-o /dev/stdout` puts the report after the converted file, so that pipe is refused.
- A million holes took 5 s, 60,000 stacked holes with near-miss mounts 4 s, and 200,000 holes with
  999 `--tool` options under 1 s.

## 2027-01-08, second review, at baced44

The code is as it was, so both bugs above are still open. Each space in a file is a line break.

### Bugs, worst first

1. **Two true mounting holes give a board ten times too large, with no warning.**
   - Input: `METRIC,TZ T1C3.2 X5000Y5000 X55000 T2C0.3 X20000Y10000 R3X500 T3C1.0 X30000Y20000
     X35000 M30`, with `--mount 5,5mm --mount 55,5mm`. It's mm 3.3, with the two mounting holes,
     four vias 0.5 mm apart, and a part whose leads are 5 mm apart.
   - Right answer: `mm-3.3-omit-leading`, or no file, or at the least a warning. That reading has
     both mounting holes just where they were given, and spans 50 x 15 mm. Adding `--board 60x30mm`
     gives it.
   - It did: exit 0, no warning, and a file in `mm-3.2-omit-leading`, which spans 500 x 150 mm. It
     takes the part's leads for the mounting holes, `shifted 295,195`, and fails the true reading,
     whose mounts are `found`, on spacing alone. With no facts it makes the same guess, but warns
     "confirm it with --board or --mount", so following that advice only removes the warning.
   - README.md allows a wrong guess at an uncommon pitch, but calls two mounting holes the best
     evidence, so its rules are part of the bug. The counts below show that four can fail too.

2. **A tool that's marked in the header and sized in the body is marked the other way.**
   - Input: `M48 METRIC ;TYPE=PLATED T1F200S65 ;TYPE=NON_PLATED T2F200S65 % T1C0.8 X1.0Y1.0 T2C3.2
     X5.0Y5.0 M30`.
   - Right answer: T1 under `;TYPE=PLATED`, as in the original, or no marks and a warning for each,
     as happens when the sizes come from `--tool`. See rule 8 in NOTES.md.
   - It did: exit 0, no warning, and `;TYPE=PLATED ;TYPE=NON_PLATED T01C0.800 T02C3.200`, so T1's
     hole is unplated. A header with plain `T1` and `T2` does the same. So does a mixed one: in
     `M48 METRIC ;TYPE=PLATED T1C0.8 T3F200S65 ;TYPE=NON_PLATED T2C3.2 % T1 X1.0Y1.0 T3C1.0 X2.0 T2
     X5.0Y5.0 M30`, T3 is written as unplated. Unlike in the question above, the original marks it.

3. **The first review's bug 1 doesn't need the mounting hole to be at the origin.**
   - Input: `INCH,TZ T1C.04 X2000Y2000 X38000 Y28000 X2000 X5000Y20000 R3X5000 M30`, with the true
     facts `--board 4x3in --mount 0.2,0.2in`. It's inch 2.4, with a row of holes half an inch apart.
   - Right answer: `inch-2.4-omit-leading`, or no file, as with `--board` alone, or a warning. The
     mounting hole is `found` in both readings, so it's no evidence for either.
   - It did: exit 0, no warning, and a file in `inch-2.5-omit-leading`, which spans 9.144 x 6.604
     mm in place of 91.44 x 66.04. It takes the hole at 2,2 inches for the mounting hole.

### For the owner to decide

All but the last exit with 0.

- **Should a short size be doubtful when trailing zeros are omitted, too?** In `M48 INCH,LZ,00.0000
  T1C0032 % T1 X01Y01 M30`, the drill is 8.128 mm with no warning, though 32 mils is far likelier.
  With `TZ`, the same size is refused until `--size-decimals` is given.
- **Should an operator's message be read as a comment is?** `M47,NON-PLATED HOLES` before a tool's
  holes is dropped with no warning, and that tool stays under the header's `;TYPE=PLATED`.
  `M47,INCREMENTAL` is dropped silently too, though `;INCREMENTAL` gets a warning.
- **Should a mark end where the original ends it?** If `;#@! TD`, which deletes the attributes, comes
  between a `NonPlated` tool and the next, it's dropped, and the next tool is written as unplated.
  And a comment at the end of a tool's own line, as in `T2C3.2 ;TYPE=NON_PLATED`, is written as a
  heading, so it also marks the tools below. Neither gets a warning.
- **Should a file that says it has both kinds of hole keep its marks?** The comment
  `; #@! TF.FileFunction,MixedPlating,1,2` lacks the word `PLATED`, so every tool loses its own
  `Plated` or `NonPlated` mark, with warnings, though each could have been kept.
- **Is a slow "no convention fits" acceptable with many mounting holes?** On a grid of 202,500 holes,
  22 mounts of which two just missed took 38 s, and 102 were stopped after a minute. Two that missed
  took under 1 s. A real board is unlikely to meet this.

### What else was tried

- 2,000 made-up boards had parts in rows and grids, at pitches from 0.5 to 25.4 mm, and half took
  their sizes from `--tool`. Fine pitches were commoner than on old boards. Each ran with six sets
  of true facts, and no wrong file had a warning:

  | Facts | Right | Undecided | Wrong |
  |-|-|-|-|
  | the board, and two mounts on one side | 2,000 | 0 | 0 |
  | one mount, with the board or without | 1,967 | 30 | 3 |
  | two mounts on one side | 1,905 | 66 | 29 |
  | two mounts at opposite corners | 1,947 | 35 | 18 |
  | four mounts | 1,981 | 15 | 4 |

- The original survived being read through `/dev/stdin`, being appended to through `/dev/stdout`,
  and `-o` given twice or with a trailing slash. A dangling link, a 254-byte name and names that
  aren't UTF-8 worked. Two runs that saved to one file at once never mixed it, in 50 tries.
- Late declarations, second headers, codes on a hole's line, repeats across a tool change, and moves
  before holes all followed NOTES.md.
- Lengths at the 1,000 km limit, and conventions from 0.0 to 9.9, caused no panic. A route of 300,000
  cuts, 20,000 tools, 50,000 plating comments and a 10 MB line each took under 1 s.
