# Reviews

## 2027-01-08, at dca002d

In the files below, each space stands for a line break.

### Bugs, worst first

1. **One mounting hole at the origin gives a board ten times too small, with no warning.**
   - Input: `INCH,TZ T1C.04 X0Y0 X36000 Y26000 X0 X3000Y13000 X13000 X23000 X33000 M30`, with the
     true facts `--board 4x3in --mount 0,0in`. It's inch 2.4, with a row of holes an inch apart.
   - Right answer: no file, as with `--board` alone (exit 1), or at least the warning that the guess
     is weak. A hole at 0,0 is there under every convention, so it's no evidence for any of them.
     Adding `--mount 3.6,2.6in` gives the true reading, which spans 91.44 x 66.04 mm.
   - It did: exit 0, no warning, and a file in `inch-2.5-omit-leading`, which spans 9.144 x 6.604
     mm. The table says that this reading fails nothing. README.md and NOTES.md do say that any
     `--mount` turns off the spread check and the warning, so those rules are part of the bug.

2. **Free text such as `;PTH` is ignored, and its holes are marked the other way.**
   - Input: `M48 METRIC ;TYPE=NON_PLATED T1C3.2 ;PTH T2C0.8 % T1 X5.0Y5.0 T2 X10.0Y10.0 M30`.
   - Right answer: no comment about plating is kept, and both get a warning, as happens with
     `;Plated holes` or `;NPTH`. PTH means plated through hole. See rule 8 in NOTES.md, and
     README.md: free text about plating "always means that none is kept".
   - It did: exit 0, no warning, and both `T01C3.200` and `T02C0.800` under `;TYPE=NON_PLATED`.
     Likewise, a tool under `;NON-PTH`, `;TYPE=NO_PLATE` or the one line `;DO NOT PLATE` is written
     under an earlier `;TYPE=PLATED`.

### For the owner to decide

Each follows README.md or NOTES.md, but could hurt. The first three exit with 0 and no warning.

- **Should a list of tools with no sizes pick the last one?** With `--tool T1=0.8mm --tool
  T2=3.2mm`, `METRIC T1F200S65 T2F200S65 % X1.0Y1.0 T2 X5.0Y5.0 M30` drills its first hole with T2.
  So does the header `M48 METRIC T1 T2 %`. With `M48` before the first file, or with sizes in its
  list, it's refused: "this hole has no tool". You called this a bug for a list with sizes.
- **Should a plating comment between the `%` and the first hole count as among the holes?**
  `M48 METRIC ;TYPE=PLATED T1C0.8 T2C3.2 % ;TYPE=NON_PLATED T3C4.0 X1.0Y1.0 T2 X5.0Y5.0 M30` writes
  T2 as plated, though it drills under `NON_PLATED`. With a hole before that comment, none is kept.
- **Should a tool that's first listed in the body get the header's last mark?** In `M48 METRIC
  ;TYPE=PLATED T1C0.8 ;TYPE=NON_PLATED T2C3.2 % T1 X1.0Y1.0 T3C1.0 X2.0 T2 X5.0Y5.0 M30`, no comment
  reaches T3, but it's written as unplated. For a `--tool` tool, no mark is made up.
- **Is a size of 0 a size?** `T1C0` in a metric file with decimal points is converted as
  `T01C0.000`, with a warning, and `--tool` is refused for it. Nor can it fill in an empty `T1C`.
- **These were settled earlier, and still give a doubtful file.** Under `INCH,TZ,00.0000`, `C125` is
  a 0.3175 mm drill, and under `METRIC,TZ,000.000`, `X20` after `X10.5` is 0.020 mm, both with no
  warning. A tool's depth, as in `T1C.8Z-0.5`, is dropped silently. A file that's cut off in the
  middle of `Y28000` gets a hole at `Y28`, with just the warning that there's no `M30`.

### What else was tried

- The 24 given cases all match.
- 6,000 made-up boards were compared with a separate model. They had every usual convention, holes,
  both kinds of slot, moves, repeats, steps, `--tool` and three kinds of line end. None came out
  wrong with `--choose`, two mounting holes or the board's size alone. With no facts, 3 of 977 did,
  each with its warning. With the board and one mounting hole, 1 of 1,046 did, which is bug 1. Each
  converted file converted to itself, and a damaged copy of each board caused no panic.
- 21 odd or extreme values of `--tool` were each written exactly, or refused.
- The original survived `-o` by its own name, a link, a hard link and a linked folder. An empty
  file, a file repeated twice, a full output and a pipe into the program itself were each reported.
  `-o /dev/stdout` puts the report after the converted file, so that pipe is refused.
- A million holes took 5 s, 60,000 stacked holes with near-miss mounts 4 s, and 200,000 holes with
  999 `--tool` options under 1 s.
