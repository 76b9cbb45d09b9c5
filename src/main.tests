// These tests run the real main on a simulated machine.
import server/scenarios {
  CommandResult, check_all_or_nothing, check_concurrent, read_file, run_command, write_file,
}
import ./length { Unit }
import ./samples { header_board, spaced_body, two_ways, with_line_breaks }

fn with_program(scene: fn()) { scenarios.run(main, autostart: false, scene) }

fn run_on(text: Str, options: Str) -> CommandResult {
  write_file("a.drl", text)
  run_command("a.drl {options}")
}

// Converts a.drl to out.drl. A space in the file stands for a line break.
fn convert(spaced: Str, options: Str = "") -> CommandResult {
  convert_verbatim(with_line_breaks("{spaced} "), options)
}

// Does the same for a file that has real spaces.
fn convert_verbatim(text: Str, options: Str = "") -> CommandResult {
  run_on(text, "-o out.drl {options}")
}

// Runs as `convert` does, but with no -o.
fn report_on(spaced: Str, options: Str = "") -> CommandResult {
  run_on(with_line_breaks("{spaced} "), options)
}

fn has_output() -> Bool { read_file("out.drl") is not none }

fn output() -> Text { read_file("out.drl") else panic("a file was written") }

fn expect_output_converts_to_itself() {
  expect run_command("out.drl -o again.drl").exit_code == 0
  expect read_file("again.drl") == output()
}

fn refused(message: Str) -> CommandResult {
  CommandResult { exit_code: 2, stderr: "drillscale: {message}\n" }
}

fn tied(stdout: Str) -> CommandResult {
  stderr = "drillscale: several conventions fit, so nothing was converted\n"
  CommandResult { exit_code: 1, stdout, stderr }
}

test "a file is converted, with a count by tool and the evidence" with scenarios {
  with_program(() => {
    known = "--board 4x3in --mount 0,0in --mount 3.6,2.6in"
    expect convert("INCH,TZ T9C.04 {header_board}", known) == CommandResult {
      stdout: """
        Convention: inch-2.4-omit-leading (inferred: no other way of placing the holes fits)

        tool   diameter (mm)  holes
        T09    1.016              0
        T01    0.8128             4
        T02    3.175              4
        total                     8

        Declared:        INCH,TZ (line 1)
        Board:           101.600x76.200mm
        Mounting holes:  0.000,0.000mm; 91.440,66.040mm
        Pitches:         the common ones

        convention             drills (mm)     span (mm)      mounts             at a pitch  fails
        inch-2.4-omit-leading  0.813 to 3.175  91.44 x 66.04  shifted 5.08,5.08  3 of 7      nothing
        inch-2.5-omit-leading  0.081 to 0.318  9.144 x 6.604  missing            0 of 7      drills, mounts, spacing
        inch-2.3-omit-leading  8.128 to 31.75  914.4 x 660.4  missing            0 of 7      drills, board, mounts, spacing

        drills:   a drill is under 0.1 mm or over 10 mm
        board:    the holes don't fit on the board
        mounts:   the mounting holes aren't there
        spacing:  another reading has far more holes at a common pitch

        """,
    }

    expect output().ends_with("X96.520Y71.120\nX5.080Y71.120\nM30\n")
  })
}

test "a tie writes nothing until a convention is chosen" with scenarios {
  with_program(() => {
    run = convert(two_ways, "--board 20x20mm")
    expect run.exit_code == 1 and not has_output()
    expect run.stderr == "drillscale: several conventions fit, so nothing was converted\n"
    expect run.stdout.starts_with("""
      Undecided: 2 readings fit equally. Give more facts about the board, or choose one.

                                      hole on line 2 (mm)  its drill (mm)
      --choose inch-2.4-omit-leading  X5.080 Y5.080        1.016
      --choose mm-3.3-omit-leading    X2.000 Y2.000        0.400

      """)

    expect convert(two_ways, "--board 20x20mm --choose mm-3.3-omit-leading").exit_code == 0
    expect output()
      == "M48\nFMAT,2\nMETRIC\nT01C0.400\n%\nG90\nG05\nT01\n"
        + "X2.000Y2.000\nX4.000Y2.000\nX6.000Y2.000\nX8.000Y2.000\nM30\n"
  })
}

test "if nothing fits, an earlier output is left alone" with scenarios {
  with_program(() => {
    write_file("out.drl", "earlier")
    run = convert(header_board, "--board 1x1mm")
    expect run.exit_code == 1 and output() == "earlier"
    expect run.stdout.contains("\ninch-2.4-omit-leading: the holes don't fit on the board\n")
  })
}

test "a declaration is followed against the evidence, with a warning" with scenarios {
  with_program(() => {
    text = "METRIC,TZ,000.000 {header_board}"
    run = convert(text, "--mount 0.2,0.2in")
    expect run.exit_code == 0 and output().contains("\nX2.000Y2.000\n")
    expect run.stdout.starts_with("Convention: mm-3.3-omit-leading (declared by the file)\n")
    expect run.stdout.contains("\nWarning: as converted, the mounting holes aren't there\n")
    expect report_on(text, "--choose inch-2.4-omit-leading")
      == refused("a.drl: --choose inch-2.4-omit-leading contradicts what the file declares")
  })
}

test "with no facts and no output, it reports its guess and says what's missing" with scenarios {
  with_program(() => {
    run = report_on(header_board)
    expect run.exit_code == 0 and run.stdout.contains("Warning: this guess rests on the file alone")
    expect run.stderr == "drillscale: add -o FILE to write the converted file\n"
  })
}

test "bad input and bad options are refused" with scenarios {
  with_program(() => {
    expect run_command("missing") == refused(`"missing": no such file or folder`)
    expect convert_verbatim("") == refused("a.drl: there are no holes in it")
    expect convert("T1C.1 X1Y1 M25") == refused("a.drl:3: M25 isn't supported here")
    expect convert(two_ways, "--choose mm") == refused("a.drl:1: a number doesn't fit mm")
    expect convert(two_ways, "--mount 1,1in --mount 25.4,25.4mm")
      == refused("two --mount holes are in the same place (see --help)")
    expect convert(two_ways, "--board 4x3").exit_code == 2
  })
}

test "a refusal gives the file's own name" with scenarios {
  with_program(() => {
    write_file("bad", "M25")
    expect run_command("bad") == refused("bad:1: M25 isn't supported here")
  })
}

test "the output can't be the original, or in a folder that isn't there" with scenarios {
  with_program(() => {
    expect run_on(header_board, "-o ./a.drl") == refused("--out is the drill file itself")
    expect read_file("a.drl") == header_board
    expect run_on(header_board, "-o nowhere/out").exit_code == 3
    expect read_file("a.drl") == header_board
  })
}

test "whatever fails, the converted file is whole or isn't there" with scenarios {
  with_program(() => {
    write_file("header", header_board)
    check_all_or_nothing("header --board 4x3in -o out")
  })
}

test "two runs that write one file act as if one ran after the other" with scenarios {
  with_program(() => {
    write_file("header", header_board)
    write_file("two", two_ways)
    check_concurrent("header -o out", "two --board 10x10mm -o out")
  })
}

test "tool sizes in mils can be read apart from the coordinates" with scenarios {
  with_program(() => {
    text = "T1C035 X01Y0125 X011 X012 X013 T2C.125 X038Y028 M30"
    unread = convert(text, "--board 4x3in")
    expect unread.exit_code == 1 and unread.stdout.contains("give --size-decimals\n")
    expect convert(text, "--board 4x3in --size-decimals 3").exit_code == 0
    expect output().contains("T01C0.889\nT02C3.175\n%\nG90\nG05\nT01\nX25.400Y31.750\n")
  })
}

test "a tie over a tool's size shows a hole that it drills" with scenarios {
  with_program(() => {
    text = "METRIC,TZ T1C1. X1.Y1. T2C800 X2. M30"
    shown = report_on(text).stdout
    expect shown.contains("--choose mm-3.2-omit-leading  X2.000 Y1.000        8.000\n")
    expect shown.contains("--choose mm-3.3-omit-leading  X2.000 Y1.000        0.800\n")
  })
}

test "a comment that declares incremental coordinates is followed in full" with scenarios {
  with_program(() => {
    comment = `;FORMAT={2:4/ INCREMENTAL / INCH / SUPPRESS LEADING ZEROS}`
    run = convert_verbatim("{comment}\n{two_ways}", "--board 10x10mm")
    expect run.exit_code == 0
    expect run.stdout.starts_with("Convention: inch-2.4-omit-leading (declared by the file)\n")
    expect output()
      == "M48\nFMAT,2\nMETRIC\nT01C1.016\n%\nG90\nG05\nT01\n"
        + "X5.080Y5.080\nX15.240Y5.080\nX30.480Y5.080\nX50.800Y5.080\nM30\n"
  })
}

test "the evidence shows the pitches, unshifted mounting holes and unreadable conventions"
    with scenarios {
  with_program(() => {
    text = "INCH,TZ T1C.04 X100000Y2000 X101000 M30"
    expect report_on(text, "--mount 10,0.2in --pitch 0.1in").stdout.ends_with("""
      Pitches:         2.540mm

      convention             drills (mm)     span (mm)  mounts   at a pitch  fails
      inch-2.4-omit-leading  1.016 to 1.016  2.54 x 0   found    1 of 1      nothing
      inch-2.5-omit-leading  1.016 to 1.016  0.254 x 0  missing  0 of 1      mounts
      inch-2.3-omit-leading  -               -          -        -           digits (line 3)

      mounts:  the mounting holes aren't there
      digits:  a number doesn't fit this convention

      """)
  })
}

test "if no usual convention can read a file, another can still be chosen" with scenarios {
  with_program(() => {
    text = "T1C.8 X123456789Y1 M30"
    run = convert(text)
    expect run.exit_code == 1 and not has_output()
    expect run.stdout.starts_with("Undecided: no convention fits.")
    expect convert(text, "--choose mm-3.6-omit-leading").exit_code == 0
    expect output().contains("\nX123.456789Y0.000001\n")
  })
}

test "a short size with a leading zero is refused until its decimals are given" with scenarios {
  with_program(() => {
    text = "M48 INCH,TZ,00.0000 T1C040 % T1 X10000Y10000 X20000 M30"
    expect convert(text) == refused(
      "a.drl:3: this size begins with a zero that inch-2.4-omit-leading "
        + "omits, so give --size-decimals"
    )
    expect not has_output()
    expect convert(text, "--size-decimals 3").exit_code == 0
    expect output().contains("\nT01C1.016\n")
  })
}

test "a size may have leading zeros if it has all its digits, or is never used" with scenarios {
  with_program(() => {
    tools = "T1C000400 T2C1250 T3C040"
    text = "M48 INCH,TZ,00.0000 {tools} % T1 X10000Y10000 T2 X20000 M30"
    run = convert(text)
    expect run.exit_code == 0 and not run.stdout.contains("Warning")
    expect output().contains("\nT01C1.016\nT02C3.175\nT03C0.1016\n")
  })
}

test "unplated holes aren't left under an earlier comment that says plated" with scenarios {
  with_program(() => {
    header = "M48 METRIC ;TYPE=PLATED T1C0.8 T2C3.2 %"
    text = "{header} T1 X1.0Y1.0 ;TYPE=NON_PLATED T2 X5.0Y5.0 M30"
    run = convert(text)
    expect run.exit_code == 0
    expect output().contains("\nMETRIC\nT01C0.800\nT02C3.200\n%\n")
    lost = "this comment about plating isn't kept with its holes"
    expect run.stdout.contains("\n\nWarning: line 3: {lost}\nWarning: line 9: {lost}\n\n")
  })
}

test "the report shows a shift that puts no mounting hole exactly on its hole" with scenarios {
  with_program(() => {
    text = "METRIC T1C3.2 X14000Y14000 X106000Y86000 M30"
    run = convert(text, "--mount 4.1,4.1mm --mount 95.9,75.9mm")
    expect run.exit_code == 0
    expect run.stdout.contains("\nmm-3.3-omit-leading   3.2 to 3.2   92 x 72     shifted 10,10  ")
  })
}

test "a guess from the board's size gets a warning, unless it has two mounting holes"
    with scenarios {
  with_program(() => {
    holes = "T1C.125 X2000Y2000 X38000 Y28000 X2000 M30"
    warning = "Warning: this guess rests on the board's size, so confirm it with two --mount holes"
    expect report_on("INCH,TZ {holes}", "--board 4x3in").stdout
      .contains(" 4\n\n{warning}\n\nDeclared:")
    for (heading, rest) in [
      ("INCH,TZ", "--mount 0.2,0.2in --mount 3.8,2.8in"),
      ("INCH,TZ", "--choose inch-2.4-omit-leading"),
      ("INCH,TZ,00.0000", ""),
    ] {
      run = report_on("{heading} {holes}", "--board 4x3in {rest}")
      expect run.exit_code == 0 and not run.stdout.contains("Warning")
    }
  })
}

test "a drilled slot is counted, and moves the hole after it" with scenarios {
  with_program(() => {
    text = "M48 METRIC T1C0.8 T2C1.2 % T1 X10.0Y10.0 X12.54 T2 X20.0G85X25.0 Y15.0 M30"
    expect convert(text) == CommandResult {
      stdout: """
        Convention: mm (declared by the file)

        tool   diameter (mm)  holes  slots
        T01    0.800              2      0
        T02    1.200              1      1
        total                     3      1

        Declared:        METRIC (line 2)
        Board:           not given
        Mounting holes:  not given
        Pitches:         the common ones

        convention  drills (mm)  span (mm)  mounts  at a pitch  fails
        mm          0.8 to 1.2   15 x 5     -       1 of 1      nothing

        """,
    }

    expect spaced_body(output())
      == "T01 X10.000Y10.000 X12.540Y10.000 T02 X20.000Y10.000G85X25.000Y10.000 X25.000Y15.000 M30"
  })
}

test "a slot counts for the span, and its tool is used" with scenarios {
  with_program(() => {
    text = "M48 INCH,TZ T1C.032 T2C.06 % T1 X10000Y10000 X13500 Y12500 X10000 T2 "
      + "X30000Y5000G85Y25000 M30"
    expect convert(text, "--board 4x3in") == CommandResult {
      stdout: """
        Convention: inch-2.4-omit-leading (inferred: no other way of placing the holes fits)

        tool   diameter (mm)  holes  slots
        T01    0.8128             4      0
        T02    1.524              0      1
        total                     4      1

        Warning: this guess rests on the board's size, so confirm it with two --mount holes

        Declared:        INCH,TZ (line 2)
        Board:           101.600x76.200mm
        Mounting holes:  not given
        Pitches:         the common ones

        convention             drills (mm)     span (mm)    mounts  at a pitch  fails
        inch-2.4-omit-leading  0.813 to 1.524  50.8 x 50.8  -       0 of 4      nothing
        inch-2.3-omit-leading  0.813 to 1.524  508 x 508    -       0 of 4      board
        inch-2.5-omit-leading  0.813 to 1.524  5.08 x 5.08  -       0 of 4      spread

        board:   the holes don't fit on the board
        spread:  the holes span under a quarter of the board each way

        """,
    }
  })
}

test "a file may have only routed slots" with scenarios {
  with_program(() => {
    text = "M48 ;FILE_FORMAT=2:4 INCH,LZ T1C.05 % T1 G00X01Y01 M15 G01X012 Y015 M16 G00X02 M15 "
      + "G01Y01 M16 M17 G00X0Y0 M30"
    expect convert(text) == CommandResult {
      stdout: """
        Convention: inch-2.4-omit-trailing (declared by the file)

        tool   diameter (mm)  holes  slots
        T01    1.270              0      2
        total                     0      2

        Declared:        FILE_FORMAT=2:4 (line 2); INCH,LZ (line 3)
        Board:           not given
        Mounting holes:  not given
        Pitches:         the common ones

        convention              drills (mm)   span (mm)    mounts  at a pitch  fails
        inch-2.4-omit-trailing  1.27 to 1.27  25.4 x 12.7  -       0 of 0      nothing

        """,
    }

    expect spaced_body(output())
      == "T01 G00X25.400Y25.400 M15 G01X30.480Y25.400 G01X30.480Y38.100 M16 G05 G00X50.800Y38.100 "
        + "M15 G01X50.800Y25.400 M16 G05 M30"
  })
}

test "a tie shows a slot if no hole tells the readings apart" with scenarios {
  with_program(() => {
    text = "M48 METRIC,TZ T1C1.0 % T1 X1.0Y1.0 X2.0Y1.0G85X5000 M30"
    expect convert(text, "--board 60x20mm") == tied("""
      Undecided: 3 readings fit equally. Give more facts about the board, or choose one.

                                    slot on line 7 (mm)  its drill (mm)
      --choose mm-3.2-omit-leading  X50.000 Y1.000       1.000
      --choose mm-3.3-omit-leading  X5.000 Y1.000        1.000
      --choose mm-3.4-omit-leading  X0.500 Y1.000        1.000

      Declared:        METRIC,TZ (line 2)
      Board:           60.000x20.000mm
      Mounting holes:  not given
      Pitches:         the common ones

      convention           drills (mm)  span (mm)  mounts  at a pitch  fails
      mm-3.2-omit-leading  1 to 1       49 x 0     -       0 of 0      nothing
      mm-3.3-omit-leading  1 to 1       4 x 0      -       0 of 0      nothing
      mm-3.4-omit-leading  1 to 1       1.5 x 0    -       0 of 0      nothing
      mm-4.2-omit-leading  1 to 1       49 x 0     -       0 of 0      nothing
      mm-4.3-omit-leading  1 to 1       4 x 0      -       0 of 0      nothing
      mm-4.4-omit-leading  1 to 1       1.5 x 0    -       0 of 0      nothing

      """)

    expect not has_output()
  })
}

test "a slot isn't a mounting hole" with scenarios {
  with_program(() => {
    text = "M48 METRIC T1C3.2 % T1 X5.0Y5.0 X95.0Y75.0G85X97.0 M30"
    expect convert(text, "--mount 5,5mm --mount 95,75mm") == CommandResult {
      stdout: """
        Convention: mm (declared by the file)

        tool   diameter (mm)  holes  slots
        T01    3.200              1      1
        total                     1      1

        Warning: as converted, the mounting holes aren't there

        Declared:        METRIC (line 2)
        Board:           not given
        Mounting holes:  5.000,5.000mm; 95.000,75.000mm
        Pitches:         the common ones

        convention  drills (mm)  span (mm)  mounts   at a pitch  fails
        mm          3.2 to 3.2   92 x 70    missing  0 of 0      mounts

        mounts:  the mounting holes aren't there

        """,
    }
  })
}

test "steps add up through slots and moves" with scenarios {
  with_program(() => {
    text = "M48 METRIC T1C1.0 % G91 T1 X10.0Y10.0 X5.0G85X3.0Y2.0 G00X50.0 G00X-49.0 M15 G01X2.0"
      + " M16 G05 Y4.0 M30"
    expect convert(text) == CommandResult {
      stdout: """
        Convention: mm (declared by the file)

        tool   diameter (mm)  holes  slots
        T01    1.000              2      2
        total                     2      2

        Declared:        METRIC (line 2)
        Board:           not given
        Mounting holes:  not given
        Pitches:         the common ones

        convention  drills (mm)  span (mm)  mounts  at a pitch  fails
        mm          1 to 1       11 x 6     -       0 of 0      nothing

        """,
    }

    expect spaced_body(output())
      == "T01 X10.000Y10.000 X15.000Y10.000G85X18.000Y12.000 G00X19.000Y12.000 M15 "
        + "G01X21.000Y12.000 M16 G05 X21.000Y16.000 M30"
  })
}

test "a hole in route mode is refused" with scenarios {
  with_program(() => {
    text = "M48 METRIC T1C1.0 % T1 G00X1.0Y1.0 M15 G01X4.0 M16 X9.0Y9.0 M30"
    expect convert(text) == refused("a.drl:10: a hole can't come in route mode, which G05 ends")
    expect not has_output()
  })
}

test "a slot's tool can have a doubtful size" with scenarios {
  with_program(() => {
    text = "M48 INCH,TZ,00.0000 T1C.032 T2C040 % T1 X10000Y10000 T2 X20000G85X21000 M30"
    expect convert(text) == refused(
      "a.drl:4: this size begins with a zero that inch-2.4-omit-leading "
        + "omits, so give --size-decimals"
    )

    expect not has_output()
  })
}

const sizeless = "% T1 X2000Y2000 X38000 Y28000 X2000 T2 X10000Y10000 X11000 X12000 X13000 M30"

test "a file with no sizes is converted with those that are given" with scenarios {
  with_program(() => {
    known = "--board 4x3in --mount 0.2,0.2in --mount 3.8,2.8in"
    expect convert(sizeless, "--tool T2=0.8mm --tool T01=0.125in {known}") == CommandResult {
      stdout: """
        Convention: inch-2.4-omit-leading (inferred: no other way of placing the holes fits)

        tool   diameter (mm)  holes
        T01    3.175              4
        T02    0.800              4
        total                     8

        Declared:        nothing
        Board:           101.600x76.200mm
        Mounting holes:  5.080,5.080mm; 96.520,71.120mm
        Pitches:         the common ones
        Tool sizes:      T01=3.175mm; T02=0.800mm

        convention              drills (mm)   span (mm)      mounts   at a pitch  fails
        inch-2.4-omit-leading   0.8 to 3.175  91.44 x 66.04  found    3 of 7      nothing
        inch-2.5-omit-leading   0.8 to 3.175  9.144 x 6.604  missing  0 of 7      mounts, spacing
        mm-3.3-omit-leading     0.8 to 3.175  36 x 26        missing  0 of 7      mounts, spacing
        mm-3.4-omit-leading     0.8 to 3.175  3.6 x 2.6      missing  0 of 7      mounts, spacing
        mm-4.3-omit-leading     0.8 to 3.175  36 x 26        missing  0 of 7      mounts, spacing
        mm-4.4-omit-leading     0.8 to 3.175  3.6 x 2.6      missing  0 of 7      mounts, spacing
        inch-2.3-omit-leading   0.8 to 3.175  914.4 x 660.4  missing  0 of 7      board, mounts, spacing
        mm-3.2-omit-leading     0.8 to 3.175  360 x 260      missing  0 of 7      board, mounts, spacing
        mm-4.2-omit-leading     0.8 to 3.175  360 x 260      missing  0 of 7      board, mounts, spacing
        inch-2.3-omit-trailing  0.8 to 3.175  711.2 x 457.2  missing  0 of 7      zeros, board, mounts, spacing
        inch-2.4-omit-trailing  0.8 to 3.175  711.2 x 457.2  missing  0 of 7      zeros, board, mounts, spacing
        inch-2.5-omit-trailing  0.8 to 3.175  711.2 x 457.2  missing  0 of 7      zeros, board, mounts, spacing
        mm-3.2-omit-trailing    0.8 to 3.175  280 x 180      missing  0 of 7      zeros, board, mounts, spacing
        mm-3.3-omit-trailing    0.8 to 3.175  280 x 180      missing  0 of 7      zeros, board, mounts, spacing
        mm-3.4-omit-trailing    0.8 to 3.175  280 x 180      missing  0 of 7      zeros, board, mounts, spacing
        mm-4.2-omit-trailing    0.8 to 3.175  2800 x 1800    missing  0 of 7      zeros, board, mounts, spacing
        mm-4.3-omit-trailing    0.8 to 3.175  2800 x 1800    missing  0 of 7      zeros, board, mounts, spacing
        mm-4.4-omit-trailing    0.8 to 3.175  2800 x 1800    missing  0 of 7      zeros, board, mounts, spacing

        zeros:    the file has zeros that this convention would omit
        board:    the holes don't fit on the board
        mounts:   the mounting holes aren't there
        spacing:  another reading has far more holes at a common pitch

        """,
    }

    expect output().contains("\nMETRIC\nT01C3.175\nT02C0.800\n%\n")
  })
}

test "--size-decimals doesn't touch a given size" with scenarios {
  with_program(() => {
    text = "M48 ;FILE_FORMAT=2:4 INCH,TZ T1C125 T2F200S65 {sizeless}"
    expect convert(text, "--size-decimals 3 --tool T2=1mm") == CommandResult {
      stdout: """
        Convention: inch-2.4-omit-leading (declared by the file)

        tool   diameter (mm)  holes
        T01    3.175              4
        T02    1.000              4
        total                     8

        Declared:        FILE_FORMAT=2:4 (line 2); INCH,TZ (line 3)
        Board:           not given
        Mounting holes:  not given
        Pitches:         the common ones
        Tool sizes:      T02=1.000mm

        convention             drills (mm)  span (mm)      mounts  at a pitch  fails
        inch-2.4-omit-leading  1 to 3.175   91.44 x 66.04  -       3 of 7      nothing

        """,
    }
  })
}

test "given tools come after the file's own, even if they're huge or unused" with scenarios {
  with_program(() => {
    text = "M48 METRIC T5C1.0 % T2 X10.0Y10.0G85X40.0Y10.0 T5 X5.0Y30.0 X10.08 M30"
    expect convert(text, "--tool T9=0.03125in --tool T2=12mm") == CommandResult {
      stdout: """
        Convention: mm (declared by the file)

        tool   diameter (mm)  holes  slots
        T05    1.000              2      0
        T02    12.000             0      1
        T09    0.79375            0      0
        total                     2      1

        Declared:        METRIC (line 2)
        Board:           not given
        Mounting holes:  not given
        Pitches:         the common ones
        Tool sizes:      T02=12.000mm; T09=0.79375mm

        convention  drills (mm)  span (mm)  mounts  at a pitch  fails
        mm          1 to 12      35 x 20    -       1 of 1      nothing

        """,
    }

    expect output().contains("\nT05C1.000\nT02C12.000\nT09C0.79375\n%\n")
  })
}

test "a given size tells nothing about the file's unit" with scenarios {
  with_program(() => {
    expect convert("% T01 X1.0Y1.0 X2.5Y1.75 M30", "--tool T1=0.8mm") == tied("""
      Undecided: 2 readings fit equally. Give more facts about the board, or choose one.

                     hole on line 3 (mm)  its drill (mm)
      --choose inch  X25.400 Y25.400      0.800
      --choose mm    X1.000 Y1.000        0.800

      Declared:        nothing
      Board:           not given
      Mounting holes:  not given
      Pitches:         the common ones
      Tool sizes:      T01=0.800mm

      convention  drills (mm)  span (mm)     mounts  at a pitch  fails
      inch        0.8 to 0.8   38.1 x 19.05  -       0 of 0      nothing
      mm          0.8 to 0.8   1.5 x 0.75    -       0 of 0      nothing

      """)

    expect not has_output()
  })
}

test "a tool needs just one size, from the file or from --tool" with scenarios {
  with_program(() => {
    expect convert(sizeless)
      == refused("a.drl:3: this hole's tool, T1, has no size, so give it one with --tool")
    expect convert(sizeless, "--tool T1=0.125in")
      == refused("a.drl:8: this hole's tool, T2, has no size, so give it one with --tool")
    for again in ["T02=0.9mm", "T2=0.8mm"] {
      expect convert(sizeless, "--tool T2=0.8mm --tool T1=0.125in --tool {again}")
        == refused("two --tool options are for the same tool (see --help)")
    }

    expect convert("METRIC T1C0.8 X1.0Y1.0 M30", "--tool T1=0.9mm")
      == refused("a.drl:2: T1 has a size here, so --tool can't give it one")
    for bad in ["T2=0.8", "T0=0.8mm", "T2=0mm"] {
      run = convert(sizeless, "--tool T1=0.125in --tool {bad}")
      expect run.exit_code == 2 and run.stdout == ""
      expect run.stderr.starts_with("drillscale: --tool")
    }

    expect not has_output()
  })
}

test "a given tool's plated holes aren't listed under a comment that says unplated" with scenarios {
  with_program(() => {
    header = "M48 METRIC ;TYPE=PLATED T1F200 ;TYPE=NON_PLATED T2C3.2 %"
    run = convert("{header} T1 X1.0Y1.0 T2 X5.0 M30", "--tool T1=0.8mm")
    expect run.exit_code == 0
    expect output().contains("\nMETRIC\nT02C3.200\nT01C0.800\n%\n")
    lost = "this comment about plating isn't kept with its holes"
    expect run.stdout.contains("\n\nWarning: line 3: {lost}\nWarning: line 5: {lost}\n\n")
  })
}

type Millionths = Int where 1 <= it <= 999_999_999

test "a typed size comes out exactly under any convention, and converts again" (
  size: Millionths,
  is_in_inches: Bool,
  unit: Unit,
  omits_leading: Bool,
  size_decimals: DigitCount?,
) with scenarios {
  typed = "{size / 1_000_000}.{(size % 1_000_000).zero_pad(6)}"
  tool = "--tool T2={typed}{if is_in_inches { "in" } else { "mm" }}"
  choice = "--choose {unit.name}-2.4-omit-{if omits_leading { "leading" } else { "trailing" }}"
  decimals = size_decimals.map(count => "--size-decimals {count}") else ""

  // This has seven places, and the last four go if they're trailing zeros.
  digits = (size * if is_in_inches { 254 } else { 10 }).zero_pad(8)
  var expected = "{digits[..digits.size - 7]}.{digits[digits.size - 7..]}"
  for _ in 0..4 { expected = expected.trim_suffix("0") }

  with_program(() => {
    expect convert("T5C100 X1Y1 T2 X2 G85X3 M30", "{tool} {choice} {decimals}").exit_code == 0
    expect output().contains("\nT02C{expected}\n%\n")
    expect_output_converts_to_itself()
  })
}

test "spacing doesn't pick a board ten times too large over two true mounting holes"
    with scenarios {
  with_program(() => {
    text = "METRIC,TZ T1C3.2 X5000Y5000 X55000 T2C0.3 X20000Y10000 R3X500 T3C1.0 X30000Y20000 "
      + "X35000 M30"
    expect convert(text, "--mount 5,5mm --mount 55,5mm") == tied("""
      Undecided: 2 readings fit equally. Give more facts about the board, or choose one.

                                    hole on line 3 (mm)  its drill (mm)
      --choose mm-3.2-omit-leading  X50.000 Y50.000      3.200
      --choose mm-3.3-omit-leading  X5.000 Y5.000        3.200

      Declared:        METRIC,TZ (line 1)
      Board:           not given
      Mounting holes:  5.000,5.000mm; 55.000,5.000mm
      Pitches:         the common ones

      convention           drills (mm)  span (mm)  mounts           at a pitch  fails
      mm-3.2-omit-leading  0.3 to 3.2   500 x 150  shifted 295,195  3 of 5      nothing
      mm-3.3-omit-leading  0.3 to 3.2   50 x 15    found            1 of 5      nothing
      mm-4.2-omit-leading  0.3 to 3.2   500 x 150  shifted 295,195  3 of 5      nothing
      mm-4.3-omit-leading  0.3 to 3.2   50 x 15    found            1 of 5      nothing
      mm-3.4-omit-leading  0.3 to 3.2   5 x 1.5    missing          1 of 5      mounts, spacing
      mm-4.4-omit-leading  0.3 to 3.2   5 x 1.5    missing          1 of 5      mounts, spacing

      mounts:   the mounting holes aren't there
      spacing:  another reading has far more holes at a common pitch

      """)

    expect not has_output()
  })
}

test "spacing doesn't pick a board ten times too small over one true mounting hole" with scenarios {
  with_program(() => {
    text = "INCH,TZ T1C.04 X2000Y2000 X38000 Y28000 X2000 X5000Y20000 R3X5000 M30"
    expect convert(text, "--board 4x3in --mount 0.2,0.2in") == tied("""
      Undecided: 2 readings fit equally. Give more facts about the board, or choose one.

                                      hole on line 3 (mm)  its drill (mm)
      --choose inch-2.4-omit-leading  X5.080 Y5.080        1.016
      --choose inch-2.5-omit-leading  X0.508 Y0.508        1.016

      Declared:        INCH,TZ (line 1)
      Board:           101.600x76.200mm
      Mounting holes:  5.080,5.080mm
      Pitches:         the common ones

      convention             drills (mm)     span (mm)      mounts   at a pitch  fails
      inch-2.4-omit-leading  1.016 to 1.016  91.44 x 66.04  found    0 of 7      nothing
      inch-2.5-omit-leading  1.016 to 1.016  9.144 x 6.604  found    3 of 7      nothing
      inch-2.3-omit-leading  1.016 to 1.016  914.4 x 660.4  missing  0 of 7      board, mounts, spacing

      board:    the holes don't fit on the board
      mounts:   the mounting holes aren't there
      spacing:  another reading has far more holes at a common pitch

      """)

    expect not has_output()
  })
}

test "a guess from one mounting hole gets a warning, and only a guess does" with scenarios {
  with_program(() => {
    (holes, mount) = ("T1C.125 X2000Y2000 X38000 Y28000 X2000 M30", "--mount 0.2,0.2in")
    expect convert("INCH,TZ {holes}", mount) == CommandResult {
      stdout: """
        Convention: inch-2.4-omit-leading (inferred: no other way of placing the holes fits)

        tool   diameter (mm)  holes
        T01    3.175              4
        total                     4

        Warning: this guess rests on one mounting hole, so confirm it with a second

        Declared:        INCH,TZ (line 1)
        Board:           not given
        Mounting holes:  5.080,5.080mm
        Pitches:         the common ones

        convention             drills (mm)     span (mm)      mounts   at a pitch  fails
        inch-2.4-omit-leading  3.175 to 3.175  91.44 x 66.04  found    0 of 4      nothing
        inch-2.3-omit-leading  3.175 to 3.175  914.4 x 660.4  missing  0 of 4      mounts
        inch-2.5-omit-leading  3.175 to 3.175  9.144 x 6.604  missing  0 of 4      mounts

        mounts:  the mounting holes aren't there

        """,
    }

    known = "{mount} --board 4x3in"
    warning = "Warning: this guess rests on one mounting hole, so confirm it with a second"
    expect convert("INCH,TZ {holes}", known).stdout.contains(" 4\n\n{warning}\n\nDeclared:")
    for (heading, choice) in [("TZ", "--choose inch-2.4-omit-leading"), ("INCH,TZ,00.0000", "")] {
      run = convert("{heading} {holes}", "{known} {choice}")
      expect run.exit_code == 0 and not run.stdout.contains("Warning")
    }
  })
}

test "a tool that's marked in the header and sized in the body isn't marked the other way"
    with scenarios {
  with_program(() => {
    header = "M48 METRIC ;TYPE=PLATED T1F200S65 ;TYPE=NON_PLATED T2F200S65 %"
    expect convert("{header} T1C0.8 X1.0Y1.0 T2C3.2 X5.0Y5.0 M30") == CommandResult {
      stdout: """
        Convention: mm (declared by the file)

        tool   diameter (mm)  holes
        T01    0.800              1
        T02    3.200              1
        total                     2

        Warning: line 3: this comment about plating isn't kept with its holes
        Warning: line 5: this comment about plating isn't kept with its holes

        Declared:        METRIC (line 2)
        Board:           not given
        Mounting holes:  not given
        Pitches:         the common ones

        convention  drills (mm)  span (mm)  mounts  at a pitch  fails
        mm          0.8 to 3.2   4 x 4      -       0 of 0      nothing

        """,
    }

    expect not output().has(';')
  })
}

test "a tool that's named under a comment before the first hole isn't marked the other way"
    with scenarios {
  with_program(() => {
    header = "M48 METRIC ;TYPE=PLATED T1C0.8 T2C3.2 %"
    expect convert("{header} ;TYPE=NON_PLATED T3C4.0 X1.0Y1.0 T2 X5.0Y5.0 M30") == CommandResult {
      stdout: """
        Convention: mm (declared by the file)

        tool   diameter (mm)  holes
        T01    0.800              0
        T02    3.200              1
        T03    4.000              1
        total                     2

        Warning: line 3: this comment about plating isn't kept with its holes
        Warning: line 7: this comment about plating isn't kept with its holes

        Declared:        METRIC (line 2)
        Board:           not given
        Mounting holes:  not given
        Pitches:         the common ones

        convention  drills (mm)  span (mm)  mounts  at a pitch  fails
        mm          3.2 to 4     4 x 4      -       0 of 0      nothing

        """,
    }

    expect not output().has(';')
  })
}

test "PTH, and a message that says not to plate, are free text about plating" with scenarios {
  with_program(() => {
    header = "M48\nMETRIC\n;TEMPLATE DEPTH 1.6\n;TYPE=NON_PLATED\nT1C3.2\n;PTH\nT2C0.8\n%\n"
    text = "{header}T2\nX1.0Y1.0\nM47,DO NOT PLATE\nT1\nX5.0Y5.0\nM30\n"
    expect convert_verbatim(text) == CommandResult {
      stdout: """
        Convention: mm (declared by the file)

        tool   diameter (mm)  holes
        T01    3.200              1
        T02    0.800              1
        total                     2

        Warning: line 4: this comment about plating isn't kept with its holes
        Warning: line 6: this comment about plating isn't kept with its holes
        Warning: line 11: this comment about plating isn't kept with its holes

        Declared:        METRIC (line 2)
        Board:           not given
        Mounting holes:  not given
        Pitches:         the common ones

        convention  drills (mm)  span (mm)  mounts  at a pitch  fails
        mm          0.8 to 3.2   4 x 4      -       0 of 0      nothing

        """,
    }

    expect not output().has(';')
  })
}

test "a list of tools with no sizes doesn't pick its last one" with scenarios {
  with_program(() => {
    for header in ["METRIC T1F200S65 T2F200S65 %", "M48 METRIC T1 T2 %"] {
      expect convert("{header} X1.0Y1.0 T2 X5.0Y5.0 M30", "--tool T1=0.8mm --tool T2=3.2mm")
        == refused("a.drl:{header.words().count() + 1}: this hole has no tool")
    }

    expect not has_output()
  })
}

test "--tool fills in a size of zero" with scenarios {
  with_program(() => {
    text = "M48 METRIC T1C0.0 T2C0.8 % T1 X1.0Y1.0 T2 X5.0Y5.0 M30"
    expect convert(text, "--tool T1=1mm") == CommandResult {
      stdout: """
        Convention: mm (declared by the file)

        tool   diameter (mm)  holes
        T02    0.800              1
        T01    1.000              1
        total                     2

        Declared:        METRIC (line 2)
        Board:           not given
        Mounting holes:  not given
        Pitches:         the common ones
        Tool sizes:      T01=1.000mm

        convention  drills (mm)  span (mm)  mounts  at a pitch  fails
        mm          0.8 to 1     4 x 4      -       0 of 0      nothing

        """,
    }

    expect output().contains("\nMETRIC\nT02C0.800\nT01C1.000\n%\n")
    expect convert(text).exit_code == 0
    expect output().contains("\nMETRIC\nT01C0.000\nT02C0.800\n%\n")
  })
}
