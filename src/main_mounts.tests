// Runs the whole program with mounting holes.
import server/scenarios { CommandResult }
import ./main { convert, has_output, report_on, tied, with_program }

test "the report shows a shift that puts no mounting hole exactly on its hole" with scenarios {
  with_program(() => {
    text = "METRIC T1C3.2 X14000Y14000 X106000Y86000 M30"
    run = convert(text, "--mount 4.1,4.1mm --mount 95.9,75.9mm")
    expect run.exit_code == 0
    expect run.stdout.contains("\nmm-3.3-omit-leading   3.2 to 3.2   92 x 72     shifted 10,10  ")
  })
}

test "a guess from the board's size gets a warning, unless it has two mounting holes"
    with scenarios {
  with_program(() => {
    holes = "T1C.125 X2000Y2000 X38000 Y28000 X2000 M30"
    warning = "Warning: this guess rests on the board's size, so confirm it with two --mount holes"
    expect report_on("INCH,TZ {holes}", "--board 4x3in").stdout
      .contains(" 4\n\n{warning}\n\nDeclared:")
    for (heading, rest) in [
      ("INCH,TZ", "--mount 0.2,0.2in --mount 3.8,2.8in"),
      ("INCH,TZ", "--choose inch-2.4-omit-leading"),
      ("INCH,TZ,00.0000", ""),
    ] {
      run = report_on("{heading} {holes}", "--board 4x3in {rest}")
      expect run.exit_code == 0 and not run.stdout.contains("Warning")
    }
  })
}

test "a guess from one mounting hole gets a warning, and only a guess does" with scenarios {
  with_program(() => {
    (holes, mount) = ("T1C.125 X2000Y2000 X38000 Y28000 X2000 M30", "--mount 0.2,0.2in")
    expect convert("INCH,TZ {holes}", mount) == CommandResult {
      stdout: """
        Convention: inch-2.4-omit-leading (inferred: no other way of placing the holes fits)

        tool   diameter (mm)  holes
        T01    3.175              4
        total                     4

        Warning: this guess rests on one mounting hole, so confirm it with a second

        Declared:        INCH,TZ (line 1)
        Board:           not given
        Mounting holes:  5.080,5.080mm
        Pitches:         the common ones

        convention             drills (mm)     span (mm)      mounts   at a pitch  fails
        inch-2.4-omit-leading  3.175 to 3.175  91.44 x 66.04  found    0 of 4      nothing
        inch-2.3-omit-leading  3.175 to 3.175  914.4 x 660.4  missing  0 of 4      mounts
        inch-2.5-omit-leading  3.175 to 3.175  9.144 x 6.604  missing  0 of 4      mounts

        mounts:  the mounting holes aren't there

        """,
    }

    known = "{mount} --board 4x3in"
    warning = "Warning: this guess rests on one mounting hole, so confirm it with a second"
    expect convert("INCH,TZ {holes}", known).stdout.contains(" 4\n\n{warning}\n\nDeclared:")
    for (heading, choice) in [("TZ", "--choose inch-2.4-omit-leading"), ("INCH,TZ,00.0000", "")] {
      run = convert("{heading} {holes}", "{known} {choice}")
      expect run.exit_code == 0 and not run.stdout.contains("Warning")
    }
  })
}

test "spacing doesn't pick a board ten times too large over two true mounting holes"
    with scenarios {
  with_program(() => {
    text = "METRIC,TZ T1C3.2 X5000Y5000 X55000 T2C0.3 X20000Y10000 R3X500 T3C1.0 X30000Y20000 "
      + "X35000 M30"
    expect convert(text, "--mount 5,5mm --mount 55,5mm") == tied("""
      Undecided: 2 readings fit equally. Give more facts about the board, or choose one.

                                    hole on line 3 (mm)  its drill (mm)
      --choose mm-3.2-omit-leading  X50.000 Y50.000      3.200
      --choose mm-3.3-omit-leading  X5.000 Y5.000        3.200

      Declared:        METRIC,TZ (line 1)
      Board:           not given
      Mounting holes:  5.000,5.000mm; 55.000,5.000mm
      Pitches:         the common ones

      convention           drills (mm)  span (mm)  mounts           at a pitch  fails
      mm-3.2-omit-leading  0.3 to 3.2   500 x 150  shifted 295,195  3 of 5      nothing
      mm-3.3-omit-leading  0.3 to 3.2   50 x 15    found            1 of 5      nothing
      mm-4.2-omit-leading  0.3 to 3.2   500 x 150  shifted 295,195  3 of 5      nothing
      mm-4.3-omit-leading  0.3 to 3.2   50 x 15    found            1 of 5      nothing
      mm-3.4-omit-leading  0.3 to 3.2   5 x 1.5    missing          1 of 5      mounts, spacing
      mm-4.4-omit-leading  0.3 to 3.2   5 x 1.5    missing          1 of 5      mounts, spacing

      mounts:   the mounting holes aren't there
      spacing:  another reading has far more holes at a common pitch

      """)

    expect not has_output()
  })
}

test "spacing doesn't pick a board ten times too small over one true mounting hole" with scenarios {
  with_program(() => {
    text = "INCH,TZ T1C.04 X2000Y2000 X38000 Y28000 X2000 X5000Y20000 R3X5000 M30"
    expect convert(text, "--board 4x3in --mount 0.2,0.2in") == tied("""
      Undecided: 2 readings fit equally. Give more facts about the board, or choose one.

                                      hole on line 3 (mm)  its drill (mm)
      --choose inch-2.4-omit-leading  X5.080 Y5.080        1.016
      --choose inch-2.5-omit-leading  X0.508 Y0.508        1.016

      Declared:        INCH,TZ (line 1)
      Board:           101.600x76.200mm
      Mounting holes:  5.080,5.080mm
      Pitches:         the common ones

      convention             drills (mm)     span (mm)      mounts   at a pitch  fails
      inch-2.4-omit-leading  1.016 to 1.016  91.44 x 66.04  found    0 of 7      nothing
      inch-2.5-omit-leading  1.016 to 1.016  9.144 x 6.604  found    3 of 7      nothing
      inch-2.3-omit-leading  1.016 to 1.016  914.4 x 660.4  missing  0 of 7      board, mounts, spacing

      board:    the holes don't fit on the board
      mounts:   the mounting holes aren't there
      spacing:  another reading has far more holes at a common pitch

      """)

    expect not has_output()
  })
}

test "a slot isn't a mounting hole" with scenarios {
  with_program(() => {
    text = "M48 METRIC T1C3.2 % T1 X5.0Y5.0 X95.0Y75.0G85X97.0 M30"
    expect convert(text, "--mount 5,5mm --mount 95,75mm") == CommandResult {
      stdout: """
        Convention: mm (declared by the file)

        tool   diameter (mm)  holes  slots
        T01    3.200              1      1
        total                     1      1

        Warning: as converted, the mounting holes aren't there

        Declared:        METRIC (line 2)
        Board:           not given
        Mounting holes:  5.000,5.000mm; 95.000,75.000mm
        Pitches:         the common ones

        convention  drills (mm)  span (mm)  mounts   at a pitch  fails
        mm          3.2 to 3.2   92 x 70    missing  0 of 0      mounts

        mounts:  the mounting holes aren't there

        """,
    }
  })
}
