// Runs the whole program on files whose convention is declared, guessed or chosen.
import server/scenarios { CommandResult }
import ./main { convert, convert_verbatim, has_output, output, refused, report_on, with_program }
import ./samples { header_board, two_ways }

test "a declaration is followed against the evidence, with a warning" with scenarios {
  with_program(() => {
    text = "METRIC,TZ,000.000 {header_board}"
    run = convert(text, "--mount 0.2,0.2in")
    expect run.exit_code == 0 and output().contains("\nX2.000Y2.000\n")
    expect run.stdout.starts_with("Convention: mm-3.3-omit-leading (declared by the file)\n")
    expect run.stdout.contains("\nWarning: as converted, the mounting holes aren't there\n")
    expect report_on(text, "--choose inch-2.4-omit-leading")
      == refused("a.drl: --choose inch-2.4-omit-leading contradicts what the file declares")
  })
}

test "a comment that declares incremental coordinates is followed in full" with scenarios {
  with_program(() => {
    comment = `;FORMAT={2:4/ INCREMENTAL / INCH / SUPPRESS LEADING ZEROS}`
    run = convert_verbatim("{comment}\n{two_ways}", "--board 10x10mm")
    expect run.exit_code == 0
    expect run.stdout.starts_with("Convention: inch-2.4-omit-leading (declared by the file)\n")
    expect output()
      == "M48\nFMAT,2\nMETRIC\nT01C1.016\n%\nG90\nG05\nT01\n"
        + "X5.080Y5.080\nX15.240Y5.080\nX30.480Y5.080\nX50.800Y5.080\nM30\n"
  })
}

test "the evidence shows the pitches, unshifted mounting holes and unreadable conventions"
    with scenarios {
  with_program(() => {
    text = "INCH,TZ T1C.04 X100000Y2000 X101000 M30"
    expect report_on(text, "--mount 10,0.2in --pitch 0.1in").stdout.ends_with("""
      Pitches:         2.540mm

      convention             drills (mm)     span (mm)  mounts   at a pitch  fails
      inch-2.4-omit-leading  1.016 to 1.016  2.54 x 0   found    1 of 1      nothing
      inch-2.5-omit-leading  1.016 to 1.016  0.254 x 0  missing  0 of 1      mounts
      inch-2.3-omit-leading  -               -          -        -           digits (line 3)

      mounts:  the mounting holes aren't there
      digits:  a number doesn't fit this convention

      """)
  })
}

test "a pitch that's given can decide" with scenarios {
  with_program(() => {
    expect convert("INCH,TZ T1C.04 X10000Y10000 R3X700 M30", "--pitch 0.07in") == CommandResult {
      stdout: """
        Convention: inch-2.4-omit-leading (inferred: no other way of placing the holes fits)

        tool   diameter (mm)  holes
        T01    1.016              4
        total                     4

        Warning: this guess rests on the file alone, so confirm it with --board or --mount

        Declared:        INCH,TZ (line 1)
        Board:           not given
        Mounting holes:  not given
        Pitches:         1.778mm

        convention             drills (mm)     span (mm)  mounts  at a pitch  fails
        inch-2.4-omit-leading  1.016 to 1.016  5.334 x 0  -       3 of 3      nothing
        inch-2.3-omit-leading  1.016 to 1.016  53.34 x 0  -       0 of 3      spacing
        inch-2.5-omit-leading  1.016 to 1.016  0.533 x 0  -       0 of 3      spacing

        spacing:  another reading has far more holes at a common pitch

        """,
    }
  })
}

test "a tie writes nothing until a convention is chosen" with scenarios {
  with_program(() => {
    run = convert(two_ways, "--board 20x20mm")
    expect run.exit_code == 1 and not has_output()
    expect run.stderr == "drillscale: several conventions fit, so nothing was converted\n"
    expect run.stdout.starts_with("""
      Undecided: 2 readings fit equally. Give more facts about the board, or choose one.

                                      hole on line 2 (mm)  its drill (mm)
      --choose inch-2.4-omit-leading  X5.080 Y5.080        1.016
      --choose mm-3.3-omit-leading    X2.000 Y2.000        0.400

      """)

    expect convert(two_ways, "--board 20x20mm --choose mm-3.3-omit-leading").exit_code == 0
    expect output()
      == "M48\nFMAT,2\nMETRIC\nT01C0.400\n%\nG90\nG05\nT01\n"
        + "X2.000Y2.000\nX4.000Y2.000\nX6.000Y2.000\nX8.000Y2.000\nM30\n"
  })
}

test "a choice is reported along with the other readings" with scenarios {
  with_program(() => {
    text = "INCH,TZ T1C.04 X2000Y2000 X6000 M30"
    expect convert(text, "--choose inch-2.4-omit-leading") == CommandResult {
      stdout: """
        Convention: inch-2.4-omit-leading (chosen with --choose)

        tool   diameter (mm)  holes
        T01    1.016              2
        total                     2

        Declared:        INCH,TZ (line 1)
        Board:           not given
        Mounting holes:  not given
        Pitches:         the common ones

        convention             drills (mm)     span (mm)  mounts  at a pitch  fails
        inch-2.3-omit-leading  1.016 to 1.016  101.6 x 0  -       0 of 1      nothing
        inch-2.4-omit-leading  1.016 to 1.016  10.16 x 0  -       0 of 1      nothing
        inch-2.5-omit-leading  1.016 to 1.016  1.016 x 0  -       0 of 1      nothing

        """,
    }
  })
}

test "if no usual convention can read a file, another can still be chosen" with scenarios {
  with_program(() => {
    text = "T1C.8 X123456789Y1 M30"
    run = convert(text)
    expect run.exit_code == 1 and not has_output()
    expect run.stdout.starts_with("Undecided: no convention fits.")
    expect convert(text, "--choose mm-3.6-omit-leading").exit_code == 0
    expect output().contains("\nX123.456789Y0.000001\n")
  })
}
