// Runs the whole program on files that have slots.
import server/scenarios { CommandResult }
import ./main { convert, has_output, output, refused, tied, with_program }
import ./samples { spaced_body }

test "a drilled slot is counted, and moves the hole after it" with scenarios {
  with_program(() => {
    text = "M48 METRIC T1C0.8 T2C1.2 % T1 X10.0Y10.0 X12.54 T2 X20.0G85X25.0 Y15.0 M30"
    expect convert(text) == CommandResult {
      stdout: """
        Convention: mm (declared by the file)

        tool   diameter (mm)  holes  slots
        T01    0.800              2      0
        T02    1.200              1      1
        total                     3      1

        Declared:        METRIC (line 2)
        Board:           not given
        Mounting holes:  not given
        Pitches:         the common ones

        convention  drills (mm)  span (mm)  mounts  at a pitch  fails
        mm          0.8 to 1.2   15 x 5     -       1 of 1      nothing

        """,
    }

    expect spaced_body(output())
      == "T01 X10.000Y10.000 X12.540Y10.000 T02 X20.000Y10.000G85X25.000Y10.000 X25.000Y15.000 M30"
  })
}

test "a slot counts for the span, and its tool is used" with scenarios {
  with_program(() => {
    text = "M48 INCH,TZ T1C.032 T2C.06 % T1 X10000Y10000 X13500 Y12500 X10000 T2 "
      + "X30000Y5000G85Y25000 M30"
    expect convert(text, "--board 4x3in") == CommandResult {
      stdout: """
        Convention: inch-2.4-omit-leading (inferred: no other way of placing the holes fits)

        tool   diameter (mm)  holes  slots
        T01    0.8128             4      0
        T02    1.524              0      1
        total                     4      1

        Warning: this guess rests on the board's size, so confirm it with two --mount holes

        Declared:        INCH,TZ (line 2)
        Board:           101.600x76.200mm
        Mounting holes:  not given
        Pitches:         the common ones

        convention             drills (mm)     span (mm)    mounts  at a pitch  fails
        inch-2.4-omit-leading  0.813 to 1.524  50.8 x 50.8  -       0 of 4      nothing
        inch-2.3-omit-leading  0.813 to 1.524  508 x 508    -       0 of 4      board
        inch-2.5-omit-leading  0.813 to 1.524  5.08 x 5.08  -       0 of 4      spread

        board:   the holes don't fit on the board
        spread:  the holes span under a quarter of the board each way

        """,
    }
  })
}

test "a file may have only routed slots" with scenarios {
  with_program(() => {
    text = "M48 ;FILE_FORMAT=2:4 INCH,LZ T1C.05 % T1 G00X01Y01 M15 G01X012 Y015 M16 G00X02 M15 "
      + "G01Y01 M16 M17 G00X0Y0 M30"
    expect convert(text) == CommandResult {
      stdout: """
        Convention: inch-2.4-omit-trailing (declared by the file)

        tool   diameter (mm)  holes  slots
        T01    1.270              0      2
        total                     0      2

        Declared:        FILE_FORMAT=2:4 (line 2); INCH,LZ (line 3)
        Board:           not given
        Mounting holes:  not given
        Pitches:         the common ones

        convention              drills (mm)   span (mm)    mounts  at a pitch  fails
        inch-2.4-omit-trailing  1.27 to 1.27  25.4 x 12.7  -       0 of 0      nothing

        """,
    }

    expect spaced_body(output())
      == "T01 G00X25.400Y25.400 M15 G01X30.480Y25.400 G01X30.480Y38.100 M16 G05 G00X50.800Y38.100 "
        + "M15 G01X50.800Y25.400 M16 G05 M30"
  })
}

test "a tie shows a slot if no hole tells the readings apart" with scenarios {
  with_program(() => {
    text = "M48 METRIC,TZ T1C1.0 % T1 X1.0Y1.0 X2.0Y1.0G85X5000 M30"
    expect convert(text, "--board 60x20mm") == tied("""
      Undecided: 3 readings fit equally. Give more facts about the board, or choose one.

                                    slot on line 7 (mm)  its drill (mm)
      --choose mm-3.2-omit-leading  X50.000 Y1.000       1.000
      --choose mm-3.3-omit-leading  X5.000 Y1.000        1.000
      --choose mm-3.4-omit-leading  X0.500 Y1.000        1.000

      Declared:        METRIC,TZ (line 2)
      Board:           60.000x20.000mm
      Mounting holes:  not given
      Pitches:         the common ones

      convention           drills (mm)  span (mm)  mounts  at a pitch  fails
      mm-3.2-omit-leading  1 to 1       49 x 0     -       0 of 0      nothing
      mm-3.3-omit-leading  1 to 1       4 x 0      -       0 of 0      nothing
      mm-3.4-omit-leading  1 to 1       1.5 x 0    -       0 of 0      nothing
      mm-4.2-omit-leading  1 to 1       49 x 0     -       0 of 0      nothing
      mm-4.3-omit-leading  1 to 1       4 x 0      -       0 of 0      nothing
      mm-4.4-omit-leading  1 to 1       1.5 x 0    -       0 of 0      nothing

      """)

    expect not has_output()
  })
}

test "steps add up through slots and moves" with scenarios {
  with_program(() => {
    text = "M48 METRIC T1C1.0 % G91 T1 X10.0Y10.0 X5.0G85X3.0Y2.0 G00X50.0 G00X-49.0 M15 G01X2.0"
      + " M16 G05 Y4.0 M30"
    expect convert(text) == CommandResult {
      stdout: """
        Convention: mm (declared by the file)

        tool   diameter (mm)  holes  slots
        T01    1.000              2      2
        total                     2      2

        Declared:        METRIC (line 2)
        Board:           not given
        Mounting holes:  not given
        Pitches:         the common ones

        convention  drills (mm)  span (mm)  mounts  at a pitch  fails
        mm          1 to 1       11 x 6     -       0 of 0      nothing

        """,
    }

    expect spaced_body(output())
      == "T01 X10.000Y10.000 X15.000Y10.000G85X18.000Y12.000 G00X19.000Y12.000 M15 "
        + "G01X21.000Y12.000 M16 G05 X21.000Y16.000 M30"
  })
}

test "a hole in route mode is refused" with scenarios {
  with_program(() => {
    text = "M48 METRIC T1C1.0 % T1 G00X1.0Y1.0 M15 G01X4.0 M16 X9.0Y9.0 M30"
    expect convert(text) == refused("a.drl:10: a hole can't come in route mode, which G05 ends")
    expect not has_output()
  })
}
