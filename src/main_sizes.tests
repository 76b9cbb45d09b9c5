// Runs the whole program on tool sizes: first the file's own, and then those from --tool.
import server/scenarios { CommandResult }
import ./convention { DigitCount }
import ./length { Unit }
import ./main {
  convert, expect_output_converts_to_itself, has_output, output, refused, report_on, tied,
  with_program,
}

fn doubtful_size_on(line: Int) -> CommandResult {
  why = "this size begins with a zero that inch-2.4-omit-leading omits"
  refused("a.drl:{line}: {why}, so give --size-decimals")
}

test "tool sizes in mils can be read apart from the coordinates" with scenarios {
  with_program(() => {
    text = "T1C035 X01Y0125 X011 X012 X013 T2C.125 X038Y028 M30"
    unread = convert(text, "--board 4x3in")
    expect unread.exit_code == 1 and unread.stdout.contains("give --size-decimals\n")
    expect convert(text, "--board 4x3in --size-decimals 3").exit_code == 0
    expect output().contains("T01C0.889\nT02C3.175\n%\nG90\nG05\nT01\nX25.400Y31.750\n")
  })
}

test "a tie over a tool's size shows a hole that it drills" with scenarios {
  with_program(() => {
    text = "METRIC,TZ T1C1. X1.Y1. T2C800 X2. M30"
    shown = report_on(text).stdout
    expect shown.contains("--choose mm-3.2-omit-leading  X2.000 Y1.000        8.000\n")
    expect shown.contains("--choose mm-3.3-omit-leading  X2.000 Y1.000        0.800\n")
  })
}

test "a short size with a leading zero is refused until its decimals are given" with scenarios {
  with_program(() => {
    text = "M48 INCH,TZ,00.0000 T1C040 % T1 X10000Y10000 X20000 M30"
    expect convert(text) == doubtful_size_on(3)
    expect not has_output()
    expect convert(text, "--size-decimals 3").exit_code == 0
    expect output().contains("\nT01C1.016\n")
  })
}

test "a short size of all zeros is refused as doubtful" with scenarios {
  with_program(() => {
    expect convert("M48 INCH,TZ,00.0000 T1C000 % T1 X10000Y10000 M30") == doubtful_size_on(3)
    expect not has_output()
  })
}

test "a slot's tool can have a doubtful size" with scenarios {
  with_program(() => {
    text = "M48 INCH,TZ,00.0000 T1C.032 T2C040 % T1 X10000Y10000 T2 X20000G85X21000 M30"
    expect convert(text) == doubtful_size_on(4)
    expect not has_output()
  })
}

test "a size may have leading zeros if it has all its digits, or is never used" with scenarios {
  with_program(() => {
    tools = "T1C000400 T2C1250 T3C040"
    text = "M48 INCH,TZ,00.0000 {tools} % T1 X10000Y10000 T2 X20000 M30"
    run = convert(text)
    expect run.exit_code == 0 and not run.stdout.contains("Warning")
    expect output().contains("\nT01C1.016\nT02C3.175\nT03C0.1016\n")
  })
}

const sizeless = "% T1 X2000Y2000 X38000 Y28000 X2000 T2 X10000Y10000 X11000 X12000 X13000 M30"

test "a file with no sizes is converted with those that are given" with scenarios {
  with_program(() => {
    known = "--board 4x3in --mount 0.2,0.2in --mount 3.8,2.8in"
    expect convert(sizeless, "--tool T2=0.8mm --tool T01=0.125in {known}") == CommandResult {
      stdout: """
        Convention: inch-2.4-omit-leading (inferred: no other way of placing the holes fits)

        tool   diameter (mm)  holes
        T01    3.175              4
        T02    0.800              4
        total                     8

        Declared:        nothing
        Board:           101.600x76.200mm
        Mounting holes:  5.080,5.080mm; 96.520,71.120mm
        Pitches:         the common ones
        Tool sizes:      T01=3.175mm; T02=0.800mm

        convention              drills (mm)   span (mm)      mounts   at a pitch  fails
        inch-2.4-omit-leading   0.8 to 3.175  91.44 x 66.04  found    3 of 7      nothing
        inch-2.5-omit-leading   0.8 to 3.175  9.144 x 6.604  missing  0 of 7      mounts, spacing
        mm-3.3-omit-leading     0.8 to 3.175  36 x 26        missing  0 of 7      mounts, spacing
        mm-3.4-omit-leading     0.8 to 3.175  3.6 x 2.6      missing  0 of 7      mounts, spacing
        mm-4.3-omit-leading     0.8 to 3.175  36 x 26        missing  0 of 7      mounts, spacing
        mm-4.4-omit-leading     0.8 to 3.175  3.6 x 2.6      missing  0 of 7      mounts, spacing
        inch-2.3-omit-leading   0.8 to 3.175  914.4 x 660.4  missing  0 of 7      board, mounts, spacing
        mm-3.2-omit-leading     0.8 to 3.175  360 x 260      missing  0 of 7      board, mounts, spacing
        mm-4.2-omit-leading     0.8 to 3.175  360 x 260      missing  0 of 7      board, mounts, spacing
        inch-2.3-omit-trailing  0.8 to 3.175  711.2 x 457.2  missing  0 of 7      zeros, board, mounts, spacing
        inch-2.4-omit-trailing  0.8 to 3.175  711.2 x 457.2  missing  0 of 7      zeros, board, mounts, spacing
        inch-2.5-omit-trailing  0.8 to 3.175  711.2 x 457.2  missing  0 of 7      zeros, board, mounts, spacing
        mm-3.2-omit-trailing    0.8 to 3.175  280 x 180      missing  0 of 7      zeros, board, mounts, spacing
        mm-3.3-omit-trailing    0.8 to 3.175  280 x 180      missing  0 of 7      zeros, board, mounts, spacing
        mm-3.4-omit-trailing    0.8 to 3.175  280 x 180      missing  0 of 7      zeros, board, mounts, spacing
        mm-4.2-omit-trailing    0.8 to 3.175  2800 x 1800    missing  0 of 7      zeros, board, mounts, spacing
        mm-4.3-omit-trailing    0.8 to 3.175  2800 x 1800    missing  0 of 7      zeros, board, mounts, spacing
        mm-4.4-omit-trailing    0.8 to 3.175  2800 x 1800    missing  0 of 7      zeros, board, mounts, spacing

        zeros:    the file has zeros that this convention would omit
        board:    the holes don't fit on the board
        mounts:   the mounting holes aren't there
        spacing:  another reading has far more holes at a common pitch

        """,
    }

    expect output().contains("\nMETRIC\nT01C3.175\nT02C0.800\n%\n")
  })
}

test "--tool fills in a size of zero" with scenarios {
  with_program(() => {
    text = "M48 METRIC T1C0.0 T2C0.8 % T1 X1.0Y1.0 T2 X5.0Y5.0 M30"
    expect convert(text, "--tool T1=1mm") == CommandResult {
      stdout: """
        Convention: mm (declared by the file)

        tool   diameter (mm)  holes
        T02    0.800              1
        T01    1.000              1
        total                     2

        Declared:        METRIC (line 2)
        Board:           not given
        Mounting holes:  not given
        Pitches:         the common ones
        Tool sizes:      T01=1.000mm

        convention  drills (mm)  span (mm)  mounts  at a pitch  fails
        mm          0.8 to 1     4 x 4      -       0 of 0      nothing

        """,
    }

    expect output().contains("\nMETRIC\nT02C0.800\nT01C1.000\n%\n")
    expect convert(text).exit_code == 0
    expect output().contains("\nMETRIC\nT01C0.000\nT02C0.800\n%\n")
  })
}

test "a tool needs just one size, from the file or from --tool" with scenarios {
  with_program(() => {
    expect convert(sizeless)
      == refused("a.drl:3: this hole's tool, T1, has no size, so give it one with --tool")
    expect convert(sizeless, "--tool T1=0.125in")
      == refused("a.drl:8: this hole's tool, T2, has no size, so give it one with --tool")
    for again in ["T02=0.9mm", "T2=0.8mm"] {
      expect convert(sizeless, "--tool T2=0.8mm --tool T1=0.125in --tool {again}")
        == refused("two --tool options are for the same tool (see --help)")
    }

    expect convert("METRIC T1C0.8 X1.0Y1.0 M30", "--tool T1=0.9mm")
      == refused("a.drl:2: T1 has a size here, so --tool can't give it one")
    for bad in ["T2=0.8", "T0=0.8mm", "T2=0mm"] {
      run = convert(sizeless, "--tool T1=0.125in --tool {bad}")
      expect run.exit_code == 2 and run.stdout == ""
      expect run.stderr.starts_with("drillscale: --tool")
    }

    expect not has_output()
  })
}

test "a list of tools with no sizes doesn't pick its last one" with scenarios {
  with_program(() => {
    for header in ["METRIC T1F200S65 T2F200S65 %", "M48 METRIC T1 T2 %"] {
      expect convert("{header} X1.0Y1.0 T2 X5.0Y5.0 M30", "--tool T1=0.8mm --tool T2=3.2mm")
        == refused("a.drl:{header.words().count() + 1}: this hole has no tool")
    }

    expect not has_output()
  })
}

test "a bare T in a second header doesn't pick its tool" with scenarios {
  with_program(() => {
    expect convert("METRIC T1C0.8 X1.0Y1.0 M48 T2 % X2.0 M30", "--tool T2=3.2mm")
      == refused("a.drl:7: this hole has no tool")
    expect not has_output()
  })
}

test "--size-decimals doesn't touch a given size" with scenarios {
  with_program(() => {
    text = "M48 ;FILE_FORMAT=2:4 INCH,TZ T1C125 T2F200S65 {sizeless}"
    expect convert(text, "--size-decimals 3 --tool T2=1mm") == CommandResult {
      stdout: """
        Convention: inch-2.4-omit-leading (declared by the file)

        tool   diameter (mm)  holes
        T01    3.175              4
        T02    1.000              4
        total                     8

        Declared:        FILE_FORMAT=2:4 (line 2); INCH,TZ (line 3)
        Board:           not given
        Mounting holes:  not given
        Pitches:         the common ones
        Tool sizes:      T02=1.000mm

        convention             drills (mm)  span (mm)      mounts  at a pitch  fails
        inch-2.4-omit-leading  1 to 3.175   91.44 x 66.04  -       3 of 7      nothing

        """,
    }
  })
}

test "given tools come after the file's own, even if they're huge or unused" with scenarios {
  with_program(() => {
    text = "M48 METRIC T5C1.0 % T2 X10.0Y10.0G85X40.0Y10.0 T5 X5.0Y30.0 X10.08 M30"
    expect convert(text, "--tool T9=0.03125in --tool T2=12mm") == CommandResult {
      stdout: """
        Convention: mm (declared by the file)

        tool   diameter (mm)  holes  slots
        T05    1.000              2      0
        T02    12.000             0      1
        T09    0.79375            0      0
        total                     2      1

        Declared:        METRIC (line 2)
        Board:           not given
        Mounting holes:  not given
        Pitches:         the common ones
        Tool sizes:      T02=12.000mm; T09=0.79375mm

        convention  drills (mm)  span (mm)  mounts  at a pitch  fails
        mm          1 to 12      35 x 20    -       1 of 1      nothing

        """,
    }

    expect output().contains("\nT05C1.000\nT02C12.000\nT09C0.79375\n%\n")
  })
}

test "a given size tells nothing about the file's unit" with scenarios {
  with_program(() => {
    expect convert("% T01 X1.0Y1.0 X2.5Y1.75 M30", "--tool T1=0.8mm") == tied("""
      Undecided: 2 readings fit equally. Give more facts about the board, or choose one.

                     hole on line 3 (mm)  its drill (mm)
      --choose inch  X25.400 Y25.400      0.800
      --choose mm    X1.000 Y1.000        0.800

      Declared:        nothing
      Board:           not given
      Mounting holes:  not given
      Pitches:         the common ones
      Tool sizes:      T01=0.800mm

      convention  drills (mm)  span (mm)     mounts  at a pitch  fails
      inch        0.8 to 0.8   38.1 x 19.05  -       0 of 0      nothing
      mm          0.8 to 0.8   1.5 x 0.75    -       0 of 0      nothing

      """)

    expect not has_output()
  })
}

type Millionths = Int where 1 <= it <= 999_999_999

test "a typed size comes out exactly under any convention, and converts again" (
  size: Millionths,
  is_in_inches: Bool,
  unit: Unit,
  omits_leading: Bool,
  size_decimals: DigitCount?,
) with scenarios {
  typed = "{size / 1_000_000}.{(size % 1_000_000).zero_pad(6)}"
  tool = "--tool T2={typed}{if is_in_inches { "in" } else { "mm" }}"
  choice = "--choose {unit.name}-2.4-omit-{if omits_leading { "leading" } else { "trailing" }}"
  decimals = size_decimals.map(count => "--size-decimals {count}") else ""

  // This has seven places, and the last four go if they're trailing zeros.
  digits = (size * if is_in_inches { 254 } else { 10 }).zero_pad(8)
  var expected = "{digits[..digits.size - 7]}.{digits[digits.size - 7..]}"
  for _ in 0..4 { expected = expected.trim_suffix("0") }

  with_program(() => {
    expect convert("T5C100 X1Y1 T2 X2 G85X3 M30", "{tool} {choice} {decimals}").exit_code == 0
    expect output().contains("\nT02C{expected}\n%\n")
    expect_output_converts_to_itself()
  })
}
