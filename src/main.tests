// These tests run the real main on a simulated machine. They cover the command line and the files
// that it names. Each other topic has a file such as main_slots.tests, which uses the helpers here.
import server/scenarios {
  CommandResult, check_all_or_nothing, check_concurrent, read_file, run_command, write_file,
}
import ./samples { header_board, spaced_body, two_ways, with_line_breaks }

pub fn with_program(scene: fn()) { scenarios.run(main, autostart: false, scene) }

fn run_on(text: Str, options: Str) -> CommandResult {
  write_file("a.drl", text)
  run_command("a.drl {options}")
}

// Converts a.drl to out.drl. A space in the file stands for a line break.
pub fn convert(spaced: Str, options: Str = "") -> CommandResult {
  convert_verbatim(with_line_breaks("{spaced} "), options)
}

// Does the same for a file that has real spaces.
pub fn convert_verbatim(text: Str, options: Str = "") -> CommandResult {
  run_on(text, "-o out.drl {options}")
}

// Runs as `convert` does, but with no -o.
pub fn report_on(spaced: Str, options: Str = "") -> CommandResult {
  run_on(with_line_breaks("{spaced} "), options)
}

pub fn has_output() -> Bool { read_file("out.drl") is not none }

pub fn output() -> Text { read_file("out.drl") else panic("a file was written") }

pub fn expect_output_converts_to_itself() {
  expect run_command("out.drl -o again.drl").exit_code == 0
  expect read_file("again.drl") == output()
}

pub fn refused(message: Str) -> CommandResult {
  CommandResult { exit_code: 2, stderr: "drillscale: {message}\n" }
}

pub fn tied(stdout: Str) -> CommandResult {
  stderr = "drillscale: several conventions fit, so nothing was converted\n"
  CommandResult { exit_code: 1, stdout, stderr }
}

test "a file is converted, with a count by tool and the evidence" with scenarios {
  with_program(() => {
    known = "--board 4x3in --mount 0,0in --mount 3.6,2.6in"
    expect convert("INCH,TZ T9C.04 {header_board}", known) == CommandResult {
      stdout: """
        Convention: inch-2.4-omit-leading (inferred: no other way of placing the holes fits)

        tool   diameter (mm)  holes
        T09    1.016              0
        T01    0.8128             4
        T02    3.175              4
        total                     8

        Declared:        INCH,TZ (line 1)
        Board:           101.600x76.200mm
        Mounting holes:  0.000,0.000mm; 91.440,66.040mm
        Pitches:         the common ones

        convention             drills (mm)     span (mm)      mounts             at a pitch  fails
        inch-2.4-omit-leading  0.813 to 3.175  91.44 x 66.04  shifted 5.08,5.08  3 of 7      nothing
        inch-2.5-omit-leading  0.081 to 0.318  9.144 x 6.604  missing            0 of 7      drills, mounts, spacing
        inch-2.3-omit-leading  8.128 to 31.75  914.4 x 660.4  missing            0 of 7      drills, board, mounts, spacing

        drills:   a drill is under 0.1 mm or over 10 mm
        board:    the holes don't fit on the board
        mounts:   the mounting holes aren't there
        spacing:  another reading has far more holes at a common pitch

        """,
    }

    expect output().ends_with("X96.520Y71.120\nX5.080Y71.120\nM30\n")
  })
}

test "a file with no M30 gets a warning, and its converted file has one" with scenarios {
  with_program(() => {
    comment = `;FORMAT={3:3/ absolute / metric / keep zeros}`
    text = "M48\n{comment}\nT1C0.8\n%\nT1\nX010000Y020000\nX012540\n"
    expect convert_verbatim(text) == CommandResult {
      stdout: """
        Convention: mm-3.3-omit-none (declared by the file)

        tool   diameter (mm)  holes
        T01    0.800              2
        total                     2

        Warning: line 7: there's no M30 at the end, so the file may be cut short

        Declared:        FORMAT=\{3:3/ absolute / metric / keep zeros} (line 2)
        Board:           not given
        Mounting holes:  not given
        Pitches:         the common ones

        convention        drills (mm)  span (mm)  mounts  at a pitch  fails
        mm-3.3-omit-none  0.8 to 0.8   2.54 x 0   -       1 of 1      nothing

        """,
    }

    expect spaced_body(output()) == "T01 X10.000Y20.000 X12.540Y20.000 M30"
  })
}

test "if nothing fits, an earlier output is left alone" with scenarios {
  with_program(() => {
    write_file("out.drl", "earlier")
    run = convert(header_board, "--board 1x1mm")
    expect run.exit_code == 1 and output() == "earlier"
    expect run.stdout.contains("\ninch-2.4-omit-leading: the holes don't fit on the board\n")
  })
}

test "with no facts and no output, it reports its guess and says what's missing" with scenarios {
  with_program(() => {
    run = report_on(header_board)
    expect run.exit_code == 0 and run.stdout.contains("Warning: this guess rests on the file alone")
    expect run.stderr == "drillscale: add -o FILE to write the converted file\n"
  })
}

test "bad input and bad options are refused" with scenarios {
  with_program(() => {
    expect run_command("missing") == refused(`"missing": no such file or folder`)
    expect convert_verbatim("") == refused("a.drl: there are no holes in it")
    expect convert("T1C.1 X1Y1 M25") == refused("a.drl:3: M25 isn't supported here")
    expect convert(two_ways, "--choose mm") == refused("a.drl:1: a number doesn't fit mm")
    expect convert(two_ways, "--mount 1,1in --mount 25.4,25.4mm")
      == refused("two --mount holes are in the same place (see --help)")
    expect convert(two_ways, "--board 4x3").exit_code == 2
  })
}

test "a refusal gives the file's own name" with scenarios {
  with_program(() => {
    write_file("bad", "M25")
    expect run_command("bad") == refused("bad:1: M25 isn't supported here")
  })
}

test "the output can't be the original, or in a folder that isn't there" with scenarios {
  with_program(() => {
    expect run_on(header_board, "-o ./a.drl") == refused("--out is the drill file itself")
    expect read_file("a.drl") == header_board
    expect run_on(header_board, "-o nowhere/out").exit_code == 3
    expect read_file("a.drl") == header_board
  })
}

test "whatever fails, the converted file is whole or isn't there" with scenarios {
  with_program(() => {
    write_file("header", header_board)
    check_all_or_nothing("header --board 4x3in -o out")
  })
}

test "two runs that write one file act as if one ran after the other" with scenarios {
  with_program(() => {
    write_file("header", header_board)
    write_file("two", two_ways)
    check_concurrent("header -o out", "two --board 10x10mm -o out")
  })
}
