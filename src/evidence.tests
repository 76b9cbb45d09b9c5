import ./excellon
import ./facts { GivenTool, Pitch }
import ./samples { facts_of, header_board, named }

fn trial_of(text: Str, name: Str, facts: Facts = Facts {}) -> Trial {
  gather(excellon.read(text), [named(name)], facts).trials[0]
}

fn failures(text: Str, name: Str, facts: Facts = Facts {}) -> Text {
  trial_of(text, name, facts).failed.map(check => check.name).join(" ")
}

const right = "inch-2.4-omit-leading"

test "a reading is measured" {
  expect trial_of(header_board, right, facts_of(mounts: ["0,0in", "3.6,0in"])).measures
    == Measures {
      drills: Range { low: 0.8128, high: 3.175 },
      x: Range { low: 5.08, high: 96.52 },
      y: Range { low: 5.08, high: 71.12 },
      has_odd_drill: false,
      holes: 8,
      mounts: Shift { x: 5.08, y: 5.08 },
      spacing: Spacing { gaps: 7, matches: 3 },
    }
}

test "zeros that a convention would omit count against it, unless every number is padded" {
  expect failures("T1C.1\nX0125Y-5", right) == "zeros"
  expect failures("T1C.1\nX012500Y5", right) == "zeros"
  expect failures("T1C.1\nX012500Y-000500\nX0", right) == ""
  expect failures("T1C0320\nX1000Y-1\nX00", right) == ""
  expect failures("T1C.1\nX1250Y5", "inch-2.4-omit-trailing") == "zeros"
  expect failures("T1C.1\nX0125Y5", "inch-2.4-omit-trailing") == ""
}

test "the drills that are used must be of a real size" {
  expect failures("T1C{each("0.1", "10.")}\nX1.Y1.\nT2C99.", "mm") == ""
  expect failures("T1C{each("0.099", "10.001", "0")}\nX1.Y1.", "mm") == "drills"
}

test "a given size is in the range if it's used, but only the file's own can fail the check" {
  given = [
    GivenTool { number: 2, diameter: 12 },
    GivenTool { number: 3, diameter: 0.01 },
    GivenTool { number: 4, diameter: 99 },
  ]
  (own, is_real) = each(("1.", true), ("11.", false), (".05", false))
  file = excellon.read("T1C{own}\nX1.Y1.\nT2\nX2.\nT3\nX3.G85X4.", given)
  trial = gather(file, [named("mm")], Facts {}).trials[0]
  expect trial.measures.drills == Range { low: 0.01, high: 12 }
  expect trial.failed == if is_real { [] } else { [:drills] }
}

test "the holes must fit on the board, either way round and wherever its corner is" {
  text = "T1C1.\nX-500.Y500.\nX-400.Y580."
  expect failures(text, "mm", facts_of(each("100x80mm", "80x100mm", "99.9x79.9mm"))) == ""
  expect failures(text, "mm", facts_of(each("99.8x80mm", "100x79.8mm"))) == "board"
}

test "holes that huddle together count against a reading, unless mounting holes fix its scale" {
  expect failures(header_board, right, facts_of(each("14.4x14in", "14x14.4in"))) == ""
  expect failures(header_board, right, facts_of(each("14.5x10.4in", "10.4x14.5in"))) == ""
  expect failures(header_board, right, facts_of(each("14.5x10.5in", "10.5x14.5in"))) == "spread"
  expect failures(header_board, right, facts_of(each("14.4x99in", "99x14.4in"))) == "spread"
  expect failures(header_board, right, facts_of("40x30in", ["0,0in", "3.6,0in"])) == ""
  expect failures(header_board, right, facts_of("40x30in", ["0,0in", "36,0in"])) == "mounts"
  expect failures("T1C1.\nX1.Y1.\nX2.\nX3.", "mm", facts_of("100x100mm")) == ""
}

test "a check on what the file declares is reported, but doesn't rule a reading out" {
  declared = trial_of("INCH,TZ\nT1C.5\nX0125Y5", right)
  expect declared.failed == [:zeros, :drills] and declared.fits
  expect not trial_of("INCH,TZ\nT1C5000\nX125Y5", right).fits
  expect not trial_of("TZ\nT1C.5\nX125Y5", right).fits
}

fn fitting(facts: Facts) -> List<Bool> {
  conventions = [named(right), named("mm-3.3-omit-leading")]
  gather(excellon.read(header_board), conventions, facts).trials.map(trial => trial.fits)
}

test "spacing decides between readings that are both possible" {
  expect fitting(Facts {}) == [true, false]
  expect fitting(Facts { pitches: [Pitch { gap: 1 }] }) == [false, true]
  expect fitting(facts_of("40x30mm")) == [false, true]
}

test "with a mounting hole it doesn't, even at a pitch that's given" {
  file = excellon.read("T1C320\nX0Y0\nR3X1000")
  pitches = each<List<Pitch>>([], [Pitch { gap: 1 }])
  facts = Facts { ..facts_of(mounts: ["0,0mm"]), pitches }
  trials = gather(file, [named(right), named("mm-3.3-omit-leading")], facts).trials
  expect trials.map(trial => trial.fits) == [true, true]
}

test "nothing fits if spread and spacing disagree" {
  expect fitting(Facts { ..facts_of("300x300mm"), pitches: [Pitch { gap: 1 }] }) == [false, false]
}

test "a convention that can't read the file has no trial" {
  evidence = gather(excellon.read("T1C.1\nX1234567Y1"), [named(right)], Facts {})
  expect evidence.trials.is_empty() and evidence.unreadable[0].1.line == 2
}

test "a slot counts for zeros, drills and the span" {
  expect failures("T1C.1\nX125Y5\n{each("X0125G85X5", "G85X0125")}", right) == "zeros"
  expect failures("T1C1.\nX1.Y1.\nT2C99.\nG85X2.", "mm") == "drills"
  expect failures("T1C1.\nX0Y0G85X100.2", "mm", facts_of("100x80mm")) == "board"
  expect failures("T1C1.\nX1.Y1.\nR3X1.\nG85X26.", "mm", facts_of("100x100mm")) == ""
  expect failures("T1C1.\nX1.Y1.\nR3X1.\nG85X25.9", "mm", facts_of("100x100mm")) == "spread"
}

test "only holes count for mounts, for spacing and toward the four that spread needs" {
  text = "T1C1.\nX0Y0\nX2.\nX4.\nX6.G85X8."
  expect failures(text, "mm", facts_of(mounts: ["0,0mm", each("6,0mm", "8,0mm")])) == "mounts"
  expect trial_of(text, "mm").measures.spacing == Spacing { gaps: 2, matches: 2 }
  expect failures(text, "mm", facts_of("100x100mm")) == ""
}

test "a move counts for zeros, but not for drills or the span" {
  expect failures("T1C.1\nX125Y5\nT2C9.\nG00X099999", right, facts_of("1x1in")) == "zeros"
}
