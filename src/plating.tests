// Compares how an original and its converted file mark each hole, as plated or unplated.
// The models here share no code with the reader.
import ./excellon
import ./facts { GivenTool }
import ./layout
import ./metric_file
import ./samples { every_order, named, with_line_breaks }

// The rule for a converted file: a comment marks every tool below it, down to the next comment.
//
// Converts a file, and returns the mark that each hole has then, or "" if it has none.
fn written_marks(original: Str, given: [GivenTool] = []) -> List<Text> {
  converted = metric_file.write(layout.place(excellon.read(original, given), named("mm")))
  var marks = List<Text>(), by_tool = Map<Text, Text>(), comment = "", mark = ""
  for line in converted.lines() {
    if line.starts_with(";") {
      comment = line
    } else if line.starts_with("T") {
      mark = by_tool.get_or_insert(line.cut('C').0, comment)
    } else if line.starts_with("X") {
      marks.push(mark)
    }
  }

  marks
}

// The rule for an original that's read from the top. A comment marks the tools that are listed
// below it, though not an old tool whose size comes again after a `%`. Until then, it also marks
// the holes below it, whatever their tools. A tool that has no size is listed by each of its T
// lines, but not under a comment from before a `%`.
//
// Returns the mark that each hole has by the time it's drilled, or "" if it has none yet.
fn marks_when_drilled(original: Str) -> List<Text> {
  var marks = List<Text>(), by_tool = Map<Text, Text>(), tool = "", comment = ""
  var is_open = false
  for line in original.lines() {
    if line.starts_with(";") {
      comment = line
      is_open = true
    } else if line == "%" {
      is_open = false
    } else if line.starts_with("T") {
      tool = line.cut('C').0.cut('F').0
      if is_open or not by_tool.has(tool) {
        by_tool[tool] = if is_open or line.has('C') { comment } else { "" }
      }
    } else if line.starts_with("X") {
      marks.push(if is_open { comment } else { by_tool.get(tool) else panic("it has a size") })
    }
  }

  marks
}

// The rule of reach: a comment reaches down to the next comment or `%`. It marks the holes there,
// and every hole of a tool that's named there, even one that was drilled earlier.
//
// Returns all the marks that each hole has by that rule.
fn marks_by_reach(original: Str) -> List<List<Text>> {
  var holes = List<(Text, Text)>(), by_tool = Map<Text, List<Text>>(), tool = "", comment = ""
  for line in original.lines() {
    if line.starts_with(";") {
      comment = line
    } else if line == "%" {
      comment = ""
    } else if line.starts_with("T") {
      tool = line[..2]
      by_tool.get_or_insert(tool, []).push(comment)
    } else if line.starts_with("X") {
      holes.push((tool, comment))
    }
  }

  holes.map(((its_tool, above)) => (by_tool[its_tool] + [above]).filter(each => each != ""))
}

const given_nine: List<GivenTool> = [GivenTool { number: 9, diameter: 0.8 }]

test "no hole is marked the other way, whatever order five lines come in" {
  start = each("", "M48\n") + each(";TYPE=PLATED\nT1C1.\n", ";TYPE=NON_PLATED\nT1C1.\nT2C2.\n")
  choices: List<Text> = [";TYPE=PLATED", ";TYPE=NON_PLATED", "T1C1.", "T2C2.", "T1", "X1.Y1.", "%"]
  for middle in every_order(choices, 5) {
    text = "{start}{middle.join("\n")}\nX2.Y2.\nM30"
    written = written_marks(text) catch _ { continue }
    original = marks_when_drilled(text)
    for hole, mark in written {
      // The text is there to be shown if this fails.
      if mark != "" { expect (text, mark) == (text, original[hole]) }
    }
  }
}

test "a given tool's hole is never marked the other way, or given a made-up mark" {
  start = each("", "M48\n") + each("", ";TYPE=PLATED\nT1C1.\n")
  choices: List<Text> = [";TYPE=PLATED", ";TYPE=NON_PLATED", "T9F200", "T2C2.", "T9", "X1.Y1.", "%"]
  for middle in every_order(choices, 5) {
    text = "{start}{middle.join("\n")}\nT9\nX2.Y2.\nM30"
    written = written_marks(text, given_nine) catch _ { continue }
    original = marks_when_drilled(text)
    for hole, mark in written {
      if mark == "" { continue }
      if original[hole] != "" {
        expect (text, mark) == (text, original[hole])
      } else {
        // The mark would be made up, unless its comment names the tool further down.
        expect (text, marks_by_reach(text)[hole].has(mark)) == (text, true)
      }
    }
  }
}

test "a hole's mark agrees with every comment that reaches it or names its tool" {
  start = each("", "M48\n") + ";TYPE=PLATED\n" + each("T1C1.", "T1F200", "T1", "T9F200")
  choices: List<Text> = [
    ";TYPE=NON_PLATED",
    "T1C1.",
    "T2C2.",
    each("T1", "T1F200", "T9"),
    "X1.Y1.",
    "%",
  ]
  for middle in every_order(choices, 5) {
    text = "{start}\n{middle.join("\n")}\nX2.Y2.\nM30"
    written = written_marks(text, given_nine) catch _ { continue }
    original = marks_by_reach(text)
    for hole, mark in written {
      if mark == "" { continue }
      for comment in original[hole] { expect (text, mark) == (text, comment) }
    }
  }
}

// Returns how many comments are kept, and the lines that get a warning. A space is a line break.
fn outcome(text: Str, given: [GivenTool] = []) -> (Int, List<Int>) {
  file = excellon.read(with_line_breaks("{text} M30"), given)
  (file.tools.sum(tool => tool.notes.size), file.warnings.map(warning => warning.line))
}

const plated = ";TYPE=PLATED"
const unplated = ";#@!TA.AperFunction,NonPlated,NPTH"

test "comments that each head their own tools are all kept" {
  tools = "{plated} T1C1. {unplated} T2C2."
  expect outcome(
    each(
      "M48 {tools} % T1 X1Y1 T2 X2 T1 X3",
      "M48 {tools} M95 T1C1. X1Y1 T2C2. X2",
      "M48 {tools} T2 X1Y1",
      "{tools} T1 G00X1Y1 G05 T2 X2",
      "M48 {plated} T1C1. {unplated} T2F200 % T2C2. X1Y1 T1 X2",
      "{plated} T1C1. X1Y1 {unplated} T2C2. X2",
      "{plated} T1C1. X1Y1 {plated} T2C2. X2 T1 X3",
      "{plated} T1C1. X1Y1 M48 {unplated} T2C2. % T1 X2",
      "M48 {plated} T1C1. {unplated} % T2C2. X1Y1",
      "M48 {tools} % ;#@!Depth T1 X1Y1",
    )
  ) == (2, [])
}

test "if one comment can't be kept, none is" {
  start = "M48 {plated} T1C1. T2C2. % T1 X1Y1"
  next = each(" T2 X2", " T2C2. X2", " X2", " T3C3. X2 T2 X3", " T3C3. T2C2.", " % T2 X2", "")
  expect outcome("{start} {unplated}{next}") == (0, [2, 8])
  expect outcome("{start} ;TYPE={each("NPTH", "PTH")} T3C3. X2") == (0, [2, 8])
}

test "no comment is kept if a used tool is named under a comment that it wouldn't be written under" {
  tools = "{each("M48", "METRIC")} {plated} T1C1. T3F200 {unplated} T2C2."
  work = each("X1Y1", "X1Y1G85X2", "G00X1Y1 M15 G01X2 M16 G05")
  expect outcome("{tools} {each("T1", "% T3C3.")} {work} T2 X2") == (0, [2, 5])
}

test "an unused tool loses every comment if it's listed under two, but not if it's only named" {
  start = "{plated} T1C1. T9F200 {unplated} T2C2. X1Y1"
  expect outcome("{start} {each("T1C1.", "T9F200", "T9")}", given_nine) == (0, [1, 4])
  expect outcome("{start} {each("T1F200", "T1")}", given_nine) == (2, [])
}

test "a tool that's written above every comment has no mark, and gets no warning" {
  expect outcome("M48 T1C1. % {unplated} T2C2. X1Y1 T1 X2") == (1, [])
}

test "each comment gets one warning, in line order" {
  expect outcome("M48 {plated} T1C1. {unplated} % ;mm T1 X1 {unplated} X2 {plated} T2C2. X3")
    == (0, [2, 4, 6, 8, 9, 11])
}

test "a comment directly before the end of the header is dropped alone" {
  (start, end) = (each("M48", "METRIC"), each("%", "M95", " %", ";end %"))
  expect outcome("{start} {plated} T1C1. {each(unplated, ";TYPE=NPTH")} {end} T1 X1Y1") == (1, [4])
}

test "a comment that's only near the end of the header isn't dropped alone" {
  end = each("{unplated} METRIC %", "%{unplated}", "{unplated}")
  expect outcome("M48 {plated} T1C1. {end} T1 X1Y1") == (0, [2, 4])
  expect outcome("M48 {plated} T1C1. % {unplated} % T1 X1Y1") == (0, [2, 5])
  expect outcome("M48 {plated} T1C1. T1C1.{unplated} % T1 X1Y1") == (0, [2, 4])
}

test "a tool that comes after an empty group isn't given the mark before it" {
  rest = "% T1 X1Y1 T2C2. X2"
  expect outcome("M48 {plated} T1C1. {unplated} {rest}") == (2, [4])
  expect outcome("M48 {plated} T1C1. ;TYPE=NPTH {rest}") == (0, [2, 4])
}

test "free text about plating means that no comment is kept, wherever it is" {
  free = each(";NPTH", ";gold-plated", ";no-plating")
  expect outcome("{plated} T1C1. X1Y1 {free} X2") == (0, [1, 4])
  expect outcome("M48 {plated} T1C1. {free} T2C2. % T2 X1Y1") == (0, [2, 4])
  expect outcome("M48 {plated} T1C1. {free} % T1 X1Y1") == (0, [2, 4])
  expect outcome("{free} M48 {plated} T1C1. {unplated} % T1 X1Y1") == (0, [1, 3, 5])
}

test "any comment or message is about plating just if it has one of the words" {
  carrier = each(";", ";TYPE=", ";#@!", "G90;", "M47,", "m47,STOP,", "M47;")
  (word, must_stand_alone) =
    each(("Pth", true), ("Plate", true), ("Plated", false), ("Plating", false), ("Npth", false))
  spelled = each<Text>(word, word.upper_ascii(), word.lower_ascii())
  letters: List<Text> = ["tem", "S", "é"]
  neighbours = letters + ["", "-", "_", "2", "\t", "\u{a0}", "”", "\u{fffd}"]
  for before in neighbours {
    for after in neighbours {
      is_touched = letters.has(before) or letters.has(after)
      text = "{plated} T1C1. X1Y1 {carrier}{before}{spelled}{after} X2"
      expected: (Int, List<Int>) = if must_stand_alone and is_touched {
        (1, [])
      } else {
        (0, [1, 4])
      }

      expect (text, outcome(text)) == (text, expected)
    }
  }
}

test "a slot counts as a hole does, and a move doesn't" {
  slot = each("X1Y1G85X2 G85X3 G85X4 G85X5", "G00X1Y1 M15 G01X2 M16")
  expect outcome("{plated} T1C1. {slot} {unplated} T2C2. {slot}") == (2, [])
  expect outcome("{plated} T1C1. {unplated} {slot} T2C2.") == (0, [1, 3])
  expect outcome("{plated} T1C1. {slot} {unplated} T2C2. T1 {slot}") == (0, [1, 7])
  expect outcome("{plated} T1C1. G00X1Y1 M15 G01X2 {unplated} X3 M16 T2C2.") == (0, [1, 6])
  expect outcome("{plated} T1C1. X1Y1 {unplated} G00X2 T2C2. M15 G01X3 M16") == (2, [])
}

test "comments are kept if a given tool belongs under the last one, or is never used" {
  text = each(
    "M48 {plated} T1C1. {unplated} T2C2. T9F200 % T9 X1Y1",
    "M48 {plated} T1C1. {unplated} T9F200 T2C2. % T9 X1Y1G85X2",
    "{plated} T1C1. X1Y1 {unplated} T2C2. X2 T9 X3",
    "M48 T9F200 % {plated} T1C1. X1Y1 {unplated} T2C2. X2 T9 X3",
    "M48 {plated} T1C1. T9F200 {unplated} T2C2. % T1 X1Y1 T9 G00X2",
    "M48 {plated} T1C1. {unplated} T2C2. % T1 X1Y1",
  )
  expect outcome(text, given_nine) == (2, [])
}

test "no comment is kept if a used given tool would come under a comment that isn't its own" {
  body = "% T9 {each("X1Y1", "X1Y1G85X2", "G00X1Y1 M15 G01X2 M16")}"
  expect outcome("M48 {plated} T1C1. T9F200 {unplated} T2C2. {body}", given_nine) == (0, [2, 5])
  expect outcome("M48 {plated} T1C1. {unplated} T9F200 {body}", given_nine) == (0, [2, 4])
  expect outcome("M48 {plated} T1C1. {unplated} T2C2. {body}", given_nine) == (0, [2, 4])
  expect outcome("M48 {plated} T1C1. {unplated} {body}", given_nine) == (0, [2, 4])
}
