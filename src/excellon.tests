import ./convention { Digits }
import ./samples { every_order, refusal }

fn tools_used(text: Str) -> List<Int> { read(text).hits.filter_map(hit => hit.work?.tool) }

fn hole(tool: Int) -> Work { Work { tool, role: :hole } }

test "tools and holes are read as they were written" {
  expect read("M48\nT01F200S65C0320\nT2C.04\n%\nT01\nX0125Y-5\nY0\nT2\nX1.5\nT0\nM30\n")
    == DrillFile {
      tools: [
        Tool { line: 2, number: 1, size: :bare(320, 4) },
        Tool { line: 3, number: 2, size: :explicit(4, 2) },
      ],
      hits: [
        Hit { line: 6, work: hole(1), x: :to(:bare(125, 4)), y: :to(:bare(-5, 1)) },
        Hit { line: 7, work: hole(1), x: :same, y: :to(:zero(1)) },
        Hit { line: 9, work: hole(2), x: :to(:explicit(15, 1)), y: :same },
      ],
    }
}

test "a tool can be defined where it's first used, and used again later" {
  expect tools_used("T1C.1\nX1Y1\nT2C.2X2\nT1\nX3\nT2C0.20\nX3\nM30") == [1, 2, 1, 2]
}

test "a header needn't be closed" {
  expect tools_used("M48\nT1C.1\nT1\nX1Y1\nT2C.2\nX2\nM30") == [1, 2]
}

test "line ends, padding, case, spaces and comments make no difference" {
  lines = [
    "\u{feff}M48",
    "FMAT,2",
    "t1 c.1 ; X9",
    "M95",
    "N5 G90G05",
    "\u{0}T1",
    "x 1 y2",
    "M30",
    "%",
    "\u{1a}",
  ]
  file = read(lines.join(each("\n", "\r\n", "\r")))
  expect file.hits == [Hit { line: 7, work: hole(1), x: :to(:bare(1, 1)), y: :to(:bare(2, 1)) }]
  expect file.warnings.is_empty()
}

test "a missing first coordinate and a missing end are pointed out" {
  expect read("T1C.1\nX1\nY1\n").warnings.map(warning => warning.line) == [2, 3]
}

test "a hole must have a tool with one size" {
  expect refusal("X1Y1") == "1: this hole has no tool"
  expect refusal("M48\nT1C.1\n%\nX1Y1") == "4: this hole has no tool"
  expect refusal("T1C.1\nT0\nX1Y1")
    == "3: this hole's tool, T0, has no size, and --tool can't give T0 one"
  expect refusal("T1C.1\nT1C.2") == "2: T1 was given another size on line 1"
  expect refusal("T1C-.1") == "1: a tool's size can't be negative"
}

test "a tool's zeros agree however they're written, and the first is the one that's kept" {
  again = "{each("", "\nT1")}C{each("0", "0.0", "-000000")}"
  expect read("T1C000{again}").tools == [Tool { line: 1, number: 1, size: :zero(3) }]
}

test "whatever might move, add or hide a hole is refused" {
  slot = "cuts a slot or a route of a kind that isn't supported"
  expect refusal("T1C.1\nX1Y1G87X2Y2") == "2: G87 {slot}"
  expect refusal("T1C.1\nG02X1Y1") == "2: G02 {slot}"
  expect refusal("T1C.1\nM02X1Y1") == "2: M02 isn't supported here"
  expect refusal("T1C.1\nX1Y1X2") == "2: X2 isn't supported here"
  expect refusal("T1C.1\nX1Y1T2") == "2: T2 isn't supported here"
  expect refusal("T1C.1\nX1.2.3") == "2: X1.2.3 has an invalid number"
  expect refusal("T1C.1\n{each("X1 2", "X", "Xé", "/X1")}")
    == "2: this isn't a drill command that's supported"
  expect refusal("T1C.1\nM30\nX1Y1") == "3: there's a command after the end of the program"
  expect refusal("T1C.1\nM30X1Y1") == "2: the end of the program must stand alone"
}

test "commands declare the unit, the zeros and the digits" {
  expect read("M48\nINCH\n%").declared == Declared { unit: :inch }
  expect read("M72").declared == Declared { unit: :inch }
  expect read("G90M71").declared == Declared { unit: :mm }
  expect read("inch, lz").declared == Declared { unit: :inch, omitted: :trailing }
  expect read("METRIC,TZ,0000.00\nM71").declared
    == Declared { unit: :mm, digits: Digits { whole: 4, decimals: 2 }, omitted: :leading }
}

test "the comments that CAD programs write are declarations" {
  digits = Digits { whole: 2, decimals: 5 }
  expect read(";FILE_FORMAT=2:5\nINCH,LZ").declared
    == Declared { unit: :inch, digits, omitted: :trailing }
  expect read(`; FORMAT={2:5/ absolute / inch / suppress leading zeros}`).declared
    == Declared { unit: :inch, digits, omitted: :leading, notation: :absolute }
  expect read(`;FORMAT={-:-/ absolute / metric / decimal}`).declared
    == Declared { unit: :mm, notation: :absolute, has_points: true }
}

test "a comment in free text declares nothing, but is pointed out" {
  file = read("; Units: probably mils\nM30")
  expect file.declared == Declared {}
  expect file.warnings.map(warning => warning.line) == [1]
}

test "declarations that contradict each other are refused" {
  expect refusal("INCH\nM71") == "2: M71 contradicts an earlier declaration"
  expect refusal("INCH,LZ\nINCH,TZ") == "2: INCH,TZ contradicts an earlier declaration"
  expect refusal("INCH,00.0000\n;FILE_FORMAT=2:3")
    == "2: FILE_FORMAT=2:3 contradicts an earlier declaration"
  expect refusal(each("INCH,LZ,TZ", "INCH,XZ")) == "1: this isn't a drill command that's supported"
}

test "setting the origin to zero drills nothing, and moving it is refused" {
  expect tools_used("T1C.1\nG93X0Y000000\nX1Y1") == [1]
  expect refusal("T1C.1\nG93X0Y1") == "2: moving the origin with G93 isn't supported"
  expect refusal("T1C.1\nG90G93X0Y0") == "2: G93 isn't supported here"
}

test "a repeat needs a count, a step and a hole to start from" {
  expect tools_used("T1C.1\nX1Y1\nR9999X1").size == 10_000
  expect refusal("T1C.1\nX1Y1\n{each("R0", "R10000")}X1") == "3: a repeat must be from R1 to R9999"
  expect refusal(each("T1C.1\n\nR2X1", "T1C.1\nX1Y1\nR2"))
    == "3: a repeat needs a step, and a hole before it"
  expect refusal("T1C.1\nX1Y1\nR2M02X1") == "3: M02 isn't supported here"
}

test "a declaration in a comment is read in full or refused, and never skipped" {
  comment = each(
    `;FORMAT={2:4/ RELATIVE / INCH / SUPPRESS LEADING ZEROS}`,
    `;FORMAT={2:4/ ABSOLUTE / INCH / METRIC}`,
    `;FORMAT={2:4/ ABSOLUTE / INCREMENTAL / INCH}`,
    `;FORMAT={2:4/ ABSOLUTE / INCH`,
    `;FORMAT={2:4/ ABSOLUTE / INCH} by Ann`,
    ";FILE_FORMAT=2.4",
    ";FILE_FORMAT=2:10",
  )
  expect refusal(comment) == "1: this declaration has a part that's unknown, or contradicts itself"
  expect read(`; FORMAT = { metric / suppress trailing zeros }`).declared
    == Declared { unit: :mm, omitted: :trailing }
  expect read("; FILE_FORMAT = 2:4").declared.digits == Digits { whole: 2, decimals: 4 }
}

test "a comment's ABSOLUTE or INCREMENTAL holds for every hole but a repeat" {
  (absolute, incremental) = (`;FORMAT={ABSOLUTE}`, `;FORMAT={INCREMENTAL}`)
  expect refusal(each("{incremental}\nG90\nT1C.1\nX1", "\n\nT1C.1\nY1\n{incremental}"))
    == "4: this hole is absolute, but the FORMAT comment says incremental"
  expect refusal(each("{absolute}\nG91\nT1C.1\nX1", "ICI\n{absolute}\nT1C.1\nY1"))
    == "4: this hole is incremental, but the FORMAT comment says absolute"
  expect refusal("{incremental}\nG90\nG91\nT1C.1\nX1") == "accepted"
  expect refusal("{absolute}\nT1C.1\nX1Y1\nR2X1") == "accepted"
}

test "a machine setting can't hide a declaration or a hole" {
  expect refusal(each("FMAT,2,INCH", "FMAT,2METRIC", "ATC,ONX1Y1", "ICI,INCH", "VER,1 T2"))
    == "1: this isn't a drill command that's supported"
  setting = each("FMAT,2", "ATC, ON", "DETECT,OFF", "BLKD", "VER,1", "M47", "M47,T2 AT X1Y1")
  expect tools_used("T1C.1\n{setting}\nX1Y1") == [1]
}

test "a hole in a second header isn't given the tool from before it" {
  expect refusal("T1C.1\nX1Y1\nM48\nT2C.2X2")
    == "4: this hole is inside a header, where tools are only listed"
  expect tools_used("T1C.1\nT1\nX1Y1\nM48\nT2C.2\n%\nX2\nT2\nX3") == [1, 1, 2]
  expect refusal("T1C.1\nX1Y1\nM48\nT2C.2\n%\nX2\nT2\nX3") == "6: this hole has no tool"
}

test "a comment that gives the unit as mm is pointed out" {
  expect read(";all dimensions in mm\nM30").warnings.map(warning => warning.line) == [1]
}

test "each usual term for a unit, for zeros or for a format gets a warning, in any comment" {
  terms = "mm,millimetres,mil,mils,thou,microns,inches,imperial,English,metric,units,LZ,TZ,zeroes,"
    + "leading,trailing,suppressed,format,decimals,absolute,incremental,relative"
  (before, after) = each(("", ""), ("in ", "."), ("T1 = 35", ""), ("TYPE=PLATED (", ")"))
  for term in terms.split(',') {
    expect read(";{before}{term}{after}\nT1C1.\nM30").warnings.map(warning => warning.line) == [1]
  }
}

test "a short term inside another word gets no warning" {
  expect read(";{each("comment", "by Emily Schulz", "without", "quartz")}\nM30").warnings.is_empty()
}

test "a comment about plating that comes too late for its tool is pointed out" {
  text = "M48\n;TYPE=PLATED\nT1C1.\nT2C3.\n%\nT1\nX1.Y1.\n;TYPE=NON_PLATED\nT2\nX2.\nX3.\nM30"
  message = "this comment about plating isn't kept with its holes"
  expect read(text).warnings == [Remark { line: 2, message }, Remark { line: 8, message }]
}

test "a comment about plating stays with the tool that follows it, or else gets a warning" {
  comment = each(
    "TYPE=NON_PLATED",
    " Type = Non_Plated",
    " #@! TA.AperFunction,NonPlated,NPTH",
    "unplated from here",
    "no plating",
    "NPTH",
  )
  (next, tool) = each(("", 1), ("T2", 2), ("T2C2.", 2), ("T3C3.", 3), ("T2C2.\nT3C3.\nT2", 2))
  file = read("T2C2.\nT1C1.\nX1.Y1.\n;{comment}\n{next}\nX2.\n{each("", "T4C4.X3.")}\nM30")
  is_kept = file.tools.any(each => each.number == tool and each.notes == [comment])
  expect file.warnings.map(warning => warning.line) == if is_kept { [] } else { [4] }
}

test "a list of tools with no M48 doesn't pick its last one" {
  expect refusal("METRIC\nT1C.8\nT2C3.2\n%\nX1.0Y1.0\nM30") == "5: this hole has no tool"
}

test "past a header's end, a hole only has a tool that a line with no size picked" {
  lines = List.filled_by(3, _ => each("T1C.1", "T2C.2", "T1", "M48", "X1Y1", "%"))
  text = "T1C.1\n{lines.join("\n")}\n{each("%", "M95")}\nX2Y2"
  tools = tools_used(text) catch _ { return }
  expect lines.has("T{tools[tools.size - 1]}")
}

test "a pick lasts past a %, unless another tool's size has come since" {
  expect tools_used("{each("T1C.1\nT2C.2\nT1", "T1\nT1\nT1C.1")}\n%\nX1Y1\nT2C.2\nX2") == [1, 2]
  expect refusal("T1\nT1C.1\n%\nX1Y1") == "4: this hole has no tool"
  expect refusal("M48\nT1C.1\nT1\nT2C.2\n%\nX1Y1") == "6: this hole has no tool"
}

test "any VER but VER,1 is refused, while a tool's Z is dropped" {
  version = each("VER,2", "VER,0", "VER,10", "VER,-1", "VER,1.0", "VER,", "VER")
  expect refusal("M48\n{version}\nMETRIC\nT1C.8\n%\nT1\nX1.0Y2.0\nM30")
    == "2: {version} may turn the axes, so only VER,1 is supported"
  expect refusal("ver , 1\nT1C.8Z-.5\nX1.Y2.") == "accepted"
}

const given_two: List<GivenTool> = [GivenTool { number: 2, diameter: 0.8 }]

test "a given tool makes holes and slots, but gives no other tool a size" {
  work = each("\nX1Y1", "\nX1Y1G85X2", "G00X1Y1\nM15\nG01X2\nM16")
  expect read("T02\n{work}", given_two).hits == read("T2C.8\n{work}").hits
  expect read("{each("T1", "T20", "")}\n{work}", given_two) fails Remark { line: 3, .. }
}

test "a tool that has a size anywhere in the file can't be given one" {
  text =
    each("METRIC\n\nT2C0.8\nX1Y1", "T1C1.\nX1Y1\nT02C320", "T2\nX1Y1\nT2C1.", "M48\nT2C0\nT2C001")
  expect read(text, given_two) fails Remark {
    line: 3,
    message: "T2 has a size here, so --tool can't give it one",
  }
}

test "a tool's first line picks it past a % that follows a hole or a slot, but not just a move" {
  work = each("X1Y1", "X1Y1G85X2", "G00X1Y1\nM15\nG01X2\nM16\nG05")
  expect read("T1C.1\n{work}\nT2\n%\nX3", given_two).hits.last()?.work == hole(2)
  expect read("T2\nG00X1Y1\n%\nM15", given_two) fails Remark {
    line: 4,
    message: "this slot has no tool",
  }
}

// Returns the tool that's still picked if a % follows. It shares no code with the reader.
fn pick_past_header(lines: [Text]) -> Int? {
  // From an M48 to the next bare T, a T with settings only lists its tool.
  var picks = List<Int>(), is_listing = false
  for at, line in lines {
    if line == "M48" { is_listing = true }
    if line is "T1" | "T2" { is_listing = false }
    if line.starts_with("T") and not is_listing { picks.push(at) }
  }

  name = lines[try picks.last()][..2]
  header_start = lines.find_last_where(line => line == "M48") else 0
  follows_work = lines[header_start..].any(line => line.starts_with("X"))
  for at in reverse picks {
    if not lines[at].starts_with(name) { break }
    is_named_again = lines[..at].any(line => line.starts_with(name))
    if not lines[at].has('C') and (is_named_again or follows_work) { return name[1..].to_int() }
  }

  none
}

test "merely listing a tool in a header never gives it a hole or a slot" {
  (end, work) = (each("%", "M95"), each("X2Y2", "X2Y2G85X3", "G00X2Y2\nM15\nG01X3\nM16"))
  choices: List<Text> = ["T1C.1", "T1", "T2F200", "T2", "M48", "X1Y1"]
  for lines in every_order(choices, 5) {
    _ = read(lines.join("\n"), given_two) catch _ { continue }
    text = "{lines.join("\n")}\n{end}\n{work}"
    tool: Int? = (read(text, given_two).hits.last()?.work?.tool) catch _ { none }
    picked = pick_past_header(lines)
    has_size = picked == 2 or lines.has("T1C.1")
    expect (text, tool) == (text, if has_size { picked } else { none })
  }
}

fn file_or_refusal(text: Str) -> (DrillFile?, Remark?) {
  file = read(text, given_two) catch remark { return (none, remark) }
  (file, none)
}

test "a given tool's zero is read just as a line with no size is, wherever it comes" {
  zero = each("C0", "C0.0", "C000", "C.0", "C-0.", "F200C+00S65")
  choices: List<Text> = ["T2?", "T2", "T2C.2", "T1C0", "M48", "%", "X1Y1", ";TYPE=PLATED"]
  for lines in every_order(choices, 4) {
    text = "{lines.join("\n")}\nX2Y2\nT2?G85X3"
    expect (text, file_or_refusal(text.replace("?", zero)))
      == (text, file_or_refusal(text.replace("?", "F200")))
  }
}
