// Follows slots from an original's lines to the converted file's. A space stands for a line break.
import ./excellon
import ./metric_file
import ./samples { layout_of }

// Returns the converted file's body, for a body whose tools are T1, which is picked, and T2.
fn converted(body: Str) -> Text {
  text = metric_file.write(layout_of("T2C2. T1C1. {body}".replace(" ", "\n"), "mm"))
  (text.cut_text("G05\n").1 else panic("it has a body")).trim_suffix("\nM30\n").replace("\n", " ")
}

fn refusal(text: Str) -> Text { samples.refusal(text.replace(" ", "\n")) }

test "a drilled slot's end follows from its start, and the next hole from its end" {
  expect converted("X1.Y2. X3.G85Y4. X5.")
    == "T01 X1.000Y2.000 X3.000Y2.000G85X3.000Y4.000 X5.000Y4.000"
  expect converted("G91 X1.Y2. X3.G85X1.Y4. X5.")
    == "T01 X1.000Y2.000 X4.000Y2.000G85X5.000Y6.000 X10.000Y6.000"
}

test "a drilled slot's start may be left out, and its ends may coincide" {
  expect converted("X1.Y2. {each("T2 G85X1.", "N5G91T2G85X0", "T2X1.g085Y2.")}")
    == "T01 X1.000Y2.000 T02 X1.000Y2.000G85X1.000Y2.000"
}

test "a drilled slot has one end, and can't be repeated" {
  expect refusal("T1C1. {each("G85", "X1Y1G85")}") == "2: G85 needs a coordinate after it"
  expect refusal("T1C1. X1Y1G85X2G85X3") == "2: G85 isn't supported here"
  expect refusal("T1C1. X1Y1 {each("R2X1G85X2", "G85R2X1")}") == "3: R2 isn't supported here"
  expect refusal("T1C1. X1Y1 G85X2 R2X1") == "4: a repeat can't follow a slot or a move"
  expect refusal("T1C1. X1Y1G85X2 X3 R2X1") == "accepted"
  expect refusal("T1C1. M30G85X2") == "2: the end of the program must stand alone"
  expect refusal("T1C1. G93X0Y0G85X2") == "2: G93 isn't supported here"
}

test "the rules for a hole go for a drilled slot" {
  expect refusal("X1Y1G85X2") == "1: this slot has no tool"
  expect refusal("T1 X1Y1G85X2") == "2: this slot's tool, T1, has no size"
  expect refusal("T1C1. M48 G85X2")
    == "3: this slot is inside a header, where tools are only listed"
  expect refusal(`;FORMAT={ABSOLUTE} T1C1. G91 G85X2`)
    == "4: this slot is incremental, but the FORMAT comment says absolute"
  expect refusal(`;FORMAT={DECIMAL} T1C1. X1.Y1.G85X2`)
    == "3: a number has no point, but the FORMAT comment says decimal"
  expect excellon.read("T1C1.\nG85X2\nM30").warnings.map(warning => warning.line) == [2]
}

test "a route is one slot, however many cuts it has" {
  (cut, lift) = (each("Y3.", "G01Y3.", "N7 ;on  N8G1Y3."), each("M16", "M17", "M16 M17"))
  expect converted("G00X1.Y1. M15 G01X2. {cut} {lift} {each("G05 ", "G81 ", "G05")}X4.")
    == "T01 G00X1.000Y1.000 M15 G01X2.000Y1.000 G01X2.000Y3.000 M16 G05 X4.000Y3.000"
}

test "route mode lasts across a tool change, and a slot may start where the last one ended" {
  expect converted("T0 G00X1.Y1. T1 M15 G01X2. M16 T2 M15 G01Y3. M16")
    == "T01 G00X1.000Y1.000 M15 G01X2.000Y1.000 M16 G05 "
      + "T02 G00X2.000Y1.000 M15 G01X2.000Y3.000 M16 G05"
}

test "a move sets the position, and is dropped unless it gives a slot's start" {
  expect converted("M16 G00X1.Y2. G05 X3. T0 G00X0Y0") == "T01 X3.000Y2.000"
  expect converted("G00X1.Y2. G05 G85X3.") == "T01 X1.000Y2.000G85X3.000Y2.000"
  expect converted("G00X5.Y2. {each("G91G00", "G00G91")}X-4. M15 G01X1. M16")
    == "T01 G00X1.000Y2.000 M15 G01X2.000Y2.000 M16 G05"
}

test "G00 and G01 need a coordinate" {
  expect refusal("T1C1. {each("", "X1Y1")} G00{each("", "T1", "G05X1", "M15G01X1", "G05G85X1")}")
    == "3: G00 needs a coordinate after it"
  expect refusal("T1C1. G00X1Y1 M15 {each(" G01", "G01X2 G01M16G05X1")}")
    == "5: G01 needs a coordinate after it"
}

test "each command has to come in its own mode" {
  expect refusal("T1C1. {each("X1Y1 X2", "G00X1Y1 G05")} M15")
    == "4: M15 can only come in route mode, which G00 begins"
  expect refusal("T1C1. {each("X1Y1", "G00X1Y1")} G01X2")
    == "3: G01 can't cut until M15 lowers the tool"
  routing = each("T1C1. G00X1Y1 M15 G01X2 M16", "T1C1. G00X1Y1 T1 % G90")
  expect refusal("{routing} X3") == "6: a hole can't come in route mode, which G05 ends"
  expect refusal("{routing} X3G85X4") == "6: G85 can't come in route mode, which G05 ends"
  expect refusal("T1C1.X1Y1 {routing} G05 R2X1") == "8: a repeat can't follow a slot or a move"
  expect refusal("T1C1. X1Y1 G00R2X1") == "3: G00 needs a coordinate after it"
}

test "only a cut or a lift can come while the tool is down" {
  start = "T1C1. G00X1Y1 M15"
  why = "the M15 on line 3 lowered the tool"
  for command in "T1 T1X1 G00X1 G05 G90 G91G01X1 G93X0Y0 M15 M30 M47 M48 M71 % METRIC ICI".words() {
    expect refusal("{start} {command} M16") == "4: {why}, so only G01 can come here"
    expect refusal("{start} G01X2 {command}") == "5: {why}, so only a cut or a lift can come here"
  }

  expect refusal("{start} {each("X2", "M16", "M17")}") == "4: {why}, so only G01 can come here"
  for command in "R2X1 G01R2X1 G85X1 G02X1Y1A1 G03X1Y1 G32X1Y1A1 G33X1Y1 G41 G42 G87X1".words() {
    expect refusal("{start} G01X2 {command} M16").starts_with("5: ")
  }
}

test "a route that's never lifted is refused at its M15" {
  expect refusal("T1C1. G00X1Y1 M15{each("", " G01X2 Y2")}")
    == "3: this route's tool is never lifted"
}

test "the rules for a hole go for a routed slot, and those for its coordinates go for a move" {
  expect refusal("G00X1Y1 M15 G01X2 M16") == "2: this slot has no tool"
  expect refusal("M48 T1C1. G00X1Y1")
    == "3: this move is inside a header, where tools are only listed"
  expect refusal(`;FORMAT={ABSOLUTE} T1C1. X1Y1 G91 G00X2`)
    == "5: this move is incremental, but the FORMAT comment says absolute"
}
