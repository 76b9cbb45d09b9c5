// Follows slots from an original's lines to the converted file's. A space stands for a line break.
import ./excellon
import ./metric_file
import ./samples { layout_of }

// Returns the converted file's body, for a body whose tools are T1, which is picked, and T2.
fn converted(body: Str) -> Text {
  text = metric_file.write(layout_of("T2C2. T1C1. {body}".replace(" ", "\n"), "mm"))
  (text.cut_text("G05\n").1 else panic("it has a body")).trim_suffix("\nM30\n").replace("\n", " ")
}

fn refusal(text: Str) -> Text { samples.refusal(text.replace(" ", "\n")) }

test "a drilled slot's end follows from its start, and the next hole from its end" {
  expect converted("X1.Y2. X3.G85Y4. X5.")
    == "T01 X1.000Y2.000 X3.000Y2.000G85X3.000Y4.000 X5.000Y4.000"
  expect converted("G91 X1.Y2. X3.G85X1.Y4. X5.")
    == "T01 X1.000Y2.000 X4.000Y2.000G85X5.000Y6.000 X10.000Y6.000"
}

test "a drilled slot's start may be left out, and its ends may coincide" {
  expect converted("X1.Y2. {each("T2 G85X1.", "N5G91T2G85X0", "T2X1.g085Y2.")}")
    == "T01 X1.000Y2.000 T02 X1.000Y2.000G85X1.000Y2.000"
}

test "a drilled slot has one end, and can't be repeated" {
  expect refusal("T1C1. {each("G85", "X1Y1G85")}") == "2: G85 needs a coordinate after it"
  expect refusal("T1C1. X1Y1G85X2G85X3") == "2: G85 isn't supported here"
  expect refusal("T1C1. X1Y1 {each("R2X1G85X2", "G85R2X1")}") == "3: R2 isn't supported here"
  expect refusal("T1C1. X1Y1 G85X2 R2X1") == "4: a repeat can't follow a slot"
  expect refusal("T1C1. X1Y1G85X2 X3 R2X1") == "accepted"
  expect refusal("T1C1. M30G85X2") == "2: the end of the program must stand alone"
  expect refusal("T1C1. G93X0Y0G85X2") == "2: G93 isn't supported here"
}

test "the rules for a hole go for a drilled slot" {
  expect refusal("X1Y1G85X2") == "1: this slot has no tool"
  expect refusal("T1 X1Y1G85X2") == "2: this slot's tool, T1, has no size"
  expect refusal("T1C1. M48 G85X2")
    == "3: this slot is inside a header, where tools are only listed"
  expect refusal(`;FORMAT={ABSOLUTE} T1C1. G91 G85X2`)
    == "4: this slot is incremental, but the FORMAT comment says absolute"
  expect refusal(`;FORMAT={DECIMAL} T1C1. X1.Y1.G85X2`)
    == "3: a number has no point, but the FORMAT comment says decimal"
  expect excellon.read("T1C1.\nG85X2\nM30").warnings.map(warning => warning.line) == [2]
}
