// Compares how an original and its converted file mark each hole, as plated or unplated.
// The model here shares no code with the reader.
import ./excellon
import ./metric_file
import ./samples { layout_of }

// Returns the comment that marks each hole, or "" if there's none.
//
// A comment marks the tools that are listed below it, though not an old tool whose size comes again
// after a `%`. Until then, it also marks the holes below it, whatever their tools, unless it comes
// before all the holes and heads a list of tools.
fn marks_in(text: Str) -> List<Text> {
  var marks = List<Text>(), by_tool = Map<Text, Text>(), tool = "", comment = ""
  var is_open = false, heads_holes = false
  for line in text.lines() {
    if line.starts_with(";") {
      comment = line
      (is_open, heads_holes) = (true, true)
    } else if line == "%" {
      (is_open, heads_holes) = (false, false)
    } else if line.starts_with("T") {
      tool = line.cut('C').0
      if line.has('C') {
        if is_open or not by_tool.has(tool) { by_tool[tool] = comment }
        if marks.is_empty() { heads_holes = false }
      }
    } else if line.starts_with("X") {
      marks.push(if heads_holes { comment } else { by_tool.get(tool) else panic("it has a size") })
    }
  }

  marks
}

const lines: List<Text> = [
  ";TYPE=PLATED", ";TYPE=NON_PLATED", "T1C1.", "T2C2.", "T1", "X1.Y1.", "%",
]

test "no hole is marked the other way, whatever order five lines come in" {
  start = each("", "M48\n") + each(";TYPE=PLATED\nT1C1.\n", ";TYPE=NON_PLATED\nT1C1.\nT2C2.\n")
  for order in 0..lines.size.pow(5) {
    middle = List.filled_by(5, place => lines[order / lines.size.pow(place) % lines.size])
    text = "{start}{middle.join("\n")}\nX2.Y2.\nM30"
    written = metric_file.write(layout_of(text, "mm")) catch _ { continue }
    original = marks_in(text)
    for hole, mark in marks_in(written) {
      // The text is there to be shown if this fails.
      if mark != "" { expect (text, mark) == (text, original[hole]) }
    }
  }
}
