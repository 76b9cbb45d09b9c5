import ./excellon
import ./verdict

// Returns the cells of the table of readings to choose from, or none unless the file is a tie.
fn choices(text: Str) -> List<List<Text>>? {
  file = excellon.read(text)
  findings = verdict.investigate(file, Facts {}, none) catch :doubtful_size(_) { return none }
  if findings.verdict is not :tie(_) { return none }
  shown = write(file, Facts {}, findings)
  rows = shown.split_text("\n\n").get(1) else panic("a tie has a table")
  rows.lines().map(cells_of)
}

fn cells_of(row: Str) -> List<Text> {
  row.split_text("  ").filter(cell => not cell.is_blank()).map(cell => "{cell.trim()}")
}

test "a tie shows a second hole if one doesn't tell all the readings apart" {
  expect (choices("METRIC\nT1C.8\nX101251Y0\nX15125\nM30") else []) == [
    ["hole on line 4 (mm)", "its drill (mm)", "hole on line 3 (mm)", "its drill (mm)"],
    ["--choose mm-3.3-omit-leading", "X15.125 Y0.000", "0.800", "X101.251 Y0.000", "0.800"],
    ["--choose mm-3.3-omit-trailing", "X151.250 Y0.000", "0.800", "X101.251 Y0.000", "0.800"],
    ["--choose mm-3.4-omit-leading", "X1.5125 Y0.000", "0.800", "X10.1251 Y0.000", "0.800"],
    ["--choose mm-4.2-omit-leading", "X151.250 Y0.000", "0.800", "X1012.510 Y0.000", "0.800"],
    ["--choose mm-4.2-omit-trailing", "X1512.500 Y0.000", "0.800", "X1012.510 Y0.000", "0.800"],
  ]
}

test "a tie over a tool that's never used shows its size" {
  expect (choices("METRIC,TZ\nT1C1.\nX1.Y1.\nT2C800\nM30") else []) == [
    ["unused T02 (mm)"],
    ["--choose mm-3.2-omit-leading", "8.000"],
    ["--choose mm-3.3-omit-leading", "0.800"],
    ["--choose mm-3.4-omit-leading", "0.080"],
  ]
}

test "no two readings in a tie look alike" {
  heading = each("", "METRIC", "INCH", "LZ", "METRIC,TZ")
  tools = each("T1C.25", "T2C800\nT1C.25", "T1C000251", "T1C0025")
  (first, second) = (each("0", "1.5", "10125", "101251"), each("2.", "15", "15125", "1512501"))
  rows = choices("{heading}\n{tools}\nX{first}Y0\nY{second}\nM30") else return
  expect Set.of(rows[1..].map(row => row[1..].join("|"))).size == rows.size - 1
}

fn headings(text: Str) -> List<Text> { (choices(text) else panic("it's a tie"))[0] }

test "a tie shows a slot only if no hole will do, but before an unused tool" {
  start = "METRIC,TZ\nT3C900\nT1C1.\nX1.Y1.G85X2.\n{each("G85X5000", "T2C800G85X3.")}"
  expect headings("{start}\nT1X3.") == ["slot on line 5 (mm)", "its drill (mm)"]
  expect headings("{start}\nT1X3000") == ["hole on line 6 (mm)", "its drill (mm)"]
}

test "a tie names the line that gives a routed slot's point" {
  (start, end, line) = each(("5000", "2.", 4), ("1.", "5000", 7))
  expect headings("METRIC,TZ\nT1C1.\nG00X9Y1.\nG00X{start}\nM15\nG01Y2.\nX{end}\nM16")
    == ["slot on line {line} (mm)", "its drill (mm)"]
}
