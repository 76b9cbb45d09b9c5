import ./excellon
import ./samples { facts_of, header_board, named, two_ways }

fn outcome(text: Str, facts: Facts = Facts {}, choice: Str? = none) -> Text {
  match investigate(excellon.read(text), facts, choice.map(named)).verdict {
    :convert(trial, basis) => "{basis.name} {trial.convention}"
    :tie(trials) => "tie " + trials.map(trial => "{trial.convention}").join(" ")
    :no_fit => "no fit"
  }
}

test "each kind of evidence can decide" {
  expect outcome(header_board, facts_of("4x3in")) == "inferred inch-2.4-omit-leading"
  expect outcome(two_ways, facts_of("10x10mm")) == "inferred mm-3.3-omit-leading"
  expect outcome(two_ways, facts_of(mounts: ["0,0in", "0.6,0in"]))
    == "inferred inch-2.4-omit-leading"
  expect outcome(header_board) == "inferred inch-2.4-omit-leading"
  expect outcome("T1C0.032\nX1.5Y1.5") == "inferred inch"
}

test "conventions that fit equally and place holes differently are a tie, until one is chosen" {
  expect outcome(two_ways, facts_of("20x20mm")) == "tie inch-2.4-omit-leading mm-3.3-omit-leading"
  expect outcome(two_ways, facts_of("20x20mm"), "mm-3.3-omit-leading")
    == "chosen mm-3.3-omit-leading"
}

test "conventions that place holes alike aren't a tie" {
  expect outcome("INCH,LZ\nT1C.032\nX01Y0125") == "inferred inch-2.3-omit-trailing"
  expect outcome("INCH,LZ\nT1C.032\nX01000Y01250") == "inferred inch-2.3-omit-trailing"
  expect outcome("INCH,LZ\nT1C.032\nX010000Y012500") == "inferred inch-2.4-omit-trailing"
}

test "a guess is never made against the evidence" {
  expect outcome(header_board, facts_of("4x3in", ["0,0mm", "50,50mm"])) == "no fit"
  expect outcome("T1C.032\nX1234567891Y1") == "no fit"
}

test "a declaration outranks all the evidence" {
  facts = facts_of("4x3in", ["0.2,0.2in", "3.8,2.8in"])
  expect outcome("METRIC,TZ,000.000\n{header_board}", facts) == "declared mm-3.3-omit-leading"
  expect outcome("METRIC\n{header_board}", facts) == "no fit"
  expect outcome("INCH\nT1C1.\nX50.Y50.\nX0", facts) == "declared inch"
}

test "a choice can't contradict a declaration, but can be any other convention" {
  name = each("mm-2.4-omit-leading", "inch-2.5-omit-leading", "inch-2.4-omit-trailing")
  expect outcome("INCH,TZ,00.0000\n{header_board}", choice: name) fails :contradicts_file(_)
  expect outcome("INCH\n{header_board}", choice: "inch-1.6-omit-leading")
    == "chosen inch-1.6-omit-leading"
}

test "a declared or chosen convention must be able to read the file" {
  expect outcome("INCH,TZ,0.000\n{header_board}") fails :unreadable(Remark { line: 3, .. })
  expect outcome(header_board, choice: "mm") fails :unreadable(Remark { line: 1, .. })
  expect outcome("M48\nT1C.1\n%\nM30") fails :no_holes
}

test "sizes in mils don't lead to a guess that's ten times too large" {
  expect outcome("T1C35\nX10000Y10000\nX11000\nX12000\nX13000") == "no fit"
}

test "a rival that beats every reading that passes still does so with a mounting hole" {
  expect outcome("T1C35\nX0Y0\nR3X1000", facts_of(mounts: ["0,0in"])) == "no fit"
}

test "the board may lie either way round" {
  strip = "METRIC,TZ\nT1C.8\nX1000Y1000\nX181000\nY16000\nX1000\nM30"
  expect outcome(strip, facts_of(each("200x20mm", "20x200mm"))) == "inferred mm-3.3-omit-leading"
}

test "no guess overrules a comment's KEEP ZEROS or DECIMAL" {
  (padded, decimal) = (`;FORMAT={2:4/ INCH / KEEP ZEROS}`, `;FORMAT={-:-/ INCH / DECIMAL}`)
  expect outcome("{padded}\n{header_board}") fails :unreadable(Remark { line: 2, .. })
  expect outcome("{padded}\nT1C.1\nX012500Y0") == "declared inch-2.4-omit-none"
  expect outcome("{padded}\nINCH,TZ\nT1C.1\nX012500Y0") == "declared inch-2.4-omit-none"
  expect outcome("{decimal}\n{header_board}") fails Remark {
    line: 3,
    message: "a number has no point, but the FORMAT comment says decimal",
  }

  expect outcome("{decimal}\nT1C.1\nX1.25Y0") == "declared inch"
}

test "a reading that's ruled out can't break a tie between two that fit" {
  // These two have 1 and 2 gaps at a pitch. Inch 2.5 has 3, but is far too small for the board.
  row = "TZ\nT1C400\nX10000Y10000\nX20000\nX30000\nX40000\nX42500\nX45000\nX46000\nY30700\nM30"
  expect outcome(row, facts_of("4x3in")) == "tie inch-2.4-omit-leading mm-3.3-omit-leading"
}

test "KEEP ZEROS still holds if the file also says TZ or LZ" {
  inches = `;FORMAT={-:-/ ABSOLUTE / INCH / KEEP ZEROS}` + "\nINCH,{each("TZ", "LZ")}\nT1C.032\n"
  row = inches + "X010000Y010000\nX020000\nX030000\nX040000"
  expect outcome(row) == "inferred inch-2.4-omit-none"
  expect outcome(row, choice: "inch-2.4-omit-none") == "chosen inch-2.4-omit-none"
  expect outcome(";FILE_FORMAT=2:4\n{inches}X010000Y01") fails :unreadable(Remark { line: 5, .. })
}

test "a choice that omits no zeros agrees with TZ and LZ, if it can read the file" {
  (start, padded) = ("INCH,{each("TZ", "LZ")}\nT1C.032\n", "inch-2.4-omit-none")
  expect outcome("{start}X012500Y0", choice: padded) == "chosen {padded}"
  expect outcome("{start}X125Y0", choice: padded) fails :unreadable(Remark { line: 3, .. })
}

fn is_refused(file: DrillFile, choice: Convention?) -> Bool {
  _ = investigate(file, Facts {}, choice) catch _ { return true }
  false
}

test "a used size is refused just if it's short, and has a leading zero that would be omitted" {
  digits = each(
    "04",
    "040",
    "00400",
    "000400",
    "400",
    "100",
    "1",
    "0.04",
    "040.",
    "0",
    "000",
    "000000",
    "0.0",
  )
  (heading, choice, omits_leading) = each<(Str, Convention?, Bool)>(
    ("INCH,TZ,00.0000", none, true),
    ("INCH,LZ,00.0000", none, false),
    ("", named("mm-3.3-omit-leading"), true),
    ("", named("mm-3.3-omit-trailing"), false),
  )
  (is_used, has_decimals) = (each(true, false), each(true, false))
  tools = "T1C1.\nT2C{each("", "+")}{digits}\n{if is_used { "T2" } else { "T1" }}"
  var file = excellon.read("{heading}\n{tools}\nX15Y15\nM30")
  if has_decimals { file.set_size_decimals(3) }
  is_doubtful = digits.starts_with("0") and not digits.has('.') and digits.size < 6
  expect is_refused(file, choice)
    == (omits_leading and is_used and is_doubtful and not has_decimals)
}

test "a doubtful size stops a guess, but leaves a tie or no fit as it is" {
  text = two_ways.replace("C400", "C0400")
  expect outcome(text, facts_of("10x10mm")) fails :doubtful_size(Remark { line: 1, .. })
  expect outcome(text, facts_of("20x20mm")) == "tie inch-2.4-omit-leading mm-3.3-omit-leading"
  expect outcome(text, facts_of(mounts: ["0,0mm", "9,9mm"])) == "no fit"
}

test "mounting holes that are each a little out, in opposite directions, are found" {
  text = "METRIC\nT1C3.2\nX14000Y14000\nX106000Y86000\nM30"
  mounts = each(["4.08,4mm", "95.92,76mm"], ["4.1,4.1mm", "95.9,75.9mm"])
  expect outcome(text, facts_of(mounts: mounts)) == "inferred mm-3.3-omit-leading"
  expect outcome(text, facts_of(mounts: ["4.101,4mm", "95.9,76mm"])) == "no fit"
}

test "readings differ if a slot does, but not if only a move does" {
  (start, facts) = ("METRIC,TZ\nT1C1.\nX1.Y1.\nG00X5000", facts_of("5x5mm"))
  expect outcome(start, facts) == "inferred mm-3.2-omit-leading"
  expect outcome("{start}\nM15\nG01X2.\nM16", facts)
    == "tie mm-3.3-omit-leading mm-3.4-omit-leading"
}

test "a move uses no tool, but its digits have to fit" {
  start = "INCH,TZ,00.0000\nT1C.1"
  expect outcome("{start}\nG00X1Y1") fails :no_holes
  expect outcome("{start}\nX1Y1\nT2C040\nG00X2") == "declared inch-2.4-omit-leading"
  expect outcome("{start}\nX1Y1\nG00X1234567") fails :unreadable(Remark { line: 4, .. })
}
