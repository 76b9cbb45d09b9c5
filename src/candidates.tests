import ./excellon

fn names_for(text: Str) -> Text {
  for_file(excellon.read(text)).map(convention => "{convention}").join(" ")
}

test "a file that declares nothing is tried with every usual convention" {
  expect for_file(excellon.read("T1C32\nX125Y5")).size == 18
}

test "only what isn't declared is varied" {
  expect names_for("INCH,TZ\nT1C.032\nX125Y5")
    == "inch-2.3-omit-leading inch-2.4-omit-leading inch-2.5-omit-leading"
  expect names_for(";FILE_FORMAT=1:6\nLZ\nT1C.032\nX125Y5")
    == "inch-1.6-omit-trailing mm-1.6-omit-trailing"
  expect names_for("METRIC,000.00\nT1C.8\nX125Y5") == "mm-3.2-omit-leading mm-3.2-omit-trailing"
  expect names_for("METRIC,LZ,000.00\nT1C.8\nX125Y5") == "mm-3.2-omit-trailing"
}

test "numbers of full width leave no zeros to guess" {
  expect names_for("METRIC,000.00\nT1C.8\nX00125Y-12500\nX0") == "mm-3.2-omit-none"
  expect names_for("METRIC,000.00\nT1C80\nX00125Y12500")
    == "mm-3.2-omit-leading mm-3.2-omit-trailing"
}

test "decimal points leave only the unit to guess" {
  expect names_for("T1C.8\nX1.25Y0") == "inch mm"
  expect names_for("INCH,LZ\nT1C.8\nX1.25Y0") == "inch"
}
