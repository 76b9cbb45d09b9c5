import ./excellon
import ./samples { layout_of, named }

fn hole(tool: Int, x: Length, y: Length) -> Site { Site { tool, at: Point { x, y }, role: :hole } }

test "a missing coordinate repeats the previous one, even across a change of tool" {
  expect layout_of("T1C800\nY500\nX1000\nT2C1.2\nY-2000\nX0", "mm-3.3-omit-leading") == Layout {
    drills: [Drill { tool: 1, diameter: 0.8 }, Drill { tool: 2, diameter: 1.2 }],
    sites: [hole(1, 0, 0.5), hole(1, 1, 0.5), hole(2, 1, -2), hole(2, 0, -2)],
  }
}

test "a number that doesn't fit is reported by its line" {
  expect layout_of("T1C.1\nX1Y1\nY1234567", "mm-3.3-omit-leading") fails Remark {
    line: 3,
    message: "a number doesn't fit mm-3.3-omit-leading",
  }

  expect layout_of("T1C1234567", "mm-3.3-omit-leading") fails Remark { line: 1, .. }
}

test "a place that's drilled twice counts twice" {
  counts = layout_of("T1C1.\nX0Y0\nX0Y0\nT2C2.\nX1.\nT3C3.\nT1\nX2.", "mm").count_by_tool()
  expect counts == Map.of_pairs([(1, Count { holes: 3 }), (2, Count { holes: 1 })])
}

test "a repeat steps on from the last hole" {
  expect layout_of("T1C1.\nX1.Y1.\nR2X-2.5\nY9.", "mm").sites
    == [hole(1, 1, 1), hole(1, -1.5, 1), hole(1, -4, 1), hole(1, -4, 9)]
}

test "incremental coordinates add up" {
  text = "{each("G91", "ICI", "ICI,ON")}\nT1C1.\nX1.Y1.\nX1.\n{each("G90", "ICI,OFF")}\nY5."
  expect layout_of(text, "mm").sites == [hole(1, 1, 1), hole(1, 2, 1), hole(1, 2, 5)]
}

test "steps that go beyond any length are refused" {
  expect layout_of("T1C1.\nX1.Y1.\nR9X900000000.", "mm") fails Remark { line: 3, .. }
}

test "given tools follow the file's own in order of number, whatever the convention" {
  given = [GivenTool { number: 10, diameter: 0.79375 }, GivenTool { number: 2, diameter: 12 }]
  name = each("mm-3.3-omit-leading", "inch-2.4-omit-leading")
  diameter: Length = if name.starts_with("mm") { 0.4 } else { 1.016 }
  expect place(excellon.read("T5C400\nT2\nX1Y1", given), named(name)).drills == [
    Drill { tool: 5, diameter },
    Drill { tool: 2, diameter: 12, is_given: true },
    Drill { tool: 10, diameter: 0.79375, is_given: true },
  ]
}
