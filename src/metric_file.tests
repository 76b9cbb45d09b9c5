import ./layout { Drill, Site, Point }
import ./length { Length }
import ./samples { layout_of }

test "every hole is written in full, under its own tool" {
  expect write(layout_of("T1C320\nX10000Y-5\nX11000\nT2C1250\nY0\nT1\nX1", "inch-2.4-omit-leading"))
    == """
      M48
      FMAT,2
      METRIC
      T01C0.8128
      T02C3.175
      %
      G90
      G05
      T01
      X25.400Y-0.0127
      X27.940Y-0.0127
      T02
      X27.940Y0.000
      T01
      X0.00254Y0.000
      M30

      """
}

test "comments about plating stay with their tools, and others are dropped" {
  text = "M48\n;by Ann\n;TYPE=PLATED\nT1C1.\nT2C2.\n; #@! TA.AperFunction,NonPlated,NPTH\nT3C3.\n%"
  expect write(layout_of(text, "mm")).contains(
    "METRIC\n;TYPE=PLATED\nT01C1.000\nT02C2.000\n; #@! TA.AperFunction,NonPlated,NPTH\nT03C3.000\n%"
  )
}

type ToolIndex = Int where 0 <= it <= 2

test "what's written reads back exactly, whatever format is assumed" (
  sizes: [Length; 3],
  holes: List<(ToolIndex, Point)>,
) {
  written = Layout {
    drills: List.filled_by(3, tool => Drill { tool, diameter: sizes[tool].abs() }),
    sites: holes.map(((tool, at)) => Site { tool, at, role: :hole }),
  }

  expect layout_of(write(written), each("mm", "mm-3.3-omit-leading", "mm-4.2-omit-trailing"))
    == written
}
