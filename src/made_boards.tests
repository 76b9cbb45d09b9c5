// Makes up boards, writes them as an old CAD program would, and checks what comes back.
// The writer here shares no code with the reader.
import random
import ./excellon
import ./facts { Board, Facts, Mount }
import ./layout { Point }
import ./length { Length, Millimetres }
import ./metric_file
import ./report
import ./samples { layout_of, named }
import ./verdict

// `step` is the value of the last digit, in picometres.
table Style | name_start: Str | width: Int | step: Int {
  inch_2_3  | "inch-2.3"      | 5          | 25_400_000
  inch_2_4  | "inch-2.4"      | 6          | 2_540_000
  inch_2_5  | "inch-2.5"      | 7          | 254_000
  mm_3_2    | "mm-3.2"        | 5          | 10_000_000
  mm_3_3    | "mm-3.3"        | 6          | 1_000_000
  mm_3_4    | "mm-3.4"        | 7          | 100_000
  mm_4_2    | "mm-4.2"        | 6          | 10_000_000
  mm_4_3    | "mm-4.3"        | 7          | 1_000_000
  mm_4_4    | "mm-4.4"        | 8          | 100_000
}

table Zeros | name_end: Str {
  leading   | "omit-leading"
  trailing  | "omit-trailing"
  padded    | "omit-none"
}

fn steps_in(micrometres: Int, style: Style) -> Int { micrometres * 1_000_000 / style.step }

fn length_of(micrometres: Int, style: Style) -> Length {
  Millimetres.units(steps_in(micrometres, style) * style.step)
}

fn digits_of(micrometres: Int, style: Style, zeros: Zeros) -> Text {
  steps = steps_in(micrometres, style)
  var digits = steps.abs().zero_pad(if zeros == :leading { 1 } else { style.width })
  while zeros == :trailing and digits.size > 1 and digits.ends_with("0") { _ = digits.pop() }
  if steps < 0 { "-{digits}" } else { digits }
}

// The holes are (tool, x, y), in micrometres. The first four are the mounting holes.
data Made { width: Int, height: Int, holes: List<(Int, Int, Int)> }

const diameters = [3200, 800, 1000]

fn make_board(seed: u32) -> Made {
  var rng = random.new(seed)
  (width, height) = (rng.between(40, 250) * 1000, rng.between(40, 250) * 1000)
  var holes = List<(Int, Int, Int)>()
  for x in [4000, width - 4000] {
    for y in [4000, height - 4000] { holes.push((0, x, y)) }
  }

  for _ in 0..rng.below(6) {
    (x, y) = (rng.below(width / 1270 - 25) * 1270, rng.below(height / 1270) * 1270)
    (tool, pitch) = (rng.between(1, 2), [2000, 2540, 2540, 3500][rng.below(4)])
    for pin in 0..rng.between(1, 8) { holes.push((tool, x + pin * pitch, y)) }
  }

  (left, bottom) = (rng.between(-2, 2) * 50_800, rng.between(-2, 2) * 50_800)
  Made { width, height, holes: holes.map(((tool, x, y)) => (tool, left + x, bottom + y)) }
}

fn Made.text(self, style: Style, zeros: Zeros) -> Text {
  var text = "M48\n"
  for tool, diameter in diameters {
    text.add("T{tool + 1}C{digits_of(diameter, style, zeros)}\n")
  }

  text.add("%\n")
  for i, (tool, x, y) in @holes {
    if i == 0 or tool != @holes[i - 1].0 { text.add("T{tool + 1}\n") }
    keeps_y = i > 0 and y == @holes[i - 1].2
    if i == 0 or x != @holes[i - 1].1 or keeps_y { text.add("X{digits_of(x, style, zeros)}") }
    if not keeps_y { text.add("Y{digits_of(y, style, zeros)}") }
    text.add("\n")
  }

  text + "M30\n"
}

fn Made.facts(self, has_mounts: Bool) -> Facts {
  exact: Style = :mm_3_3
  mounts = [(4000, 4000), (@width - 4000, @height - 4000)].map(((x, y)) => Mount {
    at: Point { x: length_of(x, exact), y: length_of(y, exact) },
  })

  Facts {
    board: Board { width: length_of(@width, exact), height: length_of(@height, exact) },
    mounts: if has_mounts { mounts } else { [] },
  }
}

// Returns whether the board was converted. If it was, every hole and drill has to be exactly right.
fn converts(
  made: Made,
  style: Style,
  zeros: Zeros,
  facts: Facts,
  choice: Str? = none,
  heading: Str = "",
) -> Bool {
  file = excellon.read(heading + made.text(style, zeros))
  :convert(trial, _) = verdict.investigate(file, facts, choice.map(named)).verdict else return false
  written = layout_of(metric_file.write(trial.layout), "mm")
  expect written.drills.map(drill => drill.diameter)
    == diameters.map(size => length_of(size, style))
  expect written.sites.map(hole => (Int(hole.tool), hole.at.x, hole.at.y))
    == made.holes.map(((tool, x, y)) => (tool + 1, length_of(x, style), length_of(y, style)))
  true
}

test "the right choice gives back every hole" (seed: u32, style: Style, zeros: Zeros) {
  expect converts(make_board(seed), style, zeros, Facts {}, "{style.name_start}-{zeros.name_end}")
}

test "the board's size and two mounting holes find the convention" (
  seed: u32,
  style: Style,
  zeros: Zeros,
) {
  made = make_board(seed)
  expect converts(made, style, zeros, made.facts(true))
}

test "true mounting holes never give a wrong convention, whatever the board's pitch" (
  seed: u32,
  style: Style,
  zeros: Zeros,
) {
  var made = make_board(seed)
  pitch = each(200, 500, 12_700, 25_400)  // Each is a common one at a wrong scale.
  made.holes = List.filled_by(8, pin => (2, pin * pitch, 0)) + made.holes[..4]
  origin = Mount { at: Point { x: 0, y: 0 } }  // Every reading has a hole there.
  mounts = each<List<Mount>>([origin], made.facts(true).mounts)
  _ = converts(made, style, zeros, Facts { mounts })
}

test "the board's size alone usually finds the convention, and never a wrong one" {
  (style, zeros) = (each(Style.all), each(Zeros.all))
  var converted = 0
  for seed in 0..20 {
    made = make_board(u32(seed))
    if converts(made, style, zeros, made.facts(false)) { converted += 1 }
  }

  expect converted > 10
}

test "the order of the board's sides, or of its mounting holes, changes no verdict" (
  seed: u32,
  style: Style,
  zeros: Zeros,
  has_mounts: Bool,
) {
  made = make_board(seed)
  (file, facts) = (excellon.read(made.text(style, zeros)), made.facts(has_mounts))
  turned = Facts {
    board: facts.board.map(board => Board { width: board.height, height: board.width }),
    mounts: facts.mounts.reversed(),
  }

  failures = [facts, turned].map(
    known => verdict.investigate(file, known, none).evidence.trials.map(trial => trial.failed)
  )
  expect failures[0] == failures[1]
}

// The three ways to declare a whole convention.
fn declarations_of(style: Style, zeros: Zeros) -> List<Text> {
  unit = if style.name.starts_with("inch") { "INCH" } else { "METRIC" }
  counts = style.name.split('_').filter_map(part => part.to_int())
  (whole, decimals) = (counts[0], counts[1])
  (kept, phrase) = match zeros {
    :leading => ("TZ", "suppress leading zeros")
    :trailing => ("LZ", "suppress trailing zeros")
    :padded => ("TZ", "keep zeros")
  }

  [
    "{unit},{kept},{"0".repeat(whole)}.{"0".repeat(decimals)}\n",
    ";FILE_FORMAT={whole}:{decimals}\n{unit},{kept}\n",
    ";FORMAT=\{{whole}:{decimals}/ absolute / {unit} / {phrase}}\n",
  ]
}

test "a declared board comes back exactly, given another board's facts" (
  seeds: (u32, u32),
  style: Style,
  zeros: Zeros,
) {
  for heading in declarations_of(style, zeros) {
    expect converts(
      make_board(seeds.0),
      style,
      zeros,
      make_board(seeds.1).facts(true),
      heading: heading,
    )
  }
}

const every_feature =
  ";FILE_FORMAT=2:4\nM48\nINCH,TZ\n;TYPE=PLATED\nT1F9C320\nT2C.1\n%\nG93X0Y0\nT1\n"
    + "X1000Y-20\nR3X1000\nG91\nT2\nY.5\nG90\nX99\nX5G85Y7\nG00X1\nM15\nG01X2\nY3\nM16\nM30\n"

test "a damaged file is reported on or refused, without a crash" (
  skipped: u8,
  edits: [(u8, u8); 2],
) {
  var bytes = copy every_feature.bytes[Int(skipped) % 30..]
  for (position, byte) in edits { bytes[Int(position) % bytes.size] = byte }
  facts = make_board(1).facts(true)
  file = excellon.read(bytes.utf8_lossy()) catch _ { return }
  findings = verdict.investigate(file, facts, none) catch _ { return }
  expect not report.write(file, facts, findings).is_empty()
}
