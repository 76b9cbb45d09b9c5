// Follows slots from an original's lines to the converted file's. A space stands for a line break.
import ./excellon
import ./layout { Count, Layout }
import ./metric_file
import ./samples { every_order, layout_of, refusal, spaced_body, with_line_breaks }

// Reads a body whose tools are T1, which is picked, and T2.
fn placed(body: Str) -> Layout { layout_of(with_line_breaks("T2C2. T1C1. {body}"), "mm") }

fn converted(body: Str) -> Text {
  spaced_body(metric_file.write(placed(body))).trim_suffix(" M30")
}

fn spaced_refusal(spaced: Str) -> Text { refusal(with_line_breaks(spaced)) }

test "a drilled slot's end follows from its start, and the next hole from its end" {
  expect converted("X1.Y2. X3.G85Y4. X5.")
    == "T01 X1.000Y2.000 X3.000Y2.000G85X3.000Y4.000 X5.000Y4.000"
  expect converted("G91 X1.Y2. X3.G85X1.Y4. X5.")
    == "T01 X1.000Y2.000 X4.000Y2.000G85X5.000Y6.000 X10.000Y6.000"
}

test "a drilled slot's start may be left out, and its ends may coincide" {
  expect converted("X1.Y2. {each("T2 G85X1.", "N5G91T2G85X0", "T2X1.g085Y2.")}")
    == "T01 X1.000Y2.000 T02 X1.000Y2.000G85X1.000Y2.000"
}

test "a drilled slot has one end, and can't be repeated" {
  expect spaced_refusal("T1C1. {each("G85", "X1Y1G85")}") == "2: G85 needs a coordinate after it"
  expect spaced_refusal("T1C1. X1Y1G85X2G85X3") == "2: G85 isn't supported here"
  expect spaced_refusal("T1C1. X1Y1 {each("R2X1G85X2", "G85R2X1")}") == "3: R2 isn't supported here"
  expect spaced_refusal("T1C1. X1Y1 G85X2 R2X1") == "4: a repeat can't follow a slot or a move"
  expect spaced_refusal("T1C1. X1Y1G85X2 X3 R2X1") == "accepted"
  expect spaced_refusal("T1C1. M30G85X2") == "2: the end of the program must stand alone"
  expect spaced_refusal("T1C1. G93X0Y0G85X2") == "2: G93 isn't supported here"
}

test "the rules for a hole go for a drilled slot" {
  expect spaced_refusal("X1Y1G85X2") == "1: this slot has no tool"
  expect spaced_refusal("T1 X1Y1G85X2")
    == "2: this slot's tool, T1, has no size, so give it one with --tool"
  expect spaced_refusal("T1C1. M48 G85X2")
    == "3: this slot is inside a header, where tools are only listed"
  expect spaced_refusal(`;FORMAT={ABSOLUTE} T1C1. G91 G85X2`)
    == "4: this slot is incremental, but the FORMAT comment says absolute"
  expect spaced_refusal(`;FORMAT={DECIMAL} T1C1. X1.Y1.G85X2`)
    == "3: a number has no point, but the FORMAT comment says decimal"
  expect excellon.read("T1C1.\nG85X2\nM30").warnings.map(warning => warning.line) == [2]
}

test "a route is one slot, however many cuts it has" {
  (cut, lift) = (each("Y3.", "G01Y3.", "N7 ;on  N8G1Y3."), each("M16", "M17", "M16 M17"))
  expect converted("G00X1.Y1. M15 G01X2. {cut} {lift} {each("G05 ", "G81 ", "G05")}X4.")
    == "T01 G00X1.000Y1.000 M15 G01X2.000Y1.000 G01X2.000Y3.000 M16 G05 X4.000Y3.000"
}

test "route mode lasts across a tool change, and a slot may start where the last one ended" {
  expect converted("T0 G00X1.Y1. T1 M15 G01X2. M16 T2 M15 G01Y3. M16")
    == "T01 G00X1.000Y1.000 M15 G01X2.000Y1.000 M16 G05 "
      + "T02 G00X2.000Y1.000 M15 G01X2.000Y3.000 M16 G05"
}

test "a move sets the position, and is dropped unless it gives a slot's start" {
  expect converted("M16 G00X1.Y2. G05 X3. T0 G00X0Y0") == "T01 X3.000Y2.000"
  expect converted("G00X1.Y2. G05 G85X3.") == "T01 X1.000Y2.000G85X3.000Y2.000"
  expect converted("G00X5.Y2. {each("G91G00", "G00G91")}X-4. M15 G01X1. M16")
    == "T01 G00X1.000Y2.000 M15 G01X2.000Y2.000 M16 G05"
}

test "G00 and G01 need a coordinate" {
  expect spaced_refusal(
    "T1C1. {each("", "X1Y1")} G00{each("", "T1", "G05X1", "M15G01X1", "G05G85X1")}"
  ) == "3: G00 needs a coordinate after it"
  expect spaced_refusal("T1C1. G00X1Y1 M15 {each(" G01", "G01X2 G01M16G05X1")}")
    == "5: G01 needs a coordinate after it"
}

test "each command has to come in its own mode" {
  expect spaced_refusal("T1C1. {each("X1Y1 X2", "G00X1Y1 G05")} M15")
    == "4: M15 can only come in route mode, which G00 begins"
  expect spaced_refusal("T1C1. {each("X1Y1", "G00X1Y1")} G01X2")
    == "3: G01 can't cut until M15 lowers the tool"
  routing = each("T1C1. G00X1Y1 M15 G01X2 M16", "T1C1. G00X1Y1 T1 % G90")
  expect spaced_refusal("{routing} X3") == "6: a hole can't come in route mode, which G05 ends"
  expect spaced_refusal("{routing} X3G85X4") == "6: G85 can't come in route mode, which G05 ends"
  expect spaced_refusal("T1C1.X1Y1 {routing} G05 R2X1")
    == "8: a repeat can't follow a slot or a move"
  expect spaced_refusal("T1C1. X1Y1 G00R2X1") == "3: G00 needs a coordinate after it"
}

test "only a cut or a lift can come while the tool is down" {
  start = "T1C1. G00X1Y1 M15"
  why = "the M15 on line 3 lowered the tool"
  for command in "T1 T1X1 G00X1 G05 G90 G91G01X1 G93X0Y0 M15 M30 M47 M48 M71 % METRIC ICI".words() {
    expect spaced_refusal("{start} {command} M16") == "4: {why}, so only G01 can come here"
    expect spaced_refusal("{start} G01X2 {command}")
      == "5: {why}, so only a cut or a lift can come here"
  }

  expect spaced_refusal("{start} {each("X2", "M16", "M17")}")
    == "4: {why}, so only G01 can come here"
  for command in "R2X1 G01R2X1 G85X1 G02X1Y1A1 G03X1Y1 G32X1Y1A1 G33X1Y1 G41 G42 G87X1".words() {
    expect spaced_refusal("{start} G01X2 {command} M16").starts_with("5: ")
  }
}

test "a route that's never lifted is refused at its M15" {
  expect spaced_refusal("T1C1. G00X1Y1 M15{each("", " G01X2 Y2")}")
    == "3: this route's tool is never lifted"
}

test "the rules for a hole go for a routed slot, and those for its coordinates go for a move" {
  expect spaced_refusal("G00X1Y1 M15 G01X2 M16") == "2: this slot has no tool"
  expect spaced_refusal("M48 T1C1. G00X1Y1")
    == "3: this move is inside a header, where tools are only listed"
  expect spaced_refusal(`;FORMAT={ABSOLUTE} T1C1. X1Y1 G91 G00X2`)
    == "5: this move is incremental, but the FORMAT comment says absolute"
}

type Small = Int where -9 <= it <= 9
type Target = x(Small) | y(Small) | both(Small, Small)

type Step =
  | change_tool
  | change_notation
  | hole(Target)
  | drilled(Target?, Target)
  | move(Target)
  | routed(Target, List<(Bool, Target)>)  // the first cut, and then others, with G01 or without

// Writes an original and what it should become, side by side. It shares no code with the program.
data Model {
  original: List<Text> = [],
  expected: List<Text> = [],
  counts: Map<Int, Count> = Map(),
  at: (Int, Int) = (0, 0),
  tool: Int = 1,
  written_tool: Int? = none,
  is_incremental: Bool = false,
  is_routing: Bool = false,
}

// Goes to a target, and returns its coordinates as the original gives them.
fn Model.go(edit self, target: Target) -> Text {
  (from_x, from_y) = if @is_incremental { @at } else { (0, 0) }
  var text = ""
  if target is :x(x) | :both(x, _) {
    text.add("X{x - from_x}.")
    @at.0 = x
  }

  if target is :y(y) | :both(_, y) {
    text.add("Y{y - from_y}.")
    @at.1 = y
  }

  text
}

fn Model.here(self) -> Text { "X{@at.0}.000Y{@at.1}.000" }

fn Model.begin(edit self, is_slot: Bool) {
  if @written_tool != @tool { @expected.push("T0{@tool}") }
  @written_tool = @tool
  edit count = @counts.get_or_insert(@tool, Count {})
  if is_slot { count.slots += 1 } else { count.holes += 1 }
}

fn Model.follow(edit self, step: Step) {
  if @is_routing and step is :hole(_) | :drilled(_, _) {
    @original.push("G05")
    @is_routing = false
  }

  line: Text = match step {
    :change_tool => {
      @tool = 3 - @tool
      "T{@tool}"
    }
    :change_notation => {
      @is_incremental = not @is_incremental
      if @is_incremental { "G91" } else { "G90" }
    }
    :hole(target) => {
      @begin(is_slot: false)
      text = @go(target)
      @expected.push(@here())
      text
    }
    :drilled(start, end) => {
      @begin(is_slot: true)
      var text: Text = if start is some(target) { @go(target) } else { "" }
      from = @here()
      text.add("G85{@go(end)}")
      @expected.push("{from}G85{@here()}")
      text
    }
    :move(target) => {
      @is_routing = true
      "G00{@go(target)}"
    }
    :routed(first, others) => {
      var text: Text = if @is_routing { "" } else { "G00{@go(:x(1))} " }
      @is_routing = true
      @begin(is_slot: true)
      @expected.push("G00{@here()} M15")
      text.add("M15")
      for (has_code, target) in [(true, first)] + others {
        text.add(" {if has_code { "G01" } else { "" }}{@go(target)}")
        @expected.push("G01{@here()}")
      }

      @expected.push("M16 G05")
      text + " M17"
    }
  }

  @original.push(line)
}

test "any mix of holes, slots and moves converts as a model says, and then to itself" (
  steps: List<Step>,
  last: Target,
) {
  var model = Model {}
  for step in steps + [:hole(last)] { model.follow(step) }
  body = model.original.join(" ")
  expect converted(body) == model.expected.join(" ")

  first = placed(body)
  expect first.count_by_tool() == model.counts
  expect layout_of(metric_file.write(first), each("mm", "mm-4.2-omit-trailing")) == first
}

// Counts a body's holes and slots, or returns none if it breaks a rule about their order.
fn model_count(lines: [Text]) -> Count? {
  var count = Count {}, is_routing = false, is_down = false, can_repeat = false, previous = ""
  for line in lines {
    if previous == "M15" and line != "G01X1." { return none }
    if is_down and line is not ("G01X1." | "Y2." | "M16") { return none }
    match line {
      "T2" => {}
      "G00X3." => (is_routing, can_repeat) = (true, false)
      "G05" => is_routing = false
      "M16" => is_down = false
      "G01X1." | "Y2." if is_down => {}
      "M15" if is_routing => (count.slots, is_down) = (count.slots + 1, true)
      "G85X4." if not is_routing => (count.slots, can_repeat) = (count.slots + 1, false)
      "Y2." if not is_routing => (count.holes, can_repeat) = (count.holes + 1, true)
      "R2X1." if can_repeat => count.holes += 2
      else => return none
    }

    previous = line
  }

  if is_down { none } else { count }
}

const commands: List<Text> = [
  "T2", "G00X3.", "G05", "M15", "M16", "G01X1.", "Y2.", "G85X4.", "R2X1.",
]

test "five commands in any order are refused or counted as a model says" {
  for lines in every_order(commands, 5) {
    body = lines.join(" ")
    reading = placed(body) catch _ {
      // The body is there to be shown if this fails.
      expect (body, model_count(lines)) == (body, none)
      continue
    }

    counts = reading.count_by_tool().values()
    total = Count { holes: counts.sum(each => each.holes), slots: counts.sum(each => each.slots) }
    expect (body, model_count(lines)) == (body, some(total))
    expect layout_of(metric_file.write(reading), "mm") == reading
  }
}
