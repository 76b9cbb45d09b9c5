// What the user knows about the board, and how it's written on the command line.
import ./convention { Number }
import ./drill_file { ToolNumber }
import ./layout { Point }
import ./length { Length, Millimetres, Unit, exact_text }
import ./metric_file { tool_name }

// How far a hole may be from where the facts put it. It allows for rounding in the old file, and
// for a drawing in other units.
pub const tolerance: Length = 0.1

pub data Facts { board: Board? = none, mounts: List<Mount> = [], pitches: List<Pitch> = [] }

pub data Board { width: Length, height: Length }
pub data Mount { at: Point }
pub data Pitch { gap: Length }

// A tool whose size comes from the user, and not from the file, so no convention applies to it.
pub data GivenTool { number: ToolNumber, diameter: Length }

// Returns whether no single hole could pass for two of the mounting holes.
pub fn are_distinct(mounts: [Mount]) -> Bool {
  every i in 0..mounts.size {
    mounts[..i].all(
      other => max((other.at.x - mounts[i].at.x).abs(), (other.at.y - mounts[i].at.y).abs())
        > tolerance * 2
    )
  }
}

pub fn name_each_tool_once(tools: [GivenTool]) -> Bool {
  every i in 0..tools.size { tools[..i].all(other => other.number != tools[i].number) }
}

pub Board is Shown {
  fn text(self) -> Text { "{exact_text(@width)}x{exact_text(@height)}mm" }
}

pub Board is FromText {
  misfit = "must be a size with its unit, such as 100x80mm or 4x3.2in"

  fn read(text: Str) -> Board? {
    [width, height] = try read_lengths(text, 'x') else return none
    if width > 0 and height > 0 { Board { width, height } } else { none }
  }
}

pub Mount is Shown {
  fn text(self) -> Text { "{exact_text(@at.x)},{exact_text(@at.y)}mm" }
}

pub Mount is FromText {
  misfit = "must be a position with its unit, such as 5,75mm or 0.2,3in"

  fn read(text: Str) -> Mount? {
    [x, y] = try read_lengths(text, ',') else return none
    Mount { at: Point { x, y } }
  }
}

pub Pitch is Shown {
  fn text(self) -> Text { "{exact_text(@gap)}mm" }
}

pub Pitch is FromText {
  misfit = "must be a length with its unit, such as 2.54mm or 0.1in"

  fn read(text: Str) -> Pitch? {
    [gap] = try read_lengths(text, ',') else return none
    if gap > 0 { Pitch { gap } } else { none }
  }
}

pub GivenTool is Shown {
  fn text(self) -> Text { "{tool_name(@number)}={exact_text(@diameter)}mm" }
}

pub GivenTool is FromText {
  misfit = "must be a tool from T1 up and a size above zero with its unit, such as T2=0.8mm"

  fn read(text: Str) -> GivenTool? {
    (name, size) = text.cut('=')
    number = try (try name.strip_prefix("T")).parse_digits(10)
    [diameter] = try read_lengths(try size, ',') else return none
    if number > 0 and diameter > 0 { GivenTool { number, diameter } } else { none }
  }
}

// The unit has no default, since a wrong unit is the very mistake that we're looking for.
fn read_lengths(text: Str, separator: Ascii) -> List<Length>? {
  unit: Unit = if text.ends_with("mm") {
    :mm
  } else if text.ends_with("in") {
    :inch
  } else {
    return none
  }

  var lengths = List<Length>()
  for part in text[..text.size - 2].split(separator) {
    lengths.push(try match try Number.read(part) {
      :zero(_) => unit.length(0, 0)
      :explicit(value, decimals) => unit.length(value, decimals)
      :bare(value, _) => unit.length(value, 0)
    })
  }

  lengths
}

test "facts are read in either unit" {
  expect Board.read("100x80.5mm") == Board { width: 100, height: 80.5 }
  expect Board.read("4x.5in") == Board { width: 101.6, height: 12.7 }
  expect Mount.read("0,-0.2in") == Mount { at: Point { x: 0, y: -5.08 } }
  expect Pitch.read("0.156in") == Pitch { gap: 3.9624 }
}

test "a fact needs a unit, and the right count of sensible numbers" {
  expect Board.read(each("100x80", "100x80cm", "100mm", "1x2x3mm", "0x80mm", "1x-8in", "mm"))
    is none
  expect Mount.read(each("5,5", "5mm", "5,mm")) is none
  expect Pitch.read(each("2.54", "0mm", "2,54mm")) is none
}

test "a tool's size is read exactly, in either unit" {
  expect GivenTool.read(each("T2=0.8mm", "T02=.80mm")) == GivenTool { number: 2, diameter: 0.8 }
  expect GivenTool.read("T100=0.03125in") == GivenTool { number: 100, diameter: 0.79375 }
  expect GivenTool.read("T1=012mm") == GivenTool { number: 1, diameter: 12 }
}

test "a tool's size is refused in any other form, or if it would be rounded" {
  expect GivenTool.read("{each("T0", "T00", "T", "2", "t2", "T-2", "T+2", "T2.", "T2 ", "")}=1mm")
    is none
  expect GivenTool.read("T2={each("0.8", "8cm", "0mm", "-1in", "mm", "0,8mm", "1mm=1mm", "")}")
    is none
  expect GivenTool.read(each("T2", "T2C0.8mm", "T2=0.8000000001mm", "T2=0.031250001in")) is none
}

test "mounting holes that one hole could match aren't distinct" {
  first = Mount { at: Point { x: 5, y: 5 } }
  expect are_distinct([first, Mount { at: Point { x: 5, y: 5.3 } }])
  expect not are_distinct([first, Mount { at: Point { x: 5.2, y: 4.8 } }])
}
