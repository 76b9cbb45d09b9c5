// Helpers that several modules' tests share.
import ./convention { Convention }
import ./excellon
import ./facts { Board, Facts, Mount }
import ./layout { Layout }

pub fn named(name: Str) -> Convention { Convention.read(name) else panic("that's a convention") }

pub fn layout_of(text: Str, name: Str) -> Layout { layout.place(excellon.read(text), named(name)) }

pub fn refusal(text: Str) -> Text {
  _ = excellon.read(text) catch remark { return "{remark.line}: {remark.message}" }
  "accepted"
}

// Many tests write a file on one line, where a space stands for a line break.
pub fn with_line_breaks(spaced: Str) -> Text { spaced.replace(" ", "\n") }

// Returns the lines after a converted file's header, in that same form.
pub fn spaced_body(converted: Str) -> Text {
  body = converted.cut_text("G05\n").1 else panic("it has a body")
  body.trim_suffix("\n").replace("\n", " ")
}

// Returns every list of `count` lines that are taken from `choices`, which may repeat.
pub fn every_order(choices: [Text], count: Int) -> List<List<Text>> {
  List.filled_by(
    choices.size.pow(count),
    order => List.filled_by(
      count,
      place => choices[order / choices.size.pow(place) % choices.size],
    ),
  )
}

pub fn facts_of(board: Str? = none, mounts: [Str] = []) -> Facts {
  Facts {
    board: board.map(text => Board.read(text) else panic("that's a board")),
    mounts: mounts.map(text => Mount.read(text) else panic("that's a position")),
  }
}

// A board of 4 by 3 inches in inch-2.4-omit-leading, with a four-pin header and, 0.2 inches from
// each corner, a mounting hole.
pub const header_board = """
  T1C320
  X10000Y10000
  X11000
  X12000
  X13000
  T2C1250
  X2000Y2000
  X38000
  Y28000
  X2000
  M30
  """

// This is 0.2 inches between holes in inch-2.4, or 2 mm in mm-3.3, and both are common.
pub const two_ways = "T1C400\nX2000Y2000\nX4000\nX6000\nX8000\nM30"
