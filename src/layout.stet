// Where a drill file's holes are, when it's read by one convention.
import ./convention { Convention }
import ./excellon { DrillFile, Move, Remark }
import ./length { Length }

pub data Point { x: Length, y: Length }
pub data Hole { tool: Int, at: Point }
pub data Drill { tool: Int, diameter: Length, notes: List<Text> = [] }
pub data Layout { drills: List<Drill>, holes: List<Hole> }

// Fails with a Remark about the first number that the convention can't read.
pub fn place(file: DrillFile, convention: Convention) -> Layout {
  var drills = List<Drill>()
  for tool in file.tools {
    diameter = convention.length_of(tool.size) else fail misfit(tool.line, convention)
    drills.push(Drill { tool: tool.number, diameter, notes: tool.notes })
  }

  var holes = List<Hole>(), at = Point { x: 0, y: 0 }
  for hit in file.hits {
    x = moved(at.x, hit.x, convention) else fail misfit(hit.line, convention)
    y = moved(at.y, hit.y, convention) else fail misfit(hit.line, convention)
    at = Point { x, y }
    holes.push(Hole { tool: hit.tool, at })
  }

  Layout { drills, holes }
}

fn moved(from: Length, move: Move, convention: Convention) -> Length? {
  match move {
    :same => from
    :to(number) => convention.length_of(number)
    :by(step) => Length.of(from + try convention.length_of(step))
  }
}

fn misfit(line: Int, convention: Convention) -> Remark {
  Remark { line, message: "a number doesn't fit {convention}" }
}

// Returns how many holes each tool makes. A tool that makes none is left out.
pub fn Layout.count_by_tool(self) -> Map<Int, Int> {
  var counts = Map<Int, Int>()
  for hole in @holes { counts.increment(hole.tool) }
  counts
}
