// A drill file as it was read, with its numbers as they were written and no convention applied.
import ./convention { DigitCount, Number }
import ./declared { Declared, Notation }
import ./drilling { Job, Stroke, ToolSize }
import ./facts { GivenTool }

part drill_file_specs

// What a line says about one coordinate.
pub type Move = same | to(Number) | by(Number)

pub type ToolNumber = Int where it >= 0

// A note is written back out as one comment, where a line break would let it add a hole.
pub type Note = Text where not it.has('\n') and not it.has('\r')

// What a position is to the hole or the slot that it belongs to.
pub type Role =
  | hole
  | drilled_start
  | drilled_end
  | routed_start  // where M15 lowers the tool
  | routed_cut    // where a straight cut ends

pub data Work { tool: ToolNumber, role: Role }

// One position that the file gives, and what's done there. A G00 only moves, so it has no work.
pub data Hit { line: Int, work: Work?, x: Move, y: Move, is_repeat: Bool = false }

// `notes` are the comments before it that say whether holes are plated, which a fabricator needs.
pub data Tool { line: Int, number: ToolNumber, size: Number, notes: List<Note> = [] }

// Returns whether its size has no point, begins with 0, and has fewer than `full` digits.
pub fn Tool.is_partly_padded(self, full: Int) -> Bool {
  match @size {
    :bare(value, width) => width < full and value.abs() < Int(10).pow(width - 1)
    :zero(width) => 0 < width < full
    :explicit(_, _) => false
  }
}

// Something to tell the user about a line.
pub data Remark { line: Int, message: Text }

pub data DrillFile {
  declared: Declared = Declared {},
  declarations: List<Remark> = [],  // the lines that `declared` came from
  tools: List<Tool> = [],
  given_tools: List<GivenTool> = [],  // in order of number
  hits: List<Hit> = [],
  warnings: List<Remark> = [],
}

// Returns whether it has a hole or a slot.
pub fn DrillFile.has_work(self) -> Bool { @hits.any(hit => hit.work is not none) }

pub fn DrillFile.is_given(self, tool: Int) -> Bool { @given_tools.any(each => each.number == tool) }

pub fn DrillFile.has_bare_sizes(self) -> Bool { @tools.any(tool => tool.size is :bare(_, _)) }

// Some files write sizes in their own way, such as C035 for 0.035, whatever their coordinates do.
pub fn DrillFile.set_size_decimals(edit self, decimals: DigitCount) {
  claim @is_resizing_of(old self, decimals)

  for edit tool in @tools {
    match tool.size {
      :bare(value, _) => tool.size = :explicit(value, decimals)
      :zero(_) => tool.size = :zero(0)  // as if it had a point
      :explicit(_, _) => {}
    }
  }
}

// Returns each X and Y that the file gives.
pub fn DrillFile.coordinates(self) -> List<Number> {
  claim every number in result {
    any hit in @hits { hit.x.number() == number or hit.y.number() == number }
  }

  claim every hit in @hits {
    (if hit.x.number() is some(x) { result.has(x) })
      and (if hit.y.number() is some(y) { result.has(y) })
  }

  var numbers = List<Number>()
  for hit in @hits {
    for move in [hit.x, hit.y] {
      if move is :to(number) | :by(number) { numbers.push(number) }
    }
  }

  numbers
}
