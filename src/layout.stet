// Where a drill file's holes and slots are, when it's read by one convention.
import ./convention { Convention }
import ./excellon { DrillFile, Hit, Move, Note, Remark, Role, ToolNumber }
import ./length { Length }

pub data Point { x: Length, y: Length }

// A place where a tool is in the board: a hole, or one of a slot's points, which come in a row.
pub data Site { tool: ToolNumber, at: Point, role: Role }

pub data Drill { tool: ToolNumber, diameter: Length, notes: List<Note> = [] }
pub data Layout { drills: List<Drill>, sites: List<Site> }

// Says that a layout has exactly the file's holes, in order, each with its tool and in its place.
pub spec fn is_reading_of(layout: Layout, file: DrillFile, convention: Convention) -> Bool {
  layout.sites.size == file.hits.size
    and follows(layout.sites, file.hits, convention)
    and layout.drills.size == file.tools.size
    and every i in 0..file.tools.size {
      layout.drills[i].tool == file.tools[i].number
        and layout.drills[i].notes == file.tools[i].notes
        and convention.means(file.tools[i].size, layout.drills[i].diameter)
    }
}

spec fn follows(sites: [Site], hits: [Hit], convention: Convention) -> Bool {
  sites.size <= hits.size and every i in 0..sites.size {
    sites[i].tool == hits[i].work.tool
      and sites[i].role == hits[i].work.role
      and is_move(if i == 0 { 0 } else { sites[i - 1].at.x }, sites[i].at.x, hits[i].x, convention)
      and is_move(if i == 0 { 0 } else { sites[i - 1].at.y }, sites[i].at.y, hits[i].y, convention)
  }
}

spec fn is_move(previous: Length, next: Length, move: Move, convention: Convention) -> Bool {
  match move {
    :same => next == previous
    :to(number) => convention.means(number, next)
    :by(step) => Length.of(next - previous) is some(length) and convention.means(step, length)
  }
}

// Fails with a Remark about the first number that the convention can't read.
pub fn place(file: DrillFile, convention: Convention) -> Layout {
  claim if succeeds { is_reading_of(result, file, convention) }

  // A convention has at most one reading of a file, and it's never missed.
  claim every reading: Layout {
    if is_reading_of(reading, file, convention) { succeeds and result == reading }
  }

  var drills = List<Drill>()
  for tool in file.tools {
    diameter = convention.length_of(tool.size) else fail misfit(tool.line, convention)
    drills.push(Drill { tool: tool.number, diameter, notes: tool.notes })
  }

  var sites = List<Site>(), at = Point { x: 0, y: 0 }
  for index, hit in file.hits {
    invariant at == if index == 0 { Point { x: 0, y: 0 } } else { sites[index - 1].at }

    x = moved(at.x, hit.x, convention) else fail misfit(hit.line, convention)
    y = moved(at.y, hit.y, convention) else fail misfit(hit.line, convention)
    at = Point { x, y }
    sites.push(Site { tool: hit.work.tool, at, role: hit.work.role })
  }

  Layout { drills, sites: sites }
}

fn moved(from: Length, move: Move, convention: Convention) -> Length? {
  match move {
    :same => from
    :to(number) => convention.length_of(number)
    :by(step) => Length.of(from + try convention.length_of(step))
  }
}

fn misfit(line: Int, convention: Convention) -> Remark {
  Remark { line, message: "a number doesn't fit {convention}" }
}

pub data Count { holes: Int = 0, slots: Int = 0 }

// Returns how many holes and slots each tool makes. A tool that makes none is left out.
pub fn Layout.count_by_tool(self) -> Map<Int, Count> {
  claim every tool: Int {
    (result.get(tool) else Count {}).holes
      == @sites.count(site => site.tool == tool and site.role == :hole)
  }

  claim every tool: Int {
    (result.get(tool) else Count {}).slots
      == @sites.count(site => site.tool == tool and site.role == :drilled_start)
  }

  claim every tool: Int {
    result.has(tool) == any site in @sites { site.tool == tool }
  }

  var counts = Map<Int, Count>()
  for site in @sites {
    edit count = counts.get_or_insert(site.tool, Count {})
    match site.role {
      :hole => count.holes += 1
      :drilled_start => count.slots += 1
      :drilled_end => {}
    }
  }

  counts
}
