// Where a drill file's holes and slots are, when it's read by one convention.
import ./convention { Convention }
import ./drill_file { DrillFile, Hit, Move, Note, Remark, Role, ToolNumber, Work }
import ./facts { GivenTool }
import ./length { Length }

pub data Point { x: Length, y: Length }

// A place where a tool is in the board: a hole, or one of a slot's points, which come in a row.
pub data Site { tool: ToolNumber, at: Point, role: Role }

pub data Drill {
  tool: ToolNumber,
  diameter: Length,
  notes: List<Note> = [],
  is_given: Bool = false,  // by the user
}

pub data Layout { drills: List<Drill>, sites: List<Site> }

// Says that a layout has exactly the file's holes and slots, in order, each with its tool and in
// its place. The file's own tools come first, and then those that the user gave.
pub spec fn is_reading_of(layout: Layout, file: DrillFile, convention: Convention) -> Bool {
  are_sites_of(layout.sites, file.hits, convention)
    and layout.drills.size == file.tools.size + file.given_tools.size
    and (every i, given in file.given_tools {
      layout.drills[file.tools.size + i]
        == Drill { tool: given.number, diameter: given.diameter, is_given: true }
    })
    and every i in 0..file.tools.size {
      layout.drills[i].tool == file.tools[i].number
        and layout.drills[i].notes == file.tools[i].notes
        and not layout.drills[i].is_given
        and convention.means(file.tools[i].size, layout.drills[i].diameter)
    }
}

pub spec fn are_sites_of(sites: [Site], hits: [Hit], convention: Convention) -> Bool {
  any path: List<Point> {
    follows(path, hits, convention) and sites == sites_of(hits, path)
  }
}

// Says that `path` has the position of each hit, even if it only moves.
pub spec fn follows(path: [Point], hits: [Hit], convention: Convention) -> Bool {
  path.size == hits.size and every i in 0..path.size {
    is_move(if i == 0 { 0 } else { path[i - 1].x }, path[i].x, hits[i].x, convention)
      and is_move(if i == 0 { 0 } else { path[i - 1].y }, path[i].y, hits[i].y, convention)
  }
}

// Each hit makes a site, unless it only moves.
pub spec fn sites_of(hits: [Hit], path: [Point]) -> List<Site> {
  (some(hit), some(at)) = (hits.last(), path.last()) else return []
  earlier = sites_of(hits[..hits.size - 1], path[..path.size - 1])
  Work { tool, role } = hit.work else return earlier
  earlier + [Site { tool, at, role }]
}

spec fn is_move(previous: Length, next: Length, move: Move, convention: Convention) -> Bool {
  match move {
    :same => next == previous
    :to(number) => convention.means(number, next)
    :by(step) => Length.of(next - previous) is some(length) and convention.means(step, length)
  }
}

// Fails with a Remark about the first number that the convention can't read.
pub fn place(file: DrillFile, convention: Convention) -> Layout {
  claim if succeeds { is_reading_of(result, file, convention) }

  // A convention has at most one reading of a file, and it's never missed.
  claim every reading: Layout {
    if is_reading_of(reading, file, convention) { succeeds and result == reading }
  }

  var drills = List<Drill>()
  for tool in file.tools {
    diameter = convention.length_of(tool.size) else fail misfit(tool.line, convention)
    drills.push(Drill { tool: tool.number, diameter, notes: tool.notes })
  }

  for given in file.given_tools {
    drills.push(Drill { tool: given.number, diameter: given.diameter, is_given: true })
  }

  Layout { drills, sites: place_hits(file.hits, convention) }
}

// Moves are left out, so two readings that differ only in a move are the same.
fn place_hits(hits: [Hit], convention: Convention) -> List<Site> {
  claim if succeeds { are_sites_of(result, hits, convention) }
  claim every path: List<Point> {
    if follows(path, hits, convention) { succeeds and result == sites_of(hits, path) }
  }

  var sites = List<Site>(), at = Point { x: 0, y: 0 }
  sites.reserve(hits.size)
  spec var visited: List<Point> = []
  for index, hit in hits {
    invariant follows(visited, hits[..index], convention), sites == sites_of(hits[..index], visited)
    invariant at == if index == 0 { Point { x: 0, y: 0 } } else { visited[index - 1] }
    invariant every path: List<Point> {
      if follows(path, hits, convention) { visited == path[..index] }
    }

    x = moved(at.x, hit.x, convention) else fail misfit(hit.line, convention)
    y = moved(at.y, hit.y, convention) else fail misfit(hit.line, convention)
    at = Point { x, y }
    spec visited += [at]
    if hit.work is some(work) { sites.push(Site { tool: work.tool, at, role: work.role }) }
  }

  sites
}

fn moved(from: Length, move: Move, convention: Convention) -> Length? {
  match move {
    :same => from
    :to(number) => convention.length_of(number)
    :by(step) => Length.of(from + try convention.length_of(step))
  }
}

fn misfit(line: Int, convention: Convention) -> Remark {
  Remark { line, message: "a number doesn't fit {convention}" }
}

pub data Count { holes: Int = 0, slots: Int = 0 }

// Returns how many holes and slots each tool makes. A tool that makes none is left out.
pub fn Layout.count_by_tool(self) -> Map<Int, Count> {
  claim every tool: Int {
    (result.get(tool) else Count {}).holes
      == @sites.count(site => site.tool == tool and site.role == :hole)
  }

  claim every tool: Int {
    (result.get(tool) else Count {}).slots
      == @sites.count(site => site.tool == tool and site.role is :drilled_start | :routed_start)
  }

  claim every tool: Int {
    result.has(tool) == any site in @sites { site.tool == tool }
  }

  var counts = Map<Int, Count>()
  for site in @sites {
    edit count = counts.get_or_insert(site.tool, Count {})
    match site.role {
      :hole => count.holes += 1
      :drilled_start | :routed_start => count.slots += 1
      :drilled_end | :routed_cut => {}
    }
  }

  counts
}
