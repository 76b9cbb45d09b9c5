// Writes a layout as an Excellon file that can be read in only one way.
import ./drill_file { Role, ToolNumber }
import ./drilling { Job, State, Stroke, ToolSize, Word, command_on, words_of }
import ./excellon
import ./layout { Drill, Layout, Point, Site }
import ./length { exact_text, is_exactly }
import ./numerals { are_number_chars }

part metric_file_proofs

// Says that a job has just a layout's drills and sites, in order, and leaves the tool up. Each site
// has its own tool and role, and both of its coordinates, which are absolute. Every number is
// exact, and has a decimal point.
pub spec fn makes(job: Job, layout: Layout) -> Bool {
  are_sizes_of(job.sizes, layout.drills)
    and are_strokes_of(job.strokes, layout.sites)
    and not job.state.is_down
}

pub spec fn are_sizes_of(sizes: [ToolSize], drills: [Drill]) -> Bool {
  sizes.size == drills.size and every i in 0..drills.size { is_size_of(sizes[i], drills[i]) }
}

pub spec fn is_size_of(size: ToolSize, drill: Drill) -> Bool {
  size.tool == drill.tool and is_exactly(size.diameter, drill.diameter)
}

// The only moves are those to the start of a routed slot, where the tool then goes straight down.
pub spec fn are_strokes_of(strokes: [Stroke], sites: [Site]) -> Bool {
  site = sites.last() else return strokes.size == 0
  first = strokes.size - if site.role == :routed_start { 2 } else { 1 }
  first >= 0
    and are_strokes_of(strokes[..first], sites[..sites.size - 1])
    and goes_to(strokes[first], site.at)
    and if site.role == :routed_start {
      strokes[first].role is none and strokes[first + 1] == drilling.plunge(site.tool)
    } else {
      strokes[first].role == site.role and strokes[first].tool == site.tool
    }
}

pub spec fn goes_to(stroke: Stroke, point: Point) -> Bool {
  stroke.mode == :absolute
    and not stroke.is_repeat
    and stroke.x is some(x)
    and is_exactly(x, point.x)
    and stroke.y is some(y)
    and is_exactly(y, point.y)
}

const opening = "M48\nFMAT,2\nMETRIC\n"

pub fn write(layout: Layout) -> Text {
  claim makes(drilling.job_of(result, []), layout)
  claim result.starts_with("M48\nFMAT,2\nMETRIC\n")

  var text: Text = opening
  proof opening_starts_a_header()
  add_drills(edit text, layout.drills)
  proof header_ends(job_in(text))
  add_line(edit text, "%")
  add_line(edit text, "G90")
  add_line(edit text, "G05")
  add_sites(edit text, layout.sites)
  proof end_drills_nothing(job_in(text))
  add_line(edit text, "M30")
  proof tidy_text_needs_no_cleaning(text)
  text
}

fn add_drills(edit text: Text, drills: [Drill]) {
  proved require is_tidy(text), is_listing(job_in(text)), job_in(text).sizes == []
  claim is_tidy(text), is_listing(job_in(text)), are_sizes_of(job_in(text).sizes, drills)

  for done, drill in drills {
    invariant is_tidy(text), is_listing(job_in(text))
    invariant are_sizes_of(job_in(text).sizes, drills[..done])

    spec job = job_in(text)
    for note in drill.notes {
      invariant is_tidy(text), job_in(text) == job

      proof comment_does_nothing(job, note)
      add_line(edit text, ";{note}")
    }

    diameter = exact_text(drill.diameter)
    proof tool_is_listed(job, drill, diameter)
    add_line(edit text, "{tool_name(drill.tool)}C{diameter}")
  }
}

fn add_sites(edit text: Text, sites: [Site]) {
  proved require is_tidy(text), is_drilling(job_in(text)), job_in(text).strokes == []
  claim has_written(text, old text, sites), is_drilling(job_in(text))

  var current_tool: Int? = none, done = 0
  while done < sites.size {
    invariant has_written(text, old text, sites[..done]), is_drilling(job_in(text))
    invariant current_tool is none or job_in(text).state.tool == current_tool

    site = sites[done]
    if current_tool != site.tool {
      proof tool_is_picked(job_in(text), site.tool)
      add_line(edit text, tool_name(site.tool))
      current_tool = site.tool
    }

    done = match site.role {
      :hole => add_hole(edit text, sites, done)
      :drilled_start => add_drilled_slot(edit text, sites, done)
      :routed_start => add_routed_slot(edit text, sites, done)
      :drilled_end | :routed_cut => panic("a slot begins with its start")
    }
  }
}

// Like the two below, it writes what begins at `sites[first]`, and returns the index after that.
fn add_hole(edit text: Text, sites: [Site], first: Int) -> Int {
  proved require is_ready_for(text, sites, first, :hole)
  claim has_reached(text, old text, sites, result)

  (x, y) = texts_of(sites[first].at)
  proof hole_is_drilled(job_in(text), x, y)
  add_line(edit text, "X{x}Y{y}")
  first + 1
}

fn add_drilled_slot(edit text: Text, sites: [Site], first: Int) -> Int {
  proved require is_ready_for(text, sites, first, :drilled_start)
  claim has_reached(text, old text, sites, result)

  (start, end) = (sites[first], sites[first + 1])
  if end.role != :drilled_end or end.tool != start.tool { panic("a drilled slot has an end") }
  (x, y) = texts_of(start.at)
  (end_x, end_y) = texts_of(end.at)
  proof slot_is_drilled(job_in(text), x, y, end_x, end_y)
  add_line(edit text, "X{x}Y{y}G85X{end_x}Y{end_y}")

  spec started = job_in(old text).strokes + [stroke_to(job_in(old text), :drilled_start, x, y)]
  proof one_more_site(job_in(old text).strokes, started, sites, first)
  first + 2
}

fn add_routed_slot(edit text: Text, sites: [Site], first: Int) -> Int {
  proved require is_ready_for(text, sites, first, :routed_start)
  claim has_reached(text, old text, sites, result)

  start = sites[first]
  (x, y) = texts_of(start.at)
  proof route_starts(job_in(text), x, y)
  add_line(edit text, "G00X{x}Y{y}")
  add_line(edit text, "M15")

  var next = first + 1
  while next < sites.size and sites[next].role == :routed_cut and sites[next].tool == start.tool {
    invariant first < next <= sites.size, has_written(text, old text, sites[..next])
    invariant job_in(text).state
      == State { ..job_in(old text).state, is_routing: true, is_down: true, has_worked: true }

    (end_x, end_y) = texts_of(sites[next].at)
    spec job = job_in(text)
    proof route_goes_on(job, end_x, end_y)
    add_line(edit text, "G01X{end_x}Y{end_y}")
    next += 1
  }

  if next == first + 1 { panic("a routed slot has a cut") }
  proof route_ends(job_in(text))
  add_line(edit text, "M16")
  add_line(edit text, "G05")
  next
}

fn texts_of(point: Point) -> (Text, Text) {
  claim is_exactly(result.0, point.x), is_exactly(result.1, point.y)
  claim are_number_chars(result.0), are_number_chars(result.1)

  (exact_text(point.x), exact_text(point.y))
}

fn add_line(edit text: Text, line: Str) {
  proved require is_tidy(text), is_one_line(line)
  claim is_tidy(text), job_in(text) == after_line(job_in(old text), line)

  proof line_is_added(text, line)
  text.add(line)
  text.push('\n')
}

pub fn tool_name(tool: Int) -> Text { "T{tool.zero_pad(2)}" }
