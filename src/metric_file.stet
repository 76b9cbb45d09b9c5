// Writes a layout as an Excellon file that can be read in only one way.
import ./drilling { Job, State, Stroke, ToolSize, Word, command_on, words_of }
import ./excellon { ToolNumber }
import ./layout { Point, Drill, Site, Layout }
import ./length { exact_text, is_exactly }
import ./numerals { are_number_chars }

part metric_file_proofs

// Says that a job has just a layout's drills and holes, in order. Each hole has its own tool and
// both of its coordinates, which are absolute. Every number is exact, and has a decimal point.
pub spec fn makes(job: Job, layout: Layout) -> Bool {
  are_sizes_of(job.sizes, layout.drills) and are_strokes_of(job.strokes, layout.sites)
}

pub spec fn are_sizes_of(sizes: [ToolSize], drills: [Drill]) -> Bool {
  sizes.size == drills.size and every i in 0..drills.size { is_size_of(sizes[i], drills[i]) }
}

pub spec fn is_size_of(size: ToolSize, drill: Drill) -> Bool {
  size.tool == drill.tool and is_exactly(size.diameter, drill.diameter)
}

pub spec fn are_strokes_of(strokes: [Stroke], sites: [Site]) -> Bool {
  strokes.size == sites.size and every i in 0..sites.size { is_stroke_of(strokes[i], sites[i]) }
}

pub spec fn is_stroke_of(stroke: Stroke, site: Site) -> Bool {
  stroke.tool == site.tool
    and stroke.mode == :absolute
    and not stroke.is_repeat
    and stroke.x is some(x)
    and is_exactly(x, site.at.x)
    and stroke.y is some(y)
    and is_exactly(y, site.at.y)
}

const opening = "M48\nFMAT,2\nMETRIC\n"

pub fn write(layout: Layout) -> Text {
  claim makes(drilling.job_of(result), layout)
  claim result.starts_with("M48\nFMAT,2\nMETRIC\n")

  var text: Text = opening
  proof opening_starts_a_header()
  add_drills(edit text, layout.drills)
  proof header_ends(job_in(text))
  add_line(edit text, "%")
  add_line(edit text, "G90")
  add_line(edit text, "G05")
  add_sites(edit text, layout.sites)
  proof end_drills_nothing(job_in(text))
  add_line(edit text, "M30")
  proof tidy_text_needs_no_cleaning(text)
  text
}

fn add_drills(edit text: Text, drills: [Drill]) {
  proved require is_tidy(text), job_in(text) == header_with([])
  claim is_tidy(text),
    job_in(text) == header_with(job_in(text).sizes),
    are_sizes_of(job_in(text).sizes, drills)

  for done, drill in drills {
    invariant is_tidy(text), job_in(text) == header_with(job_in(text).sizes)
    invariant are_sizes_of(job_in(text).sizes, drills[..done])

    spec job = job_in(text)
    for note in drill.notes {
      invariant is_tidy(text), job_in(text) == job

      proof comment_does_nothing(job, note)
      add_line(edit text, ";{note}")
    }

    diameter = exact_text(drill.diameter)
    proof tool_is_listed(job, drill, diameter)
    add_line(edit text, "{tool_name(drill.tool)}C{diameter}")
  }
}

fn add_sites(edit text: Text, sites: [Site]) {
  proved require is_tidy(text), is_drilling(job_in(text)), job_in(text).strokes == []
  claim is_tidy(text),
    job_in(text).sizes == job_in(old text).sizes,
    are_strokes_of(job_in(text).strokes, sites)

  var current_tool: Int? = none
  for done, site in sites {
    invariant is_tidy(text), is_drilling(job_in(text)), job_in(text).sizes == job_in(old text).sizes
    invariant are_strokes_of(job_in(text).strokes, sites[..done])
    invariant current_tool is none or job_in(text).state.tool == current_tool

    if current_tool != site.tool {
      proof tool_is_picked(job_in(text), site.tool)
      add_line(edit text, tool_name(site.tool))
      current_tool = site.tool
    }

    here = coordinates(site.at)
    match site.role {
      :hole => add_line(edit text, here)
      :drilled_start => {}  // It shares a line with its end.
      :drilled_end => add_line(edit text, "{coordinates(sites[done - 1].at)}G85{here}")
      :routed_start => {
        add_line(edit text, "G00{here}")
        add_line(edit text, "M15")
      }
      :routed_cut => {
        add_line(edit text, "G01{here}")
        if sites.get(done + 1)?.role != :routed_cut {
          add_line(edit text, "M16")
          add_line(edit text, "G05")
        }
      }
    }
  }
}

fn coordinates(point: Point) -> Text { "X{exact_text(point.x)}Y{exact_text(point.y)}" }

fn add_line(edit text: Text, line: Str) {
  proved require is_tidy(text), is_one_line(line)
  claim is_tidy(text), job_in(text) == after_line(job_in(old text), line)

  proof line_is_added(text, line)
  text.add(line)
  text.push('\n')
}

pub fn tool_name(tool: Int) -> Text { "T{tool.zero_pad(2)}" }
