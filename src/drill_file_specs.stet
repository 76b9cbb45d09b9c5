// For claims only: the terms that they use about a DrillFile.
part of drill_file

pub spec fn Move.number(self) -> Number? {
  if self is :to(number) | :by(number) { number } else { none }
}

// Says that each size and coordinate that has no point has this many digits. With none, it says
// that there are no such numbers.
pub spec fn DrillFile.has_only_width(self, full: Int?) -> Bool {
  (every tool in @tools { has_point_or_width(tool.size, full) }) and every hit in @hits {
    has_point_or_width(hit.x.number(), full) and has_point_or_width(hit.y.number(), full)
  }
}

pub spec fn has_point_or_width(number: Number?, full: Int?) -> Bool {
  number is not some(:bare(_, width)) or full == width
}

// Says that only the sizes with no point have changed, and only if `decimals` is given.
pub spec fn DrillFile.is_resizing_of(self, before: DrillFile, decimals: DigitCount?) -> Bool {
  @declared == before.declared
    and @hits == before.hits
    and @given_tools == before.given_tools
    and @tools.size == before.tools.size
    and every i in 0..@tools.size { @tools[i] == before.tools[i].resized(decimals) }
}

pub spec fn Tool.resized(self, decimals: DigitCount?) -> Tool {
  count = decimals else return self
  if @size is :zero(_) { return Tool { ..self, size: :zero(0) } }
  if @size is :bare(value, _) { Tool { ..self, size: :explicit(value, count) } } else { self }
}

// Says that these are just the strokes and the tools of a text. The hits are in order, each with
// its role, the tool that was picked for it and the numbers that were written for it.
pub spec fn DrillFile.records(self, job: Job) -> Bool {
  have_sizes(@tools, job.sizes)
    and @hits.size == job.strokes.size
    and every i in 0..@hits.size { @hits[i].records(job.strokes[i], @declared.notation) }
}

// Says that the hits are those from before, and then one for each stroke.
pub spec fn DrillFile.has_added(self, before: [Hit], strokes: [Stroke]) -> Bool {
  are_added(before, @hits, strokes, @declared.notation)
}

pub spec fn are_added(before: [Hit], hits: [Hit], strokes: [Stroke], stated: Notation?) -> Bool {
  hits.size == before.size + strokes.size
    and hits[..before.size] == before
    and every i in before.size..hits.size { hits[i].records(strokes[i - before.size], stated) }
}

// If no command has set the mode, a hole is absolute, unless a comment declares otherwise.
// excellon.is_as_declared covers that case.
pub spec fn Hit.records(self, stroke: Stroke, stated: Notation?) -> Bool {
  unset: Notation? = if stated == :incremental { none } else { :absolute }
  notation = if stroke.is_repeat { some(Notation.incremental) } else { stroke.mode else unset }
  stroke.role == @work?.role
    and (if @work is some(work) { stroke.tool == work.tool })
    and stroke.is_repeat == @is_repeat
    and @x.records(stroke.x, notation)
    and @y.records(stroke.y, notation)
}

pub spec fn Move.records(self, text: List<u8>?, notation: Notation?) -> Bool {
  match self {
    :same => text is none
    :to(number) =>
      notation != :incremental and text is some(digits) and number.is_written_as(digits)
    :by(number) => notation != :absolute and text is some(digits) and number.is_written_as(digits)
  }
}

pub spec fn have_sizes(tools: [Tool], sizes: [ToolSize]) -> Bool {
  (every size in sizes {
    any tool in tools { tool.records(size) }
  })
    and (every tool in tools {
      any size in sizes { tool.records(size) }
    })
    and every j in 0..tools.size {
      every i in 0..j { tools[i].number != tools[j].number }
    }
}

pub spec fn Tool.records(self, size: ToolSize) -> Bool {
  size.tool == @number and @size.is_written_as(size.diameter)
}

// Says that each tool that's used has a size from the file or from the user, and none from both.
pub spec fn DrillFile.is_sized(self) -> Bool {
  (every hit in @hits {
    if hit.work is some(work) {
      (any tool in @tools { tool.number == work.tool })
        or any given in @given_tools { given.number == work.tool }
    }
  })
    and every tool in @tools {
      every given in @given_tools { given.number != tool.number }
    }
}
