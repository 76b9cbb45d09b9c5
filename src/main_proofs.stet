// Joins what the reader, the layout and the writer each claim about holes and slots.
part of main

spec fn work_at(sites: [Site]) -> List<(Int?, Role)> {
  site = sites.last() else return []
  work_at(sites[..sites.size - 1]) + [(site.tool, site.role)]
}

proof fn work_is_placed(strokes: [Stroke], hits: [Hit], stated: Notation?, path: [Point]) {
  require strokes.size == hits.size, path.size == hits.size
  require every i in 0..hits.size { hits[i].records(strokes[i], stated) }
  claim work_at(layout.sites_of(hits, path)) == drilling.work_of(strokes)

  spec last = hits.size - 1
  if last >= 0 {
    work_is_placed(strokes[..last], hits[..last], stated, path[..last])
  }
}

proof fn work_is_written(strokes: [Stroke], sites: [Site]) {
  require metric_file.are_strokes_of(strokes, sites)
  claim drilling.work_of(strokes) == work_at(sites)

  if sites.last() is some(site) {
    spec first = strokes.size - if site.role == :routed_start { 2 } else { 1 }
    work_is_written(strokes[..first], sites[..sites.size - 1])
  }
}

proof fn work_is_read(
  text: [u8],
  given: [GivenTool],
  file: DrillFile,
  convention: Convention,
  sites: [Site],
) {
  require has_hits_of(file, text, given), layout.are_sites_of(sites, file.hits, convention)
  claim work_at(sites) == drilling.work_in(text, given)

  prove every path: List<Point> {
    if path.size == file.hits.size {
      work_at(layout.sites_of(file.hits, path)) == drilling.work_in(text, given)
    }
  } by {
    work_is_placed(drilling.job_of(text, given).strokes, file.hits, file.declared.notation, path)
  }
}

spec fn has_hits_of(file: DrillFile, text: [u8], given: [GivenTool]) -> Bool {
  strokes = drilling.job_of(text, given).strokes
  strokes.size == file.hits.size
    and every i in 0..strokes.size { file.hits[i].records(strokes[i], file.declared.notation) }
}

spec fn keep_given_sizes(sizes: [ToolSize], tools: [GivenTool]) -> Bool {
  opaque
  every given in tools {
    (any size in sizes { size.tool == given.number }) and every size in sizes {
      if size.tool == given.number { is_exactly(size.diameter, given.diameter) }
    }
  }
}

spec fn cover_work(sizes: [ToolSize], work: [(Int?, Role)]) -> Bool {
  opaque
  every step in work {
    any size in sizes { size.tool == step.0 }
  }
}

// Says that each size was given for its tool, or is what the original's size for that tool means.
spec fn have_sources(
  sizes: [ToolSize],
  original: [u8],
  convention: Convention,
  options: Options,
) -> Bool {
  opaque
  every size in sizes {
    (any given in options.tools {
      size.tool == given.number and is_exactly(size.diameter, given.diameter)
    })
      or any own in drilling.job_of(original, options.tools).sizes {
        is_conversion_of(size, own, convention, options.size_decimals)
      }
  }
}

spec fn is_conversion_of(
  size: ToolSize,
  own: ToolSize,
  convention: Convention,
  decimals: DigitCount?,
) -> Bool {
  size.tool == own.tool and any tool: Tool {
    tool.records(own) and any diameter: Length {
      convention.means(tool.resized(decimals).size, diameter)
        and is_exactly(size.diameter, diameter)
    }
  }
}

proof fn work_has_hits(hits: [Hit], path: [Point]) {
  claim every step in work_at(layout.sites_of(hits, path)) {
    any hit in hits { hit.work is some(work) and step.0 == work.tool }
  }

  if hits.size > 0 and path.size > 0 { work_has_hits(hits[..hits.size - 1], path[..path.size - 1]) }
}

proof fn sizes_are_kept(
  sizes: [ToolSize],
  reading: Layout,
  file: DrillFile,
  convention: Convention,
  tools: [GivenTool],
) {
  require metric_file.are_sizes_of(sizes, reading.drills),
    layout.is_reading_of(reading, file, convention)
  require file.is_sized(), is_permutation(file.given_tools, tools)
  require every j in 0..tools.size {
    every i in 0..j { tools[i].number != tools[j].number }
  }

  claim keep_given_sizes(sizes, tools), cover_work(sizes, work_at(reading.sites))

  prove every path: List<Point> {
    cover_work(sizes, work_at(layout.sites_of(file.hits, path)))
  } by {
    work_has_hits(file.hits, path)
  }
}

proof fn sizes_have_sources(
  sizes: [ToolSize],
  reading: Layout,
  parsed: DrillFile,
  file: DrillFile,
  text: [u8],
  convention: Convention,
  options: Options,
) {
  require metric_file.are_sizes_of(sizes, reading.drills),
    layout.is_reading_of(reading, file, convention)
  require drill_file.have_sizes(parsed.tools, drilling.job_of(text, options.tools).sizes)
  require file.is_resizing_of(parsed, options.size_decimals),
    is_permutation(file.given_tools, options.tools)
  claim have_sources(sizes, text, convention, options)
}
