// Joins what the reader, the layout and the writer each claim about holes and slots.
part of main

spec fn work_at(sites: [Site]) -> List<(Int?, Role)> {
  site = sites.last() else return []
  work_at(sites[..sites.size - 1]) + [(site.tool, site.role)]
}

proof fn work_is_placed(strokes: [Stroke], hits: [Hit], stated: Notation?, path: [Point]) {
  require strokes.size == hits.size, path.size == hits.size
  require every i in 0..hits.size { hits[i].records(strokes[i], stated) }
  claim work_at(layout.sites_of(hits, path)) == drilling.work_of(strokes)

  spec last = hits.size - 1
  if last >= 0 {
    work_is_placed(strokes[..last], hits[..last], stated, path[..last])
  }
}

proof fn work_is_written(strokes: [Stroke], sites: [Site]) {
  require metric_file.are_strokes_of(strokes, sites)
  claim drilling.work_of(strokes) == work_at(sites)

  if sites.last() is some(site) {
    spec first = strokes.size - if site.role == :routed_start { 2 } else { 1 }
    work_is_written(strokes[..first], sites[..sites.size - 1])
  }
}

proof fn work_is_read(text: [u8], file: DrillFile, convention: Convention, sites: [Site]) {
  require has_hits_of(file, text), layout.are_sites_of(sites, file.hits, convention)
  claim work_at(sites) == drilling.work_in(text)

  prove every path: List<Point> {
    if path.size == file.hits.size {
      work_at(layout.sites_of(file.hits, path)) == drilling.work_in(text)
    }
  } by {
    work_is_placed(drilling.job_of(text).strokes, file.hits, file.declared.notation, path)
  }
}

spec fn has_hits_of(file: DrillFile, text: [u8]) -> Bool {
  strokes = drilling.job_of(text).strokes
  strokes.size == file.hits.size
    and every i in 0..strokes.size { file.hits[i].records(strokes[i], file.declared.notation) }
}
