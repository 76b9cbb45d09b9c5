// Reads the commands that cut slots.
part of excellon

// X1Y1G85X2Y2 is a slot from the position before the G85, which is `words[at]`, to the one after.
fn Reader.read_drilled_slot(edit self, words: [Word], at: Int) {
  (codes, tool, start) = parts_of(words[..at])
  end = words[at + 1..]
  @read_codes(codes)
  if @has_ended { fail @remark("the end of the program must stand alone") }
  if end.is_empty() { fail @remark("G85 needs a coordinate after it") }
  @read_tool(tool)
  @read_point(start, :drilled_start)
  @read_point(end, :drilled_end)
}
