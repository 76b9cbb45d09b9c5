// Reads the commands that cut slots.
part of excellon

fn find_g85(words: [Word]) -> Int? {
  claim result == g85_in(said(words))

  words.find_where(word => word.is_code('G', 85))
}

// X1Y1G85X2Y2 is a slot from the position before the G85, which is `words[at]`, to the one after.
fn Reader.read_drilled_slot(edit self, words: [Word], at: Int) {
  proved require g85_in(said(words)) == at
  claim if succeeds { @has_followed(old self, said(words)) }
  claim if succeeds {
    every all: Declared {
      all.includes(@file.declared)
        == (all.includes(old @file.declared) and statements.keeps_words(all, said(words)))
    }
  }

  (codes, tool, start) = parts_of(words[..at])
  end = words[at + 1..]
  @read_codes(codes)
  spec lowered = @file.hits
  if @has_ended { fail @remark("the end of the program must stand alone") }
  if end.is_empty() { fail @remark("G85 needs a coordinate after it") }
  @check_is_up()
  if @is_routing { fail @remark("G85 can't come in route mode, which G05 ends") }
  @check_routing(codes, [])
  @read_tool(tool)
  @read_point(start, :drilled_start)
  @read_point(end, :drilled_end)

  prove said(words)[..at] == said(words[..at]), said(words)[at + 1..] == said(end)
  proof parts_are_independent((old self).state(), said(codes), said(tool), said(start))
  proof slot_end_is_apart((old self).state(), said(words), at)
  proof hits_join(
    old @file.hits,
    lowered,
    @file,
    drilling.plunges_in(said(words), (old self).state()),
    drilling.strokes_in(said(words), @state()),
  )
}

fn Reader.lower(edit self) {
  @check_is_up()
  if not @is_routing {
    fail @remark("M15 can only come in route mode, which G00 begins")
  }

  line = @file.hits.last()?.line else fail @remark("G00 needs a coordinate after it")
  work = @start_work(:routed_start)

  // The slot starts where the tool already is, so the last position's line gives that point.
  @file.hits.push(Hit { line, work, x: :same, y: :same })
  @lowered_on = @line
}

fn Reader.lift(edit self) {
  if @is_just_lowered() { @check_is_up() }
  @lowered_on = none
}

// Returns what a line's coordinates do if it has no G85 and no repeat, or none if they only move.
fn Reader.plain_role(self) -> Role? {
  if @lowered_on is not none { :routed_cut } else if @is_routing { none } else { :hole }
}

fn Reader.last_role(self) -> Role? { @file.hits.last()?.work?.role }

fn Reader.is_just_lowered(self) -> Bool { @last_role() == :routed_start }

fn is_motion(code: Word) -> Bool { code.is_code('G', 0) or code.is_code('G', 1) }

// Once a line's codes have been obeyed, checks that they go with its position.
fn Reader.check_routing(self, codes: [Word], position: [Word]) {
  if codes.find_where(is_motion) is some(at) {
    // Any other code in between would leave it unclear what the coordinates are for.
    is_direct = codes[at + 1..].all(code => code.is_code('G', 90) or code.is_code('G', 91))
    if not is_direct or position is not [Word { letter: 'X' | 'Y', .. }, ..] {
      fail @remark("G{codes[at].value} needs a coordinate after it")
    }

    @check_outside_header(@plain_role())
  } else if not position.is_empty() {
    if @is_just_lowered() { @check_is_up() }
    if @plain_role() is none {
      fail @remark("a hole can't come in route mode, which G05 ends")
    }
  }
}

fn Reader.check_is_up(self) {
  line = @lowered_on else return
  expected = if @is_just_lowered() { "G01" } else { "a cut or a lift" }
  fail @remark("the M15 on line {line} lowered the tool, so only {expected} can come here")
}

fn Reader.check_is_down(self) {
  if @lowered_on is none { fail @remark("G01 can't cut until M15 lowers the tool") }
}
