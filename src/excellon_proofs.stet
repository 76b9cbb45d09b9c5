// The terms and lemmas that tie each step of the reader to drilling.stet.
part of excellon

spec fn Word.said(self) -> drilling.Word { drilling.Word { letter: @letter, value: @value.bytes } }

spec fn said(words: [Word]) -> List<drilling.Word> { words.map(word => word.said()) }

spec fn Reader.state(self) -> State {
  State {
    ..@picker.state(),
    given_tools: @file.given_tools,
    mode: @mode,
    is_in_header: @is_in_header,
    is_routing: @is_routing,
    is_down: @lowered_on is not none,
  }
}

spec fn Reader.has_done(self, job: Job) -> Bool { @state() == job.state and @file.records(job) }

spec fn Reader.has_obeyed(self, before: Reader, command: [u8]) -> Bool {
  words = drilling.words_of(command) else []
  @state() == before.state().after(command)
    and @file.declared.includes(before.file.declared)
    and @has_hits_of(before, words)
    and are_defined(
      before.file.tools,
      @file.tools,
      drilling.sizes_in(words, before.file.given_tools),
    )
}

spec fn Reader.has_followed(self, before: Reader, words: [drilling.Word]) -> Bool {
  @state() == before.state().after_words(words)
    and @file.declared.includes(before.file.declared)
    and @has_hits_of(before, words)
    and are_defined(
      before.file.tools,
      @file.tools,
      drilling.sizes_in(words, before.file.given_tools),
    )
}

spec fn Reader.has_hits_of(self, before: Reader, words: [drilling.Word]) -> Bool {
  strokes = drilling.plunges_in(words, before.state()) + drilling.strokes_in(words, @state())
  @file.has_added(before.file.hits, strokes)
}

proof fn hits_join(
  before: [Hit],
  between: [Hit],
  file: DrillFile,
  front: [Stroke],
  back: [Stroke],
) {
  require drill_file.are_added(before, between, front, file.declared.notation),
    file.has_added(between, back)
  claim file.has_added(before, front + back)
}

spec fn repeats(count: Int, step: [drilling.Word], state: State) -> List<Stroke> {
  range_list(0, count)
    .map(_ => Stroke { ..drilling.stroke_of(step, state, :hole), is_repeat: true })
}

spec fn g85_in(words: [drilling.Word]) -> Int? { words.find_where(word => word.is_code('G', 85)) }

// A line has at most one size, which is that of a known tool or of a new one.
spec fn are_defined(before: [Tool], tools: [Tool], sizes: [ToolSize]) -> Bool {
  size = sizes.first() else return tools == before
  if tools == before {
    return any tool in tools { tool.records(size) }
  }

  tools.last() is some(added)
    and tools == before + [added]
    and added.records(size)
    and every tool in before { tool.number != added.number }
}

spec fn is_size_among(size: Number?, settings: [drilling.Word]) -> Bool {
  text = value_of(settings, 'C') else return size is none
  size is some(number)
    and number.is_written_as(text)
    and (number is :zero(_)) == numerals.is_zero(text)
}

spec fn are_moves_of(moves: (Move, Move), words: [drilling.Word], is_relative: Bool) -> Bool {
  notation: Notation = if is_relative { :incremental } else { :absolute }
  moves.0.records(value_of(words, 'X'), notation)
    and moves.1.records(value_of(words, 'Y'), notation)
}

spec fn are_coordinates(words: [drilling.Word]) -> Bool {
  every word in words { word.letter is 'X' | 'Y' }
}

spec fn is_position(words: [drilling.Word]) -> Bool {
  every word in words { word.letter is 'R' | 'X' | 'Y' }
}

spec fn is_tool(words: [drilling.Word]) -> Bool {
  every word in words { word.letter == 'T' or drilling.is_tool_setting(word.letter) }
}

proof fn later_word_wins(front: [drilling.Word], back: [drilling.Word], letter: Char) {
  claim value_of(front + back, letter) == (value_of(back, letter) else value_of(front, letter))

  if back.size > 0 { later_word_wins(front, back[..back.size - 1], letter) }
}

proof fn first_word_is_apart(words: [drilling.Word], rest: [drilling.Word]) {
  require words.size > 0, rest == words[1..]
  claim every letter: Char {
    value_of(words, letter)
      == (value_of(rest, letter)
        else if words[0].letter == letter { some(words[0].value) } else { none })
  }
}

pub proof fn only_codes_count(state: State, codes: [drilling.Word], rest: [drilling.Word]) {
  require every word in rest { word.letter is not ('G' | 'M') or word.is_code('G', 85) }
  claim state.after_codes(codes + rest) == state.after_codes(codes)
  claim drilling.plunges_in(codes + rest, state) == drilling.plunges_in(codes, state)

  if rest.size > 0 { only_codes_count(state, codes, rest[..rest.size - 1]) }
}

// The three parts of a line have no letter in common, so each can be read by itself.
proof fn parts_are_independent(
  state: State,
  codes: [drilling.Word],
  tool: [drilling.Word],
  position: [drilling.Word],
) {
  require every word in codes { word.letter is 'G' | 'M' | 'N' }
  require is_tool(tool), is_position(position)

  spec words = codes + tool + position
  claim state.after_codes(words).after_tool(words) == state.after_codes(codes).after_tool(tool)
  claim drilling.plunges_in(words, state) == drilling.plunges_in(codes, state)
  claim drilling.sizes_in(words, state.given_tools) == drilling.sizes_in(tool, state.given_tools)
  claim drilling.sets_origin(words) == drilling.sets_origin(codes),
    not drilling.sets_origin(position)
  claim every letter: Char {
    if letter is 'R' | 'X' | 'Y' { value_of(words, letter) == value_of(position, letter) }
  }

  // Add the tool to the codes, and then the position to both.
  only_codes_count(state, codes, tool)
  only_codes_count(state, codes + tool, position)
  prove every letter: Char {
    value_of(words, letter)
      == (value_of(position, letter) else value_of(tool, letter) else value_of(codes, letter))
  } by {
    later_word_wins(codes, tool, letter)
    later_word_wins(codes + tool, position, letter)  // The position comes last, so it wins.
  }
}

// A G85 and its coordinates change no mode and no tool.
proof fn slot_end_is_apart(state: State, words: [drilling.Word], at: Int) {
  require 0 <= at < words.size, words[at].is_code('G', 85), are_coordinates(words[at + 1..])

  spec front = words[..at]
  claim state.after_codes(words).after_tool(words) == state.after_codes(front).after_tool(front)
  claim drilling.plunges_in(words, state) == drilling.plunges_in(front, state)
  claim drilling.sizes_in(words, state.given_tools) == drilling.sizes_in(front, state.given_tools)

  only_codes_count(state, front, words[at..])  // The end has no code that sets a mode.
  later_word_wins(front, words[at..], 'T')     // Nor does it name a tool.
}

proof fn one_more_line(before: Reader, reader: Reader, lines: [List<u8>], given: [GivenTool]) {
  require 0 <= before.line < lines.size
  require before.has_done(drilling.job_after(lines[..before.line], given))
  require reader.has_obeyed(before, drilling.command_on(lines[before.line]))
  claim reader.has_done(drilling.job_after(lines[..before.line + 1], given))

  one_more_command(
    before,
    reader,
    drilling.job_after(lines[..before.line], given),
    drilling.command_on(lines[before.line]),
  )
}

proof fn one_more_command(before: Reader, reader: Reader, job: Job, command: [u8]) {
  require before.has_done(job), reader.has_obeyed(before, command)
  claim reader.has_done(job.after(command))
}
