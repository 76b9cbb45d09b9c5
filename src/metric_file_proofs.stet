// What each kind of line that's written does to a job.
part of metric_file

spec fn is_tidy(text: [u8]) -> Bool {
  opaque
  text.starts_with(opening) and text.ends_with("\n") and not text.has('\r')
}

spec fn is_one_line(line: [u8]) -> Bool { not line.has('\n') and not line.has('\r') }

spec fn job_in(text: [u8]) -> Job {
  opaque
  drilling.job_after((text.strip_suffix("\n") else text).parts('\n'), [])
}

spec fn after_line(job: Job, line: [u8]) -> Job {
  opaque
  job.after(command_on(line))
}

spec fn is_listing(job: Job) -> Bool {
  job.state.is_in_header
    and not job.state.is_down
    and job.state.given_tools == []
    and job.strokes == []
}

spec fn after_drilling(job: Job, strokes: [Stroke]) -> Job {
  Job { ..job, state: State { ..job.state, has_worked: true }, strokes: job.strokes + strokes }
}

spec fn is_drilling(job: Job) -> Bool {
  job.state.mode == :absolute
    and not (job.state.is_in_header or job.state.is_routing or job.state.is_down)
}

spec fn has_written(text: [u8], before: [u8], sites: [Site]) -> Bool {
  is_tidy(text)
    and job_in(text).sizes == job_in(before).sizes
    and are_strokes_of(job_in(text).strokes, sites)
}

spec fn is_ready_for(text: [u8], sites: [Site], next: Int, role: Role) -> Bool {
  0 <= next < sites.size
    and sites[next].role == role
    and has_written(text, text, sites[..next])
    and is_drilling(job_in(text))
    and job_in(text).state.tool == sites[next].tool
}

spec fn has_reached(text: [u8], before: [u8], sites: [Site], next: Int) -> Bool {
  0 <= next <= sites.size
    and has_written(text, before, sites[..next])
    and job_in(text).state == State { ..job_in(before).state, has_worked: true }
}

spec fn stroke_to(job: Job, role: Role?, x: [u8], y: [u8]) -> Stroke {
  Stroke { tool: job.state.tool, role, x, y, mode: job.state.mode, is_repeat: false }
}

proof fn one_more_site(before: [Stroke], strokes: [Stroke], sites: [Site], next: Int) {
  require 0 <= next < sites.size, are_strokes_of(before, sites[..next])
  require before.size < strokes.size, strokes[..before.size] == before
  require goes_to(strokes[before.size], sites[next].at)
  require if sites[next].role == :routed_start {
    strokes.size == before.size + 2
      and strokes[before.size].role is none
      and strokes[before.size + 1] == drilling.plunge(sites[next].tool)
  } else {
    strokes.size == before.size + 1
      and strokes[before.size].role == sites[next].role
      and strokes[before.size].tool == sites[next].tool
  }

  claim are_strokes_of(strokes, sites[..next + 1])
}

proof fn tidy_text_needs_no_cleaning(text: [u8]) {
  require is_tidy(text)
  claim drilling.job_of(text, []) == job_in(text), text.starts_with(opening)

  prove text.find_bytes("\r\n") is none, text.find_bytes("\r") is none
}

proof fn line_is_added(text: [u8], line: [u8]) {
  require is_tidy(text), is_one_line(line)
  claim is_tidy(text + line + "\n"), job_in(text + line + "\n") == after_line(job_in(text), line)

  spec body = text[..text.size - 1]
  prove (text + line + "\n").strip_suffix("\n") == body + ['\n'] + line
}

proof fn is_its_own_command(line: [u8]) {
  require every byte in line { '%' <= byte <= 'Z' and byte != ';' }
  claim command_on(line) == line, is_one_line(line)
}

proof fn word_comes_first(letter: u8, value: [u8], rest: [u8], more: [Word]) {
  require 'A' <= letter <= 'Z', are_number_chars(value)
  require rest.size == 0 or 'A' <= rest[0] <= 'Z', words_of(rest) == more
  claim words_of([letter] + value + rest) == [Word { letter: Char(letter), value }] + more
}

proof fn one_word(letter: u8, value: [u8]) {
  require 'A' <= letter <= 'Z', are_number_chars(value)

  spec line = [letter] + value
  claim is_one_line(line), words_of(command_on(line)) == [Word { letter: Char(letter), value }]

  is_its_own_command([letter] + value)
}

proof fn two_words(first: u8, value: [u8], second: u8, other: [u8]) {
  require 'A' <= first <= 'Z',
    'A' <= second <= 'Z',
    are_number_chars(value),
    are_number_chars(other)

  spec line = [first] + value + [second] + other
  claim is_one_line(line),
    words_of(command_on(line))
      == [Word { letter: Char(first), value }, Word { letter: Char(second), value: other }]

  is_its_own_command([first] + value + [second] + other)
  word_comes_first(first, value, [second] + other, [Word { letter: Char(second), value: other }])
}

proof fn opening_starts_a_header() {
  spec header = Job { state: State { is_in_header: true } }
  claim is_tidy(opening), job_in(opening) == header

  parts_join("M48", '\n', "FMAT,2")
  parts_join("M48\nFMAT,2", '\n', "METRIC")
  prove drilling.job_after([], []) == Job {}
  prove drilling.job_after(["M48"], []) == header
  prove drilling.job_after(["M48", "FMAT,2"], []) == header
  prove drilling.job_after(["M48", "FMAT,2", "METRIC"], []) == header
}

proof fn header_ends(job: Job) {
  claim after_line(after_line(after_line(job, "%"), "G90"), "G05") == Job {
    ..job,
    state: State { ..job.state.after_header(), mode: :absolute, is_routing: false },
  }

  spec ended = Job { ..job, state: job.state.after_header() }
  spec absolute = Job { ..job, state: State { ..ended.state, mode: :absolute } }
  prove after_line(job, "%") == ended
  line_is_obeyed(ended, "G90", [word('G', "90")], absolute.state, [])
  line_is_obeyed(
    absolute,
    "G05",
    [word('G', "05")],
    State { ..absolute.state, is_routing: false },
    [],
  )
}

proof fn end_drills_nothing(job: Job) {
  claim after_line(job, "M30") == job

  one_word('M', "30")
}

proof fn comment_does_nothing(job: Job, note: [u8]) { claim after_line(job, ";" + note) == job }

proof fn tool_is_listed(job: Job, drill: Drill, diameter: [u8]) {
  require is_listing(job), is_exactly(diameter, drill.diameter)

  spec line = "T" + zero_padded(drill.tool, 2) + "C" + diameter
  claim is_one_line(line),
    is_listing(after_line(job, line)),
    after_line(job, line).sizes == job.sizes + [ToolSize { tool: drill.tool, diameter }]

  number_reads_back(drill.tool, 2)
  numerals.has_number_chars(diameter)
  two_words('T', zero_padded(drill.tool, 2), 'C', diameter)
}

proof fn tool_is_picked(job: Job, tool: ToolNumber) {
  require is_drilling(job)

  spec line = "T" + zero_padded(tool, 2)
  spec picked = after_line(job, line)
  claim is_one_line(line), is_drilling(picked), picked.state.tool == tool
  claim picked.sizes == job.sizes, picked.strokes == job.strokes

  number_reads_back(tool, 2)
  one_word('T', zero_padded(tool, 2))
}

spec fn word(letter: Char, value: [u8]) -> Word { Word { letter, value } }

proof fn hole_is_drilled(job: Job, x: [u8], y: [u8]) {
  require is_drilling(job), are_number_chars(x), are_number_chars(y)

  spec line = "X" + x + "Y" + y
  claim is_one_line(line),
    after_line(job, line) == after_drilling(job, [stroke_to(job, :hole, x, y)])

  two_words('X', x, 'Y', y)
}

proof fn code_and_position(code: [u8], x: [u8], y: [u8]) {
  require are_number_chars(code), are_number_chars(x), are_number_chars(y)

  spec line = "G" + code + "X" + x + "Y" + y
  claim is_one_line(line),
    command_on(line) == line,
    words_of(line) == [word('G', code), word('X', x), word('Y', y)]

  is_its_own_command(line)
  word_comes_first('X', x, "Y" + y, [word('Y', y)])
  word_comes_first('G', code, "X" + x + "Y" + y, [word('X', x), word('Y', y)])
}

proof fn slot_has_five_words(x: [u8], y: [u8], end_x: [u8], end_y: [u8]) {
  require are_number_chars(x), are_number_chars(y), are_number_chars(end_x), are_number_chars(end_y)

  spec line = "X" + x + "Y" + y + "G85X" + end_x + "Y" + end_y
  claim is_one_line(line),
    words_of(command_on(line))
      == [word('X', x), word('Y', y), word('G', "85"), word('X', end_x), word('Y', end_y)]

  spec end = "G85X" + end_x + "Y" + end_y
  spec end_words: List<Word> = [word('G', "85"), word('X', end_x), word('Y', end_y)]
  is_its_own_command(line)
  code_and_position("85", end_x, end_y)
  word_comes_first('Y', y, end, end_words)
  word_comes_first('X', x, "Y" + y + end, [word('Y', y)] + end_words)
}

// A line with no tool changes only the state and the strokes.
proof fn line_is_obeyed(job: Job, line: [u8], words: [Word], state: State, strokes: [Stroke]) {
  require words_of(command_on(line)) == words, every each in words { each.letter != 'T' }
  require job.state.after_codes(words) == state
  require drilling.plunges_in(words, job.state) + drilling.strokes_in(words, state) == strokes

  spec after = state.after_strokes(drilling.strokes_in(words, state).size)
  claim after_line(job, line) == Job { ..job, state: after, strokes: job.strokes + strokes }
}

proof fn slot_is_drilled(job: Job, x: [u8], y: [u8], end_x: [u8], end_y: [u8]) {
  require is_drilling(job)
  require are_number_chars(x), are_number_chars(y), are_number_chars(end_x), are_number_chars(end_y)

  spec line = "X" + x + "Y" + y + "G85X" + end_x + "Y" + end_y
  spec ends = [stroke_to(job, :drilled_start, x, y), stroke_to(job, :drilled_end, end_x, end_y)]
  claim is_one_line(line), after_line(job, line) == after_drilling(job, ends)

  spec words: List<Word> = [
    word('X', x),
    word('Y', y),
    word('G', "85"),
    word('X', end_x),
    word('Y', end_y),
  ]
  slot_has_five_words(x, y, end_x, end_y)
  excellon.only_codes_count(job.state, [], words)
  prove words.find_where(each => each.is_code('G', 85)) == 2
  line_is_obeyed(job, line, words, job.state, ends)
}

proof fn route_starts(job: Job, x: [u8], y: [u8]) {
  require is_drilling(job), are_number_chars(x), are_number_chars(y)

  spec line = "G00X" + x + "Y" + y
  claim is_one_line(line),
    after_line(after_line(job, line), "M15") == Job {
      ..job,
      state: State { ..job.state, is_routing: true, is_down: true, has_worked: true },
      strokes: job.strokes + [stroke_to(job, none, x, y), drilling.plunge(job.state.tool)],
    }

  spec routing = State { ..job.state, is_routing: true }
  code_and_position("00", x, y)
  excellon.only_codes_count(job.state, [word('G', "00")], [word('X', x), word('Y', y)])
  line_is_obeyed(job, line, [word('G', "00"), word('X', x), word('Y', y)], routing, [
    stroke_to(job, none, x, y),
  ])
  one_word('M', "15")
  line_is_obeyed(
    after_line(job, line),
    "M15",
    [word('M', "15")],
    State { ..routing, is_down: true, has_worked: true },
    [drilling.plunge(job.state.tool)],
  )
}

proof fn route_goes_on(job: Job, x: [u8], y: [u8]) {
  require job.state.is_down, are_number_chars(x), are_number_chars(y)

  spec line = "G01X" + x + "Y" + y
  spec cut = stroke_to(job, :routed_cut, x, y)
  claim is_one_line(line), after_line(job, line) == after_drilling(job, [cut])

  code_and_position("01", x, y)
  excellon.only_codes_count(job.state, [word('G', "01")], [word('X', x), word('Y', y)])
  line_is_obeyed(job, line, [word('G', "01"), word('X', x), word('Y', y)], job.state, [cut])
}

proof fn route_ends(job: Job) {
  claim after_line(after_line(job, "M16"), "G05")
    == Job { ..job, state: State { ..job.state, is_routing: false, is_down: false } }

  spec lifted = State { ..job.state, is_down: false }
  line_is_obeyed(job, "M16", [word('M', "16")], lifted, [])
  line_is_obeyed(
    after_line(job, "M16"),
    "G05",
    [word('G', "05")],
    State { ..lifted, is_routing: false },
    [],
  )
}
