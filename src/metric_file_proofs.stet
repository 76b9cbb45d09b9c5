// What each kind of line that's written does to a job.
part of metric_file

spec fn is_tidy(text: [u8]) -> Bool {
  opaque
  text.starts_with(opening) and text.ends_with("\n") and not text.has('\r')
}

spec fn is_one_line(line: [u8]) -> Bool { not line.has('\n') and not line.has('\r') }

spec fn job_in(text: [u8]) -> Job {
  opaque
  drilling.job_after((text.strip_suffix("\n") else text).parts('\n'))
}

spec fn after_line(job: Job, line: [u8]) -> Job {
  opaque
  job.after(command_on(line))
}

spec fn header_with(sizes: [ToolSize]) -> Job { Job { state: State { is_in_header: true }, sizes } }

spec fn is_drilling(job: Job) -> Bool { job.state.mode == :absolute and not job.state.is_in_header }

proof fn tidy_text_needs_no_cleaning(text: [u8]) {
  require is_tidy(text)
  claim drilling.job_of(text) == job_in(text), text.starts_with(opening)

  prove text.find_bytes("\r\n") is none, text.find_bytes("\r") is none
}

proof fn line_is_added(text: [u8], line: [u8]) {
  require is_tidy(text), is_one_line(line)
  claim is_tidy(text + line + "\n"), job_in(text + line + "\n") == after_line(job_in(text), line)

  spec body = text[..text.size - 1]
  prove (text + line + "\n").strip_suffix("\n") == body + ['\n'] + line
}

proof fn is_its_own_command(line: [u8]) {
  require every byte in line { '%' <= byte <= 'Z' and byte != ';' }
  claim command_on(line) == line, is_one_line(line)
}

proof fn word_comes_first(letter: u8, value: [u8], rest: [u8], more: [Word]) {
  require 'A' <= letter <= 'Z', are_number_chars(value)
  require rest.size == 0 or 'A' <= rest[0] <= 'Z', words_of(rest) == more
  claim words_of([letter] + value + rest) == [Word { letter: Char(letter), value }] + more
}

proof fn one_word(letter: u8, value: [u8]) {
  require 'A' <= letter <= 'Z', are_number_chars(value)

  spec line = [letter] + value
  claim is_one_line(line), words_of(command_on(line)) == [Word { letter: Char(letter), value }]

  is_its_own_command([letter] + value)
}

proof fn two_words(first: u8, value: [u8], second: u8, other: [u8]) {
  require 'A' <= first <= 'Z',
    'A' <= second <= 'Z',
    are_number_chars(value),
    are_number_chars(other)

  spec line = [first] + value + [second] + other
  claim is_one_line(line),
    words_of(command_on(line))
      == [Word { letter: Char(first), value }, Word { letter: Char(second), value: other }]

  is_its_own_command([first] + value + [second] + other)
  word_comes_first(first, value, [second] + other, [Word { letter: Char(second), value: other }])
}

proof fn opening_starts_a_header() {
  claim is_tidy(opening), job_in(opening) == header_with([])

  parts_join("M48", '\n', "FMAT,2")
  parts_join("M48\nFMAT,2", '\n', "METRIC")
  prove drilling.job_after(["M48", "FMAT,2", "METRIC"]) == header_with([])
}

proof fn header_ends(job: Job) {
  require not job.state.is_picked_by_size
  claim after_line(after_line(after_line(job, "%"), "G90"), "G05")
    == Job { ..job, state: State { tool: job.state.tool, mode: :absolute } }

  is_its_own_command("%")
  one_word('G', "90")
  one_word('G', "05")
}

proof fn end_drills_nothing(job: Job) {
  claim after_line(job, "M30") == job

  one_word('M', "30")
}

proof fn comment_does_nothing(job: Job, note: [u8]) { claim after_line(job, ";" + note) == job }

proof fn tool_is_listed(job: Job, drill: Drill, diameter: [u8]) {
  require job.state.is_in_header, is_exactly(diameter, drill.diameter)

  spec line = "T" + zero_padded(drill.tool, 2) + "C" + diameter
  claim is_one_line(line),
    after_line(job, line)
      == Job { ..job, sizes: job.sizes + [ToolSize { tool: drill.tool, diameter }] }

  number_reads_back(drill.tool, 2)
  numerals.has_number_chars(diameter)
  two_words('T', zero_padded(drill.tool, 2), 'C', diameter)
}

proof fn tool_is_picked(job: Job, tool: ToolNumber) {
  require is_drilling(job)

  spec line = "T" + zero_padded(tool, 2)
  claim is_one_line(line),
    after_line(job, line)
      == Job { ..job, state: State { ..job.state, tool, is_picked_by_size: false } }

  number_reads_back(tool, 2)
  one_word('T', zero_padded(tool, 2))
}

proof fn hole_is_drilled(job: Job, hole: Site, x: [u8], y: [u8]) {
  require is_exactly(x, hole.at.x), is_exactly(y, hole.at.y)

  spec line = "X" + x + "Y" + y
  spec stroke = Stroke { tool: job.state.tool, x, y, mode: job.state.mode, is_repeat: false }
  claim is_one_line(line), after_line(job, line) == Job { ..job, strokes: job.strokes + [stroke] }

  numerals.has_number_chars(x)
  numerals.has_number_chars(y)
  two_words('X', x, 'Y', y)
}
