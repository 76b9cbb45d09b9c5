// For claims only: what a drill file's text tells a machine to do. The file that's read and the
// file that's written are both held to it. It refuses nothing, and shares no code with either.
import ./declared { Notation }
import ./drill_file { Role }
import ./facts { GivenTool }
import ./numerals { is_zero }

// One hole, point of a slot or move, with its coordinates as they're written.
pub spec data Stroke {
  tool: Int?,
  role: Role?,  // none if it only moves
  x: List<u8>?,
  y: List<u8>?,
  mode: Notation?,  // as G90, G91 or ICI last set it
  is_repeat: Bool,
}

pub spec data ToolSize { tool: Int?, diameter: List<u8> }
pub spec data Word { letter: Char, value: List<u8> }

pub spec fn Word.is_code(self, letter: Char, number: Int) -> Bool {
  @letter == letter and @value.parse_digits(10) == number
}

pub spec data State {
  given_tools: List<GivenTool> = [],  // from --tool, and never changed
  tool: Int? = none,
  is_picked_by_size: Bool = false,  // and by nothing else
  is_only_listed: Bool = false,     // Nothing but its first T or a size has picked it.
  named_tools: List<Int> = [],
  has_worked: Bool = false,  // since the start, or the last M48
  mode: Notation? = none,
  is_in_header: Bool = false,
  is_routing: Bool = false,
  is_down: Bool = false,
}

pub spec data Job {
  state: State = State {},
  sizes: List<ToolSize> = [],
  strokes: List<Stroke> = [],
}

pub spec fn job_of(text: [u8], given: [GivenTool]) -> Job { job_after(lines_of(text), given) }

// The tool and the role of each hole and each point of a slot, in order.
pub spec fn work_in(text: [u8], given: [GivenTool]) -> List<(Int?, Role)> {
  work_of(job_of(text, given).strokes)
}

pub spec fn work_of(strokes: [Stroke]) -> List<(Int?, Role)> {
  stroke = strokes.last() else return []
  earlier = work_of(strokes[..strokes.size - 1])
  if stroke.role is some(role) { earlier + [(stroke.tool, role)] } else { earlier }
}

pub spec fn lines_of(text: [u8]) -> List<List<u8>> {
  plain = (text.strip_prefix("\u{feff}") else text).replace("\r\n", "\n").replace("\r", "\n")
  (plain.strip_suffix("\n") else plain).parts('\n')
}

pub spec fn job_after(lines: [List<u8>], given: [GivenTool]) -> Job {
  line = lines.last() else return Job { state: State { given_tools: given } }
  job_after(lines[..lines.size - 1], given).after(command_on(line))
}

pub spec fn Job.after(self, command: [u8]) -> Job {
  (state, words) = (@state.after(command), words_of(command) else [])
  Job {
    state,
    sizes: @sizes + sizes_in(words, @state.given_tools),
    strokes: @strokes + (plunges_in(words, @state) + strokes_in(words, state)),
  }
}

const padding = ascii_set(" \t\u{0}\u{c}\u{1a}")
const spaces = ascii_set(" \t\n\r\u{c}")
const number_chars = ascii_set("+-.0123456789")

pub spec fn command_on(line: [u8]) -> [u8] { in_capitals(line.trim_chars(padding).cut(';').0) }

pub spec fn comment_on(line: [u8]) -> [u8]? { in_capitals(try line.trim_chars(padding).cut(';').1) }

pub spec fn in_capitals(text: [u8]) -> [u8] { text.trim().map(byte => byte.upper_ascii()) }

// Returns none unless the command is all letters that each have a number.
pub spec fn words_of(command: [u8]) -> List<Word>? {
  decreases command.size

  if command.size == 0 { return [] }
  rest = command[1..].trim_start_chars(spaces)
  end = rest.skip(0, number_chars)
  if not command[0].is_letter() or end == 0 { return none }
  [Word { letter: Char(command[0]), value: rest[..end] }]
    + try words_of(rest[end..].trim_start_chars(spaces))
}

pub spec fn value_of(words: [Word], letter: Char) -> List<u8>? {
  claim (result is none) == every each in words { each.letter != letter }

  word = try words.last()
  if word.letter == letter { word.value } else { value_of(words[..words.size - 1], letter) }
}

pub spec fn sets_origin(words: [Word]) -> Bool {
  words.size > 0 and words[0].letter == 'G' and words[0].value == "93"
}

// Each M15 starts a routed slot, wherever the tool is.
pub spec fn plunges_in(words: [Word], state: State) -> List<Stroke> {
  word = words.last() else return []
  front = words[..words.size - 1]
  earlier = plunges_in(front, state)
  if word.is_code('M', 15) { earlier + [plunge(state.after_codes(front).tool)] } else { earlier }
}

pub spec fn plunge(tool: Int?) -> Stroke {
  Stroke { tool, role: :routed_start, x: none, y: none, mode: none, is_repeat: false }
}

// A G85 comes between the two ends of a drilled slot.
pub spec fn strokes_in(words: [Word], state: State) -> List<Stroke> {
  at = words.find_where(word => word.is_code('G', 85)) else return plain_strokes(words, state)
  [stroke_of(words[..at], state, :drilled_start), stroke_of(words[at + 1..], state, :drilled_end)]
}

pub spec fn plain_strokes(words: [Word], state: State) -> List<Stroke> {
  range_list(0, count_in(words)).map(_ => stroke_of(words, state, :hole))
}

// A line with an X or a Y makes one stroke, or as many as its R says.
pub spec fn count_in(words: [Word]) -> Int {
  if sets_origin(words) or value_of(words, 'X') is none and value_of(words, 'Y') is none {
    return 0
  }

  if value_of(words, 'R') is some(count) { count.parse_digits(10) else 0 } else { 1 }
}

pub spec fn stroke_of(words: [Word], state: State, when_drilling: Role) -> Stroke {
  Stroke {
    tool: state.tool,
    role: if state.is_down { :routed_cut } else if state.is_routing { none } else { when_drilling },
    x: value_of(words, 'X'),
    y: value_of(words, 'Y'),
    mode: state.mode,
    is_repeat: value_of(words, 'R') is not none,
  }
}

// A zero is no size if its tool is given one.
pub spec fn sizes_in(words: [Word], given: [GivenTool]) -> List<ToolSize> {
  (some(name), some(diameter)) = (value_of(words, 'T'), value_of(words, 'C')) else return []
  tool = name.parse_digits(10)
  if is_zero(diameter) and any each in given { tool == each.number } { return [] }
  [ToolSize { tool, diameter }]
}

pub spec fn State.after(self, command: [u8]) -> State {
  if words_of(command) is some(words) { return @after_words(words) }
  if command == "%" { return @after_header() }
  (keyword, setting) = command.cut(',')
  if keyword.trim() != "ICI" { return self }
  State { ..self, mode: if (setting else []).trim() == "OFF" { :absolute } else { :incremental } }
}

pub spec fn State.after_words(self, words: [Word]) -> State {
  ready = @after_codes(words).after_tool(words)
  ready.after_strokes(strokes_in(words, ready).size)
}

pub spec fn State.after_strokes(self, count: Int) -> State {
  if count > 0 and (@is_down or not @is_routing) {
    State { ..self, has_worked: true }
  } else {
    self
  }
}

pub spec fn State.after_codes(self, words: [Word]) -> State {
  word = words.last() else return self
  @after_codes(words[..words.size - 1]).after_code(word)
}

pub spec fn State.after_code(self, word: Word) -> State {
  match (word.letter, word.value.parse_digits(10)) {
    ('G', some(0)) => State { ..self, is_routing: true }
    ('G', some(5 | 81)) => State { ..self, is_routing: false }
    ('M', some(15)) => State { ..self, is_down: true, has_worked: true }
    ('M', some(16 | 17)) => State { ..self, is_down: false }
    ('G', some(90)) => State { ..self, mode: :absolute }
    ('G', some(91)) => State { ..self, mode: :incremental }
    ('M', some(48)) => State { ..self, is_in_header: true, has_worked: false }
    ('M', some(95)) => @after_header()
    else => self
  }
}

// A T picks the tool for the holes that follow, unless a header lists it with its settings.
pub spec fn State.after_tool(self, words: [Word]) -> State {
  name = value_of(words, 'T') else return self
  tool = name.parse_digits(10) else return State { ..self, tool: none }
  is_first = not @named_tools.has(tool)
  named = if is_first { State { ..self, named_tools: @named_tools + [tool] } } else { self }
  if @is_in_header and any word in words { is_tool_setting(word.letter) } { return named }
  has_size = sizes_in(words, @given_tools).size > 0
  State {
    ..named,
    tool,
    is_picked_by_size: has_size and (@tool != tool or @is_picked_by_size),
    is_only_listed: is_first or has_size and (@tool != tool or @is_only_listed),
    is_in_header: false,
  }
}

// A size never picks the tool for the holes after a % or an M95. Nor does a tool's first T, unless
// a hole or a slot came before that % or M95.
pub spec fn State.after_header(self) -> State {
  tool = if @is_picked_by_size or @is_only_listed and not @has_worked { none } else { @tool }
  State { ..self, tool, is_in_header: false }
}

pub spec fn is_tool_setting(letter: Char) -> Bool { letter is 'B' | 'C' | 'F' | 'H' | 'S' | 'Z' }
