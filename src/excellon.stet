// Reads an Excellon drill file, leaving its numbers as they were written.
//
// A command that we don't know might move or add holes, so it's refused and never skipped.
import ./convention { Number }
import ./declared { Declared, Notation }
import ./drill_file { DrillFile, Hit, Move, Remark, Role, Tool, Work }
import ./drilling { Job, State, Stroke, ToolSize, value_of }
import ./facts { GivenTool }
import ./numerals
import ./plating { Plating }
import ./statements

part excellon_proofs, excellon_slots

// Fails with a Remark about the first line that can't be read.
pub fn read(text: Str, given: [GivenTool] = []) -> DrillFile {
  claim if succeeds { result.records(drilling.job_of(text, given)) }
  claim if succeeds {
    result.is_sized() and is_permutation(result.given_tools, given)
  }

  // No declaration is lost, and none is made up.
  claim if succeeds { statements.are_read_from(text, result.declared) }
  claim if succeeds {
    every hit in result.hits {
      is_as_declared(hit, hit.x, result.declared) and is_as_declared(hit, hit.y, result.declared)
    }
  }

  // Files that began on paper tape or DOS can have bare CRs, and NULs or a Ctrl-Z as padding.
  cleaned = text.trim_prefix("\u{feff}").replace("\r\n", "\n").replace("\r", "\n")
  var reader = read_lines(cleaned.trim_suffix("\n"), given)
  if reader.lowered_on is some(line) {
    fail Remark { line, message: "this route's tool is never lifted" }
  }

  reader.file.given_tools.sort_by(tool => tool.number)
  settle_plating(edit reader.file, reader.plating)
  if not reader.has_ended {
    reader.warn("there's no M30 at the end, so the file may be cut short")
  }

  // A declaration covers the whole file, even the holes that come before it.
  stated = reader.file.declared
  for hit in reader.file.hits {
    check_as_declared(hit, hit.x, stated)
    check_as_declared(hit, hit.y, stated)
  }

  take reader.file
}

pub spec fn is_as_declared(hit: Hit, move: Move, stated: Declared) -> Bool {
  (if move is :to(_) and not hit.is_repeat { stated.notation != :incremental })
    and (if move is :by(_) and not hit.is_repeat { stated.notation != :absolute })
    and if stated.has_points { move.number() is not some(:bare(_, _)) }
}

fn check_as_declared(hit: Hit, move: Move, stated: Declared) {
  claim succeeds == is_as_declared(hit, move, stated)

  (:to(number) | :by(number)) = move else return
  written: Notation = if move is :by(_) { :incremental } else { :absolute }
  if stated.notation is some(notation) and notation != written and not hit.is_repeat {
    what = noun(hit.work?.role)
    fail Remark {
      line: hit.line,
      message: "this {what} is {written.name}, but the FORMAT comment says {notation.name}",
    }
  }

  if stated.has_points and number is :bare(_, _) {
    fail Remark {
      line: hit.line,
      message: "a number has no point, but the FORMAT comment says decimal",
    }
  }
}

table noun(role: Role?) -> Str {
  none        => "move"
  some(:hole) => "hole"
  some(_)     => "slot"
}

const max_repeats = 9999  // Excellon gives a repeat four digits.
const padding = ascii_set(" \t\u{0}\u{c}\u{1a}")
const number_chars = ascii_set("+-.0123456789")

// Commands that only affect how the machine runs.
const machine_settings: List<Text> = [
  "AFS", "ATC", "BLKD", "DETECT", "FMAT", "OSTOP", "TCST", "VER",
]

// Anything else after a setting's name might be a declaration or a hole.
fn is_setting_value(value: Str) -> Bool {
  value is "ON" | "OFF" or value.skip(0, number_chars) == value.size
}

// A letter and the number after it, such as X-125.
data Word { letter: Char, value: Str }

fn Word.is_code(self, letter: Char, number: Int) -> Bool {
  @letter == letter and @value.parse_digits(10) == number
}

type Reader {
  file: DrillFile = DrillFile {},
  line: Int = 0,
  tool: Int? = none,
  is_picked_by_size: Bool = false,
  is_only_listed: Bool = false,  // Each line that picked the tool had a size, or was its first.
  named_tools: Set<Int> = Set(),
  has_worked: Bool = false,  // A hole or a slot has come since the start, or the last M48.
  last_command: Int = 0,     // its line
  plating: Plating = Plating(),
  is_in_header: Bool = false,
  mode: Notation? = none,  // as G90, G91 or ICI last set it
  is_routing: Bool = false,
  lowered_on: Int? = none,  // the line of the M15, while the tool is down
  has_ended: Bool = false,
}
  claim @file.is_sized()

fn Reader.remark(self, message: Str) -> Remark { Remark { line: @line, message } }

fn Reader.warn(edit self, message: Str) { @file.warnings.push(@remark(message)) }

fn read_lines(text: Str, given_tools: [GivenTool]) -> Reader {
  claim if succeeds {
    result.has_done(drilling.job_after(text.parts('\n'), given_tools))
  }

  claim if succeeds { result.file.given_tools == given_tools }
  claim if succeeds {
    every all: Declared {
      all.includes(result.file.declared)
        == every line in text.parts('\n') { statements.keeps_line(all, line) }
    }
  }

  spec lines = text.parts('\n')
  var reader = Reader { file: DrillFile { given_tools } }
  for line in text.split('\n') {
    invariant 0 <= reader.line <= lines.size, _rest.remaining() == lines[reader.line..]

    // The reader has just the hits and the tools of the lines so far.
    invariant reader.has_done(drilling.job_after(lines[..reader.line], given_tools))

    // It has just their declarations, too.
    invariant every all: Declared {
      all.includes(reader.file.declared)
        == every i in 0..reader.line { statements.keeps_line(all, lines[i]) }
    }

    spec before = reader
    reader.read_line(line)
    proof one_more_line(before, reader, lines, given_tools)
  }

  reader
}

fn Reader.read_line(edit self, line: Str) {
  claim if succeeds {
    @line == old @line + 1 and @has_obeyed(old self, drilling.command_on(line))
  }

  claim if succeeds {
    every all: Declared {
      all.includes(@file.declared)
        == (all.includes(old @file.declared) and statements.keeps_line(all, line))
    }
  }

  @line += 1
  (before_comment, comment) = line.trim_chars(padding).cut(';')
  if comment is some(text) { @read_comment(text) }
  command = in_capitals(before_comment)
  @read_command(command)
  if not command.is_empty() { @last_command = @line }
}

fn in_capitals(text: Str) -> Text {
  claim result.bytes == drilling.in_capitals(text)

  text.trim().upper_ascii()
}

fn Reader.read_command(edit self, command: Str) {
  claim if succeeds { @has_obeyed(old self, command) }
  claim if succeeds {
    every all: Declared {
      all.includes(@file.declared)
        == (all.includes(old @file.declared) and statements.keeps_command(all, command))
    }
  }

  if command.is_empty() { return }
  if command == "%" {
    @check_is_up()
    @end_header()
    return
  }

  if @has_ended {
    fail @remark("there's a command after the end of the program")
  }

  match split_words(command) {
    // an empty message for the operator
    some([Word { letter: 'M', value: "47" }]) => @check_is_up()
    some(words) => match find_g85(words) {
      some(at) => @read_drilled_slot(words, at)
      none => @read_words(words)
    }
    none => @read_keywords(command)
  }
}

fn Reader.end_header(edit self) {
  // The first header needn't begin with M48.
  has_header = @is_in_header or not @file.has_work() and not @plating.is_past_a_header()
  @plating.end_header(@line, if has_header { @last_command } else { none })
  @is_in_header = false
  if @is_picked_by_size or @is_only_listed and not @has_worked { @tool = none }
}

fn Reader.read_keywords(edit self, command: Str) {
  proved require drilling.words_of(command) is none, command != "%"
  claim if succeeds { @state() == (old self).state().after(command) }
  claim if succeeds {
    every all: Declared {
      all.includes(@file.declared)
        == (all.includes(old @file.declared) and statements.keeps_command(all, command))
    }
  }

  @check_is_up()
  (keyword, setting) = command.cut(',')
  unsupported = @remark("this isn't a drill command that's supported")
  match (keyword.trim(), (setting else "").trim()) {
    ("ICI", "" | "ON") => @mode = :incremental
    ("ICI", "OFF") => @mode = :absolute
    ("ICI", _) => fail unsupported
    ("M47", message) => @read_free_text(message)  // for the operator
    ("VER", version) if version != "1" and is_setting_value(version) =>
      fail @remark("{command} may turn the axes, so only VER,1 is supported")
    (name, value) if machine_settings.has(name) => if not is_setting_value(value) {
      fail unsupported
    }
    else => @declare(declared.from_command(command) else fail unsupported, command)
  }
}

fn Reader.read_comment(edit self, comment: Str) {
  claim if succeeds {
    every all: Declared {
      all.includes(@file.declared)
        == (all.includes(old @file.declared)
          and statements.keeps_comment(all, drilling.in_capitals(comment)))
    }
  }

  capitals = in_capitals(comment)
  if declared.is_declaration(capitals) {
    more = declared.from_comment(capitals)
      else fail @remark("this declaration has a part that's unknown, or contradicts itself")
    @declare(more, comment.trim())
  } else if declared.mentions_convention(capitals) {
    @warn("this comment may describe the convention, but isn't in a form that can be read")
  }

  if plating.is_mark(capitals) {
    @plating.add_mark(@line, comment)
  } else {
    @read_free_text(capitals)
  }
}

fn Reader.read_free_text(edit self, capitals: Str) {
  if plating.is_mentioned(capitals) {
    @plating.add_free_text()
    @warn(lost_plating)
  }
}

const lost_plating = "this comment about plating isn't kept with its holes"

fn settle_plating(edit file: DrillFile, comments: Plating) {
  (are_kept, lost_lines) = comments.outcome()
  if not are_kept {
    for edit tool in file.tools { tool.notes.clear() }
  }

  for line in lost_lines { file.warnings.push(Remark { line, message: lost_plating }) }
  file.warnings.sort_by(warning => warning.line)
}

fn Reader.declare(edit self, more: Declared, source: Str) {
  @file.declared = @file.declared.merged_with(more)
    else fail @remark("{source} contradicts an earlier declaration")
  @file.declarations.push(@remark(source))
}

fn split_words(command: Str) -> List<Word>? {
  claim if result is some(found) {
    drilling.words_of(command) == said(found)
  } else {
    drilling.words_of(command) is none
  }

  var words = List<Word>(), rest = command
  while not rest.is_empty() {
    invariant if drilling.words_of(rest) is some(more) {
      drilling.words_of(command) == said(words) + more
    } else {
      drilling.words_of(command) is none
    }

    if not rest[0].is_letter() { return none }
    after_letter = rest[1..].trim_start()
    end = after_letter.skip(0, number_chars)
    if end == 0 { return none }
    words.push(Word { letter: Char(rest[0]), value: after_letter[..end] })
    rest = after_letter[end..].trim_start()
  }

  words
}

// A line has codes, then a tool, then a position, and any of them may be missing.
fn parts_of(words: [Word]) -> ([Word], [Word], [Word]) {
  claim said(words) == said(result.0) + said(result.1) + said(result.2)

  codes_end = words.find_where(word => word.letter is not ('G' | 'M' | 'N')) else words.size
  (codes, rest) = (words[..codes_end], words[codes_end..])
  tool_end = rest.find_where(word => word.letter is 'R' | 'X' | 'Y') else rest.size
  (codes, rest[..tool_end], rest[tool_end..])
}

fn Reader.read_words(edit self, words: [Word]) {
  proved require g85_in(said(words)) is none
  claim if succeeds { @has_followed(old self, said(words)) }
  claim if succeeds {
    every all: Declared {
      all.includes(@file.declared)
        == (all.includes(old @file.declared) and statements.keeps_words(all, said(words)))
    }
  }

  (codes, tool, position) = parts_of(words)
  rest = words[codes.size..]
  if codes is [Word { letter: 'G', value: "93" }] {
    @read_origin(rest)
    proof parts_are_independent(@state(), said(codes), [], said(rest))
    return
  }

  @read_codes(codes)
  spec lowered = @file.hits
  if @has_ended and not rest.is_empty() { fail @remark("the end of the program must stand alone") }
  @read_tool(tool)
  @check_routing(codes, position)
  @read_position(position)
  proof parts_are_independent((old self).state(), said(codes), said(tool), said(position))
  proof hits_join(
    old @file.hits,
    lowered,
    @file,
    drilling.plunges_in(said(words), (old self).state()),
    drilling.strokes_in(said(words), @state()),
  )
}

fn Reader.read_position(edit self, words: [Word]) {
  claim if succeeds {
    is_position(said(words))
      and @state() == (old self).state().after_strokes(drilling.count_in(said(words)))
      and @file.has_added(old @file.hits, drilling.plain_strokes(said(words), @state()))
  }

  match words {
    [] => {}
    [Word { letter: 'R', .. }, ..] => {
      @read_repeat(words[0], words[1..])
      proof first_word_is_apart(said(words), said(words[1..]))
    }
    else => @read_point(words, @plain_role())
  }
}

fn Reader.read_point(edit self, words: [Word], role: Role?) {
  claim if succeeds {
    are_coordinates(said(words)) and @file.has_added(old @file.hits, [
      Stroke { ..drilling.stroke_of(said(words), @state(), :hole), role },
    ])
  }

  @add_hit(@moves(words, (@mode else @file.declared.notation) == :incremental), role)
}

// Many files set the origin to where it already is. That line has coordinates, but drills nothing.
fn Reader.read_origin(self, words: [Word]) {
  claim if succeeds { is_position(said(words)) }

  @check_is_up()
  (x, y) = @moves(words, false)
  if not [x, y].all(move => move is :same | :to(:explicit(0, _))) {
    fail @remark("moving the origin with G93 isn't supported")
  }
}

fn Reader.read_codes(edit self, codes: [Word]) {
  claim if succeeds {
    @state() == (old self).state().after_codes(said(codes))
      and not drilling.sets_origin(said(codes))
      and @file.has_added(old @file.hits, drilling.plunges_in(said(codes), (old self).state()))
  }

  claim if succeeds {
    every all: Declared {
      all.includes(@file.declared)
        == (all.includes(old @file.declared) and statements.keeps_words(all, said(codes)))
    }
  }

  for code in codes { @read_code(code) }
}

fn Reader.read_code(edit self, code: Word) {
  claim if succeeds {
    @state() == (old self).state().after_code(code.said())
      and not drilling.sets_origin([code.said()])
      and @file.declared.notation == old @file.declared.notation
      and @file.has_added(old @file.hits, drilling.plunges_in([code.said()], (old self).state()))
  }

  claim if succeeds {
    every all: Declared {
      all.includes(@file.declared)
        == (all.includes(old @file.declared) and statements.keeps_word(all, code.said()))
    }
  }

  match (code.letter, @whole_number(code)) {
    ('N', _) => return  // a block number
    ('G', 1) => return @check_is_down()
    ('M', 15) => return @lower()
    ('M', 16 | 17) => return @lift()
    ('G', 0) => @is_routing = true
    ('G', 5 | 81) => @is_routing = false
    ('G', 90) => @mode = :absolute
    ('G', 91) => @mode = :incremental
    ('M', 48) => (@is_in_header, @has_worked) = (true, false)
    ('M', 95) => @end_header()
    ('M', 71) => @declare(Declared { unit: :mm }, "M71")
    ('M', 70 | 72) => @declare(Declared { unit: :inch }, "M{code.value}")
    ('M', 0 | 30) => @has_ended = true
    else => fail @unexpected(code)
  }

  @check_is_up()
}

fn Reader.read_tool(edit self, words: [Word]) {
  claim if succeeds {
    is_tool(said(words))
      and @state() == (old self).state().after_tool(said(words))
      and are_defined(
        old @file.tools,
        @file.tools,
        drilling.sizes_in(said(words), @file.given_tools),
      )
  }

  [name, ..] = words else return
  if name.letter != 'T' { fail @unexpected(name) }
  @check_is_up()
  number = @whole_number(name)
  is_new = @named_tools.add(number)
  settings = words[1..]
  var written = @size_among(settings)

  // A zero is a placeholder, which --tool may fill in.
  if written is some(:explicit(0, _)) and @file.is_given(number) { written = none }
  if written is some(size) {
    @define_tool(number, size, zeros_among(settings))
  } else if @file.is_given(number) {
    @plating.list_given_tool(number)
  } else {
    @plating.name_tool(number)
  }

  proof first_word_is_apart(said(words), said(settings))

  // A header only lists tools. Some files don't close theirs before they pick the first one.
  if settings.is_empty() { @is_in_header = false }
  if @is_in_header { return }
  @is_picked_by_size = written is not none and (@is_picked_by_size or @tool != number)
  @is_only_listed = is_new or written is not none and (@is_only_listed or @tool != number)
  @tool = number
}

fn Reader.size_among(self, settings: [Word]) -> Number? {
  claim if succeeds {
    (every word in said(settings) { drilling.is_tool_setting(word.letter) })
      and is_size_among(result, said(settings))
  }

  var size: Number? = none
  for setting in settings {
    match setting.letter {
      'C' if size is none or size == @number(setting) => size = @number(setting)
      'B' | 'F' | 'H' | 'S' | 'Z' => {}  // feeds, speeds, tool life and depth
      else => fail @unexpected(setting)
    }
  }

  size
}

// Counts the digits of a size such as C000. Returns none for any other.
fn zeros_among(settings: [Word]) -> Size? {
  size = try settings.first_where(setting => setting.letter == 'C')
  if size.value.bytes.any(byte => byte is '.' | '1'..='9') { none } else { size.value.count("0") }
}

fn Reader.define_tool(edit self, number: Int, size: Number, zeros: Size?) {
  claim if succeeds {
    every written: ToolSize {
      if written.tool == number and size.is_written_as(written.diameter) {
        are_defined(old @file.tools, @file.tools, [written])
      }
    }
  }

  (:explicit(value, _) | :bare(value, _)) = size
  if value < 0 { fail @remark("a tool's size can't be negative") }
  if @file.is_given(number) {
    fail @remark("T{number} has a size here, so --tool can't give it one")
  }

  if @file.tools.first_where(tool => tool.number == number) is some(earlier) {
    if earlier.size != size {
      fail @remark("T{number} was given another size on line {earlier.line}")
    }

    @plating.list_old_tool(number)
    return
  }

  notes = @plating.list_new_tool(number)
  @file.tools.push(Tool { line: @line, number, size, zeros, notes })
}

// R3X100 makes three more holes, each one step on from the last.
fn Reader.read_repeat(edit self, repeat: Word, step: [Word]) {
  claim if succeeds {
    step.size > 0
      and are_coordinates(said(step))
      and repeat.said().value.parse_digits(10) is some(times)
      and @state() == (old self).state().after_strokes(times)
      and @file.has_added(old @file.hits, repeats(times, said(step), @state()))
  }

  count = @whole_number(repeat)
  if not (1 <= count <= max_repeats) { fail @remark("a repeat must be from R1 to R{max_repeats}") }
  if step.is_empty() or @file.hits.is_empty() {
    fail @remark("a repeat needs a step, and a hole before it")
  }

  if @last_role() != :hole { fail @remark("a repeat can't follow a slot or a move") }

  moves = @moves(step, true)
  for done in 0..count {
    invariant @state() == (old self).state().after_strokes(done)
    invariant @file.has_added(old @file.hits, repeats(done, said(step), @state()))

    @add_hit(moves, @plain_role(), is_repeat: true)
  }
}

fn Reader.moves(self, words: [Word], is_relative: Bool) -> (Move, Move) {
  claim if succeeds {
    are_coordinates(said(words)) and are_moves_of(result, said(words), is_relative)
  }

  var x = Move.same, y = Move.same
  for word in words {
    move: Move = if is_relative { :by(@number(word)) } else { :to(@number(word)) }
    match word.letter {
      'X' if x is :same => x = move
      'Y' if y is :same => y = move
      else => fail @unexpected(word)
    }
  }

  (x, y)
}

fn Reader.add_hit(edit self, moves: (Move, Move), role: Role?, is_repeat: Bool = false) {
  (x, y) = moves
  work = if role is some(its) { some(@start_work(its)) } else { none }
  if @file.hits.is_empty() and (x is :same or y is :same) {
    @warn("the first hole has no coordinate to repeat, so the missing one is taken as 0")
  }

  @file.hits.push(Hit { line: @line, work, x, y, is_repeat })
}

// Applies the rules that holes and slots share.
fn Reader.start_work(edit self, role: Role) -> Work {
  tool = @tool else fail @remark("this {noun(role)} has no tool")
  @check_outside_header(role)
  if not @file.tools.any(each => each.number == tool) and not @file.is_given(tool) {
    advice = if tool == 0 { "and --tool can't give T0 one" } else { "so give it one with --tool" }
    fail @remark("this {noun(role)}'s tool, T{tool}, has no size, {advice}")
  }

  @has_worked = true
  @plating.add_hole(tool)
  Work { tool, role }
}

fn Reader.check_outside_header(self, role: Role?) {
  if @is_in_header {
    fail @remark("this {noun(role)} is inside a header, where tools are only listed")
  }
}

fn Reader.number(self, word: Word) -> Number {
  Number.read(word.value) else fail @remark("{word.letter}{word.value} has an invalid number")
}

fn Reader.whole_number(self, word: Word) -> Int {
  word.value.parse_digits(10) else fail @remark("{word.letter}{word.value} has an invalid number")
}

fn Reader.unexpected(self, word: Word) -> Remark {
  is_routing = word.letter == 'G' and word.value.to_int() is some(2 | 3 | 32 | 33 | 84 | 87)
  reason = if is_routing {
    "cuts a slot or a route of a kind that isn't supported"
  } else {
    "isn't supported here"
  }

  @remark("{word.letter}{word.value} {reason}")
}
