// Reads an Excellon drill file, leaving its numbers as they were written.
//
// A command that we don't know might move or add holes, so it's refused and never skipped.
import ./convention { Number }
import ./declared { Declared, Notation }
import ./drill_file { DrillFile, Hit, Move, Remark, Role, Tool, Work }
import ./drilling { Job, State, Stroke, ToolSize, value_of }
import ./facts { GivenTool }
import ./numerals
import ./picker { Picker }
import ./plating { Plating }
import ./statements

part excellon_positions, excellon_proofs, excellon_slots, excellon_tools, excellon_words

// Fails with a Remark about the first line that can't be read.
pub fn read(text: Str, given: [GivenTool] = []) -> DrillFile {
  claim if succeeds { result.records(drilling.job_of(text, given)) }
  claim if succeeds {
    result.is_sized() and is_permutation(result.given_tools, given)
  }

  // No declaration is lost, and none is made up.
  claim if succeeds { statements.are_read_from(text, result.declared) }
  claim if succeeds {
    every hit in result.hits {
      is_as_declared(hit, hit.x, result.declared) and is_as_declared(hit, hit.y, result.declared)
    }
  }

  // Files that began on paper tape or DOS can have bare CRs, and NULs or a Ctrl-Z as padding.
  cleaned = text.trim_prefix("\u{feff}").replace("\r\n", "\n").replace("\r", "\n")
  var reader = read_lines(cleaned.trim_suffix("\n"), given)
  if reader.lowered_on is some(line) {
    fail Remark { line, message: "this route's tool is never lifted" }
  }

  reader.file.given_tools.sort_by(tool => tool.number)
  settle_plating(edit reader.file, reader.plating)
  if not reader.has_ended {
    reader.warn("there's no M30 at the end, so the file may be cut short")
  }

  // A declaration covers the whole file, even the holes that come before it.
  stated = reader.file.declared
  for hit in reader.file.hits {
    check_as_declared(hit, hit.x, stated)
    check_as_declared(hit, hit.y, stated)
  }

  take reader.file
}

pub spec fn is_as_declared(hit: Hit, move: Move, stated: Declared) -> Bool {
  (if move is :to(_) and not hit.is_repeat { stated.notation != :incremental })
    and (if move is :by(_) and not hit.is_repeat { stated.notation != :absolute })
    and if stated.has_points { move.number() is not some(:bare(_, _)) }
}

fn check_as_declared(hit: Hit, move: Move, stated: Declared) {
  claim succeeds == is_as_declared(hit, move, stated)

  (:to(number) | :by(number)) = move else return
  written: Notation = if move is :by(_) { :incremental } else { :absolute }
  if stated.notation is some(notation) and notation != written and not hit.is_repeat {
    what = noun(hit.work?.role)
    fail Remark {
      line: hit.line,
      message: "this {what} is {written.name}, but the FORMAT comment says {notation.name}",
    }
  }

  if stated.has_points and number is :bare(_, _) {
    fail Remark {
      line: hit.line,
      message: "a number has no point, but the FORMAT comment says decimal",
    }
  }
}

table noun(role: Role?) -> Str {
  none        => "move"
  some(:hole) => "hole"
  some(_)     => "slot"
}

const max_repeats = 9999  // Excellon gives a repeat four digits.
const padding = ascii_set(" \t\u{0}\u{c}\u{1a}")
const number_chars = ascii_set("+-.0123456789")

// Commands that only affect how the machine runs.
const machine_settings: List<Text> = [
  "AFS", "ATC", "BLKD", "DETECT", "FMAT", "OSTOP", "TCST", "VER",
]

// Anything else after a setting's name might be a declaration or a hole.
fn is_setting_value(value: Str) -> Bool {
  value is "ON" | "OFF" or value.skip(0, number_chars) == value.size
}

type Reader {
  file: DrillFile = DrillFile {},
  line: Int = 0,
  last_command: Int = 0,  // its line
  picker: Picker = Picker(),
  plating: Plating = Plating(),
  is_in_header: Bool = false,  // one that M48 began
  is_at_start: Bool = true,    // No hole, slot, % or M95 has come yet.
  mode: Notation? = none,      // as G90, G91 or ICI last set it
  is_routing: Bool = false,
  lowered_on: Int? = none,  // the line of the M15, while the tool is down
  has_ended: Bool = false,
}
  claim @file.is_sized()

fn Reader.remark(self, message: Str) -> Remark { Remark { line: @line, message } }

fn Reader.warn(edit self, message: Str) { @file.warnings.push(@remark(message)) }

fn read_lines(text: Str, given_tools: [GivenTool]) -> Reader {
  claim if succeeds {
    result.has_done(drilling.job_after(text.parts('\n'), given_tools))
  }

  claim if succeeds { result.file.given_tools == given_tools }
  claim if succeeds {
    every all: Declared {
      all.includes(result.file.declared)
        == every line in text.parts('\n') { statements.keeps_line(all, line) }
    }
  }

  spec lines = text.parts('\n')
  var reader = Reader { file: DrillFile { given_tools } }
  for line in text.split('\n') {
    invariant 0 <= reader.line <= lines.size, _rest.remaining() == lines[reader.line..]

    // The reader has just the hits and the tools of the lines so far.
    invariant reader.has_done(drilling.job_after(lines[..reader.line], given_tools))

    // It has just their declarations, too.
    invariant every all: Declared {
      all.includes(reader.file.declared)
        == every i in 0..reader.line { statements.keeps_line(all, lines[i]) }
    }

    spec before = reader
    reader.read_line(line)
    proof one_more_line(before, reader, lines, given_tools)
  }

  reader
}

fn Reader.read_line(edit self, line: Str) {
  claim if succeeds {
    @line == old @line + 1 and @has_obeyed(old self, drilling.command_on(line))
  }

  claim if succeeds {
    every all: Declared {
      all.includes(@file.declared)
        == (all.includes(old @file.declared) and statements.keeps_line(all, line))
    }
  }

  @line += 1
  (before_comment, comment) = line.trim_chars(padding).cut(';')
  if comment is some(text) { @read_comment(text) }
  command = in_capitals(before_comment)
  @read_command(command)
  if not command.is_empty() { @last_command = @line }
}

fn in_capitals(text: Str) -> Text {
  claim result.bytes == drilling.in_capitals(text)

  text.trim().upper_ascii()
}

fn Reader.read_command(edit self, command: Str) {
  claim if succeeds { @has_obeyed(old self, command) }
  claim if succeeds {
    every all: Declared {
      all.includes(@file.declared)
        == (all.includes(old @file.declared) and statements.keeps_command(all, command))
    }
  }

  if command.is_empty() { return }
  if command == "%" {
    @check_is_up()
    @end_header()
    return
  }

  if @has_ended {
    fail @remark("there's a command after the end of the program")
  }

  match split_words(command) {
    // an empty message for the operator
    some([Word { letter: 'M', value: "47" }]) => @check_is_up()
    some(words) => match find_g85(words) {
      some(at) => @read_drilled_slot(words, at)
      none => @read_words(words)
    }
    none => @read_keywords(command)
  }
}

fn Reader.begin_header(edit self) {
  @picker.begin_header()
  @is_in_header = true
}

fn Reader.end_header(edit self) {
  // The first header needn't begin with M48.
  has_header = @is_in_header or @is_at_start
  @plating.end_header(@line, if has_header { @last_command } else { none })
  @picker.end_header()
  (@is_in_header, @is_at_start) = (false, false)
}

fn Reader.read_keywords(edit self, command: Str) {
  proved require drilling.words_of(command) is none, command != "%"
  claim if succeeds { @state() == (old self).state().after(command) }
  claim if succeeds {
    every all: Declared {
      all.includes(@file.declared)
        == (all.includes(old @file.declared) and statements.keeps_command(all, command))
    }
  }

  @check_is_up()
  (keyword, setting) = command.cut(',')
  unsupported = @remark("this isn't a drill command that's supported")
  match (keyword.trim(), (setting else "").trim()) {
    ("ICI", "" | "ON") => @mode = :incremental
    ("ICI", "OFF") => @mode = :absolute
    ("ICI", _) => fail unsupported
    ("M47", message) => @read_free_text(message)  // for the operator
    ("VER", version) if version != "1" and is_setting_value(version) =>
      fail @remark("{command} may turn the axes, so only VER,1 is supported")
    (name, value) if machine_settings.has(name) => if not is_setting_value(value) {
      fail unsupported
    }
    else => @declare(declared.from_command(command) else fail unsupported, command)
  }
}

fn Reader.read_comment(edit self, comment: Str) {
  claim if succeeds {
    every all: Declared {
      all.includes(@file.declared)
        == (all.includes(old @file.declared)
          and statements.keeps_comment(all, drilling.in_capitals(comment)))
    }
  }

  capitals = in_capitals(comment)
  if declared.is_declaration(capitals) {
    more = declared.from_comment(capitals)
      else fail @remark("this declaration has a part that's unknown, or contradicts itself")
    @declare(more, comment.trim())
  } else if declared.mentions_convention(capitals) {
    @warn("this comment may describe the convention, but isn't in a form that can be read")
  }

  if plating.is_mark(capitals) {
    @plating.add_mark(@line, comment)
  } else {
    @read_free_text(capitals)
  }
}

fn Reader.read_free_text(edit self, capitals: Str) {
  if plating.is_mentioned(capitals) {
    @plating.add_free_text()
    @warn(lost_plating)
  }
}

const lost_plating = "this comment about plating isn't kept with its holes"

fn settle_plating(edit file: DrillFile, comments: Plating) {
  (are_kept, lost_lines) = comments.outcome()
  if not are_kept {
    for edit tool in file.tools { tool.notes.clear() }
  }

  for line in lost_lines { file.warnings.push(Remark { line, message: lost_plating }) }
  file.warnings.sort_by(warning => warning.line)
}

fn Reader.declare(edit self, more: Declared, source: Str) {
  @file.declared = @file.declared.merged_with(more)
    else fail @remark("{source} contradicts an earlier declaration")
  @file.declarations.push(@remark(source))
}

fn Reader.read_words(edit self, words: [Word]) {
  proved require g85_in(said(words)) is none
  claim if succeeds { @has_followed(old self, said(words)) }
  claim if succeeds {
    every all: Declared {
      all.includes(@file.declared)
        == (all.includes(old @file.declared) and statements.keeps_words(all, said(words)))
    }
  }

  (codes, tool, position) = parts_of(words)
  rest = words[codes.size..]
  if codes is [Word { letter: 'G', value: "93" }] {
    @read_origin(rest)
    proof parts_are_independent(@state(), said(codes), [], said(rest))
    return
  }

  @read_codes(codes)
  spec lowered = @file.hits
  if @has_ended and not rest.is_empty() { fail @remark("the end of the program must stand alone") }
  @read_tool(tool)
  @check_routing(codes, position)
  @read_position(position)
  proof parts_are_independent((old self).state(), said(codes), said(tool), said(position))
  proof hits_join(
    old @file.hits,
    lowered,
    @file,
    drilling.plunges_in(said(words), (old self).state()),
    drilling.strokes_in(said(words), @state()),
  )
}

fn Reader.read_codes(edit self, codes: [Word]) {
  claim if succeeds {
    @state() == (old self).state().after_codes(said(codes))
      and not drilling.sets_origin(said(codes))
      and @file.has_added(old @file.hits, drilling.plunges_in(said(codes), (old self).state()))
  }

  claim if succeeds {
    every all: Declared {
      all.includes(@file.declared)
        == (all.includes(old @file.declared) and statements.keeps_words(all, said(codes)))
    }
  }

  for code in codes { @read_code(code) }
}

fn Reader.read_code(edit self, code: Word) {
  claim if succeeds {
    @state() == (old self).state().after_code(code.said())
      and not drilling.sets_origin([code.said()])
      and @file.declared.notation == old @file.declared.notation
      and @file.has_added(old @file.hits, drilling.plunges_in([code.said()], (old self).state()))
  }

  claim if succeeds {
    every all: Declared {
      all.includes(@file.declared)
        == (all.includes(old @file.declared) and statements.keeps_word(all, code.said()))
    }
  }

  match (code.letter, @whole_number(code)) {
    ('N', _) => return  // a block number
    ('G', 1) => return @check_is_down()
    ('M', 15) => return @lower()
    ('M', 16 | 17) => return @lift()
    ('G', 0) => @is_routing = true
    ('G', 5 | 81) => @is_routing = false
    ('G', 90) => @mode = :absolute
    ('G', 91) => @mode = :incremental
    ('M', 48) => @begin_header()
    ('M', 95) => @end_header()
    ('M', 71) => @declare(Declared { unit: :mm }, "M71")
    ('M', 70 | 72) => @declare(Declared { unit: :inch }, "M{code.value}")
    ('M', 0 | 30) => @has_ended = true
    else => fail @unexpected(code)
  }

  @check_is_up()
}
