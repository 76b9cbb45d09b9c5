// Follows a file's comments about plating, to see whether the converted file can have them.
//
// There, each one comes before a new tool's size, and marks every tool down to the next. So if one
// were dropped alone, its holes would get the mark of the one before it.
import unicode
import ./excellon { Note }

// It marks `tools`, which are named within its reach. The next comment, % or M95 ends that.
data Comment { line: Int, note: Note, tools: Set<Int> = Set() }

pub type Plating {
  comments: List<Comment> = [],
  lost_lines: Set<Int> = Set(),    // of those that can't be kept with their holes
  empty_groups: Set<Int> = Set(),  // the lines of those directly before the end of a header
  waiting: List<Note> = [],        // for the next new tool
  waiting_lines: List<Int> = [],
  header_end: Int = 0,            // the line of the last % or M95
  marks: Map<Int, Note> = Map(),  // the comment that each tool is first listed under
  last_written: Note? = none,
  given_tools: Set<Int> = Set(),  // those named so far whose sizes the user gave
  used_tools: Set<Int> = Set(),
  has_free_text: Bool = false,
}

pub fn Plating.new() -> Plating { Plating {} }

// Returns whether a comment in capitals is in a form that CAD programs use to mark tools.
pub fn is_mark(capitals: Str) -> Bool {
  (capitals.starts_with("TYPE=") or capitals.starts_with("#@!")) and is_mentioned(capitals)
}

pub fn is_mentioned(capitals: Str) -> Bool {
  ["PLATED", "PLATING", "NPTH"].any(term => capitals.contains(term))
    or only_letters(capitals).words().any(word => word is "PTH" | "PLATE")  // not DEPTH or TEMPLATE
}

// Turns everything else into spaces.
fn only_letters(text: Str) -> Text {
  var letters = ""
  for char in text.chars {
    letters.push_char(if unicode.is_letter(char) { char } else { ' ' })
  }

  letters
}

// A mark such as TYPE=NPTH is never kept.
fn can_be_written(note: Str) -> Bool { note.upper_ascii().contains("PLATED") }

pub fn Plating.add_mark(edit self, line: Int, note: Note) {
  @comments.push(Comment { line, note })
  if can_be_written(note) {
    @waiting.push(note)
    @waiting_lines.push(line)
  } else {
    @lost_lines.add(line)
  }
}

// Free text such as NPTH is never kept, so its tools would be under the mark before it.
pub fn Plating.add_free_text(edit self) { @has_free_text = true }

// Returns the comments to write before the tool.
pub fn Plating.add_tool(edit self, tool: Int) -> List<Note> {
  if @comments.last() is some(comment) {
    @marks[tool] = comment.note

    // Its group isn't empty after all, and this tool would be under an earlier comment.
    if not can_be_written(comment.note) { _ = @empty_groups.swap_remove(comment.line) }
  }

  if @waiting.last() is some(note) { @last_written = note }
  @waiting_lines.clear()
  replace(edit @waiting, [])
}

pub fn Plating.name_tool(edit self, tool: Int) {
  edit comment = @comments.last() else return
  if comment.line >= @header_end { comment.tools.add(tool) }
}

// A given tool has no size for a comment to come before, so each T lists it.
pub fn Plating.name_given_tool(edit self, tool: Int) {
  if @given_tools.has(tool) { return @compare_mark(tool) }
  @given_tools.add(tool)
  if @comments.last() is some(comment) and comment.line >= @header_end {
    @marks[tool] = comment.note
  }
}

pub fn Plating.list_again(edit self, tool: Int) {
  @lose_waiting()
  @compare_mark(tool)
}

pub fn Plating.add_hole(edit self, tool: Int) {
  @lose_waiting()
  @used_tools.add(tool)
}

// A comment is written before the next new tool, so it misses whatever comes first.
fn Plating.lose_waiting(edit self) {
  @lost_lines.extend(@waiting_lines)
  @waiting_lines.clear()
}

// A tool is written just once, so it can't be under the latest comment and under another.
fn Plating.compare_mark(edit self, tool: Int) {
  comment = @comments.last() else return
  mark = @marks.get(tool) else return
  if comment.line >= @header_end and comment.note != mark { @lost_lines.add(comment.line) }
}

pub fn Plating.is_past_a_header(self) -> Bool { @header_end > 0 }

// `last_command` is the line of the header's last command, or none if there was no header to end.
pub fn Plating.end_header(edit self, line: Int, last_command: Int?) {
  @header_end = line
  comment = @comments.last() else return
  command = last_command else return
  if command < comment.line < line { @empty_groups.add(comment.line) }
}

// Given tools are written after the file's own, so they come under the last comment.
fn Plating.written_mark(self, tool: Int) -> Note? {
  if @given_tools.has(tool) { @last_written } else { @marks.get(tool) }
}

fn Plating.would_change_a_mark(self) -> Bool {
  @comments.any(
    comment => comment.tools.any(
      tool => @used_tools.has(tool) and @written_mark(tool) is some(mark) and mark != comment.note
    )
  )
}

fn Plating.would_make_up_a_mark(self) -> Bool {
  marked = Set.of(@comments.flat_map(comment => comment.tools.keys()))
  @last_written is not none and not marked.has_all(@given_tools.intersection(@used_tools))
}

// Returns whether the tools may keep their comments, and the lines of the comments to warn of.
pub fn Plating.finish(edit self) -> (Bool, List<Int>) {
  @lose_waiting()
  are_kept = not @has_free_text
    and @empty_groups.has_all(@lost_lines)
    and not @would_change_a_mark()
    and not @would_make_up_a_mark()
  if are_kept { (true, @lost_lines.keys()) } else { (false, @comments.map(each => each.line)) }
}
