// Follows a file's comments about plating, to see whether the converted file can have them.
//
// There, each one comes before a new tool's size, and marks every tool down to the next. So if one
// were dropped alone, its holes would get the mark of the one before it. The reader only records
// what it meets, and `must_drop_all` decides at the end.
import unicode
import ./drill_file { Note }

// Returns whether a comment in capitals is in a form that CAD programs use to mark tools.
pub fn is_mark(capitals: Str) -> Bool {
  (capitals.starts_with("TYPE=") or capitals.starts_with("#@!")) and is_mentioned(capitals)
}

pub fn is_mentioned(capitals: Str) -> Bool {
  ["PLATED", "PLATING", "NPTH"].any(term => capitals.contains(term))
    or only_letters(capitals).words().any(word => word is "PTH" | "PLATE")  // not DEPTH or TEMPLATE
}

// Turns everything else into spaces.
fn only_letters(text: Str) -> Text {
  var letters = ""
  for char in text.chars {
    letters.push_char(if unicode.is_letter(char) { char } else { ' ' })
  }

  letters
}

// A comment is written before the next new tool, so it misses a hole or an old tool that's earlier.
type Follower = new_tool | old_tool | hole

data Comment {
  line: Int,
  note: Note,
  can_be_written: Bool,
  first_follower: Follower? = none,
  heads_empty_group: Bool = false,  // It's directly before the end of a header.
}

// Returns whether it can't be kept with its holes.
fn Comment.is_lost(self) -> Bool { @first_follower != :new_tool or not @can_be_written }

// A position in `Plating.comments`.
type CommentIndex = Size

// A comment that reaches one of a tool's T lines, and whether that line lists the tool.
data Mark { comment: CommentIndex, is_listing: Bool }

data MarkedTool {
  marks: List<Mark> = [],
  first_listed_under: CommentIndex? = none,
  is_given: Bool = false,  // Its size is from --tool.
  is_used: Bool = false,
}

pub type Plating {
  comments: List<Comment> = [],
  tools: Map<Int, MarkedTool> = Map(),
  last_heading: CommentIndex? = none,  // the comment that the latest new tool is under
  header_end: Int = 0,                 // the line of the last % or M95
  has_free_text: Bool = false,
}

pub fn Plating.new() -> Plating { Plating {} }

pub fn Plating.add_mark(edit self, line: Int, note: Note) {
  can_be_written = note.upper_ascii().contains("PLATED")  // so never TYPE=NPTH
  @comments.push(Comment { line, note, can_be_written })
}

pub fn Plating.add_free_text(edit self) { @has_free_text = true }

// Records a tool's first size, and returns the comments to write before it.
pub fn Plating.list_new_tool(edit self, tool: Int) -> List<Note> {
  first_waiting = if @last_heading is some(index) { index + 1 } else { 0 }
  @last_heading = @last_comment()
  @tools.get_or_insert(tool, MarkedTool {}).first_listed_under = @last_heading
  @follow_comments(:new_tool)
  @mark(tool, is_listing: true)
  @comments[first_waiting..].filter_map(each => if each.can_be_written { each.note } else { none })
}

// Records a size that comes again.
pub fn Plating.list_old_tool(edit self, tool: Int) {
  @follow_comments(:old_tool)
  @mark(tool, is_listing: true)
}

// A given tool has no size for a comment to come before, so each of its T lines lists it.
pub fn Plating.list_given_tool(edit self, tool: Int) {
  if not @tools.has(tool) {
    @tools[tool] = MarkedTool { first_listed_under: @comment_in_reach(), is_given: true }
  }

  @mark(tool, is_listing: true)
}

// Records any other T line.
pub fn Plating.name_tool(edit self, tool: Int) { @mark(tool, is_listing: false) }

pub fn Plating.add_hole(edit self, tool: Int) {
  @follow_comments(:hole)
  @tools[tool].is_used = true
}

// `last_command` is the line of the header's last command, or none if there was no header to end.
pub fn Plating.end_header(edit self, line: Int, last_command: Int?) {
  @header_end = line
  edit comment = @comments.last() else return
  command = last_command else return
  if command < comment.line < line { comment.heads_empty_group = true }
}

fn Plating.last_comment(self) -> CommentIndex? { Size.of(@comments.size - 1) }

// A comment reaches down to the next comment, % or M95.
fn Plating.comment_in_reach(self) -> CommentIndex? {
  last = try @last_comment()
  if @comments[last].line >= @header_end { last } else { none }
}

fn Plating.mark(edit self, tool: Int, is_listing: Bool) {
  comment = @comment_in_reach() else return
  mark = Mark { comment, is_listing }
  edit marks = @tools.get_or_insert(tool, MarkedTool {}).marks
  if marks.last() != mark { marks.push(mark) }
}

fn Plating.follow_comments(edit self, follower: Follower) {
  for edit comment in reverse @comments {
    if comment.first_follower is not none { break }
    comment.first_follower = follower
  }
}

// Returns whether the tools may keep their comments, and the lines of the comments to warn of.
pub fn Plating.outcome(self) -> (Bool, List<Int>) {
  if @must_drop_all() { return (false, @comments.map(each => each.line)) }
  (true, @comments.filter(each => each.is_lost()).map(each => each.line))
}

// These are all the reasons to keep no comment. Free text such as NPTH is never kept, so like a
// lost comment, it would leave its tools under the mark before it.
fn Plating.must_drop_all(self) -> Bool {
  @has_free_text
    or @comments.any(comment => comment.is_lost() and not comment.heads_empty_group)
    or @tools.any((_, tool) => @has_wrong_heading(tool))
}

// A tool is written just once, under one comment. If it's above them all, none can be wrong for it.
fn Plating.has_wrong_heading(self, tool: MarkedTool) -> Bool {
  // Given tools are written after the file's own, which matters only if they're used.
  is_moved = tool.is_given and tool.is_used
  index = (if is_moved { @last_heading } else { tool.first_listed_under }) else return false
  heading = @comments[index]

  // Without its own heading, it would come under an earlier one.
  if not heading.can_be_written { return true }

  is_made_up = is_moved and tool.marks.is_empty()
  has_clash = tool.marks.any(
    mark => (mark.is_listing or tool.is_used) and @comments[mark.comment].note != heading.note
  )
  is_made_up or has_clash
}
