// Keeps track of which tool is picked for the next hole or slot.
//
// A T line picks its tool, unless it's known to be in a header. But a header needn't begin with
// M48, so sometimes only the % or M95 at its end shows that its lines were just a list of tools.
import ./drilling { State }

// The kinds of T line that may be just an entry in such a list.
type Listing =
  | size        // It sets the tool's size.
  | first_line  // It has no size, and is the first to name the tool.

pub type Picker {
  pub readonly tool: Int? = none,
  only_listed_by: Listing? = none,  // none if a line of any other kind has picked the tool
  named_tools: Set<Int> = Set(),
  has_worked: Bool = false,  // A hole or a slot has come since the start, or the last M48.
}
  claim if @tool is some(number) { @named_tools.has(number) }

pub fn Picker.new() -> Picker { Picker {} }

// Follows a T line that's known to be in a header.
pub fn Picker.list(edit self, number: Int) { @named_tools.add(number) }

// Follows any other T line. A size for the tool that's already picked leaves that pick as it was.
pub fn Picker.pick(edit self, number: Int, has_size: Bool) {
  is_first_line = @named_tools.add(number)
  if has_size and @tool == number { return }
  @tool = number
  @only_listed_by = if has_size { :size } else if is_first_line { :first_line } else { none }
}

pub fn Picker.add_work(edit self) { @has_worked = true }

pub fn Picker.begin_header(edit self) { @has_worked = false }

// A tool that was only listed isn't picked any more, and the one before it doesn't come back.
pub fn Picker.end_header(edit self) {
  match @only_listed_by {
    some(:size) => @tool = none
    some(:first_line) => if not @has_worked { @tool = none }
    none => {}
  }
}

// Its share of the state in drilling.stet, which the reader's claims hold it to.
pub spec fn Picker.state(self) -> State {
  State {
    tool: @tool,
    is_picked_by_size: @only_listed_by == :size,
    is_only_listed: @only_listed_by is not none,
    named_tools: @named_tools.keys(),
    has_worked: @has_worked,
  }
}
