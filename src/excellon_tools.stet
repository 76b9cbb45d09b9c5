// Reads the T that names a tool, and the settings after it.
part of excellon

fn Reader.read_tool(edit self, words: [Word]) {
  claim if succeeds {
    is_tool(said(words))
      and @state() == (old self).state().after_tool(said(words))
      and are_defined(
        old @file.tools,
        @file.tools,
        drilling.sizes_in(said(words), @file.given_tools),
      )
  }

  [name, ..] = words else return
  if name.letter != 'T' { fail @unexpected(name) }
  @check_is_up()
  number = @whole_number(name)
  settings = words[1..]
  var written = @size_among(settings)

  // A zero is a placeholder, which --tool may fill in.
  if written is some(:zero(_)) and @file.is_given(number) { written = none }
  if written is some(size) {
    @define_tool(number, size)
  } else if @file.is_given(number) {
    @plating.list_given_tool(number)
  } else {
    @plating.name_tool(number)
  }

  proof first_word_is_apart(said(words), said(settings))

  // A header only lists tools. Some files don't close theirs before they pick the first one.
  if settings.is_empty() { @is_in_header = false }
  if @is_in_header {
    @picker.list(number)
  } else {
    @picker.pick(number, has_size: written is not none)
  }
}

fn Reader.size_among(self, settings: [Word]) -> Number? {
  claim if succeeds {
    (every word in said(settings) { drilling.is_tool_setting(word.letter) })
      and is_size_among(result, said(settings))
  }

  var size: Number? = none
  for setting in settings {
    match setting.letter {
      'C' if size is none => size = @number(setting)
      'C' if size is some(first) and first.agrees_with(@number(setting)) => {}
      'B' | 'F' | 'H' | 'S' | 'Z' => {}  // feeds, speeds, tool life and depth
      else => fail @unexpected(setting)
    }
  }

  size
}

fn Reader.define_tool(edit self, number: Int, size: Number) {
  claim if succeeds {
    every written: ToolSize {
      if written.tool == number and size.is_written_as(written.diameter) {
        are_defined(old @file.tools, @file.tools, [written])
      }
    }
  }

  if size is :explicit(value, _) | :bare(value, _) and value < 0 {
    fail @remark("a tool's size can't be negative")
  }

  if @file.is_given(number) {
    fail @remark("T{number} has a size here, so --tool can't give it one")
  }

  if @file.tools.first_where(tool => tool.number == number) is some(earlier) {
    if not earlier.size.agrees_with(size) {
      fail @remark("T{number} was given another size on line {earlier.line}")
    }

    @plating.list_old_tool(number)
    return
  }

  notes = @plating.list_new_tool(number)
  @file.tools.push(Tool { line: @line, number, size, notes })
}
