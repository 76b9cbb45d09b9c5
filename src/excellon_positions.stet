// Reads coordinates and repeats, and adds a hit for each position.
part of excellon

fn Reader.read_position(edit self, words: [Word]) {
  claim if succeeds {
    is_position(said(words))
      and @state() == (old self).state().after_strokes(drilling.count_in(said(words)))
      and @file.has_added(old @file.hits, drilling.plain_strokes(said(words), @state()))
  }

  match words {
    [] => {}
    [Word { letter: 'R', .. }, ..] => {
      @read_repeat(words[0], words[1..])
      proof first_word_is_apart(said(words), said(words[1..]))
    }
    else => @read_point(words, @plain_role())
  }
}

fn Reader.read_point(edit self, words: [Word], role: Role?) {
  claim if succeeds {
    are_coordinates(said(words)) and @file.has_added(old @file.hits, [
      Stroke { ..drilling.stroke_of(said(words), @state(), :hole), role },
    ])
  }

  @add_hit(@moves(words, (@mode else @file.declared.notation) == :incremental), role)
}

// Many files set the origin to where it already is. That line has coordinates, but drills nothing.
fn Reader.read_origin(self, words: [Word]) {
  claim if succeeds { is_position(said(words)) }

  @check_is_up()
  (x, y) = @moves(words, false)
  if not [x, y].all(move => move is :same | :to(:zero(_))) {
    fail @remark("moving the origin with G93 isn't supported")
  }
}

// R3X100 makes three more holes, each one step on from the last.
fn Reader.read_repeat(edit self, repeat: Word, step: [Word]) {
  claim if succeeds {
    step.size > 0
      and are_coordinates(said(step))
      and repeat.said().value.parse_digits(10) is some(times)
      and @state() == (old self).state().after_strokes(times)
      and @file.has_added(old @file.hits, repeats(times, said(step), @state()))
  }

  count = @whole_number(repeat)
  if not (1 <= count <= max_repeats) { fail @remark("a repeat must be from R1 to R{max_repeats}") }
  if step.is_empty() or @file.hits.is_empty() {
    fail @remark("a repeat needs a step, and a hole before it")
  }

  if @last_role() != :hole { fail @remark("a repeat can't follow a slot or a move") }

  moves = @moves(step, true)
  for done in 0..count {
    invariant @state() == (old self).state().after_strokes(done)
    invariant @file.has_added(old @file.hits, repeats(done, said(step), @state()))

    @add_hit(moves, @plain_role(), is_repeat: true)
  }
}

fn Reader.moves(self, words: [Word], is_relative: Bool) -> (Move, Move) {
  claim if succeeds {
    are_coordinates(said(words)) and are_moves_of(result, said(words), is_relative)
  }

  var x = Move.same, y = Move.same
  for word in words {
    move: Move = if is_relative { :by(@number(word)) } else { :to(@number(word)) }
    match word.letter {
      'X' if x is :same => x = move
      'Y' if y is :same => y = move
      else => fail @unexpected(word)
    }
  }

  (x, y)
}

fn Reader.add_hit(edit self, moves: (Move, Move), role: Role?, is_repeat: Bool = false) {
  (x, y) = moves
  work = if role is some(its) { some(@start_work(its)) } else { none }
  if @file.hits.is_empty() and (x is :same or y is :same) {
    @warn("the first hole has no coordinate to repeat, so the missing one is taken as 0")
  }

  @file.hits.push(Hit { line: @line, work, x, y, is_repeat })
}

// Applies the rules that holes and slots share.
fn Reader.start_work(edit self, role: Role) -> Work {
  tool = @picker.tool else fail @remark("this {noun(role)} has no tool")
  @check_outside_header(role)
  if not @file.tools.any(each => each.number == tool) and not @file.is_given(tool) {
    advice = if tool == 0 { "and --tool can't give T0 one" } else { "so give it one with --tool" }
    fail @remark("this {noun(role)}'s tool, T{tool}, has no size, {advice}")
  }

  @is_at_start = false
  @picker.add_work()
  @plating.add_hole(tool)
  Work { tool, role }
}

fn Reader.check_outside_header(self, role: Role?) {
  if @is_in_header {
    fail @remark("this {noun(role)} is inside a header, where tools are only listed")
  }
}
