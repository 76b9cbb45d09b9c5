// Splits a command into words, and reads their numbers.
part of excellon

// A letter and the number after it, such as X-125.
data Word { letter: Char, value: Str }

fn Word.is_code(self, letter: Char, number: Int) -> Bool {
  @letter == letter and @value.parse_digits(10) == number
}

fn split_words(command: Str) -> List<Word>? {
  claim if result is some(found) {
    drilling.words_of(command) == said(found)
  } else {
    drilling.words_of(command) is none
  }

  var words = List<Word>(), rest = command
  while not rest.is_empty() {
    invariant if drilling.words_of(rest) is some(more) {
      drilling.words_of(command) == said(words) + more
    } else {
      drilling.words_of(command) is none
    }

    if not rest[0].is_letter() { return none }
    after_letter = rest[1..].trim_start()
    end = after_letter.skip(0, number_chars)
    if end == 0 { return none }
    words.push(Word { letter: Char(rest[0]), value: after_letter[..end] })
    rest = after_letter[end..].trim_start()
  }

  words
}

// A line has codes, then a tool, then a position, and any of them may be missing.
fn parts_of(words: [Word]) -> ([Word], [Word], [Word]) {
  claim said(words) == said(result.0) + said(result.1) + said(result.2)

  codes_end = words.find_where(word => word.letter is not ('G' | 'M' | 'N')) else words.size
  (codes, rest) = (words[..codes_end], words[codes_end..])
  tool_end = rest.find_where(word => word.letter is 'R' | 'X' | 'Y') else rest.size
  (codes, rest[..tool_end], rest[tool_end..])
}

fn Reader.number(self, word: Word) -> Number {
  Number.read(word.value) else fail @remark("{word.letter}{word.value} has an invalid number")
}

fn Reader.whole_number(self, word: Word) -> Int {
  word.value.parse_digits(10) else fail @remark("{word.letter}{word.value} has an invalid number")
}

fn Reader.unexpected(self, word: Word) -> Remark {
  is_unsupported_cut = word.letter == 'G' and word.value.to_int() is some(2 | 3 | 32 | 33 | 84 | 87)
  reason = if is_unsupported_cut {
    "cuts a slot or a route of a kind that isn't supported"
  } else {
    "isn't supported here"
  }

  @remark("{word.letter}{word.value} {reason}")
}
