// For claims only: what a drill file's text declares. Each function here says that `declared` has
// all that some text declares. Whatever is unknown declares nothing, but hides nothing beside it.
import ./declared { Declared }
import ./drilling { Word }

// Says also that `declared` has nothing more.
pub spec fn are_read_from(text: [u8], declared: Declared) -> Bool {
  keeps_text(declared, text) and every other: Declared {
    if keeps_text(other, text) { other.includes(declared) }
  }
}

pub spec fn keeps_text(declared: Declared, text: [u8]) -> Bool {
  every line in drilling.lines_of(text) { keeps_line(declared, line) }
}

pub spec fn keeps_line(declared: Declared, line: [u8]) -> Bool {
  opaque
  keeps_command(declared, drilling.command_on(line))
    and if drilling.comment_on(line) is some(comment) { keeps_comment(declared, comment) }
}

pub spec fn keeps_command(declared: Declared, command: [u8]) -> Bool {
  if drilling.words_of(command) is some(words) { return keeps_words(declared, words) }
  is_setting(command.cut(',').0.trim()) or keeps_keywords(declared, command)
}

// What follows one of these is its value, or a message.
spec fn is_setting(name: [u8]) -> Bool {
  name is "AFS" | "ATC" | "BLKD" | "DETECT" | "FMAT" | "ICI" | "M47" | "OSTOP" | "TCST" | "VER"
}

pub spec fn keeps_words(declared: Declared, words: [Word]) -> Bool {
  every word in words { keeps_word(declared, word) }
}

pub spec fn keeps_word(declared: Declared, word: Word) -> Bool {
  match (word.letter, word.value.parse_digits(10)) {
    ('M', some(71)) => declared.unit == :mm
    ('M', some(70 | 72)) => declared.unit == :inch
    else => true
  }
}

pub spec fn keeps_keywords(declared: Declared, command: [u8]) -> Bool {
  every keyword in command.parts(',') { keeps_keyword(declared, keyword.trim()) }
}

pub spec fn keeps_keyword(declared: Declared, keyword: [u8]) -> Bool {
  opaque
  match keyword {
    "INCH" => declared.unit == :inch
    "METRIC" => declared.unit == :mm
    "LZ" => declared.omitted == :trailing
    "TZ" => declared.omitted == :leading
    else => keeps_picture(declared, keyword)
  }
}

spec fn keeps_picture(declared: Declared, picture: [u8]) -> Bool {
  (whole, some(fraction)) = picture.cut('.') else return true
  if fraction.size == 0 or any byte in whole + fraction { byte != '0' } { return true }
  declared.digits is some(digits)
    and digits.whole == whole.size
    and digits.decimals == fraction.size
}

pub spec fn keeps_comment(declared: Declared, comment: [u8]) -> Bool {
  opaque
  (name, some(value)) = comment.cut('=') else return true
  if name.trim() == "FILE_FORMAT" { return keeps_counts(declared, value.trim()) }
  fields = value.trim().strip_prefix(`{`) else return true
  name.trim() != "FORMAT" or keeps_fields(declared, fields.strip_suffix("}") else fields)
}

pub spec fn keeps_fields(declared: Declared, fields: [u8]) -> Bool {
  every field in fields.parts('/') { keeps_field(declared, field.trim()) }
}

pub spec fn keeps_field(declared: Declared, field: [u8]) -> Bool {
  opaque
  match field {
    "INCH" => declared.unit == :inch
    "METRIC" => declared.unit == :mm
    "SUPPRESS LEADING ZEROS" => declared.omitted == :leading
    "SUPPRESS TRAILING ZEROS" => declared.omitted == :trailing
    "KEEP ZEROS" => declared.keeps_zeros
    "DECIMAL" => declared.has_points
    "ABSOLUTE" => declared.notation == :absolute
    "INCREMENTAL" => declared.notation == :incremental
    else => keeps_counts(declared, field)
  }
}

spec fn keeps_counts(declared: Declared, counts: [u8]) -> Bool {
  (before, some(after)) = counts.cut(':') else return true
  (some(whole), some(decimals)) = (before.parse_digits(10), after.parse_digits(10)) else return true
  declared.digits is some(digits) and digits.whole == whole and digits.decimals == decimals
}
