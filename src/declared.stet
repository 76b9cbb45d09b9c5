// What a drill file says about its own convention.
import ./convention { Convention, DigitCount, Digits, Omitted }
import ./length { Unit }
import ./statements

// Whether a coordinate is a position, or a step from the hole before.
pub type Notation = absolute | incremental

// A field is none if the file doesn't say.
pub data Declared {
  unit: Unit? = none,
  digits: Digits? = none,
  omitted: Omitted? = none,    // as it's worded; a reading goes by `omission`
  notation: Notation? = none,  // of every hole, unlike G90 and G91, which can take turns
  keeps_zeros: Bool = false,
  has_points: Bool = false,  // in all of its coordinates
}

pub spec fn Declared.is_complete(self) -> Bool {
  @unit is not none and @digits is not none and @omission() is not none
}

// Returns which zeros are left out. A file that keeps them all often says TZ or LZ as well.
pub fn Declared.omission(self) -> Omitted? {
  claim if @keeps_zeros { result == :neither } else { result == @omitted }

  if @keeps_zeros { :neither } else { @omitted }
}

// Says that this declares all that `other` does.
pub spec fn Declared.includes(self, other: Declared) -> Bool {
  (other.unit is none or @unit == other.unit)
    and (other.digits is none or @digits == other.digits)
    and (other.omitted is none or @omitted == other.omitted)
    and (other.notation is none or @notation == other.notation)
    and (@keeps_zeros or not other.keeps_zeros)
    and (@has_points or not other.has_points)
}

// Returns whether a convention agrees with all that's declared. One that omits no zeros only reads
// numbers of full width, which mean the same whichever zeros may be omitted.
pub fn Declared.allows(self, convention: Convention) -> Bool {
  claim result
    == ((@unit else convention.unit) == convention.unit
      and if convention.format is some(format) {
        (@digits else format.digits) == format.digits
          and (format.omitted == :neither or (@omission() else format.omitted) == format.omitted)
      })

  if @unit is some(unit) and unit != convention.unit { return false }
  format = convention.format else return true
  agree(@digits, format.digits)
    and (format.omitted == :neither or agree(@omission(), format.omitted))
}

// Returns all that the two declare, or none if they contradict each other.
pub fn Declared.merged_with(self, other: Declared) -> Declared? {
  // Neither declaration is weakened.
  claim if result is some(merged) {
    every convention: Convention {
      merged.allows(convention) == (@allows(convention) and other.allows(convention))
    }
  }

  claim every all: Declared {
    (result is some(merged) and all.includes(merged))
      == (all.includes(self) and all.includes(other))
  }

  if not (agree(@unit, other.unit)
      and agree(@digits, other.digits)
      and agree(@omitted, other.omitted)
      and agree(@notation, other.notation)) {
    return none
  }

  Declared {
    unit: @unit else other.unit,
    digits: @digits else other.digits,
    omitted: @omitted else other.omitted,
    notation: @notation else other.notation,
    keeps_zeros: @keeps_zeros or other.keeps_zeros,
    has_points: @has_points or other.has_points,
  }
}

fn agree<T: Equal>(a: T?, b: T?) -> Bool { a is none or b is none or a == b }

// Reads a command in capitals, such as INCH,LZ or METRIC,TZ,000.000.
pub fn from_command(command: Str) -> Declared? {
  claim if result is some(found) {
    every all: Declared {
      all.includes(found) == statements.keeps_keywords(all, command)
    }
  }

  spec parts = command.parts(',')
  var declared = Declared {}
  for part in command.split(',') {
    spec done = parts.size - _rest.remaining().size

    invariant done >= 0, _rest.remaining() == parts[done..]
    invariant every all: Declared {
      all.includes(declared)
        == every i in 0..done { statements.keeps_keyword(all, parts[i].trim()) }
    }

    declared = try declared.merged_with(try from_command_part(part.trim()))
  }

  declared
}

fn from_command_part(part: Str) -> Declared? {
  claim if result is some(found) {
    every all: Declared { all.includes(found) == statements.keeps_keyword(all, part) }
  }

  match part {
    "INCH" => Declared { unit: :inch }
    "METRIC" => Declared { unit: :mm }
    // These two name the zeros that are kept.
    "LZ" => Declared { omitted: :trailing }
    "TZ" => Declared { omitted: :leading }
    else => Declared { digits: try digits_of_picture(part) }
  }
}

// Reads a picture of a number, such as 000.000.
fn digits_of_picture(picture: Str) -> Digits? {
  (whole, some(fraction)) = picture.cut('.') else return none
  if fraction.is_empty() or (whole + fraction).bytes.any(byte => byte != '0') { return none }
  Digits { whole: try DigitCount.of(whole.size), decimals: try DigitCount.of(fraction.size) }
}

// Returns whether a comment in capitals begins like one of the forms that CAD programs write:
//   FILE_FORMAT=2:4
//   FORMAT={3:3/ ABSOLUTE / METRIC / SUPPRESS TRAILING ZEROS}
pub fn is_declaration(comment: Str) -> Bool {
  claim result or every all: Declared { statements.keeps_comment(all, comment) }

  (name, some(value)) = comment.cut('=') else return false
  name.trim() == "FILE_FORMAT" or name.trim() == "FORMAT" and value.trim().starts_with(`{`)
}

// Reads such a comment. Returns none if any part of it is unknown, or it contradicts itself.
pub fn from_comment(comment: Str) -> Declared? {
  proved require is_declaration(comment)
  claim if result is some(found) {
    every all: Declared {
      all.includes(found) == statements.keeps_comment(all, comment)
    }
  }

  (name, some(value)) = comment.cut('=') else return none
  if name.trim() == "FILE_FORMAT" {
    return Declared { digits: try Digits.read(value.trim(), ':') }
  }

  from_comment_fields(try (try value.trim().strip_prefix(`{`)).strip_suffix("}"))
}

fn from_comment_fields(fields: Str) -> Declared? {
  claim if result is some(found) {
    every all: Declared { all.includes(found) == statements.keeps_fields(all, fields) }
  }

  spec parts = fields.parts('/')
  var declared = Declared {}
  for field in fields.split('/') {
    spec done = parts.size - _rest.remaining().size

    invariant done >= 0, _rest.remaining() == parts[done..]
    invariant every all: Declared {
      all.includes(declared) == every i in 0..done { statements.keeps_field(all, parts[i].trim()) }
    }

    declared = try declared.merged_with(try from_comment_field(field.trim()))
  }

  declared
}

fn from_comment_field(field: Str) -> Declared? {
  claim if result is some(found) {
    every all: Declared { all.includes(found) == statements.keeps_field(all, field) }
  }

  match field {
    "INCH" => Declared { unit: :inch }
    "METRIC" => Declared { unit: :mm }
    "SUPPRESS LEADING ZEROS" => Declared { omitted: :leading }
    "SUPPRESS TRAILING ZEROS" => Declared { omitted: :trailing }
    "ABSOLUTE" => Declared { notation: :absolute }
    "INCREMENTAL" => Declared { notation: :incremental }
    "KEEP ZEROS" => Declared { keeps_zeros: true }
    "DECIMAL" => Declared { has_points: true }
    "-:-" => Declared {}
    else => Declared { digits: try Digits.read(field, ':') }
  }
}

const convention_terms: List<Text> = [
  "UNIT", "INCH", "IMPERIAL", "ENGLISH", "METRIC", "MILLIMET", "MICRON", "ZERO", "LEADING",
  "TRAILING", "SUPPRESS", "FORMAT", "DECIMAL", "ABSOLUTE", "INCREMENT", "RELATIVE",
]

// These count only as whole words, since they're inside so many others.
const convention_abbreviations: List<Text> = ["MM", "MIL", "MILS", "THOU", "LZ", "TZ"]
const non_letters = ascii_set_where(byte => not byte.is_letter())

// Returns whether a comment in capitals seems to describe the convention in free text.
pub fn mentions_convention(comment: Str) -> Bool {
  convention_terms.any(term => comment.contains(term))
    or comment.split_in(non_letters).any(word => convention_abbreviations.has(word))
}
