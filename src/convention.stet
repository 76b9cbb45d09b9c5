// Numbers as a drill file writes them, and the conventions that turn them into lengths.
import ./length { Length, Unit }

pub type Number =
  | explicit(value: Int, decimals: Size)  // It has a decimal point, or it's zero.
  | bare(value: Int, width: Size)         // It has `width` digits, counting any leading zeros.

// Reads a number such as -0125, 1.25 or .5.
pub fn Number.read(text: Str) -> Number? {
  is_negative = text.starts_with("-")
  unsigned = text.strip_prefix("-") else text.trim_prefix("+")
  (whole, fraction) = unsigned.cut('.')
  var digits = "{whole}{fraction else ""}", decimals = (fraction else "").size
  while decimals > 0 and digits.size > 1 and digits.ends_with("0") {
    _ = digits.pop()
    decimals -= 1
  }

  magnitude = try Int.of(try digits.to_u64())
  value = if is_negative { -magnitude } else { magnitude }
  if value == 0 { return :explicit(0, 0) }
  if fraction is none { :bare(value, digits.size) } else { :explicit(value, decimals) }
}

pub type DigitCount = Int where 0 <= it <= 9

// How many digits come before and after the implied decimal point.
pub data Digits { whole: DigitCount, decimals: DigitCount }

pub fn Digits.width(self) -> Int { @whole + @decimals }

// Reads a pair such as 2.4, where `separator` is the character between the counts.
pub fn Digits.read(text: Str, separator: Ascii) -> Digits? {
  (whole, decimals) = text.cut(separator)
  Digits {
    whole: try DigitCount.of(try whole.parse_digits(10)),
    decimals: try DigitCount.of(try (try decimals).parse_digits(10)),
  }
}

// Which zeros a file leaves out.
pub table Omitted | label: Str {
  leading         | "leading"
  trailing        | "trailing"
  neither         | "none"
}

pub data Format { digits: Digits, omitted: Omitted }

// Returns how many of a bare number's digits come after the point, or none if the number can't be
// in this format. It's negative if omitted zeros come between the last digit and the point.
fn Format.decimals_of(self, width: Size) -> Int? {
  if width > @digits.width() { return none }
  match @omitted {
    :leading => @digits.decimals
    :trailing => width - @digits.whole
    :neither => if width == @digits.width() { @digits.decimals } else { none }
  }
}

// A file whose numbers are all explicit needs no format.
pub data Convention { unit: Unit, format: Format? }

// Returns none if the number can't be written in this convention, or a Length can't hold it.
pub fn Convention.length_of(self, number: Number) -> Length? {
  match number {
    :explicit(value, decimals) => @unit.length(value, decimals)
    :bare(value, width) => {
      decimals = try (try @format).decimals_of(width)
      omitted_zeros = max(-decimals, 0)
      @unit.length(try value.checked_mul(Int(10).pow(omitted_zeros)), decimals + omitted_zeros)
    }
  }
}

// Names say which zeros are omitted, because Excellon's LZ and TZ, which say which are kept, are
// so often taken the wrong way round.
pub Convention is Shown {
  fn text(self) -> Text {
    Format { digits, omitted } = @format else return @unit.name
    "{@unit.name}-{digits.whole}.{digits.decimals}-omit-{omitted.label}"
  }
}

pub Convention is FromText {
  misfit = "must be a convention such as inch-2.4-omit-leading"

  fn read(text: Str) -> Convention? {
    (unit_name, rest) = text.cut('-')
    unit = try Unit.from_name(unit_name)
    format = rest else return Convention { unit, format: none }
    (counts, some(label)) = format.cut_text("-omit-") else return none
    omitted = try Omitted.all.first_where(each => each.label == label)
    Convention { unit, format: Format { digits: try Digits.read(counts, '.'), omitted } }
  }
}
