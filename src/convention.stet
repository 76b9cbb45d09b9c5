// Numbers as a drill file writes them, and the conventions that turn them into lengths.
import ./length { Length, Unit, zeros_may_be_added }
import ./numerals { is_zero, numeral }

// An optional width for a zero would make every Number larger, and reading a file 4% slower.
pub type Number =
  | explicit(value: Int, decimals: Size)  // It has a decimal point.
  | bare(value: Int, width: Size)         // It has `width` digits, counting any leading zeros.
  | zero(width: Size)                     // It's 0 in every convention. With a point, `width` is 0.

// Zeros at the end of a fraction may be dropped, and zero is the same in every convention.
pub spec fn Number.is_written_as(self, text: [u8]) -> Bool {
  opaque
  written = numeral(text) else return false
  match (self, written.decimals) {
    (:bare(value, width), none) => value == written.value and width == written.width
    (:bare(_, _), some(_)) => false
    (:zero(_), _) => written.value == 0
    (:explicit(_, _), none) => false
    (:explicit(value, kept), some(decimals)) =>
      kept <= decimals and value * Int(10).power(decimals - kept) == written.value
  }
}

// Reads a number such as -0125, 1.25 or .5.
pub fn Number.read(text: Str) -> Number? {
  claim if result is some(number) { number.is_written_as(text) }
  claim if result is some(number) { (number is :zero(_)) == is_zero(text) }

  is_negative = text.starts_with("-")
  unsigned = text.strip_prefix("-") else text.trim_prefix("+")
  (whole, fraction) = unsigned.cut('.')
  var digits = "{whole}{fraction else ""}", decimals = (fraction else "").size
  spec all_digits = digits.bytes
  while decimals > 0 and digits.size > 1 and digits.ends_with("0") {
    spec dropped = all_digits.size - digits.size

    invariant dropped >= 0, digits.bytes == all_digits[..digits.size]
    invariant decimals >= 0, decimals + dropped == (fraction else "").size
    invariant every i in digits.size..all_digits.size { all_digits[i] == '0' }
    invariant value_of_digits(all_digits, 10)
      == value_of_digits(digits, 10) * Int(10).power(dropped)

    _ = digits.pop()
    decimals -= 1
  }

  magnitude = try Int.of(try digits.to_u64())
  value = if is_negative { -magnitude } else { magnitude }
  if value == 0 {
    return :zero(if fraction is none { digits.size } else { 0 })
  }

  if fraction is none { :bare(value, digits.size) } else { :explicit(value, decimals) }
}

// Zeros agree however many digits they have.
pub fn Number.agrees_with(self, other: Number) -> Bool {
  self == other or self is :zero(_) and other is :zero(_)
}

pub type DigitCount = Int where 0 <= it <= 9

// How many digits come before and after the implied decimal point.
pub data Digits { whole: DigitCount, decimals: DigitCount }

pub fn Digits.width(self) -> Int { @whole + @decimals }

// Reads a pair such as 2.4, where `separator` is the character between the counts.
pub fn Digits.read(text: Str, separator: Ascii) -> Digits? {
  (whole, decimals) = text.cut(separator)
  Digits {
    whole: try DigitCount.of(try whole.parse_digits(10)),
    decimals: try DigitCount.of(try (try decimals).parse_digits(10)),
  }
}

// Which zeros a file leaves out.
pub table Omitted | label: Str {
  leading         | "leading"
  trailing        | "trailing"
  neither         | "none"
}

pub data Format { digits: Digits, omitted: Omitted }

// Returns how many of a bare number's digits come after the point, or none if the number can't be
// in this format. It's negative if omitted zeros come between the last digit and the point.
fn Format.decimals_of(self, width: Size) -> Int? {
  if width > @digits.width() { return none }
  match @omitted {
    :leading => @digits.decimals
    :trailing => width - @digits.whole
    :neither => if width == @digits.width() { @digits.decimals } else { none }
  }
}

// A file whose numbers are all explicit needs no format.
pub data Convention { unit: Unit, format: Format? }

// Says where a bare number's point belongs. Put its omitted zeros back, so that it has all of the
// format's digits, and the last `decimals` of those come after the point.
pub spec fn Convention.means(self, number: Number, length: Length) -> Bool {
  match number {
    :zero(_) => length == 0
    :explicit(value, decimals) => @unit.amounts_to(value, decimals, length)
    :bare(value, width) => {
      Format { digits, omitted } = @format else return false
      missing = digits.whole + digits.decimals - width
      if missing < 0 or missing > 0 and omitted == :neither { return false }
      in_full = if omitted == :trailing { value * Int(10).power(missing) } else { value }
      @unit.amounts_to(in_full, digits.decimals, length)
    }
  }
}

// Returns none if the number can't be written in this convention, or a Length can't hold it.
pub fn Convention.length_of(self, number: Number) -> Length? {
  claim if result is some(length) { @means(number, length) }
  claim every length: Length {
    if @means(number, length) { result == length }
  }

  match number {
    :zero(_) => 0
    :explicit(value, decimals) => @unit.length(value, decimals)
    :bare(value, width) => {
      decimals = try (try @format).decimals_of(width)
      omitted_zeros = max(-decimals, 0)
      proof if @format is some(format) { point_is_placed(@unit, format, value, width, decimals) }
      @unit.length(try value.checked_mul(Int(10).pow(omitted_zeros)), decimals + omitted_zeros)
    }
  }
}

// Counting a number's decimals comes to the same thing as putting its zeros back.
proof fn point_is_placed(unit: Unit, format: Format, value: Int, width: Size, decimals: Int) {
  require format.decimals_of(width) == decimals

  spec zeros = max(-decimals, 0)
  claim every length: Length {
    Convention { unit, format }.means(:bare(value, width), length)
      == unit.amounts_to(value * Int(10).power(zeros), decimals + zeros, length)
  } by {
    if format.omitted == :trailing {
      spec shift = format.digits.decimals - (decimals + zeros)
      power_of_sum(10, zeros, shift)
      zeros_may_be_added(unit, value * Int(10).power(zeros), decimals + zeros, shift, length)
    }
  }
}

// Names say which zeros are omitted, because Excellon's LZ and TZ, which say which are kept, are
// so often taken the wrong way round.
pub Convention is Shown {
  fn text(self) -> Text {
    Format { digits, omitted } = @format else return @unit.name
    "{@unit.name}-{digits.whole}.{digits.decimals}-omit-{omitted.label}"
  }
}

pub Convention is FromText {
  misfit = "must be a convention such as inch-2.4-omit-leading"

  fn read(text: Str) -> Convention? {
    (unit_name, rest) = text.cut('-')
    unit = try Unit.from_name(unit_name)
    format = rest else return Convention { unit, format: none }
    (counts, some(label)) = format.cut_text("-omit-") else return none
    omitted = try Omitted.all.first_where(each => each.label == label)
    Convention { unit, format: Format { digits: try Digits.read(counts, '.'), omitted } }
  }
}
