// For claims only: what the text of a number says, before any convention is applied.

// `value` is the signed digits without their point, and `width` counts them. `decimals` counts
// those after the point, and is none if there's no point.
pub spec data Numeral { value: Int, width: Int, decimals: Int? }

pub spec fn numeral(text: [u8]) -> Numeral? {
  unsigned = if text.starts_with("-") or text.starts_with("+") { text[1..] } else { text }
  (whole, fraction) = unsigned.cut('.')
  digits = whole + (fraction else [])
  if digits.size == 0 or any digit in digits { digit_of(digit) >= 10 } { return none }
  magnitude = value_of_digits(digits, 10)
  Numeral {
    value: if text.starts_with("-") { -magnitude } else { magnitude },
    width: digits.size,
    decimals: if fraction is some(after_point) { after_point.size } else { none },
  }
}
