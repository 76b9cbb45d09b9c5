// For claims only: what the text of a number says, before any convention is applied.

// `value` is the signed digits without their point, and `width` counts them. `decimals` counts
// those after the point, and is none if there's no point.
pub spec data Numeral { value: Int, width: Int, decimals: Int? }

pub spec fn numeral(text: [u8]) -> Numeral? {
  unsigned = if text.starts_with("-") or text.starts_with("+") { text[1..] } else { text }
  (whole, fraction) = unsigned.cut('.')
  digits = whole + (fraction else [])
  if digits.size == 0 or any digit in digits { digit_of(digit) >= 10 } { return none }
  magnitude = value_of_digits(digits, 10)
  Numeral {
    value: if text.starts_with("-") { -magnitude } else { magnitude },
    width: digits.size,
    decimals: if fraction is some(after_point) { after_point.size } else { none },
  }
}

pub spec fn is_zero(text: [u8]) -> Bool { numeral(text)?.value == 0 }

pub spec fn are_digits(text: [u8]) -> Bool {
  every byte in text { '0' <= byte <= '9' }
}

pub spec fn are_number_chars(text: [u8]) -> Bool {
  text.size > 0 and every byte in text { byte is '0'..='9' | '+' | '-' | '.' }
}

pub proof fn has_number_chars(text: [u8]) {
  require numeral(text) is not none
  claim are_number_chars(text)
}

proof fn digits_join(front: [u8], back: [u8]) {
  claim value_of_digits(front + back, 10)
    == value_of_digits(front, 10) * Int(10).power(back.size) + value_of_digits(back, 10)

  if back.size > 0 { digits_join(front, back[..back.size - 1]) }
}

proof fn parts_read_back(sign: [u8], whole: [u8], fraction: [u8]) {
  require sign is "" | "+" | "-", are_digits(whole), are_digits(fraction), fraction.size > 0

  spec magnitude = value_of_digits(whole + fraction, 10)
  claim numeral(sign + whole + "." + fraction) == Numeral {
    value: if sign == "-" { -magnitude } else { magnitude },
    width: whole.size + fraction.size,
    decimals: fraction.size,
  }
}

pub proof fn nine_places_read_back(units: Int) {
  claim numeral(fixed_point_text(units, 9)) is some(written)
    and written.value == units
    and written.decimals == 9

  spec magnitude = max(units, -units)
  spec whole = decimal(magnitude / 1_000_000_000)
  spec fraction = zero_padded(magnitude % 1_000_000_000, 9)
  decimal_back(magnitude / 1_000_000_000)
  number_reads_back(magnitude % 1_000_000_000, 9)
  prove fraction.size == 9
  digits_join(whole, fraction)
  parts_read_back(if units < 0 { "-" } else { "" }, whole, fraction)
}

pub proof fn last_zero_may_go(text: [u8]) {
  require text.ends_with("0")
  claim if numeral(text) is some(long) and long.decimals is some(decimals) and decimals > 1 {
    numeral(text[..text.size - 1]) is some(short)
      and short.value * 10 == long.value
      and short.decimals == decimals - 1
  }
}
