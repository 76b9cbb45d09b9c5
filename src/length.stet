// Exact lengths, in millimetres.
import ./numerals { numeral }

// Nine places hold any length in inches with up to eight places, so converting never rounds.
pub type Millimetres = Decimal(9)

// The range is far beyond any board, and leaves room to add and subtract lengths.
pub type Length = Millimetres where -1_000_000_000 < it < 1_000_000_000

pub table Unit | picometres: Int {
  inch         | 25_400_000_000
  mm           | 1_000_000_000
}

// Says that `value` / 10^`decimals` of this unit is exactly `length`, at 25.4 mm to the inch. A
// number with over 18 decimals is far finer than any Length.
pub spec fn Unit.amounts_to(self, value: Int, decimals: Int, length: Length) -> Bool {
  one: Millimetres = if self == :inch { 25.4 } else { 1 }
  0 <= decimals <= 18 and length.units * Int(10).power(decimals) == value * one.units
}

pub proof fn zeros_may_be_added(unit: Unit, value: Int, decimals: Int, zeros: Int, length: Length) {
  require decimals >= 0, zeros >= 0, decimals + zeros <= 18
  claim unit.amounts_to(value * Int(10).power(zeros), decimals + zeros, length)
      == unit.amounts_to(value, decimals, length) by {
    power_of_sum(10, decimals, zeros)
  }
}

// Returns `value` / 10^`decimals` of this unit, or none if a Length can't hold exactly that.
pub fn Unit.length(self, value: Int, decimals: Int) -> Length? {
  require decimals >= 0
  claim if result is some(length) { @amounts_to(value, decimals, length) }
  claim every length: Length {
    if @amounts_to(value, decimals, length) { result == length }
  }

  scaled = i128(value) * i128(@picometres)
  divisor = i128(try Int(10).checked_pow(decimals))
  if scaled % divisor != 0 { return none }
  Length.of(Millimetres.units(try Int.of(scaled / divisor)))
}

// Says that a text is a number with a decimal point, whose value is exactly `length`.
pub spec fn is_exactly(text: [u8], length: Millimetres) -> Bool {
  opaque
  numeral(text) is some(written)
    and written.decimals is some(decimals)
    and decimals <= 9
    and written.value * Int(10).power(9 - decimals) == length.units
}

// Shows every digit that isn't a trailing zero, and at least three places.
pub fn exact_text(length: Millimetres) -> Text {
  claim is_exactly(result, length)

  var text = length.text()
  proof numerals.nine_places_read_back(length.units)
  for step in 3..Millimetres.places {
    invariant is_exactly(text, length),
      numeral(text) is some(written) and (written.decimals else 0) >= 12 - step

    if text.ends_with("0") {
      proof numerals.last_zero_may_go(text)
      text.truncate(text.size - 1)
    }
  }

  text
}

expect Unit.inch.length(12_500, 4) == 31.75
expect Unit.inch.length(-1, 8) == -0.000000254
expect Unit.mm.length(12_500, 3) == 12.5
expect Unit.inch.length(1, 9) is none
expect Unit.mm.length(1, 40) is none
expect Unit.mm.length(1_000_000_000, 0) is none
expect Unit.inch.length(Int.max_value(), 0) is none

expect exact_text(100) == "100.000"
expect exact_text(-0.8128) == "-0.8128"
expect exact_text(0.000000254) == "0.000000254"
