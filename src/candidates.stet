// The conventions that are worth trying on a file.
import ./convention { Convention, Digits, Format, Omitted }
import ./drill_file { DrillFile }
import ./layout { Layout, is_reading_of }
import ./length { Unit }

table usual_digits(unit: Unit) -> List<(Int, Int)> {
  :inch => [(2, 3), (2, 4), (2, 5)]
  :mm   => [(3, 2), (3, 3), (3, 4), (4, 2), (4, 3), (4, 4)]
}

// Says that the file allows a convention, and that its digits are declared or else are usual: inch
// 2.3 to 2.5, or mm 3.2 to 4.4. It may omit either kind of zeros, or none.
pub spec fn is_open(file: DrillFile, convention: Convention) -> Bool {
  if not file.declared.allows(convention) { return false }
  Format { digits, .. } = convention.format else return true
  file.declared.digits is not none or match convention.unit {
    :inch => digits.whole == 2 and 3 <= digits.decimals <= 5
    :mm => 3 <= digits.whole <= 4 and 2 <= digits.decimals <= 4
  }
}

// What's tried in place of a convention whose zeros, or whole format, make no difference to a file.
pub spec fn stand_in(file: DrillFile, convention: Convention) -> Convention {
  format = convention.format else return convention
  if file.has_only_width(none) { return Convention { ..convention, format: none } }
  if file.has_only_width(format.digits.width()) {
    omitted = file.declared.omission() else :neither
    return Convention { ..convention, format: Format { ..format, omitted } }
  }

  convention
}

pub proof fn stand_in_reads_alike(file: DrillFile, convention: Convention, reading: Layout) {
  require is_reading_of(reading, file, convention)

  claim is_reading_of(reading, file, stand_in(file, convention))
}

pub spec fn leaves_nothing_to_guess(file: DrillFile) -> Bool {
  file.declared.unit is not none and has_known_format(file)
}

// Says that the file declares its digits and its zeros, wherever they make a difference to it.
spec fn has_known_format(file: DrillFile) -> Bool {
  if file.has_only_width(none) { return true }
  digits = file.declared.digits else return false
  file.declared.omission() is not none or file.has_only_width(digits.whole + digits.decimals)
}

pub fn for_file(file: DrillFile) -> List<Convention> {
  claim every convention in result { is_open(file, convention) }
  claim (result.size == 1) == leaves_nothing_to_guess(file)

  // An open convention is left out only if it can't read the file, or another reads it alike.
  claim every rival: Convention {
    every reading: Layout {
      if is_open(file, rival) and is_reading_of(reading, file, rival) {
        result.has(stand_in(file, rival))
      }
    }
  }

  widths = bare_widths(file)

  // Each rival that can read the file has a stand-in of the kind that for_unit lists.
  prove every rival: Convention {
    every reading: Layout {
      if is_open(file, rival) and is_reading_of(reading, file, rival) {
        is_needed(file, stand_in(file, rival))
      }
    }
  }

  for_unit(file, :inch, widths) + for_unit(file, :mm, widths)
}

// A convention needs a trial of its own if its format and its zeros make a difference to the file.
spec fn is_needed(file: DrillFile, convention: Convention) -> Bool {
  is_open(file, convention)
    and (convention.format is none) == file.has_only_width(none)
    and if convention.format is some(format) {
      match file.declared.omission() {
        some(declared) => format.omitted == declared
        none => (format.omitted == :neither) == file.has_only_width(format.digits.width())
      }
    }
}

spec fn are_widths_of(widths: Set<Int>, file: DrillFile) -> Bool {
  widths.is_empty() == file.has_only_width(none) and every full: Int {
    widths.all(width => width == full) == file.has_only_width(full)
  }
}

fn for_unit(file: DrillFile, unit: Unit, widths: Set<Int>) -> List<Convention> {
  proved require are_widths_of(widths, file)
  claim every convention in result { is_open(file, convention) }
  claim (result.size > 0) == ((file.declared.unit else unit) == unit)
  claim if result.size > 0 { (result.size == 1) == has_known_format(file) }
  claim every needed: Convention {
    if is_needed(file, needed) and needed.unit == unit { result.has(needed) }
  }

  if file.declared.unit is some(declared) and declared != unit { return [] }
  if widths.is_empty() { return [Convention { unit, format: none }] }

  var candidates = List<Convention>()
  counts = possible_digits(file, unit)
  for done, digits in counts {
    invariant candidates.size >= done
    invariant every needed: Format {
      if is_needed(file, Convention { unit, format: needed })
          and counts[..done].has(needed.digits) {
        candidates.has(Convention { unit, format: needed })
      }
    }

    for omitted in possible_omissions(file, widths.all(width => width == digits.width())) {
      candidates.push(Convention { unit, format: Format { digits, omitted } })
    }
  }

  candidates
}

fn possible_digits(file: DrillFile, unit: Unit) -> List<Digits> {
  if file.declared.digits is some(declared) { return [declared] }
  usual_digits(unit).map(((whole, decimals)) => Digits { whole, decimals })
}

fn possible_omissions(file: DrillFile, is_full_width: Bool) -> List<Omitted> {
  if file.declared.omission() is some(declared) { return [declared] }
  if is_full_width { [:neither] } else { [:leading, :trailing] }
}

// Returns the widths of the sizes and coordinates that have no decimal point.
fn bare_widths(file: DrillFile) -> Set<Int> {
  claim are_widths_of(result, file)

  var widths = Set<Int>()
  numbers = file.tools.map(tool => tool.size) + file.coordinates()
  for done, number in numbers {
    invariant every each in numbers[..done] {
      if each is :bare(_, width) { widths.has(width) }
    }

    invariant every width in widths {
      any each in numbers { each is :bare(_, its) and its == width }
    }

    if number is :bare(_, width) { widths.add(width) }
  }

  prove every i, tool in file.tools { numbers[i] == tool.size }
  prove every tool in file.tools {
    if tool.size is :bare(_, width) { widths.has(width) }
  }

  prove every hit in file.hits {
    if hit.x.number() is some(:bare(_, width)) { widths.has(width) }
  }

  prove every hit in file.hits {
    if hit.y.number() is some(:bare(_, width)) { widths.has(width) }
  }

  widths
}
