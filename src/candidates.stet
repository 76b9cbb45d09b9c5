// The conventions that are worth trying on a file.
import ./convention { Convention, Digits, Format, Omitted }
import ./excellon { DrillFile }
import ./length { Unit }

table usual_digits(unit: Unit) -> List<(Int, Int)> {
  :inch => [(2, 3), (2, 4), (2, 5)]
  :mm   => [(3, 2), (3, 3), (3, 4), (4, 2), (4, 3), (4, 4)]
}

// There's just one candidate if the file's declarations leave nothing to guess.
pub fn for_file(file: DrillFile) -> List<Convention> {
  claim every convention in result { file.declared.allows(convention) }
  claim if file.declared.is_complete() { result.size == 1 }

  widths = bare_widths(file)
  var candidates = List<Convention>()
  for unit in Unit.all {
    if file.declared.unit is some(declared) and declared != unit { continue }
    if widths.is_empty() {
      candidates.push(Convention { unit, format: none })
      continue
    }

    for digits in possible_digits(file, unit) {
      for omitted in possible_omissions(file, widths.all(width => width == digits.width())) {
        candidates.push(Convention { unit, format: Format { digits, omitted } })
      }
    }
  }

  candidates
}

fn possible_digits(file: DrillFile, unit: Unit) -> List<Digits> {
  if file.declared.digits is some(declared) { return [declared] }
  usual_digits(unit).map(((whole, decimals)) => Digits { whole, decimals })
}

fn possible_omissions(file: DrillFile, is_full_width: Bool) -> List<Omitted> {
  if file.declared.omitted is some(declared) { return [declared] }
  if is_full_width { [:neither] } else { [:leading, :trailing] }
}

// Returns the widths of the sizes and coordinates that have no decimal point.
fn bare_widths(file: DrillFile) -> Set<Int> {
  var widths = Set<Int>()
  for number in file.tools.map(tool => tool.size) + file.coordinates() {
    if number is :bare(_, width) { widths.add(width) }
  }

  widths
}
