// Counts how often neighbouring holes are a common distance apart.
import ./layout { Point }
import ./length { Length }

// The lead pitches of through-hole chips, headers and terminal blocks.
pub const common_pitches: List<Length> = [1.27, 2, 2.5, 2.54, 3.5, 3.96, 5, 5.08, 7.5, 7.62]

// This is tight enough to tell 2.5 from 2.54.
const pitch_tolerance: Length = 0.015

// A gap lies between a hole and the next one in its row or its column.
pub data Spacing { gaps: Size, matches: Size }

pub fn measure(points: [Point], pitches: [Length]) -> Spacing {
  var gaps = 0, matches = 0
  for lines in [points.map(point => (point.y, point.x)), points.map(point => (point.x, point.y))] {
    sorted = lines.sorted()
    for i in 1..sorted.size {
      gap = sorted[i].1 - sorted[i - 1].1
      if sorted[i].0 != sorted[i - 1].0 or gap == 0 { continue }
      gaps += 1
      if pitches.any(pitch => (gap - pitch).abs() <= pitch_tolerance) { matches += 1 }
    }
  }

  Spacing { gaps, matches }
}

// A few matches can come by chance, so they aren't enough to prefer one reading to another.
pub fn Spacing.beats(self, other: Spacing) -> Bool {
  @matches >= 3 and @matches * 10 >= @gaps and @matches > 2 * other.matches
}

test "gaps are found along rows and columns, in any order of drilling" {
  places: List<(Length, Length)> = [(5.08, 0), (0, 0), (2.54, 0), (0, 0), (0, 7.63), (9, 0), (1, 1)]
  points = places.map(((x, y)) => Point { x, y })
  expect measure(points, common_pitches) == Spacing { gaps: 4, matches: 3 }
  expect measure(points, [2.5]) == Spacing { gaps: 4, matches: 0 }
  expect measure([], common_pitches) == Spacing { gaps: 0, matches: 0 }
}

test "one spacing beats another only by a clear margin" {
  expect Spacing { gaps: 30, matches: 3 }.beats(Spacing { gaps: 30, matches: 1 })
  expect not Spacing { gaps: 2, matches: 2 }.beats(Spacing { gaps: 2, matches: 0 })
  expect not Spacing { gaps: 31, matches: 3 }.beats(Spacing { gaps: 31, matches: 0 })
  expect not Spacing { gaps: 30, matches: 20 }.beats(Spacing { gaps: 30, matches: 10 })
}

test "each common pitch is matched to within 0.015 mm" {
  pitch: Length = each(1.27, 2, 2.5, 2.54, 3.5, 3.96, 5, 5.08, 7.5, 7.62)
  error: Length = each(-0.016, -0.015, 0.015, 0.016)
  points = [Point { x: 0, y: 0 }, Point { x: pitch + error, y: 0 }]
  expect measure(points, common_pitches).matches == Int(error.abs() == 0.015)
}

type Cell = Int where -2 <= it <= 3

test "the gaps agree with looking along the row and the column of every place" (
  cells: List<(Cell, Cell)>,
) {
  var gaps = List<Int>()
  for (x, y) in Set.of(cells) {
    right = cells.filter(cell => cell.1 == y and cell.0 > x).map(cell => cell.0 - x).min()
    above = cells.filter(cell => cell.0 == x and cell.1 > y).map(cell => cell.1 - y).min()
    for nearest in [right, above] {
      if nearest is some(gap) { gaps.push(gap) }
    }
  }

  step: Length = 1
  expect measure(cells.map(((x, y)) => Point { x: step * x, y: step * y }), [2, 3])
    == Spacing { gaps: gaps.size, matches: gaps.count(gap => gap is 2 | 3) }
}
