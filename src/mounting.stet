// Looks for the known mounting holes among the drilled ones.
import ./facts { Mount, tolerance }
import ./layout { Point }
import ./length { Length, Millimetres }

// What's added to the mounting holes' positions to give their positions in the file.
pub data Shift { x: Millimetres, y: Millimetres }

// Says that the mounting holes are drilled as they're given, or, if there are several, once they're
// all shifted alike.
pub spec fn are_among(mounts: [Mount], points: [Point]) -> Bool {
  are_at(mounts, 0, 0, points, 0.1)
    or mounts.size >= 2 and any x: Millimetres {
      any y: Millimetres { are_at(mounts, x, y, points, 0.1) }
    }
}

pub spec fn are_at(
  mounts: [Mount],
  x: Millimetres,
  y: Millimetres,
  points: [Point],
  reach: Length,
) -> Bool {
  every mount in mounts {
    any point in points { is_at(point, mount.at.x + x, mount.at.y + y, reach) }
  }
}

spec fn is_at(point: Point, x: Millimetres, y: Millimetres, reach: Length) -> Bool {
  -reach <= point.x - x <= reach and -reach <= point.y - y <= reach
}

// Returns a shift that puts every mounting hole on a drilled one, if there is one.
//
// The file's origin needn't be the drawing's, so the pattern may be anywhere. But a single hole
// would then match any other, so it has to be where it's said to be.
pub fn find(mounts: [Mount], points: [Point]) -> Shift? {
  claim (result is not none) == are_among(mounts, points)
  claim if result is some(shift) { are_at(mounts, shift.x, shift.y, points, 0.1) }

  sorted = points.sorted_by(point => (strip_of(point.x), point.y))

  // Sorting neither loses a match nor makes one.
  proof order_is_ignored(mounts, mounts, points, sorted)
  proof order_is_ignored(mounts, mounts, sorted, points)
  find_in_sorted(mounts, sorted)
}

// It makes no difference what order the mounting holes are given in, or the holes are drilled in.
pub proof fn order_is_ignored(
  mounts: [Mount],
  reordered: [Mount],
  points: [Point],
  redrilled: [Point],
) {
  require is_permutation(mounts, reordered), is_permutation(points, redrilled)
  claim if are_among(mounts, points) { are_among(reordered, redrilled) }

  prove every x: Millimetres {
    every y: Millimetres {
      if are_at(mounts, x, y, points, 0.1) { are_at(reordered, x, y, redrilled, 0.1) }
    }
  }
}

// Nor does it matter where two or more are measured from.
pub proof fn origin_is_ignored(mounts: [Mount], moved: [Mount], origin: Point, points: [Point]) {
  require mounts.size >= 2, moved.size == mounts.size
  require every i in 0..mounts.size {
    moved[i].at.x == mounts[i].at.x - origin.x and moved[i].at.y == mounts[i].at.y - origin.y
  }

  claim if are_among(mounts, points) { are_among(moved, points) }

  prove every x: Millimetres {
    every y: Millimetres {
      if are_at(mounts, x, y, points, 0.1) {
        are_at(moved, x + origin.x, y + origin.y, points, 0.1)
      }
    }
  }
}

fn find_in_sorted(mounts: [Mount], sorted: [Point]) -> Shift? {
  proved require is_in_strips(sorted)
  claim (result is not none) == are_among(mounts, sorted)
  claim if result is some(shift) { are_at(mounts, shift.x, shift.y, sorted, 0.1) }

  unshifted = Shift { x: 0, y: 0 }
  if all_are_drilled(mounts, unshifted, sorted, tolerance) { return unshifted }
  [first, _, ..] = mounts else return none

  // One loose search from the first hole rules out nearly every wrong reading.
  proof loose_search_misses_nothing(first, mounts, sorted)
  if find_from(first, mounts, sorted, tolerance * 2) is none { return none }

  // The plainest shift puts one of them exactly on its hole.
  for anchor in mounts {
    if find_from(anchor, mounts, sorted, tolerance) is some(shift) { return shift }
  }

  centred(try find_any(mounts, sorted), mounts, sorted)
}

proof fn loose_search_misses_nothing(first: Mount, mounts: [Mount], points: [Point]) {
  require mounts.has(first)
  claim every x: Millimetres {
    every y: Millimetres {
      if are_at(mounts, x, y, points, 0.1) {
        any point in points {
          are_at(mounts, point.x - first.at.x, point.y - first.at.y, points, 0.2)
        }
      }
    }
  }
}

// Tries `anchor` exactly on each of the holes, with the others up to `reach` from theirs.
fn find_from(anchor: Mount, mounts: [Mount], sorted: [Point], reach: Length) -> Shift? {
  proved require is_in_strips(sorted), reach >= 0
  claim (result is not none) == any point in sorted {
    are_at(mounts, point.x - anchor.at.x, point.y - anchor.at.y, sorted, reach)
  }

  claim if result is some(shift) { are_at(mounts, shift.x, shift.y, sorted, reach) }

  others = mounts.filter(mount => mount != anchor)
  for point in sorted {
    shift = Shift { x: point.x - anchor.at.x, y: point.y - anchor.at.y }
    if all_are_drilled(others, shift, sorted, reach) { return shift }
  }

  none
}

// A shift that works can go left until a hole is at the limit of its mounting hole's reach. So it's
// enough to try each hole at that limit, at each height that keeps it in reach.
fn find_any(mounts: [Mount], sorted: [Point]) -> Shift? {
  proved require is_in_strips(sorted), mounts.size > 0
  claim if result is some(shift) { are_at(mounts, shift.x, shift.y, sorted, 0.1) }
  claim every x: Millimetres {
    every y: Millimetres {
      if are_at(mounts, x, y, sorted, 0.1) { result is not none }
    }
  } by {
    shift_may_go_left(mounts, x, y, sorted)
  }

  for done, anchor in mounts {
    invariant every tried in mounts[..done] {
      every point in sorted { not may_be_at_limit(point, tried, mounts, sorted) }
    }

    for point in sorted {
      start = Shift { x: point.x - anchor.at.x - tolerance, y: point.y - anchor.at.y - tolerance }
      if slide_up(mounts, start, sorted) is some(shift) { return shift }
    }
  }

  none
}

spec fn may_be_at_limit(point: Point, anchor: Mount, mounts: [Mount], points: [Point]) -> Bool {
  are_just_above(mounts, point.x - anchor.at.x - 0.1, point.y - anchor.at.y - 0.1, points)
}

spec fn are_just_above(mounts: [Mount], x: Millimetres, low: Millimetres, points: [Point]) -> Bool {
  opaque
  any y: Millimetres { low <= y <= low + 0.2 and are_at(mounts, x, y, points, 0.1) }
}

proof fn shift_may_go_left(mounts: [Mount], x: Millimetres, y: Millimetres, points: [Point]) {
  require mounts.size > 0, are_at(mounts, x, y, points, 0.1)
  claim any anchor in mounts {
    any point in points { may_be_at_limit(point, anchor, mounts, points) }
  }

  decreases x.units - Int.min_value()

  spec further = x - 0.000000001
  if are_at(mounts, further, y, points, 0.1) { shift_may_go_left(mounts, further, y, points) }
}

// Looks for a shift that works straight above `start`, by up to twice the tolerance.
fn slide_up(mounts: [Mount], start: Shift, sorted: [Point]) -> Shift? {
  proved require is_in_strips(sorted)
  claim if result is some(shift) { are_at(mounts, shift.x, shift.y, sorted, 0.1) }
  claim if are_just_above(mounts, start.x, start.y, sorted) { result is not none }

  var y = start.y
  while y <= start.y + tolerance * 2 {
    invariant every below: Millimetres {
      if start.y <= below < y { not are_at(mounts, start.x, below, sorted, 0.1) }
    }

    missed = mounts.first_where(
      mount => lowest_near(sorted, mount.at.x + start.x, mount.at.y + y, tolerance) is none
    ) else return Shift { x: start.x, y }

    // Rise just enough for it to reach the next hole above.
    above = missed.at.y + y + tolerance * 2
    next = try lowest_near(sorted, missed.at.x + start.x, above, tolerance)
    y = next.y - missed.at.y - tolerance
  }

  none
}

// Shares the error out, so that the report doesn't show a shift that only just works.
fn centred(shift: Shift, mounts: [Mount], sorted: [Point]) -> Shift {
  proved require is_in_strips(sorted), are_at(mounts, shift.x, shift.y, sorted, 0.1)
  claim are_at(mounts, result.x, result.y, sorted, 0.1)

  exact = mounts.map(mount => {
    hole = lowest_near(sorted, mount.at.x + shift.x, mount.at.y + shift.y, tolerance)
      else panic("the shift works")
    Shift { x: hole.x - mount.at.x, y: hole.y - mount.at.y }
  })

  Shift { x: middle(exact.map(each => each.x)), y: middle(exact.map(each => each.y)) }
}

fn middle(lengths: [Millimetres]) -> Millimetres {
  (some(low), some(high)) = (lengths.min(), lengths.max()) else panic("there's a mounting hole")
  low + (high - low).div(2, :half_even)
}

fn all_are_drilled(mounts: [Mount], shift: Shift, sorted: [Point], reach: Length) -> Bool {
  proved require is_in_strips(sorted)
  claim result == are_at(mounts, shift.x, shift.y, sorted, reach)

  mounts.all(
    mount => lowest_near(sorted, mount.at.x + shift.x, mount.at.y + shift.y, reach) is not none
  )
}

// Points are sorted into upright strips, and then by height, so that a search takes few steps
// however a wrong convention crowds them together.
fn strip_of(x: Millimetres) -> Int { x.units.floor_div(4 * tolerance.units) }

spec fn is_in_strips(points: [Point]) -> Bool {
  every j in 0..points.size {
    every i in 0..j {
      (strip_of(points[i].x), points[i].y) <= (strip_of(points[j].x), points[j].y)
    }
  }
}

fn lowest_near(sorted: [Point], x: Millimetres, y: Millimetres, reach: Length) -> Point? {
  proved require is_in_strips(sorted)
  claim if result is some(found) { sorted.has(found) and is_at(found, x, y, reach) }
  claim every point in sorted {
    if is_at(point, x, y, reach) { result is some(found) and found.y <= point.y }
  }

  var lowest: Point? = none
  for strip in strip_of(x - reach)..strip_of(x + reach) + 1 {
    invariant every point in sorted {
      if is_at(point, x, y, reach) and strip_of(point.x) < strip {
        lowest is some(found) and found.y <= point.y
      }
    }

    point = lowest_in_strip(sorted, strip, x, y, reach) else continue
    if point.y <= (lowest else point).y { lowest = point }
  }

  lowest
}

fn lowest_in_strip(
  sorted: [Point],
  strip: Int,
  x: Millimetres,
  y: Millimetres,
  reach: Length,
) -> Point? {
  proved require is_in_strips(sorted)
  claim if result is some(found) { sorted.has(found) and is_at(found, x, y, reach) }
  claim every point in sorted {
    if strip_of(point.x) == strip and is_at(point, x, y, reach) {
      result is some(found) and found.y <= point.y
    }
  }

  start = sorted.partition_point(point => (strip_of(point.x), point.y) < (strip, y - reach))
  for point in sorted[start..] {
    if strip_of(point.x) != strip or point.y > y + reach { break }
    if (point.x - x).abs() <= reach { return point }
  }

  none
}
