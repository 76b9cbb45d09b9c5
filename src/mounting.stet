// Looks for the known mounting holes among the drilled ones.
import ./facts { Mount, is_near, tolerance }
import ./layout { Point }
import ./length { Millimetres }

// What's added to the mounting holes' positions to give their positions in the file.
pub data Shift { x: Millimetres, y: Millimetres }

// Returns a shift that puts every mounting hole on a drilled one, if there is one.
//
// The file's origin needn't be the drawing's, so the pattern may be anywhere. But a single hole
// would then match any other, so it has to be where it's said to be.
pub fn find(mounts: [Mount], points: [Point]) -> Shift? {
  sorted = points.sorted_by(point => (strip_of(point.x), point.y))
  unshifted = Shift { x: 0, y: 0 }
  if all_are_drilled(mounts, unshifted, sorted) { return unshifted }
  [first, _, ..] = mounts else return none
  for point in sorted {
    shift = Shift { x: point.x - first.at.x, y: point.y - first.at.y }
    if all_are_drilled(mounts[1..], shift, sorted) { return shift }
  }

  none
}

fn all_are_drilled(mounts: [Mount], shift: Shift, sorted: [Point]) -> Bool {
  mounts.all(mount => has_point_near(sorted, mount.at.x + shift.x, mount.at.y + shift.y))
}

// Points are sorted into upright strips, and then by height, so that a search takes few steps
// however a wrong convention crowds them together.
fn strip_of(x: Millimetres) -> Int { x.units.floor_div(2 * tolerance.units) }

fn has_point_near(sorted: [Point], x: Millimetres, y: Millimetres) -> Bool {
  for strip in strip_of(x - tolerance)..=strip_of(x + tolerance) {
    start = sorted.partition_point(point => (strip_of(point.x), point.y) < (strip, y - tolerance))
    for point in sorted[start..] {
      if strip_of(point.x) != strip or not is_near(point.y, y) { break }
      if is_near(point.x, x) { return true }
    }
  }

  false
}
