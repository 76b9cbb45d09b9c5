import ./length { Length }

fn point(x: Length, y: Length) -> Point { Point { x, y } }
fn mount(x: Length, y: Length) -> Mount { Mount { at: point(x, y) } }

const drilled: List<Point> = [point(95, 75), point(20, 20), point(5, 5), point(5, 75)]

test "a pattern is found wherever the file's origin is" {
  expect find([mount(5, 5), mount(95, 75)], drilled) == Shift { x: 0, y: 0 }
  expect find([mount(0, 10), mount(90, 80)], drilled) == Shift { x: 5, y: -5 }
}

test "every mounting hole must be there, to within the tolerance" {
  expect find([mount(5, 5), mount(95.1, 74.9)], drilled) == Shift { x: 0, y: 0 }
  expect find([mount(5, 5), mount(95.11, 75)], drilled) == Shift { x: -0.055, y: 0 }
  expect find([mount(5, 5), mount(95.2, 74.8)], drilled) == Shift { x: -0.1, y: 0.1 }
  expect find([mount(5, 5), each(mount(95.200000001, 75), mount(95, 74.799999999))], drilled)
    is none
  expect find([mount(5, 5), mount(95, 75), mount(95, 5)], drilled) is none
}

test "a single mounting hole is measured from the file's origin" {
  expect find([mount(5, 75)], drilled) == Shift { x: 0, y: 0 }
  expect find([mount(6, 75)], drilled) is none
}

// These count twentieths of a millimetre, so that many points are just inside or outside the
// tolerance.
type Step = Int where -8 <= it <= 8

fn stepped(steps: (Step, Step)) -> Point {
  point(Millimetres.units(steps.0 * 50_000_000), Millimetres.units(steps.1 * 50_000_000))
}

test "the search agrees with looking at every point" (
  points: List<(Step, Step)>,
  target: (Step, Step),
) {
  is_there = points.any(((x, y)) => (x - target.0).abs() <= 2 and (y - target.1).abs() <= 2)
  expect (find([Mount { at: stepped(target) }], points.map(stepped)) is not none) == is_there
}

test "the order of the mounting holes makes no difference" {
  var mounts = [mount(0, 0), mount(40, 0), mount(80, 40)]
  mounts.rotate_left(each(0..3))
  expect find(mounts, [point(10.08, 10), point(49.92, 10), point(90, 50)]) == Shift { x: 10, y: 10 }
}

type Cluster = List<(Step, Step)> where 1 <= it.size <= 12
type Clusters = List<Cluster> where 2 <= it.size <= 4

// Each mounting hole has a cluster of holes around it, 10 mm on from the last.
test "the search agrees with trying every shift, from any origin" (
  clusters: Clusters,
  origin: (Step, Step),
) {
  var mounts = List<Mount>(), points = List<Point>(), is_there = false
  for index, cluster in clusters {
    left: Millimetres = Millimetres.units(index * 10_000_000_000)
    mounts.push(mount(left - stepped(origin).x, -stepped(origin).y))
    points.extend(cluster.map(steps => point(left + stepped(steps).x, stepped(steps).y)))
  }

  for x in -10..=10 {
    for y in -10..=10 {
      if clusters.all(
        cluster => cluster.any(at => (at.0 - x).abs() <= 2 and (at.1 - y).abs() <= 2)
      ) {
        is_there = true
      }
    }
  }

  expect (find(mounts, points) is not none) == is_there
}

test "one shift has to suit them all, in X and Y at once" {
  mounts = [mount(0, 0), mount(40, 0), mount(80, 0)]
  near_misses = [point(10, 10), point(50.15, 10.15), point(89.85, 10.1), point(90.1, 9.85)]
  expect find(mounts, near_misses) is none
  expect find(mounts, near_misses + [point(90.2, 9.95)]) == Shift { x: 10.1, y: 10.05 }
}
