// The warm patches that two sleepers breathe onto the wall.
import ./grid { Point }
import ./rules { Step, steps_per_night }

// The square of a patch's radius, through one breath out and in.
const swell = [1, 2, 5, 2]

// The second patch is opposite the first, so that neither fern has the warmer half.
pub data Breath { center: Point }

pub fn Breath.warms(self, point: Point, step: Step) -> Bool {
  nearest = min(distance_squared(point, @center), distance_squared(point, @center.opposite()))
  nearest <= swell[step % swell.size]
}

fn distance_squared(a: Point, b: Point) -> Int {
  (dx, dy) = (a.x - b.x, a.y - b.y)
  dx * dx + dy * dy
}

// A square that's warm in the last step is next to one that's warm even in the first.
pub proof fn has_warm_neighbor(warmth: Breath, at: Point) {
  require warmth.warms(at, steps_per_night - 1)

  claim any neighbor: Point {
    (neighbor.x - at.x).abs() + (neighbor.y - at.y).abs() == 1 and warmth.warms(neighbor, 0)
  }

  // One such neighbor lies toward the center of the patch, or beside the center itself.
  (first, second) = (warmth.center, warmth.center.opposite())
  center = if distance_squared(at, first) <= distance_squared(at, second) { first } else { second }
  prove (at.x - center.x).abs() <= 1 and (at.y - center.y).abs() <= 1
  inner = if at.x != center.x {
    Point { x: center.x, y: at.y }
  } else if at.y != center.y {
    center
  } else {
    Point { x: if at.x == 0 { 1 } else { at.x - 1 }, y: at.y }
  }

  prove (inner.x - at.x).abs() + (inner.y - at.y).abs() == 1 and warmth.warms(inner, 0)
}
