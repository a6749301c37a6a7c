// The warm patches that two sleepers breathe onto the wall.
import ./grid { Point }
import ./rules { Step }

// The square of a patch's radius, through one breath out and in.
const swell = [1, 2, 5, 2]

// The second patch is opposite the first, so that neither fern has the warmer half.
pub data Breath { center: Point }

pub fn Breath.warms(self, point: Point, step: Step) -> Bool {
  nearest = min(distance_squared(point, @center), distance_squared(point, @center.opposite()))
  nearest <= swell[step % swell.size]
}

fn distance_squared(a: Point, b: Point) -> Int {
  (dx, dy) = (a.x - b.x, a.y - b.y)
  dx * dx + dy * dy
}
