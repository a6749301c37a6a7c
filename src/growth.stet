// What a step of growth has to do, in the terms that the claims use. None of this is built. It
// mustn't call the code in fern.stet that it judges, or one slip would change both.
import ./canvas { is_fair }
import ./fern { Fern, Surroundings, Tip }
import ./grid { Angle, Heading, Point }
import ./rules { Rule }
import ./wall { Wall }

// The next square along, unless it's off the wall, frozen, warm, or between two frozen corners.
pub spec fn free_square(from: Point, heading: Heading, around: Surroundings) -> Point? {
  to = try from.next(heading)
  if around.canvas.at(to) is not :bare or around.breath.warms(to, around.step) { return none }
  has_gap = around.canvas.at(Point { x: to.x, y: from.y }) is :bare
    or around.canvas.at(Point { x: from.x, y: to.y }) is :bare
  if has_gap { to } else { none }
}

// Where a tip is after growing 0, 1 or 2 squares, or none if it's blocked on the way.
pub spec fn ahead(from: Point, heading: Heading, squares: Int, around: Surroundings) -> Point? {
  if squares == 0 { return from }
  first = try free_square(from, heading, around)
  if squares == 1 { first } else { free_square(first, heading, around) }
}

// A tip that grows at this pace gets as far as `point`, even if it's blocked after that.
pub spec fn passes(
  from: Point,
  heading: Heading,
  pace: Int,
  point: Point,
  around: Surroundings,
) -> Bool {
  (pace >= 1 and ahead(from, heading, 1, around) == point)
    or (pace == 2 and ahead(from, heading, 2, around) == point)
}

pub spec fn forks_into(
  from: Point,
  heading: Heading,
  angles: [Angle],
  point: Point,
  around: Surroundings,
) -> Int {
  angles.count(angle => free_square(from, heading.turned(angle), around) == point)
}

// How many times a tip and its forks reach this square.
pub spec fn arrivals_from(tip: Tip, rule: Rule, point: Point, around: Surroundings) -> Int {
  claim result >= 0

  if around.breath.warms(tip.at, around.step) { return 0 }
  heading = tip.heading.turned(rule.bend(around.step))
  own = Int(passes(tip.at, heading, rule.pace(around.step), point, around))
  if not rule.is_forking(around.step) { return own }
  own + forks_into(tip.at, heading, rule.fork.angles, point, around)
}

// How many of a fern's tips and forks reach this square.
pub spec fn arrivals(plant: Fern, point: Point, around: Surroundings) -> Int {
  claim result >= 0

  plant.tips.sum(tip => arrivals_from(tip, plant.rules.rule(tip.kind), point, around))
}

// Every tip is judged against the wall as it was before the step, so none of them goes first.
pub spec fn surroundings(before: Wall) -> Surroundings {
  Surroundings { canvas: before.canvas, breath: before.breath, step: before.step }
}

// A bare square freezes if a tip reaches it, and only then. It goes to that tip's fern, or to
// neither if both ferns reach it.
pub spec fn has_right_ice(before: Wall, after: Wall) -> Bool {
  every point: Point {
    before.canvas.at(point) is not :bare
      or is_fair(
        after.canvas.at(point),
        arrivals(before.fern(:player), point, surroundings(before)) > 0,
        arrivals(before.fern(:computer), point, surroundings(before)) > 0,
      )
  }
}
