// What a step of growth has to do, in the terms that the claims use. None of this is built. It
// mustn't call the code in fern.stet that it judges, or one slip would change both.
import ./canvas { Canvas, Side, is_fair }
import ./fern { Fern, Surroundings, Tip }
import ./grid { Angle, Heading, Point }
import ./moves { Move }
import ./rules { Kind, Rule, Step, steps_per_night }
import ./wall { Wall }

// `after` is what `before` becomes when both moves take effect, and the ferns then grow.
pub spec fn is_round(before: Wall, after: Wall, ours: Move?, theirs: Move?) -> Bool {
  any moved: Wall {
    moved.is_after(before, ours, theirs) and is_step(moved, after)
  }
}

// `after` is what `before` becomes in one step.
pub spec fn is_step(before: Wall, after: Wall) -> Bool {
  if before.step + 1 < steps_per_night { return has_grown(before, after) }
  any grown: Wall { has_grown(before, grown) and has_frosted(grown, after) }
}

// The pinholes that were cold in the last step have frosted over, and nothing else has changed.
pub spec fn has_frosted(grown: Wall, after: Wall) -> Bool {
  after.canvas.is_frosted(grown.canvas, grown.breath, steps_per_night - 1)
    and (after.step, after.breath) == (grown.step, grown.breath)
    and every side: Side { after.fern(side) == grown.fern(side) }
}

// `after` is `before` once its tips have grown, and before any pinhole frosts over.
pub spec fn has_grown(before: Wall, after: Wall) -> Bool {
  after.step == before.step + 1
    and after.breath == before.breath
    and after.canvas.keeps_ice_of(before.canvas)
    and has_right_ice(before, after)
    and every side: Side {
      after.fern(side).rules == before.fern(side).rules
        and after.fern(side).buds == before.fern(side).buds
        and has_right_tips(before, side, after.fern(side).tips)
    }
}

// The next square along, unless it's off the wall, frozen, warm, or between two frozen corners.
pub spec fn free_square(from: Point, heading: Heading, around: Surroundings) -> Point? {
  to = try from.next(heading)
  if around.canvas.at(to) is not :bare or around.breath.warms(to, around.step) { return none }
  has_gap = around.canvas.at(Point { x: to.x, y: from.y }) is :bare
    or around.canvas.at(Point { x: from.x, y: to.y }) is :bare
  if has_gap { to } else { none }
}

// Where a tip is after growing 0, 1 or 2 squares, or none if it's blocked on the way.
pub spec fn ahead(from: Point, heading: Heading, squares: Int, around: Surroundings) -> Point? {
  if squares == 0 { return from }
  first = try free_square(from, heading, around)
  if squares == 1 { first } else { free_square(first, heading, around) }
}

// A tip that grows at this pace gets as far as `point`, even if it's blocked after that.
pub spec fn passes(
  from: Point,
  heading: Heading,
  pace: Int,
  point: Point,
  around: Surroundings,
) -> Bool {
  (pace >= 1 and ahead(from, heading, 1, around) == point)
    or (pace == 2 and ahead(from, heading, 2, around) == point)
}

pub spec fn forks_into(
  from: Point,
  heading: Heading,
  angles: [Angle],
  point: Point,
  around: Surroundings,
) -> Int {
  angles.count(angle => free_square(from, heading.turned(angle), around) == point)
}

// How many times a tip and its forks reach this square.
pub spec fn arrivals_from(tip: Tip, rule: Rule, point: Point, around: Surroundings) -> Int {
  claim result >= 0

  heading = tip.heading.turned(rule.bend(around.step))
  own = Int(passes(tip.at, heading, rule.pace(around.step), point, around))
  if not rule.is_forking(around.step) { return own }
  own + forks_into(tip.at, heading, rule.fork.angles, point, around)
}

// How many of a fern's tips and forks reach this square. It's `opaque`, so that the prover looks
// inside this large sum last. Otherwise the search for `Wall.grow`'s claims on warmth runs out.
pub spec fn arrivals(plant: Fern, point: Point, around: Surroundings) -> Int {
  opaque

  claim result >= 0

  plant.tips.sum(tip => arrivals_from(tip, plant.rules.rule(tip.kind), point, around))
}

// Every tip is judged against the wall as it was before the step, so none of them goes first.
pub spec fn surroundings(before: Wall) -> Surroundings {
  Surroundings { canvas: before.canvas, breath: before.breath, step: before.step }
}

// A bare square freezes if a tip reaches it, and only then. It goes to that tip's fern, or to
// neither if both ferns reach it.
pub spec fn has_right_ice(before: Wall, after: Wall) -> Bool {
  every point: Point {
    before.canvas.at(point) is not :bare
      or is_fair(
        after.canvas.at(point),
        arrivals(before.fern(:player), point, surroundings(before)) > 0,
        arrivals(before.fern(:computer), point, surroundings(before)) > 0,
      )
  }
}

// A tip as it would end the step, and the one or two squares that it has to win on the way. A
// paused tip has neither.
pub spec data Bid { tip: Tip, first: Point?, second: Point? }

// A tip makes no bid if it's blocked before it has grown its whole way, or if it's then spent.
pub spec fn own_bid(tip: Tip, pace: Int, lifetime: Int?, bid: Bid, around: Surroundings) -> Bool {
  if pace == 0 { return bid == Bid { tip, first: none, second: none } }
  ahead(tip.at, tip.heading, pace, around) == bid.tip.at
    and (bid.tip.heading, bid.tip.kind, bid.tip.age) == (tip.heading, tip.kind, tip.age + 1)
    and not (lifetime is some(limit) and bid.tip.age >= limit)
    and bid.first == ahead(tip.at, tip.heading, 1, around)
    and if pace == 2 { bid.second == bid.tip.at } else { bid.second is none }
}

pub spec fn fork_bid(
  from: Point,
  heading: Heading,
  kind: Kind?,
  bid: Bid,
  around: Surroundings,
) -> Bool {
  free_square(from, heading, around) == bid.tip.at
    and bid.tip.heading == heading
    and kind == bid.tip.kind
    and bid.tip.age == 1
    and bid.first == bid.tip.at
    and bid.second is none
}

// The tip makes this bid, for itself or for a fork.
pub spec fn makes(tip: Tip, rule: Rule, bid: Bid, around: Surroundings) -> Bool {
  heading = tip.heading.turned(rule.bend(around.step))
  own_bid(Tip { ..tip, heading }, rule.pace(around.step), rule.lifetime(tip.kind), bid, around)
    or (rule.is_forking(around.step) and any angle in rule.fork.angles {
      fork_bid(tip.at, heading.turned(angle), rule.child(tip.kind), bid, around)
    })
}

pub spec fn fern_makes(plant: Fern, bid: Bid, around: Surroundings) -> Bool {
  any tip in plant.tips { makes(tip, plant.rules.rule(tip.kind), bid, around) }
}

// How many tips and forks of both ferns reach this square.
pub spec fn crowd(before: Wall, point: Point) -> Int {
  arrivals(before.fern(:player), point, surroundings(before))
    + arrivals(before.fern(:computer), point, surroundings(before))
}

// No other tip of either fern reaches a square that this one needs.
pub spec fn wins(before: Wall, side: Side, bid: Bid) -> Bool {
  fern_makes(before.fern(side), bid, surroundings(before))
    and not (bid.first is some(first) and crowd(before, first) > 1)
    and not (bid.second is some(second) and crowd(before, second) > 1)
}

// The breath doesn't swell over this tip as the step ends.
pub spec fn stays_cold(before: Wall, tip: Tip) -> Bool {
  Step.of(before.step + 1) is some(next) and not before.breath.warms(tip.at, next)
}

// Every tip that met nothing lives on, and every other is gone.
pub spec fn has_right_tips(before: Wall, side: Side, living: [Tip]) -> Bool {
  (every bid: Bid {
    if wins(before, side, bid) and stays_cold(before, bid.tip) { living.has(bid.tip) }
  })
    and every tip in living {
      stays_cold(before, tip) and any bid: Bid { bid.tip == tip and wins(before, side, bid) }
    }
}

// All tips grow at the same moment, so their order changes no square's owner and no tip's fate.
pub proof fn tip_order_is_ignored(before: Wall, after: Wall, shuffled: Wall, other: Wall) {
  require is_step(before, after), is_step(shuffled, other)
  require identical(surroundings(before), surroundings(shuffled))
  require is_shuffle(before.fern(:player), shuffled.fern(:player))
  require is_shuffle(before.fern(:computer), shuffled.fern(:computer))

  claim every point: Point { has_same_owner(after.canvas, other.canvas, point) }

  claim every side: Side {
    every tip in after.fern(side).tips { other.fern(side).tips.has(tip) }
  }

  prove every one: Wall, two: Wall {
    if has_grown(before, one) and has_grown(shuffled, two) { is_alike(one, two) }
  } by {
    shuffle_grows_alike(before, one, shuffled, two)
  }

  prove every one: Wall, two: Wall {
    if is_alike(one, two) and has_frosted(one, after) and has_frosted(two, other) {
      is_alike(after, other)
    }
  } by {
    alike_frosts_alike(one, after, two, other)
  }
}

spec fn is_alike(one: Wall, other: Wall) -> Bool {
  one.breath == other.breath
    and (every point: Point { has_same_owner(one.canvas, other.canvas, point) })
    and every side: Side {
      every tip in one.fern(side).tips { other.fern(side).tips.has(tip) }
    }
}

proof fn alike_frosts_alike(one: Wall, after: Wall, two: Wall, other: Wall) {
  require is_alike(one, two), has_frosted(one, after), has_frosted(two, other)

  claim is_alike(after, other)
}

proof fn shuffle_grows_alike(before: Wall, after: Wall, shuffled: Wall, other: Wall) {
  require has_grown(before, after), has_grown(shuffled, other)
  require identical(surroundings(before), surroundings(shuffled))
  require is_shuffle(before.fern(:player), shuffled.fern(:player))
  require is_shuffle(before.fern(:computer), shuffled.fern(:computer))

  claim is_alike(after, other)

  shuffle_plans_alike(before.fern(:player), shuffled.fern(:player), surroundings(before))
  shuffle_plans_alike(before.fern(:computer), shuffled.fern(:computer), surroundings(before))
}

pub spec fn is_shuffle(one: Fern, other: Fern) -> Bool {
  one.rules == other.rules and is_permutation(one.tips, other.tips)
}

pub spec fn has_same_owner(one: Canvas, other: Canvas, at: Point) -> Bool {
  if one.at(at) is :ice(side, _) { other.is_ice_of(side, at) } else { one.at(at) == other.at(at) }
}

proof fn shuffle_plans_alike(one: Fern, other: Fern, around: Surroundings) {
  require is_shuffle(one, other)

  claim every point: Point {
    arrivals(one, point, around) == arrivals(other, point, around)
  }

  claim every bid: Bid {
    fern_makes(one, bid, around) == fern_makes(other, bid, around)
  }
}
