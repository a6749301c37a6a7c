// The squares of the wall and the ice on them. Only this module can change a square.
import ./breath { Breath }
import ./grid { Heading, Point, height, width }
import ./rules { Step }

pub type Side = player | computer

pub fn Side.rival(self) -> Side {
  claim result != self

  if self is :player { :computer } else { :player }
}

// Ice is drawn along the way that it grew. A knot is where tips of one fern met each other, and a
// pinhole is a square that frosted over with no tip.
pub type Shape = line(Heading) | knot | pinhole

// A seam is a square that both ferns reached at once. It's frozen, but belongs to neither.
pub type Square = bare | seam | ice(Side, Shape)

pub fn Square.belongs_to(self, side: Side) -> Bool { self is :ice(owner, _) and owner == side }

// One tip's arrival at one square.
pub data Touch { at: Point, heading: Heading }

pub type Canvas { squares: [Square; width * height] }
  claim every method { @keeps_ice_of(old self) }

// Each square that was frozen in `earlier` is just as it was, whether it's ice or a seam.
pub spec fn Canvas.keeps_ice_of(self, earlier: Canvas) -> Bool {
  every point: Point {
    earlier.at(point) is :bare or @at(point) == earlier.at(point)
  }
}

// Each square that was bare in `earlier` has gone to the one fern that touched it, or to neither if
// both did.
pub spec fn Canvas.is_shared_out(
  self,
  earlier: Canvas,
  player: [Touch],
  computer: [Touch],
) -> Bool {
  every point: Point {
    earlier.at(point) is not :bare
      or is_fair(
        @at(point),
        player.any(one => one.at == point),
        computer.any(one => one.at == point),
      )
  }
}

// A touch leaves its own line on a bare square if no other touch is there, and only then.
pub spec fn Canvas.marks_lone_touches(
  self,
  earlier: Canvas,
  side: Side,
  own: [Touch],
  others: [Touch],
) -> Bool {
  every touch in own {
    crowd = own.count(one => one.at == touch.at) + others.count(one => one.at == touch.at)
    earlier.at(touch.at) is not :bare
      or (@at(touch.at) == :ice(side, :line(touch.heading))) == (crowd <= 1)
  }
}

pub spec fn is_fair(square: Square, by_player: Bool, by_computer: Bool) -> Bool {
  match square {
    :bare => not by_player and not by_computer
    :seam => by_player and by_computer
    :ice(:player, _) => by_player and not by_computer
    :ice(:computer, _) => by_computer and not by_player
  }
}

pub fn Canvas.new() -> Canvas { Canvas { squares: [:bare; width * height] } }

fn index(point: Point) -> Int { point.y * width + point.x }

pub fn Canvas.at(self, point: Point) -> Square { @squares[index(point)] }

// This is for claims, and `belongs_to` for code. They stay apart, or one slip would change both.
pub spec fn Canvas.is_ice_of(self, side: Side, at: Point) -> Bool {
  @at(at) is :ice(owner, _) and owner == side
}

pub fn Canvas.coverage(self, side: Side) -> Int {
  // Each square of this side's ice counts once, and a seam counts for nobody.
  claim result == range_list(0, width * height)
    .count(n => { @is_ice_of(side, Point { x: n % width, y: n / width }) })

  @squares.count(square => square.belongs_to(side))
}

pub fn Canvas.pinhole_count(self, side: Side) -> Int {
  claim result == range_list(0, width * height).count(n => {
    @at(Point { x: n % width, y: n / width }) == :ice(side, :pinhole)
  })

  @squares.count(square => square == :ice(side, :pinhole))
}

// Returns the square that a tip would grow into, or none if the edge or ice is in its way.
pub fn Canvas.opening(self, from: Point, heading: Heading) -> Point? {
  to = try from.next(heading)

  // Without this, a tip could slip through a diagonal line of ice.
  is_squeezed = to.x != from.x
    and to.y != from.y
    and @at(Point { x: to.x, y: from.y }) is not :bare
    and @at(Point { x: from.x, y: to.y }) is not :bare
  if @at(to) is :bare and not is_squeezed { to } else { none }
}

// Freezes all that the two ferns touch in one step.
pub fn Canvas.freeze(edit self, player: [Touch], computer: [Touch]) {
  claim @is_shared_out(old self, player, computer)
  claim every point: Point {
    (old self).at(point) is not :bare or @at(point) == settle(point, player, computer)
  }

  claim @marks_lone_touches(old self, :player, player, computer)
  claim @marks_lone_touches(old self, :computer, computer, player)

  touches = player + computer
  for done, touch in touches {
    invariant every point: Point {
      is_settled = (old self).at(point) is :bare and touches[..done].any(one => one.at == point)
      @at(point) == if is_settled { settle(point, player, computer) } else { (old self).at(point) }
    }

    if @at(touch.at) is :bare {
      @squares[index(touch.at)] = settle(touch.at, player, computer)
    }
  }
}

// Decides what a bare square becomes.
fn settle(point: Point, player: [Touch], computer: [Touch]) -> Square {
  claim is_fair(result, player.any(one => one.at == point), computer.any(one => one.at == point))

  match (shape_at(point, player), shape_at(point, computer)) {
    (some(_), some(_)) => :seam
    (some(shape), none) => :ice(:player, shape)
    (none, some(shape)) => :ice(:computer, shape)
    (none, none) => :bare
  }
}

fn shape_at(point: Point, touches: [Touch]) -> Shape? {
  first = try touches.first_where(touch => touch.at == point)
  if touches.count(touch => touch.at == point) == 1 { :line(first.heading) } else { :knot }
}

// The rule in the terms that the claims use. It mustn't call `enclosing_side`, which it judges.
pub spec fn Canvas.is_closed_in(self, side: Side, at: Point) -> Bool {
  every neighbor: Point {
    distance = (neighbor.x - at.x).abs() + (neighbor.y - at.y).abs()
    if distance == 1 { @is_ice_of(side, neighbor) }
  }
}

// A bare, cold square goes to the fern that has closed it in. Any other stays as it is.
spec fn Canvas.once_frosted(self, point: Point, warmth: Breath, step: Step) -> Square {
  if @at(point) is not :bare or warmth.warms(point, step) { return @at(point) }
  if @is_closed_in(:player, point) { return :ice(:player, :pinhole) }
  if @is_closed_in(:computer, point) { :ice(:computer, :pinhole) } else { :bare }
}

// Every square is judged against `earlier`, so the pinholes all frost over at once.
pub spec fn Canvas.is_frosted(self, earlier: Canvas, warmth: Breath, step: Step) -> Bool {
  every point: Point { @at(point) == earlier.once_frosted(point, warmth, step) }
}

pub spec fn Canvas.is_unfrosted(self) -> Bool {
  every point: Point { @at(point) is not :ice(_, :pinhole) }
}

// A seam or the other fern's ice stays as it is, even if it's closed in.
//
// No game closes in a warm square (`game.warmth_is_never_closed_in`), but some other canvas could.
// This asks about the breath so that `Wall.grow` forms no ice in the warmth, whatever the wall.
pub fn Canvas.frost_pinholes(edit self, warmth: Breath, step: Step) {
  claim @is_frosted(old self, warmth, step)

  earlier = copy self
  for n in 0..width * height {
    invariant every one: Point {
      @at(one)
        == if index(one) < n { earlier.once_frosted(one, warmth, step) } else { earlier.at(one) }
    }

    point = Point { x: n % width, y: n / width }
    if earlier.at(point) is :bare
        and earlier.enclosing_side(point) is some(side)
        and not warmth.warms(point, step) {
      @squares[index(point)] = :ice(side, :pinhole)
    }
  }
}

// The side that holds all of the squares above, below, left and right that are on the wall.
fn Canvas.enclosing_side(self, point: Point) -> Side? {
  claim every side: Side { (result == side) == @is_closed_in(side, point) }

  Side.all.first_where(side => [Heading.north, :south, :west, :east].all(heading => {
    neighbor = point.next(heading) else return true
    @at(neighbor).belongs_to(side)
  }))
}

// The rule is the same for both ferns: if they traded all their ice, they'd trade their pinholes.
pub proof fn frost_favors_neither(one: Canvas, other: Canvas, warmth: Breath, step: Step) {
  require every point: Point { other.at(point) == traded(one.at(point)) }

  claim every point: Point {
    other.once_frosted(point, warmth, step) == traded(one.once_frosted(point, warmth, step))
  }

  prove every at: Point {
    not (one.is_closed_in(:player, at) and one.is_closed_in(:computer, at))
  } by {
    only_one_closes_in(one, at)
  }
}

// Every square has a neighbor, so the ferns can't both have closed it in.
proof fn only_one_closes_in(ice: Canvas, at: Point) {
  claim not (ice.is_closed_in(:player, at) and ice.is_closed_in(:computer, at))

  beside = Point { x: if at.x == 0 { 1 } else { at.x - 1 }, y: at.y }
  prove if ice.is_closed_in(:player, at) { ice.at(beside) is :ice(:player, _) }
}

spec fn traded(square: Square) -> Square {
  if square is :ice(side, shape) { :ice(side.rival(), shape) } else { square }
}

// A square freezes the same way, whichever of a fern's tips comes first.
pub proof fn order_is_ignored(
  point: Point,
  ours: [Touch],
  theirs: [Touch],
  our_shuffle: [Touch],
  their_shuffle: [Touch],
) {
  require is_permutation(ours, our_shuffle), is_permutation(theirs, their_shuffle)

  claim settle(point, ours, theirs) == settle(point, our_shuffle, their_shuffle)
}
