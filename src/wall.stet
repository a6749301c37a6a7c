// All that both players can see: the ice, the breath, and each fern's tips, rules and buds.
import ./breath { Breath }
import ./budding { Bud }
import ./canvas { Canvas, Side, Touch }
import ./fern { Fern, Shoot, Surroundings, Tip }
import ./grid { Heading, Point, Row, height, width }
import ./growth
import ./moves { Move }
import ./rules { CardPlay, Rulebook, Step, steps_per_night }

part proofs/wall

pub type Wall {
  pub readonly canvas: Canvas,
  pub readonly breath: Breath,
  pub readonly step: Step = 0,
  player: Fern,
  computer: Fern,
}
  claim every method { @canvas.keeps_ice_of(old @canvas) }

  // No pinhole frosts over before the last step has grown.
  claim every method {
    if (old @canvas).is_unfrosted() and @step < steps_per_night { @canvas.is_unfrosted() }
  }

  // A bud that's spent never comes back.
  claim every method {
    @player.buds <= old @player.buds and @computer.buds <= old @computer.buds
  }

  // No tip is ever alive on a contested square, on the other fern's ice or on bare canvas.
  claim every tip in @player.tips { @canvas.at(tip.at) is :ice(:player, _) }
  claim every tip in @computer.tips { @canvas.at(tip.at) is :ice(:computer, _) }

  // Nor is one ever alive in warm breath.
  claim every tip in @player.tips + @computer.tips { not @breath.warms(tip.at, @step) }

  // No tip is older than the night.
  claim every tip in @player.tips + @computer.tips { tip.age <= @step }

// The player's fern starts on the left edge, and the computer's opposite it.
pub fn Wall.new(root_row: Row, warmth: Breath) -> Wall {
  claim every side: Side { result.fern(side).buds == 2 }
  claim result.canvas.is_unfrosted()
  claim result.canvas.is_ice_of(:player, Point { x: 0, y: root_row })
  claim result.canvas.is_ice_of(:computer, Point { x: width - 1, y: height - 1 - root_row })

  left = Point { x: 0, y: root_row }
  right = left.opposite()
  var roots = Canvas()
  roots.freeze([Touch { at: left, heading: :east }], [Touch { at: right, heading: :west }])
  Wall {
    canvas: roots,
    breath: warmth,
    player: seedling(left, :east, warmth),
    computer: seedling(right, :west, warmth),
  }
}

fn seedling(at: Point, heading: Heading, warmth: Breath) -> Fern {
  Fern { rules: Rulebook(), tips: fern.in_the_cold([Tip { at, heading, kind: :stem }], warmth, 0) }
}

pub fn Wall.fern(self, side: Side) -> read Fern {
  match side {
    :player => @player
    :computer => @computer
  }
}

pub fn Wall.is_alive(self, side: Side) -> Bool {
  // One tip of any kind is enough, whatever has become of the other fern.
  claim result == if side is :player { @player.tips.size > 0 } else { @computer.tips.size > 0 }

  not @fern(side).tips.is_empty()
}

// A side that's out makes no more moves tonight.
pub fn Wall.is_out(self, side: Side) -> Bool {
  claim result == (@fern(side).tips.size + @fern(side).buds == 0)

  not @is_alive(side) and @fern(side).buds == 0
}

pub fn Wall.is_sunrise(self) -> Bool { @step == steps_per_night }

// The side with more ice, or none if they're level.
pub fn Wall.leader(self) -> Side? {
  claim every side: Side {
    (result == side) == (@canvas.coverage(side) > @canvas.coverage(side.rival()))
  }

  lead = @canvas.coverage(:player) - @canvas.coverage(:computer)
  if lead > 0 { :player } else if lead < 0 { :computer } else { none }
}

pub fn Wall.apply(edit self, side: Side, play: CardPlay) {
  claim @fern(side).rules.rule(play.kind).obeys(play.card, @step)
  claim @fern(side.rival()) == (old self).fern(side.rival())

  // A card never places ice.
  claim @canvas == old @canvas

  // Nor does it change anything else but rules.
  claim identical(self, (old self).with_rules_of(self))

  match side {
    :player => @player.rules.apply(play, @step)
    :computer => @computer.rules.apply(play, @step)
  }
}

pub fn Wall.wake(edit self, side: Side, bud: Bud) {
  proved require budding.is_allowed(self, side, bud.at)
  claim moves.has_made(@fern(side), (old self).fern(side), :bud(bud), @step)
  claim @fern(side.rival()) == (old self).fern(side.rival())

  // A bud places no ice, and changes no square.
  claim @canvas == old @canvas

  edit plant = if side is :player { @player } else { @computer }
  plant.buds -= 1
  plant.tips.push(Tip { at: bud.at, heading: bud.heading, kind: :stem })
}

pub fn Wall.perform(edit self, side: Side, move: Move) {
  proved require if move is :bud(bud) { budding.is_allowed(self, side, bud.at) }

  match move {
    :card(play) => @apply(side, play)
    :bud(bud) => @wake(side, bud)
  }
}

// Makes both sides' moves, and then grows both ferns.
pub fn Wall.play_round(edit self, ours: Move?, theirs: Move?) {
  require not @is_sunrise()
  proved require if ours is some(:bud(bud)) { budding.is_allowed(self, :player, bud.at) }
  proved require if theirs is some(:bud(bud)) { budding.is_allowed(self, :computer, bud.at) }
  claim growth.is_round(old self, self, ours, theirs)

  if ours is some(move) { @perform(:player, move) }
  if theirs is some(move) { @perform(:computer, move) }
  prove @is_after(old self, ours, theirs)  // This is the wall that `is_round` calls `moved`.
  @grow()
}

// Grows both ferns by one step. The pinholes frost over as part of the last one, so every look
// ahead that reaches sunrise has them too.
pub fn Wall.grow(edit self) {
  require not @is_sunrise()
  claim growth.is_step(old self, self)

  // Where the breath is warm, no ice forms and no tip is left.
  claim every point: Point {
    if @breath.warms(point, old @step) { @canvas.at(point) == (old @canvas).at(point) }
  }

  claim every tip in @player.tips + @computer.tips { not @breath.warms(tip.at, old @step) }

  step = @step
  @grow_tips()
  if @is_sunrise() { @canvas.frost_pinholes(@breath, step) }
}

// Nothing freezes until every tip has chosen its squares.
fn Wall.grow_tips(edit self) {
  require not @is_sunrise()
  claim growth.has_grown(old self, self)
  claim if (old @canvas).is_unfrosted() { @canvas.is_unfrosted() }
  claim @canvas.is_shared_out(
    old @canvas,
    fern.touches((old self).shoots(:player)),
    fern.touches((old self).shoots(:computer)),
  )

  (ours, theirs) = (@shoots(:player), @shoots(:computer))
  @canvas.freeze(fern.touches(ours), fern.touches(theirs))
  our_tips = fern.survivors(ours, :player, @canvas)
  their_tips = fern.survivors(theirs, :computer, @canvas)

  // The breath swells or shrinks with the step, before anyone chooses another card.
  @step += 1
  @player.tips = fern.in_the_cold(our_tips, @breath, @step)
  @computer.tips = fern.in_the_cold(their_tips, @breath, @step)

  proof winners_survive(old self, :player, ours, theirs, @canvas, our_tips)
  proof winners_survive(old self, :computer, theirs, ours, @canvas, their_tips)
  prove growth.has_right_ice(old self, self)
}

fn Wall.shoots(self, side: Side) -> List<Shoot> {
  @fern(side).shoots(Surroundings { canvas: @canvas, breath: @breath, step: @step })
}

// Grows for this many steps, or until sunrise if that comes first.
pub fn Wall.grow_for(edit self, steps: Int) {
  for _ in 0..steps {
    if @is_sunrise() { return }
    @grow()
  }
}

// The wall as it would be this many steps after one move, if neither side made another.
pub fn Wall.forecast(self, side: Side, move: Move, steps: Int) -> Wall {
  proved require if move is :bud(bud) { budding.is_allowed(self, side, bud.at) }

  var future = copy self
  future.perform(side, move)
  future.grow_for(steps)
  future
}

// This wall, with both ferns' rules taken from another.
pub spec fn Wall.with_rules_of(self, other: Wall) -> Wall {
  Wall {
    ..self,
    player: Fern { ..@player, rules: other.player.rules },
    computer: Fern { ..@computer, rules: other.computer.rules },
  }
}

// This wall is `earlier` once these moves have taken effect, and before anything grows.
pub spec fn Wall.is_after(self, earlier: Wall, ours: Move?, theirs: Move?) -> Bool {
  (@canvas, @breath, @step) == (earlier.canvas, earlier.breath, earlier.step)
    and moves.has_made(@player, earlier.player, ours, @step)
    and moves.has_made(@computer, earlier.computer, theirs, @step)
}
