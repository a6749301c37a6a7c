// One night's duel: the wall, and the two decks that are hidden from each other.
import random
import ./breath { Breath }
import ./budding
import ./canvas { Canvas, Side }
import ./computer { Level }
import ./deck { Deck, Hand }
import ./grid { Point, height, width }
import ./growth
import ./moves { Move, PrivateMove, card_play_in }
import ./rules { CardPlay, steps_per_night }
import ./wall { Wall }

pub type Game { pub readonly wall: Wall, level: Level, player_deck: Deck, computer_deck: Deck }
  claim every method { @wall.canvas.keeps_ice_of(old @wall.canvas) }
  claim every method { @level == old @level }

  // No night has a frosted pinhole before sunrise.
  claim @wall.step == steps_per_night or @wall.canvas.is_unfrosted()

  // Neither deck runs out before sunrise.
  claim min(@player_deck.draws_left(), @computer_deck.draws_left()) >= steps_per_night - @wall.step

  // Each fern has ice on its own edge, which the breath never reaches.
  claim is_rooted(@wall.canvas, :player) and is_rooted(@wall.canvas, :computer)
  claim 6 <= @wall.breath.center.x <= 11

  // The breath is at its smallest in step 0, so these squares are warm all night, and never freeze.
  claim every at: Point {
    if @wall.breath.warms(at, 0) { @wall.canvas.at(at) is :bare }
  }

spec fn is_rooted(ice: Canvas, side: Side) -> Bool {
  edge = if side is :player { 0 } else { width - 1 }
  any at: Point { at.x == edge and ice.is_ice_of(side, at) }
}

// What each side did. A side with neither tips nor buds does nothing.
pub data Round { player: Move?, computer: Move? }

// The stems start near the middle row, so that they'll meet, and the breath lies beside their way.
pub fn Game.new(seed: Int, level: Level) -> Game {
  claim result.level == level
  claim every side: Side { result.wall.fern(side).buds == 2 }

  var rng = random.new(seed)
  root_row = height / 2 + rng.between(-2, 2)
  offset = rng.between(3, 4) * if rng.chance(0.5) { 1 } else { -1 }
  warmth = Breath { center: Point { x: rng.between(6, 11), y: root_row + offset } }
  Game {
    wall: Wall(root_row, warmth),
    level,
    player_deck: Deck(edit rng),
    computer_deck: Deck(edit rng),
  }
}

pub fn Game.player_hand(self) -> Hand { @player_deck.hand }

// Both sides choose before either move takes effect, and then both ferns grow.
pub fn Game.play(edit self, private_move: PrivateMove?) -> Round {
  require not @wall.is_sunrise()
  proved require if private_move is some(:bud(bud)) { budding.is_allowed(@wall, :player, bud.at) }

  // The computer's move comes from its own hand, and doesn't depend on the player's move.
  claim result.computer
    == (old self).computer_move().map(own => own.revealed((old @computer_deck).hand))
  claim result.player == private_move.map(own => own.revealed((old @player_deck).hand))

  // Each card is spent from the deck of the side that played it.
  claim if result.player is some(:card(play)) { (old @player_deck).hand.has(play.card) }
  claim if result.computer is some(:card(play)) { (old @computer_deck).hand.has(play.card) }
  claim @player_deck.has_spent(old @player_deck, card_play_in(result.player)?.card)
  claim @computer_deck.has_spent(old @computer_deck, card_play_in(result.computer)?.card)

  // A bud leaves its side's hand and pile just as they were.
  claim if result.player is some(:bud(_)) { @player_deck == old @player_deck }
  claim if result.computer is some(:bud(_)) { @computer_deck == old @computer_deck }

  // The computer buds under the same rules.
  claim if result.computer is some(:bud(bud)) { budding.is_allowed(old @wall, :computer, bud.at) }

  // The computer moves for as long as it can, and searches this wall at the night's level.
  claim if (old @wall).is_alive(:computer) {
    result.computer is not none
  } else {
    result.computer is not some(:card(_))
  }

  claim every at: Point {
    if budding.is_allowed(old @wall, :computer, at) { result.computer is not none }
  }

  claim before computer.choose(tent, side, hand, level) {
    identical(tent, old @wall)
      and side is :computer
      and hand == (old @computer_deck).hand
      and level == old @level
  }

  // It plays the move that the search found.
  claim if result.computer is some(move) {
    last computer.choose returned some(found) and move == found.revealed((old @computer_deck).hand)
  }

  // The moves that are announced are the only ones, and they're in force as the ferns grow.
  claim growth.is_round(old @wall, @wall, result.player, result.computer)

  // A fern that has died stays dead, unless it spends a bud. `is_round` covers this, but the proof
  // of the loop in `Session.play` needs it spelled out.
  claim every side: Side {
    (old @wall).is_alive(side)
      or not @wall.is_alive(side)
      or @wall.fern(side).buds < (old @wall).fern(side).buds
  }

  reply = @computer_move()
  round = Round {
    player: spend(edit @player_deck, private_move),
    computer: spend(edit @computer_deck, reply),
  }

  @wall.play_round(round.player, round.computer)
  round
}

fn Game.computer_move(self) -> PrivateMove? {
  require not @wall.is_sunrise()

  computer.choose(@wall, :computer, @computer_deck.hand, @level)
}

// Neither the player's hand nor the order of either pile affects the computer's move.
pub proof fn hidden_cards_are_ignored(one: Game, other: Game) {
  require identical(one.wall, other.wall), one.level == other.level
  require one.computer_deck.hand == other.computer_deck.hand, not one.wall.is_sunrise()

  claim one.computer_move() == other.computer_move()
}

// A side that has to bud is never stuck for a square.
pub proof fn forced_bud_has_a_site(night: Game, side: Side) {
  require not night.wall.is_alive(side), night.wall.fern(side).buds > 0

  claim any at: Point { budding.is_allowed(night.wall, side, at) }
}

// No fern ever closes in a square that's warm in the last step, since each has a neighbor that's
// warm all night. So `help` needn't say that a pinhole has to be cold.
pub proof fn warmth_is_never_closed_in(night: Game, side: Side, at: Point) {
  require night.wall.breath.warms(at, steps_per_night - 1)

  claim not night.wall.canvas.is_closed_in(side, at)

  breath.has_warm_neighbor(night.wall.breath, at)
}

fn spend(edit cards: Deck, private_move: PrivateMove?) -> Move? {
  proved require cards.draws_left() > 0

  match try private_move {
    :card(private_play) =>
      :card(CardPlay { card: cards.play(private_play.slot), kind: private_play.kind })
    :bud(bud) => :bud(bud)
  }
}
