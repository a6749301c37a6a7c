// One night's duel: the wall, and the two decks that are hidden from each other.
import random
import ./breath { Breath }
import ./canvas { Side }
import ./computer { Level }
import ./deck { Deck, Hand, Move }
import ./grid { Point, height }
import ./growth
import ./rules { Edit, steps_per_night }
import ./wall { Wall }

pub type Game { pub readonly wall: Wall, level: Level, player_deck: Deck, computer_deck: Deck }
  claim every method { @wall.canvas.keeps_ice_of(old @wall.canvas) }
  claim every method { @level == old @level }

  // Neither deck runs out before sunrise.
  claim min(@player_deck.draws_left(), @computer_deck.draws_left()) >= steps_per_night - @wall.step

// What each side played. A side whose fern has no living tips plays nothing.
pub data Round { player: Edit?, computer: Edit? }

// The stems start near the middle row, so that they'll meet, and the breath lies beside their way.
pub fn Game.new(seed: Int, level: Level) -> Game {
  claim result.level == level

  var rng = random.new(seed)
  root_row = height / 2 + rng.between(-2, 2)
  offset = rng.between(3, 4) * if rng.chance(0.5) { 1 } else { -1 }
  warmth = Breath { center: Point { x: rng.between(6, 11), y: root_row + offset } }
  Game {
    wall: Wall(root_row, warmth),
    level,
    player_deck: Deck(edit rng),
    computer_deck: Deck(edit rng),
  }
}

pub fn Game.player_hand(self) -> Hand { @player_deck.hand }

// Both sides choose before either edit is made, and then both ferns grow.
pub fn Game.play(edit self, move: Move?) -> Round {
  require not @wall.is_sunrise()

  // The computer's card comes from its own hand, and doesn't depend on the player's move.
  claim result.computer
    == (old self).computer_move().map(own => own.edit_from((old @computer_deck).hand))
  claim result.player == move.map(own => own.edit_from((old @player_deck).hand))

  // Each card is spent from the deck of the side that played it.
  claim if result.player is some(change) { (old @player_deck).hand.has(change.card) }
  claim if result.computer is some(change) { (old @computer_deck).hand.has(change.card) }
  claim @player_deck.has_spent(old @player_deck, result.player?.card)
  claim @computer_deck.has_spent(old @computer_deck, result.computer?.card)

  // The computer plays for as long as its fern lives, and searches this wall at the night's level.
  claim (result.computer is not none) == (old @wall).is_alive(:computer)
  claim before computer.choose(tent, side, hand, level) {
    identical(tent, old @wall)
      and side is :computer
      and hand == (old @computer_deck).hand
      and level == old @level
  }

  // It plays the move that the search found.
  claim if result.computer is some(change) {
    last computer.choose returned found and change == found.edit_from((old @computer_deck).hand)
  }

  // The cards that are announced are the only edits, and the ferns grow by the edited rules.
  spec earlier = old @wall
  claim @wall.fern(:player).rules
    .is_edit_of(earlier.fern(:player).rules, result.player, earlier.step)
  claim @wall.fern(:computer).rules
    .is_edit_of(earlier.fern(:computer).rules, result.computer, earlier.step)
  claim growth.is_step(earlier.with_rules_of(@wall), @wall)

  // A fern that has died stays dead.
  claim every side: Side { earlier.is_alive(side) or not @wall.is_alive(side) }

  reply = @computer_move()
  round = Round {
    player: spend(edit @player_deck, move),
    computer: spend(edit @computer_deck, reply),
  }

  if round.player is some(change) { @wall.apply(:player, change) }
  if round.computer is some(change) { @wall.apply(:computer, change) }
  @wall.grow()
  round
}

fn Game.computer_move(self) -> Move? {
  require not @wall.is_sunrise()

  if not @wall.is_alive(:computer) { return none }
  computer.choose(@wall, :computer, @computer_deck.hand, @level)
}

// Neither the player's hand nor the order of either pile affects the computer's move.
pub proof fn hidden_cards_are_ignored(one: Game, other: Game) {
  require identical(one.wall, other.wall), one.level == other.level
  require one.computer_deck.hand == other.computer_deck.hand, not one.wall.is_sunrise()

  claim one.computer_move() == other.computer_move()
}

fn spend(edit cards: Deck, move: Move?) -> Edit? {
  proved require cards.draws_left() > 0

  chosen = try move
  Edit { card: cards.play(chosen.slot), kind: chosen.kind }
}
