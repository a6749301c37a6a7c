// One player's cards.
import random
import ./rules { Card, CardPlay, Kind, steps_per_night }

pub const hand_size = 4

pub type Hand = [Card; hand_size]
pub type Slot = Int where 0 <= it < hand_size

// This names a place in the hand and not a card, so nobody can play a card that they don't hold.
pub data PrivateCardPlay { slot: Slot, kind: Kind }

pub fn PrivateCardPlay.revealed(self, hand: Hand) -> CardPlay {
  CardPlay { card: hand[@slot], kind: @kind }
}

// Each card, and how many of it a deck has. There are enough to refill a hand all night.
pub const contents: [(Card, Int)] = [
  (:grow(:dash), 3),
  (:grow(:stretch), 2),
  (:grow(:pause), 1),
  (:turn(:straight), 3),
  (:turn(:curl_left), 2),
  (:turn(:curl_right), 2),
  (:fork(:feather), 1),
  (:fork(:plume), 2),
  (:fork(:cross), 2),
  (:fork(:star), 1),
  (:fork(:split), 3),
]

const unshuffled: List<Card> = contents.flat_map(((card, copies)) => List.filled(copies, card))

pub type Deck { pub readonly hand: Hand, pile: List<Card> }

pub spec fn Deck.draws_left(self) -> Int { @pile.size }

// How many copies of this card are still in the hand or the pile.
pub spec fn Deck.copies(self, card: Card) -> Int { @hand.count_of(card) + @pile.count_of(card) }

// The card that was played has gone, and no other has been gained or lost.
pub spec fn Deck.has_spent(self, earlier: Deck, played: Card?) -> Bool {
  every card: Card { @copies(card) == earlier.copies(card) - Int(played == card) }
}

pub fn Deck.new(edit rng: random.Rng) -> Deck {
  claim result.draws_left() >= steps_per_night

  var cards = copy unshuffled
  rng.shuffle(edit cards)
  Deck { hand: [cards[0], cards[1], cards[2], cards[3]], pile: cards[hand_size..] }
}

// Takes a card from the hand, and draws another into its place.
pub fn Deck.play(edit self, slot: Slot) -> Card {
  proved require @draws_left() > 0
  claim result == (old @hand)[slot]
  claim @has_spent(old self, result)

  drawn = @pile.pop() else panic("a deck lasts all night")
  replace(edit @hand[slot], drawn)
}
