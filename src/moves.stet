// A move is what a side does with its step: it plays a card, or buds.
import ./budding { Bud }
import ./canvas { Side }
import ./deck { Hand, PrivateCardPlay }
import ./fern { Fern, Tip }
import ./rules { CardPlay, Step }
import ./wall { Wall }

// A move as both sides see it, once it's made.
pub type Move = card(CardPlay) | bud(Bud)

// A move as a side chooses it, when its card is still just a place in a hidden hand.
pub type PrivateMove = card(PrivateCardPlay) | bud(Bud)

// A card is refused only when the side must bud.
pub type Refusal = must_bud | cannot_bud(budding.Refusal)

pub fn Refusal.advice(self) -> Text {
  match self {
    :must_bud => `You have no tips. Type "bud".`
    :cannot_bud(reason) => reason.advice
  }
}

pub spec fn PrivateMove.is_legal(self, tent: Wall, side: Side) -> Bool {
  match self {
    :card(_) => tent.fern(side).tips.size > 0
    :bud(bud) => budding.is_allowed(tent, side, bud.at)
  }
}

pub fn PrivateMove.refusal(self, tent: Wall, side: Side) -> Refusal? {
  claim (result is none) == @is_legal(tent, side)

  match self {
    :card(_) => if tent.is_alive(side) { none } else { :must_bud }
    :bud(bud) => budding.refusal_at(tent, side, bud.at).map(reason => :cannot_bud(reason))
  }
}

pub fn PrivateMove.revealed(self, hand: Hand) -> Move {
  match self {
    :card(private_play) => :card(private_play.revealed(hand))
    :bud(bud) => :bud(bud)
  }
}

pub spec fn card_play_in(move: Move?) -> CardPlay? {
  if move is some(:card(play)) { play } else { none }
}

// A card changes one rule, and a bud is spent to add one stem. Neither changes anything else.
pub spec fn has_made(plant: Fern, earlier: Fern, move: Move?, step: Step) -> Bool {
  if not plant.rules.is_edit_of(earlier.rules, card_play_in(move), step) { return false }
  some(:bud(bud)) = move else return plant.tips == earlier.tips and plant.buds == earlier.buds
  stem = Tip { at: bud.at, heading: bud.heading, kind: :stem, age: 0 }
  plant.tips == earlier.tips + [stem] and plant.buds == earlier.buds - 1
}
