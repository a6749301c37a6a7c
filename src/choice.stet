// What a side does with its step: it plays a card, or buds.
import ./budding { Bud, Refusal }
import ./canvas { Side }
import ./deck { Hand, Move }
import ./fern { Fern, Tip }
import ./rules { Edit, Step }
import ./wall { Wall }

// What a side decides in private, where a card is a place in its hand.
pub type Choice = card(Move) | bud(Bud)

// What both sides then see it do.
pub type Action = card(Edit) | bud(Bud)

pub spec fn Choice.is_legal(self, tent: Wall, side: Side) -> Bool {
  match self {
    :card(_) => tent.fern(side).tips.size > 0
    :bud(bud) => budding.is_allowed(tent, side, bud.at)
  }
}

pub fn Choice.refusal(self, tent: Wall, side: Side) -> Refusal? {
  claim (result is none) == @is_legal(tent, side)

  match self {
    :card(_) => if tent.is_alive(side) { none } else { :must_bud }
    :bud(bud) => budding.refusal_at(tent, side, bud.at)
  }
}

pub fn Choice.action_from(self, hand: Hand) -> Action {
  match self {
    :card(move) => :card(move.edit_from(hand))
    :bud(bud) => :bud(bud)
  }
}

pub spec fn edit_in(action: Action?) -> Edit? {
  if action is some(:card(change)) { change } else { none }
}

// A card changes one rule, and a bud is spent to add one stem. Neither changes anything else.
pub spec fn has_made(plant: Fern, earlier: Fern, action: Action?, step: Step) -> Bool {
  if not plant.rules.is_edit_of(earlier.rules, edit_in(action), step) { return false }
  some(:bud(bud)) = action else return plant.tips == earlier.tips and plant.buds == earlier.buds
  stem = Tip { at: bud.at, heading: bud.heading, kind: :stem, age: 0 }
  plant.tips == earlier.tips + [stem] and plant.buds == earlier.buds - 1
}
