// What a side does with its step: it plays a card, or buds.
import ./budding { Bud, Refusal }
import ./canvas { Side }
import ./deck { Hand, Move }
import ./rules { Edit }
import ./wall { Wall }

// What a side decides in private, where a card is a place in its hand.
pub type Choice = card(Move) | bud(Bud)

// What both sides then see it do.
pub type Action = card(Edit) | bud(Bud)

pub spec fn Choice.is_legal(self, tent: Wall, side: Side) -> Bool {
  match self {
    :card(_) => tent.fern(side).tips.size > 0
    :bud(bud) => budding.is_allowed(tent, side, bud.at)
  }
}

pub fn Choice.refusal(self, tent: Wall, side: Side) -> Refusal? {
  claim (result is none) == @is_legal(tent, side)

  match self {
    :card(_) => if tent.is_alive(side) { none } else { :must_bud }
    :bud(bud) => budding.refusal_at(tent, side, bud.at)
  }
}

pub fn Choice.action_from(self, hand: Hand) -> Action {
  match self {
    :card(move) => :card(move.edit_from(hand))
    :bud(bud) => :bud(bud)
  }
}

pub spec fn edit_in(action: Action?) -> Edit? {
  if action is some(:card(change)) { change } else { none }
}

pub spec fn bud_in(action: Action?) -> Bud? {
  if action is some(:bud(bud)) { bud } else { none }
}
