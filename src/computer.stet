// The computer's choice of move. It's given only the wall and its own hand.
import ./budding
import ./canvas { Side }
import ./deck { Hand, PrivateCardPlay, Slot, hand_size }
import ./grid { Point }
import ./moves { PrivateMove }
import ./rules { Kind, steps_per_night }
import ./wall { Wall }

// It tries every run of `edits` cards from its hand, and judges the wall after `steps` steps.
pub table Level | edits: Int | steps: Int {
  drowsy        | 1          | 3
  awake         | 2          | 4
  sharp         | 3          | 7
}

// Roughly how many more squares a living tip will win in each step to come, in quarters.
table promise(kind: Kind) -> Int {
  :stem   => 3
  :frond  => 1
  :needle => 0
}

// It supposes that the other side makes no move. Of equal choices, it takes the first.
pub fn choose(tent: Wall, side: Side, hand: Hand, level: Level) -> PrivateMove? {
  require not tent.is_sunrise()

  // Its choice is legal, and it only passes if none is.
  claim if result is some(private_move) { private_move.is_legal(tent, side) }
  claim if tent.is_alive(side) { result is not none }
  claim every at: Point {
    if budding.is_allowed(tent, side, at) { result is not none }
  }

  // The cards come first, so that a bud has to score strictly more than any plan.
  options = card_options(tent, Search { side, hand, level }) + bud_options(tent, side, level)
  options.max_by(option => option.score)?.private_move
}

data Option { private_move: PrivateMove, score: Int }

fn card_options(tent: Wall, search: Search) -> List<Option> {
  require not tent.is_sunrise()
  claim every option in result { option.private_move.is_legal(tent, search.side) }
  claim if tent.is_alive(search.side) { result.size > 0 }

  if not tent.is_alive(search.side) { return [] }
  openings = card_plays(used: [])
  prove openings.has(PrivateCardPlay { slot: 0, kind: :stem })
  openings.map(private_play => Option {
    private_move: :card(private_play),
    score: search.value(tent, private_play, used: []),
  })
}

fn bud_options(tent: Wall, side: Side, level: Level) -> List<Option> {
  claim every option in result { option.private_move.is_legal(tent, side) }
  claim every at: Point {
    if budding.is_allowed(tent, side, at) { result.size > 0 }
  }

  budding.allowed_buds(tent, side).map(bud => Option {
    private_move: :bud(bud),
    score: judge(tent.forecast(side, :bud(bud), level.steps), side),
  })
}

fn card_plays(used: [Slot]) -> List<PrivateCardPlay> {
  claim every private_play: PrivateCardPlay {
    result.has(private_play) == not used.has(private_play.slot)
  }

  var found = List<PrivateCardPlay>()
  for slot in 0..hand_size {
    if used.has(slot) { continue }
    for kind in Kind.all { found.push(PrivateCardPlay { slot, kind }) }
  }

  found
}

data Search { side: Side, hand: Hand, level: Level }

// The best score that can follow from this card, when the `used` cards were played before it.
fn Search.value(self, before: Wall, private_play: PrivateCardPlay, used: [Slot]) -> Int {
  require not before.is_sunrise()

  // No plan plays one card twice.
  proved require not used.has(private_play.slot)

  var tent = copy before
  tent.apply(@side, private_play.revealed(@hand))
  tent.grow()

  played = used + [private_play.slot]
  if played.size == @level.edits or tent.is_sunrise() {
    tent.grow_for(@level.steps - played.size)
    return judge(tent, @side)
  }

  card_plays(played).map(next => @value(tent, next, played)).max()
    else panic("a search leaves a card")
}

fn judge(tent: Wall, side: Side) -> Int { prospects(tent, side) - prospects(tent, side.rival()) }

// A guess at a side's coverage at sunrise, in quarters of a square. At sunrise it's exact.
fn prospects(tent: Wall, side: Side) -> Int {
  growth = tent.fern(side).tips.sum(tip => promise(tip.kind))
  4 * tent.canvas.coverage(side) + growth * (steps_per_night - tent.step)
}
