// The computer's choice of move. It's given only the wall and its own hand.
import ./budding { Bud }
import ./canvas { Side }
import ./choice { Choice }
import ./deck { Hand, Move, Slot, hand_size }
import ./grid { Heading, Point }
import ./rules { Kind, steps_per_night }
import ./wall { Wall }

// It tries every run of `edits` cards from its hand, and judges the wall after `steps` steps.
pub table Level | edits: Int | steps: Int {
  drowsy        | 1          | 3
  awake         | 2          | 4
  sharp         | 3          | 7
}

// Roughly how many more squares a living tip will win in each step to come, in quarters.
table promise(kind: Kind) -> Int {
  :stem   => 3
  :frond  => 1
  :needle => 0
}

// It supposes that the other side makes no move. Of equal choices, it takes the first.
pub fn choose(tent: Wall, side: Side, hand: Hand, level: Level) -> Choice? {
  require not tent.is_sunrise()

  // Its choice is legal, and it only passes if none is.
  claim if result is some(chosen) { chosen.is_legal(tent, side) }
  claim if tent.is_alive(side) { result is not none }
  claim every at: Point {
    if budding.is_allowed(tent, side, at) { result is not none }
  }

  // The cards come first, so that a bud has to score strictly more than any plan.
  options = card_options(tent, Search { side, hand, level }) + bud_options(tent, side, level)
  options.max_by(option => option.score)?.choice
}

data Option { choice: Choice, score: Int }

fn card_options(tent: Wall, search: Search) -> List<Option> {
  require not tent.is_sunrise()
  claim every option in result { option.choice.is_legal(tent, search.side) }
  claim if tent.is_alive(search.side) { result.size > 0 }

  if not tent.is_alive(search.side) { return [] }
  openings = moves(used: [])
  prove openings.has(Move { slot: 0, kind: :stem })
  openings.map(move => Option { choice: :card(move), score: search.value(tent, move, used: []) })
}

fn bud_options(tent: Wall, side: Side, level: Level) -> List<Option> {
  claim every option in result { option.choice.is_legal(tent, side) }
  claim every at: Point {
    if budding.is_allowed(tent, side, at) { result.size > 0 }
  }

  var options = List<Option>()
  for at in budding.sites(tent, side) {
    invariant every option in options { option.choice.is_legal(tent, side) }

    for heading in Heading.all {
      bud = Bud { at, heading }
      future = tent.forecast(side, :bud(bud), level.steps)
      options.push(Option { choice: :bud(bud), score: judge(future, side) })
    }
  }

  options
}

fn moves(used: [Slot]) -> List<Move> {
  claim every move: Move { result.has(move) == not used.has(move.slot) }

  var found = List<Move>()
  for slot in 0..hand_size {
    if used.has(slot) { continue }
    for kind in Kind.all { found.push(Move { slot, kind }) }
  }

  found
}

data Search { side: Side, hand: Hand, level: Level }

// The best score that can follow from this move, when the `used` cards were played before it.
fn Search.value(self, before: Wall, move: Move, used: [Slot]) -> Int {
  require not before.is_sunrise()

  // No plan plays one card twice.
  proved require not used.has(move.slot)

  var tent = copy before
  tent.apply(@side, move.edit_from(@hand))
  tent.grow()

  played = used + [move.slot]
  if played.size == @level.edits or tent.is_sunrise() {
    tent.grow_for(@level.steps - played.size)
    return judge(tent, @side)
  }

  moves(played).map(next => @value(tent, next, played)).max() else panic("a search leaves a card")
}

fn judge(tent: Wall, side: Side) -> Int { prospects(tent, side) - prospects(tent, side.rival()) }

// A guess at a side's coverage at sunrise, in quarters of a square. At sunrise it's exact.
fn prospects(tent: Wall, side: Side) -> Int {
  growth = tent.fern(side).tips.sum(tip => promise(tip.kind))
  4 * tent.canvas.coverage(side) + growth * (steps_per_night - tent.step)
}
