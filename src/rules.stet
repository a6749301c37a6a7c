// The rules that tips obey, and the cards that edit them.
import ./grid { Angle }

pub const steps_per_night = 16
pub const pause_steps = 2

// How many steps the ferns have grown.
pub type Step = Int where 0 <= it <= steps_per_night

// A tip is spent once it has grown for its lifetime, in steps.
pub table Kind | lifetime: Int? {
  stem         | none
  frond        | 7
  needle       | 3
}

// A needle's fork is one square of ice with no tip, so that a fern doesn't fill in as a blob.
table offshoot(kind: Kind) -> Kind? {
  :stem   => :frond
  :frond  => :needle
  :needle => none
}

pub type Growth = creep | dash | stretch | pause

pub table Turn | angle: Angle | period: Int {
  straight     | 0            | 1
  curl_left    | -1           | 3
  curl_right   | 1            | 3
}

pub table Fork | angles: [Angle] | period: Int {
  single       | []              | 1
  feather      | [-1, 1]         | 4
  plume        | [-1, 1]         | 2
  cross        | [-2, 2]         | 3
  star         | [-2, -1, 1, 2]  | 5
  split        | [-1, 1]         | 5
}

pub type Card = grow(Growth) | turn(Turn) | fork(Fork)

// A card, and the kind of tip whose rule it edits.
pub data CardPlay { card: Card, kind: Kind }

// Each part keeps time from the step at which it was set, so that a card takes effect at once.
pub data Rule {
  growth: Growth = :creep,
  growth_from: Step = 0,
  turn: Turn = :straight,
  turn_from: Step = 0,
  fork: Fork = :single,
  fork_from: Step = 0,
}

// How many squares a tip grows in this step.
pub fn Rule.pace(self, step: Step) -> Int {
  match @growth {
    :creep | :stretch => 1
    :dash => 2
    :pause => if step < @growth_from + pause_steps { 0 } else { 1 }
  }
}

pub fn Rule.lifetime(self, kind: Kind) -> Int? {
  usual = try kind.lifetime
  if @growth is :stretch { 2 * usual } else { usual }
}

pub fn Rule.steps_to_turn(self, step: Step) -> Int { (@turn_from - step).floor_mod(@turn.period) }

pub fn Rule.steps_to_fork(self, step: Step) -> Int { (@fork_from - step).floor_mod(@fork.period) }

pub fn Rule.bend(self, step: Step) -> Angle {
  if @steps_to_turn(step) == 0 { @turn.angle } else { 0 }
}

pub fn Rule.is_forking(self, step: Step) -> Bool { @steps_to_fork(step) == 0 }

// The kind of tip that a fork of `parent` makes.
pub fn Rule.child(self, parent: Kind) -> Kind? {
  if @fork is :split { parent } else { offshoot(parent) }
}

// One fern's rules, in the order of Kind's cases.
pub type Rulebook { rules: [Rule; 3] }

// Left alone, these rules draw a plain fern.
pub fn Rulebook.new() -> Rulebook {
  stem = Rule { fork: :feather, fork_from: 1 }
  frond = Rule { fork: :feather, fork_from: 3 }
  Rulebook { rules: [stem, frond, Rule {}] }
}

pub fn Rulebook.rule(self, kind: Kind) -> Rule { @rules[Int(kind)] }

// The rule does what the card says in this very step.
pub spec fn Rule.obeys(self, card: Card, step: Step) -> Bool {
  match card {
    :grow(:pause) => @pace(step) == 0
    :grow(:dash) => @pace(step) == 2
    :grow(growth) => @growth == growth and @pace(step) == 1
    :turn(turn) => @turn == turn and @bend(step) == turn.angle
    :fork(fork) => @fork == fork and @is_forking(step)
  }
}

// The two parts that the card doesn't name are as they were, and so are their rhythms.
spec fn Rule.keeps_rest_of(self, earlier: Rule, card: Card) -> Bool {
  (card is :grow(_) or (@growth, @growth_from) == (earlier.growth, earlier.growth_from))
    and (card is :turn(_) or (@turn, @turn_from) == (earlier.turn, earlier.turn_from))
    and (card is :fork(_) or (@fork, @fork_from) == (earlier.fork, earlier.fork_from))
}

// The card, if there is one, is in force in this very step, and no other rule has changed.
pub spec fn Rulebook.is_edit_of(self, earlier: Rulebook, played: CardPlay?, step: Step) -> Bool {
  every kind: Kind {
    if played is some(play) and play.kind == kind {
      @rule(kind).obeys(play.card, step)
        and @rule(kind).keeps_rest_of(earlier.rule(kind), play.card)
    } else {
      @rule(kind) == earlier.rule(kind)
    }
  }
}

pub fn Rulebook.apply(edit self, play: CardPlay, step: Step) {
  claim @is_edit_of(old self, play, step)

  edit rule = @rules[Int(play.kind)]
  rule = match play.card {
    :grow(growth) => Rule { ..rule, growth, growth_from: step }
    :turn(turn) => Rule { ..rule, turn, turn_from: step }
    :fork(fork) => Rule { ..rule, fork, fork_from: step }
  }
}
