// The blocks of lines that the game prints. None of them ends with a newline.
import ./budding { buds_per_night }
import ./canvas { Side }
import ./deck { Hand }
import ./game { Round }
import ./grid { height, width }
import ./moves { Move }
import ./outlook { Outlook, listed_buds, preview_steps }
import ./picture { Ink }
import ./rules { Kind, steps_per_night }
import ./wall { Wall }
import ./wording

const legend = """
  Your ice: ── │ / \\ ┼   The computer's: ══ ║ // \\\\ ╬   Neither's: ><
  Your tips: S→ F→ N→    The computer's: s← f← n←       Warm breath: ~~
  """

pub fn welcome(seed: Int) -> Text {
  """
    FROST ON THE TENT WALL (seed {seed})
    Your fern grows from the left. Cover more of the wall than the computer's by
    sunrise. Each card changes how all your stems, fronds or needles behave.
    {legend}
    """
}

pub fn help() -> Text {
  """
    In each step you play a card on one kind of your tips, the computer does the
    same, and both ferns grow. The side with more ice after {steps_per_night} steps wins.

    Stems (S) fork into fronds, and grow until something stops them. Fronds (F) fork
    into needles, and last for 7 steps. Needles (N) fork into single squares of ice,
    and last for 3 steps. Each kind has one way to grow, one to turn and one to
    fork. A card replaces one of the three, for living tips and those still to come.
    Below the wall, "3 dash, plume in 1" means that 3 tips of that kind are living,
    that they dash, and that they'll fork in the step after this one.

    A tip dies where it meets any ice, a seam, another tip or fork, the edge or warm
    breath. No tip or fork can grow diagonally between two frozen squares that touch
    at a corner, whoever's they are, even if they're seams. A tip that tries dies.
    Breath swells and shrinks every 4 steps, and kills any tip that it swells over.
    It's drawn as the coming step will find it. Your warm ice has a ~, as in │~.
    A square that both ferns reach at once goes to neither. It's a seam for good.
    A dash touches both squares at once, even beyond a seam that forms in that step.

    Each side has {buds_per_night} buds a night. When you have no stem, you may bud in place of
    a card, and with no tips you must. A bud wakes a stem on your own cold ice with
    no tip on it, and it obeys your stems' rule at once. Name a row (a to q), a
    column (1 to 29) and a direction (n, ne, e, se, s, sw, w or nw).

    A pinhole is a bare square with one fern's ice above, below, left and right, or
    on each side that it has at an edge. At sunrise, after the last step has grown,
    it frosts over and counts for that fern: * is yours, and ** the computer's.

    {legend}

      2 stems       play your second card on your stems (or just 2s)
      try 2 stems   see where that would lead in {preview_steps} steps, without playing it
      bud k9 ne     wake a stem on k9, heading north-east (or try bud k9 ne)
      bud           list your {listed_buds} best buds, with the ice that try would show
      look          show the wall and your hand again
      quit          leave the tent
    """
}

pub fn turn(tent: Wall, hand: Hand, ink: Ink) -> Text {
  title = "{wording.clock(tent.step)}, step {tent.step + 1} of {steps_per_night}. {score(tent)}"
  var lines: List<Text> = ["", title]
  lines += picture.draw_labeled(tent, ink)
  lines.push(rule_row("", "Your tips", "The computer's"))
  for kind in Kind.all {
    lines.push(rule_row("{kind.name}s", habits(tent, :player, kind), habits(tent, :computer, kind)))
  }

  // The buds share a line, so that the opening leaves room to type on a terminal of 37.
  buds = "Buds: you {tent.fern(:player).buds}, the computer {tent.fern(:computer).buds}."
  lines.push("{"Your hand".pad_end(computer_column)}{buds}")
  for slot, card in hand {
    lines.push("  {slot + 1}  {wording.card_name(card).pad_end(12)}{wording.card_effect(card)}")
  }

  lines.push(prompt(tent))
  lines.join("\n")
}

fn prompt(tent: Wall) -> Text {
  if budding.refusal(tent, :player) is not none {
    `Play a card on a kind ("2 stems"), test it ("try 2 stems"), or type "help".`
  } else if tent.is_alive(:player) {
    `Play a card ("2 stems"), test it ("try 2 stems"), or type "bud" or "help".`
  } else {
    `Wake a stem ("bud k9 ne"), test it ("try bud k9 ne"), or type "bud" or "help".`
  }
}

pub fn preview(move: Move, future: Wall, ink: Ink) -> Text {
  premise = match move {
    :card(play) => "If you played {wording.card_play_name(play)}, and no other rule changed,"
    :bud(bud) => "If you budded at {wording.bud_name(bud)}, and no rule changed,"
  }

  var lines: List<Text> = ["", "{premise} then at {wording.clock(future.step)}:"]
  lines += picture.draw_labeled(future, ink)
  lines.push("{score(future)} You haven't played yet.")
  lines.join("\n")
}

pub fn bud_list(outlooks: [Outlook]) -> Text {
  lines = outlooks.map(one => {
    "bud {wording.bud_name(one.bud)}: you {one.ours}, the computer {one.theirs}"
  })

  lines.join("\n")
}

fn score(tent: Wall) -> Text {
  "Ice: you {tent.canvas.coverage(:player)}, the computer {tent.canvas.coverage(:computer)}."
}

// This leaves room for the longest rule on a line of 80.
const computer_column = 43

// If the player's rule runs into the computer's column, the computer's goes on the next line.
fn rule_row(label: Str, ours: Str, theirs: Str) -> Text {
  left = "{label.pad_end(7)} {ours}"
  if left.size < computer_column {
    "{left.pad_end(computer_column)}{theirs}"
  } else {
    "{left}\n{" ".repeat(computer_column)}{theirs}"
  }
}

fn habits(tent: Wall, side: Side, kind: Kind) -> Text {
  fern = tent.fern(side)
  living = fern.tips.count(tip => tip.kind == kind)
  "{living} {wording.summary(fern.rules.rule(kind), tent.step)}"
}

pub fn plays(round: Round) -> List<Text> {
  var lines = List<Text>()
  match round.player {
    some(:card(play)) => lines.push("You play {wording.card_play_name(play)}.")
    some(:bud(bud)) => lines.push("You bud at {wording.bud_name(bud)}.")
    none => {}
  }

  match round.computer {
    some(:card(play)) => lines.push("The computer plays {wording.card_play_name(play)}.")
    some(:bud(bud)) => lines.push("The computer buds at {wording.bud_name(bud)}.")
    none => {}
  }

  lines
}

pub fn sunrise(tent: Wall, ink: Ink) -> Text {
  var lines: List<Text> = ["", "{wording.clock(tent.step)}. SUNRISE"]
  lines += picture.draw(tent, ink)
  (ours, theirs) = (tent.canvas.pinhole_count(:player), tent.canvas.pinhole_count(:computer))
  lines.push("Pinholes: you {ours}, the computer {theirs}.")
  lines.push("Your fern:       {coverage(tent.canvas.coverage(:player))}")
  lines.push("The computer's:  {coverage(tent.canvas.coverage(:computer))}")
  lines.push(verdict(tent.leader()))
  lines.join("\n")
}

fn coverage(squares: Size) -> Text {
  percent = F64(100 * squares) / F64(width * height)
  "{squares.with_noun("square", "squares")}, {percent.to_fixed(1)}% of the wall"
}

table verdict(winner: Side?) -> Str {
  some(:player)   => "The first light falls on your fern. You win!"
  some(:computer) => "The first light falls on the other fern. The computer wins."
  none            => "The first light falls on both alike. It's a draw."
}
