import ./budding { Bud }
import ./canvas { Side }
import ./choice { Action }
import ./computer { Level }
import ./deck { Move }
import ./reading {
  check_fit, mark_at, our_pinhole, our_strokes, our_warm_strokes, squares_marked, their_pinhole,
  their_strokes,
}
import ./rules { Edit, Kind }
import ./wall { Wall }
import ./wording

// This card, or if the player has no tips, a careless bud that runs off the top of the wall.
fn Session.card_or_bud(self, move: Move) -> Text {
  if @night.wall.is_alive(:player) { return typed(move) }
  "bud {wording.bud_name(Bud { at: budding.sites(@night.wall, :player)[0], heading: :north })}"
}

test "the player is asked for a move only while they have a tip or a bud" {
  var early_endings = 0
  for seed in 0..20 {
    var duel = Session(Game(seed, :drowsy))
    while not duel.is_over() {
      expect duel.night.wall.is_alive(:player) or duel.night.wall.fern(:player).buds > 0
      line = duel.card_or_bud(Move { slot: 0, kind: :stem })
      reply = duel.answer(line)
      expect reply.contains("SUNRISE") == duel.is_over()
      if reply.contains("Your last tip has died") { early_endings += 1 }
    }
  }

  expect early_endings > 0
}

test "no card is taken once the breath has swelled over the last tip" {
  var duel = after(825, "3f 4n 1f 3f 1n")
  expect duel.answer("2s").starts_with("You play ")
  expect duel.answer("2s") == `You have no tips. Type "bud".`
}

test "a turn shows both plays, both ferns' rules and the player's hand" {
  var duel = after(7, "")
  expect duel.look().contains("\n  1  plume       fork at 45°")
  reply = duel.answer("1 s")
  expect reply.starts_with("You play plume on stems.\nThe computer plays split on stems.\n")
  expect reply.contains("\nstems   1 creep, plume in 1                3 creep, split in 4\n")
  expect reply.contains("\n  1  split ")
}

test "the table of rules fits the terminal when both ferns are busy" {
  shown = after(2787, "1s 4f 3s 1f 1f 3s 1n 3s 3s").look()
  expect shown.contains("10 stretch, right in 1, feather in 2")
  expect shown.contains("14 stretch, right in 1, feather in 2")
  check_fit(shown)
}

test "trying a card looks ahead and plays nothing" {
  var duel = after(7, "")
  reply = duel.answer("try 1 s")
  expect reply.contains("If you played plume on stems, and no other rule changed, then at 00:00:")

  // A root, 4 squares of stem, two fronds of 4 and two of 2, and 2 needles on each frond.
  expect reply.contains("Ice: you 25, the computer 15.")
  expect duel.night == Game(7, :awake)
}

fn typed(move: Move) -> Text { "{move.slot + 1} {move.kind.name}" }

fn drawing(tent: Wall) -> Text { picture.draw_labeled(tent, :plain).join("\n") }

fn ice(tent: Wall) -> Text {
  "Ice: you {tent.canvas.coverage(:player)}, the computer {tent.canvas.coverage(:computer)}."
}

test "a try shows the wall four steps after that card, or at sunrise" (
  seed: Int,
  turns: [(Move, Move); 16],
) {
  var night = Game(seed, :drowsy)
  for (tried, played) in turns {
    var future = copy night.wall
    future.apply(:player, Edit { card: night.player_hand()[tried.slot], kind: tried.kind })
    for _ in 0..min(4, 16 - night.wall.step) { future.grow() }

    var duel = Session(night)
    reply = duel.answer("try {typed(tried)}")
    if night.wall.is_alive(:player) {
      expect reply.cut_text(" then at ").1
        == "{wording.clock(future.step)}:\n{drawing(future)}\n{ice(future)} You haven't played yet."
    } else {
      expect reply == `You have no tips. Type "bud".`
    }

    _ = night.play(:card(played))
  }
}

fn announcement(side: Side, played: Action?) -> Text {
  (who, ending) = if side is :player { ("You", "") } else { ("The computer", "s") }
  match played {
    some(:card(change)) => "{who} play{ending} {wording.edit_name(change)}.\n"
    some(:bud(bud)) => "{who} bud{ending} at {wording.bud_name(bud)}.\n"
    none => ""
  }
}

fn offers(shown: Str, word: Str) -> Bool {
  shown.lines().last() is some(prompt) and prompt.contains(word)
}

test "the opening fits 80 by 37" (seed: Int) {
  check_fit("{screen.welcome(seed)}\n{after(seed, "").look()}")
}

fn check_turn(shown: Str, night: Game) {
  tent = night.wall
  expect shown.contains(", step {tent.step + 1} of 16. {ice(tent)}\n{drawing(tent)}\n")

  (ours, theirs) = (tent.fern(:player), tent.fern(:computer))
  expect shown.contains("Buds: you {ours.buds}, the computer {theirs.buds}.")
  expect offers(shown, "bud") == (ours.buds > 0 and shown.contains("\nstems   0 "))
  expect offers(shown, "card") == (ours.tips.size > 0)

  // A long row of the table goes on to a second line, which is indented further than the hand.
  joined = shown.replace("\n   ", " ")
  rows = joined.lines()
  for kind in Kind.all {
    cells = Side.all.map(side => {
      living = tent.fern(side).tips.count(tip => tip.kind == kind)
      "{living} {wording.summary(tent.fern(side).rules.rule(kind), tent.step)}"
    })

    expect rows.any(row => row.words().list().join(" ") == "{kind.name}s {cells.join(" ")}")
  }

  for slot, card in night.player_hand() {
    expect shown.contains("\n  {slot + 1}  {wording.card_name(card)} ")
  }
}

test "each reply names every move that was made, and shows where that led" (
  seed: Int,
  moves: [Move; 16],
) {
  var night = Game(seed, :drowsy), duel = Session(Game(seed, :drowsy))
  for move in moves {
    line = duel.card_or_bud(move)
    :play(chosen) = command.parse(line) else panic("the line is a move")
    round = night.play(chosen)
    var told = announcement(:player, round.player) + announcement(:computer, round.computer)
    ours = night.wall.fern(:player)
    if ours.tips.is_empty() and ours.buds == 0 and night.wall.step < 16 {
      told += "Your last tip has died, and the night goes on without you.\n"
      while night.wall.step < 16 { told += announcement(:computer, night.play(none).computer) }
    }

    reply = duel.answer(line)
    expect reply == told + duel.look()
    expect duel.night == night
    if night.wall.is_sunrise() { return }
    check_fit(reply)
    check_turn(duel.answer("look"), night)
  }
}

test "help prints the rules" {
  var duel = after(7, "")
  rules = duel.answer("help")
  check_fit(rules)
  expect rules.contains("A square that both ferns reach at once goes to neither.")
  expect rules.contains("A dash touches both squares at once, even beyond a seam that forms in")
  expect rules.contains("Your warm ice has a ~, as in │~.")
  expect rules.contains("Each side has 2 buds a night.") and rules.contains("\n  bud k9 ne ")
  expect rules.contains("A pinhole is a bare square") and rules.contains("** the computer's")
}

// The session once these moves have been played, as in "4s 3s, bud f9 se, 2f". Each is typed on a
// line of its own.
fn after(seed: Int, script: Str, level: Level = :awake) -> Session {
  var duel = Session(Game(seed, level))
  for run in script.split_text(", ") {
    lines: List<Str> = if run.starts_with("bud ") { [run] } else { run.words().list() }
    for line in lines {
      step = duel.night.wall.step
      _ = duel.answer(line)
      expect duel.night.wall.step > step
    }
  }

  duel
}

// It's step 6, and the player has fronds but no stem.
fn stemless() -> Session { after(31, "4s 3s 3s 2f 2s") }

test "a bud that's refused, played or tried, gets the first reason and costs nothing" {
  var duel = stemless()
  for (rest, advice) in [
    ("r1 e", `Name a square and a direction, as in "bud k9 ne".`),
    ("a1 e", "A bud needs your own ice, with no tip on it."),   // bare
    ("h29 w", "A bud needs your own ice, with no tip on it."),  // the computer's
    ("p9 e", "A bud needs your own ice, with no tip on it."),   // a frond
    ("n9 e", "A bud needs your own ice, with no tip on it."),   // bare and warm
    ("o8 s", "The breath is warm there."),
  ] {
    expect duel.answer("bud {rest}") == advice
    expect duel.answer("try bud {rest}") == advice
  }

  expect duel.night == stemless().night
}

test "a side that has a stem can't bud" {
  var duel = after(31, "")
  expect duel.answer(each("bud", "bud j1 e", "try bud j1 e")) == "You still have a stem."
  expect duel.answer("bud j0 e").starts_with("Name a square")
}

test "trying a bud looks four steps ahead and spends nothing" {
  var duel = stemless()
  reply = duel.answer("try bud f9 se")
  expect reply.contains("If you budded at f9 se, and no rule changed, then at 02:30:")
  expect reply.ends_with("Ice: you 62, the computer 61. You haven't played yet.")
  expect mark_at(reply, "g10") == `\ `
  expect duel.look().contains("step 6 of 16. Ice: you 29, the computer 27.")
  expect duel.night == stemless().night
}

test "a bud takes the place of a card, and obeys the stems' rule at once" {
  var duel = stemless()
  before = duel.look()
  expect before.contains("stems   0 dash, left in 2, feather now")

  reply = duel.answer("BUD F9 SE")
  expect reply.starts_with("You bud at f9 se.\nThe computer plays straight on stems.\n")
  expect reply.contains("step 7 of 16. Ice: you 37, the computer 27.")
  expect reply.contains("Buds: you 1, the computer 2.")
  expect mark_at(reply, "h11") == "S↘"
  expect mark_at(reply, "f10") == "F→" and mark_at(reply, "g9") == "F↓"
  expect mark_at(reply, "f9") == mark_at(before, "f9")
  expect duel.night.player_hand().map(wording.card_name).join(" ") == "pause star feather split"
  expect duel.answer("bud") == "You still have a stem."
}

test "bud alone lists the best five squares, and changes nothing" {
  var duel = stemless()
  expect duel.answer("bud") == """
    bud f9 se: you 62, the computer 61
    bud e9 e: you 59, the computer 61
    bud g8 se: you 59, the computer 61
    bud d9 e: you 56, the computer 61
    bud h7 se: you 55, the computer 61
    """
  expect duel.night == stemless().night
}

// The list that a patient player would make, by trying every bud and reading the counts.
fn listed_by_hand(edit duel: Session) -> List<Text> {
  var tried = List<(Text, Int, Text)>()
  for row in "abcdefghijklmnopq".chars {
    for column in 1..=29 {
      for direction in "n ne e se s sw w nw".words() {
        bud = "bud {row}{column} {direction}"
        reply = duel.answer("try {bud}")
        counts = (reply.cut_text("Ice: ").1 else continue).cut('.').0
        numbers = counts.words().filter_map(word => word.trim_suffix(",").to_int())
        tried.push(("{row}{column}", numbers[0] - numbers[1], "{bud}: {counts}"))
      }
    }
  }

  var lines = List<Text>()
  while lines.size < 5 {
    (square, _, line) = tried.max_by(one => one.1) else break
    lines.push(line)
    tried = tried.filter(one => one.0 != square)
  }

  lines
}

test "the list agrees with trying every bud" {
  (seed, moves) = each((19, "1s 2f 2s 1s 4f"), (31, "4s 3s 3s 2f 2s 1n 1n"))
  var duel = after(seed, moves)
  expected = listed_by_hand(edit duel)
  expect duel.answer("bud") == expected.join("\n")
}

test "a player with no tips must bud, and the night runs on once the buds are gone" {
  var duel = after(19, "1s 2f 2s 1s 4f 1f")
  expect duel.answer("1s") == `You have no tips. Type "bud".`
  expect duel.answer("try 1s") == `You have no tips. Type "bud".`
  expect duel.look().contains("step 7 of 16.")

  first = duel.answer("bud h4 n")
  expect first.contains("step 8 of 16. Ice: you 20, the computer 63.")
  expect first.contains("Buds: you 1,")

  second = duel.answer("bud h4 n")
  expect second.contains("Your last tip has died, and the night goes on without you.")
  expect second.contains("\nPinholes: you 0, the computer 8.\n")
  expect second.contains("Your fern:       20 squares")
  expect second.contains("The computer's:  221 squares")
  expect squares_marked(second, [our_pinhole]) == []
  expect squares_marked(second, [their_pinhole]).join(" ") == "b9 d9 f17 g11 i11 i21 q12 q14"
}

test "a third bud is refused, even while the second one's stem lives" {
  var duel = after(19, "1s 2f 2s 1s 4f 1f, bud h4 n")
  best = duel.answer("bud")
  expect duel.answer(best.cut(':').0).contains("\nstems   1 ")
  expect duel.answer(each("bud", "bud h4 n", "try bud h4 n")) == "You have no buds left."
}

test "the prompt offers a bud once the last stem has died" {
  expect not offers(after(31, "").look(), "bud")
  expect offers(stemless().look(), "bud")
}

test "the computer buds when that beats its best plan" {
  var duel = after(259, "2f 1s 3f 1s 3f 4f")
  reply = duel.answer("1s")
  expect reply.starts_with("You play dash on stems.\nThe computer buds at e25 ne.\n")
  expect reply.contains("step 8 of 16. Ice: you 35, the computer 65.")
  expect reply.contains("Buds: you 2, the computer 1.")
  expect mark_at(reply, "d26") == "s↗"
}

test "the computer keeps its buds when a card does as well" {
  var duel = after(33, "1f ".repeat(9))
  tips = duel.night.wall.fern(:computer).tips
  expect Kind.all.filter(kind => tips.any(tip => tip.kind == kind)) == [:frond, :needle]

  reply = duel.answer("1f")
  expect reply.contains("\nThe computer plays pause on fronds.\n")
  expect reply.contains("Buds: you 2, the computer 2.")
}

test "both sides can bud in one step" {
  var duel = after(38, "3f 4s 1f 2f 4f 1s 1f 4s 1f")
  reply = duel.answer("bud a2 s")
  expect reply.starts_with("You bud at a2 s.\nThe computer buds at k20 w.\n")
  expect reply.contains("step 11 of 16. Ice: you 50, the computer 102.")
  expect reply.contains("Buds: you 1, the computer 1.")
}

test "a computer with no tips buds, even in the last step" {
  var duel = after(788, "4s 3s 2n 2n 2f 2f 2f 1s 1f 1n, bud m8 ne, 4n 2n 4n")
  expect duel.answer("3f").contains("step 16 of 16.")
  expect not duel.night.wall.is_alive(:computer)

  // So near sunrise, most of the best buds are ties.
  expected = listed_by_hand(edit duel)
  expect duel.answer("bud") == expected.join("\n")

  reply = duel.answer("bud c4 e")
  expect reply.contains("\nThe computer buds at f22 w.\n")
  expect reply.contains("Your fern:       99 squares")
  expect reply.contains("The computer's:  211 squares")
}

// It's step 16, and both ferns are dense.
fn dense() -> Session {
  after(199, "1s 1n 1s 1s 1s 1n 1n 1s 1n 1f 4f, bud n7 e, 1n 1n 1f")
}

test "a try draws and counts the pinholes just when it reaches sunrise" {
  var duel = after(199, "1s 1n 1s 1s 1s 1n 1n 1s 1n 1f 4f")
  early = duel.answer("try bud n7 e")
  expect early.contains("then at 05:30:") and early.contains("Ice: you 146, the computer 168.")
  expect not early.contains("*")
  expect duel.answer("bud n7 e").contains("step 13 of 16. Ice: you 120, the computer 158.")

  late = duel.answer("try 1n")
  expect late.contains("then at 06:00:\n  +1---3---") and late.contains("\nq :")
  expect late.contains("Ice: you 174, the computer 183.") and not late.contains("Pinholes")
  expect (squares_marked(late, [our_pinhole]).size, squares_marked(late, [their_pinhole]).size)
    == (17, 10)
}

test "in the last turn the pinholes are still bare, but the list of buds counts them" {
  var duel = dense()
  shown = duel.look()
  expect shown.contains("step 16 of 16. Ice: you 161, the computer 174.")
  expect mark_at(shown, "b3") == "  " and mark_at(shown, "q10") == "  "
  expect duel.answer("bud") == """
    bud b11 s: you 192, the computer 185
    bud b12 sw: you 192, the computer 185
    bud e10 ne: you 192, the computer 185
    bud e11 n: you 192, the computer 185
    bud o5 se: you 192, the computer 185
    """
}

test "the pinholes frost over after the last step has grown, and can turn the verdict" {
  var duel = dense()
  reply = duel.answer("bud b11 s")
  expect reply.ends_with("""
    ---+
    Pinholes: you 19, the computer 11.
    Your fern:       192 squares, 38.9% of the wall
    The computer's:  185 squares, 37.5% of the wall
    The first light falls on your fern. You win!
    """)
  expect squares_marked(reply, [our_pinhole]).join(" ")
    == "b3 b5 c6 c12 d5 d7 d10 e6 e8 g8 g10 g13 i13 l5 m6 m14 n3 n5 o8"
  expect squares_marked(reply, [their_pinhole]).join(" ")
    == "a18 c17 d29 g27 h26 k19 l26 m27 n17 o19 p29"
  expect mark_at(reply, "q10") == "│ "
  for square in ["g5", "g6", "g18"] { expect mark_at(reply, square) == "  " }
}

test "the computer's search counts the pinholes once it reaches sunrise" {
  var duel = after(2, "2s 2s 4n 3f 4n 2f 4s 4s 4n 1f 2n 2n", :sharp)
  expect duel.answer("3n").contains("\nThe computer plays curl right on fronds.\n")
  expect duel.answer("2s").contains("step 15 of 16.")
  expect duel.answer("1f").contains("\nThe computer buds at j23 n.\n")

  reply = duel.answer("1s")
  expect mark_at(reply, "q29") == their_pinhole
  expect reply.contains("\nPinholes: you 20, the computer 16.\n")
  expect reply.contains("Your fern:       198 squares")
  expect reply.contains("The computer's:  241 squares")
}

test "a seam and a square of the player's ice stay as they are when the computer closes them in" {
  shown = after(6, "1f 3s 1s 4n 3f 1f 4s 4n 1s 3n 1f 3s 3f, bud p5 sw, 3f 2n", :sharp).look()
  expect shown.contains("SUNRISE")

  theirs = squares_marked(shown, their_strokes)
  for square in "k14 m14 l13 l15 n15 m16".words() { expect theirs.has(square) }
  expect mark_at(shown, "l14") == "><" and mark_at(shown, "m15") == `\ `
}

test "far from sunrise the list of buds counts no pinholes, and has the greatest lead first" {
  var duel = after(7, "1s 2n 1n 1f 3f")
  expect duel.answer("bud") == """
    bud j6 e: you 98, the computer 133
    bud n7 e: you 94, the computer 133
    bud f7 e: you 91, the computer 132
    bud g4 nw: you 92, the computer 133
    bud f4 nw: you 91, the computer 133
    """
}

test "a stem dies between two frozen corners, and help says why" {
  var duel = after(2518, "1s 2s")
  expect mark_at(duel.look(), "g1") == "S↘"

  played = duel.answer("1n")
  expect played.contains("\nstems   0 ") and mark_at(played, "h2") == "  "
  expect played.contains("Ice: you 5, the computer 14.")

  budded = duel.answer("bud g1 se")
  expect budded.contains("\nstems   0 ") and mark_at(budded, "h2") == "  "
  expect budded.contains("step 5 of 16. Ice: you 10, the computer 28.")
  expect budded.contains("Buds: you 1,")

  rules = duel.answer("help").replace("\n", " ")
  expect rules.contains("No tip or fork can grow diagonally between two frozen squares")
  expect rules.contains("two frozen squares that touch at a corner, whoever's they are")
}

// Each square that's drawn as a stroke and a `~`, with its mark.
fn warm_ice(shown: Str) -> Text {
  marks = our_warm_strokes + ["║~", "═~", "╬~"]
  marks
    .flat_map(mark => squares_marked(shown, [mark]).map(square => "{square} {mark}"))
    .sorted()
    .join(", ")
}

test "ice that's too warm for a bud is drawn with a ~" {
  var duel = stemless()
  expect duel.answer("bud o8 s") == "The breath is warm there."

  shown = duel.look()
  expect warm_ice(shown) == `o8 \~`
  expect shown.contains(`n :        N↓  \ ~~~~~~                                      : n`)
  expect shown.contains(`o :              \~~~~~                                      : o`)
}

test "the marks on warm ice come and go with the breath, in a turn and in a try" {
  var duel = stemless()
  swollen = `l8 ─~, n7 \~, o8 \~, p9 \~`
  expect warm_ice(duel.answer("1f")) == swollen
  expect duel.answer("bud l8 n") == "The breath is warm there."

  tried = duel.answer("try bud l7 n")
  expect tried.contains("then at 03:00:") and tried.contains("Ice: you 34, the computer 70.")
  expect warm_ice(tried) == swollen
  expect warm_ice(duel.answer("bud j5 e")) == `o8 \~`

  shrunk = duel.answer("2n")
  expect shrunk.contains("step 9 of 16. Ice: you 36, the computer 50.")
  expect warm_ice(shrunk) == "" and mark_at(shrunk, "l8") == "──"
}

test "the computer's warm ice has no mark" {
  // It's step 11, and the breath has swelled over both ferns.
  shown = after(0, "3s 3n 1s 1s 3f 3f 1f 2s 1f 1n").look()
  expect warm_ice(shown) == `l8 ─~, l9 \~, m10 \~, m7 ┼~, n7 ─~, o7 ┼~, p9 /~`
  expect mark_at(shown, "d23") == "══" and mark_at(shown, "f21") == `\\`
}

test "no picture of sunrise has a ~" {
  var duel = after(0, "3s 3n 1s 1s 3f 3f 1f 2s 1f 1n 1n 2n 3n")
  expect duel.look().contains("step 14 of 16.") and mark_at(duel.look(), "m10") == `\~`

  tried = duel.answer("try 1f")
  expect tried.contains("then at 06:00:") and not tried.contains("~")

  shown = after(0, "3s 3n 1s 1s 3f 3f 1f 2s 1f 1n 1n 2n 3n, bud b7 nw, 1f 1f").look()
  expect shown.contains("SUNRISE") and not shown.contains("~")
}

test "an upright stroke is marked when it's warm" {
  shown = after(72, "4s 3s 3f 3s 1f 4s 2s 2f 2n 2s 2s, bud j10 sw, 1f 1f", :drowsy).look()
  expect shown.contains("step 15 of 16.")
  expect mark_at(shown, "m8") == "│~" and mark_at(shown, "n8") == "│~"
}

test "a seam that the player closes in stays a seam" {
  shown = after(0, "3s 3n 1s 1s 3f 3f 1f 2s 1f 1n 1n 2n 3n, bud b7 nw, 1f 1f").look()
  expect mark_at(shown, "c14") == "><"
  expect squares_marked(shown, our_strokes).has("n15")
  expect shown.contains("\nPinholes: you 16, the computer 26.\n")
  expect shown.contains("Your fern:       195 squares")
  expect shown.contains("The computer's:  201 squares") and shown.ends_with("The computer wins.")
}

test "the computer's ice stays its own when the player closes it in" {
  shown =
    after(72, "4s 3s 3f 3s 1f 4s 2s 2f 2n 2s 2s, bud j10 sw, 1f 1f 1s, bud a4 s", :drowsy).look()
  theirs = squares_marked(shown, their_strokes)
  for square in "d13 n16 o17 p18".words() { expect theirs.has(square) }
  expect shown.contains("Your fern:       168 squares")
  expect shown.contains("The computer's:  175 squares") and shown.ends_with("The computer wins.")
}
