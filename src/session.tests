// These tests are about turns and help. Those in played/ take the other subjects, a file to each,
// and share the `pub` helpers below.
import ./budding { Bud }
import ./canvas { Side }
import ./computer { Level }
import ./deck { PrivateCardPlay }
import ./moves { Move }
import ./reading { check_fit }
import ./rules { Kind }
import ./wall { Wall }
import ./wording

// The session once these moves have been played, as in "4s 3s, bud f9 se, 2f". Each is typed on a
// line of its own.
pub fn after(seed: Int, script: Str, level: Level = :awake) -> Session {
  var duel = Session(Game(seed, level))
  for run in script.split_text(", ") {
    lines: List<Str> = if run.starts_with("bud ") { [run] } else { run.words().list() }
    for line in lines {
      step = duel.night.wall.step
      _ = duel.answer(line)
      expect duel.night.wall.step > step
    }
  }

  duel
}

// It's step 6, and the player has fronds but no stem.
pub fn stemless() -> Session { after(31, "4s 3s 3s 2f 2s") }

// It's step 16, and both ferns are dense.
pub fn dense() -> Session {
  after(199, "1s 1n 1s 1s 1s 1n 1n 1s 1n 1f 4f, bud n7 e, 1n 1n 1f")
}

pub fn typed(private_play: PrivateCardPlay) -> Text {
  "{private_play.slot + 1} {private_play.kind.name}"
}

pub fn drawing(tent: Wall) -> Text { picture.draw_labeled(tent, :plain).join("\n") }

pub fn ice(tent: Wall) -> Text {
  "Ice: you {tent.canvas.coverage(:player)}, the computer {tent.canvas.coverage(:computer)}."
}

// This card, or if the player has no tips, a careless bud that runs off the top of the wall.
fn Session.card_or_bud(self, private_play: PrivateCardPlay) -> Text {
  if @night.wall.is_alive(:player) { return typed(private_play) }
  "bud {wording.bud_name(Bud { at: budding.sites(@night.wall, :player)[0], heading: :north })}"
}

fn announcement(side: Side, played: Move?) -> Text {
  (who, ending) = if side is :player { ("You", "") } else { ("The computer", "s") }
  match played {
    some(:card(play)) => "{who} play{ending} {wording.card_play_name(play)}.\n"
    some(:bud(bud)) => "{who} bud{ending} at {wording.bud_name(bud)}.\n"
    none => ""
  }
}

fn offers(shown: Str, word: Str) -> Bool {
  shown.lines().last() is some(prompt) and prompt.contains(word)
}

fn check_turn(shown: Str, night: Game) {
  tent = night.wall
  expect shown.contains(", step {tent.step + 1} of 16. {ice(tent)}\n{drawing(tent)}\n")

  (ours, theirs) = (tent.fern(:player), tent.fern(:computer))
  expect shown.contains("Buds: you {ours.buds}, the computer {theirs.buds}.")
  expect offers(shown, "bud") == (ours.buds > 0 and shown.contains("\nstems   0 "))
  expect offers(shown, "card") == (ours.tips.size > 0)

  // A long row of the table goes on to a second line, which is indented further than the hand.
  joined = shown.replace("\n   ", " ")
  rows = joined.lines()
  for kind in Kind.all {
    cells = Side.all.map(side => {
      living = tent.fern(side).tips.count(tip => tip.kind == kind)
      "{living} {wording.summary(tent.fern(side).rules.rule(kind), tent.step)}"
    })

    expect rows.any(row => row.words().list().join(" ") == "{kind.name}s {cells.join(" ")}")
  }

  for slot, card in night.player_hand() {
    expect shown.contains("\n  {slot + 1}  {wording.card_name(card)} ")
  }
}

test "the opening fits 80 by 37" (seed: Int) {
  check_fit("{screen.welcome(seed)}\n{after(seed, "").look()}")
}

test "a turn shows both plays, both ferns' rules and the player's hand" {
  var duel = after(7, "")
  expect duel.look().contains("\n  1  plume       fork at 45°")
  reply = duel.answer("1 s")
  expect reply.starts_with("You play plume on stems.\nThe computer plays split on stems.\n")
  expect reply.contains("\nstems   1 creep, plume in 1                3 creep, split in 4\n")
  expect reply.contains("\n  1  split ")
}

const whole_turn: [u8] = embed "../test/turn.txt"
const readme: [u8] = embed "../README.md"

test "a whole turn is printed line for line, as README.md shows it" {
  var duel = after(31, "4s 3s 3s 2f 2s")
  expect "{duel.answer("bud f9 se")}\n".bytes == whole_turn
  expect readme.contains(whole_turn)
}

test "the table of rules fits the terminal when both ferns are busy" {
  shown = after(2787, "1s 4f 3s 1f 1f 3s 1n 3s 3s").look()
  expect shown.contains("10 stretch, right in 1, feather in 2")
  expect shown.contains("14 stretch, right in 1, feather in 2")
  check_fit(shown)
}

test "the prompt offers a bud once the last stem has died" {
  expect not offers(after(31, "").look(), "bud")
  expect offers(stemless().look(), "bud")
}

test "each reply names every move that was made, and shows where that led" (
  seed: Int,
  private_plays: [PrivateCardPlay; 16],
) {
  var night = Game(seed, :drowsy), duel = Session(Game(seed, :drowsy))
  for private_play in private_plays {
    line = duel.card_or_bud(private_play)
    :play(private_move) = command.parse(line) else panic("the line is a move")
    round = night.play(private_move)
    var told = announcement(:player, round.player) + announcement(:computer, round.computer)
    ours = night.wall.fern(:player)
    if ours.tips.is_empty() and ours.buds == 0 and night.wall.step < 16 {
      told += "Your last tip has died, and the night goes on without you.\n"
      while night.wall.step < 16 { told += announcement(:computer, night.play(none).computer) }
    }

    reply = duel.answer(line)
    expect reply == told + duel.look()
    expect duel.night == night
    if night.wall.is_sunrise() { return }
    check_fit(reply)
    check_turn(duel.answer("look"), night)
  }
}

test "the player is asked for a move only while they have a tip or a bud" {
  var early_endings = 0
  for seed in 0..20 {
    var duel = Session(Game(seed, :drowsy))
    while not duel.is_over() {
      expect duel.night.wall.is_alive(:player) or duel.night.wall.fern(:player).buds > 0
      line = duel.card_or_bud(PrivateCardPlay { slot: 0, kind: :stem })
      reply = duel.answer(line)
      expect reply.contains("SUNRISE") == duel.is_over()
      if reply.contains("Your last tip has died") { early_endings += 1 }
    }
  }

  expect early_endings > 0
}

test "help prints the rules" {
  var duel = after(7, "")
  rules = duel.answer("help")
  check_fit(rules)
  expect rules.contains("A square that both ferns reach at once goes to neither.")
  expect rules.contains("A dash touches both squares at once, even beyond a seam that forms in")
  expect rules.contains("Your warm ice has a ~, as in │~.")
  expect rules.contains("Each side has 2 buds a night.") and rules.contains("\n  bud k9 ne ")
  expect rules.contains("A pinhole is a bare square") and rules.contains("** the computer's")
}

test "a command's short form gets the same reply" {
  var duel = after(3, "")
  expect duel.answer("l") == duel.answer("look")
  expect duel.answer("h") == duel.answer("help")
  expect duel.answer("try2s").ends_with("Ice: you 15, the computer 15. You haven't played yet.")
}
