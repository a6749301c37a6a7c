// These tests run the real main on a simulated machine.
import server/scenarios { becomes_true, run_command, start_command }
import ./budding { Bud }
import ./deck
import ./moves { PrivateMove }
import ./nights { Whim }
import ./wording

fn with_program(scene: fn()) { scenarios.run(main, autostart: false, scene) }

test "the command line is checked" with scenarios {
  with_program(() => {
    expect run_command("--help").stdout.contains("usage")
    expect run_command("--thaw").exit_code == 2
    expect run_command("--level asleep").exit_code == 2
  })
}

test "a seed may be negative, but has to be a number" with scenarios {
  with_program(() => {
    expect run_command("--seed -5").stdout.starts_with("FROST ON THE TENT WALL (seed -5)\n")

    refused = run_command("--seed x")
    expect refused.exit_code == 2 and refused.stdout == ""
  })
}

test "a whole night ends with the true coverage and winner" (
  seed: u16,
  intents: [(deck.PrivateCardPlay, Whim); 16],
) with scenarios {
  var night = Game(seed, :drowsy), input = ""
  for (private_play, whim) in intents {
    if night.wall.is_alive(:player) or night.wall.fern(:player).buds == 0 {
      input += "{private_play.slot + 1} {private_play.kind.name}\n"
      _ = night.play(:card(private_play))
    } else {
      bud = whim.bud_among(budding.sites(night.wall, :player)) else panic("the root is free")
      input += "bud {wording.bud_name(bud)}\n"
      _ = night.play(:bud(bud))
    }
  }

  (ours, theirs) = (night.wall.canvas.coverage(:player), night.wall.canvas.coverage(:computer))
  verdict = if ours > theirs {
    "You win!"
  } else if ours < theirs {
    "computer wins."
  } else {
    "draw."
  }

  with_program(() => {
    run = run_command("--seed {seed} --level drowsy", input: input)
    expect run.exit_code == 0 and run.stderr == ""

    ending = run.stdout.lines().last_items(24).map(line => "{line}")
    expect ending[0] == "06:00. SUNRISE"
    expect ending[1..20] == picture.draw(night.wall, :plain)
    expect ending[20].starts_with("Pinholes: you ")
    expect ending[21].starts_with("Your fern:       {ours} square")
    expect ending[22].starts_with("The computer's:  {theirs} square")
    expect ending[23].ends_with(verdict)
  })
}

// The lines that are typed in a night and all the computer's cards, when the player answers
// "1 needles" whenever they can.
fn careless_night(seed: Int, level: Level) -> (Text, List<Text>) {
  var night = Game(seed, level), input = "", plays = List<Text>()
  while not night.wall.is_sunrise() {
    var private_move: PrivateMove? = none
    if night.wall.is_alive(:player) {
      private_move = :card(deck.PrivateCardPlay { slot: 0, kind: :needle })
      input += "1 needles\n"
    } else if budding.sites(night.wall, :player).first() is some(at) {
      bud = Bud { at, heading: :north }
      private_move = :bud(bud)
      input += "bud {wording.bud_name(bud)}\n"
    }

    if night.play(private_move).computer is some(:card(play)) {
      plays.push("{wording.card_play_name(play)}.")
    }
  }

  (input, plays)
}

test "the computer plays at the level that's asked for, or else awake" with scenarios {
  (option, level) = each(
    ("--level drowsy", Level.drowsy),
    ("--level awake", Level.awake),
    ("--level sharp", Level.sharp),
    ("", Level.awake),
  )
  with_program(() => {
    run = run_command("--seed 7 {option}", input: careless_night(7, level).0)
    printed = run.stdout.lines().filter_map(line => line.strip_prefix("The computer plays "))
    for other in Level.all {
      expect (printed.join(" ") == careless_night(7, other).1.join(" ")) == (other == level)
    }
  })
}

test "the seed that's printed deals the same night again" with scenarios {
  with_program(() => {
    first = run_command("", input: "1 s\n").stdout
    rest = first.cut_text("(seed ").1 else panic("the welcome names the seed")
    expect run_command("--seed {rest.cut(')').0}", input: "1 s\n").stdout == first
  })
}

test "mistakes, help and looking cost no step" with scenarios {
  with_program(() => {
    noise = concat(["\n9 s\n1 x\nhelp\nlook\n", [0xff, '\n'], "1 s\r\n"])
    noisy = run_command("--seed 1", input: noise).stdout
    clean = run_command("--seed 1", input: "1 s").stdout
    expect noisy.contains("Your cards are numbered 1 to 4.\n")
    expect clean.contains("step 2 of 16")
    expect noisy.cut_text("You play").1 == clean.cut_text("You play").1
  })
}

test "quitting, or the end of the input, leaves with no result" with scenarios {
  input = each("", "quit\n1 s\n")
  with_program(() => {
    run = run_command("", input: input)
    expect run.exit_code == 0 and run.stdout.ends_with("\nYou leave the tent before sunrise.\n")
    expect not run.stdout.contains("You play")
  })
}

test "each line is answered before the next is typed" with scenarios {
  with_program(() => {
    program = start_command("--seed 1")
    expect becomes_true(1s, () => program.stdout().contains("step 1 of 16"))
    program.type_text("1 f\n")
    expect becomes_true(1s, () => program.stdout().contains("step 2 of 16"))
    program.close_input()
    expect program.wait_for_exit(1s) == 0
  })
}

test "a terminal gets color, unless NO_COLOR is set" with scenarios {
  with_program(() => {
    (variables, has_color) = each(("", true), ("NO_COLOR=1", false))
    run = run_command("{variables} --seed 1", input: "quit\n", has_terminal: true)
    expect run.exit_code == 0 and run.stdout.contains("\u{1b}[") == has_color
  })
}
