must only panic explicitly

import cli
import io
import terminal
import ./computer { Level }
import ./game { Game }
import ./picture { Ink }
import ./screen
import ./session { Session }

// Frost on the Tent Wall: a growth duel between two ferns of frost.
data Options {
  seed: Int?,             // deal the same wall and cards again
  level: Level = :awake,  // how far ahead the computer looks
}

Options is cli.Cli { level as "--level" }

fn output_ink() -> Ink {
  if terminal.palette(:output) is :plain | :no_color { :plain } else { :color }
}

fn main() -> u8 {
  options = cli.read<Options>("frost") catch e { return cli.report(e) }
  seed = options.seed else Random.below(1_000_000)  // This is short enough to type again.
  var duel = Session(Game(seed, options.level), output_ink()), input = io.stdin()
  Console.print(screen.welcome(seed))
  Console.print(duel.look())

  while not duel.is_over() {
    typed = input.read_line() catch e { return io.report(1, "frost: {e}") }
    Console.print(if typed is some(line) { duel.answer(line.utf8_lossy()) } else { duel.quit() })
  }

  0
}
