import cli

// Frost on the Tent Wall: a growth duel between two ferns of frost.
data Options {}

Options is cli.Cli

fn main() -> u8 {
  _ = cli.read<Options>("frost") catch e { return cli.report(e) }
  Console.print("FROST ON THE TENT WALL")
  0
}
