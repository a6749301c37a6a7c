// Reads what the player types.
import ./deck { Move, Slot }
import ./rules { Kind }

pub type Command = play(Move) | preview(Move) | look | help | quit

pub table Mistake | advice: Str {
  unknown         | "Type a card and a kind of tip, as in \"2 stems\", or type \"help\"."
  no_such_card    | "Your cards are numbered 1 to 4."
  no_such_kind    | "Name one kind of tip after the card: stems, fronds or needles (s, f or n)."
}

pub fn parse(line: Str) -> Command {
  typed = line.trim().lower_ascii()
  if typed.strip_prefix("try") is some(rest) { return :preview(parse_move(rest.trim())) }
  match typed {
    "look" | "l" => :look
    "help" | "h" | "?" => :help
    "quit" | "q" => :quit
    else => :play(parse_move(typed))
  }
}

// Reads a card's number, and then a kind or the start of one, as in "2 stems" or "2s".
fn parse_move(text: Str) -> Move {
  end = text.skip(0, digits)
  if end == 0 { fail Mistake.unknown }
  number = text[..end].to_int() else fail Mistake.no_such_card
  slot = Slot.of(number - 1) else fail Mistake.no_such_card

  word = text[end..].trim()
  if word.is_empty() { fail Mistake.no_such_kind }
  kind = Kind.all.first_where(one => "{one.name}s".starts_with(word)) else fail Mistake.no_such_kind
  Move { slot, kind }
}

const digits = ascii_set("0123456789")
