// Reads what the player types.
import ./budding { Bud }
import ./deck { PrivateCardPlay, Slot }
import ./grid { Column, Heading, Point, row_letters }
import ./moves { PrivateMove }
import ./rules { Kind }

pub type Command = play(PrivateMove) | preview(PrivateMove) | list_buds | look | help | quit

pub table Mistake | advice: Str {
  unknown         | "Type a card and a kind of tip, as in \"2 stems\", or type \"help\"."
  no_such_card    | "Your cards are numbered 1 to 4."
  no_such_kind    | "Name one kind of tip after the card: stems, fronds or needles (s, f or n)."
  no_such_bud     | "Name a square and a direction, as in \"bud k9 ne\"."
}

pub fn parse(line: Str) -> Command {
  typed = line.trim().lower_ascii()
  if typed.strip_prefix("try") is some(rest) { return :preview(parse_move(rest.trim())) }
  match typed {
    "bud" => :list_buds
    "look" | "l" => :look
    "help" | "h" | "?" => :help
    "quit" | "q" => :quit
    else => :play(parse_move(typed))
  }
}

fn parse_move(text: Str) -> PrivateMove {
  if text.words().first() != "bud" { return :card(parse_card_play(text)) }
  :bud(parse_bud(text) else fail Mistake.no_such_bud)
}

// Reads the square and the direction in "bud k9 ne".
fn parse_bud(text: Str) -> Bud? {
  [_, square, direction] = text.words().list() else return none
  heading = try Heading.all.first_where(one => one.initials == direction)
  Bud { at: try parse_square(square), heading }
}

fn parse_square(word: [u8]) -> Point? {
  y = try row_letters.find(try word.first())
  number = try word[1..].parse_digits(10)
  Point { x: try Column.of(number - 1), y }
}

// Reads a card's number, and then a kind or the start of one, as in "2 stems" or "2s".
fn parse_card_play(text: Str) -> PrivateCardPlay {
  end = text.skip(0, digits)
  if end == 0 { fail Mistake.unknown }
  number = text[..end].to_int() else fail Mistake.no_such_card
  slot = Slot.of(number - 1) else fail Mistake.no_such_card

  word = text[end..].trim()
  if word.is_empty() { fail Mistake.no_such_kind }
  kind = Kind.all.first_where(one => "{one.name}s".starts_with(word)) else fail Mistake.no_such_kind
  PrivateCardPlay { slot, kind }
}

const digits = ascii_set("0123456789")
