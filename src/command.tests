import ./wording

expect parse("2 stems") == :play(:card(PrivateCardPlay { slot: 1, kind: :stem }))
expect parse(" 4\tFrond ") == :play(:card(PrivateCardPlay { slot: 3, kind: :frond }))
expect parse("1n") == :play(:card(PrivateCardPlay { slot: 0, kind: :needle }))
expect parse("try 3 f") == :preview(:card(PrivateCardPlay { slot: 2, kind: :frond }))
expect parse("LOOK") == :look
expect parse("?") == :help
expect parse("q") == :quit

expect parse("") fails :unknown
expect parse("try") fails :unknown
expect parse("-1 s") fails :unknown
expect parse("0 s") fails :no_such_card
expect parse("5 s") fails :no_such_card
expect parse("99999999999999999999 s") fails :no_such_card
expect parse("1") fails :no_such_kind
expect parse("1é") fails :no_such_kind
expect parse("1 s f") fails :no_such_kind

test "no line makes the parser panic" (number: u8?, rest: Text) {
  line = if number is some(n) { "{n}{rest}" } else { rest }
  _ = parse(line) catch _ { return }
}

const k9_ne = Bud { at: Point { x: 8, y: 10 }, heading: :north_east }

expect parse("bud k9 ne") == :play(:bud(k9_ne))
expect parse(" Try  BUD\tK9  NE ") == :preview(:bud(k9_ne))
expect parse("BUD") == :list_buds
expect parse("try bud") fails :no_such_bud
expect parse("buddy") fails :unknown

test "a bud needs just one square on the wall, and one direction" {
  rest = each(
    "r1 e",
    "f30 e",
    "f0 e",
    "f9",
    "f9 up",
    "f e",
    "9 e",
    "f+9 e",
    "é9 e",
    "f9 e e",
    "f99999999999999999999 e",
  )
  expect parse("{each("bud", "try bud")} {rest}") fails :no_such_bud
}

test "every bud is read as it's announced" (bud: Bud) {
  expect parse("bud {wording.bud_name(bud)}") == :play(:bud(bud))
}

test "no square makes the parser panic" (square: Text) {
  _ = parse("bud {square} n") catch _ { return }
}
