expect parse("2 stems") == :play(Move { slot: 1, kind: :stem })
expect parse(" 4\tFrond ") == :play(Move { slot: 3, kind: :frond })
expect parse("1n") == :play(Move { slot: 0, kind: :needle })
expect parse("try 3 f") == :preview(Move { slot: 2, kind: :frond })
expect parse("LOOK") == :look
expect parse("?") == :help
expect parse("q") == :quit

expect parse("") fails :unknown
expect parse("try") fails :unknown
expect parse("-1 s") fails :unknown
expect parse("0 s") fails :no_such_card
expect parse("5 s") fails :no_such_card
expect parse("99999999999999999999 s") fails :no_such_card
expect parse("1") fails :no_such_kind
expect parse("1é") fails :no_such_kind
expect parse("1 s f") fails :no_such_kind

test "no line makes the parser panic" (number: u8?, rest: Text) {
  line = if number is some(n) { "{n}{rest}" } else { rest }
  _ = parse(line) catch _ { return }
}
