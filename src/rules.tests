// The fronds' rule once this card has been played at step 4.
fn edited(card: Card) -> Rule {
  var book = Rulebook()
  book.apply(CardPlay { card, kind: :frond }, 4)
  book.rule(:frond)
}

const steps: [Step] = [4, 5, 6, 7, 8, 9]

expect steps.map(step => edited(:grow(:pause)).pace(step)) == [0, 0, 1, 1, 1, 1]
expect steps.map(step => edited(:grow(:dash)).pace(step)) == [2, 2, 2, 2, 2, 2]
expect steps.map(step => edited(:turn(:curl_left)).bend(step)) == [-1, 0, 0, -1, 0, 0]
expect steps.filter(step => edited(:fork(:plume)).is_forking(step)) == [4, 6, 8]
expect steps.filter(step => edited(:fork(:split)).is_forking(step)) == [4, 9]

expect edited(:grow(:stretch)).lifetime(:frond) == 14
expect edited(:grow(:stretch)).lifetime(:stem) is none

expect edited(:fork(:star)).child(:frond) == :needle
expect edited(:fork(:star)).child(:needle) is none
expect edited(:fork(:split)).child(:frond) == :frond

test "a card leaves the other kinds alone" (play: CardPlay, step: Step, other: Kind) {
  var book = Rulebook()
  book.apply(play, step)
  expect other == play.kind or book.rule(other) == Rulebook().rule(other)
}
