expect [0, 3, 4, 16].map(step => clock(step)) == ["22:00", "23:30", "00:00", "06:00"]

expect edit_name(Edit { card: :turn(:curl_left), kind: :frond }) == "curl left on fronds"
expect card_effect(:fork(:plume)) == "fork at 45° to both sides, now and every 2 steps"

const busy = Rule { growth: :pause, growth_from: 3, turn: :curl_left, turn_from: 2, fork: :plume }

expect summary(Rule {}, 0) == "creep"
expect summary(busy, 4) == "pause, left in 1, plume now"
expect summary(busy, 5) == "creep, left now, plume in 1"
