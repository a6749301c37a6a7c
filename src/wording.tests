expect [0, 3, 4, 16].map(step => clock(step)) == ["22:00", "23:30", "00:00", "06:00"]

expect card_play_name(CardPlay { card: :turn(:curl_left), kind: :frond }) == "curl left on fronds"
expect card_effect(:fork(:plume)) == "fork at 45° to both sides, now and every 2 steps"

const busy = Rule { growth: :pause, growth_from: 3, turn: :curl_left, turn_from: 2, fork: :plume }

expect summary(Rule {}, 0) == "creep"
expect summary(busy, 4) == "pause, left in 1, plume now"
expect summary(busy, 5) == "creep, left now, plume in 1"

test card_effect {
  :grow(:dash)       => "grow two squares a step"
  :grow(:stretch)    => "grow one square a step, and live twice as long"
  :grow(:pause)      => "stay in place for 2 steps, then grow one square a step"
  :turn(:straight)   => "stop turning"
  :turn(:curl_left)  => "turn 45° counterclockwise, now and every 3 steps"
  :turn(:curl_right) => "turn 45° clockwise, now and every 3 steps"
  :fork(:feather)    => "fork at 45° to both sides, now and every 4 steps"
  :fork(:cross)      => "fork at 90° to both sides, now and every 3 steps"
  :fork(:star)       => "fork at 45° and 90° to both sides, now and every 5 steps"
  :fork(:split)      => "fork two of their own kind at 45°, now and every 5 steps"
}
