// Cards, buds, rules and times, in the player's words.
import ./budding { Bud }
import ./grid { row_letters }
import ./rules { Card, CardPlay, Fork, Growth, Rule, Step, Turn, pause_steps }

pub fn card_name(card: Card) -> Text {
  match card {
    :grow(growth) => growth.name
    :turn(turn) => turn.name.replace("_", " ")
    :fork(fork) => fork.name
  }
}

pub fn card_effect(card: Card) -> Text {
  match card {
    :grow(growth) => growth_effect(growth)
    :turn(turn) => turn_effect(turn)
    :fork(fork) => fork_effect(fork)
  }
}

fn growth_effect(growth: Growth) -> Text {
  match growth {
    :creep => "grow one square a step"
    :dash => "grow two squares a step"
    :stretch => "grow one square a step, and live twice as long"
    :pause => "stay in place for {pause_steps} steps, then grow one square a step"
  }
}

fn turn_effect(turn: Turn) -> Text {
  match turn {
    :straight => "stop turning"
    :curl_left => "turn 45° counterclockwise, {rhythm(turn.period)}"
    :curl_right => "turn 45° clockwise, {rhythm(turn.period)}"
  }
}

fn fork_effect(fork: Fork) -> Text {
  match fork {
    :single => "never fork"
    :feather | :plume => "fork at 45° to both sides, {rhythm(fork.period)}"
    :cross => "fork at 90° to both sides, {rhythm(fork.period)}"
    :star => "fork at 45° and 90° to both sides, {rhythm(fork.period)}"
    :split => "fork two of their own kind at 45°, {rhythm(fork.period)}"
  }
}

fn rhythm(period: Int) -> Text { "now and every {period} steps" }

pub fn card_play_name(play: CardPlay) -> Text { "{card_name(play.card)} on {play.kind.name}s" }

pub fn bud_name(bud: Bud) -> Text {
  "{Char(row_letters[bud.at.y])}{bud.at.x + 1} {bud.heading.initials}"
}

// What a rule does, and when it next turns and forks, as in "dash, left in 2, plume now".
pub fn summary(rule: Rule, step: Step) -> Text {
  is_pause_over = rule.growth is :pause and rule.pace(step) > 0
  var parts: List<Text> = [if is_pause_over { Growth.creep.name } else { rule.growth.name }]
  if rule.turn is not :straight {
    parts.push("{rule.turn.name.trim_prefix("curl_")} {due(rule.steps_to_turn(step))}")
  }

  if rule.fork is not :single {
    parts.push("{rule.fork.name} {due(rule.steps_to_fork(step))}")
  }

  parts.join(", ")
}

fn due(steps: Int) -> Text {
  if steps == 0 { "now" } else { "in {steps}" }
}

// The night begins at 22:00, and a step takes half an hour.
pub fn clock(step: Step) -> Text {
  "{((22 + step / 2) % 24).zero_pad(2)}:{(step % 2 * 30).zero_pad(2)}"
}
