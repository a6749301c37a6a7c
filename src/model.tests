// A slow, plain version of growth for the tests to compare with. It shares only the names of the
// cards with the program, and keeps countdowns where the program works from the step.
import ./canvas { Side }
import ./rules { Card, Fork, Kind }

pub data Tip { side: Side, at: (Int, Int), way: (Int, Int), kind: Kind, age: Int }

data Habit {
  pace: Int = 1,
  lives: Int = 1,
  waits: Int = 0,
  bend: Int = 0,
  turn_in: Int = 0,
  fork: Fork = :single,
  fork_in: Int = 0,
}

pub type Model {
  pub ice: Map<(Int, Int), Text>,  // "player", "computer" or "seam"
  pub tips: List<Tip>,
  habits: Map<(Side, Kind), Habit> = Map(),
  budded: List<Side> = [],
  mouths: List<(Int, Int)>,
  step: Int = 0,
}

pub fn Model.new(row: Int, mouth: (Int, Int)) -> Model {
  var model = Model {
    ice: Map.of_pairs([((0, row), "player"), ((28, 16 - row), "computer")]),
    tips: [
      Tip { side: :player, at: (0, row), way: (1, 0), kind: :stem, age: 0 },
      Tip { side: :computer, at: (28, 16 - row), way: (-1, 0), kind: :stem, age: 0 },
    ],
    mouths: [mouth, (28 - mouth.0, 16 - mouth.1)],
  }

  for side in Side.all {
    model.habits[(side, :stem)] = Habit { fork: :feather, fork_in: 1 }
    model.habits[(side, :frond)] = Habit { fork: :feather, fork_in: 3 }
    model.habits[(side, :needle)] = Habit {}
  }

  model.breathe()
  model
}

pub fn Model.play(edit self, side: Side, card: Card, kind: Kind) {
  edit habit = @habits.get((side, kind)) else panic("every kind has a habit")
  match card {
    :grow(growth) => {
      habit.pace = if growth is :dash { 2 } else { 1 }
      habit.lives = if growth is :stretch { 2 } else { 1 }
      habit.waits = if growth is :pause { 2 } else { 0 }
    }
    :turn(turn) => {
      habit.bend = match turn {
        :straight => 0
        :curl_left => -1
        :curl_right => 1
      }

      habit.turn_in = 0
    }
    :fork(fork) => (habit.fork, habit.fork_in) = (fork, 0)
  }
}

pub fn Model.may_bud(self, side: Side, at: (Int, Int)) -> Bool {
  @budded.count(one => one == side) < 2
    and not @tips.any(tip => tip.at == at or (tip.side == side and tip.kind is :stem))
    and @ice.get(at) == side.name
    and not @is_warm(at)
}

pub fn Model.bud(edit self, side: Side, at: (Int, Int), way: (Int, Int)) {
  @budded.push(side)
  @tips.push(Tip { side, at, way, kind: :stem, age: 0 })
  @tips.sort_by(tip => Int(tip.side))
}

table pattern(fork: Fork) -> (List<Int>, Int) {
  :single  => ([], 1)
  :feather => ([-1, 1], 4)
  :plume   => ([-1, 1], 2)
  :cross   => ([-2, 2], 3)
  :star    => ([-2, -1, 1, 2], 5)
  :split   => ([-1, 1], 5)
}

fn rotated(way: (Int, Int), eighths: Int) -> (Int, Int) {
  var now = way
  for _ in 0..eighths + 8 { now = ((now.0 - now.1).sign(), (now.0 + now.1).sign()) }
  now
}

fn Model.is_warm(self, at: (Int, Int)) -> Bool {
  @mouths.any(((x, y)) => (x - at.0).pow(2) + (y - at.1).pow(2) <= [1, 2, 5, 2][@step % 4])
}

fn Model.breathe(edit self) { @tips = @tips.filter(tip => not @is_warm(tip.at)) }

// The free squares in a straight line, up to `length` of them.
fn Model.path(self, from: (Int, Int), way: (Int, Int), length: Int) -> List<(Int, Int)> {
  (x, y) = (from.0 + way.0, from.1 + way.1)
  if length == 0 or not (0 <= x < 29 and 0 <= y < 17) or @is_warm((x, y)) { return [] }
  if @ice.has((x, y)) or (@ice.has((x, from.1)) and @ice.has((from.0, y))) { return [] }
  [(x, y)] + @path((x, y), way, length - 1)
}

data Attempt { side: Side, path: List<(Int, Int)>, tip: Tip? }

fn Model.attempts(self, tip: Tip) -> List<Attempt> {
  habit = @habits.get((tip.side, tip.kind)) else panic("every kind has a habit")
  way = rotated(tip.way, if habit.turn_in == 0 { habit.bend } else { 0 })
  pace = if habit.waits > 0 { 0 } else { habit.pace }
  path = @path(tip.at, way, pace)
  moved = Tip { ..tip, way, at: path.last() else tip.at, age: tip.age + min(pace, 1) }
  life = match tip.kind {
    :stem => 999
    :frond => 7
    :needle => 3
  }

  lives = pace == 0 or (path.size == pace and moved.age < life * habit.lives)
  var all: List<Attempt> = [Attempt { side: tip.side, path, tip: if lives { moved } else { none } }]
  if habit.fork_in > 0 { return all }

  for angle in pattern(habit.fork).0 {
    [at] = @path(tip.at, rotated(way, angle), 1) else continue
    child = Tip { ..tip, at, way: rotated(way, angle), age: 1 }
    all.push(Attempt {
      side: tip.side,
      path: [at],
      tip: match (habit.fork, tip.kind) {
        (:split, _) => child
        (_, :stem) => Tip { ..child, kind: :frond }
        (_, :frond) => Tip { ..child, kind: :needle }
        (_, :needle) => none
      },
    })
  }

  all
}

pub fn Model.grow(edit self) {
  all = @tips.flat_map(tip => @attempts(tip))
  @tips = []
  for attempt in all {
    for at in attempt.path {
      is_contested = all.any(other => other.side != attempt.side and other.path.has(at))
      @ice[at] = if is_contested { "seam" } else { attempt.side.name }
    }

    is_alone = attempt.path.all(at => all.count(other => other.path.has(at)) == 1)
    if is_alone and attempt.tip is some(tip) { @tips.push(tip) }
  }

  for _, edit habit in @habits {
    habit.waits -= 1
    habit.turn_in = if habit.turn_in == 0 { 2 } else { habit.turn_in - 1 }
    habit.fork_in = if habit.fork_in == 0 { pattern(habit.fork).1 - 1 } else { habit.fork_in - 1 }
  }

  @step += 1
  @breathe()
  if @step == 16 { @frost_over() }
}

// This follows `help`, which leaves out the breath. `game.warmth_is_never_closed_in` says why.
fn Model.frost_over(edit self) {
  var pinholes = Map<(Int, Int), Side>()
  for n in 0..29 * 17 {
    (x, y) = (n % 29, n / 29)
    if @ice.has((x, y)) { continue }
    around = [(x, y - 1), (x, y + 1), (x - 1, y), (x + 1, y)]
    neighbors = around.filter(at => 0 <= at.0 < 29 and 0 <= at.1 < 17)
    for side in Side.all {
      if neighbors.all(at => @ice.get(at) == side.name) { pinholes[(x, y)] = side }
    }
  }

  for at, side in pinholes { @ice[at] = side.name }
}
