// One fern's living tips, and where its rules send them.
import ./breath { Breath }
import ./budding { BudCount, buds_per_night }
import ./canvas { Canvas, Side, Touch }
import ./grid { Heading, Point }
import ./growth { Bid }
import ./rules { Kind, Rulebook, Step }

// A tip has no rule of its own. It looks up its kind's at every step, so an edit reaches it at
// once.
pub data Tip { at: Point, heading: Heading, kind: Kind, age: Int = 0 }

pub data Fern { rules: Rulebook, tips: List<Tip>, buds: BudCount = buds_per_night }

// The wall as it is when a step begins. Every tip of both ferns plans against the same one.
pub data Surroundings { canvas: read Canvas, breath: Breath, step: Step }

// An attempt to grow: the squares that it touches, and the tip that lives on if it wins them all.
pub data Shoot { touches: List<Touch>, tip: Tip? }

// It touches at most two squares, which are cold and bare, and its tip ends in the cold.
pub spec fn Shoot.is_clear(self, around: Surroundings) -> Bool {
  @touches.size <= 2
    and (every touch in @touches {
      around.canvas.at(touch.at) is :bare and not around.is_warm(touch.at)
    })
    and not (@tip is some(tip) and around.is_warm(tip.at))
}

// Its tip stays where it started, or ends on a square that it touches.
pub spec fn Shoot.is_rooted(self, start: Point) -> Bool {
  tip = @tip else return true
  tip.at == start or any touch in @touches { touch.at == tip.at }
}

spec fn Shoot.hits(self, point: Point) -> Int { @touches.count(touch => touch.at == point) }

pub spec fn Shoot.bid(self) -> Bid? {
  Bid { tip: try @tip, first: @touches.get(0)?.at, second: @touches.get(1)?.at }
}

pub spec fn has_bid(shoots: [Shoot], bid: Bid) -> Bool {
  any shoot in shoots { shoot.bid() == bid }
}

// How many times these shoots touch a square.
pub spec fn hits(shoots: [Shoot], point: Point) -> Int { shoots.sum(shoot => shoot.hits(point)) }

pub fn Fern.shoots(self, around: Surroundings) -> List<Shoot> {
  proved require every tip in @tips { not around.is_warm(tip.at) }
  claim every shoot in result { shoot.is_clear(around) }
  claim every shoot in result {
    any tip in @tips { shoot.is_rooted(tip.at) }
  }

  claim every point: Point { hits(result, point) == growth.arrivals(self, point, around) } by {
    sum_of_parts(@tips, tip => shoots_of(tip, @rules, around), shoot => shoot.hits(point))
  }

  claim every bid: Bid { has_bid(result, bid) == growth.fern_makes(self, bid, around) }

  @tips.flat_map(tip => shoots_of(tip, @rules, around))
}

fn shoots_of(tip: Tip, book: Rulebook, around: Surroundings) -> List<Shoot> {
  claim around.is_warm(tip.at) or every shoot in result { shoot.is_clear(around) }
  claim every shoot in result { shoot.is_rooted(tip.at) }
  claim every point: Point {
    hits(result, point) == growth.arrivals_from(tip, book.rule(tip.kind), point, around)
  }

  claim every bid: Bid {
    has_bid(result, bid) == growth.makes(tip, book.rule(tip.kind), bid, around)
  }

  rule = book.rule(tip.kind)
  heading = tip.heading.turned(rule.bend(around.step))
  lifetime = rule.lifetime(tip.kind)
  lead = advance(Tip { ..tip, heading }, rule.pace(around.step), lifetime, around)

  var shoots: List<Shoot> = [lead]
  spec unforked = shoots
  if rule.is_forking(around.step) {
    for done, angle in rule.fork.angles {
      invariant every point: Point {
        hits(shoots, point)
          == hits(unforked, point)
            + growth.forks_into(tip.at, heading, rule.fork.angles[..done], point, around)
      }

      shoots.push(branch(tip.at, heading.turned(angle), rule.child(tip.kind), around))
    }
  }

  shoots
}

fn advance(tip: Tip, pace: Size, lifetime: Int?, around: Surroundings) -> Shoot {
  proved require pace <= 2
  claim around.is_warm(tip.at) or result.is_clear(around)
  claim every point: Point {
    result.hits(point) == Int(growth.passes(tip.at, tip.heading, pace, point, around))
  }

  claim every bid: Bid {
    (result.bid() == bid) == growth.own_bid(tip, pace, lifetime, bid, around)
  }

  // A tip that lives has grown its whole way, so one that met anything has died.
  claim if result.tip is not none { result.touches.size == pace }

  if pace == 0 { return Shoot { touches: [], tip } }
  var touches = List<Touch>(), at = tip.at
  for _ in 0..pace {
    at = around.opening(at, tip.heading) else return Shoot { touches, tip: none }
    touches.push(Touch { at, heading: tip.heading })
  }

  age = tip.age.checked_add(1) else panic("no tip is older than the night")
  is_spent = lifetime is some(limit) and age >= limit
  Shoot { touches, tip: if is_spent { none } else { Tip { ..tip, at, age } } }
}

// A fork begins as one square. Its tip follows its own kind's rule from the next step.
fn branch(from: Point, heading: Heading, child: Kind?, around: Surroundings) -> Shoot {
  claim result.is_clear(around)
  claim every point: Point {
    result.hits(point) == Int(growth.free_square(from, heading, around) == point)
  }

  claim every bid: Bid {
    (result.bid() == bid) == growth.fork_bid(from, heading, child, bid, around)
  }

  at = around.opening(from, heading) else return Shoot { touches: [], tip: none }
  tip = child.map(kind => Tip { at, heading, kind, age: 1 })
  Shoot { touches: [Touch { at, heading }], tip }
}

fn Surroundings.is_warm(self, point: Point) -> Bool { @breath.warms(point, @step) }

fn Surroundings.opening(self, from: Point, heading: Heading) -> Point? {
  claim result == growth.free_square(from, heading, self)

  to = try @canvas.opening(from, heading)
  if @is_warm(to) { none } else { to }
}

pub fn touches(shoots: [Shoot]) -> List<Touch> {
  claim every point: Point {
    result.count(touch => touch.at == point) == hits(shoots, point)
  } by {
    sum_of_parts(shoots, shoot => shoot.touches, touch => Int(touch.at == point))
  }

  shoots.flat_map(shoot => shoot.touches)
}

pub spec fn Shoot.has_won(self, side: Side, frozen: Canvas) -> Bool {
  every touch in @touches { frozen.at(touch.at) == :ice(side, :line(touch.heading)) }
}

pub spec fn are_survivors(living: [Tip], shoots: [Shoot], side: Side, frozen: Canvas) -> Bool {
  (every shoot in shoots {
    if shoot.tip is some(tip) and shoot.has_won(side, frozen) { living.has(tip) }
  })
    and every tip in living {
      any shoot in shoots { shoot.tip == tip and shoot.has_won(side, frozen) }
    }
}

// Returns the tips that met no other tip, given the canvas once the step has frozen.
pub fn survivors(shoots: [Shoot], side: Side, frozen: Canvas) -> List<Tip> {
  claim are_survivors(result, shoots, side, frozen)

  shoots.filter_map(shoot => {
    is_alone = shoot.touches.all(touch => frozen.at(touch.at) == :ice(side, :line(touch.heading)))
    if is_alone { shoot.tip } else { none }
  })
}

// Returns the tips that the breath doesn't reach at this step.
pub fn in_the_cold(tips: [Tip], warmth: Breath, step: Step) -> List<Tip> {
  claim every tip: Tip {
    result.has(tip) == (tips.has(tip) and not warmth.warms(tip.at, step))
  }

  tips.filter(tip => not warmth.warms(tip.at, step))
}

proof fn sum_of_parts<T: Exact, U: Exact>(
  items: [T],
  parts: fn(T) -> List<U>,
  amount: fn(U) -> Int,
) {
  claim items.flat_map(parts).sum(amount) == items.sum(item => parts(item).sum(amount))
}
