// The lemmas that show that `Wall.grow_tips` does what growth.stet says.
part of wall

// The code tells who met whom from the frozen canvas. That agrees with counting the arrivals.
proof fn winners_survive(
  before: Wall,
  side: Side,
  own: [Shoot],
  others: [Shoot],
  frozen: Canvas,
  living: [Tip],
) {
  require not before.is_sunrise(), frozen.keeps_ice_of(before.canvas)
  require own == before.shoots(side), others == before.shoots(side.rival())
  require frozen.marks_lone_touches(before.canvas, side, fern.touches(own), fern.touches(others))
  require fern.are_survivors(living, own, side, frozen)

  claim every tip in living { frozen.is_ice_of(side, tip.at) }
  claim every tip in living { tip.age <= before.step + 1 }
  claim growth.has_right_tips(
    before,
    side,
    fern.in_the_cold(living, before.breath, before.step + 1),
  )

  lone_touches_show(before, side, own, fern.touches(own), fern.touches(others), frozen)
  prove every shoot in own {
    if shoot.bid() is some(bid) {
      shoot.has_won(side, frozen) == growth.wins(before, side, bid)
    }
  }
}

// A shoot leaves its own line on a square if no other tip arrives there, and only then.
proof fn lone_touches_show(
  before: Wall,
  side: Side,
  shoots: [Shoot],
  own: [Touch],
  others: [Touch],
  frozen: Canvas,
) {
  require frozen.marks_lone_touches(before.canvas, side, own, others)
  require every shoot in shoots {
    every touch in shoot.touches { own.has(touch) and before.canvas.at(touch.at) is :bare }
  }

  require every point: Point {
    own.count(one => one.at == point) + others.count(one => one.at == point)
      == growth.crowd(before, point)
  }

  claim every shoot in shoots {
    every touch in shoot.touches {
      (frozen.at(touch.at) == :ice(side, :line(touch.heading)))
        == (growth.crowd(before, touch.at) <= 1)
    }
  }
}
