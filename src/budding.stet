// When and where a side may wake a new stem from its old ice.
import ./canvas { Side }
import ./grid { Heading, Point }
import ./wall { Wall }

pub const buds_per_night = 2

pub type BudCount = Int where 0 <= it <= buds_per_night

pub data Bud { at: Point, heading: Heading }

pub table Refusal | advice: Str {
  no_buds         | "You have no buds left."
  has_stem        | "You still have a stem."
  no_footing      | "A bud needs your own ice, with no tip on it."
  warm            | "The breath is warm there."
}

// The rule in the terms that the claims use. It mustn't call the code below, which it judges.
pub spec fn is_allowed(tent: Wall, side: Side, at: Point) -> Bool {
  tent.fern(side).buds > 0
    and tent.canvas.is_ice_of(side, at)
    and not tent.breath.warms(at, tent.step)
    and every tip in tent.fern(side).tips { tip.kind is not :stem and tip.at != at }
}

// Why this side can't bud on any square, or none if it may.
pub fn refusal(tent: Wall, side: Side) -> Refusal? {
  plant = tent.fern(side)
  if plant.buds == 0 { return :no_buds }
  if plant.tips.any(tip => tip.kind is :stem) { :has_stem } else { none }
}

// The first reason why this side can't bud on this square, or none if it may.
pub fn refusal_at(tent: Wall, side: Side, at: Point) -> Refusal? {
  claim (result is none) == is_allowed(tent, side, at)

  if refusal(tent, side) is some(reason) { return reason }
  is_own_ice = tent.canvas.at(at).belongs_to(side)
  if not is_own_ice or tent.fern(side).tips.any(tip => tip.at == at) { return :no_footing }
  if tent.breath.warms(at, tent.step) { :warm } else { none }
}

// The squares where this side may bud, by row and then by column.
pub fn sites(tent: Wall, side: Side) -> List<Point> {
  claim every at: Point { result.has(at) == is_allowed(tent, side, at) }

  grid.points().filter(at => refusal_at(tent, side, at) is none)
}

// Every bud that this side may wake, by row, then by column, then clockwise from north.
pub fn allowed_buds(tent: Wall, side: Side) -> List<Bud> {
  claim every bud: Bud { result.has(bud) == is_allowed(tent, side, bud.at) }

  sites(tent, side).flat_map(buds_at)
}

fn buds_at(at: Point) -> List<Bud> {
  claim every bud: Bud { result.has(bud) == (bud.at == at) }

  Heading.all.map(heading => Bud { at, heading })
}
