// Looks ahead for the player, for `try` and the list of buds.
import ./budding { Bud }
import ./moves { Move }
import ./wall { Wall }

pub const preview_steps = 4
pub const listed_buds = 5

// The wall that trying this move shows.
pub fn preview(tent: Wall, move: Move) -> Wall {
  proved require if move is :bud(bud) { budding.is_allowed(tent, :player, bud.at) }

  tent.forecast(:player, move, preview_steps)
}

// A bud, and the counts of ice that trying it would show.
pub data Outlook { bud: Bud, ours: Size, theirs: Size }

// The computer also values living tips. This doesn't, so that the player can check it with `try`.
fn Outlook.lead(self) -> Int { @ours - @theirs }

// The best squares, each with its best direction. Ties stay in the order of `allowed_buds`.
pub fn best_buds(tent: Wall) -> List<Outlook> {
  outlooks = budding.allowed_buds(tent, :player).map(bud => {
    ice = preview(tent, :bud(bud)).canvas
    Outlook { bud, ours: ice.coverage(:player), theirs: ice.coverage(:computer) }
  })

  by_square = outlooks.chunks_by(one => one.bud.at)
  var best = by_square.filter_map(directions => directions.max_by(one => one.lead()))
  best.sort_by(one => -one.lead())
  best.truncate(listed_buds)
  best
}
