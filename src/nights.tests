// Walls to start from, and nights that are drawn at random, for the other tests.
import ./breath { Breath }
import ./budding { Bud }
import ./grid { Heading, Point, Row }
import ./rules { CardPlay, steps_per_night }
import ./wall { Wall }

// The wall as a night begins, with the breath around (10, 3) and (18, 13).
pub fn dusk(root_row: Row) -> Wall { Wall(root_row, Breath { center: Point { x: 10, y: 3 } }) }

// The player's card and the computer's, for each step.
pub type Night = [(CardPlay, CardPlay); steps_per_night]

// A bud that's drawn before it's known which squares will be allowed.
pub data Whim { site: u8, heading: Heading }

pub fn Whim.bud_among(self, sites: [Point]) -> Bud? {
  if sites.is_empty() { return none }
  Bud { at: sites[@site % sites.size], heading: @heading }
}
