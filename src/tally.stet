// What a number of deals showed.
import ./game { Card, Game }

// How many hands held a combination, and the first one that did.
pub data Sightings { count: Size = 0, example: List<Card>? = none }

pub data Tally {
  deals: Int = 0,
  scoreless: Int = 0,          // the hands that held no combination
  sightings: List<Sightings>,  // in the order of the game's combinations
}

pub fn Tally.new(game: Game) -> Tally {
  Tally { sightings: game.combinations.map(_ => Sightings {}) }
}
