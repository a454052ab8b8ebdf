// The ground that a round needs to be clear, so that new scenery can be put elsewhere.
import ./game { Game }
import ./layout { Place, nearest_place }
import ./light { Light }
import ./vector { Vector }

// Scenery that's this far from a trail changes nothing. It allows for the ball's radius, a tick of
// its fastest roll, and rounding.
pub const trail_margin = 18

// Each place where the ball has been, and if the round is won, each that a beam then crosses.
pub fn trail(game: Game) -> List<Place> {
  var places = Set<Place>()
  for count, aim in game.aims {
    var round = game.earlier[count].after_shot(aim)
    while round.is_moving() {
      _ = round.tick()
      places.add(nearest_place(round.ball.position))
    }
  }

  if game.round.is_won() {
    for leg in Light(game.round.plant).beams.flat_map(beam => beam.legs) {
      for step in 0..=leg.paces {
        places.add(nearest_place(Vector.from_point(leg.from.moved(leg.toward, step))))
      }
    }
  }

  places.keys()
}
