// Short ways for tests to name spots, holds, routes and walls.
import random
import ./route { Route }
import ./wall { Grip, Hold, Spot, Wall, left_start_chip, parse_spot, right_start_chip, start_hold }

pub fn at(name: Str) -> Spot {
  parse_spot(name) else panic("a test names a spot that's off the wall")
}

pub fn hold(name: Str, grip: Grip) -> Hold { Hold { spot: at(name), grip } }

// A route with the start's hold and chips, and these others.
pub fn route_of(holds: [Hold], chips: [Str] = []) -> Route {
  Route {
    holds: [start_hold] + holds,
    chips: [left_start_chip, right_start_chip] + chips.map(name => at(name)),
  }
}

// A wall with the start's hold and chips, and these other holds.
pub fn wall_of(holds: [Hold]) -> Wall {
  Wall { holds: [start_hold] + holds, chips: route_of([]).chips }
}

// Builds a route whose holds are about a move apart, so that each kind of outcome is common.
pub fn drawn_route(seed: Int) -> Route {
  var rng = random.new(seed), route = route_of([])
  for _ in 0..rng.between(1, 9) {
    last = route.target().spot
    spot = Spot {
      column: (last.column + rng.between(-2, 2)).clamp(0, 10),
      row: last.row + rng.between(1, 4),
    }

    route.holds.push(Hold { spot, grip: Grip.all[rng.below(3)] })
    if spot.row > 16 { break }
  }

  for _ in 0..rng.below(7) {
    route.chips.push(Spot { column: rng.below(11), row: rng.between(2, 12) })
  }

  route
}
