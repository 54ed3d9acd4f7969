// Short ways for tests to name spots, holds, routes and walls.
import ./route { Route }
import ./wall { Grip, Hold, Spot, Wall, left_start_chip, parse_spot, right_start_chip, start_hold }

pub fn at(name: Str) -> Spot {
  parse_spot(name) else panic("a test names a spot that's off the wall")
}

pub fn hold(name: Str, grip: Grip) -> Hold { Hold { spot: at(name), grip } }

// A route with the start's hold and chips, and these others.
pub fn route_of(holds: [Hold], chips: [Str] = []) -> Route {
  Route {
    holds: [start_hold] + holds,
    chips: [left_start_chip, right_start_chip] + chips.map(name => at(name)),
  }
}

// A wall with the start's hold and chips, and these other holds.
pub fn wall_of(holds: [Hold]) -> Wall {
  Wall { holds: [start_hold] + holds, chips: route_of([]).chips }
}
