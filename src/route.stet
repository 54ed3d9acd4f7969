// The part of a wall that's on: the holds that have been set so far, and every chip.
import ./body { Move }
import ./wall { Hold, Spot, Wall, start_hold }

pub data Route { holds: List<Hold>, chips: List<Spot> } where holds.size > 0

pub fn Route.new(wall: Wall) -> Route { Route { holds: [start_hold], chips: wall.chips } }

// The hold that was set last, which is the one to reach.
pub fn Route.target(self) -> Hold { @holds[@holds.size - 1] }

pub fn Route.with_hold(self, hold: Hold) -> Route {
  Route { holds: @holds + [hold], chips: @chips }
}

// Says whether the move uses only what's on.
pub fn Route.allows(self, move: Move) -> Bool {
  match move {
    :hand(_, hold) | :swing(hold) => @holds.has(hold)
    :foot(_, some(spot)) => @chips.has(spot) or @holds.any(hold => hold.spot == spot)
    :foot(_, none) => true
  }
}
