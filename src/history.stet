// What a duel remembers, apart from the wall that's being played.
import ./round { Player, Round }
import ./route { Route }

pub const tries_per_wall = 2

pub type History {
  pub readonly finished: List<Round> = [],
  // Each of this wall's tries is kept as the route that ends with its hold.
  pub readonly tried: List<Route> = [],
}
  claim @tried.size <= 2

pub fn History.new() -> History { History {} }

pub fn History.begin_wall(edit self) { @tried.clear() }

pub fn History.finish_wall(edit self, round: Round) { @finished.push(round) }

// Whoever would have set next has lost a wall.
pub fn History.wins(self, player: Player) -> Int {
  @finished.count(round => round.setter != player)
}

pub fn History.tries_left(self) -> Int { tries_per_wall - @tried.size }

// Returns false if it would take a try, and there's none left. A route that was tried is free.
pub fn History.use_try(edit self, route: Route) -> Bool {
  claim result == ((old @tried).has(route) or (old @tried).size < 2)
  claim @tried
    == if result and not (old @tried).has(route) { old @tried + [route] } else { old @tried }

  // Nothing else changes.
  claim identical(self, History { ..old self, tried: @tried })

  if @tried.has(route) { return true }
  if @tries_left() == 0 { return false }
  @tried.push(route)
  true
}
