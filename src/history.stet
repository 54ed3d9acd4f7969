// What a duel remembers, apart from the wall that's being played.
import random { Rng }
import ./matchup { Player }
import ./round { Round }
import ./route { Route }
import ./wall { Spot }

pub const walls_to_win = 3
pub const tries_per_wall = 2

pub table UndoRefusal | message: Str {
  used                | "You've used your undo."
  no_hold             | "There's nothing to take back."
}

pub type History {
  // A wall is the current one until the next begins, even once it has finished.
  pub readonly wall_number: Size = 0,
  pub readonly finished: List<Round> = [],
  // Each of this wall's tries is kept as the route that ends with its hold.
  pub readonly tried: List<Route> = [],
  pub readonly has_undo: Bool = true,
  // The rival draws on chance for each choice, so an undo has to wind that back too.
  pub readonly rng_at_last_hold: Rng,
}
  claim @tried.size <= 2
  // A spent undo never comes back.
  claim every method { old @has_undo or not @has_undo }

pub fn History.new(rng: Rng) -> History { History { rng_at_last_hold: rng } }

pub fn History.begin_wall(edit self) {
  @wall_number += 1
  @tried.clear()
}

// The player has just set a hold, and their rival hasn't replied.
pub fn History.note_hold(edit self, rng: Rng) { @rng_at_last_hold = rng }

pub fn History.finish_wall(edit self, round: Round) { @finished.push(round) }

pub fn History.wins(self, player: Player) -> Int {
  @finished.count(round => round.loser() != player)
}

pub fn History.duel_winner(self) -> Player? {
  Player.all.first_where(player => @wins(player) == walls_to_win)
}

pub fn History.tries_left(self) -> Int { tries_per_wall - @tried.size }

// Returns false if it would take a try, and there's none left. A route that was tried is free.
pub fn History.use_try(edit self, route: Route) -> Bool {
  claim result == ((old @tried).has(route) or (old @tried).size < 2)
  claim @tried
    == if result and not (old @tried).has(route) { old @tried + [route] } else { old @tried }

  // Nothing else changes.
  claim identical(self, History { ..old self, tried: @tried })

  if @tried.has(route) { return true }
  if @tries_left() == 0 { return false }
  @tried.push(route)
  true
}

// Takes back the player's last hold on the current wall, and any reply. Returns where it was.
pub fn History.take_back(edit self, edit round: Round, edit rng: Rng) -> Spot {
  claim succeeds == (old @has_undo and (old round).challenges.any(set => set.setter == :human))
  claim if fails {
    identical(self, old self) and identical(round, old round) and identical(rng, old rng)
  }

  claim round.wall == old round.wall and round.matchup == old round.matchup

  // It's the player's turn again, with just the holds that came before their last.
  claim if succeeds {
    round.setter == :human
      and round.challenges.is_prefix_of(old round.challenges)
      and (old round).challenges.get(round.challenges.size) is some(taken)
      and taken.setter == :human
      and taken.hold().spot == result
      and every i in round.challenges.size + 1..(old round).challenges.size {
        (old round).challenges[i].setter == :computer
      }
  }

  // The undo is spent and no try comes back. Only the earlier walls still count.
  claim if succeeds {
    not @has_undo
      and @tried == old @tried
      and @finished.is_prefix_of(old @finished)
      and @finished.size == min((old @finished).size, @wall_number - 1)
      and identical(rng, old @rng_at_last_hold)
  }

  if not @has_undo { fail UndoRefusal.used }
  index =
    round.challenges.find_last_where(set => set.setter == :human) else fail UndoRefusal.no_hold
  spot = round.challenges[index].hold().spot

  round = round.before(index)
  rng = @rng_at_last_hold
  @finished.truncate(@wall_number - 1)
  @has_undo = false
  spot
}
