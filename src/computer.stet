// How the computer chooses a hold.
import random { Rng }
import ./round { Challenge, Round }
import ./rulebook { can_add, can_climb, may_follow }
import ./search { attempt }
import ./wall { Spot }

// The computer thinks about only so many of its options, picked at random. If it looks ahead, it
// also sees whether each would leave the other climber a hold to set.
pub table Level | options_weighed: Size? | looks_ahead: Bool {
  easy          | 1                      | false
  normal        | 2                      | false
  hard          | none                   | true
}

// The other climber can't match this challenge, or the rules let no hold follow it.
spec fn wins_outright(round: Round, option: Challenge) -> Bool {
  not can_climb(round.matchup.climber(round.setter.other()), option.climb.route)
    or every next: Spot { not may_follow(option.hold().spot, next) }
}

// The other climber couldn't add any hold to this challenge.
spec fn is_dead_end(round: Round, option: Challenge) -> Bool {
  every next: Spot {
    not can_add(round.wall, round.matchup.climber(round.setter.other()), option.climb.route, next)
  }
}

spec fn wins_the_wall(round: Round, option: Challenge) -> Bool {
  wins_outright(round, option) or is_dead_end(round, option)
}

// Returns the challenge to set, or none if the setter has no hold to set.
pub fn choose(round: Round, level: Level, edit rng: Rng) -> Challenge? {
  // The computer has climbed whatever it sets, in its own body and on the route as it stands.
  claim if result is some(choice) { round.is_fair(choice) and round.can_set(choice.hold().spot) }
  claim (result is none) == round.options().is_empty()

  // It only gives up when the rules leave it no hold.
  claim if result is none { round.has_no_hold_to_set() }

  // On hard, it never passes over a hold that would win the wall outright.
  claim if level == :hard and result is some(choice) {
    every option in round.options() {
      if wins_outright(round, option) { wins_outright(round, choice) }
    }
  }

  // Nor does it give the other climber a turn to set, if it can win the wall before then.
  claim if level == :hard and result is some(choice) {
    every option in round.options() {
      if wins_the_wall(round, option) { wins_the_wall(round, choice) }
    }
  }

  var options = round.options()
  rng.shuffle(edit options)
  if level.options_weighed is some(count) { options.truncate(count) }
  options.max_by(option => advantage(round, level, option))
}

// A hold that tops out or stumps the other climber comes first, then one that it sees they can't
// add to, and then one that tires them more than its setter.
fn advantage(round: Round, level: Level, option: Challenge) -> (Bool, Bool, Int) {
  proved require round.is_fair(option) and round.can_set(option.hold().spot)
  claim result.0 == wins_outright(round, option)
  claim if not result.0 { result.1 == (level == :hard and is_dead_end(round, option)) }

  spot = option.hold().spot
  if spot.is_at_top() { return (true, false, 0) }
  prove may_follow(spot, Spot { ..spot, row: spot.row + 1 })  // So only stumping can win outright.

  :finished(answer) = attempt(round.matchup.climber(round.setter.other()), option.climb.route)
    else return (true, false, 0)
  lead = option.climb.stamina() - answer.stamina()
  (false, level.looks_ahead and not round.after(option).has_an_option(), lead)
}
