// How the computer chooses a hold.
import random { Rng }
import ./round { Challenge, Round }
import ./rulebook { can_add, can_climb, may_follow }
import ./search { attempt }
import ./wall { Spot }

// The computer thinks about only so many of its options, picked at random. If it looks ahead, it
// also sees whether each would leave the other climber a hold to set.
pub table Level | options_weighed: Size? | looks_ahead: Bool {
  easy          | 1                      | false
  normal        | 2                      | false
  hard          | none                   | true
}

// The other climber can't match this challenge, or the rules let no hold follow it.
spec fn wins_outright(round: Round, option: Challenge) -> Bool {
  not can_climb(round.matchup.climber(round.setter.other()), option.climb.route)
    or every next: Spot { not may_follow(option.hold().spot, next) }
}

// The other climber couldn't add any hold to this challenge.
spec fn is_dead_end(round: Round, option: Challenge) -> Bool {
  every next: Spot {
    not can_add(round.wall, round.matchup.climber(round.setter.other()), option.climb.route, next)
  }
}

spec fn wins_the_wall(round: Round, option: Challenge) -> Bool {
  wins_outright(round, option) or is_dead_end(round, option)
}

// Returns the challenge to set, or none if the setter has no hold to set.
pub fn choose(round: Round, level: Level, edit rng: Rng) -> Challenge? {
  // The computer has climbed whatever it sets, in its own body and on the route as it stands.
  claim if result is some(choice) { round.is_fair(choice) and round.can_set(choice.hold().spot) }
  claim (result is none) == round.options().is_empty()

  // It only gives up when the rules leave it no hold.
  claim if result is none { round.has_no_hold_to_set() }

  // On hard, it never passes over a hold that would win the wall outright.
  claim if level == :hard and result is some(choice) {
    every option in round.options() {
      if wins_outright(round, option) { wins_outright(round, choice) }
    }
  }

  // Nor does it give the other climber a turn to set, if it can win the wall before then.
  claim if level == :hard and result is some(choice) {
    every option in round.options() {
      if wins_the_wall(round, option) { wins_the_wall(round, choice) }
    }
  }

  var options = round.options()
  rng.shuffle(edit options)
  if level.options_weighed is some(count) { options.truncate(count) }
  options.max_by(option => advantage(round, level, option))
}

// What the computer sees in an option. Advantages are compared a field at a time, in this order.
data Advantage {
  wins_outright: Bool = false,  // It tops out, or stumps the other climber.
  is_dead_end: Bool = false,    // The computer looked ahead, and they couldn't add to it.
  stamina_lead: Int = 0,        // It tires them this much more than its setter.
}

Advantage is Ordered

fn advantage(round: Round, level: Level, option: Challenge) -> Advantage {
  proved require round.is_fair(option) and round.can_set(option.hold().spot)
  claim result.wins_outright == wins_outright(round, option)
  claim if not result.wins_outright {
    result.is_dead_end == (level == :hard and is_dead_end(round, option))
  }

  spot = option.hold().spot
  if spot.is_at_top() { return Advantage { wins_outright: true } }
  prove may_follow(spot, Spot { ..spot, row: spot.row + 1 })  // So only stumping can win outright.

  :finished(answer) = attempt(round.matchup.climber(round.setter.other()), option.climb.route)
    else return Advantage { wins_outright: true }
  Advantage {
    is_dead_end: level.looks_ahead and not round.after(option).has_an_option(),
    stamina_lead: option.climb.stamina() - answer.stamina(),
  }
}
