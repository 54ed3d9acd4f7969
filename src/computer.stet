// How the computer chooses a hold.
import random { Rng }
import ./round { Challenge, Round }
import ./rulebook { can_climb, may_follow }
import ./search { attempt }
import ./wall { Spot }

// The computer thinks about only so many of its options, picked at random.
pub table Level | options_weighed: Size? {
  easy          | 1
  normal        | 2
  hard          | none
}

// The other climber can't match this challenge, or the rules let no hold follow it. Whether they
// could climb to one that does follow is a turn ahead, where the computer doesn't look.
spec fn wins_outright(round: Round, option: Challenge) -> Bool {
  not can_climb(round.builds.of(round.setter.other()), option.climb.route)
    or every next: Spot { not may_follow(option.hold().spot, next) }
}

// Returns the challenge to set, or none if the setter has no hold to set.
pub fn choose(round: Round, level: Level, edit rng: Rng) -> Challenge? {
  // The computer has climbed whatever it sets, in its own body and on the route as it stands.
  claim if result is some(choice) { round.is_fair(choice) and round.can_set(choice.hold().spot) }
  claim (result is none) == round.options().is_empty()

  // It only gives up when the rules leave it no hold.
  claim if result is none { round.has_no_hold_to_set() }

  // On hard, it never passes over a hold that would win the wall outright.
  claim if level == :hard and result is some(choice) {
    every option in round.options() {
      if wins_outright(round, option) { wins_outright(round, choice) }
    }
  }

  var options = round.options()
  rng.shuffle(edit options)
  if level.options_weighed is some(count) { options.truncate(count) }
  options.max_by(option => advantage(round, option))
}

// A hold that tops out or stumps the other climber comes first, and then one that tires them more
// than its setter.
fn advantage(round: Round, option: Challenge) -> (Bool, Int) {
  claim result.0 == wins_outright(round, option)

  spot = option.hold().spot
  if spot.is_at_top() { return (true, 0) }
  prove may_follow(spot, Spot { ..spot, row: spot.row + 1 })  // So only stumping can win from here.

  match attempt(round.builds.of(round.setter.other()), option.climb.route) {
    :finished(answer) => (false, option.climb.stamina() - answer.stamina())
    :too_tired(_, _, _) | :out_of_reach(_) => (true, 0)
  }
}
