// Begins a wall, so that whoever opens it has a hold to set.
import ./body { grip_effort }
import ./matchup { Matchup, Player }
import ./round { Round }
import ./route { Route }
import ./rulebook { anyone_climbs_an_easy_opener }
import ./wall { Spot, Wall, differs_by_a_jug, first_easy_opener, has_easy_opener }

// A wall's round before any hold is set, and the hold that was made a jug for it, if one was.
pub data Opening { round: Round, new_jug: Spot? }

// A rival with very little stamina may have no first hold that they can climb, which would leave
// either climber with nothing to set. Only then is the wall changed.
pub fn Opening.new(wall: Wall, matchup: Matchup, setter: Player) -> Opening {
  proved require has_easy_opener(wall.holds)
  claim result.round.matchup == matchup and result.round.setter == setter
  claim result.round.challenges.is_empty() and not result.round.has_no_hold_to_set()

  claim if not Round(wall, matchup, setter).has_no_hold_to_set() { result.round.wall == wall }
  claim if matchup.rival_stamina is none or matchup.climber(:computer).stamina >= 4 {
    result.round.wall == wall
  }

  // The one hold that has changed is named, and none is named if none has.
  claim if result.new_jug is some(spot) {
    differs_by_a_jug(wall, result.round.wall, spot)
  } else {
    result.round.wall == wall
  }

  round = Round(wall, matchup, setter)
  proof opener_has_a_hold(round)
  if round.has_an_option() { return Opening { round, new_jug: none } }

  var eased_wall = wall
  new_jug = eased_wall.make_opener_a_jug()
  eased = Round(eased_wall, matchup, setter)
  proof opener_has_a_hold(eased)  // Any build can climb a jug with 1 stamina.
  Opening { round: eased, new_jug }
}

// Whatever their builds, both climbers can climb an easy opener if the computer has the stamina for
// its grip, so either can set it.
proof fn opener_has_a_hold(round: Round) {
  spec rival = round.matchup.climber(:computer)

  require round.challenges.is_empty()

  claim if first_easy_opener(round.wall.holds) is some(easy)
      and grip_effort(rival.build, easy.grip) <= rival.stamina {
    not round.has_no_hold_to_set()
  }

  if first_easy_opener(round.wall.holds) is some(opener)
      and grip_effort(rival.build, opener.grip) <= rival.stamina {
    route = Route { holds: round.route.holds + [opener], chips: round.wall.chips }
    anyone_climbs_an_easy_opener(round.matchup.climber(:human), route)
    anyone_climbs_an_easy_opener(rival, route)  // A first hold needs both.
  }
}
