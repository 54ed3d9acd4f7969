// One wall's worth of the duel: the climbers take turns to add a hold, until one of them can't go
// on.
import ./climb { Climb }
import ./matchup { Matchup, Player }
import ./route { Route }
import ./rulebook { can_add, can_climb, is_winning_hold, may_follow }
import ./search { Attempt, attempt }
import ./wall { Hold, Spot, Wall, start_hold }

// A new hold is at most this far from the one before.
pub const max_gap_cm: u8 = 125

// A hold that counts, with its setter's own way up to it.
pub type Challenge { pub readonly setter: Player, pub readonly climb: Climb }
  claim @climb.is_finished()

pub fn Challenge.hold(self) -> Hold { @climb.route.target() }

pub type Refusal =
  | no_hold
  | not_higher
  | too_far
  | not_climbed(Attempt)
  // It would be the wall's first hold, and this is the other climber's attempt at it.
  | not_matched(Attempt)

pub type Round {
  pub readonly wall: Wall,
  pub readonly matchup: Matchup,
  pub readonly route: Route,
  pub readonly setter: Player,  // This is whose turn it is.
  pub readonly challenges: List<Challenge> = [],
}
  // Every hold but the start was climbed by its setter, with only the holds that were on by then.
  claim @route.holds.size == @challenges.size + 1
  claim every i, challenge in @challenges {
    challenge.climb.climber == @matchup.climber(challenge.setter)
      and challenge.climb.route.holds == @route.holds[..i + 2]
      and challenge.climb.route.chips == @route.chips
  }
  // Nobody is stumped by the first hold.
  claim if @challenges.first() is some(opener) {
    can_climb(@matchup.climber(:human), opener.climb.route)
      and can_climb(@matchup.climber(:computer), opener.climb.route)
  }
  // The route has only what's on this wall, and each hold is placed by the rules.
  claim @route.holds[0] == start_hold and @route.chips == @wall.chips
  claim every i in 1..@route.holds.size {
    @wall.holds.has(@route.holds[i]) and may_follow(@route.holds[i - 1].spot, @route.holds[i].spot)
  }
  // So it has no more holds than the wall has rows.
  claim @route.holds.size <= @route.target().spot.row

pub fn Round.new(wall: Wall, matchup: Matchup, setter: Player) -> Round {
  claim result.wall == wall and result.matchup == matchup and result.setter == setter
  claim result.challenges.is_empty()

  Round { wall, matchup, route: Route(wall), setter }
}

// How the loser lost a round.
pub type Ending = stuck | no_hold_to_set

// Once a round has ended, whoever would have set next has lost it. They're stuck on the other's
// hold, or have none to set.
pub fn Round.loser(self) -> Player { @setter }

fn Round.misplacement(self, spot: Spot) -> Refusal? {
  last = @route.target().spot
  if spot.row <= last.row { return :not_higher }
  if not spot.is_within(max_gap_cm, last) { return :too_far }
  none
}

// The challenge was climbed in the setter's own body, with this route and just one more of the
// wall's holds.
pub spec fn Round.is_fair(self, challenge: Challenge) -> Bool {
  challenge.setter == @setter
    and challenge.climb.climber == @matchup.climber(@setter)
    and challenge.climb.route.holds == @route.holds + [challenge.hold()]
    and challenge.climb.route.chips == @route.chips
    and @wall.holds.first_where(hold => hold.spot == challenge.hold().spot) == challenge.hold()
}

// The setter can add it, and if it's the wall's first hold, so can the other climber.
pub spec fn Round.can_set(self, spot: Spot) -> Bool {
  can_add(@wall, @matchup.climber(@setter), @route, spot)
    and if @route.holds.size == 1 {
      can_add(@wall, @matchup.climber(:human), @route, spot)
        and can_add(@wall, @matchup.climber(:computer), @route, spot)
    }
}

pub spec fn Round.has_no_hold_to_set(self) -> Bool {
  every spot: Spot { not @can_set(spot) }
}

// Has the setter climb to a hold, and fails if it wouldn't count. The hold isn't added.
pub fn Round.challenge_at(self, spot: Spot) -> Challenge {
  claim if succeeds { @is_fair(result) and result.hold().spot == spot }
  claim succeeds == @can_set(spot)

  hold = @wall.hold_at(spot) else fail Refusal.no_hold
  if @misplacement(spot) is some(refusal) { fail refusal }

  tried = attempt(@matchup.climber(@setter), @route.with_hold(hold))
  :finished(climb) = tried else fail Refusal.not_climbed(tried)
  if @challenges.is_empty() {
    answer = attempt(@matchup.climber(@setter.other()), climb.route)
    if answer is not :finished(_) { fail Refusal.not_matched(answer) }
  }

  Challenge { setter: @setter, climb }
}

// Every challenge that the setter could make. A setter who has none loses the round.
pub fn Round.options(self) -> List<Challenge> {
  claim every option in result { @is_fair(option) and @can_set(option.hold().spot) }

  // None is missing, so nobody loses for want of a hold when they have one.
  claim every spot: Spot {
    if @can_set(spot) {
      any option in result { option.hold().spot == spot }
    }
  }

  var options = List<Challenge>()
  for index, hold in @wall.holds {
    invariant every tried in @wall.holds[..index] {
      if @can_set(tried.spot) {
        any option in options { option.hold().spot == tried.spot }
      }
    }

    options.push(@challenge_at(hold.spot) catch Refusal(_) { continue })
  }

  options
}

// This stops at the first option that it finds, so it's much quicker than listing them.
pub fn Round.has_an_option(self) -> Bool {
  claim result == not @has_no_hold_to_set()

  for hold in @wall.holds {
    _ = @challenge_at(hold.spot) catch Refusal(_) { continue }
    return true
  }

  false
}

// The round as it would be with this challenge on the route, and the turn passed.
pub fn Round.after(take self, challenge: Challenge) -> Round {
  proved require @is_fair(challenge) and @can_set(challenge.hold().spot)

  Round {
    ..self,
    route: challenge.climb.route,
    setter: @setter.other(),
    challenges: @challenges + [challenge],
  }
}

// The round as it was before the challenge at this index was set.
pub fn Round.before(take self, index: Size) -> Round {
  require index < @challenges.size
  claim result.wall == @wall and result.matchup == @matchup
  claim result.challenges == @challenges[..index] and result.setter == @challenges[index].setter

  Round {
    ..self,
    route: Route { holds: @route.holds[..index + 1], chips: @route.chips },
    setter: @challenges[index].setter,
    challenges: @challenges[..index],
  }
}

// A challenge, and the other climber's answer to it. An answer that isn't finished loses the round.
pub data Turn { challenge: Challenge, answer: Attempt }

// Adds a hold to the route, if it counts, and passes the turn.
pub fn Round.set(edit self, spot: Spot) -> Turn {
  claim succeeds == (old self).can_set(spot)
  claim if fails { identical(self, old self) }
  claim if succeeds {
    @challenges == old @challenges + [result.challenge]
      and result.challenge.setter == old @setter
      and @route.target().spot == spot
      and @setter != old @setter
      and @matchup == old @matchup
      and @wall == old @wall
  }

  claim if succeeds { result.answer.is_by(@matchup.climber(@setter), @route) }
  claim if succeeds and result.answer is :finished(climb) { climb.is_finished() }

  // The other climber matches it if there's any way that they can.
  claim if succeeds {
    (result.answer is :finished(_)) == can_climb(@matchup.climber(@setter), @route)
  }

  // A hold that's said to win does end the round, and no other does.
  claim if succeeds {
    (old self).is_won_by(spot) == (result.answer is not :finished(_) or @has_no_hold_to_set())
  }

  challenge = @challenge_at(spot)
  self = @after(challenge)
  Turn { challenge, answer: attempt(@matchup.climber(@setter), @route) }
}

pub spec fn Round.is_won_by(self, spot: Spot) -> Bool {
  is_winning_hold(@wall, @matchup.climber(@setter), @matchup.climber(@setter.other()), @route, spot)
}
