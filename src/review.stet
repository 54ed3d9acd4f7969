// Goes back over the player's turns on a wall, and says what each of their options would have led
// to.
import parallel
import ./preview { Preview }
import ./round { Refusal, Round }
import ./route { Route }
import ./rulebook { is_winning_hold }
import ./wall { Spot }

// A hold that loses comes with the first of the other climber's holds that would then win.
type Outlook = wins | safe | loses(reply: Spot)

data Rating { spot: Spot, outlook: Outlook }

// The other climber could follow the hold at this spot with that reply, and would win by it.
spec fn is_beaten_by(round: Round, spot: Spot, reply: Spot) -> Bool {
  hold = round.wall.holds.first_where(candidate => candidate.spot == spot) else return false
  is_winning_hold(
    round.wall,
    round.matchup.climber(round.setter.other()),
    round.matchup.climber(round.setter),
    Route { holds: round.route.holds + [hold], chips: round.wall.chips },
    reply,
  )
}

spec fn is_true(round: Round, rating: Rating) -> Bool {
  match rating.outlook {
    :wins => round.is_won_by(rating.spot)
    :safe => not round.is_won_by(rating.spot)
      and every reply: Spot { not is_beaten_by(round, rating.spot, reply) }
    :loses(reply) => not round.is_won_by(rating.spot) and is_beaten_by(round, rating.spot, reply)
  }
}

// Rates each of the setter's options, in the wall's order.
fn ratings(round: Round) -> List<Rating> {
  claim every rating in result { round.can_set(rating.spot) and is_true(round, rating) }
  claim every spot: Spot {
    if round.can_set(spot) {
      any rating in result { rating.spot == spot }
    }
  }

  // High on a long route, one rating can take dozens of large searches.
  parallel.map(round.wall.holds, hold => rate(round, hold.spot)).filter_map(rating => rating)
}

// Returns none if the hold can't be set.
fn rate(round: Round, spot: Spot) -> Rating? {
  claim (result is not none) == round.can_set(spot)
  claim if result is some(rating) { rating.spot == spot and is_true(round, rating) }

  preview = Preview(round, spot) catch Refusal(_) { return none }
  if preview.is_win { return Rating { spot, outlook: :wins } }
  reply = first_win(preview.next) else return Rating { spot, outlook: :safe }
  Rating { spot, outlook: :loses(reply) }
}

fn first_win(round: Round) -> Spot? {
  claim if result is some(spot) { round.can_set(spot) and round.is_won_by(spot) }
  claim if result is none {
    every spot: Spot { not (round.can_set(spot) and round.is_won_by(spot)) }
  }

  for hold in round.wall.holds {
    preview = Preview(round, hold.spot) catch Refusal(_) { continue }
    if preview.is_win { return hold.spot }
  }

  none
}

pub const nothing_finished = "No wall has finished yet."

// Reviews the last of these walls.
pub fn tell(finished: [Round]) -> Text {
  round = finished.last() else return nothing_finished
  number = finished.size
  var turns = List<Text>()
  for index, challenge in round.challenges {
    if challenge.setter != :human { continue }
    before = (copy round).before(index)
    from = before.route.target().spot.name()
    chosen = challenge.hold().spot.name()
    heading = "Wall {number}, turn {turns.size + 1}, from {from}: you set {chosen}."
    turns.push("{heading}\n{describe(ratings(before))}")
  }

  if turns.is_empty() { "You had no turn on wall {number}." } else { turns.join("\n") }
}

fn describe(rated: [Rating]) -> Text {
  var wins = List<Text>(), safe = List<Text>(), loses = List<Text>()
  for rating in rated {
    name = rating.spot.name()
    match rating.outlook {
      :wins => wins.push(name)
      :safe => safe.push(name)
      :loses(reply) => loses.push("{name} (to {reply.name()})")
    }
  }

  "  Wins: {listed(wins)}\n  Safe for now: {listed(safe)}\n  Loses: {listed(loses)}"
}

fn listed(names: [Text]) -> Text {
  if names.is_empty() { "none" } else { names.join(", ") }
}
