import ./body { Climber }
import ./fixtures { at, hold, wall_of }
import ./wall { generate }

pub const tall_and_springy = Matchup { human: :tall, computer: :springy }

// From the start's chips, only a tall climber reaches f9, and only a springy one swings to f11.
const small_wall = wall_of([
  hold("c6", :jug),
  hold("c7", :crimp),
  hold("e7", :jug),
  hold("f9", :crimp),
  hold("f11", :jug),
  hold("f12", :jug),
])

test "a hold that both can climb stays on, and the turn passes" {
  var round = Round(small_wall, tall_and_springy, :human)
  turn = round.set(at("e7"))
  expect turn.challenge.climb.climber == Climber(:tall)
  expect turn.answer is :finished(climb) and climb.climber == Climber(:springy)
  expect round.setter == :computer and round.route.target() == hold("e7", :jug)
}

// A round in which this setter has the second turn. The first hold is no help to anyone.
fn opened(setter: Player) -> Round {
  var round = Round(small_wall, tall_and_springy, setter.other())
  _ = round.set(at("c7")) catch Refusal(_) { panic("both can climb it") }
  round
}

test "a first hold that the other climber can't climb doesn't count" {
  (setter, name) = each((Player.human, "f9"), (Player.computer, "f11"))
  var round = Round(small_wall, tall_and_springy, setter)
  expect round.set(at(name)) fails :not_matched(:out_of_reach(_))
  expect round.setter == setter and round.route.holds.size == 1
}

test "from the second hold on, each build has a hold that stumps the other" {
  var first = opened(:human), second = opened(:computer)
  expect first.set(at("f9")).answer is :out_of_reach(_)
  expect second.set(at("f11")).answer is :out_of_reach(_)
}

test "a hold that its setter can't climb doesn't count, even if the rival could" {
  var round = Round(small_wall, tall_and_springy, :human)
  expect round.set(at("f11")) fails :not_climbed(_)
  expect round.setter == :human and round.route.holds.size == 1
}

test "a new hold is above the last, and near it" {
  var round = Round(small_wall, tall_and_springy, :computer)
  expect round.set(at(each("a1", "e1"))) fails :no_hold
  expect round.set(at(each("f6", "c6"))) fails :not_higher
  expect round.set(at("f12")) fails :too_far
}

pub fn option_names(round: Round) -> List<Text> {
  round.options().map(option => option.hold().spot.name())
}

test "the options for a first hold are those that both can climb" {
  expect option_names(Round(small_wall, tall_and_springy, each(Player.all))) == ["c7", "e7"]
  expect Round(wall_of([]), tall_and_springy, :human).options().is_empty()
}

test "after that, they're the holds that the setter can climb" {
  expect option_names(opened(:human)) == ["f9"]
  expect option_names(opened(:computer)) == ["f11"]
}

test "a hold on the top row is an option, and leaves none after it" {
  ladder = [hold("f11", :jug), hold("f16", :jug), hold("f20", :jug)]
  var round = Round(wall_of(ladder), Matchup { human: :springy, computer: :springy }, :human)
  for rung in ladder {
    expect round.options().map(option => option.hold()) == [rung]
    expect round.set(rung.spot).answer is :finished(_)
  }

  expect round.options().is_empty()
}

test "the rival's stamina is theirs alone" {
  var round = Round(small_wall, Matchup { ..tall_and_springy, rival_stamina: 3 }, :human)
  turn = round.set(at("c7"))
  expect turn.challenge.climb.stamina() == 7
  expect turn.answer is :finished(climb) and climb.stamina() == 0
}

test "a round can be wound back to each of its turns" (
  matchup: Matchup,
  setter: Player,
  seed: Int,
) {
  var round = Round(generate(seed, 1), matchup, setter), earlier = List<Round>()
  for _ in 0..3 {
    option = round.options().first() else break
    earlier.push(round)
    _ = round.set(option.hold().spot)
  }

  for index, was in earlier { expect round.before(index) == was }
}
