import /test/pairs { builds_for }
import ./body { Build }
import ./fixtures { at, hold, wall_of }
import ./wall { generate }

const tall_and_springy = Matchup { human: :tall, computer: :springy }

// From the start's chips, only a tall climber reaches f9, and only a springy one swings to f11.
const small_wall = wall_of([
  hold("c6", :jug),
  hold("c7", :crimp),
  hold("e7", :jug),
  hold("f9", :crimp),
  hold("f11", :jug),
  hold("f12", :jug),
])

test "a hold that both can climb stays on, and the turn passes" {
  var round = Round(small_wall, tall_and_springy, :human)
  turn = round.set(at("e7"))
  expect turn.challenge.climb.climber == Climber(:tall)
  expect turn.answer is :finished(climb) and climb.climber == Climber(:springy)
  expect round.setter == :computer and round.route.target() == hold("e7", :jug)
}

// A round in which this setter has the second turn. The first hold is no help to anyone.
fn opened(setter: Player) -> Round {
  var round = Round(small_wall, tall_and_springy, setter.other())
  _ = round.set(at("c7")) catch Refusal(_) { panic("both can climb it") }
  round
}

test "a first hold that the other climber can't climb doesn't count" {
  (setter, name) = each((Player.human, "f9"), (Player.computer, "f11"))
  var round = Round(small_wall, tall_and_springy, setter)
  expect round.set(at(name)) fails :not_matched(:out_of_reach(_))
  expect round.setter == setter and round.route.holds.size == 1
}

test "from the second hold on, each build has a hold that stumps the other" {
  var first = opened(:human), second = opened(:computer)
  expect first.set(at("f9")).answer is :out_of_reach(_)
  expect second.set(at("f11")).answer is :out_of_reach(_)
}

test "a hold that its setter can't climb doesn't count, even if the rival could" {
  var round = Round(small_wall, tall_and_springy, :human)
  expect round.set(at("f11")) fails :not_climbed(_)
  expect round.setter == :human and round.route.holds.size == 1
}

test "a new hold is above the last, and near it" {
  var round = Round(small_wall, tall_and_springy, :computer)
  expect round.set(at(each("a1", "e1"))) fails :no_hold
  expect round.set(at(each("f6", "c6"))) fails :not_higher
  expect round.set(at("f12")) fails :too_far
}

fn option_names(round: Round) -> List<Text> {
  round.options().map(option => option.hold().spot.name())
}

test "the options for a first hold are those that both can climb" {
  expect option_names(Round(small_wall, tall_and_springy, each(Player.all))) == ["c7", "e7"]
  expect Round(wall_of([]), tall_and_springy, :human).options().is_empty()
}

test "after that, they're the holds that the setter can climb" {
  expect option_names(opened(:human)) == ["f9"]
  expect option_names(opened(:computer)) == ["f11"]
}

test "a hold on the top row is an option, and leaves none after it" {
  ladder = [hold("f11", :jug), hold("f16", :jug), hold("f20", :jug)]
  var round = Round(wall_of(ladder), Matchup { human: :springy, computer: :springy }, :human)
  for rung in ladder {
    expect round.options().map(option => option.hold()) == [rung]
    expect round.set(rung.spot).answer is :finished(_)
  }

  expect round.options().is_empty()
}

test "whoever sets first has a hold to set" (
  matchup: Matchup,
  setter: Player,
  seed: Int,
  number: Int,
) {
  wall = generate(seed, number)
  round = Round.open(wall, matchup, setter).round
  expect not round.options().is_empty()
  if matchup.climber(:computer).stamina >= 4 {
    expect round.wall == wall and round.options().any(option => option.hold().spot.row == 7)
  }
}

test "the rival's stamina is theirs alone" {
  var round = Round(small_wall, Matchup { ..tall_and_springy, rival_stamina: 3 }, :human)
  turn = round.set(at("c7"))
  expect turn.challenge.climb.stamina() == 7
  expect turn.answer is :finished(climb) and climb.stamina() == 0
}

test "a wall gets a jug only if the rival is too tired for every first hold" {
  others = [hold("c7", :crimp), hold("g7", :sloper), hold("f12", :crimp)]
  wall = wall_of([hold("e7", :crimp)] + others)
  setter = each(Player.all)

  left_alone = Round.open(wall, Matchup { ..tall_and_springy, rival_stamina: 2 }, setter)
  expect left_alone.round.wall == wall and left_alone.new_jug is none
  expect option_names(left_alone.round) == ["g7"]

  eased = Round.open(wall, Matchup { ..tall_and_springy, rival_stamina: 1 }, setter)
  expect eased.round.wall == wall_of([hold("e7", :jug)] + others) and eased.new_jug == at("e7")
  expect option_names(eased.round) == ["e7"]
}

test "real walls can be opened against a rival with 1 stamina, and a few need the jug" {
  var eased = 0
  for seed in 0..200 {
    wall = generate(seed, 1)
    round =
      Round.open(wall, Matchup { human: :bendy, computer: :tall, rival_stamina: 1 }, :human).round
    expect round.has_an_option()
    if round.wall != wall { eased += 1 }
  }

  expect 0 < eased < 20
}

test "a round can be wound back to each of its turns" (
  matchup: Matchup,
  setter: Player,
  seed: Int,
) {
  var round = Round(generate(seed, 1), matchup, setter), earlier = List<Round>()
  for _ in 0..3 {
    option = round.options().first() else break
    earlier.push(round)
    _ = round.set(option.hold().spot)
  }

  for index, was in earlier { expect round.before(index) == was }
}

test "a first hold beats a tired rival about as often as README.md says" {
  set_time_limit(120s)
  (stamina, percent) = each((1, 76), (4, 29), (7, 3))
  var winnable = 0
  for seed in 0..120 {
    (human, computer) = builds_for(seed)
    matchup = Matchup { human, computer, rival_stamina: stamina }
    round = Round.open(generate(seed, 1), matchup, :human).round
    if round.options().any(option => round.preview(option.hold().spot).is_win) { winnable += 1 }
  }

  // On so few walls, chance moves the share by about 4 points.
  expect (100 * winnable / 120 - percent).abs() <= 8
}
