import /test/pairs { builds_for }
import ./fixtures { at, hold, wall_of }
import ./preview { Preview }
import ./round { option_names, tall_and_springy }
import ./wall { generate }

test "whoever sets first has a hold to set" (
  matchup: Matchup,
  setter: Player,
  seed: Int,
  number: Int,
) {
  wall = generate(seed, number)
  round = Opening(wall, matchup, setter).round
  expect not round.options().is_empty()
  if matchup.climber(:computer).stamina >= 4 {
    expect round.wall == wall and round.options().any(option => option.hold().spot.row == 7)
  }
}

test "a wall gets a jug only if the rival is too tired for every first hold" {
  others = [hold("c7", :crimp), hold("g7", :sloper), hold("f12", :crimp)]
  wall = wall_of([hold("e7", :crimp)] + others)
  setter = each(Player.all)

  left_alone = Opening(wall, Matchup { ..tall_and_springy, rival_stamina: 2 }, setter)
  expect left_alone.round.wall == wall and left_alone.new_jug is none
  expect option_names(left_alone.round) == ["g7"]

  eased = Opening(wall, Matchup { ..tall_and_springy, rival_stamina: 1 }, setter)
  expect eased.round.wall == wall_of([hold("e7", :jug)] + others) and eased.new_jug == at("e7")
  expect option_names(eased.round) == ["e7"]
}

test "real walls can be opened against a rival with 1 stamina, and a few need the jug" {
  var eased = 0
  for seed in 0..200 {
    wall = generate(seed, 1)
    round =
      Opening(wall, Matchup { human: :bendy, computer: :tall, rival_stamina: 1 }, :human).round
    expect round.has_an_option()
    if round.wall != wall { eased += 1 }
  }

  expect 0 < eased < 20
}

test "a first hold beats a tired rival about as often as README.md says" {
  set_time_limit(120s)
  (stamina, percent) = each((1, 76), (4, 29), (7, 3))
  var winnable = 0
  for seed in 0..120 {
    (human, computer) = builds_for(seed)
    matchup = Matchup { human, computer, rival_stamina: stamina }
    round = Opening(generate(seed, 1), matchup, :human).round
    if round.options().any(option => Preview(round, option.hold().spot).is_win) { winnable += 1 }
  }

  // On so few walls, chance moves the share by about 4 points.
  expect (100 * winnable / 120 - percent).abs() <= 8
}
