import ./fixtures { at, hold, wall_of }
import ./round { Builds, Player }
import ./wall { Hold, Spot, generate }

fn chosen(holds: [Hold], level: Level, seed: Int) -> Spot? {
  var rng = random.new(seed)
  round = Round(wall_of(holds), Builds { human: :tall, computer: :springy }, :computer)
  choose(round, level, edit rng)?.hold().spot
}

test "a hard computer never misses a hold that stumps its rival" (seed: Int) {
  holds = [hold("e7", :jug), hold("g7", :crimp), hold("h8", :sloper), hold("f11", :jug)]
  expect chosen(holds, :hard, seed) == at("f11")
}

test "failing that, it picks the hold that costs its rival most" (seed: Int) {
  // The sloper takes a tall climber's stretch, but a springy one's swing.
  expect chosen([hold("e7", :jug), hold("f9", :sloper)], :hard, seed) == at("e7")
}

test "it gives up rather than set a hold that only its rival can reach" (level: Level, seed: Int) {
  expect chosen([hold("f9", :crimp)], level, seed) is none
}

test "on a real wall, every hold that it chooses counts" (builds: Builds, level: Level, seed: Int) {
  var rng = random.new(seed), round = Round(generate(seed, 1), builds, :computer)
  for _ in 0..2 {
    choice = choose(round, level, edit rng) else break
    expect round.set(choice.hold().spot).challenge.climb.pose() == choice.climb.pose()
  }
}
