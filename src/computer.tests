import ./fixtures { at, hold, wall_of }
import ./matchup { Matchup }
import ./round { Refusal }
import ./wall { Hold, Spot, generate }

const tall_and_springy = Matchup { human: :tall, computer: :springy }

fn chosen_in(round: Round, level: Level, seed: Int) -> Spot? {
  var rng = random.new(seed)
  choose(round, level, edit rng)?.hold().spot
}

// The computer's choice of a second hold, after the player opens with one that's no help to anyone.
fn chosen(holds: [Hold], level: Level, seed: Int) -> Spot? {
  var round = Round(wall_of([hold("c7", :crimp)] + holds), tall_and_springy, :human)
  _ = round.set(at("c7")) catch Refusal(_) { panic("both can climb it") }
  chosen_in(round, level, seed)
}

test "it never opens with a hold that stumps its rival" (level: Level, seed: Int) {
  round = Round(wall_of([hold("e7", :jug), hold("f11", :jug)]), tall_and_springy, :computer)
  expect chosen_in(round, level, seed) == at("e7")
}

test "a hard computer never misses a hold that stumps its rival" (seed: Int) {
  holds = [hold("e8", :jug), hold("g8", :crimp), hold("d9", :sloper), hold("f11", :jug)]
  expect chosen(holds, :hard, seed) == at("f11")
}

test "failing that, it picks the hold that costs its rival most" (seed: Int) {
  // The sloper takes a tall climber's stretch, but a springy one's swing.
  // Either can be followed, by f9 or by f12.
  holds = [hold("e8", :jug), hold("f9", :sloper), hold("f12", :jug)]
  expect chosen(holds, :hard, seed) == at("e8")
}

// Nothing can follow f9, though it's the worse hold for the computer's stamina.
const with_a_dead_end = [hold("e8", :jug), hold("f9", :jug)]

test "only a hard computer sees that its rival couldn't add to a hold" (seed: Int) {
  expect chosen(with_a_dead_end, :hard, seed) == at("f9")
  expect chosen(with_a_dead_end, :normal, seed) == at("e8")
}

test "a hold that follows is only a way on if the rival can climb to it" (seed: Int) {
  // From f9, a tall climber gets to the jug, but not to the crimp.
  expect chosen(with_a_dead_end + [hold("f12", :jug)], :hard, seed) == at("e8")
  expect chosen(with_a_dead_end + [hold("f12", :crimp)], :hard, seed) == at("f9")
}

// README.md has the rule that such a hold counts.
test "a hard computer opens with a hold that its rival matches but can't add to" (seed: Int) {
  expect chosen_in(Round(wall_of(with_a_dead_end), tall_and_springy, :computer), :hard, seed)
    == at("f9")
}

test "a hard computer would rather stump its rival than leave them no hold" (seed: Int) {
  // Nothing follows g9, which is too far from b11.
  expect chosen([hold("g9", :jug), hold("b11", :jug)], :hard, seed) == at("b11")
}

// How many times in 600 the computer chooses each of three holds, from its worst to its best.
fn tally(level: Level) -> List<Int> {
  ranked = [
    hold("f9", :jug),   // Only the computer has to swing.
    hold("e8", :jug),   // Neither has to.
    hold("f11", :jug),  // The player can't get there.
  ]

  choices = List.filled_by(600, seed => chosen(ranked, level, seed))
  ranked.map(option => choices.count(spot => spot == option.spot))
}

// The counts are of random draws, whose standard deviation is under 12.
fn is_about(counts: [Int], expected: [Int]) -> Bool {
  every i, count in counts { (count - expected[i]).abs() <= 36 }
}

test "an easy computer weighs one option, so it's as likely to set any" {
  expect is_about(tally(:easy), [200, 200, 200])
}

test "a normal computer sets the better of two options" {
  // Of the three pairs, the holds are the better in none, one and two.
  counts = tally(:normal)
  expect counts[0] == 0 and is_about(counts, [0, 200, 400])
}

test "a hard computer sets the best option" { expect tally(:hard) == [0, 0, 600] }

test "a hard computer weighs every option, however many there are" (seed: Int) {
  var holds: List<Hold> = [hold("f11", :jug)]
  for row in 8..=9 {
    for column in 0..=6 { holds.push(Hold { spot: Spot { column, row }, grip: :jug }) }
  }

  expect chosen(holds, :hard, seed) == at("f11")
}

test "it gives up rather than set a hold that only its rival can reach" (level: Level, seed: Int) {
  expect chosen([hold("f9", :crimp)], level, seed) is none
}

test "on a real wall, every hold that it chooses counts" (
  matchup: Matchup,
  level: Level,
  seed: Int,
) {
  var rng = random.new(seed), round = Round(generate(seed, 1), matchup, :computer)
  for _ in 0..2 {
    choice = choose(round, level, edit rng) else break
    expect round.set(choice.hold().spot).challenge.climb.pose() == choice.climb.pose()
  }
}
