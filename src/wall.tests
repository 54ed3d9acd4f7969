import ./body { Build, Climber }
import ./fixtures { route_of }
import ./search { attempt }

test "a spot's name reads back as that spot" (spot: Spot) { expect parse_spot(spot.name()) == spot }

expect start_hold.spot.name() == "f6"

test "a name that's off the wall isn't a spot" {
  expect parse_spot(each("", "a", "7", "a0", "a21", "l3", "a-1", "a+1", "é1", "a1x")) is none
  expect parse_spot("a99999999999999999999999") is none
}

test "a seed gives the same wall each time, and a new one for each number" (seed: Int) {
  expect generate(seed, 1) == generate(seed, 1)
  expect generate(seed, 1) != generate(seed, 2)
}

test "another seed gives another wall" (seed: Int, other: Int) {
  expect (generate(seed, 1) == generate(other, 1)) == (seed == other)
}

test "every wall has an easy opener just above the start" (seed: Int, number: Int) {
  expect generate(seed, number).holds.any(hold => is_easy_opener(hold.spot))
}

test "every build gets to every easy opener in one move, with only the start's chips" {
  spot = Spot { column: each(0..column_count), row: each(1..=row_count) }
  if not is_easy_opener(spot) { return }

  route = route_of([Hold { spot, grip: each(Grip.all) }])
  expect attempt(Climber(each(Build.all)), route) is :finished(climb) and climb.steps.size == 1
}

test "no bolt hole is used twice" (seed: Int) {
  wall = generate(seed, 1)
  spots = wall.holds.map(hold => hold.spot) + wall.chips
  expect Set.of(spots).size == spots.size
}

expect Spot { column: 0, row: 1 }.cm_to(Spot { column: 3, row: 5 }) == 125
expect Spot { column: 0, row: 1 }.cm_to(Spot { column: 1, row: 2 }) == 36

test "a printed distance is over a limit just when the real one is" (a: Spot, b: Spot, limit: u8) {
  expect a.is_within(limit, b) == (a.cm_to(b) <= limit)
}
