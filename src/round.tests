import ./fixtures { at, hold, wall_of }
import ./wall { generate }

const builds = Builds { human: :tall, computer: :springy }

// From the start's chips, only a tall climber reaches f9, and only a springy one swings to f11.
const small_wall = wall_of([
  hold("c6", :jug),
  hold("e7", :jug),
  hold("f9", :crimp),
  hold("f11", :jug),
  hold("f12", :jug),
])

test "a hold that both can climb stays on, and the turn passes" {
  var round = Round(small_wall, builds, :human)
  turn = round.set(at("e7"))
  expect turn.challenge.climb.build == :tall
  expect turn.answer is :finished(climb) and climb.build == :springy
  expect round.setter == :computer and round.route.target() == hold("e7", :jug)
}

test "each build has a hold that stumps the other" {
  var first = Round(small_wall, builds, :human), second = Round(small_wall, builds, :computer)
  expect first.set(at("f9")).answer is :out_of_reach(_)
  expect second.set(at("f11")).answer is :out_of_reach(_)
}

test "a hold that its setter can't climb doesn't count, even if the rival could" {
  var round = Round(small_wall, builds, :human)
  expect round.set(at("f11")) fails :not_climbed(_)
  expect round.setter == :human and round.route.holds.size == 1
}

test "a new hold is above the last, and near it" {
  var round = Round(small_wall, builds, :computer)
  expect round.set(at(each("a1", "e1"))) fails :no_hold
  expect round.set(at(each("f6", "c6"))) fails :not_higher
  expect round.set(at("f12")) fails :too_far
}

test "the options are the holds that the setter can climb" {
  expect Round(small_wall, builds, :human).options().map(option => option.hold().spot.name())
    == ["e7", "f9"]
  expect Round(small_wall, builds, :computer).options().map(option => option.hold().spot.name())
    == ["e7", "f11"]
  expect Round(wall_of([]), builds, :human).options().is_empty()
}

test "a hold on the top row is an option, and leaves none after it" {
  ladder = [hold("f11", :jug), hold("f16", :jug), hold("f20", :jug)]
  var round = Round(wall_of(ladder), Builds { human: :springy, computer: :springy }, :human)
  for rung in ladder {
    expect round.options().map(option => option.hold()) == [rung]
    expect round.set(rung.spot).answer is :finished(_)
  }

  expect round.options().is_empty()
}

test "whoever sets first has a hold to set" (build: Build, seed: Int, number: Int) {
  round = Round(generate(seed, number), Builds { human: build, computer: :tall }, :human)
  expect round.options().any(option => option.hold().spot.row == 7)
}
