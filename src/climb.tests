import ./body { Build }
import ./fixtures { at, hold, route_of }

test "a climb ends when a hand is on the newest hold" {
  var climb =
    Climb(Climber(:springy), route_of([hold("f8", :jug), hold("g10", :crimp)], ["e3", "g3"]))
  expect climb.make(:hand(:left, hold("f8", :jug)))
  expect not climb.make(:hand(:right, hold("g10", :crimp)))
  expect climb.make(:foot(:left, at("e3"))) and climb.make(:foot(:right, at("g3")))
  expect not climb.is_finished()

  expect climb.make(:hand(:right, hold("g10", :crimp)))
  expect climb.is_finished()
  expect climb.steps.size == 4 and climb.stamina() == Build.springy.stamina - 4
}

test "what isn't on can't be used" {
  var climb = Climb(Climber(:tall), route_of([hold("f8", :crimp)], ["f7"]))
  expect not climb.make(:hand(:left, hold("e7", :jug)))
  expect not climb.make(:hand(:left, hold("f8", :jug)))
  expect not climb.make(:hand(:left, hold("f7", :jug)))
  expect not climb.make(:foot(:left, at("e2")))
  expect climb.steps.is_empty()
}

test "the last of the stamina can be spent, and no more" {
  jug = hold("f7", :jug)
  climber = Climber { build: each(Build.all), stamina: each(1..=20) }
  var climb = Climb(climber, route_of([jug]))
  for _ in 0..climber.stamina { expect climb.make(:hand(:left, jug)) }
  expect climb.stamina() == 0
  expect not climb.make(:hand(:left, jug))
  expect climb.make(:foot(:left, none))
}
