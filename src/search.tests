import ./fixtures { at, drawn_route, hold, route_of }
import ./model

fn moves_of(build: Build, route: Route) -> List<Move>? {
  :finished(climb) = attempt(Climber(build), route) else return none
  climb.steps.map(step => step.move)
}

test "one climber reaches, another swings, and a third can't get there" {
  jug = hold("f9", :jug)
  expect moves_of(:tall, route_of([jug])) == [Move.hand(:right, jug)]
    or moves_of(:tall, route_of([jug])) == [Move.hand(:left, jug)]
  expect moves_of(:springy, route_of([jug])) == [Move.swing(jug)]
  expect attempt(Climber(:springy), route_of([hold("f9", :crimp)])) is :out_of_reach(_)
}

test "a climber finds another way, around a hold that would tire them" {
  route = route_of([hold("f7", :crimp), hold("h9", :jug)])
  expect moves_of(:tall, route) == [Move.hand(:right, hold("h9", :jug))]
}

test "feet move up to save a swing" {
  :finished(climb) = attempt(Climber(:springy), route_of([hold("f10", :jug)], ["f3"])) else {
    panic("it's within reach of f3")
  }

  expect climb.pose().left_foot == at("f3") and climb.pose().right_foot == at("f3")
  expect climb.stamina() == Build.springy.stamina - 1
}

test "a climber who runs out of stamina stops before the move that's too much" {
  route = route_of([hold("f10", :jug), hold("f14", :jug), hold("f18", :jug)])
  :too_tired(climb, next, needed) =
    attempt(Climber(:bendy), route) else panic("it takes three swings")
  expect climb.pose().left_hand == at("f10")
  expect next == :swing(hold("f14", :jug))
  expect needed > Build.bendy.stamina
}

test "a climber goes by their own stamina, and not their build's" {
  route = route_of([hold("f10", :jug), hold("f14", :jug), hold("f18", :jug)])
  expect attempt(Climber { build: :bendy, stamina: 17 }, route) is :too_tired(_, _, 18)
  expect attempt(Climber { build: :bendy, stamina: 18 }, route) is :finished(climb)
    and climb.stamina() == 0
}

test "a climber who can't reach gets as close as they can" {
  route = route_of([hold("f8", :jug), hold("f16", :crimp)], ["f4"])
  :out_of_reach(climb) = attempt(Climber(:strong), route) else panic("f16 is far from any foothold")
  expect [climb.pose().left_foot, climb.pose().right_foot].has(at("f4"))
  expect climb.pose().has_hand_on(at("f8"))
}

test "the search finds the least effort that a plain model does, and then the fewest moves" (
  climber: Climber,
  seed: Int,
) {
  route = drawn_route(seed)
  easiest = model.easiest_finish(route, model.easiest_ways(climber.build, route))
  match attempt(climber, route) {
    :finished(climb) => expect easiest == (climber.stamina - climb.stamina(), climb.steps.size)
    :too_tired(_, _, needed) =>
      expect needed > climber.stamina and easiest is some((effort, _)) and effort == needed
    :out_of_reach(_) => expect easiest is none
  }
}

test "the model's routes have every kind of outcome" {
  attempts = List.filled_by(200, seed => attempt(Climber(Build.all[seed % 4]), drawn_route(seed)))
  expect attempts.count(each_one => each_one is :finished(_)) >= 10
  expect attempts.count(each_one => each_one is :too_tired(_, _, _)) >= 10
  expect attempts.count(each_one => each_one is :out_of_reach(_)) >= 10
}

test "a hold that's out of reach is explained by limits that it's really over" (
  climber: Climber,
  seed: Int,
) {
  route = drawn_route(seed)
  :out_of_reach(climb) = attempt(climber, route) else return
  (shortfall, _) = gap.shortfalls_cm(climber.build, climb.pose(), route.target())
  expect 0 < shortfall < Int.max_value()
}
