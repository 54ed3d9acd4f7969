import random
import ./model { Length }
import ./route { Route }
import ./wall { generate }

// Adds three holds of a real wall at random, as the rules allow.
fn real_route(seed: Int) -> Route {
  wall = generate(seed, 1)
  var rng = random.new(seed), route = Route(wall)
  for _ in 0..3 {
    last = route.target().spot
    near = wall.holds.filter(hold => hold.spot.row > last.row and hold.spot.is_within(125, last))
    route.holds.push(rng.choice(near) else break)
  }

  route
}

fn least_effort(build: Build, route: Route, ignored: Length?) -> Int? {
  model.easiest_finish(route, model.easiest_ways(build, route, ignored)).map(way => way.0)
}

// Ignoring it gets some build up a route that it couldn't climb, or up one with less effort.
fn ever_decides(length: Length) -> Bool {
  for seed in 0..200 {
    build = Build.all[seed % 4]
    route = real_route(seed)
    if least_effort(build, route, length) != least_effort(build, route, none) { return true }
  }

  false
}

test "the table warns of just those lengths that never decide who gets up" {
  set_time_limit(120s)
  length = each(Length.all)
  is_warned_of = builds(rival_stamina: none).contains(" {length.name} never decides who gets up.")
  expect is_warned_of == not ever_decides(length)
}
