import ./body { Build, Climber }
import ./fixtures { drawn_route, hold, route_of }
import ./replay
import ./route { Route }
import ./search { attempt }

fn told(build: Build, route: Route) -> Text {
  tell(attempt(Climber(build), route), "a {build.name} climber")
    .map(line => line.trim_prefix("  "))
    .join("\n")
}

test "a finished climb lists its moves and the stamina after each" {
  expect told(:strong, route_of([hold("h10", :crimp), hold("h14", :jug)], ["g3", "h4"])) == """
    [10] start
    [ 9] left foot to g3, right foot to g3, right hand to h10 (crimp)
    [ 8] left hand to h10 (crimp)
    [ 3] SWING to h14 (jug)
    Got it, with 3 stamina to spare.
    """
}

test "a tired climber is told what the next move takes" {
  route = route_of([hold("f10", :jug), hold("f14", :jug), hold("f18", :jug)])
  expect told(:bendy, route) == """
    [ 9] start
    [ 3] SWING to f10 (jug)
    Stuck with both hands on f10: too tired.
    Next is SWING to f14 (jug), which takes 6 stamina, with 3 left.
    The easiest way takes 18 in all, and a bendy climber has 9.
    """
}

test "a hold that's too high is measured from a foot" {
  expect told(:springy, route_of([hold("f9", :crimp)])) == """
    [10] start
    Stuck with both hands on f6: f9 is out of reach.
    It's 202 cm from the left foot, with a reach of 200.
    Nobody can catch a crimp in a swing.
    """
}

test "a hold that's too far across is measured from a hand" {
  expect told(:strong, route_of([hold("k10", :jug)], ["i3", "j3"])) == """
    [10] start
    [10] right foot off, left foot to j3
    Stuck with both hands on f6: k10 is out of reach.
    It's 161 cm from the left hand, with a span of 160.
    It's a swing of 161 cm, with a limit of 125.
    """
}

test "a climber who nearly makes a swing is shown their best stretch too" {
  expect told(:bendy, route_of([hold("e10", :jug)], ["a3"])).lines().last_items(2) == [
    "It's 202 cm from the left foot, with a reach of 190.",
    "It's a swing of 104 cm, with a limit of 100.",
  ]
}

test "a climber who nearly makes a stretch is shown their best swing too" {
  route = route_of([hold("j7", :crimp), hold("k11", :jug)], ["h4"])
  expect told(:bendy, route).lines().last_items(2) == [
    "It's 191 cm from the left foot, with a reach of 190.",
    "It's a swing of 104 cm, with a limit of 100.",
  ]
}

test "a climber who hangs puts a foot back on, if there's anywhere to put it" {
  expect told(:springy, route_of([hold("f12", :jug), hold("f19", :jug)])) == """
    [10] start
    [ 7] SWING to f12 (jug)
    [ 7] left foot to f6
    Stuck with both hands on f12: f19 is out of reach.
    It's 325 cm from the left foot, with a reach of 200.
    It's a swing of 175 cm, with a limit of 150.
    """
}

test "a climber with nowhere to stand is told that they have no foot on" {
  expect told(:springy, route_of([hold("k8", :jug), hold("k15", :jug)])) == """
    [10] start
    [ 7] SWING to k8 (jug)
    Stuck with both hands on k8: k15 is out of reach.
    There's no foot on to stretch from.
    It's a swing of 175 cm, with a limit of 150.
    """
}

test "every move and every reason that's told holds in the plain model" {
  build = each(Build.all)
  who = "a {build.name} climber"
  for seed in 0..100 {
    route = drawn_route(seed)
    for climber in [Climber(build), Climber { build, stamina: 1 + seed % 20 }] {
      _ = replay.check_attempt(climber, who, route, tell(attempt(climber, route), who))
    }
  }
}
