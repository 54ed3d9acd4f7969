import ./body { Build }
import ./fixtures { hold, route_of }
import ./route { Route }
import ./search { attempt }

fn told(build: Build, route: Route) -> Text {
  tell(attempt(build, route)).map(line => line.trim_prefix("  ")).join("\n")
}

test "a finished climb lists its moves and the stamina after each" {
  expect told(:strong, route_of([hold("h10", :crimp), hold("h14", :jug)], ["g3", "h4"])) == """
    [18] start
    [17] left foot to g3, right foot to g3, right hand to h10 (crimp)
    [16] left hand to h10 (crimp)
    [11] SWING to h14 (jug)
    Got it, with 11 stamina to spare.
    """
}

test "a tired climber is told what the next move takes" {
  route = route_of([hold("f10", :jug), hold("f14", :jug), hold("f18", :jug)])
  expect told(:bendy, route) == """
    [16] start
    [10] SWING to f10 (jug)
    [ 4] SWING to f14 (jug)
    Stuck with both hands on f14: too tired.
    Next is SWING to f18 (jug), which takes 6 stamina, with 4 left.
    The easiest way takes 18 in all, and a bendy climber has 16.
    """
}

test "a hold that's too high is measured from a foot" {
  expect told(:springy, route_of([hold("g9", :crimp)])) == """
    [16] start
    [16] left foot to g1
    Stuck with both hands on f6: g9 is out of reach.
    It's 200 cm from the left foot, with a reach of 190.
    Nobody can catch a crimp in a swing.
    """
}

test "a hold that's too far across is measured from a hand" {
  expect told(:strong, route_of([hold("k10", :jug)], ["i3", "j3"])) == """
    [18] start
    [18] left foot off, right foot to i3
    Stuck with both hands on f6: k10 is out of reach.
    It's 161 cm from the left hand, with a span of 150.
    It's a swing of 161 cm, with a limit of 110.
    """
}
