// Replays one printed attempt in the plain model of the rules.
import ./body { Build, Climber }
import ./fixtures { at }
import ./model { Limbs, whole_cm }
import ./route { Route }
import ./wall { Hold, Spot }

// Checks every line, and returns whether the climber finished. `who` is what a fall calls them.
pub fn check_attempt(climber: Climber, who: Str, route: Route, lines: [Text]) -> Bool {
  build = climber.build
  expect stamina_on(lines[0]) == climber.stamina and lines[0].ends_with("] start")
  var limbs = model.start, stamina = Int(climber.stamina), next_line = 1
  while lines[next_line].starts_with("  [") {
    for move in lines[next_line][7..].split_text(", ") {
      (after, effort) = make(build, route, limbs, move)
      stamina -= effort
      limbs = after
    }

    expect stamina >= 0 and stamina_on(lines[next_line]) == stamina
    next_line += 1
  }

  ending = lines[next_line..]
  if model.is_finish(route, limbs) {
    expect ending == ["  Got it, with {stamina} stamina to spare."]
    return true
  }

  ways = model.easiest_ways(build, route)
  if model.easiest_finish(route, ways) is some((needed, _)) {
    check_too_tired(climber, who, route, limbs, stamina, needed, ending)
  } else {
    affordable = ways.filter((_, way) => way.0 <= climber.stamina).keys()
    check_closest(build, route.target(), limbs, affordable)
    check_out_of_reach(build, route.target(), limbs, ending)
  }

  false
}

fn check_too_tired(
  climber: Climber,
  who: Str,
  route: Route,
  limbs: Limbs,
  stamina: Int,
  needed: Int,
  ending: [Text],
) {
  (next, _) = ending[1].trim_prefix("  Next is ").cut(',')
  (_, effort) = make(climber.build, route, limbs, next)
  expect effort > stamina and needed > climber.stamina
  expect ending == [
    "{stuck_at(limbs)}: too tired.",
    "  Next is {next}, which takes {effort} stamina, with {stamina} left.",
    "  The easiest way takes {needed} in all, and {who} has {climber.stamina}.",
  ]
}

// No position that the climber can afford is closer. Nor would one shorten either of the two
// distances that are printed, unless it lengthened the other.
fn check_closest(build: Build, target: Hold, limbs: Limbs, affordable: [Limbs]) {
  shown = model.shortfalls(build, limbs, target)
  for position in affordable {
    other = model.shortfalls(build, position, target)
    expect min(shown.0, shown.1) <= min(other.0, other.1)
    if other.0 <= shown.0 and other.1 <= shown.1 { expect other == shown }
  }
}

// Each reason has to name a real distance that's over a real limit, by just what the move is short.
fn check_out_of_reach(build: Build, target: Hold, limbs: Limbs, ending: [Text]) {
  expect ending.size == 3
  expect ending[0] == "{stuck_at(limbs)}: {target.spot.name()} is out of reach."

  var true_reasons = List<Text>()
  for index, name in ["left hand", "right hand", "left foot", "right foot"] {
    spot = limbs[index] else continue
    cm = whole_cm(spot, target.spot)
    (measure, limit) = if index < 2 { ("span", build.span) } else { ("reach", build.reach) }
    if cm > limit and cm - limit == model.stretch_shortfall(build, limbs, target) {
      true_reasons.push("  It's {cm} cm from the {name}, with a {measure} of {limit}.")
    }
  }

  if limbs[2..].all(foot => foot is none) {
    expect ending[1] == "  There's no foot on to stretch from."
  } else {
    expect true_reasons.has(ending[1])
  }

  if target.grip == :crimp {
    expect ending[2] == "  Nobody can catch a crimp in a swing."
  } else {
    (left, right) = hands(limbs)
    cm = max(whole_cm(left, target.spot), whole_cm(right, target.spot))
    expect cm > build.swing
    expect ending[2] == "  It's a swing of {cm} cm, with a limit of {build.swing}."
  }
}

fn hands(limbs: Limbs) -> (Spot, Spot) {
  [some(left), some(right), _, _] = limbs else panic("hands don't hang")
  (left, right)
}

fn stuck_at(limbs: Limbs) -> Text {
  (left, right) = hands(limbs)
  if left == right { return "  Stuck with both hands on {left.name()}" }
  "  Stuck with hands on {left.name()} and {right.name()}"
}

fn stamina_on(line: Str) -> Int? { line[3..5].trim().to_int() }

// Returns the position after a printed move, and the stamina that it takes.
fn make(build: Build, route: Route, limbs: Limbs, move: Str) -> (Limbs, Int) {
  var after = copy limbs
  match move.words().list() {
    ["SWING", "to", name, grip] => {
      spot = some(hold_named(route, name, grip))
      after = [spot, spot, none, none]
    }
    ["left", "hand", "to", name, grip] => after[0] = hold_named(route, name, grip)
    ["right", "hand", "to", name, grip] => after[1] = hold_named(route, name, grip)
    ["left", "foot", "to", name] => after[2] = at(name)
    ["right", "foot", "to", name] => after[3] = at(name)
    ["left", "foot", "off"] => after[2] = none
    ["right", "foot", "off"] => after[3] = none
    else => panic("that isn't a move")
  }

  model.next_positions(build, route, limbs).first_where(((position, _)) => position == after)
    else panic("can't make: {move}")
}

fn hold_named(route: Route, name: Str, grip: Str) -> Spot {
  expect route.holds.any(hold => hold.spot == at(name) and grip == "({hold.grip.name})")
  at(name)
}
