// Reads what a duel printed, as a player would, and holds it to the plain model of the rules.
import ./body { Build }
import ./fixtures { at }
import ./model { Limbs }
import ./route { Route }
import ./wall { Wall, generate, parse_spot }

// Checks every sequence in the transcript, and returns how many there were.
pub fn check_duel(seed: Int, transcript: Str) -> Int {
  var count = 0
  for index, text in transcript.split_text("======== Wall ").list()[1..] {
    count += check_wall(generate(seed, index + 1), text.lines())
  }

  count
}

fn check_wall(wall: Wall, lines: [Str]) -> Int {
  var route = Route(wall), count = 0
  for index, line in lines {
    if not line.ends_with("] start") { continue }
    count += 1

    // The heading is like "You (tall) set g9 (jug), and climb it:".
    heading = lines[index - 1]
    words = heading.split_in(ascii_set(" ():")).filter(word => not word.is_empty())
    build = words.filter_map(word => Build.from_name(word))[0]
    named = words.filter_map(word => wall.hold_at(try parse_spot(word)))
    tried = if named.first() is some(hold) { route.with_hold(hold) } else { route }

    is_finished = check_attempt(build, tried, lines[index..])
    if words.has("set") or words.has("sets") {
      expect is_finished
      route = tried
    }
  }

  count
}

fn check_attempt(build: Build, route: Route, lines: [Str]) -> Bool {
  expect stamina_on(lines[0]) == build.stamina
  var limbs = model.start, stamina = Int(build.stamina), next_line = 1
  while lines[next_line].starts_with("  [") {
    for move in lines[next_line][7..].split_text(", ") {
      after = after_move(limbs, move.words().list())
      efforts =
        model.next_positions(build, route, limbs).filter(((each_one, _)) => each_one == after)
      stamina -= (efforts.map(((_, effort)) => effort).min() else panic("can't make: {move}"))
      limbs = after
    }

    expect stamina >= 0 and stamina_on(lines[next_line]) == stamina
    next_line += 1
  }

  if limbs[..2].has(route.target().spot) {
    expect lines[next_line] == "  Got it, with {stamina} stamina to spare."
    return true
  }

  expect lines[next_line].starts_with("  Stuck with ")
  if model.least_effort(build, route) is some(effort) {
    expect effort > build.stamina and lines[next_line].ends_with("too tired.")
    expect lines[next_line + 2].starts_with("  The easiest way takes {effort} in all")
  } else {
    expect lines[next_line].ends_with("is out of reach.")
  }

  false
}

fn stamina_on(line: Str) -> Int? { line[3..5].trim().to_int() }

fn after_move(limbs: Limbs, words: [Str]) -> Limbs {
  var after = limbs
  match words {
    ["SWING", "to", name, _] => after = [some(at(name)), some(at(name)), none, none]
    ["left", "hand", "to", name, _] => after[0] = at(name)
    ["right", "hand", "to", name, _] => after[1] = at(name)
    ["left", "foot", "to", name] => after[2] = at(name)
    ["right", "foot", "to", name] => after[3] = at(name)
    ["left", "foot", "off"] => after[2] = none
    ["right", "foot", "off"] => after[3] = none
    else => panic("that isn't a move")
  }

  after
}
