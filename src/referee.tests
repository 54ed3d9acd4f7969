// Reads what a duel printed, as a player would, and holds it to the plain model of the rules.
import ./body { Build }
import ./replay
import ./route { Route }
import ./wall { Wall, generate, parse_spot }

// Checks every sequence in the transcript, and returns how many there were.
pub fn check_duel(seed: Int, transcript: Str) -> Int {
  var count = 0
  for index, text in transcript.split_text("======== Wall ").list()[1..] {
    count += check_wall(generate(seed, index + 1), text.lines())
  }

  count
}

fn check_wall(wall: Wall, lines: [Str]) -> Int {
  var route = Route(wall), count = 0
  for index, line in lines {
    if not line.ends_with("] start") { continue }
    count += 1

    // The heading is like "You (tall) set g9 (jug), and climb it:".
    heading = lines[index - 1]
    words = heading.split_in(ascii_set(" ():")).filter(word => not word.is_empty())
    build = words.filter_map(word => Build.from_name(word))[0]
    named = words.filter_map(word => wall.hold_at(try parse_spot(word)))
    tried = if named.first() is some(hold) { route.with_hold(hold) } else { route }

    told = lines[index..].split_where(text => not text.starts_with("  "))[0].map(text => "{text}")
    is_finished = replay.check_attempt(build, tried, told)
    if words.has("set") or words.has("sets") {
      expect is_finished
      route = tried
    }
  }

  count
}
