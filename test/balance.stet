// Plays walls between every pair of builds, and fails if one build wins far more or less than half.
import parallel
import random
import /src/body { Build }
import /src/matchup { Matchup }
import /src/opening { Opening }
import /src/preview { Preview }
import /src/round { Refusal }
import /src/wall
import ./pairs { builds_for }

// Each build climbs half of these, so chance moves its share by about 2 points.
const wall_count = 1200

// Both climbers take a win if they have one, and otherwise choose at random.
fn winning_build(seed: Size) -> Build {
  (human, computer) = builds_for(seed)
  var round = Opening(wall.generate(seed, 1), Matchup { human, computer }, :human).round
  var rng = random.stream(seed, 0)
  loop {
    previews = round.options().map(option => {
      Preview(round, option.hold().spot) catch Refusal(_) { panic("it's an option") }
    })

    if previews.any(preview => preview.is_win) { return round.matchup.climber(round.setter).build }
    round = previews[rng.below(previews.size)].next
  }
}

fn main() -> u8 {
  winners = parallel.map(List.filled_by(wall_count, seed => seed), winning_build)
  var is_fair = true
  for build in Build.all {
    percent = 100 * winners.count(winner => winner == build) / (wall_count / 2)
    Console.print("{build.name} won {percent}% of its walls.")
    if not 40 <= percent <= 60 { is_fair = false }
  }

  if is_fair { 0 } else { 1 }
}
