// Match My Reach: a climbing duel between differently built bodies.
import cli
import io
import random { Rng }
import ./body { Build, Stamina }
import ./computer { Level }
import ./duel
import ./help
import ./history { walls_to_win }
import ./matchup { Matchup }
import ./prompt { Prompt, Quit }

// A climbing duel. Add holds that you can reach, and hope that your rival can't.
data Options {
  seed: Int?,               // the same seed gives the same walls
  level: Level = :normal,   // how hard the computer thinks
  rival_stamina: Stamina?,  // your rival's stamina in place of their build's, from 1 to 20
}

Options is cli.Cli { level as "--level" }

// A fresh seed is kept short, so that it's easy to type again.
const fresh_seed_limit = 1_000_000

fn choose_builds(edit prompt: Prompt, rival_stamina: Stamina?, edit rng: Rng) -> Matchup {
  claim if succeeds {
    result.human != result.computer and result.rival_stamina == rival_stamina
  }

  human = prompt.ask_build("your", Build.all)
  others = Build.all.filter(build => build != human)
  suggestion = others[rng.below(others.size)]
  computer = prompt.ask_build("your rival's", others, suggestion)
  Matchup { human, computer, rival_stamina }
}

fn play(seed: Int, level: Level, rival_stamina: Stamina?) {
  // Once the seed is chosen, nothing is left to chance or the time.
  claim never uses Random
  claim never uses Clock

  // The duel is played with the stamina that was asked for.
  claim before duel.play(_, _, matchup, _, _) { matchup.rival_stamina == rival_stamina }

  Console.print("MATCH MY REACH (seed {seed})")
  Console.print(
    "Add holds that you can reach, and hope that your rival can't. Type help for the rules."
  )
  var prompt = Prompt(io.stdin(), help.builds(rival_stamina))
  prompt.show_builds()

  // Walls are numbered from 1, so they don't share this stream.
  var rng = random.stream(seed, 0)
  matchup = choose_builds(edit prompt, rival_stamina, edit rng)
  Console.print(
    "You're {matchup.human.name}, and your rival is {matchup.computer.name}. The first to {walls_to_win} walls wins."
  )
  duel.play(edit prompt, seed, matchup, level, edit rng)
}

fn main() -> u8 {
  options = cli.read<Options>("match-my-reach") catch e { return cli.report(e) }
  seed = options.seed else Random.below(fresh_seed_limit)
  play(seed, options.level, options.rival_stamina) catch e {
    match e {
      Quit(_) => {}
      io.Error(reason) => return io.report(1, "match-my-reach: {reason}")
    }
  }

  Console.print("You untie and go home.")
  0
}
