// Match My Reach: a climbing duel between differently built bodies.
import cli
import ./picture
import ./round { Builds, Round }
import ./wall

// Shows a climbing wall.
data Options {
  seed: Int?,  // the same seed gives the same walls
}

Options is cli.Cli

// A fresh seed is kept short, so that it's easy to type again.
const fresh_seed_limit = 1_000_000

fn main() -> u8 {
  options = cli.read<Options>("match-my-reach") catch e { return cli.report(e) }
  seed = options.seed else Random.below(fresh_seed_limit)
  Console.print("MATCH MY REACH (seed {seed})")
  round = Round(wall.generate(seed, 1), Builds { human: :tall, computer: :springy }, :human)
  Console.print(picture.draw(round, round.options()))
  0
}
