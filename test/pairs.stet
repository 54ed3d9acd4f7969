// Chooses the builds for tests that go through many seeds. It isn't a .tests file, since the script
// balance.stet couldn't import one.
import /src/body { Build }

// Returns the player's build and their rival's. Any 12 seeds in a row give each pair once.
pub fn builds_for(seed: Size) -> (Build, Build) {
  human = Build.all[seed % 4]
  (human, Build.all.filter(build => build != human)[seed / 4 % 3])
}

test "twelve seeds in a row give every pair of different builds" (first: u32) {
  pairs = List.filled_by(12, index => builds_for(Int(first) + index))
  expect Set.of(pairs).size == 12 and pairs.all(((human, computer)) => human != computer)
}
