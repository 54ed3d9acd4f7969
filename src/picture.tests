import ./body { Build }
import ./fixtures { at, hold, wall_of }
import ./matchup { Matchup }
import ./wall { generate }

test "the route, the options and the other holds each look different" {
  holds = [hold("e7", :sloper), hold("d8", :jug), hold("f8", :crimp), hold("k9", :jug)]
  var round = Round(wall_of(holds), Matchup { human: :tall, computer: :strong }, :computer)
  _ = round.set(at("e7"))

  picture = draw(round, round.options())
  expect picture.starts_with(" 20 |                                 |\n")
  expect picture.lines()[11..] == [
    "  9 |                               U |",
    "  8 |         (U)   (=)               |  d8: 9 left  f8: 7 left",
    "  7 |            [O]                  |",
    "  6 |               [U]               |",
    "  5 |                                 |",
    "  4 |                                 |",
    "  3 |                                 |",
    "  2 |                                 |",
    "  1 |             .     .             |",
    "      a  b  c  d  e  f  g  h  i  j  k",
    "  U jug   O sloper   = crimp   . foot chip   [ ] on the route   ( ) you can set",
  ]
}

test "a row fits in 80 columns, even if all of its holds can be set" (seed: Int, number: Int) {
  // Each climb costs some stamina, so this is the longest label that the player can have.
  most_left = Build.all.map(build => build.stamina - 1).max() else panic("there are builds")
  longest_label = "  k20: {most_left} left"

  wall = generate(seed, number)
  unmarked = draw(Round(wall, Matchup { human: :tall, computer: :strong }, :human), [])
  for index, line in unmarked.lines().first_items(20) {
    hold_count = wall.holds.count(in_row => in_row.spot.row == 20 - index)
    expect line.size + hold_count * longest_label.size <= 80
  }
}
