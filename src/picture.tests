import ./fixtures { at, hold, wall_of }
import ./round { Builds }

test "the route, the options and the other holds each look different" {
  holds = [hold("e7", :sloper), hold("d8", :jug), hold("f8", :crimp), hold("k9", :jug)]
  var round = Round(wall_of(holds), Builds { human: :tall, computer: :strong }, :computer)
  _ = round.set(at("e7"))

  picture = draw(round, round.options())
  expect picture.starts_with(" 20 |                                 |\n")
  expect picture.lines()[11..] == [
    "  9 |                               U |",
    "  8 |         (U)   (=)               |  d8: 9 left  f8: 7 left",
    "  7 |            [O]                  |",
    "  6 |               [U]               |",
    "  5 |                                 |",
    "  4 |                                 |",
    "  3 |                                 |",
    "  2 |                                 |",
    "  1 |             .     .             |",
    "      a  b  c  d  e  f  g  h  i  j  k",
    "  U jug   O sloper   = crimp   . foot chip   [ ] on the route   ( ) you can set",
  ]
}
