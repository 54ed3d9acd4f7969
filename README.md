# Match My Reach

A climbing duel between differently built bodies, played a line at a time in a terminal. You and a
computer climber take turns to add a hold to a route. Set one that you can climb to, and hope that
your rival can't find another way.

    stet build
    tmp/main                          # a fresh seed, which it prints
    tmp/main --seed 7 --level hard    # the levels are easy, normal and hard

Choose your build and your rival's, and then name a hold on each turn. The wall marks the ones that
you can set, with the stamina that each would leave you. You can also type `wall`, `builds`, `help`
or `quit`. With `--seed 7`, answer `tall`, `springy`, `g9` and `e14`, and you lose the first wall:

    Your rival (springy) sets e18 (crimp), and climbs it:
      [10] start
      [ 9] left foot to g1, left hand to g9 (jug)
      [ 8] right hand to g9 (jug)
      [ 7] left foot to e6, right foot to e6, left hand to e14 (jug)
      [ 6] right hand to e14 (jug)
      [ 3] right foot to g11, left foot to g11, left hand to e18 (crimp)
      Got it, with 3 stamina to spare.
    You (tall) try to match it:
      [10] start
      [ 9] left hand to g9 (jug)
      [ 8] right hand to g9 (jug)
      [ 5] right foot to i5, left foot to g4, right hand to g13 (crimp)
      [ 2] left hand to g13 (crimp)
      [ 2] left foot to f9, right foot to f9
      Stuck with both hands on g13: too tired.
      Next is left hand to e18 (crimp), which takes 3 stamina, with 2 left.
      The easiest way takes 11 in all, and a tall climber has 10.

The number in brackets is the stamina that's left after that line's moves.

## The rules
- A new hold is higher than the last, and within 125 cm of it. Bolt holes are 25 cm apart.
- Whoever can't match a hold, or has none to set, loses the wall. The first to three walls wins.
- Every climb starts with full stamina, both hands on f6, and feet on e1 and g1. It ends with a hand
  on the new hold. Hands use the route's holds. Feet use those too, and any chip.
- One limb moves at a time. Feet move for free, and may hang. A hand costs stamina by the hold's
  kind, and 1 more with a foot off. It can't move with both feet off.
- In a swing, both hands fly to one jug or sloper, and both feet come off. It costs the hold's
  stamina, and the build's "+swing" on top.
- Hands stay within the *span* of each other, and feet within the *stride*. Each foot is within the
  *reach* of each hand, and at least the *tuck* below it. In a swing, neither hand travels more than
  the *swing*. Hands may cross by one column, and feet not at all.

| Build   | Span | Reach | Stride | Tuck | Swing | Stamina | Jug | Sloper | Crimp | +Swing |
|---------|-----:|------:|-------:|-----:|------:|--------:|----:|-------:|------:|-------:|
| tall    |  200 |   230 |    150 |  100 |   100 |      10 |   1 |      2 |     3 |      4 |
| springy |  175 |   200 |    135 |   75 |   150 |      10 |   1 |      2 |     3 |      2 |
| strong  |  160 |   190 |    125 |   75 |   125 |      10 |   1 |      2 |     1 |      4 |
| bendy   |  160 |   180 |    175 |   50 |   100 |       9 |   1 |      1 |     4 |      5 |

## What's proved, and what's tested
**Proved,** against the rules as src/rulebook.stet states them:
- Every sequence, finished or not, keeps within its climber's reach and stamina, uses only what's on
  its route, and moves one limb at a time except in a swing.
- Every hold that's added to a route has such a sequence to it, in its setter's build, with only the
  holds that were on by then. A hold that's refused changes nothing.
- The computer only chooses a hold that it has such a sequence to.

**Checked on every call:** the search only proposes moves. Each is checked against the rules as it's
added to a sequence, and the proofs rest on that check.

**Only tested:**
- That the search finds a way whenever there is one, and the least tiring. It's compared with a
  plain model.
- That the printed words match the sequence, and that the reason for a fall is right. A referee
  replays whole duels from their text.
- The walls, the limits on where a new hold may go, the score, the computer's tactics, and that a
  seed repeats.
