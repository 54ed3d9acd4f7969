# Match My Reach

A climbing duel between differently built bodies, played a line at a time in a terminal. You and a
computer climber take turns to add a hold to a route. Set one that you can climb to, and hope that
your rival can't find another way. The first to three walls wins.

    stet build
    tmp/main                          # a fresh seed, which it prints
    tmp/main --seed 7 --level hard    # the levels are easy, normal and hard
    tmp/main --rival-stamina 7        # any whole number from 1 to 20

Choose your build and your rival's, and then name a hold on each turn. The wall marks the ones that
you can set, with the stamina that each would leave you. At any prompt, you can also type `wall`,
`builds`, `help` or `quit`, or one of the three words below. With `--seed 7`, answer `tall`,
`springy`, `g9` and `e14`, and you lose the first wall:

    Your rival (springy) sets e18 (crimp), and climbs it:
      [10] start
      [ 9] left foot to g1, left hand to g9 (jug)
      [ 8] right hand to g9 (jug)
      [ 7] left foot to e6, right foot to e6, left hand to e14 (jug)
      [ 6] right hand to e14 (jug)
      [ 3] right foot to g11, left foot to g11, left hand to e18 (crimp)
      Got it, with 3 stamina to spare.
    You (tall) try to match it:
      [10] start
      [ 9] left hand to g9 (jug)
      [ 8] right hand to g9 (jug)
      [ 5] right foot to i5, left foot to g4, right hand to g13 (crimp)
      [ 2] left hand to g13 (crimp)
      [ 2] left foot to f9, right foot to f9
      Stuck with both hands on g13: too tired.
      Next is left hand to e18 (crimp), which takes 3 stamina, with 2 left.
      The easiest way takes 11 in all, and a tall climber has 10.

The number in brackets is the stamina that's left after that line's moves.

## Try, undo and review
A hold wins if it tops out, stumps the other climber, or leaves them no hold to set.
- `try g8` shows both attempts at a hold without setting it, and says whether it would win. You get
  2 tries on each wall, on your turn to set. It's free to repeat one, or to try a hold that wouldn't
  count.
- `undo` takes back your last hold on this wall, and any reply. It works until the next wall begins,
  even if this one has ended. You get one in each duel, and it gives back no tries.
- `review` goes through your turns on the last finished wall. It lists the holds that would have
  won, those that were safe for now, and those that would have left your rival a hold that wins.
  It's free.

An undo takes a wall's result off the score, even if it decided the duel. The review of the sample
above ends with the hold that you missed, and the first reply that would have beaten each other one:

    Wall 1, turn 2, from g13: you set e14.
      Wins: g18
      Safe for now: none
      Loses: e14 (to i15), g15 (to e17), g16 (to g18), i16 (to g18), h17 (to g18)

## Your rival's stamina
The level only changes how well your rival thinks. With `--rival-stamina N`, where N is from 1 to
20, they start every climb with N stamina in place of their build's. Their reach, what each move
costs them and your own body stay the same. The holds that they set, the holds that are marked for
you, `try` and `review` all go by N. The table of builds keeps its usual numbers, and a line below it
gives N.

Against a tired rival, you can often win a wall before they've had a turn to set. They match your
first hold, but can't add to it. You have such a hold on about 76% of walls when they have 1 stamina,
29% with 4, and 3% with 7.

A rival with less than 4 may be too tired for every first hold on a wall. Then the leftmost hold
from d7 to h7 becomes a jug, which anyone can climb with 1 stamina, so that whoever opens the wall
has a hold to set. The rest of the wall is the seed's usual one. The line right after the wall's
heading says so, as in "e7 has become a jug, so that this wall has a first hold." It's printed once,
whoever opens the wall, and neither `wall` nor `undo` repeats it. Your turn then fills 24 lines, so
a 24-line terminal has to be scrolled back to see it.

## The rules
- You and your rival take turns to add a hold to the route. It has to be higher than the last, and
  within 125 cm of it. Bolt holes are 25 cm apart.
- The setter climbs to it first, or it doesn't count. Then the other climber tries, by any way they
  can find. Whoever gets stuck, or has no hold to set, loses the wall.
- A wall's first hold has to be one that you can both climb.
- A hold on the top row wins the wall, even if it's matched.
- Every climb starts on f6 with full stamina, and ends with a hand on the new hold. Hands use the
  route's holds. Feet use those too, and any chip.
- One limb moves at a time. Feet move for free. A hand costs stamina by the hold's kind, and 1 more
  with a foot off. It can't move with both feet off.
- In a swing, both hands fly to a jug or a sloper, and both feet come off. It costs the hold's
  stamina, and the build's "+swing" on top.
- Hands may cross by one column, and feet not at all.

## The builds
A body starts with both hands on f6, and its feet on e1 and g1. A foot may also hang. Hands stay
within the *span* of each other, and feet within the *stride*. Each foot is within the *reach* of
each hand, and at least the *tuck* below it. In a swing, neither hand travels more than the *swing*.
Both feet may share a chip or a hold, so stride never decides who gets up.

| Build   | Span | Reach | Stride | Tuck | Swing | Stamina | Jug | Sloper | Crimp | +Swing |
|---------|-----:|------:|-------:|-----:|------:|--------:|----:|-------:|------:|-------:|
| tall    |  200 |   230 |    150 |  100 |   100 |      10 |   1 |      2 |     3 |      4 |
| springy |  175 |   200 |    135 |   75 |   150 |      10 |   1 |      2 |     3 |      2 |
| strong  |  160 |   190 |    125 |   75 |   125 |      10 |   1 |      2 |     1 |      4 |
| bendy   |  160 |   190 |    175 |   50 |   100 |       9 |   1 |      1 |     4 |      5 |

## What's proved, and what's tested
**Proved,** against the rules as src/rulebook.stet states them:
- The builds have the numbers in the table above, and every climb starts where the rules say.
- Every sequence, finished or not, keeps within its climber's reach and stamina, uses only what's on
  its route, and moves one limb at a time except in a swing.
- Your rival's stamina is the one that you chose, or else their build's, and yours is your build's.
  Everything in this list holds for each stamina from 1 to 20.
- A climber finishes whenever there's a way up that they have the stamina for. The way that's found
  is the least tiring, and of those the shortest.
- A hold is called out of reach only if no amount of stamina would get there. A climber who's too
  tired stops on a least tiring way, at the first move that they can't pay for, and that way's total
  is right.
- A hold is accepted just when it's on the wall, higher than the last, within 125 cm of it, and its
  setter can climb to it with the holds that are on by then. For a wall's first hold, the other
  climber has to be able to as well. A hold that's refused changes nothing.
- A setter's options are exactly those holds. Your rival chooses one of them whenever there is one.
- On hard, they choose a hold that's on the top row or that you can't match, whenever they have one.
  Failing that, they choose one that you can't add to, whenever they have one.
- Whoever opens a wall has a hold to set, on every wall of every seed. Nobody loses a wall by failing
  to match its first hold. A wall is changed only if it has no first hold to set, which takes a
  rival with less than 4 stamina.
- A wall differs from its seed's usual one just when you're told so as it begins, and only by the
  hold that's named, which wasn't a jug and now is.
- A wall ends only when a climber has no way up to the other's hold, or has no hold to set. That
  climber sets first on the next wall, and the player does on the first.
- `try` and `review` find that a hold wins just when it tops out, stumps the other climber or leaves
  them no hold to set. Setting such a hold leaves them stuck or with no hold, and no other does.
- For a turn, `review` rates every hold that could have been set, and no other. After a safe hold
  your rival has none that wins, and the reply that's named for a losing hold does win.
- A new try uses up one of your tries, and is refused if you have none left. A repeat is always free.
- An undo is allowed just when you still have it, and have set a hold on this wall. It leaves the
  same wall and builds, the holds from before your last, and your turn to set. It gives back no try.
  One that's refused changes nothing.

The proofs cover how each of those things is decided. Reading your options and answers, and printing
the results, are only tested. So is handing out two tries for each wall and one undo for each duel.
The proofs also don't rule out a crash, or a search for a way up that never ends.

**Checked by the compiler:** once the seed is chosen, a duel uses no clock and no unseeded chance.

**Checked on every call:** each move that's found is checked against the rules as it's added to a
sequence. It's proved that this check only ever refuses a move for lack of stamina.

**Only tested:**
- The printed text, who's given each wall, the reason that's given, and the score. A test referee
  follows eighteen whole duels line by line. They cover each pair of builds and every way to end a
  wall, and five have a chosen stamina. The referee keeps its own turns and score, and replays each
  sequence and fall in a simple model of the rules. It asks the proved code which holds can be set.
- That giving your rival their build's own stamina changes no wall, hold or score, in a duel against
  each build.
- That the duel plays the hold that was chosen, at the level that you asked for, and that a wall
  does end at the first hold that isn't matched.
- That looking and taking back leave no trace on the walls, your rival's holds or the score. At each
  of your turns in a duel on each level, a detour has to leave the rest of the duel the same.
- What `try` and `review` print, which wall and turns are reviewed, the order of the holds, and that
  the reply that's named is the first. The referee checks these in three more duels, and counts the
  tries on each wall.
- That a climber who can't reach is shown as close as their stamina gets them, and the distances
  that explain it. These are compared with the model.
- How many options easy and normal weigh, and the rest of what the computer prefers.
- That no build is hopeless. In 1,200 walls where both climbers take any win and otherwise choose at
  random, each build has to win from 40% to 60% of its walls.
- That stride never decides who gets up, and that each other length can. The model climbs 200 routes
  on real walls, with and without each limit.
- Roughly how often a first hold beats a tired rival, on 120 walls. The percentages that this page
  gives for that were measured on 7,200.
- The rest of what's on a wall, which hold becomes a jug, the words and the place of the line that
  says so, and that a seed repeats.
- The prompts, the command line and the exit codes. Each word that `help` offers is tried at each
  kind of prompt.
- That your turn fits in a terminal of 80 columns by 24 lines, and names your rival's last hold.
- That the program prints this page's rules, table and samples. The tests read them from here.
