# Match My Reach

Match My Reach is a climbing duel that you play in a terminal, a line at a time. It comes from a
game that climbers play, where they take turns to add a hold to a route until one of them can't
follow. Here your rival is the computer, and the two of you have differently built bodies. You look
for a hold that your body can get to and theirs can't. The program works out the hand and foot moves
for both of you, and shows how each got up or where they got stuck. The first to win three walls
wins the duel.

## Reading a wall
A wall has three kinds of hold for the hands, and one for the feet alone.
- A **jug** (`U`) is a big handle, which is easy for anyone to hold.
- A **sloper** (`O`) is a rounded hold with no edge, which is more tiring for most climbers.
- A **crimp** (`=`) is a thin edge for the fingertips, which tires all but the strong.
- A **chip** (`.`) is too small for a hand, but a foot can stand on it.

This is a wall as you see it on your first turn:

     20 |       =     =                 U |
     19 | =     =              =          |
     18 |             =  =  U             |
     17 | .  U        =        O     .    |
     16 |    O     .  .     U     U       |
     15 |    U           .  O     =     . |
     14 |    U  .     U  =     .          |
     13 | O  U              =  .  .       |
     12 |    =     U  U           .  .    |
     11 |    O  O  =        .           . |
     10 |    =       (U)    . (O)    .    |  e10: 9 left  h10: 8 left
      9 |                . (U) . (U)(O)   |  g9: 9 left  i9: 9 left  j9: 8 left
      8 | =    (=)       . (U)       .    |  c8: 7 left  g8: 9 left
      7 |          . (=)   (=)   (U)    . |  e7: 7 left  g7: 7 left  i7: 9 left
      6 |       .     . [U]               |
      5 | .                       .       |
      4 |                   .        .    |
      3 | .  .                            |
      2 | .        .                      |
      1 |             .     .             |
          a  b  c  d  e  f  g  h  i  j  k
      U jug   O sloper   = crimp   . foot chip   [ ] on the route   ( ) you can set
    Which hold do you set?

Each place in the grid is a bolt hole. You name a hold by its column's letter and then its row's
number, like a chess square. The holds in square brackets are on the route, which so far has only
the starting jug, f6. The holds in round brackets are the ones that you can *set*, which means to
add to the route. Each is also named beside its row, so "g9: 9 left" says that you'd get to the jug
at g9 with 9 stamina left. Stamina is the strength that a climb uses up.

## Building and playing
With Stet installed, run these commands in this folder:

    stet build
    tmp/main --seed 7

The game asks for your build, which is your kind of body, and then your rival's. Answer `tall` and
`springy`, and you get the wall above. Type `g9` to set that hold. Your rival matches it, which
means that they climb to it too, and then sets g13. Now type `e14`, and you lose the first wall:

    Your rival (springy) sets e18 (crimp), and climbs it:
      [10] start
      [ 9] left foot to g1, left hand to g9 (jug)
      [ 8] right hand to g9 (jug)
      [ 7] left foot to e6, right foot to e6, left hand to e14 (jug)
      [ 6] right hand to e14 (jug)
      [ 3] right foot to g11, left foot to g11, left hand to e18 (crimp)
      Got it, with 3 stamina to spare.
    You (tall) try to match it:
      [10] start
      [ 9] left hand to g9 (jug)
      [ 8] right hand to g9 (jug)
      [ 5] right foot to i5, left foot to g4, right hand to g13 (crimp)
      [ 2] left hand to g13 (crimp)
      [ 2] left foot to f9, right foot to f9
      Stuck with both hands on g13: too tired.
      Next is left hand to e18 (crimp), which takes 3 stamina, with 2 left.
      The easiest way takes 11 in all, and a tall climber has 10.

The number in brackets is the stamina that's left after that line's moves. At any question, you can
also type `wall` to see the wall again, `builds` for the table of builds, `help` or `?` for the
rules, or `quit`.

The same seed always gives the same walls. If you leave it out, the game picks one and prints it.
The option `--level` sets how well your rival thinks, and can be `easy`, `normal` or `hard`. It's
`normal` unless you choose another.

## The rules
- You and your rival take turns to add a hold to the route. It has to be higher than the last, and
  within 125 cm of it. Bolt holes are 25 cm apart.
- The setter climbs to it first, or it doesn't count. Then the other climber tries, by any way they
  can find. Whoever gets stuck, or has no hold to set, loses the wall.
- A wall's first hold has to be one that you can both climb.
- A hold on the top row wins the wall, even if it's matched.
- Every climb starts on f6 with full stamina, and ends with a hand on the new hold. Hands use the
  route's holds. Feet use those too, and any chip.
- One limb moves at a time. Feet move for free. A hand costs stamina by the hold's kind, and 1 more
  with a foot off. It can't move with both feet off.
- In a swing, both hands fly to a jug or a sloper, and both feet come off. It costs the hold's
  stamina, and the build's "+swing" on top.
- Hands may cross by one column, and feet not at all.

To *top out* is to set a hold on the top row, and to *stump* the other climber is to set one that
they can't match. You set first on wall 1, and after that the last wall's loser does. A first hold
that you can both climb counts even if it can't be added to, so a wall can be won before its loser
has had a turn.

## The builds
A tall climber reaches past holds, and a springy one swings far and cheaply. A strong climber makes
light work of crimps, and a bendy one steps high and likes slopers.

A body starts with both hands on f6, and its feet on e1 and g1. A foot may also hang. Hands stay
within the *span* of each other, and feet within the *stride*. Each foot is within the *reach* of
each hand, and at least the *tuck* below it. In a swing, neither hand travels more than the *swing*.
Both feet may share a chip or a hold, so stride never decides who gets up.

| Build   | Span | Reach | Stride | Tuck | Swing | Stamina | Jug | Sloper | Crimp | +Swing |
|---------|-----:|------:|-------:|-----:|------:|--------:|----:|-------:|------:|-------:|
| tall    |  200 |   230 |    150 |  100 |   100 |      10 |   1 |      2 |     3 |      4 |
| springy |  175 |   200 |    135 |   75 |   150 |      10 |   1 |      2 |     3 |      2 |
| strong  |  160 |   190 |    125 |   75 |   125 |      10 |   1 |      2 |     1 |      4 |
| bendy   |  160 |   190 |    175 |   50 |   100 |       9 |   1 |      1 |     4 |      5 |

The lengths are in centimeters. The last four columns are what a move costs in stamina.

## Try, undo and review
A hold wins if it tops out, stumps the other climber, or leaves them no hold to set.
- `try g8` shows both attempts at a hold without setting it, and says whether it would win. You get
  2 tries on each wall, on your turn to set. It's free to repeat one, or to try a hold that wouldn't
  count.
- `undo` takes back your last hold on this wall, and any reply. It works until the next wall begins,
  even if this one has ended. You get one in each duel, and it gives back no tries.
- `review` goes through your turns on the last finished wall. It lists the holds that would have
  won, those that were safe for now, and those that would have left your rival a hold that wins.
  It's free.

An undo takes a wall's result off the score, even if it decided the duel. The review of the sample
above ends with the hold that you missed, and the first reply that would have beaten each other one:

    Wall 1, turn 2, from g13: you set e14.
      Wins: g18
      Safe for now: none
      Loses: e14 (to i15), g15 (to e17), g16 (to g18), i16 (to g18), h17 (to g18)

## Your rival's stamina
The level doesn't change your rival's body, but you can make them tired or tireless:

    tmp/main --seed 7 --level hard --rival-stamina 7

With `--rival-stamina N`, where N is a whole number from 1 to 20, they start every climb with N
stamina in place of their build's. Their reach, what each move costs them and your own body stay the
same. The holds that they set, the holds that are marked for you, `try` and `review` all go by N.
The table of builds keeps its usual numbers, and a line below it gives N.

Against a tired rival, you can often win a wall with your first hold, which they match but can't add
to. That's rare with the builds' own stamina. You have such a hold on about 76% of walls when they
have 1 stamina, 29% with 4, and 3% with 7.

A rival with less than 4 may be too tired for every first hold on a wall. Then the leftmost hold
from d7 to h7 becomes a jug, which anyone can climb with 1 stamina, so that whoever opens the wall
has a hold to set. The rest of the wall is the seed's usual one. The line right after the wall's
heading says so, as in "e7 has become a jug, so that this wall has a first hold." It's printed once,
whoever opens the wall, and neither `wall` nor `undo` repeats it. Your turn then fills 24 lines, so
a 24-line terminal has to be scrolled back to see it.

## What's proved, and what's only tested
The proofs are against the rules as src/rulebook.stet states them, and hold for every stamina from 1
to 20. They cover how things are decided. Reading your options and answers and printing the results
are only tested, and nothing rules out a crash or a search that never ends.

**Every climb is real.** It's proved that each sequence begins at the start, uses only what's on its
route, and moves one limb at a time except in a swing. It keeps within its build's numbers in the
table, except that a stamina which you chose for your rival takes the place of theirs. Each move is
also checked against the rules as it's added.

**Nobody is stuck unfairly.** It's proved that a climber finishes whenever they have the stamina for
some way up, by the least tiring way, and of those the shortest. One who's too tired stops on a
least tiring way, at the first move that they can't pay for, and its total is right. A hold is out
of reach only if no stamina would get there. It's only tested that a climber who can't reach is
shown as close as they can get, with the right distances.

**Walls are won by the rules.** It's proved that a hold is accepted, and is among the setter's
options, just when the rules allow it, and that a refused one changes nothing. Whoever opens a wall
has a hold to set, and nobody loses by failing to match the first. A wall ends only when its loser
is stuck or has no hold, and they open the next. It's only tested that a wall does end at the first
hold that isn't matched, and that the verdict and the score are right.

**Your rival plays fair.** It's proved that they choose a hold that counts whenever there is one. On
hard, they choose one that tops out or stumps you if they can, and failing that one that you can't
add to. The rest of what they prefer is only tested, as is that the duel plays their choice at the
level that you asked for.

**A seed repeats.** The compiler checks that a duel uses no clock and no unseeded chance. It's
proved that a wall differs from its seed's just when you're told so, and only by the named hold
becoming a jug. That takes a wall with no first hold, and a rival with less than 4 stamina. Which
hold it is, and the rest of what's on a wall, are only tested.

**Try, review and undo can be trusted.** It's proved that `try` and `review` find that a hold wins
just when it does. For a turn, `review` rates just the holds that you could have set, a safe one
leaves your rival no win, and the reply to a losing one does win. A new try uses one up, and a
repeat is free. An undo works just when you have it and have set a hold on this wall, and goes back
to before that hold. It's only tested that you're handed two tries a wall and one undo a duel, that
the right turns are reviewed, and that looking and taking back leave no trace.

**The rest is only tested.** A referee follows 21 whole duels line by line, and replays each climb
in a simple model, though it asks the proved code which holds can be set. Other tests check the
prompts and exit codes, that your turn fits in 80 columns by 24 lines, and that stride never
decides. Each build has to win from 40% to 60% of its walls when both climbers take any win and
otherwise choose at random. The percentages for a tired rival were measured on 7,200 walls, and are
roughly checked on 120. The tests read this page's rules, table and samples, and compare them with
the program's.
