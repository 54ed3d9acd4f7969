# Reviews

## 2027-01-07, at d09fd3c
**No bug found.**

### What I tried
- 800 whole duels against a separate model, which was written from README.md's rules and saw only
  the printed text. They drew on every level and pair of builds, negative and huge seeds, and rivals
  with their own stamina or 1 to 20. It checked 36,171 attempts move by move, 9,340 tries, 2,714
  reviews and 514 undos, and each marked hold, verdict and score. Played again with just the holds
  that stood, each duel had the same routes. The slowest answer was a review, at 1.6 s.
- 1,500 first walls, against rivals with 1, 2, 3, 4, 7, 20 and their own stamina. Each had a first
  hold. From 1 to 4, a wall differed only where NOTES.md says, by the hold that it names.
- The ticket's six cases, odd and repeated options, and the largest and smallest seeds.
- Answers with odd spaces and case, bytes that aren't text, huge numbers and no last newline. Closed
  input, and the program's own output as its input.

### For the owner to decide
1. **Should stride matter?** It never decides who reaches a hold, or with how much stamina. Feet move
   for free and may share a chip, as in README.md's "left foot to e6, right foot to e6". My model's
   search left stride out, and still agreed on every hold and total. Yet a player picks a build from
   a table that has it, and is told that bendy "steps high and wide". For the same reason, none of
   the 36,171 attempts paid the "1 more with a foot off".
2. **Should a first hold win a wall before the loser has had a turn?** NOTES.md allows it, and calls
   it rare. The player does rarely lose that way: the rival had such a hold on 2 of the 1,500 walls.
   To see it, run `--seed 144 --level hard`, and answer `bendy`, `tall`, `j8`, `k15` and Enter. But
   a tired rival can often be beaten that way. The player had such a hold on 78% of the walls when
   the rival had 1 stamina, 73% with 2, about 29% with 3 or 4, and 5% with 7.
3. **Should the player be told when a hold becomes a jug?** This goes with NOTES.md's open question.
   With `--seed 34`, `bendy` and `tall`, f7 is a sloper, but with `--rival-stamina 1` it's a jug, and
   nothing is said. It happened on 18 of the 1,500 walls with 1 stamina, and on none with 2 to 4.

## 2027-01-07, at 098560a
**No bug found.** This review looked where the one above didn't.

### What I tried
- The rival's choice of hold, in 900 whole duels against a new model. Hard's 2,120 choices were all
  among the best by NOTES.md's order. Normal never chose the one worst option. Easy and normal found
  the best as often as weighing one and two at random would.
- The explanations of 2,020 falls that were out of reach. Each showed the climber as close as their
  stamina got them, and each distance was right and over its limit.
- Long routes, on 6,600 first walls against a rival with 20 stamina, up to the longest possible, of
  15 holds. The slowest turn took 0.4 s, the slowest of 3,056 reviews 1.5 s, and memory 15 MB.
- Seeds -250 to 249, on each level. No two of their 2,244 walls were alike, and no level changed
  one. Twenty duels with a fresh seed repeated from the seed that they printed, whether the
  suggested rival was typed or accepted.
- A terminal: Ctrl-D on an empty and a half-typed line, Ctrl-C, backspace, an arrow key, pasted
  answers, a resize signal, and being stopped and resumed.
- Input from a file, with CR LF or a byte-order mark, on a non-blocking pipe, and after seven idle
  minutes. A full disk for the output, one core, and 46 more odd command lines.

### For the owner to decide
1. **Should a turn fit in a 24-line terminal?** The wall, its key and the question take 24 lines,
   and the answer one more. So at that common size, the top row, which wins the wall, has scrolled
   off when the player chooses. So has everything about the hold that the rival has just set. Even
   with 40 lines, the line that names that hold was off the screen on 12% of 8,485 turns.
2. **Should bendy be weaker than the rest?** In 1,500 duels over all levels and pairs of builds, the
   player took a win when there was one, and otherwise chose at random. Bendy won 39% of its walls,
   tall 51%, strong 55% and springy 56%. Nothing that a player reads promises even builds, but a
   comment in src/body.stet says that they were tuned to be.
