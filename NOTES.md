# Notes

## Open questions
SPEC.md is a short brief, so these are decided here until the owner says otherwise.
- **What is it to reach a hold?** One hand on it, climbing from the start with full stamina.
- **May the rival skip holds?** Yes. That's the "other way" that the setter hopes isn't there.
- **What if a player sets a hold that they can't climb?** It doesn't count, and they choose again.
- **Should a hard rival look a turn ahead?** It doesn't. So it can miss a hold that the player matches but can't add to, which would win the wall. That's about one in eight of the turns on which it could win. With `--seed 556 --level hard` and `bendy`, `tall`, `g9`, it sets g10 where g13 wins. Looking ahead would make it harder to beat, and slower.
- **May a wall be won with its first hold?** Yes. The first setter has a hold that stumps the other on up to a quarter of walls, depending on the builds: about 24% for tall against strong, and none in 200 for strong against springy. The alternative is a first hold that both have to be able to climb.

## Rules that must always hold
1. A challenge counts only if its setter can climb it.
2. No printed sequence asks for more reach or stamina than its climber has, or uses a hold that isn't on.
3. A climber moves one limb at a time, except in a swing.
4. The computer never sets a hold that it can't reach.
5. Nobody is called stuck when there's a way up.
6. The same seed and the same answers give the same duel.

## Other rules that a player would notice
- The two climbers can't have the same build. The seed suggests the rival's, which Enter accepts.
- The player sets first on wall 1. After that, the last wall's loser does.
- Every wall has a first hold that any build can climb to.
- Nothing is higher than the top row, so whoever sets a hold there wins the wall, even if it's matched.
- A mistyped, misplaced or unclimbable hold is explained, and costs no turn.
- A printed sequence is the least tiring, and of those the shortest. A climber who's too tired is shown on that sequence, up to the move that fails. One who can't reach is shown as close as their stamina gets them: where a stretch or a swing falls least short, and of those places where the other does.
- The computer weighs one random option on easy, two on normal and all of them on hard. It prefers a hold that tops out or stumps the player, and then the one that leaves it furthest ahead on stamina. It doesn't look further ahead.
- Answers ignore case and the spaces around them. `quit` or the end of input exits with 0, input that can't be read with 1, and a wrong option with 2.
