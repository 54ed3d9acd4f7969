# Notes

## Open questions
- **Should a first hold count if the other climber matches it, but can't add to it?** It does, since both can climb it, and a hard rival chooses it. So a wall can still be won with its first hold, before the loser has made a choice. That's rare: none of 4,800 first walls had such a hold, over every pair of builds. To see one, run `--seed 144 --level hard`, and answer `bendy`, `tall`, `j8`, `k15` and Enter. The rival wins wall 2 with j9. Refusing these too would need a message of its own, and a rule for a wall that has no other first hold.

## Rules that must always hold
1. A challenge counts only if its setter can climb it.
2. No printed sequence asks for more reach or stamina than its climber has, or uses a hold that isn't on.
3. A climber moves one limb at a time, except in a swing.
4. The computer never sets a hold that it can't reach.
5. Nobody is called stuck when there's a way up.
6. The same seed and the same answers give the same duel.
7. Nobody loses a wall by failing to match its first hold, which counts only if both climbers can climb it.
8. Whoever opens a wall has a hold to set.
9. A hard rival that has a hold which wins the wall before the player can set another sets such a hold.
10. Every word that `help` offers works at every prompt, and never uses up the player's answer.

## Other rules that a player would notice
- To reach a hold is to get one hand on it, from the start and with full stamina.
- A climber may skip holds.
- The two climbers can't have the same build. The seed suggests the rival's, which Enter accepts.
- The player sets first on wall 1. After that, the last wall's loser does.
- A hold that's mistyped or doesn't count is explained, and costs no turn. If the player can't climb it, they're shown their own attempt alone. If it's a first hold that only their rival can't climb, they're shown the rival's.
- A printed sequence is the least tiring, and of those the shortest. A climber who's too tired is shown on that sequence, up to the move that fails. One who can't reach is shown as close as their stamina gets them: where a stretch or a swing falls least short, and of those places where the other does.
- The computer weighs one random option on easy, two on normal and all of them on hard. It prefers a hold that tops out or stumps the player. Next, on hard alone, comes one that the player matches but can't add to. Then comes the one that leaves it furthest ahead on stamina. It looks no further, so it doesn't guard against the player's next hold, and it chooses within about a second.
- `wall` shows the wall that's being played, or between walls the one that has just finished. Before the first, it says that there's none yet.
- Answers ignore case and the spaces around them. `quit` or the end of input exits with 0, input that can't be read with 1, and a wrong option with 2.
