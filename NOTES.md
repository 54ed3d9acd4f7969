# Notes

## Open questions
- Should the line about a jug be on the screen at the player's turn? It follows the wall's heading, and the turn then fills all 24 lines, so a terminal of that size has to be scrolled back to see it. There's no room for it below the wall, unless it shares the question's line.

## Rules that must always hold
1. A challenge counts only if its setter can climb it.
2. No printed sequence asks for more reach or stamina than its climber has, or uses a hold that isn't on.
3. A climber moves one limb at a time, except in a swing.
4. The computer never sets a hold that it can't reach.
5. Nobody is called stuck when there's a way up.
6. The same seed, options and answers give the same duel.
7. Nobody loses a wall by failing to match its first hold, which counts only if both climbers can climb it.
8. Whoever opens a wall has a hold to set.
9. A hard rival that has a hold which wins the wall before the player can set another sets such a hold.
10. Every word that `help` offers works at every prompt, and never uses up the player's answer. The question is asked again, unless the player quit or took a hold back.
11. `try` and `review` tell the truth. A hold that they say wins does win when it's set, no other wins at once, and after a safe hold the rival has none that wins.
12. Looking and taking back leave no trace. At every level, the walls, the rival's holds and the score are just what they'd be if the player had set only the holds that still stand.
13. With `--rival-stamina N`, the rival never spends more than N stamina on a climb, and is never called too tired when N is enough.
14. Giving the rival just the stamina that their build already has changes no wall, hold or score.
15. When the wall is drawn for the player's turn, all of it, its key, the question and their answer fit in 80 columns by 24 lines.
16. A wall differs from its seed's usual one just when the player is told so, and only by the hold that's named.

## Other rules that a player would notice
- To reach a hold is to get one hand on it, from the start and with full stamina.
- A climber may skip holds.
- A first hold that both can climb counts, even if it can't be added to. So a wall can be won before the loser has had a turn. That's rare with the builds' own stamina, but common against a tired rival, and README.md says how common.
- If a wall has no first hold that both can climb, the leftmost hold from d7 to h7 becomes a jug, which anyone can climb with 1 stamina. The line right after the wall's heading then reads "e7 has become a jug, so that this wall has a first hold." It's printed once for the wall, whoever opens it, and not again after `wall` or `undo`.
- With `--rival-stamina N`, the last line below the table reads "In this duel, your rival has N stamina.", and a too tired rival's attempt ends "and your rival has N." Both are so even if N is their build's own.
- The two climbers can't have the same build. The seed suggests the rival's, which Enter accepts.
- The player sets first on wall 1. After that, the last wall's loser does.
- The question for a hold comes right after the wall's key. If the route's last hold is the rival's, it reads "Your rival set g13. Which hold do you set?" each time that it's asked. A finished wall has a blank line after its key.
- A hold that's mistyped or doesn't count is explained, and costs no turn. If the player can't climb it, they're shown their own attempt alone. If it's a first hold that only their rival can't climb, they're shown the rival's.
- A printed sequence is the least tiring, and of those the shortest. A climber who's too tired is shown on that sequence, up to the move that fails. One who can't reach is shown as close as their stamina gets them: where a stretch or a swing falls least short, and of those places where the other does.
- The computer weighs one random option on easy, two on normal and all of them on hard. It prefers a hold that tops out or stumps the player. Next, on hard alone, comes one that the player matches but can't add to. Then comes the one that leaves it furthest ahead on stamina. It looks no further, so it doesn't guard against the player's next hold, and it chooses within about a second.
- `wall` shows the wall that's being played, or between walls the one that has just finished. Before the first, it says that there's none yet.
- A try is of one hold on one route. It stays free to see again whenever the route is the same, even after an undo. The same hold on another route takes another try.
- `try` with no hold, or with more than one, is answered as a mistyped hold is.
- Once the undo is used, `undo` says so, even when there's nothing to take back.
- When an undo reopens a wall, `review` goes back to the wall before it, if there is one.
- The line that points to `review` follows the score of every wall that the player lost, and comes before the duel's result.
- At "Press Enter for wall 2." and "Press Enter to leave.", an unknown answer just gets the question again. Enter at the second does what `quit` does.
- Answers ignore case and the spaces around them. `quit` or the end of input exits with 0, input that can't be read with 1, and a wrong option with 2.
