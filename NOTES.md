# Notes

## Rules that must always hold
1. A challenge counts only if its setter can climb it, and the computer never sets a hold that it can't reach. A wall's first hold counts only if both climbers can climb it, so nobody loses a wall by failing to match it.
2. No printed sequence asks for more reach or stamina than its climber has, and nobody is called stuck when there's a way up that they have the stamina for. With `--rival-stamina N`, the rival's stamina is N.
3. A climber uses no hold that isn't on, and moves one limb at a time, except in a swing.
4. Whoever opens a wall has a hold to set. A wall differs from its seed's usual one just when the player is told so, and only by the hold that's named.
5. A hard rival that has a hold which wins the wall before the player can set another sets such a hold.
6. The same seed, options and answers give the same duel. Naming the stamina that the rival's build already has gives the same walls, holds and score as naming none.
7. Looking and taking back leave no trace. At every level, the walls, the rival's holds and the score are just what they'd be if the player had set only the holds that still stand.
8. `try` and `review` tell the truth. A hold that they say wins does win when it's set, no other wins at once, and after a safe hold the rival has none that wins.
9. Every word that `help` offers works at every prompt, and never uses up the player's answer. The question is asked again, unless the player quit or took a hold back.
10. When the wall is drawn for the player's turn, all of it, its key, the question and their answer fit in 80 columns by 24 lines.

## Other rules that a player would notice
- A climber may skip holds.
- The two climbers can't have the same build. The seed suggests the rival's, which Enter accepts.
- The question for a hold comes right after the wall's key, where a finished wall has a blank line. If the route's last hold is the rival's, the question reads "Your rival set g13. Which hold do you set?" each time that it's asked.
- A hold that's mistyped or doesn't count is explained, and costs no turn. If the player can't climb it, they're shown their own attempt alone. If it's a first hold that only their rival can't climb, they're shown the rival's. `try` with no hold, or with more than one, is answered as a mistyped hold is.
- A climber who can't reach is shown where a stretch or a swing falls least short, of the places that they have the stamina for. If several tie, it's where the other falls least short.
- With `--rival-stamina N`, the last line below the table reads "In this duel, your rival has N stamina.", and a too tired rival's attempt ends "and your rival has N." Both are so even if N is their build's own.
- The computer weighs one random option on easy, two on normal and all of them on hard. It prefers a hold that tops out or stumps the player. Next, on hard alone, comes one that the player matches but can't add to. Then comes the one that leaves it furthest ahead on stamina. It looks no further, so it doesn't guard against the player's next hold, and it chooses within about a second.
- `wall` shows the wall that's being played, or between walls the one that has just finished. Before the first, it says that there's none yet.
- A try is of one hold on one route. It stays free to see again whenever the route is the same, even after an undo. The same hold on another route takes another try.
- Once the undo is used, `undo` says so, even when there's nothing to take back.
- When an undo reopens a wall, `review` goes back to the wall before it, if there is one.
- The line that points to `review` follows the score of every wall that the player lost, and comes before the duel's result.
- At "Press Enter for wall 2." and "Press Enter to leave.", an unknown answer just gets the question again. Enter at the second does what `quit` does.
- Answers ignore case and the spaces around them. `quit` or the end of input exits with 0, input that can't be read with 1, and a wrong option with 2.
