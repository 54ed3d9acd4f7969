# Notes

## Open questions
SPEC.md is a short brief, so these are decided here until the owner says otherwise.
- **What is it to reach a hold?** One hand on it, climbing from the start with full stamina.
- **May the rival skip holds?** Yes. That's the "other way" that the setter hopes isn't there.
- **What if a player sets a hold that they can't climb?** It doesn't count, and they choose again.

## Rules that must always hold
1. A challenge counts only if its setter can climb it.
2. No printed sequence asks for more reach or stamina than its climber has, or uses a hold that isn't on.
3. A climber moves one limb at a time, except in a swing.
4. The computer never sets a hold that it can't reach.
5. Nobody is called stuck when there's a way up.
6. The same seed and the same answers give the same duel.
