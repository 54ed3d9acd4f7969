# Match My Reach

A climbing duel between differently built bodies, played in a terminal.
