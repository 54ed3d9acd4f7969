// How a wall ends, who opens the next, and the wins that a hard rival finds.
import server/scenarios
import /src/main { with_program }
import ./samples { lost_duel, sample_duel }
import ./terminal { Setup }

test "whoever gets stuck loses the wall, and sets first on the next" with scenarios {
  with_program(() => {
    output = sample_duel.transcript(["g9", "e14", ""])
    (first, some(second)) = output.cut_text("======== Wall 2 ========\n") else panic("no wall 2")
    expect first.contains("Your rival (springy) sets e18 (crimp), and climbs it:\n")
    expect first.contains("  Stuck with both hands on g13: too tired.\n")
    expect first.ends_with("""
      You can't match e18. Your rival takes the wall.
      Score: you 0, rival 1.
      Type review to see what you could have set.
      Press Enter for wall 2.


      """)
    expect second.contains("Which hold do you set?") and not second.contains("Your rival")
  })
}

test "the rival opens a wall with a hold that the player can match" with scenarios {
  setup = Setup { seed: 24, yours: :strong, rivals: :bendy, level: :hard }
  with_program(() => {
    output = setup.transcript(["e10", "k15", ""])
    (first, some(second)) = output.cut_text("======== Wall 2 ========\n") else panic("no wall 2")
    expect first.contains("Your rival (bendy) sets i11 ")
    expect first.contains("Your rival can't match k15. You take the wall!\n")
    expect ["g10", "g8", "j7"].any(name => second.starts_with("\nYour rival (bendy) sets {name} "))
    expect second.count("  Got it, with ") == 2
    expect second.ends_with("Which hold do you set?\nYou untie and go home.\n")
  })
}

test "a hard rival who can top out does" with scenarios {
  setup = Setup { seed: 146, yours: :springy, rivals: :tall, level: :hard }
  with_program(() => {
    output = setup.transcript(["e10", "g15"])
    (_, some(last_turn)) = output.cut_text("You (springy) set g15") else panic("g15 was refused")
    expect last_turn.contains("Your rival (tall) sets g20 ")
    expect last_turn.contains("Your rival topped out first, and takes the wall.\n")
  })
}

test "a hard rival sets a hold that the player matches, but can't add to" with scenarios {
  setup = Setup { seed: 550, yours: :bendy, rivals: :tall, level: :hard }
  with_program(() => {
    output = setup.transcript(["i8"])
    (_, some(turn)) = output.cut_text("Your rival (tall) sets k12 ") else panic("it didn't set k12")
    expect turn.count("  Got it, with ") == 2
    expect turn.contains("\nYou can't climb to any new hold. Your rival takes the wall.\n")
  })
}

test "a hard rival stumps the player, rather than leave them no hold to set" with scenarios {
  with_program(() => {
    output = lost_duel.transcript(["d10"])
    expect output.contains("\nYour rival (springy) sets a14 ")
    expect output.contains("\nYou can't match a14. Your rival takes the wall.\n")
  })
}
