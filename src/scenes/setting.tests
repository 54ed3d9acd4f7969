// Setting a hold: which ones count, and how a refusal is explained.
import server/scenarios
import /src/body { Build }
import /src/main { with_program }
import ./drawing { Drawing }
import ./samples { hold_question }
import ./terminal { Setup }

test "a hold that can't be set is explained, and costs no turn" with scenarios {
  setup = Setup { seed: 7, yours: :bendy, rivals: :tall }
  with_program(() => {
    output = setup.transcript(["a1", "f6", "d20", "c20", "zz", "wall", "G8"])
    expect output.contains("There's no hand hold at a1.\n")
    expect output.contains("The new hold has to be higher than f6.\n")
    expect output.contains("c20 is 358 cm from f6, and the limit is 125.\n")
    expect output.contains(
      "Type a hold's name, such as e7. Or: try, undo, review, wall, builds, help, quit.\n"
    )
    expect output.count("  6 |       .     . [U]               |\n") >= 2
    expect output.contains("You (bendy) set g8 (jug), and climb it:\n")
  })
}

test "a hold that the player can't climb doesn't count" with scenarios {
  setup = Setup { seed: 3, yours: :strong, rivals: :tall }
  with_program(() => {
    expect setup.transcript(["f10"]).ends_with("""
      You (strong) try f10:
        [10] start
        [10] right foot off, left foot to i3
        Stuck with both hands on f6: f10 is out of reach.
        It's 191 cm from the left foot, with a reach of 190.
        Nobody can catch a crimp in a swing.
      You can't climb it, so it doesn't count.
      Which hold do you set?
      You untie and go home.

      """)
  })
}

test "a first hold that the rival can't climb isn't marked, and doesn't count" with scenarios {
  setup = Setup { seed: 1, yours: :tall, rivals: :strong }
  with_program(() => {
    [refusal, turn] = setup.replies(["f10", "b9"]) else panic("each has a reply")
    expect Drawing(setup.start()).marked == ["b9", "c9", "f9", "d8", "j8", "c7", "d7", "e7"]
    expect refusal == """
      Your rival (strong) tries f10:
        [10] start
        [10] right foot off, left foot to i3
        Stuck with both hands on f6: f10 is out of reach.
        It's 191 cm from the left foot, with a reach of 190.
        Nobody can catch a crimp in a swing.
      A wall's first hold has to be one that you can both climb.
      Which hold do you set?

      """
    expect turn.starts_with("\nYou (tall) set b9 (jug), and climb it:\n")
    expect turn.contains("  Got it, with 9 stamina to spare.\n\nYour rival (strong) sets ")
  })
}

test "the same first hold counts against a rival who can climb it" with scenarios {
  setup = Setup { seed: 1, yours: :tall, rivals: :springy }
  with_program(() => {
    output = setup.transcript(["f10"])
    expect output.contains("|  f10: 7 left\n")
    expect output.contains("\nYou (tall) set f10 (crimp), and climb it:\n")
    expect output.contains("  Got it, with 7 stamina to spare.\n\nYour rival (springy) sets ")
  })
}

test "a first hold that the player can't climb gets only their own attempt" with scenarios {
  // The first two rivals could climb the hold, and the last couldn't.
  (seed, rivals) = each((1, Build.tall), (1, Build.bendy), (3, Build.bendy))
  with_program(() => {
    refusal = Setup { seed, yours: :strong, rivals }.replies(["f10"])[0]
    expect refusal.starts_with("You (strong) try f10:\n")
    expect refusal.ends_with("You can't climb it, so it doesn't count.\n{hold_question}")
    expect not refusal.contains("rival") and not refusal.contains("both climb")
  })
}
