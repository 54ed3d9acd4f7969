// The word review.
import server/scenarios
import /src/main { with_program }
import ./samples {
  hold_question, last_wall_review, losing_answers, lost_duel, sample_duel, sample_review,
}
import ./terminal { Setup, replies }

test "review goes through the last finished wall, until another finishes" with scenarios {
  with_program(() => {
    [between, typo, _, on_next_wall] = sample_duel.replies(
      ["review", "reveiw", "", "review"],
      after: ["g9", "e14"],
    ) else panic("each has a reply")
    expect between == "{sample_review}Press Enter for wall 2.\n"
    expect typo == "Press Enter for wall 2.\n"
    expect on_next_wall == "{sample_review}{hold_question}"
  })
}

test "review works on the duel's last wall" with scenarios {
  with_program(() => {
    expect lost_duel.replies(["review"], after: losing_answers)[0]
      == "{last_wall_review}Press Enter to leave.\n"
  })
}

test "review has nothing to show until a wall has finished" with scenarios {
  setup = Setup { seed: 1, yours: :tall, rivals: :strong }
  opening = each("", "tall\n", setup.input([]), setup.input(["b9"]))
  with_program(() => {
    expect replies(setup.arguments(), opening, ["review"])[0]
      .starts_with("No wall has finished yet.\n")
  })
}

test "review says so if the rival won a wall with its first hold" with scenarios {
  setup = Setup { seed: 11377, yours: :bendy, rivals: :tall, level: :hard }
  with_program(() => {
    [second_wall, review] =
      setup.replies(["", "review"], after: ["j7", "h13"]) else panic("each has a reply")
    expect second_wall.contains("Your rival (tall) sets j9 ")
    expect second_wall.contains("\nScore: you 1, rival 1.\n")
    expect review == "You had no turn on wall 2.\nPress Enter for wall 3.\n"
  })
}
