// The word undo.
import server/scenarios
import /src/computer { Level }
import /src/main { with_program }
import ./drawing { Drawing }
import ./players { played_duel }
import ./samples {
  ends_try, hold_question, losing_answers, lost_duel, question_after, sample_duel, sample_review,
  winning_answers, won_duel, would_not_win,
}
import ./terminal { Setup, replies }

test "undo takes back the player's hold and the reply, but gives back no try" with scenarios {
  with_program(() => {
    // The first two come while the builds are being chosen.
    answers = [
      "undo", "tall", "undo", "strong", "undo", "try f10", "try b9", "b9", "undo", "try c9",
    ]
    [first, _, second, start, third, refused, tried, _, taken_back, last_try] =
      replies("--seed 1", "", answers) else panic("each has a reply")
    expect [first, second, third].all(reply => reply.starts_with("There's nothing to take back.\n"))
    expect refused.contains("  Stuck with both hands on f6: f10 is out of reach.\n")
    expect refused.contains("A wall's first hold has to be one that you can both climb.\n")
    expect ends_try(tried, would_not_win, 1)

    (_, some(picture)) = start.cut_text("======== Wall 1 ========\n") else panic("no wall 1")
    expect taken_back == "You take back b9.\n{picture}"
    expect Drawing(taken_back).route() == ["f6"]
    expect Drawing(taken_back).marked == ["b9", "c9", "f9", "d8", "j8", "c7", "d7", "e7"]
    expect ends_try(last_try, would_not_win, 0)
  })
}

test "there's one undo in a duel, and review leaves out the turn that it took back" with scenarios {
  with_program(() => {
    answers = ["i9", "undo", "undo", "g9", "e14", "undo", "review", "", "undo"]
    [first, _, at_once, second, third, after_wall, review, _, on_next_wall] =
      sample_duel.replies(answers) else panic("each has a reply")
    expect first.contains("Your rival (springy) sets e10 ")
    expect [second, third] == sample_duel.replies(["g9", "e14"])
    expect after_wall == "You've used your undo.\nPress Enter for wall 2.\n"
    expect review == "{sample_review}Press Enter for wall 2.\n"
    expect at_once == "You've used your undo.\n{hold_question}" and on_next_wall == at_once
  })
}

test "undo reopens a wall that was lost" with scenarios {
  with_program(() => {
    answers = ["review", "undo", "review", "g18", "", "review"]
    [_, taken_back, too_soon, won, next_wall, review] =
      sample_duel.replies(answers, after: ["g9", "e14"]) else panic("each has a reply")
    expect taken_back.starts_with("You take back e14.\n") and taken_back.ends_with(hold_question)
    expect Drawing(taken_back).route() == ["f6", "g9", "g13"]
    expect too_soon == "No wall has finished yet.\n{question_after("g13")}"
    expect won.ends_with("You take the wall!\nScore: you 1, rival 0.\nPress Enter for wall 2.\n")
    expect next_wall.contains("======== Wall 2 ========\n\nYour rival (springy) sets e8 ")
    expect review == "{sample_review.replace("you set e14", "you set g18")}{question_after("e8")}"
  })
}

test "undo reopens a wall that was won" with scenarios {
  setup = Setup { seed: 24, yours: :strong, rivals: :bendy, level: :hard }
  with_program(() => {
    [won, taken_back, won_again] =
      setup.replies(["k15", "undo", "k15"], after: ["e10"]) else panic("each has a reply")
    expect won.contains("\nScore: you 1, rival 0.\n") and won_again == won
    expect Drawing(taken_back).route() == ["f6", "e10", "i11"]
  })
}

test "undo reopens the wall that decided the duel" with scenarios {
  with_program(() => {
    [taken_back, review, lost] = lost_duel.replies(["undo", "review", "j9"], after: losing_answers)
      else panic("each has a reply")
    expect taken_back.starts_with("You take back j9.\n") and taken_back.ends_with(hold_question)
    expect review.starts_with("Wall 2, turn 1, from f6: you set j9.\n")
    expect lost.ends_with("""
      Score: you 0, rival 3.
      Type review to see what you could have set.
      Your rival wins the duel.
      Press Enter to leave.

      """)
    expect lost_duel.transcript(losing_answers + ["undo", "j9", "", "help"])
      .ends_with("{lost}You untie and go home.\n")
  })
}

test "undo reopens a duel that was won, which can then go on" with scenarios {
  with_program(() => {
    [_, taken_back, lost, next_wall] = won_duel.replies(
      ["builds", "undo", "e8", ""],
      after: winning_answers,
    ) else panic("each has a reply")
    expect taken_back.starts_with("You take back a11.\n")
    expect taken_back.ends_with("\n{question_after("b7")}")
    expect lost.ends_with("""
      You can't match e13. Your rival takes the wall.
      Score: you 2, rival 1.
      Type review to see what you could have set.
      Press Enter for wall 4.

      """)
    expect next_wall.starts_with("\n======== Wall 4 ========\n\n 20 |")
    expect Drawing(next_wall).route() == ["f6"] and next_wall.ends_with("\n{hold_question}")
  })
}

test "undo reopens a wall where the player had no hold to set" with scenarios {
  setup = Setup { seed: 550, yours: :bendy, rivals: :tall, level: :hard }
  with_program(() => {
    [lost, taken_back, review] =
      setup.replies(["i8", "undo", "review"]) else panic("each has a reply")
    expect lost.contains("\nYou can't climb to any new hold. Your rival takes the wall.\n")
    expect taken_back.starts_with("You take back i8.\n")
      and taken_back.ends_with("\n{hold_question}")
    expect Drawing(taken_back).route() == ["f6"]
    expect review == "No wall has finished yet.\n{hold_question}"
  })
}

test "undo never reaches back to an earlier wall, and isn't used up by asking" with scenarios {
  setup = Setup { seed: 11377, yours: :bendy, rivals: :tall, level: :hard }
  with_program(() => {
    [after_wall, third_wall, on_turn] =
      setup.replies(["undo", "", "undo"], after: ["j7", "h13", ""]) else panic("each has a reply")
    expect after_wall == "There's nothing to take back.\nPress Enter for wall 3.\n"
    expect on_turn == "There's nothing to take back.\n{hold_question}"

    name = Drawing(third_wall).marked[0]
    output = setup.transcript(["j7", "h13", "", "undo", "", "undo", "{name}", "undo"])
    expect output.contains("\nYou take back {name}.\n")
  })
}

test "undo leaves a rival's opening hold alone" with scenarios {
  with_program(() => {
    [too_soon, _, taken_back] = sample_duel.replies(["undo", "b9", "undo"], after: [
      "g9", "g18", "",
    ]) else panic("each has a reply")
    expect too_soon == "There's nothing to take back.\n{question_after("e8")}"
    expect Drawing(taken_back).route() == ["f6", "e8"]
  })
}

test "after an undo, a try is still free on the same route, and only there" with scenarios {
  // The rival answers both g7 and i7 with g8.
  with_program(() => {
    earlier = ["try g9", "g7", "try e10", "undo"]
    [first, _, second] = sample_duel.replies(["try g9", "g7", "try e10"], after: earlier)
      else panic("each has a reply")
    expect ends_try(first, would_not_win, 0)
    expect ends_try(second, would_not_win, 0, question_after("g8"))
    expect sample_duel.replies(["i7", "try e10"], after: earlier)[1]
      == "You have no tries left on this wall.\n{question_after("g8")}"
  })
}

test "looking and taking back leave no trace, at any turn of a duel" with scenarios {
  set_time_limit(120s)
  (seed, level) = each((2, Level.easy), (5, Level.normal), (4, Level.hard))
  setup = Setup { seed, yours: :tall, rivals: :springy, level }
  with_program(() => {
    (turns, answers) = played_duel(setup)
    plain = setup.transcript(answers)
    expect plain.contains("Press Enter to leave.") and turns.size >= 4

    for index, turn in turns {
      other = turn.marked.first_where(name => name != turn.chosen) else turn.chosen
      var detour: List<Text> = ["try {other}", other, "try {turn.chosen}"]
      if index == turns.size / 2 { detour.push("review") }
      detour.push("undo")
      earlier = answers[..turn.answer_count]
      output = setup.transcript(earlier + detour + answers[turn.answer_count..])

      // From the undo on, it's the plain duel from that turn's picture on.
      so_far = setup.transcript(earlier)
      picture = so_far.split_text("\n\n 20 |").last() else panic("it drew no wall")
      (_, some(rest)) = output.cut_text("You take back {other}.\n") else panic("it's still on")
      expect rest == "\n 20 |{plain[so_far.size - picture.size..]}"
    }
  })
}
