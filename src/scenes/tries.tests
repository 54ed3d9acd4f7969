// The word try.
import server/scenarios
import /src/main { with_program }
import ./drawing { Drawing }
import ./samples {
  ends_try, losing_answers, lost_duel, question_after, sample_duel, would_not_win, would_win,
}
import ./terminal { Setup, replies }

// A reply without the moves of its attempts.
fn outline(reply: Str) -> List<Text> {
  reply.lines().filter(line => not line.starts_with("  [")).map(line => "{line}")
}

test "try shows both attempts, twice on each wall" with scenarios {
  with_program(() => {
    answers = ["try e14", "try g18", "try g15", "try e18", "try e14", "g18", "", "try b9"]
    [first, second, third, too_far, again, set, next_wall, fresh] =
      sample_duel.replies(answers, after: ["g9"]) else panic("each has a reply")
    expect outline(first) == [
      "You (tall) try e14:",
      "  Got it, with 1 stamina to spare.",
      "Your rival (springy) tries e14:",
      "  Got it, with 7 stamina to spare.",
      "That wouldn't win at once.",
      "Tries left on this wall: 1.",
      "Your rival set g13. Which hold do you set?",
    ]
    expect second.count("  Got it, with 1 stamina to spare.\n") == 2
    expect ends_try(second, would_win, 0, question_after("g13"))
    expect third == "You have no tries left on this wall.\n{question_after("g13")}"
    expect too_far == "e18 is 135 cm from g13, and the limit is 125.\n{question_after("g13")}"
    expect again == first.replace("on this wall: 1.", "on this wall: 0.")
    expect set.contains("\nYour rival can't climb to any new hold. You take the wall!\n")
    expect next_wall.contains("======== Wall 2 ========\n\nYour rival (springy) sets e8 ")
    expect ends_try(fresh, would_not_win, 1, question_after("e8"))
  })
}

test "try shows a rival who'd be stumped" with scenarios {
  setup = Setup { seed: 24, yours: :strong, rivals: :bendy, level: :hard }
  with_program(() => {
    reply = setup.replies(["try k15"], after: ["e10"])[0]
    (_, some(rivals)) = reply.cut_text("Your rival (bendy) tries k15:\n") else panic("no attempt")
    expect rivals.contains("  Stuck with both hands on i11: k15 is out of reach.\n")
    expect ends_try(reply, would_win, 1, question_after("i11"))
  })
}

test "a try that doesn't count is answered as setting it would be, and is free" with scenarios {
  // The rival can't climb f10 on seed 1, and the player can't on seed 3.
  seed_1 = Setup { seed: 1, yours: :tall, rivals: :strong }
  (setup, name) = each(
    (seed_1, "f10"),
    (Setup { seed: 3, yours: :strong, rivals: :bendy }, "f10"),
    (seed_1, "a1"),
    (seed_1, "f6"),
    (seed_1, "zz"),
    (seed_1, "b9 c9"),
    (seed_1, ""),
  )
  with_program(() => {
    marked = Drawing(setup.start()).marked
    answers = [name, "try {name}", "try {marked[0]}", "try {marked[1]}", "try {name}"]
    [set, tried, first, second, with_none_left] =
      setup.replies(answers) else panic("each has a reply")
    expect tried == set and with_none_left == set
    expect ends_try(first, would_not_win, 1) and ends_try(second, would_not_win, 0)
  })
}

test "the same hold takes another try on another route" with scenarios {
  with_program(() => {
    [first, _, second] =
      sample_duel.replies(["try e10", "g7", "try e10"]) else panic("each has a reply")
    expect ends_try(first, would_not_win, 1) and second.contains("Tries left on this wall: 0.")
  })
}

test "try is a word of its own, in any case and with any space after it" with scenarios {
  with_program(() => {
    [plain, spaced, joined, typo] = sample_duel.replies([
      "try g9",
      " TRY\t\u{a0}G9 ",
      "tryg9",
      "zz",
    ]) else panic("each has a reply")
    expect spaced == plain and joined == typo
  })
}

test "a hold can only be tried on the player's turn" with scenarios {
  opening = each("", "tall\n", lost_duel.input(["d10"]), lost_duel.input(losing_answers))
  with_program(() => {
    for reply in replies(lost_duel.arguments(), opening, ["try b9", "try"]) {
      expect reply.lines().size == 2
      expect reply.starts_with("You can only try a hold on your turn to set.\n")
    }
  })
}
