// What a duel is like with --rival-stamina.
import server/scenarios
import /src/help
import /src/main { with_program }
import ./players { blind_answers }
import ./samples {
  lengths_note, sample_duel, stride_note, would_not_win, would_win, winning_answers, won_duel,
}
import ./terminal { Setup, transcript }

// The first line of each attempt whose heading begins this way.
fn starts_of(heading: Str, output: Str) -> List<Text> {
  lines = output.lines()
  var starts = List<Text>()
  for index, line in lines {
    if line.starts_with(heading) { starts.push(lines[index + 1].trim()) }
  }

  starts
}

test "the rival starts each climb with the stamina that was chosen" with scenarios {
  setup = Setup { seed: 7, yours: :tall, rivals: :springy, level: :hard, rival_stamina: 7 }
  with_program(() => {
    reply = setup.replies(["j9"])[0]
    expect starts_of("Your rival (", reply) == ["[ 7] start", "[ 7] start"]
    expect starts_of("You (", reply) == ["[10] start", "[10] start"]
    expect reply.contains("  Got it, with 3 stamina to spare.\n\nYour rival (springy) sets g13 ")
    expect reply.contains("  Got it, with 0 stamina to spare.\nYou (tall) try to match it:\n")
    expect reply.contains("\nYou can't climb to any new hold. Your rival takes the wall.\n")
  })
}

test "the chosen stamina follows the usual table, wherever that's printed" with scenarios {
  setup = Setup { seed: 7, yours: :tall, rivals: :springy, level: :hard, rival_stamina: 7 }
  opening = each("", "tall\n", setup.input([]), setup.input(["j9"]))
  with_program(() => {
    output = transcript(setup.arguments(), "{opening}builds\n")
    usual = help.builds(rival_stamina: none)
    expect usual.contains("\nspringy   175    200     135    75    150       10 ")
    expect output.count("\n{usual}\nIn this duel, your rival has 7 stamina.\n\n") == 2
    expect output.count("In this duel") == 2
  })
}

test "without the option, nothing follows the table" with scenarios {
  with_program(() => {
    output = sample_duel.transcript(["builds", "zz"])
    expect output.count("{lengths_note}{stride_note}\n") == 2
      and not output.contains("In this duel")
  })
}

test "the rival's holds, try and review go by the chosen stamina" with scenarios {
  setup = Setup { seed: 7, yours: :tall, rivals: :springy, level: :hard, rival_stamina: 6 }
  with_program(() => {
    answers = ["j9", "try g13", "try e12", "e14", "review"]
    [set, too_tired, matched, won, review] = setup.replies(answers) else panic("each has a reply")
    expect set.contains("  Got it, with 2 stamina to spare.\n\nYour rival (springy) sets h10 ")
    expect too_tired.contains(": too tired.\n")
    expect too_tired.contains(
      "  The easiest way takes 7 in all, and your rival has 6.\n{would_win}\n"
    )
    expect matched.contains("  Got it, with 1 stamina to spare.\n{would_not_win}\n")
    expect won.contains("\nYour rival can't climb to any new hold. You take the wall!\n")
    expect review == """
      Wall 1, turn 1, from f6: you set j9.
        Wins: none
        Safe for now: e7, g7, i7, c8, g8, g9, i9, j9, e10, h10
        Loses: none
      Wall 1, turn 2, from h10: you set e14.
        Wins: d11, g13, e14, f14
        Safe for now: d12, e12
        Loses: none
      Press Enter for wall 2.

      """
  })
}

test "a rival can have more stamina than any build" with scenarios {
  setup = Setup { seed: 3, yours: :strong, rivals: :bendy, level: :hard, rival_stamina: 14 }
  with_program(() => {
    reply = setup.replies(["d7"])[0]
    (_, some(turn)) = reply.cut_text("Your rival (bendy) sets f10 ") else panic("it didn't set f10")
    expect turn.lines()[1] == "  [14] start"
    expect turn.contains("  Got it, with 2 stamina to spare.\nYou (strong) try to match it:\n")
    expect turn.contains(": f10 is out of reach.\n")
    expect turn.contains("\nYou can't match f10. Your rival takes the wall.\n")
  })
}

test "the player's own fall reads as it does without the option" with scenarios {
  setup = Setup { seed: 7, yours: :tall, rivals: :springy, rival_stamina: 10 }
  with_program(() => {
    played = setup.replies(["g9", "e14"])
    expect played == sample_duel.replies(["g9", "e14"])
    expect played[0].contains("Your rival (springy) sets g13 ")
    expect played[1].contains("Your rival (springy) sets e18 ")
    expect played[1].contains("  The easiest way takes 11 in all, and a tall climber has 10.\n")
  })
}

test "giving the rival their build's own stamina changes only two lines" with scenarios {
  set_time_limit(120s)
  setup = each(
    Setup { seed: 0, yours: :strong, rivals: :tall, level: :easy },
    Setup { seed: 1, yours: :bendy, rivals: :springy, level: :hard },
    Setup { seed: 2, yours: :tall, rivals: :strong },
    Setup { seed: 3, yours: :springy, rivals: :bendy, level: :hard },
  )
  stamina = setup.rivals.stamina
  answers = blind_answers(setup.seed)
  with_program(() => {
    usual = setup.transcript(answers)
    expect usual.contains("Press Enter to leave.")
    expect Setup { ..setup, rival_stamina: stamina }.transcript(answers)
      == usual
        .replace(stride_note, "{stride_note}In this duel, your rival has {stamina} stamina.\n")
        .replace("and a {setup.rivals.name} climber has", "and your rival has")
  })
}

test "builds still gives the chosen stamina once the duel is won" with scenarios {
  with_program(() => {
    [.., won, table] = won_duel.replies(winning_answers + ["builds"]) else panic("each has a reply")
    expect won.ends_with("\nScore: you 3, rival 0.\nYou win the duel!\nPress Enter to leave.\n")
    expect table
      == "\n{help.builds(rival_stamina: none)}\nIn this duel, your rival has 4 stamina.\n\nPress Enter to leave.\n"
  })
}
