// The words that work at every prompt, and how an answer is read.
import server/scenarios
import /src/help
import /src/main { with_program }
import ./drawing { Drawing }
import ./samples {
  hold_question, last_wall_review, losing_answers, lost_duel, sample_duel, sample_review,
}
import ./terminal { replies, transcript }

// What a word that help offers should print, after this much of a duel.
fn reply_to(word: Str, so_far: Str) -> Text {
  below_key = if so_far.ends_with(hold_question) { "" } else { "\n" }
  match word {
    "help" => "\n{help.rules()}\n\n"
    "builds" => "\n{help.builds(rival_stamina: none)}\n\n"
    "wall" => so_far.split_text("\n\n")
        .filter(block => block.starts_with(" 20 |"))
        .last()
        .map(block => "\n{block.lines().first_items(22).join("\n")}\n{below_key}")
      else "There's no wall yet.\n"
    "try" if so_far.ends_with(hold_question) => {
      example = Drawing(reply_to("wall", so_far)).marked
          .min_by(name => (name.size, name[1..], name[..1]))
        else panic("the player has a hold to set")
      "Type a hold's name, such as {example}. Or: try, undo, review, wall, builds, help, quit.\n"
    }
    "try" => "You can only try a hold on your turn to set.\n"
    "undo" => "There's nothing to take back.\n"
    "review" if so_far.contains("= Wall 3 =") => last_wall_review
    "review" if so_far.contains("\nScore: ") => sample_review
    "review" => "No wall has finished yet.\n"
    else => panic("help offers {word}, so this test has to say what it does")
  }
}

fn has_set_on_this_wall(so_far: Str) -> Bool {
  so_far.split_text("======== Wall ").last() is some(wall) and wall.contains("(tall) set ")
}

test "help, builds and quit work at a prompt, and the end of input quits" with scenarios {
  with_program(() => {
    output = transcript("", "help\nbuilds\nquit\ntall\n")
    expect output.contains("One limb moves at a time.")
    expect output.count(
      "tall      200    230     150   100    100       10    1       2      3       4"
    ) == 2
    expect output.ends_with("bendy.\nYou untie and go home.\n")
    expect transcript("", "").ends_with("bendy.\nYou untie and go home.\n")
  })
}

test "help and quit work at every prompt of a duel" with scenarios {
  arguments = sample_duel.arguments()
  answers = each(
    "tall\n",
    sample_duel.input([]),
    sample_duel.input([" G9 "]),
    sample_duel.input(["g9", "e14"]),
  )
  with_program(() => {
    output = transcript(arguments, answers)
    expect transcript(arguments, "{answers} QUIT \ne14\n") == output

    so_far = output.strip_suffix("You untie and go home.\n") else panic("it didn't say goodbye")
    question = so_far.lines().last() else panic("it asked nothing")
    expect transcript(arguments, "{answers}Help\n")
      == "{so_far}\n{help.rules()}\n\n{question}\nYou untie and go home.\n"
  })
}

test "every word that help offers works at every prompt, and uses up no answer" with scenarios {
  set_time_limit(120s)
  (_, some(offered)) = help.rules().cut_text("Or: ") else panic("help offers nothing")
  word = each(offered.trim_suffix(".").split_text(", ").list())

  // These go through each kind of question, both as it's first asked and after a mistake.
  lost = lost_duel.input(losing_answers)
  (arguments, answers, first_count) = each(
    (sample_duel.arguments(), "short\ntall\ntall\nspringy\nzz\ng9\na1\ne14\nzz\n\n", 0),
    (lost_duel.arguments(), "{lost}zz\n", lost.lines().size),
  )
  lines = answers.lines().map(answer => "{answer}\n")
  with_program(() => {
    plain = transcript(arguments, answers)
    for count in first_count..=lines.size {
      before = lines[..count].join("")
      stopped = transcript(arguments, before)
      so_far = stopped.trim_suffix("You untie and go home.\n")
      question = so_far.lines().last() else panic("it asked nothing")

      output = transcript(arguments, "{before}{word}\n{lines[count..].join("")}")
      if word == "quit" {
        expect output == stopped
      } else if word == "undo" and has_set_on_this_wall(so_far) {
        expect output.starts_with("{so_far}You take back ")
      } else {
        expect output == "{so_far}{reply_to(word, so_far)}{question}\n{plain[so_far.size..]}"
      }
    }
  })
}

test "a mistyped hold is answered with every word that help offers" with scenarios {
  with_program(() => {
    expect sample_duel.replies(["zz"])[0] == """
      Type a hold's name, such as e7. Or: try, undo, review, wall, builds, help, quit.
      Which hold do you set?

      """
  })
}

test "any kind of space around an answer is ignored" with scenarios {
  space = each("\t", "\u{a0}", "\u{202f}", "\u{3000}")
  answers = ["tall", "", "g9", "help", "quit"]
  with_program(() => {
    expect transcript("--seed 7", answers.map(answer => "{space}{answer}{space}\n").join(""))
      == transcript("--seed 7", answers.join("\n"))
  })
}

test "before the first wall, wall says that there's none yet" with scenarios {
  with_program(() => {
    output = transcript("--seed 1", "wall\ntall\nwall\nstrong\n")
    expect output.contains("""
      Choose your build: tall, springy, strong, bendy.
      There's no wall yet.
      Choose your build: tall, springy, strong, bendy.
      Choose your rival's build: springy, strong, bendy. Or press Enter for bendy.
      There's no wall yet.
      Choose your rival's build: springy, strong, bendy. Or press Enter for bendy.
      You're tall, and your rival is strong. The first to 3 walls wins.
      """)
    expect Drawing(output).marked == ["b9", "c9", "f9", "d8", "j8", "c7", "d7", "e7"]
  })
}

test "between walls, wall shows the finished one again" with scenarios {
  with_program(() => {
    [first, reply, second] = lost_duel.replies(["d10", "wall", ""]) else panic("each has a reply")
    question = "Press Enter for wall 2.\n"
    again = reply.strip_suffix(question) else panic("it didn't ask again")
    expect first.contains("{again}You can't match a14. ") and first.ends_with(question)
    expect Drawing(again).route() == ["f6", "d10", "a14"]
    expect not again.contains("(")
    expect second.starts_with("\n======== Wall 2 ========\n")
  })
}

test "only Enter starts the next wall" with scenarios {
  typo = each("reveiw", "g9", "y")
  with_program(() => {
    expect sample_duel.transcript(["g9", "e14", "{typo}", " "])
      .contains("Press Enter for wall 2.\nPress Enter for wall 2.\n\n======== Wall 2 ========\n")
  })
}

test "after the duel's result, Enter does what quit does" with scenarios {
  leave: List<Text> = each(["", "help"], ["quit", "help"], [])
  with_program(() => {
    expect lost_duel.transcript(losing_answers + ["reveiw"] + leave).ends_with("""
      Your rival wins the duel.
      Press Enter to leave.
      Press Enter to leave.
      You untie and go home.

      """)
  })
}

test "a question mark prints just what help does" with scenarios {
  earlier = each("", "tall\n", sample_duel.input([]), sample_duel.input(["g9", "e14"]))
  with_program(() => {
    [asked, helped] =
      replies(sample_duel.arguments(), earlier, ["?", "help"]) else panic("each has a reply")
    expect asked == helped and asked.starts_with("\n{help.rules()}\n\n")
  })
}
