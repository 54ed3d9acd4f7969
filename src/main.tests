// These tests run the real main on a simulated machine.
import server/scenarios { run_command }
import ./referee
import ./wall { Spot, generate }
import /test/pairs { builds_for }
import ./scenes/drawing { Drawing }
import ./scenes/players { blind_answers, played_duel }
import ./scenes/samples {
  hold_question, lengths_note, question_after, stride_note, would_not_win, would_win,
}
import ./scenes/terminal { Setup, is_question, replies, transcript }

pub fn with_program(scene: fn()) { scenarios.run(main, autostart: false, scene) }

test "the seed chooses the wall" with scenarios {
  with_program(() => {
    output = transcript("--seed 7", "tall\n\n")
    expect output.starts_with("MATCH MY REACH (seed 7)\n")
    expect output.contains("\n      a  b  c  d  e  f  g  h  i  j  k\n")
    expect transcript("--seed 7", "tall\n\n") == output
    expect run_command("--seed seven").exit_code == 2
  })
}

test "a fresh seed is printed, and gives the same duel again" with scenarios {
  with_program(() => {
    output = transcript("", "tall\n\n")
    (seed, _) = output.trim_prefix("MATCH MY REACH (seed ").cut(')')
    expect transcript("--seed {seed}", "tall\n\n") == output
    expect transcript("", "tall\n\n") != output
  })
}

test "the level is normal unless another is named" with scenarios {
  answers = "tall\nspringy\n{blind_answers(7).first_items(400).join("\n")}\n"
  with_program(() => {
    output = transcript("--seed 7", answers)
    for level in Level.all {
      expect (transcript("--seed 7 --level {level.name}", answers) == output) == (level == :normal)
    }

    expect run_command("--level expert").exit_code == 2
  })
}

// The first line of each attempt whose heading begins this way.
fn starts_of(heading: Str, output: Str) -> List<Text> {
  lines = output.lines()
  var starts = List<Text>()
  for index, line in lines {
    if line.starts_with(heading) { starts.push(lines[index + 1].trim()) }
  }

  starts
}

test "the rival starts each climb with the stamina that was chosen" with scenarios {
  with_program(() => {
    reply = replies("--seed 7 --level hard --rival-stamina 7", "tall\nspringy\n", ["j9"])[0]
    expect starts_of("Your rival (", reply) == ["[ 7] start", "[ 7] start"]
    expect starts_of("You (", reply) == ["[10] start", "[10] start"]
    expect reply.contains("  Got it, with 3 stamina to spare.\n\nYour rival (springy) sets g13 ")
    expect reply.contains("  Got it, with 0 stamina to spare.\nYou (tall) try to match it:\n")
    expect reply.contains("\nYou can't climb to any new hold. Your rival takes the wall.\n")
  })
}

test "the chosen stamina follows the usual table, wherever that's printed" with scenarios {
  opening = each("", "tall\n", "tall\nspringy\n", "tall\nspringy\nj9\n")
  with_program(() => {
    output = transcript("--seed 7 --level hard --rival-stamina 7", "{opening}builds\n")
    usual = help.builds(rival_stamina: none)
    expect usual.contains("\nspringy   175    200     135    75    150       10 ")
    expect output.count("\n{usual}\nIn this duel, your rival has 7 stamina.\n\n") == 2
    expect output.count("In this duel") == 2
  })
}

test "without the option, nothing follows the table" with scenarios {
  with_program(() => {
    output = transcript("--seed 7", "tall\nspringy\nbuilds\nzz\n")
    expect output.count("{lengths_note}{stride_note}\n") == 2
      and not output.contains("In this duel")
  })
}

test "the rival's holds, try and review go by the chosen stamina" with scenarios {
  with_program(() => {
    answers = ["j9", "try g13", "try e12", "e14", "review"]
    [set, too_tired, matched, won, review] = replies(
      "--seed 7 --level hard --rival-stamina 6",
      "tall\nspringy\n",
      answers,
    ) else panic("each has a reply")
    expect set.contains("  Got it, with 2 stamina to spare.\n\nYour rival (springy) sets h10 ")
    expect too_tired.contains(": too tired.\n")
    expect too_tired.contains(
      "  The easiest way takes 7 in all, and your rival has 6.\n{would_win}\n"
    )
    expect matched.contains("  Got it, with 1 stamina to spare.\n{would_not_win}\n")
    expect won.contains("\nYour rival can't climb to any new hold. You take the wall!\n")
    expect review == """
      Wall 1, turn 1, from f6: you set j9.
        Wins: none
        Safe for now: e7, g7, i7, c8, g8, g9, i9, j9, e10, h10
        Loses: none
      Wall 1, turn 2, from h10: you set e14.
        Wins: d11, g13, e14, f14
        Safe for now: d12, e12
        Loses: none
      Press Enter for wall 2.

      """
  })
}

test "a rival can have more stamina than any build" with scenarios {
  with_program(() => {
    reply = replies("--seed 3 --level hard --rival-stamina 14", "strong\nbendy\n", ["d7"])[0]
    (_, some(turn)) = reply.cut_text("Your rival (bendy) sets f10 ") else panic("it didn't set f10")
    expect turn.lines()[1] == "  [14] start"
    expect turn.contains("  Got it, with 2 stamina to spare.\nYou (strong) try to match it:\n")
    expect turn.contains(": f10 is out of reach.\n")
    expect turn.contains("\nYou can't match f10. Your rival takes the wall.\n")
  })
}

test "the player's own fall reads as it does without the option" with scenarios {
  with_program(() => {
    played = replies("--seed 7 --rival-stamina 10", "tall\nspringy\n", ["g9", "e14"])
    expect played == replies("--seed 7", "tall\nspringy\n", ["g9", "e14"])
    expect played[0].contains("Your rival (springy) sets g13 ")
    expect played[1].contains("Your rival (springy) sets e18 ")
    expect played[1].contains("  The easiest way takes 11 in all, and a tall climber has 10.\n")
  })
}

test "a stamina that isn't a whole number from 1 to 20 is a wrong option" with scenarios {
  value = each("0", "21", "-3", "7.5", "lots", "", "--seed 7", "99999999999999999999")
  with_program(() => {
    result = run_command("--rival-stamina {value}".trim(), input: "tall\nspringy\n")
    expect result.exit_code == 2 and result.stdout == ""
    expect result.stderr.lines().size == 1 and result.stderr.contains("--rival-stamina")
  })
}

test "every stamina from 1 to 20 is accepted, and --help says so" with scenarios {
  with_program(() => {
    for stamina in 1..=20 {
      expect transcript("--rival-stamina {stamina}", "")
        .contains("{stride_note}In this duel, your rival has {stamina} stamina.\n")
    }

    expect transcript("--help", "")
      .lines()
      .any(line => line.contains("--rival-stamina N") and line.contains("from 1 to 20"))
  })
}

test "a wall with no first hold for a very tired rival gets a jug" with scenarios {
  with_program(() => {
    usual = transcript("--seed 66", "strong\ntall\n")
    tired = transcript("--seed 66 --rival-stamina 1", "strong\ntall\n")
    expect tired.contains(hold_question) and not tired.contains("Score: ")
    expect Drawing(usual).at("e7") == "(=)" and Drawing(tired).at("e7") == "(U)"
    expect Drawing(tired).marked == ["e7"]
  })
}

const jug_note = "e7 has become a jug, so that this wall has a first hold.\n"

test "the player is told once of a hold that has become a jug" with scenarios {
  with_program(() => {
    [start, set, wall, taken_back] = replies(
      "--seed 66 --level hard --rival-stamina 1",
      "strong\n",
      ["tall", "e7", "wall", "undo"],
    ) else panic("each has a reply")
    expect start.contains("\n======== Wall 1 ========\n{jug_note}")
    expect [start, set, wall, taken_back].join("").count("become a jug") == 1
    expect set.contains("\nYour rival (tall) sets a9 ")
    expect Drawing(taken_back).at("e7") == "(U)" and Drawing(taken_back).marked == ["e7"]
    expect taken_back.ends_with("\n{hold_question}")

    usual = transcript("--seed 66 --level hard", "strong\ntall\n")
    expect Drawing(usual).at("e7") == "(=)" and not usual.contains("become a jug")
  })
}

test "the player is told of the jug when their rival opens the wall" with scenarios {
  with_program(() => {
    output = transcript("--seed 29 --level hard --rival-stamina 1", "strong\ntall\nc10\nh15\n\n")
    (first, some(second)) = output.cut_text("======== Wall 2 ========\n") else panic("no wall 2")
    expect first.contains("\nScore: you 1, rival 0.\n") and not first.contains("become a jug")
    expect second.starts_with("{jug_note}\nYour rival (tall) sets e7 (jug), ")
    expect second.ends_with("\n{question_after("e7")}You untie and go home.\n")
  })
}

test "a wall stays as it is if the tired rival has one first hold" with scenarios {
  with_program(() => {
    output = transcript("--seed 34 --rival-stamina 1", "bendy\ntall\n")
    expect Drawing(output).at("f7") == " O " and not output.contains("become a jug")
    expect Drawing(output).marked == ["j8"] and output.contains("|  j8: 8 left\n")
  })
}

// The spots where the drawing isn't this seed's usual first wall.
fn changed_spots(drawing: Drawing, seed: Int) -> List<Text> {
  usual = generate(seed, 1)
  spots = List.filled_by(11 * 20, index => Spot { column: index % 11, row: 1 + index / 11 })
  spots
    .filter(spot => drawing.at(spot.name())[1..2] != referee.symbol_at(usual, spot))
    .map(spot => spot.name())
}

test "a wall differs from its seed's usual one by just the hold that's named" with scenarios {
  set_time_limit(120s)
  (builds, stamina) = each(("strong\ntall\n", 1), ("bendy\nspringy\n", 1), ("tall\nbendy\n", 3))
  with_program(() => {
    var named_count = 0
    for seed in 0..100 {
      output = transcript("--seed {seed} --rival-stamina {stamina}", builds)
      named = output.lines().filter_map(
        line => line.strip_suffix(" has become a jug, so that this wall has a first hold.")
      )
      drawing = Drawing(output)
      expect changed_spots(drawing, seed) == named.map(name => "{name}")
      expect named.size <= 1 and named.all(name => drawing.at(name) == "(U)")
      named_count += named.size
    }

    if stamina == 1 { expect named_count > 0 }
  })
}

const key = "  U jug   O sloper   = crimp   . foot chip   [ ] on the route"
const turn_key = "{key}   ( ) you can set"

test "the question for a hold follows the key, and names the rival's hold" with scenarios {
  with_program(() => {
    answers = ["springy", "g9", "wall", "zz", "help", "try g18"]
    [first, second, wall, mistyped, helped, tried] =
      replies("--seed 7", "tall\n", answers) else panic("each has a reply")
    for (reply, question) in [(first, "{hold_question}"), (second, question_after("g13"))] {
      expect reply.ends_with("\n{turn_key}\n{question}")
      expect reply.lines().last_items(23)[0].starts_with(" 20 |")
    }

    expect wall == "\n{second.lines().last_items(23).join("\n")}\n"
    expect [mistyped, helped, tried].all(reply => reply.ends_with("\n{question_after("g13")}"))
  })
}

test "a blank line follows the key when a wall ends, but not after an undo" with scenarios {
  with_program(() => {
    [wall, lost, finished_wall, taken_back] = replies("--seed 7", "tall\nspringy\ng9\n", [
      "wall", "e14", "wall", "undo",
    ]) else panic("each has a reply")
    expect lost.contains("\n{key}\n\nYou can't match e18. Your rival takes the wall.\n")
    expect finished_wall.ends_with("\n{key}\n\nPress Enter for wall 2.\n")
    expect taken_back == "You take back e14.\n{wall}"
    expect taken_back.ends_with("\n{turn_key}\n{question_after("g13")}")
  })
}

// For each time that the wall is drawn for the player's turn, its lines and those up to the
// question.
fn turn_screens(output: Str) -> List<List<Text>> {
  lines = output.lines().map(line => "{line}")
  var screens = List<List<Text>>()
  for top, line in lines {
    if not line.starts_with(" 20 |") { continue }
    count = lines[top..].find_where(later => is_question(later)) else panic("it asked nothing")
    if not lines[top + count].starts_with("Press Enter ") {
      screens.push(copy lines[top..top + count + 1])
    }
  }

  screens
}

test "giving the rival their build's own stamina changes only two lines" with scenarios {
  set_time_limit(120s)
  setup = each(
    Setup { seed: 0, yours: :strong, rivals: :tall, level: :easy },
    Setup { seed: 1, yours: :bendy, rivals: :springy, level: :hard },
    Setup { seed: 2, yours: :tall, rivals: :strong },
    Setup { seed: 3, yours: :springy, rivals: :bendy, level: :hard },
  )
  stamina = setup.rivals.stamina
  answers = blind_answers(setup.seed)
  with_program(() => {
    usual = setup.transcript(answers)
    expect usual.contains("Press Enter to leave.")
    expect Setup { ..setup, rival_stamina: stamina }.transcript(answers)
      == usual
        .replace(stride_note, "{stride_note}In this duel, your rival has {stamina} stamina.\n")
        .replace("and a {setup.rivals.name} climber has", "and your rival has")
  })
}

test "every turn fits in 80 by 24, and names the rival's last hold" with scenarios {
  set_time_limit(120s)
  seed = each(0..12)
  (yours, rivals) = builds_for(seed)
  rival_stamina: Stamina? = if seed % 2 == 0 { none } else { seed }
  setup = Setup { seed, yours, rivals, level: Level.all[seed % 3], rival_stamina }
  with_program(() => {
    // The player takes one hold back, and asks for the wall after each answer.
    (turns, plain) = played_duel(setup)
    turn = turns[seed % turns.size]
    answers = plain[..turn.answer_count] + [turn.chosen, "undo"] + plain[turn.answer_count..]
    input = setup.input(answers).replace("\n", "\nwall\n")
    screens = turn_screens(transcript(setup.arguments(), input))

    // The undo brings one more turn, and so does the hold that it takes back, if the wall goes on.
    expect screens.size == 2 * (turns.size + 1) or screens.size == 2 * (turns.size + 2)
    for screen in screens {
      expect screen.size + 1 <= 24  // The answer takes a line too.
      expect screen.all(line => line.char_count() <= 80)
      if Drawing(screen.join("\n")).route()[1..].last() is some(rivals_hold) {
        expect screen.any(line => line.contains("Your rival set {rivals_hold}."))
      }
    }
  })
}
