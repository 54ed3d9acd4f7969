// How a turn is laid out, so that it fits in a terminal.
import server/scenarios
import /src/body { Stamina }
import /src/computer { Level }
import /src/main { with_program }
import /test/pairs { builds_for }
import ./drawing { Drawing }
import ./players { played_duel }
import ./samples { hold_question, question_after, sample_duel }
import ./terminal { Setup, is_question, transcript }

const key = "  U jug   O sloper   = crimp   . foot chip   [ ] on the route"
const turn_key = "{key}   ( ) you can set"

test "the question for a hold follows the key, and names the rival's hold" with scenarios {
  with_program(() => {
    first = sample_duel.start()
    answers = ["g9", "wall", "zz", "help", "try g18"]
    [second, wall, mistyped, helped, tried] =
      sample_duel.replies(answers) else panic("each has a reply")
    for (reply, question) in [(first, "{hold_question}"), (second, question_after("g13"))] {
      expect reply.ends_with("\n{turn_key}\n{question}")
      expect reply.lines().last_items(23)[0].starts_with(" 20 |")
    }

    expect wall == "\n{second.lines().last_items(23).join("\n")}\n"
    expect [mistyped, helped, tried].all(reply => reply.ends_with("\n{question_after("g13")}"))
  })
}

test "a blank line follows the key when a wall ends, but not after an undo" with scenarios {
  with_program(() => {
    [wall, lost, finished_wall, taken_back] = sample_duel.replies(
      ["wall", "e14", "wall", "undo"],
      after: ["g9"],
    ) else panic("each has a reply")
    expect lost.contains("\n{key}\n\nYou can't match e18. Your rival takes the wall.\n")
    expect finished_wall.ends_with("\n{key}\n\nPress Enter for wall 2.\n")
    expect taken_back == "You take back e14.\n{wall}"
    expect taken_back.ends_with("\n{turn_key}\n{question_after("g13")}")
  })
}

// For each time that the wall is drawn for the player's turn, its lines and those up to the
// question.
fn turn_screens(output: Str) -> List<List<Text>> {
  lines = output.lines().map(line => "{line}")
  var screens = List<List<Text>>()
  for top, line in lines {
    if not line.starts_with(" 20 |") { continue }
    count = lines[top..].find_where(later => is_question(later)) else panic("it asked nothing")
    if not lines[top + count].starts_with("Press Enter ") {
      screens.push(copy lines[top..top + count + 1])
    }
  }

  screens
}

test "every turn fits in 80 by 24, and names the rival's last hold" with scenarios {
  set_time_limit(120s)
  seed = each(0..12)
  (yours, rivals) = builds_for(seed)
  rival_stamina: Stamina? = if seed % 2 == 0 { none } else { seed }
  setup = Setup { seed, yours, rivals, level: Level.all[seed % 3], rival_stamina }
  with_program(() => {
    // The player takes one hold back, and asks for the wall after each answer.
    (turns, plain) = played_duel(setup)
    turn = turns[seed % turns.size]
    answers = plain[..turn.answer_count] + [turn.chosen, "undo"] + plain[turn.answer_count..]
    input = setup.input(answers).replace("\n", "\nwall\n")
    screens = turn_screens(transcript(setup.arguments(), input))

    // The undo brings one more turn, and so does the hold that it takes back, if the wall goes on.
    expect screens.size == 2 * (turns.size + 1) or screens.size == 2 * (turns.size + 2)
    for screen in screens {
      expect screen.size + 1 <= 24  // The answer takes a line too.
      expect screen.all(line => line.char_count() <= 80)
      if Drawing(screen.join("\n")).route()[1..].last() is some(rivals_hold) {
        expect screen.any(line => line.contains("Your rival set {rivals_hold}."))
      }
    }
  })
}
