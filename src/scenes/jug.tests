// The hold that becomes a jug, when a tired rival could climb no first hold.
import server/scenarios
import /src/body { Build }
import /src/main { with_program }
import /src/referee
import /src/wall { Spot, generate }
import ./drawing { Drawing }
import ./samples { hold_question, question_after }
import ./terminal { Setup }

fn jug_note(name: Str) -> Text {
  "{name} has become a jug, so that this wall has a first hold.\n"
}

test "the player is told once of a hold that has become a jug" with scenarios {
  setup = Setup { seed: 66, yours: :strong, rivals: :tall, level: :hard, rival_stamina: 1 }
  with_program(() => {
    start = setup.start()
    [set, wall, taken_back] = setup.replies(["e7", "wall", "undo"]) else panic("each has a reply")
    expect start.contains("\n======== Wall 1 ========\n{jug_note("e7")}")
    expect start.ends_with(hold_question) and not start.contains("Score: ")
    expect [start, set, wall, taken_back].join("").count("become a jug") == 1
    expect set.contains("\nYour rival (tall) sets a9 ")
    for drawing in [Drawing(start), Drawing(taken_back)] {
      expect drawing.at("e7") == "(U)" and drawing.marked == ["e7"]
    }

    expect taken_back.ends_with("\n{hold_question}")

    usual = Setup { ..setup, rival_stamina: none }.start()
    expect Drawing(usual).at("e7") == "(=)" and not usual.contains("become a jug")
  })
}

test "the player is told of the jug when their rival opens the wall" with scenarios {
  setup = Setup { seed: 29, yours: :strong, rivals: :tall, level: :hard, rival_stamina: 1 }
  with_program(() => {
    output = setup.transcript(["c10", "h15", ""])
    (first, some(second)) = output.cut_text("======== Wall 2 ========\n") else panic("no wall 2")
    expect first.contains("\nScore: you 1, rival 0.\n") and not first.contains("become a jug")
    expect second.starts_with("{jug_note("e7")}\nYour rival (tall) sets e7 (jug), ")
    expect second.ends_with("\n{question_after("e7")}You untie and go home.\n")
  })
}

test "the jug is one of d7 to h7, and never a hold further out" with scenarios {
  setup = Setup { seed: 560, yours: :strong, rivals: :tall, rival_stamina: 1 }
  with_program(() => {
    start = setup.start()
    drawing = Drawing(start)
    expect start.contains("\n======== Wall 1 ========\n{jug_note("h7")}")
    expect drawing.marked == ["h7"] and start.contains("|  h7: 9 left\n")
    expect drawing.at("h7") == "(U)" and drawing.at("c7") == " = "
    expect Drawing(Setup { ..setup, rival_stamina: none }.start()).at("h7") == "(O)"
  })
}

test "of two holds that could become the jug, only the left one does" with scenarios {
  setup = Setup { seed: 224, yours: :strong, rivals: :tall, rival_stamina: 1 }
  with_program(() => {
    usual = Drawing(Setup { ..setup, rival_stamina: none }.start())
    expect usual.at("d7") == "(O)" and usual.at("e7") == "(O)"

    start = setup.start()
    drawing = Drawing(start)
    expect start.contains("\n======== Wall 1 ========\n{jug_note("d7")}")
    expect drawing.at("d7") == "(U)" and drawing.at("e7") == " O " and drawing.marked == ["d7"]
  })
}

test "review goes by the wall with its jug" with scenarios {
  setup = Setup { seed: 66, yours: :strong, rivals: :tall, level: :hard, rival_stamina: 1 }
  with_program(() => {
    [_, won, review] = setup.replies(["e7", "c13", "review"]) else panic("each has a reply")
    expect won.contains(" You take the wall!\nScore: you 1, rival 0.\n")
    expect review == """
      Wall 1, turn 1, from f6: you set e7.
        Wins: none
        Safe for now: e7
        Loses: none
      Wall 1, turn 2, from a9: you set c13.
        Wins: c10, d10, e10, e11, c12, e12, c13
        Safe for now: none
        Loses: none
      Press Enter for wall 2.

      """
  })
}

test "a wall stays as it is if the tired rival has one first hold" with scenarios {
  setup = Setup { seed: 34, yours: :bendy, rivals: :tall, rival_stamina: 1 }
  with_program(() => {
    output = setup.transcript([])
    expect Drawing(output).at("f7") == " O " and not output.contains("become a jug")
    expect Drawing(output).marked == ["j8"] and output.contains("|  j8: 8 left\n")
  })
}

// The spots where the drawing isn't this seed's usual first wall.
fn changed_spots(drawing: Drawing, seed: Int) -> List<Text> {
  usual = generate(seed, 1)
  spots = List.filled_by(11 * 20, index => Spot { column: index % 11, row: 1 + index / 11 })
  spots
    .filter(spot => drawing.at(spot.name())[1..2] != referee.symbol_at(usual, spot))
    .map(spot => spot.name())
}

test "a wall differs from its seed's usual one by just the hold that's named" with scenarios {
  set_time_limit(120s)
  (yours, rivals, stamina) = each(
    (Build.strong, Build.tall, 1),
    (Build.bendy, Build.springy, 1),
    (Build.tall, Build.bendy, 3),
  )
  with_program(() => {
    var named_count = 0
    for seed in 0..100 {
      output = Setup { seed, yours, rivals, rival_stamina: stamina }.transcript([])
      named = output.lines().filter_map(
        line => line.strip_suffix(" has become a jug, so that this wall has a first hold.")
      )
      drawing = Drawing(output)
      expect changed_spots(drawing, seed) == named.map(name => "{name}")
      expect named.size <= 1 and named.all(name => drawing.at(name) == "(U)")
      named_count += named.size
    }

    if stamina == 1 { expect named_count > 0 }
  })
}
