// These tests run the real main on a simulated machine.
import server/scenarios { run_command }
import ./referee
import ./wall { Spot, generate }
import ./scenes/drawing { Drawing }
import ./scenes/players { blind_answers }
import ./scenes/samples { hold_question, question_after, stride_note }
import ./scenes/terminal { replies, transcript }

pub fn with_program(scene: fn()) { scenarios.run(main, autostart: false, scene) }

test "the seed chooses the wall" with scenarios {
  with_program(() => {
    output = transcript("--seed 7", "tall\n\n")
    expect output.starts_with("MATCH MY REACH (seed 7)\n")
    expect output.contains("\n      a  b  c  d  e  f  g  h  i  j  k\n")
    expect transcript("--seed 7", "tall\n\n") == output
    expect run_command("--seed seven").exit_code == 2
  })
}

test "a fresh seed is printed, and gives the same duel again" with scenarios {
  with_program(() => {
    output = transcript("", "tall\n\n")
    (seed, _) = output.trim_prefix("MATCH MY REACH (seed ").cut(')')
    expect transcript("--seed {seed}", "tall\n\n") == output
    expect transcript("", "tall\n\n") != output
  })
}

test "the level is normal unless another is named" with scenarios {
  answers = "tall\nspringy\n{blind_answers(7).first_items(400).join("\n")}\n"
  with_program(() => {
    output = transcript("--seed 7", answers)
    for level in Level.all {
      expect (transcript("--seed 7 --level {level.name}", answers) == output) == (level == :normal)
    }

    expect run_command("--level expert").exit_code == 2
  })
}

test "a stamina that isn't a whole number from 1 to 20 is a wrong option" with scenarios {
  value = each("0", "21", "-3", "7.5", "lots", "", "--seed 7", "99999999999999999999")
  with_program(() => {
    result = run_command("--rival-stamina {value}".trim(), input: "tall\nspringy\n")
    expect result.exit_code == 2 and result.stdout == ""
    expect result.stderr.lines().size == 1 and result.stderr.contains("--rival-stamina")
  })
}

test "every stamina from 1 to 20 is accepted, and --help says so" with scenarios {
  with_program(() => {
    for stamina in 1..=20 {
      expect transcript("--rival-stamina {stamina}", "")
        .contains("{stride_note}In this duel, your rival has {stamina} stamina.\n")
    }

    expect transcript("--help", "")
      .lines()
      .any(line => line.contains("--rival-stamina N") and line.contains("from 1 to 20"))
  })
}

test "a wall with no first hold for a very tired rival gets a jug" with scenarios {
  with_program(() => {
    usual = transcript("--seed 66", "strong\ntall\n")
    tired = transcript("--seed 66 --rival-stamina 1", "strong\ntall\n")
    expect tired.contains(hold_question) and not tired.contains("Score: ")
    expect Drawing(usual).at("e7") == "(=)" and Drawing(tired).at("e7") == "(U)"
    expect Drawing(tired).marked == ["e7"]
  })
}

const jug_note = "e7 has become a jug, so that this wall has a first hold.\n"

test "the player is told once of a hold that has become a jug" with scenarios {
  with_program(() => {
    [start, set, wall, taken_back] = replies(
      "--seed 66 --level hard --rival-stamina 1",
      "strong\n",
      ["tall", "e7", "wall", "undo"],
    ) else panic("each has a reply")
    expect start.contains("\n======== Wall 1 ========\n{jug_note}")
    expect [start, set, wall, taken_back].join("").count("become a jug") == 1
    expect set.contains("\nYour rival (tall) sets a9 ")
    expect Drawing(taken_back).at("e7") == "(U)" and Drawing(taken_back).marked == ["e7"]
    expect taken_back.ends_with("\n{hold_question}")

    usual = transcript("--seed 66 --level hard", "strong\ntall\n")
    expect Drawing(usual).at("e7") == "(=)" and not usual.contains("become a jug")
  })
}

test "the player is told of the jug when their rival opens the wall" with scenarios {
  with_program(() => {
    output = transcript("--seed 29 --level hard --rival-stamina 1", "strong\ntall\nc10\nh15\n\n")
    (first, some(second)) = output.cut_text("======== Wall 2 ========\n") else panic("no wall 2")
    expect first.contains("\nScore: you 1, rival 0.\n") and not first.contains("become a jug")
    expect second.starts_with("{jug_note}\nYour rival (tall) sets e7 (jug), ")
    expect second.ends_with("\n{question_after("e7")}You untie and go home.\n")
  })
}

test "a wall stays as it is if the tired rival has one first hold" with scenarios {
  with_program(() => {
    output = transcript("--seed 34 --rival-stamina 1", "bendy\ntall\n")
    expect Drawing(output).at("f7") == " O " and not output.contains("become a jug")
    expect Drawing(output).marked == ["j8"] and output.contains("|  j8: 8 left\n")
  })
}

// The spots where the drawing isn't this seed's usual first wall.
fn changed_spots(drawing: Drawing, seed: Int) -> List<Text> {
  usual = generate(seed, 1)
  spots = List.filled_by(11 * 20, index => Spot { column: index % 11, row: 1 + index / 11 })
  spots
    .filter(spot => drawing.at(spot.name())[1..2] != referee.symbol_at(usual, spot))
    .map(spot => spot.name())
}

test "a wall differs from its seed's usual one by just the hold that's named" with scenarios {
  set_time_limit(120s)
  (builds, stamina) = each(("strong\ntall\n", 1), ("bendy\nspringy\n", 1), ("tall\nbendy\n", 3))
  with_program(() => {
    var named_count = 0
    for seed in 0..100 {
      output = transcript("--seed {seed} --rival-stamina {stamina}", builds)
      named = output.lines().filter_map(
        line => line.strip_suffix(" has become a jug, so that this wall has a first hold.")
      )
      drawing = Drawing(output)
      expect changed_spots(drawing, seed) == named.map(name => "{name}")
      expect named.size <= 1 and named.all(name => drawing.at(name) == "(U)")
      named_count += named.size
    }

    if stamina == 1 { expect named_count > 0 }
  })
}
