// Whole duels, with every line checked by the referee.
import server/scenarios
import /src/body { Build }
import /src/computer { Level }
import /src/main { with_program }
import /src/referee
import /src/wall { Spot }
import ./players { blind_answers, played_duel }
import ./samples { would_not_win, would_win }
import ./terminal { Setup }

// Plays a whole duel before the referee, and returns what was printed.
fn refereed(setup: Setup, answers: [Text]) -> Text {
  output = setup.transcript(answers)
  referee.check_duel(setup, answers, output)
  output
}

// A player who saves their tries for a wall's last turn, then tries its top half too, and reviews
// it.
fn answers_with_looks(setup: Setup) -> List<Text> {
  (_, plain) = played_duel(setup)
  var answers = List<Text>()
  for holds in plain[..plain.size - 1].split_where(answer => answer.is_empty()) {
    last = holds.last() else panic("they set a hold on each wall")
    answers.extend(holds[..holds.size - 1])
    answers.push("try {last}")
    for row in 11..=20 {
      for column in 0..11 { answers.push("try {Spot { column, row }.name()}") }
    }

    answers.extend(["try {last}", "{last}", "review", ""])
  }

  answers
}

test "a referee agrees with every line of a duel, for each pair of builds" with scenarios {
  set_time_limit(120s)
  with_program(() => {
    var printed = ""
    for yours in Build.all {
      for index, rivals in Build.all.filter(build => build != yours) {
        setup = Setup { seed: 3 * Int(yours) + index, yours, rivals, level: Level.all[index] }
        printed.add(refereed(setup, blind_answers(setup.seed)))
      }
    }

    // Between them, these duels have to end in every way, or the referee would miss a wrong one.
    endings = [
      "You can't match",
      "Your rival can't match",
      "You topped out",
      "Your rival topped out",
      "You can't climb to any",
      "Your rival can't climb to any",
      "You win the duel",
      "Your rival wins the duel",
      "too tired",
      "is out of reach",
      "so it doesn't count",
    ]

    expect endings.filter(ending => not printed.contains(ending)) == []
  })
}

test "the referee agrees with a duel whose first hold is refused" with scenarios {
  setup = Setup { seed: 1, yours: :tall, rivals: :strong, level: :hard }
  with_program(() => {
    expect refereed(setup, ["f10"] + blind_answers(setup.seed)).contains("that you can both climb")
  })
}

test "the referee agrees with duels against tired and tireless rivals" with scenarios {
  set_time_limit(120s)
  setup = each(
    Setup { seed: 34, yours: :bendy, rivals: :tall, rival_stamina: 1 },
    // This one's second wall gets a jug.
    Setup { seed: 29, yours: :strong, rivals: :tall, level: :hard, rival_stamina: 1 },
    Setup { seed: 2, yours: :tall, rivals: :bendy, level: :hard, rival_stamina: 3 },
    Setup { seed: 5, yours: :springy, rivals: :strong, level: :easy, rival_stamina: 6 },
    Setup { seed: 3, yours: :strong, rivals: :springy, level: :hard, rival_stamina: 20 },
  )
  with_program(() => {
    printed = refereed(setup, blind_answers(setup.seed))
    if setup.rival_stamina is some(stamina) and stamina < 10 {
      expect printed.contains(" in all, and your rival has {stamina}.\n")
    }
  })
}

test "the referee agrees with each try and review of a duel" with scenarios {
  set_time_limit(120s)
  setups = [
    Setup { seed: 6, yours: :strong, rivals: :bendy },
    Setup { seed: 1, yours: :tall, rivals: :strong, level: :hard },
  ]

  with_program(() => {
    printed = setups.map(setup => refereed(setup, answers_with_looks(setup))).join("")
    outcomes = [would_win, would_not_win, "no tries left", " (to "]
    expect outcomes.filter(outcome => not printed.contains(outcome)) == []
  })
}

test "the referee agrees with each try and review against a tired rival" with scenarios {
  set_time_limit(120s)
  setup = Setup { seed: 7, yours: :tall, rivals: :springy, level: :hard, rival_stamina: 6 }
  with_program(() => {
    printed = refereed(setup, answers_with_looks(setup))
    outcomes = [would_win, would_not_win, "your rival has 6.\n{would_win}"]
    expect outcomes.filter(outcome => not printed.contains(outcome)) == []
  })
}
