// These are the tests of the command line. Those of each other feature are in scenes/.
import server/scenarios { run_command }
import ./scenes/drawing { Drawing }
import ./scenes/players { blind_answers }
import ./scenes/samples { sample_duel, stride_note }
import ./scenes/terminal { transcript }

// Installs the real main on a simulated machine, for the scene to run.
pub fn with_program(scene: fn()) { scenarios.run(main, autostart: false, scene) }

test "the seed chooses the wall" with scenarios {
  with_program(() => {
    output = transcript("--seed 7", "tall\n\n")
    expect output.starts_with("MATCH MY REACH (seed 7)\n")
    expect output.contains("\n      a  b  c  d  e  f  g  h  i  j  k\n")
    expect transcript("--seed 7", "tall\n\n") == output
    expect run_command("--seed seven").exit_code == 2
  })
}

test "a negative seed has walls of its own" with scenarios {
  with_program(() => {
    output = transcript("--seed -5", "tall\n\n")
    expect output.starts_with("MATCH MY REACH (seed -5)\n")
    expect output.contains("\nYou're tall, and your rival is strong. ")

    marked = Drawing(output).marked
    expect marked == ["f10", "b9", "d9", "i9", "b8", "d8", "g8", "c7", "h7"]
    expect marked != Drawing(transcript("--seed 5", "tall\n\n")).marked
  })
}

test "a fresh seed is printed, and gives the same duel again" with scenarios {
  with_program(() => {
    output = transcript("", "tall\n\n")
    (seed, _) = output.trim_prefix("MATCH MY REACH (seed ").cut(')')
    expect transcript("--seed {seed}", "tall\n\n") == output
    expect transcript("", "tall\n\n") != output
  })
}

test "the level is normal unless another is named" with scenarios {
  answers = sample_duel.input(blind_answers(7).first_items(400))
  with_program(() => {
    output = transcript("--seed 7", answers)
    for level in Level.all {
      expect (transcript("--seed 7 --level {level.name}", answers) == output) == (level == :normal)
    }

    expect run_command("--level expert").exit_code == 2
  })
}

test "a stamina that isn't a whole number from 1 to 20 is a wrong option" with scenarios {
  value = each("0", "21", "-3", "7.5", "lots", "", "--seed 7", "99999999999999999999")
  with_program(() => {
    result = run_command("--rival-stamina {value}".trim(), input: "tall\nspringy\n")
    expect result.exit_code == 2 and result.stdout == ""
    expect result.stderr.lines().size == 1 and result.stderr.contains("--rival-stamina")
  })
}

test "every stamina from 1 to 20 is accepted, and --help says so" with scenarios {
  with_program(() => {
    for stamina in 1..=20 {
      expect transcript("--rival-stamina {stamina}", "")
        .contains("{stride_note}In this duel, your rival has {stamina} stamina.\n")
    }

    expect transcript("--help", "")
      .lines()
      .any(line => line.contains("--rival-stamina N") and line.contains("from 1 to 20"))
  })
}
