// These tests run the real main on a simulated machine.
import server/scenarios { run_command }

fn with_program(scene: fn()) { scenarios.run(main, autostart: false, scene) }

// Returns what the program prints when it's given these lines.
fn transcript(arguments: Str, input: Str) -> Text {
  result = run_command(arguments, input: input)
  expect result.exit_code == 0 and result.stderr == ""
  result.stdout
}

test "the seed chooses the wall" with scenarios {
  with_program(() => {
    output = transcript("--seed 7", "tall\n\n")
    expect output.starts_with("MATCH MY REACH (seed 7)\n")
    expect output.contains("\n      a  b  c  d  e  f  g  h  i  j  k\n")
    expect transcript("--seed 7", "tall\n\n") == output
    expect run_command("--seed seven").exit_code == 2
  })
}

test "a player chooses two different builds, and is asked again after a mistake" with scenarios {
  with_program(() => {
    output = transcript("--seed 7", "\nshort\n  Bendy \r\nbendy\nstrong\n")
    expect output.count("That isn't one of the choices.") == 3
    expect output.contains("Choose your rival's build: tall, springy, strong. Or press Enter for ")
    expect output.contains("You're bendy, and your rival is strong.")
  })
}

test "help, builds and quit work at a prompt, and the end of input quits" with scenarios {
  with_program(() => {
    output = transcript("", "help\nbuilds\nquit\ntall\n")
    expect output.contains("One limb moves at a time.")
    expect output.count(
      "tall      200    230     150   100    100       10    1       2      3       4"
    ) == 2
    expect output.ends_with("bendy.\nYou untie and go home.\n")
    expect transcript("", "").ends_with("bendy.\nYou untie and go home.\n")
  })
}
