// Choosing the builds, and the table that describes them.
import server/scenarios
import /src/main { with_program }
import ./samples { lengths_note, stride_note }
import ./terminal { Setup, transcript }

test "Enter accepts the rival that the seed suggests" with scenarios {
  with_program(() => {
    var suggested = Set<Text>()
    for seed in 0..12 {
      output = transcript("--seed {seed}", "strong\n\n")
      (_, some(rest)) = output.cut_text("Or press Enter for ") else panic("there's no suggestion")
      (name, _) = rest.cut('.')
      expect rest.starts_with("{name}.\nYou're strong, and your rival is {name}. ")
      suggested.add(name)
    }

    expect suggested.keys().sorted() == ["bendy", "springy", "tall"]
  })
}

test "a player chooses two different builds, and is asked again after a mistake" with scenarios {
  with_program(() => {
    output = transcript("--seed 7", "\nshort\n  Bendy \r\nbendy\nstrong\n")
    expect output.count("That isn't one of the choices.") == 3
    expect output.contains("Choose your rival's build: tall, springy, strong. Or press Enter for ")
    expect output.contains("You're bendy, and your rival is strong. ")
  })
}

test "a bendy climber reaches a hold that's 183 cm from their foot" with scenarios {
  setup = Setup { seed: 13, yours: :bendy, rivals: :tall }
  with_program(() => {
    expect setup.start().contains("  i10: 8 left")
    expect setup.replies(["i10"])[0].starts_with("\nYou (bendy) set i10 ")
  })
}

test "the table doesn't sell bendy by its stride, and says why" with scenarios {
  with_program(() => {
    output = transcript("--seed 7 --rival-stamina 7", "builds\n")
    expect output.count("\nbendy    steps high, and likes slopers\n") == 2
    expect output.count(
      "\nbendy     160    190     175    50    100        9    1       1      4       5\n"
    ) == 2
    expect output.count("{lengths_note}{stride_note}In this duel, your rival has 7 stamina.\n") == 2
  })
}
