// The program prints README.md's rules, table and samples, which these tests read from it.
import server/scenarios
import /src/main { with_program }
import ./samples { sample_duel, stride_note }
import ./terminal { transcript }

const readme: Str = embed "../../README.md"

fn on_one_line(text: Str) -> Text { text.words().list().join(" ") }

test "help gives the rules on crossing, the top row and the first hold" with scenarios {
  rule = each(
    "Hands may cross by one column, and feet not at all.",
    "A hold on the top row wins the wall, even if it's matched.",
    "A wall's first hold has to be one that you can both climb.",
  )
  with_program(() => { expect on_one_line(transcript("", "help\n")).contains(rule) })
}

test "help gives every rule that README.md lists" with scenarios {
  heading = each("## The rules", "## Try, undo and review")
  section = readme.split_text("\n\n").first_where(block => block.starts_with("{heading}\n"))
    else panic("README.md has no rules")
  listed = on_one_line(section.trim_prefix(heading).replace("\n- ", " ").replace("`", ""))
  rules = listed.trim_suffix(".").split_text(". ").list()
  with_program(() => {
    printed = on_one_line(transcript("", "help\n"))
    expect rules.filter(rule => not printed.contains("{rule}.")) == []
  })
}

test "the builds are printed with README.md's numbers" with scenarios {
  name = each("build", "tall", "springy", "strong", "bendy")
  rows =
    readme.lines().map(line => line.lower_ascii()).filter(line => line.starts_with("| {name} "))
  expect rows.size == 1
  cells = rows[0].replace("|", " ")
  with_program(() => {
    expect transcript("", "").lines().any(line => line.words().list() == cells.words().list())
  })
}

expect readme.contains(stride_note)

test "README.md's sample is what the program prints" with scenarios {
  start = each("     20 |", "    Your rival", "    Wall 1")
  sample = readme.split_text("\n\n").first_where(block => block.starts_with(start))
    else panic("README.md has no sample")
  with_program(() => {
    output = sample_duel.transcript(["g9", "e14", "review"])
    expect output.contains(sample.lines().map(line => line[4..]).join("\n"))
  })
}

test "README.md's commands run, and the first is the sample's" with scenarios {
  commands = readme.lines().filter_map(line => line.strip_prefix("    tmp/main "))
  expect commands.first() == sample_duel.arguments()
  with_program(() => {
    for arguments in commands {
      expect transcript(arguments, sample_duel.input([])).contains("\nWhich hold do you set?\n")
    }
  })
}
