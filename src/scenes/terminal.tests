// The tests in this folder run the real main on a simulated machine, with a file for each feature.
// These helpers type at it, and return what it prints.
import server/scenarios { run_command }
import /src/body { Build, Stamina }
import /src/computer { Level }

// Returns what the program prints when it's given these lines. A test that's past the choice of
// builds uses a Setup instead.
pub fn transcript(arguments: Str, input: Str) -> Text {
  result = run_command(arguments, input: input)
  expect result.exit_code == 0 and result.stderr == ""
  result.stdout
}

pub fn is_question(line: Str) -> Bool {
  line.starts_with("Choose ") or line.starts_with("Press Enter ") or line.ends_with(" set?")
}

// Types the earlier lines and then these answers. Returns what each answer prints, up to and
// including the next question.
pub fn replies(arguments: Str, earlier: Str, answers: [Str]) -> List<Text> {
  output = transcript(arguments, "{earlier}{answers.join("\n")}\n")
  var found = List<Text>(), reply = ""
  for line in output.lines() {
    reply.add("{line}\n")
    if is_question(line) { found.push(replace(edit reply, "")) }
  }

  expect found.size == 1 + earlier.lines().size + answers.size
  copy found.last_items(answers.size)
}

// All that's chosen before the first wall. Its methods take the answers from there on.
pub data Setup {
  seed: Int,
  yours: Build,
  rivals: Build,
  level: Level = :normal,
  rival_stamina: Stamina? = none,
}

// An option that has its default value is left out.
pub fn Setup.arguments(self) -> Text {
  level = if @level == :normal { "" } else { " --level {@level.name}" }
  stamina = @rival_stamina.map(chosen => " --rival-stamina {chosen}") else ""
  "--seed {@seed}{level}{stamina}"
}

// The lines that choose the builds, and then give these answers.
pub fn Setup.input(self, answers: [Str]) -> Text {
  "{@yours.name}\n{@rivals.name}\n{answers.map(answer => "{answer}\n").join("")}"
}

pub fn Setup.transcript(self, answers: [Str]) -> Text { transcript(@arguments(), @input(answers)) }

pub fn Setup.replies(self, answers: [Str], after: [Str] = []) -> List<Text> {
  replies(@arguments(), @input(after), answers)
}

// What's printed once the builds are chosen, up to and including the next question.
pub fn Setup.start(self) -> Text { replies(@arguments(), "{@yours.name}\n", [@rivals.name])[0] }
