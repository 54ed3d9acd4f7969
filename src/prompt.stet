// Asks the player for a line at a time.
import io
import unicode
import ./body { Build }
import ./help

// The player typed "quit", or their input ended.
pub data Quit {}

// Returns the answer, trimmed and in lower case. What may be typed at any prompt is dealt with
// here. The view is what "wall" shows, and is none before the first wall.
pub fn ask(edit input: io.Reader, question: Str, view: Str?) -> Text {
  loop {
    Console.print(question)
    line = input.read_line() else fail Quit {}
    answer = unicode.trim(line.utf8_lossy()).lower_ascii()
    match answer {
      "quit" => fail Quit {}
      "help" | "?" => Console.print("\n{help.rules()}\n")
      "builds" => Console.print("\n{help.builds()}\n")
      "wall" => Console.print(view else "There's no wall yet.")
      else => return answer
    }
  }
}

// Any other answer gets the question again, so that a typo can't move the duel on.
pub fn wait_for_enter(edit input: io.Reader, question: Str, view: Str?) {
  while not ask(edit input, question, view).is_empty() {}
}

// An empty answer chooses the default, if there is one.
pub fn ask_build(edit input: io.Reader, whose: Str, choices: [Build], default: Build?) -> Build {
  claim if succeeds { choices.has(result) or default == result }

  names = choices.map(build => build.name).join(", ")
  hint = default.map(build => " Or press Enter for {build.name}.") else ""
  loop {
    answer = ask(edit input, "Choose {whose} build: {names}.{hint}", view: none)
    if answer.is_empty() and default is some(build) { return build }
    if choices.first_where(build => build.name == answer) is some(build) { return build }
    Console.print("That isn't one of the choices.")
  }
}
