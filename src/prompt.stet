// Asks the player for a line at a time.
import io
import unicode
import ./body { Build }
import ./help
import ./history { UndoRefusal }
import ./review

// The player typed "quit", or their input ended.
pub data Quit {}

// An answer whose meaning depends on how far the duel has got. Its text is trimmed and in lower
// case.
pub type Answer = enter | undo | review | try_hold(name: Text) | other(Text)

pub const not_your_turn = "You can only try a hold on your turn to set."

// It keeps the table of builds and the last wall that it showed, so that the player can see either
// again at any question.
pub type Prompt { input: io.Reader, builds_table: Text, last_wall: Text? = none }

pub fn Prompt.new(take input: io.Reader, take builds_table: Text) -> Prompt {
  Prompt { input, builds_table }
}

pub fn Prompt.show_builds(self) { Console.print("\n{@builds_table}\n") }

pub fn Prompt.show_wall(edit self, take picture: Text) {
  Console.print(picture)
  @last_wall = picture
}

// What means the same at every question is dealt with here.
pub fn Prompt.ask(edit self, question: Str) -> Answer {
  loop {
    Console.print(question)
    line = @input.read_line() else fail Quit {}
    answer = unicode.trim(line.utf8_lossy()).lower_ascii()
    match answer {
      "quit" => fail Quit {}
      "help" | "?" => Console.print("\n{help.rules()}\n")
      "builds" => @show_builds()
      "wall" => Console.print(@last_wall else "There's no wall yet.")
      "review" => return :review
      "undo" => return :undo
      "" => return :enter
      else => return if hold_to_try(answer) is some(name) {
        :try_hold(name)
      } else {
        :other(answer)
      }
    }
  }
}

// Returns what follows the word "try", which may be nothing. It has to be a word of its own, so
// "tryg9" isn't a try.
fn hold_to_try(answer: Str) -> Str? {
  rest = try answer.strip_prefix("try")
  name = unicode.trim(rest)

  // The answer has no space at its end, so any that was trimmed came right after "try".
  has_space_before_name = name != rest
  if rest.is_empty() or has_space_before_name { name } else { none }
}

// An empty answer chooses the default, if there is one.
pub fn Prompt.ask_build(edit self, whose: Str, choices: [Build], default: Build? = none) -> Build {
  claim if succeeds { choices.has(result) or default == result }

  names = choices.map(build => build.name).join(", ")
  hint = default.map(build => " Or press Enter for {build.name}.") else ""
  question = "Choose {whose} build: {names}.{hint}"
  loop {
    match @ask(question) {
      :enter if default is some(build) => return build
      :other(name) if choices.first_where(choice => choice.name == name) is some(build) =>
        return build
      :enter | :other(_) => Console.print("That isn't one of the choices.")
      :undo => Console.print(UndoRefusal.no_hold.message)
      :review => Console.print(review.nothing_finished)
      :try_hold(_) => Console.print(not_your_turn)
    }
  }
}
