// Asks the player for a line at a time.
import io
import unicode
import ./body { Build, Stamina }
import ./help
import ./history { UndoRefusal }
import ./review
import ./round { Round }

// The player typed "quit", or their input ended.
pub data Quit {}

// An answer whose meaning depends on the question. Its text is trimmed and in lower case.
pub type Answer = enter | undo | try_hold(name: Text) | other(Text)

const not_your_turn = "You can only try a hold on your turn to set."

// What means the same at every prompt is dealt with here. The view is what "wall" shows, and is
// none before the first wall. "review" goes through the last of the finished walls.
pub fn ask(
  edit input: io.Reader,
  question: Str,
  view: Str?,
  finished: [Round],
  rival_stamina: Stamina?,
) -> Answer {
  loop {
    Console.print(question)
    line = input.read_line() else fail Quit {}
    answer = unicode.trim(line.utf8_lossy()).lower_ascii()
    match answer {
      "quit" => fail Quit {}
      "help" | "?" => Console.print("\n{help.rules()}\n")
      "builds" => Console.print("\n{help.builds(rival_stamina)}\n")
      "wall" => Console.print(view else "There's no wall yet.")
      "review" => Console.print(review.tell(finished))
      "undo" => return :undo
      "" => return :enter
      else => return if hold_to_try(answer) is some(name) {
        :try_hold(name)
      } else {
        :other(answer)
      }
    }
  }
}

// Returns what follows the word "try", which may be nothing.
fn hold_to_try(answer: Str) -> Str? {
  rest = try answer.strip_prefix("try")
  name = unicode.trim(rest)
  if rest.is_empty() or name != rest { name } else { none }
}

pub type AfterWall = go_on | undo

// An unknown answer gets the question again, so that a typo can't move the duel on.
pub fn ask_after_wall(
  edit input: io.Reader,
  question: Str,
  view: Str,
  finished: [Round],
  rival_stamina: Stamina?,
) -> AfterWall {
  loop {
    match ask(edit input, question, view, finished, rival_stamina) {
      :enter => return :go_on
      :undo => return :undo
      :try_hold(_) => Console.print(not_your_turn)
      :other(_) => {}
    }
  }
}

// An empty answer chooses the default, if there is one.
pub fn ask_build(
  edit input: io.Reader,
  whose: Str,
  choices: [Build],
  default: Build?,
  rival_stamina: Stamina?,
) -> Build {
  claim if succeeds { choices.has(result) or default == result }

  names = choices.map(build => build.name).join(", ")
  hint = default.map(build => " Or press Enter for {build.name}.") else ""
  question = "Choose {whose} build: {names}.{hint}"
  loop {
    match ask(edit input, question, view: none, finished: [], rival_stamina) {
      :enter if default is some(build) => return build
      :other(name) if choices.first_where(choice => choice.name == name) is some(build) =>
        return build
      :enter | :other(_) => Console.print("That isn't one of the choices.")
      :undo => Console.print(UndoRefusal.no_hold.message)
      :try_hold(_) => Console.print(not_your_turn)
    }
  }
}
