// Tells the player what happens in a duel. It decides nothing.
import ./help
import ./history { History }
import ./matchup { Matchup, Player }
import ./picture
import ./preview { Preview }
import ./round { Challenge, Ending, Refusal, Round, Turn, max_gap_cm }
import ./search { Attempt }
import ./story
import ./wall { Spot }

pub fn show_wall_heading(number: Int) { Console.print("\n======== Wall {number} ========") }

pub fn show_new_jug(spot: Spot) {
  Console.print("{spot.name()} has become a jug, so that this wall has a first hold.")
}

// With the question and its answer, this fills a terminal of 24 lines.
pub fn turn_picture(round: Round, options: [Challenge]) -> Text {
  "\n{picture.draw(round, options)}"
}

pub fn finished_picture(round: Round) -> Text { "\n{picture.draw(round, [])}\n" }

// On the player's turn, the last hold that was set is their rival's.
pub fn hold_question(round: Round) -> Text {
  question = "Which hold do you set?"
  last = round.challenges.last() else return question
  "Your rival set {last.hold().spot.name()}. {question}"
}

pub fn show_hold_hint(example: Spot) {
  Console.print("Type a hold's name, such as {example.name()}. Or: {help.words}.")
}

table subject(player: Player) -> Str {
  :human    => "You"
  :computer => "Your rival"
}

table verb_to_try(player: Player) -> Str {
  :human    => "try"
  :computer => "tries"
}

// Whose stamina a fall says it was. One that was chosen for the rival isn't their build's.
fn stamina_owner(matchup: Matchup, player: Player) -> Text {
  if player == :computer and matchup.rival_stamina is not none { return "your rival" }
  "a {matchup.climber(player).build.name} climber"
}

fn show_attempt(matchup: Matchup, player: Player, action: Str, attempt: Attempt) {
  Console.print("{subject(player)} ({matchup.climber(player).build.name}) {action}:")
  for line in story.tell(attempt, stamina_owner(matchup, player)) { Console.print(line) }
}

fn show_try(matchup: Matchup, player: Player, goal: Str, attempt: Attempt) {
  show_attempt(matchup, player, "{verb_to_try(player)} {goal}", attempt)
}

pub fn show_turn(matchup: Matchup, turn: Turn) {
  setter = turn.challenge.setter
  hold = turn.challenge.hold().name()
  action = match setter {
    :human => "set {hold}, and climb it"
    :computer => "sets {hold}, and climbs it"
  }

  Console.print("")
  show_attempt(matchup, setter, action, :finished(turn.challenge.climb))
  show_try(matchup, setter.other(), "to match it", turn.answer)
}

pub fn show_refusal(round: Round, spot: Spot, refusal: Refusal) {
  name = spot.name()
  last = round.route.target().spot
  match refusal {
    :no_hold => Console.print("There's no hand hold at {name}.")
    :not_higher => Console.print("The new hold has to be higher than {last.name()}.")
    :too_far => Console.print(
      "{name} is {spot.cm_to(last)} cm from {last.name()}, and the limit is {max_gap_cm}."
    )
    :not_climbed(attempt) => {
      show_try(round.matchup, :human, name, attempt)
      Console.print("You can't climb it, so it doesn't count.")
    }
    :not_matched(attempt) => {
      show_try(round.matchup, :computer, name, attempt)
      Console.print("A wall's first hold has to be one that you can both climb.")
    }
  }
}

pub fn show_preview(preview: Preview, tries_left: Int) {
  challenge = preview.turn.challenge
  name = challenge.hold().spot.name()
  show_try(preview.next.matchup, :human, name, :finished(challenge.climb))
  show_try(preview.next.matchup, :computer, name, preview.turn.answer)
  Console.print(
    if preview.is_win { "That would win the wall." } else { "That wouldn't win at once." }
  )
  Console.print("Tries left on this wall: {tries_left}.")
}

pub fn show_no_tries_left() { Console.print("You have no tries left on this wall.") }

pub fn show_taken_back(spot: Spot) { Console.print("You take back {spot.name()}.") }

fn verdict(round: Round, ending: Ending) -> Text {
  last = round.route.target().spot
  is_at_top = last.is_at_top()
  match (round.loser(), ending) {
    (:human, :stuck) => "You can't match {last.name()}. Your rival takes the wall."
    (:computer, :stuck) => "Your rival can't match {last.name()}. You take the wall!"
    (:human, :no_hold_to_set) if is_at_top => "Your rival topped out first, and takes the wall."
    (:computer, :no_hold_to_set) if is_at_top => "You topped out first, and take the wall!"
    (:human, :no_hold_to_set) => "You can't climb to any new hold. Your rival takes the wall."
    (:computer, :no_hold_to_set) => "Your rival can't climb to any new hold. You take the wall!"
  }
}

// The history has to have this round among its finished ones.
pub fn show_result(round: Round, ending: Ending, history: History) {
  Console.print(verdict(round, ending))
  Console.print("Score: you {history.wins(:human)}, rival {history.wins(:computer)}.")
  if round.loser() == :human { Console.print("Type review to see what you could have set.") }
  if history.duel_winner() is some(winner) {
    Console.print(if winner == :human { "You win the duel!" } else { "Your rival wins the duel." })
  }
}

pub fn question_after_wall(history: History) -> Text {
  if history.duel_winner() is not none { return "Press Enter to leave." }
  "Press Enter for wall {history.wall_number + 1}."
}
