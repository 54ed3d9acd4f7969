// Plays the duel at the terminal, a wall at a time.
import random { Rng }
import ./computer { Level }
import ./history { History, UndoRefusal }
import ./matchup { Matchup, Player }
import ./opening { Opening }
import ./picture
import ./preview { Preview }
import ./prompt { Prompt, not_your_turn }
import ./review
import ./round { Refusal, Round, Turn, max_gap_cm }
import ./rulebook { can_climb }
import ./search { Attempt }
import ./story
import ./wall { Spot, differs_by_a_jug, parse_spot }

pub const walls_to_win = 3

// How the loser lost a round.
type Ending = stuck | no_hold_to_set

pub fn play(edit prompt: Prompt, seed: Int, matchup: Matchup, level: Level, edit rng: Rng) {
  claim before play_wall(_, next, _, _, _) {
    next.matchup == matchup and next.challenges.is_empty()
  }

  // Each wall is played as it was opened.
  claim before play_wall(_, next, _, _, so_far) {
    last open_wall(from, number, _, _) returned opened
      and from == seed
      and number == so_far.wall_number
      and next.wall == opened.wall
  }

  // Whoever opens a wall has a hold to set.
  claim before play_wall(_, next, _, _, _) { not next.has_no_hold_to_set() }

  // The player sets first on wall 1. After that, the last wall's loser does.
  claim before play_wall(_, next, _, _, _) {
    if verdict called {
      last verdict(ended, _) returned _ and next.setter == ended.loser()
    } else {
      next.setter == :human
    }
  }

  var history = History(rng), first_setter = Player.human
  while duel_winner(history) is none {
    invariant if verdict called {
      last verdict(ended, _) returned _ and first_setter == ended.loser()
    } else {
      first_setter == :human
    }

    history.begin_wall()
    var round = open_wall(seed, history.wall_number, matchup, first_setter)
    play_wall(edit prompt, edit round, level, edit rng, edit history)
    first_setter = round.loser()
  }
}

fn open_wall(seed: Int, number: Int, matchup: Matchup, setter: Player) -> Round {
  // The wall differs from the seed's usual one just when the player is told so, and only by the
  // hold that's named.
  claim (show_new_jug called) == (result.wall != wall.generate(seed, number))
  claim if show_new_jug called {
    last show_new_jug(spot) returned _
      and differs_by_a_jug(wall.generate(seed, number), result.wall, spot)
  }

  claim show_new_jug.calls.size <= 1

  Console.print("\n======== Wall {number} ========")
  opening = Opening(wall.generate(seed, number), matchup, setter)
  if opening.new_jug is some(spot) { show_new_jug(spot) }
  opening.round
}

fn show_new_jug(spot: Spot) {
  Console.print("{spot.name()} has become a jug, so that this wall has a first hold.")
}

fn duel_winner(history: History) -> Player? {
  Player.all.first_where(player => history.wins(player) == walls_to_win)
}

// Plays until the wall has ended, and the player lets its result stand.
fn play_wall(
  edit prompt: Prompt,
  edit round: Round,
  level: Level,
  edit rng: Rng,
  edit history: History,
) {
  // An undo goes back to the same wall, with the same climbers.
  claim before play_round(_, next, _, _, _) {
    next.matchup == old round.matchup and next.wall == old round.wall
  }

  claim if succeeds {
    last verdict(ended, _) returned _ and ended.loser() == round.loser()
  }

  loop {
    ending = play_round(edit prompt, edit round, level, edit rng, edit history)
    history.finish_wall(round)

    prompt.show_wall("\n{picture.draw(round, [])}\n")
    Console.print(verdict(round, ending))
    Console.print("Score: you {history.wins(:human)}, rival {history.wins(:computer)}.")
    if round.loser() == :human { Console.print("Type review to see what you could have set.") }

    var question = "Press Enter for wall {history.wall_number + 1}."
    if duel_winner(history) is some(winner) {
      Console.print(
        if winner == :human { "You win the duel!" } else { "Your rival wins the duel." }
      )
      question = "Press Enter to leave."
    }

    loop {
      match prompt.ask(question) {
        :enter => return
        :undo => if undo(edit round, edit rng, edit history) { break }
        :review => Console.print(review.tell(history.finished))
        :try_hold(_) => Console.print(not_your_turn)
        :other(_) => {}  // The question is asked again, so that a typo can't move the duel on.
      }
    }
  }
}

fn play_round(
  edit prompt: Prompt,
  edit round: Round,
  level: Level,
  edit rng: Rng,
  edit history: History,
) -> Ending {
  claim if succeeds {
    round.matchup == old round.matchup and round.wall == old round.wall
  }

  // A round only ends when a climber has no way up to the other's hold, or no hold to set.
  claim if succeeds {
    match result {
      :stuck => not can_climb(round.matchup.climber(round.setter), round.route)
        and round.challenges.last() is some(challenge)
        and challenge.setter != round.setter
      :no_hold_to_set => round.has_no_hold_to_set()
    }
  }

  // Nobody loses a wall by failing to match its first hold.
  claim if succeeds and result == :stuck { round.challenges.size >= 2 }

  loop {
    played = match round.setter {
      :human => human_turn(edit prompt, edit round, edit rng, edit history)
      :computer => computer_turn(edit round, level, edit rng)
    }

    turn = played else return :no_hold_to_set
    show_turn(round.matchup, turn)
    if turn.answer is not :finished(_) { return :stuck }
  }
}

// The turn is the one that has just been played in this round, or none if there's none to play.
spec fn is_outcome(played: Turn?, round: Round) -> Bool {
  turn = played else return round.has_no_hold_to_set()
  round.challenges.last() == turn.challenge
    and turn.challenge.setter != round.setter
    and (turn.answer is :finished(_)) == can_climb(round.matchup.climber(round.setter), round.route)
}

fn human_turn(
  edit prompt: Prompt,
  edit round: Round,
  edit rng: Rng,
  edit history: History,
) -> Turn? {
  claim if succeeds {
    round.matchup == old round.matchup and round.wall == old round.wall
  }

  claim if succeeds { is_outcome(result, round) }

  // An undo starts this again, on the shorter route.
  loop {
    options = round.options()
    example = (try options.first()).hold().spot.name()
    question = hold_question(round)

    // With the question and its answer, this fills a terminal of 24 lines.
    prompt.show_wall("\n{picture.draw(round, options)}")

    loop {
      match prompt.ask(question) {
        :other(name) if parse_spot(name) is some(spot) => {
          turn = round.set(spot) catch Refusal(refusal) {
            show_refusal(round, spot, refusal)
            continue
          }

          history.note_hold(rng)
          return turn
        }
        :try_hold(name) if parse_spot(name) is some(spot) => try_hold(round, spot, edit history)
        :undo => if undo(edit round, edit rng, edit history) { break }
        :review => Console.print(review.tell(history.finished))
        :enter | :other(_) | :try_hold(_) => Console.print(
          "Type a hold's name, such as {example}. Or: try, undo, review, wall, builds, help, quit."
        )
      }
    }
  }
}

// On the player's turn, the last hold that was set is their rival's.
fn hold_question(round: Round) -> Text {
  question = "Which hold do you set?"
  last = round.challenges.last() else return question
  "Your rival set {last.hold().spot.name()}. {question}"
}

// Returns whether a hold was taken back.
fn undo(edit round: Round, edit rng: Rng, edit history: History) -> Bool {
  spot = history.take_back(edit round, edit rng) catch UndoRefusal(refusal) {
    Console.print(refusal.message)
    return false
  }

  Console.print("You take back {spot.name()}.")
  true
}

fn try_hold(round: Round, spot: Spot, edit history: History) {
  preview = Preview(round, spot) catch Refusal(refusal) {
    show_refusal(round, spot, refusal)
    return
  }

  if not history.use_try(preview.next.route) {
    Console.print("You have no tries left on this wall.")
    return
  }

  show_your_try(round, spot, :finished(preview.turn.challenge.climb))
  show_rivals_try(round, spot, preview.turn.answer)
  Console.print(
    if preview.is_win { "That would win the wall." } else { "That wouldn't win at once." }
  )
  Console.print("Tries left on this wall: {history.tries_left()}.")
}

fn computer_turn(edit round: Round, level: Level, edit rng: Rng) -> Turn? {
  claim round.matchup == old round.matchup and round.wall == old round.wall
  claim is_outcome(result, round)

  choice = try computer.choose(round, level, edit rng)
  prove round.can_set(choice.hold().spot)  // So the panic below is never reached.
  round.set(choice.hold().spot) catch Refusal(_) { panic("the computer has just climbed this") }
}

fn show_turn(matchup: Matchup, turn: Turn) {
  hold = turn.challenge.hold().name()
  you = "You ({matchup.human.name})"
  rival = "Your rival ({matchup.computer.name})"
  (challenge, answer) = match turn.challenge.setter {
    :human => ("{you} set {hold}, and climb it:", "{rival} tries to match it:")
    :computer => ("{rival} sets {hold}, and climbs it:", "{you} try to match it:")
  }

  show_attempt("\n{challenge}", matchup, turn.challenge.setter, :finished(turn.challenge.climb))
  show_attempt(answer, matchup, turn.challenge.setter.other(), turn.answer)
}

fn show_attempt(heading: Str, matchup: Matchup, player: Player, attempt: Attempt) {
  // A stamina that was chosen for the rival can't be told of as their build's.
  is_chosen = player == :computer and matchup.rival_stamina is not none
  name: Str? = if is_chosen { "your rival" } else { none }
  Console.print(heading)
  for line in story.tell(attempt, name) { Console.print(line) }
}

fn show_your_try(round: Round, spot: Spot, attempt: Attempt) {
  show_attempt(
    "You ({round.matchup.human.name}) try {spot.name()}:",
    round.matchup,
    :human,
    attempt,
  )
}

fn show_rivals_try(round: Round, spot: Spot, attempt: Attempt) {
  show_attempt(
    "Your rival ({round.matchup.computer.name}) tries {spot.name()}:",
    round.matchup,
    :computer,
    attempt,
  )
}

fn show_refusal(round: Round, spot: Spot, refusal: Refusal) {
  name = spot.name()
  last = round.route.target().spot
  match refusal {
    :no_hold => Console.print("There's no hand hold at {name}.")
    :not_higher => Console.print("The new hold has to be higher than {last.name()}.")
    :too_far => Console.print(
      "{name} is {spot.cm_to(last)} cm from {last.name()}, and the limit is {max_gap_cm}."
    )
    :not_climbed(attempt) => {
      show_your_try(round, spot, attempt)
      Console.print("You can't climb it, so it doesn't count.")
    }
    :not_matched(attempt) => {
      show_rivals_try(round, spot, attempt)
      Console.print("A wall's first hold has to be one that you can both climb.")
    }
  }
}

fn verdict(round: Round, ending: Ending) -> Text {
  last = round.route.target().spot
  is_at_top = last.is_at_top()
  match (round.loser(), ending) {
    (:human, :stuck) => "You can't match {last.name()}. Your rival takes the wall."
    (:computer, :stuck) => "Your rival can't match {last.name()}. You take the wall!"
    (:human, :no_hold_to_set) if is_at_top => "Your rival topped out first, and takes the wall."
    (:computer, :no_hold_to_set) if is_at_top => "You topped out first, and take the wall!"
    (:human, :no_hold_to_set) => "You can't climb to any new hold. Your rival takes the wall."
    (:computer, :no_hold_to_set) => "Your rival can't climb to any new hold. You take the wall!"
  }
}
