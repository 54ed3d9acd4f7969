// Runs the duel, a wall at a time. Its words are in commentary.stet.
import random { Rng }
import ./commentary
import ./computer { Level }
import ./history { History, UndoRefusal }
import ./matchup { Matchup, Player }
import ./opening { Opening }
import ./preview { Preview }
import ./prompt { Prompt, not_your_turn }
import ./review
import ./round { Ending, Refusal, Round, Turn }
import ./rulebook { can_climb }
import ./wall { Spot, differs_by_a_jug, parse_spot }

pub fn play(edit prompt: Prompt, seed: Int, matchup: Matchup, level: Level, edit rng: Rng) {
  claim before play_wall(_, next, _, _, _) {
    next.matchup == matchup and next.challenges.is_empty()
  }

  // Each wall is played as it was opened.
  claim before play_wall(_, next, _, _, so_far) {
    last open_wall(from, number, _, _) returned opened
      and from == seed
      and number == so_far.wall_number
      and next.wall == opened.wall
  }

  // Whoever opens a wall has a hold to set.
  claim before play_wall(_, next, _, _, _) { not next.has_no_hold_to_set() }

  // The player sets first on wall 1. After that, the last wall's loser does.
  claim before play_wall(_, next, _, _, _) {
    if commentary.verdict called {
      last commentary.verdict(ended, _) returned _ and next.setter == ended.loser()
    } else {
      next.setter == :human
    }
  }

  var history = History(rng), first_setter = Player.human
  while history.duel_winner() is none {
    invariant if commentary.verdict called {
      last commentary.verdict(ended, _) returned _ and first_setter == ended.loser()
    } else {
      first_setter == :human
    }

    history.begin_wall()
    var round = open_wall(seed, history.wall_number, matchup, first_setter)
    play_wall(edit prompt, edit round, level, edit rng, edit history)
    first_setter = round.loser()
  }
}

fn open_wall(seed: Int, number: Int, matchup: Matchup, setter: Player) -> Round {
  // The wall differs from the seed's usual one just when the player is told so, and only by the
  // hold that's named.
  claim (commentary.show_new_jug called) == (result.wall != wall.generate(seed, number))
  claim if commentary.show_new_jug called {
    last commentary.show_new_jug(spot) returned _
      and differs_by_a_jug(wall.generate(seed, number), result.wall, spot)
  }

  claim commentary.show_new_jug.calls.size <= 1

  commentary.show_wall_heading(number)
  opening = Opening(wall.generate(seed, number), matchup, setter)
  if opening.new_jug is some(spot) { commentary.show_new_jug(spot) }
  opening.round
}

// Plays until the wall has ended, and the player lets its result stand.
fn play_wall(
  edit prompt: Prompt,
  edit round: Round,
  level: Level,
  edit rng: Rng,
  edit history: History,
) {
  // An undo goes back to the same wall, with the same climbers.
  claim before play_round(_, next, _, _, _) {
    next.matchup == old round.matchup and next.wall == old round.wall
  }

  claim if succeeds {
    last commentary.verdict(ended, _) returned _ and ended.loser() == round.loser()
  }

  loop {
    ending = play_round(edit prompt, edit round, level, edit rng, edit history)
    history.finish_wall(round)
    prompt.show_wall(commentary.finished_picture(round))
    commentary.show_result(round, ending, history)
    if result_stands(edit prompt, edit round, edit rng, edit history) { return }
  }
}

// Asks until the player goes on, or takes back a hold and so reopens the wall.
fn result_stands(
  edit prompt: Prompt,
  edit round: Round,
  edit rng: Rng,
  edit history: History,
) -> Bool {
  question = commentary.question_after_wall(history)
  loop {
    match prompt.ask(question) {
      :enter => return true
      :undo => if undo(edit round, edit rng, edit history) { return false }
      :review => Console.print(review.tell(history.finished))
      :try_hold(_) => Console.print(not_your_turn)
      :other(_) => {}  // The question is asked again, so that a typo can't move the duel on.
    }
  }
}

fn play_round(
  edit prompt: Prompt,
  edit round: Round,
  level: Level,
  edit rng: Rng,
  edit history: History,
) -> Ending {
  claim if succeeds {
    round.matchup == old round.matchup and round.wall == old round.wall
  }

  // A round only ends when its loser has no way up to the other's hold, or no hold to set.
  claim if succeeds {
    match result {
      :stuck => not can_climb(round.matchup.climber(round.loser()), round.route)
        and round.challenges.last() is some(challenge)
        and challenge.setter != round.loser()
      :no_hold_to_set => round.has_no_hold_to_set() and round.loser() == round.setter
    }
  }

  // Nobody loses a wall by failing to match its first hold.
  claim if succeeds and result == :stuck { round.challenges.size >= 2 }

  loop {
    played = match round.setter {
      :human => human_turn(edit prompt, edit round, edit rng, edit history)
      :computer => computer_turn(edit round, level, edit rng)
    }

    turn = played else return :no_hold_to_set
    commentary.show_turn(round.matchup, turn)
    if turn.answer is not :finished(_) { return :stuck }
  }
}

// The turn is the one that has just been played in this round, or none if there's none to play.
spec fn is_outcome(played: Turn?, round: Round) -> Bool {
  turn = played else return round.has_no_hold_to_set()
  round.challenges.last() == turn.challenge
    and turn.challenge.setter != round.setter
    and (turn.answer is :finished(_)) == can_climb(round.matchup.climber(round.setter), round.route)
}

fn human_turn(
  edit prompt: Prompt,
  edit round: Round,
  edit rng: Rng,
  edit history: History,
) -> Turn? {
  claim if succeeds {
    round.matchup == old round.matchup and round.wall == old round.wall
  }

  claim if succeeds { is_outcome(result, round) }

  // An undo starts this again, on the shorter route.
  loop {
    options = round.options()
    example = (try options.first()).hold().spot
    question = commentary.hold_question(round)
    prompt.show_wall(commentary.turn_picture(round, options))

    loop {
      match prompt.ask(question) {
        :other(name) if parse_spot(name) is some(spot) => {
          turn = round.set(spot) catch Refusal(refusal) {
            commentary.show_refusal(round, spot, refusal)
            continue
          }

          history.note_hold(rng)
          return turn
        }
        :try_hold(name) if parse_spot(name) is some(spot) => try_hold(round, spot, edit history)
        :undo => if undo(edit round, edit rng, edit history) { break }
        :review => Console.print(review.tell(history.finished))
        :enter | :other(_) | :try_hold(_) => commentary.show_hold_hint(example)
      }
    }
  }
}

// Returns whether a hold was taken back.
fn undo(edit round: Round, edit rng: Rng, edit history: History) -> Bool {
  spot = history.take_back(edit round, edit rng) catch UndoRefusal(refusal) {
    Console.print(refusal.message)
    return false
  }

  commentary.show_taken_back(spot)
  true
}

fn try_hold(round: Round, spot: Spot, edit history: History) {
  preview = Preview(round, spot) catch Refusal(refusal) {
    commentary.show_refusal(round, spot, refusal)
    return
  }

  if not history.use_try(preview.next.route) {
    commentary.show_no_tries_left()
    return
  }

  commentary.show_preview(preview, history.tries_left())
}

fn computer_turn(edit round: Round, level: Level, edit rng: Rng) -> Turn? {
  claim round.matchup == old round.matchup and round.wall == old round.wall
  claim is_outcome(result, round)

  choice = try computer.choose(round, level, edit rng)
  prove round.can_set(choice.hold().spot)  // So the panic below is never reached.
  round.set(choice.hold().spot) catch Refusal(_) { panic("the computer has just climbed this") }
}
