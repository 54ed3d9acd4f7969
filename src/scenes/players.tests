// Players who get through a whole duel, whatever its walls are.
import random
import /src/wall { Spot }
import ./drawing { Drawing }
import ./terminal { Setup }

// A player who names every spot above the start, in a new order each time, until the duel is over.
// They press Enter after every other name.
pub fn blind_answers(seed: Int) -> List<Text> {
  var rng = random.new(seed), names = List<Text>(), answers = List<Text>()
  for row in 7..=20 {
    for column in 0..11 { names.push(Spot { column, row }.name()) }
  }

  // There are five walls at most, and each has room for seven of the player's holds.
  for _ in 0..5 * 8 {
    rng.shuffle(edit names)
    for pair in names.chunks(2) {
      answers.extend(pair)
      answers.push("")
    }
  }

  answers
}

// A turn of the player's: how many answers came before it, the holds that were marked, and the one
// that they set.
pub data PlayedTurn { answer_count: Size, marked: List<Text>, chosen: Text }

// Plays a whole duel with marked holds, and returns the player's turns and all of their answers.
pub fn played_duel(setup: Setup) -> (List<PlayedTurn>, List<Text>) {
  var turns = List<PlayedTurn>(), answers = List<Text>(), marked = List<Text>()
  for block in setup.transcript(blind_answers(setup.seed)).split_text("\n\n") {
    if block.starts_with(" 20 |") { marked = Drawing(block).marked }
    if block.contains("\nScore: ") { answers.push("") }
    if block.starts_with("You (") and block.words().list() is [_, _, "set", chosen, ..] {
      turns.push(PlayedTurn { answer_count: answers.size, marked, chosen })
      answers.push(chosen)
    }
  }

  (turns, answers)
}
