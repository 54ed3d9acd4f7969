// Draws a round's wall as lines of text.
import ./round { Challenge, Round }
import ./wall { Grip, Spot, column_count, column_letter, row_count }

// Each option is marked on the wall, and named beside its row with the stamina that it would leave.
pub fn draw(round: Round, options: [Challenge]) -> Text {
  var lines = List<Text>()
  for row in reverse 1..=row_count {
    number = "{row}".pad_start(3)
    cells = List.filled_by(column_count, column => cell(round, options, Spot { column, row }))
    labels = options.filter(option => option.hold().spot.row == row).map(label)
    lines.push("{number} |{cells.join("")}|{labels.join("")}")
  }

  letters = List.filled_by(column_count, column => "{column_letter(column)}")
  lines.push("      {letters.join("  ")}")
  lines.push(legend(options))
  lines.join("\n")
}

fn cell(round: Round, options: [Challenge], spot: Spot) -> Text {
  hold = round.wall.hold_at(spot) else return if round.wall.chips.has(spot) { " . " } else { "   " }
  symbol = hold.grip.symbol
  if round.route.holds.has(hold) { return "[{symbol}]" }
  if options.any(option => option.hold() == hold) { "({symbol})" } else { " {symbol} " }
}

fn label(option: Challenge) -> Text {
  "  {option.hold().spot.name()}: {option.climb.stamina()} left"
}

fn legend(options: [Challenge]) -> Text {
  var keys = Grip.all.map(grip => "{grip.symbol} {grip.name}")
  keys.push(". foot chip")
  keys.push("[ ] on the route")
  if not options.is_empty() { keys.push("( ) you can set") }
  "  {keys.join("   ")}"
}
