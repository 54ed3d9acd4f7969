// Draws a wall as lines of text.
import ./wall { Spot, Wall, column_count, column_letter, row_count }

pub fn draw(wall: Wall) -> Text {
  var lines = List<Text>()
  for row in reverse 1..=row_count {
    cells = List.filled_by(column_count, column => cell(wall, Spot { column, row }))
    lines.push("{"{row}".pad_start(3)} |{cells.join("")}|")
  }

  letters = List.filled_by(column_count, column => "{column_letter(column)}")
  lines.push("      {letters.join("  ")}")
  lines.join("\n")
}

fn cell(wall: Wall, spot: Spot) -> Text {
  if wall.hold_at(spot) is some(hold) { return " {hold.grip.symbol} " }
  if wall.chips.has(spot) { " . " } else { "   " }
}
