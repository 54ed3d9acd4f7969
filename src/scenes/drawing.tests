// Reads a wall back from what the program printed.
import /src/wall { Spot }

pub type Drawing {
  // The three characters at each bolt hole, by its name, from the bottom row up.
  cells: Map<Text, Text>,
  // The holds that are named beside the rows, from the top down.
  pub readonly marked: List<Text>,
}

// The output has to have just one wall.
pub fn Drawing.new(output: Str) -> Drawing {
  rows = output.lines().filter(line => line.contains("|"))
  expect rows.size == 20

  var cells = Map<Text, Text>(), marked = List<Text>()
  for row in 1..=20 {
    [number, holes, labels] = rows[20 - row].split('|').list() else panic("a row has two edges")
    expect number.trim() == "{row}"
    for column in 0..11 {
      cells[Spot { column, row }.name()] = holes[3 * column..3 * column + 3]
    }

    marked =
      labels.words().filter_map(word => word.strip_suffix(":")).map(name => "{name}") + marked
  }

  Drawing { cells, marked }
}

// What's shown at a bolt hole, such as "(U)" or " . ".
pub fn Drawing.at(self, name: Str) -> Text {
  @cells.get(name) else panic("a test names a spot that's off the wall")
}

// The holds that are shown on the route, from the bottom up.
pub fn Drawing.route(self) -> List<Text> {
  @cells.filter((_, cell) => cell.starts_with("[")).keys()
}
