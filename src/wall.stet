// The wall: a grid of bolt holes, some of which have a hold or a foot chip.
import random

pub const column_count = 11
pub const row_count = 20
pub const bolt_spacing_cm = 25

pub type Column = Int where 0 <= it < column_count
pub type Row = Int where 1 <= it <= row_count

// A bolt hole. It's named like a chess square, from a1 at the bottom left.
pub data Spot { column: Column, row: Row }

// A hold that can be caught may end a swing.
pub table Grip | symbol: Str | can_be_caught: Bool {
  jug          | "U"         | true
  sloper       | "O"         | true
  crimp        | "="         | false
}

pub data Hold { spot: Spot, grip: Grip }

// Chips are too small for a hand.
pub data Wall { holds: List<Hold>, chips: List<Spot> }

// Every wall has these, and every climb begins on them.
pub const start_hold = Hold { spot: Spot { column: 5, row: 6 }, grip: :jug }
pub const left_start_chip = Spot { column: 4, row: 1 }
pub const right_start_chip = Spot { column: 6, row: 1 }

const holds_per_row = 3
const chips_per_row = 2

// Nobody's feet get higher than this while their hands are on the wall.
const top_chip_row = 17

pub fn column_letter(column: Column) -> Char { Char(u8('a') + u8(column)) }

pub fn Spot.name(self) -> Text { "{column_letter(@column)}{@row}" }

pub fn Spot.is_at_top(self) -> Bool { @row == row_count }

pub fn Hold.name(self) -> Text { "{@spot.name()} ({@grip.name})" }

fn Spot.squared_cm_to(self, other: Spot) -> Int {
  across = (@column - other.column) * bolt_spacing_cm
  up = (@row - other.row) * bolt_spacing_cm
  across * across + up * up
}

pub fn Spot.is_within(self, limit_cm: u8, other: Spot) -> Bool {
  @squared_cm_to(other) <= Int(limit_cm) * Int(limit_cm)
}

// This rounds up, so that a distance that's over a limit never prints as equal to it.
pub fn Spot.cm_to(self, other: Spot) -> Int {
  squared = @squared_cm_to(other)
  root = squared.isqrt()
  if root * root == squared { root } else { root + 1 }
}

// Reads a name such as "f12".
pub fn parse_spot(name: Str) -> Spot? {
  letter = try name.get(0)
  column = try Column.of(Int(letter) - Int('a'))
  row = try Row.of(try name.bytes[1..].parse_digits(10))
  Spot { column, row }
}

pub fn Wall.hold_at(self, spot: Spot) -> Hold? { @holds.first_where(hold => hold.spot == spot) }

// Each wall has an easy opener: a hold in the row above the start, which every build reaches in one
// move. So whoever opens the wall has a hold to set, unless the rival is too tired for its grip.
// Then it may have to become a jug.
fn is_easy_opener(spot: Spot) -> Bool {
  claim result == is_d7_to_h7(spot)

  spot.row == start_hold.spot.row + 1 and spot.is_within(60, start_hold.spot)
}

// This is where the claims say that an easy opener is.
pub spec fn is_d7_to_h7(spot: Spot) -> Bool { spot.row == 7 and 3 <= spot.column <= 7 }

pub spec fn has_easy_opener(holds: [Hold]) -> Bool {
  any hold in holds { is_d7_to_h7(hold.spot) }
}

pub spec fn first_easy_opener(holds: [Hold]) -> Hold? {
  holds.first_where(hold => is_d7_to_h7(hold.spot))
}

// The walls differ by just the hold at this spot, which has become a jug.
pub spec fn differs_by_a_jug(usual: Wall, changed: Wall, spot: Spot) -> Bool {
  changed.chips == usual.chips
    and changed.holds.size == usual.holds.size
    and any i, hold in usual.holds {
      hold.spot == spot
        and hold.grip != :jug
        and changed.holds[i] == Hold { spot, grip: :jug }
        and every j, other in usual.holds { j == i or changed.holds[j] == other }
    }
}

// Makes the first easy opener a jug, which any build can climb with 1 stamina. Returns where it is.
pub fn Wall.make_opener_a_jug(edit self) -> Spot {
  proved require has_easy_opener(@holds)
  claim first_easy_opener(@holds) is some(opener) and opener.grip == :jug
  claim self == old self or differs_by_a_jug(old self, self, result)

  index =
    @holds.find_where(hold => is_easy_opener(hold.spot)) else panic("every wall has an easy opener")
  @holds[index].grip = :jug
  @holds[index].spot
}

// Returns one of a seed's walls. The holds are in order, from the bottom up and then left to right.
pub fn generate(seed: Int, number: Int) -> Wall {
  claim has_easy_opener(result.holds)

  var rng = random.stream(seed, number)
  var wall = Wall { holds: [start_hold], chips: [left_start_chip, right_start_chip] }

  for row in 2..=row_count {
    invariant if row > 7 { has_easy_opener(wall.holds) }

    var free = List.filled_by(column_count, column => Spot { column, row })
    free.retain(spot => spot != start_hold.spot)
    rng.shuffle(edit free)

    if row == start_hold.spot.row + 1 {
      opener = free.find_where(is_easy_opener) else panic("the row has every column")
      free.swap(0, opener)
    }

    if row > start_hold.spot.row {
      for placed in 0..holds_per_row {
        invariant if row == 7 and placed == 0 {
          free.size > 0 and is_d7_to_h7(free[0])
        } else {
          has_easy_opener(wall.holds)
        }

        grip = Grip.all[rng.below(Grip.all.size)]
        wall.holds.push(Hold { spot: free.remove(0), grip })
      }
    }

    if row <= top_chip_row { wall.chips.extend(free[..chips_per_row]) }
  }

  wall.holds.sort_by(hold => (hold.spot.row, hold.spot.column))
  wall
}
