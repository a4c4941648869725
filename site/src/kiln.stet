// The kiln's shape: a stack of shelves, each with the same grid of spots.
import json { Json }

pub const max_shelves = 6
pub const max_rows = 4
pub const max_columns = 8

pub type Centimeters = Int where 1 <= it <= 200, "Give a whole number from 1 to 200."
pub type RowCount = Int where 1 <= it <= max_rows
pub type ColumnCount = Int where 1 <= it <= max_columns

// Shelves count up from the floor, rows back from the door, and columns from the firebox to the
// chimney.
pub data Spot { shelf: Int, row: Int, column: Int }
  where 0 <= shelf < max_shelves and 0 <= row < max_rows and 0 <= column < max_columns

pub Spot is Json

// A shelf's headroom is the height of the tallest pot that can stand on it.
pub data Kiln { headrooms: List<Centimeters>, rows: RowCount, columns: ColumnCount }
  where 1 <= headrooms.size <= max_shelves

pub Kiln is Json

const row_letters: List<Text> = ["A", "B", "C", "D"]

pub fn row_name(row: Int) -> Text { row_letters[row] }

// "2-B5" is on the second shelf, in row B, and fifth from the firebox.
pub fn Spot.name(self) -> Text { "{@shelf + 1}-{row_name(@row)}{@column + 1}" }

pub fn Kiln.has(self, spot: Spot) -> Bool {
  spot.shelf < @headrooms.size and spot.row < @rows and spot.column < @columns
}

pub fn Kiln.fits(self, height: Centimeters, spot: Spot) -> Bool {
  claim result
    == (@headrooms.get(spot.shelf) is some(headroom)
      and height <= headroom
      and spot.row < @rows
      and spot.column < @columns)

  @has(spot) and height <= @headrooms[spot.shelf]
}

// Adds any shelves, rows and columns that only the other kiln has.
pub fn Kiln.widened_to(self, other: Kiln) -> Kiln {
  claim every spot: Spot {
    if @has(spot) or other.has(spot) { result.has(spot) }
  }

  shared = min(@headrooms.size, other.headrooms.size)
  Kiln {
    headrooms: @headrooms + other.headrooms[shared..],
    rows: max(@rows, other.rows),
    columns: max(@columns, other.columns),
  }
}

// Lists the spots from the bottom shelf up, and on each shelf from the door back.
pub fn Kiln.spots(self) -> List<Spot> {
  claim every spot: Spot { result.has(spot) == @has(spot) }

  var spots = List<Spot>()
  for shelf in 0..@headrooms.size {
    for row in 0..@rows {
      for column in 0..@columns { spots.push(Spot { shelf, row, column }) }
    }
  }

  spots
}

expect Spot { shelf: 1, row: 1, column: 4 }.name() == "2-B5"

test "each of a kiln's spots is listed once, and no others" (kiln: Kiln, spot: Spot) {
  expect kiln.spots().count(listed => listed == spot) == (if kiln.has(spot) { 1 } else { 0 })
  expect kiln.spots().size == kiln.headrooms.size * kiln.rows * kiln.columns
}
