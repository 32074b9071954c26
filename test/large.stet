// Makes the widest floor, the tallest and one of 16 million cells out of copies of one walled room,
// and checks that every cell of each has the headings that it has in that room alone.

import turnroom { Floor, TurnMap }
import ./support/chairs { example_chair }

// This is odd, so the copies fall at every position within a word and a block.
const room_side = 85

fn rooms(columns: Int, rows: Int) -> TurnMap {
  var floor = Floor(columns, rows, 25)
  for row in 0..rows by room_side {
    for column in 0..columns by room_side {
      floor.fill(column + 1, row + 1, room_side - 2, room_side - 2, :free)
      floor.fill(column + 70, row + 60, 3, 2, :blocked)
    }
  }

  TurnMap(floor, example_chair())
}

fn main() {
  one = rooms(room_side, room_side)
  if one.usage().sets < 100 { panic("the room is too plain to show anything") }
  for (columns, rows) in [(65_535, room_side), (room_side, 65_535), (4_080, 4_080)] {
    map = rooms(columns, rows)
    if map.usage().sets != one.usage().sets { panic("a set is missing, or stored twice") }
    for row in 0..rows {
      for column in 0..columns {
        expected = one.headings_in_cell(column % room_side, row % room_side)
        if map.headings_in_cell(column, row) != expected { panic("cell ({column}, {row}) differs") }
      }
    }
  }
}
