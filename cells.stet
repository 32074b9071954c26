// Finds the cell that a place is in. These all agree about a place on the floor, and give a cell
// that's off the floor for one that's off it.
//
// - `cell_holding` takes one coordinate in whole millimeters, as a Pose has.
// - `cell_of` takes one that hasn't been rounded, as a Vector has. Use it, or `headings_under`,
//   unless you have a reason not to.
// - `cell_under` is `cell_of` for both coordinates, and is there for the speed of a plan's search.
//
// `Visited.site_of` isn't one of these. It measures in a search's steps, and only roughly.

part of turnroom

// Returns the column or row that holds a position. For one that's off the floor, it's off it too.
inline fn TurnMap.cell_holding(self, position: Int) -> Int {
  claim result == if 0 <= position < 1 << 32 { position / @cell_size } else { -1 } by {
    if 0 <= position < 1 << 32 { reciprocal_divides(position, @cell_size, @reciprocal) }
  }

  if 0 <= position < 1 << 32 { Int((2 * u64(position)).mul_high(@reciprocal)) } else { -1 }
}

proof fn reciprocal_divides(number: Int, divisor: CellSize, reciprocal: Int) {
  require 0 <= number < 1 << 46, 1 << 63 <= reciprocal * divisor < (1 << 63) + divisor
  claim number * reciprocal / (1 << 63) == number / divisor

  spec quotient = number / divisor
  prove quotient * (1 << 63) * divisor <= number * reciprocal * divisor
  prove number * reciprocal * divisor < (quotient + 1) * (1 << 63) * divisor
}

// A cell's edges are at whole numbers, so rounding a position down first doesn't change its cell.
inline fn TurnMap.cell_of(self, position: F64) -> Int { @cell_holding(rounded_down(position)) }

// Positions past these limits are off every floor, and so are the limits.
inline fn rounded_down(position: F64) -> Int {
  if position < 0.0 { -1 } else { position.to_int_clamped(-1, (1 << 32) - 1) }
}

inline fn TurnMap.headings_under(self, at: Vector) -> Headings {
  @headings_in_cell(@cell_of(at.x), @cell_of(at.y))
}

// This is the cell that `cell_of` gives, since dividing by a whole number never rounds up to one.
inline fn TurnMap.cell_under(self, at: Vector) -> Cell {
  (columns, rows) = (at.x / F64(@cell_size), at.y / F64(@cell_size))
  Cell {
    column: i32(columns.floor().to_int_clamped(-1, 65_535)),
    row: i32(rows.floor().to_int_clamped(-1, 65_535)),
  }
}
