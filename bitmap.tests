import random
import ./samples { cells_of }

test "a span can cross words" {
  var cells = Bitmap.new(100)
  cells.add_span(3, -90, 95)
  expect cells.has_span(3, -90, 95) and cells.has_span(3, 0, 0) and not cells.has_span(2, 0, 0)
  expect not cells.has_span(3, -91, 0) and not cells.has_span(3, 0, 96)
}

test "a square turns about the middle of cell (0, 0)" {
  expect CellSquare { column: 1, row: 2, level: 2 }.turned()
    == CellSquare { column: -5, row: 1, level: 2 }
}

test "a box of cells is covered by a few squares" {
  var cells = Bitmap.new(8)
  for row in -4..4 { cells.add_span(row, -8, 7) }
  expect cells.squares()
    == [CellSquare { column: -8, row: -4, level: 3 }, CellSquare { column: 0, row: -4, level: 3 }]
  expect cells.middle_extent() == 3
}

test "the squares cover any set, and nothing else" (seed: u32) {
  var rng = random.new(seed), expected = Set<(Int, Int)>()
  extent = rng.below(41) / rng.between(1, 4)
  var cells = Bitmap.new(extent)
  for _ in 0..rng.below(30) {
    (first, bottom) = (rng.between(-extent, extent), rng.between(-extent, extent))
    last = first + rng.below(extent - first + 1) / rng.between(1, 3)
    for row in bottom..=rng.between(bottom, extent) {
      cells.add_span(row, first, last)
      for column in first..=last { expected.add((column, row)) }
    }
  }

  expect cells_of(cells.squares()) == expected
}
