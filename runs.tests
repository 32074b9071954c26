import random
import ./samples { packed }

fn expect_same_cells(cells: [u64], columns: Int) {
  runs = packed(cells, columns)
  expect runs.rows * runs.columns == cells.size
  expect List.filled_by(cells.size, i => runs.get(i % columns, i / columns)) == cells
  expect runs.sets.sorted() == Set.of(cells).keys().sorted()

  for tile in 0..runs.unions.size {
    (left, bottom) = (tile % runs.row_tiles * 8, tile / runs.row_tiles * 8)
    var union = u64(0)
    for row in bottom..min(bottom + 8, runs.rows) {
      for column in left..min(left + 8, columns) { union |= cells[row * columns + column] }
    }

    expect runs.union_of_tile(left / 8, bottom / 8) == union
  }

  quads = runs.quads
  for row in 0..=quads.last_row {
    for column in 0..=quads.last_column {
      is_inner = 0 < column < quads.last_column and 0 < row < quads.last_row
      var common = if is_inner { u64.max_value() } else { 0 }
      for i in 0..if is_inner { 16 } else { 0 } {
        common &= cells[(4 * row + i / 4) * columns + 4 * column + i % 4]
      }

      expect quads.bits[row * quads.stride + column] == common
    }
  }
}

test "a small map packs into the tables that were worked out by hand" {
  // The left tile's first two columns differ from the rest, and the right tile's first row does.
  row: List<u64> = [7, 7, 9, 9, 9, 9, 9, 9]
  cells = row + List.filled(8, u64(5)) + (row + List.filled(8, u64(7))).repeat(7)
  runs = packed(cells + cells, 16)
  expect runs.sets == [7, 9, 5]
  expect runs.starts == [1 << 16, (1 << 8) | 1, 1 << 16, (1 << 8) | 1]
  expect runs.first_runs == [0, 2, 0, 2]
  expect runs.numbers.bytes == [0, 1, 2, 0, 0, 0, 0]
  expect runs.usage() == Usage { sets: 3, runs: 4, bytes: 80 + 7 + 24 + 128 }
}

test "every cell reads back, and each set is stored once" (seed: u32) {
  var rng = random.new(seed), cells = List<u64>()
  (columns, rows, kinds) = (rng.between(1, 150), rng.between(1, 26), rng.between(1, 40))
  change_chance = rng.float().powi(3)
  for i in 0..columns * rows {
    cells.push(
      if i == 0 or rng.chance(change_chance) {
        u64(rng.below(kinds)) *% 0x9e37_79b9_7f4a_7c15
      } else {
        cells[if i < columns { i - 1 } else { i - columns }]
      }
    )
  }

  expect_same_cells(cells, columns)
}

test "a first row of empty sets isn't mistaken for a repeat" {
  expect_same_cells(List.filled(99, u64(0)), each(1, 33, 99))
}

test "the sets' numbers widen as there are more sets" {
  count = each(1, 2, 3, 256, 257, 65_536, 65_537)
  expect_same_cells(List.filled_by(count.round_up(64), i => u64(i % count)), 64)
}
