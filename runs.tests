import random

fn packed(cells: [u64], columns: Int) -> Runs {
  var packer = Packer.new(columns)
  for row in cells.chunks(columns) { packer.add_row(row) }
  packer.finish()
}

fn expect_same_cells(cells: [u64], columns: Int) {
  runs = packed(cells, columns)
  expect runs.rows * runs.columns == cells.size
  expect List.filled_by(cells.size, i => runs.get(i % columns, i / columns)) == cells
  expect runs.sets.sorted() == Set.of(cells).keys().sorted()
}

test "the tables, worked by hand" {
  runs = packed([7, 7, 9, 7, 7, 9, 5, 7, 7], 3)
  expect runs.sets == [7, 9, 5]
  expect runs.blocks.map(block => (block.starts, block.first_run))
    == [(0b101, 0), (0b101, 0), (0b011, 2)]
  expect runs.number_width == 2 and runs.packed_numbers[0] == 0b00_10_01_00
  expect runs.usage() == Usage { sets: 3, runs: 4, bytes: 24 + 9 + 24 }
}

test "every cell reads back, and each set is stored once" (seed: u32) {
  var rng = random.new(seed), cells = List<u64>()
  (columns, rows, kinds) = (rng.between(1, 100), rng.between(1, 8), rng.between(1, 40))
  change_chance = rng.float().powi(3)
  for i in 0..columns * rows {
    cells.push(
      if i == 0 or rng.chance(change_chance) {
        u64(rng.below(kinds)) *% 0x9e37_79b9_7f4a_7c15
      } else {
        cells[if i < columns { i - 1 } else { i - columns }]
      }
    )
  }

  expect_same_cells(cells, columns)
}

test "a first row of empty sets isn't mistaken for a repeat" {
  expect_same_cells(List.filled(99, u64(0)), each(1, 33, 99))
}

test "numbers widen as there are more sets" {
  count = each(1, 2, 3, 256, 257, 65_536, 65_537)
  expect_same_cells(List.filled_by(count.round_up(64), i => u64(i % count)), 64)
}
