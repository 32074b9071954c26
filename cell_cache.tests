import random
import ./visited { Visited }

test "there's a cache only if a step is one cell" {
  expect CellCache.new(step: 13, cell_size: 13) is not none
  expect CellCache.new(step: 24, cell_size: 12) is none
}

test "a step gets the headings of its own cells, whatever was looked up before" (seed: u32) {
  var rng = random.new(seed), visited = Visited.new(25)
  var cache = CellCache.new(25, 25) else panic("a step is one cell")
  cells = List.filled_by(42 * 42, _ => u64(rng.below(1 << 16) * rng.below(4)))
  for _ in 0..2_000 {
    (column, row) = (rng.between(1, 40), rng.between(1, 40))
    (from_column, from_row) = (column + rng.between(-1, 1), row + rng.between(-1, 1))
    site = visited.site_of(F64(25 * column + 12), F64(25 * row + 12))
    from = Cell { column: i32(from_column), row: i32(from_row) }
    end = cache.end_of_step(from, site, (x, y) => Headings { bits: cells[42 * y + x] })
    expect end.cell == Cell { column: i32(column), row: i32(row) }
    expect end.clear.bits == cells[42 * row + column]
    expect end.beside.bits == cells[42 * row + from_column] & cells[42 * from_row + column]
  }
}
