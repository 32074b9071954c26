// Takes a grid a patch at a time, so that the whole of it is never held unpacked.

part of runs

// Until it's packed, a tile has no runs.
pub type Packer {
  pub readonly columns: CellCount,
  pub readonly rows: CellCount,
  pub readonly row_tiles: CellCount,
  index: Index,
  numbering: Numbering,
  quads: Quads,
  unions: List<u64>,
  pub readonly tiles: ProofOnly<List<Tile>>,
}
  claim @row_tiles == (@columns + 7) / 8 and @tiles.size == @row_tiles * ((@rows + 7) / 8)
  claim @quads.last_column == (@columns - 1) / 4 and @quads.last_row == (@rows - 1) / 4
  claim @index.holds(@tiles, @numbering.sets)
  claim summaries_are_stored(@tiles, @quads.by_tile, @unions)

type Index {
  starts: List<u64>,
  first_runs: List<u32>,
  numbers: Numbers,
  run_sets: ProofOnly<List<u64>>,
}

spec fn Index.holds(self, tiles: [Tile], sets: [u64]) -> Bool {
  stand_for(@numbers.items, sets, @run_sets)
    and runs_are_stored(tiles, @starts, @first_runs, @run_sets)
}

pub spec fn Packer.tile(self, tile_column: Int, tile_row: Int) -> Tile? {
  @tiles.get(tile_row * @row_tiles + tile_column)
}

pub fn Packer.new(columns: CellCount, rows: CellCount) -> Packer {
  claim result.columns == columns and result.rows == rows

  row_tiles = columns.ceil_div(tile_side)
  tiles = row_tiles * rows.ceil_div(tile_side)
  Packer {
    columns,
    rows,
    row_tiles,
    index: Index {
      starts: List.filled(tiles, u64(0)),
      first_runs: List.filled(tiles, u32(0)),
      numbers: Numbers.new(),
      run_sets: proof_only([]),
    },
    numbering: Numbering.new(),
    quads: Quads.new(columns, rows),
    unions: List.filled(tiles, u64(0)),
    tiles: proof_only(range_list(0, tiles).map(_ => Tile { ..Tile.empty(), runs: [] })),
  }
}

// Runs are only shared with the patch below if that was added first.
pub simd fn Packer.add(edit self, patch: Patch) {
  require patch.first_column + patch.row_tiles <= @row_tiles
  claim @columns == old @columns and @rows == old @rows

  // The patch's tiles go in its own rectangle, and no other tile changes.
  claim @has_added(old self, patch, patch.tiles.size / patch.row_tiles)

  numbers_of_sets = @numbering.numbers_of(patch.sets)
  numbers = patch.runs.map(index => numbers_of_sets[index])
  @index.numbers.make_room_for(u32(@numbering.sets.size - 1))
  var at = 0
  for row in 0..patch.starts.size / patch.row_tiles {
    invariant @columns == old @columns and @rows == old @rows and @has_added(old self, patch, row)

    at = @add_row(patch, row, numbers, at)
  }
}

pub spec fn Packer.has_added(self, before: Packer, patch: Patch, rows: Int) -> Bool {
  every row in 0..(@rows + 7) / 8 {
    every column in 0..@row_tiles {
      (x, y) = (column - patch.first_column, row - patch.first_row)
      @tile(column, row)
        == if 0 <= x < patch.row_tiles and 0 <= y < rows {
          patch.tiles.get(y * patch.row_tiles + x)
        } else {
          before.tile(column, row)
        }
    }
  }
}

// Adds a row of a patch's tiles, whose runs start at `first_run`. Returns where they end.
inline fn Packer.add_row(
  edit self,
  patch: Patch,
  row: Size,
  numbers: [u32],
  first_run: Int,
) -> Int {
  spec first = row * patch.row_tiles
  proved require first + patch.row_tiles <= patch.tiles.size, first_run == patch.first_runs[first]
  proved require patch.first_column + patch.row_tiles <= @row_tiles
  proved require stand_for(numbers, @numbering.sets, patch.run_sets),
    @numbering.sets.size - 1 <= @index.numbers.mask
  claim result == patch.first_runs[first + patch.row_tiles]
  claim @columns == old @columns and @rows == old @rows
  claim @numbering.sets == old @numbering.sets and @index.numbers.mask == old @index.numbers.mask
  claim every y in 0..(@rows + 7) / 8 {
    every x in 0..@row_tiles {
      @tile(x, y)
        == if y == patch.first_row + row and 0 <= x - patch.first_column < patch.row_tiles {
          patch.tiles.get(first + x - patch.first_column)
        } else {
          (old self).tile(x, y)
        }
    }
  }

  first_tile = (patch.first_row + row) * @row_tiles + patch.first_column
  @unions[first_tile..first_tile + patch.row_tiles].copy_from(
    patch.unions.chunk(row, patch.row_tiles)
  )
  @quads.set_row(patch.first_column, patch.first_row + row, patch.quads.chunk(row, patch.row_tiles))

  // The runs from `unshared` to `at` are still to be stored.
  var at = first_run, unshared = first_run
  for column, starts in patch.starts.chunk(row, patch.row_tiles) {
    invariant at == patch.first_runs[first + column] and 0 <= unshared <= at <= numbers.size
    invariant stand_for(
      @index.numbers.items + numbers[unshared..at],
      @numbering.sets,
      @index.run_sets,
    )
    invariant runs_are_stored(@tiles, @index.starts, @index.first_runs, @index.run_sets)
    invariant @tiles.size == old @tiles.size and every i, tile in @tiles {
      tile
        == if first_tile <= i < first_tile + column {
          patch.tiles[first + i - first_tile]
        } else {
          (old @tiles)[i]
        }
    }

    spec added = patch.tiles[first + column]
    (tile, count) = (first_tile + column, run_count(starts))
    prove count == added.runs.size and has_runs_at(patch.run_sets, at, added.runs)
    below = tile - @row_tiles
    if below >= 0 and @index.has_runs(below, starts, numbers[at..at + count]) {
      prove has_runs_at(@index.run_sets, @index.first_runs[below], added.runs)
      @index.first_runs[tile] = @index.first_runs[below]
      if unshared < at { @index.numbers.extend(numbers[unshared..at]) }
      unshared = at + count
    } else {
      @index.first_runs[tile] = u32(@index.numbers.size + at - unshared)
      @index.run_sets = proof_only(@index.run_sets + added.runs)
    }

    @index.starts[tile] = starts
    @tiles = proof_only(@tiles.with_item_at(tile, added))
    at += count
  }

  @index.numbers.extend(numbers[unshared..at])
  at
}

inline fn Index.has_runs(self, tile: Size, starts: u64, numbers: [u32]) -> Bool {
  claim if result {
    @first_runs[tile] + numbers.size <= @numbers.size
      and every run, number in numbers { @numbers.items[@first_runs[tile] + run] == number }
  }

  first = Int(@first_runs[tile])
  if @starts[tile] != starts or first + numbers.size > @numbers.size { return false }
  for run, number in numbers {
    if @numbers.get(first + run) != number { return false }
  }

  true
}

// Every tile has to have been added.
pub fn Packer.finish(take self) -> Runs {
  proved require every tile in @tiles { tile.is_valid() }
  claim result.columns == @columns and result.rows == @rows and result.tiles == @tiles

  Packer { columns, rows, row_tiles, index, numbering, quads: edged_quads, unions, tiles } =
    take self
  Index { starts, first_runs, numbers, run_sets } = take index
  var quads = edged_quads
  quads.empty_edges()
  Runs {
    columns,
    rows,
    row_tiles,
    starts,
    first_runs,
    numbers,
    sets: numbering.into_sets(),
    quads,
    unions,
    tiles,
    run_sets,
  }
}
