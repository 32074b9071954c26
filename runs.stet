// Packs a grid of 64-bit sets, so that any cell's set takes four reads and no search.
//
//   tiles   One for each 8 by 8 cells. A path winds through them, along either the rows or the
//           columns, whichever makes fewer runs. The tile marks where on that path each run starts,
//           and says where its first run is. One that equals the tile below shares its runs.
//   runs    The number of each run's set, in only as many bytes as the largest number needs.
//   sets    Each distinct set, once.
//
// Two summaries let searches pass over many cells at once. A quad has the bits that are in all of 4
// by 4 cells, and a tile's union has those that are in any of its cells.

part packer

import ./floor { CellCount }
import ./numbering { Numbering, are_distinct }
import ./numbers { Numbers }
import ./patch { Patch, stand_for }
import ./quads { Quads, is_own_or_empty }
import ./tile {
  Item, Tile, in_rows, is_rest_of, pass_a_run, runs_before, with_onward_bits, has_all, has_runs_at,
  run_count, run_holding, run_of, tile_side,
}

// `tiles` is what was packed, and `run_sets` is what the numbers stand for.
pub type Runs {
  pub readonly columns: CellCount,
  pub readonly rows: CellCount,
  pub readonly row_tiles: CellCount,
  starts: List<u64>,
  first_runs: List<u32>,
  numbers: Numbers,
  sets: List<u64>,
  pub readonly quads: Quads,
  unions: List<u64>,
  pub readonly tiles: ProofOnly<List<Tile>>,
  run_sets: ProofOnly<List<u64>>,
}
  // Each set is stored once.
  claim are_distinct(@sets)

  claim @row_tiles == (@columns + 7) / 8 and @tiles.size == @row_tiles * ((@rows + 7) / 8)
  claim @starts.size == @tiles.size
    and @first_runs.size == @tiles.size
    and @unions.size == @tiles.size
  claim @quads.last_column == (@columns - 1) / 4 and @quads.last_row == (@rows - 1) / 4
  claim every tile in @tiles { tile.is_valid() }
  claim stand_for(@numbers.items, @sets, @run_sets)
  claim runs_are_stored(@tiles, @starts, @first_runs, @run_sets)
  claim summaries_are_stored(@tiles, @quads.by_tile, @unions) and @quads.has_empty_edges()

spec fn runs_are_stored(tiles: [Tile], starts: [u64], first_runs: [u32], run_sets: [u64]) -> Bool {
  starts.size == tiles.size and first_runs.size == tiles.size and every i, tile in tiles {
    starts[i] == tile.starts and has_runs_at(run_sets, first_runs[i], tile.runs)
  }
}

spec fn summaries_are_stored(tiles: [Tile], quads: [[u64; 4]], unions: [u64]) -> Bool {
  quads.size == tiles.size
    and unions.size == tiles.size
    and every i, tile in tiles { quads[i] == tile.quads and unions[i] == tile.union }
}

// The set that was packed for a cell. Past the grid's edges, it's empty.
pub spec fn Runs.cell(self, column: Int, row: Int) -> u64 {
  opaque

  claim result == 0 or (0 <= column < @columns and 0 <= row < @rows)

  if 0 <= column < @columns
      and 0 <= row < @rows
      and @tiles.get(row / 8 * @row_tiles + column / 8) is some(tile) {
    tile.cell(8 * (column % 8) + row % 8)
  } else {
    0
  }
}

pub spec fn Runs.has_cell(self, column: Int, row: Int) -> Bool {
  0 <= column < @columns and 0 <= row < @rows
}

pub spec fn Runs.has_tile(self, tile_column: Int, tile_row: Int) -> Bool {
  @has_cell(8 * tile_column, 8 * tile_row)
}

// Says whether every cell of a box has some bits.
pub spec fn Runs.has_throughout(
  self,
  left: Int,
  right: Int,
  bottom: Int,
  top: Int,
  bits: u64,
) -> Bool {
  every row in bottom..=top {
    every column in left..=right { has_all(@cell(column, row), bits) }
  }
}

// `bytes` is the size of all the tables.
pub data Usage { sets: Size, runs: Size, bytes: Size }

pub inline fn Runs.get(self, column: Int, row: Int) -> u64 {
  require 0 <= column < @columns, 0 <= row < @rows
  claim result == @cell(column, row)
  claim never panics

  (tile, item) = @place_of(u16(column), u16(row))
  @set_at(tile, item)
}

// Returns the tile that a cell is in, and its item there. Vector code can work out many at once.
pub inline fn Runs.place_of(self, column: u16, row: u16) -> (u32, Item) {
  claim if @has_cell(column, row) {
    result.0 < @tiles.size and @tiles[result.0].cell(result.1) == @cell(column, row)
  }

  claim never panics

  (x, y) = (u32(column), u32(row))
  ((y >> 3) * u32(@row_tiles) + (x >> 3), 8 * (x & 7) + (y & 7))
}

pub inline fn Runs.set_at(self, tile: u32, item: Item) -> u64 {
  proved require tile < @tiles.size
  claim result == @tiles[tile].cell(item)
  claim never panics

  @set_of_run(tile, run_holding(@starts[tile], item))
}

inline fn Runs.set_of_run(self, tile: Int, run: Int) -> u64 {
  proved require 0 <= tile < @tiles.size, 0 <= run < @tiles[tile].runs.size
  claim result == @tiles[tile].runs[run]
  claim never panics

  @sets[Int(@numbers.get(Int(@first_runs[tile]) + run))]
}

// Returns a quad's bits, which are in all of its cells.
pub inline fn Runs.quad(self, column: i32, row: i32) -> u64 {
  proved require 0 <= column <= @quads.last_column, 0 <= row <= @quads.last_row
  claim @has_throughout(4 * column, 4 * column + 3, 4 * row, 4 * row + 3, result) by {
    quad_is_in_its_cells(self, column, row)
  }

  claim if column == 0 or column == @quads.last_column or row == 0 or row == @quads.last_row {
    result == 0
  }

  claim never panics

  @quads.bits[Int(row * i32(@quads.stride) + column)]
}

// Returns the bits that are in all four of a tile's quads.
pub inline fn Runs.in_all_of_tile(self, tile_column: Int, tile_row: Int) -> u64 {
  proved require @has_tile(tile_column, tile_row)
  claim every row in 8 * tile_row..min(8 * tile_row + 8, @rows) {
    every column in 8 * tile_column..min(8 * tile_column + 8, @columns) {
      has_all(@cell(column, row), result)
    }
  } by {
    quad_is_in_its_cells(self, column / 4, row / 4)
  }

  claim never panics

  (bits, stride) = (@quads.bits[..], @quads.stride)
  first = 2 * (tile_row * stride + tile_column)
  bits[first] & bits[first + 1] & bits[first + stride] & bits[first + stride + 1]
}

// Returns bits that include those of every cell in a tile.
pub inline fn Runs.union_of_tile(self, tile_column: Int, tile_row: Int) -> u64 {
  proved require @has_tile(tile_column, tile_row)
  claim every row in 8 * tile_row..8 * tile_row + 8 {
    every column in 8 * tile_column..8 * tile_column + 8 { has_all(result, @cell(column, row)) }
  } by {
    unfold @cell(column, row)
    unfold @tiles[tile_row * @row_tiles + tile_column].is_valid()
  }

  claim never panics

  @unions[tile_row * @row_tiles + tile_column]
}

pub inline fn Runs.prefetch_sets(self, tile_column: Int, tile_row: Int) {
  proved require @has_tile(tile_column, tile_row)
  claim never panics

  tile = tile_row * @row_tiles + tile_column
  proof unfold @tiles[tile].is_valid()
  first = Int(@first_runs[tile])
  for run in first..first + run_count(@starts[tile]) { @sets.prefetch(Int(@numbers.get(run))) }
}

// Returns a bit for each cell of a tile whose set has all of `one` or all of `other`. Bit `8 * y +
// x` is for cell (x, y).
pub inline fn Runs.cells_with_either(
  self,
  tile_column: Int,
  tile_row: Int,
  one: u64,
  other: u64,
) -> u64 {
  proved require @has_tile(tile_column, tile_row)
  claim every row in 8 * tile_row..min(8 * tile_row + 8, @rows) {
    every column in 8 * tile_column..min(8 * tile_column + 8, @columns) {
      has_bit(result, 8 * (row % 8) + column % 8)
        == (has_all(@cell(column, row), one) or has_all(@cell(column, row), other))
    }
  } by {
    unfold @tiles[tile_row * @row_tiles + tile_column].cell(8 * (column % 8) + row % 8)
  }

  claim never panics
  claim terminates

  tile = tile_row * @row_tiles + tile_column
  proof unfold @tiles[tile].is_valid()
  spec runs = @tiles[tile].runs
  starts = @starts[tile]
  var steps = u64(0), left = starts | 1, run = 0
  while left != 0 {
    invariant is_rest_of(starts, left) and run == runs_before(starts, left.trailing_zeros())
    invariant every step in 0..left.trailing_zeros() {
      set = runs[runs_before(starts, step + 1) - 1]
      has_bit(steps, step) == (has_all(set, one) or has_all(set, other))
    }

    // Each run overwrites all of the path from its start.
    proof pass_a_run(starts, left)
    set = @set_of_run(tile, run)
    steps = with_onward_bits(steps, left, (one & ~set == 0) | (other & ~set == 0))
    left &= left - 1
    run += 1
  }

  in_rows(steps, starts & 1 == 1)
}

pub fn Runs.usage(self) -> Usage {
  claim never panics

  bytes = 20 * @starts.size + @numbers.bytes.size + 8 * @sets.size + 8 * @quads.bits.size
  Usage { sets: @sets.size, runs: @numbers.size, bytes }
}

proof fn quad_is_in_its_cells(runs: Runs, column: Int, row: Int) {
  require 0 <= column <= runs.quads.last_column, 0 <= row <= runs.quads.last_row
  claim row * runs.quads.stride + column < runs.quads.bits.size
  claim runs.has_throughout(
    4 * column,
    4 * column + 3,
    4 * row,
    4 * row + 3,
    runs.quads.bits[row * runs.quads.stride + column],
  )

  spec quads = runs.quads
  prove is_own_or_empty(quads.bits, quads.by_tile, quads.stride, column, row)
  spec quad = quads.bits[row * quads.stride + column]
  spec tile = runs.tiles[row / 2 * runs.row_tiles + column / 2]
  if quad != 0 {
    prove not quads.is_empty_at(column, row)
    unfold tile.is_valid()
    prove every y in 4 * row..4 * row + 4 {
      every x in 4 * column..4 * column + 4 { has_all(runs.cell(x, y), quad) }
    }
  }
}
