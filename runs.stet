// Packs a grid of 64-bit sets, so that any cell's set takes four reads and no search.
//
//   tiles   One for each 8 by 8 cells. A path winds through them, along either the rows or the
//           columns, whichever makes fewer runs. The tile marks where on that path each run starts,
//           and says where its first run is. One that equals the tile below shares its runs.
//   runs    The number of each run's set, in only as many bytes as the largest number needs.
//   sets    Each distinct set, once.
//
// Two summaries let searches pass over many cells at once. A quad has the bits that are in all of 4
// by 4 cells, and a tile's union has those that are in any of its cells.

import ./floor { CellCount }
import ./numbering { Numbering }
import ./numbers { Numbers }
import ./patch { Patch }
import ./quads { Quads }
import ./tile { Item, cells_where, run_count, run_holding, tile_side }

pub type Runs {
  pub readonly columns: CellCount,
  pub readonly rows: CellCount,
  row_tiles: CellCount,
  starts: List<u64>,
  first_runs: List<u32>,
  numbers: Numbers,
  sets: List<u64>,
  pub readonly quads: Quads,
  unions: List<u64>,
}

// `bytes` is the size of all the tables.
pub data Usage { sets: Size, runs: Size, bytes: Size }

pub inline fn Runs.get(self, column: Int, row: Int) -> u64 {
  require 0 <= column < @columns, 0 <= row < @rows

  @set_at(u32((row >> 3) * @row_tiles + (column >> 3)), u32(8 * (column & 7) + (row & 7)))
}

// Returns the tile that a cell is in, and its item there. Vector code can work out many at once.
pub inline fn Runs.place_of(self, column: u16, row: u16) -> (u32, Item) {
  (x, y) = (u32(column), u32(row))
  ((y >> 3) * u32(@row_tiles) + (x >> 3), 8 * (x & 7) + (y & 7))
}

pub inline fn Runs.set_at(self, tile: u32, item: Item) -> u64 {
  @sets[Int(@numbers.get(Int(@first_runs[tile]) + run_holding(@starts[tile], item)))]
}

pub inline fn Runs.union_of_tile(self, tile_column: Int, tile_row: Int) -> u64 {
  @unions[tile_row * @row_tiles + tile_column]
}

pub inline fn Runs.prefetch_sets(self, tile_column: Int, tile_row: Int) {
  tile = tile_row * @row_tiles + tile_column
  first = Int(@first_runs[tile])
  for run in first..first + run_count(@starts[tile]) { @sets.prefetch(Int(@numbers.get(run))) }
}

// Returns a bit for each cell of a tile whose set passes a test. Bit `8 * y + x` is for cell (x,
// y).
pub inline fn Runs.cells_where(
  self,
  tile_column: Int,
  tile_row: Int,
  test: fn(u64) -> Bool,
) -> u64 {
  tile = tile_row * @row_tiles + tile_column
  first = Int(@first_runs[tile])
  cells_where(@starts[tile], run => test(@sets[Int(@numbers.get(first + run))]))
}

pub fn Runs.usage(self) -> Usage {
  bytes = 20 * @starts.size + @numbers.bytes.size + 8 * @sets.size + 8 * @quads.bits.size
  Usage { sets: @sets.size, runs: @numbers.size, bytes }
}

// Takes a grid a patch at a time, so that the whole of it is never held unpacked.
pub type Packer { runs: Runs, numbering: Numbering }

pub fn Packer.new(columns: CellCount, rows: CellCount) -> Packer {
  row_tiles = columns.ceil_div(tile_side)
  tiles = row_tiles * rows.ceil_div(tile_side)
  runs = Runs {
    columns,
    rows,
    row_tiles,
    starts: List.filled(tiles, u64(0)),
    first_runs: List.filled(tiles, u32(0)),
    numbers: Numbers.new(),
    sets: [],
    unions: List.filled(tiles, u64(0)),
    quads: Quads.new(columns, rows),
  }

  Packer { runs, numbering: Numbering.new() }
}

// The patch below this one has to have been added.
pub simd fn Packer.add(edit self, patch: Patch) {
  numbers_of_sets = @numbering.numbers_of(patch.sets)
  numbers = patch.runs.map(index => numbers_of_sets[index])
  @runs.numbers.make_room_for(u32(@numbering.sets.size - 1))
  var at = 0, unshared = 0
  for row in 0..patch.starts.size / patch.row_tiles {
    first_tile = (patch.first_row + row) * @runs.row_tiles + patch.first_column
    for column, starts in patch.starts.chunk(row, patch.row_tiles) {
      (tile, count) = (first_tile + column, run_count(starts))
      below = tile - @runs.row_tiles
      @runs.starts[tile] = starts
      if below >= 0 and @runs.has_runs(below, starts, numbers[at..at + count]) {
        @runs.first_runs[tile] = @runs.first_runs[below]
        if unshared < at { @runs.numbers.extend(numbers[unshared..at]) }
        unshared = at + count
      } else {
        @runs.first_runs[tile] = u32(@runs.numbers.size + at - unshared)
      }

      at += count
    }

    @runs.numbers.extend(numbers[unshared..at])
    unshared = at
    @runs.unions[first_tile..first_tile + patch.row_tiles].copy_from(
      patch.unions.chunk(row, patch.row_tiles)
    )
    @runs.quads.set_row(
      patch.first_column,
      patch.first_row + row,
      patch.quads.chunk(row, patch.row_tiles),
    )
  }
}

inline fn Runs.has_runs(self, tile: Size, starts: u64, numbers: [u32]) -> Bool {
  if @starts[tile] != starts { return false }
  for index, number in numbers {
    if @numbers.get(Int(@first_runs[tile]) + index) != number { return false }
  }

  true
}

pub fn Packer.finish(take self) -> Runs {
  var runs = take @runs
  runs.sets = @numbering.into_sets()
  runs.quads.empty_edges()
  runs
}
