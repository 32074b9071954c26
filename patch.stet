// The runs of a rectangle of tiles, whose sets have no numbers yet. Patches can be made side by
// side. Each starts as a draft, which takes its tiles in order of row and column.

import ./floor { CellCount }
import ./numbering { slot_for }
import ./tile {
  Block, Tile, block_tiles, empty_tile_is_valid, has_runs_at, push_runs, quads_of, run_starts,
  tile_side, unions_of,
}

// `sets` has every run's set, and `first_runs` says where each tile's begin.
pub type Draft {
  pub readonly first_column: Size,
  pub readonly first_row: Size,
  pub readonly row_tiles: CellCount,
  starts: List<u64> = [],
  quads: List<[u64; 4]> = [],
  unions: List<u64> = [],
  sets: List<u64> = [],
  pub readonly tiles: ProofOnly<List<Tile>> = proof_only([]),
  first_runs: ProofOnly<List<Int>> = proof_only([0]),
}
  claim lists_hold(@tiles, @starts, @quads, @unions) and runs_hold(@tiles, @first_runs, @sets)

// `sets` has few repeats, and `runs` has the index there of each run's set.
pub type Patch {
  pub readonly first_column: Size,
  pub readonly first_row: Size,
  pub readonly row_tiles: CellCount,
  pub readonly starts: List<u64>,
  pub readonly quads: List<[u64; 4]>,
  pub readonly unions: List<u64>,
  pub readonly sets: List<u64>,
  pub readonly runs: List<u32>,
  pub readonly tiles: ProofOnly<List<Tile>>,
  pub readonly first_runs: ProofOnly<List<Int>>,
  pub readonly run_sets: ProofOnly<List<u64>>,
}
  claim lists_hold(@tiles, @starts, @quads, @unions) and runs_hold(@tiles, @first_runs, @run_sets)
  claim stand_for(@runs, @sets, @run_sets)

spec fn lists_hold(tiles: [Tile], starts: [u64], quads: [[u64; 4]], unions: [u64]) -> Bool {
  starts.size == tiles.size
    and quads.size == tiles.size
    and unions.size == tiles.size
    and every i, tile in tiles {
      tile.is_valid()
        and starts[i] == tile.starts
        and quads[i] == tile.quads
        and unions[i] == tile.union
    }
}

spec fn runs_hold(tiles: [Tile], first_runs: [Int], run_sets: [u64]) -> Bool {
  first_runs.size == tiles.size + 1
    and first_runs[0] == 0
    and first_runs[tiles.size] == run_sets.size
    and every i, tile in tiles {
      first_runs[i + 1] == first_runs[i] + tile.runs.size
        and has_runs_at(run_sets, first_runs[i], tile.runs)
    }
}

// Each number is the index in `sets` of one run's set.
pub spec fn stand_for(numbers: [u32], sets: [u64], run_sets: [u64]) -> Bool {
  numbers.size == run_sets.size
    and every run, number in numbers { number < sets.size and sets[number] == run_sets[run] }
}

// The first cell has to be the corner of a tile.
pub fn Draft.new(column: Size, row: Size, columns: CellCount, rows: CellCount) -> Draft {
  claim result.first_column == column / 8 and result.first_row == row / 8
  claim result.row_tiles == (columns + 7) / 8 and result.tiles.size == 0

  var draft = Draft {
    first_column: column / tile_side,
    first_row: row / tile_side,
    row_tiles: columns.ceil_div(tile_side),
  }

  // Lists that grow in many small steps leave each thread's heap full of gaps.
  tiles = draft.row_tiles * rows.ceil_div(tile_side)
  draft.starts.reserve_exact(tiles)
  draft.quads.reserve_exact(tiles)
  draft.unions.reserve_exact(tiles)
  draft.sets.reserve_exact(32 * tiles)
  draft
}

// Adds the next block. Lanes past the end of a row are left out.
pub inline fn Draft.add_block(edit self, block: Block) {
  spec first = old @tiles.size
  claim (old @tiles).is_prefix_of(@tiles)
    and @tiles.size == first + min(8, @row_tiles - first % @row_tiles)
  claim every tile in first..@tiles.size {
    every item in 0..64 { @tiles[tile].cell(item) == block[item][tile - first] }
  }

  (by_columns, by_rows) = (run_starts(block, false), run_starts(block, true))
  (quads, unions) = (quads_of(block), unions_of(block))
  for lane in 0..@lanes_wanted() {
    invariant lists_hold(@tiles, @starts, @quads, @unions) and runs_hold(@tiles, @first_runs, @sets)
    invariant (old @tiles).is_prefix_of(@tiles) and @tiles.size == first + lane
    invariant every tile in first..@tiles.size {
      every item in 0..64 { @tiles[tile].cell(item) == block[item][tile - first] }
    }

    is_along_rows = by_rows[lane].count_ones() < by_columns[lane].count_ones()
    starts = with_path(if is_along_rows { by_rows[lane] } else { by_columns[lane] }, is_along_rows)
    tile_quads = [quads[0][lane], quads[1][lane], quads[2][lane], quads[3][lane]]
    @starts.push(starts)
    @quads.push(tile_quads)
    @unions.push(unions[lane])
    spec first_run = @sets.size
    push_runs(edit @sets, block, lane, starts, is_along_rows)

    spec tile = Tile { starts, runs: @sets[first_run..], quads: tile_quads, union: unions[lane] }
    prove every item in 0..64 { tile.cell(item) == block[item][lane] } by { unfold tile.cell(item) }
    prove tile.is_valid() by { unfold tile.is_valid() }
    @tiles = proof_only(@tiles + [tile])
    @first_runs = proof_only(@first_runs + [@sets.size])
  }
}

inline fn with_path(starts: u64, is_along_rows: Bool) -> u64 {
  claim if starts & 1 == 0 { (result & 1 == 1) == is_along_rows } by bits
  claim every step in 1..64 { has_bit(result, step) == has_bit(starts, step) } by bits

  starts | u64(Int(is_along_rows))
}

// Adds a block whose sets are all empty.
pub fn Draft.add_empty_block(edit self) {
  spec first = old @tiles.size
  claim (old @tiles).is_prefix_of(@tiles)
    and @tiles.size == first + min(8, @row_tiles - first % @row_tiles)
  claim every tile in first..@tiles.size {
    every item in 0..64 { @tiles[tile].cell(item) == 0 }
  }

  lanes = @lanes_wanted()
  @starts.grow_by(lanes, 0)
  @sets.grow_by(lanes, 0)
  @quads.grow_by(lanes, [0; 4])
  @unions.grow_by(lanes, 0)

  proof empty_tile_is_valid()
  @tiles = proof_only(@tiles + range_list(0, lanes).map(_ => Tile.empty()))
  @first_runs = proof_only(@first_runs + range_list(@sets.size - lanes + 1, @sets.size + 1))
}

inline fn Draft.lanes_wanted(self) -> Int {
  min(block_tiles, @row_tiles - @starts.size % @row_tiles)
}

// Drops most of the repeated sets, so that there's less for the packer to do alone. A small cache
// finds the repeats, and any that it misses are found later.
pub fn Draft.finish(take self) -> Patch {
  claim result.first_column == @first_column and result.first_row == @first_row
  claim result.row_tiles == @row_tiles and result.tiles == @tiles

  Draft { first_column, first_row, row_tiles, starts, quads, unions, sets, tiles, first_runs } =
    take self
  run_sets: ProofOnly<List<u64>> = proof_only(sets)
  (fewer_sets, runs) = without_repeats(sets)
  Patch {
    first_column,
    first_row,
    row_tiles,
    starts,
    quads,
    unions,
    sets: fewer_sets,
    runs,
    tiles,
    first_runs,
    run_sets,
  }
}

fn without_repeats(take run_sets: List<u64>) -> (List<u64>, List<u32>) {
  claim stand_for(result.1, result.0, run_sets)

  var sets = run_sets, runs = List.filled(sets.size, u32(0))
  var cache = [u32(0); 1 << 12], count = 0
  for run in 0..runs.size {
    set = sets[run]
    edit cached = cache[slot_for(set, 64 - 12)]
    is_repeat = (Int(cached) < count) & (sets[Int(cached)] == set)
    cached = if is_repeat { cached } else { u32(count) }
    sets[count] = set
    runs[run] = cached
    count += Int(not is_repeat)
  }

  (copy sets[..count], runs)
}
