// A tile is 8 by 8 cells, each with a 64-bit set. Item `8 * x + y` is its cell (x, y).
//
// A path winds through the cells, along either the rows or the columns, and cuts them into runs of
// one set. Bit n of a tile's `starts` is set if step n of the path starts a run. Step 0 always
// does, so its bit says instead whether the path goes along the rows.

part proofs/tile

pub const tile_side = 8
pub const quad_side = 4

pub type Item = u32 where it < 64
type Step = Int where 0 <= it < 64
type SmallStep = u8 where it < 64

// All that's stored about a tile, however it's laid out. `runs` has each run's set.
pub spec data Tile { starts: u64, runs: List<u64>, quads: [u64; 4], union: u64 }

pub spec fn Tile.empty() -> Tile { Tile { starts: 0, runs: [0], quads: [0; 4], union: 0 } }

pub spec fn Tile.cell(self, item: Int) -> u64 {
  opaque

  @runs.get(run_of(@starts, item)) else 0
}

// A quad has only bits that are in all of its 4 by 4 cells, and the union has any that's in a cell.
pub spec fn Tile.is_valid(self) -> Bool {
  opaque

  @runs.size == runs_before(@starts, 64) and every item in 0..64 {
    has_all(@cell(item), @quads[item / 32 + 2 * (item % 8 / 4)]) and has_all(@union, @cell(item))
  }
}

pub spec fn has_all(set: u64, part: u64) -> Bool { part & ~set == 0 }

pub spec fn has_runs_at(sets: [u64], first: Int, runs: [u64]) -> Bool {
  0 <= first <= sets.size - runs.size
    and every run in 0..runs.size { sets[first + run] == runs[run] }
}

// Counts the runs that start before a step.
pub spec fn runs_before(starts: u64, step: Int) -> Int {
  claim if step > 0 { 1 <= result <= step } else { result == 0 }

  if step <= 0 {
    0
  } else {
    runs_before(starts, step - 1) + Int(step == 1 or has_bit(starts, step - 1))
  }
}

pub spec fn run_of(starts: u64, item: Int) -> Int {
  runs_before(starts, step_at(item, starts & 1 == 1) + 1) - 1
}

pub spec fn step_at(item: Int, is_along_rows: Bool) -> Int {
  (line, along) = if is_along_rows { (item % 8, item / 8) } else { (item / 8, item % 8) }
  8 * line + if line % 2 == 0 { along } else { 7 - along }
}

// Returns the item at a step. The path doubles back at the end of each row or column.
inline fn item_at(step: Step, is_along_rows: Bool) -> Step {
  claim step_at(result, is_along_rows) == step

  (line, along) = (step >> 3, (step ^ (7 * ((step >> 3) & 1))) & 7)
  if is_along_rows { 8 * along + line } else { 8 * line + along }
}

// These are the paths along the columns and then along the rows, as a table each way.
const items_by_step: [SmallStep; 128] = path_table(false)
const steps_by_item: [SmallStep; 128] = path_table(true)

fn path_table(is_inverse: Bool) -> [SmallStep; 128] {
  var entries: [SmallStep; 128] = [0; 128]
  for path in 0..2 {
    for step in 0..64 {
      item = item_at(step, path == 1)
      (from, to) = if is_inverse { (item, step) } else { (step, item) }
      entries[64 * path + from] = u8(to)
    }
  }

  entries
}

pub inline fn run_count(starts: u64) -> Int {
  claim result == runs_before(starts, 64)

  (starts | 1).count_ones()
}

// Returns which of a tile's runs an item is in.
pub inline fn run_holding(starts: u64, item: Item) -> Int {
  claim result == run_of(starts, item) and 0 <= result < runs_before(starts, 64)

  step = Int(steps_by_item[64 * Int(starts & 1) + Int(item)])
  prove step == step_at(item, starts & 1 == 1)
  proof ones_count_runs(starts, step)
  ((starts >> 1) & ((u64(1) << step) - 1)).count_ones()
}

// Sets or clears every bit from the lowest of `from` upward.
pub inline fn with_onward_bits(bits: u64, from: u64, is_set: Bool) -> u64 {
  claim every bit in 0..64 {
    has_bit(result, bit) == if bit < from.trailing_zeros() { has_bit(bits, bit) } else { is_set }
  } by bits

  onward = from | (0 -% from)
  (bits & ~onward) | (onward & (0 -% u64(Int(is_set))))
}

// Puts a path's bits in order of row and column, so that bit `8 * y + x` is for cell (x, y).
pub inline fn in_rows(steps: u64, is_along_rows: Bool) -> u64 {
  claim every item in 0..64 {
    has_bit(result, 8 * (item % 8) + item / 8) == has_bit(steps, step_at(item, is_along_rows))
  } by bits

  odd_lines: u64 = 0xff00_ff00_ff00_ff00
  lines = (steps & ~odd_lines) | (steps.reverse_bits().swap_bytes() & odd_lines)
  if is_along_rows { lines } else { transposed(lines) }
}

// Transposes a square of 8 by 8 bits.
inline fn transposed(bits: u64) -> u64 {
  pairs = swap_bits(bits, 7, 0x00aa_00aa_00aa_00aa)
  swap_bits(swap_bits(pairs, 14, 0x0000_cccc_0000_cccc), 28, 0x0000_0000_f0f0_f0f0)
}

// Swaps some bits with those that are `apart` places higher.
inline fn swap_bits(bits: u64, apart: Step, lower: u64) -> u64 {
  different = (bits ^ (bits >> apart)) & lower
  bits ^ different ^ (different <<% apart)
}

// A block is a row of tiles that are worked on together, one in each lane.
pub const block_tiles = 8
pub const block_columns = block_tiles * tile_side
pub type Block = [[u64; block_tiles]; 64]

// Every change of set along the path starts a run.
pub spec fn marks_changes(starts: u64, block: Block, lane: Int, is_along_rows: Bool) -> Bool {
  require 0 <= lane < 8

  every step in 1..64 {
    has_bit(starts, step)
      == (block[item_at(step, is_along_rows)][lane]
        != block[item_at(step - 1, is_along_rows)][lane])
  }
}

pub inline fn run_starts(block: Block, is_along_rows: Bool) -> [u64; block_tiles] {
  claim every lane in 0..8 {
    result[lane] & 1 == 0 and marks_changes(result[lane], block, lane, is_along_rows)
  }

  var starts = [u64(0); block_tiles]
  for step in 1..64 {
    invariant every lane in 0..8 {
      every bit in 0..64 {
        has_bit(starts[lane], bit)
          == (1 <= bit < step
            and block[item_at(bit, is_along_rows)][lane]
              != block[item_at(bit - 1, is_along_rows)][lane])
      }
    }

    (here, before) = (block[item_at(step, is_along_rows)], block[item_at(step - 1, is_along_rows)])
    starts = marked(starts, step, here, before)
  }

  starts
}

// Sets one bit in the lanes where two items differ.
inline fn marked(
  words: [u64; block_tiles],
  bit: Step,
  a: [u64; block_tiles],
  b: [u64; block_tiles],
) -> [u64; block_tiles] {
  claim every lane in 0..8 {
    every i in 0..64 {
      has_bit(result[lane], i) == (has_bit(words[lane], i) or (i == bit and a[lane] != b[lane]))
    }
  }

  var next = words
  for k in 0..block_tiles {
    next[k] |= if a[k] != b[k] { u64(1) << bit } else { 0 }
  }

  next
}

// Adds the set of each of one tile's runs.
pub inline fn push_runs(
  edit sets: List<u64>,
  block: Block,
  lane: Int,
  starts: u64,
  is_along_rows: Bool,
) {
  proved require 0 <= lane < 8,
    is_along_rows == (starts & 1 == 1),
    marks_changes(starts, block, lane, is_along_rows)
  spec first = old sets.size
  claim (old sets).is_prefix_of(sets) and sets.size == first + runs_before(starts, 64)
  claim every item in 0..64 { sets.get(first + run_of(starts, item)) == block[item][lane] }

  path = 64 * Int(is_along_rows)
  var left = starts | 1
  while left != 0 {
    invariant sets.size == first + runs_before(starts, left.trailing_zeros())
    invariant every step in 0..left.trailing_zeros() {
      sets.get(first + runs_before(starts, step + 1) - 1)
        == block[item_at(step, is_along_rows)][lane]
    }

    spec start = left.trailing_zeros()
    proof pass_a_run(starts, left)
    proof tables_follow_the_path(start, is_along_rows)

    sets.push(block[Int(items_by_step[path + left.trailing_zeros()])][lane])
    left &= left - 1
  }
}

// Returns each tile's quads, in order of row and column.
pub inline fn quads_of(block: Block) -> [[u64; block_tiles]; 4] {
  claim every item in 0..64 {
    every lane in 0..8 {
      has_all(block[item][lane], result[item / 32 + 2 * (item % 8 / 4)][lane])
    }
  }

  var quads = [[u64.max_value(); block_tiles]; 4]
  for item in 0..64 {
    invariant every done in 0..item {
      every lane in 0..8 {
        has_all(block[done][lane], quads[done / 32 + 2 * (done % 8 / 4)][lane])
      }
    }

    quad = item / 32 + 2 * (item / 4 % 2)
    for k in 0..block_tiles { quads[quad][k] &= block[item][k] }
  }

  quads
}

pub inline fn unions_of(block: Block) -> [u64; block_tiles] {
  claim every item in 0..64 {
    every lane in 0..8 { has_all(result[lane], block[item][lane]) }
  }

  var bits = [u64(0); block_tiles]
  for item in 0..64 {
    for k in 0..block_tiles { bits[k] |= block[item][k] }
  }

  bits
}
