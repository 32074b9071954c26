// Packs a grid of 64-bit sets, so that any cell's set takes three reads and no search.
//
//   blocks  One for each 32 cells of a row. It marks the cells where a run starts, and says where
//           its first run is. A block that equals the one in the row before shares its runs.
//   runs    The number of each run's set, in only as many bits as the largest number needs.
//   sets    Each distinct set, once.

import ./floor { CellCount }

const block_cells = 32

// Bit n of `starts` is set if the block's cell n starts a run, as its cell 0 always does.
data Block { starts: u32, first_run: u32 }

type NumberWidth = Int where 0 <= it <= 32

pub type Runs {
  pub readonly columns: CellCount,
  pub readonly rows: Size,
  row_blocks: Size,
  blocks: List<Block>,
  run_count: Size,
  number_width: NumberWidth,
  packed_numbers: List<u8>,
  sets: List<u64>,
}

// `bytes` is the size of the three tables.
pub data Usage { sets: Size, runs: Size, bytes: Size }

pub fn Runs.get(self, column: Int, row: Int) -> u64 {
  require 0 <= column < @columns, 0 <= row < @rows

  block = @blocks[row * @row_blocks + column / block_cells]
  starts_so_far = (block.starts <<% (block_cells - 1 - column % block_cells)).count_ones()
  bit = (Int(block.first_run) + starts_so_far - 1) * @number_width
  number = (@packed_numbers.load_le64(bit >> 3) >> (bit & 7)) & ((u64(1) << @number_width) - 1)
  @sets[Int(number)]
}

pub fn Runs.usage(self) -> Usage {
  bytes = 8 * @blocks.size + @packed_numbers.size + 8 * @sets.size
  Usage { sets: @sets.size, runs: @run_count, bytes }
}

// Takes a grid one row at a time, so that the whole of it is never held unpacked.
pub type Packer {
  columns: CellCount,
  rows: Size = 0,
  last_row: List<u64>,
  blocks: List<Block> = [],
  numbers: List<u32> = [],
  number_of_set: Map<u64, u32> = Map(),
}

pub fn Packer.new(columns: CellCount) -> Packer {
  Packer { columns, last_row: List.filled(columns, u64(0)) }
}

pub fn Packer.add_row(edit self, row: [u64]) {
  require row.size == @columns

  row_blocks = @columns.ceil_div(block_cells)
  for start in 0..row.size by block_cells {
    end = min(start + block_cells, row.size)
    if @rows > 0 and row[start..end] == @last_row[start..end] {
      @blocks.push(@blocks[@blocks.size - row_blocks])
    } else {
      @add_block(row[start..end])
      @last_row[start..end].copy_from(row[start..end])
    }
  }

  @rows += 1
}

fn Packer.add_block(edit self, cells: [u64]) {
  require cells.size <= block_cells

  var block = Block { starts: 0, first_run: u32(@numbers.size) }
  for index, set in cells {
    if index > 0 and set == cells[index - 1] { continue }
    block.starts |= u32(1) << index
    next_number = u32(@number_of_set.size)
    @numbers.push(@number_of_set.get_or_insert(set, next_number))
  }

  @blocks.push(block)
}

pub fn Packer.finish(take self) -> Runs {
  require @rows > 0

  // With eight spare bytes, even the last number can be read or written as part of a whole word.
  number_width: NumberWidth = u64(@number_of_set.size - 1).bit_width()
  var packed_numbers = List.filled(@numbers.size * number_width / 8 + 8, u8(0))
  for run, number in @numbers {
    bit = run * number_width
    word = packed_numbers.load_le64(bit / 8) | (u64(number) << (bit % 8))
    packed_numbers.store_le64(bit / 8, word)
  }

  Runs {
    columns: @columns,
    rows: @rows,
    row_blocks: @columns.ceil_div(block_cells),
    run_count: @numbers.size,
    number_width,
    packed_numbers,
    sets: @number_of_set.keys(),
    blocks: take @blocks,
  }
}
