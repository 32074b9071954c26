// A grid with a set for each quad of 4 by 4 cells, which lets a search pass over them all at once.

import ./floor { CellCount }
import ./tile { quad_side, tile_side }

pub type QuadCount = Int where 0 <= it <= 1 << 14

// Each row has `stride` quads, which is enough for whole tiles. `by_tile` has the quads that each
// tile was given.
pub type Quads {
  pub readonly last_column: QuadCount,
  pub readonly last_row: QuadCount,
  pub readonly stride: QuadCount,
  pub readonly bits: List<u64>,
  pub readonly by_tile: ProofOnly<List<[u64; 4]>>,
}
  claim @stride == 2 * (@last_column / 2 + 1) and @last_row < 1 << 14
  claim @by_tile.size == @stride / 2 * (@last_row / 2 + 1) and @bits.size == 4 * @by_tile.size
  claim every row in 0..2 * (@last_row / 2 + 1) {
    every column in 0..@stride { is_own_or_empty(@bits, @by_tile, @stride, column, row) }
  }

pub spec fn is_own_or_empty(
  bits: [u64],
  by_tile: [[u64; 4]],
  stride: Int,
  column: Int,
  row: Int,
) -> Bool {
  opaque

  bits.get(row * stride + column) is some(quad)
    and by_tile.get(row / 2 * (stride / 2) + column / 2) is some(own)
    and (quad == 0 or quad == own[column.floor_mod(2) + 2 * row.floor_mod(2)])
}

pub spec fn Quads.is_empty_at(self, column: Int, row: Int) -> Bool {
  @bits.get(row * @stride + column) == 0
}

pub spec fn Quads.has_empty_edges(self) -> Bool {
  every row in 0..=@last_row {
    every column in 0..=@last_column {
      if row == 0 or row == @last_row or column == 0 or column == @last_column {
        @is_empty_at(column, row)
      }
    }
  }
}

pub fn Quads.new(columns: CellCount, rows: CellCount) -> Quads {
  claim result.last_column == (columns - 1) / 4 and result.last_row == (rows - 1) / 4
  claim every quads in result.by_tile { quads == [0, 0, 0, 0] }

  row_tiles = columns.ceil_div(tile_side)
  tiles = row_tiles * rows.ceil_div(tile_side)
  Quads {
    last_column: (columns - 1) / quad_side,
    last_row: (rows - 1) / quad_side,
    stride: 2 * row_tiles,
    bits: List.filled(4 * tiles, u64(0)),
    by_tile: proof_only(range_list(0, tiles).map(_ => [u64(0); 4])),
  }
}

// Sets the quads of some tiles in a row.
pub fn Quads.set_row(edit self, first_tile: Size, tile_row: Size, tiles: [[u64; 4]]) {
  require 2 * (first_tile + tiles.size) <= @stride, 2 * tile_row <= @last_row
  spec first = tile_row * (old @stride / 2) + first_tile
  claim @last_column == old @last_column and @last_row == old @last_row
  claim every tile, quads in @by_tile {
    quads
      == if first <= tile < first + tiles.size { tiles[tile - first] } else { (old @by_tile)[tile] }
  }

  lower = 2 * tile_row * @stride + 2 * first_tile
  upper = lower + @stride
  copy_half(tiles, 0, edit @bits, lower)
  copy_half(tiles, 1, edit @bits, upper)
  @by_tile = proof_only(@by_tile[..first] + tiles + @by_tile[first + tiles.size..])
  prove every row in 0..2 * (@last_row / 2 + 1) {
    every column in 0..@stride { is_own_or_empty(@bits, @by_tile, @stride, column, row) }
  } by {
    prove is_own_or_empty(old @bits, old @by_tile, @stride, column, row)
    unfold is_own_or_empty(old @bits, old @by_tile, @stride, column, row)
  }
}

// Copies the lower or the upper two quads of each tile.
inline fn copy_half(tiles: [[u64; 4]], half: Int, edit bits: [u64], start: Int) {
  proved require 0 <= half <= 1
  claim every i, quad in bits {
    quad
      == if start <= i < start + 2 * tiles.size {
        tiles[(i - start) / 2][2 * half + (i - start) % 2]
      } else {
        (old bits)[i]
      }
  }

  edit row = bits[start..start + 2 * tiles.size]
  for index, quads in tiles {
    (row[2 * index], row[2 * index + 1]) = (quads[2 * half], quads[2 * half + 1])
  }
}

// The quads at the floor's edges can then stand for everything past them.
pub fn Quads.empty_edges(edit self) {
  claim @has_empty_edges()
  claim @by_tile == old @by_tile and @last_column == old @last_column and @last_row == old @last_row

  for row in 0..@last_row + 1 {
    invariant every i, quad in @bits { quad == 0 or quad == (old @bits)[i] }
    invariant every done in 0..row {
      every column in 0..=@last_column {
        if done == 0 or done == @last_row or column == 0 or column == @last_column {
          @bits.get(done * @stride + column) == 0
        }
      }
    }

    edit bits = @bits.chunk(row, @stride)
    if row == 0 or row == @last_row { bits.fill(0) }
    bits[0] = 0
    bits[@last_column] = 0
  }
}
