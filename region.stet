// Finds the headings at which a chair fits, for every cell of one region of a floor.
//
// The region is turned into planes, in which one read tests a square of a footprint for a block of
// 512 pivots. That gives a row of bits for each heading, which is then transposed into a word of
// headings for each cell.

part proofs/region

import ./bitmap { CellSquare }
import ./floor { CellCount, Floor }
import ./footprint { Footprints }
import ./headings { heading_count }
import ./patch { Draft, Patch }
import ./planes { Window, is_plane, is_shown, planes_of, shows }
import ./set_bits { word_has_its_bytes }
import ./tile { Block, Tile, block_columns, block_tiles, tile_side }
import ./transpose { transpose }

pub const region_columns = 512

// With the pivot in this cell, every cell of every square is free. A footprint has no squares if
// the chair is too large to fit at its heading anywhere.
pub spec fn fits(floor: Floor, squares: [CellSquare], column: Int, row: Int) -> Bool {
  squares.size > 0 and every square in squares {
    floor.is_square_free(column + square.column, row + square.row, 1 << square.level)
  }
}

// A heading's bit is set only if its footprint fits, and always if the core fits too. The core is
// meant to be a part of every footprint.
pub spec fn are_fitted(
  bits: u64,
  floor: Floor,
  footprints: Footprints,
  column: Int,
  row: Int,
) -> Bool {
  opaque

  footprints.by_heading.size == 64 and every heading, squares in footprints.by_heading {
    if has_bit(bits, heading) {
      fits(floor, squares, column, row)
    } else {
      not fits(floor, squares, column, row) or not fits(floor, footprints.core, column, row)
    }
  }
}

pub spec fn is_tile_fitted(
  tile: Tile,
  floor: Floor,
  footprints: Footprints,
  tile_column: Int,
  tile_row: Int,
) -> Bool {
  opaque

  every item in 0..64 {
    are_fitted(
      tile.cell(item),
      floor,
      footprints,
      8 * tile_column + item / 8,
      8 * tile_row + item % 8,
    )
  }
}

// The size of a region, and how its planes are laid out. They have a border that's wide enough for
// every footprint.
pub data Layout {
  columns: Size,
  rows: Size,
  border: Border,
  levels: Size,
  stride: Size,
  plane: Size,
}

pub data Border { columns: Size, rows: Size }

// Where to read each of a footprint's squares, when the pivot is in a region's first cell. Knowing
// the furthest saves testing each one against the end of the planes.
type Offsets { all: List<Size>, furthest: Size } where every offset in all { offset <= furthest }

// What fitting any region of a floor needs, which is worked out once for the floor and the chair.
pub type Fitter {
  pub readonly layout: Layout,
  offsets: List<Offsets>,
  core: Offsets,
  pub readonly footprints: ProofOnly<Footprints>,
}
  claim @layout.is_valid()
  claim @offsets.size == 64 and @footprints.by_heading.size == 64
  claim every heading, offsets in @offsets {
    offsets.are_for(@footprints.by_heading[heading], @layout)
  }
  claim @core.are_for(@footprints.core, @layout)

pub spec fn Layout.is_valid(self) -> Bool {
  @columns > 0
    and @columns % 64 == 0
    and @rows > 0
    and @rows % 8 == 0
    and @stride >= @columns + 2 * @border.columns
    and @plane == @stride * (@rows + 2 * @border.rows)
}

spec fn Border.holds(self, square: CellSquare) -> Bool {
  -@columns <= square.column
    and square.column + (1 << square.level) - 1 <= @columns
    and -@rows <= square.row
    and square.row + (1 << square.level) - 1 <= @rows
}

spec fn Offsets.are_for(self, squares: [CellSquare], layout: Layout) -> Bool {
  opaque

  @all.size == squares.size and every i, square in squares {
    layout.border.holds(square)
      and square.level < layout.levels
      and @all[i] == layout.offset_of(square)
  }
}

spec fn Layout.offset_of(self, square: CellSquare) -> Int {
  square.level * @plane + (square.row + @border.rows) * @stride + square.column + @border.columns
}

pub fn border_for(squares: [CellSquare]) -> Border {
  claim every square in squares { result.holds(square) }

  var border = Border { columns: 0, rows: 0 }
  for square in squares {
    last = (1 << square.level) - 1
    border.columns = max(border.columns, max(-square.column, square.column + last))
    border.rows = max(border.rows, max(-square.row, square.row + last))
  }

  border
}

pub fn Fitter.new(floor: Floor, footprints: Footprints) -> Fitter {
  require footprints.by_heading.size == heading_count
  claim result.footprints == footprints

  all_squares = footprints.by_heading.flatten() + footprints.core
  border = border_for(all_squares)
  var levels = 1
  for square in all_squares { levels = max(levels, square.level + 1) }
  prove every square in all_squares { square.level < levels }
  prove every squares in footprints.by_heading {
    every square in squares { all_squares.has(square) }
  }

  // Tall regions waste less on their borders, but a small floor needs enough to share out.
  columns = min(region_columns, floor.columns.round_up(block_columns))
  rows = max((floor.rows / 8).clamp(32, 64), border.rows / 4).round_up(tile_side)
  stride = (columns + 2 * border.columns).round_up(64)
  layout = Layout {
    columns,
    rows,
    border,
    levels,
    stride,
    plane: stride * (rows + 2 * border.rows),
  }

  Fitter {
    layout,
    offsets: footprints.by_heading.map(squares => layout.offsets(squares)),
    core: layout.offsets(footprints.core),
    footprints: proof_only(footprints),
  }
}

fn Layout.offsets(self, squares: [CellSquare]) -> Offsets {
  claim if every square in squares { @border.holds(square) and square.level < @levels } {
    result.are_for(squares, self)
  }

  all = squares.map(square => {
    Size(
      square.level * @plane
        + (square.row + @border.rows) * @stride
        + square.column
        + @border.columns
    )
  })

  Offsets { furthest: all.max() else 0, all }
}

fn Layout.window_at(self, column: Size, row: Size) -> Window {
  Window {
    left: column - @border.columns,
    bottom: row - @border.rows,
    columns: @stride,
    rows: @rows + 2 * @border.rows,
  }
}

spec fn Layout.are_planes(self, planes: [u8], floor: Floor, window: Window) -> Bool {
  window.columns == @stride
    and window.rows == @rows + 2 * @border.rows
    and every level in 0..min(@levels, 32) {
      is_plane(planes, level * @plane, floor, window, 1 << level)
    }
}

// The patch has the region whose first tile is given, as far as the floor's edges.
pub spec fn Fitter.is_region(
  self,
  patch: Patch,
  floor: Floor,
  tile_column: Int,
  tile_row: Int,
) -> Bool {
  patch.first_column == tile_column
    and patch.first_row == tile_row
    and patch.row_tiles == min(@layout.columns / 8, (floor.columns + 7) / 8 - tile_column)
    and patch.tiles.size == patch.row_tiles * min(@layout.rows / 8, (floor.rows + 7) / 8 - tile_row)
    and every i, tile in patch.tiles {
      is_tile_fitted(
        tile,
        floor,
        @footprints,
        tile_column + i % patch.row_tiles,
        tile_row + i / patch.row_tiles,
      )
    }
}

pub simd fn Fitter.fit_region(self, floor: Floor, column: Size, row: Size) -> Patch {
  proved require column % 8 == 0, row % 8 == 0
  claim @is_region(result, floor, column / 8, row / 8)

  columns: CellCount = min(@layout.columns, floor.columns - column)
  rows: CellCount = min(@layout.rows, floor.rows - row)
  window = @layout.window_at(column, row)
  planes = planes_of(floor, window, @layout.levels)
  var draft = Draft.new(column, row, columns, rows), block: Block = [[0; block_tiles]; 64]
  spec row_tiles = (columns + 7) / 8
  for tile_row in 0..rows.ceil_div(tile_side) {
    invariant draft.first_column == column / 8
      and draft.first_row == row / 8
      and draft.row_tiles == row_tiles
    invariant draft.tiles.size == tile_row * row_tiles
    invariant every i, tile in draft.tiles {
      is_tile_fitted(tile, floor, @footprints, column / 8 + i % row_tiles, row / 8 + i / row_tiles)
    }

    for block_column in 0..columns.ceil_div(block_columns) {
      invariant draft.tiles.size == tile_row * row_tiles + min(8 * block_column, row_tiles)

      spec first = draft.tiles.size
      proof index_splits(tile_row, 8 * block_column, row_tiles)
      @fit_block(
        floor,
        window,
        planes,
        block_columns * block_column,
        tile_side * tile_row,
        edit block,
        edit draft,
      )
      prove every i in first..draft.tiles.size {
        is_tile_fitted(
          draft.tiles[i],
          floor,
          @footprints,
          column / 8 + i % row_tiles,
          row / 8 + i / row_tiles,
        )
      } by {
        index_splits(tile_row, 8 * block_column + i - first, row_tiles)
      }
    }
  }

  draft.finish()
}

// Adds the block that's this many cells across and up from the region's first.
inline fn Fitter.fit_block(
  self,
  floor: Floor,
  window: Window,
  planes: [u8],
  across: Size,
  up: Size,
  edit block: Block,
  edit draft: Draft,
) {
  spec column = window.left + @layout.border.columns + across
  spec row = window.bottom + @layout.border.rows + up
  spec first = old draft.tiles.size
  proved require @layout.are_planes(planes, floor, window)
  proved require across + 64 <= @layout.columns, up < @layout.rows, column % 8 == 0, row % 8 == 0
  claim draft.first_column == old draft.first_column
    and draft.first_row == old draft.first_row
    and draft.row_tiles == old draft.row_tiles
  claim (old draft.tiles).is_prefix_of(draft.tiles)
    and draft.tiles.size == first + min(8, draft.row_tiles - first % draft.row_tiles)
  claim every i in first..draft.tiles.size {
    is_tile_fitted(draft.tiles[i], floor, @footprints, column / 8 + i - first, row / 8)
  } by {
    unfold is_tile_fitted(draft.tiles[i], floor, @footprints, column / 8 + i - first, row / 8)
  }

  from_pivot = planes[up * @layout.stride + across..]
  core = clear_pivots(from_pivot, @core)
  if is_empty(core) {
    proof offsets_test_squares(
      core, @core, @footprints.core, @layout, floor, window, planes, across, up,
    )
    prove every lane in 0..8 {
      every item in 0..64 {
        are_fitted(0, floor, @footprints, column + 8 * lane + item / 8, row + item % 8)
      }
    } by {
      unfold are_fitted(0, floor, @footprints, column + 8 * lane + item / 8, row + item % 8)
    }

    draft.add_empty_block()
    return
  }

  for heading, offsets in @offsets {
    invariant every done in 0..heading {
      are_pivots(block[done], floor, @footprints.by_heading[done], column, row)
    }

    block[heading] = clear_pivots(from_pivot, offsets)
    proof offsets_test_squares(
      block[heading],
      offsets,
      @footprints.by_heading[heading],
      @layout,
      floor,
      window,
      planes,
      across,
      up,
    )
  }

  transpose(edit block)

  draft.add_block(block)
}

inline fn is_empty(bits: [u64; block_tiles]) -> Bool {
  claim result == every lane in 0..8 { bits[lane] == 0 }

  var any_bits = u64(0)
  for k in 0..block_tiles { any_bits |= bits[k] }
  any_bits == 0
}

// Each pivot of the block that begins at this cell has a bit, which is set if the squares fit.
spec fn are_pivots(
  bits: [u64; 8],
  floor: Floor,
  squares: [CellSquare],
  column: Int,
  row: Int,
) -> Bool {
  every lane in 0..8 {
    every item in 0..64 {
      has_bit(bits[lane], item)
        == fits(floor, squares, column + 8 * lane + item / 8, row + item % 8)
    }
  }
}

spec fn is_hit(from_pivot: [u8], offset: Int, lane: Int, item: Int) -> Bool {
  from_pivot.get(offset + 8 * lane + item / 8) is some(byte) and has_bit(byte, item % 8)
}

spec fn are_misses(bits: [u64; 8], from_pivot: [u8], offsets: [Size]) -> Bool {
  every lane in 0..8 {
    every item in 0..64 {
      has_bit(bits[lane], item)
        == (offsets.size > 0
          and every offset in offsets { not is_hit(from_pivot, offset, lane, item) })
    }
  }
}

// Returns a bit for each pivot of a block, which is set if there are reads and they all miss.
inline fn clear_pivots(from_pivot: [u8], offsets: Offsets) -> [u64; block_tiles] {
  require offsets.furthest + 64 <= from_pivot.size
  claim are_misses(result, from_pivot, offsets.all)

  var hits = [if offsets.all.is_empty() { u64.max_value() } else { 0 }; block_tiles]
  for index, offset in offsets.all {
    invariant every lane in 0..8 {
      every item in 0..64 {
        has_bit(hits[lane], item)
          == (offsets.all.size == 0
            or any i in 0..index { is_hit(from_pivot, offsets.all[i], lane, item) })
      }
    }

    hits = with_hits(hits, from_pivot[offset..offset + 64])
  }

  inverted(hits)
}

inline fn with_hits(hits: [u64; block_tiles], read: [u8]) -> [u64; block_tiles] {
  proved require read.size == 64
  claim every lane in 0..8 {
    every item in 0..64 {
      has_bit(result[lane], item)
        == (has_bit(hits[lane], item) or has_bit(read[8 * lane + item / 8], item % 8))
    }
  } by {
    prove result[lane] == hits[lane] | read.load_le64(8 * lane)
    word_has_its_bytes(read, 8 * lane, item)
  }

  var next = hits
  for k in 0..block_tiles { next[k] |= read.load_le64(8 * k) }
  next
}

inline fn inverted(words: [u64; block_tiles]) -> [u64; block_tiles] {
  claim every lane in 0..8 {
    every item in 0..64 {
      has_bit(result[lane], item) == not has_bit(words[lane], item)
    }
  } by bits

  var next = words
  for k in 0..block_tiles { next[k] = ~next[k] }
  next
}
