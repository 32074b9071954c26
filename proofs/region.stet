// Lemmas about what's read at an offset.

part of region

proof fn offsets_test_squares(
  bits: [u64; 8],
  offsets: Offsets,
  squares: [CellSquare],
  layout: Layout,
  floor: Floor,
  window: Window,
  planes: [u8],
  across: Size,
  up: Size,
) {
  spec column = window.left + layout.border.columns + across
  spec row = window.bottom + layout.border.rows + up

  require layout.is_valid(),
    layout.are_planes(planes, floor, window),
    offsets.are_for(squares, layout)
  require across + 64 <= layout.columns,
    up < layout.rows,
    up * layout.stride + across <= planes.size
  require are_misses(bits, planes[up * layout.stride + across..], offsets.all)

  claim are_pivots(bits, floor, squares, column, row)

  spec from_pivot = planes[up * layout.stride + across..]
  prove every lane in 0..8 {
    every item in 0..64 {
      has_bit(bits[lane], item)
        == fits(floor, squares, column + 8 * lane + item / 8, row + item % 8)
    }
  } by {
    prove every i, square in squares {
      is_hit(from_pivot, offsets.all[i], lane, item) == not floor.is_square_free(
        column + 8 * lane + item / 8 + square.column,
        row + item % 8 + square.row,
        1 << square.level,
      )
    } by {
      offset_tests_square(
        square,
        layout,
        floor,
        window,
        planes,
        across + 8 * lane + item / 8,
        up,
        item % 8,
      )
    }
  }
}

proof fn offset_tests_square(
  square: CellSquare,
  layout: Layout,
  floor: Floor,
  window: Window,
  planes: [u8],
  across: Int,
  up: Int,
  bit: Int,
) {
  spec x = across + layout.border.columns + square.column
  spec y = up + layout.border.rows + square.row
  spec side = 1 << square.level

  require layout.is_valid(),
    layout.are_planes(planes, floor, window),
    layout.border.holds(square),
    square.level < layout.levels
  require 0 <= across < layout.columns, 0 <= up < layout.rows, 0 <= bit < 8

  claim planes.get(up * layout.stride + across + layout.offset_of(square)) is some(byte)
    and has_bit(byte, bit)
      == not floor.is_square_free(window.left + x, window.bottom + y + bit, side)

  prove is_shown(planes, square.level * layout.plane, floor, window, side, x, y)
}
