// Lemmas about how the planes are made.

part of planes

proof fn one_more_row(below: u8, byte: u8, floor: Floor, column: Int, row: Int, count: Int) {
  require count >= 0,
    is_partly_shown(below, floor, column, row, count),
    byte == shifted_in(below, floor, column, row + 8)
  claim is_partly_shown(byte, floor, column, row + 1, count + 1)

  unfold is_partly_shown(below, floor, column, row, count)
  unfold is_partly_shown(byte, floor, column, row + 1, count + 1)
  prove every bit in 0..7 { has_bit(byte, bit) == has_bit(below, bit + 1) }
}

proof fn plane_is_kept(
  before: [u8],
  after: [u8],
  start: Int,
  floor: Floor,
  window: Window,
  side: Int,
) {
  require side >= 1, start >= 0, is_plane(before, start, floor, window, side)
  require every i in start..start + window.columns * window.rows { after.get(i) == before.get(i) }
  claim is_plane(after, start, floor, window, side)

  prove every y in 0..window.rows - side + 1 {
    every x in 0..window.columns - side + 1 { is_shown(after, start, floor, window, side, x, y) }
  } by {
    prove is_shown(before, start, floor, window, side, x, y)
    prove 0 <= y * window.columns + x < window.columns * window.rows
    unfold is_shown(before, start, floor, window, side, x, y)
    unfold is_shown(after, start, floor, window, side, x, y)
  }
}

proof fn widening_doubles_the_side(
  bytes: [u8],
  start: Int,
  floor: Floor,
  window: Window,
  side: Int,
) {
  spec size = window.columns * window.rows
  spec up = side * window.columns

  require side >= 1,
    0 <= start <= bytes.size - 2 * size,
    is_plane(bytes, start, floor, window, side)
  require every i in start..start + size - up - side {
    bytes[i + size] == bytes[i] | bytes[i + side] | bytes[i + up] | bytes[i + up + side]
  }

  claim is_plane(bytes, start + size, floor, window, 2 * side)

  prove every y in 0..window.rows - 2 * side + 1 {
    every x in 0..window.columns - 2 * side + 1 {
      is_shown(bytes, start + size, floor, window, 2 * side, x, y)
    }
  } by {
    spec i = start + y * window.columns + x
    prove start <= i < start + size - up - side
    prove is_shown(bytes, start, floor, window, side, x, y)
      and is_shown(bytes, start, floor, window, side, x + side, y)
    prove is_shown(bytes, start, floor, window, side, x, y + side)
      and is_shown(bytes, start, floor, window, side, x + side, y + side)
    unfold is_shown(bytes, start, floor, window, side, x, y)
    unfold is_shown(bytes, start, floor, window, side, x + side, y)
    unfold is_shown(bytes, start, floor, window, side, x, y + side)
    unfold is_shown(bytes, start, floor, window, side, x + side, y + side)
    unfold is_shown(bytes, start + size, floor, window, 2 * side, x, y)
    four_squares_make_one(
      [bytes[i], bytes[i + side], bytes[i + up], bytes[i + up + side]],
      floor,
      window.left + x,
      window.bottom + y,
      side,
    )
  }
}

proof fn four_squares_make_one(bytes: [u8; 4], floor: Floor, column: Int, row: Int, side: Int) {
  require side >= 1
  require shows(bytes[0], floor, column, row, side),
    shows(bytes[1], floor, column + side, row, side)
  require shows(bytes[2], floor, column, row + side, side),
    shows(bytes[3], floor, column + side, row + side, side)

  spec joined = bytes[0] | bytes[1] | bytes[2] | bytes[3]
  claim shows(joined, floor, column, row, 2 * side)

  prove every bit in 0..8 {
    has_bit(joined, bit) == not floor.is_square_free(column, row + bit, 2 * side)
  } by {
    prove has_bit(joined, bit)
      == (has_bit(bytes[0], bit)
        or has_bit(bytes[1], bit)
        or has_bit(bytes[2], bit)
        or has_bit(bytes[3], bit))
    square_splits(floor, column, row + bit, side)
  }
}

proof fn square_splits(floor: Floor, column: Int, row: Int, side: Int) {
  require side >= 1
  claim floor.is_square_free(column, row, 2 * side)
    == (floor.is_square_free(column, row, side)
      and floor.is_square_free(column + side, row, side)
      and floor.is_square_free(column, row + side, side)
      and floor.is_square_free(column + side, row + side, side))
}
