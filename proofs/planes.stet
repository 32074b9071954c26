// Lemmas about how the planes are made.

part of planes

proof fn one_more_row(below: u8, byte: u8, floor: Floor, column: Int, row: Int, count: Int) {
  require count >= 0,
    is_partly_shown(below, floor, column, row, count),
    byte == shifted_in(below, floor, column, row + 8)
  claim is_partly_shown(byte, floor, column, row + 1, count + 1)
}

proof fn plane_is_kept(
  before: [u8],
  after: [u8],
  start: Int,
  floor: Floor,
  window: Window,
  side: Int,
) {
  require side >= 1, start >= 0, is_plane(before, start, floor, window, side)
  require every i in start..start + window.columns * window.rows { after.get(i) == before.get(i) }
  claim is_plane(after, start, floor, window, side)
}

proof fn widening_doubles_the_side(
  bytes: [u8],
  start: Int,
  floor: Floor,
  window: Window,
  side: Int,
) {
  spec size = window.columns * window.rows
  spec up = side * window.columns

  require side >= 1,
    0 <= start <= bytes.size - 2 * size,
    is_plane(bytes, start, floor, window, side)
  require every i in start..start + size - up - side {
    bytes[i + size] == bytes[i] | bytes[i + side] | bytes[i + up] | bytes[i + up + side]
  }

  claim is_plane(bytes, start + size, floor, window, 2 * side)

  prove every y in 0..window.rows - 2 * side + 1 {
    every x in 0..window.columns - 2 * side + 1 {
      is_shown(bytes, start + size, floor, window, 2 * side, x, y)
    }
  } by {
    spec i = start + y * window.columns + x
    prove start <= i < start + size - up - side
    prove is_shown(bytes, start, floor, window, side, x, y)
      and is_shown(bytes, start, floor, window, side, x + side, y)
    prove is_shown(bytes, start, floor, window, side, x, y + side)
      and is_shown(bytes, start, floor, window, side, x + side, y + side)
  }
}
