// Turns part of a floor into planes of bytes, for testing squares of cells.
//
// A byte has a bit for each of 8 cells in a column, and there's a byte for every cell, so any 64 by
// 8 cells take one read, with no shifting. In the plane of level k, a bit is set if any cell isn't
// free in the square of side 2^k from there.

part proofs/planes

import ./floor { Floor, Ground }
import ./tile { tile_side }

// The part of a floor that some planes cover. It may reach past the floor's edges.
pub data Window { left: Int, bottom: Int, columns: Size, rows: Size }

pub spec fn shows(byte: u8, floor: Floor, column: Int, row: Int, side: Int) -> Bool {
  opaque

  every bit in 0..8 {
    has_bit(byte, bit) == not floor.is_square_free(column, row + bit, side)
  }
}

// The plane that begins at `start` is right about each square that's inside the window.
pub spec fn is_plane(bytes: [u8], start: Int, floor: Floor, window: Window, side: Int) -> Bool {
  every y in 0..window.rows - side + 1 {
    every x in 0..window.columns - side + 1 { is_shown(bytes, start, floor, window, side, x, y) }
  }
}

pub spec fn is_shown(
  bytes: [u8],
  start: Int,
  floor: Floor,
  window: Window,
  side: Int,
  x: Int,
  y: Int,
) -> Bool {
  opaque

  bytes.get(start + y * window.columns + x) is some(byte)
    and shows(byte, floor, window.left + x, window.bottom + y, side)
}

// The bytes are in order of level, then row, then column.
pub simd fn planes_of(floor: Floor, window: Window, levels: Int) -> List<u8> {
  require 1 <= levels <= 32
  spec size = window.columns * window.rows
  claim result.size == levels * size
  claim every level in 0..levels { is_plane(result, level * size, floor, window, 1 << level) }

  plane = window.columns * window.rows
  var planes = List.filled(levels * plane, u8(0))
  fill_first_plane(floor, window, edit planes[..plane])
  for level in 1..levels {
    invariant every done in 0..level { is_plane(planes, done * plane, floor, window, 1 << done) }

    at = level * plane
    spec before = planes
    widen(planes[at - plane..at], 1 << (level - 1), window.columns, edit planes[at..at + plane])
    prove every done in 0..level { is_plane(planes, done * plane, floor, window, 1 << done) } by {
      plane_is_kept(before, planes, done * plane, floor, window, 1 << done)
    }

    proof widening_doubles_the_side(planes, at - plane, floor, window, 1 << (level - 1))
  }

  planes
}

// Each row of bytes is the one below, with one more row of cells shifted in at the top.
inline fn fill_first_plane(floor: Floor, window: Window, edit plane: [u8]) {
  proved require plane.size == window.columns * window.rows
  claim every y in 0..window.rows {
    every x in 0..window.columns {
      shows(plane[y * window.columns + x], floor, window.left + x, window.bottom + y, 1)
    }
  }

  var bytes = List.filled(window.columns, u8.max_value())
  for y in 1 - tile_side..window.rows {
    invariant every x, byte in bytes {
      is_partly_shown(byte, floor, window.left + x, window.bottom + y - 1, y + 7)
    }

    spec below = bytes
    shift_in_row(floor, window.left, window.bottom + y + tile_side - 1, edit bytes)
    prove every x, byte in bytes {
      is_partly_shown(byte, floor, window.left + x, window.bottom + y, y + 8)
    } by {
      one_more_row(below[x], byte, floor, window.left + x, window.bottom + y - 1, y + 7)
    }

    if y >= 0 { plane.chunk(y, window.columns).copy_from(bytes) }
  }
}

// The top `count` bits are right, and beside the floor all of them are.
spec fn is_partly_shown(byte: u8, floor: Floor, column: Int, row: Int, count: Int) -> Bool {
  opaque

  claim if result and count >= 8 { shows(byte, floor, column, row, 1) }
  claim if byte == 0xff and count == 0 { result }

  (0 <= column < floor.columns or byte == 0xff) and every bit in max(8 - count, 0)..8 {
    has_bit(byte, bit) == not floor.is_free(column, row + bit)
  }
}

spec fn shifted_in(byte: u8, floor: Floor, column: Int, row: Int) -> u8 {
  if 0 <= column < floor.columns {
    (byte >> 1) | if floor.is_free(column, row) { 0 } else { 0x80 }
  } else {
    byte
  }
}

inline fn shift_in_row(floor: Floor, left: Int, row: Int, edit bytes: [u8]) {
  claim every x, byte in bytes { byte == shifted_in((old bytes)[x], floor, left + x, row) }

  (from, to) = (max(left, 0), min(left + bytes.size, floor.columns))
  edit on_floor = bytes[from - left..to - left]
  if 0 <= row < floor.rows {
    shift_in(floor.row(row)[from..to], edit on_floor)
  } else {
    for edit byte in on_floor { byte = (byte >> 1) | 0x80 }
  }
}

inline fn shift_in(cells: [Ground], edit bytes: [u8]) {
  require cells.size == bytes.size

  for i in 0..bytes.size {
    bytes[i] = (bytes[i] >> 1) | if cells[i] is :free { 0 } else { 0x80 }
  }
}

// Makes a level from the one below, whose squares have this side. Squares that reach past the
// window come out wrong.
inline fn widen(small: [u8], side: Size, stride: Size, edit large: [u8]) {
  require large.size == small.size, side * stride + side <= small.size
  claim every i in 0..small.size - side * stride - side {
    large[i]
      == small[i] | small[i + side] | small[i + side * stride] | small[i + side * stride + side]
  }

  count = small.size - side * stride - side
  (here, right) = (small[..count], small[side..side + count])
  (above, across) = (small[side * stride..side * stride + count], small[small.size - count..])
  for i in 0..count { large[i] = here[i] | right[i] | above[i] | across[i] }
}
