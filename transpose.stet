// Transposes a square of 64 by 64 bits in each lane of a block, by swapping ever smaller corners.

import ./tile { Block, block_tiles }

type Lane = Int where 0 <= it < block_tiles
type Eight = [u64; 8]

// Bits are swapped first in groups of eight, and then within each group.
type Stage = between_bytes | within_bytes

pub inline fn transpose(edit bits: Block) {
  claim every row in 0..64 {
    every lane in 0..8 {
      every bit in 0..64 {
        has_bit(bits[row][lane], bit) == has_bit((old bits)[bit][lane], row)
      }
    }
  }

  for first in 0..8 {
    invariant every row in 0..64 {
      if row % 8 < first {
        is_swapped(bits, old bits, row, :between_bytes)
      } else {
        bits[row] == (old bits)[row]
      }
    }

    swap_within_eight(edit bits, first, :between_bytes)
  }

  spec halfway = bits
  for group in 0..8 {
    invariant every row in 0..64 {
      if row / 8 < group {
        is_swapped(bits, halfway, row, :within_bytes)
      } else {
        bits[row] == halfway[row]
      }
    }

    swap_within_eight(edit bits, 8 * group, :within_bytes)
  }
}

// A row's number and a bit's have exchanged their high three bits, or their low three.
spec fn is_swapped(after: Block, before: Block, row: Int, stage: Stage) -> Bool {
  require 0 <= row < 64

  every lane in 0..8 {
    every bit in 0..64 {
      has_bit(after[row][lane], bit) == match stage {
        :between_bytes => has_bit(before[bit / 8 * 8 + row % 8][lane], row / 8 * 8 + bit % 8)
        :within_bytes => has_bit(before[row / 8 * 8 + bit % 8][lane], bit / 8 * 8 + row % 8)
      }
    }
  }
}

// Does three rounds of swaps on eight rows, while they're in registers.
inline fn swap_within_eight(edit bits: Block, first: Size, stage: Stage) {
  proved require if stage is :between_bytes { first < 8 } else { first < 64 and first % 8 == 0 }
  claim every row in 0..64 {
    if (if stage is :between_bytes { row % 8 == first } else { row / 8 == first / 8 }) {
      is_swapped(bits, old bits, row, stage)
    } else {
      bits[row] == (old bits)[row]
    }
  }

  gap = if stage is :between_bytes { 8 } else { 1 }
  var rows = [[u64(0); block_tiles]; 8]
  for i in 0..8 {
    invariant every done in 0..i { rows[done] == bits[first + done * gap] }

    rows[i] = bits[first + i * gap]
  }

  exchange_in_each_lane(edit rows, stage)
  for i in 0..8 {
    invariant every row in 0..64 {
      bits[row] == match stage {
        :between_bytes if row % 8 == first and row / 8 < i => rows[row / 8]
        :within_bytes if row / 8 == first / 8 and row % 8 < i => rows[row % 8]
        else => (old bits)[row]
      }
    }

    bits[first + i * gap] = rows[i]
  }
}

inline fn exchange_in_each_lane(edit rows: [[u64; block_tiles]; 8], stage: Stage) {
  claim every row in 0..8 {
    every lane in 0..8 {
      is_exchanged(rows[row][lane], words_of(old rows, lane), row, stage)
    }
  }

  for lane in 0..block_tiles {
    invariant every row in 0..8 {
      every k in 0..8 {
        if k < lane {
          is_exchanged(rows[row][k], words_of(old rows, k), row, stage)
        } else {
          rows[row][k] == (old rows)[row][k]
        }
      }
    }

    words = exchanged(words_of(rows, lane), stage)
    for i in 0..8 { rows[i][lane] = words[i] }
  }
}

inline fn words_of(rows: [[u64; block_tiles]; 8], lane: Lane) -> Eight {
  claim every row in 0..8 { result[row] == rows[row][lane] }

  [
    rows[0][lane],
    rows[1][lane],
    rows[2][lane],
    rows[3][lane],
    rows[4][lane],
    rows[5][lane],
    rows[6][lane],
    rows[7][lane],
  ]
}

spec fn is_exchanged(word: u64, before: Eight, row: Int, stage: Stage) -> Bool {
  every bit in 0..64 {
    has_bit(word, bit) == match stage {
      :between_bytes => has_bit(before[bit / 8], 8 * row + bit % 8)
      :within_bytes => has_bit(before[bit % 8], bit / 8 * 8 + row)
    }
  }
}

inline fn exchanged(words: Eight, stage: Stage) -> Eight {
  claim every row in 0..8 { is_exchanged(result[row], words, row, stage) } by bits

  (gap, large, medium, small): (Size, u64, u64, u64) = match stage {
    :between_bytes => (8, 0x0000_0000_ffff_ffff, 0x0000_ffff_0000_ffff, 0x00ff_00ff_00ff_00ff)
    :within_bytes => (1, 0x0f0f_0f0f_0f0f_0f0f, 0x3333_3333_3333_3333, 0x5555_5555_5555_5555)
  }

  [a, b, c, d, e, f, g, h] = words
  ((a1, e1), (b1, f1)) = (swapped(a, e, 4 * gap, large), swapped(b, f, 4 * gap, large))
  ((c1, g1), (d1, h1)) = (swapped(c, g, 4 * gap, large), swapped(d, h, 4 * gap, large))
  ((a2, c2), (b2, d2)) = (swapped(a1, c1, 2 * gap, medium), swapped(b1, d1, 2 * gap, medium))
  ((e2, g2), (f2, h2)) = (swapped(e1, g1, 2 * gap, medium), swapped(f1, h1, 2 * gap, medium))
  ((a3, b3), (c3, d3)) = (swapped(a2, b2, gap, small), swapped(c2, d2, gap, small))
  ((e3, f3), (g3, h3)) = (swapped(e2, f2, gap, small), swapped(g2, h2, gap, small))
  [a3, b3, c3, d3, e3, f3, g3, h3]
}

// Swaps the high halves of `a` with the low halves of `b`.
inline fn swapped(a: u64, b: u64, size: Size, low_halves: u64) -> (u64, u64) {
  ((a & low_halves) | ((b <<% size) & ~low_halves), ((a >> size) & low_halves) | (b & ~low_halves))
}
