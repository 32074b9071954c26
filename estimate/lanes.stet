// Eight parts of a path are worked on together, one in each lane.

part of turnroom

const lanes = 8
type Lanes<T> = [T; lanes]
type Lane = Int where 0 <= it < lanes

// Parts of a path, one in each lane, by what something is at their two ends.
data Ends<T> { from: Lanes<T>, to: Lanes<T> }

inline fn lanes_where(test: fn(Lane) -> Bool) -> u32 {
  claim every lane in 0..32 { has_bit32(result, lane) == (lane < 8 and test(lane)) }

  var bits = u32(0)
  for k in 0..lanes {
    invariant every lane in 0..32 { has_bit32(bits, lane) == (lane < k and test(lane)) }

    bits |= if test(k) { u32(1) << k } else { 0 }
  }

  bits
}

inline fn with_bit(bits: u32, bit: Lane, is_set: Bool) -> u32 {
  claim every i in 0..32 {
    has_bit32(result, i) == (has_bit32(bits, i) or (i == bit and is_set))
  } by bits

  bits | (u32(Int(is_set)) << bit)
}

// Clears the lowest bit that's set, and returns its number.
inline fn take_lowest(edit bits: u32) -> Int {
  proved require bits != 0
  claim has_bit32(old bits, result) and bits < old bits
  claim every bit in 0..32 {
    has_bit32(bits, bit) == (has_bit32(old bits, bit) and bit != result)
  } by bits

  lowest = bits.trailing_zeros()
  bits &= bits - 1
  lowest
}
