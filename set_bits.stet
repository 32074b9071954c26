// Lists the set bits of a row of bytes, a run at a time.

pub spec fn is_set(bytes: [u8], bit: Int) -> Bool {
  0 <= bit and bytes.get(bit / 8) is some(byte) and has_bit(byte, bit % 8)
}

// After what it had before, the list has `base + bit` for each set bit from `first` up to `end`.
pub spec fn has_added(
  numbers: [u32],
  before: [u32],
  bytes: [u8],
  first: Int,
  end: Int,
  base: Int,
) -> Bool {
  before.is_prefix_of(numbers)
    and numbers.size <= before.size + max(end - first, 0)
    and (every i in before.size..numbers.size {
      first <= numbers[i] - base < end and is_set(bytes, numbers[i] - base)
    })
    and (every j in before.size..numbers.size {
      every i in before.size..j { numbers[i] < numbers[j] }
    })
    and every bit in first..end {
      if is_set(bytes, bit) {
        any number in numbers { number == base + bit }
      }
    }
}

pub inline fn add_set_bits(edit numbers: List<u32>, bytes: [u8], first: Int, end: Int, base: Int) {
  proved require bytes.size % 8 == 0,
    0 <= first <= end <= 8 * bytes.size,
    0 <= base + first,
    base + end < 1 << 32
  claim has_added(numbers, old numbers, bytes, first, end, base)
  claim never panics
  claim terminates

  for word in 0..bytes.size / 8 {
    invariant has_added(numbers, old numbers, bytes, first, min(64 * word, end), base)

    var bits = bytes.load_le64(8 * word)
    prove every bit in 64 * word..64 * word + 64 {
      is_set(bytes, bit) == has_bit(bits, bit - 64 * word)
    } by {
      word_has_its_bytes(bytes, 8 * word, bit - 64 * word)
    }

    while bits != 0 {
      invariant has_added(
        numbers,
        old numbers,
        bytes,
        first,
        min(64 * word + bits.trailing_zeros(), end),
        base,
      )
      invariant every bit in 64 * word + bits.trailing_zeros()..64 * word + 64 {
        is_set(bytes, bit) == has_bit(bits, bit - 64 * word)
      }

      decreases bits

      (from, to, rest) = lowest_run(bits)
      (start, stop) = (max(64 * word + from, first), min(64 * word + to, end))
      spec earlier = numbers
      if start < stop { add_range(edit numbers, u32(base + start), u32(base + stop)) }
      prove every bit in start..stop {
        numbers[earlier.size + bit - start] == base + bit and is_set(bytes, bit)
      }

      bits = rest
    }
  }
}

// Returns where the lowest run of set bits starts and ends, and the word without it.
inline fn lowest_run(bits: u64) -> (Int, Int, u64) {
  proved require bits != 0
  claim result.0 == bits.trailing_zeros()
    and result.0 < result.1 <= result.2.trailing_zeros() by bits
  claim every bit in 0..64 {
    if bit >= result.0 {
      has_bit(bits, bit)
        == (bit < result.1 or (bit >= result.2.trailing_zeros() and has_bit(result.2, bit)))
    }
  } by bits

  carried = bits +% (bits & (0 -% bits))
  (bits.trailing_zeros(), carried.trailing_zeros(), (bits - 1) & carried)
}

inline fn add_range(edit numbers: List<u32>, start: u32, end: u32) {
  proved require start <= end
  claim (old numbers).is_prefix_of(numbers) and numbers.size == old numbers.size + end - start
  claim every i in old numbers.size..numbers.size { numbers[i] == start + i - old numbers.size }

  for number in start..end { numbers.push(number) }
}

pub proof fn word_has_its_bytes(bytes: [u8], at: Int, bit: Int) {
  require 0 <= at <= bytes.size - 8, 0 <= bit < 64
  claim has_bit(bytes.load_le64(at), bit) == has_bit(bytes[at + bit / 8], bit % 8)
}
