// Sorts cells by the sum of two ranks, one for the column and one for the row.

part proofs/spot_order

// A cell's row and column, 16 bits each.
pub type Spot = u32
pub type Rank = u64 where it < 1 << 51

// A digit has up to 11 bits, and a sum of two ranks has up to 52.
type Shift = Int where 0 <= it < 52
type DigitBits = Int where 1 <= it <= 11

pub data Ranks { columns: [Rank], rows: [Rank] }

pub spec fn Ranks.has(self, spot: Int) -> Bool {
  0 <= spot and spot % 65_536 < @columns.size and spot / 65_536 < @rows.size
}

pub spec fn Ranks.sum_for(self, spot: Int) -> u64 {
  claim result < 1 << 52

  (@columns.get(spot % 65_536) else 0) + (@rows.get(spot / 65_536) else 0)
}

// They're in order of the low bits of their ranks, and then of row and column.
pub spec fn Ranks.are_in_order(self, spots: [Spot], bits: Int) -> Bool {
  every j in 0..spots.size {
    every i in 0..j {
      (low_bits(@sum_for(spots[i]), bits), spots[i])
        < (low_bits(@sum_for(spots[j]), bits), spots[j])
    }
  }
}

pub spec fn low_bits(word: u64, count: Int) -> u64 {
  if count <= 0 { 0 } else if count >= 64 { word } else { word & ((u64(1) << count) - 1) }
}

pub spec fn have_same_spots(a: [Spot], b: [Spot]) -> Bool {
  a.size == b.size and (every spot in a { b.has(spot) }) and every spot in b { a.has(spot) }
}

// A stable radix sort, whose digits are smaller if there are few spots.
pub fn sort_spots(edit spots: List<Spot>, ranks: Ranks) {
  proved require spots.size < 1 << 32, every spot in spots { ranks.has(spot) }
  proved require ranks.are_in_order(spots, 0)
  claim have_same_spots(spots, old spots) and ranks.are_in_order(spots, 64)
  claim never panics
  claim terminates

  if spots.size < 2 { return }
  rank_bits = ((ranks.columns.max() else 0) + (ranks.rows.max() else 0)).bit_width()
  passes = rank_bits.ceil_div(u64(spots.size).bit_width().clamp(4, 11))
  var sorted = List.filled(spots.size, Spot(0))
  var digits = List.filled(spots.size, u16(0)), places = List<u32>(), shift = 0
  while shift < rank_bits {
    // Each pass extends the order to more of the ranks' bits.
    invariant have_same_spots(spots, old spots) and ranks.are_in_order(spots, shift)

    digit_bits: DigitBits = rank_bits.ceil_div(passes)
    count_digits(spots, ranks, shift, digit_bits, edit digits, edit places)
    place_by_digit(spots, digits, edit places, edit sorted)
    proof one_more_digit(spots, sorted, digits, ranks, shift, digit_bits)
    swap(edit spots, edit sorted)
    shift += digit_bits
  }

  prove every spot in spots { low_bits(ranks.sum_for(spot), shift) == ranks.sum_for(spot) } by {
    low_bits_are_all(
      ranks.sum_for(spot),
      (ranks.columns.max() else 0) + (ranks.rows.max() else 0),
      shift,
    )
  }
}

spec fn digit_of(word: u64, shift: Shift, bits: DigitBits) -> u64 { low_bits(word >> shift, bits) }

// Finds each spot's digit, and how many spots have each digit.
inline fn count_digits(
  spots: [Spot],
  ranks: Ranks,
  shift: Shift,
  bits: DigitBits,
  edit digits: [u16],
  edit counts: List<u32>,
) {
  proved require digits.size == spots.size < 1 << 32, every spot in spots { ranks.has(spot) }
  claim every i, digit in digits {
    digit == digit_of(ranks.sum_for(spots[i]), shift, bits) and digit < counts.size
  }

  claim every digit, count in counts { count == count_equal(digits, digit) }
  claim never panics

  mask = u16((1 << bits) - 1)
  counts.clear()
  counts.grow_by(Int(mask) + 1, 0)
  for index, spot in spots {
    invariant every i in 0..index {
      digits[i] == digit_of(ranks.sum_for(spots[i]), shift, bits) and digits[i] < counts.size
    }

    invariant every digit, count in counts { count == count_equal(digits[..index], digit) }

    digit = u16.wrap((ranks.columns[spot & 0xffff] + ranks.rows[spot >> 16]) >> shift) & mask
    digits[index] = digit
    counts[digit] += 1
  }
}

spec fn count_equal(digits: [u16], digit: Int) -> Int { digits.count(other => other == digit) }
spec fn count_below(digits: [u16], digit: Int) -> Int { digits.count(other => other < digit) }

// Where an item goes, which is after those with smaller digits, and earlier ones with its own.
spec fn target(digits: [u16], index: Int) -> Int {
  opaque

  if 0 <= index < digits.size {
    count_below(digits, digits[index]) + count_equal(digits[..index], digits[index])
  } else {
    -1
  }
}

inline fn place_by_digit(spots: [Spot], digits: [u16], edit places: [u32], edit sorted: [Spot]) {
  proved require sorted.size == digits.size, digits.size == spots.size < 1 << 32
  proved require every digit in digits { digit < places.size }
  proved require every digit, count in places { count == count_equal(digits, digit) }
  claim every i, spot in spots { sorted.get(target(digits, i)) == spot }
  claim never panics

  var total = u32(0)
  for digit in 0..places.size {
    invariant total == count_below(digits, digit)
    invariant every d, place in places {
      place == if d < digit { count_below(digits, d) } else { count_equal(digits, d) }
    }

    (places[digit], total) = (total, total + places[digit])
  }

  for index, spot in spots {
    invariant every d, place in places {
      place == count_below(digits, d) + count_equal(digits[..index], d)
    }

    proof target_is_inside(digits, index)
    prove every i in 0..index { target(digits, i) != target(digits, index) } by {
      targets_are_in_order(digits, i, index)
    }

    edit place = places[digits[index]]
    sorted[place] = spot
    place += 1
  }
}
