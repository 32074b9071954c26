// Lemmas about one pass of the sort.

part of spot_order

proof fn counts_add_up(digits: [u16], digit: Int) {
  claim count_below(digits, digit + 1) == count_below(digits, digit) + count_equal(digits, digit)
}

proof fn target_is_inside(digits: [u16], index: Int) {
  require 0 <= index < digits.size
  claim 0
    <= count_below(digits, digits[index])
    <= target(digits, index)
    < count_below(digits, digits[index] + 1)
    <= digits.size
}

proof fn targets_are_in_order(digits: [u16], i: Int, j: Int) {
  require 0 <= i < j < digits.size
  claim if digits[i] <= digits[j] {
    target(digits, i) < target(digits, j)
  } else {
    target(digits, j) < target(digits, i)
  }

  target_is_inside(digits, j)
  if digits[i] == digits[j] { unfold target(digits, j) }
}

// Finds the item that has a digit, after `earlier` others that have it too.
spec fn nth_with(digits: [u16], digit: Int, earlier: Int) -> Int {
  require 0 <= earlier < count_equal(digits, digit)
  claim 0 <= result < digits.size
    and digits[result] == digit
    and count_equal(digits[..result], digit) == earlier

  before = digits[..digits.size - 1]
  if earlier < count_equal(before, digit) { nth_with(before, digit, earlier) } else { before.size }
}

// Finds the item that goes to a place, among those whose digits are below `limit`.
spec fn source(digits: [u16], place: Int, limit: Int) -> Int {
  require 0 <= place < count_below(digits, limit)
  decreases max(limit, 0)
  claim 0 <= result < digits.size and target(digits, result) == place by {
    counts_add_up(digits, limit - 1)
    unfold target(digits, result)
  }

  proof counts_add_up(digits, limit - 1)

  first = count_below(digits, limit - 1)
  if place < first {
    source(digits, place, limit - 1)
  } else {
    nth_with(digits, limit - 1, place - first)
  }
}

proof fn one_more_digit(
  spots: [Spot],
  sorted: [Spot],
  digits: [u16],
  ranks: Ranks,
  shift: Shift,
  bits: DigitBits,
) {
  require sorted.size == spots.size, digits.size == spots.size, ranks.are_in_order(spots, shift)
  require every i, digit in digits { digit == digit_of(ranks.sum_for(spots[i]), shift, bits) }
  require every i, spot in spots { sorted.get(target(digits, i)) == spot }
  claim have_same_spots(sorted, spots) and ranks.are_in_order(sorted, shift + bits)

  prove every place, spot in sorted { spots.has(spot) } by {
    prove spot == spots[source(digits, place, 65_536)]
  }

  prove every j in 0..sorted.size {
    every i in 0..j {
      (low_bits(ranks.sum_for(sorted[i]), shift + bits), sorted[i])
        < (low_bits(ranks.sum_for(sorted[j]), shift + bits), sorted[j])
    }
  } by {
    spec (a, b) = (source(digits, i, 65_536), source(digits, j, 65_536))
    targets_are_in_order(digits, min(a, b), max(a, b))
    digit_comes_first(ranks.sum_for(spots[a]), ranks.sum_for(spots[b]), shift, bits)
  }
}

proof fn digit_comes_first(a: u64, b: u64, shift: Shift, bits: DigitBits) {
  claim if digit_of(a, shift, bits) < digit_of(b, shift, bits) {
    low_bits(a, shift + bits) < low_bits(b, shift + bits)
  } by bits

  claim if digit_of(a, shift, bits) == digit_of(b, shift, bits) {
    (low_bits(a, shift) < low_bits(b, shift))
        == (low_bits(a, shift + bits) < low_bits(b, shift + bits))
      and (low_bits(a, shift) == low_bits(b, shift))
        == (low_bits(a, shift + bits) == low_bits(b, shift + bits))
  } by bits
}

proof fn low_bits_are_all(word: u64, largest: u64, count: Int) {
  require word <= largest, largest.bit_width() <= count < 64
  claim low_bits(word, count) == word by bits
}
