// Lemmas about a tile's path and its runs.

part of tile

proof fn tables_follow_the_path(index: Step, is_along_rows: Bool) {
  claim steps_by_item[64 * Int(is_along_rows) + index] == step_at(index, is_along_rows)
  claim items_by_step[64 * Int(is_along_rows) + index] == item_at(index, is_along_rows)
}

proof fn ones_count_runs(starts: u64, step: Step) {
  claim ((starts >> 1) & ((u64(1) << step) - 1)).count_ones() == runs_before(starts, step + 1) - 1
  claim if step == 63 { (starts | 1).count_ones() == runs_before(starts, 64) }

  if step > 0 {
    ones_count_runs(starts, step - 1)
    one_more_bit(starts >> 1, step - 1)
  }

  prove (starts | 1).count_ones() == (starts >> 1).count_ones() + 1
}

proof fn one_more_bit(word: u64, bit: Int) {
  require 0 <= bit < 63
  claim (word & ((u64(1) << (bit + 1)) - 1)).count_ones()
    == (word & ((u64(1) << bit) - 1)).count_ones() + Int(has_bit(word, bit))
}

// `left` has the starts of all the runs from one of them onward.
pub spec fn is_rest_of(starts: u64, left: u64) -> Bool {
  left == (starts | 1) & (left | (0 -% left))
}

pub proof fn pass_a_run(starts: u64, left: u64) {
  require left != 0, is_rest_of(starts, left)

  spec start = left.trailing_zeros()
  spec end = (left & (left - 1)).trailing_zeros()
  claim start < end and is_rest_of(starts, left & (left - 1))
  claim every step in start + 1..end { not has_bit(starts, step) }
  claim every step in start..end {
    runs_before(starts, step + 1) == runs_before(starts, start) + 1
  }

  claim runs_before(starts, end) == runs_before(starts, start) + 1 <= runs_before(starts, 64)

  prove start < end and is_rest_of(starts, left & (left - 1)) by bits
  prove start == 0 or has_bit(starts, start) by bits
  prove every step in 0..64 {
    if start < step < end { not has_bit(starts, step) }
  } by bits
}

pub proof fn empty_tile_is_valid() {
  claim Tile.empty().is_valid() and every item in 0..64 { Tile.empty().cell(item) == 0 }
}
