// Lemmas about the boxes that the estimate tests.

part of turnroom

proof fn full_turns_change_no_box(map: TurnMap, box: Box, angle: Int, same: Int, turn: Int) {
  require (angle - same) % 360_000 == 0, map.allows_turn_in(box, angle, turn)
  claim map.allows_turn_in(box, same, turn)

  prove every row in box.bottom..=box.top {
    every column in box.left..=box.right {
      Headings { bits: map.cells.cell(column, row) }.allows_turn(same, turn)
    }
  } by {
    headings.full_turns_change_nothing(
      Headings { bits: map.cells.cell(column, row) },
      angle,
      same,
      turn,
    )
  }
}

proof fn fewer_bits_are_there_too(map: TurnMap, box: Box, bits: u64, fewer: u64) {
  claim if map.has_throughout(box, bits) and has_all(bits, fewer) { map.has_throughout(box, fewer) }
}

proof fn quads_cover_a_box(
  map: TurnMap,
  box: Box,
  left: QuadNumber,
  right: QuadNumber,
  below: QuadNumber,
  above: QuadNumber,
  needed: u64,
  clear: u64,
) {
  spec cells = map.cells

  require left == Int(box.left >> 2).clamp(0, cells.quads.last_column),
    right == (box.right >> 2).clamp(0, cells.quads.last_column)
  require below == (box.bottom >> 2).clamp(0, cells.quads.last_row),
    above == (box.top >> 2).clamp(0, cells.quads.last_row)
  require clear
    == cells.quad(left, below)
      & cells.quad(right, below)
      & cells.quad(left, above)
      & cells.quad(right, above)
  require right - left <= 1, above - below <= 1, has_all(clear, needed), needed != 0

  claim map.has_throughout(box, needed)

  prove has_all(cells.quad(left, below), needed) and has_all(cells.quad(right, below), needed)
  prove has_all(cells.quad(left, above), needed) and has_all(cells.quad(right, above), needed)
  prove cells.quad(left, below) != 0 and cells.quad(right, above) != 0
  prove every row in box.bottom..=box.top {
    every column in box.left..=box.right { has_all(cells.cell(column, row), needed) }
  } by {
    prove (column / 4 == left or column / 4 == right) and (row / 4 == below or row / 4 == above)
    prove has_all(cells.cell(column, row), cells.quad(i32(column / 4), i32(row / 4)))
  }
}

proof fn ends_cover_a_box(
  map: TurnMap,
  xs: Ends<NearPosition>,
  ys: Ends<NearPosition>,
  k: Lane,
  padding: Padding,
  needed: u64,
) {
  spec from = map.nearest_cell(xs.from[k], ys.from[k])
  spec to = map.nearest_cell(xs.to[k], ys.to[k])
  spec box = piece_box(xs, ys, k, padding)

  require not has_other_cells(
    Span.of(xs, k, padding),
    Span.of(ys, k, padding),
    i32(map.cells.columns),
    i32(map.cells.rows),
  )
  require has_all(from & to, needed)

  claim map.has_throughout(box, needed)

  prove has_all(from, needed) and has_all(to, needed)
  prove every row in box.bottom..=box.top {
    every column in box.left..=box.right { has_all(map.cells.cell(column, row), needed) }
  }
}
