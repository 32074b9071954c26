// Lists the places nearby where the chair can turn around.

part of turnroom

spec fn squared_distance(a: Pose, b: Pose) -> Int {
  (a.x - b.x) * (a.x - b.x) + (a.y - b.y) * (a.y - b.y)
}

// Lists the middles of the cells within reach where a chair at this pose's angle could turn around,
// nearest first. They're for a route planner to choose from, since some may be behind a wall.
pub fn TurnMap.turnaround_spots(self, near: Pose, reach: Reach) -> List<Pose> {
  claim never panics
  claim terminates

  // The chair can turn around at every spot.
  claim every spot in result { spot.angle == near.angle and @turnaround(spot) is not none }
  claim every spot in result { squared_distance(spot, near) <= reach * reach }

  // The nearest come first, and those that are equally far are in order of row and then column.
  claim every i in 1..result.size {
    (squared_distance(result[i - 1], near), result[i - 1].y, result[i - 1].x)
      < (squared_distance(result[i], near), result[i].y, result[i].x)
  }

  // None is missed.
  claim every row in 0..@cells.rows {
    every column in 0..@cells.columns {
      middle = Pose {
        x: column * @cell_size + @cell_size / 2,
        y: row * @cell_size + @cell_size / 2,
        angle: near.angle,
      }

      if squared_distance(middle, near) <= reach * reach and @turnaround(middle) is not none {
        result.has(middle)
      }
    }
  } by {
    spot_cell_can_turn(self, column, row, near, reach)
  }

  columns = @axis(near.x, reach, @cells.columns) else return []
  rows = @axis(near.y, reach, @cells.rows) else return []
  var spots = @spot_cells(near, reach, columns, rows)
  ranks = Ranks { columns: columns.ranks, rows: rows.ranks }
  sort_spots(edit spots, ranks)
  poses = spots.map(
    spot => @pose_in(columns.first + Int(spot & 0xffff), rows.first + Int(spot >> 16), near.angle)
  )
  proof spots_become_poses(self, near, reach, columns, rows, spots, poses)
  poses
}

inline fn TurnMap.pose_in(self, column: CellIndex, row: CellIndex, angle: Int) -> Pose {
  Pose { x: @middle_of(column), y: @middle_of(row), angle }
}

// A column or a row.
type CellIndex = Int where 0 <= it < 65_535

fn TurnMap.middle_of(self, cell: CellIndex) -> Int { cell * @cell_size + @cell_size / 2 }

spec fn TurnMap.squared_offset(self, cell: Int, position: Int) -> Int {
  opaque

  claim result >= 0

  offset = cell * @cell_size + @cell_size / 2 - position
  offset * offset
}

// The cell's middle is within reach, and it has the headings for half a turn.
spec fn TurnMap.is_spot_cell(self, column: Int, row: Int, near: Pose, reach: Reach) -> Bool {
  @squared_offset(column, near.x) + @squared_offset(row, near.y) <= reach * reach
    and @cells.has_cell(column, row)
    and HalfTurns.from(headings.heading_of(near.angle)).is_either_in(@cells.cell(column, row))
}

// Returns the first and last of `count` cells, along one axis, whose middles are within reach.
fn TurnMap.cells_within(self, position: Int, reach: Reach, count: CellCount) -> (Int, Int) {
  claim 0 <= result.0 < 1 << 33 and -(1 << 33) < result.1 < count
  claim every cell in 0..count {
    (result.0 <= cell <= result.1) == ((@middle_of(cell) - position).abs() <= reach)
  }

  claim never panics

  if position < -reach or position > @middle_of(count - 1) + reach { return (0, -1) }
  from_first = position - @middle_of(0)
  first = -(reach - from_first).floor_div(@cell_size)
  (max(first, 0), min((from_first + reach).floor_div(@cell_size), count - 1))
}

// The columns or the rows that are within reach. The sum of a cell's two ranks orders it as its
// distance does.
data Axis { first: CellIndex, last: CellIndex, ranks: List<Rank> }

spec fn TurnMap.spans(self, axis: Axis, position: Int, reach: Reach, count: CellCount) -> Bool {
  axis.first <= axis.last < count
    and axis.ranks.size == axis.last - axis.first + 1
    and every cell in 0..count {
      (axis.first <= cell <= axis.last) == (@squared_offset(cell, position) <= reach * reach)
    }
}

spec fn TurnMap.is_ranked(self, axis: Axis, position: Int) -> Bool {
  opaque

  every i, rank in axis.ranks {
    (rank - axis.ranks[0]) * @cell_size
      == @squared_offset(axis.first + i, position) - @squared_offset(axis.first, position)
  }
}

// The squares of the distances along one axis differ by multiples of the cell size. So dividing
// them by it loses nothing, and leaves fewer digits to sort by.
fn TurnMap.axis(self, position: Int, reach: Reach, count: CellCount) -> Axis? {
  claim if result is some(axis) {
    @spans(axis, position, reach, count) and @is_ranked(axis, position)
  } else {
    every cell in 0..count { @squared_offset(cell, position) > reach * reach }
  }

  claim never panics

  (first, last) = @cells_within(position, reach, count)
  prove every cell in 0..count {
    (first <= cell <= last) == (@squared_offset(cell, position) <= reach * reach)
  } by {
    offset_is_within(self, cell, position, reach * reach)
  }

  if first > last { return none }
  offset = @middle_of(first) - position
  prove offset.abs() <= reach
  steps =
    List.filled_by(last - first + 1, index => { 2 * offset * index + @cell_size * index * index })
  prove every step in steps { step.abs() < 1 << 50 }
  lowest = steps.min() else 0
  ranks = steps.map(step => Rank(step - lowest))
  prove every i, rank in ranks {
    (rank - ranks[0]) * @cell_size
      == @squared_offset(first + i, position) - @squared_offset(first, position)
  } by {
    prove rank - ranks[0] == 2 * offset * i + @cell_size * i * i
    unfold @squared_offset(first + i, position)
    unfold @squared_offset(first, position)
  }

  Axis { first, last, ranks }
}

// The list has the spots before row `end`, in order. They're counted from the axes' first.
spec fn TurnMap.are_listed(
  self,
  spots: [Spot],
  near: Pose,
  reach: Reach,
  columns: Axis,
  rows: Axis,
  end: Int,
) -> Bool {
  (every spot in spots {
    spot / 65_536 < end - rows.first
      and @is_spot_cell(columns.first + spot % 65_536, rows.first + spot / 65_536, near, reach)
  })
    and every row in rows.first..end {
      every column in columns.first..=columns.last {
        if @is_spot_cell(column, row, near, reach) {
          any spot in spots { spot == 65_536 * (row - rows.first) + column - columns.first }
        }
      }
    }
}

spec fn is_rising(spots: [Spot]) -> Bool {
  every j in 0..spots.size {
    every i in 0..j { spots[i] < spots[j] }
  }
}

// Lists the cells within reach where the chair can turn around, in order of row and column.
fn TurnMap.spot_cells(self, near: Pose, reach: Reach, columns: Axis, rows: Axis) -> List<Spot> {
  proved require @spans(columns, near.x, reach, @cells.columns),
    @spans(rows, near.y, reach, @cells.rows)
  claim @are_listed(result, near, reach, columns, rows, rows.last + 1)
  claim is_rising(result) and result.size < 1 << 32
  claim never panics
  claim terminates

  half_turns = HalfTurns.from(headings.heading_of(near.angle))
  first_tile = columns.first >> 3

  // These are the bits of one row of tiles, with a byte for each tile in each row of cells.
  stride = ((columns.last >> 3) - first_tile + 1).round_up(8)
  var bytes = List.filled(8 * stride, u8(0)), mixed = List<Int>(), spots = List<Spot>()
  for tile_row in rows.first >> 3..(rows.last >> 3) + 1 {
    spec done = (8 * tile_row).clamp(rows.first, rows.last + 1)

    invariant @are_listed(spots, near, reach, columns, rows, done)
    invariant is_rising(spots) and spots.size <= 65_536 * (done - rows.first)

    (low, end) = (max(8 * tile_row, rows.first), min(8 * tile_row + 8, rows.last + 1))
    var spans = [(0, -1); 8], left = columns.last + 1, right = -1
    for row in low..end {
      invariant columns.first <= left <= columns.last + 1 and -1 <= right <= columns.last
      invariant every earlier in low..row {
        (first, last) = spans[earlier % 8]
        @is_span(first, last, earlier, near, reach)
          and (first > last or (left <= first and last <= right))
      }

      span = @span_in(row, near, reach)
      spans[row & 7] = span
      if span.0 <= span.1 {
        prove @squared_offset(span.0, near.x) <= reach * reach
          and @squared_offset(span.1, near.x) <= reach * reach
        (left, right) = (min(left, span.0), max(right, span.1))
      }
    }

    @mark_tiles(
      half_turns,
      tile_row,
      left >> 3,
      (right >> 3) + 1,
      first_tile,
      stride,
      edit bytes,
      edit mixed,
    )
    for row in low..end {
      invariant @are_listed(spots, near, reach, columns, rows, row)
      invariant is_rising(spots) and spots.size <= 65_536 * (row - rows.first)

      (first, last) = spans[row & 7]
      prove @is_span(first, last, row, near, reach)
      if first > last { continue }
      bits = bytes.chunk(row & 7, stride)
      prove every column in first..=last {
        is_set(bits, column - 8 * first_tile) == @is_spot_cell(column, row, near, reach)
      } by {
        prove @is_marked(bytes, half_turns, column / 8, tile_row, column / 8 - first_tile, stride)
      }

      spec earlier = spots
      base = ((row - rows.first) << 16) + 8 * first_tile - columns.first
      add_set_bits(edit spots, bits, first - 8 * first_tile, last + 1 - 8 * first_tile, base)
      proof one_more_row(self, earlier, spots, bits, near, reach, columns, rows, row, first, last)
    }
  }

  spots
}

spec fn TurnMap.is_span(self, first: Int, last: Int, row: Int, near: Pose, reach: Reach) -> Bool {
  0 <= first and last < @cells.columns and every column in 0..@cells.columns {
    (first <= column <= last)
      == (@squared_offset(column, near.x) + @squared_offset(row, near.y) <= reach * reach)
  }
}

// Returns the first and last cells of a row that are within reach.
inline fn TurnMap.span_in(self, row: CellIndex, near: Pose, reach: Reach) -> (Int, Int) {
  proved require @squared_offset(row, near.y) <= reach * reach
  claim @is_span(result.0, result.1, row, near, reach)
  claim never panics

  offset = @middle_of(row) - near.y
  spare = reach * reach - offset * offset
  prove every column in 0..@cells.columns {
    ((@middle_of(column) - near.x).abs() <= spare.isqrt())
      == (@squared_offset(column, near.x) <= spare)
  } by {
    offset_is_within(self, column, near.x, spare)
  }

  @cells_within(near.x, spare.isqrt(), @cells.columns)
}

// Byte `at` of each row has a bit for each of the tile's cells, set if half a turn is clear there.
spec fn TurnMap.is_marked(
  self,
  bytes: [u8],
  half_turns: HalfTurns,
  tile: Int,
  tile_row: Int,
  at: Int,
  stride: Int,
) -> Bool {
  opaque

  every row in 8 * tile_row..min(8 * tile_row + 8, @cells.rows) {
    every column in 8 * tile..min(8 * tile + 8, @cells.columns) {
      bytes.get(row % 8 * stride + at) is some(byte)
        and has_bit(byte, column % 8) == half_turns.is_either_in(@cells.cell(column, row))
    }
  }
}

spec fn TurnMap.are_marks(
  self,
  bits: u64,
  half_turns: HalfTurns,
  tile: Int,
  tile_row: Int,
) -> Bool {
  opaque

  every row in 8 * tile_row..min(8 * tile_row + 8, @cells.rows) {
    every column in 8 * tile..min(8 * tile + 8, @cells.columns) {
      has_bit(bits, 8 * (row % 8) + column % 8) == half_turns.is_either_in(@cells.cell(column, row))
    }
  }
}

// The summaries settle most tiles. The sets of the others are all fetched before any is needed.
inline fn TurnMap.mark_tiles(
  self,
  half_turns: HalfTurns,
  tile_row: Int,
  first: Int,
  end: Int,
  origin: Int,
  stride: Size,
  edit bytes: [u8],
  edit mixed: List<Int>,
) {
  proved require bytes.size == 8 * stride, 0 <= origin <= first, end <= origin + stride
  proved require 0 <= 8 * tile_row < @cells.rows, 8 * (end - 1) < @cells.columns
  claim every tile in first..end {
    @is_marked(bytes, half_turns, tile, tile_row, tile - origin, stride)
  }

  claim never panics
  claim terminates

  bytes.fill(0)
  mixed.clear()
  spec var marks = range_list(0, stride).map(_ => u64(0))
  for tile in first..end {
    invariant marks.size == stride and are_spread(bytes, marks)
    invariant every later in tile - origin..stride { marks[later] == 0 }
    invariant every other in mixed { first <= other < tile }
    invariant every done in first..tile {
      mixed.has(done) or @are_marks(marks[done - origin], half_turns, done, tile_row)
    }

    (in_all, in_any) = (@cells.in_all_of_tile(tile, tile_row), @cells.union_of_tile(tile, tile_row))
    proof summaries_settle_a_tile(self, half_turns, tile, tile_row, in_all, in_any)
    if half_turns.is_either_in(in_all) {
      spread(u64.max_value(), edit bytes, tile - origin, stride)
      spec marks = marks.with_item_at(tile - origin, u64.max_value())
    } else if half_turns.is_either_in(in_any) {
      @cells.prefetch_sets(tile, tile_row)
      mixed.push(tile)
    }
  }

  for index, tile in mixed {
    invariant marks.size == stride and are_spread(bytes, marks)
    invariant every done in first..end {
      mixed[index..].has(done) or @are_marks(marks[done - origin], half_turns, done, tile_row)
    }

    bits = @cells.cells_with_either(tile, tile_row, half_turns.left, half_turns.right)
    prove @are_marks(bits, half_turns, tile, tile_row) by {
      unfold @are_marks(bits, half_turns, tile, tile_row)
    }

    spread(bits, edit bytes, tile - origin, stride)
    spec marks = marks.with_item_at(tile - origin, bits)
  }

  prove every tile in first..end {
    @is_marked(bytes, half_turns, tile, tile_row, tile - origin, stride)
  } by {
    marks_are_spread(
      self,
      bytes,
      marks[tile - origin],
      half_turns,
      tile,
      tile_row,
      tile - origin,
      stride,
    )
  }
}

spec fn is_spread(bytes: [u8], bits: u64, at: Int, stride: Int) -> Bool {
  every y in 0..8 { bytes.get(y * stride + at) == u8.wrap(bits >> (8 * y)) }
}

spec fn are_spread(bytes: [u8], marks: [u64]) -> Bool {
  every at, bits in marks { is_spread(bytes, bits, at, marks.size) }
}

// Stores each row of a tile's bits.
inline fn spread(bits: u64, edit bytes: [u8], at: Size, stride: Size) {
  proved require bytes.size == 8 * stride, at < stride
  claim is_spread(bytes, bits, at, stride)
  claim every other in 0..stride {
    every y in 0..8 {
      other == at or bytes[y * stride + other] == (old bytes)[y * stride + other]
    }
  }

  claim never panics

  for y in 0..8 { bytes[y * stride + at] = u8.wrap(bits >> (8 * y)) }
}
