// Finds where the chair can turn around, which is to make half a turn on the spot.

part of turnroom

// How far to search.
pub type Reach = Int where 0 <= it < 1 << 31

// Drive straight for `distance`, which is negative in reverse, and then turn on the spot.
pub data Turnaround { distance: Distance, turn: Turn }

// Returns half a turn to a side that's clear, or none if neither is. It prefers the left.
pub fn TurnMap.turnaround(self, pose: Pose) -> Turn? {
  claim never allocates
  claim if result is some(turn) { turn.abs() == 180_000 and @can_turn(pose, turn) }
  claim if result is none {
    not @can_turn(pose, half_turn) and not @can_turn(pose, -half_turn)
  }

  clear_half_turn(@headings_at(pose.x, pose.y), pose.angle)
}

fn clear_half_turn(clear: Headings, angle: Int) -> Turn? {
  match clear.room(angle) {
    :blocked => none
    :limited(limits) if limits.left >= half_turn => half_turn
    :limited(limits) if limits.right >= half_turn => -half_turn
    :limited(_) => none
    :full_circle => half_turn
  }
}

// Finds the shortest straight drive, forward or in reverse, after which the chair can turn around.
// It tries a stop every half cell, and prefers to go forward.
pub fn TurnMap.find_turnaround(self, start: Pose, reach: Reach) -> Turnaround? {
  claim never allocates
  claim if result is some(found) {
    found.distance.abs() <= reach
      and found.turn.abs() == 180_000
      and @check_maneuver(start, [:drive(found.distance), :turn(found.turn)]) is :clear
  }

  if not @is_clear(start) { return none }
  heading = headings.heading_of(start.angle)
  half_turns = HalfTurns.from(heading)
  pose = ExactPose.of(start)
  line = Line { start: pose.at, ahead: direction(F64(pose.angle)) }

  // The stops are taken a batch at a time, which is at most 3.5 cells long.
  step = max(@cell_size / 2, 1)
  batch = step * (if @cell_size == 1 { 4 } else { 8 })
  var is_open = [true, true]
  for first in 0..=reach by batch {
    if not is_open[0] and not is_open[1] { break }
    last = min(first + batch - step, reach)
    is_wanted = [
      is_open[0] and not @is_cramped_and_clear(line, first, last, heading),
      is_open[1] and not @is_cramped_and_clear(line, -first, -last, heading),
    ]

    if not is_wanted[0] and not is_wanted[1] { continue }
    for length in first..=last by step {
      for way, distance in [length, -length] {
        if not is_wanted[way] or not is_open[way] { continue }
        (column, row) = @cell_along(line, distance)
        clear = @headings_in_cell(column, row)
        is_open[way] = clear.has(heading)
        if not half_turns.is_either_in(clear.bits) { continue }
        turn = clear_half_turn(clear, start.angle) else continue

        // Only the stops have been looked at so far, and not what's between them.
        if @check_maneuver(start, [:drive(distance), :turn(turn)]) is :clear {
          return Turnaround { distance, turn }
        }
      }
    }
  }

  none
}

// The bits of the headings that half a turn passes through, to each side.
data HalfTurns { left: u64, right: u64 }

fn HalfTurns.from(heading: Heading) -> HalfTurns {
  arc = (u64(1) << (headings.heading_count / 2 + 1)) - 1
  HalfTurns { left: arc.rotate_left(heading), right: arc.rotate_left(heading ^ 32) }
}

inline fn HalfTurns.is_either_in(self, bits: u64) -> Bool {
  (@left & ~bits == 0) | (@right & ~bits == 0)
}

data Line { start: Vector, ahead: Vector }

// A cell's edges are at whole numbers, so rounding a position down first doesn't change its cell.
inline fn TurnMap.cell_along(self, line: Line, distance: Int) -> (Int, Int) {
  (x, y) =
    (line.start.x + F64(distance) * line.ahead.x, line.start.y + F64(distance) * line.ahead.y)
  (@cell_holding(rounded_down(x)), @cell_holding(rounded_down(y)))
}

inline fn rounded_down(position: F64) -> Int {
  position.floor().to_int() else panic("a reach is limited")
}

// Says whether the summaries show that the chair fits all along a batch of stops, and can't turn
// around at any. The stops are in the box between the two ends, which meets 2 by 2 quads at most.
inline fn TurnMap.is_cramped_and_clear(
  self,
  line: Line,
  from: Int,
  to: Int,
  heading: Heading,
) -> Bool {
  ((column_a, row_a), (column_b, row_b)) = (@cell_along(line, from), @cell_along(line, to))
  if min(min(column_a, column_b), min(row_a, row_b)) < 0
      or max(column_a, column_b) >= @cells.columns
      or max(row_a, row_b) >= @cells.rows {
    return false
  }

  var in_all = u64.max_value(), in_any = u64(0)
  for (column, row) in [
    (column_a, row_a),
    (column_a, row_b),
    (column_b, row_a),
    (column_b, row_b),
  ] {
    in_all &= @cells.quad(i32(column >> 2), i32(row >> 2))
    in_any |= @cells.union_of_tile(column >> 3, row >> 3)
  }

  Headings { bits: in_all }.has(heading) and not HalfTurns.from(heading).is_either_in(in_any)
}

// Lists the middles of the cells within reach where a chair at this pose's angle could turn around,
// nearest first. They're for a route planner to choose from, since some may be behind a wall.
pub fn TurnMap.turnaround_spots(self, near: Pose, reach: Reach) -> List<Pose> {
  (first_column, last_column) = @cells_within(near.x, reach, @cells.columns)
  (first_row, last_row) = @cells_within(near.y, reach, @cells.rows)
  if first_column > last_column or first_row > last_row { return [] }
  columns = @axis(near.x, first_column, last_column)
  rows = @axis(near.y, first_row, last_row)
  var spots = @roomy_cells(near, reach, columns, rows)
  sort_spots(edit spots, Ranks { columns: columns.ranks, rows: rows.ranks })
  (left, bottom) = (@middle_of(first_column), @middle_of(first_row))
  spots.map(spot => Pose {
    x: left + Int(spot & 0xffff) * @cell_size,
    y: bottom + Int(spot >> 16) * @cell_size,
    angle: near.angle,
  })
}

// The columns or the rows that are within reach. The sum of a cell's two ranks orders it as its
// distance does.
data Axis { first: Size, last: Size, ranks: List<Rank> }

// The squares of the distances along one axis differ by multiples of the cell size. So dividing
// them by it loses nothing, and leaves fewer digits to sort by.
fn TurnMap.axis(self, position: Int, first: Size, last: Size) -> Axis {
  offset = @middle_of(first) - position
  ranks =
    List.filled_by(last - first + 1, index => { 2 * offset * index + @cell_size * index * index })

  lowest = ranks.min() else 0
  Axis { first, last, ranks: ranks.map(rank => Rank(rank - lowest)) }
}

// Lists the cells within reach where the chair can turn around, in order of row and column.
fn TurnMap.roomy_cells(self, near: Pose, reach: Reach, columns: Axis, rows: Axis) -> List<Spot> {
  half_turns = HalfTurns.from(headings.heading_of(near.angle))
  first_tile = columns.first >> 3

  // These are the bits of one row of tiles, with a byte for each tile in each row of cells.
  stride = ((columns.last >> 3) - first_tile + 1).round_up(8)
  var bytes = List.filled(8 * stride, u8(0)), mixed = List<Int>(), spots = List<Spot>()
  for tile_row in rows.first >> 3..=rows.last >> 3 {
    (low, high) = (max(8 * tile_row, rows.first), min(8 * tile_row + 7, rows.last))
    var spans = [(0, -1); 8], left = columns.last + 1, right = -1
    for row in low..=high {
      half_width = (reach * reach - (@middle_of(row) - near.y).pow(2)).isqrt()
      span = @cells_within(near.x, half_width, @cells.columns)
      spans[row & 7] = span
      if span.0 <= span.1 { (left, right) = (min(left, span.0), max(right, span.1)) }
    }

    // The summaries settle most tiles. The sets of the others are all fetched before any is needed.
    bytes.fill(0)
    mixed.clear()
    for tile in left >> 3..=right >> 3 {
      if half_turns.is_either_in(@cells.in_all_of_tile(tile, tile_row)) {
        spread(u64.max_value(), edit bytes[tile - first_tile..], stride)
      } else if half_turns.is_either_in(@cells.union_of_tile(tile, tile_row)) {
        @cells.prefetch_sets(tile, tile_row)
        mixed.push(tile)
      }
    }

    for tile in mixed {
      bits = @cells.cells_with_either(tile, tile_row, half_turns.left, half_turns.right)
      spread(bits, edit bytes[tile - first_tile..], stride)
    }

    for row in low..=high {
      (first, last) = spans[row & 7]
      each_run(bytes.chunk(row & 7, stride), 8 * first_tile, (from, to) => {
        (start, end) = (max(from, first) - columns.first, min(to, last + 1) - columns.first)
        if start < end {
          add_spots(edit spots, u16(start), u16(end), u16(row - rows.first))
        }
      })
    }
  }

  spots
}

// Stores each row of a tile's bits.
inline fn spread(bits: u64, edit bytes: [u8], stride: Size) {
  for y in 0..8 { bytes[y * stride] = u8.wrap(bits >> (8 * y)) }
}

inline fn add_spots(edit spots: List<Spot>, start: u16, end: u16, row: u16) {
  for column in u32(start)..u32(end) { spots.push((u32(row) << 16) | column) }
}

// Calls `visit` with the start and end of each run of set bits, which are numbered from `first`.
inline fn each_run(bytes: [u8], first: Int, visit: fn(Int, Int)) {
  for word in 0..bytes.size / 8 {
    var bits = bytes.load_le64(8 * word)
    while bits != 0 {
      carried = bits +% (bits & (0 -% bits))
      visit(first + 64 * word + bits.trailing_zeros(), first + 64 * word + carried.trailing_zeros())
      bits &= carried
    }
  }
}

// Returns the first and last of `count` cells, along one axis, whose middles are within reach.
fn TurnMap.cells_within(self, position: Int, reach: Reach, count: Int) -> (Int, Int) {
  if position < -reach or position > @middle_of(count - 1) + reach { return (0, -1) }
  from_first = position - @middle_of(0)
  first = -(reach - from_first).floor_div(@cell_size)
  (max(first, 0), min((from_first + reach).floor_div(@cell_size), count - 1))
}

fn TurnMap.middle_of(self, cell: Int) -> Int { cell * @cell_size + @cell_size / 2 }
