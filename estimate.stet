// Reaches the verdict of `follow_maneuver` without following every piece of every path.
//
// Positions are estimated, with a bound on their error. Most moves that are blocked are still
// blocked where they end, so that's looked at first. Then a path is tested against the quads, in
// stretches of several pieces, and only the stretches that fail are tested against the cells. If
// the error could change the verdict, there's no estimate.

part of turnroom

const lanes = 8
type Lanes<T> = [T; lanes]
type Lane = Int where 0 <= it < lanes

// Seven pieces are at most 3.5 cells long, so with padding their box meets 2 by 2 quads at most.
const stretch_pieces = lanes - 1

// Positions are counted in ticks from the floor's corner, and a cell's side is 2^14 of them.
const cell_shift = 14
const quad_shift = cell_shift + 2
const tile_shift = cell_shift + 3
type Ticks = i32 where -(1 << 26) < it < (1 << 30) + (1 << 26)

// These ranges show that the sums in the lanes can't overflow.
type Offset = i32 where -(1 << 26) <= it <= 1 << 26
type Position = i32 where -(1 << 27) < it < (1 << 30) + (1 << 27)
type NearPosition = i32 where -(1 << 28) < it < (1 << 30) + (1 << 28)
type Padding = i32 where 0 <= it < 1 << 28
type QuadNumber = i32 where 0 <= it <= 1 << 14
type HeadingNumber = u32 where it < 256

// Doubt grows by a tick for every eight pieces of a path, which is about ten times its worst error.
// With more doubt than the limit, a stretch's box could be wider than a quad.
const pieces_per_tick = 8
const max_doubt = 800
type Doubt = i32 where 0 <= it <= max_doubt
type FewPieces = Int where 0 <= it <= max_doubt * pieces_per_tick

// This bounds the rounding error in a count of headings.
const heading_doubt: F32 = 5e-5

// An angle that's measured from the clockwise edge of heading 0.
type Bearing = Int where 0 <= it < full_turn
type Outcome = clear | blocked | unsure

// The chair is within `doubt` of (x, y) along each axis.
data Estimate { x: Ticks, y: Ticks, doubt: Doubt, bearing: Bearing }

// A bend is up to half a turn, and a curl up to a full one.
type Shape = straight | bend | curl

// A drive or a curve, and how it's cut into pieces.
data Path {
  x: Ticks,
  y: Ticks,
  doubt: Doubt,
  pieces: FewPieces,
  shape: Shape,
  ahead_x: F32,  // The way that it sets off, as long as the whole path.
  ahead_y: F32,
  radians: F32,
  heading: F32,  // Counted from a full turn before bearing 0, so that it never goes negative.
  sweep: F32,    // The turn, in headings.
  share: F32,    // One piece's part of the path.
  bulge: F32,    // As in `Pieces`.
}

// Parts of a path, one in each lane, by what something is at their two ends.
data Ends<T> { from: Lanes<T>, to: Lanes<T> }
data Box { left: BoxSide, right: BoxSide, bottom: BoxSide, top: BoxSide }
type BoxSide = Int where -(1 << 20) < it < 1 << 20

// Where the estimate has the chair when it begins a move, or none if it has given up.
spec fn TurnMap.estimate_before(self, start: Pose, moves: [Move], index: Int) -> Estimate? {
  if not 0 < index <= moves.size { return @first_estimate(start) }
  move = moves[index - 1]
  @estimate_after(try @estimate_before(start, moves, index - 1), distance_of(move), turn_of(move))
}

spec fn TurnMap.estimate_after(self, pose: Estimate, distance: Distance, turn: Turn) -> Estimate? {
  opaque

  bearing = (pose.bearing + turn).floor_mod(360_000)
  if distance == 0 { return Estimate { ..pose, bearing } }
  path = try @path_from(pose, distance, turn)
  (x, y) = path.position(path.pieces)
  Estimate { x: try Ticks.of(x), y: try Ticks.of(y), doubt: path.doubt, bearing }
}

// A turn is clear in every cell where the chair may be, and a path is clear in every stretch.
spec fn TurnMap.is_clear_as_estimated(self, start: Pose, moves: [Move], index: Int) -> Bool {
  opaque

  require 0 <= index < moves.size

  pose = @estimate_before(start, moves, index) else return false
  (distance, turn) = (distance_of(moves[index]), turn_of(moves[index]))
  if distance == 0 {
    @allows_turn_in(Box.around(pose.x, pose.y, pose.doubt), angle_before(start, moves, index), turn)
  } else {
    @path_from(pose, distance, turn) is some(path) and @are_stretches_clear(path, 0)
  }
}

spec fn TurnMap.allows_turn_in(self, box: Box, angle: Int, turn: Int) -> Bool {
  opaque

  every row in box.bottom..=box.top {
    every column in box.left..=box.right {
      Headings { bits: @cells.cell(column, row) }.allows_turn(angle, turn)
    }
  }
}

spec fn TurnMap.has_throughout(self, box: Box, bits: u64) -> Bool {
  @cells.has_throughout(box.left, box.right, box.bottom, box.top, bits)
}

// The chair has to be clear at the start, where the headings are `at_start`.
simd fn TurnMap.estimate_maneuver(
  self,
  start: Pose,
  at_start: Headings,
  moves: [Move],
) -> Verdict? {
  proved require @is_clear(start), at_start == @headings_at(start.x, start.y)
  claim result is not some(:start_blocked)
  claim if result is some(:blocked(index)) { index < moves.size }
  claim if result is some(verdict) { @is_right_about_turns(verdict, start, moves) }
  claim if result is some(verdict) {
    every i in 0..approved(verdict, moves) { @is_clear_as_estimated(start, moves, i) }
  }

  claim never panics
  claim terminates

  simd.enable_gathers()
  simd512.enable()
  var pose = try @first_estimate(start)
  for index, move in moves {
    invariant @estimate_before(start, moves, index) == pose
    invariant pose.bearing == (angle_before(start, moves, index) + 2_812).floor_mod(360_000)
    invariant if are_on_the_spot(moves, index) { pose.doubt == 0 }
    invariant if pose.doubt == 0 { at_start.bits == @cells.cell(pose.x >> 14, pose.y >> 14) }
    invariant every i in 0..index { @is_clear_as_estimated(start, moves, i) }
    invariant every i in 0..index {
      if are_on_the_spot(moves, i + 1) {
        at_start.allows_turn(angle_before(start, moves, i), turn_of(moves[i]))
      }
    }

    (distance, turn) = distance_and_turn(move)
    spec before = pose

    // A drive gets its own copy of the code, in which all that's about turning drops out.
    outcome = if distance == 0 {
      @estimate_turn(edit pose, turn, at_start)
    } else if turn == 0 {
      @estimate_path(edit pose, distance, 0)
    } else {
      @estimate_path(edit pose, distance, turn)
    }

    proof headings.full_turns_change_nothing(
      at_start,
      before.bearing - 2_812,
      angle_before(start, moves, index),
      turn,
    )
    if outcome is :blocked { return :blocked(index) }
    if outcome is :unsure { return none }
    proof unfold @estimate_after(before, distance, turn)
    proof unfold @is_clear_as_estimated(start, moves, index)
    proof if distance == 0 {
      full_turns_change_no_box(
        self,
        Box.around(before.x, before.y, before.doubt),
        before.bearing - 2_812,
        angle_before(start, moves, index),
        turn,
      )
    }
  }

  :clear
}

proof fn full_turns_change_no_box(map: TurnMap, box: Box, angle: Int, same: Int, turn: Int) {
  require (angle - same) % 360_000 == 0, map.allows_turn_in(box, angle, turn)
  claim map.allows_turn_in(box, same, turn)

  unfold map.allows_turn_in(box, angle, turn)
  unfold map.allows_turn_in(box, same, turn)
  prove every row in box.bottom..=box.top {
    every column in box.left..=box.right {
      Headings { bits: map.cells.cell(column, row) }.allows_turn(same, turn)
    }
  } by {
    headings.full_turns_change_nothing(
      Headings { bits: map.cells.cell(column, row) },
      angle,
      same,
      turn,
    )
  }
}

// Returns none if the pose is off the floor.
inline fn TurnMap.first_estimate(self, start: Pose) -> Estimate? {
  claim if result is some(pose) {
    pose.x == start.x * 16_384 / @cell_size
      and pose.y == start.y * 16_384 / @cell_size
      and pose.doubt == 0
      and pose.bearing == (start.angle + 2_812).floor_mod(360_000)
  }

  claim if result is some(pose) {
    pose.x >> 14 == start.x.floor_div(@cell_size) and pose.y >> 14 == start.y.floor_div(@cell_size)
  }

  claim never panics

  (x, y) = (try Ticks.of(@ticks(try u32.of(start.x))), try Ticks.of(@ticks(try u32.of(start.y))))
  Estimate { x, y, doubt: 0, bearing: headings.from_first_edge(start.angle) }
}

inline fn TurnMap.ticks(self, position: u32) -> Int {
  claim result == position * 16_384 / @cell_size by {
    reciprocal_divides(position * 16_384, @cell_size, @reciprocal)
  }

  claim result >> 14 == position / @cell_size
  claim never panics

  Int((u64(position) << (cell_shift + 1)).mul_high(@reciprocal))
}

inline fn TurnMap.estimate_turn(
  self,
  edit pose: Estimate,
  turn: Turn,
  at_start: Headings,
) -> Outcome {
  spec angle = old pose.bearing - 2_812
  proved require if pose.doubt == 0 { at_start.bits == @cells.cell(pose.x >> 14, pose.y >> 14) }
  claim pose == Estimate { ..old pose, bearing: (old pose.bearing + turn).floor_mod(360_000) }
  claim if pose.doubt == 0 {
    result == if at_start.allows_turn(angle, turn) { :clear } else { :blocked }
  }

  claim if result is :clear {
    @allows_turn_in(Box.around(pose.x, pose.y, pose.doubt), angle, turn)
  }

  claim never panics
  claim terminates

  passed = headings_passed(pose.bearing, turn)
  pose.bearing = (pose.bearing + turn).floor_mod(full_turn)
  box = Box.around(pose.x, pose.y, pose.doubt)
  prove if @has_throughout(box, passed) { @allows_turn_in(box, angle, turn) } by {
    unfold @allows_turn_in(box, angle, turn)
  }

  // There's no doubt until the chair has moved.
  if pose.doubt == 0 {
    return if passed & ~at_start.bits == 0 { :clear } else { :blocked }
  }

  (in_all, in_any) = @headings_in_box(box)
  proof fewer_bits_are_there_too(self, box, in_all, passed)
  if passed & ~in_all == 0 { :clear } else if passed & ~in_any != 0 { :blocked } else { :unsure }
}

proof fn fewer_bits_are_there_too(map: TurnMap, box: Box, bits: u64, fewer: u64) {
  claim if map.has_throughout(box, bits) and has_all(bits, fewer) { map.has_throughout(box, fewer) }
}

// Returns the bits of the headings that a turn on the spot needs.
inline fn headings_passed(bearing: Bearing, turn: Turn) -> u64 {
  claim every bits: u64 {
    has_all(bits, result) == Headings { bits }.allows_turn(bearing - 2_812, turn)
  } by {
    headings.turn_needs_its_arc(Headings { bits }, bearing - 2_812, turn, result)
  }

  claim never panics

  // Starting a full turn further on keeps both ends positive.
  from = bearing / heading_step + headings.heading_count
  to = (bearing + full_turn + turn.clamp(-full_turn, full_turn)) / heading_step
  headings.arc_bits(min(from, to) & 63, (to - from).abs())
}

inline fn Box.around(x: i32, y: i32, padding: i32) -> Box { Box.between(x, y, x, y, padding) }

// Returns the cells that the box between two points meets, when it's padded.
inline fn Box.between(x: i32, y: i32, other_x: i32, other_y: i32, padding: i32) -> Box {
  Box {
    left: (Int(min(x, other_x)) - padding) >> cell_shift,
    right: (Int(max(x, other_x)) + padding) >> cell_shift,
    bottom: (Int(min(y, other_y)) - padding) >> cell_shift,
    top: (Int(max(y, other_y)) + padding) >> cell_shift,
  }
}

// Returns the headings that are clear in all of a box's cells, and those that are in any.
inline fn TurnMap.headings_in_box(self, box: Box) -> (u64, u64) {
  claim @has_throughout(box, result.0)
  claim never panics
  claim terminates

  var in_all = u64.max_value(), in_any = u64(0)
  for row in box.bottom..box.top + 1 {
    invariant @cells.has_throughout(box.left, box.right, box.bottom, row - 1, in_all)

    for column in box.left..box.right + 1 {
      invariant @cells.has_throughout(box.left, box.right, box.bottom, row - 1, in_all)
      invariant @cells.has_throughout(box.left, column - 1, row, row, in_all)

      bits = @headings_in_cell(column, row).bits
      (in_all, in_any) = (in_all & bits, in_any | bits)
    }
  }

  (in_all, in_any)
}

// Returns none if the path turns too far, or is too long, to be estimated.
inline fn TurnMap.path_from(self, pose: Estimate, distance: Distance, turn: Turn) -> Path? {
  claim if result is some(path) { path.doubt > 0 and (distance == 0 or path.pieces > 0) }
  claim never panics

  lap = try Lap.of(turn)
  pieces = max(@cell_holding(2 * distance.abs() - 1) + 1, lap.abs().ceil_div(heading_step / 2))
  doubt = try Doubt.of(pose.doubt + 3 + pieces / pieces_per_tick)
  length = F32(distance) * @ticks_per_millimeter
  if not length.abs() < 6e7 { return none }
  Path.new(Estimate { ..pose, doubt }, length, lap, pieces)
}

// The length is in ticks.
inline fn Path.new(start: Estimate, length: F32, turn: Lap, pieces: FewPieces) -> Path {
  (cos, sin) = rough_direction(start.bearing)
  (share, radians) = (1.0 / F32(pieces), F32(turn) * radians_per_angle)
  Path {
    x: start.x,
    y: start.y,
    doubt: start.doubt,
    pieces,
    shape: if turn == 0 { :straight } else if turn.abs() <= half_turn { :bend } else { :curl },
    ahead_x: length * cos,
    ahead_y: length * sin,
    radians,
    heading: (F32(start.bearing + full_turn) + 0.5) * headings_per_angle,
    sweep: F32(turn) * headings_per_angle,
    share,
    bulge: if turn == 0 { 0.0 } else { (length * radians * 0.125).abs() * share * share },
  }
}

// Where the chair is after some of the pieces.
spec fn Path.position(self, done: Int) -> (Position, Position) { @at(@shape, @share_after(done)) }
spec fn Path.share_after(self, done: Int) -> F32 { @share_of(i32(done.clamp(0, @pieces))) }

// The stretches are counted back from the path's end, and those past its first `left` pieces are
// clear.
spec fn TurnMap.are_stretches_clear(self, path: Path, left: Int) -> Bool {
  every end in max(left, 0) + 1..=path.pieces {
    if (path.pieces - end) % 7 == 0 { @is_stretch_clear(path, end) }
  }
}

// Either the stretch's own box has its headings in every cell, or each of its pieces' boxes has.
spec fn TurnMap.is_stretch_clear(self, path: Path, end: FewPieces) -> Bool {
  opaque

  ((from_x, from_y), (to_x, to_y)) = (path.position(end - 7), path.position(end))
  chord = Chord { from_x, from_y, to_x, to_y }
  @is_chord_clear(path, chord, path.heading_range(path.share_after(end - 7), path.share_after(end)))
    or every back in 0..min(end, 7) { @is_estimated_piece_clear(path, end, chord, back) }
}

spec fn TurnMap.is_chord_clear(self, path: Path, chord: Chord, range: HeadingRange) -> Bool {
  opaque

  @has_throughout(
    Box.between(chord.from_x, chord.from_y, chord.to_x, chord.to_y, path.stretch_padding()),
    range.all_bits(),
  )
}

spec fn TurnMap.is_estimated_piece_clear(
  self,
  path: Path,
  end: FewPieces,
  chord: Chord,
  back: Lane,
) -> Bool {
  opaque

  count = min(end, 7)
  ((from_x, from_y), (to_x, to_y)) =
    (path.near(chord, count, back + 1), path.near(chord, count, back))
  range = path.heading_range(path.share_after(end - back - 1), path.share_after(end - back))
  @has_throughout(Box.between(from_x, from_y, to_x, to_y, path.piece_padding()), range.end_bits())
}

// Works back from the path's end, with a stretch in each lane.
inline fn TurnMap.estimate_path(
  self,
  edit pose: Estimate,
  distance: Distance,
  turn: Turn,
) -> Outcome {
  proved require distance != 0
  claim if result is :clear {
    @path_from(old pose, distance, turn) is some(path) and @are_stretches_clear(path, 0)
  }

  claim if result is :clear {
    @estimate_after(old pose, distance, turn) == pose and pose.doubt > 0
  } by {
    unfold @estimate_after(old pose, distance, turn)
  }

  claim never panics
  claim terminates

  path = @path_from(pose, distance, turn) else return :unsure
  pose.doubt = path.doubt
  if turn != 0 { pose.bearing = (pose.bearing + full_turn + turn) % full_turn }
  var outcome = Outcome.clear, left: Int = path.pieces
  while left > 0 {
    invariant left <= path.pieces and (path.pieces - left) % 7 == 0
    invariant if outcome is :clear { @are_stretches_clear(path, left) }
    invariant if left < path.pieces {
      path.position(path.pieces).0 == pose.x and path.position(path.pieces).1 == pose.y
    }

    shares = path.shares(left, stretch_pieces)
    (xs, ys) = path.ends(shares)
    if left == path.pieces {
      pose.x = Ticks.of(xs.to[0]) else return :unsure
      pose.y = Ticks.of(ys.to[0]) else return :unsure
      if @is_tile_blocked(pose) { return :blocked }
    }

    var doubtful = @doubtful_stretches(path, left, shares, xs, ys)
    prove every lane in 0..8 {
      if 7 * lane < left and not has_bit32(doubtful, lane) {
        @is_stretch_clear(path, left - 7 * lane)
      }
    } by {
      unfold @is_stretch_clear(path, left - 7 * lane)
    }

    while doubtful != 0 {
      invariant every lane in 0..32 {
        if has_bit32(doubtful, lane) { lane < 8 and 7 * lane < left }
      }

      invariant if outcome is :clear { @are_stretches_clear(path, left) }
      invariant every lane in 0..8 {
        if outcome is :clear and 7 * lane < left and not has_bit32(doubtful, lane) {
          @is_stretch_clear(path, left - 7 * lane)
        }
      }

      decreases doubtful

      lane = take_lowest(edit doubtful)
      chord = Chord {
        from_x: xs.from[lane],
        from_y: ys.from[lane],
        to_x: xs.to[lane],
        to_y: ys.to[lane],
      }

      match @estimate_stretch(path, left - lane * stretch_pieces, chord) {
        :clear => {
          proof unfold @is_stretch_clear(path, left - 7 * lane)
        }
        :blocked => return :blocked
        :unsure => outcome = :unsure
      }
    }

    prove every end in max(left - 56, 0) + 1..=left {
      if outcome is :clear and (path.pieces - end) % 7 == 0 { @is_stretch_clear(path, end) }
    } by {
      prove not has_bit32(0, (left - end) / 7) and end == left - 7 * ((left - end) / 7)
    }

    left -= lanes * stretch_pieces
  }

  outcome
}

// Clears the lowest bit that's set, and returns its number.
inline fn take_lowest(edit bits: u32) -> Int {
  proved require bits != 0
  claim has_bit32(old bits, result) and bits < old bits
  claim every bit in 0..32 {
    has_bit32(bits, bit) == (has_bit32(old bits, bit) and bit != result)
  } by bits

  lowest = bits.trailing_zeros()
  bits &= bits - 1
  lowest
}

// Says whether the chair is surely in a tile that lacks its heading throughout.
inline fn TurnMap.is_tile_blocked(self, pose: Estimate) -> Bool {
  claim never panics

  (x, y) = (pose.x - pose.doubt, pose.y - pose.doubt)
  if ((x ^ (pose.x + pose.doubt)) | (y ^ (pose.y + pose.doubt))) >> tile_shift != 0 { return false }
  is_on_floor = 0 <= x >> cell_shift < @cells.columns and 0 <= y >> cell_shift < @cells.rows
  if not is_on_floor { return false }
  union = Headings { bits: @cells.union_of_tile(x >> tile_shift, y >> tile_shift) }
  not union.has(pose.bearing / heading_step)
}

// Returns a bit for each stretch, which is set unless the quads show that it's clear.
inline fn TurnMap.doubtful_stretches(
  self,
  path: Path,
  left: FewPieces,
  shares: Ends<F32>,
  xs: Ends<Position>,
  ys: Ends<Position>,
) -> u32 {
  claim every lane in 0..32 {
    if has_bit32(result, lane) { lane < 8 and 7 * lane < left }
  }

  claim every k in 0..8 {
    chord = Chord { from_x: xs.from[k], from_y: ys.from[k], to_x: xs.to[k], to_y: ys.to[k] }
    if 7 * k < left and not has_bit32(result, k) {
      @is_chord_clear(path, chord, path.heading_range(shares.from[k], shares.to[k]))
    }
  }

  claim never panics

  padding = path.stretch_padding()
  (first_columns, last_columns) = quads_between(xs, padding, @cells.quads.last_column)
  (below, above) = quads_between(ys, padding, @cells.quads.last_row)
  clear = @in_corner_quads(first_columns, last_columns, below, above)
  (first, last) = path.headings_between(shares)
  doubtful = lanes_where(k => {
    needed = HeadingRange { first: first[k], last: last[k] }.all_bits()
    is_wide = (last_columns[k] - first_columns[k] > 1) | (above[k] - below[k] > 1)
    ((needed & ~clear[k] != 0) | is_wide) & (i32(k * stretch_pieces) < i32(left))
  })

  prove every k in 0..8 {
    chord = Chord { from_x: xs.from[k], from_y: ys.from[k], to_x: xs.to[k], to_y: ys.to[k] }
    if 7 * k < left and not has_bit32(doubtful, k) {
      @is_chord_clear(path, chord, HeadingRange { first: first[k], last: last[k] })
    }
  } by {
    spec range = HeadingRange { first: first[k], last: last[k] }
    spec box = Box.between(xs.from[k], ys.from[k], xs.to[k], ys.to[k], padding)
    quads_cover_a_box(
      self,
      box,
      first_columns[k],
      last_columns[k],
      below[k],
      above[k],
      range.all_bits(),
      clear[k],
    )
    unfold @is_chord_clear(
      path,
      Chord { from_x: xs.from[k], from_y: ys.from[k], to_x: xs.to[k], to_y: ys.to[k] },
      range,
    )
  }

  doubtful
}

// A stretch bulges by the square of its length, and its pieces' boxes are padded too.
inline fn Path.stretch_padding(self) -> Padding {
  ticks_over(F32(stretch_pieces * stretch_pieces + 1) * @bulge) + @doubt
}

// Returns the bits that are in all four quads at the corners of each lane's box.
inline fn TurnMap.in_corner_quads(
  self,
  left: Lanes<QuadNumber>,
  right: Lanes<QuadNumber>,
  below: Lanes<QuadNumber>,
  above: Lanes<QuadNumber>,
) -> Lanes<u64> {
  proved require every k in 0..8 {
    max(left[k], right[k]) <= @cells.quads.last_column
      and max(below[k], above[k]) <= @cells.quads.last_row
  }

  claim every k in 0..8 {
    result[k]
      == @cells.quad(left[k], below[k])
        & @cells.quad(right[k], below[k])
        & @cells.quad(left[k], above[k])
        & @cells.quad(right[k], above[k])
  }

  claim never panics

  var clear = [u64(0); lanes]
  for k in 0..lanes {
    clear[k] = @cells.quad(left[k], below[k])
      & @cells.quad(right[k], below[k])
      & @cells.quad(left[k], above[k])
      & @cells.quad(right[k], above[k])
  }

  clear
}

proof fn quads_cover_a_box(
  map: TurnMap,
  box: Box,
  left: QuadNumber,
  right: QuadNumber,
  below: QuadNumber,
  above: QuadNumber,
  needed: u64,
  clear: u64,
) {
  spec cells = map.cells

  require left == Int(box.left >> 2).clamp(0, cells.quads.last_column),
    right == (box.right >> 2).clamp(0, cells.quads.last_column)
  require below == (box.bottom >> 2).clamp(0, cells.quads.last_row),
    above == (box.top >> 2).clamp(0, cells.quads.last_row)
  require clear
    == cells.quad(left, below)
      & cells.quad(right, below)
      & cells.quad(left, above)
      & cells.quad(right, above)
  require right - left <= 1, above - below <= 1, has_all(clear, needed), needed != 0

  claim map.has_throughout(box, needed)

  prove has_all(cells.quad(left, below), needed) and has_all(cells.quad(right, below), needed)
  prove has_all(cells.quad(left, above), needed) and has_all(cells.quad(right, above), needed)
  prove cells.quad(left, below) != 0 and cells.quad(right, above) != 0
  prove every row in box.bottom..=box.top {
    every column in box.left..=box.right { has_all(cells.cell(column, row), needed) }
  } by {
    prove (column / 4 == left or column / 4 == right) and (row / 4 == below or row / 4 == above)
    prove has_all(cells.cell(column, row), cells.quad(i32(column / 4), i32(row / 4)))
  }
}

inline fn lanes_where(test: fn(Lane) -> Bool) -> u32 {
  claim every lane in 0..32 { has_bit32(result, lane) == (lane < 8 and test(lane)) }

  var bits = u32(0)
  for k in 0..lanes {
    invariant every lane in 0..32 { has_bit32(bits, lane) == (lane < k and test(lane)) }

    proof set_bit_if32(bits, k, test(k))
    bits |= if test(k) { u32(1) << k } else { 0 }
  }

  bits
}

// Returns the first and last quads along one axis. One that's past the floor's edge becomes the
// empty one at the edge.
inline fn quads_between(
  ends: Ends<Position>,
  padding: Padding,
  last: QuadCount,
) -> (Lanes<QuadNumber>, Lanes<QuadNumber>) {
  claim every k in 0..8 {
    result.0[k] == ((min(ends.from[k], ends.to[k]) - padding) >> 16).clamp(0, i32(last))
      and result.1[k] == ((max(ends.from[k], ends.to[k]) + padding) >> 16).clamp(0, i32(last))
  }

  var low: Lanes<QuadNumber> = [0; lanes], high: Lanes<QuadNumber> = [0; lanes]
  for k in 0..lanes {
    low[k] = ((min(ends.from[k], ends.to[k]) - padding) >> quad_shift).clamp(0, i32(last))
    high[k] = ((max(ends.from[k], ends.to[k]) + padding) >> quad_shift).clamp(0, i32(last))
  }

  (low, high)
}

data Chord { from_x: Position, from_y: Position, to_x: Position, to_y: Position }

const reciprocals: Lanes<F32> = [
  0.0,
  1.0,
  1.0 / 2.0,
  1.0 / 3.0,
  1.0 / 4.0,
  1.0 / 5.0,
  1.0 / 6.0,
  1.0 / 7.0,
]

const whole_numbers: [F32; 9] = [0.0, 1.0, 2.0, 3.0, 4.0, 5.0, 6.0, 7.0, 8.0]
type PiecesBack = Int where 0 <= it <= lanes

// Returns where the chair is some pieces back from the end of a stretch, which has `count` of them.
// The stretch is taken for a parabola, which is off by less than 1.5 times a piece's bulge.
inline fn Path.near(
  self,
  chord: Chord,
  count: Lane,
  back: PiecesBack,
) -> (NearPosition, NearPosition) {
  (back_x, back_y) = (F32(chord.from_x - chord.to_x), F32(chord.from_y - chord.to_y))
  share = whole_numbers[back] * reciprocals[count]
  aside = share * (1.0 - share) * (0.5 * @radians * @share * F32(count))
  (
    chord.to_x + whole_ticks(aside.mul_add(-back_y, share * back_x)),
    chord.to_y + whole_ticks(aside.mul_add(back_x, share * back_y)),
  )
}

inline fn Path.near_doubt(self) -> Padding { ticks_over(1.5 * @bulge) + @doubt + 2 }
inline fn Path.piece_padding(self) -> Padding { ticks_over(@bulge) + @near_doubt() }

// Returns the ends of a stretch's pieces, working back with a piece in each lane.
inline fn Path.piece_ends(
  self,
  chord: Chord,
  count: Lane,
) -> (Ends<NearPosition>, Ends<NearPosition>) {
  claim every k in 0..8 {
    (result.0.to[k], result.1.to[k]) == @near(chord, count, k)
      and (result.0.from[k], result.1.from[k]) == @near(chord, count, k + 1)
  }

  var xs: Ends<NearPosition> = Ends { from: [0; lanes], to: [0; lanes] }
  var ys: Ends<NearPosition> = Ends { from: [0; lanes], to: [0; lanes] }
  for k in 0..lanes {
    (xs.to[k], ys.to[k]) = @near(chord, count, k)
    (xs.from[k], ys.from[k]) = @near(chord, count, k + 1)
  }

  (xs, ys)
}

// Tests the stretch that ends after `left` pieces against the cells.
simd fn TurnMap.estimate_stretch(self, path: Path, left: FewPieces, chord: Chord) -> Outcome {
  proved require left <= path.pieces
  claim if result is :clear {
    every back in 0..min(left, 7) { @is_estimated_piece_clear(path, left, chord, back) }
  }

  claim never panics
  claim terminates

  simd512.enable()
  count = min(left, stretch_pieces)
  (xs, ys) = path.piece_ends(chord, count)
  (doubt, padding) = (path.near_doubt(), path.piece_padding())
  shares = path.shares(left, 1)
  (first, last) = path.headings_between(shares)
  var needed = [u64(0); lanes]
  for k in 0..lanes {
    needed[k] = HeadingRange { first: first[k], last: last[k] }.end_bits()
  }

  prove every k in 0..count {
    @is_estimated_piece_clear(path, left, chord, k)
      == @has_throughout(piece_box(xs, ys, k, padding), needed[k])
  } by {
    unfold @is_estimated_piece_clear(path, left, chord, k)
  }

  var doubtful = @doubtful_pieces(xs, ys, padding, needed, count), outcome = Outcome.clear
  while doubtful != 0 {
    invariant every k in 0..32 {
      if has_bit32(doubtful, k) { k < count }
    }

    invariant every k in 0..count {
      if outcome is :clear and not has_bit32(doubtful, k) {
        @is_estimated_piece_clear(path, left, chord, k)
      }
    }

    decreases doubtful

    k = take_lowest(edit doubtful)
    (in_all, _) = @headings_in_box(piece_box(xs, ys, k, padding))
    proof fewer_bits_are_there_too(self, piece_box(xs, ys, k, padding), in_all, needed[k])
    if needed[k] & ~in_all == 0 { continue }

    // Only the cells and headings that the piece needs whatever the errors are can block it.
    surely_needed = path.sure_heading(shares.from[k]) | path.sure_heading(shares.to[k])
    (inner, _) = @headings_in_box(piece_box(xs, ys, k, -doubt))
    if surely_needed & ~inner != 0 { return :blocked }
    (_, at_end) = @headings_in_box(Box.around(xs.to[k], ys.to[k], doubt))
    if surely_needed & ~at_end != 0 { return :blocked }
    outcome = :unsure
  }

  outcome
}

inline fn piece_box(
  xs: Ends<NearPosition>,
  ys: Ends<NearPosition>,
  lane: Lane,
  padding: i32,
) -> Box {
  Box.between(xs.from[lane], ys.from[lane], xs.to[lane], ys.to[lane], padding)
}

// Returns a bit for each piece, which is set unless the cells at its two ends show that it's clear.
inline fn TurnMap.doubtful_pieces(
  self,
  xs: Ends<NearPosition>,
  ys: Ends<NearPosition>,
  padding: Padding,
  needed: Lanes<u64>,
  count: Lane,
) -> u32 {
  proved require every k in 0..7 { xs.from[k] == xs.to[k + 1] and ys.from[k] == ys.to[k + 1] }
  claim every k in 0..32 {
    if has_bit32(result, k) { k < count }
  }

  claim every k in 0..count {
    has_bit32(result, k) or @has_throughout(piece_box(xs, ys, k, padding), needed[k])
  }

  claim never panics

  (columns, rows) = (i32(@cells.columns), i32(@cells.rows))

  // Item k is where piece k ends, and item k + 1 where it starts.
  var tiles = [u32(0); lanes], items: Lanes<Item> = [0; lanes]
  for k in 0..lanes {
    invariant every i in 0..k {
      tiles[i] < @cells.tiles.size
        and @cells.tiles[tiles[i]].cell(items[i]) == @nearest_cell(xs.to[i], ys.to[i])
    }

    (column, row) =
      ((xs.to[k] >> cell_shift).clamp(0, columns - 1), (ys.to[k] >> cell_shift).clamp(0, rows - 1))
    (tiles[k], items[k]) = @cells.place_of(u16(column), u16(row))
  }

  unusual = lanes_where(
    k => has_other_cells(Span.of(xs, k, padding), Span.of(ys, k, padding), columns, rows)
  )
  var lacking = u32(0), later = @cells.set_at(tiles[0], items[0])
  for k in 0..count {
    invariant later == @nearest_cell(xs.to[k], ys.to[k])
    invariant every i in 0..k {
      has_bit32(lacking, i)
        or has_all(
          @nearest_cell(xs.to[i + 1], ys.to[i + 1]) & @nearest_cell(xs.to[i], ys.to[i]),
          needed[i],
        )
    }

    earlier = @cells.set_at(tiles[k + 1], items[k + 1])
    lacking = with_bit(lacking, k, needed[k] & ~(earlier & later) != 0)
    later = earlier
  }

  doubtful = (unusual | lacking) & ((u32(1) << count) - 1)
  prove every k in 0..32 {
    has_bit32(doubtful, k) == (k < count and (has_bit32(unusual, k) or has_bit32(lacking, k)))
  } by bits

  prove every k in 0..count {
    has_bit32(doubtful, k) or @has_throughout(piece_box(xs, ys, k, padding), needed[k])
  } by {
    if not has_bit32(doubtful, k) { ends_cover_a_box(self, xs, ys, k, padding, needed[k]) }
  }

  doubtful
}

inline fn with_bit(bits: u32, bit: Lane, is_set: Bool) -> u32 {
  claim every i in 0..32 {
    has_bit32(result, i) == (has_bit32(bits, i) or (i == bit and is_set))
  } by bits

  bits | (u32(Int(is_set)) << bit)
}

spec fn TurnMap.nearest_cell(self, x: Int, y: Int) -> u64 {
  @cells.cell((x >> 14).clamp(0, @cells.columns - 1), (y >> 14).clamp(0, @cells.rows - 1))
}

// Says whether a piece's box leaves the floor, or has cells besides those of its two ends.
inline fn has_other_cells(x: Span, y: Span, columns: i32, rows: i32) -> Bool {
  has_more_cells = (x.last - x.first) + (y.last - y.first) > min(x.steps + y.steps, 1)
  has_more_cells | (min(x.first, y.first) < 0) | (x.last >= columns) | (y.last >= rows)
}

proof fn ends_cover_a_box(
  map: TurnMap,
  xs: Ends<NearPosition>,
  ys: Ends<NearPosition>,
  k: Lane,
  padding: Padding,
  needed: u64,
) {
  spec from = map.nearest_cell(xs.from[k], ys.from[k])
  spec to = map.nearest_cell(xs.to[k], ys.to[k])
  spec box = piece_box(xs, ys, k, padding)

  require not has_other_cells(
    Span.of(xs, k, padding),
    Span.of(ys, k, padding),
    i32(map.cells.columns),
    i32(map.cells.rows),
  )
  require has_all(from & to, needed)

  claim map.has_throughout(box, needed)

  prove has_all(from, needed) and has_all(to, needed)
  prove every row in box.bottom..=box.top {
    every column in box.left..=box.right { has_all(map.cells.cell(column, row), needed) }
  } by {
    prove (column == xs.from[k] >> 14 and row == ys.from[k] >> 14)
      or (column == xs.to[k] >> 14 and row == ys.to[k] >> 14)
  }
}

// The cells of a piece's box along one axis, and how many cells apart the piece's ends are.
data Span { first: NearCell, last: NearCell, steps: NearCell }
type NearCell = i32 where -(1 << 20) < it < 1 << 20

inline fn Span.of(ends: Ends<NearPosition>, lane: Lane, padding: Padding) -> Span {
  (low, high) = (min(ends.from[lane], ends.to[lane]), max(ends.from[lane], ends.to[lane]))
  Span {
    first: (low - padding) >> cell_shift,
    last: (high + padding) >> cell_shift,
    steps: (high >> cell_shift) - (low >> cell_shift),
  }
}

// Only a clamped conversion can be done in lanes. It never clamps, as `path_from` checks the
// length.
inline fn whole_ticks(length: F32) -> Offset { i32(length.to_int_clamped(-(1 << 26), 1 << 26)) }
inline fn ticks_over(length: F32) -> i32 { max(whole_ticks(length), 0) + 1 }

// A number of pieces from a path's start. Those that are negative stand for the start.
type Done = i32 where -64 <= it <= max_doubt * pieces_per_tick

inline fn Path.share_of(self, done: Done) -> F32 { F32(max(done, 0)) * @share }

// Returns how far along the path some groups of pieces start and end, working back from the first
// `left` pieces' end.
inline fn Path.shares(self, left: FewPieces, group: Lane) -> Ends<F32> {
  proved require left <= @pieces
  claim every k in 0..8 {
    identical(result.from[k], @share_after(left - (k + 1) * group))
      and identical(result.to[k], @share_after(left - k * group))
  }

  var shares = Ends { from: [F32(0); lanes], to: [F32(0); lanes] }
  for k in 0..lanes {
    end = i32(left) - i32(k) * i32(group)
    (shares.from[k], shares.to[k]) = (@share_of(end - i32(group)), @share_of(end))
  }

  shares
}

// Headings are counted on past 63 here, so that `last` is never the smaller.
data HeadingRange { first: HeadingNumber, last: HeadingNumber }

inline fn HeadingRange.all_bits(self) -> u64 {
  claim result != 0 by { prove has_bit(result, @first & 63) }

  headings.arc_bits(@first & 63, max(@first, @last) - @first)
}

inline fn HeadingRange.end_bits(self) -> u64 {
  (u64(1) << Int(@first & 63)) | (u64(1) << Int(@last & 63))
}

// The first and last headings that the chair may have between two shares of the path.
spec fn Path.heading_range(self, from: F32, to: F32) -> HeadingRange {
  if @shape is :straight {
    HeadingRange { first: whole_heading(@heading), last: whole_heading(@heading) }
  } else {
    @swept_between(from, to)
  }
}

inline fn Path.swept_between(self, from_share: F32, to_share: F32) -> HeadingRange {
  (from, to) = (@heading_at(from_share), @heading_at(to_share))
  HeadingRange {
    first: whole_heading(smaller(from, to) - heading_doubt),
    last: whole_heading(larger(from, to) + heading_doubt),
  }
}

inline fn Path.headings_between(
  self,
  shares: Ends<F32>,
) -> (Lanes<HeadingNumber>, Lanes<HeadingNumber>) {
  claim every k in 0..8 {
    HeadingRange { first: result.0[k], last: result.1[k] }
      == @heading_range(shares.from[k], shares.to[k])
  }

  if @shape is :straight {
    return ([whole_heading(@heading); lanes], [whole_heading(@heading); lanes])
  }

  var first: Lanes<HeadingNumber> = [0; lanes], last: Lanes<HeadingNumber> = [0; lanes]
  for k in 0..lanes {
    range = @swept_between(shares.from[k], shares.to[k])
    (first[k], last[k]) = (range.first, range.last)
  }

  (first, last)
}

// Returns the bit of the heading after a share of the path, or 0 if rounding could change it.
inline fn Path.sure_heading(self, share: F32) -> u64 {
  heading = whole_heading(@heading_at(share) - heading_doubt)
  is_sure = heading == whole_heading(@heading_at(share) + heading_doubt)
  if is_sure { u64(1) << Int(heading & 63) } else { 0 }
}

inline fn Path.heading_at(self, share: F32) -> F32 { @sweep.mul_add(share, @heading) }

// This never clamps either, since a path is at most one lap, and so headings are from 0 to 192.
inline fn whole_heading(heading: F32) -> HeadingNumber { u32(heading.to_int_clamped(0, 255)) }

// These take one instruction, where `min` and `max` also have to look for NaN.
inline fn smaller(a: F32, b: F32) -> F32 {
  if a < b { a } else { b }
}

inline fn larger(a: F32, b: F32) -> F32 {
  if a > b { a } else { b }
}

// Returns x and y at some shares of the path.
inline fn Path.ends(self, shares: Ends<F32>) -> (Ends<Position>, Ends<Position>) {
  claim @are_ends(result.0, result.1, @shape, shares)

  match @shape {
    :straight => @ends_as(:straight, shares)
    :bend => @ends_as(:bend, shares)
    :curl => @ends_as(:curl, shares)
  }
}

spec fn Path.are_ends(
  self,
  xs: Ends<Position>,
  ys: Ends<Position>,
  shape: Shape,
  shares: Ends<F32>,
) -> Bool {
  every k in 0..8 {
    (xs.from[k], ys.from[k]) == @at(shape, shares.from[k])
      and (xs.to[k], ys.to[k]) == @at(shape, shares.to[k])
  }
}

// The shape is a constant here, so the loop has no choice to make.
inline fn Path.ends_as(self, shape: Shape, shares: Ends<F32>) -> (Ends<Position>, Ends<Position>) {
  claim @are_ends(result.0, result.1, shape, shares)

  var xs: Ends<Position> = Ends { from: [0; lanes], to: [0; lanes] }
  var ys: Ends<Position> = Ends { from: [0; lanes], to: [0; lanes] }
  for k in 0..lanes {
    (xs.to[k], ys.to[k]) = @at(shape, shares.to[k])
    (xs.from[k], ys.from[k]) = @at(shape, shares.from[k])
  }

  (xs, ys)
}

// Returns where the chair is after a share of the path.
inline fn Path.at(self, shape: Shape, share: F32) -> (Position, Position) {
  (ahead_x, ahead_y, radians) = (share * @ahead_x, share * @ahead_y, share * @radians)
  (x, y) = if shape is :straight {
    (ahead_x, ahead_y)
  } else {
    (along, aside) = if shape is :bend { sine_ratios(radians) } else { wide_sine_ratios(radians) }
    (
      along.mul_add(ahead_x, aside * -(radians * ahead_y)),
      along.mul_add(ahead_y, aside * (radians * ahead_x)),
    )
  }

  (@x + whole_ticks(x), @y + whole_ticks(y))
}

// Returns sin(a) / a and (1 - cos(a)) / a², for an angle of up to half a turn.
inline fn sine_ratios(angle: F32) -> (F32, F32) {
  (series(sine_terms, angle * angle), series(cosine_terms, angle * angle))
}

// The same for up to a full turn, by the formulas for a double angle.
inline fn wide_sine_ratios(angle: F32) -> (F32, F32) {
  half = 0.5 * angle
  (sine, cosine) = sine_ratios(half)
  (sine * (1.0 - half * half * cosine), 0.5 * sine * sine)
}

// These are the two ratios' Taylor series, in powers of a².
const sine_terms: [F32; 8] = taylor_terms(1)
const cosine_terms: [F32; 8] = taylor_terms(2)

fn taylor_terms(first: Int) -> [F32; 8] {
  var terms = [F32(0); 8], term = 1.0 / F64(first)
  for n in 0..8 {
    terms[n] = F32(term)
    term /= -F64((first + 2 * n + 1) * (first + 2 * n + 2))
  }

  terms
}

// Adds the terms in pairs, so that fewer steps wait for each other.
inline fn series(terms: [F32; 8], x: F32) -> F32 {
  square = x * x
  low = terms[3].mul_add(x, terms[2]).mul_add(square, terms[1].mul_add(x, terms[0]))
  high = terms[7].mul_add(x, terms[6]).mul_add(square, terms[5].mul_add(x, terms[4]))
  high.mul_add(square * square, low)
}

const radians_per_angle = F32(pi / 180_000.0)
const headings_per_angle = F32(1.0 / F64(heading_step))

// The cosine and sine at every 1,024th bearing.
const coarse_directions: List<(F32, F32)> = List.filled_by(full_turn.ceil_div(1_024), step => {
  exact = direction(F64(1_024 * step - heading_step / 2))
  (F32(exact.x), F32(exact.y))
})

inline fn rough_direction(bearing: Bearing) -> (F32, F32) {
  (cos, sin) = coarse_directions[bearing >> 10]
  rest = F32(bearing & 1_023) * radians_per_angle
  square = rest * rest
  (rest_cos, rest_sin) = (square.mul_add(-0.5, 1.0), (rest * square).mul_add(-1.0 / 6.0, rest))
  (cos.mul_add(rest_cos, -sin * rest_sin), sin.mul_add(rest_cos, cos * rest_sin))
}
