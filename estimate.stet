// Reaches the verdict of `follow_maneuver` without following every piece of every path.
//
// Positions are estimated, with a bound on their error. Most moves that are blocked are still
// blocked where they end, so that's looked at first. Then a path is tested against the quads, in
// stretches of several pieces, and only the stretches that fail are tested against the cells. If
// the error could change the verdict, there's no estimate.

part of turnroom

// Positions are counted in ticks from the floor's corner, and a cell's side is 2^14 of them.
const cell_shift = 14
const quad_shift = cell_shift + 2
const tile_shift = cell_shift + 3
type Ticks = i32 where -(1 << 26) < it < (1 << 30) + (1 << 26)

// Doubt grows by a tick for every eight pieces of a path, which is about ten times its worst error.
// With more doubt than the limit, a stretch's box could be wider than a quad.
const pieces_per_tick = 8
const max_doubt = 800
type Doubt = i32 where 0 <= it <= max_doubt
type FewPieces = Int where 0 <= it <= max_doubt * pieces_per_tick

// An angle that's measured from the clockwise edge of heading 0.
type Bearing = Int where 0 <= it < full_turn
type Outcome = clear | blocked | unsure

// The chair is within `doubt` of (x, y) along each axis.
data Estimate { x: Ticks, y: Ticks, doubt: Doubt, bearing: Bearing }

data Box { left: BoxSide, right: BoxSide, bottom: BoxSide, top: BoxSide }
type BoxSide = Int where -(1 << 20) < it < 1 << 20

// Where the estimate has the chair when it begins a move, or none if it has given up.
spec fn TurnMap.estimate_before(self, start: Pose, moves: [Move], index: Int) -> Estimate? {
  if not 0 < index <= moves.size { return @first_estimate(start) }
  move = moves[index - 1]
  @estimate_after(try @estimate_before(start, moves, index - 1), distance_of(move), turn_of(move))
}

spec fn TurnMap.estimate_after(self, pose: Estimate, distance: Distance, turn: Turn) -> Estimate? {
  opaque

  bearing = (pose.bearing + turn).floor_mod(360_000)
  if distance == 0 { return Estimate { ..pose, bearing } }
  path = try @path_from(pose, distance, turn)
  (x, y) = path.position(path.pieces)
  Estimate { x: try Ticks.of(x), y: try Ticks.of(y), doubt: path.doubt, bearing }
}

// A turn is clear in every cell where the chair may be, and a path is clear in every stretch.
spec fn TurnMap.is_clear_as_estimated(self, start: Pose, moves: [Move], index: Int) -> Bool {
  opaque

  require 0 <= index < moves.size

  pose = @estimate_before(start, moves, index) else return false
  (distance, turn) = (distance_of(moves[index]), turn_of(moves[index]))
  if distance == 0 {
    @allows_turn_in(Box.around(pose.x, pose.y, pose.doubt), angle_before(start, moves, index), turn)
  } else {
    @path_from(pose, distance, turn) is some(path) and @are_stretches_clear(path, 0)
  }
}

spec fn TurnMap.allows_turn_in(self, box: Box, angle: Int, turn: Int) -> Bool {
  opaque

  every row in box.bottom..=box.top {
    every column in box.left..=box.right {
      Headings { bits: @cells.cell(column, row) }.allows_turn(angle, turn)
    }
  }
}

spec fn TurnMap.has_throughout(self, box: Box, bits: u64) -> Bool {
  @cells.has_throughout(box.left, box.right, box.bottom, box.top, bits)
}

// The chair has to be clear at the start, where the headings are `at_start`.
simd fn TurnMap.estimate_maneuver(
  self,
  start: Pose,
  at_start: Headings,
  moves: [Move],
) -> Verdict? {
  proved require @is_clear(start), at_start == @headings_at(start.x, start.y)
  claim result is not some(:start_blocked)
  claim if result is some(:blocked(index)) { index < moves.size }
  claim if result is some(verdict) { @is_right_about_turns(verdict, start, moves) }
  claim if result is some(verdict) {
    every i in 0..approved(verdict, moves) { @is_clear_as_estimated(start, moves, i) }
  }

  claim never panics
  claim terminates

  simd.enable_gathers()
  simd512.enable()
  var pose = try @first_estimate(start)
  for index, move in moves {
    invariant @estimate_before(start, moves, index) == pose
    invariant pose.bearing == (angle_before(start, moves, index) + 2_812).floor_mod(360_000)
    invariant if are_on_the_spot(moves, index) { pose.doubt == 0 }

    (distance, turn) = distance_and_turn(move)
    spec before = pose

    // A drive gets its own copy of the code, in which all that's about turning drops out.
    outcome = if distance == 0 {
      @estimate_turn(edit pose, turn, at_start)
    } else if turn == 0 {
      @estimate_path(edit pose, distance, 0)
    } else {
      @estimate_path(edit pose, distance, turn)
    }

    proof headings.full_turns_change_nothing(
      at_start,
      before.bearing - 2_812,
      angle_before(start, moves, index),
      turn,
    )
    if outcome is :blocked { return :blocked(index) }
    if outcome is :unsure { return none }
    proof unfold @estimate_after(before, distance, turn)
    proof if distance == 0 {
      full_turns_change_no_box(
        self,
        Box.around(before.x, before.y, before.doubt),
        before.bearing - 2_812,
        angle_before(start, moves, index),
        turn,
      )
    }
  }

  :clear
}

// Returns none if the pose is off the floor.
inline fn TurnMap.first_estimate(self, start: Pose) -> Estimate? {
  claim if result is some(pose) {
    pose.x == start.x * 16_384 / @cell_size
      and pose.y == start.y * 16_384 / @cell_size
      and pose.doubt == 0
      and pose.bearing == (start.angle + 2_812).floor_mod(360_000)
  }

  claim if result is some(pose) {
    pose.x >> 14 == start.x.floor_div(@cell_size) and pose.y >> 14 == start.y.floor_div(@cell_size)
  }

  claim never panics

  (x, y) = (try Ticks.of(@ticks(try u32.of(start.x))), try Ticks.of(@ticks(try u32.of(start.y))))
  Estimate { x, y, doubt: 0, bearing: headings.from_first_edge(start.angle) }
}

inline fn TurnMap.ticks(self, position: u32) -> Int {
  claim result == position * 16_384 / @cell_size by {
    reciprocal_divides(position * 16_384, @cell_size, @reciprocal)
  }

  claim result >> 14 == position / @cell_size
  claim never panics

  Int((u64(position) << (cell_shift + 1)).mul_high(@reciprocal))
}

inline fn TurnMap.estimate_turn(
  self,
  edit pose: Estimate,
  turn: Turn,
  at_start: Headings,
) -> Outcome {
  spec angle = old pose.bearing - 2_812
  proved require if pose.doubt == 0 { at_start.bits == @cells.cell(pose.x >> 14, pose.y >> 14) }
  claim pose == Estimate { ..old pose, bearing: (old pose.bearing + turn).floor_mod(360_000) }
  claim if pose.doubt == 0 {
    result == if at_start.allows_turn(angle, turn) { :clear } else { :blocked }
  }

  claim if result is :clear {
    @allows_turn_in(Box.around(pose.x, pose.y, pose.doubt), angle, turn)
  }

  claim never panics
  claim terminates

  passed = headings_passed(pose.bearing, turn)
  pose.bearing = (pose.bearing + turn).floor_mod(full_turn)
  box = Box.around(pose.x, pose.y, pose.doubt)

  // There's no doubt until the chair has moved.
  if pose.doubt == 0 {
    return if passed & ~at_start.bits == 0 { :clear } else { :blocked }
  }

  (in_all, in_any) = @headings_in_box(box)
  proof fewer_bits_are_there_too(self, box, in_all, passed)
  if passed & ~in_all == 0 { :clear } else if passed & ~in_any != 0 { :blocked } else { :unsure }
}

// Returns the bits of the headings that a turn on the spot needs.
inline fn headings_passed(bearing: Bearing, turn: Turn) -> u64 {
  claim every bits: u64 {
    has_all(bits, result) == Headings { bits }.allows_turn(bearing - 2_812, turn)
  } by {
    headings.turn_needs_its_arc(Headings { bits }, bearing - 2_812, turn, result)
  }

  claim never panics

  // Starting a full turn further on keeps both ends positive.
  from = bearing / heading_step + headings.heading_count
  to = (bearing + full_turn + turn.clamp(-full_turn, full_turn)) / heading_step
  headings.arc_bits(min(from, to) & 63, (to - from).abs())
}

inline fn Box.around(x: i32, y: i32, padding: i32) -> Box { Box.between(x, y, x, y, padding) }

// Returns the cells that the box between two points meets, when it's padded.
inline fn Box.between(x: i32, y: i32, other_x: i32, other_y: i32, padding: i32) -> Box {
  claim every at in Int(min(x, other_x)) - padding..=Int(max(x, other_x)) + padding {
    result.left <= at.floor_div(16_384) <= result.right
  }

  claim every at in Int(min(y, other_y)) - padding..=Int(max(y, other_y)) + padding {
    result.bottom <= at.floor_div(16_384) <= result.top
  }

  Box {
    left: (Int(min(x, other_x)) - padding) >> cell_shift,
    right: (Int(max(x, other_x)) + padding) >> cell_shift,
    bottom: (Int(min(y, other_y)) - padding) >> cell_shift,
    top: (Int(max(y, other_y)) + padding) >> cell_shift,
  }
}

// Returns the headings that are clear in all of a box's cells, and those that are in any.
inline fn TurnMap.headings_in_box(self, box: Box) -> (u64, u64) {
  claim @has_throughout(box, result.0)
  claim never panics
  claim terminates

  var in_all = u64.max_value(), in_any = u64(0)
  for row in box.bottom..box.top + 1 {
    for column in box.left..box.right + 1 {
      invariant @cells.has_throughout(box.left, box.right, box.bottom, row - 1, in_all)
      invariant @cells.has_throughout(box.left, column - 1, row, row, in_all)

      bits = @headings_in_cell(column, row).bits
      (in_all, in_any) = (in_all & bits, in_any | bits)
    }
  }

  (in_all, in_any)
}
