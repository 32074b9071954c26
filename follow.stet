// Follows a maneuver piece by piece, in 64-bit floats.

part of turnroom

// A pose whose position hasn't been rounded, so that errors don't add up from move to move.
data ExactPose { at: Vector, angle: Angle }
type Angle = Int where 0 <= it < full_turn

// Where the chair is when it begins a move, as worked out in 64-bit floats.
spec fn pose_before(start: Pose, moves: [Move], index: Int) -> ExactPose {
  claim result.angle == angle_before(start, moves, index).floor_mod(360_000)

  if 0 < index <= moves.size {
    pose_before(start, moves, index - 1)
      .after(distance_of(moves[index - 1]), turn_of(moves[index - 1]))
  } else {
    ExactPose.of(start)
  }
}

spec fn TurnMap.is_clear_as_followed(self, start: Pose, moves: [Move], index: Int) -> Bool {
  opaque

  require 0 <= index < moves.size

  (at, distance, turn) =
    (pose_before(start, moves, index), distance_of(moves[index]), turn_of(moves[index]))
  if distance == 0 {
    // This is `headings_under`, spelled out so that the claims don't share it with the code.
    @headings_in_cell(@cell_of(at.at.x), @cell_of(at.at.y))
      .allows_turn(angle_before(start, moves, index), turn)
  } else {
    @are_pieces_clear(Pieces.of(at, distance, turn, @cell_size))
  }
}

// This defines the answer, and decides the close calls.
fn TurnMap.follow_maneuver(self, start: Pose, moves: [Move]) -> Verdict {
  claim (result is :start_blocked) == not @is_clear(start)
  claim if result is not :start_blocked { @is_right_about_turns(result, start, moves) }
  claim if result is :blocked(index) {
    index < moves.size and not @is_clear_as_followed(start, moves, index)
  }

  claim every i in 0..approved(result, moves) { @is_clear_as_followed(start, moves, i) }
  claim never panics
  claim terminates

  if not @is_clear(start) { return :start_blocked }
  proof whole_positions_are_exact(self, start)
  var pose = ExactPose.of(start)
  for index, move in moves {
    invariant identical(pose, pose_before(start, moves, index))
    invariant if are_on_the_spot(moves, index) { identical(pose.at, ExactPose.of(start).at) }
    invariant every i in 0..index {
      if are_on_the_spot(moves, i + 1) {
        @headings_at(start.x, start.y).allows_turn(angle_before(start, moves, i), turn_of(moves[i]))
      }
    }

    (distance, turn) = distance_and_turn(move)
    is_clear = if distance == 0 {
      clear = @headings_under(pose.at)
      proof headings.full_turns_change_nothing(
        clear,
        pose.angle,
        angle_before(start, moves, index),
        turn,
      )
      clear.can_turn(pose.angle, turn)
    } else {
      @is_path_clear(Pieces.of(pose, distance, turn, @cell_size))
    }

    prove is_clear == @is_clear_as_followed(start, moves, index)

    if not is_clear { return :blocked(index) }
    pose = pose.after(distance, turn)
  }

  :clear
}

proof fn whole_positions_are_exact(map: TurnMap, pose: Pose) {
  require map.is_clear(pose)
  claim map.headings_under(ExactPose.of(pose).at) == map.headings_at(pose.x, pose.y)

  prove 0 <= pose.x < 1 << 32 and 0 <= pose.y < 1 << 32
}

// A drive or a curve, cut into pieces of at most half a cell and half a heading.
data Pieces {
  start: ExactPose,
  end: Vector,
  turn: Lap,
  count: PieceCount,
  first_step: Vector,
  rotation: Vector,  // Each piece is the one before, rotated, so following them needs no sines.
  bulge: F64,        // The furthest that a piece can be from the straight line between its ends.
}

type Lap = Int where -full_turn <= it <= full_turn
type PieceCount = Int where 1 <= it <= 1 << 33

fn Pieces.of(
  start: ExactPose,
  whole_distance: Distance,
  whole_turn: Turn,
  cell_size: CellSize,
) -> Pieces {
  claim result.start.angle == start.angle and result.turn == whole_turn.clamp(-360_000, 360_000)
  claim result.turn.abs() <= 2_812 * result.count
  claim never panics

  turn: Lap = whole_turn.clamp(-full_turn, full_turn)
  distance = first_lap(whole_distance, whole_turn.abs())
  count = max(max(half_cells(distance, cell_size), turn.abs().ceil_div(heading_step / 2)), 1)
  (piece_length, piece_turn) = (distance / F64(count), F64(turn) / F64(count))
  Pieces {
    start,
    end: start.at.plus(chord(start.angle, distance, F64(turn))),
    turn,
    count,
    first_step: chord(start.angle, piece_length, piece_turn),
    rotation: direction(piece_turn),
    bulge: (piece_length * radians(piece_turn)).abs() / 8.0,
  }
}

// After a full turn, a curve goes over the same ground again.
fn first_lap(distance: Distance, turn: Turn) -> F64 {
  claim result.abs() <= 2.2e9

  if turn <= full_turn { return F64(distance) }
  F64(distance) / (F64(turn) / F64(full_turn))
}

fn half_cells(distance: F64, cell_size: CellSize) -> Int {
  proved require distance.abs() <= 2.2e9
  claim 0 <= result <= 1 << 33
  claim never panics

  (2.0 * distance.abs() / F64(cell_size)).ceil().to_int(0, 1 << 33)
    else panic("a distance is limited")
}

spec fn Pieces.step(self, done: Int) -> Vector {
  if done <= 0 { @first_step } else { @step(done - 1).rotated(@rotation) }
}

// Where the chair is after some of the pieces.
spec fn Pieces.point(self, done: Int) -> Vector {
  if done <= 0 {
    @start.at
  } else if done == @count {
    @end
  } else {
    @point(done - 1).plus(@step(done - 1))
  }
}

// Returns the angle after some of the pieces. It may fall between two whole numbers, and is rounded
// to the nearer, since a heading's edges are at halves.
fn Pieces.angle(self, done: Int) -> Int {
  require 0 <= done <= @count
  claim (2 * @count * (result - @start.angle) - 2 * @turn * done).abs() <= @count
  claim never panics

  if @turn == 0 { return @start.angle }
  @start.angle + (2 * @turn * done + @count).floor_div(2 * @count)
}

// The headings at both ends of each piece are clear in every cell of a box around it, so no corner
// of a cell is skipped.
spec fn TurnMap.are_pieces_clear(self, pieces: Pieces) -> Bool {
  every done in 0..pieces.count { @is_piece_clear(pieces, done) }
}

spec fn TurnMap.is_piece_clear(self, pieces: Pieces, done: Int) -> Bool {
  opaque

  require 0 <= done < pieces.count

  clear = @headings_between(pieces.point(done), pieces.point(done + 1), pieces.bulge)
  clear.allows(pieces.angle(done)) and clear.allows(pieces.angle(done + 1))
}

fn TurnMap.is_path_clear(self, pieces: Pieces) -> Bool {
  claim result == @are_pieces_clear(pieces)
  claim never panics
  claim terminates

  var step = pieces.first_step, from = pieces.start.at
  var from_heading = headings.heading_of(pieces.angle(0))
  for done in 0..pieces.count {
    invariant identical(step, pieces.step(done)) and identical(from, pieces.point(done))
    invariant from_heading == headings.heading_of(pieces.angle(done))

    // No piece is skipped.
    invariant every earlier in 0..done { @is_piece_clear(pieces, earlier) }

    to = if done + 1 == pieces.count { pieces.end } else { from.plus(step) }
    to_heading = headings.heading_of(pieces.angle(done + 1))
    clear = @headings_between(from, to, pieces.bulge)
    prove (clear.has(from_heading) and clear.has(to_heading)) == @is_piece_clear(pieces, done)

    if not (clear.has(from_heading) and clear.has(to_heading)) { return false }
    (from, from_heading, step) = (to, to_heading, step.rotated(pieces.rotation))
  }

  true
}

// Returns the headings that are clear in every cell of the box around two points, with padding.
fn TurnMap.headings_between(self, a: Vector, b: Vector, padding: F64) -> Headings {
  spec columns = @cells_between(a.x, b.x, padding)
  spec rows = @cells_between(a.y, b.y, padding)
  claim @cells.has_throughout(columns.0, columns.1, rows.0, rows.1, result.bits)
  claim never panics
  claim terminates

  (first_column, last_column) = @cells_between(a.x, b.x, padding)
  (first_row, last_row) = @cells_between(a.y, b.y, padding)
  var bits = u64.max_value()
  for row in first_row..last_row + 1 {
    for column in first_column..last_column + 1 {
      invariant @cells.has_throughout(first_column, last_column, first_row, row - 1, bits)
      invariant @cells.has_throughout(first_column, column - 1, row, row, bits)

      bits &= @headings_in_cell(column, row).bits
    }
  }

  Headings { bits }
}

fn TurnMap.cells_between(self, a: F64, b: F64, padding: F64) -> (Int, Int) {
  claim never panics

  (@cell_of(min(a, b) - padding), @cell_of(max(a, b) + padding))
}

fn ExactPose.of(pose: Pose) -> ExactPose {
  ExactPose {
    at: Vector { x: F64(pose.x), y: F64(pose.y) },
    angle: pose.angle.floor_mod(full_turn),
  }
}

// The line that a straight drive from a pose follows.
fn Pose.line(self) -> Line {
  claim never panics

  pose = ExactPose.of(self)
  Line { start: pose.at, ahead: direction(F64(pose.angle)) }
}

fn ExactPose.after(self, distance: Distance, turn: Turn) -> ExactPose {
  claim never panics

  ExactPose {
    at: if distance == 0 { @at } else { @at.plus(chord(@angle, F64(distance), F64(turn))) },
    angle: (@angle + turn).floor_mod(full_turn),
  }
}

// Returns the straight line from the start of a curve to its end.
fn chord(angle: Int, distance: F64, turn: F64) -> Vector {
  proved require 0 <= angle < 360_000, turn.abs() <= 3e9
  claim never panics

  half = turn / 2.0
  length = if turn == 0.0 { distance } else { distance * direction(half).y / radians(half) }
  along = direction(F64(angle) + half)
  Vector { x: length * along.x, y: length * along.y }
}
