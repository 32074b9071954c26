// Follows a maneuver across the map.

part of turnroom

// Up to 2,147 km, and up to 5,965 full turns.
pub type Distance = Int where -(1 << 31) < it < 1 << 31
pub type Turn = Int where -(1 << 31) < it < 1 << 31

// A negative distance is in reverse. In a curve the pivot covers the distance along a circle, while
// the chair turns at an even rate.
pub type Move = drive(Distance) | turn(Turn) | curve(Distance, Turn)

// `blocked` has the index of the first move that isn't clear all the way.
pub type Verdict = clear | start_blocked | blocked(Size)

// A pose whose position hasn't been rounded, so that errors don't add up from move to move.
data ExactPose { at: Vector, angle: Int }
data Vector { x: F64, y: F64 }

const quarter_turn = 90_000.0

// Says whether the chair is clear at the start and throughout each of the moves.
pub fn TurnMap.check_maneuver(self, start: Pose, moves: [Move]) -> Verdict {
  claim never allocates
  claim (result is :start_blocked) == not @is_clear(start)

  at_start = @headings_at(start.x, start.y)
  if not at_start.has(headings.heading_of(start.angle)) { return :start_blocked }
  @estimate_maneuver(start, at_start, moves) else @follow_maneuver(start, moves)
}

inline fn distance_and_turn(move: Move) -> (Distance, Turn) {
  match move {
    :drive(length) => (length, 0)
    :turn(angle) => (0, angle)
    :curve(length, angle) => (length, angle)
  }
}

// Follows a maneuver piece by piece. This defines the answer, and decides the close calls.
fn TurnMap.follow_maneuver(self, start: Pose, moves: [Move]) -> Verdict {
  if not @is_clear(start) { return :start_blocked }
  var pose = ExactPose.of(start)
  for index, move in moves {
    (distance, turn) = distance_and_turn(move)
    if not @is_move_clear(pose, distance, turn) { return :blocked(index) }
    pose = pose.after(F64(distance), turn)
  }

  :clear
}

fn TurnMap.is_move_clear(self, start: ExactPose, distance: Distance, turn: Turn) -> Bool {
  if distance == 0 {
    return @headings_between(start.at, start.at, 0.0).can_turn(start.angle, turn)
  }

  // After a full turn, a curve goes over the same ground again.
  if turn.abs() > full_turn {
    laps = F64(turn.abs()) / F64(full_turn)
    return @is_path_clear(start, F64(distance) / laps, turn.sign() * full_turn)
  }

  @is_path_clear(start, F64(distance), turn)
}

// Cuts a path into pieces of at most half a cell and half a heading. The headings at both ends of a
// piece have to be clear in every cell of a box around it, so no corner of a cell is skipped.
fn TurnMap.is_path_clear(self, start: ExactPose, distance: F64, turn: Int) -> Bool {
  require -full_turn <= turn <= full_turn

  by_length = (2.0 * distance.abs() / F64(@cell_size)).ceil().to_int(0, 1 << 32)
    else panic("a distance is limited")
  pieces = max(max(by_length, turn.abs().ceil_div(heading_step / 2)), 1)
  piece_length = distance / F64(pieces)
  piece_turn = F64(turn) / F64(pieces)

  // This is the furthest that a piece can be from the straight line between its ends.
  bulge = (piece_length * radians(piece_turn)).abs() / 8.0

  // Each piece is the one before, rotated, so the loop needs no sines.
  rotation = direction(piece_turn)
  var step = chord(start.angle, piece_length, piece_turn), from = start.at
  var from_heading = headings.heading_of(start.angle)
  end = start.after(distance, turn).at
  for piece in 1..=pieces {
    to = if piece == pieces { end } else { from.plus(step) }
    to_heading = heading_along(start.angle, turn, piece, pieces)
    clear = @headings_between(from, to, bulge)
    if not (clear.has(from_heading) and clear.has(to_heading)) { return false }
    (from, from_heading, step) = (to, to_heading, step.rotated(rotation))
  }

  true
}

// Returns the heading after `done` equal parts of a turn, out of `parts`. The angle there may fall
// between two whole numbers, and is rounded to the nearer, since a heading's edges are at halves.
fn heading_along(angle: Int, turn: Int, done: Int, parts: Int) -> Heading {
  if turn == 0 { return headings.heading_of(angle) }
  headings.heading_of(angle + (2 * turn * done + parts).floor_div(2 * parts))
}

// Returns the headings that are clear in every cell of the box around two points, with padding.
fn TurnMap.headings_between(self, a: Vector, b: Vector, padding: F64) -> Headings {
  (first_column, last_column) = @cells_between(a.x, b.x, padding)
  (first_row, last_row) = @cells_between(a.y, b.y, padding)
  var bits = u64.max_value()
  for row in first_row..=last_row {
    for column in first_column..=last_column { bits &= @headings_in_cell(column, row).bits }
  }

  Headings { bits }
}

fn TurnMap.cells_between(self, a: F64, b: F64, padding: F64) -> (Int, Int) {
  (@cell_of(min(a, b) - padding), @cell_of(max(a, b) + padding))
}

fn TurnMap.cell_of(self, position: F64) -> Int {
  (position / F64(@cell_size)).floor().to_int() else panic("a path stops when it leaves the floor")
}

fn ExactPose.of(pose: Pose) -> ExactPose {
  ExactPose {
    at: Vector { x: F64(pose.x), y: F64(pose.y) },
    angle: pose.angle.floor_mod(full_turn),
  }
}

fn ExactPose.after(self, distance: F64, turn: Int) -> ExactPose {
  ExactPose {
    at: @at.plus(chord(@angle, distance, F64(turn))),
    angle: (@angle + turn).floor_mod(full_turn),
  }
}

// Returns the straight line from the start of a curve to its end.
fn chord(angle: Int, distance: F64, turn: F64) -> Vector {
  half = turn / 2.0
  length = if turn == 0.0 { distance } else { distance * direction(half).y / radians(half) }
  along = direction(F64(angle) + half)
  Vector { x: length * along.x, y: length * along.y }
}

// Returns a vector of length 1. It's exact along the axes, so that a drive along the edge of a row
// of cells doesn't stray into the next one.
fn direction(angle: F64) -> Vector {
  quarters = (angle / quarter_turn).round()
  rest = radians(angle - quarters * quarter_turn)
  (sin, cos) = (rest.sin(), rest.cos())
  match (quarters.to_int() else panic("a turn is limited")).floor_mod(4) {
    0 => Vector { x: cos, y: sin }
    1 => Vector { x: -sin, y: cos }
    2 => Vector { x: -cos, y: -sin }
    else => Vector { x: sin, y: -cos }
  }
}

fn radians(angle: F64) -> F64 { (angle / 1_000.0).to_radians() }

fn Vector.plus(self, other: Vector) -> Vector { Vector { x: @x + other.x, y: @y + other.y } }

fn Vector.rotated(self, by: Vector) -> Vector {
  Vector { x: @x * by.x - @y * by.y, y: @x * by.y + @y * by.x }
}
