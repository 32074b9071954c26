// Says whether a maneuver is clear. An estimate settles most, and the others are followed closely.

part of turnroom

// Up to 2,147 km, and up to 5,965 full turns.
pub type Distance = Int where -(1 << 31) < it < 1 << 31
pub type Turn = Int where -(1 << 31) < it < 1 << 31

// A negative distance is in reverse. In a curve the pivot covers the distance along a circle, while
// the chair turns at an even rate.
pub type Move = drive(Distance) | turn(Turn) | curve(Distance, Turn)

// `blocked` has the index of the first move that isn't clear all the way.
pub type Verdict = clear | start_blocked | blocked(Size)

// Says whether the chair is clear at the start and throughout each of the moves.
pub fn TurnMap.check_maneuver(self, start: Pose, moves: [Move]) -> Verdict {
  claim never allocates
  claim never panics
  claim terminates
  claim (result is :start_blocked) == not @is_clear(start)
  claim if result is :blocked(index) { index < moves.size }

  // One turn on the spot is approved just when `can_turn` says so, and so is each of several.
  claim if moves is [:turn(angle)] { (result is :clear) == @can_turn(start, angle) }
  claim if result is not :start_blocked { @is_right_about_turns(result, start, moves) }

  // A move is approved only if its headings are clear in every cell that it's worked out to pass.
  // - That those places, and a curve's headings there, are worked out closely enough is only
  //   tested.
  claim every i in 0..approved(result, moves) {
    @is_clear_as_estimated(start, moves, i) or @is_clear_as_followed(start, moves, i)
  }

  at_start = @headings_at(start.x, start.y)
  if not at_start.has(headings.heading_of(start.angle)) { return :start_blocked }
  @estimate_maneuver(start, at_start, moves) else @follow_maneuver(start, moves)
}

inline fn distance_and_turn(move: Move) -> (Distance, Turn) {
  match move {
    :drive(length) => (length, 0)
    :turn(angle) => (0, angle)
    :curve(length, angle) => (length, angle)
  }
}

spec fn distance_of(move: Move) -> Distance {
  if move is :drive(length) | :curve(length, _) { length } else { 0 }
}

spec fn turn_of(move: Move) -> Turn {
  if move is :turn(angle) | :curve(_, angle) { angle } else { 0 }
}

// The angle at which the chair begins a move, in exact arithmetic.
spec fn angle_before(start: Pose, moves: [Move], index: Int) -> Int {
  if 0 < index <= moves.size {
    angle_before(start, moves, index - 1) + turn_of(moves[index - 1])
  } else {
    start.angle
  }
}

// How many of the moves a verdict says are clear.
spec fn approved(verdict: Verdict, moves: [Move]) -> Int {
  match verdict {
    :clear => moves.size
    :start_blocked => 0
    :blocked(index) => index
  }
}

spec fn are_on_the_spot(moves: [Move], count: Int) -> Bool {
  every i in 0..min(count, moves.size) { distance_of(moves[i]) == 0 }
}

// Until the chair leaves its spot, each turn that's reached is judged as by `can_turn`.
spec fn TurnMap.is_right_about_turns(self, verdict: Verdict, start: Pose, moves: [Move]) -> Bool {
  every i, move in moves {
    if i <= approved(verdict, moves) and are_on_the_spot(moves, i + 1) {
      (i < approved(verdict, moves))
        == @headings_at(start.x, start.y).allows_turn(angle_before(start, moves, i), turn_of(move))
    }
  }
}
