// Plans the drives and turns on the spot that leave the chair facing a given way.

part of turnroom

// The most drives that a plan may have.
pub type DriveLimit = Int where 0 <= it <= 6

// With `start_blocked`, the chair isn't clear even as it stands.
pub type TurnPlan = planned(List<Move>) | start_blocked | not_found

// Plans straight drives and turns on the spot that end with the chair at the angle `facing`. The
// pivot stays within `reach` of where it starts. Fewer drives come first, and then less distance.
pub fn TurnMap.plan_turn(
  self,
  start: Pose,
  facing: Int,
  reach: Reach,
  most_drives: DriveLimit,
  may_reverse: Bool,
) -> TurnPlan {
  if not @is_clear(start) { return :start_blocked }
  request = Request { start, facing: facing.floor_mod(full_turn), reach, most_drives, may_reverse }
  if @plan_along(request, []) is some(moves) { return :planned(moves) }
  if most_drives == 0 { return :not_found }

  // `find_turnaround` has other stops than the search, so either may do better.
  match (@search(request), @plan_straight_turnaround(request)) {
    (some(found), some(straight)) => {
      :planned(if is_no_worse(straight, found) { straight } else { found })
    }
    (some(moves), none) | (none, some(moves)) => :planned(moves)
    (none, none) => :not_found
  }
}

fn is_no_worse(moves: [Move], other: [Move]) -> Bool {
  (drive_count(moves), length_of(moves)) <= (drive_count(other), length_of(other))
}

fn drive_count(moves: [Move]) -> Int { moves.count(move => move is :drive(_)) }
fn length_of(moves: [Move]) -> Int { moves.sum(move => distance_and_turn(move).0.abs()) }

// Returns `find_turnaround`'s answer as a plan, if that's the turn that was asked for.
fn TurnMap.plan_straight_turnaround(self, request: Request) -> List<Move>? {
  angle = request.start.angle.floor_mod(full_turn)
  if (request.facing - angle).abs() != half_turn { return none }
  found = try @find_turnaround(request.start, request.reach)
  @plan_along(request, [Leg { angle, distance: found.distance }])
}

data Request {
  start: Pose,
  facing: Angle,
  reach: Reach,
  most_drives: DriveLimit,
  may_reverse: Bool,
}

// A drive, and the angle that the chair has during it.
data Leg { angle: Angle, distance: Distance }

// Puts the turns between some drives, and returns the plan if it keeps every rule. All plans come
// from here, so whatever proposes the drives doesn't have to be trusted.
fn TurnMap.plan_along(self, request: Request, legs: [Leg]) -> List<Move>? {
  var moves = List<Move>(), pose = ExactPose.of(request.start)
  for leg in legs {
    turn = try shorter_turn(@headings_under(pose.at), pose.angle, leg.angle)
    if turn != 0 { moves.push(:turn(turn)) }
    moves.push(:drive(leg.distance))
    pose = pose.after(0, turn).after(leg.distance, 0)
  }

  last_turn = try shorter_turn(@headings_under(pose.at), pose.angle, request.facing)
  if last_turn != 0 { moves.push(:turn(last_turn)) }
  if request.allows(moves) and @check_maneuver(request.start, moves) is :clear {
    moves
  } else {
    none
  }
}

inline fn TurnMap.headings_under(self, at: Vector) -> Headings {
  @headings_in_cell(@cell_of(at.x), @cell_of(at.y))
}

// Returns the shorter of the turns between two angles that are clear. It prefers the left.
fn shorter_turn(clear: Headings, from: Angle, to: Angle) -> Turn? {
  left = (to - from).floor_mod(full_turn)
  right = left - full_turn
  (shorter, longer) = if left <= half_turn { (left, right) } else { (right, left) }
  if clear.can_turn(from, shorter) { return shorter }
  if clear.can_turn(from, longer) { longer } else { none }
}

// Says whether moves have a plan's form, keep to the limits, and end at the right angle.
fn Request.allows(self, moves: [Move]) -> Bool {
  var pose = ExactPose.of(@start), drives = 0, length = 0
  for index, move in moves {
    (distance, turn) = distance_and_turn(move)
    if move is :curve(_, _) or (distance == 0 and turn == 0) { return false }
    if turn.abs() >= full_turn or (distance < 0 and not @may_reverse) { return false }
    if index > 0 and (move is :drive(_)) == (moves[index - 1] is :drive(_)) { return false }
    if move is :drive(_) { drives += 1 }
    if drives > @most_drives { return false }
    (pose, length) = (pose.after(distance, turn), length + distance.abs())

    // The first test is exact, so that rounding can't refuse one drive of just the reach.
    if length > @reach and not @is_in_reach(pose.at) { return false }
  }

  pose.angle == @facing
}

// A straight drive between two points that are in reach is in reach all the way.
inline fn Request.is_in_reach(self, at: Vector) -> Bool {
  (x, y) = (at.x - F64(@start.x), at.y - F64(@start.y))
  x * x + y * y <= F64(@reach) * F64(@reach)
}
