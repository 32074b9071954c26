// Plans the drives and turns on the spot that leave the chair facing a given way.

part of turnroom

// The most drives that a plan may have.
pub type DriveLimit = Int where 0 <= it <= 6

// With `start_blocked`, the chair isn't clear even as it stands.
pub type TurnPlan = planned(List<Move>) | start_blocked | not_found

// Plans straight drives and turns on the spot that end with the chair at the angle `facing`. The
// pivot stays within `reach` of where it starts. Fewer drives come first, and then less distance.
pub fn TurnMap.plan_turn(
  self,
  start: Pose,
  facing: Int,
  reach: Reach,
  most_drives: DriveLimit,
  may_reverse: Bool,
) -> TurnPlan {
  claim never panics
  claim terminates
  claim (result is :start_blocked) == not @is_clear(start)

  // A plan is clear all along, and leaves the chair facing the way that was asked.
  claim if result is :planned(moves) {
    @check_maneuver(start, moves) is :clear
      and (angle_before(start, moves, moves.size) - facing) % 360_000 == 0
  }

  // It keeps to the limits.
  claim if result is :planned(moves) {
    stays_in_reach(start, moves, reach)
      and drive_count(moves) <= most_drives
      and every move in moves { may_reverse or distance_of(move) >= 0 }
  }

  claim if result is :planned(moves) { has_plan_form(moves) }

  // If a turn on the spot will do, that's the plan.
  claim every turn: Int {
    if @can_turn(start, turn) and (start.angle + turn - facing) % 360_000 == 0 {
      result is :planned(moves) and moves is [] | [:turn(_)]
    }
  }

  // Asked to face the opposite way, it's never worse than a straight turnaround.
  claim if (start.angle + 180_000 - facing) % 360_000 == 0
      and may_reverse
      and most_drives >= 1
      and @find_turnaround(start, reach) is some(found) {
    result is :planned(moves)
      and drive_count(moves) <= 1
      and driven_before(moves, moves.size) <= found.distance.abs()
  }

  if not @is_clear(start) { return :start_blocked }
  request = Request { start, facing: facing.floor_mod(full_turn), reach, most_drives, may_reverse }
  if @plan_on_the_spot(request) is some(moves) { return :planned(moves) }
  if most_drives == 0 { return :not_found }

  // `find_turnaround` has other stops than the search, so either may do better.
  match (@search(request), @plan_straight_turnaround(request)) {
    (some(found), some(straight)) => {
      :planned(if is_no_worse(straight, found) { straight } else { found })
    }
    (some(moves), none) | (none, some(moves)) => :planned(moves)
    (none, none) => :not_found
  }
}

fn is_no_worse(moves: [Move], other: [Move]) -> Bool {
  (drive_count(moves), length_of(moves)) <= (drive_count(other), length_of(other))
}

fn drive_count(moves: [Move]) -> Int { moves.count(move => move is :drive(_)) }

fn length_of(moves: [Move]) -> i128 {
  claim result == driven_before(moves, moves.size)
  claim never panics

  var length: i128 = 0
  for move in moves { length += distance_and_turn(move).0.abs() }

  length
}

// Drives and turns alternate, none is zero, and each turn is less than a full one.
spec fn has_plan_form(moves: [Move]) -> Bool {
  every i, move in moves {
    ((move is :drive(distance) and distance != 0)
        or (move is :turn(turn) and 0 < turn.abs() < 360_000))
      and (i == 0 or (move is :drive(_)) != (moves[i - 1] is :drive(_)))
  }
}

// A straight drive between two places that are in reach is in reach all the way.
spec fn stays_in_reach(start: Pose, moves: [Move], reach: Reach) -> Bool {
  every count in 1..=moves.size { is_in_reach_after(start, moves, count, reach) }
}

// The chair has driven no further than the reach in all, or is worked out to be within it.
spec fn is_in_reach_after(start: Pose, moves: [Move], count: Int, reach: Reach) -> Bool {
  driven_before(moves, count) <= reach
    or is_within(pose_before(start, moves, count).at, start, reach)
}

spec fn driven_before(moves: [Move], index: Int) -> Int {
  if 0 < index <= moves.size {
    driven_before(moves, index - 1) + distance_of(moves[index - 1]).abs()
  } else {
    0
  }
}

spec fn is_within(at: Vector, start: Pose, reach: Reach) -> Bool {
  opaque

  (x, y) = (at.x - F64(start.x), at.y - F64(start.y))
  x * x + y * y <= F64(reach) * F64(reach)
}

fn TurnMap.plan_on_the_spot(self, request: Request) -> List<Move>? {
  spec start = request.start
  claim if result is some(moves) { @is_plan_for(request, moves) and moves is [] | [:turn(_)] }
  claim every turn: Int {
    if @can_turn(start, turn) and (start.angle + turn - request.facing) % 360_000 == 0 {
      result is not none
    }
  } by {
    headings.full_turns_change_nothing(
      @headings_at(start.x, start.y),
      start.angle,
      start.angle.floor_mod(360_000),
      turn,
    )
  }

  clear = @headings_at(request.start.x, request.start.y)
  angle = request.start.angle.floor_mod(full_turn)
  last_turn = try shorter_turn(clear, angle, request.facing)
  proof headings.full_turns_change_nothing(clear, start.angle, angle, last_turn)
  @checked(request, if last_turn == 0 { [] } else { [:turn(last_turn)] })
}

// Returns `find_turnaround`'s answer as a plan, if that's the turn that was asked for.
fn TurnMap.plan_straight_turnaround(self, request: Request) -> List<Move>? {
  claim if result is some(moves) { @is_plan_for(request, moves) }
  claim if (request.start.angle + 180_000 - request.facing) % 360_000 == 0
      and request.may_reverse
      and request.most_drives >= 1
      and @find_turnaround(request.start, request.reach) is some(found)
      and found.distance != 0 {
    result is some(moves)
      and drive_count(moves) == 1
      and driven_before(moves, moves.size) == found.distance.abs()
  }

  if (request.facing - request.start.angle.floor_mod(full_turn)).abs() != half_turn { return none }
  Turnaround { distance, turn } = try @find_turnaround(request.start, request.reach)
  spec moves: List<Move> = [:drive(distance), :turn(turn)]
  prove driven_before(moves, 1) == distance.abs() and driven_before(moves, 2) == distance.abs()
  prove angle_before(request.start, moves, 2) == request.start.angle + turn
  @checked(request, [:drive(distance), :turn(turn)])
}

data Request {
  start: Pose,
  facing: Angle,
  reach: Reach,
  most_drives: DriveLimit,
  may_reverse: Bool,
}

// A drive, and the angle that the chair has during it.
data Leg { angle: Angle, distance: Distance }

spec fn Request.is_met_by(self, moves: [Move]) -> Bool {
  has_plan_form(moves)
    and stays_in_reach(@start, moves, @reach)
    and drive_count(moves) <= @most_drives
    and angle_before(@start, moves, moves.size).floor_mod(360_000) == @facing
    and every move in moves { @may_reverse or distance_of(move) >= 0 }
}

spec fn TurnMap.is_plan_for(self, request: Request, moves: [Move]) -> Bool {
  request.is_met_by(moves) and @check_maneuver(request.start, moves) is :clear
}

// Every plan passes through here, so whatever proposes its moves doesn't have to be trusted.
fn TurnMap.checked(self, request: Request, take moves: List<Move>) -> List<Move>? {
  claim result == if @is_plan_for(request, moves) { some(moves) } else { none }

  if request.allows(moves) and @check_maneuver(request.start, moves) is :clear {
    moves
  } else {
    none
  }
}

// Puts the turns between some drives, and after them.
fn TurnMap.plan_along(self, request: Request, legs: [Leg]) -> List<Move>? {
  claim if result is some(moves) { @is_plan_for(request, moves) }
  claim never panics
  claim terminates

  var moves = List<Move>(), pose = ExactPose.of(request.start)
  for leg in legs {
    turn = try shorter_turn(@headings_under(pose.at), pose.angle, leg.angle)
    if turn != 0 { moves.push(:turn(turn)) }
    moves.push(:drive(leg.distance))
    pose = pose.after(0, turn).after(leg.distance, 0)
  }

  last_turn = try shorter_turn(@headings_under(pose.at), pose.angle, request.facing)
  if last_turn != 0 { moves.push(:turn(last_turn)) }
  @checked(request, moves)
}

// Returns the shorter of the turns between two angles that are clear. It prefers the left.
fn shorter_turn(clear: Headings, from: Angle, to: Angle) -> Turn? {
  claim if result is some(turn) {
    turn.abs() < 360_000 and (from + turn - to) % 360_000 == 0 and clear.allows_turn(from, turn)
  }

  // No other turn between them is clear, unless it's longer, or as long and to the right.
  claim every other: Int {
    if (from + other - to) % 360_000 == 0 and clear.allows_turn(from, other) {
      result is some(turn) and (turn.abs(), -turn) <= (other.abs(), -other)
    }
  }

  left = (to - from).floor_mod(full_turn)
  right = left - full_turn
  (shorter, longer) = if left <= half_turn { (left, right) } else { (right, left) }
  if clear.can_turn(from, shorter) { return shorter }
  if clear.can_turn(from, longer) { longer } else { none }
}

// Says whether moves have a plan's form, keep to the limits, and end at the right angle.
fn Request.allows(self, moves: [Move]) -> Bool {
  claim result == @is_met_by(moves)
  claim never panics

  var pose = ExactPose.of(@start), drives = 0, length = 0
  for index, move in moves {
    invariant identical(pose, pose_before(@start, moves, index))
    invariant drives == moves[..index].count(each => each is :drive(_)) and drives <= @most_drives
    invariant length == driven_before(moves, index) and 0 <= length <= drives << 31
    invariant every count in 1..=index { is_in_reach_after(@start, moves, count, @reach) }

    (distance, turn) = distance_and_turn(move)
    if move is :curve(_, _) or (distance == 0 and turn == 0) { return false }
    if turn.abs() >= full_turn or (distance < 0 and not @may_reverse) { return false }
    if index > 0 and (move is :drive(_)) == (moves[index - 1] is :drive(_)) { return false }
    if move is :drive(_) { drives += 1 }
    if drives > @most_drives { return false }
    (pose, length) = (pose.after(distance, turn), length + distance.abs())
    prove identical(pose, pose_before(@start, moves, index + 1))

    // The first test is exact, so that rounding can't refuse one drive of just the reach.
    if length > @reach and not @is_in_reach(pose.at) { return false }
  }

  pose.angle == @facing
}

inline fn Request.is_in_reach(self, at: Vector) -> Bool {
  claim result == is_within(at, @start, @reach)

  (x, y) = (at.x - F64(@start.x), at.y - F64(@start.y))
  x * x + y * y <= F64(@reach) * F64(@reach)
}
