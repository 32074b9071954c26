// Finds where the chair can turn around, which is to make half a turn on the spot.
//
// A caller's release proves these claims afresh, and has failed on a wording that passes here. So
// after changing one, run test/caller.sh and slow/release.sh.

part of turnroom

// How far to search.
pub type Reach = Int where 0 <= it < 1 << 31

// A drive whose stops are all clear can still be refused, for grazing a cell between two of them.
// Every longer drive passes that cell too, but is cut into other pieces, so one may just miss it.
// In the benchmark's building, one search in a million would succeed after more tries than this.
const drives_each_way = 64
type DriveCount = Int where 0 <= it <= drives_each_way

// How many more drives may be checked, forward and in reverse.
type DrivesLeft = [DriveCount; 2]

// Drive straight for `distance`, which is negative in reverse, and then turn on the spot.
pub data Turnaround { distance: Distance, turn: Turn }

// Returns half a turn to a side that's clear, or none if neither is. It prefers the left.
pub fn TurnMap.turnaround(self, pose: Pose) -> Turn? {
  claim never allocates
  claim never panics
  claim terminates
  claim if result is some(turn) { turn.abs() == 180_000 and @can_turn(pose, turn) }
  claim if result is none {
    not @can_turn(pose, half_turn) and not @can_turn(pose, -half_turn)
  }

  claim if @can_turn(pose, half_turn) { result == half_turn }

  clear = @headings_at(pose.x, pose.y)
  proof half_turns_are_exact(pose.angle, clear.bits)
  HalfTurns.from(headings.heading_of(pose.angle)).turn_in(clear.bits)
}

// The bits of the headings that half a turn passes through, to each side. A search works them out
// once, and can then test a cell or a summary of many cells with two masks.
data HalfTurns { left: u64, right: u64 }

fn HalfTurns.from(heading: Heading) -> HalfTurns {
  HalfTurns { left: headings.arc_bits(heading, 32), right: headings.arc_bits(heading ^ 32, 32) }
}

inline fn HalfTurns.is_either_in(self, bits: u64) -> Bool {
  (@left & ~bits == 0) | (@right & ~bits == 0)
}

// Returns the half turn whose headings are all among some bits. It prefers the left.
inline fn HalfTurns.turn_in(self, bits: u64) -> Turn? {
  if not @is_either_in(bits) { return none }
  if @left & ~bits == 0 { half_turn } else { -half_turn }
}

proof fn half_turns_are_exact(angle: Int, bits: u64) {
  spec clear = Headings { bits }
  spec heading = headings.step_of(angle).floor_mod(64)
  spec half_turns = HalfTurns.from(heading)
  claim half_turns.is_either_in(bits)
    == (clear.allows_turn(angle, 180_000) or clear.allows_turn(angle, -180_000))
  claim (half_turns.left & ~bits == 0) == clear.allows_turn(angle, 180_000)

  prove heading ^ 32 == headings.step_of(angle - 180_000).floor_mod(64)
  headings.turn_needs_its_arc(clear, angle, 180_000, half_turns.left)
  headings.turn_needs_its_arc(clear, angle, -180_000, half_turns.right)
}

// Finds the shortest straight drive, forward or in reverse, after which the chair can turn around,
// and makes it longer by `run_on`, up to the reach. If the longer drive is blocked, or ends without
// room to turn, the extra length is halved until it works. A drive of 0 stays 0.
pub fn TurnMap.find_turnaround(self, start: Pose, reach: Reach, run_on: Reach = 0) -> Turnaround? {
  claim never allocates
  claim never panics
  claim terminates

  // The answer is in reach and is approved. Its turn is that of a chair that stands at the drive's
  // end, so it's clear whatever `check_maneuver` says.
  claim if result is some(found) {
    found.distance.abs() <= reach
      and found.turn.abs() == 180_000
      and @check_maneuver(start, [:drive(found.distance), :turn(found.turn)]) is :clear
  }

  claim if result is some(found) { @turnaround(start.driven(found.distance)) == found.turn }

  // A chair that can turn around where it stands isn't sent anywhere.
  claim if @turnaround(start) is some(turn) { result == Turnaround { distance: 0, turn } }

  // Nor is one told that there's no turnaround, if it can drive just the reach and turn around.
  claim if result is none {
    every distance in [reach, -reach] {
      if @turnaround(start.driven(distance)) is some(turn) {
        @check_maneuver(start, [:drive(distance), :turn(turn)]) is not :clear
      }
    }
  }

  // A run-on of 0 changes nothing. Any other loses no turnaround and makes none, and only
  // lengthens the nearest one's drive, as run_on.stet says.
  claim if run_on == 0 {
    result == @nearest_turnaround(start, reach)
  } else {
    match (@nearest_turnaround(start, reach), result) {
      (some(nearest), some(found)) => @is_run_on_from(nearest, found, start, reach, run_on)
      (none, none) => true
      else => false
    }
  }

  // A check can take as long as its drive is, so a longer reach mustn't make for more of them.
  // There are 64 each way for the stops, and one each way for the reach, which makes 130. A run-on
  // is less than 2^31, so it's tried at 31 lengths at most.
  claim TurnMap.check_maneuver.calls.size <= 130 + (if run_on == 0 { 0 } else { 31 })

  nearest = try @nearest_turnaround(start, reach)
  @with_run_on(nearest, start, reach, run_on)
}

// Tries the place where the chair stands, then a stop every half cell, and then the reach itself.
fn TurnMap.nearest_turnaround(self, start: Pose, reach: Reach) -> Turnaround? {
  claim never panics
  claim terminates
  claim if result is some(found) {
    found.distance.abs() <= reach and @turnaround_at(start, found.distance) == found
  }

  claim if @turnaround(start) is some(turn) { result == Turnaround { distance: 0, turn } }
  claim if result is none {
    every distance in [reach, -reach] { @turnaround_at(start, distance) is none }
  }

  claim TurnMap.check_maneuver.calls.size <= 2 * drives_each_way + 2

  if not @is_clear(start) { return none }
  if @turnaround(start) is some(turn) {
    spec moves: List<Move> = [:drive(0), :turn(turn)]
    prove angle_before(start, moves, 1) == start.angle and are_on_the_spot(moves, 2)
    return Turnaround { distance: 0, turn }
  }

  if reach == 0 { return none }
  course = Course.from(start)
  @try_half_cells(course, reach) else @try_reach(course, reach)
}

// Tries a stop every half cell, forward first. It gives up on a way at a stop that isn't clear, or
// when the way's drives have been refused again and again.
inline fn TurnMap.try_half_cells(self, course: Course, reach: Reach) -> Turnaround? {
  claim never panics
  claim terminates
  claim if result is some(found) {
    found.distance.abs() <= reach and @turnaround_at(course.start, found.distance) == found
  }

  claim TurnMap.check_maneuver.calls.size <= 2 * drives_each_way

  // The stops are taken a batch at a time, which is at most 3.5 cells long.
  step = max(@cell_size / 2, 1)
  batch = step * (if @cell_size == 1 { 4 } else { 8 })
  var drives_left: DrivesLeft = [drives_each_way; 2]
  for first in 0..=reach by batch {
    invariant TurnMap.check_maneuver.calls.size + drives_left.sum() <= 2 * drives_each_way

    if drives_left[0] == 0 and drives_left[1] == 0 { break }
    last = min(first + batch - step, reach)
    if @try_batch(course, first, last, step, edit drives_left) is some(found) { return found }
  }

  none
}

// Tries the stops from `first` to `last` on each way that the summaries don't let it pass over.
inline fn TurnMap.try_batch(
  self,
  course: Course,
  first: Reach,
  last: Reach,
  step: CellSize,
  edit drives_left: DrivesLeft,
) -> Turnaround? {
  claim never panics
  claim terminates
  claim if result is some(found) {
    found.distance.abs() <= last and @turnaround_at(course.start, found.distance) == found
  }

  claim TurnMap.check_maneuver.calls.size + drives_left.sum() <= (old drives_left).sum()

  is_wanted = [
    drives_left[0] > 0 and not @is_cramped_and_clear(course, first, last),
    drives_left[1] > 0 and not @is_cramped_and_clear(course, -first, -last),
  ]

  if not is_wanted[0] and not is_wanted[1] { return none }
  for length in first..=last by step {
    invariant TurnMap.check_maneuver.calls.size + drives_left.sum() <= (old drives_left).sum()

    for way, distance in [length, -length] {
      invariant TurnMap.check_maneuver.calls.size + drives_left.sum() <= (old drives_left).sum()

      if distance == 0 or not is_wanted[way] or drives_left[way] == 0 { continue }
      match @try_stop(course, distance) {
        :not_clear => drives_left[way] = 0
        :no_room => {}
        :drive_refused => drives_left[way] -= 1
        :works(found) => {
          drives_left[way] -= 1
          return found
        }
      }
    }
  }

  none
}

// The reach is a stop too, even on a way that was given up on, so that whoever can drive just that
// far and turn around is given a turnaround.
inline fn TurnMap.try_reach(self, course: Course, reach: Reach) -> Turnaround? {
  if @try_stop(course, reach) is :works(found) { return found }
  if @try_stop(course, -reach) is :works(found) { found } else { none }
}

// Whether the chair can drive to a stop and turn around, or the first reason why it can't.
type StopVerdict = not_clear | no_room | drive_refused | works(Turnaround)

// Looks at the stop's own cell first, since checking the drive to it takes much longer.
inline fn TurnMap.try_stop(self, course: Course, distance: Distance) -> StopVerdict {
  claim if distance != 0 {
    @turnaround_at(course.start, distance)
      == if result is :works(found) { some(found) } else { none }
  }

  claim TurnMap.check_maneuver.calls.size <= if result is :not_clear | :no_room { 0 } else { 1 }

  clear = @headings_under(course.line.at(F64(distance)))
  proof half_turns_are_exact(course.start.angle, clear.bits)
  if not clear.has(course.heading) { return :not_clear }
  turn = course.half_turns.turn_in(clear.bits) else return :no_room
  if @check_maneuver(course.start, [:drive(distance), :turn(turn)]) is :clear {
    :works(Turnaround { distance, turn })
  } else {
    :drive_refused
  }
}

// What all the stops of a straight drive from one pose have in common.
type Course { start: Pose, line: Line, heading: Heading, half_turns: HalfTurns }
  claim identical(@line, @start.line())
  claim @heading == headings.heading_of(@start.angle) and @half_turns == HalfTurns.from(@heading)

inline fn Course.from(start: Pose) -> Course {
  heading = headings.heading_of(start.angle)
  Course { start, line: start.line(), heading, half_turns: HalfTurns.from(heading) }
}

// The turnaround whose drive is just this long, if the chair can make it. The turn is
// `turnaround`'s, but naming that in `nearest_turnaround`'s claims stops callers' releases
// (test/caller.sh).
spec fn TurnMap.turnaround_at(self, start: Pose, distance: Distance) -> Turnaround? {
  end = start.driven(distance)
  turn: Turn = if @can_turn(end, half_turn) { half_turn } else { -half_turn }
  if @can_turn(end, turn) and @check_maneuver(start, [:drive(distance), :turn(turn)]) is :clear {
    Turnaround { distance, turn }
  } else {
    none
  }
}

// Where a straight drive ends, to the millimeter.
spec fn Pose.driven(self, distance: Distance) -> Pose {
  if distance == 0 { return self }
  end = @line().at(F64(distance))
  Pose { x: rounded_down(end.x), y: rounded_down(end.y), angle: @angle }
}

// Says whether the summaries show that the chair fits all along a batch of stops, and can't turn
// around at any. The stops are in the box between the two ends, which meets 2 by 2 quads at most.
inline fn TurnMap.is_cramped_and_clear(self, course: Course, from: Int, to: Int) -> Bool {
  (a, b) = (course.line.at(F64(from)), course.line.at(F64(to)))
  (column_a, row_a, column_b, row_b) = (@cell_of(a.x), @cell_of(a.y), @cell_of(b.x), @cell_of(b.y))
  if min(min(column_a, column_b), min(row_a, row_b)) < 0
      or max(column_a, column_b) >= @cells.columns
      or max(row_a, row_b) >= @cells.rows {
    return false
  }

  var in_all = u64.max_value(), in_any = u64(0)
  for (column, row) in [
    (column_a, row_a),
    (column_a, row_b),
    (column_b, row_a),
    (column_b, row_b),
  ] {
    in_all &= @cells.quad(i32(column >> 2), i32(row >> 2))
    in_any |= @cells.union_of_tile(column >> 3, row >> 3)
  }

  Headings { bits: in_all }.has(course.heading) and not course.half_turns.is_either_in(in_any)
}
