// Finds where the chair can turn around, which is to make half a turn on the spot.

part of turnroom

// How far to search.
pub type Reach = Int where 0 <= it < 1 << 31

// Drive straight for `distance`, which is negative in reverse, and then turn on the spot.
pub data Turnaround { distance: Distance, turn: Turn }

// Returns half a turn to a side that's clear, or none if neither is. It prefers the left.
pub fn TurnMap.turnaround(self, pose: Pose) -> Turn? {
  claim never allocates
  claim if result is some(turn) { turn.abs() == 180_000 and @can_turn(pose, turn) }
  claim if result is none {
    not @can_turn(pose, half_turn) and not @can_turn(pose, -half_turn)
  }

  clear_half_turn(@headings_at(pose.x, pose.y), pose.angle)
}

fn clear_half_turn(clear: Headings, angle: Int) -> Turn? {
  match clear.room(angle) {
    :blocked => none
    :limited(limits) if limits.left >= half_turn => half_turn
    :limited(limits) if limits.right >= half_turn => -half_turn
    :limited(_) => none
    :full_circle => half_turn
  }
}

// Finds the shortest straight drive, forward or in reverse, after which the chair can turn around.
// It tries a stop every half cell, and prefers to go forward.
pub fn TurnMap.find_turnaround(self, start: Pose, reach: Reach) -> Turnaround? {
  claim never allocates
  claim if result is some(found) {
    found.distance.abs() <= reach
      and found.turn.abs() == 180_000
      and @check_maneuver(start, [:drive(found.distance), :turn(found.turn)]) is :clear
  }

  if not @is_clear(start) { return none }
  pose = ExactPose.of(start)
  heading = headings.heading_of(start.angle)
  ahead = direction(F64(pose.angle))
  var is_open = [true, true]
  for length in 0..=reach by max(@cell_size / 2, 1) {
    if not is_open[0] and not is_open[1] { break }
    for way, distance in [length, -length] {
      if not is_open[way] { continue }
      stop = pose.at.plus(Vector { x: F64(distance) * ahead.x, y: F64(distance) * ahead.y })
      clear = @headings_between(stop, stop, 0.0)
      is_open[way] = clear.has(heading)
      turn = clear_half_turn(clear, start.angle) else continue

      // Only the stops have been looked at so far, and not what's between them.
      if @check_maneuver(start, [:drive(distance), :turn(turn)]) is :clear {
        return Turnaround { distance, turn }
      }
    }
  }

  none
}

// Lists the middles of the cells within reach where a chair at this pose's angle could turn around,
// nearest first. They're for a route planner to choose from, since some may be behind a wall.
pub fn TurnMap.turnaround_spots(self, near: Pose, reach: Reach) -> List<Pose> {
  claim every spot in result { @turnaround(spot) is not none }

  (first_column, last_column) = @cells_within(near.x, reach, @cells.columns)
  (first_row, last_row) = @cells_within(near.y, reach, @cells.rows)
  var spots = List<Pose>()
  for row in first_row..last_row + 1 {
    invariant every found in spots { @turnaround(found) is not none }

    for column in first_column..last_column + 1 {
      spot = Pose { x: @middle_of(column), y: @middle_of(row), angle: near.angle }
      if squared_distance(spot, near) <= reach * reach and @turnaround(spot) is not none {
        spots.push(spot)
      }
    }
  }

  spots.sort_by_int(spot => squared_distance(spot, near))
  spots
}

// Returns the first and last of `count` cells, along one axis, whose middles are within reach.
fn TurnMap.cells_within(self, position: Int, reach: Reach, count: Int) -> (Int, Int) {
  if position < -reach or position > @middle_of(count - 1) + reach { return (0, -1) }
  from_first = position - @middle_of(0)
  first = -(reach - from_first).floor_div(@cell_size)
  (max(first, 0), min((from_first + reach).floor_div(@cell_size), count - 1))
}

fn TurnMap.middle_of(self, cell: Int) -> Int { cell * @cell_size + @cell_size / 2 }

fn squared_distance(a: Pose, b: Pose) -> Int { (a.x - b.x).pow(2) + (a.y - b.y).pow(2) }
