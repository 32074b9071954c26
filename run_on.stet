// Makes a turnaround's drive longer, so that a chair that stops a little short still has room.

part of turnroom

// A Reach has this many bits, so halving it this often leaves nothing.
const most_halvings = 31

// Whoever would get a turnaround without a run-on gets one with it, that's no shorter and in reach.
pub proof fn run_on_takes_nothing_away(map: TurnMap, start: Pose, reach: Reach, run_on: Reach) {
  claim if map.find_turnaround(start, reach) is some(without) {
    map.find_turnaround(start, reach, run_on) is some(found)
      and without.distance.abs() <= found.distance.abs() <= reach
  }
}

// A run-on adds at most its own length, the same way. All of it is added, up to the reach, whenever
// the chair has to drive, and can drive that far and turn around.
spec fn TurnMap.is_run_on_from(
  self,
  nearest: Turnaround,
  found: Turnaround,
  start: Pose,
  reach: Reach,
  run_on: Reach,
) -> Bool {
  (way, shortest) = (nearest.distance.sign(), nearest.distance.abs())
  distance = min(shortest + run_on, reach) * way
  if way != 0
      and @turnaround(start.driven(distance)) is some(turn)
      and @check_maneuver(start, [:drive(distance), :turn(turn)]) is :clear {
    found == Turnaround { distance, turn }
  } else {
    found.distance.sign() == way and 0 <= found.distance.abs() - shortest <= run_on
  }
}

// Adds as much of the run-on as is in reach, and halves that until the longer drive works.
inline fn TurnMap.with_run_on(
  self,
  nearest: Turnaround,
  start: Pose,
  reach: Reach,
  run_on: Reach,
) -> Turnaround {
  proved require nearest.distance.abs() <= reach
  proved require @turnaround_at(start, nearest.distance) == nearest
  claim never panics
  claim terminates
  claim result.distance.abs() <= reach and @turnaround_at(start, result.distance) == result
  claim @is_run_on_from(nearest, result, start, reach, run_on)
  claim TurnMap.check_maneuver.calls.size <= if run_on == 0 { 0 } else { most_halvings }

  if run_on == 0 or nearest.distance == 0 { return nearest }
  course = Course.from(start)
  wanted = min(run_on, reach - nearest.distance.abs())
  for halvings in 0..most_halvings {
    // The whole run-on is tried first. Saying so here keeps the proof quick.
    invariant halvings == 0
      or @turnaround_at(start, nearest.distance + wanted * nearest.distance.sign()) is none

    extra = wanted >> halvings
    if extra == 0 { break }
    distance = nearest.distance + extra * nearest.distance.sign()
    if @try_stop(course, distance) is :works(found) { return found }
  }

  nearest
}
