// Asks for turnarounds with the greatest run-on and reach on the longest floors, and checks the
// answers and that they come in time.

import turnroom { Floor, Pose, TurnMap }
import ./support/chairs { example_chair }

const greatest_reach = (1 << 31) - 1
const columns = 65_535

// Makes a hallway that's 1 m wide and 1.6 km long, and is 3 m wide in the given columns.
fn hallway(wide: [(Int, Int)], wall: Int?) -> TurnMap {
  var floor = Floor(columns, 120, 25)
  floor.fill(0, 40, columns, 40, :free)
  for (first, count) in wide { floor.fill(first, 0, count, 120, :free) }
  if wall is some(column) { floor.fill(column, 0, 1, 120, :blocked) }
  TurnMap(floor, example_chair())
}

// Returns the best of many tries, since the machine may be busy.
fn time_to_find(map: TurnMap, run_on: Int, expected: Int) -> Duration {
  var best = 1h
  for _ in 0..100 {
    before = Clock.monotonic()
    found = map.find_turnaround(Pose { x: 2_000, y: 1_500, angle: 0 }, greatest_reach, run_on)
    best = min(best, Clock.monotonic() - before)
    if found?.distance != expected { panic("the drive should be {expected}") }
  }

  best
}

fn main() {
  // The shortest drive is 2,604. The rest of the reach, halved, is 1,023 mm after 21 times and
  // 1,048,574 mm after 11.
  for (name, map, extra, limit) in [
    ("a room", hallway([(160, 120)], none), 1_023, 100us),
    ("a hall behind a wall", hallway([(160, columns - 160)], 280), 1_023, 5ms),
    ("a hall", hallway([(160, columns - 160)], none), 1_048_574, 50ms),
  ] {
    without = time_to_find(map, 0, 2_604)
    elapsed = time_to_find(map, greatest_reach, 2_604 + extra)
    Console.print("{name}: {elapsed}, and {without} without a run-on")
    if elapsed > limit { panic("{name} took too long") }
  }
}
