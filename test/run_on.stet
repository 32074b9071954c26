// Asks for turnarounds with the greatest run-on and reach on the longest floors, and checks the
// answers and that they come in time.

import turnroom { Floor, Pose, TurnMap, Turnaround }
import ./support/chairs { example_chair }
import ./support/timing { expect_within }

const greatest_reach = (1 << 31) - 1
const columns = 65_535

// Makes a hallway that's 1 m wide and 1.6 km long, and is 3 m wide in the given columns.
fn hallway(wide: [(Int, Int)], wall: Int?) -> TurnMap {
  var floor = Floor(columns, 120, 25)
  floor.fill(0, 40, columns, 40, :free)
  for (first, count) in wide { floor.fill(first, 0, count, 120, :free) }
  if wall is some(column) { floor.fill(column, 0, 1, 120, :blocked) }
  TurnMap(floor, example_chair())
}

fn expect_drive(map: TurnMap, run_on: Int, expected: Int) -> Turnaround {
  found = map.find_turnaround(Pose { x: 2_000, y: 1_500, angle: 0 }, greatest_reach, run_on)
  if found is some(way) and way.distance == expected { return way }
  panic("the drive should be {expected}")
}

fn main() {
  // The shortest drive is 2,604. The rest of the reach, halved, is 1,023 mm after 21 times and
  // 1,048,574 mm after 11.
  for (name, map, extra, limit) in [
    ("a room", hallway([(160, 120)], none), 1_023, 100us),
    ("a hall behind a wall", hallway([(160, columns - 160)], 280), 1_023, 5ms),
    ("a hall", hallway([(160, columns - 160)], none), 1_048_574, 50ms),
  ] {
    _ = expect_drive(map, 0, 2_604)
    _ = expect_within(
      name,
      100,
      () => limit,
      () => expect_drive(map, greatest_reach, 2_604 + extra),
    )
  }
}
