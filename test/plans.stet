// Plans turns with the greatest reach on the longest floors, and on the smallest cells, and checks
// that the answers come in time.

import turnroom { Floor, Pose, TurnMap, half_turn }
import ./support/chairs { example_chair }
import ./support/timing { expect_within }

const greatest_reach = (1 << 31) - 1

fn hallway(columns: Int, rows: Int, cell_size: Int) -> TurnMap {
  var floor = Floor(columns, rows, cell_size)
  floor.fill(0, 0, columns, rows, :free)
  TurnMap(floor, example_chair())
}

fn main() {
  // The chair can turn a long way in these, but not around.
  for (columns, rows, cell_size, reach, limit) in [
    (1_200, 48, 25, 3_000, 100ms),
    (1_200, 48, 25, greatest_reach, 3s),
    (65_535, 48, 25, greatest_reach, 60s),
    (6_000, 1_200, 1, greatest_reach, 10s),
  ] {
    map = hallway(columns, rows, cell_size)
    start = Pose { x: columns * cell_size / 2, y: 600, angle: 0 }
    name = "{columns} cells of {cell_size} mm, with a reach of {reach}"
    plan =
      expect_within(name, 3, () => limit, () => map.plan_turn(start, half_turn, reach, 6, true))
    if plan != :not_found { panic("there's no room to turn around") }
  }

  // A hall's size doesn't matter if there's room nearby.
  hall = hallway(4_000, 4_000, 25)
  by_wall = Pose { x: 50_000, y: 425, angle: 0 }
  plan = expect_within(
    "a hall",
    3,
    () => 100ms,
    () => { hall.plan_turn(by_wall, half_turn, greatest_reach, 6, true) },
  )

  if plan is not :planned(_) { panic("the chair can edge away from the wall") }
}
