import random
import ./samples { corridor_and_room, random_chair, random_floor }
import ./test/support/chairs { example_chair }

// Looks at every cell of the map.
fn TurnMap.plain_spots(self, near: Pose, reach: Reach) -> List<Pose> {
  (size, columns) = (@cell_size, @cells.columns)
  var spots = List<(Int, Pose)>()
  for cell in 0..columns * @cells.rows {
    spot = Pose {
      x: cell % columns * size + size / 2,
      y: cell / columns * size + size / 2,
      angle: near.angle,
    }

    squared = (spot.x - near.x) * (spot.x - near.x) + (spot.y - near.y) * (spot.y - near.y)
    if squared <= reach * reach and (@can_turn(spot, half_turn) or @can_turn(spot, -half_turn)) {
      spots.push((squared, spot))
    }
  }

  spots.sorted_by(pair => pair.0).map(pair => pair.1)
}

test "spots that are equally far are in order of row, and a shorter reach drops the furthest" {
  map = TurnMap(corridor_and_room(), example_chair())
  spots = [(5_512, 1_512), (5_512, 1_487), (5_487, 1_512), (5_487, 1_487)].map(((x, y)) => Pose {
    x,
    y,
    angle: 0,
  })

  (reach, count) = each((19, 4), (18, 3), (17, 1), (16, 0))
  expect map.turnaround_spots(Pose { x: 5_500, y: 1_500, angle: 0 }, reach) == spots[..count]
}

test "every spot to turn around within reach is listed, nearest first" (seed: u32) {
  var rng = random.new(seed)
  size = rng.between(60, 90)
  map = TurnMap(random_floor(edit rng, 30, 25, size, 2), random_chair(edit rng, 300))
  near = Pose {
    x: rng.between(-500, 3_000),
    y: rng.between(-500, 3_000),
    angle: rng.below(full_turn),
  }

  reach = rng.below(2_000)
  spots = map.turnaround_spots(near, reach)
  expect spots == map.plain_spots(near, reach)
  expect spots.all(spot => map.turnaround(spot) is not none)
}

test "every spot is listed on a speckled or a cramped map, with cells of any size" (seed: u32) {
  var rng = random.new(seed)
  (size, angle) = (any_cell_size(edit rng), awkward_angle(edit rng, full_turn))
  (columns, rows) = (rng.between(1, 150), rng.between(1, 30))
  map = if rng.chance(0.3) {
    cramped_map(edit rng, size, headings.heading_of(angle))
  } else {
    speckled_map(edit rng, size, columns, rows)
  }

  away = if rng.chance(0.2) { rng.below(1 << 30) } else { 0 }
  pose = awkward_pose(edit rng, map)
  near = Pose { x: pose.x - away, y: pose.y, angle }
  reach = away + rng.below(150 * size) / rng.between(1, 10)
  spots = map.turnaround_spots(near, reach)
  expect spots == map.plain_spots(near, reach)
  expect spots.all(spot => map.turnaround(spot) is not none)
}
