import random
import ./plain
import ./samples { corners, corridor_and_room, open_floor, power_chair, random_chair, random_floor }

test "a corridor fits the chair facing along it, but not turning in it" {
  map = TurnMap(corridor_and_room(), power_chair())
  pose = Pose { x: 2_000, y: 1_500, angle: 0 }
  expect map.is_clear(pose) and map.is_clear(Pose { ..pose, angle: half_turn })
  expect not map.is_clear(Pose { ..pose, angle: 90_000 })
  expect map.headings_at(2_000, 1_500).arcs().size == 2

  // A footrest's corner is 734 mm out at 17.4°, and the cell is 475 to 500 mm from the left wall.
  // With the margin that allows 19.9° to the left and 22.4° to the right, which is three headings.
  expect map.room(pose) == :limited(Limits { left: 19_687, right: 19_687 })
  expect map.can_turn(Pose { ..pose, angle: 345_000 }, 30_000)
  expect not map.can_turn(pose, half_turn) and not map.can_turn(pose, -half_turn)

  expect map.room(Pose { x: 5_500, y: 1_500, angle: 0 }) == :full_circle
}

test "one blocked or unknown cell, anywhere under the chair, is enough" {
  var floor = open_floor(80, 80, 25)
  pose = Pose { x: 1_000, y: 1_000, angle: 0 }
  expect TurnMap(floor, power_chair()).is_clear(pose)

  // These are under the pivot, the seat and a footrest, and in the margin.
  (column, row) = each((40, 40), (33, 45), (66, 45), (40, 54))
  floor.set(column, row, each(Ground.blocked, Ground.unknown))
  expect TurnMap(floor, power_chair()).room(pose) == :blocked
}

test "a post that lies between two headings stops a turn" {
  needle = Chair.new(corners([(700, 0), (-20, 10), (-20, -10)]), 0)
  var floor = open_floor(300, 300, 5)

  // It's 34 mm from the tip's place at heading 0, and about as far from its place at heading 1.
  floor.set(150 + 138, 150 + 7, :blocked)
  expect not TurnMap(floor, needle).can_turn(Pose { x: 750, y: 750, angle: -20_000 }, 40_000)
}

test "nothing is clear off the floor" {
  map = TurnMap(open_floor(20, 20, 100), power_chair())
  outside = each(-1, 2_000, Int.min_value(), Int.max_value())
  expect map.room(Pose { x: outside, y: 1_000, angle: 0 }) == :blocked
  expect map.room(Pose { x: 1_000, y: outside, angle: 0 }) == :blocked
}

test "a clear pose keeps its margin, and one with room to spare is clear" (seed: u32) {
  var rng = random.new(seed)
  cell_size = rng.between(40, 120)
  floor = random_floor(edit rng, 40, 40, cell_size, rng.below(10))
  chair = if rng.chance(0.3) { power_chair() } else { random_chair(edit rng, 700) }
  map = TurnMap(floor, chair)

  // The pivot can cross its cell's diagonal, and a corner 734 mm out can swing through a heading.
  enough = F64(chair.margin) + 1.415 * F64(cell_size) + 734.0 * 5.625.to_radians() + 1.0
  for _ in 0..100 {
    (x, y) = (rng.below(40 * cell_size), rng.below(40 * cell_size))
    angle = rng.between(-full_turn, full_turn)
    outline = plain.placed(chair, F64(x), F64(y), F64(angle) / 1_000.0)
    clearance = plain.clearance(floor, outline, enough)
    expect if map.is_clear(Pose { x, y, angle }) {
      clearance > F64(chair.margin)
    } else {
      clearance < enough
    }
  }
}

test "turning to a limit keeps the margin all the way" (seed: u32) {
  var rng = random.new(seed)
  floor = random_floor(edit rng, 50, 50, 50, 8)
  chair = random_chair(edit rng, 700)
  map = TurnMap(floor, chair)
  for _ in 0..20 {
    pose = Pose { x: rng.below(2_500), y: rng.below(2_500), angle: rng.below(full_turn) }
    :limited(limits) = map.room(pose) else continue
    for part in 0..=40 {
      angle = pose.angle - limits.right + (limits.left + limits.right) * part / 40
      expect plain.keeps_margin(floor, chair, F64(pose.x), F64(pose.y), F64(angle) / 1_000.0)
    }
  }
}

test "a longer corridor needs no more sets or runs" {
  short = TurnMap(open_floor(40, 100, 25), power_chair()).usage()
  long = TurnMap(open_floor(40, 1_000, 25), power_chair()).usage()
  expect long.sets == short.sets and long.runs == short.runs
}
