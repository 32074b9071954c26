// Tests of which poses are clear. The helpers at the top are shared with the tests of each part,
// such as maneuver.tests.

import random
import ./plain
import ./samples {
  corners, corridor_and_room, odd_chair, of_any_size, open_floor, packed, random_chair,
  random_floor,
}
import ./test/support/chairs { example_chair, power_chair }

// Maps that are made by hand.

// Makes a map by hand, in which every heading is clear apart from in the given cells.
fn map_with(cell_size: Int, exceptions: [(Int, Int, u64)]) -> TurnMap {
  var cells = List.filled(40 * 40, u64.max_value())
  for (column, row, bits) in exceptions { cells[40 * row + column] = bits }
  TurnMap.of_cells(cell_size, packed(cells, 40))
}

// Makes a map with one row of cells, in which `o` has room to turn, `-` only to drive along the
// row, and `#` none.
fn lane_of(cells: Str, cell_size: Int = 100) -> TurnMap {
  bits = cells.bytes.map(cell => match cell {
    'o' => u64.max_value()
    '-' => u64(1) | u64(1) << 32
    else => u64(0)
  })

  TurnMap.of_cells(cell_size, packed(bits, bits.size))
}

// Makes a map of open ground, in which single cells lack one heading, an arc or all of them. Unlike
// in a real map, no cell gives away what's in the next, so one that's overlooked changes an answer.
fn speckled_map(edit rng: random.Rng, cell_size: Int, columns: Int, rows: Int) -> TurnMap {
  var cells = List.filled(columns * rows, u64.max_value())
  for _ in 0..cells.size / rng.between(10, 150) {
    lacking = u64.max_value() >> [0, 32, 48, 60, 63][rng.below(5)]
    cells[rng.below(cells.size)] = ~lacking.rotate_left(rng.below(64))
  }

  TurnMap.of_cells(cell_size, packed(cells, columns))
}

// Makes a map whose cells lack the two headings across a given one, so that the chair can't turn
// around. A few lack only one of them, or are blocked.
fn cramped_map(edit rng: random.Rng, cell_size: Int, heading: Heading) -> TurnMap {
  (left, right) = (u64(1).rotate_left(heading + 16), u64(1).rotate_left(heading + 48))
  (columns, rows) = (rng.between(1, 70), rng.between(1, 70))
  var cells = List.filled(columns * rows, ~left & ~right)
  for _ in 0..cells.size / rng.between(15, 200) {
    cells[rng.below(cells.size)] = [~left, ~right, 0][rng.below(3)]
  }

  TurnMap.of_cells(cell_size, packed(cells, columns))
}

// Random questions.

fn any_cell_size(edit rng: random.Rng) -> Int {
  sizes = [1, 2, 3, 25, 100, 65_535, rng.between(1, 1_000)]
  sizes[rng.below(sizes.size)]
}

fn awkward_angle(edit rng: random.Rng, most: Int) -> Int {
  angle = rng.between(-most, most)
  match rng.below(6) {
    0 => angle / 45_000 * 45_000
    1 => angle / 30_000 * 30_000
    2 => angle / heading_step * heading_step + rng.between(2_812, 2_813)
    3 => angle / 1_000
    else => angle
  }
}

// Half of these are on the edge of a cell or a heading, or along an axis or a diagonal.
fn awkward_pose(edit rng: random.Rng, map: TurnMap) -> Pose {
  size = map.cell_size
  x = rng.below(map.cells.columns) * size + (if rng.chance(0.5) { 0 } else { rng.below(size) })
  y = rng.below(map.cells.rows) * size + (if rng.chance(0.5) { 0 } else { rng.below(size) })
  Pose { x, y, angle: awkward_angle(edit rng, full_turn) }
}

// Plain geometry for a move.

data Place { x: F64, y: F64, degrees: F64 }

// Returns the place after a share of a move, by going around the center of its circle.
fn place_along(start: Place, move: Move, share: F64) -> Place {
  (distance, degrees) = match move {
    :drive(length) => (F64(length), 0.0)
    :turn(angle) => (0.0, F64(angle) / 1_000.0)
    :curve(length, angle) => (F64(length), F64(angle) / 1_000.0)
  }

  now = start.degrees + degrees * share
  (a, b) = (start.degrees.to_radians(), now.to_radians())
  (dx, dy) = if degrees == 0.0 {
    (distance * share * a.cos(), distance * share * a.sin())
  } else {
    radius = distance / degrees.to_radians()
    (radius * (b.sin() - a.sin()), radius * (a.cos() - b.cos()))
  }

  Place { x: start.x + dx, y: start.y + dy, degrees: now }
}

fn places_along(start: Place, move: Move, count: Int) -> List<Place> {
  List.filled_by(count + 1, i => place_along(start, move, F64(i) / F64(count)))
}

// Turnarounds, with or without a run-on.

const greatest_reach = (1 << 31) - 1

fn turning_left(distance: Distance) -> Turnaround { Turnaround { distance, turn: 180_000 } }
fn turning_right(distance: Distance) -> Turnaround { Turnaround { distance, turn: -180_000 } }

// Tries every stop in turn, and looks each one up by dividing. The last stop is the reach.
fn TurnMap.plain_find_turnaround(self, start: Pose, reach: Reach) -> Turnaround? {
  if not @is_clear(start) { return none }
  pose = ExactPose.of(start)
  ahead = direction(F64(pose.angle))
  var is_open = [true, true]
  for length in 0..=reach by max(@cell_size / 2, 1) {
    if not is_open[0] and not is_open[1] { break }
    for way, distance in [length, -length] {
      if not is_open[way] { continue }
      stop = pose.at.plus(Vector { x: F64(distance) * ahead.x, y: F64(distance) * ahead.y })
      clear = @headings_between(stop, stop, 0.0)
      is_open[way] = clear.has(headings.heading_of(start.angle))
      turn = if clear.can_turn(start.angle, 180_000) { 180_000 } else { -180_000 }
      if not clear.can_turn(start.angle, turn) { continue }
      if @follow_maneuver(start, [:drive(distance), :turn(turn)]) is :clear {
        return Turnaround { distance, turn }
      }
    }
  }

  for distance in [reach, -reach] {
    for turn in [180_000, -180_000] {
      if @follow_maneuver(start, [:drive(distance), :turn(turn)]) is :clear {
        return Turnaround { distance, turn }
      }
    }
  }

  none
}

// Clear poses.

test "a corridor fits the chair facing along it, but not turning in it" {
  map = TurnMap(corridor_and_room(), power_chair())
  pose = Pose { x: 2_000, y: 1_500, angle: 0 }
  expect map.is_clear(pose) and map.is_clear(Pose { ..pose, angle: half_turn })
  expect not map.is_clear(Pose { ..pose, angle: 90_000 })
  expect map.headings_at(2_000, 1_500).arcs().size == 2

  // A footrest's corner is 734 mm out at 17.4°, and the cell is 475 to 500 mm from the left wall.
  // With the margin that allows 19.9° to the left and 22.4° to the right, which is three headings.
  expect map.room(pose) == :limited(Limits { left: 19_687, right: 19_687 })
  expect map.can_turn(Pose { ..pose, angle: 345_000 }, 30_000)
  expect not map.can_turn(pose, half_turn) and not map.can_turn(pose, -half_turn)

  expect map.room(Pose { x: 5_500, y: 1_500, angle: 0 }) == :full_circle
}

test "one blocked or unknown cell, anywhere under the chair, blocks a pose" {
  var floor = open_floor(80, 80, 25)
  pose = Pose { x: 1_000, y: 1_000, angle: 0 }
  expect TurnMap(floor, power_chair()).is_clear(pose)

  // These are under the pivot, the seat and a footrest, and in the margin.
  (column, row) = each((40, 40), (33, 45), (66, 45), (40, 54))
  floor.set(column, row, each(Ground.blocked, Ground.unknown))
  expect TurnMap(floor, power_chair()).room(pose) == :blocked
}

test "a map doesn't follow a later change to its floor" {
  var floor = corridor_and_room()
  (earlier, pose) = (TurnMap(floor, example_chair()), Pose { x: 2_000, y: 1_500, angle: 0 })
  floor.set(80, 60, :blocked)
  expect earlier.is_clear(pose)
  expect not TurnMap(floor, example_chair()).is_clear(pose)
}

test "a post that lies between two headings stops a turn" {
  needle = Chair.new(corners([(700, 0), (-20, 10), (-20, -10)]), 0)
  var floor = open_floor(300, 300, 5)

  // It's 34 mm from the tip's place at heading 0, and about as far from its place at heading 1.
  floor.set(150 + 138, 150 + 7, :blocked)
  expect not TurnMap(floor, needle).can_turn(Pose { x: 750, y: 750, angle: -20_000 }, 40_000)
}

test "a cell holds its lower edges, and not its upper ones" {
  map = map_with(100, [(1, 1, 0)])
  for (at, is_clear) in [
    (-1, false),
    (0, true),
    (99, true),
    (100, false),
    (199, false),
    (200, true),
  ] {
    expect map.is_clear(Pose { x: at, y: 150, angle: 0 }) == is_clear
    expect map.is_clear(Pose { x: 150, y: at, angle: 0 }) == is_clear
  }
}

test "nothing is clear off the floor" {
  map = TurnMap(open_floor(20, 20, 100), power_chair())
  outside = each(-1, 2_000, Int.min_value(), Int.max_value())
  expect map.room(Pose { x: outside, y: 1_000, angle: 0 }) == :blocked
  expect map.room(Pose { x: 1_000, y: outside, angle: 0 }) == :blocked
}

test "a clear pose keeps its margin, and one with room to spare is clear" (seed: u32) {
  var rng = random.new(seed)
  cell_size = rng.between(40, 120)
  floor = random_floor(edit rng, 40, 40, cell_size, rng.below(10))
  chair = if rng.chance(0.3) { power_chair() } else { random_chair(edit rng, 700) }
  map = TurnMap(floor, chair)

  // The pivot can cross its cell's diagonal, and a corner 734 mm out can swing through a heading.
  enough = F64(chair.margin) + 1.415 * F64(cell_size) + 734.0 * 5.625.to_radians() + 1.0
  for _ in 0..100 {
    (x, y) = (rng.below(40 * cell_size), rng.below(40 * cell_size))
    angle = rng.between(-full_turn, full_turn)
    outline = plain.placed(chair, F64(x), F64(y), F64(angle) / 1_000.0)
    clearance = plain.clearance(floor, outline, enough)
    expect if map.is_clear(Pose { x, y, angle }) {
      clearance > F64(chair.margin)
    } else {
      clearance < enough
    }
  }
}

// Making a map isn't proved not to panic, so this also tries that over the whole range of sizes.
test "a turn's very limits are judged rightly, for any outline, margin and cells" (seed: u32) {
  var rng = random.new(seed)
  size = of_any_size(edit rng, 2, 32_767)
  margin = [0, of_any_size(edit rng, 1, size), of_any_size(edit rng, 1, 65_535)][rng.below(3)]
  cell_size = of_any_size(edit rng, (size + margin) / 12 + 1, min(4 * (size + margin), 65_535))
  chair = odd_chair(edit rng, size, [1, min(cell_size, size / 2)][rng.below(2)], margin)
  across = 2 * (size + margin) / cell_size + 3
  (columns, rows) = (rng.between(1, 4 * across), rng.between(1, 4 * across))
  floor = random_floor(edit rng, columns, rows, cell_size, rng.below(4))
  map = TurnMap(floor, chair)

  enough = F64(margin) + 1.415 * F64(cell_size) + chair.radius() * 5.625.to_radians() + 1.0
  for _ in 0..40 {
    x = rng.below(columns) * cell_size + rng.below(2) * (cell_size - 1)
    y = rng.below(rows) * cell_size + rng.below(2) * (cell_size - 1)
    var angle = rng.below(full_turn)
    if map.room(Pose { x, y, angle }) is :limited(limits) {
      angle += [limits.left, limits.left + 1, -limits.right, -limits.right - 1][rng.below(4)]
    }

    outline = plain.placed(chair, F64(x), F64(y), F64(angle) / 1_000.0)
    clearance = plain.clearance(floor, outline, enough)
    expect if map.is_clear(Pose { x, y, angle }) {
      clearance > F64(margin)
    } else {
      clearance < enough
    }
  }
}

test "turning to a limit keeps the margin all the way" (seed: u32) {
  var rng = random.new(seed)
  floor = random_floor(edit rng, 50, 50, 50, 8)
  chair = random_chair(edit rng, 700)
  map = TurnMap(floor, chair)
  for _ in 0..20 {
    pose = Pose { x: rng.below(2_500), y: rng.below(2_500), angle: rng.below(full_turn) }
    :limited(limits) = map.room(pose) else continue
    for part in 0..=40 {
      angle = pose.angle - limits.right + (limits.left + limits.right) * part / 40
      expect plain.keeps_margin(floor, chair, F64(pose.x), F64(pose.y), F64(angle) / 1_000.0)
    }
  }
}

test "a longer corridor needs no more sets or runs" {
  // Both are a whole number of tiles long, so their far ends are cut into the same runs.
  short = TurnMap(open_floor(40, 104, 25), power_chair()).usage()
  long = TurnMap(open_floor(40, 1_000, 25), power_chair()).usage()
  expect long.sets == short.sets and long.runs == short.runs
}
