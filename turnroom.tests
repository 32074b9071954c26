import random
import ./plain
import ./samples {
  corners, corridor_and_room, example_chair, odd_chair, of_any_size, open_floor, packed,
  power_chair, random_chair, random_floor, rounded,
}

// Maps that are made by hand.

// Makes a map by hand, in which every heading is clear apart from in the given cells.
fn map_with(cell_size: Int, exceptions: [(Int, Int, u64)]) -> TurnMap {
  var cells = List.filled(40 * 40, u64.max_value())
  for (column, row, bits) in exceptions { cells[40 * row + column] = bits }
  TurnMap.of_cells(cell_size, packed(cells, 40))
}

// Makes a map with one row of cells, in which `o` has room to turn, `-` only to drive along the
// row, and `#` none.
fn lane_of(cells: Str, cell_size: Int = 100) -> TurnMap {
  bits = cells.bytes.map(cell => match cell {
    'o' => u64.max_value()
    '-' => u64(1) | u64(1) << 32
    else => u64(0)
  })

  TurnMap.of_cells(cell_size, packed(bits, bits.size))
}

// Makes a map of open ground, in which single cells lack one heading, an arc or all of them. Unlike
// in a real map, no cell gives away what's in the next, so one that's overlooked changes an answer.
fn speckled_map(edit rng: random.Rng, cell_size: Int, columns: Int, rows: Int) -> TurnMap {
  var cells = List.filled(columns * rows, u64.max_value())
  for _ in 0..cells.size / rng.between(10, 150) {
    lacking = u64.max_value() >> [0, 32, 48, 60, 63][rng.below(5)]
    cells[rng.below(cells.size)] = ~lacking.rotate_left(rng.below(64))
  }

  TurnMap.of_cells(cell_size, packed(cells, columns))
}

// Makes a map whose cells lack the two headings across a given one, so that the chair can't turn
// around. A few lack only one of them, or are blocked.
fn cramped_map(edit rng: random.Rng, cell_size: Int, heading: Heading) -> TurnMap {
  (left, right) = (u64(1).rotate_left(heading + 16), u64(1).rotate_left(heading + 48))
  (columns, rows) = (rng.between(1, 70), rng.between(1, 70))
  var cells = List.filled(columns * rows, ~left & ~right)
  for _ in 0..cells.size / rng.between(15, 200) {
    cells[rng.below(cells.size)] = [~left, ~right, 0][rng.below(3)]
  }

  TurnMap.of_cells(cell_size, packed(cells, columns))
}

// Random questions.

fn any_cell_size(edit rng: random.Rng) -> Int {
  sizes = [1, 2, 3, 25, 100, 65_535, rng.between(1, 1_000)]
  sizes[rng.below(sizes.size)]
}

fn awkward_angle(edit rng: random.Rng, most: Int) -> Int {
  angle = rng.between(-most, most)
  match rng.below(6) {
    0 => angle / 45_000 * 45_000
    1 => angle / 30_000 * 30_000
    2 => angle / heading_step * heading_step + rng.between(2_812, 2_813)
    3 => angle / 1_000
    else => angle
  }
}

// Half of these are on the edge of a cell or a heading, or along an axis or a diagonal.
fn awkward_pose(edit rng: random.Rng, map: TurnMap) -> Pose {
  size = map.cell_size
  x = rng.below(map.cells.columns) * size + (if rng.chance(0.5) { 0 } else { rng.below(size) })
  y = rng.below(map.cells.rows) * size + (if rng.chance(0.5) { 0 } else { rng.below(size) })
  Pose { x, y, angle: awkward_angle(edit rng, full_turn) }
}

// Plain geometry for a move.

data Place { x: F64, y: F64, degrees: F64 }

// Returns the place after a share of a move, by going around the center of its circle.
fn place_along(start: Place, move: Move, share: F64) -> Place {
  (distance, degrees) = match move {
    :drive(length) => (F64(length), 0.0)
    :turn(angle) => (0.0, F64(angle) / 1_000.0)
    :curve(length, angle) => (F64(length), F64(angle) / 1_000.0)
  }

  now = start.degrees + degrees * share
  (a, b) = (start.degrees.to_radians(), now.to_radians())
  (dx, dy) = if degrees == 0.0 {
    (distance * share * a.cos(), distance * share * a.sin())
  } else {
    radius = distance / degrees.to_radians()
    (radius * (b.sin() - a.sin()), radius * (a.cos() - b.cos()))
  }

  Place { x: start.x + dx, y: start.y + dy, degrees: now }
}

fn places_along(start: Place, move: Move, count: Int) -> List<Place> {
  List.filled_by(count + 1, i => place_along(start, move, F64(i) / F64(count)))
}

// Turnarounds, with or without a run-on.

const greatest_reach = (1 << 31) - 1

fn turning_left(distance: Distance) -> Turnaround { Turnaround { distance, turn: 180_000 } }
fn turning_right(distance: Distance) -> Turnaround { Turnaround { distance, turn: -180_000 } }

// Tries every stop in turn, and looks each one up by dividing. The last stop is the reach.
fn TurnMap.plain_find_turnaround(self, start: Pose, reach: Reach) -> Turnaround? {
  if not @is_clear(start) { return none }
  pose = ExactPose.of(start)
  ahead = direction(F64(pose.angle))
  var is_open = [true, true]
  for length in 0..=reach by max(@cell_size / 2, 1) {
    if not is_open[0] and not is_open[1] { break }
    for way, distance in [length, -length] {
      if not is_open[way] { continue }
      stop = pose.at.plus(Vector { x: F64(distance) * ahead.x, y: F64(distance) * ahead.y })
      clear = @headings_between(stop, stop, 0.0)
      is_open[way] = clear.has(headings.heading_of(start.angle))
      turn = if clear.can_turn(start.angle, 180_000) { 180_000 } else { -180_000 }
      if not clear.can_turn(start.angle, turn) { continue }
      if @follow_maneuver(start, [:drive(distance), :turn(turn)]) is :clear {
        return Turnaround { distance, turn }
      }
    }
  }

  for distance in [reach, -reach] {
    for turn in [180_000, -180_000] {
      if @follow_maneuver(start, [:drive(distance), :turn(turn)]) is :clear {
        return Turnaround { distance, turn }
      }
    }
  }

  none
}

// Clear poses.

test "a corridor fits the chair facing along it, but not turning in it" {
  map = TurnMap(corridor_and_room(), power_chair())
  pose = Pose { x: 2_000, y: 1_500, angle: 0 }
  expect map.is_clear(pose) and map.is_clear(Pose { ..pose, angle: half_turn })
  expect not map.is_clear(Pose { ..pose, angle: 90_000 })
  expect map.headings_at(2_000, 1_500).arcs().size == 2

  // A footrest's corner is 734 mm out at 17.4°, and the cell is 475 to 500 mm from the left wall.
  // With the margin that allows 19.9° to the left and 22.4° to the right, which is three headings.
  expect map.room(pose) == :limited(Limits { left: 19_687, right: 19_687 })
  expect map.can_turn(Pose { ..pose, angle: 345_000 }, 30_000)
  expect not map.can_turn(pose, half_turn) and not map.can_turn(pose, -half_turn)

  expect map.room(Pose { x: 5_500, y: 1_500, angle: 0 }) == :full_circle
}

test "one blocked or unknown cell, anywhere under the chair, is enough" {
  var floor = open_floor(80, 80, 25)
  pose = Pose { x: 1_000, y: 1_000, angle: 0 }
  expect TurnMap(floor, power_chair()).is_clear(pose)

  // These are under the pivot, the seat and a footrest, and in the margin.
  (column, row) = each((40, 40), (33, 45), (66, 45), (40, 54))
  floor.set(column, row, each(Ground.blocked, Ground.unknown))
  expect TurnMap(floor, power_chair()).room(pose) == :blocked
}

test "a map doesn't follow a later change to its floor" {
  var floor = corridor_and_room()
  (earlier, pose) = (TurnMap(floor, example_chair()), Pose { x: 2_000, y: 1_500, angle: 0 })
  floor.set(80, 60, :blocked)
  expect earlier.is_clear(pose)
  expect not TurnMap(floor, example_chair()).is_clear(pose)
}

test "a post that lies between two headings stops a turn" {
  needle = Chair.new(corners([(700, 0), (-20, 10), (-20, -10)]), 0)
  var floor = open_floor(300, 300, 5)

  // It's 34 mm from the tip's place at heading 0, and about as far from its place at heading 1.
  floor.set(150 + 138, 150 + 7, :blocked)
  expect not TurnMap(floor, needle).can_turn(Pose { x: 750, y: 750, angle: -20_000 }, 40_000)
}

test "a cell holds its lower edges, and not its upper ones" {
  map = map_with(100, [(1, 1, 0)])
  for (at, is_clear) in [
    (-1, false),
    (0, true),
    (99, true),
    (100, false),
    (199, false),
    (200, true),
  ] {
    expect map.is_clear(Pose { x: at, y: 150, angle: 0 }) == is_clear
    expect map.is_clear(Pose { x: 150, y: at, angle: 0 }) == is_clear
  }
}

test "nothing is clear off the floor" {
  map = TurnMap(open_floor(20, 20, 100), power_chair())
  outside = each(-1, 2_000, Int.min_value(), Int.max_value())
  expect map.room(Pose { x: outside, y: 1_000, angle: 0 }) == :blocked
  expect map.room(Pose { x: 1_000, y: outside, angle: 0 }) == :blocked
}

test "a clear pose keeps its margin, and one with room to spare is clear" (seed: u32) {
  var rng = random.new(seed)
  cell_size = rng.between(40, 120)
  floor = random_floor(edit rng, 40, 40, cell_size, rng.below(10))
  chair = if rng.chance(0.3) { power_chair() } else { random_chair(edit rng, 700) }
  map = TurnMap(floor, chair)

  // The pivot can cross its cell's diagonal, and a corner 734 mm out can swing through a heading.
  enough = F64(chair.margin) + 1.415 * F64(cell_size) + 734.0 * 5.625.to_radians() + 1.0
  for _ in 0..100 {
    (x, y) = (rng.below(40 * cell_size), rng.below(40 * cell_size))
    angle = rng.between(-full_turn, full_turn)
    outline = plain.placed(chair, F64(x), F64(y), F64(angle) / 1_000.0)
    clearance = plain.clearance(floor, outline, enough)
    expect if map.is_clear(Pose { x, y, angle }) {
      clearance > F64(chair.margin)
    } else {
      clearance < enough
    }
  }
}

// Making a map isn't proved not to panic, so this also tries that over the whole range of sizes.
test "so it is for any outline, margin and cells, at the very limits of a turn" (seed: u32) {
  var rng = random.new(seed)
  size = of_any_size(edit rng, 2, 32_767)
  margin = [0, of_any_size(edit rng, 1, size), of_any_size(edit rng, 1, 65_535)][rng.below(3)]
  cell_size = of_any_size(edit rng, (size + margin) / 12 + 1, min(4 * (size + margin), 65_535))
  chair = odd_chair(edit rng, size, [1, min(cell_size, size / 2)][rng.below(2)], margin)
  across = 2 * (size + margin) / cell_size + 3
  (columns, rows) = (rng.between(1, 4 * across), rng.between(1, 4 * across))
  floor = random_floor(edit rng, columns, rows, cell_size, rng.below(4))
  map = TurnMap(floor, chair)

  enough = F64(margin) + 1.415 * F64(cell_size) + chair.radius() * 5.625.to_radians() + 1.0
  for _ in 0..40 {
    x = rng.below(columns) * cell_size + rng.below(2) * (cell_size - 1)
    y = rng.below(rows) * cell_size + rng.below(2) * (cell_size - 1)
    var angle = rng.below(full_turn)
    if map.room(Pose { x, y, angle }) is :limited(limits) {
      angle += [limits.left, limits.left + 1, -limits.right, -limits.right - 1][rng.below(4)]
    }

    outline = plain.placed(chair, F64(x), F64(y), F64(angle) / 1_000.0)
    clearance = plain.clearance(floor, outline, enough)
    expect if map.is_clear(Pose { x, y, angle }) {
      clearance > F64(margin)
    } else {
      clearance < enough
    }
  }
}

test "turning to a limit keeps the margin all the way" (seed: u32) {
  var rng = random.new(seed)
  floor = random_floor(edit rng, 50, 50, 50, 8)
  chair = random_chair(edit rng, 700)
  map = TurnMap(floor, chair)
  for _ in 0..20 {
    pose = Pose { x: rng.below(2_500), y: rng.below(2_500), angle: rng.below(full_turn) }
    :limited(limits) = map.room(pose) else continue
    for part in 0..=40 {
      angle = pose.angle - limits.right + (limits.left + limits.right) * part / 40
      expect plain.keeps_margin(floor, chair, F64(pose.x), F64(pose.y), F64(angle) / 1_000.0)
    }
  }
}

test "a longer corridor needs no more sets or runs" {
  // Both are a whole number of tiles long, so their far ends are cut into the same runs.
  short = TurnMap(open_floor(40, 104, 25), power_chair()).usage()
  long = TurnMap(open_floor(40, 1_000, 25), power_chair()).usage()
  expect long.sets == short.sets and long.runs == short.runs
}

// Turning around.

test "half a turn goes to whichever side is clear" {
  pose = Pose { x: 50, y: 50, angle: 0 }
  left_half = (u64(1) << 33) - 1
  expect map_with(100, []).turnaround(pose) == half_turn
  expect map_with(100, [(0, 0, left_half)]).turnaround(pose) == half_turn
  expect map_with(100, [(0, 0, left_half.rotate_left(32))]).turnaround(pose) == -half_turn
  expect map_with(100, [(0, 0, left_half >> 1)]).turnaround(pose) is none
  expect map_with(100, [(0, 0, ~u64(1))]).turnaround(pose) is none
}

test "the way out of a corridor is forward or in reverse, whichever leads to the room" {
  map = TurnMap(corridor_and_room(), power_chair())
  (angle, way) = each((0, 1), (half_turn, -1))
  start = Pose { x: 2_000, y: 1_500, angle }
  found = map.find_turnaround(start, 5_000) else panic("the room is in reach")
  length = found.distance * way
  expect 2_000 < length < 2_800
  expect map.turnaround(Pose { ..start, x: 2_000 + length }) == found.turn
  for shorter in 0..=length - 12 {
    expect map.turnaround(Pose { ..start, x: 2_000 + shorter }) is none
  }

  expect map.find_turnaround(start, length) == found
  for reach in length - 12..length {
    expect map.find_turnaround(start, reach)
      == map.turnaround(Pose { ..start, x: 2_000 + reach })
        .map(turn => { Turnaround { distance: reach * way, turn } })
  }
}

test "a drive of just the reach counts as a stop, where no nearer one works" {
  map = TurnMap(corridor_and_room(), example_chair())
  (angle, way) = each((0, 1), (half_turn, -1))
  start = Pose { x: 2_000, y: 1_500, angle }
  expect map.find_turnaround(start, 2_603) == turning_left(2_603 * way)
  expect map.find_turnaround(start, 2_603, run_on: 100) == turning_left(2_603 * way)
  expect map.find_turnaround(start, 2_600) == turning_left(2_600 * way)
  expect map.find_turnaround(start, each(2_604, 2_610)) == turning_left(2_604 * way)
  expect map.find_turnaround(start, 2_599) is none
}

test "so does one that's shorter than the first stop" {
  map = TurnMap(corridor_and_room(), example_chair())
  start = Pose { x: 4_595, y: 1_500, angle: 0 }
  expect map.find_turnaround(start, 5) == turning_left(5)
  expect map.find_turnaround(start, 4) is none
}

test "a chair that has room turns around where it is" {
  expect map_with(100, []).find_turnaround(Pose { x: 500, y: 500, angle: 7 }, 0)
    == Turnaround { distance: 0, turn: half_turn }
}

test "the shorter drive wins, and a tie goes forward" {
  map = map_with(100, [(5, 5, u64(1)), (4, 5, u64(1)), (6, 5, u64(1))])
  expect map.find_turnaround(Pose { x: 575, y: 550, angle: 0 }, 500)?.distance == 150
  expect map.find_turnaround(Pose { x: 549, y: 550, angle: 0 }, 500)?.distance == -150

  // From the middle of this cell, it takes two stops to leave it either way.
  odd = map_with(101, [(5, 5, u64(1))])
  expect odd.find_turnaround(Pose { x: 555, y: 555, angle: 0 }, 500)?.distance == 100
}

test "a room behind a closed door is listed, but never driven to" {
  var floor = corridor_and_room()
  floor.fill(159, 40, 1, 40, :blocked)
  map = TurnMap(floor, power_chair())
  start = Pose { x: 2_000, y: 1_500, angle: 0 }
  expect map.find_turnaround(start, (1 << 31) - 1) is none
  expect not map.turnaround_spots(start, 4_000).is_empty()
}

test "nor is one past a corner that lies between two stops" {
  only_diagonal = u64(1) << 8
  start = Pose { x: 451, y: 450, angle: 45_000 }
  tight = [(3, 3, u64(0)), (4, 4, only_diagonal)]
  expect map_with(100, tight).find_turnaround(start, 1_000) is not none
  expect map_with(100, tight + [(5, 4, u64(0))]).find_turnaround(start, 1_000) is none
}

// The chair creeps from row 2 into row 3, and clips this cell between two stops as it does.
test "a search doesn't stall in a large hall that's past such a corner" {
  set_time_limit(30s)
  (columns, clipped) = (65_535, 20_053)
  var cells = List.filled_by(columns * 8, cell => {
    if cell % columns <= clipped { u64(1) } else { u64.max_value() }
  })

  cells[3 * columns + clipped] = 0
  map = TurnMap.of_cells(100, packed(cells, columns))
  start = Pose { x: 25, y: 125, angle: 5 }
  expect map.check_maneuver(start, [:drive(2_005_350)]) == :clear
  expect map.find_turnaround(start, (1 << 31) - 1) is none
}

// Makes a map of 100 by 100 cells, with one that's blocked. Some columns have only one heading, and
// the others have them all.
fn passage(
  cell_size: Int,
  first: Int,
  last: Int,
  heading: Heading,
  blocked: (Int, Int),
) -> TurnMap {
  var cells = List.filled_by(100 * 100, cell => {
    if first <= cell % 100 <= last { u64(1) << heading } else { u64.max_value() }
  })

  cells[100 * blocked.1 + blocked.0] = 0
  TurnMap.of_cells(cell_size, packed(cells, 100))
}

test "giving up on one way doesn't end the search the other way" {
  map = passage(100, 2, 52, 8, (51, 50))
  expect map.find_turnaround(Pose { x: 5_051, y: 5_050, angle: 45_000 }, 10_000)?.distance == -6_900
}

test "a corner that the chair only just misses doesn't end the search at the first refusal" {
  (map, start) = (passage(25, 0, 40, 8, (40, 39)), Pose { x: 7, y: 8, angle: 45_000 })

  // The room starts after 1,440 mm.
  for stop in 1_440..1_752 by 12 {
    expect map.check_maneuver(start, [:drive(stop)]) == :blocked(0)
  }

  expect map.find_turnaround(start, 2_000)?.distance == 1_752
}

test "at the reach too, a tie goes forward, and a nearer stop in reverse comes first" {
  map = lane_of("o-o")
  expect map.find_turnaround(Pose { x: 150, y: 50, angle: 0 }, 49) is none
  expect lane_of("o-o", cell_size: 101).find_turnaround(Pose { x: 151, y: 50, angle: 0 }, 51)
    == turning_left(51)
  expect map.find_turnaround(Pose { x: 149, y: 50, angle: 0 }, 51) == turning_left(-50)
}

test "a turnaround that's found keeps the margin all the way" (seed: u32) {
  var rng = random.new(seed)
  floor = random_floor(edit rng, 60, 60, 60, 12)
  chair = random_chair(edit rng, 700)
  map = TurnMap(floor, chair)
  for _ in 0..20 {
    start = Pose { x: rng.below(3_600), y: rng.below(3_600), angle: rng.below(full_turn) }
    found = map.find_turnaround(start, 3_000) else continue
    place = Place { x: F64(start.x), y: F64(start.y), degrees: F64(start.angle) / 1_000.0 }
    drive = places_along(place, :drive(found.distance), 15)
    for passed in drive + places_along(drive[15], :turn(found.turn), 25) {
      expect plain.keeps_margin(floor, chair, passed.x, passed.y, passed.degrees)
    }
  }
}

test "spots that are equally far are in order of row, and a shorter reach drops the furthest" {
  map = TurnMap(corridor_and_room(), example_chair())
  spots = [(5_512, 1_512), (5_512, 1_487), (5_487, 1_512), (5_487, 1_487)].map(((x, y)) => Pose {
    x,
    y,
    angle: 0,
  })

  (reach, count) = each((19, 4), (18, 3), (17, 1), (16, 0))
  expect map.turnaround_spots(Pose { x: 5_500, y: 1_500, angle: 0 }, reach) == spots[..count]
}

test "the spots are all those within reach, nearest first" (seed: u32) {
  var rng = random.new(seed)
  size = rng.between(60, 90)
  map = TurnMap(random_floor(edit rng, 30, 25, size, 2), random_chair(edit rng, 300))
  near = Pose {
    x: rng.between(-500, 3_000),
    y: rng.between(-500, 3_000),
    angle: rng.below(full_turn),
  }

  reach = rng.below(2_000)
  spots = map.turnaround_spots(near, reach)
  expect spots == map.plain_spots(near, reach)
  expect spots.all(spot => map.turnaround(spot) is not none)
}

test "so are those on a speckled or a cramped map, with cells of any size" (seed: u32) {
  var rng = random.new(seed)
  (size, angle) = (any_cell_size(edit rng), awkward_angle(edit rng, full_turn))
  (columns, rows) = (rng.between(1, 150), rng.between(1, 30))
  map = if rng.chance(0.3) {
    cramped_map(edit rng, size, headings.heading_of(angle))
  } else {
    speckled_map(edit rng, size, columns, rows)
  }

  away = if rng.chance(0.2) { rng.below(1 << 30) } else { 0 }
  pose = awkward_pose(edit rng, map)
  near = Pose { x: pose.x - away, y: pose.y, angle }
  reach = away + rng.below(150 * size) / rng.between(1, 10)
  spots = map.turnaround_spots(near, reach)
  expect spots == map.plain_spots(near, reach)
  expect spots.all(spot => map.turnaround(spot) is not none)
}

// Looks at every cell of the map.
fn TurnMap.plain_spots(self, near: Pose, reach: Reach) -> List<Pose> {
  (size, columns) = (@cell_size, @cells.columns)
  var spots = List<(Int, Pose)>()
  for cell in 0..columns * @cells.rows {
    spot = Pose {
      x: cell % columns * size + size / 2,
      y: cell / columns * size + size / 2,
      angle: near.angle,
    }

    squared = (spot.x - near.x) * (spot.x - near.x) + (spot.y - near.y) * (spot.y - near.y)
    if squared <= reach * reach and (@can_turn(spot, half_turn) or @can_turn(spot, -half_turn)) {
      spots.push((squared, spot))
    }
  }

  spots.sorted_by(pair => pair.0).map(pair => pair.1)
}

test "a search that skips cramped ground finds what trying every stop does" (seed: u32) {
  var rng = random.new(seed)
  (cell_size, angle) = (any_cell_size(edit rng), awkward_angle(edit rng, full_turn))
  map = cramped_map(edit rng, cell_size, headings.heading_of(angle))
  for _ in 0..100 {
    start = Pose { ..awkward_pose(edit rng, map), angle: angle + half_turn * rng.below(2) }
    reach = rng.below(80 * cell_size)
    expect map.find_turnaround(start, reach) == map.plain_find_turnaround(start, reach)
  }
}

test "whoever can drive just their reach and turn around there is given a turnaround" (seed: u32) {
  var rng = random.new(seed)
  (cell_size, angle) = (any_cell_size(edit rng), awkward_angle(edit rng, full_turn))
  map = cramped_map(edit rng, cell_size, headings.heading_of(angle))
  for _ in 0..1_000 {
    start = Pose { ..awkward_pose(edit rng, map), angle: angle + half_turn * rng.below(2) }
    distance = of_any_size(edit rng, 1, 40 * cell_size) * [-1, 1][rng.below(2)]
    turn = [half_turn, -half_turn][rng.below(2)]
    if map.check_maneuver(start, [:drive(distance), :turn(turn)]) is not :clear { continue }
    expect map.find_turnaround(start, distance.abs(), run_on: rng.below(2) * 100) is not none
  }
}

test "a search from far off the floor doesn't overflow" {
  (map, most) = (map_with(65_535, []), (1 << 31) - 1)
  far = each(Int.min_value(), -most, most + 2_000_000, Int.max_value())
  expect map.turnaround_spots(Pose { x: far, y: far, angle: 0 }, most) == []
  expect map.find_turnaround(Pose { x: far, y: far, angle: 0 }, most) is none
  expect map.turnaround_spots(Pose { x: 0, y: 0, angle: 0 }, most).size == 40 * 40
}

// Running on before turning around.

test "a run-on makes the drive longer, forward or in reverse" {
  map = TurnMap(corridor_and_room(), example_chair())
  start = Pose { x: 2_000, y: 1_500, angle: 0 }
  expect map.find_turnaround(start, 5_000, run_on: 100) == turning_left(2_704)
  expect map.find_turnaround(start, 5_000, run_on: 0) == turning_left(2_604)
  expect map.find_turnaround(Pose { ..start, angle: 180_000 }, 5_000, run_on: 100)
    == turning_left(-2_704)
}

test "a run-on stops at the reach" {
  map = TurnMap(corridor_and_room(), example_chair())
  start = Pose { x: 2_000, y: 1_500, angle: 0 }
  expect map.find_turnaround(start, 2_650, run_on: 100) == turning_left(2_650)
  expect map.find_turnaround(start, 2_700, run_on: greatest_reach) == turning_left(2_700)
  expect map.find_turnaround(start, 2_604, run_on: 100) == turning_left(2_604)
  expect map.find_turnaround(start, 2_500, run_on: 100) is none
}

test "a run-on that's a millimeter too long for the room is halved" {
  map = TurnMap(corridor_and_room(), example_chair())
  start = Pose { x: 2_000, y: 1_500, angle: 0 }
  expect map.find_turnaround(start, 5_000, run_on: 1_620) == turning_left(4_224)
  expect map.find_turnaround(start, 5_000, run_on: 1_621) == turning_left(3_414)
}

test "the side is chosen where the longer drive ends" {
  map = TurnMap(corridor_and_room(), example_chair())
  start = Pose { x: 2_000, y: 1_560, angle: 0 }
  expect map.find_turnaround(start, 5_000) == turning_right(2_556)
  expect map.find_turnaround(start, 5_000, run_on: 50) == turning_right(2_606)
  expect map.find_turnaround(start, 5_000, run_on: 300) == turning_left(2_856)
}

test "a run-on doesn't move a chair that has room, or one that isn't clear" {
  map = TurnMap(corridor_and_room(), example_chair())
  expect map.find_turnaround(Pose { x: 5_500, y: 1_500, angle: 0 }, 5_000, run_on: 100)
    == turning_left(0)
  expect map.find_turnaround(Pose { x: 2_000, y: 1_100, angle: 0 }, 5_000, run_on: 100) is none
}

test "a run-on is measured along the drive" {
  map = TurnMap(open_floor(160, 160, 25), example_chair())
  expect map.find_turnaround(Pose { x: 600, y: 600, angle: 45_000 }, 5_000, run_on: 150)
    == turning_left(402)
}

test "the way to go is settled before the run-on is added" {
  var floor = open_floor(400, 120, 25)
  for row in [0, 80] { floor.fill(120, row, 160, 40, :blocked) }
  map = TurnMap(floor, example_chair())
  expect map.find_turnaround(Pose { x: 4_800, y: 1_500, angle: 0 }, 5_000, run_on: 200)
    == turning_left(-2_612)
  expect map.find_turnaround(Pose { x: 5_000, y: 1_500, angle: 0 }, 5_000, run_on: 200)
    == turning_left(2_804)
}

test "a run-on is halved until it ends with room to turn, and passes nothing that's blocked" {
  (angle, way) = each((0, 1), (half_turn, -1))
  start = Pose { x: 50, y: 50, angle }
  for (cells, extra) in [
    ("-ooooooooo", 800),
    ("-o-------o", 800),
    ("-ooooooo--", 400),
    ("-oooooo", 400),
    ("-ooo#ooooo", 200),
    ("-o--------", 50),
  ] {
    expect lane_of(cells).find_turnaround(start, 5_000, run_on: 800)
      == turning_left((50 + extra) * way)
  }

  // It's what fits within the reach that's halved.
  expect lane_of("-ooooo--").find_turnaround(start, 650, run_on: 800) == turning_left(350 * way)
}

test "with room for a millimeter or for nothing, that's what any run-on comes to" {
  (start, run_on) = (Pose { x: 0, y: 0, angle: 0 }, each(1, 100, greatest_reach))
  expect lane_of("-oo-", cell_size: 1).find_turnaround(start, greatest_reach, run_on)
    == turning_left(2)
  expect lane_of("-o--", cell_size: 1).find_turnaround(start, greatest_reach, run_on)
    == turning_left(1)
}

// Works from the ticket's words and rules 4 and 5, and asks only whether a maneuver is clear.
fn TurnMap.plain_run_on(self, start: Pose, reach: Reach, run_on: Reach) -> Turnaround? {
  shortest = (try @plain_find_turnaround(start, reach)).distance
  var length = if shortest == 0 { 0 } else { min(shortest.abs() + run_on, reach) }
  loop {
    distance = if shortest < 0 { -length } else { length }
    for turn in [180_000, -180_000] {
      if @follow_maneuver(start, [:drive(distance), :turn(turn)]) is :clear {
        return Turnaround { distance, turn }
      }
    }

    length = (shortest.abs() + length) / 2
  }
}

test "a run-on is what a plain version makes it, on cramped or speckled maps" (seed: u32) {
  var rng = random.new(seed)
  (cell_size, angle) = (any_cell_size(edit rng), awkward_angle(edit rng, full_turn))
  map = if rng.chance(0.5) {
    cramped_map(edit rng, cell_size, headings.heading_of(angle))
  } else {
    speckled_map(edit rng, cell_size, 40, 40)
  }

  for _ in 0..100 {
    start = Pose { ..awkward_pose(edit rng, map), angle: angle + half_turn * rng.below(2) }
    reach = if rng.chance(0.2) { greatest_reach } else { rng.below(80 * cell_size) }
    run_on = if rng.chance(0.2) { greatest_reach } else { of_any_size(edit rng, 1, 80 * cell_size) }
    expect map.find_turnaround(start, reach, run_on) == map.plain_run_on(start, reach, run_on)
  }
}

test "a turnaround with a run-on keeps the margin all the way" (seed: u32) {
  var rng = random.new(seed)
  floor = random_floor(edit rng, 60, 60, 60, 12)
  chair = random_chair(edit rng, 700)
  map = TurnMap(floor, chair)
  for _ in 0..20 {
    start = Pose { x: rng.below(3_600), y: rng.below(3_600), angle: rng.below(full_turn) }
    found = map.find_turnaround(start, 3_000, of_any_size(edit rng, 1, 3_000)) else continue
    if found.distance == 0 { continue }
    place = Place { x: F64(start.x), y: F64(start.y), degrees: F64(start.angle) / 1_000.0 }
    drive = places_along(place, :drive(found.distance), 15)
    for passed in drive + places_along(drive[15], :turn(found.turn), 25) {
      expect plain.keeps_margin(floor, chair, passed.x, passed.y, passed.degrees)
    }
  }
}

test "at a side opening, any run-on of 20 mm or more lets the chair stop 20 mm short" {
  // The hallway is 1 m wide, and the opening 1.4 m.
  var floor = Floor(320, 120, 25)
  floor.fill(0, 0, 320, 40, :free)
  floor.fill(160, 40, 56, 80, :free)
  map = TurnMap(floor, example_chair())
  start = Pose { x: 2_000, y: 560, angle: 0 }
  for run_on in 0..3_000 by 20 {
    found = map.find_turnaround(start, 5_000, run_on) else panic("the opening is in reach")
    expect map.check_maneuver(start, [:drive(found.distance - 20), :turn(found.turn)])
      == if run_on == 0 { :blocked(1) } else { :clear }
  }
}
