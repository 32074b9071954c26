import random
import ./plain
import ./samples {
  corners, corridor_and_room, example_chair, odd_chair, of_any_size, open_floor, packed,
  power_chair, random_chair, random_floor, rounded,
}

// Maps that are made by hand.

// Makes a map by hand, in which every heading is clear apart from in the given cells.
fn map_with(cell_size: Int, exceptions: [(Int, Int, u64)]) -> TurnMap {
  var cells = List.filled(40 * 40, u64.max_value())
  for (column, row, bits) in exceptions { cells[40 * row + column] = bits }
  TurnMap.of_cells(cell_size, packed(cells, 40))
}

// Makes a map with one row of cells, in which `o` has room to turn, `-` only to drive along the
// row, and `#` none.
fn lane_of(cells: Str, cell_size: Int = 100) -> TurnMap {
  bits = cells.bytes.map(cell => match cell {
    'o' => u64.max_value()
    '-' => u64(1) | u64(1) << 32
    else => u64(0)
  })

  TurnMap.of_cells(cell_size, packed(bits, bits.size))
}

// Makes a map of open ground, in which single cells lack one heading, an arc or all of them. Unlike
// in a real map, no cell gives away what's in the next, so one that's overlooked changes an answer.
fn speckled_map(edit rng: random.Rng, cell_size: Int, columns: Int, rows: Int) -> TurnMap {
  var cells = List.filled(columns * rows, u64.max_value())
  for _ in 0..cells.size / rng.between(10, 150) {
    lacking = u64.max_value() >> [0, 32, 48, 60, 63][rng.below(5)]
    cells[rng.below(cells.size)] = ~lacking.rotate_left(rng.below(64))
  }

  TurnMap.of_cells(cell_size, packed(cells, columns))
}

// Makes a map whose cells lack the two headings across a given one, so that the chair can't turn
// around. A few lack only one of them, or are blocked.
fn cramped_map(edit rng: random.Rng, cell_size: Int, heading: Heading) -> TurnMap {
  (left, right) = (u64(1).rotate_left(heading + 16), u64(1).rotate_left(heading + 48))
  (columns, rows) = (rng.between(1, 70), rng.between(1, 70))
  var cells = List.filled(columns * rows, ~left & ~right)
  for _ in 0..cells.size / rng.between(15, 200) {
    cells[rng.below(cells.size)] = [~left, ~right, 0][rng.below(3)]
  }

  TurnMap.of_cells(cell_size, packed(cells, columns))
}

// Random questions.

fn any_cell_size(edit rng: random.Rng) -> Int {
  sizes = [1, 2, 3, 25, 100, 65_535, rng.between(1, 1_000)]
  sizes[rng.below(sizes.size)]
}

fn awkward_angle(edit rng: random.Rng, most: Int) -> Int {
  angle = rng.between(-most, most)
  match rng.below(6) {
    0 => angle / 45_000 * 45_000
    1 => angle / 30_000 * 30_000
    2 => angle / heading_step * heading_step + rng.between(2_812, 2_813)
    3 => angle / 1_000
    else => angle
  }
}

// Half of these are on the edge of a cell or a heading, or along an axis or a diagonal.
fn awkward_pose(edit rng: random.Rng, map: TurnMap) -> Pose {
  size = map.cell_size
  x = rng.below(map.cells.columns) * size + (if rng.chance(0.5) { 0 } else { rng.below(size) })
  y = rng.below(map.cells.rows) * size + (if rng.chance(0.5) { 0 } else { rng.below(size) })
  Pose { x, y, angle: awkward_angle(edit rng, full_turn) }
}

// Plain geometry for a move.

data Place { x: F64, y: F64, degrees: F64 }

// Returns the place after a share of a move, by going around the center of its circle.
fn place_along(start: Place, move: Move, share: F64) -> Place {
  (distance, degrees) = match move {
    :drive(length) => (F64(length), 0.0)
    :turn(angle) => (0.0, F64(angle) / 1_000.0)
    :curve(length, angle) => (F64(length), F64(angle) / 1_000.0)
  }

  now = start.degrees + degrees * share
  (a, b) = (start.degrees.to_radians(), now.to_radians())
  (dx, dy) = if degrees == 0.0 {
    (distance * share * a.cos(), distance * share * a.sin())
  } else {
    radius = distance / degrees.to_radians()
    (radius * (b.sin() - a.sin()), radius * (a.cos() - b.cos()))
  }

  Place { x: start.x + dx, y: start.y + dy, degrees: now }
}

fn places_along(start: Place, move: Move, count: Int) -> List<Place> {
  List.filled_by(count + 1, i => place_along(start, move, F64(i) / F64(count)))
}

// Turnarounds, with or without a run-on.

const greatest_reach = (1 << 31) - 1

fn turning_left(distance: Distance) -> Turnaround { Turnaround { distance, turn: 180_000 } }
fn turning_right(distance: Distance) -> Turnaround { Turnaround { distance, turn: -180_000 } }

// Tries every stop in turn, and looks each one up by dividing. The last stop is the reach.
fn TurnMap.plain_find_turnaround(self, start: Pose, reach: Reach) -> Turnaround? {
  if not @is_clear(start) { return none }
  pose = ExactPose.of(start)
  ahead = direction(F64(pose.angle))
  var is_open = [true, true]
  for length in 0..=reach by max(@cell_size / 2, 1) {
    if not is_open[0] and not is_open[1] { break }
    for way, distance in [length, -length] {
      if not is_open[way] { continue }
      stop = pose.at.plus(Vector { x: F64(distance) * ahead.x, y: F64(distance) * ahead.y })
      clear = @headings_between(stop, stop, 0.0)
      is_open[way] = clear.has(headings.heading_of(start.angle))
      turn = if clear.can_turn(start.angle, 180_000) { 180_000 } else { -180_000 }
      if not clear.can_turn(start.angle, turn) { continue }
      if @follow_maneuver(start, [:drive(distance), :turn(turn)]) is :clear {
        return Turnaround { distance, turn }
      }
    }
  }

  for distance in [reach, -reach] {
    for turn in [180_000, -180_000] {
      if @follow_maneuver(start, [:drive(distance), :turn(turn)]) is :clear {
        return Turnaround { distance, turn }
      }
    }
  }

  none
}

// Clear poses.

test "a corridor fits the chair facing along it, but not turning in it" {
  map = TurnMap(corridor_and_room(), power_chair())
  pose = Pose { x: 2_000, y: 1_500, angle: 0 }
  expect map.is_clear(pose) and map.is_clear(Pose { ..pose, angle: half_turn })
  expect not map.is_clear(Pose { ..pose, angle: 90_000 })
  expect map.headings_at(2_000, 1_500).arcs().size == 2

  // A footrest's corner is 734 mm out at 17.4°, and the cell is 475 to 500 mm from the left wall.
  // With the margin that allows 19.9° to the left and 22.4° to the right, which is three headings.
  expect map.room(pose) == :limited(Limits { left: 19_687, right: 19_687 })
  expect map.can_turn(Pose { ..pose, angle: 345_000 }, 30_000)
  expect not map.can_turn(pose, half_turn) and not map.can_turn(pose, -half_turn)

  expect map.room(Pose { x: 5_500, y: 1_500, angle: 0 }) == :full_circle
}

test "one blocked or unknown cell, anywhere under the chair, is enough" {
  var floor = open_floor(80, 80, 25)
  pose = Pose { x: 1_000, y: 1_000, angle: 0 }
  expect TurnMap(floor, power_chair()).is_clear(pose)

  // These are under the pivot, the seat and a footrest, and in the margin.
  (column, row) = each((40, 40), (33, 45), (66, 45), (40, 54))
  floor.set(column, row, each(Ground.blocked, Ground.unknown))
  expect TurnMap(floor, power_chair()).room(pose) == :blocked
}

test "a map doesn't follow a later change to its floor" {
  var floor = corridor_and_room()
  (earlier, pose) = (TurnMap(floor, example_chair()), Pose { x: 2_000, y: 1_500, angle: 0 })
  floor.set(80, 60, :blocked)
  expect earlier.is_clear(pose)
  expect not TurnMap(floor, example_chair()).is_clear(pose)
}

test "a post that lies between two headings stops a turn" {
  needle = Chair.new(corners([(700, 0), (-20, 10), (-20, -10)]), 0)
  var floor = open_floor(300, 300, 5)

  // It's 34 mm from the tip's place at heading 0, and about as far from its place at heading 1.
  floor.set(150 + 138, 150 + 7, :blocked)
  expect not TurnMap(floor, needle).can_turn(Pose { x: 750, y: 750, angle: -20_000 }, 40_000)
}

test "a cell holds its lower edges, and not its upper ones" {
  map = map_with(100, [(1, 1, 0)])
  for (at, is_clear) in [
    (-1, false),
    (0, true),
    (99, true),
    (100, false),
    (199, false),
    (200, true),
  ] {
    expect map.is_clear(Pose { x: at, y: 150, angle: 0 }) == is_clear
    expect map.is_clear(Pose { x: 150, y: at, angle: 0 }) == is_clear
  }
}

test "nothing is clear off the floor" {
  map = TurnMap(open_floor(20, 20, 100), power_chair())
  outside = each(-1, 2_000, Int.min_value(), Int.max_value())
  expect map.room(Pose { x: outside, y: 1_000, angle: 0 }) == :blocked
  expect map.room(Pose { x: 1_000, y: outside, angle: 0 }) == :blocked
}

test "a clear pose keeps its margin, and one with room to spare is clear" (seed: u32) {
  var rng = random.new(seed)
  cell_size = rng.between(40, 120)
  floor = random_floor(edit rng, 40, 40, cell_size, rng.below(10))
  chair = if rng.chance(0.3) { power_chair() } else { random_chair(edit rng, 700) }
  map = TurnMap(floor, chair)

  // The pivot can cross its cell's diagonal, and a corner 734 mm out can swing through a heading.
  enough = F64(chair.margin) + 1.415 * F64(cell_size) + 734.0 * 5.625.to_radians() + 1.0
  for _ in 0..100 {
    (x, y) = (rng.below(40 * cell_size), rng.below(40 * cell_size))
    angle = rng.between(-full_turn, full_turn)
    outline = plain.placed(chair, F64(x), F64(y), F64(angle) / 1_000.0)
    clearance = plain.clearance(floor, outline, enough)
    expect if map.is_clear(Pose { x, y, angle }) {
      clearance > F64(chair.margin)
    } else {
      clearance < enough
    }
  }
}

// Making a map isn't proved not to panic, so this also tries that over the whole range of sizes.
test "so it is for any outline, margin and cells, at the very limits of a turn" (seed: u32) {
  var rng = random.new(seed)
  size = of_any_size(edit rng, 2, 32_767)
  margin = [0, of_any_size(edit rng, 1, size), of_any_size(edit rng, 1, 65_535)][rng.below(3)]
  cell_size = of_any_size(edit rng, (size + margin) / 12 + 1, min(4 * (size + margin), 65_535))
  chair = odd_chair(edit rng, size, [1, min(cell_size, size / 2)][rng.below(2)], margin)
  across = 2 * (size + margin) / cell_size + 3
  (columns, rows) = (rng.between(1, 4 * across), rng.between(1, 4 * across))
  floor = random_floor(edit rng, columns, rows, cell_size, rng.below(4))
  map = TurnMap(floor, chair)

  enough = F64(margin) + 1.415 * F64(cell_size) + chair.radius() * 5.625.to_radians() + 1.0
  for _ in 0..40 {
    x = rng.below(columns) * cell_size + rng.below(2) * (cell_size - 1)
    y = rng.below(rows) * cell_size + rng.below(2) * (cell_size - 1)
    var angle = rng.below(full_turn)
    if map.room(Pose { x, y, angle }) is :limited(limits) {
      angle += [limits.left, limits.left + 1, -limits.right, -limits.right - 1][rng.below(4)]
    }

    outline = plain.placed(chair, F64(x), F64(y), F64(angle) / 1_000.0)
    clearance = plain.clearance(floor, outline, enough)
    expect if map.is_clear(Pose { x, y, angle }) {
      clearance > F64(margin)
    } else {
      clearance < enough
    }
  }
}

test "turning to a limit keeps the margin all the way" (seed: u32) {
  var rng = random.new(seed)
  floor = random_floor(edit rng, 50, 50, 50, 8)
  chair = random_chair(edit rng, 700)
  map = TurnMap(floor, chair)
  for _ in 0..20 {
    pose = Pose { x: rng.below(2_500), y: rng.below(2_500), angle: rng.below(full_turn) }
    :limited(limits) = map.room(pose) else continue
    for part in 0..=40 {
      angle = pose.angle - limits.right + (limits.left + limits.right) * part / 40
      expect plain.keeps_margin(floor, chair, F64(pose.x), F64(pose.y), F64(angle) / 1_000.0)
    }
  }
}

test "a longer corridor needs no more sets or runs" {
  // Both are a whole number of tiles long, so their far ends are cut into the same runs.
  short = TurnMap(open_floor(40, 104, 25), power_chair()).usage()
  long = TurnMap(open_floor(40, 1_000, 25), power_chair()).usage()
  expect long.sets == short.sets and long.runs == short.runs
}

// Maneuvers.

fn Place.pose(self, dx: F64 = 0.0, dy: F64 = 0.0, degrees: F64 = 0.0) -> Pose {
  Pose {
    x: rounded((@x + dx).floor()),
    y: rounded((@y + dy).floor()),
    angle: rounded((@degrees + degrees) * 1_000.0),
  }
}

fn random_move(edit rng: random.Rng) -> Move {
  distance = rng.between(-700, 700) / (if rng.chance(0.2) { 50 } else { 1 })
  turn = rng.between(-100_000, 100_000) * (if rng.chance(0.2) { 8 } else { 1 })
  match rng.below(3) {
    0 => :drive(distance)
    1 => :turn(turn)
    else => :curve(distance, turn)
  }
}

test "the chair has to reach the room before it turns around" {
  map = TurnMap(corridor_and_room(), power_chair())
  start = Pose { x: 2_000, y: 1_500, angle: 0 }
  expect map.check_maneuver(start, []) == :clear
  expect map.check_maneuver(start, [:drive(3_500), :turn(half_turn), :drive(3_500)]) == :clear
  expect map.check_maneuver(start, [:drive(1_000), :turn(half_turn)]) == :blocked(1)
  expect map.check_maneuver(start, [:drive(-1_500)]) == :clear
  expect map.check_maneuver(start, [:drive(-1_700)]) == :blocked(0)
  expect map.check_maneuver(Pose { ..start, angle: 90_000 }, []) == :start_blocked
}

test "a chair that goes a hair too far can only back away on a map with a smaller margin" {
  map = TurnMap(corridor_and_room(), example_chair())
  stranded = Pose { x: 6_250, y: 1_500, angle: 0 }
  expect map.is_clear(Pose { ..stranded, x: 6_249 })
  expect map.check_maneuver(stranded, [:drive(-100)]) == :start_blocked

  bare = TurnMap(corridor_and_room(), example_chair(margin: 0))
  expect bare.check_maneuver(stranded, [:drive(-100)]) == :clear
  expect map.is_clear(Pose { ..stranded, x: 6_150 })
}

test "a chair that turns a hair past its limit can't turn back, even with no margin" {
  map = TurnMap(corridor_and_room(), example_chair())
  stranded = Pose { x: 2_000, y: 1_500, angle: 19_688 }
  expect map.is_clear(Pose { ..stranded, angle: 19_687 })
  expect map.check_maneuver(stranded, [:turn(-19_688)]) == :start_blocked
  expect map.find_turnaround(stranded, 5_000) is none
  expect map.plan_turn(stranded, 0, 5_000, 6, true) == :start_blocked

  bare = TurnMap(corridor_and_room(), example_chair(margin: 0))
  expect bare.check_maneuver(stranded, [:turn(-19_688)]) == :start_blocked
}

test "no margin is small enough if a cell under the chair isn't free" {
  var floor = corridor_and_room()
  floor.set(277, 60, each(Ground.blocked, Ground.unknown))
  bare = TurnMap(floor, example_chair(margin: 0))
  expect bare.check_maneuver(Pose { x: 6_250, y: 1_500, angle: 0 }, [:drive(-100)])
    == :start_blocked
}

test "a drive is refused if it goes through a post, though both ends are clear" {
  var floor = open_floor(200, 60, 25)
  floor.set(100, 30, :blocked)
  map = TurnMap(floor, power_chair())
  start = Pose { x: 1_000, y: 750, angle: 0 }
  expect map.is_clear(Pose { ..start, x: 4_000 })
  expect map.check_maneuver(start, [:drive(3_000)]) == :blocked(0)
}

test "a path that clips a cell's corner by a millimeter is refused" {
  map = map_with(100, [(5, 4, 0)])
  along = each(0..50)
  expect map.check_maneuver(Pose { x: 301 + along, y: 300 + along, angle: 45_000 }, [:drive(500)])
    == :blocked(0)
}

test "so is a curve that only bulges into a cell" {
  // It's one piece, which starts and ends 29 mm below row 6 and rises 30 mm in between.
  start = Pose { x: 10_000, y: 59_971, angle: 1_400 }
  expect map_with(10_000, []).check_maneuver(start, [:curve(5_000, -2_800)]) == :clear
  expect map_with(10_000, [(1, 6, 0)]).check_maneuver(start, [:curve(5_000, -2_800)]) == :blocked(0)
}

test "and one whose stretch of pieces bulges into the next row of quads" {
  // Its seven pieces start and end 100 mm below row 12, and rise 145 mm in between.
  start = Pose { x: 10_200, y: 11_900, angle: 9_500 }
  expect map_with(1_000, []).check_maneuver(start, [:curve(3_500, -19_000)]) == :clear
  expect map_with(1_000, [(11, 12, 0)]).check_maneuver(start, [:curve(3_500, -19_000)])
    == :blocked(0)
}

test "a tight curve needs every heading that it passes" {
  map = map_with(1_000, [(5, 5, ~(u64(1) << each(1..64)))])
  start = Pose { x: 5_500, y: 5_500, angle: 0 }
  expect map.check_maneuver(start, [:curve(10, each(-359_000, 359_000))]) == :blocked(0)
}

test "a turn after a drive needs its headings where the drive ends, also past zero" {
  map = map_with(100, [(15, 5, ~(u64(1) << 1))])
  start = Pose { x: 550, y: 550, angle: 0 }
  expect map.check_maneuver(start, [:drive(1_000), :turn(-20_000), :turn(22_812)]) == :clear
  expect map.check_maneuver(start, [:drive(1_000), :turn(-20_000), :turn(22_813)]) == :blocked(2)
  expect map.check_maneuver(start, [:drive(1_000), :turn(-351_562)]) == :clear
  expect map.check_maneuver(start, [:drive(1_000), :turn(-351_563)]) == :blocked(1)
  expect map.check_maneuver(start, [:drive(1_100), :turn(-351_563)]) == :clear
}

test "a curve of a lap and a half stays on its own circle, and ends across from its start" {
  // The circle's radius is 500 mm, and its top is in row 20.
  start = Pose { x: 2_050, y: 1_050, angle: 0 }
  curve = Move.curve(4_712, 540_000)
  expect map_with(100, [(20, 20, 0)]).check_maneuver(start, [curve]) == :blocked(0)
  expect map_with(100, [(20, 19, 0), (20, 21, 0)]).check_maneuver(start, [curve]) == :clear
  expect map_with(100, [(11, 20, 0)]).check_maneuver(start, [curve, :drive(800)]) == :clear
  expect map_with(100, [(11, 20, 0)]).check_maneuver(start, [curve, :drive(900)]) == :blocked(1)
}

test "a drive along an axis stays in its own row or column" {
  map = map_with(100, [(19, 15, 0), (19, 25, 0), (15, 19, 0), (25, 19, 0)])
  start = Pose { x: 2_000, y: 2_000, angle: each(0, 90_000, 180_000, 270_000) }
  expect map.check_maneuver(start, [:drive(1_000), :drive(-2_000)]) == :clear
}

test "the longest moves end quickly" {
  map = map_with(100, [])
  start = Pose { x: 2_000, y: 2_000, angle: each(0, Int.min_value(), Int.max_value()) }
  most = each(-1, 1) * ((1 << 31) - 1)
  expect map.check_maneuver(start, [:turn(most), :curve(1_000_000, most)]) == :clear
  expect map.check_maneuver(start, [:drive(most)]) == :blocked(0)
  expect map.check_maneuver(start, [:curve(most, each(1, most))]) == :blocked(0)
}

test "a maneuver is followed as a plain version follows it" (seed: u32) {
  var rng = random.new(seed)
  floor = random_floor(edit rng, 60, 60, 60, rng.below(8))
  chair = random_chair(edit rng, 600)
  map = TurnMap(floor, chair)
  for _ in 0..20 {
    start = Pose {
      x: rng.between(600, 3_000),
      y: rng.between(600, 3_000),
      angle: rng.below(full_turn),
    }

    moves = List.filled_by(3, _ => random_move(edit rng))
    verdict = map.check_maneuver(start, moves)
    if verdict is :start_blocked { continue }

    var place = Place { x: F64(start.x), y: F64(start.y), degrees: F64(start.angle) / 1_000.0 }
    for index, move in moves {
      places = places_along(place, move, 400)

      // A refusal needs a pose that isn't clear, within about half a cell and half a heading.
      if verdict == :blocked(index) {
        expect places.any(near => is_near_trouble(map, near))
        break
      }

      for i, passed in places {
        if i % 16 == 0 {
          expect plain.keeps_margin(floor, chair, passed.x, passed.y, passed.degrees)
        }

        expect map.is_clear(passed.pose(1e-6, 1e-6))
      }

      place = places[400]
    }
  }
}

fn is_near_trouble(map: TurnMap, place: Place) -> Bool {
  reach = 0.5 * F64(map.cell_size) + 2.0
  [-reach, reach].any(dx => [-reach, reach].any(dy => {
    [-2.8, 0.0, 2.8].any(degrees => not map.is_clear(place.pose(dx, dy, degrees)))
  }))
}

fn awkward_move(edit rng: random.Rng, cell_size: Int) -> Move {
  cells = rng.between(-60, 60) / rng.between(1, 12)
  distance = cells * cell_size + (if rng.chance(0.5) { 0 } else { rng.below(cell_size) })
  turn = awkward_angle(edit rng, if rng.chance(0.1) { 800_000 } else { half_turn })
  match rng.below(5) {
    0 => :turn(turn)
    1 | 2 => :drive(distance)
    else => :curve(distance, turn)
  }
}

test "an estimate is the verdict of following every piece, and there usually is one" (seed: u32) {
  var rng = random.new(seed), estimates = 0
  (cell_size, columns, rows) = (any_cell_size(edit rng), rng.between(1, 90), rng.between(1, 90))
  map = speckled_map(edit rng, cell_size, columns, rows)
  for _ in 0..300 {
    start = awkward_pose(edit rng, map)
    moves =
      List.filled_by(rng.below(11) / rng.between(1, 3), _ => awkward_move(edit rng, map.cell_size))
    expect map.check_maneuver(start, moves) == map.follow_maneuver(start, moves)
    at_start = map.headings_at(start.x, start.y)
    estimates += Int(
      not map.is_clear(start) or map.estimate_maneuver(start, at_start, moves) is not none
    )
  }

  expect estimates > 150
}

test "a path's end is estimated well within its doubt" (seed: u32) {
  var rng = random.new(seed)
  for _ in 0..200 {
    angle = awkward_angle(edit rng, full_turn).floor_mod(full_turn)
    most = half_turn * rng.between(1, 2)
    turn = if rng.chance(0.2) { most - rng.below(100) } else { rng.between(-most, most) }

    pose = Estimate { x: 1 << 29, y: 1 << 29, doubt: 0, bearing: headings.from_first_edge(angle) }
    path = Path.new(pose, F32(1 << 25), turn, 4_096)
    ((x, y), exact) = (path.at(path.shape, 1.0), chord(angle, F64(1 << 25), F64(turn)))
    error = (F64(x - pose.x) - exact.x).hypot(F64(y - pose.y) - exact.y)
    expect error < F64(4_096 / pieces_per_tick) / 8.0
  }
}

// The claims on `check_maneuver` stop at the estimate's floats. These tests cover what they leave.

test "every bearing's rough direction is as close as 32 bits allow" {
  var worst = 0.0
  for bearing in 0..full_turn {
    (cos, sin) = rough_direction(bearing)
    exact = (F64(bearing - 2_812) / 1_000.0).to_radians()
    worst = max(worst, max((F64(cos) - exact.cos()).abs(), (F64(sin) - exact.sin()).abs()))
  }

  expect worst < 1.5e-7
}

// Says whether a place is in the padded box of a chord. The scale is in ticks to a millimeter.
fn Place.is_near(self, chord: Chord, padding: Int, scale: F64) -> Bool {
  [(@x, chord.from_x, chord.to_x), (@y, chord.from_y, chord.to_y)].all(((at, a, b)) => {
    F64(min(a, b) - padding) <= at * scale < F64(max(a, b) + padding + 1)
  })
}

fn Chord.at(x: Position, y: Position) -> Chord { Chord { from_x: x, from_y: y, to_x: x, to_y: y } }

// Expects the true path to be in the boxes of the stretch that ends after `left` pieces. So that
// no verdict changes, they also have to hold the boxes that following each piece would test.
fn expect_stretch_holds_path(path: Path, left: Int, start: Place, move: Move, scale: F64) {
  (xs, ys) = path.ends(path.shares(left, stretch_pieces))
  stretch = Chord { from_x: xs.from[0], from_y: ys.from[0], to_x: xs.to[0], to_y: ys.to[0] }
  count = min(left, stretch_pieces)
  (distance, turn) = distance_and_turn(move)
  bulge = (F64(distance) * radians(F64(turn))).abs() / F64(8 * path.pieces * path.pieces)
  for back in 0..count {
    ((from_x, from_y), (to_x, to_y)) =
      (path.near(stretch, count, back + 1), path.near(stretch, count, back))
    end = place_along(start, move, F64(left - back) / F64(path.pieces))
    expect end.is_near(Chord.at(to_x, to_y), path.near_doubt(), scale)
    inner = List.filled_by(5, quarter => {
      place_along(start, move, (F64(left - back) - F64(quarter) / 4.0) / F64(path.pieces))
    })

    padded = [inner[0], inner[4]].flat_map(at => {
      [-bulge, bulge].map(by => Place { ..at, x: at.x + by, y: at.y + by })
    })

    for place in inner + padded {
      expect place.is_near(stretch, path.stretch_padding(), scale)
      expect place.is_near(Chord { from_x, from_y, to_x, to_y }, path.piece_padding(), scale)
    }
  }
}

test "the boxes that are tested hold the true path, over many moves and far from the origin" (
  seed: u32,
) {
  var rng = random.new(seed)
  size = any_cell_size(edit rng)
  (map, scale) = (map_with(size, []), 16_384.0 / F64(size))
  for _ in 0..10 {
    start = Pose {
      x: rng.between(4_000 * size, 61_000 * size),
      y: rng.between(4_000 * size, 61_000 * size),
      angle: awkward_angle(edit rng, full_turn),
    }

    var pose = map.first_estimate(start) else panic("it's on the largest floor")
    var place = Place { x: F64(start.x), y: F64(start.y), degrees: F64(start.angle) / 1_000.0 }
    for _ in 0..12 {
      distance = rng.between(1, size * [1, 4, 20, 60, 3_000][rng.below(5)]) * [-1, 1][rng.below(2)]
      most = if rng.chance(0.3) { 0 } else { full_turn / rng.between(1, 20) }
      turn = awkward_angle(edit rng, most).clamp(-most, most)
      path = map.path_from(pose, distance, turn) else break
      move = Move.curve(distance, turn)
      expect path.pieces == Pieces.of(ExactPose.of(start), distance, turn, size).count
      expect_stretch_holds_path(path, path.pieces, place, move, scale)
      expect_stretch_holds_path(path, rng.between(1, path.pieces), place, move, scale)

      (x, y) = path.at(path.shape, path.share_of(i32(path.pieces)))
      bearing = (pose.bearing + turn).floor_mod(full_turn)
      (pose, place) = (Estimate { x, y, doubt: path.doubt, bearing }, place_along(place, move, 1.0))
      expect place.is_near(Chord.at(x, y), pose.doubt, scale)
    }
  }
}

test "a piece's estimated headings include the true one, even at a heading's very edge" (
  seed: u32,
) {
  var rng = random.new(seed)
  for _ in 0..2_000 {
    turn = rng.between(-full_turn, full_turn)
    pieces = rng.between(max(turn.abs().ceil_div(2_812), 1), [129, 6_400][rng.below(2)])
    done = rng.between(0, pieces)

    // In units of 1 / (2 * pieces), from heading 0's edge, a full turn back. The bearing puts this
    // within half an angle of some heading's edge.
    bearing =
      (rng.below(64) * heading_step - (turn * done).floor_div(pieces) - 1).floor_mod(full_turn)
    exact = (2 * (bearing + full_turn) + 1) * pieces + 2 * turn * done
    heading = exact / (2 * pieces * heading_step)

    path = Path.new(Estimate { x: 0, y: 0, doubt: 0, bearing }, 1_000.0, turn, pieces)
    share = path.share_of(i32(done))
    range = path.swept_between(share, share)
    expect range.first <= heading <= range.last and range.last <= range.first + 1
    expect path.sure_heading(share)
      == if range.first == range.last { u64(1) << (heading % 64) } else { 0 }
  }
}

test "a drive of thousands of cells is stopped by one of them, estimated or not" {
  var cells = List.filled(3_400 * 12, u64.max_value())
  column = each(1_000, 3_150, 3_300)
  cells[5 * 3_400 + column] = 0
  map = TurnMap.of_cells(25, packed(cells, 3_400))
  start = Pose { x: 210, y: 137, angle: 0 }
  expect map.check_maneuver(start, [:drive(25 * column - 211)]) == :clear
  expect map.check_maneuver(start, [:drive(25 * column - 210)]) == :blocked(0)
  expect map.check_maneuver(start, [:drive(25 * column + 500)]) == :blocked(0)
  expect map.check_maneuver(Pose { ..start, y: 162 }, [:drive(25 * column + 500)]) == :clear
}

test "a position's cell is found without dividing" (cell_size: CellSize, cell: u16) {
  map = map_with(cell_size, [])
  for edge in [Int(cell) * cell_size, 65_535 * cell_size] {
    expect map.cell_holding(edge) == edge / cell_size
    expect map.ticks(u32(max(edge - 1, 0))) == (max(edge - 1, 0) << 14) / cell_size
    expect map.cell_holding(edge - 1) == edge / cell_size - 1
  }
}

// Turning around.

test "half a turn goes to whichever side is clear" {
  pose = Pose { x: 50, y: 50, angle: 0 }
  left_half = (u64(1) << 33) - 1
  expect map_with(100, []).turnaround(pose) == half_turn
  expect map_with(100, [(0, 0, left_half)]).turnaround(pose) == half_turn
  expect map_with(100, [(0, 0, left_half.rotate_left(32))]).turnaround(pose) == -half_turn
  expect map_with(100, [(0, 0, left_half >> 1)]).turnaround(pose) is none
  expect map_with(100, [(0, 0, ~u64(1))]).turnaround(pose) is none
}

test "the way out of a corridor is forward or in reverse, whichever leads to the room" {
  map = TurnMap(corridor_and_room(), power_chair())
  (angle, way) = each((0, 1), (half_turn, -1))
  start = Pose { x: 2_000, y: 1_500, angle }
  found = map.find_turnaround(start, 5_000) else panic("the room is in reach")
  length = found.distance * way
  expect 2_000 < length < 2_800
  expect map.turnaround(Pose { ..start, x: 2_000 + length }) == found.turn
  for shorter in 0..=length - 12 {
    expect map.turnaround(Pose { ..start, x: 2_000 + shorter }) is none
  }

  expect map.find_turnaround(start, length) == found
  for reach in length - 12..length {
    expect map.find_turnaround(start, reach)
      == map.turnaround(Pose { ..start, x: 2_000 + reach })
        .map(turn => { Turnaround { distance: reach * way, turn } })
  }
}

test "a drive of just the reach counts as a stop, where no nearer one works" {
  map = TurnMap(corridor_and_room(), example_chair())
  (angle, way) = each((0, 1), (half_turn, -1))
  start = Pose { x: 2_000, y: 1_500, angle }
  expect map.find_turnaround(start, 2_603) == turning_left(2_603 * way)
  expect map.find_turnaround(start, 2_603, run_on: 100) == turning_left(2_603 * way)
  expect map.find_turnaround(start, 2_600) == turning_left(2_600 * way)
  expect map.find_turnaround(start, each(2_604, 2_610)) == turning_left(2_604 * way)
  expect map.find_turnaround(start, 2_599) is none
}

test "so does one that's shorter than the first stop" {
  map = TurnMap(corridor_and_room(), example_chair())
  start = Pose { x: 4_595, y: 1_500, angle: 0 }
  expect map.find_turnaround(start, 5) == turning_left(5)
  expect map.find_turnaround(start, 4) is none
}

test "a chair that has room turns around where it is" {
  expect map_with(100, []).find_turnaround(Pose { x: 500, y: 500, angle: 7 }, 0)
    == Turnaround { distance: 0, turn: half_turn }
}

test "the shorter drive wins, and a tie goes forward" {
  map = map_with(100, [(5, 5, u64(1)), (4, 5, u64(1)), (6, 5, u64(1))])
  expect map.find_turnaround(Pose { x: 575, y: 550, angle: 0 }, 500)?.distance == 150
  expect map.find_turnaround(Pose { x: 549, y: 550, angle: 0 }, 500)?.distance == -150

  // From the middle of this cell, it takes two stops to leave it either way.
  odd = map_with(101, [(5, 5, u64(1))])
  expect odd.find_turnaround(Pose { x: 555, y: 555, angle: 0 }, 500)?.distance == 100
}

test "a room behind a closed door is listed, but never driven to" {
  var floor = corridor_and_room()
  floor.fill(159, 40, 1, 40, :blocked)
  map = TurnMap(floor, power_chair())
  start = Pose { x: 2_000, y: 1_500, angle: 0 }
  expect map.find_turnaround(start, (1 << 31) - 1) is none
  expect not map.turnaround_spots(start, 4_000).is_empty()
}

test "nor is one past a corner that lies between two stops" {
  only_diagonal = u64(1) << 8
  start = Pose { x: 451, y: 450, angle: 45_000 }
  tight = [(3, 3, u64(0)), (4, 4, only_diagonal)]
  expect map_with(100, tight).find_turnaround(start, 1_000) is not none
  expect map_with(100, tight + [(5, 4, u64(0))]).find_turnaround(start, 1_000) is none
}

// The chair creeps from row 2 into row 3, and clips this cell between two stops as it does.
test "a search doesn't stall in a large hall that's past such a corner" {
  set_time_limit(30s)
  (columns, clipped) = (65_535, 20_053)
  var cells = List.filled_by(columns * 8, cell => {
    if cell % columns <= clipped { u64(1) } else { u64.max_value() }
  })

  cells[3 * columns + clipped] = 0
  map = TurnMap.of_cells(100, packed(cells, columns))
  start = Pose { x: 25, y: 125, angle: 5 }
  expect map.check_maneuver(start, [:drive(2_005_350)]) == :clear
  expect map.find_turnaround(start, (1 << 31) - 1) is none
}

// Makes a map of 100 by 100 cells, with one that's blocked. Some columns have only one heading, and
// the others have them all.
fn passage(
  cell_size: Int,
  first: Int,
  last: Int,
  heading: Heading,
  blocked: (Int, Int),
) -> TurnMap {
  var cells = List.filled_by(100 * 100, cell => {
    if first <= cell % 100 <= last { u64(1) << heading } else { u64.max_value() }
  })

  cells[100 * blocked.1 + blocked.0] = 0
  TurnMap.of_cells(cell_size, packed(cells, 100))
}

test "giving up on one way doesn't end the search the other way" {
  map = passage(100, 2, 52, 8, (51, 50))
  expect map.find_turnaround(Pose { x: 5_051, y: 5_050, angle: 45_000 }, 10_000)?.distance == -6_900
}

test "a corner that the chair only just misses doesn't end the search at the first refusal" {
  (map, start) = (passage(25, 0, 40, 8, (40, 39)), Pose { x: 7, y: 8, angle: 45_000 })

  // The room starts after 1,440 mm.
  for stop in 1_440..1_752 by 12 {
    expect map.check_maneuver(start, [:drive(stop)]) == :blocked(0)
  }

  expect map.find_turnaround(start, 2_000)?.distance == 1_752
}

test "at the reach too, a tie goes forward, and a nearer stop in reverse comes first" {
  map = lane_of("o-o")
  expect map.find_turnaround(Pose { x: 150, y: 50, angle: 0 }, 49) is none
  expect lane_of("o-o", cell_size: 101).find_turnaround(Pose { x: 151, y: 50, angle: 0 }, 51)
    == turning_left(51)
  expect map.find_turnaround(Pose { x: 149, y: 50, angle: 0 }, 51) == turning_left(-50)
}

test "a turnaround that's found keeps the margin all the way" (seed: u32) {
  var rng = random.new(seed)
  floor = random_floor(edit rng, 60, 60, 60, 12)
  chair = random_chair(edit rng, 700)
  map = TurnMap(floor, chair)
  for _ in 0..20 {
    start = Pose { x: rng.below(3_600), y: rng.below(3_600), angle: rng.below(full_turn) }
    found = map.find_turnaround(start, 3_000) else continue
    place = Place { x: F64(start.x), y: F64(start.y), degrees: F64(start.angle) / 1_000.0 }
    drive = places_along(place, :drive(found.distance), 15)
    for passed in drive + places_along(drive[15], :turn(found.turn), 25) {
      expect plain.keeps_margin(floor, chair, passed.x, passed.y, passed.degrees)
    }
  }
}

test "spots that are equally far are in order of row, and a shorter reach drops the furthest" {
  map = TurnMap(corridor_and_room(), example_chair())
  spots = [(5_512, 1_512), (5_512, 1_487), (5_487, 1_512), (5_487, 1_487)].map(((x, y)) => Pose {
    x,
    y,
    angle: 0,
  })

  (reach, count) = each((19, 4), (18, 3), (17, 1), (16, 0))
  expect map.turnaround_spots(Pose { x: 5_500, y: 1_500, angle: 0 }, reach) == spots[..count]
}

test "the spots are all those within reach, nearest first" (seed: u32) {
  var rng = random.new(seed)
  size = rng.between(60, 90)
  map = TurnMap(random_floor(edit rng, 30, 25, size, 2), random_chair(edit rng, 300))
  near = Pose {
    x: rng.between(-500, 3_000),
    y: rng.between(-500, 3_000),
    angle: rng.below(full_turn),
  }

  reach = rng.below(2_000)
  spots = map.turnaround_spots(near, reach)
  expect spots == map.plain_spots(near, reach)
  expect spots.all(spot => map.turnaround(spot) is not none)
}

test "so are those on a speckled or a cramped map, with cells of any size" (seed: u32) {
  var rng = random.new(seed)
  (size, angle) = (any_cell_size(edit rng), awkward_angle(edit rng, full_turn))
  (columns, rows) = (rng.between(1, 150), rng.between(1, 30))
  map = if rng.chance(0.3) {
    cramped_map(edit rng, size, headings.heading_of(angle))
  } else {
    speckled_map(edit rng, size, columns, rows)
  }

  away = if rng.chance(0.2) { rng.below(1 << 30) } else { 0 }
  pose = awkward_pose(edit rng, map)
  near = Pose { x: pose.x - away, y: pose.y, angle }
  reach = away + rng.below(150 * size) / rng.between(1, 10)
  spots = map.turnaround_spots(near, reach)
  expect spots == map.plain_spots(near, reach)
  expect spots.all(spot => map.turnaround(spot) is not none)
}

// Looks at every cell of the map.
fn TurnMap.plain_spots(self, near: Pose, reach: Reach) -> List<Pose> {
  (size, columns) = (@cell_size, @cells.columns)
  var spots = List<(Int, Pose)>()
  for cell in 0..columns * @cells.rows {
    spot = Pose {
      x: cell % columns * size + size / 2,
      y: cell / columns * size + size / 2,
      angle: near.angle,
    }

    squared = (spot.x - near.x) * (spot.x - near.x) + (spot.y - near.y) * (spot.y - near.y)
    if squared <= reach * reach and (@can_turn(spot, half_turn) or @can_turn(spot, -half_turn)) {
      spots.push((squared, spot))
    }
  }

  spots.sorted_by(pair => pair.0).map(pair => pair.1)
}

test "a search that skips cramped ground finds what trying every stop does" (seed: u32) {
  var rng = random.new(seed)
  (cell_size, angle) = (any_cell_size(edit rng), awkward_angle(edit rng, full_turn))
  map = cramped_map(edit rng, cell_size, headings.heading_of(angle))
  for _ in 0..100 {
    start = Pose { ..awkward_pose(edit rng, map), angle: angle + half_turn * rng.below(2) }
    reach = rng.below(80 * cell_size)
    expect map.find_turnaround(start, reach) == map.plain_find_turnaround(start, reach)
  }
}

test "whoever can drive just their reach and turn around there is given a turnaround" (seed: u32) {
  var rng = random.new(seed)
  (cell_size, angle) = (any_cell_size(edit rng), awkward_angle(edit rng, full_turn))
  map = cramped_map(edit rng, cell_size, headings.heading_of(angle))
  for _ in 0..1_000 {
    start = Pose { ..awkward_pose(edit rng, map), angle: angle + half_turn * rng.below(2) }
    distance = of_any_size(edit rng, 1, 40 * cell_size) * [-1, 1][rng.below(2)]
    turn = [half_turn, -half_turn][rng.below(2)]
    if map.check_maneuver(start, [:drive(distance), :turn(turn)]) is not :clear { continue }
    expect map.find_turnaround(start, distance.abs(), run_on: rng.below(2) * 100) is not none
  }
}

test "a search from far off the floor doesn't overflow" {
  (map, most) = (map_with(65_535, []), (1 << 31) - 1)
  far = each(Int.min_value(), -most, most + 2_000_000, Int.max_value())
  expect map.turnaround_spots(Pose { x: far, y: far, angle: 0 }, most) == []
  expect map.find_turnaround(Pose { x: far, y: far, angle: 0 }, most) is none
  expect map.turnaround_spots(Pose { x: 0, y: 0, angle: 0 }, most).size == 40 * 40
}

// Running on before turning around.

test "a run-on makes the drive longer, forward or in reverse" {
  map = TurnMap(corridor_and_room(), example_chair())
  start = Pose { x: 2_000, y: 1_500, angle: 0 }
  expect map.find_turnaround(start, 5_000, run_on: 100) == turning_left(2_704)
  expect map.find_turnaround(start, 5_000, run_on: 0) == turning_left(2_604)
  expect map.find_turnaround(Pose { ..start, angle: 180_000 }, 5_000, run_on: 100)
    == turning_left(-2_704)
}

test "a run-on stops at the reach" {
  map = TurnMap(corridor_and_room(), example_chair())
  start = Pose { x: 2_000, y: 1_500, angle: 0 }
  expect map.find_turnaround(start, 2_650, run_on: 100) == turning_left(2_650)
  expect map.find_turnaround(start, 2_700, run_on: greatest_reach) == turning_left(2_700)
  expect map.find_turnaround(start, 2_604, run_on: 100) == turning_left(2_604)
  expect map.find_turnaround(start, 2_500, run_on: 100) is none
}

test "a run-on that's a millimeter too long for the room is halved" {
  map = TurnMap(corridor_and_room(), example_chair())
  start = Pose { x: 2_000, y: 1_500, angle: 0 }
  expect map.find_turnaround(start, 5_000, run_on: 1_620) == turning_left(4_224)
  expect map.find_turnaround(start, 5_000, run_on: 1_621) == turning_left(3_414)
}

test "the side is chosen where the longer drive ends" {
  map = TurnMap(corridor_and_room(), example_chair())
  start = Pose { x: 2_000, y: 1_560, angle: 0 }
  expect map.find_turnaround(start, 5_000) == turning_right(2_556)
  expect map.find_turnaround(start, 5_000, run_on: 50) == turning_right(2_606)
  expect map.find_turnaround(start, 5_000, run_on: 300) == turning_left(2_856)
}

test "a run-on doesn't move a chair that has room, or one that isn't clear" {
  map = TurnMap(corridor_and_room(), example_chair())
  expect map.find_turnaround(Pose { x: 5_500, y: 1_500, angle: 0 }, 5_000, run_on: 100)
    == turning_left(0)
  expect map.find_turnaround(Pose { x: 2_000, y: 1_100, angle: 0 }, 5_000, run_on: 100) is none
}

test "a run-on is measured along the drive" {
  map = TurnMap(open_floor(160, 160, 25), example_chair())
  expect map.find_turnaround(Pose { x: 600, y: 600, angle: 45_000 }, 5_000, run_on: 150)
    == turning_left(402)
}

test "the way to go is settled before the run-on is added" {
  var floor = open_floor(400, 120, 25)
  for row in [0, 80] { floor.fill(120, row, 160, 40, :blocked) }
  map = TurnMap(floor, example_chair())
  expect map.find_turnaround(Pose { x: 4_800, y: 1_500, angle: 0 }, 5_000, run_on: 200)
    == turning_left(-2_612)
  expect map.find_turnaround(Pose { x: 5_000, y: 1_500, angle: 0 }, 5_000, run_on: 200)
    == turning_left(2_804)
}

test "a run-on is halved until it ends with room to turn, and passes nothing that's blocked" {
  (angle, way) = each((0, 1), (half_turn, -1))
  start = Pose { x: 50, y: 50, angle }
  for (cells, extra) in [
    ("-ooooooooo", 800),
    ("-o-------o", 800),
    ("-ooooooo--", 400),
    ("-oooooo", 400),
    ("-ooo#ooooo", 200),
    ("-o--------", 50),
  ] {
    expect lane_of(cells).find_turnaround(start, 5_000, run_on: 800)
      == turning_left((50 + extra) * way)
  }

  // It's what fits within the reach that's halved.
  expect lane_of("-ooooo--").find_turnaround(start, 650, run_on: 800) == turning_left(350 * way)
}

test "with room for a millimeter or for nothing, that's what any run-on comes to" {
  (start, run_on) = (Pose { x: 0, y: 0, angle: 0 }, each(1, 100, greatest_reach))
  expect lane_of("-oo-", cell_size: 1).find_turnaround(start, greatest_reach, run_on)
    == turning_left(2)
  expect lane_of("-o--", cell_size: 1).find_turnaround(start, greatest_reach, run_on)
    == turning_left(1)
}

// Works from the ticket's words and rules 4 and 5, and asks only whether a maneuver is clear.
fn TurnMap.plain_run_on(self, start: Pose, reach: Reach, run_on: Reach) -> Turnaround? {
  shortest = (try @plain_find_turnaround(start, reach)).distance
  var length = if shortest == 0 { 0 } else { min(shortest.abs() + run_on, reach) }
  loop {
    distance = if shortest < 0 { -length } else { length }
    for turn in [180_000, -180_000] {
      if @follow_maneuver(start, [:drive(distance), :turn(turn)]) is :clear {
        return Turnaround { distance, turn }
      }
    }

    length = (shortest.abs() + length) / 2
  }
}

test "a run-on is what a plain version makes it, on cramped or speckled maps" (seed: u32) {
  var rng = random.new(seed)
  (cell_size, angle) = (any_cell_size(edit rng), awkward_angle(edit rng, full_turn))
  map = if rng.chance(0.5) {
    cramped_map(edit rng, cell_size, headings.heading_of(angle))
  } else {
    speckled_map(edit rng, cell_size, 40, 40)
  }

  for _ in 0..100 {
    start = Pose { ..awkward_pose(edit rng, map), angle: angle + half_turn * rng.below(2) }
    reach = if rng.chance(0.2) { greatest_reach } else { rng.below(80 * cell_size) }
    run_on = if rng.chance(0.2) { greatest_reach } else { of_any_size(edit rng, 1, 80 * cell_size) }
    expect map.find_turnaround(start, reach, run_on) == map.plain_run_on(start, reach, run_on)
  }
}

test "a turnaround with a run-on keeps the margin all the way" (seed: u32) {
  var rng = random.new(seed)
  floor = random_floor(edit rng, 60, 60, 60, 12)
  chair = random_chair(edit rng, 700)
  map = TurnMap(floor, chair)
  for _ in 0..20 {
    start = Pose { x: rng.below(3_600), y: rng.below(3_600), angle: rng.below(full_turn) }
    found = map.find_turnaround(start, 3_000, of_any_size(edit rng, 1, 3_000)) else continue
    if found.distance == 0 { continue }
    place = Place { x: F64(start.x), y: F64(start.y), degrees: F64(start.angle) / 1_000.0 }
    drive = places_along(place, :drive(found.distance), 15)
    for passed in drive + places_along(drive[15], :turn(found.turn), 25) {
      expect plain.keeps_margin(floor, chair, passed.x, passed.y, passed.degrees)
    }
  }
}

test "at a side opening, any run-on of 20 mm or more lets the chair stop 20 mm short" {
  // The hallway is 1 m wide, and the opening 1.4 m.
  var floor = Floor(320, 120, 25)
  floor.fill(0, 0, 320, 40, :free)
  floor.fill(160, 40, 56, 80, :free)
  map = TurnMap(floor, example_chair())
  start = Pose { x: 2_000, y: 560, angle: 0 }
  for run_on in 0..3_000 by 20 {
    found = map.find_turnaround(start, 5_000, run_on) else panic("the opening is in reach")
    expect map.check_maneuver(start, [:drive(found.distance - 20), :turn(found.turn)])
      == if run_on == 0 { :blocked(1) } else { :clear }
  }
}
