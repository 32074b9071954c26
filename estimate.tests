import random
import ./samples { packed }

fn awkward_move(edit rng: random.Rng, cell_size: Int) -> Move {
  cells = rng.between(-60, 60) / rng.between(1, 12)
  distance = cells * cell_size + (if rng.chance(0.5) { 0 } else { rng.below(cell_size) })
  turn = awkward_angle(edit rng, if rng.chance(0.1) { 800_000 } else { half_turn })
  match rng.below(5) {
    0 => :turn(turn)
    1 | 2 => :drive(distance)
    else => :curve(distance, turn)
  }
}

test "an estimate is the verdict of following every piece, and there usually is one" (seed: u32) {
  var rng = random.new(seed), estimates = 0
  (cell_size, columns, rows) = (any_cell_size(edit rng), rng.between(1, 90), rng.between(1, 90))
  map = speckled_map(edit rng, cell_size, columns, rows)
  for _ in 0..300 {
    start = awkward_pose(edit rng, map)
    moves =
      List.filled_by(rng.below(11) / rng.between(1, 3), _ => awkward_move(edit rng, map.cell_size))
    expect map.check_maneuver(start, moves) == map.follow_maneuver(start, moves)
    at_start = map.headings_at(start.x, start.y)
    estimates += Int(
      not map.is_clear(start) or map.estimate_maneuver(start, at_start, moves) is not none
    )
  }

  expect estimates > 150
}

test "a path's end is estimated well within its doubt" (seed: u32) {
  var rng = random.new(seed)
  for _ in 0..200 {
    angle = awkward_angle(edit rng, full_turn).floor_mod(full_turn)
    most = half_turn * rng.between(1, 2)
    turn = if rng.chance(0.2) { most - rng.below(100) } else { rng.between(-most, most) }

    pose = Estimate { x: 1 << 29, y: 1 << 29, doubt: 0, bearing: headings.from_first_edge(angle) }
    path = Path.new(pose, F32(1 << 25), turn, 4_096)
    ((x, y), exact) = (path.at(path.shape, 1.0), chord(angle, F64(1 << 25), F64(turn)))
    error = (F64(x - pose.x) - exact.x).hypot(F64(y - pose.y) - exact.y)
    expect error < F64(4_096 / pieces_per_tick) / 8.0
  }
}

// The claims on `check_maneuver` stop at the estimate's floats. These tests cover what they leave.

test "every bearing's rough direction is as close as 32 bits allow" {
  var worst = 0.0
  for bearing in 0..full_turn {
    (cos, sin) = rough_direction(bearing)
    exact = (F64(bearing - 2_812) / 1_000.0).to_radians()
    worst = max(worst, max((F64(cos) - exact.cos()).abs(), (F64(sin) - exact.sin()).abs()))
  }

  expect worst < 1.5e-7
}

// Says whether a place is in the padded box of a chord. The scale is in ticks to a millimeter.
fn Place.is_near(self, chord: Chord, padding: Int, scale: F64) -> Bool {
  [(@x, chord.from_x, chord.to_x), (@y, chord.from_y, chord.to_y)].all(((at, a, b)) => {
    F64(min(a, b) - padding) <= at * scale < F64(max(a, b) + padding + 1)
  })
}

fn Chord.at(x: Position, y: Position) -> Chord { Chord { from_x: x, from_y: y, to_x: x, to_y: y } }

// Expects the true path to be in the boxes of the stretch that ends after `left` pieces. So that
// no verdict changes, they also have to hold the boxes that following each piece would test.
fn expect_stretch_holds_path(path: Path, left: Int, start: Place, move: Move, scale: F64) {
  (xs, ys) = path.ends(path.shares(left, stretch_pieces))
  stretch = Chord { from_x: xs.from[0], from_y: ys.from[0], to_x: xs.to[0], to_y: ys.to[0] }
  count = min(left, stretch_pieces)
  (distance, turn) = distance_and_turn(move)
  bulge = (F64(distance) * radians(F64(turn))).abs() / F64(8 * path.pieces * path.pieces)
  for back in 0..count {
    ((from_x, from_y), (to_x, to_y)) =
      (path.near(stretch, count, back + 1), path.near(stretch, count, back))
    end = place_along(start, move, F64(left - back) / F64(path.pieces))
    expect end.is_near(Chord.at(to_x, to_y), path.near_doubt(), scale)
    inner = List.filled_by(5, quarter => {
      place_along(start, move, (F64(left - back) - F64(quarter) / 4.0) / F64(path.pieces))
    })

    padded = [inner[0], inner[4]].flat_map(at => {
      [-bulge, bulge].map(by => Place { ..at, x: at.x + by, y: at.y + by })
    })

    for place in inner + padded {
      expect place.is_near(stretch, path.stretch_padding(), scale)
      expect place.is_near(Chord { from_x, from_y, to_x, to_y }, path.piece_padding(), scale)
    }
  }
}

test "the boxes that are tested hold the true path, over many moves and far from the origin" (
  seed: u32,
) {
  var rng = random.new(seed)
  size = any_cell_size(edit rng)
  (map, scale) = (map_with(size, []), 16_384.0 / F64(size))
  for _ in 0..10 {
    start = Pose {
      x: rng.between(4_000 * size, 61_000 * size),
      y: rng.between(4_000 * size, 61_000 * size),
      angle: awkward_angle(edit rng, full_turn),
    }

    var pose = map.first_estimate(start) else panic("it's on the largest floor")
    var place = Place { x: F64(start.x), y: F64(start.y), degrees: F64(start.angle) / 1_000.0 }
    for _ in 0..12 {
      distance = rng.between(1, size * [1, 4, 20, 60, 3_000][rng.below(5)]) * [-1, 1][rng.below(2)]
      most = if rng.chance(0.3) { 0 } else { full_turn / rng.between(1, 20) }
      turn = awkward_angle(edit rng, most).clamp(-most, most)
      path = map.path_from(pose, distance, turn) else break
      move = Move.curve(distance, turn)
      expect path.pieces == Pieces.of(ExactPose.of(start), distance, turn, size).count
      expect_stretch_holds_path(path, path.pieces, place, move, scale)
      expect_stretch_holds_path(path, rng.between(1, path.pieces), place, move, scale)

      (x, y) = path.at(path.shape, path.share_of(i32(path.pieces)))
      bearing = (pose.bearing + turn).floor_mod(full_turn)
      (pose, place) = (Estimate { x, y, doubt: path.doubt, bearing }, place_along(place, move, 1.0))
      expect place.is_near(Chord.at(x, y), pose.doubt, scale)
    }
  }
}

test "a piece's estimated headings include the true one, even at a heading's very edge" (
  seed: u32,
) {
  var rng = random.new(seed)
  for _ in 0..2_000 {
    turn = rng.between(-full_turn, full_turn)
    pieces = rng.between(max(turn.abs().ceil_div(2_812), 1), [129, 6_400][rng.below(2)])
    done = rng.between(0, pieces)

    // In units of 1 / (2 * pieces), from heading 0's edge, a full turn back. The bearing puts this
    // within half an angle of some heading's edge.
    bearing =
      (rng.below(64) * heading_step - (turn * done).floor_div(pieces) - 1).floor_mod(full_turn)
    exact = (2 * (bearing + full_turn) + 1) * pieces + 2 * turn * done
    heading = exact / (2 * pieces * heading_step)

    path = Path.new(Estimate { x: 0, y: 0, doubt: 0, bearing }, 1_000.0, turn, pieces)
    share = path.share_of(i32(done))
    range = path.swept_between(share, share)
    expect range.first <= heading <= range.last and range.last <= range.first + 1
    expect path.sure_heading(share)
      == if range.first == range.last { u64(1) << (heading % 64) } else { 0 }
  }
}

test "a drive of thousands of cells is stopped by one of them, estimated or not" {
  var cells = List.filled(3_400 * 12, u64.max_value())
  column = each(1_000, 3_150, 3_300)
  cells[5 * 3_400 + column] = 0
  map = TurnMap.of_cells(25, packed(cells, 3_400))
  start = Pose { x: 210, y: 137, angle: 0 }
  expect map.check_maneuver(start, [:drive(25 * column - 211)]) == :clear
  expect map.check_maneuver(start, [:drive(25 * column - 210)]) == :blocked(0)
  expect map.check_maneuver(start, [:drive(25 * column + 500)]) == :blocked(0)
  expect map.check_maneuver(Pose { ..start, y: 162 }, [:drive(25 * column + 500)]) == :clear
}
