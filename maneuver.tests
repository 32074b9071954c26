import random
import ./plain
import ./samples { corridor_and_room, open_floor, random_chair, random_floor, rounded }
import ./test/support/chairs { example_chair, power_chair }

test "the chair has to reach the room before it turns around" {
  map = TurnMap(corridor_and_room(), power_chair())
  start = Pose { x: 2_000, y: 1_500, angle: 0 }
  expect map.check_maneuver(start, []) == :clear
  expect map.check_maneuver(start, [:drive(3_500), :turn(half_turn), :drive(3_500)]) == :clear
  expect map.check_maneuver(start, [:drive(1_000), :turn(half_turn)]) == :blocked(1)
  expect map.check_maneuver(start, [:drive(-1_500)]) == :clear
  expect map.check_maneuver(start, [:drive(-1_700)]) == :blocked(0)
  expect map.check_maneuver(Pose { ..start, angle: 90_000 }, []) == :start_blocked
}

test "a chair that goes a hair too far can only back away on a map with a smaller margin" {
  map = TurnMap(corridor_and_room(), example_chair())
  stranded = Pose { x: 6_250, y: 1_500, angle: 0 }
  expect map.is_clear(Pose { ..stranded, x: 6_249 })
  expect map.check_maneuver(stranded, [:drive(-100)]) == :start_blocked

  bare = TurnMap(corridor_and_room(), example_chair(margin: 0))
  expect bare.check_maneuver(stranded, [:drive(-100)]) == :clear
  expect map.is_clear(Pose { ..stranded, x: 6_150 })
}

test "a chair that turns a hair past its limit can't turn back, even with no margin" {
  map = TurnMap(corridor_and_room(), example_chair())
  stranded = Pose { x: 2_000, y: 1_500, angle: 19_688 }
  expect map.is_clear(Pose { ..stranded, angle: 19_687 })
  expect map.check_maneuver(stranded, [:turn(-19_688)]) == :start_blocked
  expect map.find_turnaround(stranded, 5_000) is none
  expect map.plan_turn(stranded, 0, 5_000, 6, true) == :start_blocked

  bare = TurnMap(corridor_and_room(), example_chair(margin: 0))
  expect bare.check_maneuver(stranded, [:turn(-19_688)]) == :start_blocked
}

test "no margin is small enough if a cell under the chair isn't free" {
  var floor = corridor_and_room()
  floor.set(277, 60, each(Ground.blocked, Ground.unknown))
  bare = TurnMap(floor, example_chair(margin: 0))
  expect bare.check_maneuver(Pose { x: 6_250, y: 1_500, angle: 0 }, [:drive(-100)])
    == :start_blocked
}

test "a drive is refused if it goes through a post, though both ends are clear" {
  var floor = open_floor(200, 60, 25)
  floor.set(100, 30, :blocked)
  map = TurnMap(floor, power_chair())
  start = Pose { x: 1_000, y: 750, angle: 0 }
  expect map.is_clear(Pose { ..start, x: 4_000 })
  expect map.check_maneuver(start, [:drive(3_000)]) == :blocked(0)
}

test "a path that clips a cell's corner by a millimeter is refused" {
  map = map_with(100, [(5, 4, 0)])
  along = each(0..50)
  expect map.check_maneuver(Pose { x: 301 + along, y: 300 + along, angle: 45_000 }, [:drive(500)])
    == :blocked(0)
}

test "part of a drive that only just misses a corner can be refused, though the whole is approved" {
  (map, start) = (map_with(25, [(20, 19, 0)]), Pose { x: 7, y: 8, angle: 45_000 })
  expect map.check_maneuver(start, [:drive(1_007)]) == :clear
  expect map.check_maneuver(start, [:drive(800)]) == :blocked(0)

  // This is where the chair is after 400 mm.
  expect map.check_maneuver(Pose { ..start, x: 290, y: 291 }, [:drive(607)]) == :blocked(0)
}

test "a curve that only bulges into a blocked cell is refused" {
  // It's one piece, which starts and ends 29 mm below row 6 and rises 30 mm in between.
  start = Pose { x: 10_000, y: 59_971, angle: 1_400 }
  expect map_with(10_000, []).check_maneuver(start, [:curve(5_000, -2_800)]) == :clear
  expect map_with(10_000, [(1, 6, 0)]).check_maneuver(start, [:curve(5_000, -2_800)]) == :blocked(0)
}

test "a curve is refused if a stretch of it bulges into a blocked cell in the next row of quads" {
  // Its seven pieces start and end 100 mm below row 12, and rise 145 mm in between.
  start = Pose { x: 10_200, y: 11_900, angle: 9_500 }
  expect map_with(1_000, []).check_maneuver(start, [:curve(3_500, -19_000)]) == :clear
  expect map_with(1_000, [(11, 12, 0)]).check_maneuver(start, [:curve(3_500, -19_000)])
    == :blocked(0)
}

test "a tight curve needs every heading that it passes" {
  map = map_with(1_000, [(5, 5, ~(u64(1) << each(1..64)))])
  start = Pose { x: 5_500, y: 5_500, angle: 0 }
  expect map.check_maneuver(start, [:curve(10, each(-359_000, 359_000))]) == :blocked(0)
}

test "a turn after a drive needs its headings where the drive ends, also past zero" {
  map = map_with(100, [(15, 5, ~(u64(1) << 1))])
  start = Pose { x: 550, y: 550, angle: 0 }
  expect map.check_maneuver(start, [:drive(1_000), :turn(-20_000), :turn(22_812)]) == :clear
  expect map.check_maneuver(start, [:drive(1_000), :turn(-20_000), :turn(22_813)]) == :blocked(2)
  expect map.check_maneuver(start, [:drive(1_000), :turn(-351_562)]) == :clear
  expect map.check_maneuver(start, [:drive(1_000), :turn(-351_563)]) == :blocked(1)
  expect map.check_maneuver(start, [:drive(1_100), :turn(-351_563)]) == :clear
}

test "a curve of a lap and a half stays on its own circle, and ends across from its start" {
  // The circle's radius is 500 mm, and its top is in row 20.
  start = Pose { x: 2_050, y: 1_050, angle: 0 }
  curve = Move.curve(4_712, 540_000)
  expect map_with(100, [(20, 20, 0)]).check_maneuver(start, [curve]) == :blocked(0)
  expect map_with(100, [(20, 19, 0), (20, 21, 0)]).check_maneuver(start, [curve]) == :clear
  expect map_with(100, [(11, 20, 0)]).check_maneuver(start, [curve, :drive(800)]) == :clear
  expect map_with(100, [(11, 20, 0)]).check_maneuver(start, [curve, :drive(900)]) == :blocked(1)
}

test "a drive along an axis stays in its own row or column" {
  map = map_with(100, [(19, 15, 0), (19, 25, 0), (15, 19, 0), (25, 19, 0)])
  start = Pose { x: 2_000, y: 2_000, angle: each(0, 90_000, 180_000, 270_000) }
  expect map.check_maneuver(start, [:drive(1_000), :drive(-2_000)]) == :clear
}

test "the longest moves end quickly" {
  map = map_with(100, [])
  start = Pose { x: 2_000, y: 2_000, angle: each(0, Int.min_value(), Int.max_value()) }
  most = each(-1, 1) * ((1 << 31) - 1)
  expect map.check_maneuver(start, [:turn(most), :curve(1_000_000, most)]) == :clear
  expect map.check_maneuver(start, [:drive(most)]) == :blocked(0)
  expect map.check_maneuver(start, [:curve(most, each(1, most))]) == :blocked(0)
}

fn Place.pose(self, dx: F64 = 0.0, dy: F64 = 0.0, degrees: F64 = 0.0) -> Pose {
  Pose {
    x: rounded((@x + dx).floor()),
    y: rounded((@y + dy).floor()),
    angle: rounded((@degrees + degrees) * 1_000.0),
  }
}

fn random_move(edit rng: random.Rng) -> Move {
  distance = rng.between(-700, 700) / (if rng.chance(0.2) { 50 } else { 1 })
  turn = rng.between(-100_000, 100_000) * (if rng.chance(0.2) { 8 } else { 1 })
  match rng.below(3) {
    0 => :drive(distance)
    1 => :turn(turn)
    else => :curve(distance, turn)
  }
}

fn is_near_trouble(map: TurnMap, place: Place) -> Bool {
  reach = 0.5 * F64(map.cell_size) + 2.0
  [-reach, reach].any(dx => [-reach, reach].any(dy => {
    [-2.8, 0.0, 2.8].any(degrees => not map.is_clear(place.pose(dx, dy, degrees)))
  }))
}

test "a maneuver is followed as a plain version follows it" (seed: u32) {
  var rng = random.new(seed)
  floor = random_floor(edit rng, 60, 60, 60, rng.below(8))
  chair = random_chair(edit rng, 600)
  map = TurnMap(floor, chair)
  for _ in 0..20 {
    start = Pose {
      x: rng.between(600, 3_000),
      y: rng.between(600, 3_000),
      angle: rng.below(full_turn),
    }

    moves = List.filled_by(3, _ => random_move(edit rng))
    verdict = map.check_maneuver(start, moves)
    if verdict is :start_blocked { continue }

    var place = Place { x: F64(start.x), y: F64(start.y), degrees: F64(start.angle) / 1_000.0 }
    for index, move in moves {
      places = places_along(place, move, 400)

      // A refusal needs a pose that isn't clear, within about half a cell and half a heading.
      if verdict == :blocked(index) {
        expect places.any(near => is_near_trouble(map, near))
        break
      }

      for i, passed in places {
        if i % 16 == 0 {
          expect plain.keeps_margin(floor, chair, passed.x, passed.y, passed.degrees)
        }

        expect map.is_clear(passed.pose(1e-6, 1e-6))
      }

      place = places[400]
    }
  }
}
