import random
import ./plain
import ./samples { corridor_and_room, of_any_size, packed, random_chair, random_floor }
import ./test/support/chairs { example_chair, power_chair }

test "half a turn goes to whichever side is clear" {
  pose = Pose { x: 50, y: 50, angle: 0 }
  left_half = (u64(1) << 33) - 1
  expect map_with(100, []).turnaround(pose) == half_turn
  expect map_with(100, [(0, 0, left_half)]).turnaround(pose) == half_turn
  expect map_with(100, [(0, 0, left_half.rotate_left(32))]).turnaround(pose) == -half_turn
  expect map_with(100, [(0, 0, left_half >> 1)]).turnaround(pose) is none
  expect map_with(100, [(0, 0, ~u64(1))]).turnaround(pose) is none
}

test "the way out of a corridor is forward or in reverse, whichever leads to the room" {
  map = TurnMap(corridor_and_room(), power_chair())
  (angle, way) = each((0, 1), (half_turn, -1))
  start = Pose { x: 2_000, y: 1_500, angle }
  found = map.find_turnaround(start, 5_000) else panic("the room is in reach")
  length = found.distance * way
  expect 2_000 < length < 2_800
  expect map.turnaround(Pose { ..start, x: 2_000 + length }) == found.turn
  for shorter in 0..=length - 12 {
    expect map.turnaround(Pose { ..start, x: 2_000 + shorter }) is none
  }

  expect map.find_turnaround(start, length) == found
  for reach in length - 12..length {
    expect map.find_turnaround(start, reach)
      == map.turnaround(Pose { ..start, x: 2_000 + reach })
        .map(turn => { Turnaround { distance: reach * way, turn } })
  }
}

test "a drive of just the reach counts as a stop, where no nearer one works" {
  map = TurnMap(corridor_and_room(), example_chair())
  (angle, way) = each((0, 1), (half_turn, -1))
  start = Pose { x: 2_000, y: 1_500, angle }
  expect map.find_turnaround(start, 2_603) == turning_left(2_603 * way)
  expect map.find_turnaround(start, 2_603, run_on: 100) == turning_left(2_603 * way)
  expect map.find_turnaround(start, 2_600) == turning_left(2_600 * way)
  expect map.find_turnaround(start, each(2_604, 2_610)) == turning_left(2_604 * way)
  expect map.find_turnaround(start, 2_599) is none
}

test "a drive of just the reach counts as a stop, even if it's shorter than the first one" {
  map = TurnMap(corridor_and_room(), example_chair())
  start = Pose { x: 4_595, y: 1_500, angle: 0 }
  expect map.find_turnaround(start, 5) == turning_left(5)
  expect map.find_turnaround(start, 4) is none
}

test "a chair that has room turns around where it is" {
  expect map_with(100, []).find_turnaround(Pose { x: 500, y: 500, angle: 7 }, 0)
    == Turnaround { distance: 0, turn: half_turn }
}

test "the turnaround with the shorter drive wins, and a tie goes forward" {
  map = map_with(100, [(5, 5, u64(1)), (4, 5, u64(1)), (6, 5, u64(1))])
  expect map.find_turnaround(Pose { x: 575, y: 550, angle: 0 }, 500)?.distance == 150
  expect map.find_turnaround(Pose { x: 549, y: 550, angle: 0 }, 500)?.distance == -150

  // From the middle of this cell, it takes two stops to leave it either way.
  odd = map_with(101, [(5, 5, u64(1))])
  expect odd.find_turnaround(Pose { x: 555, y: 555, angle: 0 }, 500)?.distance == 100
}

test "a room behind a closed door is listed, but never driven to" {
  var floor = corridor_and_room()
  floor.fill(159, 40, 1, 40, :blocked)
  map = TurnMap(floor, power_chair())
  start = Pose { x: 2_000, y: 1_500, angle: 0 }
  expect map.find_turnaround(start, (1 << 31) - 1) is none
  expect not map.turnaround_spots(start, 4_000).is_empty()
}

test "no turnaround is given past a corner that lies between two stops" {
  only_diagonal = u64(1) << 8
  start = Pose { x: 451, y: 450, angle: 45_000 }
  tight = [(3, 3, u64(0)), (4, 4, only_diagonal)]
  expect map_with(100, tight).find_turnaround(start, 1_000) is not none
  expect map_with(100, tight + [(5, 4, u64(0))]).find_turnaround(start, 1_000) is none
}

// The chair creeps from row 2 into row 3, and clips this cell between two stops as it does.
test "a search doesn't stall in a large hall that's past a corner between two stops" {
  set_time_limit(30s)
  (columns, clipped) = (65_535, 20_053)
  var cells = List.filled_by(columns * 8, cell => {
    if cell % columns <= clipped { u64(1) } else { u64.max_value() }
  })

  cells[3 * columns + clipped] = 0
  map = TurnMap.of_cells(100, packed(cells, columns))
  start = Pose { x: 25, y: 125, angle: 5 }
  expect map.check_maneuver(start, [:drive(2_005_350)]) == :clear
  expect map.find_turnaround(start, (1 << 31) - 1) is none
}

// Makes a map of 100 by 100 cells, with one that's blocked. Some columns have only one heading, and
// the others have them all.
fn passage(
  cell_size: Int,
  first: Int,
  last: Int,
  heading: Heading,
  blocked: (Int, Int),
) -> TurnMap {
  var cells = List.filled_by(100 * 100, cell => {
    if first <= cell % 100 <= last { u64(1) << heading } else { u64.max_value() }
  })

  cells[100 * blocked.1 + blocked.0] = 0
  TurnMap.of_cells(cell_size, packed(cells, 100))
}

test "giving up on one way doesn't end the search the other way" {
  map = passage(100, 2, 52, 8, (51, 50))
  expect map.find_turnaround(Pose { x: 5_051, y: 5_050, angle: 45_000 }, 10_000)?.distance == -6_900
}

test "a corner that the chair only just misses doesn't end the search at the first refusal" {
  (map, start) = (passage(25, 0, 40, 8, (40, 39)), Pose { x: 7, y: 8, angle: 45_000 })

  // The room starts after 1,440 mm.
  for stop in 1_440..1_752 by 12 {
    expect map.check_maneuver(start, [:drive(stop)]) == :blocked(0)
  }

  expect map.find_turnaround(start, 2_000)?.distance == 1_752
}

test "a tie at the reach goes forward, and a nearer stop in reverse comes first" {
  map = lane_of("o-o")
  expect map.find_turnaround(Pose { x: 150, y: 50, angle: 0 }, 49) is none
  expect lane_of("o-o", cell_size: 101).find_turnaround(Pose { x: 151, y: 50, angle: 0 }, 51)
    == turning_left(51)
  expect map.find_turnaround(Pose { x: 149, y: 50, angle: 0 }, 51) == turning_left(-50)
}

test "a turnaround keeps the margin all the way, with or without a run-on" (seed: u32) {
  var rng = random.new(seed)
  floor = random_floor(edit rng, 60, 60, 60, 12)
  chair = random_chair(edit rng, 700)
  map = TurnMap(floor, chair)
  for _ in 0..20 {
    start = Pose { x: rng.below(3_600), y: rng.below(3_600), angle: rng.below(full_turn) }
    place = Place { x: F64(start.x), y: F64(start.y), degrees: F64(start.angle) / 1_000.0 }
    for run_on in [0, of_any_size(edit rng, 1, 3_000)] {
      found = map.find_turnaround(start, 3_000, run_on) else continue
      if run_on > 0 and found.distance == 0 { continue }
      drive = places_along(place, :drive(found.distance), 15)
      for passed in drive + places_along(drive[15], :turn(found.turn), 25) {
        expect plain.keeps_margin(floor, chair, passed.x, passed.y, passed.degrees)
      }
    }
  }
}

test "a search that skips cramped ground finds what trying every stop does" (seed: u32) {
  var rng = random.new(seed)
  (cell_size, angle) = (any_cell_size(edit rng), awkward_angle(edit rng, full_turn))
  map = cramped_map(edit rng, cell_size, headings.heading_of(angle))
  for _ in 0..100 {
    start = Pose { ..awkward_pose(edit rng, map), angle: angle + half_turn * rng.below(2) }
    reach = rng.below(80 * cell_size)
    expect map.find_turnaround(start, reach) == map.plain_find_turnaround(start, reach)
  }
}

test "whoever can drive just their reach and turn around there is given a turnaround" (seed: u32) {
  var rng = random.new(seed)
  (cell_size, angle) = (any_cell_size(edit rng), awkward_angle(edit rng, full_turn))
  map = cramped_map(edit rng, cell_size, headings.heading_of(angle))
  for _ in 0..1_000 {
    start = Pose { ..awkward_pose(edit rng, map), angle: angle + half_turn * rng.below(2) }
    distance = of_any_size(edit rng, 1, 40 * cell_size) * [-1, 1][rng.below(2)]
    turn = [half_turn, -half_turn][rng.below(2)]
    if map.check_maneuver(start, [:drive(distance), :turn(turn)]) is not :clear { continue }
    expect map.find_turnaround(start, distance.abs(), run_on: rng.below(2) * 100) is not none
  }
}

test "a search from far off the floor doesn't overflow" {
  (map, most) = (map_with(65_535, []), (1 << 31) - 1)
  far = each(Int.min_value(), -most, most + 2_000_000, Int.max_value())
  expect map.turnaround_spots(Pose { x: far, y: far, angle: 0 }, most) == []
  expect map.find_turnaround(Pose { x: far, y: far, angle: 0 }, most) is none
  expect map.turnaround_spots(Pose { x: 0, y: 0, angle: 0 }, most).size == 40 * 40
}
