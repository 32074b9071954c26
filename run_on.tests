import random
import ./samples { corridor_and_room, of_any_size, open_floor }
import ./test/support/chairs { example_chair }

test "a run-on makes the drive longer, forward or in reverse" {
  map = TurnMap(corridor_and_room(), example_chair())
  start = Pose { x: 2_000, y: 1_500, angle: 0 }
  expect map.find_turnaround(start, 5_000, run_on: 100) == turning_left(2_704)
  expect map.find_turnaround(start, 5_000, run_on: 0) == turning_left(2_604)
  expect map.find_turnaround(Pose { ..start, angle: 180_000 }, 5_000, run_on: 100)
    == turning_left(-2_704)
}

test "a run-on stops at the reach" {
  map = TurnMap(corridor_and_room(), example_chair())
  start = Pose { x: 2_000, y: 1_500, angle: 0 }
  expect map.find_turnaround(start, 2_650, run_on: 100) == turning_left(2_650)
  expect map.find_turnaround(start, 2_700, run_on: greatest_reach) == turning_left(2_700)
  expect map.find_turnaround(start, 2_604, run_on: 100) == turning_left(2_604)
  expect map.find_turnaround(start, 2_500, run_on: 100) is none
}

test "a run-on that's a millimeter too long for the room is halved" {
  map = TurnMap(corridor_and_room(), example_chair())
  start = Pose { x: 2_000, y: 1_500, angle: 0 }
  expect map.find_turnaround(start, 5_000, run_on: 1_620) == turning_left(4_224)
  expect map.find_turnaround(start, 5_000, run_on: 1_621) == turning_left(3_414)
}

test "with a run-on, the side is chosen where the longer drive ends" {
  map = TurnMap(corridor_and_room(), example_chair())
  start = Pose { x: 2_000, y: 1_560, angle: 0 }
  expect map.find_turnaround(start, 5_000) == turning_right(2_556)
  expect map.find_turnaround(start, 5_000, run_on: 50) == turning_right(2_606)
  expect map.find_turnaround(start, 5_000, run_on: 300) == turning_left(2_856)
}

test "a run-on doesn't move a chair that has room, or one that isn't clear" {
  map = TurnMap(corridor_and_room(), example_chair())
  expect map.find_turnaround(Pose { x: 5_500, y: 1_500, angle: 0 }, 5_000, run_on: 100)
    == turning_left(0)
  expect map.find_turnaround(Pose { x: 2_000, y: 1_100, angle: 0 }, 5_000, run_on: 100) is none
}

test "a run-on is measured along the drive" {
  map = TurnMap(open_floor(160, 160, 25), example_chair())
  expect map.find_turnaround(Pose { x: 600, y: 600, angle: 45_000 }, 5_000, run_on: 150)
    == turning_left(402)
}

test "the way to go is settled before the run-on is added" {
  var floor = open_floor(400, 120, 25)
  for row in [0, 80] { floor.fill(120, row, 160, 40, :blocked) }
  map = TurnMap(floor, example_chair())
  expect map.find_turnaround(Pose { x: 4_800, y: 1_500, angle: 0 }, 5_000, run_on: 200)
    == turning_left(-2_612)
  expect map.find_turnaround(Pose { x: 5_000, y: 1_500, angle: 0 }, 5_000, run_on: 200)
    == turning_left(2_804)
}

test "a run-on is halved until it ends with room to turn, and passes nothing that's blocked" {
  (angle, way) = each((0, 1), (half_turn, -1))
  start = Pose { x: 50, y: 50, angle }
  for (cells, extra) in [
    ("-ooooooooo", 800),
    ("-o-------o", 800),
    ("-ooooooo--", 400),
    ("-oooooo", 400),
    ("-ooo#ooooo", 200),
    ("-o--------", 50),
  ] {
    expect lane_of(cells).find_turnaround(start, 5_000, run_on: 800)
      == turning_left((50 + extra) * way)
  }

  // It's what fits within the reach that's halved.
  expect lane_of("-ooooo--").find_turnaround(start, 650, run_on: 800) == turning_left(350 * way)
}

test "any run-on comes to a millimeter or to nothing, where that's all the room there is" {
  (start, run_on) = (Pose { x: 0, y: 0, angle: 0 }, each(1, 100, greatest_reach))
  expect lane_of("-oo-", cell_size: 1).find_turnaround(start, greatest_reach, run_on)
    == turning_left(2)
  expect lane_of("-o--", cell_size: 1).find_turnaround(start, greatest_reach, run_on)
    == turning_left(1)
}

// Works from README.md's account of a run-on, and asks only whether a maneuver is clear.
fn TurnMap.plain_run_on(self, start: Pose, reach: Reach, run_on: Reach) -> Turnaround? {
  shortest = (try @plain_find_turnaround(start, reach)).distance
  var length = if shortest == 0 { 0 } else { min(shortest.abs() + run_on, reach) }
  loop {
    distance = if shortest < 0 { -length } else { length }
    for turn in [180_000, -180_000] {
      if @follow_maneuver(start, [:drive(distance), :turn(turn)]) is :clear {
        return Turnaround { distance, turn }
      }
    }

    length = (shortest.abs() + length) / 2
  }
}

test "a run-on is what a plain version makes it, on cramped or speckled maps" (seed: u32) {
  var rng = random.new(seed)
  (cell_size, angle) = (any_cell_size(edit rng), awkward_angle(edit rng, full_turn))
  map = if rng.chance(0.5) {
    cramped_map(edit rng, cell_size, headings.heading_of(angle))
  } else {
    speckled_map(edit rng, cell_size, 40, 40)
  }

  for _ in 0..100 {
    start = Pose { ..awkward_pose(edit rng, map), angle: angle + half_turn * rng.below(2) }
    reach = if rng.chance(0.2) { greatest_reach } else { rng.below(80 * cell_size) }
    run_on = if rng.chance(0.2) { greatest_reach } else { of_any_size(edit rng, 1, 80 * cell_size) }
    expect map.find_turnaround(start, reach, run_on) == map.plain_run_on(start, reach, run_on)
  }
}

test "at a side opening, any run-on of 20 mm or more lets the chair stop 20 mm short" {
  // The hallway is 1 m wide, and the opening 1.4 m.
  var floor = Floor(320, 120, 25)
  floor.fill(0, 0, 320, 40, :free)
  floor.fill(160, 40, 56, 80, :free)
  map = TurnMap(floor, example_chair())
  start = Pose { x: 2_000, y: 560, angle: 0 }
  for run_on in 0..3_000 by 20 {
    found = map.find_turnaround(start, 5_000, run_on) else panic("the opening is in reach")
    expect map.check_maneuver(start, [:drive(found.distance - 20), :turn(found.turn)])
      == if run_on == 0 { :blocked(1) } else { :clear }
  }
}
