import random
import ./samples { corridor_and_room, example_chair, open_floor, random_chair, random_floor }

fn Request.of(
  start: Pose,
  facing: Int,
  reach: Reach = 3_000,
  most_drives: DriveLimit = 6,
  may_reverse: Bool = true,
) -> Request {
  Request { start, facing: facing.floor_mod(full_turn), reach, most_drives, may_reverse }
}

test "a turn on the spot goes the shorter way, or left if they're equal" {
  map = TurnMap(open_floor(160, 160, 25), example_chair())
  start = Pose { x: 2_000, y: 2_000, angle: 0 }
  expect map.plan_turn(start, 270_000, 3_000, 6, true) == :planned([:turn(-90_000)])
  expect map.plan_turn(start, -180_000, 3_000, 6, true) == :planned([:turn(180_000)])
  expect map.plan_turn(start, 360_000, 3_000, 6, true) == :planned([])

  // These angles are 304,192 and 55,807, whole turns aside.
  far = Pose { ..start, angle: Int.min_value() }
  expect map.plan_turn(far, Int.max_value(), 0, 0, false) == :planned([:turn(111_615)])
}

test "beside a wall, a turn goes the longer way or not at all" {
  map = TurnMap(open_floor(160, 160, 25), example_chair())
  start = Pose { x: 2_000, y: 550, angle: 0 }
  expect map.plan_turn(start, -20_000, 3_000, 0, true) == :planned([:turn(-20_000)])
  expect map.plan_turn(start, 200_000, 3_000, 0, true) == :planned([:turn(200_000)])
  expect map.plan_turn(start, -30_000, 3_000, 0, true) == :not_found
  expect map.plan_turn(Pose { ..start, y: 350 }, 0, 3_000, 0, true) == :start_blocked
}

// Returns the distances of a plan's drives.
fn drives_in(moves: [Move]) -> List<Int> {
  moves.filter_map(move => if move is :drive(distance) { distance } else { none })
}

test "the way out of a dead end is in reverse" {
  map = TurnMap(corridor_and_room(), example_chair())
  start = Pose { x: 2_000, y: 1_500, angle: 180_000 }
  :planned(moves) = map.plan_turn(start, 0, 5_000, 6, true) else panic("the room is in reach")
  expect drives_in(moves) is [distance] and -2_604 <= distance < 0
  expect map.plan_turn(start, 0, 5_000, 6, false) == :not_found
}

// Returns the distances of the planned drives, once it has checked the plan against the rules.
fn TurnMap.drives_for(self, request: Request) -> List<Int>? {
  Request { start, facing, reach, most_drives, may_reverse } = request
  plan = @plan_turn(start, facing, reach, most_drives, may_reverse)
  expect (plan is :start_blocked) == not @is_clear(start)
  :planned(moves) = plan else return none
  expect @check_maneuver(start, moves) == :clear

  var x = 0.0, y = 0.0, angle = start.angle
  for i, move in moves {
    expect i == 0 or (move is :drive(_)) != (moves[i - 1] is :drive(_))
    if move is :drive(distance) {
      expect distance > 0 or (distance < 0 and may_reverse)
      radians = (F64(angle) / 1_000.0).to_radians()
      (x, y) = (x + F64(distance) * radians.cos(), y + F64(distance) * radians.sin())
      expect x.hypot(y) < F64(reach) + 1e-6
    } else {
      :turn(turn) = move else panic("a plan has no curves")
      expect 0 < turn.abs() < full_turn
      if turn > half_turn or turn <= -half_turn {
        other_way = Move.turn(turn - turn.sign() * full_turn)
        expect @check_maneuver(start, moves[..i] + [other_way]) == :blocked(i)
      }

      angle += turn
    }
  }

  expect (angle - facing) % full_turn == 0 and drives_in(moves).size <= most_drives
  drives_in(moves)
}

test "a chair edges away from a wall to turn around" {
  map = TurnMap(open_floor(320, 60, 25), example_chair())
  start = Pose { x: 4_000, y: 425, angle: 0 }
  expect map.find_turnaround(start, 3_000) is none
  expect map.drives_for(Request.of(start, 180_000)) is some([distance]) and distance.abs() <= 566
  expect map.drives_for(Request.of(start, 180_000, may_reverse: false)) is some([forward])
    and 0 < forward <= 1_082
  expect map.drives_for(Request.of(start, 180_000, most_drives: 0)) is none
  expect map.drives_for(Request.of(start, 180_000, reach: 50)) is none
}

// Makes a hallway that's 8 m long, with an opening in its side from x = 4,000.
fn hallway_with_opening(width: Int, opening: Int, ground: Ground) -> TurnMap {
  var floor = Floor.new(320, 120, 25)
  floor.fill(0, 0, 320, 120, :blocked)
  floor.fill(0, 0, 320, width / 25, :free)
  floor.fill(160, width / 25, opening / 25, 120 - width / 25, ground)
  TurnMap(floor, example_chair())
}

test "a chair noses into an opening to turn in a hallway" {
  map = hallway_with_opening(1_100, 900, :free)
  start = Pose { x: 3_000, y: 550, angle: 0 }
  expect map.drives_for(Request.of(start, 180_000)) is some(drives) and drives.size <= 2
  expect map.drives_for(Request.of(start, 90_000)) is some([_])

  facing = each(180_000, 90_000)
  expect map.drives_for(Request.of(start, facing, reach: 200)) is none
  expect hallway_with_opening(1_100, 900, :unknown).drives_for(Request.of(start, facing)) is none
}

test "a narrower hallway takes more drives" {
  map = hallway_with_opening(1_000, 1_000, :free)
  expect map.drives_for(Request.of(Pose { x: 3_000, y: 500, angle: 0 }, 180_000)) is not none
}

test "there's no plan in a hallway that's narrower than the chair is from corner to corner" {
  map = TurnMap(open_floor(1_200, 48, 25), example_chair())
  start = Pose { x: 15_000, y: 600, angle: 0 }
  expect map.drives_for(Request.of(start, 180_000, reach: each(3_000, (1 << 31) - 1))) is none
}

test "a plan to face the opposite way is never worse than a straight turnaround" (seed: u32) {
  var rng = random.new(seed)
  map = TurnMap(random_floor(edit rng, 60, 60, 61, 12), random_chair(edit rng, 700))
  for _ in 0..60 {
    start = Pose { x: rng.below(3_600), y: rng.below(3_600), angle: rng.below(full_turn) }
    found = map.find_turnaround(start, 3_000) else continue
    reach = if rng.chance(0.5) { found.distance.abs() } else { 3_000 }
    plan = map.plan_turn(start, start.angle - half_turn, reach, rng.between(1, 6), true)
    :planned(moves) = plan else panic("no plan from {start}")
    drives = drives_in(moves)
    expect drives.size <= 1 and drives.sum(distance => distance.abs()) <= found.distance.abs()
  }
}

test "moves that break any rule aren't allowed" {
  start = Pose { x: 0, y: 0, angle: 0 }
  request = Request.of(start, 90_000, reach: 500, most_drives: 2, may_reverse: false)
  expect request.allows([:drive(300), :turn(90_000), :drive(400)])
  expect not request.allows(
    each(
      List<Move>(),
      [:turn(90_001)],
      [:turn(450_000)],
      [:turn(45_000), :turn(45_000)],
      [:drive(1), :drive(1), :turn(90_000)],
      [:drive(0), :turn(90_000)],
      [:turn(0), :drive(1), :turn(90_000)],
      [:curve(1, 90_000)],
      [:drive(-1), :turn(90_000)],
      [:drive(1), :turn(1), :drive(1), :turn(89_999), :drive(1)],
      [:drive(300), :turn(90_000), :drive(401)],
      [:drive(501), :turn(180_000), :drive(100), :turn(-90_000)],
    )
  )
}

test "one drive of just the reach is allowed, at any angle" (angle: Angle, reach: Reach) {
  request = Request.of(Pose { x: 1_234, y: 567, angle }, angle, reach)
  expect request.allows([:drive(reach)]) == (reach > 0)
}
