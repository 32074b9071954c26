import ./samples { example_chair, open_floor }

fn Request.of(
  start: Pose,
  facing: Int,
  reach: Reach = 3_000,
  most_drives: DriveLimit = 6,
  may_reverse: Bool = true,
) -> Request {
  Request { start, facing: facing.floor_mod(full_turn), reach, most_drives, may_reverse }
}

test "a turn on the spot goes the shorter way, or left if they're equal" {
  map = TurnMap(open_floor(160, 160, 25), example_chair())
  start = Pose { x: 2_000, y: 2_000, angle: 0 }
  expect map.plan_turn(start, 270_000, 3_000, 6, true) == :planned([:turn(-90_000)])
  expect map.plan_turn(start, -180_000, 3_000, 6, true) == :planned([:turn(180_000)])
  expect map.plan_turn(start, 360_000, 3_000, 6, true) == :planned([])

  // These angles are 304,192 and 55,807, whole turns aside.
  far = Pose { ..start, angle: Int.min_value() }
  expect map.plan_turn(far, Int.max_value(), 0, 0, false) == :planned([:turn(111_615)])
}

test "beside a wall, a turn goes the longer way or not at all" {
  map = TurnMap(open_floor(160, 160, 25), example_chair())
  start = Pose { x: 2_000, y: 550, angle: 0 }
  expect map.plan_turn(start, -20_000, 3_000, 0, true) == :planned([:turn(-20_000)])
  expect map.plan_turn(start, 200_000, 3_000, 0, true) == :planned([:turn(200_000)])
  expect map.plan_turn(start, -30_000, 3_000, 0, true) == :not_found
  expect map.plan_turn(Pose { ..start, y: 350 }, 0, 3_000, 0, true) == :start_blocked
}

test "moves that break any rule aren't allowed" {
  start = Pose { x: 0, y: 0, angle: 0 }
  request = Request.of(start, 90_000, reach: 500, most_drives: 2, may_reverse: false)
  expect request.allows([:drive(300), :turn(90_000), :drive(400)])
  expect not request.allows(
    each(
      List<Move>(),
      [:turn(90_001)],
      [:turn(450_000)],
      [:turn(45_000), :turn(45_000)],
      [:drive(1), :drive(1), :turn(90_000)],
      [:drive(0), :turn(90_000)],
      [:turn(0), :drive(1), :turn(90_000)],
      [:curve(1, 90_000)],
      [:drive(-1), :turn(90_000)],
      [:drive(1), :turn(1), :drive(1), :turn(89_999), :drive(1)],
      [:drive(300), :turn(90_000), :drive(401)],
      [:drive(501), :turn(180_000), :drive(100), :turn(-90_000)],
    )
  )
}

test "one drive of just the reach is allowed, at any angle" (angle: Angle, reach: Reach) {
  request = Request.of(Pose { x: 1_234, y: 567, angle }, angle, reach)
  expect request.allows([:drive(reach)]) == (reach > 0)
}
