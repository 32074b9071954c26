import random
import ./footprint { footprint }
import ./samples {
  corners, corridor_and_room, of_any_size, open_floor, packed, random_chair, random_floor, rounded,
}
import ./test/support/chairs { example_chair }

fn Request.of(
  start: Pose,
  facing: Int,
  reach: Reach = 3_000,
  most_drives: DriveLimit = 6,
  may_reverse: Bool = true,
) -> Request {
  Request { start, facing: facing.floor_mod(full_turn), reach, most_drives, may_reverse }
}

test "a turn on the spot goes the shorter way, or left if they're equal" {
  map = TurnMap(open_floor(160, 160, 25), example_chair())
  start = Pose { x: 2_000, y: 2_000, angle: 0 }
  expect map.plan_turn(start, 270_000, 3_000, 6, true) == :planned([:turn(-90_000)])
  expect map.plan_turn(start, -180_000, 3_000, 6, true) == :planned([:turn(180_000)])
  expect map.plan_turn(start, 360_000, 3_000, 6, true) == :planned([])

  // These angles are 304,192 and 55,807, whole turns aside.
  far = Pose { ..start, angle: Int.min_value() }
  expect map.plan_turn(far, Int.max_value(), 0, 0, false) == :planned([:turn(111_615)])
}

test "beside a wall, a turn goes the longer way or not at all" {
  map = TurnMap(open_floor(160, 160, 25), example_chair())
  start = Pose { x: 2_000, y: 550, angle: 0 }
  expect map.plan_turn(start, -20_000, 3_000, 0, true) == :planned([:turn(-20_000)])
  expect map.plan_turn(start, 200_000, 3_000, 0, true) == :planned([:turn(200_000)])
  expect map.plan_turn(start, -30_000, 3_000, 0, true) == :not_found
  expect map.plan_turn(Pose { ..start, y: 350 }, 0, 3_000, 0, true) == :start_blocked
}

// Returns the distances of a plan's drives.
fn drives_in(moves: [Move]) -> List<Int> {
  moves.filter_map(move => if move is :drive(distance) { distance } else { none })
}

test "the way out of a dead end is in reverse" {
  map = TurnMap(corridor_and_room(), example_chair())
  start = Pose { x: 2_000, y: 1_500, angle: 180_000 }
  :planned(moves) = map.plan_turn(start, 0, 5_000, 6, true) else panic("the room is in reach")
  expect drives_in(moves) is [distance] and -2_604 <= distance < 0
  expect map.plan_turn(start, 0, 5_000, 6, false) == :not_found
}

test "a plan is found at just the reach, though that's shorter than a step" {
  map = TurnMap(corridor_and_room(), example_chair())
  (start, may_reverse) = (Pose { x: 4_595, y: 1_500, angle: 0 }, each(true, false))
  expect map.plan_turn(start, 180_000, 5, 1, may_reverse) == :planned([:drive(5), :turn(180_000)])
  expect map.plan_turn(start, 180_000, 4, 1, may_reverse) == :not_found
}

test "a plan reverses by just the reach only if it may reverse" {
  map = TurnMap(corridor_and_room(), example_chair())
  start = Pose { x: 4_595, y: 1_500, angle: 180_000 }
  expect map.plan_turn(start, 0, 5, 1, true) == :planned([:drive(-5), :turn(180_000)])
  expect map.plan_turn(start, 0, 5, 1, false) == :not_found
}

// Returns the distances of the planned drives, once it has checked the plan against the rules.
fn TurnMap.drives_for(self, request: Request) -> List<Int>? {
  Request { start, facing, reach, most_drives, may_reverse } = request
  plan = @plan_turn(start, facing, reach, most_drives, may_reverse)
  expect (plan is :start_blocked) == not @is_clear(start)
  :planned(moves) = plan else return none
  expect @check_maneuver(start, moves) == :clear

  var x = 0.0, y = 0.0, angle = start.angle
  for i, move in moves {
    expect i == 0 or (move is :drive(_)) != (moves[i - 1] is :drive(_))
    if move is :drive(distance) {
      expect distance > 0 or (distance < 0 and may_reverse)
      radians = (F64(angle) / 1_000.0).to_radians()
      (x, y) = (x + F64(distance) * radians.cos(), y + F64(distance) * radians.sin())
      expect x.hypot(y) < F64(reach) + 1e-6
    } else {
      :turn(turn) = move else panic("a plan has no curves")
      expect 0 < turn.abs() < full_turn
      if turn > half_turn or turn <= -half_turn {
        other_way = Move.turn(turn - turn.sign() * full_turn)
        expect @check_maneuver(start, moves[..i] + [other_way]) == :blocked(i)
      }

      angle += turn
    }
  }

  expect (angle - facing) % full_turn == 0 and drives_in(moves).size <= most_drives
  drives_in(moves)
}

test "a chair edges away from a wall to turn around" {
  map = TurnMap(open_floor(320, 60, 25), example_chair())
  start = Pose { x: 4_000, y: 425, angle: 0 }
  expect map.find_turnaround(start, 3_000) is none
  expect map.drives_for(Request.of(start, 180_000)) is some([distance]) and distance.abs() <= 566
  expect map.drives_for(Request.of(start, 180_000, may_reverse: false)) is some([forward])
    and 0 < forward <= 1_082
  expect map.drives_for(Request.of(start, 180_000, most_drives: 0)) is none
  expect map.drives_for(Request.of(start, 180_000, reach: 50)) is none
}

// Makes a hallway that's 8 m long, with an opening in its side from x = 4,000.
fn hallway_with_opening(width: Int, opening: Int, ground: Ground) -> TurnMap {
  var floor = Floor.new(320, 120, 25)
  floor.fill(0, 0, 320, 120, :blocked)
  floor.fill(0, 0, 320, width / 25, :free)
  floor.fill(160, width / 25, opening / 25, 120 - width / 25, ground)
  TurnMap(floor, example_chair())
}

test "a chair noses into an opening to turn in a hallway" {
  map = hallway_with_opening(1_100, 900, :free)
  start = Pose { x: 3_000, y: 550, angle: 0 }
  expect map.drives_for(Request.of(start, 180_000)) is some(drives) and drives.size <= 2
  expect map.drives_for(Request.of(start, 90_000)) is some([_])

  facing = each(180_000, 90_000)
  expect map.drives_for(Request.of(start, facing, reach: 200)) is none
  expect hallway_with_opening(1_100, 900, :unknown).drives_for(Request.of(start, facing)) is none
}

test "there's a plan in a hallway that's only 1 m wide, with an opening as wide" {
  map = hallway_with_opening(1_000, 1_000, :free)
  expect map.drives_for(Request.of(Pose { x: 3_000, y: 500, angle: 0 }, 180_000)) is not none
}

test "there's no plan in a hallway that's narrower than the chair is from corner to corner" {
  map = TurnMap(open_floor(1_200, 48, 25), example_chair())
  start = Pose { x: 15_000, y: 600, angle: 0 }
  expect map.drives_for(Request.of(start, 180_000, reach: each(3_000, (1 << 31) - 1))) is none
}

test "a plan can span the greatest reach, on a floor that's twice as long" {
  var cells = List.filled(65_535, u64(1))
  cells[32_767] = u64.max_value()
  map = TurnMap.of_cells(65_535, packed(cells, 65_535))
  most = (1 << 31) - 1
  for x in [0, 65_535 * 65_535 - 1] {
    request = Request.of(Pose { x, y: 0, angle: 0 }, 90_000, most)
    expect map.drives_for(request) is some([distance]) and distance.abs() == 32_767 * 65_535
  }

  // From the floor's first cell, its last but one is out of reach.
  cells.swap(32_767, 65_533)
  request = Request.of(Pose { x: 0, y: 0, angle: 0 }, 90_000, most)
  expect TurnMap.of_cells(65_535, packed(cells, 65_535)).drives_for(request) is none
}

test "a plan to face the opposite way is never worse than a straight turnaround" (seed: u32) {
  var rng = random.new(seed)
  map = TurnMap(random_floor(edit rng, 60, 60, 61, 12), random_chair(edit rng, 700))
  for _ in 0..60 {
    start = Pose { x: rng.below(3_600), y: rng.below(3_600), angle: rng.below(full_turn) }
    found = map.find_turnaround(start, 3_000) else continue
    reach = if rng.chance(0.5) { found.distance.abs() } else { 3_000 }
    request = Request.of(start, start.angle - half_turn, reach, rng.between(1, 6))
    drives = map.drives_for(request) else panic("no plan from {start}")
    expect drives.size <= 1 and drives.sum(distance => distance.abs()) <= found.distance.abs()
  }
}

test "moves that break any rule of a plan aren't allowed" {
  start = Pose { x: 0, y: 0, angle: 0 }
  request = Request.of(start, 90_000, reach: 500, most_drives: 2, may_reverse: false)
  expect request.allows([:drive(300), :turn(90_000), :drive(400)])
  expect not request.allows(
    each(
      List<Move>(),
      [:turn(90_001)],
      [:turn(450_000)],
      [:turn(45_000), :turn(45_000)],
      [:drive(1), :drive(1), :turn(90_000)],
      [:drive(0), :turn(90_000)],
      [:turn(0), :drive(1), :turn(90_000)],
      [:curve(1, 90_000)],
      [:drive(-1), :turn(90_000)],
      [:drive(1), :turn(1), :drive(1), :turn(89_999), :drive(1)],
      [:drive(300), :turn(90_000), :drive(401)],
      [:drive(501), :turn(180_000), :drive(100), :turn(-90_000)],
    )
  )
}

test "a plan may be one drive of just the reach, at any angle" (angle: Angle, reach: Reach) {
  request = Request.of(Pose { x: 1_234, y: 567, angle }, angle, reach)
  expect request.allows([:drive(reach)]) == (reach > 0)
}

// Roomy plans. Each is made up first, without the search.

// Moves from a pose, and where they lead.
data Route { start: Pose, moves: List<Move> = [], end: ExactPose, furthest: F64 = 0.0 }

fn Route.from(start: Pose) -> Route { Route { start, end: ExactPose.of(start) } }

fn Route.add(edit self, move: Move) {
  (distance, turn) = distance_and_turn(move)
  if distance == 0 and turn == 0 { return }
  @moves.push(move)
  @end = @end.after(distance, turn)
  @furthest = max(@furthest, (@end.at.x - F64(@start.x)).hypot(@end.at.y - F64(@start.y)))
}

// Returns the turn to the middle of the heading that's some more to the left.
fn Route.turn_to_middle(self, more: Int) -> Int {
  ((@end.angle + 2_812) / heading_step + more) * heading_step - @end.angle
}

fn slack_for(cell_size: Int) -> Int { max(50, 2 * cell_size) }

fn widened(chair: Chair, slack: Int) -> Chair {
  Chair.new(chair.outline, chair.margin + u16(slack))
}

// The limits leave the route no more to spare than the slack.
fn TurnMap.expect_as_good_as(self, route: Route) {
  (slack, roomy) = (slack_for(@cell_size), drives_in(route.moves))
  reach = route.furthest.ceil().to_int_clamped(0, 1 << 30) + slack
  may_reverse = roomy.any(distance => distance < 0)
  request = Request.of(route.start, route.end.angle, reach, roomy.size, may_reverse)
  drives = @drives_for(request) else panic("{route.moves} from {route.start} was missed")
  if drives.size == roomy.size {
    expect drives.sum(drive => drive.abs()) <= roomy.sum(drive => drive.abs() + slack)
  }
}

// Makes a floor on which only the cells that a chair needs for a route are free.
fn carved_for(route: Route, chair: Chair, cell_size: Int, side: Int) -> Floor {
  var needed = Map<Int, Set<(Int, Int)>>(), pose = ExactPose.of(route.start)
  for move in route.moves {
    (distance, turn) = distance_and_turn(move)
    pieces = Pieces.of(pose, distance, turn, cell_size)
    var from = pose.at
    for done in 0..=pieces.count {
      to = if done == pieces.count { pieces.end } else { from.plus(pieces.first_step) }
      edit cells = needed.get_or_insert(headings.heading_of(pieces.angle(done)), Set())
      for x in [from.x, to.x] {
        for y in [from.y, to.y] {
          cells.add((rounded_down(x) / cell_size, rounded_down(y) / cell_size))
        }
      }

      from = if done + 1 >= pieces.count { pieces.end } else { to }
    }

    pose = pose.after(distance, turn)
  }

  var floor = Floor.new(side, side, cell_size)
  for heading, cells in needed {
    for span in footprint(chair, cell_size, heading) {
      for (column, row) in cells {
        floor.fill(column + span.first, row + span.row, span.last - span.first + 1, 1, :free)
      }
    }
  }

  floor
}

// Makes up a route for a chair that's 80 units long, in the middle of a floor that's 340 across.
// Small turns to one side are the hardest, since the search's errors across the path then add up.
fn random_route(edit rng: random.Rng, size: Int, unit: Int) -> Route {
  (drives, largest_turn, may_reverse) = (rng.between(1, 6), 1 << rng.below(4), rng.chance(0.6))
  (x, y) = (170 * unit + rng.below(size) * rng.below(2), 170 * unit + rng.below(size))
  var route = Route.from(Pose { x, y, angle: rng.below(full_turn) })
  for drive in 0..drives {
    more = rng.between(1, largest_turn) * (if rng.chance(0.15) { -1 } else { 1 })
    if drive > 0 or rng.chance(0.5) { route.add(:turn(route.turn_to_middle(more))) }
    route.add(
      :drive(rng.between(1, 20 * unit) * (if may_reverse and rng.chance(0.5) { -1 } else { 1 }))
    )
  }

  route.add(:turn(rng.between(1, 60_000)))
  route
}

fn long_chair(edit rng: random.Rng, unit: Int) -> Chair {
  (long, wide) = (40 * unit, rng.between(1, 10 * unit))
  Chair.new(corners([(long, wide), (-long, wide), (-long, -wide), (long, -wide)]), 0)
}

// A long chair and a route for it, both measured in units of a cell, or of 25 mm if that's more.
data Trip { cell_size: Int, unit: Int, chair: Chair, route: Route }

fn random_trip(edit rng: random.Rng) -> Trip {
  cell_size = [25, 25, 25, 12, 13, 40, 100][rng.below(7)]
  unit = max(cell_size, 25)
  chair = long_chair(edit rng, unit)
  Trip { cell_size, unit, chair, route: random_route(edit rng, cell_size, unit) }
}

// Makes the chair's map of a floor that fits the route with the error and the slack to spare, and
// nothing more.
fn Trip.carved_map(self, error: Int, units_across: Int) -> TurnMap {
  wider = widened(@chair, error + slack_for(@cell_size))
  floor = carved_for(@route, wider, @cell_size, units_across * @unit / @cell_size)
  expect TurnMap(floor, wider).check_maneuver(@route.start, @route.moves) == :clear
  TurnMap(floor, @chair)
}

test "a roomy plan isn't missed on a floor that has room for nothing more" (seed: u32) {
  set_time_limit(120s)
  var rng = random.new(seed)
  trip = random_trip(edit rng)
  trip.carved_map(error: 0, units_across: 340).expect_as_good_as(trip.route)
}

// Wanders through clear moves, and ends by turning as far as it can.
fn TurnMap.wander(self, edit rng: random.Rng, start: Pose, drives: Int) -> Route {
  var route = Route.from(start), driven = 0
  for _ in 0..100 {
    turn = route.turn_to_middle(rng.between(-12, 12))
    if driven == drives or (turn == 0 and driven > 0) { continue }
    drive = Move.drive(rng.between(1, 12 * @cell_size) * [-1, 1][rng.below(2)])
    if @check_maneuver(start, route.moves + [:turn(turn), drive]) is :clear {
      route.add(:turn(turn))
      route.add(drive)
      driven += 1
    }
  }

  if @headings_under(route.end.at).room(route.end.angle) is :limited(limits) {
    route.add(:turn(if rng.chance(0.5) { limits.left } else { -limits.right }))
  }

  route
}

test "a roomy plan isn't missed among obstacles, where there are many ways to choose from" (
  seed: u32,
) {
  set_time_limit(120s)
  var rng = random.new(seed)
  floor = random_floor(edit rng, 70, 70, 50, 25)
  chair = random_chair(edit rng, 800)
  (map, roomy_map) = (TurnMap(floor, chair), TurnMap(floor, widened(chair, 100)))
  for _ in 0..300 {
    start = Pose { x: rng.below(3_500), y: rng.below(3_500), angle: rng.below(full_turn) }
    if not roomy_map.is_clear(start) { continue }
    map.expect_as_good_as(roomy_map.wander(edit rng, start, rng.between(0, 6)))
  }
}

// Returns the least distance of the plans with a number of drives, by trying every one whose drives
// are whole cells, at the middles of headings.
fn TurnMap.plain_least_distance(self, route: Route, facing: Int, drives: Int) -> Int? {
  clear = @headings_under(route.end.at)
  if drives == 0 {
    left = (facing - route.end.angle).floor_mod(full_turn)
    return if [left, left - full_turn].any(turn => clear.can_turn(route.end.angle, turn)) {
      0
    } else {
      none
    }
  }

  var lengths = List<Int>()
  for more in -63..=63 {
    turn = route.turn_to_middle(more)
    if not clear.can_turn(route.end.angle, turn) { continue }
    for step in [@cell_size, -@cell_size] {
      for count in 1..100 {
        var longer = route
        longer.add(:turn(turn))
        longer.add(:drive(count * step))
        if @check_maneuver(route.start, longer.moves) is not :clear { break }
        rest = @plain_least_distance(longer, facing, drives - 1) else continue
        lengths.push(count * @cell_size + rest)
      }
    }
  }

  lengths.min()
}

// Makes a map by hand, from squares of 10 by 10 cells. Each has a few headings around 0, and some
// have them all. A cell only keeps those that are also in the cells within `spare` of it.
fn patchwork(squares: [u64], spare: Int) -> TurnMap {
  cells = List.filled_by(60 * 60, cell => {
    var bits = u64.max_value()
    for column in [cell % 60 - spare, cell % 60 + spare] {
      for row in [cell / 60 - spare, cell / 60 + spare] {
        bits &= if 0 <= column < 60 and 0 <= row < 60 {
          squares[row / 10 * 6 + column / 10]
        } else {
          0
        }
      }
    }

    bits
  })

  TurnMap.of_cells(25, packed(cells, 60))
}

test "a plan is as short as the best of all the roomy ones with up to two drives" (seed: u32) {
  set_time_limit(120s)
  var rng = random.new(seed)
  squares = List.filled_by(36, _ => {
    if rng.chance(0.1) { return u64.max_value() }
    (left, right) = (rng.below(6), rng.below(6))
    headings.arc_bits((64 - right) % 64, left + right)
  })

  (map, roomy_map) = (patchwork(squares, 0), patchwork(squares, 2))
  for _ in 0..4 {
    start = Pose { x: rng.between(50, 1_449), y: rng.between(50, 1_449), angle: 0 }
    for drives in 0..=2 {
      least = roomy_map.plain_least_distance(Route.from(start), 90_000, drives) else continue
      found = map.drives_for(Request.of(start, 90_000)) else panic("no plan from {start}")
      expect (found.size, found.sum(drive => drive.abs())) <= (drives, least + 50 * drives)
      break
    }
  }
}

// Drives that are off.

fn ExactPose.to_nearest(self) -> Pose {
  Pose { x: rounded(@at.x), y: rounded(@at.y), angle: @angle }
}

// Expects moves to be approved as a whole, and one at a time from poses that are rounded. Those are
// either the true ones, or are each worked out from the last, so that the rounding adds up.
fn TurnMap.expect_approved(self, start: Pose, moves: [Move]) {
  expect @check_maneuver(start, moves) == :clear
  var exact = ExactPose.of(start), reckoned = start
  for move in moves {
    for pose in [exact.to_nearest(), reckoned] { expect @check_maneuver(pose, [move]) == :clear }
    (distance, turn) = distance_and_turn(move)
    exact = exact.after(distance, turn)
    reckoned = ExactPose.of(reckoned).after(distance, turn).to_nearest()
  }
}

test "a plan from a margin that's wider by 70 mm can have any drive off by 20" {
  (map, wider) = (
    TurnMap(corridor_and_room(), example_chair()),
    TurnMap(corridor_and_room(), example_chair(margin: 100)),
  )

  start = Pose { x: 2_000, y: 1_500, angle: 0 }
  :planned(moves) = wider.plan_turn(start, 180_000, 2_500, 6, true) else panic("there's a plan")
  expect drives_in(moves) == [2_475, -200, 200]
  for index, move in moves {
    :drive(distance) = move else continue
    for error in -20..=20 {
      map.expect_approved(start, moves[..index] + [:drive(distance + error)] + moves[index + 1..])
    }
  }
}

// Shares all of an error among the drives. Often one of them gets the whole of it.
fn with_error(edit rng: random.Rng, moves: [Move], error: Int) -> List<Move> {
  var driven = List<Move>(), left = error, drives_left = drives_in(moves).size
  for move in moves {
    if move is :drive(distance) {
      drives_left -= 1
      share = if drives_left == 0 { left } else { [0, left, rng.between(0, left)][rng.below(3)] }
      left -= share
      driven.push(:drive(distance + share * [-1, 1][rng.below(2)]))
    } else {
      driven.push(move)
    }
  }

  driven
}

test "moves that are approved with the error and the slack to spare can be off by that error" (
  seed: u32,
) {
  set_time_limit(120s)
  var rng = random.new(seed)
  trip = random_trip(edit rng)
  error = [0, 1, 20, rng.below(8 * trip.unit)][rng.below(4)]
  map = trip.carved_map(error, units_across: 360)
  for _ in 0..30 {
    map.expect_approved(trip.route.start, with_error(edit rng, trip.route.moves, error))
  }
}

test "a wider map's plans and turnarounds can be off by the error, for any chair" (seed: u32) {
  set_time_limit(120s)
  var rng = random.new(seed)
  size = of_any_size(edit rng, 5, 2_000)
  floor = random_floor(edit rng, 90, 90, size, 20)
  chair = random_chair(edit rng, 12 * size)
  error = rng.below(3 * size)
  (map, wider) = (TurnMap(floor, chair), TurnMap(floor, widened(chair, error + slack_for(size))))
  for _ in 0..40 {
    start = Pose { x: rng.below(90 * size), y: rng.below(90 * size), angle: rng.below(full_turn) }
    reach = rng.below(30 * size)
    if wider.plan_turn(start, rng.below(full_turn), reach, 6, true) is :planned(moves) {
      map.expect_approved(start, with_error(edit rng, moves, error))
    }

    if wider.find_turnaround(start, reach, run_on: rng.below(2) * rng.below(8 * size))
        is some(way) {
      map.expect_approved(
        start,
        with_error(edit rng, [:drive(way.distance), :turn(way.turn)], error),
      )
    }
  }
}
