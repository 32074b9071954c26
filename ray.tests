import random
import ./samples { of_any_size, packed, rounded }

// A zigzag from a cell's edge comes back to it within rounding, which is the hardest case.
test "a ray goes just as far as its drives are approved" (seed: u32) {
  var rng = random.new(seed)
  size = if rng.chance(0.5) { rng.between(1, 30) } else { of_any_size(edit rng, 1, 65_535) }
  var cells = List.filled(90 * 90, u64.max_value())
  for _ in 0..300 { cells[rng.below(cells.size)] = 0 }
  map = TurnMap.of_cells(size, packed(cells, 90))
  step = size * max(25 / size, 1)
  var seen = Visited.new(step), cache = CellCache.new(step, size)
  for _ in 0..300 {
    heading = rng.below(64)
    angle = if rng.chance(0.8) { heading * heading_step } else { rng.below(full_turn) }
    start = Pose { x: size * rng.below(90), y: size * rng.below(90), angle: -angle }
    zig: List<Move> = [:drive(step * rng.below(5)), :turn(2 * angle)]
    if map.check_maneuver(start, zig) is not :clear { continue }
    pose = ExactPose.of(start).after(distance_and_turn(zig[0]).0, 0)
    ahead = direction(F64(angle))
    expect heading_directions[heading] == direction(F64(heading * heading_step))

    var ray = Ray.new(pose.at, map.cell_under(pose.at), angle, ahead), distance = 0
    way = [-step, step][rng.below(2)]
    if way < 0 { ray = ray.reversed() }
    while map.extend(edit ray, step, edit seen, edit cache) is some(arrival) {
      distance += way
      expect ray.leg() == Leg { angle, distance }
      expect map.check_maneuver(start, zig + [:drive(distance)]) == :clear
      expect arrival.at == ExactPose { ..pose, angle }.after(distance, 0).at
      expect arrival.clear == map.headings_under(arrival.at)
    }

    expect [1, 2].any(more => {
      map.check_maneuver(start, zig + [:drive(distance + more * way)]) == :blocked(2)
    })
  }
}

test "along the longest floor, a ray's tip stays far less than a grain from its end" (seed: u32) {
  var rng = random.new(seed)
  size = of_any_size(edit rng, 13, 65_535)
  ahead = direction(F64(rng.below(90_001)))
  piece = ahead.times(F64(size) / 2.0)
  start = Vector { x: rng.float() * F64(size), y: rng.float() * F64(size) }
  cells = rounded(65_534.0 / max(ahead.x, ahead.y))
  var tip = start
  for _ in 0..2 * cells { tip = tip.plus(piece) }
  at = start.plus(ahead.times(F64(cells * size)))
  expect (tip.x - at.x).hypot(tip.y - at.y) < F64(size) / 4_096.0 / 100.0
}
