import random
import ./samples { of_any_size, packed }

test "a ray's drives are all approved, and it only ends beside a cell that isn't clear" (
  seed: u32,
) {
  var rng = random.new(seed)
  size = if rng.chance(0.5) { rng.between(1, 30) } else { of_any_size(edit rng, 1, 65_535) }
  var cells = List.filled(90 * 90, u64.max_value())
  for _ in 0..200 { cells[rng.below(cells.size)] = 0 }
  map = TurnMap.of_cells(size, packed(cells, 90))
  step = max(size, 25).ceil_div(2)
  for _ in 0..300 {
    angle = if rng.chance(0.7) { rng.below(64) * heading_step } else { rng.below(full_turn) }
    start = Pose { x: rng.below(90 * size), y: rng.below(90 * size), angle }
    if not map.is_clear(start) { continue }
    way = [-1, 1][rng.below(2)]
    var ray = Ray.new(ExactPose.of(start).at, angle, direction(F64(angle)), way < 0), longest = 0
    while map.extend(edit ray) is some(length) {
      expect longest < length <= longest + step
      expect map.check_maneuver(start, [:drive(way * length)]) == :clear
      longest = length
    }

    // That's within a quarter of a cell of its next step, and half a millimeter for rounding.
    expect List.filled_by(101, i => F64(longest) + F64(i * step) / 100.0).any(distance => {
      at = ray.line.point(distance)
      map.headings_between(at, at, 0.26 * F64(size) + 0.5).bits == 0
    })
  }
}
