// A straight drive that's made longer a step at a time, for as long as it's clear.

part of turnroom

// A step is half a cell, or on smaller cells than this, about half of this.
const finest_cell = 25

// The line points the way that the chair moves, which is opposite to `angle` in reverse.
data Ray { line: Line, angle: Angle, is_reverse: Bool, steps: StepCount = 0 }
type StepCount = Int where 0 <= it < 1 << 31

fn Ray.new(start: Vector, angle: Angle, ahead: Vector, is_reverse: Bool) -> Ray {
  way = if is_reverse { Vector { x: -ahead.x, y: -ahead.y } } else { ahead }
  Ray { line: Line { start, ahead: way }, angle, is_reverse }
}

inline fn Line.point(self, distance: F64) -> Vector {
  Vector { x: @start.x + distance * @ahead.x, y: @start.y + distance * @ahead.y }
}

inline fn TurnMap.half_cells_in_step(self) -> Int { max(finest_cell / @cell_size, 1) }

// Adds a step to a ray, and returns its length then. Returns none if the drive might be refused.
//
// `check_maneuver` cuts a drive of n half cells, rounded down to a millimeter, into n pieces. Each
// is less than half a millimeter behind its own half cell. So one box holds it in every longer
// drive, and only the new half cells have to be looked at.
fn TurnMap.extend(self, edit ray: Ray) -> Distance? {
  (count, half_cell) = (@half_cells_in_step(), F64(@cell_size) / 2.0)
  steps = try StepCount.of(ray.steps + 1)
  length = try Distance.of(steps * count * @cell_size / 2)
  heading = headings.heading_of(ray.angle)
  for piece in ray.steps * count..steps * count {
    from = ray.line.point(max(F64(piece) * half_cell - 0.5, 0.0))
    to = ray.line.point(F64(piece + 1) * half_cell)
    if not @headings_between(from, to, 0.0).has(heading) { return none }
  }

  ray.steps = steps
  length
}
