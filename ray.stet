// A straight drive that's made longer a step at a time, for as long as it's clear.

part of turnroom

// A step is a cell, or as many cells as fit in this many millimeters.
const finest_step = 25

// The line points the way that the chair moves, which is opposite to `angle` in reverse. `tip` is
// where the pieces so far add up to, and is in `cell`.
data Ray {
  line: Line,
  tip: Vector,
  cell: (Int, Int),
  angle: Angle,
  heading: Heading,
  is_reverse: Bool = false,
  length: Reach = 0,
}

// Where a ray has got to, and the headings that are clear there.
data Arrival { at: Vector, clear: Headings }

inline fn TurnMap.ray_from(self, start: Vector, angle: Angle, ahead: Vector) -> Ray {
  heading = headings.heading_of(angle)
  Ray { line: Line { start, ahead }, tip: start, cell: @cell_under(start), angle, heading }
}

// The ray mustn't have taken a step yet.
inline fn Ray.reversed(self) -> Ray {
  Ray { ..self, line: Line { ..@line, ahead: @line.ahead.times(-1.0) }, is_reverse: true }
}

inline fn Ray.leg(self) -> Leg {
  Leg { angle: @angle, distance: if @is_reverse { -@length } else { @length } }
}

inline fn Vector.times(self, factor: F64) -> Vector { Vector { x: factor * @x, y: factor * @y } }

inline fn TurnMap.cell_under(self, at: Vector) -> (Int, Int) { (@cell_of(at.x), @cell_of(at.y)) }

inline fn TurnMap.cells_in_step(self) -> Int {
  if @cell_size > finest_step / 2 { 1 } else { finest_step / @cell_size }
}

// Adds a step to a ray. Returns none if that drive or every longer one would be refused.
//
// `follow_maneuver` cuts any drive of whole cells into the same pieces, so only the new ones have
// to be looked at. The sums here are the same as there, down to their rounding.
inline fn TurnMap.extend(self, edit ray: Ray) -> Arrival? {
  cells = @cells_in_step()
  ray.length = try Reach.of(ray.length + cells * @cell_size)
  heading = ray.heading
  piece = ray.line.ahead.times(F64(@cell_size) / 2.0)
  var clear = Headings { bits: 0 }, before = ray.tip
  for _ in 0..2 * cells {
    (before, ray.tip) = (ray.tip, ray.tip.plus(piece))
    (column, row) = @cell_under(ray.tip)
    clear = @headings_in_cell(column, row)
    if not clear.has(heading) { return none }
    is_diagonal = (column != ray.cell.0) & (row != ray.cell.1)
    if is_diagonal and not @headings_between(before, ray.tip, 0.0).has(heading) { return none }
    ray.cell = (column, row)
  }

  // A drive's last piece goes to its true end, which rounding can put in another cell.
  at = ray.line.start.plus(ray.line.ahead.times(F64(ray.length)))
  if @cell_under(at) != ray.cell {
    if not @headings_between(before, at, 0.0).has(heading) { return none }
    clear = @headings_under(at)
  }

  Arrival { at, clear }
}
