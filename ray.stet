// A straight drive that's made longer a step at a time, for as long as it's clear.

part of turnroom

// A step is a cell, or as many cells as fit in this many millimeters.
const finest_step = 25

// The line points the way that the chair moves, which is opposite to `angle` in reverse. `tip` is
// where the pieces so far add up to, and is in `cell`. A search has thousands of rays at once, so
// their numbers are narrow.
data Ray {
  line: Line,
  tip: Vector,
  cell: Cell,
  angle: SmallAngle,
  length: SmallLength = 0,
  heading: SmallHeading,
  is_reverse: Bool = false,
}

type SmallAngle = u32 where it < full_turn
type SmallLength = u32 where it < 1 << 31

// Where a ray has got to, and the headings that are clear there.
data Arrival { at: Vector, site: Site, clear: Headings }

inline fn Ray.new(start: Vector, cell: Cell, angle: Angle, ahead: Vector) -> Ray {
  heading = u8(headings.heading_of(angle))
  Ray { line: Line { start, ahead }, tip: start, cell, angle: u32(angle), heading }
}

// The ray mustn't have taken a step yet.
inline fn Ray.reversed(self) -> Ray {
  Ray { ..self, line: Line { ..@line, ahead: @line.ahead.times(-1.0) }, is_reverse: true }
}

inline fn Ray.leg(self) -> Leg {
  Leg { angle: @angle, distance: if @is_reverse { -Int(@length) } else { Int(@length) } }
}

// The usual case is tested for first, which saves dividing.
inline fn TurnMap.cells_in_step(self) -> Int {
  if @cell_size > finest_step / 2 { 1 } else { finest_step / @cell_size }
}

inline fn TurnMap.piece_of(self, ray: Ray) -> Vector { ray.line.ahead.times(F64(@cell_size) / 2.0) }

// Adds a step to a ray. Returns none if that drive or every longer one would be refused.
inline fn TurnMap.extend(
  self,
  edit ray: Ray,
  step: CellSize,
  edit seen: Visited,
  edit cache: CellCache?,
) -> Arrival? {
  ray.length = try SmallLength.of(ray.length + u32(step))
  at = ray.line.at(F64(ray.length))
  site = seen.site_of(at.x, at.y)

  // Most steps needn't be followed. The tip drifts from `at` by far less than a grain, so away from
  // an edge they're in one cell, and the step's pieces are in the box between that and the last.
  if edit cache is some(cells) and not site.is_near_edge {
    StepEnd { cell, clear, beside } =
      cells.end_of_step(ray.cell, site, (column, row) => @headings_in_cell(column, row))
    if not clear.has(ray.heading) { return none }
    if beside.has(ray.heading) {
      piece = @piece_of(ray)
      (ray.tip, ray.cell) = (ray.tip.plus(piece).plus(piece), cell)
      return Arrival { at, site, clear }
    }
  }

  Arrival { at, site, clear: try @follow_step(edit ray, at) }
}

// Moves a ray's tip a step, piece by piece, and returns the headings that are clear at its end.
//
// `follow_maneuver` cuts any drive of whole cells into the same pieces, so only the new ones have
// to be looked at. The sums here are the same as there, down to their rounding.
simd fn TurnMap.follow_step(self, edit ray: Ray, at: Vector) -> Headings? {
  heading = ray.heading
  piece = @piece_of(ray)
  var clear = Headings { bits: 0 }, before = ray.tip
  for _ in 0..2 * @cells_in_step() {
    (before, ray.tip) = (ray.tip, ray.tip.plus(piece))
    cell = @cell_under(ray.tip)
    clear = @headings_in_cell(cell.column, cell.row)
    if not clear.has(heading) { return none }
    is_diagonal = (cell.column != ray.cell.column) & (cell.row != ray.cell.row)
    if is_diagonal and not @headings_between(before, ray.tip, 0.0).has(heading) { return none }
    ray.cell = cell
  }

  // A drive's last piece goes to its true end, which rounding can put in another cell.
  if @cell_under(at) != ray.cell {
    if not @headings_between(before, at, 0.0).has(heading) { return none }
    clear = @headings_under(at)
  }

  clear
}
