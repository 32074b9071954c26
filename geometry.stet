// Points, directions and straight lines on the floor, in 64-bit floats. To find the cell that a
// point is in, see cells.stet.

import math { tau }
import ./headings { heading_count, heading_step }

// A point or a displacement, in millimeters.
pub data Vector { x: F64, y: F64 }

pub fn Vector.plus(self, other: Vector) -> Vector { Vector { x: @x + other.x, y: @y + other.y } }

pub inline fn Vector.times(self, factor: F64) -> Vector {
  Vector { x: factor * @x, y: factor * @y }
}

pub fn Vector.rotated(self, by: Vector) -> Vector {
  Vector { x: @x * by.x - @y * by.y, y: @x * by.y + @y * by.x }
}

// `ahead` has a length of 1.
pub data Line { start: Vector, ahead: Vector }

pub inline fn Line.at(self, distance: F64) -> Vector { @start.plus(@ahead.times(distance)) }

// A cell of the floor, or one that's off it. A search has thousands, so the numbers are narrow.
pub data Cell { column: i32, row: i32 }

const quarter_turn = 90_000.0

// Returns a vector of length 1. It's exact along the axes, so that a drive along the edge of a row
// of cells doesn't stray into the next one.
pub fn direction(angle: F64) -> Vector {
  proved require angle.abs() <= 1e10
  claim never panics

  quarters = (angle / quarter_turn).round()
  rest = radians(angle - quarters * quarter_turn)
  (sin, cos) = (rest.sin(), rest.cos())
  match (quarters.to_int() else panic("a turn is limited")).floor_mod(4) {
    0 => Vector { x: cos, y: sin }
    1 => Vector { x: -sin, y: cos }
    2 => Vector { x: -cos, y: -sin }
    else => Vector { x: sin, y: -cos }
  }
}

pub fn radians(angle: F64) -> F64 { (angle / 1_000.0).to_radians() }

// The way that a chair drives at the middle of each heading. This saves a search the sines, and is
// just what `direction` gives, so that the search and `check_maneuver` follow the same line.
pub const heading_directions: List<Vector> =
  List.filled_by(heading_count, heading => direction(F64(heading * heading_step)))

// The same directions, for sorting a search's drives into lanes and for nothing else. They round
// differently, and aren't exact along the axes. Using the table above would move a drive that's on
// the edge of a lane into the next one, and so change some plans.
pub const lane_directions: List<Vector> = List.filled_by(heading_count, heading => {
  angle = tau * F64(heading) / F64(heading_count)
  Vector { x: angle.cos(), y: angle.sin() }
})
