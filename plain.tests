// Slow, obvious geometry for a chair at one exact pose. It shares no code with the package.

import ./chair { Chair }
import ./floor { Floor }

pub data Point { x: F64, y: F64 }
pub data Square { x: F64, y: F64, side: F64 }

// Returns where the corners of the chair are.
pub fn placed(chair: Chair, x: F64, y: F64, degrees: F64) -> List<Point> {
  chair.outline.map(corner => {
    distance = F64(corner.forward).hypot(F64(corner.left))
    direction = F64(corner.left).atan2(F64(corner.forward)) + degrees.to_radians()
    Point { x: x + distance * direction.cos(), y: y + distance * direction.sin() }
  })
}

// Returns the distance from the chair to the nearest cell that isn't free, or `limit` if that's
// less.
pub fn clearance(floor: Floor, outline: [Point], limit: F64) -> F64 {
  side = F64(floor.cell_size)
  (first_column, last_column) = cell_range(outline.map(point => point.x), limit, side)
  (first_row, last_row) = cell_range(outline.map(point => point.y), limit, side)
  var least = limit
  for row in first_row..=last_row {
    for column in first_column..=last_column {
      if floor.get(column, row) is :free { continue }
      least = min(least, gap(outline, Square { x: F64(column) * side, y: F64(row) * side, side }))
    }
  }

  least
}

// Says whether a chair at an exact pose keeps more than its margin from every such cell.
pub fn keeps_margin(floor: Floor, chair: Chair, x: F64, y: F64, degrees: F64) -> Bool {
  margin = F64(chair.margin)
  clearance(floor, placed(chair, x, y, degrees), margin + 1.0) > margin
}

fn cell_range(positions: [F64], padding: F64, side: F64) -> (Int, Int) {
  cells = positions
    .flat_map(at => [at - padding, at + padding])
    .map(at => {
      (at / side).floor().to_int() else panic("not a finite number")
    })
    .sorted()

  (cells[0], cells[cells.size - 1])
}

// Returns the distance between a polygon and a square, which is 0 if they overlap.
pub fn gap(polygon: [Point], square: Square) -> F64 {
  Square { x, y, side } = square
  box = [
    Point { x, y },
    Point { x: x + side, y },
    Point { x: x + side, y: y + side },
    Point { x, y: y + side },
  ]
  if is_inside(box[0], polygon) or is_inside(polygon[0], box) { return 0.0 }

  var nearest = F64.infinity()
  for i, a in polygon {
    b = polygon[(i + 1) % polygon.size]
    for j, c in box {
      d = box[(j + 1) % 4]
      if cross(a, b, c) * cross(a, b, d) < 0.0 and cross(c, d, a) * cross(c, d, b) < 0.0 {
        return 0.0
      }

      nearest = min(nearest, min(distance_to_edge(c, a, b), distance_to_edge(a, c, d)))
    }
  }

  nearest
}

// A polygon's edges go a whole turn around a point inside it, and no turn around one outside.
fn is_inside(point: Point, polygon: [Point]) -> Bool {
  var radians = 0.0
  for i, a in polygon {
    b = polygon[(i + 1) % polygon.size]
    radians += cross(point, a, b).atan2(dot(point, a, b))
  }

  radians.abs() > 3.0
}

fn distance_to_edge(point: Point, a: Point, b: Point) -> F64 {
  share = (dot(a, b, point) / dot(a, b, b)).clamp(0.0, 1.0)
  (dx, dy) = (a.x + (b.x - a.x) * share - point.x, a.y + (b.y - a.y) * share - point.y)
  (dx * dx + dy * dy).sqrt()
}

fn cross(from: Point, a: Point, b: Point) -> F64 {
  (a.x - from.x) * (b.y - from.y) - (a.y - from.y) * (b.x - from.x)
}

fn dot(from: Point, a: Point, b: Point) -> F64 {
  (a.x - from.x) * (b.x - from.x) + (a.y - from.y) * (b.y - from.y)
}
