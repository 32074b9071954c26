// Slow, obvious geometry for a chair at one exact pose. It shares no code with the package.

import ./chair { Chair }

pub data Point { x: F64, y: F64 }
pub data Square { x: F64, y: F64, side: F64 }

// Returns where the corners of the chair are.
pub fn placed(chair: Chair, x: F64, y: F64, degrees: F64) -> List<Point> {
  chair.outline.map(corner => {
    distance = F64(corner.forward).hypot(F64(corner.left))
    direction = F64(corner.left).atan2(F64(corner.forward)) + degrees.to_radians()
    Point { x: x + distance * direction.cos(), y: y + distance * direction.sin() }
  })
}

// Returns the distance between a polygon and a square, which is 0 if they overlap.
pub fn gap(polygon: [Point], square: Square) -> F64 {
  Square { x, y, side } = square
  box = [
    Point { x, y },
    Point { x: x + side, y },
    Point { x: x + side, y: y + side },
    Point { x, y: y + side },
  ]
  if is_inside(box[0], polygon) or is_inside(polygon[0], box) { return 0.0 }

  var nearest = F64.infinity()
  for i, a in polygon {
    b = polygon[(i + 1) % polygon.size]
    for j, c in box {
      d = box[(j + 1) % 4]
      if cross(a, b, c) * cross(a, b, d) < 0.0 and cross(c, d, a) * cross(c, d, b) < 0.0 {
        return 0.0
      }

      nearest = min(nearest, min(distance_to_edge(c, a, b), distance_to_edge(a, c, d)))
    }
  }

  nearest
}

// A polygon's edges go a whole turn around a point inside it, and no turn around one outside.
fn is_inside(point: Point, polygon: [Point]) -> Bool {
  var radians = 0.0
  for i, a in polygon {
    b = polygon[(i + 1) % polygon.size]
    radians += cross(point, a, b).atan2(dot(point, a, b))
  }

  radians.abs() > 3.0
}

fn distance_to_edge(point: Point, a: Point, b: Point) -> F64 {
  share = (dot(a, b, point) / dot(a, b, b)).clamp(0.0, 1.0)
  (dx, dy) = (a.x + (b.x - a.x) * share - point.x, a.y + (b.y - a.y) * share - point.y)
  (dx * dx + dy * dy).sqrt()
}

fn cross(from: Point, a: Point, b: Point) -> F64 {
  (a.x - from.x) * (b.y - from.y) - (a.y - from.y) * (b.x - from.x)
}

fn dot(from: Point, a: Point, b: Point) -> F64 {
  (a.x - from.x) * (b.x - from.x) + (a.y - from.y) * (b.y - from.y)
}
