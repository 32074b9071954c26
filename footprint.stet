// Works out which cells the chair can touch at one heading, counted from its pivot's cell.
//
// A footprint covers every place in that cell where the pivot could be, and every angle that the
// heading stands for. So nothing can hide between two cells or between two headings.

part sweep

import math { tau }
import parallel
import ./bitmap { Bitmap, CellSquare }
import ./chair { Chair, Corner, edge }
import ./floor { CellSize }
import ./headings { Heading, heading_count }

// The outline is drawn at enough angles that none of it, at any other angle of the heading, is
// further than this from a drawing. It's in millimeters.
const max_drift = 0.9

// This is added to the margin. It covers the drift, and leaves 0.1 mm for rounding errors.
const allowance = 1.0

// The cells of one row, from column `first` to column `last`.
pub data Span { row: Int, first: Int, last: Int }

data Point { x: F64, y: F64 }

// Collects the spans of each row, from `-extent` to `extent`.
type Canvas { cell_size: F64, extent: Int, rows: List<List<Span>> }

// How a chair is drawn: with what margin, at how many angles of each heading, and how many cells
// from the pivot's that can extend.
data Drawing { margin: F64, angles: Int, extent: Int }

const heading_radians = tau / F64(heading_count)

fn Drawing.of(chair: Chair, cell_size: CellSize) -> Drawing {
  radius = chair.radius()
  margin = F64(chair.margin) + allowance
  Drawing {
    margin,
    angles: whole((radius * heading_radians / (2.0 * max_drift)).ceil()),
    extent: whole(((radius + margin) / F64(cell_size)).ceil()) + 1,
  }
}

// Returns how far one of the angles is from the heading's middle, in headings.
fn Drawing.offset(self, angle: Int) -> F64 { (F64(angle) + 0.5) / F64(@angles) - 0.5 }

// Draws every edge at every angle. This defines a footprint, and decides the close calls.
// The spans are in order of row and column, and no two of them touch.
pub fn footprint(chair: Chair, cell_size: CellSize, heading: Heading) -> List<Span> {
  drawing = Drawing.of(chair, cell_size)
  extent = drawing.extent
  var canvas = Canvas { cell_size: F64(cell_size), extent, rows: List.filled(2 * extent + 1, []) }

  // A cell that no edge passes is inside at all of the angles or at none, so one fill is enough.
  canvas.fill(turned(chair.outline, F64(heading) * heading_radians))
  for angle in 0..drawing.angles {
    points = turned(chair.outline, (F64(heading) + drawing.offset(angle)) * heading_radians)
    for i in 0..points.size {
      (a, b) = edge(points, i)
      canvas.stroke(a, b, drawing.margin)
    }
  }

  canvas.spans()
}

fn whole(number: F64) -> Int { number.to_int() else panic("an outline's size is limited") }

fn turned(outline: [Corner], radians: F64) -> List<Point> {
  (sin, cos) = (radians.sin(), radians.cos())
  outline.map(corner => Point {
    x: F64(corner.forward) * cos - F64(corner.left) * sin,
    y: F64(corner.forward) * sin + F64(corner.left) * cos,
  })
}

// Covers the inside of a polygon, along the middle of each row.
fn Canvas.fill(edit self, points: [Point]) {
  for row in -@extent..=@extent {
    y = F64(row) * @cell_size
    var crossings = List<F64>()
    for i in 0..points.size {
      (a, b) = edge(points, i)
      if (a.y > y) != (b.y > y) { crossings.push(x_at(a, b, y)) }
    }

    crossings.sort_by(x => x)
    for i in 0..crossings.size by 2 { @cover(row, crossings[i], crossings[i + 1]) }
  }
}

// Covers all that's within the margin of an edge. That's a disk at each end, and a strip between
// them. The disk at b is left to the next edge.
fn Canvas.stroke(edit self, a: Point, b: Point, margin: F64) {
  scale = margin / (b.x - a.x).hypot(b.y - a.y)
  (out_x, out_y) = ((a.y - b.y) * scale, (b.x - a.x) * scale)
  strip = [
    Point { x: a.x + out_x, y: a.y + out_y },
    Point { x: b.x + out_x, y: b.y + out_y },
    Point { x: b.x - out_x, y: b.y - out_y },
    Point { x: a.x - out_x, y: a.y - out_y },
  ]

  (first_row, last_row) = @cells_touching(min(a.y, b.y) - margin, max(a.y, b.y) + margin)
  for row in first_row..=last_row {
    bottom = F64(row - 1) * @cell_size
    top = F64(row + 1) * @cell_size
    var left = F64.infinity(), right = -F64.infinity()

    gap = max(max(bottom - a.y, a.y - top), 0.0)
    if gap <= margin {
      half_width = (margin * margin - gap * gap).sqrt()
      (left, right) = (a.x - half_width, a.x + half_width)
    }

    for i in 0..strip.size {
      (from, to) = edge(strip, i)
      if bottom <= from.y <= top { (left, right) = (min(left, from.x), max(right, from.x)) }
      for y in [bottom, top] {
        if (from.y > y) != (to.y > y) {
          x = x_at(from, to, y)
          (left, right) = (min(left, x), max(right, x))
        }
      }
    }

    if left <= right { @cover(row, left, right) }
  }
}

// Returns where the line from a to b is at height y, which has to be between theirs.
fn x_at(a: Point, b: Point, y: F64) -> F64 { a.x + (b.x - a.x) * ((y - a.y) / (b.y - a.y)) }

// Returns the first and last cells that a stretch along one axis can touch. Cell n reaches half a
// cell each way from its middle, and the pivot can be half a cell from its own. So, measured from
// the pivot, it may be anywhere from n - 1 cells to n + 1.
fn Canvas.cells_touching(self, low: F64, high: F64) -> (Int, Int) {
  (whole((low / @cell_size).ceil()) - 1, whole((high / @cell_size).floor()) + 1)
}

fn Canvas.cover(edit self, row: Int, left: F64, right: F64) {
  (first, last) = @cells_touching(left, right)
  var joined = Span { row, first, last }

  // The row's spans are in order and apart, so those that touch the new one are side by side.
  edit spans = @rows[row + @extent]
  start = spans.partition_point(span => span.last + 1 < first)
  end = spans.partition_point(span => span.first <= last + 1)
  if start == end {
    spans.insert(start, joined)
    return
  }

  joined.first = min(first, spans[start].first)
  joined.last = max(last, spans[end - 1].last)
  spans[start] = joined
  spans.remove_range(start + 1, end)
}

fn Canvas.spans(self) -> List<Span> { @rows.flatten() }
