// Finds the cells that `footprint` does, for all of the headings, with far less drawing.
//
// A quarter of the headings are drawn, and the rest are the same cells turned. An edge is drawn at
// a range of angles only if a margin that's wider by its drift over them would add a cell. Rounding
// differs from that of `footprint`, so the margin is drawn a hair narrow and then tested a hair
// wide. If a cell lies in between, `footprint` is asked instead.

part of footprint

// In millimeters. Rounding errors are below 1e-9, even for the largest chair.
const hair = 1e-6

// An edge that's nearly level is tilted by this much, so that it has a slope.
const least_rise = 1e-8

const quarter_headings = heading_count / 4

// `core` covers some of the cells that are under the chair at every heading.
pub data Footprints { by_heading: List<List<CellSquare>>, core: List<CellSquare> }

// One heading's cells.
data Shape { squares: List<CellSquare>, middle_extent: Int }

pub fn Footprints.of(chair: Chair, cell_size: CellSize) -> Footprints {
  drawing = Drawing.of(chair, cell_size)
  turns = List.filled_by(drawing.angles, angle => {
    radians = drawing.offset(angle) * heading_radians
    Point { x: radians.cos(), y: radians.sin() }
  })

  // For a chair whose two sides match, the headings past an eighth of a turn mirror those before
  // it.
  count = if is_symmetric(chair.outline) { quarter_headings / 2 + 1 } else { quarter_headings }
  shapes = parallel.filled_by(count, heading => {
    swept(chair, cell_size, heading, drawing, turns).map(cells => Shape.of(cells))
  })

  var by_heading = List<List<CellSquare>>(), middle = drawing.extent
  for heading in 0..heading_count {
    (quarters, first) = (heading / quarter_headings, heading % quarter_headings)
    is_mirrored = first >= count
    shape = shapes[if is_mirrored { quarter_headings - first } else { first }].map(
      found => found.moved(is_mirrored, quarters)
    ) else Shape.drawn(chair, cell_size, heading, drawing.extent)
    middle = min(middle, shape.middle_extent)
    by_heading.push(shape.squares)
  }

  // Four squares, one in each corner, cover a larger one around the pivot.
  level = u64(2 * middle + 1).bit_width() - 1
  var core = [CellSquare { column: -middle, row: -middle, level }].list()
  for quarter in 0..3 { core.push(core[quarter].turned()) }

  Footprints { by_heading, core }
}

fn Shape.of(cells: Bitmap) -> Shape {
  Shape { squares: cells.squares(), middle_extent: cells.middle_extent() }
}

// Returns the shape mirrored if that's asked for, and then turned left by some quarters.
fn Shape.moved(self, is_mirrored: Bool, quarters: Int) -> Shape {
  var squares = @squares.map(square => if is_mirrored { square.mirrored() } else { square })
  for _ in 0..quarters {
    for edit square in squares { square = square.turned() }
  }

  Shape { squares, middle_extent: @middle_extent }
}

fn Shape.drawn(chair: Chair, cell_size: CellSize, heading: Heading, extent: Int) -> Shape {
  var cells = Bitmap.new(extent)
  for span in footprint(chair, cell_size, heading) {
    cells.add_span(span.row, span.first, span.last)
  }

  Shape.of(cells)
}

// Says whether an outline's left side is the mirror image of its right, corner for corner.
fn is_symmetric(outline: [Corner]) -> Bool {
  start = outline.find_where(corner => mirrors(corner, outline[0])) else return false
  for index, corner in outline {
    if not mirrors(corner, outline[(start - index).floor_mod(outline.size)]) { return false }
  }

  true
}

fn mirrors(a: Corner, b: Corner) -> Bool { a.forward == b.forward and Int(a.left) + b.left == 0 }

// An edge at the heading's middle. Its points move by `drift` at most from one angle to the next.
data Edge { a: Point, b: Point, length: F64, drift: F64 }

// An edge at one angle, with its lower end first. `slope` is its run for each unit of rise, and
// `lean` for each unit of length.
data Segment { low: Point, high: Point, slope: F64, lean: F64 }

// Up to 64 rows. Bit n is for row `first + n`.
data Rows { first: Int, bits: u64 }

type Sweep {
  cell_size: F64,
  cells_per_millimeter: F64,
  margin: F64,
  turns: [Point],
  cells: Bitmap,
  close_calls: List<(Segment, Rows)> = [],
}

// Returns the heading's cells, or none if rounding could change them.
fn swept(
  chair: Chair,
  cell_size: CellSize,
  heading: Heading,
  drawing: Drawing,
  turns: [Point],
) -> Bitmap? {
  points = turned(chair.outline, F64(heading) * heading_radians)
  edges = List.filled_by(points.size, i => {
    (a, b) = edge(points, i)
    radius = max(a.x * a.x + a.y * a.y, b.x * b.x + b.y * b.y).sqrt()
    length = ((b.x - a.x).powi(2) + (b.y - a.y).powi(2)).sqrt()
    Edge { a, b, length, drift: radius * heading_radians / F64(turns.size) }
  })

  // The wider margins reach up to half a heading's swing further than the footprint does.
  var sweep = Sweep {
    cell_size: F64(cell_size),
    cells_per_millimeter: 1.0 / F64(cell_size),
    margin: drawing.margin,
    turns,
    cells: Bitmap.new(drawing.extent + drawing.extent / 16 + 2),
  }

  sweep.fill(edges)

  for first in -drawing.extent..=drawing.extent by 64 {
    // The first and last angles account for most of the footprint's edge.
    rows = Rows { first, bits: u64.max_value() }
    for side in edges {
      for angle in [0, turns.size - 1] { sweep.draw(sweep.segment(side, angle), rows) }
    }

    for side in edges { sweep.draw_angles(side, 0, turns.size - 1, rows) }
  }

  for (segment, rows) in sweep.close_calls {
    if sweep.rows_to_draw(segment, 0.0, rows) is not none { return none }
  }

  take sweep.cells
}

// Adds the cells whose middles are inside the outline. It has to be the first thing that's drawn.
fn Sweep.fill(edit self, edges: [Edge]) {
  for side in edges {
    (low, high) = if side.a.y < side.b.y { (side.a, side.b) } else { (side.b, side.a) }
    for row in @cells_up(low.y)..@cells_up(high.y) {
      x = x_at(low, high, (F64(row) * @cell_size).clamp(low.y, high.y))
      @cells.flip(@cells_up(x), row)
    }
  }

  @cells.fill_between_pairs()
}

// Draws an edge at whichever angles from `first` to `last` could add a cell to some rows.
fn Sweep.draw_angles(edit self, side: Edge, first: Int, last: Int, within: Rows) {
  require 0 <= first <= last
  decreases last - first

  middle = (first + last) / 2
  segment = @segment(side, middle)
  rows = @rows_to_draw(segment, side.drift * F64(last - middle), within) else return
  @draw(segment, rows)
  if first == last {
    @close_calls.push((segment, rows))
    return
  }

  @draw_angles(side, first, middle, rows)
  @draw_angles(side, middle + 1, last, rows)
}

inline fn Sweep.segment(self, side: Edge, angle: Int) -> Segment {
  turn = @turns[angle]
  a = Point { x: side.a.x * turn.x - side.a.y * turn.y, y: side.a.x * turn.y + side.a.y * turn.x }
  b = Point { x: side.b.x * turn.x - side.b.y * turn.y, y: side.b.x * turn.y + side.b.y * turn.x }
  (low, top) = if a.y < b.y { (a, b) } else { (b, a) }
  high = Point { x: top.x, y: larger(top.y, low.y + least_rise) }
  run = high.x - low.x
  Segment { low, high, slope: run / (high.y - low.y), lean: run / side.length }
}

inline fn Sweep.draw(edit self, segment: Segment, within: Rows) {
  margin = @margin - hair
  @rows_near(segment, margin, within).each(row => {
    (first, last) = @columns_near(segment, margin, row)
    @cells.add_span(row, first, last)
  })
}

// Returns the rows in which a wider margin around a segment would add a cell, if there are any.
inline fn Sweep.rows_to_draw(self, segment: Segment, wider: F64, within: Rows) -> Rows? {
  margin = @margin + wider + hair
  var bits = u64(0)
  @rows_near(segment, margin, within).each(row => {
    (first, last) = @columns_near(segment, margin, row)
    bits |= u64(Int(not @cells.has_span(row, first, last))) << (row - within.first)
  })

  if bits == 0 { none } else { Rows { ..within, bits } }
}

inline fn Sweep.rows_near(self, segment: Segment, margin: F64, within: Rows) -> Rows {
  first = max(@cells_up(segment.low.y - margin) - 1 - within.first, 0)
  last = min(@cells_down(segment.high.y + margin) + 1 - within.first, 63)
  near = if first <= last { (u64.max_value() >> (63 - last + first)) << first } else { 0 }
  Rows { ..within, bits: within.bits & near }
}

inline fn Rows.each(self, visit: fn(Int)) {
  var left = @bits
  while left != 0 {
    visit(@first + left.trailing_zeros())
    left &= left - 1
  }
}

// Returns the first and last cells of a row that are within a margin of a segment.
inline fn Sweep.columns_near(self, segment: Segment, margin: F64, row: Int) -> (Int, Int) {
  (bottom, top) = (F64(row - 1) * @cell_size, F64(row + 1) * @cell_size)
  left = segment.furthest(-1.0, margin, bottom, top)
  right = segment.furthest(1.0, margin, bottom, top)
  (@cells_up(left) - 1, @cells_down(right) + 1)
}

// Returns the furthest x that the margin reaches between two heights, to the left for a `way` of -1
// and to the right for 1. The shape is convex, so that's at the height nearest to its furthest end.
inline fn Segment.furthest(self, way: F64, margin: F64, bottom: F64, top: F64) -> F64 {
  y = larger(smaller(if way * @lean > 0.0 { @high.y } else { @low.y }, top), bottom)
  nearest_y = larger(smaller(y + way * @lean * margin, @high.y), @low.y)
  gap = y - nearest_y
  @low.x + (nearest_y - @low.y) * @slope + way * larger(margin * margin - gap * gap, 0.0).sqrt()
}

inline fn Sweep.cells_up(self, length: F64) -> Int {
  nearby((length * @cells_per_millimeter).ceil())
}

inline fn Sweep.cells_down(self, length: F64) -> Int {
  nearby((length * @cells_per_millimeter).floor())
}

inline fn nearby(cells: F64) -> Int {
  cells.to_int(-1_000_000, 1_000_000) else panic("an outline's size is limited")
}

// These take one instruction, where `min` and `max` also have to look for NaN.
inline fn smaller(a: F64, b: F64) -> F64 {
  if a < b { a } else { b }
}

inline fn larger(a: F64, b: F64) -> F64 {
  if a > b { a } else { b }
}
