// Finds the cells that `footprint` does, for all of the headings, with far less drawing.
//
// A quarter of the headings are drawn, and the rest are the same cells turned. An edge is drawn at
// a range of angles only if a margin that's wider by its drift over them would add a cell. Rounding
// differs from that of `footprint`, so the margin is drawn a hair narrow and then tested a hair
// wide. If a cell lies in between, `footprint` is asked instead.

part of footprint

// In millimeters. Rounding errors are below 1e-9, even for the largest chair.
const hair = 1e-6

// An edge that's nearly level is tilted by this much, so that it has a slope.
const least_rise = 1e-8

const quarter_headings = heading_count / 4

// `core` covers some of the cells that are under the chair at every heading.
pub data Footprints { by_heading: List<List<Square>>, core: List<Square> }

// The squares of four headings that are a quarter turn apart, and the least of their middle
// reaches.
data Quartet { squares: List<List<Square>>, middle_reach: Int }

pub fn Footprints.of(chair: Chair, cell_size: CellSize) -> Footprints {
  drawing = Drawing.of(chair, cell_size)
  turns = List.filled_by(drawing.angles, angle => {
    radians = drawing.offset(angle) * heading_radians
    Point { x: radians.cos(), y: radians.sin() }
  })

  var quartets = parallel.filled_by(quarter_headings, heading => {
    match swept(chair, cell_size, heading, drawing, turns) {
      some(cells) => Quartet.by_turning(cells)
      none => Quartet.by_drawing(chair, cell_size, heading, drawing.reach)
    }
  })

  // Four squares, one in each corner, cover a larger one around the pivot.
  middle = quartets.map(quartet => quartet.middle_reach).min() else 0
  level = u64(2 * middle + 1).bit_width() - 1
  var core = [Square { column: -middle, row: -middle, level }].list()
  for quarter in 0..3 { core.push(core[quarter].turned()) }

  by_heading = List.filled_by(heading_count, heading => {
    quartets[heading % quarter_headings].squares[heading / quarter_headings].take()
  })

  Footprints { by_heading, core }
}

fn Quartet.by_turning(cells: Bitmap) -> Quartet {
  var squares: List<List<Square>> = [cells.squares()]
  for quarter in 0..3 {
    squares.push(squares[quarter].map(square => square.turned()))
  }

  Quartet { squares, middle_reach: cells.middle_reach() }
}

fn Quartet.by_drawing(chair: Chair, cell_size: CellSize, first: Heading, reach: Int) -> Quartet {
  var quartet = Quartet { squares: [], middle_reach: reach }
  for heading in first..heading_count by quarter_headings {
    var cells = Bitmap.new(reach)
    for span in footprint(chair, cell_size, heading) {
      cells.add_span(span.row, span.first, span.last)
    }

    quartet.squares.push(cells.squares())
    quartet.middle_reach = min(quartet.middle_reach, cells.middle_reach())
  }

  quartet
}

// An edge at the heading's middle. Its points move by `drift` at most from one angle to the next.
data Edge { a: Point, b: Point, length: F64, drift: F64 }

// An edge at one angle, with its lower end first. `slope` is its run for each unit of rise, and
// `lean` for each unit of length.
data Segment { low: Point, high: Point, slope: F64, lean: F64 }

data Rows { first: Int, last: Int }

type Sweep {
  cell_size: F64,
  cells_per_millimeter: F64,
  margin: F64,
  turns: [Point],
  cells: Bitmap,
  close_calls: List<(Segment, Rows)> = [],
}

// Returns the heading's cells, or none if rounding could change them.
fn swept(
  chair: Chair,
  cell_size: CellSize,
  heading: Heading,
  drawing: Drawing,
  turns: [Point],
) -> Bitmap? {
  points = turned(chair.outline, F64(heading) * heading_radians)
  edges = List.filled_by(points.size, i => {
    (a, b) = edge(points, i)
    radius = max(a.x * a.x + a.y * a.y, b.x * b.x + b.y * b.y).sqrt()
    length = ((b.x - a.x).powi(2) + (b.y - a.y).powi(2)).sqrt()
    Edge { a, b, length, drift: radius * heading_radians / F64(turns.size) }
  })

  // The wider margins reach up to half a heading's swing further than the footprint does.
  var sweep = Sweep {
    cell_size: F64(cell_size),
    cells_per_millimeter: 1.0 / F64(cell_size),
    margin: drawing.margin,
    turns,
    cells: Bitmap.new(drawing.reach + drawing.reach / 16 + 2),
  }

  sweep.fill(edges)

  // The first and last angles account for most of the footprint's edge.
  all_rows = Rows { first: -2 * drawing.reach - 2, last: 2 * drawing.reach + 2 }
  for side in edges {
    for angle in [0, turns.size - 1] { sweep.draw(sweep.segment(side, angle), all_rows) }
  }

  for side in edges { sweep.draw_angles(side, 0, turns.size - 1, all_rows) }
  for (segment, rows) in sweep.close_calls {
    if sweep.rows_to_draw(segment, 0.0, rows) is not none { return none }
  }

  take sweep.cells
}

// Adds the cells whose middles are inside the outline. It has to be the first thing that's drawn.
fn Sweep.fill(edit self, edges: [Edge]) {
  for side in edges {
    (low, high) = if side.a.y < side.b.y { (side.a, side.b) } else { (side.b, side.a) }
    for row in @cells_up(low.y)..@cells_up(high.y) {
      x = x_at(low, high, (F64(row) * @cell_size).clamp(low.y, high.y))
      @cells.flip(@cells_up(x), row)
    }
  }

  @cells.fill_between_pairs()
}

// Draws an edge at whichever angles from `first` to `last` could add a cell to some rows.
fn Sweep.draw_angles(edit self, side: Edge, first: Int, last: Int, within: Rows) {
  decreases last - first

  middle = (first + last) / 2
  segment = @segment(side, middle)
  rows = @rows_to_draw(segment, side.drift * F64(last - middle), within) else return
  @draw(segment, rows)
  if first >= last {
    @close_calls.push((segment, rows))
    return
  }

  @draw_angles(side, first, middle, rows)
  @draw_angles(side, middle + 1, last, rows)
}

inline fn Sweep.segment(self, side: Edge, angle: Int) -> Segment {
  turn = @turns[angle]
  a = Point { x: side.a.x * turn.x - side.a.y * turn.y, y: side.a.x * turn.y + side.a.y * turn.x }
  b = Point { x: side.b.x * turn.x - side.b.y * turn.y, y: side.b.x * turn.y + side.b.y * turn.x }
  (low, top) = if a.y < b.y { (a, b) } else { (b, a) }
  high = Point { x: top.x, y: larger(top.y, low.y + least_rise) }
  run = high.x - low.x
  Segment { low, high, slope: run / (high.y - low.y), lean: run / side.length }
}

inline fn Sweep.draw(edit self, segment: Segment, within: Rows) {
  margin = @margin - hair
  rows = @rows_near(segment, margin, within)
  for row in rows.first..=rows.last {
    (first, last) = @columns_near(segment, margin, row)
    @cells.add_span(row, first, last)
  }
}

// Returns the first and last rows in which a wider margin around a segment would add a cell.
inline fn Sweep.rows_to_draw(self, segment: Segment, wider: F64, within: Rows) -> Rows? {
  margin = @margin + wider + hair
  rows = @rows_near(segment, margin, within)
  var first_row = Int.max_value(), last_row = Int.min_value()
  for row in rows.first..=rows.last {
    (first, last) = @columns_near(segment, margin, row)
    is_drawn = @cells.has_span(row, first, last)
    first_row = min(first_row, if is_drawn { Int.max_value() } else { row })
    last_row = if is_drawn { last_row } else { row }
  }

  if first_row <= last_row { Rows { first: first_row, last: last_row } } else { none }
}

inline fn Sweep.rows_near(self, segment: Segment, margin: F64, within: Rows) -> Rows {
  Rows {
    first: max(@cells_up(segment.low.y - margin) - 1, within.first),
    last: min(@cells_down(segment.high.y + margin) + 1, within.last),
  }
}

// Returns the first and last cells of a row that are within a margin of a segment.
inline fn Sweep.columns_near(self, segment: Segment, margin: F64, row: Int) -> (Int, Int) {
  (bottom, top) = (F64(row - 1) * @cell_size, F64(row + 1) * @cell_size)
  left = segment.furthest(-1.0, margin, bottom, top)
  right = segment.furthest(1.0, margin, bottom, top)
  (@cells_up(left) - 1, @cells_down(right) + 1)
}

// Returns the furthest x that the margin reaches between two heights, to the left for a `way` of -1
// and to the right for 1. The shape is convex, so that's at the height nearest to its furthest end.
inline fn Segment.furthest(self, way: F64, margin: F64, bottom: F64, top: F64) -> F64 {
  y = larger(smaller(if way * @lean > 0.0 { @high.y } else { @low.y }, top), bottom)
  nearest_y = larger(smaller(y + way * @lean * margin, @high.y), @low.y)
  gap = y - nearest_y
  @low.x + (nearest_y - @low.y) * @slope + way * larger(margin * margin - gap * gap, 0.0).sqrt()
}

inline fn Sweep.cells_up(self, length: F64) -> Int {
  nearby((length * @cells_per_millimeter).ceil())
}

inline fn Sweep.cells_down(self, length: F64) -> Int {
  nearby((length * @cells_per_millimeter).floor())
}

inline fn nearby(cells: F64) -> Int {
  cells.to_int(-1_000_000, 1_000_000) else panic("an outline's size is limited")
}

// These take one instruction, where `min` and `max` also have to look for NaN.
inline fn smaller(a: F64, b: F64) -> F64 {
  if a < b { a } else { b }
}

inline fn larger(a: F64, b: F64) -> F64 {
  if a > b { a } else { b }
}
