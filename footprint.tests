import random
import ./plain { gap, placed }
import ./samples { cells_of, corners, random_chair, rounded }
import ./test/support/chairs { power_chair }

fn covers(spans: [Span], column: Int, row: Int) -> Bool {
  spans.any(span => span.row == row and span.first <= column <= span.last)
}

// Returns the least distance from the chair to a cell, over the pivot's cell and evenly spaced
// angles of the heading. Moving the pivot is the same as moving the cell the other way.
fn least_gap(outlines: [List<plain.Point>], cell_size: Int, column: Int, row: Int) -> F64 {
  side = F64(cell_size)
  square = plain.Square { x: F64(column - 1) * side, y: F64(row - 1) * side, side: 2.0 * side }
  var least = F64.infinity()
  for outline in outlines { least = min(least, gap(outline, square)) }
  least
}

fn expect_exact_footprint(chair: Chair, cell_size: CellSize, heading: Heading) {
  spans = footprint(chair, cell_size, heading)
  outlines = List.filled_by(41, i => {
    placed(chair, 0.0, 0.0, (F64(heading) + F64(i) / 40.0 - 0.5) * 5.625)
  })

  // These angles are under 2 mm apart, at the corners of a chair that reaches 800 mm.
  margin = F64(chair.margin)
  for span in spans {
    for column in [span.first, span.last] {
      expect least_gap(outlines, cell_size, column, span.row) <= margin + 2.0
    }

    for column in [span.first - 1, span.last + 1] {
      expect least_gap(outlines, cell_size, column, span.row) > margin
    }
  }

  // One angle is enough to find a piece that's missing altogether, or a notch that was filled in.
  extent = 1_000 / cell_size + 2
  for row in -extent..=extent {
    for column in -extent..=extent {
      distance = least_gap(outlines[20..21], cell_size, column, row)
      expect if covers(spans, column, row) { distance <= margin + 41.0 } else { distance > margin }
    }
  }
}

test "a small square chair has the footprint that was worked out by hand" {
  chair = Chair.new(corners([(40, 40), (-40, 40), (-40, -40), (40, -40)]), 0)
  expect footprint(chair, 100, 0) == List.filled_by(3, i => Span { row: i - 1, first: -1, last: 1 })
}

test "footrests point along x at heading 0, and along y at heading 16" {
  east = footprint(power_chair(), 25, 0)
  expect covers(east, 28, 5) and covers(east, 28, -5) and not covers(east, -28, 5)
  expect not covers(footprint(power_chair(0), 10, 0), 65, 0)  // It's between the footrests.

  north = footprint(power_chair(), 25, 16)
  expect covers(north, 5, 28) and not covers(north, 5, -28)
}

test "a power chair's footprint has the cells that it can touch, and no others" {
  expect_exact_footprint(power_chair(), 50, each(0, 5, 16, 40, 63))
}

test "any footprint has the cells that its outline can touch, and no others" (
  seed: u32,
  heading: Heading,
) {
  var rng = random.new(seed)
  expect_exact_footprint(random_chair(edit rng, 800), rng.between(70, 400), heading)
}

// A tip is furthest from any drawing at the heading's two edges. On cells this small, it often
// crosses into another there.
test "the allowance covers all of a tip's drift between two drawings" (
  seed: u32,
  heading: Heading,
) {
  var rng = random.new(seed)
  needle = Chair.new(corners([(rng.between(100, 400), 0), (-2, 2), (-2, -2)]), 0)
  spans = footprint(needle, 1, heading)
  for edge_of_heading in [-0.5, 0.5] {
    tip = placed(needle, 0.0, 0.0, (F64(heading) + edge_of_heading) * 5.625)[0]
    for x in [tip.x.floor(), tip.x.ceil()] {
      for y in [tip.y.floor(), tip.y.ceil()] { expect covers(spans, rounded(x), rounded(y)) }
    }
  }
}

test "a footprint's spans are in order, and don't touch" (seed: u32, heading: Heading) {
  var rng = random.new(seed)
  spans = footprint(random_chair(edit rng, 200), rng.between(3, 30), heading)
  for i in 1..spans.size {
    expect (spans[i - 1].row, spans[i - 1].last + 1) < (spans[i].row, spans[i].first)
  }
}

// Sweeping.

fn expect_same_as_drawn(chair: Chair, cell_size: CellSize, headings: [Int]) {
  footprints = Footprints.of(chair, cell_size)
  for heading in headings {
    var drawn = Set<(Int, Int)>()
    for span in footprint(chair, cell_size, heading) {
      for column in span.first..=span.last { drawn.add((column, span.row)) }
    }

    expect cells_of(footprints.by_heading[heading]) == drawn
    expect drawn.has_all(cells_of(footprints.core))
  }
}

test "a power chair's sweep has the cells that drawing every angle gives" {
  expect_same_as_drawn(power_chair(), 25, List.filled_by(16, i => 17 * i % 64))
}

test "any outline's sweep has the cells that drawing every angle gives" (
  seed: u32,
  heading: Heading,
) {
  var rng = random.new(seed)
  size = rng.between(20, 500)
  chair = random_chair(edit rng, size)
  expect_same_as_drawn(chair, rng.between(size / 20, size) / rng.between(1, 3) + 1, [
    heading,
    63 - heading,
  ])
}

test "a symmetric outline's sweep matches its drawing, whichever corner it starts from" (
  seed: u32,
  heading: Heading,
) {
  var rng = random.new(seed)
  count = rng.between(2, 5)
  left =
    List.filled_by(count, i => (200 - 400 * i / (count - 1) + rng.below(40), rng.between(5, 200)))
  tip: List<(Int, Int)> = if rng.chance(0.5) { [(300, 0)] } else { [] }
  var outline = corners(tip + left + left.reversed().map(((forward, side)) => (forward, -side)))
  outline.rotate_left(rng.below(outline.size))
  expect is_symmetric(outline)
  expect_same_as_drawn(Chair.new(outline, u16(rng.below(30))), rng.between(10, 90), [
    heading,
    63 - heading,
  ])

  outline[rng.below(outline.size)].left += 1
  expect not is_symmetric(outline)
}

// A sharp tip with no margin is what may clip a cell at only a few of the angles.
test "a needle's sweep matches its drawing, though its tip crosses many cells in one heading" {
  (length, cell_size) = each((900, 4), (2_500, 11), (6_000, 37))
  needle = Chair.new(corners([(length, 0), (-5, 5), (-6, -5)]), 0)
  expect_same_as_drawn(needle, cell_size, List.filled_by(8, i => 2 * i))
}

// A chair this small is drawn at one angle, so at four headings its edges can be exactly level, and
// its margin can end exactly on the edge of a cell.
test "a margin that ends exactly on a cell's edge is left to the drawing" {
  box = Chair.new(corners([(9, 9), (-9, 9), (-9, -9), (9, -9)]), each(0, 1, 2))
  expect_same_as_drawn(box, each(1, 2, 5, 10), List.filled_by(16, i => 4 * i))
}

test "the sweep gives up when a margin ends exactly on a cell's edge, and not otherwise" {
  box = Chair.new(corners([(9, 9), (-9, 9), (-9, -9), (9, -9)]), 0)
  turns = [Point { x: 1.0, y: 0.0 }]
  expect swept(box, 10, 0, Drawing.of(box, 10), turns) is none
  expect swept(box, 7, 0, Drawing.of(box, 7), turns) is not none
}
