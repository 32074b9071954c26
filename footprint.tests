import random
import ./plain { Square, gap, placed }
import ./samples { corners, power_chair, random_chair }

fn covers(spans: [Span], column: Int, row: Int) -> Bool {
  spans.any(span => span.row == row and span.first <= column <= span.last)
}

// Returns the least distance from the chair to a cell, over the pivot's cell and evenly spaced
// angles of the heading. Moving the pivot is the same as moving the cell the other way.
fn least_gap(outlines: [List<plain.Point>], cell_size: Int, column: Int, row: Int) -> F64 {
  side = F64(cell_size)
  square = Square { x: F64(column - 1) * side, y: F64(row - 1) * side, side: 2.0 * side }
  var least = F64.infinity()
  for outline in outlines { least = min(least, gap(outline, square)) }
  least
}

fn expect_exact_footprint(chair: Chair, cell_size: CellSize, heading: Heading) {
  spans = footprint(chair, cell_size, heading)
  outlines = List.filled_by(41, i => {
    placed(chair, 0.0, 0.0, (F64(heading) + F64(i) / 40.0 - 0.5) * 5.625)
  })

  // These angles are under 2 mm apart, at the corners of a chair that reaches 800 mm.
  margin = F64(chair.margin)
  for span in spans {
    for column in [span.first, span.last] {
      expect least_gap(outlines, cell_size, column, span.row) <= margin + 2.0
    }

    for column in [span.first - 1, span.last + 1] {
      expect least_gap(outlines, cell_size, column, span.row) > margin
    }
  }

  // One angle is enough to find a piece that's missing altogether, or a notch that was filled in.
  reach = 1_000 / cell_size + 2
  for row in -reach..=reach {
    for column in -reach..=reach {
      distance = least_gap(outlines[20..21], cell_size, column, row)
      expect if covers(spans, column, row) { distance <= margin + 41.0 } else { distance > margin }
    }
  }
}

test "a small square, worked by hand" {
  chair = Chair.new(corners([(40, 40), (-40, 40), (-40, -40), (40, -40)]), 0)
  expect footprint(chair, 100, 0) == List.filled_by(3, i => Span { row: i - 1, first: -1, last: 1 })
}

test "footrests point along x at heading 0, and along y at heading 16" {
  east = footprint(power_chair(), 25, 0)
  expect covers(east, 28, 5) and covers(east, 28, -5) and not covers(east, -28, 5)
  expect not covers(footprint(power_chair(0), 10, 0), 65, 0)  // It's between the footrests.

  north = footprint(power_chair(), 25, 16)
  expect covers(north, 5, 28) and not covers(north, 5, -28)
}

test "a power chair's footprint has the cells that it can touch, and no others" {
  expect_exact_footprint(power_chair(), 50, each(0, 5, 16, 40, 63))
}

test "so has any other outline's" (seed: u32, heading: Heading) {
  var rng = random.new(seed)
  expect_exact_footprint(random_chair(edit rng, 800), rng.between(70, 400), heading)
}

test "spans are in order, and don't touch" (seed: u32, heading: Heading) {
  var rng = random.new(seed)
  spans = footprint(random_chair(edit rng, 200), rng.between(3, 30), heading)
  for i in 1..spans.size {
    expect (spans[i - 1].row, spans[i - 1].last + 1) < (spans[i].row, spans[i].first)
  }
}
