import random
import ./footprint { Span, footprint }
import ./region { region_columns }
import ./samples { corners, open_floor, random_chair, random_floor }
import ./test/support/chairs { power_chair }

fn fitted(floor: Floor, chair: Chair) -> List<u64> {
  clear = clear_headings(floor, chair)
  List.filled_by(floor.columns * floor.rows, i => clear.get(i % floor.columns, i / floor.columns))
}

// Looks at every cell of every footprint, from every pivot.
fn plain_fitted(floor: Floor, chair: Chair) -> List<u64> {
  var clear = List.filled(floor.columns * floor.rows, u64(0))
  for heading in 0..64 {
    spans = footprint(chair, floor.cell_size, heading)
    for cell in 0..clear.size {
      if is_free(floor, spans, cell % floor.columns, cell / floor.columns) {
        clear[cell] |= u64(1) << heading
      }
    }
  }

  clear
}

fn is_free(floor: Floor, spans: [footprint.Span], column: Int, row: Int) -> Bool {
  for span in spans {
    for offset in span.first..=span.last {
      if floor.get(column + offset, row + span.row) is not :free { return false }
    }
  }

  true
}

test "the fitted headings match a plain version" (seed: u32) {
  var rng = random.new(seed)
  floor = random_floor(edit rng, rng.between(1, 80), rng.between(1, 20), 100, rng.below(8))
  chair = random_chair(edit rng, rng.between(100, 700))
  expect fitted(floor, chair) == plain_fitted(floor, chair)
}

test "the fitted headings match a plain version at the edges of blocks and regions" {
  columns = each(
    63,
    64,
    65,
    region_columns - 1,
    region_columns,
    region_columns + 1,
    2 * region_columns + 70,
  )
  var rng = random.new(columns)
  floor = random_floor(edit rng, columns, 10, 200, columns / 20)
  clear = fitted(floor, power_chair())
  expect clear == plain_fitted(floor, power_chair()) and clear.any(bits => bits != 0)
}

test "the fitted headings match a plain version on a floor of more regions than one wave" {
  var rng = random.new(1)
  floor = random_floor(edit rng, 12, 64 * wave_regions + 70, 400, 150)
  clear = fitted(floor, power_chair())
  expect clear == plain_fitted(floor, power_chair()) and clear.any(bits => bits != 0)
}

test "the fitted headings match a plain version for spans that are longer than a word" {
  set_time_limit(120s)
  (front, back) = each((60, 1), (63, 63), (62, 64), (140, 130), (2, 280))
  pole = Chair.new(corners([(front, 1), (-back, 1), (-back, -1), (front, -1)]), 0)
  var floor = open_floor(region_columns, 38, 1)
  floor.set(60, 19, :blocked)
  clear = fitted(floor, pole)
  expect clear == plain_fitted(floor, pole) and clear.any(bits => bits != 0)
}

test "a chair that's larger than the floor fits nowhere" {
  (columns, rows) = each((1, 1), (3, 200), (200, 3), (64, 1), (region_columns, 1))
  expect fitted(open_floor(columns, rows, 25), power_chair()).all(bits => bits == 0)
}

test "the largest chair, on the smallest cells, isn't drawn for a floor that can't hold it" {
  widest = corners([(-32_768, -32_768), (32_767, -32_768), (32_767, 32_767), (-32_768, 32_767)])
  expect fitted(open_floor(100, 100, 1), Chair.new(widest, 65_535)).all(bits => bits == 0)
}

test "a wide margin or a long pole isn't drawn for a floor that's long enough but too narrow" {
  (front, margin) = each((5, 65_000), (32_000, 0))
  chair = Chair.new(corners([(front, 0), (-5, 5), (-5, -5)]), u16(margin))
  expect fitted(open_floor(65_535, 2, 1), chair).all(bits => bits == 0)
}

test "a pole is drawn for the narrowest floor that holds it" {
  pole = Chair.new(corners([(100, 0), (-1, 1), (-1, -1)]), each(0, 9))
  rows = each(13, 31)
  floor = open_floor(130, rows, 1)
  clear = fitted(floor, pole)
  expect clear == plain_fitted(floor, pole)
  expect clear.any(bits => bits != 0) == (rows >= 13 + 2 * pole.margin)
}

test "a floor that's just the size of a footprint has room for it, and a smaller one hasn't" (
  seed: u32,
) {
  var rng = random.new(seed)
  length = rng.between(100, 1_500)
  chair = if rng.chance(0.5) {
    random_chair(edit rng, length)
  } else {
    Chair.new(corners([(length, 0), (-1, 1), (-1, -1)]), u16(rng.below(2) * rng.below(length / 10)))
  }

  (cell_size, heading) = (
    length / rng.between(5, 90) + 1,
    if rng.chance(0.5) { 16 * rng.below(4) } else { rng.below(64) },
  )
  spans = footprint(chair, cell_size, heading)
  left = spans.map(span => span.first).min() else panic("a footprint has cells")
  right = spans.map(span => span.last).max() else panic("a footprint has cells")
  (bottom, top) = (spans[0].row, spans[spans.size - 1].row)

  exact = clear_headings(open_floor(right - left + 1, top - bottom + 1, cell_size), chair)
  expect (exact.get(-left, -bottom) >> heading) & 1 == 1
  smaller = open_floor(right - left + 1, top - bottom, cell_size)
  expect fitted(smaller, chair).all(bits => (bits >> heading) & 1 == 0)
}
