// Reaches the verdict of `follow_maneuver` without following every piece of every path.
//
// Positions are estimated in single precision, with a bound on their error. Most moves that are
// blocked are still blocked where they end, so that's looked at first. Then a path is tested
// against the quads, several pieces at a time, and only those that fail are tested against the
// cells. If the error could change the verdict, there's no estimate.

part of turnroom

const lanes = 8
type Lanes = [F32; lanes]
const lane_numbers: Lanes = [0.0, 1.0, 2.0, 3.0, 4.0, 5.0, 6.0, 7.0]

// Seven pieces are at most 3.5 cells long, so with padding their box meets 2 by 2 quads at most.
const stretch_pieces = 7

// These bound the rounding errors, several times over. The first two are in cells for each cell of
// a path's length and of its distance from the origin.
const doubt_per_length: F32 = 1e-5
const doubt_per_offset: F32 = 5e-7
const heading_doubt: F32 = 5e-5

// A column or row of up to 65,535 is rounded by less than this in single precision.
const floor_rounding: F32 = 0.02

// With any more doubt, a stretch's box could be wider than a quad.
const max_doubt: F32 = 0.05

type Angle = Int where 0 <= it < full_turn
type Outcome = clear | blocked | unsure

// The cell that the maneuver starts in. Positions are in cells, from its lowest corner.
data Origin { column: Int, row: Int }

// The chair is within `doubt` of (x, y) along each axis.
data Estimate { x: F32, y: F32, doubt: F32, angle: Angle }

// A drive or a curve. `ahead` is as long as the path, and points the way that it sets off.
data Path { x: F32, y: F32, ahead_x: F32, ahead_y: F32, radians: F32 }

// How a path is cut into pieces. `share` is one piece's part of it. Headings are counted from a
// full turn before the edge of heading 0, so that they're never negative.
data Pieces { count: Int, share: F32, bulge: F32, doubt: F32, heading: F32, sweep: F32 }

// The least and the greatest that something is, along part of a path.
data Range { low: Lanes, high: Lanes }

simd fn TurnMap.estimate_maneuver(self, start: Pose, moves: [Move]) -> Verdict? {
  simd.enable_gathers()
  simd512.enable()
  origin = Origin { column: @cell_holding(start.x), row: @cell_holding(start.y) }
  angle: Angle = start.angle.floor_mod(full_turn)

  // These are the headings that are clear wherever the chair may be, and anywhere that it may be.
  var surely = @headings_in_cell(origin.column, origin.row), maybe = surely
  if not surely.has(headings.heading_of(angle)) { return :start_blocked }
  var pose = Estimate {
    x: F32(start.x - origin.column * @cell_size) * @cells_per_millimeter,
    y: F32(start.y - origin.row * @cell_size) * @cells_per_millimeter,
    doubt: doubt_per_length,
    angle,
  }

  for index, move in moves {
    (distance, turn) = distance_and_turn(move)
    end_angle: Angle = (pose.angle + turn).floor_mod(full_turn)
    if distance == 0 {
      if not maybe.can_turn(pose.angle, turn) { return :blocked(index) }
      if surely != maybe and not surely.can_turn(pose.angle, turn) { return none }
      pose.angle = end_angle
      continue
    }

    length = F32(distance) * @cells_per_millimeter
    doubt = pose.doubt
      + doubt_per_length * length.abs()
      + doubt_per_offset * (pose.x.abs() + pose.y.abs())
    if turn.abs() > half_turn or doubt > max_doubt { return none }

    (cos, sin) = rough_direction(pose.angle)
    path = Path {
      x: pose.x,
      y: pose.y,
      ahead_x: length * cos,
      ahead_y: length * sin,
      radians: F32(turn) * radians_per_angle,
    }

    (x, y) = path.at(1.0)
    (surely, maybe) = @headings_around(origin, x, y, doubt)
    if not maybe.has(headings.heading_of(end_angle)) { return :blocked(index) }

    count = max(by_length(distance, @cell_size), turn.abs().ceil_div(heading_step / 2))
    share = 1.0 / F32(count)
    pieces = Pieces {
      count,
      share,
      bulge: (length * path.radians).abs() * (share * share * 0.125),
      doubt,
      heading: (F32(pose.angle) + F32(full_turn) + F32(heading_step) / 2.0) * headings_per_angle,
      sweep: F32(turn) * headings_per_angle,
    }

    match @estimate_path(origin, path, pieces) {
      :clear => pose = Estimate { x, y, doubt, angle: end_angle }
      :blocked => return :blocked(index)
      :unsure => return none
    }
  }

  :clear
}

inline fn by_length(distance: Distance, cell_size: CellSize) -> Int {
  (2 * distance.abs()).ceil_div(cell_size)
}

inline fn TurnMap.headings_around(
  self,
  origin: Origin,
  x: F32,
  y: F32,
  doubt: F32,
) -> (Headings, Headings) {
  (first_column, last_column) =
    (origin.column + cell_at(x - doubt), origin.column + cell_at(x + doubt))
  (first_row, last_row) = (origin.row + cell_at(y - doubt), origin.row + cell_at(y + doubt))
  one = @headings_in_cell(first_column, first_row)
  if (first_column == last_column) & (first_row == last_row) { return (one, one) }
  @headings_in_cells(first_column, last_column, first_row, last_row)
}

// Returns the headings that are clear in all of some cells, and those that are in any of them.
fn TurnMap.headings_in_cells(
  self,
  first_column: Int,
  last_column: Int,
  first_row: Int,
  last_row: Int,
) -> (Headings, Headings) {
  hint.no_inline()
  var in_all = u64.max_value(), in_any = u64(0)
  for row in first_row..=last_row {
    for column in first_column..=last_column {
      bits = @headings_in_cell(column, row).bits
      (in_all, in_any) = (in_all & bits, in_any | bits)
    }
  }

  (Headings { bits: in_all }, Headings { bits: in_any })
}

// `max_doubt` keeps a position far inside this range.
inline fn cell_at(position: F32) -> i32 {
  i32(position.floor().to_int_clamped(-1_000_000, 1_000_000))
}

inline fn TurnMap.estimate_path(self, origin: Origin, path: Path, pieces: Pieces) -> Outcome {
  var first = 0
  while first < pieces.count {
    var doubtful = @doubtful_stretches(origin, path, pieces, first)
    while doubtful != 0 {
      start = first + stretch_pieces * doubtful.trailing_zeros()
      if start >= pieces.count { break }
      outcome = @estimate_stretch(origin, path, pieces, start)
      if outcome is not :clear { return outcome }
      doubtful &= doubtful - 1
    }

    first += lanes * stretch_pieces
  }

  :clear
}

// Returns a bit for each of the next stretches, which is set unless the quads show that it's clear.
inline fn TurnMap.doubtful_stretches(
  self,
  origin: Origin,
  path: Path,
  pieces: Pieces,
  first: Int,
) -> u32 {
  (xs, ys, turning) = ranges(path, pieces, first, stretch_pieces)
  quads = @cells.quads

  // A stretch bulges by the square of its length, and its pieces' boxes are padded too.
  padding = F32(stretch_pieces * stretch_pieces + 1) * pieces.bulge + pieces.doubt + floor_rounding
  (column, row) = (F32(origin.column), F32(origin.row))
  left = quads_at(xs.low, column - padding, quads.last_column)
  right = quads_at(xs.high, column + padding, quads.last_column)
  var below = quads_at(ys.low, row - padding, quads.last_row)
  var above = quads_at(ys.high, row + padding, quads.last_row)
  for k in 0..lanes { below[k] *%= i32(quads.stride) }
  for k in 0..lanes { above[k] *%= i32(quads.stride) }

  var missing = headings_in(turning, heading_doubt)
  var clear = [u64(0); lanes]
  for k in 0..lanes { clear[k] = quads.bits[Int(below[k] +% left[k])] }
  for k in 0..lanes { clear[k] &= quads.bits[Int(below[k] +% right[k])] }
  for k in 0..lanes { clear[k] &= quads.bits[Int(above[k] +% left[k])] }
  for k in 0..lanes { clear[k] &= quads.bits[Int(above[k] +% right[k])] }
  for k in 0..lanes { missing[k] &= ~clear[k] }

  var doubtful = u32(0)
  for k in 0..lanes {
    doubtful |= if missing[k] != 0 { u32(1) << k } else { 0 }
  }

  doubtful
}

inline fn quads_at(positions: Lanes, offset: F32, last: u16) -> [i32; lanes] {
  var quads = [i32(0); lanes]
  for k in 0..lanes {
    quads[k] = min(i32(((positions[k] + offset) * 0.25).to_int_clamped(0, 65_535)), i32(last))
  }

  quads
}

// Tests the pieces of one stretch against the cells.
inline fn TurnMap.estimate_stretch(
  self,
  origin: Origin,
  path: Path,
  pieces: Pieces,
  first: Int,
) -> Outcome {
  (xs, ys, turning) = ranges(path, pieces, first, 1)
  padding = pieces.bulge + pieces.doubt
  (left, right) = (cells_at(xs.low, -padding), cells_at(xs.high, padding))
  (below, above) = (cells_at(ys.low, -padding), cells_at(ys.high, padding))
  needed = headings_in(turning, heading_doubt)
  for k in 0..min(stretch_pieces, pieces.count - first) {
    (first_column, last_column) = (origin.column + left[k], origin.column + right[k])
    (first_row, last_row) = (origin.row + below[k], origin.row + above[k])
    var clear = @headings_in_cell(first_column, first_row).bits
      & @headings_in_cell(last_column, last_row).bits
    if (first_column != last_column) & (first_row != last_row) {
      clear &= @headings_in_cell(first_column, last_row).bits
        & @headings_in_cell(last_column, first_row).bits
    }

    if needed[k] & ~clear != 0 {
      return if @is_surely_blocked(origin, path, pieces, first + k) { :blocked } else { :unsure }
    }
  }

  :clear
}

// Tests only the cells and headings that a piece needs whatever the errors are.
fn TurnMap.is_surely_blocked(self, origin: Origin, path: Path, pieces: Pieces, piece: Int) -> Bool {
  hint.no_inline()
  (from, to) = (F32(piece) * pieces.share, F32(piece + 1) * pieces.share)
  ((from_x, from_y), (to_x, to_y)) = (path.at(from), path.at(to))
  padding = pieces.bulge - pieces.doubt
  (clear, _) = @headings_in_cells(
    origin.column + cell_at(min(from_x, to_x) - padding),
    origin.column + cell_at(max(from_x, to_x) + padding),
    origin.row + cell_at(min(from_y, to_y) - padding),
    origin.row + cell_at(max(from_y, to_y) + padding),
  )

  [from, to].any(share => {
    heading = pieces.heading_at(share)
    whole = cell_at(heading - heading_doubt)
    whole == cell_at(heading + heading_doubt) and not clear.has(Int(whole) & 63)
  })
}

inline fn cells_at(positions: Lanes, offset: F32) -> [i32; lanes] {
  var cells = [i32(0); lanes]
  for k in 0..lanes { cells[k] = cell_at(positions[k] + offset) }
  cells
}

// Returns the ranges of x, y and the heading between the ends of groups of pieces, one in each
// lane.
inline fn ranges(path: Path, pieces: Pieces, first: Int, group: Int) -> (Range, Range, Range) {
  var xs = Range { low: [0.0; lanes], high: [0.0; lanes] }, ys = xs, turning = xs
  for k in 0..lanes {
    start = lane_numbers[k].mul_add(F32(group), F32(first))
    from = smaller(start * pieces.share, 1.0)
    to = smaller((start + F32(group)) * pieces.share, 1.0)
    ((from_x, from_y), (to_x, to_y)) = (path.at(from), path.at(to))
    (from_heading, to_heading) = (pieces.heading_at(from), pieces.heading_at(to))
    (xs.low[k], xs.high[k]) = (smaller(from_x, to_x), larger(from_x, to_x))
    (ys.low[k], ys.high[k]) = (smaller(from_y, to_y), larger(from_y, to_y))
    (turning.low[k], turning.high[k]) =
      (smaller(from_heading, to_heading), larger(from_heading, to_heading))
  }

  (xs, ys, turning)
}

// These take one instruction, where `min` and `max` also have to look for NaN.
inline fn smaller(a: F32, b: F32) -> F32 {
  if a < b { a } else { b }
}

inline fn larger(a: F32, b: F32) -> F32 {
  if a > b { a } else { b }
}

// Returns the bits of the headings in each range, when it's widened.
inline fn headings_in(turning: Range, wider: F32) -> [u64; lanes] {
  var first = [i32(0); lanes], last = [i32(0); lanes], bits = [u64(0); lanes]
  for k in 0..lanes {
    first[k] = i32((turning.low[k] - wider).to_int_clamped(0, 255))
  }

  for k in 0..lanes {
    last[k] = i32((turning.high[k] + wider).to_int_clamped(0, 255))
  }

  for k in 0..lanes {
    arc = (u64(2) <<% Int((last[k] -% first[k]) & 63)) -% 1
    bits[k] = (arc <<% Int(first[k] & 63)) | (arc >> Int((0 -% first[k]) & 63))
  }

  bits
}

inline fn Pieces.heading_at(self, share: F32) -> F32 { @sweep.mul_add(share, @heading) }

// Returns where the chair is after a share of a path that turns by half a turn at most.
inline fn Path.at(self, share: F32) -> (F32, F32) {
  radians = @radians * share
  square = radians * radians
  along = share * series(sine_terms, square)
  aside = share * radians * series(cosine_terms, square)
  (
    along.mul_add(@ahead_x, aside.mul_add(-@ahead_y, @x)),
    along.mul_add(@ahead_y, aside.mul_add(@ahead_x, @y)),
  )
}

// These are the Taylor series of sin(a) / a and (1 - cos(a)) / a², in powers of a².
const sine_terms: [F32; 8] = taylor_terms(1)
const cosine_terms: [F32; 8] = taylor_terms(2)

fn taylor_terms(first: Int) -> [F32; 8] {
  var terms = [F32(0); 8], term = 1.0 / F64(first)
  for n in 0..8 {
    terms[n] = F32(term)
    term /= -F64((first + 2 * n + 1) * (first + 2 * n + 2))
  }

  terms
}

// Adds the terms in pairs, so that fewer steps wait for each other.
inline fn series(terms: [F32; 8], x: F32) -> F32 {
  square = x * x
  low = terms[3].mul_add(x, terms[2]).mul_add(square, terms[1].mul_add(x, terms[0]))
  high = terms[7].mul_add(x, terms[6]).mul_add(square, terms[5].mul_add(x, terms[4]))
  high.mul_add(square * square, low)
}

const radians_per_angle = F32(pi / 180_000.0)
const headings_per_angle = F32(1.0 / F64(heading_step))

// The cosine and sine of every 1,024th angle.
const coarse_directions: List<(F32, F32)> = List.filled_by(full_turn.ceil_div(1_024), step => {
  exact = direction(F64(1_024 * step))
  (F32(exact.x), F32(exact.y))
})

inline fn rough_direction(angle: Angle) -> (F32, F32) {
  (cos, sin) = coarse_directions[angle >> 10]
  rest = F32(angle & 1_023) * radians_per_angle
  square = rest * rest
  (rest_cos, rest_sin) = (square.mul_add(-0.5, 1.0), (rest * square).mul_add(-1.0 / 6.0, rest))
  (cos.mul_add(rest_cos, -sin * rest_sin), sin.mul_add(rest_cos, cos * rest_sin))
}
