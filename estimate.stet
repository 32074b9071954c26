// Reaches the verdict of `follow_maneuver` without following every piece of every path.
//
// Positions are estimated, with a bound on their error. Most moves that are blocked are still
// blocked where they end, so that's looked at first. Then a path is tested against the quads, in
// stretches of several pieces, and only the stretches that fail are tested against the cells. If
// the error could change the verdict, there's no estimate.

part of turnroom

const lanes = 8
type Lanes<T> = [T; lanes]
const lane_numbers: Lanes<F32> = [0.0, 1.0, 2.0, 3.0, 4.0, 5.0, 6.0, 7.0]

// Seven pieces are at most 3.5 cells long, so with padding their box meets 2 by 2 quads at most.
const stretch_pieces = lanes - 1

// Positions are counted in ticks from the floor's corner, and a cell's side is 2^14 of them.
const cell_shift = 14
const quad_shift = cell_shift + 2
const tile_shift = cell_shift + 3
type Ticks = Int where -(1 << 26) < it < (1 << 30) + (1 << 26)

// These ranges show that the sums in the lanes can't overflow.
type Offset = i32 where -(1 << 26) <= it <= 1 << 26
type Position = i32 where -(1 << 27) < it < (1 << 30) + (1 << 27)
type Padding = i32 where 0 <= it < 1 << cell_shift
type QuadNumber = i32 where 0 <= it <= 1 << 14
type HeadingNumber = u32 where it < 256

// Doubt grows by a tick for every eight pieces of a path, which is about ten times its worst error.
// With more doubt than the limit, a stretch's box could be wider than a quad.
const pieces_per_tick = 8
const max_doubt = 800
type Doubt = Int where 0 <= it <= max_doubt

// This bounds the rounding error in a count of headings.
const heading_doubt: F32 = 5e-5

// An angle that's measured from the clockwise edge of heading 0.
type Bearing = Int where 0 <= it < full_turn
type Outcome = clear | blocked | unsure

// The chair is within `doubt` of (x, y) along each axis.
data Estimate { x: Ticks, y: Ticks, doubt: Doubt, bearing: Bearing }

// A bend is up to half a turn, and a curl up to a full one.
type Shape = straight | bend | curl

// A drive or a curve, and how it's cut into pieces.
data Path {
  x: Ticks,
  y: Ticks,
  doubt: Doubt,
  shape: Shape,
  ahead_x: F32,  // The way that it sets off, as long as the whole path.
  ahead_y: F32,
  radians: F32,
  heading: F32,  // Counted from a full turn before bearing 0, so that it never goes negative.
  sweep: F32,    // The turn, in headings.
  share: F32,    // One piece's part of the path.
  bulge: F32,    // As in `Pieces`.
}

// Parts of a path, one in each lane, by what something is at their two ends.
data Ends<T> { from: Lanes<T>, to: Lanes<T> }
const no_positions: Ends<Position> = Ends { from: [0; lanes], to: [0; lanes] }
data Box { left: Int, right: Int, bottom: Int, top: Int }

// The chair has to be clear at the start, where the headings are `at_start`.
simd fn TurnMap.estimate_maneuver(
  self,
  start: Pose,
  at_start: Headings,
  moves: [Move],
) -> Verdict? {
  simd.enable_gathers()
  simd512.enable()
  bearing = headings.from_first_edge(start.angle)
  var pose = Estimate { x: @ticks(start.x), y: @ticks(start.y), doubt: 0, bearing }
  for index, move in moves {
    (distance, turn) = distance_and_turn(move)

    // A drive gets its own copy of the code, in which all that's about turning drops out.
    outcome = if distance == 0 {
      @estimate_turn(edit pose, turn, at_start)
    } else if turn == 0 {
      @estimate_path(edit pose, distance, 0)
    } else {
      @estimate_path(edit pose, distance, turn)
    }

    if outcome is :blocked { return :blocked(index) }
    if outcome is :unsure { return none }
  }

  :clear
}

inline fn TurnMap.ticks(self, position: Int) -> Ticks {
  Int((u64(position) << (cell_shift + 1)).mul_high(@reciprocal))
}

inline fn TurnMap.estimate_turn(
  self,
  edit pose: Estimate,
  turn: Turn,
  at_start: Headings,
) -> Outcome {
  // Starting a full turn further on keeps both ends positive.
  from = pose.bearing / heading_step + headings.heading_count
  to = (pose.bearing + full_turn + turn.clamp(-full_turn, full_turn)) / heading_step
  passed = (u64.max_value() >> max(63 - (to - from).abs(), 0)).rotate_left(min(from, to) & 63)
  pose.bearing = (pose.bearing + turn).floor_mod(full_turn)

  // There's no doubt until the chair has moved.
  if pose.doubt == 0 {
    return if passed & ~at_start.bits == 0 { :clear } else { :blocked }
  }

  (in_all, in_any) = @headings_in_box(Box.around(pose.x, pose.y, pose.doubt))
  if passed & ~in_all == 0 { :clear } else if passed & ~in_any != 0 { :blocked } else { :unsure }
}

inline fn Box.around(x: Int, y: Int, padding: Int) -> Box { Box.between(x, y, x, y, padding) }

// Returns the cells that the box between two points meets, when it's padded.
inline fn Box.between(x: Int, y: Int, other_x: Int, other_y: Int, padding: Int) -> Box {
  Box {
    left: (min(x, other_x) - padding) >> cell_shift,
    right: (max(x, other_x) + padding) >> cell_shift,
    bottom: (min(y, other_y) - padding) >> cell_shift,
    top: (max(y, other_y) + padding) >> cell_shift,
  }
}

// Returns the headings that are clear in all of a box's cells, and those that are in any.
inline fn TurnMap.headings_in_box(self, box: Box) -> (u64, u64) {
  var in_all = u64.max_value(), in_any = u64(0)
  for row in box.bottom..=box.top {
    for column in box.left..=box.right {
      bits = @headings_in_cell(column, row).bits
      (in_all, in_any) = (in_all & bits, in_any | bits)
    }
  }

  (in_all, in_any)
}

// The length is in ticks.
inline fn Path.new(start: Estimate, length: F32, turn: Turn, pieces: Int) -> Path {
  require length.abs() < 6e7, -full_turn <= turn <= full_turn

  (cos, sin) = rough_direction(start.bearing)
  (share, radians) = (1.0 / F32(pieces), F32(turn) * radians_per_angle)
  Path {
    x: start.x,
    y: start.y,
    doubt: start.doubt,
    shape: if turn == 0 { :straight } else if turn.abs() <= half_turn { :bend } else { :curl },
    ahead_x: length * cos,
    ahead_y: length * sin,
    radians,
    heading: (F32(start.bearing + full_turn) + 0.5) * headings_per_angle,
    sweep: F32(turn) * headings_per_angle,
    share,
    bulge: if turn == 0 { 0.0 } else { (length * radians * 0.125).abs() * share * share },
  }
}

// Works back from the path's end, with a stretch in each lane.
inline fn TurnMap.estimate_path(
  self,
  edit pose: Estimate,
  distance: Distance,
  turn: Turn,
) -> Outcome {
  if turn.abs() > full_turn { return :unsure }
  pieces = max(@cell_holding(2 * distance.abs() - 1) + 1, turn.abs().ceil_div(heading_step / 2))
  doubt = Doubt.of(pose.doubt + 3 + pieces / pieces_per_tick) else return :unsure
  pose.doubt = doubt
  path = Path.new(pose, F32(distance) * @ticks_per_millimeter, turn, pieces)
  if turn != 0 { pose.bearing = (pose.bearing + full_turn + turn) % full_turn }
  var outcome = Outcome.clear, left = pieces
  while left > 0 {
    shares = path.shares(left, stretch_pieces)
    (xs, ys) = path.ends(shares)
    if left == pieces {
      (pose.x, pose.y) = (Int(xs.to[0]), Int(ys.to[0]))
      if @is_tile_blocked(pose) { return :blocked }
    }

    var doubtful = @doubtful_stretches(path, shares, xs, ys)
    while doubtful != 0 {
      lane = doubtful.trailing_zeros()
      doubtful &= doubtful - 1
      chord = Chord {
        from_x: xs.from[lane],
        from_y: ys.from[lane],
        to_x: xs.to[lane],
        to_y: ys.to[lane],
      }

      match @estimate_stretch(path, left - lane * stretch_pieces, chord) {
        :clear => {}
        :blocked => return :blocked
        :unsure => outcome = :unsure
      }
    }

    left -= lanes * stretch_pieces
  }

  outcome
}

// Says whether the chair is surely in a tile that lacks its heading throughout.
inline fn TurnMap.is_tile_blocked(self, pose: Estimate) -> Bool {
  (x, y) = (pose.x - pose.doubt, pose.y - pose.doubt)
  if ((x ^ (pose.x + pose.doubt)) | (y ^ (pose.y + pose.doubt))) >> tile_shift != 0 { return false }
  is_on_floor = 0 <= x >> cell_shift < @cells.columns and 0 <= y >> cell_shift < @cells.rows
  if not is_on_floor { return false }
  union = Headings { bits: @cells.union_of_tile(x >> tile_shift, y >> tile_shift) }
  not union.has(pose.bearing / heading_step)
}

// Returns a bit for each stretch, which is set unless the quads show that it's clear.
inline fn TurnMap.doubtful_stretches(
  self,
  path: Path,
  shares: Ends<F32>,
  xs: Ends<Position>,
  ys: Ends<Position>,
) -> u32 {
  // A stretch bulges by the square of its length, and its pieces' boxes are padded too.
  padding: Padding =
    ticks_over(F32(stretch_pieces * stretch_pieces + 1) * path.bulge) + i32(path.doubt)
  quads = @cells.quads
  (first_columns, last_columns) = quads_between(xs, padding, quads.last_column)
  (below, above) = quads_between(ys, padding, quads.last_row)
  var clear = [u64.max_value(); lanes]
  for rows in [below, above] {
    for columns in [first_columns, last_columns] {
      for k in 0..lanes { clear[k] &= @cells.quad(columns[k], rows[k]) }
    }
  }

  (first, last) = path.headings_between(shares)
  lanes_where(k => {
    arc = u64.max_value() >> Int(63 + first[k] - last[k])
    needed = arc.rotate_left(Int(first[k] & 63))
    (needed & ~clear[k] != 0) & (shares.to[k] > 0.0)
  })
}

inline fn lanes_where(test: fn(Int) -> Bool) -> u32 {
  var bits = u32(0)
  for k in 0..lanes {
    bits |= if test(k) { u32(1) << k } else { 0 }
  }

  bits
}

// Returns the first and last quads along one axis. One that's past the floor's edge becomes the
// empty one at the edge.
inline fn quads_between(
  ends: Ends<Position>,
  padding: Padding,
  last: QuadCount,
) -> (Lanes<QuadNumber>, Lanes<QuadNumber>) {
  var low: Lanes<QuadNumber> = [0; lanes], high: Lanes<QuadNumber> = [0; lanes]
  for k in 0..lanes {
    low[k] = ((min(ends.from[k], ends.to[k]) - padding) >> quad_shift).clamp(0, i32(last))
    high[k] = ((max(ends.from[k], ends.to[k]) + padding) >> quad_shift).clamp(0, i32(last))
  }

  (low, high)
}

data Chord { from_x: Ticks, from_y: Ticks, to_x: Ticks, to_y: Ticks }

const reciprocals: Lanes<F32> = [
  0.0,
  1.0,
  1.0 / 2.0,
  1.0 / 3.0,
  1.0 / 4.0,
  1.0 / 5.0,
  1.0 / 6.0,
  1.0 / 7.0,
]

// Tests the stretch that ends after `left` pieces against the cells, working back with a piece in
// each lane. Most pieces need only the cells at their two ends.
simd fn TurnMap.estimate_stretch(self, path: Path, left: Int, chord: Chord) -> Outcome {
  simd512.enable()
  count = min(left, stretch_pieces)

  // The stretch is taken for a parabola, which is off by less than 1.5 times a piece's bulge.
  (back_x, back_y) = (F32(chord.from_x - chord.to_x), F32(chord.from_y - chord.to_y))
  half_radians = 0.5 * path.radians * path.share * F32(count)
  var xs = no_positions
  var ys = no_positions
  for k in 0..lanes {
    (near, far) =
      (lane_numbers[k] * reciprocals[count], (lane_numbers[k] + 1.0) * reciprocals[count])
    (near_aside, far_aside) = (near * (1.0 - near) * half_radians, far * (1.0 - far) * half_radians)
    xs.to[k] = i32(chord.to_x) + whole_ticks(near_aside.mul_add(-back_y, near * back_x))
    ys.to[k] = i32(chord.to_y) + whole_ticks(near_aside.mul_add(back_x, near * back_y))
    xs.from[k] = i32(chord.to_x) + whole_ticks(far_aside.mul_add(-back_y, far * back_x))
    ys.from[k] = i32(chord.to_y) + whole_ticks(far_aside.mul_add(back_x, far * back_y))
  }

  doubt = ticks_over(1.5 * path.bulge) + i32(path.doubt + 2)
  padding: Padding = ticks_over(path.bulge) + doubt
  (columns, rows) = (i32(@cells.columns), i32(@cells.rows))

  // Item k is where piece k ends, and item k + 1 where it starts.
  var tiles = [u32(0); lanes], items: Lanes<Item> = [0; lanes]
  for k in 0..lanes {
    (column, row) =
      ((xs.to[k] >> cell_shift).clamp(0, columns - 1), (ys.to[k] >> cell_shift).clamp(0, rows - 1))
    (tiles[k], items[k]) = @cells.place_of(u16(column), u16(row))
  }

  // A piece whose box has other cells, or leaves the floor, is looked at by itself below.
  var doubtful = lanes_where(k => {
    (x, y) = (Span.of(xs, k, padding), Span.of(ys, k, padding))
    has_more_cells = (x.last - x.first) + (y.last - y.first) > min(x.steps + y.steps, 1)
    has_more_cells | (min(x.first, y.first) < 0) | (x.last >= columns) | (y.last >= rows)
  })

  shares = path.shares(left, 1)
  (first, last) = path.headings_between(shares)
  var needed = [u64(0); lanes]
  for k in 0..lanes {
    needed[k] = (u64(1) << Int(first[k] & 63)) | (u64(1) << Int(last[k] & 63))
  }

  var later = @cells.set_at(tiles[0], items[0])
  for k in 0..count {
    earlier = @cells.set_at(tiles[k + 1], items[k + 1])
    doubtful |= u32(Int(needed[k] & ~(earlier & later) != 0)) << k
    later = earlier
  }

  doubtful &= (u32(1) << count) - 1
  var outcome = Outcome.clear
  while doubtful != 0 {
    k = doubtful.trailing_zeros()
    doubtful &= doubtful - 1
    (from_x, from_y, to_x, to_y) = (Int(xs.from[k]), Int(ys.from[k]), Int(xs.to[k]), Int(ys.to[k]))
    (in_all, _) = @headings_in_box(Box.between(from_x, from_y, to_x, to_y, padding))
    if needed[k] & ~in_all == 0 { continue }

    // Only the cells and headings that the piece needs whatever the errors are can block it.
    (from_heading, to_heading) =
      (path.sure_heading(shares.from[k]), path.sure_heading(shares.to[k]))
    (inner, _) = @headings_in_box(Box.between(from_x, from_y, to_x, to_y, -Int(doubt)))
    if (from_heading | to_heading) & ~inner != 0 { return :blocked }
    (_, at_end) = @headings_in_box(Box.around(to_x, to_y, doubt))
    if (from_heading | to_heading) & ~at_end != 0 { return :blocked }
    outcome = :unsure
  }

  outcome
}

// The cells of a piece's box along one axis, and how many cells apart the piece's ends are.
data Span { first: i32, last: i32, steps: i32 }

inline fn Span.of(ends: Ends<Position>, lane: Int, padding: Padding) -> Span {
  (low, high) = (min(ends.from[lane], ends.to[lane]), max(ends.from[lane], ends.to[lane]))
  Span {
    first: (low - padding) >> cell_shift,
    last: (high + padding) >> cell_shift,
    steps: (high >> cell_shift) - (low >> cell_shift),
  }
}

// Only a clamped conversion can be done in lanes. It never clamps, as `Path.new` checks the length.
inline fn whole_ticks(length: F32) -> Offset { i32(length.to_int_clamped(-(1 << 26), 1 << 26)) }
inline fn ticks_over(length: F32) -> i32 { whole_ticks(length) + 1 }

// Returns how far along the path some groups of pieces start and end, working back from the first
// `left` pieces' end. Groups that would come before the path's start are at its start.
inline fn Path.shares(self, left: Int, group: Int) -> Ends<F32> {
  var shares = Ends { from: [F32(0); lanes], to: [F32(0); lanes] }
  for k in 0..lanes {
    shares.from[k] = larger(F32(left) - (lane_numbers[k] + 1.0) * F32(group), 0.0) * @share
    shares.to[k] = larger(F32(left) - lane_numbers[k] * F32(group), 0.0) * @share
  }

  shares
}

// Returns the first and last headings that the chair may have between some shares of the path.
inline fn Path.headings_between(
  self,
  shares: Ends<F32>,
) -> (Lanes<HeadingNumber>, Lanes<HeadingNumber>) {
  if @shape is :straight {
    return ([whole_heading(@heading); lanes], [whole_heading(@heading); lanes])
  }

  var first: Lanes<HeadingNumber> = [0; lanes], last: Lanes<HeadingNumber> = [0; lanes]
  for k in 0..lanes {
    (from, to) = (@heading_at(shares.from[k]), @heading_at(shares.to[k]))
    first[k] = whole_heading(smaller(from, to) - heading_doubt)
    last[k] = whole_heading(larger(from, to) + heading_doubt)
  }

  (first, last)
}

// Returns the bit of the heading after a share of the path, or 0 if rounding could change it.
inline fn Path.sure_heading(self, share: F32) -> u64 {
  heading = whole_heading(@heading_at(share) - heading_doubt)
  is_sure = heading == whole_heading(@heading_at(share) + heading_doubt)
  if is_sure { u64(1) << Int(heading & 63) } else { 0 }
}

inline fn Path.heading_at(self, share: F32) -> F32 { @sweep.mul_add(share, @heading) }

// This never clamps either, since `Path.new` checks the turn, and so headings are from 0 to 192.
inline fn whole_heading(heading: F32) -> HeadingNumber { u32(heading.to_int_clamped(0, 255)) }

// These take one instruction, where `min` and `max` also have to look for NaN.
inline fn smaller(a: F32, b: F32) -> F32 {
  if a < b { a } else { b }
}

inline fn larger(a: F32, b: F32) -> F32 {
  if a > b { a } else { b }
}

// Returns x and y at some shares of the path.
inline fn Path.ends(self, shares: Ends<F32>) -> (Ends<Position>, Ends<Position>) {
  match @shape {
    :straight => @ends_as(:straight, shares)
    :bend => @ends_as(:bend, shares)
    :curl => @ends_as(:curl, shares)
  }
}

// The shape is a constant here, so the loop has no choice to make.
inline fn Path.ends_as(self, shape: Shape, shares: Ends<F32>) -> (Ends<Position>, Ends<Position>) {
  var xs = no_positions
  var ys = no_positions
  for k in 0..lanes {
    (xs.to[k], ys.to[k]) = @at(shape, shares.to[k])
    (xs.from[k], ys.from[k]) = @at(shape, shares.from[k])
  }

  (xs, ys)
}

// Returns where the chair is after a share of the path.
inline fn Path.at(self, shape: Shape, share: F32) -> (Position, Position) {
  (ahead_x, ahead_y, radians) = (share * @ahead_x, share * @ahead_y, share * @radians)
  (x, y) = if shape is :straight {
    (ahead_x, ahead_y)
  } else {
    (along, aside) = if shape is :bend { sine_ratios(radians) } else { wide_sine_ratios(radians) }
    (
      along.mul_add(ahead_x, aside * -(radians * ahead_y)),
      along.mul_add(ahead_y, aside * (radians * ahead_x)),
    )
  }

  (i32(@x) + whole_ticks(x), i32(@y) + whole_ticks(y))
}

// Returns sin(a) / a and (1 - cos(a)) / a², for an angle of up to half a turn.
inline fn sine_ratios(angle: F32) -> (F32, F32) {
  (series(sine_terms, angle * angle), series(cosine_terms, angle * angle))
}

// The same for up to a full turn, by the formulas for a double angle.
inline fn wide_sine_ratios(angle: F32) -> (F32, F32) {
  half = 0.5 * angle
  (sine, cosine) = sine_ratios(half)
  (sine * (1.0 - half * half * cosine), 0.5 * sine * sine)
}

// These are the two ratios' Taylor series, in powers of a².
const sine_terms: [F32; 8] = taylor_terms(1)
const cosine_terms: [F32; 8] = taylor_terms(2)

fn taylor_terms(first: Int) -> [F32; 8] {
  var terms = [F32(0); 8], term = 1.0 / F64(first)
  for n in 0..8 {
    terms[n] = F32(term)
    term /= -F64((first + 2 * n + 1) * (first + 2 * n + 2))
  }

  terms
}

// Adds the terms in pairs, so that fewer steps wait for each other.
inline fn series(terms: [F32; 8], x: F32) -> F32 {
  square = x * x
  low = terms[3].mul_add(x, terms[2]).mul_add(square, terms[1].mul_add(x, terms[0]))
  high = terms[7].mul_add(x, terms[6]).mul_add(square, terms[5].mul_add(x, terms[4]))
  high.mul_add(square * square, low)
}

const radians_per_angle = F32(pi / 180_000.0)
const headings_per_angle = F32(1.0 / F64(heading_step))

// The cosine and sine at every 1,024th bearing.
const coarse_directions: List<(F32, F32)> = List.filled_by(full_turn.ceil_div(1_024), step => {
  exact = direction(F64(1_024 * step - heading_step / 2))
  (F32(exact.x), F32(exact.y))
})

inline fn rough_direction(bearing: Bearing) -> (F32, F32) {
  (cos, sin) = coarse_directions[bearing >> 10]
  rest = F32(bearing & 1_023) * radians_per_angle
  square = rest * rest
  (rest_cos, rest_sin) = (square.mul_add(-0.5, 1.0), (rest * square).mul_add(-1.0 / 6.0, rest))
  (cos.mul_add(rest_cos, -sin * rest_sin), sin.mul_add(rest_cos, cos * rest_sin))
}
