// Estimates where a drive or a curve takes the chair, and its headings there, in 32-bit floats.
// Nothing is proved about how close these are, so turnroom.tests compares them with exact ones.

part of turnroom

// These ranges show that the sums in the lanes can't overflow.
type Offset = i32 where -(1 << 26) <= it <= 1 << 26
type Position = i32 where -(1 << 27) < it < (1 << 30) + (1 << 27)
type NearPosition = i32 where -(1 << 28) < it < (1 << 30) + (1 << 28)
type Padding = i32 where 0 <= it < 1 << 28

type HeadingNumber = u32 where it < 256

// This bounds the rounding error in a count of headings.
const heading_doubt: F32 = 5e-5

// A bend is up to half a turn, and a curl up to a full one.
type Shape = straight | bend | curl

// A drive or a curve, and how it's cut into pieces.
data Path {
  x: Ticks,
  y: Ticks,
  doubt: Doubt,
  pieces: FewPieces,
  shape: Shape,
  ahead_x: F32,  // The way that it sets off, as long as the whole path.
  ahead_y: F32,
  radians: F32,
  heading: F32,  // Counted from a full turn before bearing 0, so that it never goes negative.
  sweep: F32,    // The turn, in headings.
  share: F32,    // One piece's part of the path.
  bulge: F32,    // As in `Pieces`.
}

// Returns none if the path turns too far, or is too long, to be estimated.
inline fn TurnMap.path_from(self, pose: Estimate, distance: Distance, turn: Turn) -> Path? {
  claim if result is some(path) { path.doubt > 0 and (distance == 0 or path.pieces > 0) }
  claim never panics

  lap = try Lap.of(turn)
  pieces = max(@cell_holding(2 * distance.abs() - 1) + 1, lap.abs().ceil_div(heading_step / 2))
  doubt = try Doubt.of(pose.doubt + 3 + pieces / pieces_per_tick)
  length = F32(distance) * @ticks_per_millimeter
  if not length.abs() < 6e7 { return none }
  Path.new(Estimate { ..pose, doubt }, length, lap, pieces)
}

// The length is in ticks.
inline fn Path.new(start: Estimate, length: F32, turn: Lap, pieces: FewPieces) -> Path {
  (cos, sin) = rough_direction(start.bearing)
  (share, radians) = (1.0 / F32(pieces), F32(turn) * radians_per_angle)
  Path {
    x: start.x,
    y: start.y,
    doubt: start.doubt,
    pieces,
    shape: if turn == 0 { :straight } else if turn.abs() <= half_turn { :bend } else { :curl },
    ahead_x: length * cos,
    ahead_y: length * sin,
    radians,
    heading: (F32(start.bearing + full_turn) + 0.5) * headings_per_angle,
    sweep: F32(turn) * headings_per_angle,
    share,
    bulge: if turn == 0 { 0.0 } else { (length * radians * 0.125).abs() * share * share },
  }
}

// A number of pieces from a path's start. Those that are negative stand for the start.
type Done = i32 where -64 <= it <= max_doubt * pieces_per_tick

inline fn Path.share_of(self, done: Done) -> F32 { F32(max(done, 0)) * @share }

spec fn Path.share_after(self, done: Int) -> F32 { @share_of(i32(done.clamp(0, @pieces))) }

// Returns how far along the path some groups of pieces start and end, working back from the first
// `left` pieces' end.
inline fn Path.shares(self, left: FewPieces, group: Lane) -> Ends<F32> {
  proved require left <= @pieces
  claim every k in 0..8 {
    identical(result.from[k], @share_after(left - (k + 1) * group))
      and identical(result.to[k], @share_after(left - k * group))
  }

  var shares = Ends { from: [F32(0); lanes], to: [F32(0); lanes] }
  for k in 0..lanes {
    end = i32(left) - i32(k) * i32(group)
    (shares.from[k], shares.to[k]) = (@share_of(end - i32(group)), @share_of(end))
  }

  shares
}

// Where the chair is after some of the pieces.
spec fn Path.position(self, done: Int) -> (Position, Position) { @at(@shape, @share_after(done)) }

// Returns x and y at some shares of the path.
inline fn Path.ends(self, shares: Ends<F32>) -> (Ends<Position>, Ends<Position>) {
  claim @are_ends(result.0, result.1, @shape, shares)

  match @shape {
    :straight => @ends_as(:straight, shares)
    :bend => @ends_as(:bend, shares)
    :curl => @ends_as(:curl, shares)
  }
}

spec fn Path.are_ends(
  self,
  xs: Ends<Position>,
  ys: Ends<Position>,
  shape: Shape,
  shares: Ends<F32>,
) -> Bool {
  every k in 0..8 {
    (xs.from[k], ys.from[k]) == @at(shape, shares.from[k])
      and (xs.to[k], ys.to[k]) == @at(shape, shares.to[k])
  }
}

// The shape is a constant here, so the loop has no choice to make.
inline fn Path.ends_as(self, shape: Shape, shares: Ends<F32>) -> (Ends<Position>, Ends<Position>) {
  claim @are_ends(result.0, result.1, shape, shares)

  var xs: Ends<Position> = Ends { from: [0; lanes], to: [0; lanes] }
  var ys: Ends<Position> = Ends { from: [0; lanes], to: [0; lanes] }
  for k in 0..lanes {
    (xs.to[k], ys.to[k]) = @at(shape, shares.to[k])
    (xs.from[k], ys.from[k]) = @at(shape, shares.from[k])
  }

  (xs, ys)
}

// Returns where the chair is after a share of the path.
inline fn Path.at(self, shape: Shape, share: F32) -> (Position, Position) {
  (ahead_x, ahead_y, radians) = (share * @ahead_x, share * @ahead_y, share * @radians)
  (x, y) = if shape is :straight {
    (ahead_x, ahead_y)
  } else {
    (along, aside) = if shape is :bend { sine_ratios(radians) } else { wide_sine_ratios(radians) }
    (
      along.mul_add(ahead_x, aside * -(radians * ahead_y)),
      along.mul_add(ahead_y, aside * (radians * ahead_x)),
    )
  }

  (@x + whole_ticks(x), @y + whole_ticks(y))
}

// A stretch bulges by the square of its length, and its pieces' boxes are padded too.
inline fn Path.stretch_padding(self) -> Padding {
  ticks_over(F32(stretch_pieces * stretch_pieces + 1) * @bulge) + @doubt
}

data Chord { from_x: Position, from_y: Position, to_x: Position, to_y: Position }

const reciprocals: Lanes<F32> = [
  0.0,
  1.0,
  1.0 / 2.0,
  1.0 / 3.0,
  1.0 / 4.0,
  1.0 / 5.0,
  1.0 / 6.0,
  1.0 / 7.0,
]

const whole_numbers: [F32; 9] = [0.0, 1.0, 2.0, 3.0, 4.0, 5.0, 6.0, 7.0, 8.0]
type PiecesBack = Int where 0 <= it <= lanes

// Returns where the chair is some pieces back from the end of a stretch, which has `count` of them.
// The stretch is taken for a parabola, which is off by less than 1.5 times a piece's bulge.
inline fn Path.near(
  self,
  chord: Chord,
  count: Lane,
  back: PiecesBack,
) -> (NearPosition, NearPosition) {
  (back_x, back_y) = (F32(chord.from_x - chord.to_x), F32(chord.from_y - chord.to_y))
  share = whole_numbers[back] * reciprocals[count]
  aside = share * (1.0 - share) * (0.5 * @radians * @share * F32(count))
  (
    chord.to_x + whole_ticks(aside.mul_add(-back_y, share * back_x)),
    chord.to_y + whole_ticks(aside.mul_add(back_x, share * back_y)),
  )
}

inline fn Path.near_doubt(self) -> Padding { ticks_over(1.5 * @bulge) + @doubt + 2 }
inline fn Path.piece_padding(self) -> Padding { ticks_over(@bulge) + @near_doubt() }

// Returns the ends of a stretch's pieces, working back with a piece in each lane.
inline fn Path.piece_ends(
  self,
  chord: Chord,
  count: Lane,
) -> (Ends<NearPosition>, Ends<NearPosition>) {
  claim every k in 0..8 {
    (result.0.to[k], result.1.to[k]) == @near(chord, count, k)
      and (result.0.from[k], result.1.from[k]) == @near(chord, count, k + 1)
  }

  var xs: Ends<NearPosition> = Ends { from: [0; lanes], to: [0; lanes] }
  var ys: Ends<NearPosition> = Ends { from: [0; lanes], to: [0; lanes] }
  for k in 0..lanes {
    (xs.to[k], ys.to[k]) = @near(chord, count, k)
    (xs.from[k], ys.from[k]) = @near(chord, count, k + 1)
  }

  (xs, ys)
}

// Only a clamped conversion can be done in lanes. It never clamps, as `path_from` checks the
// length.
inline fn whole_ticks(length: F32) -> Offset { i32(length.to_int_clamped(-(1 << 26), 1 << 26)) }
inline fn ticks_over(length: F32) -> i32 { max(whole_ticks(length), 0) + 1 }

// Headings are counted on past 63 here, so that `last` is never the smaller.
data HeadingRange { first: HeadingNumber, last: HeadingNumber }

inline fn HeadingRange.all_bits(self) -> u64 {
  claim every heading in @first..=@last { has_bit(result, heading % 64) }
  claim result != 0

  headings.arc_bits(@first & 63, max(@first, @last) - @first)
}

inline fn HeadingRange.end_bits(self) -> u64 {
  claim has_bit(result, @first % 64) and has_bit(result, @last % 64)

  (u64(1) << Int(@first & 63)) | (u64(1) << Int(@last & 63))
}

// The first and last headings that the chair may have between two shares of the path.
spec fn Path.heading_range(self, from: F32, to: F32) -> HeadingRange {
  if @shape is :straight {
    HeadingRange { first: whole_heading(@heading), last: whole_heading(@heading) }
  } else {
    @swept_between(from, to)
  }
}

inline fn Path.swept_between(self, from_share: F32, to_share: F32) -> HeadingRange {
  (from, to) = (@heading_at(from_share), @heading_at(to_share))
  HeadingRange {
    first: whole_heading(smaller(from, to) - heading_doubt),
    last: whole_heading(larger(from, to) + heading_doubt),
  }
}

inline fn Path.headings_between(
  self,
  shares: Ends<F32>,
) -> (Lanes<HeadingNumber>, Lanes<HeadingNumber>) {
  claim every k in 0..8 {
    HeadingRange { first: result.0[k], last: result.1[k] }
      == @heading_range(shares.from[k], shares.to[k])
  }

  if @shape is :straight {
    return ([whole_heading(@heading); lanes], [whole_heading(@heading); lanes])
  }

  var first: Lanes<HeadingNumber> = [0; lanes], last: Lanes<HeadingNumber> = [0; lanes]
  for k in 0..lanes {
    range = @swept_between(shares.from[k], shares.to[k])
    (first[k], last[k]) = (range.first, range.last)
  }

  (first, last)
}

// Returns the bit of the heading after a share of the path, or 0 if rounding could change it.
inline fn Path.sure_heading(self, share: F32) -> u64 {
  heading = whole_heading(@heading_at(share) - heading_doubt)
  is_sure = heading == whole_heading(@heading_at(share) + heading_doubt)
  if is_sure { u64(1) << Int(heading & 63) } else { 0 }
}

inline fn Path.heading_at(self, share: F32) -> F32 { @sweep.mul_add(share, @heading) }

// This never clamps either, since a path is at most one lap, and so headings are from 0 to 192.
inline fn whole_heading(heading: F32) -> HeadingNumber { u32(heading.to_int_clamped(0, 255)) }

// These take one instruction, where `min` and `max` also have to look for NaN.
inline fn smaller(a: F32, b: F32) -> F32 {
  if a < b { a } else { b }
}

inline fn larger(a: F32, b: F32) -> F32 {
  if a > b { a } else { b }
}

// Returns sin(a) / a and (1 - cos(a)) / a², for an angle of up to half a turn.
inline fn sine_ratios(angle: F32) -> (F32, F32) {
  (series(sine_terms, angle * angle), series(cosine_terms, angle * angle))
}

// The same for up to a full turn, by the formulas for a double angle.
inline fn wide_sine_ratios(angle: F32) -> (F32, F32) {
  half = 0.5 * angle
  (sine, cosine) = sine_ratios(half)
  (sine * (1.0 - half * half * cosine), 0.5 * sine * sine)
}

// These are the two ratios' Taylor series, in powers of a².
const sine_terms: [F32; 8] = taylor_terms(1)
const cosine_terms: [F32; 8] = taylor_terms(2)

fn taylor_terms(first: Int) -> [F32; 8] {
  var terms = [F32(0); 8], term = 1.0 / F64(first)
  for n in 0..8 {
    terms[n] = F32(term)
    term /= -F64((first + 2 * n + 1) * (first + 2 * n + 2))
  }

  terms
}

// Adds the terms in pairs, so that fewer steps wait for each other.
inline fn series(terms: [F32; 8], x: F32) -> F32 {
  square = x * x
  low = terms[3].mul_add(x, terms[2]).mul_add(square, terms[1].mul_add(x, terms[0]))
  high = terms[7].mul_add(x, terms[6]).mul_add(square, terms[5].mul_add(x, terms[4]))
  high.mul_add(square * square, low)
}

const radians_per_angle = F32(pi / 180_000.0)
const headings_per_angle = F32(1.0 / F64(heading_step))

// The cosine and sine at every 1,024th bearing.
const coarse_directions: List<(F32, F32)> = List.filled_by(full_turn.ceil_div(1_024), step => {
  exact = direction(F64(1_024 * step - heading_step / 2))
  (F32(exact.x), F32(exact.y))
})

inline fn rough_direction(bearing: Bearing) -> (F32, F32) {
  (cos, sin) = coarse_directions[bearing >> 10]
  rest = F32(bearing & 1_023) * radians_per_angle
  square = rest * rest
  (rest_cos, rest_sin) = (square.mul_add(-0.5, 1.0), (rest * square).mul_add(-1.0 / 6.0, rest))
  (cos.mul_add(rest_cos, -sin * rest_sin), sin.mul_add(rest_cos, cos * rest_sin))
}
