// Tests a path against the quads, in stretches of several pieces.

part of turnroom

// Seven pieces are at most 3.5 cells long, so with padding their box meets 2 by 2 quads at most.
const stretch_pieces = lanes - 1

type QuadNumber = i32 where 0 <= it <= 1 << 14

// The stretches are counted back from the path's end, and those past its first `left` pieces are
// clear.
spec fn TurnMap.are_stretches_clear(self, path: Path, left: Int) -> Bool {
  every end in max(left, 0) + 1..=path.pieces {
    if (path.pieces - end) % 7 == 0 { @is_stretch_clear(path, end) }
  }
}

// Either the stretch's own box has its headings in every cell, or each of its pieces' boxes has.
spec fn TurnMap.is_stretch_clear(self, path: Path, end: FewPieces) -> Bool {
  opaque

  ((from_x, from_y), (to_x, to_y)) = (path.position(end - 7), path.position(end))
  chord = Chord { from_x, from_y, to_x, to_y }
  @is_chord_clear(path, chord, path.heading_range(path.share_after(end - 7), path.share_after(end)))
    or every back in 0..min(end, 7) { @is_estimated_piece_clear(path, end, chord, back) }
}

spec fn TurnMap.is_chord_clear(self, path: Path, chord: Chord, range: HeadingRange) -> Bool {
  opaque

  @has_throughout(
    Box.between(chord.from_x, chord.from_y, chord.to_x, chord.to_y, path.stretch_padding()),
    range.all_bits(),
  )
}

// Works back from the path's end, with a stretch in each lane.
inline fn TurnMap.estimate_path(
  self,
  edit pose: Estimate,
  distance: Distance,
  turn: Turn,
) -> Outcome {
  proved require distance != 0
  claim if result is :clear {
    @path_from(old pose, distance, turn) is some(path) and @are_stretches_clear(path, 0)
  }

  claim if result is :clear {
    @estimate_after(old pose, distance, turn) == pose and pose.doubt > 0
  }

  claim never panics
  claim terminates

  path = @path_from(pose, distance, turn) else return :unsure
  pose.doubt = path.doubt
  if turn != 0 { pose.bearing = (pose.bearing + full_turn + turn) % full_turn }
  var outcome = Outcome.clear, left: Int = path.pieces
  while left > 0 {
    // Each batch ends where a stretch does.
    invariant left <= path.pieces and (path.pieces - left) % 7 == 0
    invariant if left < path.pieces {
      path.position(path.pieces).0 == pose.x and path.position(path.pieces).1 == pose.y
    }

    shares = path.shares(left, stretch_pieces)
    (xs, ys) = path.ends(shares)
    if left == path.pieces {
      pose.x = Ticks.of(xs.to[0]) else return :unsure
      pose.y = Ticks.of(ys.to[0]) else return :unsure
      if @is_tile_blocked(pose) { return :blocked }
    }

    var doubtful = @doubtful_stretches(path, left, shares, xs, ys)
    prove every lane in 0..8 {
      if 7 * lane < left and not has_bit32(doubtful, lane) {
        @is_stretch_clear(path, left - 7 * lane)
      }
    }

    while doubtful != 0 {
      invariant every lane in 0..32 {
        if has_bit32(doubtful, lane) { lane < 8 and 7 * lane < left }
      }

      invariant if outcome is :clear { @are_stretches_clear(path, left) }
      invariant every lane in 0..8 {
        if outcome is :clear and 7 * lane < left and not has_bit32(doubtful, lane) {
          @is_stretch_clear(path, left - 7 * lane)
        }
      }

      lane = take_lowest(edit doubtful)
      chord = Chord {
        from_x: xs.from[lane],
        from_y: ys.from[lane],
        to_x: xs.to[lane],
        to_y: ys.to[lane],
      }

      match @estimate_stretch(path, left - lane * stretch_pieces, chord) {
        :clear => {}
        :blocked => return :blocked
        :unsure => outcome = :unsure
      }
    }

    prove every end in max(left - 56, 0) + 1..=left {
      if outcome is :clear and (path.pieces - end) % 7 == 0 { @is_stretch_clear(path, end) }
    } by {
      prove not has_bit32(0, (left - end) / 7) and end == left - 7 * ((left - end) / 7)
    }

    left -= lanes * stretch_pieces
  }

  outcome
}

// Says whether the chair is surely in a tile that lacks its heading throughout.
inline fn TurnMap.is_tile_blocked(self, pose: Estimate) -> Bool {
  claim never panics

  (x, y) = (pose.x - pose.doubt, pose.y - pose.doubt)
  if ((x ^ (pose.x + pose.doubt)) | (y ^ (pose.y + pose.doubt))) >> tile_shift != 0 { return false }
  is_on_floor = 0 <= x >> cell_shift < @cells.columns and 0 <= y >> cell_shift < @cells.rows
  if not is_on_floor { return false }
  union = Headings { bits: @cells.union_of_tile(x >> tile_shift, y >> tile_shift) }
  not union.has(pose.bearing / heading_step)
}

// Returns a bit for each stretch, which is set unless the quads show that it's clear.
inline fn TurnMap.doubtful_stretches(
  self,
  path: Path,
  left: FewPieces,
  shares: Ends<F32>,
  xs: Ends<Position>,
  ys: Ends<Position>,
) -> u32 {
  claim every lane in 0..32 {
    if has_bit32(result, lane) { lane < 8 and 7 * lane < left }
  }

  claim every k in 0..8 {
    chord = Chord { from_x: xs.from[k], from_y: ys.from[k], to_x: xs.to[k], to_y: ys.to[k] }
    if 7 * k < left and not has_bit32(result, k) {
      @is_chord_clear(path, chord, path.heading_range(shares.from[k], shares.to[k]))
    }
  }

  claim never panics

  padding = path.stretch_padding()
  (first_columns, last_columns) = quads_between(xs, padding, @cells.quads.last_column)
  (below, above) = quads_between(ys, padding, @cells.quads.last_row)
  clear = @in_corner_quads(first_columns, last_columns, below, above)
  (first, last) = path.headings_between(shares)
  doubtful = lanes_where(k => {
    needed = HeadingRange { first: first[k], last: last[k] }.all_bits()
    is_wide = (last_columns[k] - first_columns[k] > 1) | (above[k] - below[k] > 1)
    ((needed & ~clear[k] != 0) | is_wide) & (i32(k * stretch_pieces) < i32(left))
  })

  prove every k in 0..8 {
    chord = Chord { from_x: xs.from[k], from_y: ys.from[k], to_x: xs.to[k], to_y: ys.to[k] }
    if 7 * k < left and not has_bit32(doubtful, k) {
      @is_chord_clear(path, chord, HeadingRange { first: first[k], last: last[k] })
    }
  } by {
    spec range = HeadingRange { first: first[k], last: last[k] }
    spec box = Box.between(xs.from[k], ys.from[k], xs.to[k], ys.to[k], padding)
    quads_cover_a_box(
      self,
      box,
      first_columns[k],
      last_columns[k],
      below[k],
      above[k],
      range.all_bits(),
      clear[k],
    )
  }

  doubtful
}

// Returns the bits that are in all four quads at the corners of each lane's box.
inline fn TurnMap.in_corner_quads(
  self,
  left: Lanes<QuadNumber>,
  right: Lanes<QuadNumber>,
  below: Lanes<QuadNumber>,
  above: Lanes<QuadNumber>,
) -> Lanes<u64> {
  proved require every k in 0..8 {
    max(left[k], right[k]) <= @cells.quads.last_column
      and max(below[k], above[k]) <= @cells.quads.last_row
  }

  claim every k in 0..8 {
    result[k]
      == @cells.quad(left[k], below[k])
        & @cells.quad(right[k], below[k])
        & @cells.quad(left[k], above[k])
        & @cells.quad(right[k], above[k])
  }

  claim never panics

  var clear = [u64(0); lanes]
  for k in 0..lanes {
    clear[k] = @cells.quad(left[k], below[k])
      & @cells.quad(right[k], below[k])
      & @cells.quad(left[k], above[k])
      & @cells.quad(right[k], above[k])
  }

  clear
}

// Returns the first and last quads along one axis. One that's past the floor's edge becomes the
// empty one at the edge.
inline fn quads_between(
  ends: Ends<Position>,
  padding: Padding,
  last: QuadCount,
) -> (Lanes<QuadNumber>, Lanes<QuadNumber>) {
  claim every k in 0..8 {
    result.0[k] == ((min(ends.from[k], ends.to[k]) - padding) >> 16).clamp(0, i32(last))
      and result.1[k] == ((max(ends.from[k], ends.to[k]) + padding) >> 16).clamp(0, i32(last))
  }

  var low: Lanes<QuadNumber> = [0; lanes], high: Lanes<QuadNumber> = [0; lanes]
  for k in 0..lanes {
    low[k] = ((min(ends.from[k], ends.to[k]) - padding) >> quad_shift).clamp(0, i32(last))
    high[k] = ((max(ends.from[k], ends.to[k]) + padding) >> quad_shift).clamp(0, i32(last))
  }

  (low, high)
}
