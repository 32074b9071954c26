// Tests one stretch of a path against the cells, working back with a piece in each lane.

part of turnroom

spec fn TurnMap.is_estimated_piece_clear(
  self,
  path: Path,
  end: FewPieces,
  chord: Chord,
  back: Lane,
) -> Bool {
  opaque

  count = min(end, 7)
  ((from_x, from_y), (to_x, to_y)) =
    (path.near(chord, count, back + 1), path.near(chord, count, back))
  range = path.heading_range(path.share_after(end - back - 1), path.share_after(end - back))
  @has_throughout(Box.between(from_x, from_y, to_x, to_y, path.piece_padding()), range.end_bits())
}

// Tests the stretch that ends after `left` pieces against the cells.
simd fn TurnMap.estimate_stretch(self, path: Path, left: FewPieces, chord: Chord) -> Outcome {
  proved require left <= path.pieces
  claim if result is :clear {
    every back in 0..min(left, 7) { @is_estimated_piece_clear(path, left, chord, back) }
  }

  claim never panics
  claim terminates

  simd512.enable()
  count = min(left, stretch_pieces)
  (xs, ys) = path.piece_ends(chord, count)
  (doubt, padding) = (path.near_doubt(), path.piece_padding())
  shares = path.shares(left, 1)
  (first, last) = path.headings_between(shares)
  var needed = [u64(0); lanes]
  for k in 0..lanes {
    needed[k] = HeadingRange { first: first[k], last: last[k] }.end_bits()
  }

  prove every k in 0..count {
    @is_estimated_piece_clear(path, left, chord, k)
      == @has_throughout(piece_box(xs, ys, k, padding), needed[k])
  }

  var doubtful = @doubtful_pieces(xs, ys, padding, needed, count), outcome = Outcome.clear
  while doubtful != 0 {
    invariant every k in 0..32 {
      if has_bit32(doubtful, k) { k < count }
    }

    invariant every k in 0..count {
      if outcome is :clear and not has_bit32(doubtful, k) {
        @is_estimated_piece_clear(path, left, chord, k)
      }
    }

    k = take_lowest(edit doubtful)
    (in_all, _) = @headings_in_box(piece_box(xs, ys, k, padding))
    proof fewer_bits_are_there_too(self, piece_box(xs, ys, k, padding), in_all, needed[k])
    if needed[k] & ~in_all == 0 { continue }

    // Only the cells and headings that the piece needs whatever the errors are can block it.
    surely_needed = path.sure_heading(shares.from[k]) | path.sure_heading(shares.to[k])
    (inner, _) = @headings_in_box(piece_box(xs, ys, k, -doubt))
    if surely_needed & ~inner != 0 { return :blocked }
    (_, at_end) = @headings_in_box(Box.around(xs.to[k], ys.to[k], doubt))
    if surely_needed & ~at_end != 0 { return :blocked }
    outcome = :unsure
  }

  outcome
}

inline fn piece_box(
  xs: Ends<NearPosition>,
  ys: Ends<NearPosition>,
  lane: Lane,
  padding: i32,
) -> Box {
  Box.between(xs.from[lane], ys.from[lane], xs.to[lane], ys.to[lane], padding)
}

// Returns a bit for each piece, which is set unless the cells at its two ends show that it's clear.
inline fn TurnMap.doubtful_pieces(
  self,
  xs: Ends<NearPosition>,
  ys: Ends<NearPosition>,
  padding: Padding,
  needed: Lanes<u64>,
  count: Lane,
) -> u32 {
  proved require every k in 0..7 { xs.from[k] == xs.to[k + 1] and ys.from[k] == ys.to[k + 1] }
  claim every k in 0..32 {
    if has_bit32(result, k) { k < count }
  }

  claim every k in 0..count {
    has_bit32(result, k) or @has_throughout(piece_box(xs, ys, k, padding), needed[k])
  }

  claim never panics

  (columns, rows) = (i32(@cells.columns), i32(@cells.rows))

  // Item k is where piece k ends, and item k + 1 where it starts.
  var tiles = [u32(0); lanes], items: Lanes<Item> = [0; lanes]
  for k in 0..lanes {
    (column, row) =
      ((xs.to[k] >> cell_shift).clamp(0, columns - 1), (ys.to[k] >> cell_shift).clamp(0, rows - 1))
    (tiles[k], items[k]) = @cells.place_of(u16(column), u16(row))
  }

  unusual = lanes_where(
    k => has_other_cells(Span.of(xs, k, padding), Span.of(ys, k, padding), columns, rows)
  )
  var lacking = u32(0), later = @cells.set_at(tiles[0], items[0])
  for k in 0..count {
    invariant later == @nearest_cell(xs.to[k], ys.to[k])
    invariant every i in 0..k {
      has_bit32(lacking, i)
        or has_all(
          @nearest_cell(xs.to[i + 1], ys.to[i + 1]) & @nearest_cell(xs.to[i], ys.to[i]),
          needed[i],
        )
    }

    earlier = @cells.set_at(tiles[k + 1], items[k + 1])
    lacking = with_bit(lacking, k, needed[k] & ~(earlier & later) != 0)
    later = earlier
  }

  doubtful = (unusual | lacking) & ((u32(1) << count) - 1)

  prove every k in 0..count {
    has_bit32(doubtful, k) or @has_throughout(piece_box(xs, ys, k, padding), needed[k])
  } by {
    if not has_bit32(doubtful, k) { ends_cover_a_box(self, xs, ys, k, padding, needed[k]) }
  }

  doubtful
}

spec fn TurnMap.nearest_cell(self, x: Int, y: Int) -> u64 {
  @cells.cell((x >> 14).clamp(0, @cells.columns - 1), (y >> 14).clamp(0, @cells.rows - 1))
}

// Says whether a piece's box leaves the floor, or has cells besides those of its two ends.
inline fn has_other_cells(x: Span, y: Span, columns: i32, rows: i32) -> Bool {
  has_more_cells = (x.last - x.first) + (y.last - y.first) > min(x.steps + y.steps, 1)
  has_more_cells | (min(x.first, y.first) < 0) | (x.last >= columns) | (y.last >= rows)
}

// The cells of a piece's box along one axis, and how many cells apart the piece's ends are.
data Span { first: NearCell, last: NearCell, steps: NearCell }
type NearCell = i32 where -(1 << 20) < it < 1 << 20

inline fn Span.of(ends: Ends<NearPosition>, lane: Lane, padding: Padding) -> Span {
  (low, high) = (min(ends.from[lane], ends.to[lane]), max(ends.from[lane], ends.to[lane]))
  Span {
    first: (low - padding) >> cell_shift,
    last: (high + padding) >> cell_shift,
    steps: (high >> cell_shift) - (low >> cell_shift),
  }
}
