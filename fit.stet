// Finds the headings at which a chair fits, for every cell of a floor.
//
// The floor is turned into rows of bits, with a 1 for each cell that isn't free. Each row is kept
// at several levels, where a bit of level k says whether any of the 2^k cells from there on isn't
// free. Two such bits cover any span of a footprint, and shifting a row of them tests that span for
// hundreds of pivots at once. That gives a row of bits for each heading, which is then transposed
// into a word of headings for each cell.

import ./chair { Chair }
import ./floor { Floor, Ground }
import ./footprint { Span, footprint }
import ./headings { Heading, heading_count }

// A tile is as many words of a row as are worked on together.
const tile_words = 8
const tile_cells = 64 * tile_words

// The floor's bits, with a border of unknown cells that's wide enough for every footprint. The
// words are in order of row, then level, then column.
type Obstacles { words: List<u64>, border: Border, level_words: Size, row_words: Size }
data Border { words: Size, rows: Size }

// Where to read the bit for half of a span, when the pivot is in cell (0, 0).
data Probe { word: Size, shift: Shift }
type Shift = Int where 0 <= it < 64

// Calls `visit` with each row in turn, from row 0. It gets the bits of a Headings for each cell.
pub fn each_row(floor: Floor, chair: Chair, visit: fn([u64])) {
  footprints = List.filled_by(heading_count, heading => spans_to_test(floor, chair, heading))
  obstacles = Obstacles.new(floor, footprints.flatten())
  probes = footprints.map(spans => spans.flat_map(span => obstacles.probes(span)))
  var clear = List.filled(floor.columns.round_up(tile_cells), u64(0))
  for row in 0..floor.rows {
    for column in 0..floor.columns by tile_cells {
      from_pivot = obstacles.words[row * obstacles.row_words + column / 64..]
      fit_tile(from_pivot, probes, edit clear[column..column + tile_cells])
    }

    visit(clear[..floor.columns])
  }
}

// A chair that reaches off the floor from every cell needs no footprint or border as large as
// itself. One span that's wider than the floor gives the same answers.
fn spans_to_test(floor: Floor, chair: Chair, heading: Heading) -> List<Span> {
  diagonal = F64(floor.columns).hypot(F64(floor.rows)) * F64(floor.cell_size)
  if chair.radius() + F64(chair.margin) <= diagonal {
    spans = footprint(chair, floor.cell_size, heading)
    if spans.all(span => can_be_on(floor, span)) { return spans }
  }

  [Span { row: 0, first: 0, last: floor.columns }]
}

fn can_be_on(floor: Floor, span: Span) -> Bool {
  span.row.abs() < floor.rows and -floor.columns < span.first and span.last < floor.columns
}

// The level whose bits each cover at least half of a span, and no more than all of it.
fn level_for(span: Span) -> Int { u64(span.last - span.first + 1).bit_width() - 1 }

fn Obstacles.new(floor: Floor, spans: [Span]) -> Obstacles {
  var border = Border { words: 0, rows: 0 }, levels = 1
  for span in spans {
    border.words = max(border.words, max(-span.first, span.last).ceil_div(64))
    border.rows = max(border.rows, span.row.abs())
    levels = max(levels, level_for(span) + 1)
  }

  // A shifted read takes its top bits from one more word.
  level_words = floor.columns.round_up(tile_cells) / 64 + 2 * border.words + 1
  row_words = levels * level_words
  var words = List.filled((floor.rows + 2 * border.rows) * row_words, u64.max_value())
  for row in 0..floor.rows {
    start = (row + border.rows) * row_words
    pack_row(floor.row(row), edit words[start + border.words..start + level_words])
    for level in 1..levels {
      at = start + level * level_words
      widen(words[at - level_words..at], 1 << (level - 1), edit words[at..at + level_words])
    }
  }

  Obstacles { words, border, level_words, row_words }
}

// Clears the bit of each free cell.
simd fn pack_row(cells: [Ground], edit words: [u64]) {
  for word in 0..cells.size / 64 {
    group = cells[64 * word..64 * word + 64]
    var free = u64(0)
    for bit in 0..64 {
      free |= if group[bit] is :free { u64(1) << bit } else { 0 }
    }

    words[word] &= ~free
  }

  for column in cells.size / 64 * 64..cells.size {
    if cells[column] is :free { words[column / 64] &= ~(u64(1) << (column % 64)) }
  }
}

// Makes a level from the one below, whose bits each cover `width` cells. The last words stay as
// they were, all ones, since what they cover reaches past the border.
fn widen(narrow: [u64], width: Size, edit wide: [u64]) {
  require wide.size == narrow.size

  skip = width / 64
  for word in 0..narrow.size - skip - 1 {
    wide[word] = narrow[word] | shifted(narrow[word + skip], narrow[word + skip + 1], width % 64)
  }
}

// Returns the 64 bits that start `shift` bits into a pair of words.
inline fn shifted(low: u64, high: u64, shift: Shift) -> u64 {
  (low >> shift) | ((high <<% 1) <<% (63 - shift))
}

// Returns a probe for each end of a span. They overlap in its middle.
fn Obstacles.probes(self, span: Span) -> List<Probe> {
  level = level_for(span)
  start = (span.row + @border.rows) * @row_words + level * @level_words + @border.words
  var columns: List<Int> = [span.first, span.last + 1 - (1 << level)]
  columns.dedup()
  columns.map(column => Probe { word: start + column.floor_div(64), shift: column.floor_mod(64) })
}

simd fn fit_tile(words: [u64], probes: [List<Probe>], edit clear: [u64]) {
  require probes.size == heading_count, clear.size == tile_cells

  var bits = [[u64(0); tile_words]; 64]
  for heading in 0..heading_count {
    var hits = [u64(0); tile_words]
    for probe in probes[heading] {
      read = words[probe.word..probe.word + tile_words + 1]
      for k in 0..tile_words { hits[k] |= shifted(read[k], read[k + 1], probe.shift) }
    }

    for k in 0..tile_words { bits[heading][k] = ~hits[k] }
  }

  transpose(edit bits)
  for k in 0..tile_words {
    for bit in 0..64 { clear[64 * k + bit] = bits[bit][k] }
  }
}

// Transposes a square of 64 by 64 bits in each lane, by swapping ever smaller corners.
inline fn transpose(edit bits: [[u64; tile_words]; 64]) {
  swap_corners(edit bits, 32, 0x0000_0000_ffff_ffff)
  swap_corners(edit bits, 16, 0x0000_ffff_0000_ffff)
  swap_corners(edit bits, 8, 0x00ff_00ff_00ff_00ff)
  swap_corners(edit bits, 4, 0x0f0f_0f0f_0f0f_0f0f)
  swap_corners(edit bits, 2, 0x3333_3333_3333_3333)
  swap_corners(edit bits, 1, 0x5555_5555_5555_5555)
}

inline fn swap_corners(edit bits: [[u64; tile_words]; 64], size: Shift, low_halves: u64) {
  for pair in 0..32 {
    upper = pair + (pair & -size)
    (a, b) = (bits[upper], bits[upper + size])
    var swapped = [u64(0); tile_words]
    for k in 0..tile_words { swapped[k] = ((a[k] >> size) ^ b[k]) & low_halves }
    for k in 0..tile_words { bits[upper][k] = a[k] ^ (swapped[k] <<% size) }
    for k in 0..tile_words { bits[upper + size][k] = b[k] ^ swapped[k] }
  }
}
