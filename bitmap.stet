// A set of the cells around the chair's pivot, and a few squares that cover exactly that set.

// The cells from `column` to `column + 2^level - 1`, and the same for rows.
pub data CellSquare { column: Int, row: Int, level: Level }
pub type Level = Int where 0 <= it < 32

// Returns the square after a quarter turn to the left about cell (0, 0).
pub fn CellSquare.turned(self) -> CellSquare {
  CellSquare { ..self, column: -(@row + (1 << @level) - 1), row: @column }
}

// Returns the square's mirror image in the diagonal through cell (0, 0).
pub fn CellSquare.mirrored(self) -> CellSquare { CellSquare { ..self, column: @row, row: @column } }

// Holds cells from `-extent` to `extent` each way, as one string of bits. So moving the whole set
// is one shift. Each row ends with a bit that's never set, which keeps it apart from the next.
pub type Bitmap { extent: Extent, words: List<u64> }
type Extent = Int where 0 <= it < 1 << 20

pub fn Bitmap.new(extent: Extent) -> Bitmap {
  Bitmap { extent, words: List.filled((2 * extent + 2) * (2 * extent + 1) / 64 + 1, u64(0)) }
}

inline fn Bitmap.stride(self) -> Int { 2 * @extent + 2 }

inline fn Bitmap.bit_of(self, column: Int, row: Int) -> Size {
  (row + @extent) * @stride() + column + @extent
}

// Calls `visit` with each word that a span is in, and the span's bits there.
inline fn each_word(first: Size, last: Size, visit: fn(Size, u64)) {
  var bits = u64.max_value() <<% (first & 63)
  for word in first >> 6..last >> 6 {
    visit(word, bits)
    bits = u64.max_value()
  }

  visit(last >> 6, bits & (u64.max_value() >> (63 - (last & 63))))
}

pub inline fn Bitmap.add_span(edit self, row: Int, first: Int, last: Int) {
  each_word(@bit_of(first, row), @bit_of(last, row), (word, bits) => { @words[word] |= bits })
}

pub inline fn Bitmap.has_span(self, row: Int, first: Int, last: Int) -> Bool {
  var missing = u64(0)
  each_word(@bit_of(first, row), @bit_of(last, row), (word, bits) => {
    missing |= bits & ~@words[word]
  })

  missing == 0
}

pub fn Bitmap.flip(edit self, column: Int, row: Int) {
  bit = @bit_of(column, row)
  @words[bit >> 6] ^= u64(1) << (bit & 63)
}

// Takes the cells in pairs, and leaves those from the first of each up to just before the second.
pub fn Bitmap.fill_between_pairs(edit self) {
  var is_inside = false
  for edit word in @words {
    for step in 0..6 { word ^= word <<% (1 << step) }
    if is_inside { word = ~word }
    is_inside = word >> 63 == 1
  }
}

// Returns the largest n for which the set has every cell from -n to n each way, or -1.
pub fn Bitmap.middle_extent(self) -> Int {
  for n in 0..=@extent {
    for row in -n..=n {
      if not @has_span(row, -n, n) { return n - 1 }
    }
  }

  @extent
}

// Returns squares that cover the set and nothing else, and may overlap. Large ones are preferred.
//
// A square's anchor is its lowest cell. Of the anchors where a square fits, only those that can't
// slide toward a multiple of its side are needed, along either axis. Nor is one needed if it's
// inside a larger square that fits.
pub fn Bitmap.squares(self) -> List<CellSquare> {
  stride = @stride()
  var squares = List<CellSquare>()
  var anchors = copy @words
  var scratch = List.filled(@words.size, u64(0))
  for level in 0..32 {
    side = 1 << level
    var larger = copy anchors
    for step in [1, stride] { combine(edit larger, side * step, edit scratch, :both) }

    var inside_larger = copy larger
    for step in [1, stride] {
      for doubling in 0..=level {
        combine(edit inside_larger, -(1 << max(doubling - 1, 0)) * step, edit scratch, :either)
      }
    }

    for word in 0..anchors.size {
      wanted = anchors[word] & ~inside_larger[word]
      if wanted == 0 { continue }
      in_row = bits_at(anchors, 64 * word - 1) & bits_at(anchors, 64 * word + 1)
      in_column = bits_at(anchors, 64 * word - stride) & bits_at(anchors, 64 * word + stride)
      var left = wanted
      while left != 0 {
        bit = left.trailing_zeros()
        left &= left - 1
        (column, row) = ((64 * word + bit) % stride, (64 * word + bit) / stride)
        slides_sideways = ((in_row >> bit) & 1 == 1) & (column & (side - 1) != 0)
        slides_upright = ((in_column >> bit) & 1 == 1) & (row & (side - 1) != 0)
        if not (slides_sideways | slides_upright) {
          squares.push(CellSquare { column: column - @extent, row: row - @extent, level })
        }
      }
    }

    if larger.all(word => word == 0) { break }
    anchors = larger
  }

  squares
}

// Returns 64 bits from any position. Those past the ends aren't set.
inline fn bits_at(words: [u64], bit: Int) -> u64 {
  shifted(words.get(bit >> 6) else 0, words.get((bit >> 6) + 1) else 0, bit & 63)
}

type Shift = Int where 0 <= it < 64

// Returns the 64 bits that start `shift` bits into a pair of words.
inline fn shifted(low: u64, high: u64, shift: Shift) -> u64 {
  (low >> shift) | ((high <<% 1) <<% (63 - shift))
}

type Rule = both | either

// Combines each bit with the one that's `offset` further on.
simd fn combine(edit words: [u64], offset: Int, edit scratch: [u64], rule: Rule) {
  require scratch.size == words.size

  // Only the words in this range have both of their sources inside the list.
  skip = offset >> 6
  first = (-skip).clamp(0, words.size)
  end = (words.size - 1 - skip).clamp(first, words.size)
  for word in 0..first { scratch[word] = bits_at(words, 64 * word + offset) }
  for word in end..words.size { scratch[word] = bits_at(words, 64 * word + offset) }
  if first < end {
    shift_words(words[first + skip..end + skip + 1], offset & 63, edit scratch[first..end])
  }

  match rule {
    :both => for word in 0..words.size { words[word] &= scratch[word] }
    :either => for word in 0..words.size { words[word] |= scratch[word] }
  }
}

inline fn shift_words(from: [u64], shift: Shift, edit to: [u64]) {
  require from.size == to.size + 1

  for word in 0..to.size { to[word] = shifted(from[word], from[word + 1], shift) }
}
