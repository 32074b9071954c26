// The grid of cells that a map is made from.

// A map counts its runs in 32 bits, which is enough for a floor of this many cells each way.
pub type CellCount = Int where 1 <= it <= 65_535

// The length of a cell's side, in millimeters.
pub type CellSize = Int where 1 <= it <= 65_535

pub type Ground = free | blocked | unknown

// Cell (0, 0) reaches from the origin to (cell_size, cell_size). Seen from above, columns count to
// the right along x, and rows count upward along y.
pub type Floor {
  pub readonly columns: CellCount,
  pub readonly rows: CellCount,
  pub readonly cell_size: CellSize,
  cells: List<Ground>,
} where cells.size == columns * rows

// Lines and characters are counted from 1.
pub type BadDrawing = bad_size | uneven_line(Int) | bad_character(Int, Int)

BadDrawing is Shown {
  fn text(self) -> Text {
    match self {
      :bad_size => "a floor needs from 1 to 65,535 cells each way"
      :uneven_line(line) => "line {line} isn't as long as the first"
      :bad_character(line, at) => "character {at} of line {line} isn't '.', '#' or '?'"
    }
  }
}

// Makes a floor whose cells are all unknown.
pub fn Floor.new(columns: CellCount, rows: CellCount, cell_size: CellSize) -> Floor {
  claim result.columns == columns and result.rows == rows and result.cell_size == cell_size
  claim every y in 0..rows {
    every x in 0..columns { not result.is_free(x, y) }
  }

  Floor { columns, rows, cell_size, cells: List.filled(columns * rows, Ground.unknown) }
}

// Reads a drawing as seen from above, so its last line is row 0. A `.` is free, a `#` is blocked
// and a `?` is unknown.
pub fn Floor.parse(drawing: Str, cell_size: CellSize) -> Floor fails BadDrawing {
  lines = drawing.lines()
  rows = CellCount.of(lines.size) else fail :bad_size
  columns = CellCount.of(lines[0].size) else fail :bad_size
  for index, line in lines {
    if line.bytes.find_where(symbol => symbol is not ('.' | '#' | '?')) is some(at) {
      fail :bad_character(index + 1, at + 1)
    }

    if line.size != columns { fail :uneven_line(index + 1) }
  }

  var floor = Floor.new(columns, rows, cell_size)
  for index, line in lines {
    for column, symbol in line.bytes {
      if symbol != '?' {
        floor.set(column, rows - 1 - index, if symbol == '.' { :free } else { :blocked })
      }
    }
  }

  floor
}

// What the claims mean by "the chair may be on this cell".
pub spec fn Floor.is_free(self, column: Int, row: Int) -> Bool {
  0 <= column < @columns and 0 <= row < @rows and @cells.get(row * @columns + column) is some(:free)
}

pub spec fn Floor.is_square_free(self, column: Int, row: Int, side: Int) -> Bool {
  every y in row..row + side {
    every x in column..column + side { @is_free(x, y) }
  }
}

// Everything past the floor's edges is unknown.
pub fn Floor.get(self, column: Int, row: Int) -> Ground {
  claim (result is :free) == @is_free(column, row)

  if 0 <= column < @columns and 0 <= row < @rows {
    @cells[row * @columns + column]
  } else {
    :unknown
  }
}

pub fn Floor.set(edit self, column: Int, row: Int, ground: Ground) {
  require 0 <= column < @columns, 0 <= row < @rows
  claim every y in 0..@rows {
    every x in 0..@columns {
      @is_free(x, y)
        == if x == column and y == row { ground is :free } else { (old self).is_free(x, y) }
    }
  }

  @cells[row * @columns + column] = ground
}

// Sets a rectangle of cells, given its lowest column and row. It has to be inside the floor.
pub fn Floor.fill(edit self, column: Int, row: Int, columns: Size, rows: Size, ground: Ground) {
  require 0 <= column <= @columns - columns, 0 <= row <= @rows - rows
  claim @is_filled(old self, column, row, columns, rows, ground)

  for filled_row in row..row + rows {
    start = filled_row * @columns + column
    @cells[start..start + columns].fill(ground)
  }
}

// The rectangle is free just if the ground is, and the other cells are as they were.
pub spec fn Floor.is_filled(
  self,
  before: Floor,
  column: Int,
  row: Int,
  columns: Int,
  rows: Int,
  ground: Ground,
) -> Bool {
  every y in 0..@rows {
    every x in 0..@columns {
      @is_free(x, y)
        == if column <= x < column + columns and row <= y < row + rows {
          ground is :free
        } else {
          before.is_free(x, y)
        }
    }
  }
}

pub fn Floor.row(self, row: Int) -> [Ground] {
  require 0 <= row < @rows
  claim result.size == @columns
  claim every column, ground in result { (ground is :free) == @is_free(column, row) }

  @cells[row * @columns..(row + 1) * @columns]
}
