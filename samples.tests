// Chairs and floors that several modules' tests use.

import random
import ./bitmap { CellSquare }
import ./chair { Chair, Corner }
import ./floor { Floor }
import ./patch { Draft }
import ./runs { Packer, Runs }
import ./tile { Block }

pub fn corners(points: [(Int, Int)]) -> List<Corner> {
  points.map(((forward, left)) => Corner { forward: i16(forward), left: i16(left) })
}

// Makes a jagged outline that reaches up to `size` from its pivot, with deep notches.
pub fn random_chair(edit rng: random.Rng, size: Int) -> Chair {
  count = rng.between(4, 9)
  points = List.filled_by(count, i => {
    direction = ((F64(i) + 0.8 * rng.float()) * 360.0 / F64(count)).to_radians()
    distance = F64(size) * (0.15 + 0.85 * rng.float())
    (rounded(distance * direction.cos()), rounded(distance * direction.sin()))
  })

  Chair.new(corners(points), if rng.chance(0.3) { 0 } else { u16(rng.below(size / 4)) })
}

// Makes any outline that's accepted, which may be a sliver, or hook around behind itself. Its
// corners are on a grid of `unit`, so that a large one gives level edges and exact ties.
pub fn odd_chair(edit rng: random.Rng, size: Int, unit: Int, margin: Int) -> Chair {
  require 2 * unit <= size

  loop {
    width = if rng.chance(0.3) { of_any_size(edit rng, 1, size) } else { size }
    points = List.filled_by(rng.between(3, 8), _ => {
      (rng.between(-size, size) / unit * unit, rng.between(-width, width) / unit * unit)
    })

    return Chair.new(corners(points), u16(margin)) catch _ { continue }
  }
}

// Returns a number that's as likely to be from 10 to 100 as from 100 to 1,000.
pub fn of_any_size(edit rng: random.Rng, low: Int, high: Int) -> Int {
  rounded(F64(low) * (F64(high) / F64(low)).pow(rng.float()))
}

pub fn rounded(number: F64) -> Int { number.round().to_int() else panic("not a finite number") }

// Makes an open floor with a few small obstacles, some blocked and some unknown.
pub fn random_floor(
  edit rng: random.Rng,
  columns: Int,
  rows: Int,
  cell_size: Int,
  obstacles: Int,
) -> Floor {
  var floor = open_floor(columns, rows, cell_size)
  for _ in 0..obstacles {
    (column, row) = (rng.below(columns), rng.below(rows))
    (width, height) = (rng.between(1, min(3, columns - column)), rng.between(1, min(3, rows - row)))
    floor.fill(column, row, width, height, if rng.chance(0.5) { :blocked } else { :unknown })
  }

  floor
}

pub fn open_floor(columns: Int, rows: Int, cell_size: Int) -> Floor {
  var floor = Floor.new(columns, rows, cell_size)
  floor.fill(0, 0, columns, rows, :free)
  floor
}

// Makes a corridor that's 1 m wide and runs along y = 1,500, from x = 0 to a room that starts at
// x = 4,000 and is 3 m square. Its cells are 25 mm.
pub fn corridor_and_room() -> Floor {
  var floor = Floor.new(280, 120, 25)
  floor.fill(0, 0, 160, 120, :blocked)
  floor.fill(0, 40, 160, 40, :free)
  floor.fill(160, 0, 120, 120, :free)
  floor
}

// Packs a grid that was made by hand, in patches of 128 by 16 cells. Its edges are repeated to fill
// the last tiles.
pub fn packed(cells: [u64], columns: Int) -> Runs {
  rows = cells.size / columns
  var packer = Packer.new(columns, rows)
  for first_row in 0..rows by 16 {
    for first_column in 0..columns by 128 {
      var draft = Draft.new(first_column, first_row, min(128, columns - first_column), 16)
      for row in first_row..min(first_row + 16, rows) by 8 {
        for column in first_column..min(first_column + 128, columns) by 64 {
          var block: Block = [[0; 8]; 64]
          for cell in 0..512 {
            (x, y) = (min(column + cell / 8, columns - 1), min(row + cell % 8, rows - 1))
            block[cell % 64][cell / 64] = cells[y * columns + x]
          }

          draft.add_block(block)
        }
      }

      packer.add(draft.finish())
    }
  }

  packer.finish()
}

pub fn cells_of(squares: [CellSquare]) -> Set<(Int, Int)> {
  var cells = Set<(Int, Int)>()
  for square in squares {
    for row in square.row..square.row + (1 << square.level) {
      for column in square.column..square.column + (1 << square.level) { cells.add((column, row)) }
    }
  }

  cells
}
