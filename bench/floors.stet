// The floors that the benchmarks use, apart from the scanned building in building.stet. Each is the
// load behind some of README.md's times, so changing one makes new times unlike the old.

import random
import turnroom { Floor }

pub const cell_size = 25

// Makes rooms that are 5 m square, each with two doors and some furniture. A scanner's noise is
// imitated by one unknown cell in each `cells_per_speck`. Unlike the scanned building, this can be
// any size, and has no routes through it.
pub fn square_rooms(side: Int, cells_per_speck: Int?) -> Floor {
  var floor = Floor(side, side, cell_size), rng = random.new(1)
  floor.fill(0, 0, side, side, :blocked)
  for row in 0..=side - 200 by 200 {
    for column in 0..=side - 200 by 200 {
      floor.fill(column + 4, row + 4, 196, 196, :free)
      floor.fill(column + rng.between(4, 160), row, 36, 4, :free)
      floor.fill(column, row + rng.between(4, 160), 4, 36, :free)
      for _ in 0..3 {
        (width, height) = (rng.between(10, 50), rng.between(10, 50))
        floor.fill(column + rng.below(150), row + rng.below(150), width, height, :blocked)
      }
    }
  }

  if cells_per_speck is some(cells) {
    for _ in 0..side * side / cells { floor.set(rng.below(side), rng.below(side), :unknown) }
  }

  floor
}

// Makes a hallway at any angle, which is about as wide as a chair of this length needs to turn in.
pub fn hallway(edit rng: random.Rng, length: F64) -> Floor {
  width = length * (0.9 + 0.25 * rng.float())
  drawn(90.0 * rng.float(), (_, v) => v.abs() < width / 2.0)
}

// Makes a typical field of round posts, at any angle, whose spacing goes by the chair's length.
pub fn posts_in_rows(edit rng: random.Rng, length: F64) -> Floor {
  (along, across) = (length * (0.5 + 0.6 * rng.float()), length * (0.7 + 0.5 * rng.float()))
  shear = rng.float()
  drawn(90.0 * rng.float(), (u, v) => {
    row = (v / across).round()
    place = u / along + row * shear
    ((place - place.round()) * along).hypot(v - row * across) > 20.0
  })
}

// Makes a floor that's 8 m square. The closure is given a cell's place from the floor's middle,
// along axes that are turned.
fn drawn(degrees: F64, is_free: fn(F64, F64) -> Bool) -> Floor {
  side = 320
  (sin, cos) = (degrees.to_radians().sin(), degrees.to_radians().cos())
  var floor = Floor(side, side, cell_size)
  for row in 0..side {
    for column in 0..side {
      (x, y) = (F64(cell_size * (column - side / 2)), F64(cell_size * (row - side / 2)))
      if is_free(x * cos + y * sin, y * cos - x * sin) { floor.set(column, row, :free) }
    }
  }

  floor
}

// Makes a floor that's 9 m square, with a post at its middle and at every sum of two spacings.
// Each post is one cell, and the spacings are exact, so that a slow field can be written down.
pub fn posts_on_lattice(along: (Int, Int), across: (Int, Int)) -> Floor {
  var floor = Floor(360, 360, cell_size)
  floor.fill(0, 0, 360, 360, :free)
  for i in -30..=30 {
    for j in -30..=30 {
      (x, y) = (4_500 + along.0 * i + across.0 * j, 4_500 + along.1 * i + across.1 * j)
      if 0 <= x < 9_000 and 0 <= y < 9_000 { floor.set(x / cell_size, y / cell_size, :blocked) }
    }
  }

  floor
}
