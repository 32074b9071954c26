// Imitates the scan of a building's floor, 100 m square, and routes that a chair takes through it.
// This is day.stet's floor. The other benchmarks' are in floors.stet.

import random
import turnroom { Floor, Ground, Pose }

pub const cell_size = 25
pub const side = 4_000

const wall = 125.0
const door = 900.0

// A wing is laid out along its own axes, u and v, which are turned by `radians` from x and y.
data Wing { x: F64, y: F64, radians: F64, length: F64, depth: F64 }
data Point { x: F64, y: F64 }
data Box { u: F64, v: F64, length: F64, depth: F64 }

// The way from the middle of a corridor, through a door, to the middle of a room.
data Doorway { outside: Point, inside: Point }

pub type Building { pub floor: Floor, corridors: List<List<Doorway>> }

pub fn Building.new(edit rng: random.Rng) -> Building {
  var building = Building { floor: Floor(side, side, cell_size), corridors: [] }
  for wing in [
    Wing { x: 500.0, y: 500.0, radians: 0.0, length: 99_000.0, depth: 56_000.0 },
    Wing {
      x: 47_000.0,
      y: 57_000.0,
      radians: 90.0.to_radians(),
      length: 42_500.0,
      depth: 46_000.0,
    },
    Wing {
      x: 60_000.0,
      y: 57_000.0,
      radians: 17.0.to_radians(),
      length: 41_000.0,
      depth: 32_000.0,
    },
  ] {
    building.add_wing(wing, edit rng)
  }

  for _ in 0..side * side / 5_000 {
    building.floor.set(rng.below(side), rng.below(side), :unknown)
  }

  building
}

fn between(edit rng: random.Rng, low: F64, high: F64) -> F64 { low + (high - low) * rng.float() }
fn whole(number: F64) -> Int { number.floor().to_int() else panic("not a finite number") }

fn Wing.point(self, u: F64, v: F64) -> Point {
  (sin, cos) = (@radians.sin(), @radians.cos())
  Point { x: @x + u * cos - v * sin, y: @y + u * sin + v * cos }
}

// Each corridor has rooms on both sides, and starts from a hall along the wing's end.
fn Building.add_wing(edit self, wing: Wing, edit rng: random.Rng) {
  @paint(wing, Box { u: 0.0, v: 0.0, length: wing.length, depth: wing.depth }, :blocked)
  @open(wing, Box { u: wall, v: wall, length: 2_000.0, depth: wing.depth - 2.0 * wall }, edit rng)
  count = whole(wing.depth / 10_500.0)
  pitch = wing.depth / F64(count)
  for index in 0..count {
    (middle, width) = ((F64(index) + 0.5) * pitch, between(edit rng, 1_000.0, 2_000.0))
    corridor = Box {
      u: wall,
      v: middle - width / 2.0,
      length: wing.length - 2.0 * wall,
      depth: width,
    }

    @open(wing, corridor, edit rng)

    var doorways = List<Doorway>()
    depth = (pitch - width) / 2.0 - 1.5 * wall
    for way in [-1.0, 1.0] {
      v = middle + way * (width / 2.0 + wall + depth / 2.0) - depth / 2.0
      var u = 2_000.0 + 2.0 * wall
      while u + 3_000.0 < wing.length {
        length = min(between(edit rng, 3_000.0, 7_000.0), wing.length - wall - u)
        door_u = u + between(edit rng, 700.0, length - 700.0)
        @furnish(wing, Box { u, v, length, depth }, door_u, edit rng)
        door_v = middle + way * (width + wall) / 2.0
        @paint(
          wing,
          Box { u: door_u - door / 2.0, v: door_v - wall, length: door, depth: 2.0 * wall },
          :free,
        )
        doorways.push(Doorway {
          outside: wing.point(door_u, middle),
          inside: wing.point(door_u, v + depth / 2.0),
        })

        u += length + wall
      }
    }

    @corridors.push(doorways)
  }
}

// Furniture leaves a lane from the door, and hides a patch of floor behind it.
fn Building.furnish(edit self, wing: Wing, room: Box, door_u: F64, edit rng: random.Rng) {
  @open(wing, room, edit rng)
  for _ in 0..rng.between(3, 7) {
    (length, depth) = (between(edit rng, 400.0, 1_800.0), between(edit rng, 400.0, 1_200.0))
    u = room.u + between(edit rng, 0.0, room.length - length)
    v = room.v + between(edit rng, 0.0, room.depth - depth - 400.0)
    if u - 600.0 < door_u < u + length + 600.0 { continue }
    @paint(wing, Box { u, v, length, depth }, :blocked)
    @paint(wing, Box { u, v: v + depth, length, depth: between(edit rng, 100.0, 400.0) }, :unknown)
  }
}

// Frees a box, and leaves its walls ragged by a cell.
fn Building.open(edit self, wing: Wing, box: Box, edit rng: random.Rng) {
  @paint(wing, box, :free)
  corner = wing.point(box.u, box.v)
  (sin, cos) = (wing.radians.sin(), wing.radians.cos())
  for _ in 0..whole(0.6 * (box.length + box.depth) / F64(cell_size)) {
    (along, is_far) = (between(edit rng, 0.0, box.length + box.depth), rng.chance(0.5))
    (u, v) = if along < box.length {
      (along, if is_far { box.depth - 12.0 } else { 12.0 })
    } else {
      (if is_far { box.length - 12.0 } else { 12.0 }, along - box.length)
    }

    (x, y) = (corner.x + u * cos - v * sin, corner.y + u * sin + v * cos)
    @floor.set(whole(x) / cell_size, whole(y) / cell_size, :blocked)
  }
}

// Sets the cells whose middles are in a box.
fn Building.paint(edit self, wing: Wing, box: Box, ground: Ground) {
  corners = [
    wing.point(box.u, box.v),
    wing.point(box.u + box.length, box.v),
    wing.point(box.u + box.length, box.v + box.depth),
    wing.point(box.u, box.v + box.depth),
  ]

  size = F64(cell_size)
  var low = F64.infinity(), high = 0.0
  for corner in corners { (low, high) = (min(low, corner.y), max(high, corner.y)) }
  for row in whole(low / size)..=whole(high / size) {
    y = (F64(row) + 0.5) * size
    var left = F64.infinity(), right = 0.0
    for i, a in corners {
      b = corners[(i + 1) % 4]
      if (a.y > y) == (b.y > y) { continue }
      x = a.x + (b.x - a.x) * (y - a.y) / (b.y - a.y)
      (left, right) = (min(left, x), max(right, x))
    }

    if left > right { continue }
    first = whole(left / size + 0.5)
    @floor.fill(first, row, whole(right / size + 0.5) - first, 1, ground)
  }
}

// Returns poses 20 mm apart, from one room to another on the same corridor.
pub fn Building.route(self, edit rng: random.Rng) -> List<Pose> {
  doorways = @corridors[rng.below(@corridors.size)]
  (from, to) = (doorways[rng.below(doorways.size)], doorways[rng.below(doorways.size)])
  var at = from.inside, poses = List<Pose>()
  for goal in [from.outside, to.outside, to.inside] {
    (dx, dy) = (goal.x - at.x, goal.y - at.y)
    (steps, angle) = (whole(dx.hypot(dy) / 20.0), whole(dy.atan2(dx).to_degrees() * 1_000.0))
    for step in 0..steps {
      share = F64(step) / F64(steps)
      poses.push(Pose {
        x: whole(at.x + dx * share) + rng.between(-10, 10),
        y: whole(at.y + dy * share) + rng.between(-10, 10),
        angle: angle + rng.between(-3_000, 3_000),
      })
    }

    at = goal
  }

  poses
}
