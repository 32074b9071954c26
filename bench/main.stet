// Times making a map and asking it questions, on square floors of 25 mm cells.
// The optional argument is the number of cells on a side.

import random
import turnroom { Floor, Pose, TurnMap }
import /test/support/chairs { footplate_chair }

const cell_size = 25

// Makes rooms that are 5 m square, each with two doors and some furniture. A scanner's noise is
// imitated by one unknown cell in each `cells_per_speck`.
fn building(side: Int, cells_per_speck: Int?) -> Floor {
  var floor = Floor(side, side, cell_size), rng = random.new(1)
  floor.fill(0, 0, side, side, :blocked)
  for row in 0..=side - 200 by 200 {
    for column in 0..=side - 200 by 200 {
      floor.fill(column + 4, row + 4, 196, 196, :free)
      floor.fill(column + rng.between(4, 160), row, 36, 4, :free)
      floor.fill(column, row + rng.between(4, 160), 4, 36, :free)
      for _ in 0..3 {
        (width, height) = (rng.between(10, 50), rng.between(10, 50))
        floor.fill(column + rng.below(150), row + rng.below(150), width, height, :blocked)
      }
    }
  }

  if cells_per_speck is some(cells) {
    for _ in 0..side * side / cells { floor.set(rng.below(side), rng.below(side), :unknown) }
  }

  floor
}

// The count of positive answers is printed so that the work can't be optimized away.
fn time(name: Str, poses: [Pose], ask: fn(Pose) -> Bool) {
  start = Clock.monotonic()
  count = poses.count(pose => ask(pose))
  nanoseconds = (Clock.monotonic() - start).float_seconds() * 1e9 / F64(poses.size)
  Console.print("  {name.pad_end(26)}{nanoseconds.to_fixed(1).pad_start(8)} ns  ({count} yes)")
}

fn measure(name: Str, floor: Floor) {
  start = Clock.monotonic()
  map = TurnMap(floor, footplate_chair())
  elapsed = Clock.monotonic() - start
  usage = map.usage()
  bits = F64(8 * usage.bytes) / F64(floor.columns * floor.rows)
  Console.print("{name}: made in {elapsed.ms()} ms, {usage}, {bits.to_fixed(1)} bits a cell")

  var rng = random.new(2)
  size = floor.columns * cell_size
  poses = List.filled_by(1_000_000, _ => {
    Pose { x: rng.below(size), y: rng.below(size), angle: rng.below(turnroom.full_turn) }
  })

  clear = poses.filter(pose => map.is_clear(pose))
  time("is_clear", poses, pose => map.is_clear(pose))
  time("room", clear, pose => map.room(pose) is :limited(limits) and limits.left > limits.right)
  time("can_turn", clear, pose => map.can_turn(pose, 45_000))
  time("check_maneuver, 1 m", clear, pose => {
    map.check_maneuver(pose, [:drive(500), :curve(500, 45_000)]) is :clear
  })

  time("find_turnaround, 3 m", clear, pose => map.find_turnaround(pose, 3_000) is not none)

  // A run-on only costs anything where the chair has to drive.
  cramped =
    clear.filter(pose => map.find_turnaround(pose, 3_000) is some(way) and way.distance != 0)
  for run_on in [0, 100, 3_000] {
    time("a drive, run-on {run_on}", cramped, pose => {
      map.find_turnaround(pose, 3_000, run_on) is not none
    })
  }
}

fn main() -> u8 {
  side = match Env.args() {
    [] => 4_000
    [arg] if arg.to_int() is some(number) and 200 <= number <= 65_535 => number
    else => {
      Log.line("give a number of cells from 200 to 65535")
      return 2
    }
  }

  measure("tidy", building(side, none))
  measure("speckled", building(side, 5_000))
  0
}
