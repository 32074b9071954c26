// Times making a map, and each kind of quick question by itself. The poses are scattered over the
// floor, so most reads miss the cache. The optional argument is the number of cells on a side.

import random
import turnroom { Floor, Pose, TurnMap }
import /test/support/chairs { footplate_chair }
import ./floors { cell_size, square_rooms }

// The count of positive answers is printed so that the work can't be optimized away.
fn time(name: Str, poses: [Pose], ask: fn(Pose) -> Bool) {
  start = Clock.monotonic()
  count = poses.count(pose => ask(pose))
  nanoseconds = (Clock.monotonic() - start).float_seconds() * 1e9 / F64(poses.size)
  Console.print("  {name.pad_end(26)}{nanoseconds.to_fixed(1).pad_start(8)} ns  ({count} yes)")
}

fn measure(name: Str, floor: Floor) {
  start = Clock.monotonic()
  map = TurnMap(floor, footplate_chair())
  elapsed = Clock.monotonic() - start
  usage = map.usage()
  bits = F64(8 * usage.bytes) / F64(floor.columns * floor.rows)
  Console.print("{name}: made in {elapsed.ms()} ms, {usage}, {bits.to_fixed(1)} bits a cell")

  var rng = random.new(2)
  size = floor.columns * cell_size
  poses = List.filled_by(1_000_000, _ => {
    Pose { x: rng.below(size), y: rng.below(size), angle: rng.below(turnroom.full_turn) }
  })

  clear = poses.filter(pose => map.is_clear(pose))
  time("is_clear", poses, pose => map.is_clear(pose))
  time("room", clear, pose => map.room(pose) is :limited(limits) and limits.left > limits.right)
  time("can_turn", clear, pose => map.can_turn(pose, 45_000))
  time("check_maneuver, 1 m", clear, pose => {
    map.check_maneuver(pose, [:drive(500), :curve(500, 45_000)]) is :clear
  })

  time("find_turnaround, 3 m", clear, pose => map.find_turnaround(pose, 3_000) is not none)

  // A run-on only costs anything where the chair has to drive.
  cramped =
    clear.filter(pose => map.find_turnaround(pose, 3_000) is some(way) and way.distance != 0)
  for run_on in [0, 100, 3_000] {
    time("a drive, run-on {run_on}", cramped, pose => {
      map.find_turnaround(pose, 3_000, run_on) is not none
    })
  }
}

fn main() -> u8 {
  side = match Env.args() {
    [] => 4_000
    [arg] if arg.to_int() is some(number) and 200 <= number <= 65_535 => number
    else => {
      Log.line("give a number of cells from 200 to 65535")
      return 2
    }
  }

  measure("tidy", square_rooms(side, none))
  measure("speckled", square_rooms(side, 5_000))
  0
}
