// Times a day's use by a chair's steering program. It maps a scanned building, and follows routes
// through it for 200,000 poses. At each it asks about turns and ten maneuvers, and now and then it
// looks for a turnaround, lists the spots nearby, or maps a new scan of the 8 m around it.
//
// The optional argument is the number of days. A digest of every answer goes to standard output,
// and the times to the log.

import io
import random
import turnroom { Floor, Move, Pose, TurnMap }
import /test/support/chairs { power_chair }
import ./building { Building, cell_size, side }

const poses_a_day = 200_000
const rescan_cells = 320

// The time that one kind of work has taken, and a digest of its answers.
type Tally { name: Text, time: Duration = 0s, count: Int = 0, yes: Int = 0, digest: u64 = 0 }

fn Tally.add(edit self, is_yes: Bool, answer: Int) {
  @count += 1
  @yes += Int(is_yes)
  @digest = @digest *% 1_000_003 +% u64.wrap(answer)
}

fn timed(edit tally: Tally, work: fn(edit Tally)) {
  start = Clock.monotonic()
  work(edit tally)
  tally.time += Clock.monotonic() - start
}

// Returns one to three moves, which cover 0.5 to 2 m between them unless they're all turns.
fn maneuver(edit rng: random.Rng) -> List<Move> {
  kinds = List.filled_by(rng.between(1, 3), _ => rng.below(3))
  share = rng.between(500, 2_000) / max(kinds.count(kind => kind != 0), 1)
  kinds.map(kind => {
    distance = if rng.chance(0.15) { -share } else { share }
    turn = rng.between(-90_000, 90_000) / rng.between(1, 4)
    match kind {
      0 => Move.turn(turn)
      1 => Move.drive(distance)
      else => Move.curve(distance, turn)
    }
  })
}

fn rescan(floor: Floor, near: Pose) -> Floor {
  first_column = (near.x / cell_size - rescan_cells / 2).clamp(0, side - rescan_cells)
  first_row = (near.y / cell_size - rescan_cells / 2).clamp(0, side - rescan_cells)
  var scan = Floor(rescan_cells, rescan_cells, cell_size)
  for row in 0..rescan_cells {
    for column, ground in floor.row(first_row + row)[first_column..first_column + rescan_cells] {
      scan.set(column, row, ground)
    }
  }

  scan
}

fn add_samples(edit tally: Tally, map: TurnMap, cells: Int, stride: Int) {
  tally.add(true, map.usage().sets)
  for cell in 0..cells * cells by stride {
    bits = map.headings_in_cell(cell % cells, cell / cells).bits
    tally.digest = tally.digest *% 1_000_003 +% bits
  }
}

fn ask_turns(edit tally: Tally, map: TurnMap, pose: Pose) {
  match map.room(pose) {
    :blocked => tally.add(false, -1)
    :limited(limits) => tally.add(true, limits.left * 400_000 + limits.right)
    :full_circle => tally.add(true, -2)
  }

  for turn in [15_000, -15_000, 45_000, -45_000, 90_000, -90_000, 180_000, -180_000] {
    is_clear = map.can_turn(pose, turn)
    tally.add(is_clear, Int(is_clear))
  }
}

fn ask_maneuver(edit tally: Tally, map: TurnMap, pose: Pose, moves: [Move]) {
  match map.check_maneuver(pose, moves) {
    :clear => tally.add(true, -1)
    :start_blocked => tally.add(false, -2)
    :blocked(index) => tally.add(false, index)
  }
}

fn day(seed: Int, edit tallies: [Tally]) {
  var rng = random.new(seed)
  (building, chair) = (Building(edit rng), power_chair())
  maneuvers = List.filled_by(10_007, _ => maneuver(edit rng))

  start = Clock.monotonic()
  map = TurnMap(building.floor, chair)
  tallies[0].time += Clock.monotonic() - start
  add_samples(edit tallies[0], map, side, 1_009)
  if seed == 0 { Log.line("{map.usage()}") }

  var done = 0
  while done < poses_a_day {
    route = building.route(edit rng)
    poses = route.first_items(poses_a_day - done)
    timed(edit tallies[1], (edit tally) => {
      for at in (-done).floor_mod(2_000)..poses.size by 2_000 {
        add_samples(
          edit tally,
          TurnMap(rescan(building.floor, poses[at]), chair),
          rescan_cells,
          101,
        )
      }
    })

    timed(edit tallies[2], (edit tally) => {
      for pose in poses { ask_turns(edit tally, map, pose) }
    })

    timed(edit tallies[3], (edit tally) => {
      for at, pose in poses {
        first = 10 * (done + at) % (maneuvers.size - 10)
        for moves in maneuvers[first..first + 10] { ask_maneuver(edit tally, map, pose, moves) }
      }
    })

    timed(edit tallies[4], (edit tally) => {
      for at in (-done).floor_mod(10)..poses.size by 10 {
        found = map.find_turnaround(poses[at], 5_000)
        tally.add(found is not none, found.map(way => way.distance + 100 * way.turn) else 1)
      }
    })

    timed(edit tallies[5], (edit tally) => {
      for at in (-done).floor_mod(200)..poses.size by 200 {
        spots = map.turnaround_spots(poses[at], 3_000)
        var digest = u64(0)
        for index, spot in spots {
          digest +%= u64.wrap((spot.x << 17) + spot.y) *% u64(index + 1)
        }

        tally.add(not spots.is_empty(), spots.size + Int(digest >> 8) + Int(digest & 255))
      }
    })

    done += poses.size
  }
}

fn main() -> u8 {
  days = match Env.args() {
    [] => 1
    [arg] if arg.to_int() is some(number) and number >= 1 => number
    else => {
      Log.line("give a number of days")
      return 2
    }
  }

  names = ["building", "rescans", "turns", "maneuvers", "find_turnaround", "turnaround_spots"]
  var tallies = names.map(name => Tally { name })
  for seed in 0..days { day(seed, edit tallies) }
  for tally in tallies {
    Console.print("{tally.name}: {tally.yes} of {tally.count}, {tally.digest.hex(16)}")
    milliseconds = tally.time.float_seconds() * 1_000.0 / F64(days)
    io.print_error("{tally.name.pad_end(18)}{milliseconds.to_fixed(1).pad_start(8)} ms a day")
  }

  0
}
