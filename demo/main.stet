// Draws where a power chair has room to turn in a small flat, and asks what steering code would.

import turnroom { Floor, Pose, Room, TurnMap, half_turn }
import /test/support/chairs { footplate_chair }

const cell_size = 25

fn flat() -> Floor {
  var floor = Floor(360, 180, cell_size)
  paint(edit floor, 0, 0, 9_000, 4_500, :blocked)
  paint(edit floor, 200, 400, 5_200, 1_000, :free)         // The hall.
  paint(edit floor, 5_200, 200, 3_600, 4_100, :free)       // The living room.
  paint(edit floor, 200, 1_600, 4_800, 2_700, :free)       // The bedroom.
  paint(edit floor, 3_200, 1_400, 1_000, 200, :free)       // Its door.
  paint(edit floor, 200, 2_800, 2_000, 1_500, :blocked)    // A bed.
  paint(edit floor, 7_400, 2_600, 800, 600, :blocked)      // A table.
  paint(edit floor, 7_400, 3_200, 1_400, 1_100, :unknown)  // The scanner couldn't see behind it.
  floor
}

// Sets a rectangle that's given in millimeters, each a whole number of cells.
fn paint(edit floor: Floor, x: Int, y: Int, width: Int, height: Int, ground: turnroom.Ground) {
  floor.fill(x / cell_size, y / cell_size, width / cell_size, height / cell_size, ground)
}

fn symbol(floor: Floor, map: TurnMap, column: Int, row: Int) -> Str {
  clear = map.headings_in_cell(column, row)
  match floor.get(column, row) {
    :blocked => "#"
    :unknown => "?"
    :free if clear.room(0) is :full_circle => "O"
    :free if clear.arcs().any(arc => (arc.last - arc.first).floor_mod(64) >= 32) => "o"
    :free => if clear.arcs().is_empty() { " " } else { "." }
  }
}

fn describe(room: Room) -> Text {
  match room {
    :blocked => "doesn't fit"
    :limited(limits) => "can turn {limits.left / 1_000}° left and {limits.right / 1_000}° right"
    :full_circle => "can turn all the way around"
  }
}

fn main() {
  floor = flat()
  map = TurnMap(floor, footplate_chair())
  for row in reverse 0..floor.rows / 8 + 1 {
    line = List.filled_by(floor.columns / 4, i => Text(symbol(floor, map, 4 * i + 2, 8 * row + 2)))
    Console.print(line.join(""))
  }

  Console.print("O any turn   o half a turn   . some headings   # blocked   ? unknown\n")

  hall = Pose { x: 2_000, y: 900, angle: 0 }
  Console.print("In the hall, the chair {describe(map.room(hall))}.")
  Console.print("Turning around there: {map.check_maneuver(hall, [:turn(half_turn)])}")

  into_room = map.check_maneuver(hall, [:drive(3_500), :curve(1_200, 90_000)])
  Console.print("Driving on, and curving left into the living room: {into_room}")

  if map.find_turnaround(hall, 6_000) is some(found) {
    Console.print("It can turn around after driving {found.distance} mm.")
  }

  usage = map.usage()
  cells = floor.columns * floor.rows
  Console.print(
    "{cells} cells take {usage.sets} sets and {usage.runs} runs, in {usage.bytes} bytes."
  )
}
