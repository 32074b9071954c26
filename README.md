# Room to Turn Here
A powered wheelchair's footrests swing wide, so a spot that fits it facing forward may be too tight for a turn. `turnroom` is a Stet package that tells steering code where the chair has room. You give it a floor grid and the chair's outline once, and it makes a map of the headings that the chair can take at every spot. You can then ask how far the chair can rotate, whether a short maneuver is clear, where it can turn around and which moves will leave it facing another way.

Before you steer a real chair with it, read [What "clear" means](#what-clear-means), [Drives that are off](#drives-that-are-off) and [Going too far](#going-too-far). The later sections say [how fast it is](#size-and-speed), [what's proved](#whats-proved), [what's only tested](#whats-only-tested) and [how to run the checks](#running-the-checks).

## Getting started
Add the package to your program with `stet add PATH_TO_THIS_FOLDER mobility/turnroom`. Then describe the floor and the chair, make a map, and ask it questions. Save this example as your src/main.stet, and `stet run` prints the lines below it.

```stet
import mobility/turnroom { Chair, Corner, Floor, Pose, TurnMap, half_turn }

fn main() {
  // A corridor that's 1 m wide leads into a room that's 3 m square. Cells start out unknown.
  var floor = Floor(columns: 280, rows: 120, cell_size: 25)
  floor.fill(column: 0, row: 40, columns: 160, rows: 40, ground: :free)
  floor.fill(column: 160, row: 0, columns: 120, rows: 120, ground: :free)

  // Corners are measured from the point that the chair turns about.
  outline = [
    Corner { forward: 700, left: 220 },
    Corner { forward: -350, left: 320 },
    Corner { forward: -350, left: -320 },
    Corner { forward: 700, left: -220 },
  ]

  map = TurnMap(floor, Chair(outline, margin: 30))
  pose = Pose { x: 2_000, y: 1_500, angle: 0 }
  Console.print("{map.room(pose)}")
  Console.print("{map.check_maneuver(pose, [:drive(1_000), :turn(half_turn)])}")
  if map.find_turnaround(pose, reach: 5_000) is some(found) { Console.print("{found}") }

  // No chair stops to the millimeter, so run on 100 mm past the first place with room to turn.
  if map.find_turnaround(pose, reach: 5_000, run_on: 100) is some(found) {
    Console.print("{found}")
  }

  // Turning around without going so far takes two drives.
  match map.plan_turn(pose, facing: half_turn, reach: 2_400, most_drives: 6, may_reverse: true) {
    :planned(moves) => Console.print("{moves}")
    :start_blocked => Console.print("the chair isn't clear as it stands")
    :not_found => Console.print("no plan was found")
  }
}
```
```text
limited(Limits { left: 19687, right: 19687 })
blocked(1)
Turnaround { distance: 2604, turn: 180000 }
Turnaround { distance: 2704, turn: 180000 }
[drive(2375), turn(-90000), drive(-175), turn(-90000)]
```

So in the corridor the chair can turn about 20° each way, and after driving 1 m it still can't turn around. It can after 2,604 mm, or without going so far if it backs up once.

Lengths are in millimeters. Angles are in thousandths of a degree, counterclockwise from the x axis, so `90_000` is a quarter turn to the left. Seen from above, x and columns go right, and y and rows go up. **If your grid's first row is its top, flip it,** or left and right will be swapped. `Floor.parse` does that for a drawing made of `.` for free, `#` for blocked and `?` for unknown.

For a picture of the turning room in a small flat, build the demo in this folder with `stet build demo/main.stet -o tmp/demo`, and run `tmp/demo`.

## Questions
| Call on a `TurnMap` | Answer |
|-|-|
| `is_clear(pose)` | It says whether the chair fits there. |
| `room(pose)` | It gives `:blocked`, `:limited` with the angles that the chair can turn left and right, or `:full_circle`. |
| `can_turn(pose, turn)` | It says whether a turn on the spot is clear all the way. |
| `check_maneuver(pose, moves)` | It gives `:clear`, `:start_blocked`, or `:blocked` with the index of the move. A move is `:drive(distance)`, `:turn(angle)` or `:curve(distance, angle)`, and a negative distance is in reverse. |
| `turnaround(pose)` | It gives half a turn to a side that's clear, or none. If both are, it takes the left. |
| `find_turnaround(pose, reach)` | It finds the shortest straight drive, forward or back, after which the chair can turn around, or none. See [Turning around](#turning-around). |
| `find_turnaround(pose, reach, run_on)` | It does the same, and makes the drive longer by `run_on`. |
| `turnaround_spots(pose, reach)` | It lists the places nearby where the chair could turn around from that angle, nearest first. Some may be behind a wall, so these are for a route planner. |
| `plan_turn(pose, facing, reach, most_drives, may_reverse)` | It gives `:planned` with the drives and turns that leave the chair at the angle `facing`, `:start_blocked` or `:not_found`. See [Planning a turn](#planning-a-turn). |
| `headings_at(x, y)`, `headings_in_cell(column, row)` | They give a cell's clear `Headings`, whose `arcs()` lists them. |
| `usage()` | It says how many sets, runs and bytes the map has. |

## What "clear" means
There are 64 headings, and each stands for the 5.625° around it. One is clear in a cell only if the outline and its margin miss every blocked or unknown cell, with the pivot **anywhere in that cell and at any angle of that heading**. Everything past the floor's edge is unknown. So a thin post can't hide between two headings, and your margin only has to cover errors in the floor and in where the chair thinks it is.

The price is some caution. A pose can be refused though it has up to a cell's diagonal to spare, plus the distance that a corner swings in one heading (72 mm for a footrest 734 mm out), plus 1 mm. A maneuver can also be refused for passing within about half a cell and half a heading of a pose that isn't clear. For doorways, use cells of 25 mm or less.

**Part of an approved drive can be refused,** when it's cut short or checked again from partway. So code that checks again as it goes can be stopped in the middle of a drive. This is rare. Of 200,000 approved drives in a model of a building, 48 were refused when cut short at a random place, and 116 when the rest was checked from there, rounded to the nearest millimeter.

**From a pose that isn't clear, even backing away is refused.** See [Going too far](#going-too-far).

## Turning around
`find_turnaround` tries a stop every half cell, so it can pass over a place that's smaller than that. If forward and reverse are equally far, it goes forward. It gives up on a direction after 64 refused drives. If none of those stops works, it tries a drive of exactly the reach, forward and then in reverse.

The shortest drive ends at the very first place with room to turn, so a chair that stops a little short is refused its turn. A *run-on* makes that drive longer, the same way, by any length from 0 to the greatest reach. If that would pass the reach, the drive is just the reach. The side to turn to is chosen where the longer drive ends, left first. A chair that can turn around where it stands still gets a drive of 0, and none is still none. Leaving the run-on out is the same as 0.

**You may get less than you asked for.** If the longer drive is blocked, or ends with no room to turn, as past a side opening, the extra length is halved until it works. At worst you get the shortest drive. Only the end of the drive is sure to have room, so a long run-on can pass one opening and end at the next. Ask for a little more than your chair's error in stopping, or to be sure of room, see [Drives that are off](#drives-that-are-off).

## Planning a turn
`plan_turn` gives straight drives and turns on the spot that `check_maneuver` approves. They end at exactly the angle asked, whole turns aside. The pivot never gets further than `reach` from where it starts, in a straight line, and there are at most `most_drives` drives, from 0 to 6.

Drives and turns alternate, and none is zero. Each turn is less than a full one, and goes the shorter way round that's clear, or left if they're equal. A clear chair that already faces that way gets no moves. Fewer drives come first, and then less distance in all. The same question always gets the same plan.

**How closely it searches.** It drives at the middle of each heading, and the first time also at the chair's own angle. It tries a stop every step, which is one cell, or as many cells as fit in 25 mm. It drops a drive that runs within a third of a step of a better one, and doesn't drive on from a stop that's within half a step of a better one along each axis. To face the opposite way, it also tries `find_turnaround`'s answer.

So `:not_found` doesn't mean that there's no way, but it does mean that there's no *roomy* plan. That goes by the *slack*, which is 50 mm or two cells, whichever is more. A plan is roomy if it has the slack to spare in reach, would be approved with the margin wider by the slack, and has every turn but the last end at the middle of a heading. If there's one, the answer has fewer drives, or as many and is longer by at most the slack for each. That's tested and not proved.

## Drives that are off
A plan's drives end at the very first place with room, so it may be refused if one is 1 mm short. No real chair drives that well, so **plan on a second map with a wider margin:**

1. Take the most that your drives can be off, added together, and add [the slack](#planning-a-turn). Make a second map whose margin is wider by that much.
2. Get your plan or turnaround from that map, and check your moves on the usual one. They're approved when the drives are off by no more than you allowed for. That holds for the whole of it, and for a move at a time from poses rounded to the nearest millimeter. Turns are taken to be exact.

This is the first example's floor and chair, with drives that can be off by 20 mm in all:

```stet
import mobility/turnroom { Chair, Corner, Floor, Pose, TurnMap, half_turn }

fn map_with(margin: u16) -> TurnMap {
  var floor = Floor(columns: 280, rows: 120, cell_size: 25)
  floor.fill(column: 0, row: 40, columns: 160, rows: 40, ground: :free)
  floor.fill(column: 160, row: 0, columns: 120, rows: 120, ground: :free)
  outline = [
    Corner { forward: 700, left: 220 },
    Corner { forward: -350, left: 320 },
    Corner { forward: -350, left: -320 },
    Corner { forward: 700, left: -220 },
  ]

  TurnMap(floor, Chair(outline, margin))
}

fn main() {
  // The wider margin is the usual one, plus the error, plus the slack.
  (usual, wider) = (map_with(margin: 30), map_with(margin: 30 + 20 + 50))
  pose = Pose { x: 2_000, y: 1_500, angle: 0 }
  plan = wider.plan_turn(pose, facing: half_turn, reach: 2_500, most_drives: 6, may_reverse: true)
  if plan is :planned(moves) {
    Console.print("{moves}")

    // The chair stops 20 mm short on its first drive.
    var driven = copy moves
    if driven[0] is :drive(distance) { driven[0] = :drive(distance - 20) }
    Console.print("{usual.check_maneuver(pose, driven)}")
  }
}
```
```text
[drive(2475), turn(-90000), drive(-200), turn(-67500), drive(200), turn(-22500)]
clear
```

**It costs room.** In a tight place the wider map may give nothing, though the usual one has an answer, and it gives nothing unless the chair is clear on it at the start. Its plans can also be longer, or have more drives. A drive that's off can pass the reach by its error, so take that off the reach if it matters.

## Going too far
**A chair that goes a hair past the last clear pose is stranded.** Nothing is approved from a pose that isn't clear, not even backing away, and there's no turnaround or plan. On the first example's floor, (6,249, 1,500, 0) is clear. At 6,250 the footrests are still 50 mm from the wall, but every move is refused. Turning just past a limit from `room` does the same.

The way out is to check the retreat on a map with a smaller margin, and to end it where the usual map is clear again:

```stet
import mobility/turnroom { Chair, Corner, Floor, Pose, TurnMap }

fn main() {
  var floor = Floor(columns: 280, rows: 120, cell_size: 25)
  floor.fill(column: 0, row: 40, columns: 160, rows: 40, ground: :free)
  floor.fill(column: 160, row: 0, columns: 120, rows: 120, ground: :free)
  outline = [
    Corner { forward: 700, left: 220 },
    Corner { forward: -350, left: 320 },
    Corner { forward: -350, left: -320 },
    Corner { forward: 700, left: -220 },
  ]

  usual = TurnMap(floor, Chair(outline, margin: 30))
  smaller = TurnMap(floor, Chair(outline, margin: 0))
  pose = Pose { x: 6_250, y: 1_500, angle: 0 }
  Console.print("usual: {usual.check_maneuver(pose, [:drive(-100)])}")
  Console.print("smaller: {smaller.check_maneuver(pose, [:drive(-100)])}")
  Console.print("clear at the end: {usual.is_clear(Pose { ..pose, x: 6_150 })}")
}
```
```text
usual: start_blocked
smaller: clear
clear at the end: true
```

**This gives up some of your margin** for the length of the retreat, and with a margin of 0, all of it. So keep as much as you can, and keep the retreat short. **It doesn't help if a blocked or unknown cell is under the chair,** since then no margin is small enough. Nor may it if one is within the caution that's described in [What "clear" means](#what-clear-means).

## Size and speed
Each distinct set of arcs is stored once, as a 64-bit word. The floor is cut into tiles of 8 by 8 cells, whose runs hold the number of their set, and an index finds a cell's run without a search. So a cell's headings take four reads. Two coarse summaries, of 5 bits a cell together, let maneuvers and searches pass over many cells at once. Making a map uses all of the program's cores, and a question uses only the caller's.

All of the times here were taken on a shared x86-64 server with four cores, whose times vary by a third.

### Making a map, and the quick questions
bench/day.stet is a day's use by a steering program, in a scanned building of 100 m by 100 m, which is 16 million cells. It takes about 0.7 s and 60 MB.

| Work | Cost |
|-|-|
| Making the building's map | 60 ms |
| Its size | 24.7 MB, or 12 bits a cell |
| Copying out 8 m by 8 m, and making its map | 0.9 ms |
| `room` or `can_turn` | 10 ns |
| `check_maneuver`, for 0.5 to 2 m | 180 ns |
| `find_turnaround`, within 5 m | 2 µs |
| The same, with a run-on of 200 mm (timed separately) | About a tenth more |
| `turnaround_spots`, within 3 m | 130 µs |

Those poses follow routes. bench/main.stet scatters them over the floor, so that most reads miss the cache, and then a turn takes about 50 ns and a maneuver 600 ns. A curve of more than a full turn, a maneuver of more than about 3,000 cells, or one that's within rounding of being blocked is followed piece by piece, at about 3 µs a meter.

A run-on only takes time when the chair has to drive, since the longer drive is checked too. For those questions alone, bench/main.stet takes about a third longer with a run-on of 100 mm, and half to two thirds longer with one of 3 m. In test/run_on.stet, running on for 1 km down a hall takes 2 ms.

A floor can have up to 65,535 cells each way. One of 40,000 by 40,000 took about 8 s and 4 GB to make. A chair that's many cells long is slower too: with 1 mm cells, a floor of 3 m by 3 m took 1.4 s.

### Plans
These times are for 25 mm cells, six drives and chairs from 1.05 to 1.6 m long. They were taken while the server was busy, and are about a third less when it's quiet. The first two rows are from bench/plans.stet, the third from bench/posts.stet, and the last two from test/plans.stet.

| Floor | Reach | Time |
|-|-|-|
| A hallway that's too narrow, or nearly | 3 m | Typically 4 to 8 ms, and up to 25 ms |
| A field of posts | 3 m | Typically under 0.1 ms, and up to 80 ms |
| The same, for a 1.6 m chair with a narrow leg rest | 3 m | Typically 3 ms, and 70 to 90 ms for the slowest |
| A hallway that's too narrow, 30 m long | Any | 40 ms |
| The same, 1.6 km long | Any | 2 s, and 520 MB |

**On a very busy machine, a plan within 3 m can take more than a tenth of a second.** At the server's very busiest, the slowest posts took up to 165 ms. Time and memory go by the floor that the chair can get to before a plan is found. The slowest posts took 25 MB within 3 m, and a program's first such plan spends about 20 ms more getting that memory. Spread over 100 m by 100 m, with the greatest reach, one of those fields took 3 s and 500 MB, and others have taken 1.2 GB.

## What's proved
These hold for every floor, chair and question, but they stop at the geometry. Drawing which cells the chair covers, and working out its places and headings along a drive or a curve, are only tested. So "clear" here means clear on the map, and **that the real outline and its margin miss every obstacle is tested, and not proved.**

**The map.** A heading's *footprint* is the cells that the chair may touch at that heading.
- A heading is clear in a cell only if every cell of its footprint is free. No cell past the floor's edge is, and no heading is clear there.
- It's always clear if both its footprint and the *core* are free. The core is a square around the pivot that's looked at first to save time. A chair that's judged too large for the floor at a heading gets no footprint there, and is never clear at it.
- A new floor has no free cells. `Floor.set` and `Floor.fill` make their cells free or not, as asked, and do that to no others.
- A point is looked up in the cell that holds it. A lookup returns what was packed for that cell, and no set is stored twice.
- The two coarse summaries can be trusted. One has only headings that are clear throughout a block of cells, and the other has every heading that's clear anywhere in a block.
- `arcs()` lists every clear heading and no other, in order. No arc could be longer, and none is listed twice.

**Turns on the spot.**
- One is approved exactly when every angle on the way is in a clear heading, including turns that pass zero or go around more than once.
- The limits from `room` are exact. Every turn within them is approved, and none beyond them.
- `turnaround` gives a half turn that's approved, and gives none only if neither side is. If the left is approved, it gives that.

**Maneuvers.**
- The verdict is `:start_blocked` exactly when the chair isn't clear as it stands.
- Turns that come before any drive or curve are approved exactly when `can_turn` would approve them.
- A later turn is approved only if every angle on the way is clear in the cell that the chair has got to.
- A drive or a curve is cut into short pieces, and is approved only if the chair's headings on each piece are clear in every cell of a box around it. No piece is skipped.

**Turning around.**
- A turnaround from `find_turnaround`, with or without a run-on, is a drive within reach and a half turn that `check_maneuver` approves. That approval is checked on every call that gives a drive.
- Its turn is the one that `turnaround` gives where the drive ends, with x and y rounded down to whole millimeters. A millimeter away there may be no room, even with a run-on.
- A chair that can turn around where it stands gets a drive of 0.
- There's a turnaround whenever a drive of exactly the reach, either way, and `turnaround`'s turn at its end are approved.
- There's a turnaround with a run-on exactly when there's one without. Its drive goes the same way, is no shorter, and is longer by at most the run-on. A run-on of 0 changes nothing.
- A drive that isn't 0 gets the whole run-on, up to the reach, whenever the longer drive and `turnaround`'s turn at its end are approved.
- `find_turnaround` checks at most 130 maneuvers, however long its reach, and at most 31 more for a run-on.
- `turnaround_spots` lists every cell's middle that's within reach and where the chair can turn around from the pose's angle, and no spot where it can't or that's out of reach. The nearest come first, and none is listed twice.

**Planning a turn.** Every plan is checked before it's returned, and one that fails is passed over. So the first three of these are checked on every call, and it's proved that no plan gets past the check.
- `check_maneuver` approves a plan, and it leaves the chair facing the way that was asked. That holds only if it's driven exactly: a drive that's 1 mm short can leave no room for the next move. The cure, in [Drives that are off](#drives-that-are-off), is only tested.
- It has no more drives than were allowed, and none in reverse unless that was. Each drive ends within reach of the start.
- Its drives and turns alternate, none is zero, and each turn is less than a full one.
- The answer is `:start_blocked` exactly when the chair isn't clear as it stands.
- If a turn on the spot will do, the plan is one turn or none.
- Asked to face the opposite way, with reversing and a drive allowed, it has a plan whenever `find_turnaround` has an answer without a run-on. That plan has at most one drive, which is no longer.

**No question panics or loops forever,** if its arguments are in their types' ranges. That covers every call in the table of questions, but not running out of memory, and it doesn't say how long a call takes. `is_clear`, `room`, `can_turn`, `check_maneuver`, `turnaround`, `find_turnaround`, `headings_at` and `headings_in_cell` never allocate.

`stet add` counts about 160 unproved guards, since it doesn't use the claims. Those that a question can reach are proved never to fail. The others are in making a floor, a chair or a map.

## What's checked at run time
`Floor.set`, `Floor.fill` and `Floor.row` panic if they're given cells outside the floor, as does any call that's given a size, distance, reach or number of drives outside its type's range.

Making a map isn't proved not to panic. Many of its indexes and sums are only checked as it runs. It's tested on outlines, margins and cells from the smallest to the largest, for chairs up to about 25 cells across.

## What's only tested
Tests check each of these, and no proof covers them.

- **That the footprints are right.** They have to cover the outline and its margin and little else, to include the core, and to be left empty only if the floor is too small. Random chairs on random floors are compared with separate, plain geometry, both for poses that are wrongly approved and for ones that are refused with room to spare. The quick sweep's squares are compared with drawing the outline at every angle.
- **Where a drive or a curve goes.** Its boxes, its headings and its end are compared with plain geometry, as are the estimate's bounds on its own errors. Whole maneuvers are compared with a plain version that samples each path closely.
- **That a maneuver isn't refused without cause,** once the chair has left its spot, and that the quick estimate gives the verdict of following every piece.
- **That `find_turnaround` finds the nearest stop that works,** against trying every stop, and that it's quick in a large hall that it can't get into. Its claims alone would let it try no drive but one of exactly the reach. That `turnaround` has a turn at the end of any drive after which `check_maneuver` approves half a turn is also only tested.
- **That a run-on that doesn't fit is halved,** against a plain version. Its claims alone would let it be dropped.
- **That `plan_turn` misses no roomy plan,** and is within the slack of the shortest. It's compared with random roomy plans, on floors that fit nothing more and among obstacles, and with trying every plan of up to two drives in whole cells. In one long trial, on floors that were cut to fit one plan of two to six drives, none of 150,000 plans was missed, though a third of them had only half the slack in their margin. Its claims alone would let it find nothing but turns on the spot and straight turnarounds.
- **That a wider margin makes up for drives that are off.** It's tried on floors that fit nothing more than the moves, and with plans and turnarounds among obstacles.
- That each turn of a plan goes the shorter way that's clear. The function that chooses a way is proved to, but not that it's given the right cell.
- That `find_turnaround` goes forward in a tie.
- That a separate program can be released, and that the examples here print what's shown. test/caller.sh runs the examples, and proves a program that asks every question. Only slow/release.sh makes the releases.
- That drawings are read rightly, that bad outlines are refused, and that the figures from `usage()` are right.

## Running the checks
Run these in this folder. A change has to pass the first two.

| Command | What it does |
|-|-|
| `stet prove --thorough` | It proves the claims. |
| `stet test --thorough --scripts` | It runs the tests, and the scripts in test/. Those try the largest floors, hold plans and run-ons to their time limits, and check this page's examples and its table of questions from a separate program. |
| `stet test` | It runs the tests with fewer inputs, which is quick enough to do after each edit. |
| `slow/release.sh` | It releases separate programs that use the package. Run it by hand after you change a claim, since a caller's proof can fail where the package's own passes. |

To time a change, build a benchmark as in `stet build bench/day.stet -o tmp/day`, and run what that makes. `stet run` doesn't optimize, so its times mean little.

| Benchmark | When to run it |
|-|-|
| bench/day.stet | Run it after any change to making a map or to the quick questions. It asks a realistic mix of them, and prints a digest of the answers that you can compare. |
| bench/main.stet | Run it to time one quick question by itself, or a run-on, or a floor of another size. |
| bench/plans.stet | Run it after a change to planning, for the typical and the worst times in hallways and among posts. |
| bench/posts.stet | Run it to see whether the slowest plans that we know of still take under a tenth of a second. test/posts.sh runs it too. |
