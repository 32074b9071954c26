# Notes

## Rules that must always hold
1. If I'm told that a heading is clear, no part of my chair or its margin is on a blocked cell, an unknown cell or anything past the floor's edge.
2. A turn or a maneuver is approved only if the chair is clear all along it, and not just where it stops. That includes every heading on the way, even when a turn passes zero.
3. The turning limit that I'm given is exact: I can turn that far, and no further.
4. If I'm sent somewhere to turn around, I can turn around there. A plan that I'm given is clear all along, and leaves me facing the way that I asked.
5. Neither a plan nor a run-on takes me beyond my reach. A plan never uses more drives than I allowed, or reverses when I said not to.
6. I'm not refused room that I plainly have, whether to stand, to drive or to turn. If I can drive exactly my reach and turn around there, I'm given a turnaround.
7. If I'd get a turnaround without a run-on, I get one with it, and it doesn't send me less far.
8. If I plan with a margin that's wider by my error and the slack, stopping that far off never gets me refused.
9. Packing the map changes no answer, and each distinct set of arcs is stored once.
10. A program that uses the package can be released.

## Other rules
- An outline is refused if it has fewer than three corners, crosses or touches itself, or doesn't have the pivot strictly inside it. Its corners may go either way around, and repeats in a row are dropped.
- A corner is at most 32,767 mm from the pivot along each axis, and a margin or a cell at most 65,535 mm.
- Something that's exactly the margin away counts as touching it.
- A point on the line between two cells belongs to the one with the higher column or row.
- A map doesn't follow later changes to its floor, and can't be saved. It's made again from the floor and the chair.
- The refused drives that make `find_turnaround` give up on a direction are those to stops with room to turn. So it only gives up past a place where the path comes within half a cell of a pose that isn't clear, and it still tries the drive of exactly the reach.
- A turnaround with a run-on of up to 200 mm has to take about as long to find as one without.
- `turnaround_spots` lists spots that are equally far in order of row, and then of column.
- Of plans with as many drives and the same distance, the one that's given isn't always the one with the fewest or smallest turns. A plan may swing a little to one side to save a few millimeters.
- For a chair up to 1.6 m long on cells of 25 mm, with a reach of 3 m and six drives, planning has to take at most a tenth of a second.
