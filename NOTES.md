# Notes

## Open questions
- SPEC.md doesn't say where in a cell the chair stands, or what happens between two heading steps. The safer reading is taken: a heading is clear only if the chair fits with its pivot anywhere in the cell, at any angle within the step. So a gap that the chair would only just pass can be refused. Smaller cells narrow that difference.
- SPEC.md doesn't say how many headings there are. There are 64, of 5.625° each.
- "Turn around" is taken to mean half a turn on the spot, to either side. A three-point turn can be checked as a maneuver, but isn't searched for.
- SPEC.md doesn't say how closely to search for a place to turn around. `find_turnaround` tries a stop every half cell, and not the end of its reach. In the benchmark's building, 0.3% of searches give none where trying every millimeter finds a place, and 1% give one that's over half a cell further. That would be 12 times as many stops to try.
- SPEC.md asks for a compact map, and the tuning ticket puts time before memory. Time won: besides its sets and runs, a map has summaries of 5 bits a cell, however plain the floor is. The ticket's building takes 24.7 MB, where it took 15.3.

## Rules that must always hold
1. If I'm told that a heading is clear, no part of my chair or its margin is on a blocked cell, an unknown cell or anything past the floor's edge.
2. A turn is approved only if every heading on the way is clear, including when it passes zero.
3. The turning limit that I'm given is exact: I can turn that far, and no further.
4. A maneuver is approved only if the chair is clear all along it, and not just where it stops.
5. If I'm sent somewhere to turn around, I can turn around there.
6. Packing the map changes no answer, and each distinct set of arcs is stored once.
7. I'm not refused room that I plainly have.

## Other rules
- An outline is refused if it has fewer than three corners, crosses or touches itself, or doesn't have the pivot strictly inside it. Its corners may go either way around, and repeats in a row are dropped.
- A corner is at most 32,767 mm from the pivot along each axis, and a margin or a cell at most 65,535 mm.
- Something that's exactly the margin away counts as touching it.
- A point on the line between two cells belongs to the one with the higher column or row.
- If the chair isn't clear as it stands, nothing is approved, not even a move away from the obstacle.
- If both sides are clear for turning around, the left is chosen. If forward and reverse are equally far, forward is.
- `find_turnaround` gives up on a direction once the drives to 64 stops with room to turn have been refused. That only happens past a place where the path comes within half a cell of a pose that isn't clear.
- `turnaround_spots` lists spots that are equally far in order of row, and then of column.
- A map doesn't follow later changes to its floor, and can't be saved. It's made again from the floor and the chair.
