# Reviews

## 2027-01-09, at 53ff25f
**No bug found.**

### What I tried
Most of it was through a separate program that added the package and had its own geometry.
- **Clearance.** 61,000 random floors and chairs: rectangles, slivers, spirals and jagged outlines of up to 200 corners, with a radius of up to 600 cells, on cells from 1 mm to 65 m. Of 24 million poses, many at a cell's corner or a turn's limit, none was approved inside its margin, or refused with more to spare than README.md allows. 490,000 maneuvers, 450,000 turnarounds with run-ons and 64,000 plans all kept the margin. Nothing panicked.
- **Searches.** 66,000 poses in hallways at any angle, with side openings and posts, on cells of 10 to 50 mm. No turnaround or plan was missed that a wider margin still allowed, and no plan was lost by allowing more reach and reversing. Nor were any of 6,000 made-up roomy plans, mostly of short drives, on floors that were cut to fit them.
- **Edges.** A floor of 65,535 by 65,535 cells (made in 12 s, and right at its far corner), outlines of 1,000 corners, outlines that repeat or double back, and drawings that are empty, uneven, or have CR LF or a byte order mark. README.md's example prints what it says.

### For the owner to decide
None of these puts the chair on an obstacle. "The example" is README.md's floor and chair, from (2,000, 1,500, 0), and "the hallways" are those above with 25 mm cells.

1. **A plan has the trouble that the run-on cured for turnarounds.** Its drives end at the very first place with room. The example's plan is refused if its first drive is 2,374 and not 2,375, or its second -174 and not -175. In the hallways, 89% of 10,252 plans with a drive were refused when each drive was 20 mm short, and 10% when 1 mm short. 4% were refused when driven exactly, but checked a move at a time from poses rounded to the nearest millimeter. The last ticket left plans as they are, and README.md doesn't warn of this.
2. **A run-on doesn't make sure of room to stop short or late, and the answer doesn't say when it was cut.** This bears on the open question in NOTES.md. In the example, a run-on of 1,620 gives a drive of 4,224, whose turn is refused 1 mm further on, and one of 1,621 gives 3,414. In the hallways, of 9,454 turnarounds with a drive and a run-on of 100, 16% got less than that and 46 got nothing. 9% were refused 20 mm short, and 15% were refused 20 mm late.
3. **Without a run-on, rounding alone can lose the turn.** In 4% of those turnarounds, `can_turn` refused it at the drive's exact end rounded to the nearest millimeter. Rule 5 is proved for the end rounded down.
4. **The tenth of a second for a plan has no headroom among posts.** Take a free floor of 360 by 360 cells of 25 mm, and block the cell that holds (4,500 + 948i - 225j, 4,500 + 337i + 1,107j) for every whole i and j. The chair's corners are (803, ±215) and (-794, ±339), with a margin of 10. From (4,153, 4,233, 94,622), planning to face 340,885, with a reach of 3,000, six drives and reversing, took 92 to 101 ms at the best of 20 tries. Other fields, tuned post by post, took 70 to 134 ms. I don't count it as a bug, since it took a search to find them, and this machine's times vary by almost double.
5. **Nothing limits a plan's time and memory but its reach.** With the greatest reach, a hallway that's too narrow and 1.6 km long took 2.8 s, and README.md gives 7 s and 1.2 GB for a field of posts. Steering code that passes the greatest reach to mean "any" can stall.
6. **A very long run-on isn't "about as long" to find,** as NOTES.md asks. Against about 1 µs without one, the greatest took 52 µs with a hall behind a wall, and 1.9 ms down a hall of 1 km.
7. **`find_turnaround` doesn't try a stop at the reach itself.** In the example, a reach of 2,603 gives none, though `check_maneuver` approves a drive of 2,600 and half a turn. In the hallways, trying every millimeter found a turnaround for 39 of 18,646 poses that got none.

## 2027-01-09, at 04fdf98
**Two bugs found.** Neither puts the chair on an obstacle.

### Bugs
1. **A program that calls `find_turnaround` or `plan_turn` can't be released, not even README.md's example.**
   - **Input.** In an empty folder, run `stet new . tool`, and empty src/ and test/. Add the package as README.md says, save its example as src/main.stet, and run `stet release`. This was with stet 20270105-b000e3838.
   - **Right answer.** A release in out/. SPEC.md asks for a package that other programs import, and the last ticket says that programs that ask as they did needn't change. The example, cut off after its first `find_turnaround`, releases against 44f3632 and against d0028f4, from before that ticket. It fails against 6106445 and today.
   - **What it did.** It exits with 1 and builds nothing: `release: FAILED: 4 claims aren't proved`, at runs.stet:125 and 133 and numbers.stet:55 and 63 in the added package. Each says ``its proof doesn't get past `TurnMap.nearest_turnaround`, and Stet can't say why``, and that this may be a gap in Stet. The caller's `stet prove` fails the same way. `--fresh`, `--thorough`, `--no-tests` and running `stet prove deps` first don't help.
   - **What still works.** The caller's `stet build`, and releasing a caller that only uses `room`, `check_maneuver`, `turnaround` or `turnaround_spots`. The package's own `stet release` passes, as does its demo's, so nothing in this project shows the failure.
2. **A plan can take up to twice its tenth of a second.** This is the last review's fourth gap, with a chair that has a narrow leg rest.
   - **Input.** Take a free floor of 360 by 360 cells of 25 mm, and block the cell that holds (4,500 + 742i + 89j, 4,500 - 894i + 1,346j) for every whole i and j. The chair is 1.6 m long, with a margin of 0. Its corners are (1,100, 100), (200, 100), (200, 350), (-500, 350) and their mirror images. From (4,638, 4,967, 303,067), plan to face 120,115, with a reach of 3,000, six drives and reversing.
   - **Right answer.** Any answer within 100 ms, by the last line of NOTES.md.
   - **What it did.** It gave `:not_found`. In eight rounds of 20 tries, the best of a round was 122 to 197 ms, and the median 166 to 219 ms. So none of the 160 tries was in time. The machine is noisy, but the last review's field took 72 to 113 ms at best in the same rounds, and this one runs 1.5 times as many instructions.
   - **How rare it is.** The field wasn't tuned, but came from 40 s of random ones. With a margin of 30 and a leg rest 300 mm wide, 32 of 7,389 half turns on such fields were over 100 ms in four tries out of four. In bench/building.stet's building, the slowest of 50,000 plans for README.md's chair took 10 ms.

### What else I tried
None of this found a bug.
- **Changing one argument.** 20,000 floors and chairs were turned, mirrored, set inside a larger floor, and given a wider margin or their corners in another order. The maps agreed to within 1 mm of margin, a wider margin never cleared more, and `usage()` counted the sets rightly.
- **Maneuvers at the edge of approval.** 9 million had the same verdict from the estimate as from following every piece. They had up to 600 moves, curves of thousands of laps, and floors 65,535 cells long. 216,000 approved ones were sampled with separate formulas, and stayed on clear poses.
- **Roomy plans, by hill climbing** and not at random. In 150,000 steps, a plan was missed or beaten only where its margin had 31 mm to spare or less, against the 50 mm that's promised.
- **Other ways to run.** The answers were the same on one core, in a development build, under valgrind (which has no AVX-512), and with maps made or shared by many threads and tasks. I couldn't try ARM, since this toolchain has no runtime for it.
- **Making large maps.** Nothing panicked with 3,564 corners, the widest margin, or chairs thousands of cells long. I stopped two after 45 s, for chairs of 33 and 65 m on cells of 5 and 10 mm.

### For the owner to decide
1. **A chair that goes a hair too far is stranded.** NOTES.md says that nothing is approved from a pose that isn't clear, "not even a move away from the obstacle". In the example, (6,249, 1,500, 0) is clear. At 6,250 the footrests are still 50 mm from the wall, but reversing is refused, and there's no turnaround or plan. The same happens a thousandth of a degree past the limit from `room`, or when a new scan has one unknown cell under the chair. Steering code that obeys the map needs its own way out, and README.md doesn't say so.
2. **Part of an approved drive can be refused.** Of 200,000 approved drives in that building, 48 were refused when cut short at a random place, and 116 when the rest was checked from there, rounded to the nearest millimeter. Code that checks again as it goes can stop partway.
