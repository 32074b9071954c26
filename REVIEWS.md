# Reviews

## 2027-01-09, at 53ff25f
**No bug found.**

### What I tried
Most of it was through a separate program that added the package and had its own geometry.
- **Clearance.** 61,000 random floors and chairs: rectangles, slivers, spirals and jagged outlines of up to 200 corners, with a radius of up to 600 cells, on cells from 1 mm to 65 m. Of 24 million poses, many at a cell's corner or a turn's limit, none was approved inside its margin, or refused with more to spare than README.md allows. 490,000 maneuvers, 450,000 turnarounds with run-ons and 64,000 plans all kept the margin. Nothing panicked.
- **Searches.** 66,000 poses in hallways at any angle, with side openings and posts, on cells of 10 to 50 mm. No turnaround or plan was missed that a wider margin still allowed, and no plan was lost by allowing more reach and reversing. Nor were any of 6,000 made-up roomy plans, mostly of short drives, on floors that were cut to fit them.
- **Edges.** A floor of 65,535 by 65,535 cells (made in 12 s, and right at its far corner), outlines of 1,000 corners, outlines that repeat or double back, and drawings that are empty, uneven, or have CR LF or a byte order mark. README.md's example prints what it says.

### For the owner to decide
None of these puts the chair on an obstacle. "The example" is README.md's floor and chair, from (2,000, 1,500, 0), and "the hallways" are those above with 25 mm cells.

1. **A plan has the trouble that the run-on cured for turnarounds.** Its drives end at the very first place with room. The example's plan is refused if its first drive is 2,374 and not 2,375, or its second -174 and not -175. In the hallways, 89% of 10,252 plans with a drive were refused when each drive was 20 mm short, and 10% when 1 mm short. 4% were refused when driven exactly, but checked a move at a time from poses rounded to the nearest millimeter. The last ticket left plans as they are, and README.md doesn't warn of this.
2. **A run-on doesn't make sure of room to stop short or late, and the answer doesn't say when it was cut.** This bears on the open question in NOTES.md. In the example, a run-on of 1,620 gives a drive of 4,224, whose turn is refused 1 mm further on, and one of 1,621 gives 3,414. In the hallways, of 9,454 turnarounds with a drive and a run-on of 100, 16% got less than that and 46 got nothing. 9% were refused 20 mm short, and 15% were refused 20 mm late.
3. **Without a run-on, rounding alone can lose the turn.** In 4% of those turnarounds, `can_turn` refused it at the drive's exact end rounded to the nearest millimeter. Rule 5 is proved for the end rounded down.
4. **The tenth of a second for a plan has no headroom among posts.** Take a free floor of 360 by 360 cells of 25 mm, and block the cell that holds (4,500 + 948i - 225j, 4,500 + 337i + 1,107j) for every whole i and j. The chair's corners are (803, ±215) and (-794, ±339), with a margin of 10. From (4,153, 4,233, 94,622), planning to face 340,885, with a reach of 3,000, six drives and reversing, took 92 to 101 ms at the best of 20 tries. Other fields, tuned post by post, took 70 to 134 ms. I don't count it as a bug, since it took a search to find them, and this machine's times vary by almost double.
5. **Nothing limits a plan's time and memory but its reach.** With the greatest reach, a hallway that's too narrow and 1.6 km long took 2.8 s, and README.md gives 7 s and 1.2 GB for a field of posts. Steering code that passes the greatest reach to mean "any" can stall.
6. **A very long run-on isn't "about as long" to find,** as NOTES.md asks. Against about 1 µs without one, the greatest took 52 µs with a hall behind a wall, and 1.9 ms down a hall of 1 km.
7. **`find_turnaround` doesn't try a stop at the reach itself.** In the example, a reach of 2,603 gives none, though `check_maneuver` approves a drive of 2,600 and half a turn. In the hallways, trying every millimeter found a turnaround for 39 of 18,646 poses that got none.
