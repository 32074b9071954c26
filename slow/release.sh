#!/bin/sh
# Releases README.md's examples as separate programs, and one that asks every question. The
# package's own release can pass when theirs don't, since a caller proves the claims that it
# depends on afresh.
# With nothing in stet's cache, this takes about a minute and a half.

cd "$(dirname "$0")/.." || exit
. test/support/caller.sh

check_examples release
write_questions
cat > src/main.stet <<'END'
import mobility/turnroom { Chair, Corner, Floor, Pose, TurnMap }
import ./ask { ask }

fn main() {
  var floor = Floor(columns: 160, rows: 120, cell_size: 25)
  floor.fill(column: 0, row: 0, columns: 160, rows: 120, ground: :free)
  outline = [
    Corner { forward: 700, left: 0 },
    Corner { forward: -350, left: 320 },
    Corner { forward: -350, left: -320 },
  ]

  ask(TurnMap(floor, Chair(outline, margin: 30)), Pose { x: 2_000, y: 600, angle: 0 })
}
END
stet release -o out/main
out/main
