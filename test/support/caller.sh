# Sourced from the package's folder. It makes a separate program, adds the package to it as
# README.md says, and leaves the shell in that program's folder.

set -eu
package=$PWD
scratch=$(mktemp -d)
trap 'rm -rf "$scratch"' EXIT
mkdir "$scratch/caller" "$scratch/examples"
cd "$scratch/caller"
stet new . tool empty > /dev/null
stet add "$package" mobility/turnroom > /dev/null

# Saves each example in README.md as N.stet, and what it's shown to print as N.txt.
awk -v folder="$scratch/examples" '
  /^```stet$/ { file = folder "/" ++count ".stet"; next }
  /^```text$/ { file = folder "/" count ".txt"; next }
  /^```$/ { file = "" }
  file { print > file }
' "$package/README.md"

# Has `stet build` or `stet release` make each example as out/main, and compares what it prints.
check_examples() {
  for example in "$scratch"/examples/*.stet; do
    cp "$example" src/main.stet
    stet "$@" -o out/main
    out/main > "$scratch/printed"
    diff "${example%.stet}.txt" "$scratch/printed"
  done
}

# Writes src/ask.stet, whose function makes every call in README.md's table of questions. A call
# with a new argument needs a line for it here.
write_questions() {
  calls=$(sed -n '/^## Questions/,/^$/p' "$package/README.md" | cut -s -d '|' -f 2 |
    grep -o '[a-z_]*([^)]*)')
  cat > src/ask.stet <<END
import mobility/turnroom { Move, Pose, TurnMap }

pub fn ask(map: TurnMap, pose: Pose) {
  (x, y, column, row) = (pose.x, pose.y, 80, 60)
  (turn, facing, reach, run_on, most_drives, may_reverse) = (9_000, 180_000, 3_000, 100, 6, true)
  moves: List<Move> = [:drive(100), :turn(turn), :curve(100, turn)]
$(echo "$calls" | sed 's/^/  _ = map./')
  _ = map.headings_at(x, y).arcs()
}
END
}
