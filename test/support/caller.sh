# Sourced from the package's folder. It makes a separate program, adds the package to it as
# README.md says, and leaves the shell in that program's folder.

set -eu
package=$PWD
scratch=$(mktemp -d)
trap 'rm -rf "$scratch"' EXIT
mkdir "$scratch/caller" "$scratch/examples"
cd "$scratch/caller"
stet new . tool empty > /dev/null
stet add "$package" mobility/turnroom > /dev/null

# Saves each example in README.md as N.stet, and what it's shown to print as N.txt.
awk -v folder="$scratch/examples" '
  /^```stet$/ { file = folder "/" ++count ".stet"; next }
  /^```text$/ { file = folder "/" count ".txt"; next }
  /^```$/ { file = "" }
  file { print > file }
' "$package/README.md"

# Has `stet build` or `stet release` make each example as out/main, and compares what it prints.
check_examples() {
  for example in "$scratch"/examples/*.stet; do
    cp "$example" src/main.stet
    stet "$1" -o out/main
    out/main > "$scratch/printed"
    diff "${example%.stet}.txt" "$scratch/printed"
  done
}
