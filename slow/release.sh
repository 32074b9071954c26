#!/bin/sh
# Releases README.md's examples as separate programs. The package's own release can pass when
# theirs don't, since a caller proves only the claims that it depends on, and does so afresh.
# With nothing in stet's cache, this takes about a minute and a half.

cd "$(dirname "$0")/.." || exit
. test/support/caller.sh

check_examples release
