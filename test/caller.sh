#!/bin/sh
# Checks the package from a separate program. README.md's examples have to print what it shows, and
# a caller that asks every question has to get the proofs that its release needs. That caller is
# given its map, which keeps this under a minute. slow/release.sh makes the releases themselves.

. test/support/caller.sh

check_examples build --dev
write_questions
stet prove --thorough src/ask.stet
