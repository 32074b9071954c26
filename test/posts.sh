#!/bin/sh
# Holds plans among posts to their tenth of a second. A .stet script here would get a development
# build, which takes twice as long as the one that's shipped.

set -eu
stet build bench/posts.stet -o tmp/posts
tmp/posts
