#!/bin/sh
# Plays 4,000 frames on a heap of a console's size. The benchmark fails if any memory is left over.
set -e
stet build bench/main.stet -o tmp/bench
tmp/bench
