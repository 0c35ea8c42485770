#!/bin/sh
# Plays two games on a heap of a console's size. The first checks every address and what each list
# finds there, and the benchmark fails if any memory is left over after 4,000 frames.
set -e
stet build tests/console_size.stet -o tmp/console_size
tmp/console_size
stet build bench/main.stet -o tmp/bench
tmp/bench
