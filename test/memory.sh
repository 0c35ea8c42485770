#!/bin/sh
# Checks that the collector's own memory doesn't grow in a long game whose size is steady.
set -e
stet build tests/memory.stet -o tmp/memory
tmp/memory
