#!/bin/sh
# Checks that the collector's own memory doesn't grow in a long game whose size is steady.
set -e
stet build tests/memory.stet -o tmp/memory
habits=$(tmp/memory)
code=0
for habit in $habits; do
  tmp/memory "$habit" || code=1
done
exit $code
