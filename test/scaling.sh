#!/bin/sh
# Checks that the time for a large job grows in step with its size.
set -e
stet build tests/scaling.stet -o tmp/scaling
tmp/scaling
