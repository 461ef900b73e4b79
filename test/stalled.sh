#!/bin/sh
# A stalled line of a million items has to sleep while something is busy beside it.
set -e
mkdir -p tmp
stet build bench/stalled.stet -o tmp/stalled
tmp/stalled
