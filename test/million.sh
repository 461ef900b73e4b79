#!/bin/sh
# Runs the three benchmarks that account for a million items. Each fails if an item goes missing.
# They share a script so that they run one at a time, since other scripts are timed beside them.
set -e
mkdir -p tmp

# The first builds, runs and takes up each of its layouts.
stet build bench/main.stet -o tmp/million
tmp/million > tmp/million.txt
cat tmp/million.txt
grep -q '^500 stalled lines .*(1000000 stuck)' tmp/million.txt
grep -q '^one full loop .*(0 stuck)' tmp/million.txt
grep -q '^62,500 stalled splitters .*(1000000 stuck)' tmp/million.txt

# The second plays a minute on a big base. Its totals only change when a rule does.
stet build bench/base.stet -o tmp/base
tmp/base > tmp/base.txt
cat tmp/base.txt
grep -qx '732365 items are left, and the digest is -2223327582658276224' tmp/base.txt

# The third replaces belts under a million items, and then gets them all back by changing to sinks.
stet build bench/replace.stet -o tmp/replace
tmp/replace
