#!/bin/sh
# Builds, runs and takes up a million items in each of the benchmark's layouts. The benchmark fails
# if an item goes missing.
set -e
mkdir -p tmp
stet build bench/main.stet -o tmp/million
tmp/million > tmp/million.txt
cat tmp/million.txt
grep -q '^500 stalled lines .*(1000000 stuck)' tmp/million.txt
grep -q '^one full loop .*(0 stuck)' tmp/million.txt
grep -q '^62,500 stalled splitters .*(1000000 stuck)' tmp/million.txt

# The totals of a minute on a big base only change when a rule does.
stet build bench/base.stet -o tmp/base
tmp/base > tmp/base.txt
cat tmp/base.txt
grep -qx '732365 items are left, and the digest is -2223327582658276224' tmp/base.txt

# This one replaces belts under a million items, and then gets them all back by changing to sinks.
stet build bench/replace.stet -o tmp/replace
tmp/replace
