#!/bin/sh
# Pieces that have been removed mustn't slow a factory down.
set -e
mkdir -p tmp
stet build bench/removed.stet -o tmp/removed
tmp/removed
