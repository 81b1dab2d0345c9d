#!/bin/sh
# Each usual stage of four planes has to be answered in under two seconds, by an optimized build.
set -eu

scratch=$(mktemp -d)
trap 'rm -rf "$scratch"' EXIT

stet build bench/stages/main.stet -o "$scratch/stages"
"$scratch/stages" > "$scratch/times"
awk '$1 >= 2000 { print "Too slow:", $0; slow = 1 } END { exit slow || NR == 0 }' "$scratch/times"
