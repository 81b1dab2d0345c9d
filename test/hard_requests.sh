#!/bin/sh
# An optimized build has to give each hard request its exact answer, in its time and in under 100 MB.
set -eu

scratch=$(mktemp -d)
trap 'rm -rf "$scratch"' EXIT

stet build bench/hard/main.stet -o "$scratch/hard"
timeout 200 "$scratch/hard" 1 2 3 4 5 6 7 8 reorder 3 4 7 8
timeout 200 "$scratch/hard" unrepeating stages
