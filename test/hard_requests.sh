#!/bin/sh
# An optimized build has to give each hard request its exact answer, in its time and in under 100 MB.
set -eu

scratch=$(mktemp -d)
trap 'rm -rf "$scratch"' EXIT

stet build bench/hard/main.stet -o "$scratch/hard"
timeout 200 "$scratch/hard" \
  row_and_column three_rows_and_columns transposes tight_transposes \
  convolution windows_beside_existing unlike_windows one_aligned \
  reorder transposes tight_transposes unlike_windows one_aligned
timeout 200 "$scratch/hard" unrepeating stages
