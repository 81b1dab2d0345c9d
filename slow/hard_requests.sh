#!/bin/sh
# The part of test/hard_requests.sh that takes minutes. Run it from the project's top.
set -eu

scratch=$(mktemp -d)
trap 'rm -rf "$scratch"' EXIT

stet build bench/hard/main.stet -o "$scratch/hard"
"$scratch/hard" reorder row_and_column three_rows_and_columns convolution windows_beside_existing
