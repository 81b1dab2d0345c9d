#!/bin/sh
# The part of test/hard_requests.sh that takes minutes. Run it from the project's top.
set -eu

scratch=$(mktemp -d)
trap 'rm -rf "$scratch"' EXIT

stet build bench/hard/main.stet -o "$scratch/hard"
"$scratch/hard" reorder 1 2 5 6
