#!/bin/sh
# `stet add` proves a `must` line in any module that a caller loads, along with the claims that it
# needs, which takes minutes. So those lines belong in proved.stet, which callers don't load.
set -eu

if grep -n --exclude=proved.stet '^must ' ./*.stet proofs/*.stet; then
  echo "Every new caller would wait for that line's proof. Move it to proved.stet." >&2
  exit 1
fi

# The project still has to prove the guards of everything that a caller loads.
grep -qx 'must only panic explicitly' proved.stet
grep -q '^import \./scratchpad\b' proved.stet
