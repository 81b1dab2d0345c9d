#!/bin/sh
# Does what a newcomer would, with nothing cached: adds the package to a new project, grants it no
# permissions, and builds and releases README.md's first three examples. Run it from the project's top.
set -eu

limit_seconds=180  # README.md gives the usual wait. This leaves room for a slower machine.

package=$PWD
scratch=$(mktemp -d)
trap 'rm -rf "$scratch"' EXIT
export STET_CACHE="$scratch/cache"

mkdir -p "$scratch/caller/src"
cd "$scratch/caller"
grep '^stet ' "$package/package.stet" > package.stet

write_example() {
  awk -v wanted="$1" '/^```/ { seen += ($0 == "```stet"); inside = ($0 == "```stet"); next }
    inside && seen == wanted' "$package/README.md" > src/main.stet
}

write_example 1

start=$(date +%s)
if ! timeout "$limit_seconds" sh -c 'stet add "$1" camera/scratchpad && stet build' sh "$package"
then
  echo "The first build failed, or took over $limit_seconds s." >&2
  exit 1
fi
echo "The first build took $(($(date +%s) - start)) s."

test "$(tmp/main)" = "padding 1, 0 stalls
pixel (0, 1) is at byte 8450"

# A caller's release proves the claims that it relies on afresh, without our proofs/found.
start=$(date +%s)
stet release
echo "The first release took $(($(date +%s) - start)) s."

write_example 2
stet build
test "$(tmp/main)" = "starts [0, 2113, 4228]
stalls [0], then [4032]"

start=$(date +%s)
stet release
echo "A release that places arrays together took $(($(date +%s) - start)) s more."

write_example 3
stet build
test "$(tmp/main)" = "padding 3, 84 bytes
starts [32, 38]"

start=$(date +%s)
stet release
echo "A release that aligns arrays took $(($(date +%s) - start)) s more."
