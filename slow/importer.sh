#!/bin/sh
# Adds the package to a new project as README.md says, and proves, releases and runs a program there.
# That proves the package's claims again, without proofs/found/, and can fail where our own
# `stet prove` passes.
set -eu

package=$PWD
work=$(mktemp -d)
trap 'rm -rf "$work"' EXIT

# A user's cache has none of our proofs.
export STET_CACHE="$work/cache"

stet new "$work/user" tool > /dev/null
cd "$work/user"
stet add "$package" local/persistorder
rm -r src/* test

# Prints the first block of README.md that's in this language.
readme_block() {
  awk -v fence='```'"$1" '$0 == fence { inside = 1; next } inside && /^```/ { exit } inside' \
    "$package/README.md"
}

readme_block stet > src/main.stet
stet prove
stet release
status=0
out/main > "$work/printed" || status=$?
readme_block text | diff - "$work/printed"
test "$status" = 1
