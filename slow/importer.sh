#!/bin/sh
# Adds the package to new projects as README.md says, and proves, releases and runs a program in each.
# That proves the package's claims again, without proofs/found/, and can fail where our own
# `stet prove` passes. Run it from the package's top folder.
set -eu

package=$PWD
work=$(mktemp -d)
trap 'rm -rf "$work"' EXIT

# Makes a project whose only source is read from standard input, and stays in its folder.
release_project() {
  export STET_CACHE="$work/$1.cache"  # A user's cache has none of our proofs.
  stet new "$work/$1" tool > /dev/null
  cd "$work/$1"
  stet add "$package" local/persistorder
  rm -r src/* test
  cat > src/main.stet
  stet prove
  stet release
}

# Prints the first block of README.md that's in this language.
readme_block() {
  awk -v fence='```'"$1" '$0 == fence { inside = 1; next } inside && /^```/ { exit } inside' \
    "$package/README.md"
}

readme_block stet > "$work/example.stet"
release_project example < "$work/example.stet"
status=0
out/main > "$work/printed" || status=$?
readme_block text | diff - "$work/printed"
test "$status" = 1

# A project only proves the claims that it depends on, so this one makes every call.
release_project every_call <<'END'
import local/persistorder { Checker, Span }

fn make_every_call(data: Span, flag: Span) -> Bool {
  claim terminates

  var memory = Checker(4096)
  memory.mark("commit")
  memory.declare_scratch(Span(1024, 64))
  guard = memory.guard(data, flag)
  memory.clear(flag)
  memory.flush(flag)
  memory.fence()
  for bytes in [data, flag] {
    memory.store(bytes)
    memory.flush(bytes)
    memory.fence()
  }

  memory.drop_guard(guard)
  memory.check_order(data, flag)
    and memory.check_durable(flag)
    and memory.is_durable(data)
    and memory.intervals(data).size == 1
    and memory.range_count() == 4
    and memory.finish().is_safe()
}

fn main() -> u8 { if make_every_call(Span(0, 96), Span(128, 1)) { 0 } else { 1 } }
END
out/main
stet prove deps
