#!/bin/sh
# Compares a heap's peak memory with what README.md's figures add up to. Each heap needs a process of
# its own, since a peak never comes down.
set -eu

if ! grep -q VmHWM /proc/self/status 2>/dev/null; then
  echo "this system doesn't report a process's peak memory" >"$SKIP_FILE"
  exit 0
fi

work=$(mktemp -d)
trap 'rm -rf "$work"' EXIT
stet build test/peak/main.stet -o "$work/peak" >/dev/null

for run in $(seq 0 42); do "$work/peak" "$run"; done
