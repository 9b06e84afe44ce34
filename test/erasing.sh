#!/bin/sh
# Checks that the system gets memory back a little at a time, in an optimized build without tasks.
# Each case has a process of its own, so that it starts with a new heap.
set -eu
if [ "$(uname)" != Linux ]; then
  echo "it reads the resident memory as Linux reports it" > "$SKIP_FILE"
  exit 0
fi

stet build test/erasing/waiting.stet -o tmp/waiting
for minutes in 1 10 20; do tmp/waiting pops "$minutes"; done
tmp/waiting buffers 10
tmp/waiting cuts 10
for seed in 1 2 3 4; do tmp/waiting retakes "$seed"; done

stet build test/erasing/falls.stet -o tmp/falls
for minutes in 10 20; do tmp/falls long_cuts "$minutes"; done
for minutes in 10 60 120; do tmp/falls lists "$minutes"; done
tmp/falls samples 60
tmp/falls wide
for seed in 1 2 3; do tmp/falls any_width "$seed"; done
