#!/bin/sh
# Runs each case of erasing/main.stet and erasing/wide.stet in a process of its own, so that it
# starts with a new heap.
set -eu
if [ "$(uname)" != Linux ]; then
  echo "it reads the resident memory as Linux reports it" > "$SKIP_FILE"
  exit 0
fi

stet build test/erasing/main.stet -o tmp/erasing
for minutes in 1 10 20; do tmp/erasing minutes "$minutes"; done
tmp/erasing buffers 10
tmp/erasing cuts 10
for minutes in 10 20; do tmp/erasing clear "$minutes"; done
for minutes in 10 60 120; do tmp/erasing lists "$minutes"; done
tmp/erasing samples 60
for seed in 1 2 3 4; do tmp/erasing seed "$seed"; done

stet build test/erasing/wide.stet -o tmp/wide
tmp/wide
for seed in 1 2 3; do tmp/wide "$seed"; done
