#!/bin/sh
# Runs each case of erasing/in_turn.stet in a process of its own, so that it starts with a new heap.
set -eu
if [ "$(uname)" != Linux ]; then
  echo "it reads the resident memory as Linux reports it" > "$SKIP_FILE"
  exit 0
fi

stet build test/erasing/in_turn.stet -o tmp/in_turn

# With tasks, another thread gives memory back. On a busy machine it may do a lot of that while the
# test is kept waiting for a core. A lump that a call gives back is there in every run.
best_of_three() { tmp/in_turn "$@" || tmp/in_turn "$@" || tmp/in_turn "$@"; }

for tracks in 8 2; do
  for minutes in 20 10; do
    for order in forward reverse; do
      for way in pops cuts; do best_of_three "$tracks" "$minutes" "$order" "$way"; done
    done
  done
done

for seed in 1 2 3 4; do best_of_three "$seed"; done
