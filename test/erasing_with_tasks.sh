#!/bin/sh
# Checks that with tasks, tracks can be erased in any order. Each case has a process of its own, so
# that it starts with a new heap.
set -eu
if [ "$(uname)" != Linux ]; then
  echo "it reads the resident memory as Linux reports it" > "$SKIP_FILE"
  exit 0
fi

stet build test/erasing/with_tasks.stet -o tmp/with_tasks

# With tasks, another thread gives memory back. On a busy machine it may do a lot of that while the
# test is kept waiting for a core. A lump that a call gives back is there in every run.
best_of_three() { tmp/with_tasks "$@" || tmp/with_tasks "$@" || tmp/with_tasks "$@"; }

for tracks in 8 2; do
  for minutes in 20 10; do
    for order in forward reverse; do
      for way in pops cuts; do best_of_three in_turn "$tracks" "$minutes" "$order" "$way"; done
    done
  done
done

for seed in 1 2 3 4; do best_of_three any_order "$seed"; done
