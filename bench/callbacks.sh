#!/bin/sh
# Prints the slowest callback while recording and while erasing, at three lengths. To leave out the
# machine's noise, it takes each callback's least time over five runs. Run it from the project's top.
set -eu
stet build bench/callbacks.stet -o tmp/callbacks

for minutes in 1 10 20; do
  for _ in 1 2 3 4 5; do tmp/callbacks "$minutes"; done > tmp/callbacks.txt
  awk -v minutes="$minutes" '
    { callback = $1 " " $2 }
    runs[callback]++ == 0 || $3 < least[callback] { least[callback] = $3 }

    # A callback that is missing from a run was quick in it.
    runs[callback] == 5 && least[callback] > slowest[$1] { slowest[$1] = least[callback]; size[$1] = $2 }

    END {
      printf "%2d min: %4d us while recording, %4d us while erasing (at %d samples)\n",
        minutes, slowest["recording"], slowest["erasing"], size["erasing"]
    }' tmp/callbacks.txt
done
