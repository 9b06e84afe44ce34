#!/bin/sh
# Prints the slowest callback while recording and while erasing, for each allocator, way of erasing
# and length. To leave out the machine's noise, it takes each callback's least time over five runs.
# Run it from the project's top.
set -eu

measure() {
  for _ in 1 2 3 4 5; do "tmp/$1" "$3" "$2"; done > tmp/callbacks.txt
  awk -v way="$2" -v minutes="$3" '
    { callback = $1 " " $2 }
    runs[callback]++ == 0 || $3 < least[callback] { least[callback] = $3 }

    # A callback that is missing from a run was quick in it.
    runs[callback] == 5 && least[callback] > slowest[$1] { slowest[$1] = least[callback]; size[$1] = $2 }

    END {
      printf "%-8s %2d min: %4d us while recording, %5d us while erasing (at %d samples)\n",
        way, minutes, slowest["recording"], slowest["erasing"], size["erasing"]
    }' tmp/callbacks.txt
}

for program in callbacks callbacks_with_tasks; do
  stet build "bench/$program.stet" -o "tmp/$program"
  for way in together by_cuts in_turn; do
    for minutes in 1 10 20; do measure "$program" "$way" "$minutes"; done
  done
done
