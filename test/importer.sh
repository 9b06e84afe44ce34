#!/bin/sh
# Adds the package to a new project, and checks what its author is told. The programs are in
# importer/. They end in .in, since they only compile in that project.
set -eu
package=$(pwd)
programs=$package/test/importer
scratch=$(mktemp -d)
trap 'rm -rf "$scratch"' EXIT
cd "$scratch"

# Runs a command, and keeps what it prints in the file `said`.
succeeds() { "$@" > "$scratch/said" 2>&1 || stop "failed: $*"; }
fails() { if "$@" > "$scratch/said" 2>&1; then stop "didn't fail: $*"; fi; }

says() { grep -q -- "$1" "$scratch/said" || stop "expected: $1"; }
never_says() { if grep -q -- "$1" "$scratch/said"; then stop "didn't expect: $1"; fi; }

stop() {
  echo "$1"
  cat "$scratch/said"
  exit 1
}

use_program() { cp "$programs/$1.stet.in" src/main.stet; }

# Writes a program that makes one call, which is at $call_site.
use_call() { sed "s/CALL/$1/" "$programs/one_call.stet.in" > src/main.stet; }
call_site=src/main.stet:$(sed -n '/CALL/=' "$programs/one_call.stet.in")

# Takes a call with BAD for an argument, and two values for it. Check has to refuse the first, which
# is certain to be bad, and the second has to panic. Both have to name the caller's line.
blames_caller() {
  method=$(echo "$1" | sed 's/.*samples\.\([a-z_]*\)(.*/\1/')
  use_call "$(echo "$1" | sed "s/BAD/$2/")"
  fails stet check
  says "^$call_site:.* error: .*require.*samples\.$method"
  never_says "^deps/.* error: "

  use_call "$(echo "$1" | sed "s/BAD/$3/")"
  fails stet run
  says "^stopped: Requires at $call_site$"
}

# Runs one of README.md's examples, which has to print what its comments say.
run_example() {
  awk -v wanted="$1" '/^```/ { is_inside = /stet/ && ++count == wanted; next } is_inside' \
    "$package/README.md" > src/main.stet
  succeeds stet run
  sed -n 's|.*Console.print.* // ||p' src/main.stet | diff - "$scratch/said"
}

succeeds stet new app tool empty
cd app
succeeds stet add "$package" audio/chunked_vector

# That call is in `lost`, which is proved unreachable. Another would need a proof of its own.
says 'has 1 call of `panic`'

# A bad index is blamed on the caller's line.
for method in at chunk_from; do
  blames_caller "Console.print(\"{samples.$method(BAD)}\")" 'samples.size' '1000 - Env.args().size'
done

# So is a bad start or end, though the buffer is empty.
for call in \
  '_ = samples.read_into(BAD, edit buffer)' \
  'samples.overwrite(BAD, buffer)' \
  '_ = samples.chunks_in(0, BAD)' \
  'samples.edit_chunks_in(0, BAD, (_, edit chunk) => chunk.fill(0))'
do
  blames_caller "$call" 'samples.size + 1' '1001 - Env.args().size'
done

# So is a negative length for a cut.
blames_caller '_ = samples.truncate(BAD)' '-1' 'Env.args().size - 1'

# A cut may stop short, so its count can't be dropped silently.
use_call 'samples.truncate(0)'
fails stet check
says "^$call_site:.* error: unused"

# A length that's only checked at run time doesn't stop a release, as an index doesn't.
use_call '_ = samples.truncate(1000 - Env.args().size)'
succeeds stet release

# README.md's examples run as shown. Nothing is reported of the package, or of the first's loops.
run_example 1
succeeds stet check -v
never_says "audio.chunked_vector"
never_says "may-not-terminate"
succeeds stet release

run_example 2

# Every call can be released under `must only panic explicitly` and `must terminate`.
use_program every_call
succeeds stet release
succeeds stet check -v
never_says "^deps/.*\(warning\|explicit panic\)"

# So can the everyday loops that fill, drain or cut a vector.
use_program everyday_loops
succeeds stet release

# An importer can prove the exact size after each call.
use_program exact_sizes
succeeds stet release
