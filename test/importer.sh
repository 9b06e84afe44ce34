#!/bin/sh
# Adds the package to a new project, and checks what its author is told.
set -eu
package=$(pwd)
scratch=$(mktemp -d)
trap 'rm -rf "$scratch"' EXIT
cd "$scratch"

# Runs a command, and keeps what it prints in the file `said`.
succeeds() { "$@" > "$scratch/said" 2>&1 || stop "failed: $*"; }
fails() { if "$@" > "$scratch/said" 2>&1; then stop "didn't fail: $*"; fi; }

says() { grep -q -- "$1" "$scratch/said" || stop "expected: $1"; }
never_says() { if grep -q -- "$1" "$scratch/said"; then stop "didn't expect: $1"; fi; }

stop() {
  echo "$1"
  cat "$scratch/said"
  exit 1
}

# Writes a program whose line 6 prints an expression.
program_that_prints() {
  cat > src/main.stet <<END
import audio/chunked_vector { ChunkedVector }

fn main() {
  var samples = ChunkedVector<Int>.new()
  for n in 0..1000 { samples.push(n) }
  Console.print("{$1}")
}
END
}

succeeds stet new app tool empty
cd app
succeeds stet add "$package" audio/chunked_vector

# That call is in `lost`, which is proved unreachable. Another would need a proof of its own.
says 'has 1 call of `panic`'

# A bad index is blamed on the caller's line: by check if it's certain, and otherwise by the panic.
for method in at chunk_from; do
  program_that_prints "samples.$method(samples.size)"
  fails stet check
  says "^src/main.stet:6:.* error: .*require.*samples.$method"
  never_says "^deps/.* error: "

  program_that_prints "samples.$method(1000 + Env.args().size)"
  fails stet run
  says "^stopped: Requires at src/main.stet:6$"
done

# The README's example prints what it says, and nothing is reported of the package or of its loop.
sed -n '/^```stet$/,/^```$/p' "$package/README.md" | grep -v '^```' > src/main.stet
succeeds stet check -v
never_says "audio.chunked_vector"
never_says "may-not-terminate"
succeeds stet run
sed -n 's|.*Console.print.* // ||p' src/main.stet | diff - "$scratch/said"
succeeds stet release

# A program that makes every call, on items of its own, can be released under both `must` lines.
cat > src/main.stet <<'END'
must only panic explicitly
must terminate

import audio/chunked_vector { ChunkedVector }

data Note { title: Text, pitch: F64 }

fn rename(edit notes: ChunkedVector<Note>, index: Int) {
  if edit notes.get(index) is some(note) { note.title = "get" }
  if edit notes.last() is some(note) { note.title = "last" }
  if 0 <= index < notes.size { notes.at(index).title = "at" }
  if 0 <= index < notes.size {
    for edit note in notes.chunk_from(index) { note.pitch = 220.0 }
  }
}

fn main() {
  var notes = ChunkedVector<Note>.new()
  for _ in 0..100 { notes.push(Note { title: "", pitch: 440.0 }) }
  rename(edit notes, Env.args().size)
  _ = notes.pop()
  other = notes.clone()
  for chunk in other.chunks() { Console.print("{chunk.size}") }
  Console.print("{notes.is_empty()} {notes.work()} {notes.unused()}")
}
END
succeeds stet release
succeeds stet check -v
never_says "^deps/.*\(warning\|explicit panic\)"

# The everyday ways to fill and drain a vector can be released under those lines too.
cat > src/main.stet <<'END'
must only panic explicitly
must terminate

import audio/chunked_vector { ChunkedVector }

fn refill(edit samples: ChunkedVector<Int>) {
  while samples.pop() is some(sample) { Console.print("{sample}") }
  while samples.size < 50 { samples.push(1) }
  while samples.size > 5 { samples.pop() }
  samples.push(2)
  samples.at(samples.size - 1) = 3
}

fn main() {
  var samples = ChunkedVector<Int>.new()
  refill(edit samples)
}
END
succeeds stet release

# An importer's guards are proved from just the short claims, and not the type's. Those have to give
# the exact size after each call, and say when it finds an item, whatever the vector held before.
cat > src/main.stet <<'END'
must only panic explicitly

import audio/chunked_vector { ChunkedVector }

fn after_new() -> ChunkedVector<Text> {
  names = ChunkedVector<Text>.new()
  if names.size != 0 { never }
  names
}

fn after_push(edit names: ChunkedVector<Text>) {
  size = names.size
  names.push("")
  if names.size != size + 1 { never }
}

fn after_pop(edit names: ChunkedVector<Text>) {
  size = names.size
  if (names.pop() is none) != (size == 0) { never }
  if names.size != max(size - 1, 0) { never }
}

fn after_edits(edit names: ChunkedVector<Text>, index: Int) {
  size = names.size
  if 0 <= index < size { names.at(index) = "at" }
  if 0 <= index < size { names.chunk_from(index)[0] = "chunk" }
  if edit names.get(index) is some(name) { name = "get" }
  if edit names.last() is some(name) { name = "last" }
  if names.size != size { never }
}

fn after_reads(names: ChunkedVector<Text>, index: Int) {
  if names.clone().size != names.size { never }
  if names.is_empty() != (names.size == 0) { never }
  if (names.get(index) is not none) != (0 <= index < names.size) { never }
  if names.size > 0 and names.last() is none { never }
}

fn main() {
  var names = after_new()
  for _ in Env.args() { after_push(edit names) }
  after_pop(edit names)
  after_edits(edit names, Env.args().size - 2)
  after_reads(names, Env.args().size - 2)
}
END
succeeds stet release
