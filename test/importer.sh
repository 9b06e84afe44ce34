#!/bin/sh
# Adds the package to a new project, and checks what its author is told.
set -eu
package=$(pwd)
scratch=$(mktemp -d)
trap 'rm -rf "$scratch"' EXIT
cd "$scratch"

# Runs a command, and keeps what it prints in the file `said`.
succeeds() { "$@" > "$scratch/said" 2>&1 || stop "failed: $*"; }
fails() { if "$@" > "$scratch/said" 2>&1; then stop "didn't fail: $*"; fi; }

says() { grep -q -- "$1" "$scratch/said" || stop "expected: $1"; }
never_says() { if grep -q -- "$1" "$scratch/said"; then stop "didn't expect: $1"; fi; }

stop() {
  echo "$1"
  cat "$scratch/said"
  exit 1
}

# Writes a program whose line 6 prints an expression.
program_that_prints() {
  cat > src/main.stet <<END
import audio/chunked_vector { ChunkedVector }

fn main() {
  var samples = ChunkedVector<Int>.new()
  for n in 0..1000 { samples.push(n) }
  Console.print("{$1}")
}
END
}

succeeds stet new app tool empty
cd app
succeeds stet add "$package" audio/chunked_vector

# That call is in `lost`, which is proved unreachable. Another would need a proof of its own.
says 'has 1 call of `panic`'

# A bad index is blamed on the caller's line: by check if it's certain, and otherwise by the panic.
for method in at chunk_from; do
  program_that_prints "samples.$method(samples.size)"
  fails stet check
  says "^src/main.stet:6:.* error: .*require.*samples.$method"
  never_says "^deps/.* error: "

  program_that_prints "samples.$method(1000 + Env.args().size)"
  fails stet run
  says "^stopped: Requires at src/main.stet:6$"
done

# Writes a program whose line 7 makes a call with a bad index.
program_that_calls() {
  cat > src/main.stet <<END
import audio/chunked_vector { ChunkedVector }

fn main() {
  var samples = ChunkedVector<Int>.new(), buffer = List.filled(Env.args().size, 0)
  for n in 0..1000 { samples.push(n) }
  samples.append(buffer)
  $1
  Console.print("{samples.size} {buffer}")
}
END
}

# So is a bad start or end, though the buffer is empty.
for call in \
  '_ = samples.read_into(BAD, edit buffer)' \
  'samples.overwrite(BAD, buffer)' \
  '_ = samples.chunks_in(0, BAD)' \
  'samples.edit_chunks_in(0, BAD, (_, edit chunk) => chunk.fill(0))'
do
  program_that_calls "$(echo "$call" | sed 's/BAD/samples.size + 1/')"
  fails stet check
  says "^src/main.stet:7:.* error: .*require.*samples\."
  never_says "^deps/.* error: "

  program_that_calls "$(echo "$call" | sed 's/BAD/1001 - Env.args().size/')"
  fails stet run
  says "^stopped: Requires at src/main.stet:7$"
done

# So is a negative length for a cut.
program_that_calls '_ = samples.truncate(-1)'
fails stet check
says "^src/main.stet:7:.* error: .*require.*samples\.truncate"
never_says "^deps/.* error: "

program_that_calls '_ = samples.truncate(Env.args().size - 1)'
fails stet run
says "^stopped: Requires at src/main.stet:7$"

# A cut may stop short, so its count can't be dropped silently.
program_that_calls 'samples.truncate(0)'
fails stet check
says "^src/main.stet:7:.* error: unused"

# A length that's only checked at run time doesn't stop a release, as an index doesn't.
program_that_calls '_ = samples.truncate(1000 - Env.args().size)'
succeeds stet release

# Runs one of README.md's examples, which has to print what its comments say.
run_example() {
  awk -v wanted="$1" '/^```/ { is_inside = /stet/ && ++count == wanted; next } is_inside' \
    "$package/README.md" > src/main.stet
  succeeds stet run
  sed -n 's|.*Console.print.* // ||p' src/main.stet | diff - "$scratch/said"
}

# Nothing is reported of the package, or of the first example's loops.
run_example 1
succeeds stet check -v
never_says "audio.chunked_vector"
never_says "may-not-terminate"
succeeds stet release

run_example 2

# A program that makes every call, on items of its own, can be released under both `must` lines.
cat > src/main.stet <<'END'
must only panic explicitly
must terminate

import audio/chunked_vector { ChunkedVector }

data Note { title: Text, pitch: F64 }

fn rename(edit notes: ChunkedVector<Note>, index: Int) {
  if edit notes.get(index) is some(note) { note.title = "get" }
  if edit notes.last() is some(note) { note.title = "last" }
  if 0 <= index < notes.size { notes.at(index).title = "at" }
  if 0 <= index < notes.size {
    for edit note in notes.chunk_from(index) { note.pitch = 220.0 }
  }
}

fn transpose(edit notes: ChunkedVector<Note>, start: Int, end: Int) {
  var buffer = List.filled(20, Note { title: "buffer", pitch: 110.0 })
  notes.append(buffer)
  taken = notes.take_into(edit buffer)
  if not (0 <= start <= end <= notes.size) { return }
  notes.overwrite(start, buffer[..taken])
  found = notes.read_into(start, edit buffer)
  for note in buffer[..found] { Console.print(note.title) }
  for chunk in notes.chunks_in(start, end) { Console.print("{chunk.size}") }
  notes.edit_chunks_in(start, end, (index, edit chunk) => {
    for offset, edit note in chunk { note.pitch = F64(index + offset - start) }
  })
}

fn main() {
  var notes = ChunkedVector<Note>.new()
  for _ in 0..100 { notes.push(Note { title: "", pitch: 440.0 }) }
  rename(edit notes, Env.args().size)
  transpose(edit notes, Env.args().size, 50)
  _ = notes.pop()
  _ = notes.truncate(Env.args().size + 50)
  other = notes.clone()
  for chunk in other.chunks() { Console.print("{chunk.size}") }
  Console.print("{notes.is_empty()} {notes.work()} {notes.unused()}")
}
END
succeeds stet release
succeeds stet check -v
never_says "^deps/.*\(warning\|explicit panic\)"

# The everyday ways to fill and drain a vector can be released under those lines too.
cat > src/main.stet <<'END'
must only panic explicitly
must terminate

import audio/chunked_vector { ChunkedVector }

fn refill(edit samples: ChunkedVector<Int>) {
  while samples.pop() is some(sample) { Console.print("{sample}") }
  while samples.size < 50 { samples.push(1) }
  while samples.size > 5 { samples.pop() }
  samples.push(2)
  samples.at(samples.size - 1) = 3
}

fn refill_by_buffers(edit samples: ChunkedVector<Int>) {
  var buffer = [0; 64]
  while samples.size < 1000 { samples.append(buffer) }

  var played = 0
  while played < samples.size { played += samples.read_into(played, edit buffer) }
  while samples.take_into(edit buffer) > 0 { Console.print("{buffer[0]}") }
}

unique type Voice { name: Text }

fn cut_a_little_at_a_time(edit voices: ChunkedVector<Voice>) {
  while voices.size < 1000 { voices.push(Voice { name: "" }) }
  while voices.size > 500 { _ = voices.truncate(voices.size - 64) }
  while voices.truncate(max(voices.size - 64, 0)) > 0 { Console.print("{voices.size}") }
}

fn finish_a_long_cut(edit samples: ChunkedVector<Int>, length: Size) {
  while samples.size > length { _ = samples.truncate(length) }
}

fn finish_by_the_count(edit samples: ChunkedVector<Int>, length: Size) {
  while samples.truncate(length) > 0 { Console.print("{samples.size}") }
}

fn main() {
  var samples = ChunkedVector<Int>.new(), voices = ChunkedVector<Voice>.new()
  refill(edit samples)
  finish_a_long_cut(edit samples, Env.args().size)
  refill_by_buffers(edit samples)
  finish_by_the_count(edit samples, Env.args().size)
  cut_a_little_at_a_time(edit voices)
}
END
succeeds stet release

# An importer's guards are proved from just the short claims, and not the type's. Those have to give
# the exact size after each call, and say when it finds an item, whatever the vector held before.
cat > src/main.stet <<'END'
must only panic explicitly

import audio/chunked_vector { ChunkedVector }

fn after_new() -> ChunkedVector<Text> {
  names = ChunkedVector<Text>.new()
  if names.size != 0 { never }
  names
}

fn after_push(edit names: ChunkedVector<Text>) {
  size = names.size
  names.push("")
  if names.size != size + 1 { never }
}

fn after_pop(edit names: ChunkedVector<Text>) {
  size = names.size
  if (names.pop() is none) != (size == 0) { never }
  if names.size != max(size - 1, 0) { never }
}

fn after_edits(edit names: ChunkedVector<Text>, index: Int) {
  size = names.size
  if 0 <= index < size { names.at(index) = "at" }
  if 0 <= index < size { names.chunk_from(index)[0] = "chunk" }
  if edit names.get(index) is some(name) { name = "get" }
  if edit names.last() is some(name) { name = "last" }
  if names.size != size { never }
}

fn after_reads(names: ChunkedVector<Text>, index: Int) {
  if names.clone().size != names.size { never }
  if names.is_empty() != (names.size == 0) { never }
  if (names.get(index) is not none) != (0 <= index < names.size) { never }
  if names.size > 0 and names.last() is none { never }
}

fn after_buffers(edit names: ChunkedVector<Text>, start: Int, edit buffer: [Text]) {
  size = names.size
  taken = names.take_into(edit buffer)
  if taken != min(buffer.size, size) or names.size != size - taken { never }
  names.append(buffer)
  if names.size != size - taken + buffer.size { never }
  if 0 <= start <= names.size { after_ranges(edit names, start, edit buffer) }
}

fn after_ranges(edit names: ChunkedVector<Text>, start: Size, edit buffer: [Text]) {
  require start <= names.size

  size = names.size
  if names.read_into(start, edit buffer) != min(buffer.size, size - start) { never }
  names.edit_chunks_in(start, size, (_, edit chunk) => chunk.fill("edited"))
  if names.size != size { never }
  names.overwrite(start, buffer)
  if names.size != max(size, start + buffer.size) { never }
}

fn after_cut(edit names: ChunkedVector<Text>, length: Int) {
  if length < 0 { return }
  size = names.size
  removed = names.truncate(length)
  if names.size != max(min(size, length), size - 65_536) { never }
  if removed != size - names.size { never }
}

fn main() {
  var names = after_new(), buffer = List<Text>.filled(Env.args().size, "")
  for _ in Env.args() { after_push(edit names) }
  after_pop(edit names)
  after_edits(edit names, Env.args().size - 2)
  after_reads(names, Env.args().size - 2)
  after_buffers(edit names, Env.args().size - 2, edit buffer)
  after_cut(edit names, Env.args().size - 2)
}
END
succeeds stet release
