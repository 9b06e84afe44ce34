// An importer's guards are proved from just the short claims, and not the type's. Those have to give
// the exact size after each call, and say when it finds an item, whatever the vector held before.
must only panic explicitly

import audio/chunked_vector { ChunkedVector }

fn after_new() -> ChunkedVector<Text> {
  names = ChunkedVector<Text>.new()
  if names.size != 0 { never }
  names
}

fn after_push(edit names: ChunkedVector<Text>) {
  size = names.size
  names.push("")
  if names.size != size + 1 { never }
}

fn after_pop(edit names: ChunkedVector<Text>) {
  size = names.size
  if (names.pop() is none) != (size == 0) { never }
  if names.size != max(size - 1, 0) { never }
}

fn after_edits(edit names: ChunkedVector<Text>, index: Int) {
  size = names.size
  if 0 <= index < size { names.at(index) = "at" }
  if 0 <= index < size { names.chunk_from(index)[0] = "chunk" }
  if edit names.get(index) is some(name) { name = "get" }
  if edit names.last() is some(name) { name = "last" }
  if names.size != size { never }
}

fn after_reads(names: ChunkedVector<Text>, index: Int) {
  if names.clone().size != names.size { never }
  if names.is_empty() != (names.size == 0) { never }
  if (names.get(index) is not none) != (0 <= index < names.size) { never }
  if names.size > 0 and names.last() is none { never }
}

fn after_buffers(edit names: ChunkedVector<Text>, start: Int, edit buffer: [Text]) {
  size = names.size
  taken = names.take_into(edit buffer)
  if taken != min(buffer.size, size) or names.size != size - taken { never }
  names.append(buffer)
  if names.size != size - taken + buffer.size { never }
  if 0 <= start <= names.size { after_ranges(edit names, start, edit buffer) }
}

fn after_ranges(edit names: ChunkedVector<Text>, start: Size, edit buffer: [Text]) {
  require start <= names.size

  size = names.size
  if names.read_into(start, edit buffer) != min(buffer.size, size - start) { never }
  names.edit_chunks_in(start, size, (_, edit chunk) => chunk.fill("edited"))
  if names.size != size { never }
  names.overwrite(start, buffer)
  if names.size != max(size, start + buffer.size) { never }
}

fn after_cut(edit names: ChunkedVector<Text>, length: Int) {
  if length < 0 { return }
  size = names.size
  removed = names.truncate(length)
  if names.size != max(min(size, length), size - 65_536) { never }
  if removed != size - names.size { never }
}

fn main() {
  var names = after_new(), buffer = List<Text>.filled(Env.args().size, "")
  for _ in Env.args() { after_push(edit names) }
  after_pop(edit names)
  after_edits(edit names, Env.args().size - 2)
  after_reads(names, Env.args().size - 2)
  after_buffers(edit names, Env.args().size - 2, edit buffer)
  after_cut(edit names, Env.args().size - 2)
}
