// Makes every call, on items of its own. It has to be released under both `must` lines.
must only panic explicitly
must terminate

import audio/chunked_vector { ChunkedVector }

data Note { title: Text, pitch: F64 }

fn rename(edit notes: ChunkedVector<Note>, index: Int) {
  if edit notes.get(index) is some(note) { note.title = "get" }
  if edit notes.last() is some(note) { note.title = "last" }
  if 0 <= index < notes.size { notes.at(index).title = "at" }
  if 0 <= index < notes.size {
    for edit note in notes.chunk_from(index) { note.pitch = 220.0 }
  }
}

fn transpose(edit notes: ChunkedVector<Note>, start: Int, end: Int) {
  var buffer = List.filled(20, Note { title: "buffer", pitch: 110.0 })
  notes.append(buffer)
  taken = notes.take_into(edit buffer)
  if not (0 <= start <= end <= notes.size) { return }
  notes.overwrite(start, buffer[..taken])
  found = notes.read_into(start, edit buffer)
  for note in buffer[..found] { Console.print(note.title) }
  for chunk in notes.chunks_in(start, end) { Console.print("{chunk.size}") }
  notes.edit_chunks_in(start, end, (index, edit chunk) => {
    for offset, edit note in chunk { note.pitch = F64(index + offset - start) }
  })
}

fn main() {
  var notes = ChunkedVector<Note>.new()
  for _ in 0..100 { notes.push(Note { title: "", pitch: 440.0 }) }
  rename(edit notes, Env.args().size)
  transpose(edit notes, Env.args().size, 50)
  _ = notes.pop()
  _ = notes.truncate(Env.args().size + 50)
  other = notes.clone()
  for chunk in other.chunks() { Console.print("{chunk.size}") }
  Console.print("{notes.is_empty()} {notes.work()} {notes.unused()}")
}
