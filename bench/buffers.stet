// Times the calls that take a buffer, and cuts of as many samples, beside the same work on a List
// and a sample at a time. Its argument is the number of samples in the recording.
import chunked_vector { ChunkedVector }

const buffer_size = 256

// Each way of working repeats until it has recorded this many samples, or at least three times.
const samples_in_all = 200_000_000

// The least nanoseconds for each sample, in any round.
data Times {
  append: F64 = 1e9,
  read: F64 = 1e9,
  overwrite: F64 = 1e9,
  take_end: F64 = 1e9,
  cut: F64 = 1e9,
}

// Makes a call for each buffer of a recording, and keeps the time if it's the least so far.
fn time(edit least: F64, size: Size, call: fn(Int)) {
  began = Clock.monotonic()
  for start in 0..size by buffer_size { call(start) }
  least = min(least, (Clock.monotonic() - began).float_seconds() * 1e9 / F64(size))
}

// Printing the buffer's sum keeps the compiler from dropping the work.
fn report(title: Str, size: Size, round: fn(edit Times, edit [i32])) {
  var times = Times {}, buffer = List.filled_by(buffer_size, n => i32(n))
  for _ in 0..max(samples_in_all / size, 3) { round(edit times, edit buffer) }
  columns = [times.append, times.read, times.overwrite, times.take_end, times.cut]
  row = columns.map(nanoseconds => nanoseconds.to_fixed(2).pad_start(10)).join("")
  Console.print("{title.pad_end(16)}{row}  (checksum {buffer.sum(sample => Int(sample))})")
}

fn time_buffers(size: Size) {
  var vector = ChunkedVector<i32>.new()
  report("by buffers", size, (edit times, edit buffer) => {
    time(edit times.append, size, _ => vector.append(buffer))
    time(edit times.read, size, start => { _ = vector.read_into(start, edit buffer) })
    time(edit times.overwrite, size, start => vector.overwrite(start, buffer))
    time(edit times.take_end, size, _ => { _ = vector.take_into(edit buffer) })
    while vector.size < size { vector.append(buffer) }
    time(edit times.cut, size, _ => { _ = vector.truncate(vector.size - buffer.size) })
  })
}

fn time_samples(size: Size) {
  var vector = ChunkedVector<i32>.new()
  report("by samples", size, (edit times, edit buffer) => {
    time(edit times.append, size, _ => for sample in buffer { vector.push(sample) })
    time(edit times.read, size, start => {
      for offset, edit sample in buffer { sample = vector.at(start + offset) }
    })

    time(edit times.overwrite, size, start => {
      for offset, sample in buffer { vector.at(start + offset) = sample }
    })

    time(edit times.take_end, size, _ => {
      for edit sample in reverse buffer { sample = vector.pop() else panic("it was recorded") }
    })

    while vector.size < size { vector.append(buffer) }
    time(edit times.cut, size, _ => for _ in buffer { vector.pop() })
  })
}

// If the List is new in each round, it has to get its memory from the system, as the vector does.
fn time_list(title: Str, size: Size, keeps_its_memory: Bool) {
  var list = List<i32>()
  report(title, size, (edit times, edit buffer) => {
    if not keeps_its_memory { list = [] }
    time(edit times.append, size, _ => list.extend(buffer))
    time(edit times.read, size, start => buffer.copy_from(list[start..start + buffer.size]))
    time(edit times.overwrite, size, start => list[start..start + buffer.size].copy_from(buffer))
    time(edit times.take_end, size, _ => {
      buffer.copy_from(list.last_items(buffer.size))
      list.truncate(list.size - buffer.size)
    })

    while list.size < size { list.extend(buffer) }
    time(edit times.cut, size, _ => list.truncate(list.size - buffer.size))
  })
}

fn main() -> u8 {
  if Env.args() is [argument] and argument.to_int() is some(samples) and samples > 0 {
    size = samples.round_up(buffer_size)
    Console.print("ns a sample         append      read overwrite      take       cut")
    time_buffers(size)
    time_samples(size)
    time_list("new List", size, keeps_its_memory: false)
    time_list("reused List", size, keeps_its_memory: true)
    return 0
  }

  Log.line("usage: buffers SAMPLES")
  2
}
