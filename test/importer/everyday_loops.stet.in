// The everyday ways to fill and drain a vector. They have to be released under both `must` lines.
must only panic explicitly
must terminate

import audio/chunked_vector { ChunkedVector }

fn refill(edit samples: ChunkedVector<Int>) {
  while samples.pop() is some(sample) { Console.print("{sample}") }
  while samples.size < 50 { samples.push(1) }
  while samples.size > 5 { samples.pop() }
  samples.push(2)
  samples.at(samples.size - 1) = 3
}

fn refill_by_buffers(edit samples: ChunkedVector<Int>) {
  var buffer = [0; 64]
  while samples.size < 1000 { samples.append(buffer) }

  var played = 0
  while played < samples.size { played += samples.read_into(played, edit buffer) }
  while samples.take_into(edit buffer) > 0 { Console.print("{buffer[0]}") }
}

unique type Voice { name: Text }

fn cut_a_little_at_a_time(edit voices: ChunkedVector<Voice>) {
  while voices.size < 1000 { voices.push(Voice { name: "" }) }
  while voices.size > 500 { _ = voices.truncate(voices.size - 64) }
  while voices.truncate(max(voices.size - 64, 0)) > 0 { Console.print("{voices.size}") }
}

fn finish_a_long_cut(edit samples: ChunkedVector<Int>, length: Size) {
  while samples.size > length { _ = samples.truncate(length) }
}

fn finish_by_the_count(edit samples: ChunkedVector<Int>, length: Size) {
  while samples.truncate(length) > 0 { Console.print("{samples.size}") }
}

fn main() {
  var samples = ChunkedVector<Int>.new(), voices = ChunkedVector<Voice>.new()
  refill(edit samples)
  finish_a_long_cut(edit samples, Env.args().size)
  refill_by_buffers(edit samples)
  finish_by_the_count(edit samples, Env.args().size)
  cut_a_little_at_a_time(edit voices)
}
