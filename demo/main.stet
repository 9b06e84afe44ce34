// Records a minute of sound as an audio callback would, cuts off the end, and halves the volume.
import chunked_vector { ChunkedVector }

const sample_rate = 48_000
const samples_per_callback = 64

// Stands in for a microphone, with a sawtooth wave at 240 Hz.
fn microphone(time: Int) -> i16 { i16((time % 200 - 100) * 300) }

fn on_audio(edit recording: ChunkedVector<i16>) {
  for _ in 0..samples_per_callback { recording.push(microphone(recording.size)) }
}

fn halve_volume(edit recording: ChunkedVector<i16>) {
  var index = 0
  while index < recording.size {
    edit chunk = recording.chunk_from(index)
    for edit sample in chunk { sample /= 2 }
    index += chunk.size
  }
}

fn peak(recording: ChunkedVector<i16>) -> Int {
  var loudest = 0
  for chunk in recording.chunks() {
    for sample in chunk { loudest = max(loudest, Int(sample).abs()) }
  }

  loudest
}

fn report(title: Str, recording: ChunkedVector<i16>) {
  Console.print("{title}: {recording.size.with_commas()} samples, with a peak of {peak(recording)}")
  Console.print("  {recording.unused()}")
  Console.print("  {recording.work()}")
}

fn main() {
  var recording = ChunkedVector<i16>.new()
  while recording.size < 60 * sample_rate { on_audio(edit recording) }
  report("Recorded", recording)

  while recording.size > sample_rate { recording.pop() }
  halve_volume(edit recording)
  report("Cut to a second, at half the volume", recording)
}
