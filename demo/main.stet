// Records a minute of sound as an audio callback would, cuts off the end, halves the volume, and
// punches in a new ending. It plays the recording after each step.
import chunked_vector { ChunkedVector }

const sample_rate = 48_000
const samples_per_callback = 64

type Buffer = [i16; samples_per_callback]

// Stands in for a microphone, with a sawtooth wave at 240 Hz.
fn microphone(time: Int, gain: Int) -> Buffer {
  var buffer: Buffer = [0; samples_per_callback]
  for offset, edit sample in buffer { sample = i16(((time + offset) % 200 - 100) * gain) }
  buffer
}

fn record(edit recording: ChunkedVector<i16>, end: Int) {
  while recording.size < end { recording.append(microphone(recording.size, gain: 300)) }
}

// A long cut stops short, so each pass stands for a callback.
fn cut(edit recording: ChunkedVector<i16>, length: Size) {
  while recording.size > length { _ = recording.truncate(length) }
}

fn halve_volume(edit recording: ChunkedVector<i16>) {
  recording.edit_chunks_in(0, recording.size, (_, edit chunk) => {
    for edit sample in chunk { sample /= 2 }
  })
}

// The new take may outlast the old one.
fn punch_in(edit recording: ChunkedVector<i16>, start: Int, end: Int) {
  for time in start..end by samples_per_callback {
    recording.overwrite(time, microphone(time, gain: 200))
  }
}

// Plays a recording into a level meter, and returns its peak.
fn play(recording: ChunkedVector<i16>) -> Int {
  var buffer: Buffer = [0; samples_per_callback], loudest = 0
  for time in 0..recording.size by samples_per_callback {
    count = recording.read_into(time, edit buffer)
    for sample in buffer[..count] { loudest = max(loudest, Int(sample).abs()) }
  }

  loudest
}

fn report(title: Str, recording: ChunkedVector<i16>) {
  Console.print("{title}: {recording.size.with_commas()} samples, with a peak of {play(recording)}")
  Console.print("  {recording.unused()}")
  Console.print("  {recording.work()}")
}

fn main() {
  var recording = ChunkedVector<i16>.new()
  record(edit recording, end: 60 * sample_rate)
  report("Recorded", recording)

  cut(edit recording, length: sample_rate)
  halve_volume(edit recording)
  report("Cut to a second, at half the volume", recording)

  punch_in(edit recording, start: sample_rate / 2, end: 2 * sample_rate)
  report("Punched in from half a second to two", recording)
}
