// Times a recorder of 8 tracks, as it records ten minutes, plays them, edits them and erases them.
import chunked_vector { ChunkedVector }
import random
import ./measure { Laps, time_whole }

const track_count = 8
const sample_rate = 48_000
const track_size = 600 * sample_rate
const samples_per_callback = 64

type Track = ChunkedVector<i32>

// Stands in for a microphone, with 24 bits of noise.
fn microphone(time: Int) -> i32 { (i32.wrap(time) *% 1_664_525) >> 8 }

fn record(edit tracks: [Track], samples: Int, edit laps: Laps) {
  for _ in 0..samples / samples_per_callback {
    for number, edit track in tracks {
      time = track.size + number
      for n in 0..samples_per_callback { track.push(microphone(time + n)) }
    }

    laps.end_one()
  }
}

fn erase(edit tracks: [Track], samples: Int, edit laps: Laps) -> Int {
  var total = 0
  for _ in 0..samples / samples_per_callback {
    for edit track in tracks {
      for _ in 0..samples_per_callback { total += track.pop() else panic("the track is too short") }
    }

    laps.end_one()
  }

  total
}

fn play(tracks: [Track]) -> Int {
  var total = 0
  for index in 0..track_size {
    for track in tracks { total += track.at(index) }
  }

  total
}

fn scrub(tracks: [Track]) -> Int {
  var rng = random.new(1), total = 0
  for _ in 0..20_000_000 {
    track = tracks[rng.below(track_count)]
    place = rng.below(track_size - 3)
    for index in place..place + 4 { total += track.at(index) }
  }

  total
}

fn halve(edit track: Track) {
  var index = 0
  while index < track.size {
    edit chunk = track.chunk_from(index)
    for edit sample in chunk { sample /= 2 }
    index += chunk.size
  }
}

fn peak(track: Track) -> Int {
  var loudest: i32 = 0
  for chunk in track.chunks() {
    for sample in chunk { loudest = max(loudest, sample) }
  }

  loudest
}

fn time_callbacks(title: Literal, run: fn(edit Laps) -> Int) {
  var laps = Laps.new()
  time_whole(title, () => run(edit laps))
  laps.report()
}

fn main() {
  var tracks = List.filled_by(track_count, _ => Track.new())
  time_callbacks("record", (edit laps) => {
    record(edit tracks, track_size, edit laps)
    tracks[0].size
  })

  time_whole("play", () => play(tracks))
  time_whole("scrub", () => scrub(tracks))
  time_whole("halve", () => {
    for edit track in tracks { halve(edit track) }
    tracks[0].at(1000)
  })

  time_whole("peak", () => tracks.sum(track => peak(track)))
  time_callbacks("retake", (edit laps) => {
    var total = 0
    for _ in 0..50 {
      total += erase(edit tracks, 5 * sample_rate, edit laps)
      record(edit tracks, 5 * sample_rate, edit laps)
    }

    total
  })

  time_callbacks("erase", (edit laps) => erase(edit tracks, track_size, edit laps))
  Console.print("{tracks[0].work()} {tracks[0].unused()}")
}
