// Measures how far the resident memory falls at once, as tracks are erased out of step. That leaves
// the memory that's freed among blocks that are still in use. So this calls `tasks`, as README.md
// says to, and without that it would give back hundreds of MB at once.
import chunked_vector { ChunkedVector }
import random
import tasks
import ./arguments { number }
import ./resident { largest_lump, resident_bytes }
import ./tracks { Step, erase_in_steps, record_samples, samples_in }

table Way | step: Step {
  // A reading takes far longer than 64 pops, so those are checked a megabyte at a time.
  pops    | :pops(1 << 18)
  cuts    | :long_cut
}

fn erase_to(edit track: ChunkedVector<i32>, length: Int, way: Way) {
  erase_in_steps(edit track, length, way.step, (_, _) => largest_lump)
}

fn erase_in_turn(count: Int, minutes: Int, is_reversed: Bool, way: Way) {
  var tracks = record_samples(count, minutes).vectors
  peak = resident_bytes()
  if is_reversed { tracks.reverse() }
  for edit track in tracks { erase_to(edit track, 0, way) }

  // What the allocator has kept has to serve the next recording.
  tracks = record_samples(count, minutes).vectors
  if resident_bytes() > peak + largest_lump { panic("freed memory wasn't reused") }

  // Without a later use, the tracks would be dropped before the memory is read.
  if tracks.any(track => track.size != samples_in(minutes)) { panic("samples are missing") }
}

// Draws the number of tracks and their length. Then it erases a drawn amount of one drawn track at
// a time, until all are empty.
fn erase_in_any_order(seed: Int) {
  var rng = random.new(seed)
  var tracks = record_samples(count: 2 + rng.below(11), minutes: 5 + rng.below(10)).vectors
  longest = tracks[0].size
  while tracks.any(track => not track.is_empty()) {
    edit track = tracks[rng.below(tracks.size)]
    way = rng.choice(Way.all) else never
    erase_to(edit track, max(track.size - rng.below(longest), 0), way)
  }
}

fn main() {
  _ = tasks.yield_now()
  match Env.args()[..] {
    ["in_turn", count, minutes, order, name] => {
      way = Way.from_name(name) else panic("the way is pops or cuts")
      erase_in_turn(number(count), number(minutes), is_reversed: order == "reverse", way)
    }
    ["any_order", seed] => erase_in_any_order(number(seed))
    else => panic("there's no such case")
  }
}
