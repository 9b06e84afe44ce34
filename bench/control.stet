// Times a control loop whose history of readings grows and shrinks on every tick.
import chunked_vector { ChunkedVector }
import random
import ./measure { Laps, time_whole }

const ticks = 10_000_000

data Reading { tick: Int, position: Int, speed: Int, effort: Int }

// Three ticks in four go toward `largest`, or back toward 0 once the size has reached it.
fn control(largest: Int, end_tick: fn()) -> Int {
  var history = ChunkedVector<Reading>.new(), rng = random.new(1), is_growing = true, total = 0
  for tick in 0..ticks {
    count = 1 + rng.below(20)
    if (rng.below(4) > 0) == is_growing {
      for n in 0..min(count, largest - history.size) {
        history.push(Reading { tick, position: n, speed: count, effort: tick - n })
      }
    } else {
      for _ in 0..count {
        if history.pop() is some(reading) { total += reading.effort }
      }
    }

    if history.size == 0 or history.size == largest { is_growing = history.size == 0 }
    if history.last() is some(reading) {
      total += reading.position + history.at(rng.below(history.size)).tick
    }

    if tick % 100 == 0 {
      work = history.work()
      unused = history.unused()
      total += work.blocks_allocated
        + work.entries_moved
        + unused.item_slots
        + unused.directory_slots
    }

    end_tick()
  }

  total
}

fn main() {
  var laps = Laps.new()
  time_whole("control, timing each tick", () => control(100_000, () => laps.end_one()))
  laps.report()

  // Reading the clock takes a good part of a tick.
  time_whole("control", () => control(100_000, () => {}))
  time_whole("control, up to 40 records", () => control(40, () => {}))
}
