// What the recorder's and the control loop's benchmarks share.

// Prints how long some work takes. Its checksum shows whether two builds give the same answers.
pub fn time_whole(title: Literal, run: fn() -> Int) {
  start = Clock.monotonic()
  checksum = run()
  Log.line("{title}: {(Clock.monotonic() - start).ms()} ms")
  Console.print("{title}: checksum {checksum}")
}

// Times a series of callbacks or ticks, each from the end of the one before.
pub type Laps { last: MonotonicTime, slowest: Duration = 0s, over_100us: Int = 0 }

pub fn Laps.new() -> Laps { Laps { last: Clock.monotonic() } }

pub fn Laps.end_one(edit self) {
  now = Clock.monotonic()
  @slowest = max(@slowest, now - @last)
  @over_100us += Int(now - @last > 100us)
  @last = now
}

pub fn Laps.report(self) {
  Log.line("  the slowest took {@slowest.micros()} us, and {@over_100us} took over 100 us")
}
