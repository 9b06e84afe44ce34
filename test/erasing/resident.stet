// Reads the process's resident memory, as Linux reports it.
import io

pub fn resident_bytes() -> Int {
  status = io.read_text("/proc/self/status")
  kilobytes = status.cut_text("VmRSS:").1?.words().first()?.to_int() else panic("it has no VmRSS")
  kilobytes << 10
}

// The most that may go back to the system in one callback, for tracks of samples.
pub const largest_lump = 96 << 20

// Watches how far the resident memory falls from one reading to the next.
pub type Gauge { last: Int }

pub fn Gauge.new() -> Gauge { Gauge { last: resident_bytes() } }

pub fn Gauge.check_fall(edit self, limit: Int) {
  before = replace(edit @last, resident_bytes())
  if before - @last > limit {
    Log.line("{(before - @last) >> 20} MB went back at once, and the limit is {limit >> 20} MB")
    panic("too much memory went back at once")
  }
}
