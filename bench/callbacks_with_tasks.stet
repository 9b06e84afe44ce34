// The same as callbacks.stet, but with the allocator that a program gets if it uses tasks.
import tasks
import ./callbacks

fn main() {
  _ = tasks.yield_now()
  callbacks.record_and_erase()
}
