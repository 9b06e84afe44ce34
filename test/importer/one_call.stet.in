// importer.sh puts a call in place of the word in capitals. It gives the program no arguments, so
// the buffer is empty and there are 1,000 samples, but the compiler can't know that.
import audio/chunked_vector { ChunkedVector }

fn main() {
  var samples = ChunkedVector<Int>.new(), buffer = List.filled(Env.args().size, 0)
  for n in 0..1000 { samples.push(n) }
  samples.append(buffer)
  CALL
  Console.print("{samples.size} {buffer}")
}
