// Checks that each item's cleanup runs once, however the item leaves the vector.
import ./helpers { vector_of }

port Voices {
  release(name: Str)
}

type FakeVoices { released: List<Text> = [] }

FakeVoices is Voices {
  fn release(edit self, name: Str) { @released.push(name) }
}

unique type Voice { name: Text } cleanup Voices.release(name)

test "a cut drops each item that it removes, once, though they can't be copied"
    with Voices = FakeVoices {} {
  var voices = vector_of(100, n => Voice { name: "v{n}" })
  expect voices.truncate(40) == 60 and voices.last()?.name == "v39"
  expect Voices.released.sorted() == List.filled_by(60, n => "v{40 + n}")
  expect voices.work().blocks_allocated == 7 and voices.work().blocks_released == 3
  expect voices.unused().item_slots == 24
}

test "storing over an item drops it, and dropping the vector during a rebuild drops the rest"
    with Voices = FakeVoices {} {
  var voices = vector_of(225, n => Voice { name: "v{n}" })
  voices.at(0) = Voice { name: "v225" }
  expect Voices.released == ["v0"]

  voices.push(Voice { name: "v226" })
  expect voices.work().entries_cleared < voices.work().entries_moved
  _ = take voices
  expect Voices.released.size == 227
  expect Voices.released.sorted() == List.filled_by(227, n => "v{n}").sorted()
}
