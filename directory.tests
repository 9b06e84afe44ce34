// A directory beside a plain list. Each block holds one number, which no other block has had.
type DirectoryAndList {
  directory: Directory<Int> = Directory.new(),
  model: List<Int> = [],
  next: Int = 0,
}

type Call = push | pop | step

fn DirectoryAndList.call(edit self, call: Call) {
  work_before = @directory.entries_moved + @directory.entries_cleared
  match call {
    :push => {
      @directory.push([@next], @model.size + 1)
      @model.push(@next)
      @next += 1
    }
    :pop => if @model.pop() is some(last) { expect @directory.pop(@model.size + 1) == [last] }
    :step => @directory.step()
  }

  expect @directory.entries_moved + @directory.entries_cleared - work_before <= 8
  expect @directory.entries.size <= @directory.capacity
  expect @directory.previous.size <= @directory.previous_capacity

  // A shrink from n blocks holds 6n slots, and may last until only 3n / 4 blocks are left.
  expect @directory.unused_slots() <= 7 * @model.size + 8
  expect @directory.size == @model.size
  for number, value in @model { expect @directory.get(number) == some([value]) }
}

test "a directory agrees with a plain list" (runs: List<(Call, u8)>) {
  var pair = DirectoryAndList {}
  for (call, count) in runs {
    for _ in 0..count % 40 { pair.call(call) }
  }
}

// Without extra steps, these are the calls that leave a rebuild the least time.
test "a rebuild ends in time, at whichever size the directory turns around" {
  var pair = DirectoryAndList {}
  peak = each(1..100)
  for _ in 0..peak { pair.call(:push) }
  for _ in 0..peak * 3 / 4 { pair.call(:pop) }
  for _ in 0..peak { pair.call(:push) }
  while pair.model.size > 0 { pair.call(:pop) }
  expect pair.directory.unused_slots() == 8
}

test "a rebuild begins while there's still room, and takes several steps" {
  var pair = DirectoryAndList {}
  for _ in 0..14 { pair.call(:push) }
  expect pair.directory.previous_capacity == 18 and pair.directory.capacity == 28
  expect pair.directory.entries.size == 0

  pair.call(:step)
  expect pair.directory.entries.size == 8 and pair.directory.previous.size == 14
  pair.call(:step)
  expect pair.directory.entries.size == 14 and pair.directory.previous.size == 12
  pair.call(:step)
  pair.call(:step)
  expect not pair.directory.is_rebuilding() and pair.directory.unused_slots() == 14
}
