// Tests of the providers' own operations. The tests in tests/ use the package as a program would.

fn one_buffer() -> Buffer<Int> { Buffer { channel: 0, items: Ring.new() } }

test "a buffer takes only what fits, and asks once to wake a peer that came up short"
    with Buffers = one_buffer() {
  run = RunId { key: Notify.new() }
  var items = List<Int>()
  expect Buffers<Int>.take_one(0, run).0 is none
  expect Buffers<Int>.put(0, run, [1], 2) == Transfer { count: 1, wakes_peer: true }
  expect Buffers<Int>.put(0, run, [2, 3], 2) == Transfer { count: 1, wakes_peer: false }
  expect Buffers<Int>.take_many(0, run, edit items, 5) == Transfer { count: 2, wakes_peer: true }
  expect items == [1, 2]
}

test "a run doesn't see what an earlier one left in a buffer" with Buffers = one_buffer() {
  _ = Buffers<Int>.put(0, RunId { key: Notify.new() }, [1], 2)
  expect Buffers<Int>.take_one(0, RunId { key: Notify.new() }).0 is none
}
