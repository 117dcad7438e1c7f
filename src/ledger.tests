// Each channel is (writer, reader, size), and its items take 8 bytes.
fn ledger_of(channels: [(Size, Size, Positive)], memory_cap: Size = 8000) -> Ledger {
  links = channels.map(((writer, reader, size)) => Link {
    name: "",
    writer,
    readers: [reader],
    item_bytes: 8,
    size,
  })

  Ledger.new(4, links, memory_cap)
}

test "a wait ends when the other stage's count catches up" {
  var ledger = ledger_of([(0, 1, 2)])
  expect ledger.block(:for_items(0, 0, 1)) == :no_circle
  ledger.note_written(0, 2)
  expect ledger.stages[1] == :running and ledger.answer(:for_items(0, 0, 1)) == :try_again

  expect ledger.block(:for_room(0, 0, 1)) == :no_circle
  ledger.note_taken(0, 0, 1)
  expect ledger.stages[0] == :running and ledger.answer(:for_room(0, 0, 1)) == :try_again
}

test "a reader gets every item before it learns how its writer left" {
  stopped: Stopped? = each(none, some(Stopped.failed))
  var ledger = ledger_of([(0, 1, 2)])
  ledger.note_written(0, 1)
  ledger.leave(0, stopped)
  expect ledger.answer(:for_items(0, 0, 1)) == :try_again

  ledger.note_taken(0, 0, 1)
  expect ledger.answer(:for_items(0, 0, 1))
    == if stopped is none { :peer_has_left } else { :stop(:starved) }
}

test "a writer never waits for a reader that has left" {
  var ledger = ledger_of([(0, 1, 2)])
  ledger.note_written(0, 2)
  ledger.leave(1, each(none, some(Stopped.failed)))
  expect ledger.answer(:for_room(0, 0, 1)) == :peer_has_left
}

fn Ledger.sizes(self) -> List<Int> { @links.map(link => Int(link.size)) }

// Fills a channel that nothing has been taken from, and blocks its writer.
fn Ledger.overfill(edit self, channel: Size, pending: Positive = 1) -> Resolution {
  @note_written(channel, @links[channel].size)
  @block(:for_room(channel, 0, pending))
}

test "a full channel doesn't grow while its chain ends at a running stage" {
  var ledger = ledger_of([(0, 1, 1), (1, 2, 1)])
  expect ledger.overfill(1) == :no_circle
  expect ledger.overfill(0) == :no_circle
  expect ledger.sizes() == [1, 1]
}

test "only the smallest full channel of the circle grows" {
  // Channel 2 is smaller but empty, and channel 3 is smaller but only leads into the circle.
  var ledger = ledger_of([(0, 1, 5), (1, 2, 3), (0, 2, 1), (3, 0, 1)])
  for channel in [3, 0, 1] { expect ledger.overfill(channel) == :no_circle }
  expect ledger.block(:for_items(2, 0, 1)) == :grew(1)
  expect ledger.sizes() == [5, 4, 1, 1]
  expect ledger.answer(:for_room(1, 0, 1)) == :try_again
    and ledger.answer(:for_room(0, 0, 1)) == :sleep
}

test "a tie goes to the first channel, whichever stage blocked last" {
  first = each(0, 1)
  var ledger = ledger_of([(0, 1, 2), (1, 0, 2)])
  expect ledger.overfill(first) == :no_circle
  expect ledger.overfill(1 - first) == :grew(0)
}

test "a channel grows by what's pending, but at most doubles" {
  (pending, size) = each((1, 5), (3, 7), (1000, 8))
  var ledger = ledger_of([(0, 0, 4)])
  expect ledger.overfill(0, pending) == :grew(0)
  expect ledger.sizes() == [size]
}

test "the cap is used to its last item before a circle is given up" {
  var ledger = ledger_of([(0, 0, 4)], memory_cap: 47)
  expect ledger.overfill(0, 9) == :grew(0)
  expect ledger.overfill(0, 8) == :out_of_memory([:for_room(0, 0, 8)], 0)
  expect ledger.sizes() == [5] and ledger.stages[0] == :stopped(:out_of_memory)
}

test "a circle of readers stops just its own stages, and nothing grows" {
  var ledger = ledger_of([(0, 1, 1), (1, 0, 1), (2, 0, 1)])
  expect ledger.overfill(2) == :no_circle
  expect ledger.block(:for_items(0, 0, 1)) == :no_circle
  expect ledger.block(:for_items(1, 0, 1)) == :deadlock([:for_items(1, 0, 1), :for_items(0, 0, 1)])
  expect ledger.answer(:for_items(0, 0, 1)) == :stop(:deadlocked)
  expect ledger.answer(:for_room(2, 0, 1)) == :peer_has_left
  expect ledger.sizes() == [1, 1, 1] and ledger.stages[3] == :running
}

test "a reader that has been sent an item, but hasn't woken yet, isn't part of a circle" {
  var ledger = ledger_of([(0, 1, 1), (1, 0, 1)])
  expect ledger.block(:for_items(0, 0, 1)) == :no_circle
  ledger.note_written(0, 1)
  expect ledger.block(:for_items(1, 0, 1)) == :no_circle
}

// Stage 0 writes channel 0 to stages 1 and 2, and channel 1 to stage 2 alone.
fn ledger_with_two_readers() -> Ledger {
  links = [
    Link { name: "samples", writer: 0, readers: [1, 2], item_bytes: 8, size: 2 },
    Link { name: "counts", writer: 0, readers: [2], item_bytes: 8, size: 1 },
  ]

  Ledger.new(3, links, 8000)
}

test "a write ends every reader's wait, and each reaches the stream's end by itself" {
  var ledger = ledger_with_two_readers()
  for seat in 0..2 { expect ledger.block(:for_items(0, seat, 1)) == :no_circle }
  ledger.note_written(0, 1)
  expect ledger.stages.all(status => status == :running)

  ledger.leave(0, none)
  ledger.note_taken(0, 1, 1)
  expect ledger.answer(:for_items(0, 0, 1)) == :try_again
  expect ledger.answer(:for_items(0, 1, 1)) == :peer_has_left
}

test "a writer is in a circle only through the one reader that it waits for" {
  var ledger = ledger_with_two_readers()
  expect ledger.block(:for_items(1, 0, 1)) == :no_circle
  expect ledger.overfill(0) == :no_circle

  ledger.note_taken(0, 0, 1)
  expect ledger.stages[0] == :running
  expect ledger.block(:for_room(0, 1, 1)) == :grew(0)
}

test "a reader that's ahead doesn't end the writer's wait for another, and waits for the writer" {
  var ledger = ledger_with_two_readers()
  expect ledger.overfill(0) == :no_circle
  ledger.note_taken(0, 1, 2)
  expect ledger.block(:for_items(0, 1, 1)) == :no_circle
  expect ledger.stages[0] == :blocked(:for_room(0, 0, 1))
}

test "a wait for several items lasts until they're all unread at once" {
  var ledger = ledger_of([(0, 1, 4)])
  ledger.note_taken(0, 0, 2)
  expect ledger.block(:for_items(0, 0, 3)) == :no_circle
  ledger.note_written(0, 4)
  expect ledger.stages[1] == :blocked(:for_items(0, 0, 3))

  ledger.note_written(0, 5)
  expect ledger.stages[1] == :running and ledger.answer(:for_items(0, 0, 3)) == :try_again
}

test "a reader that needs more items than are left learns how its writer left" {
  stopped: Stopped? = each(none, some(Stopped.failed))
  var ledger = ledger_of([(0, 1, 4)])
  ledger.note_written(0, 2)
  ledger.leave(0, stopped)
  expect ledger.answer(:for_items(0, 0, 2)) == :try_again
  expect ledger.answer(:for_items(0, 0, 3))
    == if stopped is none { :peer_has_left } else { :stop(:starved) }
}

test "a reader that needs more items than fit is in a circle with its writer" {
  var ledger = ledger_of([(0, 1, 2)])
  expect ledger.block(:for_items(0, 0, 3)) == :no_circle
  expect ledger.overfill(0) == :grew(0)
  expect ledger.overfill(0) == :no_circle and ledger.sizes() == [3]
}
