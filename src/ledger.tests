// Each channel is (writer, reader, size), and its items take 8 bytes.
fn ledger_of(channels: [(Size, Size, Positive)], memory_cap: Size = 8000) -> Ledger {
  links =
    channels.map(((writer, reader, size)) => Link { name: "", writer, reader, item_bytes: 8, size })
  Ledger.new(4, links, memory_cap)
}

test "a wait ends when the other stage's count catches up" {
  var ledger = ledger_of([(0, 1, 2)])
  ledger.block(:for_items(0))
  ledger.note_written(0, 2)
  expect ledger.stages[1] == :running and ledger.answer(:for_items(0)) == :try_again

  ledger.block(:for_room(0, 1))
  ledger.note_taken(0, 1)
  expect ledger.stages[0] == :running and ledger.answer(:for_room(0, 1)) == :try_again
}

test "a reader gets every item before it learns how its writer left" {
  stopped: Stopped? = each(none, some(Stopped.failed))
  var ledger = ledger_of([(0, 1, 2)])
  ledger.note_written(0, 1)
  ledger.leave(0, stopped)
  expect ledger.answer(:for_items(0)) == :try_again

  ledger.note_taken(0, 1)
  expect ledger.answer(:for_items(0))
    == if stopped is none { :peer_has_left } else { :stop(:starved) }
}

test "a writer never waits for a reader that has left" {
  var ledger = ledger_of([(0, 1, 2)])
  ledger.note_written(0, 2)
  ledger.leave(1, each(none, some(Stopped.failed)))
  expect ledger.answer(:for_room(0, 1)) == :peer_has_left
}
