// Tests of the providers' own operations. The tests in tests/ use the package as a program would.

fn one_buffer() -> Buffer<Int> { Buffer { channel: 0, items: Ring.new() } }

test "a buffer takes only what fits, and asks once to wake a peer that came up short"
    with Buffers = one_buffer() {
  run = RunId { key: Notify.new() }
  var items = List<Int>()
  expect Buffers<Int>.take_one(0, run).0 is none
  expect Buffers<Int>.put(0, run, [1], 2) == Transfer { count: 1, wakes_peer: true }
  expect Buffers<Int>.put(0, run, [2, 3], 2) == Transfer { count: 1, wakes_peer: false }
  expect Buffers<Int>.take_many(0, run, edit items, 5) == Transfer { count: 2, wakes_peer: true }
  expect items == [1, 2]
}

test "a run doesn't see what an earlier one left in a buffer" with Buffers = one_buffer() {
  _ = Buffers<Int>.put(0, RunId { key: Notify.new() }, [1], 2)
  expect Buffers<Int>.take_one(0, RunId { key: Notify.new() }).0 is none
}

fn begin_ping_pong() {
  channels = [
    Link { name: "there", writer: 0, reader: 1, item_bytes: 8, size: 1 },
    Link { name: "back", writer: 1, reader: 0, item_bytes: 8, size: 1 },
  ]

  Monitor.begin(Ledger.new(2, channels, 800), ["ping", "pong"])
}

test "the monitor wakes the writer of a channel that grew, and tells it the size" {
  begin_ping_pong()
  ping = [Tally { channel: 0, action: :writing, total: 1 }]
  pong = [Tally { channel: 1, action: :writing, total: 1 }]
  expect Monitor.ask(:for_room(0, 1), ping) == Reply { answer: :sleep, size: 1, stages_to_wake: [] }
  expect Monitor.ask(:for_room(1, 1), pong).stages_to_wake == [0]
  expect Monitor.ask(:for_room(0, 1), ping) is Reply { answer: :try_again, size: 2, .. }
  expect not Monitor.has_news()
}

test "the monitor reports a deadlock once, and wakes its stages" {
  begin_ping_pong()
  expect Monitor.ask(:for_items(0), []).answer == :sleep
  reply = Monitor.ask(:for_items(1), [])
  expect reply.answer == :stop(:deadlocked) and reply.stages_to_wake == [0, 1]
  expect Monitor.ask(:for_items(0), []).answer == :stop(:deadlocked)
  expect Monitor.next_trouble() is some(:deadlock(_))
  expect Monitor.next_trouble() is none
}

test "a stage that leaves wakes those that wait for it" {
  begin_ping_pong()
  _ = Monitor.ask(:for_items(0), [])
  expect Monitor.leave(0, none, []) == [1]
}

test "a stage that has moved on from a wait isn't taken to be in a circle" {
  channels = [
    Link { name: "there", writer: 0, reader: 1, item_bytes: 8, size: 1 },
    Link { name: "back", writer: 1, reader: 0, item_bytes: 8, size: 1 },
    Link { name: "aside", writer: 2, reader: 1, item_bytes: 8, size: 1 },
  ]

  Monitor.begin(Ledger.new(3, channels, 800), ["ping", "pong", "bystander"])
  _ = Monitor.leave(2, none, [])
  expect Monitor.ask(:for_items(0), []).answer == :sleep

  // Pong gets its item, and then finds that `aside` has ended, so it doesn't block again.
  pong = [Tally { channel: 0, action: :reading, total: 1 }]
  expect Monitor.ask(:for_items(2), pong).answer == :peer_has_left

  ping = [Tally { channel: 0, action: :writing, total: 1 }]
  expect Monitor.ask(:for_items(1), ping).answer == :sleep
}
