// Tests of the providers' own operations. The tests in tests/ use the package as a program would.
import random

fn one_buffer() -> Buffer<Int> { Buffer { channel: 0, items: Backlog.new(0) } }

test "a buffer takes only what fits, and asks once to wake a peer that came up short"
    with Buffers = one_buffer() {
  run = RunId { key: Notify.new() }
  var items = List<Int>()
  expect Buffers<Int>.take_one(0, run, 1, 0).0 is none
  expect Buffers<Int>.put(0, run, 1, [1], 2)
    == Put { count: 1, wakes_readers: true, has_allocated: true }
  expect Buffers<Int>.put(0, run, 1, [2, 3], 2)
    == Put { count: 1, awaited_seat: 0, has_allocated: true }
  expect Buffers<Int>.take_many(0, run, 1, 0, edit items, 5)
    == Given { count: 2, wakes_writer: true }
  expect items == [1, 2]
}

test "a buffer has its writer wait for one reader at a time, and wakes just those that wait"
    with Buffers = one_buffer() {
  run = RunId { key: Notify.new() }
  expect Buffers<Int>.take_one(0, run, 3, seat: 1).0 is none
  expect Buffers<Int>.put(0, run, 3, [7, 8], 1)
    == Put { count: 1, wakes_readers: true, awaited_seat: 0, has_allocated: true }
  expect Buffers<Int>.take_waiting(0) == [1]
  expect Buffers<Int>.take_one(0, run, 3, seat: 1) == (7, Given { count: 1, wakes_writer: false })
  expect Buffers<Int>.take_one(0, run, 3, seat: 0) == (7, Given { count: 1, wakes_writer: true })
  expect Buffers<Int>.put(0, run, 3, [8], 1) == Put { count: 0, awaited_seat: 2 }

  Buffers<Int>.vacate(0, seat: 2)
  expect Buffers<Int>.put(0, run, 3, [8], 1) == Put { count: 1 }
}

test "a buffer shows part of a look only at the end, and has its reader woken until then"
    with Buffers = one_buffer() {
  run = RunId { key: Notify.new() }
  _ = Buffers<Int>.put(0, run, 1, [1], 2)
  expect Buffers<Int>.look(0, run, 1, 0, wanted: 2, has_ended: false).items is none
  expect Buffers<Int>.put(0, run, 1, [2], 2).wakes_readers
  expect Buffers<Int>.look(0, run, 1, 0, wanted: 2, has_ended: false).items is some([1, 2])
  expect Buffers<Int>.put(0, run, 1, [3], 2) == Put { count: 0, awaited_seat: 0 }
  expect Buffers<Int>.look(0, run, 1, 0, wanted: 3, has_ended: true).items is some([1, 2])
}

test "a run doesn't see what an earlier one left in a buffer" with Buffers = one_buffer() {
  _ = Buffers<Int>.put(0, RunId { key: Notify.new() }, 1, [1], 2)
  expect Buffers<Int>.take_one(0, RunId { key: Notify.new() }, 1, 0).0 is none
}

test "a look doesn't show what an earlier run left in a buffer" with Buffers = one_buffer() {
  _ = Buffers<Int>.put(0, RunId { key: Notify.new() }, 1, [1], 2)
  seen = Buffers<Int>.look(0, RunId { key: Notify.new() }, 1, 0, wanted: 1, has_ended: true)
  expect seen.items is some([]) and seen.is_first_use
}

test "a run wakes nobody for the waits that an earlier one left" with Buffers = one_buffer() {
  earlier = RunId { key: Notify.new() }
  expect Buffers<Int>.put(0, earlier, 1, [1, 2], 1).awaited_seat == 0
  expect Buffers<Int>.look(0, earlier, 1, 0, wanted: 2, has_ended: false).items is none

  run = RunId { key: Notify.new() }
  expect not Buffers<Int>.put(0, run, 1, [3], 1).wakes_readers
  expect Buffers<Int>.take_one(0, run, 1, 0) == (3, Given { count: 1, wakes_writer: false })
}

fn begin_ping_pong() {
  channels = [
    Link { name: "there", writer: 0, readers: [1], item_bytes: 8, size: 1 },
    Link { name: "back", writer: 1, readers: [0], item_bytes: 8, size: 1 },
  ]

  Monitor.begin(Ledger.new(2, channels, 800), ["ping", "pong"])
}

test "the monitor wakes the writer of a channel that grew, and tells it the size" {
  begin_ping_pong()
  ping = [Tally { channel: 0, action: :writing, total: 1 }]
  pong = [Tally { channel: 1, action: :writing, total: 1 }]
  expect Monitor.ask(:for_room(0, 0, 1), ping)
    == Reply { answer: :sleep, size: 1, stages_to_wake: [] }
  expect Monitor.ask(:for_room(1, 0, 1), pong).stages_to_wake == [0]
  expect Monitor.ask(:for_room(0, 0, 1), ping) is Reply { answer: :try_again, size: 2, .. }
  expect not Monitor.has_news()
}

test "the monitor reports a deadlock once, and wakes its stages" {
  begin_ping_pong()
  expect Monitor.ask(:for_items(0, 0, 1), []).answer == :sleep
  reply = Monitor.ask(:for_items(1, 0, 1), [])
  expect reply.answer == :stop(:deadlocked) and reply.stages_to_wake == [0, 1]
  expect Monitor.ask(:for_items(0, 0, 1), []).answer == :stop(:deadlocked)
  expect Monitor.next_trouble() is some(:deadlock(_))
  expect Monitor.next_trouble() is none
}

test "a stage that leaves wakes those that wait for it" {
  begin_ping_pong()
  _ = Monitor.ask(:for_items(0, 0, 1), [])
  expect Monitor.leave(0, none, []) == [1]
}

// On real threads, a cancel can reach a writer before it reaches the reader.
test "a stage that returns because it was canceled starves its reader" {
  begin_ping_pong()
  run = Run.new(2, [], [])
  with Endings = EndingList<Int, Stopped> { endings: [none, none] } {
    expect tasks.limit_waits(1s, () => run_stage<Int, Stopped>(run, 0, _ => {
      _ = tasks.sleep(1h)
      0
    })) fails Canceled {}
  }

  expect Monitor.ask(:for_items(0, 0, 1), []).answer == :stop(:starved)
}

test "a stage that has moved on from a wait isn't taken to be in a circle" {
  channels = [
    Link { name: "there", writer: 0, readers: [1], item_bytes: 8, size: 1 },
    Link { name: "back", writer: 1, readers: [0], item_bytes: 8, size: 1 },
    Link { name: "aside", writer: 2, readers: [1], item_bytes: 8, size: 1 },
  ]

  Monitor.begin(Ledger.new(3, channels, 800), ["ping", "pong", "bystander"])
  _ = Monitor.leave(2, none, [])
  expect Monitor.ask(:for_items(0, 0, 1), []).answer == :sleep

  // Pong gets its item, and then finds that `aside` has ended, so it doesn't block again.
  pong = [Tally { channel: 0, action: :reading, total: 1 }]
  expect Monitor.ask(:for_items(2, 0, 1), pong).answer == :peer_has_left

  ping = [Tally { channel: 0, action: :writing, total: 1 }]
  expect Monitor.ask(:for_items(1, 0, 1), ping).answer == :sleep
}

// What a stage is really doing, which the monitor only hears of late. A stage that has `missed` has
// found its channel short or full, and is about to ask the monitor about that wait. It takes an
// item only when a whole `window` is there.
data Actor { window: Positive, tallies: List<Tally> = [], goal: Size? = none, missed: Wait? = none }
data World { actors: List<Actor>, channels: List<Link>, unread: List<List<Int>> }

fn World.new(edit rng: random.Rng, max_readers: Size, window: Positive) -> World {
  var world = World { actors: List.filled(3, Actor { window }), channels: [], unread: [] }
  for channel in 0..5 {
    var readers: List<Size> = [(channel + 1) % 3, (channel + 2) % 3]
    rng.shuffle(edit readers)
    readers.truncate(1 + rng.below(max_readers))
    link = Link { name: "{channel}", writer: channel % 3, readers, item_bytes: 1, size: 1 }

    world.actors[link.writer].tallies.push(Tally { channel, action: :writing })
    for seat, reader in link.readers {
      world.actors[reader].tallies.push(Tally { channel, action: :reading, seat })
    }

    world.unread.push(List.filled(link.readers.size, 0))
    world.channels.push(link)
  }

  world
}

// What this stage really has to wait for.
fn World.wait(self, stage: Size) -> Wait? {
  Tally { channel, action, seat, .. } = @actors[stage].tallies[try @actors[stage].goal]
  match action {
    :reading if @unread[channel][seat] >= @actors[stage].window => none
    :reading => Wait.for_items(channel, seat, @actors[stage].window)
    :writing => Wait.for_room(channel, try @unread[channel].find(@channels[channel].size), 1)
  }
}

// The stage that this one really can't go on without.
fn World.blocker(self, stage: Size) -> Size? { (try @wait(stage)).peer(@channels) }

fn World.is_in_circle(self, start: Size) -> Bool {
  var stage = start
  for _ in @actors {
    stage = @blocker(stage) else return false
    if stage == start { return true }
  }

  false
}

// Moves a stage on by one call of a buffer or the monitor. Returns false at a deadlock.
fn World.step(edit self, stage: Size, edit rng: random.Rng) -> Bool {
  goal = @actors[stage].goal else {
    chosen = rng.below(@actors[stage].tallies.size)
    @actors[stage].goal = chosen

    // Without this, a deadlock would end most runs within a few steps.
    may_deadlock = @actors[stage].tallies[chosen].action is :reading and @is_in_circle(stage)
    if may_deadlock and rng.below(100) > 0 { @actors[stage].goal = none }
    return true
  }

  Tally { channel, action, seat, .. } = @actors[stage].tallies[goal]
  if @actors[stage].missed.take() is some(wait) {
    reply = Monitor.ask(wait, @actors[stage].tallies)
    expect reply.stages_to_wake.all(woken => @is_in_circle(woken))
    for number, size in Monitor.sizes().values() { @channels[number].size = size }
    return reply.answer is not :stop(_)
  }

  @actors[stage].missed = @wait(stage)
  if @actors[stage].missed is none {
    match action {
      :reading => @unread[channel][seat] -= 1
      :writing => for edit count in @unread[channel] { count += 1 }
    }

    @actors[stage].tallies[goal].total += 1
    @actors[stage].goal = none
  }

  true
}

test "the monitor acts only on circles that are real, however late its news is" {
  var rng = random.new(each(0..300))
  var world = World(edit rng, max_readers: each(1, 2), window: each(1, 3))
  Monitor.begin(Ledger.new(3, world.channels, 10_000), ["a", "b", "c"])
  var stage = 0
  for _ in 0..2000 {
    // A stage takes several steps in a row, so that the monitor falls well behind it.
    if rng.below(3) == 0 { stage = rng.below(3) }
    if not world.step(stage, edit rng) { break }
  }
}
