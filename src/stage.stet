// Reading and writing, as a stage's own code sees them.
part of kahn

// A running stage's way to reach its channels. It can wait on only one at a time, and can't ask
// whether one is empty or full, which is what makes the network's output independent of timing.
// That holds as long as the cap suffices, and no stage runs forever or waits forever while it
// leaves an input unread.
//
// Once a call has failed with `Stopped`, so does every later one. Using the wrong end of a channel,
// another stage's channel or another network's is a panic.
pub unique type Stage {
  number: Size,
  run: read Run,
  tallies: Tallies,
  // Each channel's size, as this stage last heard it. One grows only while its writer is blocked.
  sizes: List<Positive>,
  stopped: Stopped? = none,
}
  claim every tally in @tallies.all {
    @owns(tally.channel, tally.action)
      and if tally.action is :reading { @has_seat(tally.channel, tally.seat) }
  }

  // A count is only ever marked as reported on its way to the monitor.
  claim every pub method {
    after Tallies.report returned news {
      Monitor.ask(_, news) called or Monitor.leave(_, _, news) called
    }
  }

fn Stage.new(number: Size, run: Run) -> Stage {
  claim result.sizes == run.links.map(link => link.size)

  Stage {
    number,
    run,
    tallies: Tallies.new(run.tallies_by_stage[number]),
    sizes: run.links.map(link => link.size),
  }
}

// Waits for the next item. Returns none once the writer has ended and this stage has read all.
pub fn Stage.read<T: Copy + Owned>(edit self, channel: Channel<T>) -> T? fails Stopped
    uses tasks, Buffers, Monitor {
  claim before Buffers<T>.take_one(number, _, seats, seat) {
    number == channel.number
      and seats == channel.seats
      and (old self).may_use(channel, :reading)
      and (old self).has_seat(number, seat)
  }

  claim if succeeds and result is none { (old self).has_heard_stream_end(channel.number, 1) }

  tally_at = @open(channel, :reading)
  seat = @tallies.all[tally_at].seat
  loop {
    (item, given) = Buffers<T>.take_one(channel.number, @run.id, channel.seats, seat)
    if given.is_first_use { adopt_buffer<T>(channel.number, @run.id) }
    @tallies.add(tally_at, given.count)
    if given.wakes_writer { @run.wake_writer(channel.number) }
    if item is not none { return item }
    if not @wait(:for_items(channel.number, seat, 1)) { return none }
  }
}

// Waits for the next `count` items, which needn't fit in the channel at once. Returns fewer only
// if the writer has ended.
pub fn Stage.read_many<T: Copy + Owned>(edit self, channel: Channel<T>, count: Size) -> List<T>
    fails Stopped uses tasks, Buffers, Monitor {
  claim before Buffers<T>.take_many(number, _, seats, seat, _, _) {
    number == channel.number
      and seats == channel.seats
      and (old self).may_use(channel, :reading)
      and (old self).has_seat(number, seat)
  }

  claim if succeeds and result.size != count { (old self).has_heard_stream_end(channel.number, 1) }

  tally_at = @open(channel, :reading)
  seat = @tallies.all[tally_at].seat
  var items = List<T>()
  loop {
    wanted = count - items.size
    given = Buffers<T>.take_many(channel.number, @run.id, channel.seats, seat, edit items, wanted)
    if given.is_first_use { adopt_buffer<T>(channel.number, @run.id) }
    @tallies.add(tally_at, given.count)
    if given.wakes_writer { @run.wake_writer(channel.number) }
    if items.size == count or not @wait(:for_items(channel.number, seat, 1)) { return items }
  }
}

// Returns what `read_many` would, but leaves the items unread. So they all have to be in the
// channel at once, and it grows if they don't fit.
pub fn Stage.look<T: Copy + Owned>(edit self, channel: Channel<T>, count: Size) -> List<T>
    fails Stopped uses tasks, Buffers, Monitor {
  claim before Buffers<T>.look(number, id, seats, seat, wanted, _) {
    number == channel.number
      and id == (old @run).id
      and seats == channel.seats
      and wanted == count
      and (old self).may_use(channel, :reading)
      and (old self).has_seat(number, seat)
  }

  // It returns what the buffer showed, and settles for fewer items only at the end of the stream.
  claim if succeeds {
    last Buffers<T>.look returned latest
      and latest.items is some(shown)
      and identical(result, shown)
  }

  claim before Buffers<T>.look(_, _, _, _, _, may_be_short) {
    if may_be_short { (old self).has_heard_stream_end(channel.number, count) }
  }

  // The monitor hears just what it asked for, which limits how far the channel grows.
  claim before Monitor.ask(asked, _) {
    asked is :for_items(input, seat, needed)
      and input == channel.number
      and needed == count
      and (old self).has_seat(input, seat)
  }

  // It takes nothing, and counts nothing as taken.
  claim Buffers<T>.take_one never called and Buffers<T>.take_many never called
  claim Buffers<T>.put never called and Buffers<T>.vacate never called
  claim @tallies.all == old @tallies.all

  tally_at = @open(channel, :reading)
  seat = @tallies.all[tally_at].seat
  var has_ended = false
  loop {
    seen = Buffers<T>.look(channel.number, @run.id, channel.seats, seat, count, has_ended)
    if seen.is_first_use { adopt_buffer<T>(channel.number, @run.id) }
    if take seen.items is some(items) { return items }
    has_ended = not @wait(:for_items(channel.number, seat, count))
  }
}

// Waits for room, and adds an item. If every reader has left, the item is dropped. The writer isn't
// told, since when it found out would depend on timing.
pub fn Stage.write<T: Copy + Owned>(edit self, channel: Channel<T>, take item: T) fails Stopped
    uses tasks, Buffers, Monitor {
  claim Stage.write_all<T>.calls.size == 1
  claim before Stage.write_all<T>(_, output, items) {
    output == channel and identical(items, [item])
  }

  @write_all(channel, [item])
}

// Writes each of the items, which needn't fit in the channel at once.
pub fn Stage.write_all<T: Copy + Owned>(edit self, channel: Channel<T>, items: [T]) fails Stopped
    uses tasks, Buffers, Monitor {
  claim before Buffers<T>.put(number, _, seats, _, _) {
    number == channel.number and seats == channel.seats and (old self).may_use(channel, :writing)
  }

  // With too small a size it would sleep while there's room, and its reader might never wake it.
  claim before Buffers<T>.put(_, _, _, _, size) {
    if last Monitor.ask(_, _) returned reply {
      size == reply.size
    } else {
      (old @sizes).get(channel.number) == size
    }
  }

  // It offers the buffer just the items that are left, until it has accepted them all.
  claim before Buffers<T>.put(_, _, _, offered, _) {
    offered.size <= items.size
      and items.size - offered.size == count_put<T>()
      and identical(offered, items[items.size - offered.size..])
  }

  claim if succeeds { count_put<T>() == items.size }

  // It waits for the reader that the buffer named, and gives up on one only if that has left.
  claim before Monitor.ask(asked, _) {
    last Buffers<T>.put returned refusal
      and asked is :for_room(output, seat, _)
      and output == channel.number
      and refusal.awaited_seat == seat
  }

  claim before Buffers<T>.vacate(number, vacated) {
    number == channel.number
      and last Monitor.departed(output) returned gone
      and output == number
      and gone.has(vacated)
  }

  tally_at = @open(channel, :writing)
  var sent = 0
  loop {
    invariant sent == count_put<T>()

    put = Buffers<T>.put(
      channel.number,
      @run.id,
      channel.seats,
      items[sent..],
      @sizes[channel.number],
    )
    if put.is_first_use { adopt_buffer<T>(channel.number, @run.id) }
    @tallies.add(tally_at, put.count)
    if put.wakes_readers { @run.wake_readers(channel) }

    // Otherwise items that the other readers have taken would pile up for one that has left, until
    // the channel was full. A sole reader that has left holds no more than a slow one would.
    if put.has_allocated and channel.seats > 1 { vacate_departed<T>(channel.number) }

    sent += put.count
    if sent == items.size { return }

    // The buffer says whom to wait for, since the monitor's counts for a running reader are behind.
    awaited = put.awaited_seat else panic("only a reader can keep a buffer full")
    if not @wait(:for_room(channel.number, awaited, items.size - sent)) {
      vacate_departed<T>(channel.number)
    }
  }
}

// Makes a buffer the channel's only one in this run, and frees what earlier runs left.
fn adopt_buffer<T: Copy + Owned>(channel: Size, run: RunId) {
  if not Monitor.add_buffer(channel) {
    panic("a channel was given two buffers, so provide Buffers outside the run")
  }

  sweep_buffers<T>(run)
}

// The writer does this, since a stage that's leaving doesn't know its inputs' types of item.
fn vacate_departed<T: Copy + Owned>(channel: Size) {
  for seat in Monitor.departed(channel) { Buffers<T>.vacate(channel, seat) }
}

// Checks that this stage may read or write a channel now, and returns the position of its tally.
// Every read, look and write calls it, and the compiler doesn't always inline it by itself.
inline fn Stage.open<T>(edit self, channel: Channel<T>, action: Action) -> Size fails Stopped {
  claim if succeeds { (old self).may_use(channel, action) } else { @stopped is not none }
  claim if succeeds {
    @tallies.all.get(result) is some(tally)
      and tally.channel == channel.number
      and tally.action == action
  }

  if @stopped is some(why) { fail why }

  // Without this, a stage that never had to wait would never notice a cancel.
  if not tasks.may_wait() { @stop(:canceled) }

  if @run.channel_ids.get(channel.number) != channel.id {
    panic("a stage used a channel of another network")
  }

  @tallies.find(channel.number, action)
    else panic("a stage used an end of a channel that isn't its own")
}

// Waits until it's worth trying a channel again, or returns false if the awaited stage has left.
//
// Nothing may wait between the caller's try and the sleep here, or a wake could be missed.
fn Stage.wait(edit self, wait: Wait) -> Bool fails Stopped {
  claim before Monitor.ask(asked, counts) { asked == wait and (old @tallies).is_news(counts) }
  claim if fails { @stopped is not none }
  claim last Monitor.ask(_, _) returned heard
    and @sizes.size == old @sizes.size
    and every channel, was in old @sizes {
      @sizes[channel] == if channel == wait.channel() { heard.size } else { was }
    }

  reply = Monitor.ask(wait, @tallies.report())
  @sizes[wait.channel()] = reply.size

  // A writer whose own wait made its channel grow is awake already.
  is_awake = reply.answer is :try_again and reply.stages_to_wake == [@number]
  if not is_awake { @run.wake(reply.stages_to_wake) }

  match reply.answer {
    :try_again => {}
    :sleep => if @run.wakes[@number].wait() is not :woke { @stop(:canceled) }
    :peer_has_left => return false
    :stop(why) => @stop(why)
  }

  true
}

fn Stage.stop(edit self, why: Stopped) fails Stopped {
  @leave(why)
  fail why
}

fn Stage.leave(edit self, stopped: Stopped?) {
  claim @stopped == stopped and Monitor.leave called
  claim before Monitor.leave(stage, why, counts) {
    stage == old @number and why == stopped and (old @tallies).is_news(counts)
  }

  @stopped = stopped
  @run.wake(Monitor.leave(@number, stopped, @tallies.report()))
  @run.news.wake_all()
}

// This stage is at that position in the channel's list of readers.
spec fn Stage.has_seat(self, channel: Int, seat: Int) -> Bool {
  @run.links.get(channel) is some(link) and link.readers.get(seat) == @number
}

// This stage was connected as one of the channel's readers, or as its writer.
spec fn Stage.owns(self, channel: Int, action: Action) -> Bool {
  @run.links.get(channel) is some(link)
    and if action is :reading { link.readers.has(@number) } else { link.writer == @number }
}

// This stage hasn't been stopped, the channel is its network's, and that end of it is its own.
spec fn Stage.may_use<T>(self, channel: Channel<T>, action: Action) -> Bool {
  @stopped is none
    and @run.channel_ids.get(channel.number) == channel.id
    and @owns(channel.number, action)
}

// The monitor's latest answer was that this channel's stream has ended, with fewer than `count`
// items left for this stage.
spec fn Stage.has_heard_stream_end(self, channel: Size, count: Int) -> Bool {
  last Monitor.ask(asked, _) returned reply
    and asked is :for_items(input, seat, needed)
    and input == channel
    and needed == count
    and @has_seat(channel, seat)
    and reply.answer == :peer_has_left
}

// How many items the buffers have accepted during this call.
spec fn count_put<T: Copy + Owned>() -> Int {
  Buffers<T>.put.calls.sum(call => call.result?.count else 0)
}
