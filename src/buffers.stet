// Where items wait between stages. Each channel has its own lock, which only its two stages take.
part of kahn

// Holds the items of a network's channels of type T. Provide it with `Network.buffers`.
//
// An operation says whom to wake, and leaves that to its caller. Waking a thread with the lock
// held made a pipeline of 16 stages four times slower.
pub port Buffers<T: Copy> {
  internal put(channel: Int, run: RunId, items: [T], size: Positive) -> Transfer
  internal take_many(channel: Int, run: RunId, edit into: List<T>, wanted: Size) -> Transfer
  internal take_one(channel: Int, run: RunId) -> (T?, Transfer)
}

// Tells one run from another. Nothing waits on it, but no two Notify keys are equal.
internal type RunId { key: Notify }

// How many items an operation moved, and whether the stage at the other end was waiting for that.
// `is_first_use` says that nothing had used this buffer before in the run.
internal type Transfer { count: Size, wakes_peer: Bool, is_first_use: Bool = false }

// One channel's items. It's emptied when it's first used in a run.
pub locked type Buffer<T: Copy + Owned> {
  channel: Size,
  run: RunId? = none,
  items: Ring<T>,
  is_reader_waiting: Bool = false,
  is_writer_waiting: Bool = false,
}

// Returns the provider of `Buffers` for the channels of type T. Call it after the last `connect`,
// and provide it around the whole run, since a channel's two stages have to share its buffer.
pub fn Network.buffers<Role: Equal + Shown + Copy + Owned, T: Copy + Owned>(
  self,
) -> List<Buffer<T>> {
  // A list of providers can't be empty.
  List.filled_by(max(@links.size, 1), channel => Buffer<T> { channel, items: Ring.new() })
}

pub Buffer<T> is Buffers<T> {
  fn put(edit self, channel: Int, run: RunId, items: [T], size: Positive) -> Transfer {
    is_first_use = @enter(channel, run)
    count = min(items.size, size - @items.size)
    @items.push_all(items[..count])
    @is_writer_waiting = count < items.size
    wakes_peer = count > 0 and replace(edit @is_reader_waiting, false)
    Transfer { count, wakes_peer, is_first_use }
  }

  fn take_many(edit self, channel: Int, run: RunId, edit into: List<T>, wanted: Size) -> Transfer {
    is_first_use = @enter(channel, run)
    count = min(wanted, @items.size)
    @items.pop_into(edit into, count)
    @finish_take(count, wanted, is_first_use)
  }

  fn take_one(edit self, channel: Int, run: RunId) -> (T?, Transfer) {
    is_first_use = @enter(channel, run)
    count = min(1, @items.size)
    (@items.pop(), @finish_take(count, 1, is_first_use))
  }
}

// Returns whether this is the buffer's first use in the run.
fn Buffer.enter(edit self, channel: Int, run: RunId) -> Bool {
  // A port's key wraps around its list of providers, which would mix up two channels' items.
  if channel != @channel {
    panic("the buffers were made before this channel was connected")
  }

  if @run == run { return false }

  @run = run
  @items = Ring.new()
  true
}

fn Buffer.finish_take(edit self, count: Size, wanted: Size, is_first_use: Bool) -> Transfer {
  @is_reader_waiting = count < wanted
  wakes_peer = count > 0 and replace(edit @is_writer_waiting, false)
  Transfer { count, wakes_peer, is_first_use }
}
