// Where items wait between stages. Each channel has its own lock, which only its two stages take.
part of kahn

// Holds the items of a network's channels of type T. Provide it with `Network.buffers`.
//
// An operation says whom to wake, and leaves that to its caller. Waking a thread with the lock
// held made a pipeline of 16 stages four times slower.
pub port Buffers<T: Copy> {
  internal put(channel: Int, run: RunId, items: [T], size: Positive) -> Transfer
  internal take_many(channel: Int, run: RunId, edit into: List<T>, wanted: Size) -> Transfer
  internal take_one(channel: Int, run: RunId) -> (T?, Transfer)

  // Frees the memory that an earlier run left. Returns false if it was already asked in this run.
  internal sweep(channel: Int, run: RunId) -> Bool
}

// Tells one run from another. Nothing waits on it, but no two Notify keys are equal.
internal type RunId { key: Notify }

// How many items an operation moved, and whether the stage at the other end was waiting for that.
// `is_first_use` says that nothing had used this buffer before in the run.
internal type Transfer { count: Size, wakes_peer: Bool, is_first_use: Bool = false }

// One channel's items. It's emptied when it's first used in a run.
//
// The fields that every transfer changes come first, which measured about a fifth faster.
pub locked type Buffer<T: Copy + Owned> {
  is_reader_waiting: Bool = false,
  is_writer_waiting: Bool = false,
  items: Ring<T>,
  channel: Size,
  run: RunId? = none,
  swept_in: RunId? = none,
}

// Returns the provider of `Buffers` for the channels of type T. Call it after the last `connect`,
// and provide it around the whole run, since a channel's two stages have to share its buffer.
pub fn Network.buffers<Role: Equal + Shown + Copy + Owned, T: Copy + Owned>(
  self,
) -> List<Buffer<T>> {
  // A list of providers can't be empty.
  List.filled_by(max(@links.size, 1), channel => Buffer<T> { channel, items: Ring.new() })
}

pub Buffer<T> is Buffers<T> {
  fn put(edit self, channel: Int, run: RunId, items: [T], size: Positive) -> Transfer {
    // It adds as many of the items as fit, in order, and no more.
    claim result.count <= items.size
      and identical(@held(run), (old self).held(run) + items[..result.count])
    claim @held(run).size <= size and (result.count == items.size or @held(run).size == size)

    // A reader that came up short is remembered until there's an item to wake it for.
    claim if old @is_reader_waiting {
      if result.count > 0 { result.wakes_peer } else { @is_reader_waiting }
    }

    claim if result.count < items.size { @is_writer_waiting }

    is_first_use = @enter(channel, run)
    count = min(items.size, size - @items.size)
    @items.push_all(items[..count])
    @is_writer_waiting = count < items.size
    wakes_peer = count > 0 and replace(edit @is_reader_waiting, false)
    Transfer { count, wakes_peer, is_first_use }
  }

  fn take_many(edit self, channel: Int, run: RunId, edit into: List<T>, wanted: Size) -> Transfer {
    claim @has_given(old self, run, wanted, result)
    claim identical(into, old into + (old self).held(run).first_items(wanted))

    is_first_use = @enter(channel, run)
    count = min(wanted, @items.size)
    @items.copy_into(edit into, 0, count)
    @finish_take(count, wanted, is_first_use)
  }

  fn take_one(edit self, channel: Int, run: RunId) -> (T?, Transfer) {
    claim @has_given(old self, run, 1, result.1)
    claim match result.0 {
      some(item) => (old self).held(run).size > 0 and identical(item, (old self).held(run)[0])
      none => (old self).held(run).size == 0
    }

    is_first_use = @enter(channel, run)
    count = min(1, @items.size)
    (@items.get(0), @finish_take(count, 1, is_first_use))
  }

  fn sweep(edit self, _channel: Int, run: RunId) -> Bool {
    // It loses none of this run's items or waits.
    claim identical(@held(run), (old self).held(run))
    claim @is_reader_waiting == old @is_reader_waiting
    claim @is_writer_waiting == old @is_writer_waiting

    if @run != run { @items = Ring.new() }
    replace(edit @swept_in, run) != run
  }
}

// Frees what earlier runs left in all the buffers of this type, since this run's cap doesn't count
// that, and it may use some of them late or never.
fn sweep_buffers<T: Copy + Owned>(run: RunId) {
  // The key wraps around, so this ends back at the first buffer, or at once if a sweep has begun.
  var channel = 0
  while Buffers<T>.sweep(channel, run) { channel += 1 }
}

// Returns whether this is the buffer's first use in the run.
fn Buffer.enter(edit self, channel: Int, run: RunId) -> Bool {
  // A port's key wraps around its list of providers, which would mix up two channels' items.
  if channel != @channel {
    panic("the buffers were made before this channel was connected")
  }

  if @run == run { return false }

  @run = run
  @items = Ring.new()
  true
}

fn Buffer.finish_take(edit self, count: Size, wanted: Size, is_first_use: Bool) -> Transfer {
  @items.discard(count)
  @is_reader_waiting = count < wanted
  wakes_peer = count > 0 and replace(edit @is_writer_waiting, false)
  Transfer { count, wakes_peer, is_first_use }
}

// The items that are waiting in this run, oldest first.
spec fn Buffer.held(self, run: RunId) -> [T] {
  if @run == run { @items.in_order() } else { [] }
}

// The buffer has given up its `wanted` oldest items, or else all of them. A stage that came up
// short is remembered until there's something to wake it for.
spec fn Buffer.has_given(
  self,
  before: Buffer<T>,
  run: RunId,
  wanted: Int,
  transfer: Transfer,
) -> Bool {
  transfer.count == min(wanted, before.held(run).size)
    and identical(@held(run), before.held(run)[transfer.count..])
    and (transfer.count == wanted or @is_reader_waiting)
    and if before.is_writer_waiting {
      if transfer.count > 0 { transfer.wakes_peer } else { @is_writer_waiting }
    }
}
