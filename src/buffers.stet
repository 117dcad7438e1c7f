// Where items wait between stages. Each channel has its own lock, which only its own stages take.
part of kahn

// Holds the items of a network's channels of type T. Provide it with `Network.buffers`.
//
// An operation says whom to wake, and leaves that to its caller. Waking a thread with the lock
// held made a pipeline of 16 stages four times slower.
pub port Buffers<T: Copy> {
  // `seats` is how many readers the channel has.
  internal put(channel: Int, run: RunId, seats: Size, items: [T], size: Positive) -> Put

  internal take_many(
    channel: Int,
    run: RunId,
    seats: Size,
    seat: Size,
    edit into: List<T>,
    wanted: Size,
  ) -> Given

  internal take_one(channel: Int, run: RunId, seats: Size, seat: Size) -> (T?, Given)

  // Copies a reader's next `wanted` items, and takes none. Fewer will do if the stream has ended.
  internal look(
    channel: Int,
    run: RunId,
    seats: Size,
    seat: Size,
    wanted: Size,
    has_ended: Bool,
  ) -> Seen<T>

  // Returns the readers that have come up short, and forgets them. A list in `put`'s own result
  // would slow every write.
  internal take_waiting(channel: Int) -> List<Size>

  // Stops holding items for a reader that has left.
  internal vacate(channel: Int, seat: Size)

  // Frees the memory that an earlier run left. Returns false if it was already asked in this run.
  internal sweep(channel: Int, run: RunId) -> Bool
}

// Tells one run from another. Nothing waits on it, but no two Notify keys are equal.
internal type RunId { key: Notify }

// How many items a buffer accepted, and whether any reader was waiting for that.
internal type Put {
  count: Size,
  wakes_readers: Bool = false,
  // If some items didn't fit, this has the first reader that keeps the buffer full.
  awaited_seat: Size? = none,
  has_allocated: Bool = false,
  // Nothing had used this buffer before in the run.
  is_first_use: Bool = false,
}

// How many items a reader took, and whether the writer was waiting for that.
internal type Given { count: Size, wakes_writer: Bool, is_first_use: Bool = false }

// A look that has to wait gets no `items`, or it would copy the same ones again after each write.
internal type Seen<T> { items: List<T>?, is_first_use: Bool }

// One channel's items, each held once for all its readers. It's emptied when it's first used in a
// run.
//
// The fields that every transfer changes come first, which measured about a fifth faster.
pub locked type Buffer<T: Copy + Owned> {
  // The readers that came up short, and have yet to be woken.
  waiting_seats: List<Size> = [],
  // The reader that the writer is waiting for.
  awaited_seat: Size? = none,
  items: Backlog<T>,
  channel: Size,
  run: RunId? = none,
  swept_in: RunId? = none,
}

// Returns the provider of `Buffers` for the channels of type T. Call it after the last `connect`,
// and provide it around the whole run, since a channel's stages have to share its buffer.
pub fn Network.buffers<Role: Equal + Shown + Copy + Owned, T: Copy + Owned>(
  self,
) -> List<Buffer<T>> {
  // A list of providers can't be empty.
  List.filled_by(max(@links.size, 1), channel => Buffer<T> { channel, items: Backlog.new(0) })
}

pub Buffer<T> is Buffers<T> {
  fn put(edit self, channel: Int, run: RunId, seats: Size, items: [T], size: Positive) -> Put {
    // Each reader that's still there gets the items that it accepts, in order, and they fit.
    claim result.count <= items.size and @serves_as(old self, run, seats)
    claim every seat in 0..seats {
      if @serves(run, seat) {
        identical(@unread(run, seat), (old self).unread(run, seat) + items[..result.count])
          and @unread(run, seat).size <= size
      }
    }

    // It accepts them all unless a reader keeps it full, and then the writer waits for the first.
    claim @awaited(run) == result.awaited_seat and match result.awaited_seat {
      none => result.count == items.size
      some(full) => @unread(run, full).size == size
        and every earlier in 0..full { @unread(run, earlier).size < size }
    }

    // A reader that came up short is woken once there's an item. It's remembered for
    // `take_waiting`, unless it's the only one that there could be.
    claim result.wakes_readers == (result.count > 0 and (old self).waiting(run).size > 0)
    claim @waiting(run)
      == if result.wakes_readers and seats == 1 { [] } else { (old self).waiting(run) }

    is_first_use = @enter(channel, run, seats)
    capacity = @items.capacity()
    (count, awaited_seat) = @items.offer(items, size)
    @awaited_seat = awaited_seat
    wakes_readers = count > 0 and not @waiting_seats.is_empty()
    if wakes_readers and seats == 1 { @waiting_seats.clear() }
    has_allocated = @items.capacity() > capacity
    Put { count, wakes_readers, awaited_seat, has_allocated, is_first_use }
  }

  fn take_many(
    edit self,
    channel: Int,
    run: RunId,
    seats: Size,
    seat: Size,
    edit into: List<T>,
    wanted: Size,
  ) -> Given {
    claim @has_given(old self, run, seats, seat, wanted, result)
    claim identical(into, old into + (old self).unread(run, seat).first_items(wanted))

    is_first_use = @enter(channel, run, seats)
    count = @items.take_many(seat, edit into, wanted)
    @finish_take(seat, count, wanted, is_first_use)
  }

  fn take_one(edit self, channel: Int, run: RunId, seats: Size, seat: Size) -> (T?, Given) {
    spec available = (old self).unread(run, seat)
    claim @has_given(old self, run, seats, seat, 1, result.1)
    claim match result.0 {
      some(oldest) => available.size > 0 and identical(oldest, available[0])
      none => available.size == 0
    }

    is_first_use = @enter(channel, run, seats)
    item = @items.take_one(seat)
    count = Int(item is not none)
    (item, @finish_take(seat, count, 1, is_first_use))
  }

  fn look(
    edit self,
    channel: Int,
    run: RunId,
    seats: Size,
    seat: Size,
    wanted: Size,
    has_ended: Bool,
  ) -> Seen<T> {
    // It shows just what `take_many` would give, or else has the reader woken by the next write.
    spec available = (old self).unread(run, seat)
    claim (result.items is not none) == (available.size >= wanted or has_ended)
    claim match result.items {
      some(shown) => identical(shown, available.first_items(wanted))
      none => @waiting(run).has(seat)
    }

    // No reader loses or gains an item, and no stage's wait is forgotten.
    claim @serves_as(old self, run, seats)
    claim every each: Size { identical(@unread(run, each), (old self).unread(run, each)) }
    claim @remembers_readers(old self, run) and @awaited(run) == (old self).awaited(run)

    is_first_use = @enter(channel, run, seats)
    if @items.count_unread(seat) < wanted and not has_ended {
      @waiting_seats.push_unique(seat)
      return Seen { items: none, is_first_use }
    }

    Seen { items: @items.look(seat, wanted), is_first_use }
  }

  fn take_waiting(edit self, _channel: Int) -> List<Size> {
    claim result == old @waiting_seats and identical(self, Buffer { ..old self, waiting_seats: [] })

    replace(edit @waiting_seats, [])
  }

  fn vacate(edit self, _channel: Int, seat: Size) {
    // The other readers lose nothing.
    claim not @items.serves(seat) and @items.keeps_others(old @items, seat)
    claim identical(self, Buffer { ..old self, items: @items })

    @items.vacate(seat)
  }

  fn sweep(edit self, _channel: Int, run: RunId) -> Bool {
    // It loses none of this run's items or waits.
    claim @run == old @run and if @run == run { identical(@items, old @items) }
    claim @waiting_seats == old @waiting_seats and @awaited_seat == old @awaited_seat

    if @run != run { @items = Backlog.new(0) }
    replace(edit @swept_in, run) != run
  }
}

// Frees what earlier runs left in all the buffers of this type, since this run's cap doesn't count
// that, and it may use some of them late or never.
fn sweep_buffers<T: Copy + Owned>(run: RunId) {
  // The key wraps around, so this ends back at the first buffer, or at once if a sweep has begun.
  var channel = 0
  while Buffers<T>.sweep(channel, run) { channel += 1 }
}

// Returns whether this is the buffer's first use in the run, and if so drops the items and the
// waits that an earlier run left.
fn Buffer.enter(edit self, channel: Int, run: RunId, seats: Size) -> Bool {
  // A port's key wraps around its list of providers, which would mix up two channels' items.
  if channel != @channel {
    panic("the buffers were made before this channel was connected")
  }

  if @run == run { return false }

  @run = run
  @items = Backlog.new(seats)
  @waiting_seats = []
  @awaited_seat = none
  true
}

fn Buffer.finish_take(
  edit self,
  seat: Size,
  count: Size,
  wanted: Size,
  is_first_use: Bool,
) -> Given {
  if count < wanted { @waiting_seats.push_unique(seat) }

  wakes_writer = count > 0 and @awaited_seat == seat
  if wakes_writer { @awaited_seat = none }
  Given { count, wakes_writer, is_first_use }
}

// This seat hasn't been vacated in this run.
spec fn Buffer.serves(self, run: RunId, seat: Int) -> Bool { @run != run or @items.serves(seat) }

spec fn Buffer.serves_as(self, before: Buffer<T>, run: RunId, seats: Int) -> Bool {
  every seat in 0..seats { @serves(run, seat) == before.serves(run, seat) }
}

// The items that are waiting for one reader in this run, oldest first.
spec fn Buffer.unread(self, run: RunId, seat: Int) -> [T] {
  if @run == run { @items.unread(seat) } else { [] }
}

// The seats of the readers that are waiting in this run.
spec fn Buffer.waiting(self, run: RunId) -> [Size] {
  if @run == run { @waiting_seats } else { [] }
}

// The seat of the reader that the writer is waiting for in this run.
spec fn Buffer.awaited(self, run: RunId) -> Size? {
  if @run == run { @awaited_seat } else { none }
}

// Each reader that was to be woken still is.
spec fn Buffer.remembers_readers(self, before: Buffer<T>, run: RunId) -> Bool {
  every seat in before.waiting(run) { @waiting(run).has(seat) }
}

// The buffer has given one reader its `wanted` oldest items, or else all of them, and the others
// have lost nothing. A stage that came up short is remembered until there's something to wake it
// for.
spec fn Buffer.has_given(
  self,
  before: Buffer<T>,
  run: RunId,
  seats: Size,
  seat: Size,
  wanted: Int,
  given: Given,
) -> Bool {
  given.count == min(wanted, before.unread(run, seat).size)
    and identical(@unread(run, seat), before.unread(run, seat)[given.count..])
    and @serves_as(before, run, seats)
    and (every other in 0..seats {
      other == seat or identical(@unread(run, other), before.unread(run, other))
    })
    and (given.count == wanted or @waiting(run).has(seat))
    and @remembers_readers(before, run)
    and if before.awaited(run) == seat and given.count > 0 {
      given.wakes_writer
    } else {
      @awaited(run) == before.awaited(run)
    }
}
