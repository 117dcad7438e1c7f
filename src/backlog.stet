// The items of one channel that some reader has yet to take.
import ./ring { Ring }

// A queue that gives each item to each of its readers, and holds it only once.
pub type Backlog<T: Copy + Owned> {
  ring: Ring<T>,
  // For each seat, how many of the ring's items its reader has taken, or none once it's vacated.
  taken: List<Size?>,
}
  claim every each in @taken {
    if each is some(count) { count <= @ring.size }
  }

  // It holds no more than its slowest reader has left to take.
  claim @taken.has(0) or (@ring.size == 0 and every each in @taken { each is none })

pub fn Backlog.new(seats: Size) -> Backlog<T> {
  Backlog { ring: Ring.new(), taken: List.filled(seats, some(Size(0))) }
}

// How many items it has memory for.
pub fn Backlog.capacity(self) -> Size { @ring.capacity }

// Adds as many of the items as fit in `size`, and returns that count. If some are left over, it
// also returns the first seat whose reader keeps it full. With no readers, it drops them all.
pub fn Backlog.offer(edit self, items: [T], size: Int) -> (Size, Size?) {
  slowest = @taken.find(0) else return (items.size, none)
  count = min(items.size, size - @ring.size)
  @ring.push_all(items[..count])
  (count, if count < items.size { slowest } else { none })
}

pub fn Backlog.take_one(edit self, seat: Size) -> T? {
  older = @taken_by(seat)
  item = try @ring.get(older)
  @set_taken(seat, older + 1)
  item
}

// Adds up to `wanted` items to the end of `into`, and returns how many.
pub fn Backlog.take_many(edit self, seat: Size, edit into: List<T>, wanted: Size) -> Size {
  older = @taken_by(seat)
  count = min(wanted, @ring.size - older)
  @ring.copy_into(edit into, older, count)
  @set_taken(seat, older + count)
  count
}

// How many items a reader has yet to take.
pub fn Backlog.count_unread(self, seat: Size) -> Size { @ring.size - @taken_by(seat) }

// Returns copies of up to `wanted` of the items that a reader will take next.
pub fn Backlog.look(self, seat: Size, wanted: Size) -> List<T> {
  var items = List<T>()
  @ring.copy_into(edit items, @taken_by(seat), min(wanted, @count_unread(seat)))
  items
}

// Stops holding items for a reader.
pub fn Backlog.vacate(edit self, seat: Size) { @set_taken(seat, none) }

fn Backlog.taken_by(self, seat: Size) -> Size {
  @taken[seat] else panic("a reader that has left takes nothing")
}

// Moves one reader on, and discards the items that no reader needs any longer.
fn Backlog.set_taken(edit self, seat: Size, position: Size?) {
  proved require if position is some(count) { @serves(seat) and count <= @ring.size }
  claim @keeps_others(old self, seat) and @serves(seat) == (position is not none)
  claim if position is some(count) { identical(@unread(seat), (old @ring).in_order()[count..]) }

  // A sole reader's count stays at 0, so that its thread and the writer's only ever read the list.
  if @taken.size == 1 and position is some(count) { return @ring.discard(count) }

  @taken[seat] = position
  if @taken.has(0) { return }

  var least = @ring.size
  for at, each in @taken {
    invariant @taken.has(least)
      or (least == @ring.size and every earlier in 0..at { @taken[earlier] is none })

    if each is some(count) { least = min(least, count) }
  }

  @ring.discard(least)
  for edit each in @taken {
    if each is some(count) { each = count - least }
  }
}

pub spec fn Backlog.serves(self, seat: Int) -> Bool { @taken.get(seat) is some(some(_)) }

// The items that a reader has yet to take, oldest first.
pub spec fn Backlog.unread(self, seat: Int) -> [T] {
  if @taken.get(seat) is some(some(count)) { @ring.in_order()[count..] } else { [] }
}

// Every reader but the one in `seat` is just where it was.
pub spec fn Backlog.keeps_others(self, before: Backlog<T>, seat: Int) -> Bool {
  @taken.size == before.taken.size and every other in 0..@taken.size {
    other == seat
      or (@serves(other) == before.serves(other)
        and identical(@unread(other), before.unread(other)))
  }
}
