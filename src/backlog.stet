// The items of one channel that some reader has yet to take.
import ./ring { Ring }

// A queue that gives each item to each of its readers, and holds it only once.
pub type Backlog<T: Copy + Owned> {
  ring: Ring<T>,
  // For each seat, how far into the ring its reader's next item is, or none once it's vacated.
  offsets: List<Size?>,
}
  claim every each in @offsets {
    if each is some(offset) { offset <= @ring.size }
  }

  // It holds no more than its slowest reader has left to take.
  claim @offsets.has(0) or (@ring.size == 0 and every each in @offsets { each is none })

pub fn Backlog.new(seats: Size) -> Backlog<T> {
  Backlog { ring: Ring.new(), offsets: List.filled(seats, some(Size(0))) }
}

// How many items it has memory for.
pub fn Backlog.capacity(self) -> Size { @ring.capacity }

// Adds as many of the items as fit in `size`, and returns that count. If some are left over, it
// also returns the first seat whose reader keeps it full. With no readers, it drops them all.
pub fn Backlog.offer(edit self, items: [T], size: Int) -> (Size, Size?) {
  slowest = @offsets.find(0) else return (items.size, none)
  count = min(items.size, size - @ring.size)
  @ring.push_all(items[..count])
  (count, if count < items.size { slowest } else { none })
}

pub fn Backlog.take_one(edit self, seat: Size) -> T? {
  offset = @offset_of(seat)
  item = try @ring.get(offset)
  @set_offset(seat, offset + 1)
  item
}

// Adds up to `wanted` items to the end of `into`, and returns how many.
pub fn Backlog.take_many(edit self, seat: Size, edit into: List<T>, wanted: Size) -> Size {
  offset = @offset_of(seat)
  count = min(wanted, @ring.size - offset)
  @ring.copy_into(edit into, offset, count)
  @set_offset(seat, offset + count)
  count
}

// How many items a reader has yet to take.
pub fn Backlog.count_unread(self, seat: Size) -> Size { @ring.size - @offset_of(seat) }

// Returns copies of up to `wanted` of the items that a reader will take next.
pub fn Backlog.look(self, seat: Size, wanted: Size) -> List<T> {
  var items = List<T>()
  @ring.copy_into(edit items, @offset_of(seat), min(wanted, @count_unread(seat)))
  items
}

// Stops holding items for a reader.
pub fn Backlog.vacate(edit self, seat: Size) { @set_offset(seat, none) }

fn Backlog.offset_of(self, seat: Size) -> Size {
  @offsets[seat] else panic("a reader that has left takes nothing")
}

// Moves one reader on, and discards the items that no reader needs any longer.
fn Backlog.set_offset(edit self, seat: Size, offset: Size?) {
  proved require if offset is some(count) { @serves(seat) and count <= @ring.size }
  claim @keeps_others(old self, seat) and @serves(seat) == (offset is not none)
  claim if offset is some(count) { identical(@unread(seat), (old @ring).in_order()[count..]) }

  // A sole reader's offset stays at 0, so that its thread and the writer's only ever read the list.
  if @offsets.size == 1 and offset is some(count) { return @ring.discard(count) }

  @offsets[seat] = offset
  if @offsets.has(0) { return }

  var least = @ring.size
  for at, each in @offsets {
    invariant @offsets.has(least)
      or (least == @ring.size and every earlier in 0..at { @offsets[earlier] is none })

    if each is some(count) { least = min(least, count) }
  }

  @ring.discard(least)
  for edit each in @offsets {
    if each is some(count) { each = count - least }
  }
}

pub spec fn Backlog.serves(self, seat: Int) -> Bool { @offsets.get(seat) is some(some(_)) }

// The items that a reader has yet to take, oldest first.
pub spec fn Backlog.unread(self, seat: Int) -> [T] {
  if @offsets.get(seat) is some(some(offset)) { @ring.in_order()[offset..] } else { [] }
}

// Every reader but the one in `seat` is just where it was.
pub spec fn Backlog.keeps_others(self, before: Backlog<T>, seat: Int) -> Bool {
  @offsets.size == before.offsets.size and every other in 0..@offsets.size {
    other == seat
      or (@serves(other) == before.serves(other)
        and identical(@unread(other), before.unread(other)))
  }
}
