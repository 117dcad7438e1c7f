// The items that are waiting in one channel.

// A first-in, first-out queue that moves items a block at a time. It has no limit of its own, and
// takes memory only as it fills. The items start at `head`, and wrap around at `capacity`.
//
// A slot isn't made until there's an item for it, since the only way to fill an empty one would be
// to copy another item, along with all that it owns.
pub type Ring<T: Copy + Owned> {
  head: Size,
  pub readonly size: Size,
  slots: List<T>,
  pub readonly capacity: Size,
}
  where (head == 0 or head < capacity)
    and size <= slots.size <= capacity
    and (slots.size == capacity or slots.size == head + size)

pub fn Ring.new() -> Ring<T> { Ring { slots: [], capacity: 0, head: 0, size: 0 } }

pub fn Ring.push_all(edit self, items: [T]) {
  claim identical(@in_order(), (old self).in_order() + items)
  claim @size == old @size + items.size
  claim every i in 0..old @size {
    identical(@slots[@slot_of(i)], (old @slots)[(old self).slot_of(i)])
  }

  claim every i, item in items { identical(@slots[@slot_of(old @size + i)], item) }

  if items.size > @capacity - @size { @enlarge(@size + items.size) }

  tail = @slot_after(@size)
  before_wrap = min(items.size, @capacity - tail)
  if @slots.size < @capacity {
    @slots.extend(items[..before_wrap])
  } else {
    overwrite(edit @slots[tail..tail + before_wrap], items[..before_wrap])
  }

  overwrite(edit @slots[..items.size - before_wrap], items[before_wrap..])
  @size += items.size
}

// Returns a copy of the item that has `older` items ahead of it.
pub fn Ring.get(self, older: Size) -> T? {
  claim (result is none) == (older >= @size)
  claim if result is some(item) { identical(item, @in_order()[older]) }

  if older >= @size { return none }
  @slots[@slot_after(older)]
}

// Copies `count` items to the end of `into`, starting at the one that has `older` ahead of it.
pub fn Ring.copy_into(self, edit into: List<T>, older: Size, count: Size) {
  require older + count <= @size
  claim identical(into, old into + @in_order()[older..older + count])

  start = @slot_after(older)
  before_wrap = min(count, @slots.size - start)
  into.extend(@slots[start..start + before_wrap])
  into.extend(@slots[..count - before_wrap])
}

// Frees the slots of the `count` oldest items.
pub fn Ring.discard(edit self, count: Size) {
  require count <= @size
  claim @is_rest_of(old self, count)

  @head = @slot_after(count)
  @size -= count
}

fn Ring.slot_after(self, count: Size) -> Size {
  require count <= @capacity

  at = @head + count
  if at < @capacity { at } else { at - @capacity }
}

// The spare eighth keeps a ring that grows by one item at a time from taking quadratic time.
// Doubling would do that too, but could take twice the memory that the cap has counted.
fn Ring.enlarge(edit self, needed: Size) {
  require needed > @capacity

  @slots.rotate_left(@head)
  @slots.truncate(@size)
  @head = 0
  @capacity = needed + needed / 8
  @slots.reserve_exact(@capacity - @size)
}

fn overwrite<T: Copy + Owned>(edit slots: [T], items: [T]) {
  require slots.size == items.size

  for i in 0..slots.size { slots[i] = items[i] }
}

// The items that the ring holds, oldest first.
pub spec fn Ring.in_order(self) -> [T] { (@slots[@head..] + @slots[..@head])[..@size] }

// The slot of the item that has `older` items ahead of it.
spec fn Ring.slot_of(self, older: Int) -> Int {
  if @head + older < @capacity { @head + older } else { @head + older - @capacity }
}

// This ring holds what `before` did, in the same order, apart from its `count` oldest items.
spec fn Ring.is_rest_of(self, before: Ring<T>, count: Int) -> Bool {
  count >= 0 and @size == before.size - count and every i in 0..@size {
    identical(@slots[@slot_of(i)], before.slots[before.slot_of(count + i)])
  }
}
