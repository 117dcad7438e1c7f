type Step = push(List<Text>) | pop(u8) | pop_one | look(skip: u8, count: u8)

fn Ring.pop_into(edit self, edit into: List<T>, count: Size) {
  @copy_into(edit into, 0, count)
  @discard(count)
}

test "a ring agrees with a plain list, and has at most an eighth to spare" (steps: List<Step>) {
  var ring = Ring<Text>.new(), pushed = List<Text>(), popped = List<Text>(), most_held = 0
  for step in steps {
    match step {
      :push(items) => {
        ring.push_all(items)
        pushed.extend(items)
      }
      :pop_one => if ring.get(0) is some(item) {
        popped.push(item)
        ring.discard(1)
      }
      :pop(count) => ring.pop_into(edit popped, Int(count) % (ring.size + 1))
      :look(skip, count) => {
        older = Int(skip) % (ring.size + 1)
        newer = pushed[popped.size + older..]
        var seen = List<Text>()
        ring.copy_into(edit seen, older, min(Int(count), newer.size))
        expect seen == newer.first_items(count) and ring.get(older) == newer.first()
      }
    }

    most_held = max(most_held, ring.size)
    expect ring.size == pushed.size - popped.size
    expect ring.slots.size <= ring.capacity <= most_held + most_held / 8

    // An item may own any amount of memory, so the ring mustn't keep a second copy of one.
    for item in ring.slots {
      expect ring.slots.count(each => each == item) <= pushed.count(each => each == item)
    }
  }

  ring.pop_into(edit popped, ring.size)
  expect popped == pushed
}

test "a ring keeps its order when it grows while wrapped around" {
  var ring = Ring<Int>.new(), popped = List<Int>()
  for n in 0..500 {
    ring.push_all([2 * n, 2 * n + 1])
    ring.pop_into(edit popped, 1)
  }

  ring.pop_into(edit popped, 500)
  expect popped == List.filled_by(1000, n => n)
}
