type Step = push(List<Text>) | pop(u8) | pop_one

test "a ring agrees with a plain list, and has at most an eighth to spare" (steps: List<Step>) {
  var ring = Ring<Text>.new(), pushed = List<Text>(), popped = List<Text>(), most_held = 0
  for step in steps {
    match step {
      :push(items) => {
        ring.push_all(items)
        pushed.extend(items)
      }
      :pop_one => if ring.pop() is some(item) { popped.push(item) }
      :pop(count) => ring.pop_into(edit popped, Int(count) % (ring.size + 1))
    }

    most_held = max(most_held, ring.size)
    expect ring.size == pushed.size - popped.size
    expect ring.slots.size <= ring.capacity <= most_held + most_held / 8

    // An item may own any amount of memory, so the ring mustn't keep a second copy of one.
    for item in ring.slots {
      expect ring.slots.count(each => each == item) <= pushed.count(each => each == item)
    }
  }

  ring.pop_into(edit popped, ring.size)
  expect popped == pushed
}

test "a ring keeps its order when it grows while wrapped around" {
  var ring = Ring<Int>.new(), popped = List<Int>()
  for n in 0..500 {
    ring.push_all([2 * n, 2 * n + 1])
    ring.pop_into(edit popped, 1)
  }

  ring.pop_into(edit popped, 500)
  expect popped == List.filled_by(1000, n => n)
}
