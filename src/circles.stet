// Finds circular waits. A blocked stage waits for exactly one other, at the far end of its channel.
// So `awaited[stage]` is that stage's number, or none if `stage` isn't blocked.

// Follows the chain of waits from `start`, and returns its stages if it leads back to `start`.
//
// The chain can't run into some other circle and go around it forever, because the ledger breaks
// each circle in the call that closes it.
pub fn circle_from(awaited: [Size?], start: Size) -> List<Size>? {
  proved require every group: List<Size> {
    if is_stuck(awaited, group) { group.has(start) }
  }

  claim terminates
  claim if result is some(circle) {
    is_chain(awaited, circle)
      and circle[0] == start
      and waits_for(awaited, circle[circle.size - 1], start)
  }

  // No circle through `start` is missed.
  claim every group: List<Size> {
    if is_stuck(awaited, group) and group.has(start) {
      result is some(circle) and every member in circle { group.has(member) }
    }
  }

  var chain: List<Size> = [start], stage = start
  loop {
    invariant is_chain(awaited, chain) and chain[0] == start and chain[chain.size - 1] == stage

    // No stage comes twice, which is what limits the chain's length.
    invariant chain.all_distinct(member => member)
    decreases awaited.size + 1 - chain.size

    stage = try awaited[stage]
    if stage == start { return chain }
    proof pigeonhole_in_range(chain, member => member, 0, awaited.size)
    proof leads_somewhere_new(awaited, chain, stage)
    chain.push(stage)
  }
}

// If a chain led back to a stage other than its first, the rest would be stuck without that one.
proof fn leads_somewhere_new(awaited: [Size?], chain: List<Size>, next: Size) {
  require is_chain(awaited, chain), chain.all_distinct(member => member)
  require waits_for(awaited, chain[chain.size - 1], next), next != chain[0]
  require if is_stuck(awaited, chain[1..]) { chain[1..].has(chain[0]) }
  claim not chain.has(next)
}

pub spec fn waits_for(awaited: [Size?], stage: Size, other: Size) -> Bool {
  stage < awaited.size and awaited[stage] == other
}

// Each of these stages but the last waits for the next.
pub spec fn is_chain(awaited: [Size?], stages: [Size]) -> Bool {
  stages.size > 0 and every i in 1..stages.size { waits_for(awaited, stages[i - 1], stages[i]) }
}

// Each of these stages waits for one of them, so none could ever go on.
pub spec fn is_stuck(awaited: [Size?], group: [Size]) -> Bool {
  group.size > 0 and every stage in group {
    stage < awaited.size and awaited[stage] is some(other) and group.has(other)
  }
}
