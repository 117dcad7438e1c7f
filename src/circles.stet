// Finds circular waits. A blocked stage waits for exactly one other, the one at the far end of its
// channel. So `awaited[stage]` is that stage's number, or none if `stage` isn't blocked.

// Follows the chain of waits from `start`, and returns its stages if it leads back to `start`.
//
// The chain can't run into some other circle and go around it forever, because the ledger breaks
// each circle in the call that closes it.
pub fn circle_from(awaited: [Size?], start: Size) -> List<Size>? {
  var chain: List<Size> = [start], stage = start
  loop {
    stage = try awaited[stage]
    if stage == start { return chain }
    chain.push(stage)
  }
}
