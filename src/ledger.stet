// The monitor's decisions, as plain data with no threads or locks.
//
// Items never pass through the ledger. A stage only tells it how many it has written and taken
// when it's about to block or end. So a running stage's counts may be behind, but a blocked
// stage's are exact, and those are the only ones that a circular wait depends on.
part ledger_rules

import ./circles { circle_from, is_stuck }
import ./links { Link, Positive, bytes_left, total_bytes }

// A wait is between a channel's writer and the one reader in `seat`, whichever of them is waiting.
// `needed` is how many unread items the reader has to have at once, and `pending` is how many items
// of the blocked write are left.
pub type Wait =
  | for_items(channel: Size, seat: Size, needed: Positive)
  | for_room(channel: Size, seat: Size, pending: Positive)

// Why a stage can't go on.
pub type Stopped = deadlocked | out_of_memory | starved | failed | canceled

pub Stopped is Shown {
  fn text(self) -> Text {
    match self {
      :deadlocked => "the stage was in a circle of readers"
      :out_of_memory => "the stage was in a circle that needed more than the memory cap"
      :starved => "the stage needed an item from a stage that had stopped"
      :failed => "the stage failed"
      :canceled => "the stage was canceled"
    }
  }
}

pub type Status = running | blocked(Wait) | ended | stopped(Stopped)

// What a stage that found its channel short of items or of room should do.
pub type Answer = try_again | sleep | peer_has_left | stop(Stopped)

// What came of a stage's blocking. A `circle` lists what each of its stages waited for.
pub type Resolution =
  | no_circle
  | grew(channel: Size)
  | deadlock(circle: List<Wait>)
  | out_of_memory(circle: List<Wait>, channel: Size)

// A write that's waiting for the reader in `seat` to make room, with `pending` items left.
type BlockedWrite { channel: Size, seat: Size, pending: Positive }

pub type Ledger {
  pub readonly memory_cap: Size,
  free_bytes: Size,
  pub readonly links: List<Link>,
  pub readonly stages: List<Status>,
  pub readonly written: List<Int>,
  // These two go by channel, and then by seat.
  pub readonly taken: List<List<Int>>,
  pub readonly room_added: List<List<Int>>,
} where written.size == links.size and taken.size == links.size and room_added.size == links.size
  claim every channel, link in @links {
    @taken[channel].size == link.readers.size and @room_added[channel].size == link.readers.size
  }
  claim total_bytes(@links) <= @memory_cap
  claim @free_bytes == @memory_cap - total_bytes(@links)
  claim every stage, status in @stages {
    if status is :blocked(wait) { @must_wait(stage, wait) }
  }

  // No stages are ever left waiting for one another.
  claim every group: List<Size> { not @is_stuck(group) }

  // The cap never moves, only growth changes a channel, and a stage that's stopped stays stopped.
  claim every method { @memory_cap == old @memory_cap }
  claim every method except [block, grow] {
    @links == old @links and @room_added == old @room_added
  }
  claim every method {
    @stages.size == old @stages.size and every stage, status in old @stages {
      if status is :stopped(_) { @stages[stage] == status }
    }
  }

pub fn Ledger.new(stage_count: Size, links: [Link], memory_cap: Size) -> Ledger {
  require bytes_left(links, memory_cap) is not none
  claim result.memory_cap == memory_cap and result.links == links
  claim result.stages.size == stage_count and every status in result.stages { status == :running }
  claim every channel in 0..links.size {
    result.written[channel] == 0 and every count in result.taken[channel] { count == 0 }
  }

  claim every counts in result.room_added {
    every count in counts { count == 0 }
  }

  zeros = links.map(link => List.filled(link.readers.size, 0))
  Ledger {
    memory_cap,
    free_bytes: bytes_left(links, memory_cap) else panic("the channels fit in the cap"),
    links: copy links,
    stages: List.filled(stage_count, Status.running),
    written: List.filled(links.size, 0),
    taken: zeros,
    room_added: zeros,
  }
}

// Records how many items have been written to a channel in all, which may end its readers' waits.
pub fn Ledger.note_written(edit self, channel: Size, total: Int) {
  require channel < @links.size, total >= @written[channel]
  claim @taken == old @taken and has_one_change(old @written, @written, channel, total)
  claim @releases_only_ended_waits(old @stages)

  @written[channel] = total
  for seat, reader in @links[channel].readers {
    invariant @releases_only_ended_waits(old @stages)
    invariant every status in @stages {
      if status is :blocked(:for_items(input, earlier, count))
          and input == channel
          and earlier < seat {
        total - @taken[channel][earlier] < count
      }
    }

    :blocked(:for_items(awaited, from, needed)) = @stages[reader] else continue
    has_enough = total - @taken[channel][seat] >= needed
    if awaited == channel and from == seat and has_enough { @stages[reader] = :running }
  }
}

// Records how many items one reader has taken from a channel in all, which may end the writer's
// wait for it. If another reader still keeps the channel full, the writer will block again.
pub fn Ledger.note_taken(edit self, channel: Size, seat: Size, total: Int) {
  require channel < @links.size, seat < @taken[channel].size, total >= @taken[channel][seat]
  claim @written == old @written and has_one_seat_changed(old @taken, @taken, channel, seat, total)
  claim @releases_only_ended_waits(old @stages)

  @taken[channel][seat] = total
  writer = @links[channel].writer
  :blocked(:for_room(output, awaited, _)) = @stages[writer] else return
  has_room = @written[channel] - total < @links[channel].size
  if output == channel and awaited == seat and has_room { @stages[writer] = :running }
}

// Records that a stage is awake. Items reach it without the ledger's knowing, so it may still be
// listed as blocked on a channel that it has finished with.
pub fn Ledger.resume(edit self, stage: Size) {
  claim @written == old @written and @taken == old @taken
  claim every other, status in old @stages {
    @stages.get(other)
      == if other == stage and status is :blocked(_) { Status.running } else { status }
  }

  if @stages[stage] is :blocked(_) { @stages[stage] = :running }
}

// Records that a stage has ended, or why it stopped early. An earlier stop stands.
pub fn Ledger.leave(edit self, stage: Size, stopped: Stopped?) {
  claim @written == old @written and @taken == old @taken
  claim @records_leaving(old @stages, stage, stopped)

  if @stages[stage] is :stopped(_) { return }
  @stages[stage] = if stopped is some(why) { :stopped(why) } else { :ended }
}

pub fn Ledger.answer(self, wait: Wait) -> Answer {
  require wait.is_on(@links)

  // A stream ends only if its writer finished, and fewer items are left than the reader needs.
  claim if wait is :for_items(input, seat, count) and result == :peer_has_left {
    @stages[@links[input].writer] == :ended and @written[input] - @taken[input][seat] < count
  }

  // Along with the first claim, this allows just one answer. So a writer gives up on a reader only
  // if that one has really left.
  spec waiter = @stages[wait.waiter(@links)]
  spec peer = @stages[wait.peer(@links)]
  spec is_held_up = @must_wait(wait.waiter(@links), wait)
  claim if waiter is :stopped(why) {
    result == :stop(why)
  } else {
    match result {
      :try_again => not is_held_up
      :sleep => is_held_up and peer is :running | :blocked(_)
      :peer_has_left => is_held_up and peer is :ended | :stopped(_)
      :stop(reason) =>
        is_held_up and reason == :starved and wait is :for_items(_, _, _) and peer is :stopped(_)
    }
  }

  if @stages[wait.waiter(@links)] is :stopped(why) { return :stop(why) }

  can_go_on = match wait {
    :for_items(channel, seat, needed) => @written[channel] - @taken[channel][seat] >= needed
    :for_room(channel, seat, _) => @written[channel] - @taken[channel][seat] < @links[channel].size
  }

  if can_go_on { return :try_again }

  match @stages[wait.peer(@links)] {
    :running | :blocked(_) => :sleep
    :ended => :peer_has_left
    // A writer goes on without that reader, as it would have if the channel had been larger.
    :stopped(_) => if wait is :for_items(_, _, _) { :stop(:starved) } else { :peer_has_left }
  }
}

// Records that a stage is blocked. If that closes a circle, this breaks it, by enlarging the
// smallest of its full channels that can grow, or else by stopping its stages.
pub fn Ledger.block(edit self, wait: Wait) -> Resolution {
  require @answer(wait) == :sleep
  claim terminates
  claim (old self).calls_for(wait, result)
  claim @written == old @written and @taken == old @taken

  // The wait goes on record, and no stage is released or stopped except to break its circle.
  claim @stages.size == old @stages.size
  claim every stage, status in @stages { status == (old self).status_after(wait, result, stage) }

  // Only the channel that it names changes, and only in size.
  claim @links.size == old @links.size
  claim every channel, link in @links { result == :grew(channel) or link == (old @links)[channel] }
  claim if result is :grew(grown) { is_up_to_double(@links[grown], (old @links)[grown]) }
  claim @stays_within_looks(old self, wait)

  // All the new room counts for the reader that the writer was waiting for, and none for any other.
  claim if result is :grew(grown) {
    (old self).counts_room(wait, grown, @links[grown].size, @room_added)
  } else {
    @room_added == old @room_added
  }

  claim @adds_room_only_for_blocked(old self, wait)
  claim @adds_room_equal_to_growth(old self)

  circle = @circle_closed_by(wait) else {
    @stages[wait.waiter(@links)] = :blocked(wait)
    return :no_circle
  }

  smallest = smallest_full(circle, @links) else {
    @stop_circle(circle, :deadlocked)
    return :deadlock(circle)
  }

  growable = smallest_full(circle, @links, max_item_bytes: @free_bytes) else {
    @stop_circle(circle, :out_of_memory)
    return :out_of_memory(circle, smallest.channel)
  }

  @grow(wait, growable)
  :grew(growable.channel)
}

// Returns the waits of the circle that `newest` would close if it went on record, starting with it.
fn Ledger.circle_closed_by(self, newest: Wait) -> List<Wait>? {
  proved require newest.is_on(@links) and @must_wait(newest.waiter(@links), newest)
  claim if result is some(circle) {
    @closes_circle(newest, circle) and every wait in circle {
      @status_during(newest, wait.waiter(@links)) == :blocked(wait)
    }
  }

  // No circle is missed, and releasing any one of its stages would leave none stuck.
  claim every group: List<Size> {
    if @would_be_stuck(newest, group) {
      result is some(circle) and every wait in circle { group.has(wait.waiter(@links)) }
    }
  }

  waiter = newest.waiter(@links)
  var awaited = @stages.map(status => status.awaited(@links))
  awaited[waiter] = newest.peer(@links)
  prove every group: List<Size> {
    if is_stuck(awaited, group) and not group.has(waiter) { @is_stuck(group) }
  }

  prove every group: List<Size> {
    if @would_be_stuck(newest, group) { is_stuck(awaited, group) and group.has(waiter) }
  }

  members = try circle_from(awaited, waiter)
  members.map(member => if member == waiter {
    newest
  } else {
    @stages[member].wait() else panic("a circle's stages are blocked")
  })
}

fn Ledger.stop_circle(edit self, circle: [Wait], why: Stopped) {
  proved require every wait in circle {
    wait.is_on(@links) and @stages.get(wait.waiter(@links)) is not some(:stopped(_))
  }

  claim @stages.size == old @stages.size and every stage, status in old @stages {
    @stages[stage] == if holds_up(circle, stage, @links) { Status.stopped(why) } else { status }
  }

  for wait in circle { @stages[wait.waiter(@links)] = :stopped(why) }
}

// Records the wait `newest`, and breaks its circle by making room for one of its writes. That's one
// step, since no method may leave stages on record as waiting for one another.
fn Ledger.grow(edit self, newest: Wait, write: BlockedWrite) {
  proved require @can_break_circle(newest, write)

  BlockedWrite { channel, seat, pending } = write
  @stages[newest.waiter(@links)] = :blocked(newest)
  needed = @stages[@links[channel].readers[seat]].items_needed(channel, seat)
  step = growth_step(@links[channel], pending, needed, @free_bytes)
  @links[channel].size += step
  @room_added[channel][seat] += step
  @free_bytes -= step * @links[channel].item_bytes
  @stages[@links[channel].writer] = :running
  prove every group: List<Size> {
    if @is_stuck(group) { (old self).would_be_stuck(newest, group) }
  }
}

// Of the writes among these waits, returns the one whose channel has the fewest bytes. A tie goes
// by the channels' numbers, since the waits' order depends on timing. It passes over any channel
// whose items are larger than `max_item_bytes`.
fn smallest_full(
  waits: [Wait],
  links: [Link],
  max_item_bytes: Int = Int.max_value(),
) -> BlockedWrite? {
  proved require every each in waits { each.channel() < links.size }
  claim match result {
    some(write) => is_smallest_full(write.channel, waits, links, max_item_bytes)
      and waits.has(:for_room(write.channel, write.seat, write.pending))
    none => none_can_grow(waits, links, max_item_bytes)
  }

  var smallest: BlockedWrite? = none
  for wait in waits {
    :for_room(channel, seat, pending) = wait else continue
    if links[channel].item_bytes > max_item_bytes { continue }
    if smallest is some(best)
        and (links[best.channel].bytes(), best.channel) < (links[channel].bytes(), channel) {
      continue
    }

    smallest = BlockedWrite { channel, seat, pending }
  }

  smallest
}

// A circle lasts until one of its blocked writes is finished, so there's no use for more room than
// is `pending`. Nor does a channel more than double, since a shorter write elsewhere in the circle
// might break it with far less. If the awaited reader is looking at this same channel, the circle
// also ends once it holds the items that are `needed` for that.
fn growth_step(link: Link, pending: Positive, needed: Positive?, free_bytes: Size) -> Size {
  step = min(min(pending, link.size), free_bytes / link.item_bytes)
  if needed is some(count) { min(step, count - link.size) } else { step }
}

// How many items a stage with this status needs at once, if it's waiting for them in this seat.
fn Status.items_needed(self, channel: Size, seat: Size) -> Positive? {
  :blocked(:for_items(input, from, needed)) = self else return none
  if input == channel and from == seat { needed } else { none }
}

pub fn Status.wait(self) -> Wait? {
  if self is :blocked(wait) { wait } else { none }
}

// The stage that a stage with this status waits for.
pub fn Status.awaited(self, links: [Link]) -> Size? { (try @wait()).peer(links) }

// The stage that waits.
pub fn Wait.waiter(self, links: [Link]) -> Size {
  require @is_on(links)
  claim never panics

  // The ledger's claims call this and `peer`, so they wouldn't notice a slip in either.
  claim if self is :for_items(input, seat, _) { result == links[input].readers[seat] }
  claim if self is :for_room(output, _, _) { result == links[output].writer }

  match self {
    :for_items(channel, seat, _) => links[channel].readers[seat]
    :for_room(channel, _, _) => links[channel].writer
  }
}

// The stage that it waits for.
pub fn Wait.peer(self, links: [Link]) -> Size {
  require @is_on(links)
  claim never panics
  claim if self is :for_items(input, _, _) { result == links[input].writer }
  claim if self is :for_room(output, seat, _) { result == links[output].readers[seat] }

  match self {
    :for_items(channel, _, _) => links[channel].writer
    :for_room(channel, seat, _) => links[channel].readers[seat]
  }
}

// Whether its channel is one of these, and has its seat.
pub fn Wait.is_on(self, links: [Link]) -> Bool {
  match self {
    :for_items(channel, seat, _) | :for_room(channel, seat, _) =>
      channel < links.size and seat < links[channel].readers.size
  }
}

pub fn Wait.channel(self) -> Size {
  claim self is :for_items(named, _, _) | :for_room(named, _, _) and result == named

  match self {
    :for_items(channel, _, _) | :for_room(channel, _, _) => channel
  }
}
