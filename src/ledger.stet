// The monitor's decisions, as plain data with no threads or locks.
//
// Items never pass through the ledger. A stage only tells it how many it has written and taken
// when it's about to block or end. So a running stage's counts may be behind, but a blocked
// stage's are exact, and those are the only ones that a circular wait depends on.
import ./links { Link, Positive, bytes_left }

// `pending` is how many items of the blocked write are left.
pub type Wait = for_items(channel: Size) | for_room(channel: Size, pending: Positive)

// Why a stage can't go on.
pub type Stopped = deadlocked | out_of_memory | starved | failed | canceled

pub type Status = running | blocked(Wait) | ended | stopped(Stopped)

// What a stage that found its channel empty or full should do.
pub type Answer = try_again | sleep | peer_has_left | stop(Stopped)

pub type Ledger {
  pub readonly memory_cap: Size,
  pub readonly links: List<Link>,
  pub readonly stages: List<Status>,
  written: List<Int>,
  taken: List<Int>,
} where written.size == links.size and taken.size == links.size

pub fn Ledger.new(stage_count: Size, links: [Link], memory_cap: Size) -> Ledger {
  require bytes_left(links, memory_cap) is not none

  Ledger {
    memory_cap,
    links: copy links,
    stages: List.filled(stage_count, Status.running),
    written: List.filled(links.size, 0),
    taken: List.filled(links.size, 0),
  }
}

// Records how many items have been written to a channel in all, which may end its reader's wait.
pub fn Ledger.note_written(edit self, channel: Size, total: Int) {
  require channel < @links.size, total >= @written[channel]

  @written[channel] = total
  reader = @links[channel].reader
  if @stages[reader] == :blocked(:for_items(channel)) and total > @taken[channel] {
    @stages[reader] = :running
  }
}

// Records how many items have been taken from a channel in all, which may end its writer's wait.
pub fn Ledger.note_taken(edit self, channel: Size, total: Int) {
  require channel < @links.size, total >= @taken[channel]

  @taken[channel] = total
  writer = @links[channel].writer
  has_room = @written[channel] - total < @links[channel].size
  if @stages[writer] is :blocked(:for_room(wanted, _)) and wanted == channel and has_room {
    @stages[writer] = :running
  }
}

// Records that a stage has ended, or why it stopped early. An earlier stop stands.
pub fn Ledger.leave(edit self, stage: Size, stopped: Stopped?) {
  if @stages[stage] is :stopped(_) { return }
  @stages[stage] = if stopped is some(why) { :stopped(why) } else { :ended }
}

pub fn Ledger.answer(self, wait: Wait) -> Answer {
  if @stages[wait.waiter(@links)] is :stopped(why) { return :stop(why) }

  can_go_on = match wait {
    :for_items(channel) => @written[channel] > @taken[channel]
    :for_room(channel, _) => @written[channel] - @taken[channel] < @links[channel].size
  }

  if can_go_on { return :try_again }

  match @stages[wait.peer(@links)] {
    :running | :blocked(_) => :sleep
    :ended => :peer_has_left
    // A writer goes on without its reader, as it would have if the channel had been larger.
    :stopped(_) => if wait is :for_items(_) { :stop(:starved) } else { :peer_has_left }
  }
}

// Records that a stage is blocked.
pub fn Ledger.block(edit self, wait: Wait) {
  require @answer(wait) == :sleep

  @stages[wait.waiter(@links)] = :blocked(wait)
}

// The stage that waits.
pub fn Wait.waiter(self, links: [Link]) -> Size {
  match self {
    :for_items(channel) => links[channel].reader
    :for_room(channel, _) => links[channel].writer
  }
}

// The stage that it waits for.
pub fn Wait.peer(self, links: [Link]) -> Size {
  match self {
    :for_items(channel) => links[channel].writer
    :for_room(channel, _) => links[channel].reader
  }
}
