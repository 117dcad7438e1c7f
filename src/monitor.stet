// Shares the ledger between threads. A stage calls on it only to start a channel, to block, to
// leave, or when a buffer has allocated memory. So its lock is out of the way while items flow.
part of kahn

// Watches over one run at a time. A program has no need of more, since only `main`'s own task can
// start threads.
pub port Monitor {
  internal begin(take start: Ledger, take stage_names: List<Text>)

  // Records that a buffer holds a channel's items. Returns false if another one already does.
  internal add_buffer(channel: Size) -> Bool

  // Decides what a stage should do about a channel that it found short of items or of room. Here
  // and in `leave`, it has to be given each of the stage's tallies that it hasn't yet heard.
  internal ask(wait: Wait, tallies: [Tally]) -> Reply

  // Records that a stage has ended or stopped, and returns the stages to wake.
  internal leave(stage: Size, stopped: Stopped?, tallies: [Tally]) -> List<Size>

  // The seats of a channel's readers that have ended or been stopped.
  internal departed(channel: Size) readonly -> List<Size>

  // Whether there's trouble to report, or else there will be no more.
  internal has_news() readonly -> Bool
  internal next_trouble() -> Trouble?
  internal sizes() readonly -> Sizes
  internal room_added() readonly -> RoomAdded
}

// `size` is that of the channel that the stage asked about.
internal data Reply { answer: Answer, size: Positive, stages_to_wake: List<Size> }

locked type MonitorState {
  ledger: Ledger,
  stage_names: List<Text> = [],
  troubles: Deque<Trouble> = Deque(),
  has_buffer: List<Bool> = [],
}

default Monitor = MonitorState { ledger: Ledger.new(0, [], 0) }

MonitorState is Monitor {
  fn begin(edit self, take start: Ledger, take stage_names: List<Text>) {
    if not @is_over() { panic("a monitor can watch only one run at a time") }
    @ledger = start
    @stage_names = stage_names
    @troubles.clear()
    @has_buffer = List.filled(@ledger.links.size, false)
  }

  fn add_buffer(edit self, channel: Size) -> Bool { not replace(edit @has_buffer[channel], true) }

  fn ask(edit self, wait: Wait, tallies: [Tally]) -> Reply {
    spec asker = wait.waiter(old @ledger.links)
    claim has_counts(@ledger, old @ledger, tallies)
    claim result.answer == @ledger.answer(wait)
    claim result.size == @ledger.links[wait.channel()].size

    // A stage is on record as waiting if it's sent to sleep, and only then. The exception is a
    // channel that's still full after it grew, so the tallies had more in it than it could hold.
    claim if result.answer is :sleep {
      @ledger.stages[asker] == :blocked(wait)
        or result.size > (old @ledger.links)[wait.channel()].size
    } else {
      @ledger.stages[asker] is not :blocked(_)
    }

    claim if @ledger.stages[asker] is :ended { (old @ledger.stages)[asker] is :ended }
    claim keeps_others(@ledger, old @ledger, asker, result.stages_to_wake)
    claim wakes_all_affected(@ledger, old @ledger, result.stages_to_wake)
    claim @reports_stops(old self, asker)

    @ledger.resume(wait.waiter(@ledger.links))
    @note(tallies)
    stages_to_wake = if @ledger.answer(wait) is :sleep { @block(wait) } else { List<Size>() }
    Reply { answer: @ledger.answer(wait), size: @ledger.links[wait.channel()].size, stages_to_wake }
  }

  fn leave(edit self, stage: Size, stopped: Stopped?, tallies: [Tally]) -> List<Size> {
    claim has_counts(@ledger, old @ledger, tallies) and @ledger.links == old @ledger.links
    claim keeps_others(@ledger, old @ledger, stage, [])

    // A stage that was cut short never goes on record as having ended.
    claim @ledger.stages[stage] is :ended | :stopped(_)
    claim (@ledger.stages[stage] is :ended)
      == (stopped is none and (old @ledger.stages)[stage] is not :stopped(_))

    // Each stage that's waiting for it is woken, and a failure is reported.
    claim every other, status in @ledger.stages {
      if status is :blocked(wait) and wait.peer(@ledger.links) == stage { result.has(other) }
    }

    claim if stopped == :failed {
      @added_report(old self) == :stage_failed(@stage_names[stage])
    } else {
      identical(@troubles, old @troubles)
    }

    @note(tallies)
    @ledger.leave(stage, stopped)
    if stopped == :failed { @troubles.push_back(:stage_failed(@stage_names[stage])) }
    @stages_waiting_for(stage)
  }

  fn departed(self, channel: Size) -> List<Size> {
    claim every seat: Size {
      result.has(seat)
        == (@ledger.links[channel].readers.get(seat) is some(reader)
          and @ledger.stages.get(reader) is some(:ended | :stopped(_)))
    }

    var seats = List<Size>()
    for seat, reader in @ledger.links[channel].readers {
      if @ledger.stages[reader] is :ended | :stopped(_) { seats.push(seat) }
    }

    seats
  }

  fn has_news(self) -> Bool { not @troubles.is_empty() or @is_over() }

  fn next_trouble(edit self) -> Trouble? { @troubles.pop_front() }

  fn sizes(self) -> Sizes { Map.of(@ledger.links, link => (link.name, link.size)) }

  fn room_added(self) -> RoomAdded {
    var added: RoomAdded = Map()
    for channel, link in @ledger.links {
      added[link.name] = List.filled_by(link.readers.size, seat => Need {
        reader: @stage_names[link.readers[seat]],
        items: @ledger.room_added[channel][seat],
      })
    }

    added
  }
}

fn MonitorState.is_over(self) -> Bool {
  @ledger.stages.all(status => status is :ended | :stopped(_))
}

fn MonitorState.note(edit self, tallies: [Tally]) {
  claim has_counts(@ledger, old @ledger, tallies) and @ledger.links == old @ledger.links
  claim releases_only_relieved(@ledger, old @ledger)

  for tally in tallies {
    invariant every channel in 0..@ledger.links.size {
      @ledger.written[channel] >= (old @ledger.written)[channel]
        and every seat, count in @ledger.taken[channel] {
          count >= taken_by(old @ledger, channel, seat)
        }
    }

    match tally.action {
      :reading => @ledger.note_taken(tally.channel, tally.seat, tally.total)
      :writing => @ledger.note_written(tally.channel, tally.total)
    }
  }
}

// Blocks a stage, and returns the stages to wake. One that wakes to find itself stopped calls
// `leave`, which in turn wakes those that wait for it.
fn MonitorState.block(edit self, wait: Wait) -> List<Size> {
  claim wakes_all_affected(@ledger, old @ledger, result)
  claim @reports_stops(old self, wait.waiter(old @ledger.links))

  match @ledger.block(wait) {
    :no_circle => []
    :grew(channel) => [@ledger.links[channel].writer]
    :deadlock(circle) => {
      @troubles.push_back(:deadlock(name_circle(circle, @stage_names, @ledger.links)))
      circle.map(each => each.waiter(@ledger.links))
    }
    :out_of_memory(circle, channel) => {
      named = name_circle(circle, @stage_names, @ledger.links)
      @troubles.push_back(:out_of_memory(named, @ledger.links[channel].name))
      circle.map(each => each.waiter(@ledger.links))
    }
  }
}

fn MonitorState.stages_waiting_for(self, awaited: Size) -> List<Size> {
  var waiting = List<Size>()
  for stage, status in @ledger.stages {
    if status.awaited(@ledger.links) == awaited { waiting.push(stage) }
  }

  waiting
}
