// A plain model of how far the channels should grow. It uses none of the package's code: it has
// one thread and exact counts, and looks for a circle only when no stage can move.
import kahn { Positive }
import ./plans { Growth, Plan, Step }

// A stage's `steps` are those that are left, and the first one's count is what's left of it.
data Worker { steps: List<Step>, is_stopped: Bool = false }

data Model {
  plan: Plan,
  memory_cap: Size,
  workers: List<Worker>,
  sizes: List<Positive>,
  // These two go by channel, and then by stage.
  unread: List<List<Int>>,
  room_added: List<List<Int>>,
  has_had_rivals: Bool = false,
  has_met_cap: Bool = false,
}

// Returns none if the sizes may depend on timing. That takes a cap that holds a channel back, and
// two circles at once, which then race for what's left of it.
pub fn modeled_growth(
  plan: Plan,
  starting_sizes: [Positive],
  memory_cap: Size = Size.largest(),
) -> Growth? {
  zeros = List.filled(plan.pipes.size, List.filled(plan.programs.size, 0))
  var model = Model {
    plan,
    memory_cap,
    workers: plan.programs.map(steps => Worker { steps }),
    sizes: copy starting_sizes,
    unread: zeros,
    room_added: zeros,
  }

  while model.workers.find_where(worker => not worker.has_left()) is some(first) {
    var has_moved = false
    for stage in 0..plan.programs.size {
      if model.advance(stage) { has_moved = true }
    }

    if not has_moved { model.break_circle(first) }
  }

  if model.has_had_rivals and model.has_met_cap { return none }

  room_added = List.filled_by(
    plan.pipes.size,
    channel => plan.pipes[channel].readers.map(reader => Size(model.room_added[channel][reader])),
  )
  Growth { sizes: model.sizes, room_added }
}

fn Worker.has_left(self) -> Bool { @is_stopped or @steps.is_empty() }

fn Model.remaining_readers(self, channel: Size) -> List<Size> {
  @plan.pipes[channel].readers.filter(reader => not @workers[reader].has_left())
}

// The first in the list, of the readers that keep a full channel so.
fn Model.awaited_reader(self, channel: Size) -> Size {
  readers = @remaining_readers(channel)
  readers.first_where(reader => @unread[channel][reader] == @sizes[channel])
    else panic("the channel is full")
}

// Does what it can of a stage's next step, and returns whether that was anything.
fn Model.advance(edit self, stage: Size) -> Bool {
  if @workers[stage].has_left() { return false }

  match @workers[stage].steps[0] {
    :crash => @workers[stage].is_stopped = true
    :send(channel, count) => {
      readers = @remaining_readers(channel)
      var moved: Int = count
      for reader in readers {
        moved = min(moved, @sizes[channel] - @unread[channel][reader])
      }

      if moved > 0 {
        for reader in readers { @unread[channel][reader] += moved }
        @workers[stage].steps[0] = :send(channel, count - moved)
      } else if count == 0 {
        _ = @workers[stage].steps.remove(0)
      } else {
        return false
      }
    }
    :receive(channel, count) => {
      moved = min(count, @unread[channel][stage])
      writer = @plan.pipes[channel].writer
      if moved > 0 {
        @unread[channel][stage] -= moved
        @workers[stage].steps[0] = :receive(channel, count - moved)
      } else if count == 0 or @workers[writer].steps.is_empty() {
        _ = @workers[stage].steps.remove(0)
      } else if @workers[writer].is_stopped {
        @workers[stage].is_stopped = true
      } else {
        return false
      }
    }
    :look(channel, count) => {
      writer = @plan.pipes[channel].writer
      if @unread[channel][stage] >= count or @workers[writer].steps.is_empty() {
        _ = @workers[stage].steps.remove(0)
      } else if @workers[writer].is_stopped {
        @workers[stage].is_stopped = true
      } else {
        return false
      }
    }
  }

  true
}

// No stage can move, so the waits from `start` have to lead into a circle.
fn Model.circle_from(self, start: Size) -> List<Size> {
  var chain = List<Size>(), stage = start
  while not chain.has(stage) {
    chain.push(stage)
    stage = match @workers[stage].steps[0] {
      :send(channel, _) => @awaited_reader(channel)
      :receive(channel, _) | :look(channel, _) => @plan.pipes[channel].writer
      :crash => panic("a stage can always crash")
    }
  }

  chain[(chain.find(stage) else panic("the chain came back to it"))..]
}

fn Model.break_circle(edit self, start: Size) {
  circle = @circle_from(start)
  for stage, worker in @workers {
    if not worker.has_left() and not @circle_from(stage).has(circle[0]) { @has_had_rivals = true }
  }

  free_bytes = @memory_cap - @plan.bytes(@sizes)
  var writes = List<(Int, Size, Size)>()
  for member in circle {
    :send(channel, count) = @workers[member].steps[0] else continue
    item_bytes = @plan.pipes[channel].item_bytes
    var wanted = min(@sizes[channel], count)
    if @workers[@awaited_reader(channel)].steps[0] is :look(input, window) and input == channel {
      wanted = min(wanted, window - @sizes[channel])
    }

    allowed = min(wanted, free_bytes / item_bytes)
    if allowed < wanted { @has_met_cap = true }
    if allowed > 0 {
      writes.push((@sizes[channel] * item_bytes, channel, allowed))
    }
  }

  match writes.min() {
    some((_, channel, allowed)) => {
      reader = @awaited_reader(channel)
      @room_added[channel][reader] += allowed
      @sizes[channel] += allowed
    }
    none => for member in circle { @workers[member].is_stopped = true }
  }
}
