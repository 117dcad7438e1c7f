// A plain model of how far the channels should grow with no cap. It uses none of the package's
// code: it has one thread and exact counts, and looks for a circle only when no stage can move.
import kahn { Positive }
import ./plans { Plan, Step }

// A stage's `steps` are those that are left, and the first one's count is what's left of it.
data Worker { steps: List<Step>, is_stopped: Bool = false }
data Model { plan: Plan, workers: List<Worker>, held: List<Int>, sizes: List<Positive> }

pub fn modeled_sizes(plan: Plan, starting_sizes: [Positive]) -> List<Positive> {
  var model = Model {
    plan,
    workers: plan.programs.map(steps => Worker { steps }),
    held: List.filled(plan.pipes.size, 0),
    sizes: copy starting_sizes,
  }

  while model.workers.find_where(worker => not worker.has_left()) is some(first) {
    var has_moved = false
    for stage in 0..plan.programs.size {
      if model.advance(stage) { has_moved = true }
    }

    if not has_moved { model.break_circle(first) }
  }

  model.sizes
}

fn Worker.has_left(self) -> Bool { @is_stopped or @steps.is_empty() }

// Does what it can of a stage's next step, and returns whether that was anything.
fn Model.advance(edit self, stage: Size) -> Bool {
  if @workers[stage].has_left() { return false }

  match @workers[stage].steps[0] {
    :crash => @workers[stage].is_stopped = true
    :send(channel, count) => {
      moved = min(count, @sizes[channel] - @held[channel])
      if moved > 0 {
        @held[channel] += moved
        @workers[stage].steps[0] = :send(channel, count - moved)
      } else if count == 0 or @workers[@plan.pipes[channel].reader].has_left() {
        _ = @workers[stage].steps.remove(0)
      } else {
        return false
      }
    }
    :receive(channel, count) => {
      moved = min(count, @held[channel])
      writer = @plan.pipes[channel].writer
      if moved > 0 {
        @held[channel] -= moved
        @workers[stage].steps[0] = :receive(channel, count - moved)
      } else if count == 0 or @workers[writer].steps.is_empty() {
        _ = @workers[stage].steps.remove(0)
      } else if @workers[writer].is_stopped {
        @workers[stage].is_stopped = true
      } else {
        return false
      }
    }
  }

  true
}

// No stage can move, so the waits from `start` have to lead into a circle.
fn Model.break_circle(edit self, start: Size) {
  var chain = List<Size>(), stage = start
  while not chain.has(stage) {
    chain.push(stage)
    stage = match @workers[stage].steps[0] {
      :send(channel, _) => @plan.pipes[channel].reader
      :receive(channel, _) => @plan.pipes[channel].writer
      :crash => panic("a stage can always crash")
    }
  }

  circle = chain[(chain.find(stage) else panic("the chain came back to it"))..]
  var writes = List<(Int, Size, Size)>()
  for member in circle {
    if @workers[member].steps[0] is :send(channel, count) {
      writes.push((@sizes[channel] * @plan.pipes[channel].item_bytes, channel, count))
    }
  }

  match writes.min() {
    some((_, channel, count)) => @sizes[channel] += min(@sizes[channel], count)
    none => for member in circle { @workers[member].is_stopped = true }
  }
}
