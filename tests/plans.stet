// Random networks. trials.stet runs one through the package, and output_model.stet and
// growth_model.stet say what it should do.
import kahn { Positive }
import random

pub type Step =
  | send(channel: Size, count: Size)
  | receive(channel: Size, count: Size)
  | look(channel: Size, count: Size)
  | crash

pub data Pipe { writer: Size, readers: List<Size>, item_bytes: Positive = 1 }
pub data Plan { pipes: List<Pipe>, programs: List<List<Step>> }

// What each of a stage's reads and looks returned, and "ended" or else the name of what stopped it.
pub data History { reads: List<List<u32>> = [], ending: Text = "" }

// Each channel's final size, and the room that was added for each of its readers.
pub data Growth { sizes: List<Positive>, room_added: List<List<Size>> }

// Most reads are of items that an earlier step sends, so most circles come from lack of room.
pub fn random_plan(
  edit rng: random.Rng,
  max_stages: Size,
  step_count: Size,
  max_readers: Size,
) -> Plan {
  stages = 1 + rng.below(max_stages)
  max_item_bytes = [1, 4, 16][rng.below(3)]
  pipes = List.filled_by(1 + rng.below(2 * stages), _ => Pipe {
    writer: rng.below(stages),
    readers: random_readers(edit rng, stages, max_readers),
    item_bytes: 1 + rng.below(max_item_bytes),
  })

  var programs = List.filled(stages, List<Step>())
  var unread = pipes.map(pipe => List.filled(pipe.readers.size, 0))
  for _ in 0..step_count {
    channel = rng.below(pipes.size)
    pipe = pipes[channel]
    seat = rng.below(pipe.readers.size)
    is_greedy = rng.below(step_count) < 2
    if rng.below(6 * step_count) == 0 {
      programs[pipe.writer].push(:crash)
    } else if is_greedy or (unread[channel][seat] > 0 and rng.below(1 + pipe.readers.size) > 0) {
      count = 1 + rng.below(if is_greedy { 20 } else { unread[channel][seat] })
      programs[pipe.readers[seat]].push(:receive(channel, count))
      unread[channel][seat] -= count
    } else {
      count = 1 + rng.below(6)
      programs[pipe.writer].push(:send(channel, count))
      for edit each in unread[channel] { each += count }
    }
  }

  Plan { pipes, programs }
}

fn random_readers(edit rng: random.Rng, stages: Size, max_readers: Size) -> List<Size> {
  var readers = List.filled_by(stages, stage => Size(stage))
  rng.shuffle(edit readers)
  readers.truncate(1 + rng.below(max_readers))
  readers
}

// Puts a look before about half of the reads. It may go past its read, or come a step early.
pub fn Plan.add_looks(edit self, edit rng: random.Rng) {
  for edit program in @programs {
    for step in replace(edit program, []) {
      if step is :receive(channel, count) and rng.below(2) == 0 {
        // If many went past, a deadlock would end most runs within a few steps.
        reach = if rng.below(8) == 0 { count + 4 } else { count }
        is_early = not program.is_empty() and rng.below(8) == 0
        program.insert(program.size - Int(is_early), :look(channel, rng.below(reach + 1)))
      }

      program.push(step)
    }
  }
}

// Each stage writes to the next before it reads, so they form a circle of full channels.
pub fn random_ring(edit rng: random.Rng) -> Plan {
  stages = 2 + rng.below(3)
  counts = List.filled_by(stages, _ => 5 + rng.below(12))
  Plan {
    pipes: List.filled_by(stages, stage => Pipe {
      writer: stage,
      readers: [(stage + 1) % stages],
      item_bytes: 1 + rng.below(16),
    }),
    programs: List.filled_by(stages, stage => {
      input = (stage + stages - 1) % stages
      [Step.send(stage, counts[stage]), :receive(input, counts[input])]
    }),
  }
}

// The bytes that the channels take in all, if they have these sizes.
pub fn Plan.bytes(self, sizes: [Positive]) -> Size {
  var total = 0
  for channel, pipe in @pipes { total += sizes[channel] * pipe.item_bytes }
  total
}

// What a stage sends at a step. It depends on what the stage read last.
pub fn History.items_to_send(self, step: Size, count: Size) -> List<u32> {
  var hash = u32(step)
  if @reads.last() is some(items) {
    for item in items { hash = hash *% 31 +% item }
  }

  List.filled_by(count, i => hash *% 1009 +% u32(i))
}
