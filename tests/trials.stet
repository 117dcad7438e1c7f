// Runs a random network through the package, and records all that its stages saw.
import kahn { Buffers, Channel, Network, Positive, Stage, Stopped, Trouble }
import ./plans { Growth, History, Pipe, Plan, Step }

// `troubles` is sorted, since separate circles may close in any order.
pub data Trial {
  histories: List<History>,
  troubles: List<Trouble> = [],
  sizes: List<Positive> = [],
  room_added: List<List<Size>> = [],
}

pub fn Trial.growth(self) -> Growth { Growth { sizes: @sizes, room_added: @room_added } }

// What a rerun from this one's sizes should give, which is the same but with no room added.
pub fn Trial.as_rerun(self) -> Trial {
  Trial { ..self, room_added: @room_added.map(needs => needs.map(_ => Size(0))) }
}

locked port Recorder = Trial { set_history, add_trouble, so_far }

fn Trial.set_history(edit self, stage: Size, take history: History) { @histories[stage] = history }

fn Trial.add_trouble(edit self, take trouble: Trouble) {
  @troubles.push(trouble)
  @troubles.sort_by(each => "{each}")
}

fn Trial.so_far(self) -> Trial { self }

data Crashed {}

pub fn run_trial(plan: Plan, sizes: [Positive], memory_cap: Size = Size.largest()) -> Trial {
  var network = Network.new(List.filled_by(plan.programs.size, stage => stage), memory_cap)
  var channels = List<Channel<u32>>()
  for number, pipe in plan.pipes {
    Pipe { writer, readers, item_bytes } = pipe

    // A sole reader is declared in both ways, which have to behave alike.
    channels.push(
      if readers is [reader] and number % 2 == 0 {
        network.connect<u32>("{number}", writer, reader, item_bytes, sizes[number])
      } else {
        network.connect_many<u32>("{number}", writer, readers, item_bytes, sizes[number])
      }
    )
  }

  blank = Trial { histories: List.filled(plan.programs.size, History {}) }
  with Recorder = blank, Buffers = network.buffers<u32>() {
    _ = network.run(
      trouble => Recorder.add_trouble(trouble),
      (number, edit stage) => {
        history = follow(plan.programs[number], edit stage, channels)
        Recorder.set_history(number, history)
        if history.ending == "failed" { fail Crashed {} }
      },
    ) catch Crashed(_) {}

    room_added = kahn.current_room_added().map((_, needs) => needs.map(need => need.items))
    Trial { ..Recorder.so_far(), sizes: kahn.current_sizes().values(), room_added }
  }
}

fn follow(program: [Step], edit stage: Stage, channels: [Channel<u32>]) -> History {
  var history = History { ending: "ended" }
  for number, step in program {
    match step {
      :crash => return History { ..history, ending: "failed" }
      :send(channel, count) =>
        stage.write_all(channels[channel], history.items_to_send(number, count))
      :receive(channel, 1) =>
        history.reads.push(if stage.read(channels[channel]) is some(item) { [item] } else { [] })
      :receive(channel, count) => history.reads.push(stage.read_many(channels[channel], count))
      :look(channel, count) => history.reads.push(stage.look(channels[channel], count))
    } catch Stopped(why) {
      return History { ..history, ending: why.name }
    }
  }

  history
}
