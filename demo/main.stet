// Finds the roughest revolution of a tidal turbine's rotor, in a made-up recording.
//
//     sensor ──── strains ───────────────▶ center ── vibrations ──▶ judge
//        └── samples ──▶ gather ── turns ──┘
//
// `center` subtracts each revolution's mean from its strains, so they have to wait in their channel
// until `gather` has seen the whole revolution. How long that is depends on the tide.
//
// Give it a file's name, and it starts with the sizes in that file, and saves the final ones there.
import io
import json
import kahn { Buffers, Channel, Network, Sizes, Stage }
import math { tau }

type Role = sensor | gather | center | judge

data Sample { strain: F64, ends_turn: Bool }
data Turn { sample_count: Size, mean: F64 }
data Roughest { turn: Int, vibration: F64 }

// The rotor slows as the tide slackens, and something strikes a blade in revolution 23.
fn sense(edit stage: Stage, samples: Channel<Sample>, strains: Channel<F64>) {
  for turn in 1..=40 {
    sample_count = 600 + 15 * turn
    for i in 0..sample_count {
      angle = tau * F64(i) / F64(sample_count)
      ringing = if turn == 23 { 30.0 * (-angle).exp() * (40.0 * angle).sin() } else { 0.0 }
      strain = 500.0 - 5.0 * F64(turn) + 4.0 * (3.0 * angle).sin() + ringing
      stage.write(samples, Sample { strain, ends_turn: i == sample_count - 1 })
      stage.write(strains, strain)
    }
  }
}

fn gather(edit stage: Stage, samples: Channel<Sample>, turns: Channel<Turn>) {
  var sample_count = 0, total = 0.0
  while stage.read(samples) is some(sample) {
    sample_count += 1
    total += sample.strain
    if sample.ends_turn {
      stage.write(turns, Turn { sample_count, mean: total / F64(sample_count) })
      (sample_count, total) = (0, 0.0)
    }
  }
}

// A revolution's vibration is the root mean square of its strains' distances from their mean.
fn center(
  edit stage: Stage,
  turns: Channel<Turn>,
  strains: Channel<F64>,
  vibrations: Channel<F64>,
) {
  while stage.read(turns) is some(turn) {
    var squares = 0.0
    for strain in stage.read_many(strains, turn.sample_count) {
      squares += (strain - turn.mean).powi(2)
    }

    stage.write(vibrations, (squares / F64(turn.sample_count)).sqrt())
  }
}

fn judge(edit stage: Stage, vibrations: Channel<F64>) -> Roughest {
  var turn = 0, roughest = Roughest { turn: 0, vibration: 0.0 }
  while stage.read(vibrations) is some(vibration) {
    turn += 1
    if vibration > roughest.vibration { roughest = Roughest { turn, vibration } }
  }

  roughest
}

fn load_sizes(file: Path) -> Sizes {
  saved = io.read(file) catch io.Error { reason: :missing, .. } { return Map() }
  json.decode<Sizes>(saved)
}

fn main() {
  sizes_file = copy Env.args().first()

  var network = Network.new(Role.all, memory_cap: 64 * 1024)
  samples = network.connect<Sample>("samples", :sensor, :gather, item_bytes: 16)
  strains = network.connect<F64>("strains", :sensor, :center, item_bytes: 8)
  turns = network.connect<Turn>("turns", :gather, :center, item_bytes: 16, size: 1)
  vibrations = network.connect<F64>("vibrations", :center, :judge, item_bytes: 8, size: 1)
  if sizes_file is some(file) { network.start_with(load_sizes("{file}")) }

  outcome = with Buffers = network.buffers<Sample>(),
      Buffers = network.buffers<Turn>(),
      Buffers = network.buffers<F64>() {
    network.run(
      trouble => fail trouble,
      (role, edit stage) => {
        match role {
          :sensor => sense(edit stage, samples, strains)
          :gather => gather(edit stage, samples, turns)
          :center => center(edit stage, turns, strains, vibrations)
          :judge => return some(judge(edit stage, vibrations))
        }

        none
      },
    )
  }

  roughest = outcome.result(:judge) else panic("the judge returns its finding")
  Console.print("revolution {roughest.turn} was the roughest, at {roughest.vibration.to_fixed(2)}")
  for name, size in outcome.sizes { Console.print("{name}: room for {size}") }
  if sizes_file is some(file) { io.save("{file}", json.encode(outcome.sizes)) }
}
