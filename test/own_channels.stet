// Checks that no kind of read, look or write slows down in step with its own stage's channels.
import kahn { Buffers, Channel, Network, Positive }
import ./timing { check_slowdown }

const rounds = 10_000

// Whether the writes always have room, often block, or make the channel grow.
type Flow = free | blocking | growing

// Stage 0 writes every channel, and the others read them. They use each once, and are then timed on
// the middle one. Returns the sum of their times.
fn time_calls(flow: Flow, reader_count: Positive, channel_count: Positive) -> Duration {
  stages = List.filled_by(1 + reader_count, n => n)
  size = if flow is :free { 4 * rounds } else { 16 }
  var network = Network.new(stages, memory_cap: Size.largest())
  var channels = List<Channel<Int>>()
  for n in 0..channel_count {
    channels.push(network.connect_many<Int>("{n}", 0, stages[1..], 8, size))
  }

  busy = channels[channel_count / 2]
  outcome = with Buffers = network.buffers<Int>() {
    network.run(
      trouble => fail trouble,
      (n, edit stage) => {
        for channel in channels {
          if n == 0 { stage.write(channel, 0) } else { _ = stage.read(channel) }
        }

        start = Clock.monotonic()

        // Nothing more comes on this channel, so the read lasts until the writer has ended.
        if n > 0 and flow is :growing { _ = stage.read(channels[0]) }
        for _ in 0..rounds {
          if n == 0 {
            stage.write(busy, 1)
            stage.write_all(busy, [2, 3])
          } else {
            _ = stage.read(busy)
            _ = stage.look(busy, 1)
            _ = stage.read_many(busy, 2)
          }
        }

        Clock.monotonic() - start
      },
    )
  }

  var total = 0s
  for n in stages { total += outcome.result(n) }
  total
}

fn main() {
  for flow in Flow.all {
    for reader_count in 1..=2 {
      // A call that went through the channels would be tens or hundreds of times slower, so the
      // bound can be loose.
      check_slowdown(
        "{flow} to {reader_count}",
        few: 2,
        many: 40_000,
        max_ratio: 10,
        channel_count => time_calls(flow, reader_count, channel_count),
      )
    }
  }
}
