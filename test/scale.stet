// Checks that a call doesn't take longer for the network's having many other channels.
import kahn { Buffers, Network }
import ./timing { check_time }

// Each job should take a small part of a second, so this leaves room for a slow machine.
const time_limit = 5s

fn main() {
  stages = List.filled_by(kahn.max_stages, n => n)
  var network = Network.new(stages, memory_cap: 1 << 30)
  check_time(
    "connecting every pair",
    time_limit,
    () => for writer in stages[2..] {
      for reader in stages[2..] {
        _ = network.connect<Int>("{writer} to {reader}", writer, reader, 8, size: 1)
      }
    },
  )

  stream = network.connect<Int>("stream", 0, 1, 8, size: 1000)
  backlog = network.connect<Int>("backlog", 0, 0, 8, size: 1)
  for (what, output) in [("streaming", stream), ("growing", backlog)] {
    check_time(what, time_limit, () => with Buffers = network.buffers<Int>() {
      _ = network.run(
        trouble => fail trouble,
        (number, edit stage) => match number {
          0 => for n in 0..200_000 { stage.write(output, n) }
          1 => while stage.read(stream) is not none {}
          else => {}
        },
      )
    })
  }

  check_time("restoring the sizes", time_limit, () => network.start_with(kahn.current_sizes()))
}
