// Checks that a call doesn't take longer for the network's having many other channels.
import kahn { Network }

// Each job should take a small part of a second, so this leaves room for a slow machine.
const time_limit = 5s

data TooSlow { what: Text, time: Duration }

fn check_time<E>(what: Str, job: fn() fails E) fails E | TooSlow {
  start = Clock.monotonic()
  job()
  time = Clock.monotonic() - start
  if time > time_limit { fail TooSlow { what, time } }
}

fn main() {
  stages = List.filled_by(kahn.max_stages, n => n)
  var network = Network.new(stages, memory_cap: 1 << 30)
  check_time(
    "connecting every pair",
    () => for writer in stages[2..] {
      for reader in stages[2..] {
        _ = network.connect<Int>("{writer} to {reader}", writer, reader, 8, size: 1)
      }
    },
  )
}
