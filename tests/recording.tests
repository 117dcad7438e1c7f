// A source that records for a set time, to a channel that always has room.
import kahn { Buffers, Canceled, Channel, Network }
import tasks

type Role = sensor | a

fn plan() -> (Network<Role>, Channel<Int>) {
  var network = Network.new(Role.all, memory_cap: 1 << 30)
  samples = network.connect<Int>("samples", :sensor, :a, item_bytes: 8)
  (network, samples)
}

test "a write after its stage's own time limit cancels the run, though it needn't wait" {
  (network, samples) = plan()
  with Buffers = network.buffers<Int>() {
    expect simulate(
      () => network.run(
        _ => {},
        (role, edit stage) => match role {
          :sensor => _ = tasks.within(20ms, () => {
            _ = tasks.sleep(1s)
            stage.write(samples, 1)
          })
          :a => while stage.read(samples) is not none {}
        },
      )
    ) fails Canceled {}
  }
}

test "a source that watches the clock, as README.md shows, ends its stream" {
  (network, samples) = plan()
  outcome = with Buffers = network.buffers<Int>() {
    simulate(
      () => network.run(
        _ => {},
        (role, edit stage) => {
          var items = List<Int>()
          match role {
            :sensor => {
              start = Clock.monotonic()
              while Clock.monotonic() - start < 20ms and tasks.sleep(1ms) is :woke {
                stage.write(samples, items.size)
                items.push(items.size)
              }
            }
            :a => while stage.read(samples) is some(item) { items.push(item) }
          }

          items
        },
      )
    )
  }

  expect 1 <= outcome.result(:sensor).size <= 20
  expect outcome.result(:a) == outcome.result(:sensor)
}
