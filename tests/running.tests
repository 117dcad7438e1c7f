import kahn { Buffers, Network }
import tasks

type Role = source | sink

test "items arrive in order through a channel that's smaller than a block" {
  var network = Network.new(Role.all, memory_cap: 800)
  numbers = network.connect<Int>("numbers", :source, :sink, item_bytes: 8, size: each(1, 3, 100))
  outcome = with Buffers = network.buffers<Int>() {
    simulate(
      () => network.run(
        trouble => fail trouble,
        (role, edit stage) => match role {
          :source => {
            stage.write(numbers, 1)
            stage.write_all(numbers, [])
            stage.write_all(numbers, [2, 3, 4, 5, 6, 7])
          }
          :sink => {
            expect stage.read_many(numbers, 0) == []
            expect stage.read_many(numbers, 4) == [1, 2, 3, 4]
            expect stage.read(numbers) == 5
            expect stage.read_many(numbers, 4) == [6, 7]
            expect stage.read(numbers) is none
          }
        },
      )
    )
  }

  expect outcome.result(:sink) succeeds
}

test "channels can carry different types, and the providers can serve a second run" {
  var network = Network.new(Role.all, memory_cap: 8000)
  counts = network.connect<Int>("counts", :source, :sink, item_bytes: 8)
  words = network.connect<Text>("words", :source, :sink, item_bytes: 40)
  with Buffers = network.buffers<Int>(), Buffers = network.buffers<Text>() {
    for _ in 0..2 {
      outcome = network.run(
        trouble => fail trouble,
        (role, edit stage) => match role {
          :source => {
            stage.write_all(words, ["ebb", "flow", "unread"])
            stage.write(counts, 2)
            Text("")
          }
          :sink => {
            count = stage.read(counts) else panic("the source sends a count")
            stage.read_many(words, count).join(" ")
          }
        },
      )

      expect outcome.result(:sink) == "ebb flow"
    }
  }
}

test "a network with no stages ends at once" {
  expect Network<Int>.new([], 0).run(trouble => fail trouble, (role, _) => role) succeeds
}

test "a writer uses the room that its reader made without the monitor's hearing of it" {
  var network = Network.new(Role.all, memory_cap: 800)
  numbers = network.connect<Int>("numbers", :source, :sink, item_bytes: 8, size: 2)
  done = network.connect<Int>("done", :source, :sink, item_bytes: 8, size: 1)
  outcome = with Buffers = network.buffers<Int>() {
    network.run(
      trouble => fail trouble,
      (role, edit stage) => match role {
        :source => {
          stage.write(numbers, 1)
          _ = tasks.sleep(2s)
          stage.write_all(numbers, [2, 3])
          stage.write(done, 0)
        }
        :sink => {
          _ = tasks.sleep(1s)
          expect stage.read(numbers) == 1
          _ = tasks.sleep(2s)
          expect stage.read(done) == 0
        }
      },
    )
  }

  expect outcome.sizes.get("numbers") == 2
}
