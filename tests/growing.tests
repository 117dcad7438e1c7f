import json
import kahn { Buffers, Channel, Network, Outcome, Sizes }
import tasks

type Role = source | sink

// The sink wants the count first, but the source sends it last, so `items` has to hold all ten.
data CountLast { network: Network<Role>, items: Channel<Int>, count: Channel<Int> }

fn CountLast.new(memory_cap: Size) -> CountLast {
  var network = Network.new(Role.all, memory_cap)
  items = network.connect<Int>("items", :source, :sink, item_bytes: 8, size: 1)
  count = network.connect<Int>("count", :source, :sink, item_bytes: 8, size: 1)
  CountLast { network, items, count }
}

fn CountLast.run(self) -> Outcome<Role, Int> {
  with Buffers = @network.buffers<Int>() {
    @network.run(
      trouble => fail trouble,
      (role, edit stage) => match role {
        :source => {
          stage.write_all(@items, List.filled_by(10, n => n + 1))
          stage.write(@count, 10)
          0
        }
        :sink => {
          count = stage.read(@count) else panic("the source sends a count")
          stage.read_many(@items, count).sum()
        }
      },
    )
  }
}

fn sizes(items: kahn.Positive, count: kahn.Positive) -> Sizes {
  Map.of_pairs([("items", items), ("count", count)])
}

test "the channel responsible grows to just what's needed, under a cap with no byte to spare" {
  plan = CountLast(88)
  outcome = simulate(() => plan.run())
  expect outcome.result(:sink) == 55 and outcome.sizes == sizes(10, 1)
  expect outcome.room_added["items"] == [kahn.Need { reader: "sink", items: 9 }]
}

test "a cap that's one byte short is reported as that, and not as a deadlock" {
  plan = CountLast(87)
  expect simulate(() => plan.run()) fails kahn.Trouble.out_of_memory(_, "items")
  expect kahn.current_sizes() == sizes(9, 1)
  expect kahn.current_room_added()["items"] == [kahn.Need { reader: "sink", items: 8 }]
}

test "a slow reader makes nothing grow" {
  plan = CountLast(8000)
  outcome = with Buffers = plan.network.buffers<Int>() {
    plan.network.run(
      trouble => fail trouble,
      (role, edit stage) => match role {
        :source => stage.write_all(plan.items, List.filled(20, 0))
        :sink => while stage.read(plan.items) is not none { expect tasks.sleep(1h) == :woke }
      },
    )
  }

  expect outcome.sizes == sizes(1, 1)
}

test "the sizes can be read while the run is still going" {
  plan = CountLast(800)
  outcome = with Buffers = plan.network.buffers<Int>() {
    plan.network.run(
      trouble => fail trouble,
      (role, edit stage) => {
        match role {
          :source => stage.write_all(plan.items, [1, 2, 3])
          :sink => _ = stage.read(plan.count)
        }

        kahn.current_sizes()
      },
    )
  }

  expect outcome.result(:source) == sizes(3, 1)
}

test "sizes can be saved, and the next run starts with them" {
  expect json.encode(CountLast(800).run().sizes) == `{"items":10,"count":1}`

  var plan = CountLast(800)
  plan.network.start_with(json.decode<Sizes>(`{"items":12,"since removed":7}`))
  expect plan.run().sizes == sizes(12, 1)
}

test "a large saved size can use up a cap that a small one fits in" {
  var plan = CountLast(88)
  expect plan.run().sizes == sizes(10, 1)

  plan.network.start_with(sizes(1, 2))
  expect plan.run() fails kahn.Trouble.out_of_memory(_, "items")
}

test "saved sizes that are zero or over the cap are refused" {
  expect json.try_decode<Sizes>(`{"items":0}`) is none

  var plan = CountLast(800)
  expect plan.network.start_with(sizes(each(100, Int.max_value()), 1)) fails :over_memory_cap(800)
  expect plan.run().sizes == sizes(10, 1)
}
