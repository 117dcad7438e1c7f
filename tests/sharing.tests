// A channel with several readers.
import kahn { Buffers, Channel, LayoutError, NoReaders, Outcome, Stage }
import tasks
import ./helpers { Broken, ReportList, Reports, Rig, Role, buffers_for_any_rig, growth, numbers }

with Reports = ReportList {}, Buffers = buffers_for_any_rig()

// Reads the samples from `first` to `last` one by one.
fn Rig.read_each(self, edit stage: Stage, first: Int, last: Int) {
  for n in first..=last {
    // Inside the `expect`, a stop would fail the test.
    sample = stage.read(@samples)
    expect sample == n
  }
}

fn send_revolution(rig: Rig, counts: [Channel<Int>], length: Size) -> Outcome<Role, ()> {
  rig.run((role, edit stage) => if role is :sensor {
    stage.write_all(rig.samples, numbers(1, length))
    for count in counts { stage.write(count, length) }
  } else if counts.get(Int(role) - 1) is some(count) {
    expect stage.read(count) == length
    rig.read_to_end(edit stage, length)
  })
}

test "three readers share one copy of a revolution, and a rerun grows nothing" {
  var rig = Rig([:a, :b, :c], size: 1, memory_cap: 1_600_024)
  counts = [Role.a, :b, :c].map(role => rig.connect("count {role}", :sensor, role))
  unchanged: List<Text> = ["count a 1: a 0", "count b 1: b 0", "count c 1: c 0"]
  first = send_revolution(rig, counts, 200_000)
  expect growth()[0] == "samples 200000: a 199999, b 0, c 0" and growth()[1..] == unchanged

  rig.network.start_with(first.sizes)
  second = send_revolution(rig, counts, 200_000)
  expect second.sizes == first.sizes and Reports.all() == []
  expect growth()[0] == "samples 200000: a 0, b 0, c 0" and growth()[1..] == unchanged
  expect second.room_added == kahn.current_room_added()
  expect first.room_added["samples"][0] == kahn.Need { reader: "a", items: 199_999 }
}

// Stage b can't start until a has read all 100 samples.
fn run_b_after_a(memory_cap: Size, count_for_c: Size) -> Outcome<Role, ()> {
  var rig = Rig([:a, :b, :c], size: 1, memory_cap)
  done = rig.connect("done", :a, :b)
  rig.run((role, edit stage) => match role {
    :sensor => stage.write_all(rig.samples, numbers(1, 100))
    :a => {
      rig.read_each(edit stage, 1, 100)
      stage.write(done, 0)
    }
    :b => {
      _ = stage.read(done)
      rig.read_to_end(edit stage, 100)
    }
    else => {
      rig.read_each(edit stage, 1, count_for_c)
      next = stage.read(rig.samples)
      expect next is none
    }
  })
}

test "a reader that has read everything waits for the writer, though the channel is full" {
  _ = run_b_after_a(1_048_576, count_for_c: 100)
  expect Reports.all() == []
  expect growth() == ["samples 100: a 0, b 99, c 0", "done 1: b 0"]
}

test "a report may name a channel twice, and a reader outside the circle gets all that was written" {
  outcome = run_b_after_a(408, count_for_c: 50)
  expect Reports.all() == [
    "the memory cap keeps samples from growing: "
      + "sensor is writing samples, b is reading done, a is reading samples",
  ]
  for role in [Role.sensor, :a, :b] { expect outcome.result(role) fails :out_of_memory }
  expect outcome.result(:c) fails :starved
  expect growth() == ["samples 50: a 0, b 49, c 0", "done 1: b 0"]
}

test "a channel grows for one reader, and then for another" {
  var rig = Rig([:a, :b], size: 1)
  for_a = rig.connect("count a", :sensor, :a)
  for_b = rig.connect("count b", :sensor, :b)
  _ = rig.run((role, edit stage) => match role {
    :sensor => {
      for n in 1..=10 { stage.write(rig.samples, n) }
      stage.write(for_a, 10)
      for n in 11..=40 { stage.write(rig.samples, n) }
      stage.write(for_b, 30)
    }
    :a => {
      expect stage.read(for_a) == 10
      rig.read_to_end(edit stage, 40)
    }
    :b => {
      rig.read_each(edit stage, 1, 10)
      expect stage.read(for_b) == 30
      rig.read_each(edit stage, 11, 40)
    }
    else => {}
  })

  expect Reports.all() == []
  expect growth() == ["samples 30: a 9, b 20", "count a 1: a 0", "count b 1: b 0"]
}

test "room that two readers need counts for the first in the list" {
  readers = each([Role.a, :b], [Role.b, :a])
  var rig = Rig(readers, size: 1)
  counts = [Role.a, :b].map(role => rig.connect("count {role}", :sensor, role))
  _ = send_revolution(rig, counts, 100)
  expect Reports.all() == []
  expect growth()
    == ["samples 100: {readers[0]} 99, {readers[1]} 0", "count a 1: a 0", "count b 1: b 0"]
}

type AfterPause = ends | reads | breaks

test "a circle closes when the reader that the writer waited for ends, reads or fails" {
  next = each(AfterPause.all)
  var rig = Rig([:a, :b], size: 1)
  count = rig.connect("count", :sensor, :b)
  _ = rig.run((role, edit stage) => match role {
    :sensor => {
      stage.write_all(rig.samples, numbers(1, 10))
      stage.write(count, 10)
    }
    :a => {
      expect tasks.sleep(1h) == :woke
      expect growth() == ["samples 1: a 0, b 0", "count 1: b 0"]
      if next is :reads { rig.read_each(edit stage, 1, 10) }
      if next is :breaks { fail Broken { role } }
    }
    :b => {
      expect stage.read(count) == 10
      rig.read_to_end(edit stage, 10)
    }
    else => {}
  }) catch Broken(_) {
    expect next is :breaks
  }

  expect Reports.all() == if next is :breaks { ["stage a failed"] } else { [] }
  expect growth() == ["samples 10: a 0, b 9", "count 1: b 0"]
}

test "readers that are deadlocked hold nothing back from the others" {
  var rig = Rig([:a, :b, :c], size: 1)
  there = rig.connect("there", :a, :b)
  back = rig.connect("back", :b, :a)
  _ = rig.run((role, edit stage) => match role {
    :sensor => stage.write_all(rig.samples, numbers(1, 1000))
    :a => _ = stage.read(back)
    :b => _ = stage.read(there)
    else => rig.read_to_end(edit stage, 1000)
  })

  expect Reports.all() == ["deadlock: a is reading back, b is reading there"]
  expect growth() == ["samples 1: a 0, b 0, c 0", "there 1: b 0", "back 1: a 0"]
}

test "a reader is starved only when it has itself read all that was written" {
  rig = Rig([:a, :b], size: 8)
  expect rig.run((role, edit stage) => match role {
    :sensor => {
      stage.write_all(rig.samples, numbers(1, 5))
      fail Broken { role }
    }
    :a => expect stage.read_many(rig.samples, 5) == numbers(1, 5)
    :b => {
      rig.read_each(edit stage, 1, 5)
      expect stage.read(rig.samples) fails :starved
    }
    else => {}
  }) fails Broken { role: :sensor }

  expect Reports.all() == ["stage sensor failed"]
  expect growth() == ["samples 8: a 0, b 0"]
}

test "a writer can be among its channel's readers, and refused lists use up nothing" {
  var network = helpers.unconnected_network(memory_cap: each(80, 1_048_576))
  expect network.connect_many<Int>("samples", :sensor, [], 8, 1) fails NoReaders {
    channel: "samples",
  }

  expect network.connect_many<Int>(
    "samples",
    :sensor,
    [:a, :a],
    8,
    1,
  ) fails LayoutError.duplicate_stage("a")
  expect network.connect_many<Int>(
    "samples",
    :sensor,
    [:a, :stranger],
    8,
    1,
  ) fails LayoutError.unknown_stage("stranger")

  samples = network.connect_many<Int>("samples", :sensor, [:a, :sensor], 8, 1)
  rig = Rig { network, samples }
  _ = rig.run((role, edit stage) => match role {
    :sensor => {
      stage.write_all(samples, numbers(1, 10))
      expect stage.read_many(samples, 10) == numbers(1, 10)
    }
    :a => rig.read_to_end(edit stage, 10)
    else => {}
  })

  expect Reports.all() == []
  expect growth() == ["samples 10: a 0, sensor 9"]
}

test "a circle is broken at once, though an earlier reader made room without the monitor's knowing" {
  a_delay = each(1h, 3h)
  var rig = Rig([:a, :b], size: 1)
  count = rig.connect("count", :sensor, :b)
  _ = rig.run((role, edit stage) => match role {
    :sensor => {
      stage.write(rig.samples, 1)
      expect tasks.sleep(2h) == :woke
      stage.write(rig.samples, 2)
      stage.write(count, 2)
    }
    // It reads before the sensor blocks or after, and never blocks itself.
    :a => {
      expect tasks.sleep(a_delay) == :woke
      rig.read_each(edit stage, 1, 1)
      expect tasks.sleep(5h) == :woke
      expect growth() == ["samples 2: a 0, b 1", "count 1: b 0"]
    }
    :b => {
      expect stage.read(count) == 2
      rig.read_to_end(edit stage, 2)
    }
    else => {}
  })
}

test "what a reader does to its copy of an item changes nobody else's" {
  var network = helpers.unconnected_network(memory_cap: 800)
  samples = network.connect_many<List<Int>>("samples", :sensor, [:a, :b], 8, size: 4)
  done = network.connect<Int>("done", :a, :b, 8, size: 4)
  _ = with Buffers = network.buffers<List<Int>>() {
    simulate(
      () => network.run(
        trouble => fail trouble,
        (role, edit stage) => match role {
          :sensor => stage.write(samples, [1, 2])
          :a => {
            var window = stage.look(samples, 1)
            window[0][0] = 9
            var item = stage.read(samples) else panic("the sensor sends an item")
            expect item == [1, 2]
            item[0] = 8
            expect window[0] == [9, 2] and item == [8, 2]
          }
          :b => {
            expect stage.read(done) is none
            expect stage.read(samples) is some([1, 2])
          }
          else => {}
        },
      )
    )
  }
}
