// Looking at a channel's next items without taking them.
import kahn { Buffers, Channel, Positive, Stage }
import tasks
import ./helpers { Broken, ReportList, Reports, Rig, Role, buffers_for_any_rig, growth, numbers }

with Reports = ReportList {}, Buffers = buffers_for_any_rig()

fn Rig.write_each(self, edit stage: Stage, count: Size) {
  for n in 1..=count { stage.write(@samples, n) }
}

test "windows overlap, and come up short only at the end of the stream" {
  rig = Rig([:a], size: 4)
  _ = rig.run((role, edit stage) => match role {
    :sensor => rig.write_each(edit stage, 10)
    :a => {
      for first in [1, 3, 5, 7] {
        expect stage.look(rig.samples, 4) == numbers(first, first + 3)
        expect stage.read_many(rig.samples, 2) == [first, first + 1]
      }

      expect stage.look(rig.samples, 4) == [9, 10]
      expect stage.read_many(rig.samples, 4) == [9, 10]
      expect stage.look(rig.samples, 4) == []
    }
    else => {}
  })

  expect Reports.all() == [] and growth() == ["samples 4: a 0"]
}

test "a look at nothing doesn't wait, and each look begins at the same item" {
  var rig = Rig([:a], size: 4)
  go = rig.connect("go", :a, :sensor, size: 4)
  _ = rig.run((role, edit stage) => match role {
    :sensor => {
      expect stage.read(go) == 0
      rig.write_each(edit stage, 3)
    }
    :a => {
      expect stage.look(rig.samples, 0) == []
      stage.write(go, 0)
      for _ in 0..2 { expect stage.look(rig.samples, 3) == [1, 2, 3] }
      expect stage.look(rig.samples, 2) == [1, 2]
      expect stage.read(rig.samples) == 1
    }
    else => {}
  })

  expect Reports.all() == []
}

test "one reader takes overlapping windows while another reads one by one" {
  rig = Rig([:a, :b], size: 2048)
  _ = rig.network.run(
    trouble => fail trouble,
    (role, edit stage) => match role {
      :sensor => for block in numbers(1, 200_000).chunks(500) {
        stage.write_all(rig.samples, block)
      }
      :a => {
        for window in 0..778 {
          first = 1 + 256 * window
          expect stage.look(rig.samples, 1024) == numbers(first, first + 1023)
          expect stage.read_many(rig.samples, 256) == numbers(first, first + 255)
        }

        expect stage.look(rig.samples, 1024) == numbers(199_169, 200_000)
      }
      :b => {
        for n in 1..=200_000 { expect stage.read(rig.samples) == n }
        expect stage.read(rig.samples) is none
      }
      else => {}
    },
  )

  expect growth() == ["samples 2048: a 0, b 0"]
}

test "items that have been looked at still take up their room" {
  var rig = Rig([:a], size: 4)
  counts = rig.connect("counts", :sensor, :a, size: 1)
  _ = rig.run((role, edit stage) => match role {
    :sensor => {
      rig.write_each(edit stage, 6)
      stage.write(counts, 6)
    }
    :a => {
      expect stage.look(rig.samples, 4) == numbers(1, 4)
      expect stage.read(counts) == 6
      expect stage.read_many(rig.samples, 6) == numbers(1, 6)
    }
    else => {}
  })

  expect Reports.all() == [] and growth() == ["samples 6: a 2", "counts 1: a 0"]
}

test "a look past what a failed writer wrote is starved, and its stage stays stopped" {
  rig = Rig([:a, :b], size: 8)
  expect rig.run((role, edit stage) => match role {
    :sensor => {
      rig.write_each(edit stage, 5)
      fail Broken { role }
    }
    :a => {
      expect stage.look(rig.samples, 5) == numbers(1, 5)
      expect stage.read_many(rig.samples, 5) == numbers(1, 5)
    }
    :b => for count in [6, 5, 0] { expect stage.look(rig.samples, count) fails :starved }
    else => {}
  }) fails Broken { role: :sensor }

  expect Reports.all() == ["stage sensor failed"]
}

test "a stage that's waiting in a look is reading, even if some of its items have come" {
  sent = each(0, 1)
  var rig = Rig([:a], size: 4)
  there = rig.connect("there", :a, :b, size: 4)
  back = rig.connect("back", :b, :a, size: 4)
  _ = rig.run((role, edit stage) => match role {
    :sensor => {}
    :a => expect stage.look(back, 2) fails :deadlocked
    :b => {
      stage.write_all(back, numbers(1, sent))
      expect stage.read(there) fails :deadlocked
    }
    else => {}
  })

  expect Reports.all() == ["deadlock: a is reading back, b is reading there"]
}

test "a channel grows to hold a look, however far past the end of the stream that goes" {
  (count, last) = each((10, 10), (21, 20), (Int(Size.largest()), 20))
  rig = Rig([:a], size: 4)
  _ = rig.run((role, edit stage) => match role {
    :sensor => rig.write_each(edit stage, 20)
    :a => {
      expect stage.look(rig.samples, count) == numbers(1, last)
      expect stage.read_many(rig.samples, 21) == numbers(1, 20)
    }
    else => {}
  })

  expect Reports.all() == [] and growth() == ["samples {last}: a {last - 4}"]
}

test "a look that the cap can't hold is out of memory, and isn't called a deadlock" {
  rig = Rig([:a], size: 4, memory_cap: 72)
  _ = rig.run((role, edit stage) => match role {
    :sensor => rig.write_each(edit stage, 20)
    :a => {
      expect stage.look(rig.samples, 9) == numbers(1, 9)
      expect stage.look(rig.samples, 10) fails :out_of_memory
    }
    else => {}
  })

  expect Reports.all() == [
    "the memory cap keeps samples from growing: sensor is writing samples, a is reading samples",
  ]
}

// Takes windows of 1,100 that move on by 275. Returns how many were full, and the last one's items.
fn take_windows(edit stage: Stage, input: Channel<Int>, output: Channel<Int>?) -> (Int, List<Int>) {
  var full = 0
  loop {
    window = stage.look(input, 1100)
    if window.size < 1100 { return (full, window) }
    expect window == numbers(275 * full + 1, 275 * full + 1100)
    full += 1

    hop = stage.read_many(input, 275)
    if output is some(channel) { stage.write_all(channel, hop) }
  }
}

fn run_windows_in_line(size: Positive, memory_cap: Size) {
  var rig = Rig([:a], size, memory_cap)
  passed = rig.connect("passed", :a, :b, size)
  _ = rig.run((role, edit stage) => match role {
    :sensor => stage.write_all(rig.samples, numbers(1, 4096))
    :a => {
      windows = take_windows(edit stage, rig.samples, passed)
      expect windows == (11, numbers(3026, 4096))
    }
    :b => {
      windows = take_windows(edit stage, passed, none)
      expect windows == (8, numbers(2201, 3025))
    }
    else => {}
  })
}

test "a cap that holds the windows of two stages in a line suffices" {
  (size, added) = each((64, 1036), (1100, 0))
  run_windows_in_line(size, memory_cap: each(20_000, 17_600))
  expect Reports.all() == []
  expect growth() == ["samples 1100: a {added}", "passed 1100: b {added}"]
}

test "a cap that's a byte short of two windows is out of memory at the second" {
  run_windows_in_line(64, memory_cap: 17_599)
  expect kahn.current_sizes().values() == [1100, 1099]
  expect Reports.all()
    == ["the memory cap keeps passed from growing: a is writing passed, b is reading passed"]
}

test "a channel grows as far as the look of each reader that its writer waits for" {
  (readers, needs) = each(([Role.a, :b], "a 6, b 11"), ([Role.b, :a], "b 17, a 0"))
  rig = Rig(readers, size: 4)
  _ = rig.run((role, edit stage) => match role {
    :sensor => stage.write_all(rig.samples, numbers(1, 100))
    :a | :b => {
      count = if role is :a { 10 } else { 21 }
      expect stage.look(rig.samples, count) == numbers(1, count)
      expect stage.read_many(rig.samples, 100) == numbers(1, 100)
    }
    else => {}
  })

  expect Reports.all() == [] and growth() == ["samples 21: {needs}"]
}

test "a channel grows for a look by no more than the write has left" {
  rig = Rig([:a], size: 4)
  _ = rig.run((role, edit stage) => match role {
    :sensor => stage.write_all(rig.samples, numbers(1, 7))
    :a => expect stage.look(rig.samples, 10) == numbers(1, 7)
    else => {}
  })

  expect Reports.all() == [] and growth() == ["samples 7: a 3"]
}

test "a look at one channel doesn't limit how far another grows" {
  var rig = Rig([:a], size: 4)
  counts = rig.connect("counts", :sensor, :a, size: 4)
  _ = rig.run((role, edit stage) => match role {
    :sensor => {
      stage.write_all(rig.samples, numbers(1, 100))
      stage.write_all(counts, [1, 2])
    }
    :a => {
      expect stage.look(counts, 2) == [1, 2]
      expect stage.read_many(rig.samples, 100) == numbers(1, 100)
    }
    else => {}
  })

  expect Reports.all() == [] and growth() == ["samples 100: a 96", "counts 4: a 0"]
}

test "a look that's held up by a slow reader makes nothing grow" {
  count_for_b = each(0, 6)
  rig = Rig([:a, :b], size: 4)
  _ = rig.run((role, edit stage) => match role {
    :sensor => rig.write_each(edit stage, 6)
    :a => {
      expect stage.read_many(rig.samples, 2) == [1, 2]
      expect stage.look(rig.samples, 4) == numbers(3, 6)
    }
    :b => {
      expect tasks.sleep(1h) == :woke
      expect stage.look(rig.samples, 4) == numbers(1, 4)
      expect stage.read_many(rig.samples, count_for_b) == numbers(1, count_for_b)
    }
    else => {}
  })

  expect Reports.all() == [] and growth() == ["samples 4: a 0, b 0"]
}

test "a circle through a look grows the channel that's being written, and not the one looked at" {
  var rig = Rig([:a], size: 2)
  notes = rig.connect("notes", :sensor, :a, size: 4)
  _ = rig.run((role, edit stage) => match role {
    :sensor => {
      rig.write_each(edit stage, 2)
      stage.write_all(notes, numbers(1, 5))
    }
    :a => expect stage.look(rig.samples, 3) == [1, 2]
    else => {}
  })

  expect Reports.all() == [] and growth() == ["samples 2: a 0", "notes 5: a 1"]
}
