// Deadlines on a whole run, and a stage's own time limits.
import kahn { Buffers, Canceled, Stopped }
import tasks
import ./helpers { ReportList, Reports, Rig, buffers_for_any_rig }

with Reports = ReportList {}, Buffers = buffers_for_any_rig()

test "a source that returns because of a deadline doesn't look like the end of its stream" {
  rig = Rig([:a], size: 1)
  expect simulate(
    () => tasks.limit_waits(
      1s,
      () => rig.network.run(
        _ => {},
        (role, edit stage) => match role {
          :sensor => _ = tasks.sleep(1h)
          :a => expect stage.read(rig.samples) fails Stopped(_)
          else => {}
        },
      ),
    )
  ) fails Canceled {}
}

test "a stage can't use a time limit to see whether a channel is empty" {
  var rig = Rig([:a], size: 1)
  there = rig.connect("there", :a, :b)
  expect rig.network.run(
    _ => {},
    (role, edit stage) => match role {
      :sensor => _ = tasks.sleep(1h)
      :a => {
        expect tasks.limit_waits(1ms, () => stage.read(rig.samples)) fails :canceled
        expect stage.write(there, 0) fails :canceled
      }
      else => {}
    },
  ) fails Canceled {}
}

test "a stage can't use a time limit on a look to see how many items have come" {
  rig = Rig([:a], size: 4)
  expect rig.network.run(
    _ => {},
    (role, edit stage) => match role {
      :sensor => {
        stage.write(rig.samples, 1)
        _ = tasks.sleep(1h)
      }
      :a => {
        expect tasks.limit_waits(1s, () => stage.look(rig.samples, 2)) fails :canceled
        expect stage.look(rig.samples, 1) fails :canceled
      }
      else => {}
    },
  ) fails Canceled {}
}

test "a stream that a time limit cut short doesn't look ended to a reader that isn't canceled yet" {
  var rig = Rig([:a], size: 1)
  there = rig.connect("there", :a, :b)
  expect rig.network.run(
    _ => {},
    (role, edit stage) => match role {
      :sensor => _ = tasks.sleep(1h)
      :a => {
        stage.write(there, 1)
        expect tasks.limit_waits(1ms, () => stage.read(rig.samples)) fails :canceled
        _ = tasks.sleep(1s)
      }
      :b => {
        expect stage.read(there) == 1
        expect stage.read(there) fails :starved
      }
      else => {}
    },
  ) fails Canceled {}
}

test "a write after its stage's own time limit cancels the run, though it needn't wait" {
  rig = Rig([:a], size: 64)
  expect rig.run((role, edit stage) => match role {
    :sensor => _ = tasks.within(20ms, () => {
      _ = tasks.sleep(1s)
      stage.write(rig.samples, 1)
    })
    :a => while stage.read(rig.samples) is not none {}
    else => {}
  }) fails Canceled {}
}

test "a source that watches the clock, as README.md shows, ends its stream" {
  rig = Rig([:a], size: 64)
  outcome = simulate(
    () => rig.network.run(
      _ => {},
      (role, edit stage) => {
        var items = List<Int>()
        match role {
          :sensor => {
            start = Clock.monotonic()
            while Clock.monotonic() - start < 20ms and tasks.sleep(1ms) is :woke {
              stage.write(rig.samples, items.size)
              items.push(items.size)
            }
          }
          :a => while stage.read(rig.samples) is some(item) { items.push(item) }
          else => {}
        }

        items
      },
    )
  )

  expect 1 <= outcome.result(:sensor).size <= 20
  expect outcome.result(:a) == outcome.result(:sensor)
}
