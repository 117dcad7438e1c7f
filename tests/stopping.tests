import kahn { Blocked, Buffers, Canceled, Channel, Network, Stopped, Trouble }
import tasks

type Role = ping | pong | sensor | logger

// Ping and pong talk to each other. The sensor writes to ping, and pong writes to the logger.
data Rig {
  network: Network<Role>,
  there: Channel<Int>,
  back: Channel<Int>,
  samples: Channel<Int>,
  lines: Channel<Int>,
}

fn Rig.new() -> Rig {
  var network = Network.new(Role.all, memory_cap: 800)
  there = network.connect<Int>("there", :ping, :pong, 8, size: 1)
  back = network.connect<Int>("back", :pong, :ping, 8, size: 1)
  samples = network.connect<Int>("samples", :sensor, :ping, 8, size: 1)
  lines = network.connect<Int>("lines", :pong, :logger, 8, size: 1)
  Rig { network, there, back, samples, lines }
}

locked port Reports = ReportList { add, all }
type ReportList { troubles: List<Trouble> = [] }
fn ReportList.add(edit self, take trouble: Trouble) { @troubles.push(trouble) }
fn ReportList.all(self) -> List<Trouble> { @troubles }

data Broken { role: Role }

with Reports = ReportList {}

test "a circle of readers is reported while another stage is still running" {
  rig = Rig()
  outcome = with Buffers = rig.network.buffers<Int>() {
    simulate(
      () => rig.network.run(
        trouble => Reports.add(trouble),
        (role, edit stage) => match role {
          :ping => _ = stage.read(rig.back)
          :pong => _ = stage.read(rig.there)
          // This can't end until the report has come. It then writes far more than its channel
          // holds.
          :sensor => {
            while Reports.all().is_empty() { expect tasks.sleep(1ms) == :woke }
            stage.write_all(rig.samples, List.filled(500, 0))
          }
          :logger => _ = stage.read(rig.lines)
        },
      )
    )
  }

  circle: List<Blocked> = [
    Blocked { stage: "ping", action: :reading, channel: "back" },
    Blocked { stage: "pong", action: :reading, channel: "there" },
  ]

  expect Reports.all() == [Trouble.deadlock(circle)]
  expect outcome.result(:ping) fails :deadlocked
  expect outcome.result(:logger) fails :starved
  expect outcome.result(:sensor) succeeds
  expect outcome.sizes.all((_, size) => size == 1)
}

test "a stage that catches its stop can't write more, or pass for finished" {
  rig = Rig()
  outcome = with Buffers = rig.network.buffers<Int>() {
    simulate(
      () => rig.network.run(
        _ => {},
        (role, edit stage) => match role {
          :ping => _ = stage.read(rig.back)
          :pong => {
            stage.write(rig.lines, 1)
            expect stage.read(rig.there) fails :deadlocked
            expect stage.write(rig.lines, 2) fails :deadlocked
          }
          :sensor => {}
          :logger => {
            expect stage.read(rig.lines) == 1
            expect stage.read(rig.lines) fails :starved
          }
        },
      )
    )
  }

  expect outcome.result(:pong) fails :deadlocked
}

test "a run fails as its first stage did, even if a later one failed sooner" {
  rig = Rig()
  expect rig.network.run(
    trouble => Reports.add(trouble),
    (role, _) => {
      if role is :pong { _ = tasks.sleep(1s) }
      if role is :pong | :logger { fail Broken { role } }
    },
  ) fails Broken { role: :pong }

  expect Reports.all() == [Trouble.stage_failed("logger"), :stage_failed("pong")]
}

test "failing on trouble ends a stage that would write forever, and the cause is passed on" {
  rig = Rig()
  with Buffers = rig.network.buffers<Int>() {
    expect simulate(
      () => rig.network.run(
        trouble => fail trouble,
        (role, edit stage) => match role {
          :sensor => loop {
            stage.write(rig.samples, 0)
            _ = tasks.sleep(1ms)
          }
          :logger => fail Broken { role }
          :ping | :pong => {}
        },
      )
    ) fails Broken { role: :logger }
  }
}

test "a source that returns because of a deadline doesn't look like the end of its stream" {
  rig = Rig()
  with Buffers = rig.network.buffers<Int>() {
    expect simulate(
      () => tasks.limit_waits(
        1s,
        () => rig.network.run(
          _ => {},
          (role, edit stage) => match role {
            :sensor => _ = tasks.sleep(1h)
            :ping => expect stage.read(rig.samples) fails Stopped(_)
            :pong | :logger => {}
          },
        ),
      )
    ) fails Canceled {}
  }
}

test "a stage can't use a time limit to see whether a channel is empty" {
  rig = Rig()
  with Buffers = rig.network.buffers<Int>() {
    expect rig.network.run(
      _ => {},
      (role, edit stage) => match role {
        :sensor => _ = tasks.sleep(1h)
        :ping => {
          expect tasks.limit_waits(1ms, () => stage.read(rig.samples)) fails :canceled
          expect stage.write(rig.there, 0) fails :canceled
        }
        :pong | :logger => {}
      },
    ) fails Canceled {}
  }
}

test "a stream that a time limit cut short doesn't look ended to a reader that isn't canceled yet" {
  rig = Rig()
  with Buffers = rig.network.buffers<Int>() {
    expect rig.network.run(
      _ => {},
      (role, edit stage) => match role {
        :sensor => _ = tasks.sleep(1h)
        :ping => {
          stage.write(rig.there, 1)
          expect tasks.limit_waits(1ms, () => stage.read(rig.samples)) fails :canceled
          _ = tasks.sleep(1s)
        }
        :pong => {
          expect stage.read(rig.there) == 1
          expect stage.read(rig.there) fails :starved
        }
        :logger => {}
      },
    ) fails Canceled {}
  }
}

test "a run fails as its first stage did, even if a later one failed after it" {
  rig = Rig()
  expect rig.network.run(
    _ => {},
    (role, _) => {
      if role is :logger { _ = tasks.sleep(1s) }
      if role is :pong | :logger { fail Broken { role } }
    },
  ) fails Broken { role: :pong }
}

test "a failure that follows the cancel doesn't hide the one that caused it" {
  rig = Rig()
  expect rig.network.run(
    trouble => fail trouble,
    (role, _) => {
      if role is :ping { _ = tasks.sleep(1h) }
      if role is :ping | :logger { fail Broken { role } }
    },
  ) fails Broken { role: :logger }
}

// The stages fail a second apart, while the first report is still being handled.
fn fail_in_turn(rig: Rig, should_give_up: Bool) {
  _ = rig.network.run(
    trouble => {
      Reports.add(trouble)
      _ = tasks.sleep(1m)
      if should_give_up { fail trouble }
    },
    (role, _) => {
      _ = tasks.sleep(1s * Int(role))
      if role is not :logger { fail Broken { role } }
    },
  )
}

test "a slow handler gets every report, in order, though the stages have all ended" {
  expect fail_in_turn(Rig(), should_give_up: false) fails Broken { role: :ping }
  expect Reports.all()
    == [Trouble.stage_failed("ping"), :stage_failed("pong"), :stage_failed("sensor")]
}

test "a run doesn't get the reports that an earlier one left" {
  rig = Rig()
  expect fail_in_turn(rig, should_give_up: true) fails Broken { role: :ping }
  _ = rig.network.run(trouble => Reports.add(trouble), (_, _) => {})
  expect Reports.all() == [Trouble.stage_failed("ping")]
}

test "a stage that fails while it cleans up after a deadlock fails the run" {
  rig = Rig()
  with Buffers = rig.network.buffers<Int>() {
    expect rig.network.run(
      _ => {},
      (role, edit stage) => match role {
        :ping => _ = stage.read(rig.back)
        :pong => {
          expect stage.read(rig.there) fails :deadlocked
          fail Broken { role }
        }
        :sensor | :logger => {}
      },
    ) fails Broken { role: :pong }
  }
}

test "a run fails as a stage's helper task did, though that interrupted the stage's read" {
  rig = Rig()
  with Buffers = rig.network.buffers<Int>() {
    expect rig.network.run(
      _ => {},
      (role, edit stage) => match role {
        :ping => _ = tasks.all(
          () => stage.read(rig.samples),
          () => if tasks.sleep(1s) is :woke { fail Broken { role } },
        )
        :sensor => _ = tasks.sleep(1h)
        :pong | :logger => {}
      },
    ) fails Broken { role: :ping }
  }
}

test "a stop that isn't the stage's own, as from an earlier run's result, is a failure" {
  expect Rig().network.run(
    trouble => Reports.add(trouble),
    (role, _) => if role is :pong { fail Stopped.starved },
  ) fails Stopped.starved

  expect Reports.all() == [Trouble.stage_failed("pong")]
}

test "a starved reader gets each whole block, but not a part of one" {
  rig = Rig()
  with Buffers = rig.network.buffers<Int>() {
    expect simulate(
      () => rig.network.run(
        _ => {},
        (role, edit stage) => match role {
          :sensor => {
            stage.write_all(rig.samples, [1, 2, 3])
            fail Broken { role }
          }
          :ping => {
            expect stage.read_many(rig.samples, 2) == [1, 2]
            expect stage.read_many(rig.samples, 2) fails :starved
          }
          :pong | :logger => {}
        },
      )
    ) fails Broken { role: :sensor }
  }
}
