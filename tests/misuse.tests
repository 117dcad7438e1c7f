// A caller's mistakes, each of which has to panic rather than mix up items or hang.
import kahn { Buffers, Channel, Network, Stage }
import runtime
import sim
import tasks
import ./helpers

type Role = source | sink | bystander

// Each call, and the stage that may make it on a channel from the source to the sink.
table Call  | owner: Role {
  read      | :sink
  read_many | :sink
  look      | :sink
  write     | :source
  write_all | :source
}

// Returns the message that `misuse` panics with, or none if it returns.
fn panic_of<E: Copy>(misuse: concurrent fn() fails E) -> Text? fails E {
  sim.allow_panics(1)
  tasks.isolated(misuse) catch tasks.StopReport(_) { return runtime.last_stop()?.message }
  none
}

fn make_call(edit stage: Stage, call: Call, channel: Channel<Int>) {
  match call {
    :read => _ = stage.read(channel)
    :read_many => _ = stage.read_many(channel, 2)
    :look => _ = stage.look(channel, 1)
    :write => stage.write(channel, 1)
    :write_all => stage.write_all(channel, [1, 2])
  }
}

// Runs a network in which one stage makes one call, and the others do nothing.
fn run_one_call(network: Network<Role>, caller: Role, call: Call, channel: Channel<Int>) {
  _ = network.run(
    trouble => fail trouble,
    (role, edit stage) => if role == caller { make_call(edit stage, call, channel) },
  )
}

test "only a channel's writer can write to it, and only its reader can read it" {
  caller = each(Role.all)
  call = each(Call.all)
  var network = Network.new(Role.all, memory_cap: 8000)
  numbers = network.connect<Int>("numbers", :source, :sink, 8)

  // Every stage has an end of each kind, though not of that channel.
  for role in Role.all { _ = network.connect<Int>("{role}", role, role, 8) }

  message = panic_of(() => with Buffers = network.buffers<Int>() {
    run_one_call(network, caller, call, numbers)
  })

  if caller == call.owner {
    expect message is none
  } else {
    expect message == "a stage used an end of a channel that isn't its own"
  }
}

test "a stage that isn't among a channel's several readers can't read it" {
  caller = each(Role.all)
  call = each(Call.read, Call.read_many, Call.look)
  var network = Network.new(Role.all, memory_cap: 8000)
  numbers = network.connect_many<Int>("numbers", :source, [:sink, :bystander], 8)
  message = panic_of(() => with Buffers = network.buffers<Int>() {
    run_one_call(network, caller, call, numbers)
  })

  if caller is :source {
    expect message == "a stage used an end of a channel that isn't its own"
  } else {
    expect message is none
  }
}

test "a channel of another network is refused, even if the two were declared alike" {
  call = each(Call.all)
  var network = Network.new(Role.all, 8000), other = Network.new(Role.all, 8000)
  _ = network.connect<Int>("numbers", :source, :sink, 8)
  alike = other.connect<Int>("numbers", :source, :sink, 8)
  extra = other.connect<Int>("extra", :source, :sink, 8)
  foreign = each(alike, extra)
  message = panic_of(() => with Buffers = other.buffers<Int>() {
    run_one_call(network, call.owner, call, foreign)
  })

  expect message == "a stage used a channel of another network"
}

test "a read of another network's channel panics, and doesn't spin, if its items' type differs" {
  var network = Network.new(Role.all, 8000), other = Network.new(Role.all, 8000)
  numbers = network.connect<Int>("numbers", :source, :sink, 8)
  foreign = other.connect<F64>("numbers", :source, :sink, 8)
  message = panic_of(() => with Buffers = network.buffers<Int>(), Buffers = other.buffers<F64>() {
    _ = network.run(
      trouble => fail trouble,
      (role, edit stage) => match role {
        :source => stage.write_all(numbers, [1, 2, 3])
        :sink => _ = stage.read_many(foreign, 3)
        :bystander => {}
      },
    )
  })

  expect message == "a stage used a channel of another network"
}

test "a copy of a network shares the channels from before it was made, and no later ones" {
  call = each(Call.all)
  var original = Network.new(Role.all, 8000)
  earlier = original.connect<Int>("earlier", :source, :sink, 8)
  var network = copy original
  later = original.connect<Int>("later", :source, :sink, 8)
  _ = network.connect<Int>("later", :source, :sink, 8)

  with Buffers = network.buffers<Int>() { run_one_call(network, call.owner, call, earlier) }
  message = panic_of(() => with Buffers = network.buffers<Int>() {
    run_one_call(network, call.owner, call, later)
  })

  expect message == "a stage used a channel of another network"
}

test "buffers can't serve a channel that was connected after they were made" {
  call = each(Call.all)
  message = panic_of(() => {
    var network = Network.new(Role.all, memory_cap: 8000)
    _ = network.connect<Int>("early", :source, :sink, 8)
    with Buffers = network.buffers<Int>() {
      late = network.connect<Int>("late", :source, :sink, 8)
      run_one_call(network, call.owner, call, late)
    }
  })

  expect message == "the buffers were made before this channel was connected"
}

fn call_with_own_buffers(
  network: Network<Role>,
  edit stage: Stage,
  call: Call,
  channel: Channel<Int>,
) {
  with Buffers = network.buffers<Int>() { make_call(edit stage, call, channel) }
}

test "a channel whose stages have separate buffers panics, and doesn't hang" {
  calls = [each(Call.read, Call.read_many, Call.look), Call.write]
  var network = Network.new(Role.all, memory_cap: 8000)
  numbers = network.connect<Int>("numbers", :source, :sink, 8)
  message = panic_of(() => {
    _ = network.run(
      trouble => fail trouble,
      (role, edit stage) => for call in calls {
        if role == call.owner { call_with_own_buffers(network, edit stage, call, numbers) }
      },
    )
  })

  expect message == "a channel was given two buffers, so provide Buffers outside the run"
}

test "only a stage of the network has a result" {
  network = helpers.unconnected_network(memory_cap: 800)
  outcome = network.run(trouble => fail trouble, (_, _) => 7)
  expect outcome.result(:a) == 7
  expect panic_of(() => { _ = outcome.result(:stranger) }) == "the network has no such stage"
}
