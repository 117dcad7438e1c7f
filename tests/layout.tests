// Declaring a network's stages and channels, and what it refuses.
import kahn { LayoutError, Network }
import ./helpers { Rig, Role }

test "a network refuses stages that it couldn't tell apart, or couldn't start" {
  expect Network.new([1, 2, 1], 100) fails :duplicate_stage("1")
  expect Network.new(List.filled_by(255, n => n), 100) succeeds
  expect Network.new(List.filled_by(256, n => n), 100) fails :too_many_stages
}

test "a channel that's refused leaves the network as it was" {
  var network = Network.new([1, 2], memory_cap: 80)
  _ = network.connect<F64>("a", 1, 2, item_bytes: 8, size: 9)
  expect network.connect<F64>("a", 2, 1, 8, size: 1) fails :duplicate_channel("a")
  expect network.connect<F64>("b", 1, 3, 8, size: 1) fails :unknown_stage("3")
  expect network.connect<F64>("b", 1, 2, 8, size: 2) fails :over_memory_cap(80)
  expect network.connect<F64>("b", 1, 2, 8, size: 1) succeeds
}

test "a list of readers that's refused says why, and leaves the network as it was" {
  var network = Network.new(["sensor", "a", "b"].map(name => Text(name)), memory_cap: 8)
  expect refusal(edit network, "sensor", []) == "channel samples has no readers"
  expect refusal(edit network, "sensor", ["a", "b", "a"]) == "stage a is listed twice"
  expect refusal(edit network, "sensor", ["a", "c"]) == "the network has no stage c"
  expect refusal(edit network, "c", ["a", "b"]) == "the network has no stage c"
  expect network.connect_many<F64>(
    "samples",
    "sensor",
    ["a"],
    8,
    size: 2,
  ) fails LayoutError.over_memory_cap(8)
  expect refusal(edit network, "sensor", ["b", "sensor", "a"]) is none
  expect refusal(edit network, "a", ["b"]) == "the network already has a channel samples"
}

fn refusal(edit network: Network<Text>, writer: Text, readers: [Text]) -> Text? {
  _ = network.connect_many<F64>("samples", writer, readers, 8, size: 1) catch e { return "{e}" }
  none
}

// Asks for a channel that's over the cap, beside `samples`. A sole reader is declared in both ways,
// which have to be refused alike.
fn first_fault(name: Str, writer: Role, readers: [Role]) -> Text {
  var network = Rig([:a], size: 4, memory_cap: 800).network
  _ = network.connect_many<Int>(name, writer, readers, 8, size: 100) catch fault {
    if readers is [reader] {
      expect network.connect<Int>(name, writer, reader, 8, size: 100) fails same
        and "{same}" == "{fault}"
    }

    return "{fault}"
  }

  panic("the channel is over the cap")
}

test first_fault {
  "samples", :stranger, []              => "the network already has a channel samples"
  "extra", :stranger, []                => "channel extra has no readers"
  "extra", :stranger, [:a, :a]          => "the network has no stage stranger"
  "extra", :sensor, [:a, :a, :stranger] => "stage a is listed twice"
  "extra", :sensor, [:stranger, :a, :a] => "the network has no stage stranger"
  "samples", :sensor, [:stranger]       => "the network already has a channel samples"
  "extra", :sensor, [:stranger]         => "the network has no stage stranger"
  "extra", :sensor, [:a]                => "the starting sizes exceed the memory cap of 800 bytes"
}

test "a smaller saved size gives room back" {
  var rig = Rig([:a], size: 100, memory_cap: 800)
  expect rig.connect("extra", :sensor, :a, size: 1) fails :over_memory_cap(800)

  rig.network.start_with(Map.of_pairs([("samples", 10)]))
  expect rig.connect("extra", :sensor, :a, size: 91) fails :over_memory_cap(800)
  expect rig.connect("extra", :sensor, :a, size: 90) succeeds
  expect rig.network.run(trouble => fail trouble, (_, _) => {}).sizes.values() == [10, 90]
}

// A program may match every case, so this has to go on building.
table is_about_stages(error: LayoutError) -> Bool {
  :too_many_stages or :duplicate_stage(_) or :unknown_stage(_) => true
  :duplicate_channel(_) or :over_memory_cap(_)                 => false
}

expect is_about_stages(:too_many_stages)
