import kahn { Channel, LayoutError, Network }

test "a network refuses stages that it couldn't tell apart, or couldn't start" {
  expect Network.new([1, 2, 1], 100) fails :duplicate_stage("1")
  expect Network.new(List.filled_by(255, n => n), 100) succeeds
  expect Network.new(List.filled_by(256, n => n), 100) fails :too_many_stages
}

test "a channel that's refused leaves the network as it was" {
  var network = Network.new([1, 2], memory_cap: 80)
  _ = network.connect<F64>("a", 1, 2, item_bytes: 8, size: 9)
  expect network.connect<F64>("a", 2, 1, 8, size: 1) fails :duplicate_channel("a")
  expect network.connect<F64>("b", 1, 3, 8, size: 1) fails :unknown_stage("3")
  expect network.connect<F64>("b", 1, 2, 8, size: 2) fails :over_memory_cap(80)
  expect network.connect<F64>("b", 1, 2, 8, size: 1) succeeds
}

test "a list of readers that's refused says why, and leaves the network as it was" {
  var network = Network.new(["sensor", "a", "b"].map(name => Text(name)), memory_cap: 8)
  expect refusal(edit network, "sensor", []) == "channel samples has no readers"
  expect refusal(edit network, "sensor", ["a", "b", "a"]) == "stage a is listed twice"
  expect refusal(edit network, "sensor", ["a", "c"]) == "the network has no stage c"
  expect refusal(edit network, "c", ["a", "b"]) == "the network has no stage c"
  expect network.connect_many<F64>(
    "samples",
    "sensor",
    ["a"],
    8,
    size: 2,
  ) fails LayoutError.over_memory_cap(8)
  expect refusal(edit network, "sensor", ["b", "sensor", "a"]) is none
  expect refusal(edit network, "a", ["b"]) == "the network already has a channel samples"
}

fn refusal(edit network: Network<Text>, writer: Text, readers: [Text]) -> Text? {
  _ = network.connect_many<F64>("samples", writer, readers, 8, size: 1) catch e { return "{e}" }
  none
}

// A program may match every case, so this has to go on building.
table is_about_stages(error: LayoutError) -> Bool {
  :too_many_stages or :duplicate_stage(_) or :unknown_stage(_) => true
  :duplicate_channel(_) or :over_memory_cap(_)                 => false
}

expect is_about_stages(:too_many_stages)
