import kahn { Channel, Network }

test "a network refuses stages that it couldn't tell apart, or couldn't start" {
  expect Network.new([1, 2, 1], 100) fails :duplicate_stage("1")
  expect Network.new(List.filled_by(255, n => n), 100) succeeds
  expect Network.new(List.filled_by(256, n => n), 100) fails :too_many_stages
}

test "a channel that's refused leaves the network as it was" {
  var network = Network.new([1, 2], memory_cap: 80)
  _ = network.connect<F64>("a", 1, 2, item_bytes: 8, size: 9)
  expect network.connect<F64>("a", 2, 1, 8, size: 1) fails :duplicate_channel("a")
  expect network.connect<F64>("b", 1, 3, 8, size: 1) fails :unknown_stage("3")
  expect network.connect<F64>("b", 1, 2, 8, size: 2) fails :over_memory_cap(80)
  expect network.connect<F64>("b", 1, 2, 8, size: 1) succeeds
}
