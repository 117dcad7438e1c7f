// What the tests in this folder share.
import kahn { Buffer, Channel, Network, Outcome, Positive, Stage, Stopped, Trouble }

// A rig has a stage for each of these but the stranger.
pub type Role = sensor | a | b | c | stranger

// A stage's own failure.
pub data Broken { role: Role }

// The trouble that a test's runs have reported, in order. `all` gives it as it prints.
pub locked port Reports = ReportList { add, troubles, all }
pub data ReportList { reported: List<Trouble> = [] }
pub fn ReportList.add(edit self, take trouble: Trouble) { @reported.push(trouble) }
pub fn ReportList.troubles(self) -> List<Trouble> { @reported }
pub fn ReportList.all(self) -> List<Text> { @reported.map(trouble => "{trouble}") }

// A network in which `samples` goes from the sensor to its readers. Every item counts as 8 bytes.
pub data Rig { network: Network<Role>, samples: Channel<Int> }

pub fn unconnected_network(memory_cap: Size) -> Network<Role> {
  Network.new([Role.sensor, :a, :b, :c], memory_cap)
}

pub fn Rig.new(readers: [Role], size: Positive, memory_cap: Size = 1_048_576) -> Rig {
  var network = unconnected_network(memory_cap)
  samples = network.connect_many<Int>("samples", :sensor, readers, item_bytes: 8, size)
  Rig { network, samples }
}

pub fn Rig.connect(
  edit self,
  name: Str,
  writer: Role,
  reader: Role,
  size: Positive = 1,
) -> Channel<Int> {
  @network.connect<Int>(name, writer, reader, item_bytes: 8, size)
}

const max_rig_channels = 4

// A file provides these for all its tests, since a `with` in `Rig.run` wouldn't reach the closures
// that it's given. So they're made before any test's rig is. A network makes a buffer for each of
// its channels, which is why this connects as many as a rig may have, and never uses them.
pub fn buffers_for_any_rig() -> List<Buffer<Int>> {
  var rig = Rig([:a], size: 1)
  for n in 1..max_rig_channels { _ = rig.connect("{n}", :sensor, :a) }
  rig.network.buffers<Int>()
}

// Runs the stages in many orders, and lets the others go on after any trouble.
pub fn Rig.run<E: Copy>(
  self,
  work: concurrent fn(Role, edit Stage) fails E | Stopped,
) -> Outcome<Role, ()> {
  simulate(() => @network.run(trouble => Reports.add(trouble), work))
}

// Checks that the stream of samples is the numbers from 1 to `count`.
pub fn Rig.read_to_end(self, edit stage: Stage, count: Size) {
  expect stage.read_many(@samples, count) == numbers(1, count)
  expect stage.read(@samples) is none
}

pub fn numbers(first: Int, last: Int) -> List<Int> {
  List.filled_by(last - first + 1, n => first + n)
}

// Each channel's name and size in the latest run, and the room that was added for each of its
// readers, as in "samples 10: a 6, b 0".
pub fn growth() -> List<Text> {
  sizes = kahn.current_sizes()
  kahn.current_room_added().map((name, needs) => {
    added = needs.map(need => "{need.reader} {need.items}")
    "{name} {sizes[name]}: {added.join(", ")}"
  })
}
