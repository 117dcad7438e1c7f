// Declaring a network's stages and channels.
part of kahn

// Stet starts at most 256 threads, and one of them reports trouble.
pub const max_stages = 255

// A plan for a network, which can be run any number of times. A Role tells one stage from another,
// and is usually a variant with a case for each.
pub type Network<Role: Equal + Shown + Copy + Owned> {
  roles: List<Role>,
  links: List<Link>,
  channel_ids: List<ChannelId>,
  channel_names: Set<Text>,
  memory_cap: Size,
  free_bytes: Size,
}
  claim total_bytes(@links) <= @memory_cap
  claim @free_bytes == @memory_cap - total_bytes(@links)
  claim @channel_ids.size == @links.size

  // Sizes are saved by name.
  claim @links.all_distinct(link => link.name)
  claim every name: Text {
    @channel_names.has(name) == @links.any(link => link.name == name)
  }

// Refers to a channel whose items are of type T. Using it in a run of another network is a panic,
// unless that network is a copy that was made after the channel was connected.
pub type Channel<T> { number: Size, id: ChannelId, seats: Size }

// Tells apart channels that have the same number. One id for a whole network wouldn't do, since two
// copies of it can go on to connect different channels. No two Notify keys are equal.
type ChannelId { key: Notify }

pub type LayoutError =
  | too_many_stages
  | duplicate_stage(Text)
  | unknown_stage(Text)
  | duplicate_channel(Text)
  | over_memory_cap(Size)

pub LayoutError is Shown {
  fn text(self) -> Text {
    match self {
      :too_many_stages => "a network can have at most {max_stages} stages"
      :duplicate_stage(name) => "stage {name} is listed twice"
      :unknown_stage(name) => "the network has no stage {name}"
      :duplicate_channel(name) => "the network already has a channel {name}"
      :over_memory_cap(cap) => "the starting sizes exceed the memory cap of {cap} bytes"
    }
  }
}

// A channel was given an empty list of readers. This isn't a case of LayoutError, since programs
// that match all of that type's cases would no longer build.
pub data NoReaders { channel: Text }

pub NoReaders is Shown {
  fn text(self) -> Text { "channel {@channel} has no readers" }
}

// Plans a stage for each role. The channels' sizes, in bytes, never add up to over `memory_cap`.
pub fn Network.new(roles: [Role], memory_cap: Size) -> Network<Role> fails LayoutError {
  claim succeeds
    == (roles.size <= 255 and every later in 0..roles.size { not roles[..later].has(roles[later]) })
  claim if succeeds {
    result.memory_cap == memory_cap and identical(result.roles, roles)
  }

  if roles.size > max_stages { fail :too_many_stages }
  for number, role in roles {
    if roles[..number].has(role) { fail :duplicate_stage("{role}") }
  }

  Network {
    roles: copy roles,
    links: [],
    channel_ids: [],
    channel_names: Set(),
    memory_cap,
    free_bytes: memory_cap,
  }
}

// Adds a channel from one stage to another, or to itself, that starts with room for `size` items.
// Each counts as `item_bytes` toward the memory cap, so include whatever an item owns.
pub fn Network.connect<Role: Equal + Shown + Copy + Owned, T>(
  edit self,
  name: Str,
  writer: Role,
  reader: Role,
  item_bytes: Positive,
  size: Positive = 64,
) -> Channel<T> fails LayoutError uses tasks {
  claim succeeds == (old self).accepts(name, writer, [reader], size * item_bytes)
  claim @memory_cap == old @memory_cap and identical(@roles, old @roles)
  claim if fails { identical(self, old self) } else { @has_added(old self, result) }
  claim if succeeds { @is_last_link(name, writer, [reader], item_bytes, size) }

  @connect_many<T>(name, writer, [reader], item_bytes, size) catch NoReaders(_) {
    panic("the list has a reader")
  }
}

// Like `connect`, but each of the `readers` gets every item, and the channel holds it only once.
// They have to be one or more different stages, and the writer may be among them. A blocked writer
// waits for the first in the list, of those that keep the channel full.
pub fn Network.connect_many<Role: Equal + Shown + Copy + Owned, T>(
  edit self,
  name: Str,
  writer: Role,
  readers: [Role],
  item_bytes: Positive,
  size: Positive = 64,
) -> Channel<T> fails LayoutError | NoReaders uses tasks {
  claim succeeds == (old self).accepts(name, writer, readers, size * item_bytes)
  claim @memory_cap == old @memory_cap and identical(@roles, old @roles)
  claim if fails { identical(self, old self) } else { @has_added(old self, result) }
  claim if succeeds { @is_last_link(name, writer, readers, item_bytes, size) }

  if @channel_names.has(name) { fail LayoutError.duplicate_channel(name) }
  if readers.is_empty() { fail NoReaders { channel: name } }

  var added = Link { name, writer: @number_of(writer), readers: [], item_bytes, size }
  added.readers.reserve_exact(readers.size)
  for seat, reader in readers {
    if readers[..seat].has(reader) { fail LayoutError.duplicate_stage("{reader}") }
    added.readers.push(@number_of(reader))
  }

  @add_link<T>(added)
}

fn Network.add_link<Role: Equal + Shown + Copy + Owned, T>(
  edit self,
  take added: Link,
) -> Channel<T> fails LayoutError {
  proved require not @channel_names.has(added.name)

  @free_bytes = bytes_left([added], @free_bytes) else fail :over_memory_cap(@memory_cap)
  id = ChannelId { key: Notify.new() }
  seats = added.readers.size
  @channel_ids.push(id)
  @channel_names.add(added.name)
  @links.push(added)
  Channel { number: @links.size - 1, id, seats }
}

fn Network.number_of(self, role: Role) -> Size fails LayoutError {
  @roles.find(role) else fail :unknown_stage("{role}")
}

// A channel that's declared like this, and starts with this many bytes, has to be accepted.
spec fn Network.accepts(self, name: Str, writer: Role, readers: [Role], bytes: Int) -> Bool {
  @roles.has(writer)
    and readers.size > 0
    and (every seat, reader in readers { @roles.has(reader) and not readers[..seat].has(reader) })
    and @links.all(link => link.name != name)
    and total_bytes(@links) + bytes <= @memory_cap
}

// The newest channel is on record just as it was declared.
spec fn Network.is_last_link(
  self,
  name: Str,
  writer: Role,
  readers: [Role],
  item_bytes: Int,
  size: Int,
) -> Bool {
  @links.last() is some(link)
    and @roles.get(link.writer) == writer
    and link.readers.size == readers.size
    and (every seat, reader in readers { @roles.get(link.readers[seat]) == reader })
    and link.name == name
    and link.item_bytes == item_bytes
    and link.size == size
}

// This network has the channels that `before` had, and then this one.
spec fn Network.has_added<Role: Equal + Shown + Copy + Owned, T>(
  self,
  before: Network<Role>,
  channel: Channel<T>,
) -> Bool {
  channel.number == before.links.size
    and @links.size == channel.number + 1
    and @links[..channel.number] == before.links
    and channel.seats == @links[channel.number].readers.size
    and @channel_ids == before.channel_ids + [channel.id]
}
