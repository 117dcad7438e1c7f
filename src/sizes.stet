// Carrying the channels' sizes from one run to the next, and saying who needed them.
part of kahn

// How many items each channel has room for, by its name. Any format can save this, such as JSON.
pub type Sizes = Map<Text, Positive>

// Has later runs start with these sizes, or fails and changes nothing if they exceed the cap.
//
// Sizes that were saved before the network was changed still work. A name that it doesn't have is
// ignored, and a channel that isn't named keeps its size. Sizes don't affect the output, as long as
// the cap suffices, and no stage runs forever or waits forever while it leaves an input unread.
pub fn Network.start_with(edit self, sizes: Sizes) fails LayoutError {
  spec needed = (old @links).sum(link => (sizes.get(link.name) else link.size) * link.item_bytes)
  claim fails == (needed > @memory_cap) and @memory_cap == old @memory_cap
  claim identical(@roles, old @roles) and @channel_ids == old @channel_ids
  claim if fails {
    identical(self, old self)
  } else {
    @links.size == old @links.size and every channel, was in old @links {
      @links[channel] == if sizes.get(was.name) is some(size) { Link { ..was, size } } else { was }
    }
  }

  proposed = @links.map(link => Link { ..link, size: sizes.get(link.name) else link.size })
  @free_bytes = bytes_left(proposed, @memory_cap) else fail :over_memory_cap(@memory_cap)
  @links = proposed
}

// Returns the sizes in the latest run, even if that's still going, failed or was canceled.
pub fn current_sizes() -> Sizes uses Monitor { Monitor.sizes() }

// Who needed the room in each channel, by its name. It has every reader, in the order of the
// channel's list, and their items add up to the channel's growth in the run.
pub type RoomAdded = Map<Text, List<Need>>

// How many items of room were added to a channel while its writer was waiting for this reader.
pub data Need { reader: Text, items: Size }

// Returns the room added in the latest run, even if that's still going, failed or was canceled.
pub fn current_room_added() -> RoomAdded uses Monitor { Monitor.room_added() }
