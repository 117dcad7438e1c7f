// Carrying the channels' sizes from one run to the next.
part of kahn

// How many items each channel has room for, by its name. Any format can save this, such as JSON.
pub type Sizes = Map<Text, Positive>

// Has later runs start with these sizes, or fails and changes nothing if they exceed the cap.
//
// Sizes that were saved before the network was changed still work, since they don't affect its
// output. A name that it doesn't have is ignored, and a channel that isn't named keeps its size.
pub fn Network.start_with(edit self, sizes: Sizes) fails LayoutError {
  @set_links(@links.map(link => Link { ..link, size: sizes.get(link.name) else link.size }))
}

// Returns the sizes in the latest run, even if that's still going, failed or was canceled.
pub fn current_sizes() -> Sizes uses Monitor { Monitor.sizes() }
